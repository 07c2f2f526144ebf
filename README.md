# Before It Dries

An idle game whose upgrades are written in water. You're a park calligrapher with one bucket and a square of paving stones. Your seven signs draw a crowd, refill the bucket, cast shade, calm the wind, take on helpers and strengthen each other, until they evaporate. Evening clears the stones, and only your practice and your plans stay.

    stet run --watch    # serves it, and prints the address
    stet test           # the page tests need Chromium
    stet prove

It's written in Stet, whose pages are experimental. It has been tried only in Chromium.

## How to play

Choose a sign, then click or drag over bare stones. Click a sign to rewrite it before the bar under it runs out. Applause brings volunteers, and a volunteer with a Pupil sign does the rewriting for you. Practice makes signs cheaper and quicker, teaches new ones, and grows the square from 9 stones to 49. A day lasts two to four minutes, and the last seal takes 50,000 applause in one day.

The keys are 1 to 7 for the signs, R to rewrite the driest, W to fetch water, C for the cloth, O for Write over, B for the copybook, F to follow it, P to pause and H to hurry. The arrows and Enter work on the stones. For a hint about the day's weather, tap it or Tab to it. On a phone, a finger on the square writes, so scroll from outside it.

Only Next morning ends the evening. Escape closes the copybook and does nothing else there, and Enter and Space do nothing until you Tab to a button.

### Writing over

To change a sign in one click, switch on Write over. A click, tap, drag or Enter that would have rewritten a sign then asks for your chosen sign on that stone. If they're the same kind, it's an ordinary rewrite. It's off each morning, and switching it doesn't start the day.

- **Waiting.** The request waits its turn among those for bare stones, so your rewrites go first. Meanwhile the old sign works and dries as usual, and the stone shows the sign that's to come in its corner. If the old sign vanishes first, it's simply a request for a bare stone.
- **Changing your mind.** Asking for that stone again changes the request, so with Write over off a click makes it a rewrite of the old sign. The cloth removes both the sign and the request.
- **Writing.** The new sign costs its usual price. Its first stroke clears all of the old sign, and it works once its last is laid. It's practice for the new kind alone.
- **It isn't a wipe.** The stone isn't passed over, and it keeps its place in today's arrangement.

### The copybook

Plan the square once in the copybook, and press Follow each morning. It has an Everyday page and one for each weather. Today's page is its weather's, or Everyday if that's empty. A weather's page shows your best applause in that weather.

- **Planning.** The copybook opens at today's page, in the evening too, and the sun waits. Put any sign that you've learned on any stone, even under leaves. A new entry goes last, a changed one keeps its number, and erasing one closes up the numbers. There, 1 to 7 choose a sign and C the eraser.
- **Whole pages.** You can clear a page, copy another onto it, or keep today's arrangement on it. Each asks before it replaces a page that isn't empty. Today's arrangement has every stone on which a sign was finished today, with the kind last finished there, in the order first finished. A wipe forgets what was finished on its stone.
- **Following.** Follow starts the day, and is refused if today's page has no entry on a swept stone. Whenever the calligrapher has no request and no water to fetch, she begins the lowest-numbered open entry, or fetches water if she can't pay for it. Switched off, she finishes the sign or trip in hand.
- **Open entries** show faintly on their stones. An entry is open if its sign is learned, and its stone is swept, has no damp stroke, and isn't requested, in anyone's hand or passed over. So she replaces what has vanished, and leaves upkeep to you and the helpers.
- **Passing over.** A stone that you wipe while following, even one with only a faint sign, is passed over until Follow is switched on afresh.

## The rules that it keeps

The rules are in site/src/rules, the canvas in site/src/scene, and the controls in site/src/views. What's proved of a tick is worded in rules/tick_rules.stet.

A *tick* is a twentieth of a second of a day that's under way, and a *dry tick* is one with neither rain nor sunset. A *move* is something that you do in the park, such as asking for a sign or wiping a stone. A *request* is a sign that you've asked for.

The proofs cover the rules, and not the page around them. So for every rule below, it's only tested that a click or a key makes the right move, that the clock runs the right number of ticks, that the browser stores what it's given, and that the page draws and says what's so. The proofs also say nothing about a tick that panics.

**A sign works only while all of its strokes are damp.**
- Proved: the signs that work are just those whose strokes are all damp, and each counts once. A sign with a dry stroke does no more than a bare stone for the crowd, the water, the shade, the shelter or its neighbors.
- Proved: in a dry tick, every stroke dries at its stone's rate, unless writing over clears it. The only stroke that anyone wets is the next one of the sign in their hand.
- Proved: applause is earned only in a dry tick, from the signs that work as it begins. In that tick, the bucket gains only from those signs and the calligrapher's ladle, and loses only the price of signs that are begun. No move by itself earns applause, adds water or wets a stroke.
- Only tested: how many onlookers and how much water, shade and shelter the working signs give, how those and the weather set a stone's rate, and that only working Echoes quicken a helper.

**Helpers rewrite the reachable sign that will dry soonest.**
- Proved: in a dry tick, each idle helper in turn looks at the signs within two steps of their Pupil that nobody is writing. They begin the one that will dry soonest, if it has 12 seconds or less to go. They may stay idle then only if the bucket can't pay for it, or for one that's tied with it.
- Proved: after a dry tick, each helper has a Pupil to themselves that was working as it began, and no such Pupil is vacant while a volunteer is spare. There are never more helpers than volunteers, and two people never write on one stone.
- Only tested: how much applause brings each volunteer, and that a helper goes on to finish what they begin, at the right pace.

**Practice rises by exactly one for each finished sign, and survives every sunset and shower.**
- Proved: a tick raises each count by exactly the number of signs of that kind whose last stroke has just been laid on the pavement, and reports each of those once. No move, sunset or shower changes a count, and a new morning never lowers one.

**Every sign and day that's finished, in any tab, is saved exactly once.**
- Proved: adding up the parts of a save gives each count as the sum of theirs, up to a billion, and each of their days once, sorted by the numbers that they were saved with.
- Only tested: that each tab adds what it finishes to its own part, that each part is counted once, and that days are numbered in the order they ended. The tests have up to three tabs save before they've heard of each other.

**A sign that you asked for is never forgotten because a Pupil dried, and one request never gives two signs.**
- Proved: a dry tick ends a request just when that kind of sign is finished on that stone, and never adds one. So a helper's rewrite of the old sign doesn't end a request to write over it.
- Only tested: that a request is ever begun, what rain does to requests, and that a move on one stone leaves the requests for the others.

**Your rewrites go first.**
- Proved: the calligrapher begins no new sign while one of your rewrites is waiting, unless a helper has its stone.
- Only tested: finding which stones the helpers have, that requests otherwise go in the order asked, and that one which a helper hands back goes last.

**A stone never holds strokes of two kinds of sign.**
- Proved: one sign replaces another only if you asked the calligrapher for it, and then its first stroke is the only damp one. Asking changes no stroke, nor today's arrangement, nor which stones are passed over.
- Only tested: that the canvas never shows the ink of both signs, and that the stone keeps its place in the arrangement once the new sign is finished.

**With Write over off all day, the day goes exactly as it did before there was Write over.**
- Proved: until the day's first move that writes over, no sign is replaced, and no request waits for a helper to leave its stone.
- Only tested: that all else is the same. Seven busy days give the water, signs and applause that were recorded before the change.

**The copybook never overrules you.**
- Proved: the calligrapher begins a sign from it only while Follow is on, no request waits and there's no water to fetch. That sign is the lowest open entry of today's page. In a dry tick when she's free to begin it, she does, or goes for water because she can't pay for it.
- Proved: a wipe while following passes over just that stone, and no tick brings it back. Switching Follow brings back every stone.
- Proved: Follow is off each morning. Switching it on is refused just in the evening, or when the page has no entry on a swept stone.
- Only tested: that the page which that refusal looks at is today's, that a faint sign can be wiped, which entries show faintly, and that she finishes what's in hand when Follow is switched off.

**Only your edits change a page.** A tick or a move can only read the copybook, so no sunset, shower or wipe changes it.
- Proved: no page has a stone twice, and an edit changes only its own page. A new entry goes last, a changed one keeps its number, and removing one keeps the order of the rest. Clearing empties a page, and copying or keeping replaces all of it.
- Only tested: that the buttons ask first, what today's arrangement holds, and that pages are saved across reloads and tabs.

**With Follow off all day, the pages make no difference to it.**
- Proved: while Follow is off, every tick, and every move but switching it on, does just what it would with an empty copybook. Follow stays off.

**No save stops the page from opening, and damage to one entry never costs another.**
- Proved: reading a save or its copybook never panics, whatever its text, and gives no count above a billion. Adding finished signs to a save raises each count by their number, up to that limit.
- Only tested: that each finished sign is added to the save, that every entry which can be read is kept, that the notice names the right parts, that the damaged text is kept, and that the page goes on to open.

**Every stone can be seen and tapped in any window from 360 by 260.**
- Only tested, in 139 windows: that all 49 show whole at once, each at least 24 pixels across, and that the sun and the shower are apart at dawn. That's the park's square. The copybook's may need scrolling.

**The evening lasts until you choose Next morning or leave the page.**
- Only tested: that no stray key or other tab's save ends it, that it opens at its top in small windows, and that scrolling reaches both of its buttons.

**A drag acts on the same stones in the same order, however fast it is.** It keeps to stones like its first, and is taken to go straight between the positions that the browser reports.
- Only tested: by mouse and finger, for writing, rewriting, writing over and the cloth.

It's also proved that evening and rain leave the pavement bare, that the bucket never goes below empty or above full, and that a sign is never free. Practice never makes one dearer, and each of the first 4,000 of a kind makes the next cheaper, though soon by less than the milliliter that the page shows.

These are only tested: which stones are swept, that the cloth wipes just its own stone, and when it rains. No test listens to the sound.

rules/full_square.tests plays the second week from dawn to dusk, on all 49 stones with up to seven helpers, and then days with stray clicks, wipes and writing over. A referee with its own geometry and arithmetic checks the practice in every tick, and in each dry one the applause, the drying, the posts, and every helper's choice and pace. It also follows each request until it's finished, and checks the order in which she takes them, today's arrangement and each choice from the copybook.

## Where the brief was silent

- "Soonest" goes by how fast each stone is drying now, and doesn't foresee a gust or the loss of a Canopy. A sign with a dry stroke comes first, and one with no damp stroke is gone. A helper who can't pay for the soonest sign waits, even if a cheaper one is drying.
- A sign is paid for when it's begun. If rain, evening or a dried Pupil interrupts it, the water is lost and it doesn't count. Helpers' signs count as practice.
- A helper who begins a sign that you'd asked for takes over your request. If they lose their Pupil before it's finished, it goes back to the end of the calligrapher's requests, as an ordinary one for the same kind of sign. A sign that they began unasked isn't handed on, and nor is any that rain or evening interrupts.
- Only the calligrapher writes over a sign. Until she begins, helpers keep the old one up as they would any other, and that doesn't end your request. While a helper has the stone, the request keeps its place and she goes on to later ones, but not to the copybook.
- A stone that's waiting to be written over counts as seen to, so it has a white frame and Rewrite driest leaves it.
- With Write over on, pointing at a sign shows which stones your chosen one would touch, and the advice about a drying sign points to Rewrite driest.
- Evening switches Follow off. Emptying today's page doesn't, and the calligrapher just rests.
- The cloth still has nothing to wipe on a bare stone with no faint sign, so a sign that has dried away stays in today's arrangement.
- The first evening, which points out the copybook, is that of day 1. Every evening has a button for it.
- Rain washes every sign away and fills the bucket. Applause is doubled for the rest of that day.
- The day goes on silently in a hidden tab, unless it's paused, and evening waits for you. Its practice is saved as it goes. If the browser freezes the tab, the day catches up when it wakes.
- Only practice, the diary and the copybook are saved, so a reload starts the same day again, with no arrangement to keep. A tab whose day is under way picks up another tab's practice the next morning. If two tabs play the same day, the diary counts two days.
- The picture fills its frame unless that would crop the square. Then it's drawn smaller, with paper at its sides. On a narrow bar, the sun's track goes under the day's name.
- Notices lie clear of the square in any window from 360 pixels wide: over the title, or on a phone under or beside the square. There they move to the top while the copybook is open. The notice that a save has failed lies at the foot of the same space, or of the window while a dialog is open.
- The park draws one figure for each onlooker until it's full, at a little over 200.

## Saves

Practice, the diary and the copybook are kept in the browser's ordinary storage, so a browser that's killed can lose its last minute of saves.

Practice and the diary are saved in parts, which the page adds up. Each visit, from loading the page to leaving it, adds only to a key of its own, `diary/ID`, so no tab can save over another's signs or days. A save from before there were parts stays under `diary`, and counts as one more. Days are listed in the order they ended, and two that end together may come either way.

Parts are never merged, since a tab can't be sure that another has gone. A visit that finishes nothing leaves none, and one with a full day leaves about 240 characters, so the browser has room for some 20,000. Ten years of daily visits make each save take about 40 ms.

A save holds at most a billion signs of each kind. Beyond that, a count still rises on the page, but a reload brings it back to a billion.

A damaged save keeps all that can be read, even if its JSON is broken or cut short.
- A damaged diary line, such as one with a missing or negative number, is left out. The day's number follows from the lines that remain.
- A damaged count is read as 0, and one above a billion as a billion. Of two counts for one sign, the higher stands.
- A part in which nothing can be read counts for nothing, so if that's all there is, a new game starts. A page that was open at the time still has the part, and saves it again.
- A notice says whether practice, the diary or both were affected, until it's dismissed. It comes on each load until the game has saved again.
- Before that save, the damaged text of `diary` is copied to the key `diary.replaced`, which holds the latest, if the browser has room. If none of it could be read, it goes to `diary.unread`, then `diary.unread.2` and so on. A tab does the same for its own part.
- Another visit's damaged part is left where it is, since that tab may still be saving. What could be read goes to `diary/ID.mended`, which counts in its place for as long as it's damaged.

The copybook is saved apart, under the key `copybook`, so a tab that's playing never saves over an edit. Two tabs that edit different pages keep both edits, unless they come within milliseconds of each other.
- A damaged entry is left out, and the numbers close up. Of two entries for one stone of a page, the first stands.
- It has a notice of its own, and its damaged text goes to `copybook.replaced`, as the diary's does.

## Stet's parts

The page uses the starter's look, dialog, tabs, toasts, notices, tooltips, menus, shortcuts, icons and extra/data_table. It leaves storage.records, which loads only after the page has opened, and can't salvage a damaged record. It leaves widgets/list_keys, which moves along one axis, since the stones are a grid. It leaves extra/sortable, since a page's entries stay on their stones and aren't dragged into order. A stone's details are in a line under the picture, since a tooltip would cover the stones beside it.
