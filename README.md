# Before It Dries

Before It Dries is an idle game whose upgrades are written in water. You're a park calligrapher with one bucket and a square of paving stones. The signs that you write draw a crowd and help each other until they evaporate, and the aim is to earn as much applause as you can before evening. Evening clears the stones, but your practice stays, so each morning you can reach a little further. The last seal takes 50,000 applause in one day.

## Running it

The game is a web page with no server, written in Stet. Run these commands in this folder.

    stet run --watch    # serves the page at http://127.0.0.1:8080
    stet test           # takes about ten minutes, and needs Chromium
    stet prove          # takes about two minutes

Stet's pages are experimental. This one has been tried only in Chromium, and not on a real phone.

## Your first day

Stones are named as on a chessboard, from A1 at the top left, so D4 is in the middle. In a new game, try this.

1. Press P to pause. Click D4 and the stone above it, to ask for two Gathers.
2. Press 2 to choose Spring, and click the stone to the left of D4.
3. Press P again. Within seven seconds the calligrapher has written all three, and the panel shows 6 onlookers and +60 ml a second.
4. The bar under each sign is the time it has left. You could click a sign to rewrite it, but this time let them dry, and watch the onlookers leave.
5. Evening comes after two minutes. You've earned 219 applause, and a Gather now costs 469 ml instead of 480.
6. Choose Open the copybook and then Keep today's arrangement, and press Escape. Choose Next morning and then Follow, and she writes the same three signs by herself.

From there, fill more stones and keep them wet. You learn more signs as you finish signs of any kind.

| Key | Sign | Learned after | What it does |
|-|-|-|-|
| 1 | Gather | the start | It draws 3 onlookers, who each clap once a second. |
| 2 | Spring | the start | It refills the bucket by 60 ml a second. |
| 3 | Canopy | 6 signs | It shades itself and the 8 stones around it from the sun. |
| 4 | Pupil | 14 signs | It takes on a helper, who rewrites the signs near it. |
| 5 | Echo | 45 signs | It doubles the 4 signs beside it, except other Echoes. A second Echo triples a sign. |
| 6 | Hush | 100 signs | It calms the wind along its row. |
| 7 | Crane | 300 signs | It draws 3 onlookers for each kind of sign in its 3 by 3, its own included. |

Press R to rewrite the driest sign, W to fetch water, C for the cloth that wipes a stone, O for Write over, B for the copybook, F to follow it, P to pause and H to hurry. The arrows and Enter work on the stones. Tap the weather or Tab to it for a hint. On a phone, a finger on the square writes, so scroll from outside it.

## What is proved and what is only tested

The heart of the game is proved for every input: when a sign works, which sign a helper chooses, and how practice is counted. Below, a point that begins with **Proved** is proved, and the other rules are only tested.

The proofs cover the rules, and not the page around them. So it's only tested that a click or a key makes the right move, that the clock keeps time, that the browser stores what it's given, and that the page draws and says what's so. The proofs say nothing about a tick that panics, and no test listens to the sound.

The tests play the page in Chromium. They also play whole days on all 49 stones, in front of a referee that checks every tick by its own geometry and arithmetic.

## The rules

A *tick* is a twentieth of a second of a day that's under way, and a *dry tick* has neither rain nor sunset. A *move* is something that you do in the park, and a *request* is a sign that you've asked for.

### Signs and water

- **Proved:** A sign works just while all of its strokes are damp, and it counts once. With a dry stroke, it does no more than a bare stone.
- **Proved:** In a dry tick, every stroke dries at its stone's rate, unless writing over clears it. The only stroke that anyone wets is the next one of the sign in their hand.
- **Proved:** Applause is earned only in a dry tick, from the signs that work as it begins. In that tick, the bucket gains only from those signs and the calligrapher's ladle, and loses only the price of signs that are begun. It's never below empty or above full, and no move by itself earns applause, adds water or wets a stroke.
- How much each sign gives is only tested, as is how the weather sets a stone's rate. A sign with no damp stroke is gone.
- A sign is paid for when it's begun. If rain, evening or a dried Pupil interrupts it, its water is lost and it doesn't count.
- The park draws one figure for each onlooker, up to a little over 200.

### Requests

- A click on a bare stone asks for your chosen sign, and a click on a sign asks to rewrite it. Asking for a stone again changes its request, which keeps its turn. The cloth removes one stone's sign and request.
- **Proved:** The calligrapher begins no new sign while one of your rewrites is waiting, unless a helper has its stone. Finding which stones the helpers have is only tested.
- She takes other requests in the order you asked, and fetches water when she can't pay for one.
- **Proved:** A dry tick ends a request just when that kind of sign is finished on that stone, and never adds one. So no request is forgotten because a Pupil dried, and none gives two signs. That each is ever begun is only tested.
- A drag keeps to stones like its first, so a drag from a sign leaves the gaps bare. It's taken to go straight between the positions that the browser reports, and acts on the same stones in the same order at any speed.

### Helpers

- Applause brings volunteers, and a volunteer at a Pupil sign is a helper. Only working Echoes quicken them.
- **Proved:** After a dry tick, each helper has a Pupil to themselves that was working as it began, and no such Pupil is vacant while a volunteer is spare. There are never more helpers than volunteers, and two people never write on one stone.
- **Proved:** In a dry tick, each idle helper in turn looks at the signs within two steps of their Pupil that nobody is writing. They begin the one that will dry soonest, if it has 12 seconds or less to go. They may stay idle then only if the bucket can't pay for it, or for one that's tied with it.
- "Soonest" goes by how fast each stone is drying now, and doesn't foresee a gust or the loss of a Canopy. A sign with a dry stroke comes first.
- A helper who begins a sign that you asked for takes over your request. If they lose their Pupil before it's finished, it goes to the end of the calligrapher's requests. Nothing else that's interrupted is handed on.

### Writing over

- While Write over is on, whatever would have rewritten a sign asks for your chosen sign there instead, though Rewrite driest still rewrites. The switch is off each morning, and doesn't start the day.
- The request waits its turn among those for bare stones, and becomes one if the old sign vanishes. Meanwhile the old sign works, and helpers keep it up. While a helper has the stone, she goes on to later requests.
- A waiting stone shows the sign to come in its corner. It has a white frame, and Rewrite driest leaves it.
- **Proved:** One sign replaces another only if you asked the calligrapher for it, and then its first stroke is the only damp one. Asking changes no stroke, nor today's arrangement, nor which stones are passed over.
- **Proved:** Until the day's first move that writes over, no sign is replaced, and no request waits for a helper to leave its stone.
- The new sign costs its usual price, and is practice for the new kind alone.
- With the switch on, pointing at a sign shows which stones your chosen one would touch, and the advice about a drying sign points to Rewrite driest.

### The copybook

- The copybook has an Everyday page, and a page for each weather that also shows your best applause in it. Today's page is its weather's, or Everyday if that's empty. The copybook opens there, in the evening too.
- An *entry* is any sign that you've learned, on any stone, even one under leaves. In the copybook, 1 to 7 choose a sign and C the eraser.
- You can clear a page, copy another onto it, or keep today's arrangement on it. Each asks first unless the page is empty.
- *Today's arrangement* has every stone on which a sign was finished today, with the kind last finished there, in the order first finished. Only a wipe takes a stone out, and the cloth can't wipe a bare stone that has no faint sign.
- Only your edits change a page, since a tick or a move can only read the copybook.
- **Proved:** No page has a stone twice, and an edit changes only its own page. A new entry goes last, a changed one keeps its number, and removing one keeps the order of the rest. Clearing empties a page, and copying or keeping replaces all of it.

### Following the copybook

- **Proved:** Follow is off each morning. Switching it on starts the day, and is refused just in the evening, or when the page has no entry on a swept stone. That the refusal looks at today's page is only tested.
- An entry is *open* if its sign is learned, and its stone is swept, has no damp stroke, and isn't requested, in anyone's hand or passed over. Open entries show as faint signs, which the cloth can wipe. So she replaces what has vanished, and leaves upkeep to you and the helpers.
- **Proved:** She begins an entry only while Follow is on, no request waits and there's no water to fetch. It's the lowest-numbered open entry of today's page. In a dry tick when she's free to begin it, she does, or goes for water because she can't pay.
- **Proved:** A wipe while following *passes over* just that stone, and no tick brings it back. Switching Follow brings back every stone.
- When Follow is switched off, she finishes the sign or trip in hand. Evening switches it off, but emptying the page only makes her rest.
- **Proved:** While Follow is off, every tick, and every move but switching it on, does just what it would with an empty copybook.

### Days and practice

- A day lasts two to four minutes. The sun waits for your first request, and while you pause, read, plan in the copybook or are asked about ending the day. The day goes on silently in a hidden tab, and catches up if the browser freezes that.
- **Proved:** Evening and rain leave the pavement bare.
- Rain also fills the bucket, and applause is doubled for the rest of that day. Requests that nobody has begun wait until it stops.
- **Proved:** A tick raises each practice count by exactly the number of signs of that kind that have just been finished, whoever wrote them. No move, sunset or shower changes a count, and a new morning never lowers one.
- **Proved:** A sign is never free, and practice never makes it dearer. Each of the first 4,000 of a kind makes the next cheaper, though soon by less than the milliliter that the page shows.
- Practice also makes signs quicker and days longer, and grows the square from 9 swept stones to 49.
- The evening opens at its top and scrolls to its buttons. It lasts until you choose Next morning or leave the page. Escape only closes the copybook there, and Enter and Space do nothing until you Tab to a button. Every evening has a button for the copybook, and day 1's points it out.

### Saves

- Only practice, the diary, the copybook and Mute are saved, so a reload starts the same day again. The diary has a *line* for each day.
- Every sign and day that's finished, in any tab, is saved exactly once. Each visit adds only to a *part* of its own, under the key `diary/ID`, and a part under `diary` counts too. A tab whose day is under way picks up the others' practice the next morning, and two tabs that play the same day make two days.
- **Proved:** Adding finished signs to a part raises each count by their number, and adding up the parts gives each count as the sum of theirs, both up to a billion. It gives each of their days once, sorted by the numbers that they were saved with.
- Days are numbered in the order they ended, and two that end together may come either way. A count can pass a billion on the page, until a reload.
- The copybook is under the key `copybook`, so a tab that's playing never saves over an edit, and two tabs that edit different pages keep both edits.

### Damaged saves

- **Proved:** Reading a part or the copybook never panics, whatever its text, and gives no count above a billion.
- The page opens with all that can be read, even if the JSON is broken or cut short. A damaged line or entry is left out, and the numbers close up. A damaged count is read as 0, and one above a billion as a billion. Of two counts for one sign the higher stands, and of two entries for one stone of a page, the first.
- A part in which nothing can be read counts for nothing, so if that's all there is, a new game starts. A page that was open at the time still has the part, and saves it again.
- A notice says what was damaged, and stays until it's dismissed. It comes on each load until the game has saved again.
- Before damaged text is saved over, it's copied if there's room, as from `diary` to `diary.replaced`, which holds the latest. A part that can't be read at all goes to `diary.unread`, then `diary.unread.2` and so on.
- Another visit's damaged part is left where it is, since that tab may still be saving. What could be read goes to `diary/ID.mended`, which counts in its place for as long as it's damaged.

### Windows

- In any window from 360 by 260, all 49 of the park's stones show at once, at least 24 pixels across, and can be tapped. The picture fills its frame unless that would crop the square, and then it has paper at its sides.
- The sun and the shower are apart at dawn. On a narrow bar, their track goes under the day's name.
- In those windows, notices lie clear of the square: over the title, or on a phone under or beside the square, or at the top while the copybook is open. The notice that a save has failed lies at the foot of the same space, or of the window while a dialog is open.

## Known limits

- Holding P, H, F or O flips it with each repeat of the key.
- A hidden tab may save only once a minute, and a browser that's killed can lose its last minute of saves.
- Clearing the browser's storage while the page is open goes unnoticed.
- A copybook edit that couldn't be saved isn't saved by later play, and two edits within milliseconds can lose one.
- The notice that practice and the diary "start again" also shows when an open page keeps both.
- In small windows, the advice and a stone's details can be out of view, a notice can cover the copybook's close button, and the copybook's square may need scrolling. Only the park's square always shows every stone.
- Parts are never merged, since a tab can't be sure that another has gone. The browser has room for some 20,000 visits of a day each, and after ten years of daily visits a save takes about 40 ms.

## Finding your way in the code

Everything is under site/src. The rules are plain functions in rules/, where tick_rules.stet words what's proved of a tick. The game in play is in session.stet, which clock.stet drives and saving.stet stores. The canvas is in scene/ and the controls are in views/. The page tests have a file for each subject, and share their steps in playing.tests.

The spec functions, the referee's arithmetic and the crawl in trail.tests repeat the code on purpose. Keep them apart from it, so that one slip can't change both.

The page uses Stet's starter look, dialog, tabs, toasts, notices, tooltips, menus, shortcuts, icons and extra/data_table. It leaves storage.records, which loads only after the page has opened, and can't salvage a damaged record. It leaves widgets/list_keys, which moves along one axis, since the stones are a grid. It leaves extra/sortable, since entries stay on their stones. A stone's details are in a line under the picture, since a tooltip would cover the stones beside it.
