# Reviews

## 2027-01-08, of 49d5c36

No bug was found in the game's rules, or in writing over. The four below are in the page, and none loses saved data. All were seen in Chromium, through the test harness, and not on a real phone.

### What was tried

- 140 whole days of random requests, wipes and writing over while following a page, in every weather and with up to a billion signs of practice. In 1,554 replacements nothing panicked, no new sign worked from its first stroke, and practice added up.
- In the page: the existing tests of Write over, writing over while a helper has the stone, 300 random steps, held keys, dialogs on top of each other at dusk, a diary of 399 days, and 17 window sizes from 360 pixels wide.
- Saves: 15 odd texts as both diary and copybook (nested 100,000 deep, repeated names, huge exponents), damage several times running, and storage that's full and then freed.

### Bugs, worst first

**1. On a small phone held sideways, the top and bottom rows can't be seen or tapped.**
- Input: a save with 300 signs of practice, which sweeps D1 and D7, in a touch window of 640 by 280. That's about what a 640 by 360 phone leaves under its browser's bars. Tap D7.
- Right answer: the tap asks for a sign there. Every swept stone has to be usable, and the ticket asks for touch from 360 pixels wide.
- What it did: rows 1 and 7 are cut off whole, and scrolling doesn't bring them back. The tap lands on the caption, and one on row 1 lands on the day's bar. With the full square, that's 14 of the 49 stones. At 568 by 260 they're cut off whole too. At 640 by 360 and 568 by 320, half of each row is gone, and with it row 7's bars and most of its badges for a sign to come. At 683 by 500, over half of columns A and G is gone.

**2. Holding F, O, P or H switches it on and off with each repeat of the key.**
- Input: with Gather on D4 of today's page, hold F in the morning until the key has repeated once, and let go.
- Right answer: one press switches Follow on, and she writes D4.
- What it did: the day started with Follow off, and 30 seconds later D4 was still bare. Write over, Pause and Hurry flip in the same way, so a long press leaves them on or off by chance.

**3. The notice that a save has failed covers stones.**
- Input: the full square in a window of 667 by 375, with the browser's storage full. Finish a sign.
- Right answer: README.md says that notices lie clear of the square in any window from 360 pixels wide.
- What it did: "Your changes couldn't be saved on this device" lies over the caption and the foot of D7 to G7, where their bars are.

**4. `diary.unread` holds the first unreadable save, and not the latest.**
- Input: set `diary` to `first ruin`, reload and finish a sign. Do the same with `second ruin`.
- Right answer: `diary.unread` is `second ruin`, as README.md says that each key holds the latest such text.
- What it did: it's still `first ruin`. The second is under `diary.unread.2`, which README.md doesn't mention, so someone who follows it gets back the wrong text.

### For the owner to decide

Each was seen, and each follows what README.md says or leaves open.

- **Escape in the evening starts the next morning, and today's arrangement is gone.** It takes one Escape too many on leaving the copybook, and nothing asks first. Should it only be the button that ends the evening?
- **A request to write over can't be changed or wiped while a helper is rewriting the old sign.** The cloth gets "Someone is writing on that stone now", even when paused. If she's idle, she begins as soon as the helper finishes, so there may be no later chance.
- **With Write over off, a drag to rewrite a row drops any request to write over on its way.** Ask for Spring over the Gather on D4, switch Write over off, and drag from C4 to E4: the Spring is no longer to come. The ticket asks this of a click, but a drag is how upkeep is done.
- **Helpers spend water on a sign that's about to be replaced.** One paid about 200 ml for a Gather that a Crane cleared four seconds later.
- **An edit to the copybook that couldn't be saved isn't saved once there's room.** A notice says that saving failed. But after the storage was freed and practice was saved again, a reload still lost the page.

## 2027-01-08, second review, of 16c3669

Five more bugs, all in the page. The first loses saved practice and days. None was found in the game's rules. The code is the same as in the review above, whose bugs aren't repeated.

### What was tried

The review above used the test harness. This one ran the released site in headless Chromium by the real clock, with emulated touch, and not on a real phone.

- Whole days in one hidden tab, two hidden tabs and two visible windows. A frozen tab, Back, a closed tab and a killed browser.
- Storage that's blocked, full and then freed, and cleared or damaged while the page is open.
- Drags at seven speeds, taps that slip, double clicks through dialogs, keys with nothing focused or with Caps Lock, dark mode, and the evening, caption and copybook in eight window sizes.
- In the rules: 70 days of random pages, to see if helpers can keep her at the pond (three trips running at most), and the gaps that README.md names for rain and for "soonest".

### Bugs, worst first

**1. Two hidden tabs lose over a third of their practice, and a whole day of the diary.**
- Input: Day 5, with 300 of each sign and all 49 stones on Everyday (the layout in rules/pacing.tests, from the middle outward). Press Follow, and about 9 seconds later press it in a second tab. Switch to a third tab until both days are over, and reload.
- Right answer: each tab finished 163 signs, so practice is up by 326. SPEC.md has it rise by one for each, and README.md says that the diary counts two days.
- What it did: practice was up by 205, the diary had one of the two days, and no notice was shown. With the starts about 22 seconds apart it was 214, and again one day. One hidden tab kept all 163, and two visible windows kept 324 and both days. README.md allows that tabs which "save within milliseconds of each other can lose one", but hidden tabs lost this much in all three runs, which were started up to 22 seconds apart.

**2. On a phone, the evening opens with its applause and seal scrolled out of sight.**
- Input: in a touch window of 360 by 640, finish all seven kinds of sign and end the day. Or, at 667 by 375, finish one Gather in a new game and end the day.
- Right answer: the evening opens at its top, with the day's applause and the seal that it earned.
- What it did: it opened at its foot, with the applause 119 and 72 pixels above the window. The player has to know to scroll up. It's the same with seven kinds at 360 by 560, 375 by 553, 740 by 360 and 844 by 340.

**3. A quick drag skips stones.**
- Input: on the full square, drag straight from A5 to G5 in an eighth of a second, by mouse or finger.
- Right answer: all seven stones are asked for, since the drag went over each.
- What it did: F5 stayed bare. In 75 ms two stones were skipped, and from 150 ms up none was. That was at 60 frames a second.

**4. On a phone held sideways, a stone's details are cut off.**
- Input: a new game in a touch window of 667 by 375. Write Gather on D4 and Spring on C4, and tap D4.
- Right answer: "D4: Gather, dries in 41 s. It draws 3 onlookers." shows under the picture, as README.md says. Nothing else on the screen gives those words, or names a sign that's to come.
- What it did: the advice took two lines, which left the details below the window's edge, where scrolling doesn't reach. At 360 by 640, the end of a long one, such as a Pupil's "Strength ×2.", is cut off too.

**5. A notice says that practice and the diary start again, when they don't.**
- Input: with Day 5 open and 500 Gathers saved, set `diary` to `oops` from another tab. Finish a Gather, end the day and reload.
- Right answer: the notice says what happens. README.md says that such text starts a new game.
- What it did: it said "Neither your saved practice nor your diary could be read, so both start again", and kept both. The reload gave Day 6 and 501 Gathers. Keeping them is the better outcome, so it's the words that are wrong.

### For the owner to decide

Each was seen, and each follows what README.md says or leaves open.

- **A hidden tab saves only once a minute,** after its first minute. Closed 55 seconds after a save, it kept nothing of that time, in which she'd finish about 40 signs. README.md says that its practice "is saved as it goes".
- **A browser that was killed 45 seconds into a day lost all 25 signs of it.** README.md names this limit. Stet's storage has an area that outlasts a kill.
- **If the site's storage is cleared while the page is open, the page goes on showing practice that's no longer saved.** It showed Day 6 and 501 Gathers with no notice, and a reload gave Day 2 and 1.
- **A tap that slips 3 pixels across a joint is a drag over both stones.** With the cloth, it wiped two working signs.
- **Enter or a reload in the evening loses today's arrangement,** as Escape does. Someone who's still pressing Enter on the stones at dusk presses Next morning as soon as the evening appears.
- **Rain drops the request that's in her hand, and keeps those that wait.** A Gather that was asked for half a second before the shower was never written.
- **"Dries in" can be out by a third.** In Day 7's gale, a Gather that showed 29 seconds lasted 21, and one that showed 17 lasted 22.
