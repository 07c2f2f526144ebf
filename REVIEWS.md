# Reviews

## 2027-01-08, of 49d5c36

No bug was found in the game's rules, or in writing over. The four below are in the page, and none loses saved data. All were seen in Chromium, through the test harness, and not on a real phone.

### What was tried

- 140 whole days of random requests, wipes and writing over while following a page, in every weather and with up to a billion signs of practice. In 1,554 replacements nothing panicked, no new sign worked from its first stroke, and practice added up.
- In the page: the existing tests of Write over, writing over while a helper has the stone, 300 random steps, held keys, dialogs on top of each other at dusk, a diary of 399 days, and 17 window sizes from 360 pixels wide.
- Saves: 15 odd texts as both diary and copybook (nested 100,000 deep, repeated names, huge exponents), damage several times running, and storage that's full and then freed.

### Bugs, worst first

**1. On a small phone held sideways, the top and bottom rows can't be seen or tapped.**
- Input: a save with 300 signs of practice, which sweeps D1 and D7, in a touch window of 640 by 280. That's about what a 640 by 360 phone leaves under its browser's bars. Tap D7.
- Right answer: the tap asks for a sign there. Every swept stone has to be usable, and the ticket asks for touch from 360 pixels wide.
- What it did: rows 1 and 7 are cut off whole, and scrolling doesn't bring them back. The tap lands on the caption, and one on row 1 lands on the day's bar. With the full square, that's 14 of the 49 stones. At 568 by 260 they're cut off whole too. At 640 by 360 and 568 by 320, half of each row is gone, and with it row 7's bars and most of its badges for a sign to come. At 683 by 500, over half of columns A and G is gone.

**2. Holding F, O, P or H switches it on and off with each repeat of the key.**
- Input: with Gather on D4 of today's page, hold F in the morning until the key has repeated once, and let go.
- Right answer: one press switches Follow on, and she writes D4.
- What it did: the day started with Follow off, and 30 seconds later D4 was still bare. Write over, Pause and Hurry flip in the same way, so a long press leaves them on or off by chance.

**3. The notice that a save has failed covers stones.**
- Input: the full square in a window of 667 by 375, with the browser's storage full. Finish a sign.
- Right answer: README.md says that notices lie clear of the square in any window from 360 pixels wide.
- What it did: "Your changes couldn't be saved on this device" lies over the caption and the foot of D7 to G7, where their bars are.

**4. `diary.unread` holds the first unreadable save, and not the latest.**
- Input: set `diary` to `first ruin`, reload and finish a sign. Do the same with `second ruin`.
- Right answer: `diary.unread` is `second ruin`, as README.md says that each key holds the latest such text.
- What it did: it's still `first ruin`. The second is under `diary.unread.2`, which README.md doesn't mention, so someone who follows it gets back the wrong text.

### For the owner to decide

Each was seen, and each follows what README.md says or leaves open.

- **Escape in the evening starts the next morning, and today's arrangement is gone.** It takes one Escape too many on leaving the copybook, and nothing asks first. Should it only be the button that ends the evening?
- **A request to write over can't be changed or wiped while a helper is rewriting the old sign.** The cloth gets "Someone is writing on that stone now", even when paused. If she's idle, she begins as soon as the helper finishes, so there may be no later chance.
- **With Write over off, a drag to rewrite a row drops any request to write over on its way.** Ask for Spring over the Gather on D4, switch Write over off, and drag from C4 to E4: the Spring is no longer to come. The ticket asks this of a click, but a drag is how upkeep is done.
- **Helpers spend water on a sign that's about to be replaced.** One paid about 200 ml for a Gather that a Crane cleared four seconds later.
- **An edit to the copybook that couldn't be saved isn't saved once there's room.** A notice says that saving failed. But after the storage was freed and practice was saved again, a reload still lost the page.
