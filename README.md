# Before It Dries

An idle game whose upgrades are written in water. You're a park calligrapher with one bucket and a square of paving stones. Your seven signs draw a crowd, refill the bucket, cast shade, calm the wind, take on helpers and strengthen each other, until they evaporate. Evening clears the stones, and only your practice stays.

    stet run --watch    # serves it, and prints the address
    stet test           # the page tests need Chromium
    stet prove

It's written in Stet, whose pages are experimental. It has been tried only in Chromium.

## How to play

Choose a sign, then click or drag over bare stones. Click a sign to rewrite it before the bar under it runs out. Applause brings volunteers, and a volunteer with a Pupil sign does the rewriting for you. Practice makes signs cheaper and quicker, teaches new ones, and grows the square from 9 stones to 49. A day lasts two to four minutes, and the last seal takes 50,000 applause in one day.

The keys are 1 to 7 for the signs, R to rewrite the driest, W to fetch water, C for the cloth, P to pause and H to hurry. The arrows and Enter work on the stones.

## The rules that it keeps

The rules are in site/src/rules, the canvas in site/src/scene, and the controls in site/src/views.

**A sign works only while all of its strokes are damp.**
- Proved: the list of working signs has every sign whose strokes are all damp, and no other. Signs that all have a dry stroke give no onlookers, water, shade or shelter. When helpers are given their posts, each is at a working Pupil.
- Only tested: how much each working sign gives, and that each tick of the day uses that list and gives out the posts afresh.

**Helpers rewrite the reachable sign that will dry soonest.**
- Proved: given how fast each stone is drying and which are being written on, a helper begins only a free sign within two steps of their Pupil, and no other such sign will dry sooner. They find nothing to do only if every such sign has more than 12 seconds left.
- Only tested: the counting of steps, that the day gives them the right rates and stones, that they start once there's enough water, and that two people never write on one stone.

**Practice rises by exactly one for each finished sign, and survives every sunset and shower.**
- Proved: a writer reports a sign as finished only when its last stroke has just been laid. Each tick raises each count by exactly the signs of that kind that the day reports. No move, sunset or shower changes a count, and a new morning never lowers one.
- Only tested: that the day passes on each writer's report once, and that practice is saved across reloads and tabs.

It's also proved that evening and rain leave the pavement bare, that the bucket never goes below empty or above full, and that a sign is never free. Practice never makes one dearer, and each of the first 4,000 of a kind makes the next cheaper, though soon by less than the milliliter that the page shows. Everything that the page draws or says is only tested, and no test listens to the sound.

## Where the brief was silent

- "Soonest" goes by how fast each stone is drying now, and doesn't foresee a gust or the loss of a Canopy. A sign with a dry stroke comes first, and one with no damp stroke is gone. A helper who can't pay for the soonest sign waits.
- A sign is paid for when it's begun. If rain, evening or a dried Pupil interrupts it, the water is lost and it doesn't count. Helpers' signs count as practice.
- Rain washes every sign away and fills the bucket. Applause is doubled for the rest of that day.
- The day goes on in a hidden tab, unless it's paused, and evening waits for you.
- Only practice and the diary are saved, so a reload starts the same day again. A tab whose day is under way picks up another tab's practice the next morning.
- The park draws one figure for each onlooker until it's full, at a little over 200.

## Stet's parts

The page uses the starter's look, dialog, toasts, tooltips, shortcuts, icons and extra/data_table. It leaves widgets/list_keys, which moves along one axis, since the stones are a grid. A stone's details are in a line under the picture, since a tooltip would cover the stones beside it.
