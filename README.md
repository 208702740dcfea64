# Water Meter Leak Finder

A web page that takes a rental home's meter readings apart into showers, flushes and appliance cycles, and shows the trickles and refills that are left. It has no server, and the readings stay in the browser. It's written in Stet, whose pages are experimental, and it has been tried only in Chromium.

    stet run --watch    # serves it on port 8080
    stet test           # the page tests need Node 22.15 and Chromium
    stet prove

## Using it

1. **Try a sample season**, or **Paste readings**: a time and the meter's running total on each line, and the dates when the house was empty. A reading a minute works best.
2. Under **House and price**, give the garden timer's schedule and the price of water.
3. Label one use of each fixture. Click a day and then a spike, or drag across a machine's whole cycle, or press **Find one** to be offered a likely example. A second toilet or shower can have a label of its own.
4. Suspected leaks are at the top, with when they began. Select any stretch for its liters and cost by fixture. **Taken apart** gives each fixture its own lane.

On the chart, pinch or scroll with Ctrl to zoom. The arrows, `+`, `-` and `0` move it too, and Enter selects what's in view.

## Its rules, and what's proved

The code that recognizes fixtures and leaks is guesswork. It can only ask a ledger to assign water, and the rules are proved of the ledger, so they hold whatever it guesses.

- **Fixture totals plus the remainder equal the meter's difference exactly.** Between any two readings, the fixtures, leaks, gaps and unexplained water add up to that difference, to the milliliter, and none is negative. Their costs add up to the whole cost, and each is within a cent.
- **Scheduled garden watering is never called a leak.** No water is put down to a leak during a watering on the schedule, or for ten minutes on either side. Each leak that's listed begins at water that was put down to it.
- **Water used in a gap is kept in the total and assigned to no fixture,** or to any leak.
- **Water that's been found to be a runaway goes to no fixture,** whatever is labeled. Finding it, by the limits below, is only tested.

The proofs are in site/src/rules, and say nothing about a call that panics.

## What's only tested

Reading the pasted text, deciding what counts as a gap or as vacant, finding a date's weekday, saving, and all that the page draws or says are only tested. So is recognizing fixtures and leaks: the proofs would hold for a page that explained nothing.

Recognition is tested on small cases that were worked out by hand, on generated cases around the limits for gaps, refills and runaways, and on four simulated seasons. On the seasons, the trickle's total is within 2% of the truth, showers and taps within 5%, the garden and the toilet within 8%, the washing machine within 20% and the dishwasher within 40%. The same simulation was used to tune it, and **it hasn't been tried on a real meter's data.**

## Limits, and choices that the brief left open

- **A gap** is a wait of over 1½ times the usual one between readings. Up to 90 seconds never is, and over 90 minutes always is. So a logger that writes only when the dial moves has many gaps.
- **A trickle** is at least a liter an hour, for about six hours or more. On hourly readings, or a dial that counts whole gallons, a leaking toilet shows as one or more trickles.
- **A trickle carries on across a gap** only if the meter moved in it by at least half of what the trickle would have lost, allowing one step of the dial. If its rate differs on the two sides, the slower one counts. Any other gap shows that it wasn't running, so each side has to qualify by itself. A trickle is listed as stopped, and what follows as another, after six hours without it, and such gaps count toward those.
- **A runaway** is water that runs on vacant dates without a pause, at a liter a minute or more, for two hours or more. It needs no label, and is listed and counted as a trickle. Gaps and scheduled watering keep their water, and don't count toward the two hours. It carries on across a watering if the water doesn't pause, and across a gap as a trickle does, going by its average rate so far. A pause has to be one that the readings can show, so a coarse dial's wait for its next step isn't one, and on hourly readings two hours of 60 liters each are enough. Refills on top of it are told apart only once it has lasted long enough to be a trickle anyway.
- **A refill** is a toilet's fill on a vacant date, or a smaller top-up that keeps recurring then. It takes a labeled toilet, and at least half a liter whatever the tank's size, since less might be an ice maker. While guests are in, top-ups count as the toilet's, so that leak's total is an underestimate. It's also too low if the top-ups have the size and timing of a labeled machine's fills, since machines are matched first.
- **The schedule** is the one that the host gives, by the form or by labeling one run. A trickle's water counts as the garden's during it.
- **"Or earlier"** follows a leak's start if it couldn't have been seen just before then.
- **Times** are taken as they're written, whatever their zone. An hour that repeats when the clocks go back becomes a gap. A meter that runs backward is refused, and so are more than three years of readings.
- **Amounts** are read to the milliliter, or to 10 for gallons and cubic feet. There's one flat price, which starts at $6.50 for 1,000 liters. A leak's card rounds its own cost, so it may be a cent away from the table.

## The code

| In site/src | |
|-|-|
| rules/ | The meter, the house, runaways, the ledger, the bill and the list of leaks |
| detect/ | Learning from an example, and peeling uses apart. Start at analysis.stet |
| text/, chart/ | Reading and writing text, and the charts' shapes |
| state/, views/ | The page |
| sample.stet | The simulated season |

It uses Stet's look, data table, dialogs, toasts, tabs, tooltips, uploads, icons and gestures. It leaves out extra/zoomable, which enlarges a picture both ways, where this chart redraws along time alone; the range slider, which can't pick minutes out of a season; shortcuts, since the only keys belong to the chart; and panes and menus, since the page scrolls as one and has few commands.
