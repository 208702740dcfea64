# Water Meter Leak Finder

This web page is for the host of a rental home who has a startling water bill, and lives too far away to go and look. You paste the water meter's readings and the dates when the house was empty. The page takes the water apart into showers, flushes and appliance cycles, and lists what looks like a leak, with when it began and what it costs.

It has no server, so your readings stay in your browser. It has been tried only in Chromium, and **it hasn't been tried on a real meter's data.**

## Run it

The page is written in Stet, whose support for pages is experimental. You need `stet` and Node 22.15 or later, and the tests also need Chromium.

    stet run --watch    # serves the page on port 8080
    stet test           # runs the tests
    stet prove          # proves the rules under "What's proved"

## Find a leak

Press **Paste readings**, and put these lines in **Meter readings**. Each gives a time, and the liters that the meter showed then.

```
time,liters
2026-06-01 21:00,1000.0
2026-06-01 22:00,1062.5
2026-06-01 23:00,1063.0
2026-06-02 00:00,1063.0
2026-06-02 01:00,1063.0
2026-06-02 02:00,1093.0
2026-06-02 03:00,1123.0
2026-06-02 04:00,1153.0
2026-06-02 05:00,1183.0
2026-06-02 06:00,1213.0
2026-06-02 07:00,1243.0
2026-06-02 08:00,1273.0
2026-06-02 09:00,1303.0
```

Type `2026-06-02` in **Vacant dates**, and press **Look for leaks**. The headline says "1 suspected leak", and the leak has a card below it:

> **A steady trickle** 240 L · $1.56
>
> Began Tue Jun 2, 01:00. At last look it lost 720 L a day. At that rate, 30 more days cost $140.40.

Notes beside the card warn that the readings are an hour apart, that they cover less than a day, and that no flush is labeled yet. A table says where all of the water went:

| Use | Liters | Cost |
|-|-:|-:|
| Steady trickle | 240.0 | $1.56 |
| Unexplained | 63.0 | $0.41 |
| Total | 303.0 L | $1.97 |

**Try a sample season**, on the first screen, gives you a whole summer to explore. For your own house, take these steps.

1. Paste the meter's export as it comes, with the house's time zone and its vacant dates. Say what the amounts are, and which column is which if the form asks. A reading a minute works best. If you tried the example, choose **Replace them**.
2. Under **House and price**, give the garden timer's schedule and the price of water. If no one has a key, tick **Nobody comes while it's empty**.
3. Label one use of each *fixture*: the toilet, shower, washing machine, dishwasher and tap. Click a day on the chart and then a spike, or drag across a machine's whole cycle, or press **Find one** to be offered a likely example. A second toilet or shower can have a label of its own.
4. Read the suspected leaks at the top. Select any part of the chart for its liters and cost by fixture, or press **Taken apart** to give each fixture its own lane.
5. To see whether a repair held, paste the next export, and leave **Add to my readings** chosen.

On the chart, pinch or scroll with Ctrl to zoom. The arrows, `+`, `-` and `0` move it too, and Enter selects what's in view.

## The words used here

These words describe the readings.

- A *logger* is the device that reads the meter. Its lines give either *running totals*, as in the example, or *usage*, which is the water used from one time to the next.
- A *step* runs from one reading to the next, and its length is a *wait*. The *pace* is how often the meter is read, and it may change along the way. A *rate* is how fast water flows.
- A *tick* is the smallest amount that the meter's dial counts. A *coarse* dial has a large one, such as a gallon.
- A *gap* is a step in which readings are missing. *Unmeasured* time is a gap that no usage line covers, so even its water is unknown.
- A *late line* repeats the last total, and the next line catches up.
- A *repeated hour* is the one that comes twice when the clocks go back.
- A step is *vacant* if all of it is on your vacant dates. Any other time is a *stay*, when guests may be in.
- A *watering* is a run of the garden's timer that's on your schedule, with ten minutes on either side. It takes in every step that it overlaps.

The page lists four kinds of leak.

- A *trickle* is water that flows hour after hour, underneath everything else. Its card says "A steady trickle".
- A *runaway* is water that runs in the empty house without a pause, at a liter a minute or more, for two hours or more. That's how a *burst*, or broken pipe, shows. Its card says "Water running nonstop".
- A *refill* is a toilet's tank filling with nobody there to flush it. A *top-up* is a fill of less than a tankful. The card says "A toilet refilling in the empty house".
- *The box* is **Nobody comes while it's empty**. While it's ticked, any other water in the empty house is a leak too. Its card says "Water used in the empty house".

## What's proved

Recognizing fixtures and leaks is guesswork, but Stet proves that these rules hold whatever the page guesses. They start from the readings as the page has read them, and from your dates and schedule. **They don't show that every leak is found, or that one has really stopped.** Nor do they say anything about a call that *panics*, which is how Stet stops at a bug.

### The totals add up

- **Fixture totals plus the remainder equal the meter's difference exactly.** Between any two readings, the fixtures, leaks, gaps and unexplained water add up to that difference, to the milliliter, and none is negative. The table's liters add up as they're written. The costs add up to the whole cost, and each is within a cent.
- **Usage adds up exactly.** Its total is the sum of all of its lines, rounded just once.

### Watering and gaps keep their water

- **Scheduled garden watering is never called a leak.** No water in a watering goes to a leak, even a real leak's water. The garden gets water at no other time.
- **Water used in a gap is kept in the total and assigned to no fixture,** or to any leak. A step is a gap just when the limits under "When readings are missing" say so, and the note on gaps counts all of their water.
- **A steady pace makes no gap, whatever pace comes before or after it.** That's proved of over 20 equal waits in a row between running totals, of 90 minutes or less. Usage has no unmeasured time if it's all in runs of over 20 equal waits.
- **An unmeasured step is a gap, and holds no water.** The note on such steps counts all of their time, and points to the longest.

### The list of leaks is whole

- **The listed leaks hold all of the water that was put down to leaks, and no liter is in two of them.** So the list is empty just if there's no such water. Each leak begins at some of its own water, and is marked as nonstop just if it holds a runaway and its water is in the table's row "Steady trickle".
- **A guest's flush is never called a refill.** Refills and runaways are only in vacant steps.
- **Two hours at a liter a minute in the empty house are a runaway, if every step shows that rate and none is a gap.** The flow may also run through a watering, or through ten unmeasured minutes at a time, but neither counts toward its two hours. All of a runaway's water ends up as a leak, whatever is labeled.
- **Nothing is a runaway that the readings rule out.** It has its two vacant hours, and between gaps it never falls a tick behind a liter a minute. It crosses a gap only if that's ten unmeasured minutes or less, or if the meter moved by half of the runaway's average, allowing for one tick.
- **With the box ticked, all water in a vacant step is a leak, unless the step is a gap or a watering.** Trickles, runaways and refills keep their water, and the row "Empty house" gets the rest. The box changes no other step, and that row gets nothing while it's unticked.
- **The empty house's water is at most one leak,** however many vacancies it's in. It begins with the first step that holds any, and says "or earlier" just if no vacant step comes right before that. So it doesn't say so after a vacant gap or watering, though the water may have begun there.
- **A selection takes in just the steps that it overlaps,** and names just the leaks that lost water in them. That it lies within the readings is checked on every call.

### What you save is kept

- **What's saved comes back the same.** That covers the lines, with their kind and their repeated hours, and the dates, schedule, labels, price, box, zone and the form's choices.
- **Adding loses no line, and doubles none.** A line that's both saved and added is kept once, so exports make the same lines in any order. Running totals and usage are never mixed. This is about lines, so where usage at two paces overlaps, the same water may still be counted twice.
- **A form adds and removes only the dates and waterings that were changed in it,** so another tab's are kept.

## What's only tested

The proofs begin once the pasted text has been read, and end before anything is drawn. Everything in this list is only tested.

- **Reading what you paste.** The tests cover finding the columns, reading dates, skipping lines, counting a line once, moving times to the house's clock and making a gap of a repeated hour. They also cover making steps of running totals, and which time each usage line covers.
- **Adding and saving.** The proofs would hold for a page that refused every added export. Tests check which are refused, that the rest give the same steps as one paste, and that the browser keeps what it's given. They also check that a form leaves another tab's price, currency, zone, box and added lines alone.
- **Uneven readings.** The tests cover where the pace changes, that each pace is searched as it would be by itself, that a leak across a change is one leak, and telling a late line from a pause.
- **Recognizing fixtures, refills and trickles.** The proofs would hold for a page that found none of them.
- **Following a leak.** Tests check that a trickle carries on across unmeasured time, and a runaway across a measured gap or a coarse dial's wait. They check that a pause too brief to put it a tick behind still ends a fast runaway, how far one goes on into a stay, and which leak has which water where it meets a trickle.
- **What a card says of a trickle, a runaway or refills.** That means its start being the earliest of its water, its "or earlier", its rate and forecast, and whether it's still running or has stopped. It includes leaving out unmeasured time, and not counting hours that still show a leak toward its having stopped.
- **What the page shows.** Tests check that it hands the rules the right values, including the box, which older saved data opens with unticked. They check the headline, the table, the charts, the notes and the rounded amounts in sentences, and that ticking the box leaves the other leaks' cards alone.

### How well it recognizes things

Recognition is tested on small cases that were worked out by hand, on generated cases, and on two simulations. One is the sample's, which it was tuned on. The other was written afterward, and gives each of 40 homes its own fixtures, bookings, timer and dial, read every 30 or 60 seconds.

With the box unticked, none of the 40 is said to leak while it's sound. Given a trickle from a cracked pipe, a leaking toilet or a burst, each lists one leak of the right kind, apart from a burst that fell mostly in a gap. The leak's start is within half an hour, or says "or earlier" if it began in a gap. Its loss is within 5% of what could be seen, which leaves out gaps, and refills while guests are in. **The fixtures' totals are much rougher than the sample suggests:**

| Error in the total | Four sample seasons, at worst | 40 sound homes, on average | At worst |
|-|-:|-:|-:|
| Toilet | 8% | 5% | 11% |
| Garden | 8% | 5% | 24% |
| Shower | 5% | 7% | 37% |
| Tap | 5% | 9% | 51% |
| Washing machine | 20% | 25% | 71% |
| Dishwasher | 40% | 25% | 54% |
| Trickle | 2% | | |

One run by hand on 500 such homes found rarer mistakes, all on dials that count half liters. The tests keep an example of each. Five sound homes had an ice maker listed as refills, one had half of a leaking toilet's water listed as trickles, and two had a crack dated early by over half an hour, and up to 50 minutes.

On a dial of liters or gallons, read every 1, 15 or 60 minutes, none of the 40 has a false trickle either. By hand, on dials of a gallon or ten liters, false ones were rare, and no crack of 0.6 ticks an hour or more was missed. But such a dial can't tell a tap from a trickle's tick. Read each minute, it makes a trickle of two ticks an hour 35 to 45% too large, and one of 0.6 more than double. Read hourly, one that slow may be listed in pieces, and said to have stopped. On finer dials, so may one of little more than a liter an hour, or up to three on a liter dial that's read each quarter hour.

## Rules and limits

### When you paste readings

- **The form asks for columns** when lines hold more than a time and an amount. The time starts as the first column that holds one, which may be a date with its time in the next. The amount starts as the only other column of numbers, and you have to choose if there are several. Blank cells keep their places.
- **Headings are the lines above the first reading,** and any repeat of them. An export with other columns has to keep to one separator, with no line break in a cell. Amounts that aren't under one another are still read as one column if they make one running total.
- **The form remembers** the unit, date order, number style and kind of amount, and the columns while the headings are the same. It keeps one set of headings, and asks each time if there are none.
- **A line whose amount has no digit is skipped,** and the form's preview counts it. A line that's given twice counts once.
- **The form refuses** a bad time, a bad number, or an amount that a stray comma has split. It refuses a bad time even on a line that would be skipped, unless that's just words. An amount is taken to be split if its line has too many cells and a figure follows it. With no heading to tell them apart, so are two columns that read as one number on every line, such as 77 and 100.
- **It also refuses** two amounts for one time, a meter that runs backward, over three years of readings, and usage of over a million cubic meters in all.
- **Amounts are read to the milliliter,** or to 10 mL for gallons and cubic feet. Usage is read to 15 decimals and added up from zero, and it's the running sum that's rounded.
- **The tick is guessed.** It's the least by which any two steps' water differs, or differs from none, leaving out 10 mL or less. Readings with very few uses can make it seem larger than it is. If it's over 2 L, a note gives it, and says that a trickle of under twelve ticks a day may not be listed.
- **A reload shows the old readings if the new ones didn't fit** in the browser's storage, as two years of minutes don't. You're told so when you paste them, and your new vacant dates are kept.

### When you give the time zone

- **The house's zone starts as the browser's,** and is remembered. It applies as readings are pasted, so saved ones don't move. The zones' rules are built into the page, which has to be rebuilt with a newer Stet when a country changes them.
- **A time is moved to the house's clock** if it's marked Z, UTC or GMT, or has a numeric offset, and the form then names the zone. Any other is taken as written, even "12:00 PDT". Only AM or PM and a zone may follow a time. A no-break space is read as a space, and 24:00 is the day's end.
- **A repeated hour becomes a gap.** If the first or last reading is in it, that's shown at the hour's edge, so its water is kept. On sparse readings the gap may take in one more wait, and readings that leave just two have no gap. In running totals, an hour that's logged twice early on a Sunday in March, April, October or November is a gap whatever the zone.
- **Usage in a repeated hour goes by the house's zone alone,** and every line's water goes to that hour's gap. A clock shows a time only twice, so copies of a line beyond that are left out, and so is a copy whose zone shows it to be the same moment. If one of the hour's two runs has no lines, that isn't noticed as unmeasured.
- **An hour that the clocks skip looks like a gap** with hardly any water, so a runaway needs its two hours on one side of it. In usage it's unmeasured time. A watering that runs across it ends an hour later than its schedule says.

### When your logger changes its pace

- **Each wait has a *usual wait*,** which goes by the readings nearby. Take the wait and the 20 on each side. Near an end, take the first or last 41, or all if there are fewer. If at least a third of those are within a tenth of their median, that's its usual wait. Otherwise it's the median of all the waits. So 20 slower waits or fewer are still read at the pace around them.
- **A *stretch* is over 20 waits at one pace,** with any odd ones that follow. Paces within a quarter of each other are one. Waits that are mostly off their usual length are a pace of their own only if that's over four times quicker or slower.
- **Each stretch is searched as it would be by itself,** though the tick goes by them all. A leak that runs across a change of pace is one leak, and may make up its hours from both sides. But a leaking toilet that shows as a trickle on hourly readings and as refills on minutes is listed as both.
- **A note says that the readings are far apart** if their median wait is over five minutes. If the pace changes, and the usual wait is over five minutes for a day or more in all, it says "Some of the readings", and gives the usual wait that covers most of that time.

### When readings are missing

- **Between running totals, a gap is a wait of over 1½ times its usual one.** Up to 90 seconds never is, and over 90 minutes always is. In usage, the gaps are unmeasured time, a repeated hour, and a line that covers over 90 minutes.
- **A usage line covers the wait until the next line, or since the one before.** If that wait is over 1½ times its usual one, the line covers one usual wait, and the rest is unmeasured. A first or last line with no wait on its side covers the usual wait at that end.
- **The one wait between two paces may be a gap.** Say that hourly readings end at 14:00, and the minutes begin at 14:37. That wait is at neither pace, so its usual wait is the median of all. If most readings are minutes, it's a gap, and in usage 36 minutes are unmeasured.
- **A gap's water stays in its own row of the table, even with the box ticked.** So water that ran only while the logger was down gets "No leak found so far". A note gives the gaps' water, and points to the wettest gap in the empty house, or else the wettest of all.
- **Unmeasured time is drawn as a gap, however short.** A note gives its length in all, and points to the longest. It never counts toward a leak's hours, its rate or its having stopped.
- **A trickle or a runaway carries on across a gap** if the meter moved by at least half of what the leak would have lost, allowing for one tick. A trickle goes by the slower of its rates on the two sides, and a runaway by its average so far. Either carries on across ten unmeasured minutes or less.
- **At any other gap, each side has to qualify by itself,** and one that's too short doesn't get the leak's water. Two sides of unmeasured time that both qualify are listed as one leak, however long that time is. A burst's later side may have its own card, if six hours that didn't qualify come between.
- **A late line doesn't break a trickle on readings five minutes apart or closer,** or a burst that has gone on into a stay. On slower readings it may. So may two late lines in a row, every other line from the trickle's start, or frequent ones where it's too slow to move the dial in every step. A late line is still a pause to a runaway, so a burst with such lines may be listed as a steady trickle.
- **A logger that writes only when the dial moves has many gaps,** which may hide a slow drip. Its hours of frequent uses may also show as a trickle, since no reading shows the still water between them.

### When you describe the house

- **Vacant dates come one date or one range to a line,** such as `2026-06-08 to 2026-06-12`. Two dates with only a comma or a semicolon between them could be either, so they're refused.
- **The garden's schedule is the one that you give,** by the form or by labeling one run. A trickle's water counts as the garden's during a watering, which on hourly readings can be the whole hour's. A timer that's more than ten minutes out has the rest of its water treated like any other.
- **There's one flat price,** which starts at $6.50 for 1,000 liters. A leak's card rounds its own cost, so it may be a cent away from the table.
- **The box starts unticked, and is remembered.** While it's ticked, "Empty house" gets its water however little that is, and whatever is labeled. An ice maker or a softener counts, and so does a garden timer that isn't on the schedule. So do a toilet's refills until a flush is labeled, and whatever a trickle's estimate leaves over. The note on water that flowed in the empty house for no known reason leaves all of that out.
- **The empty house's card has no rate or forecast.** It writes under 0.05 L exactly, so that it never reads as none.

### When you label fixtures

- **Find one offers uses from the quickest readings first.** A use that was labeled on slow readings may not be found on quick ones, so label it again there.
- **A labeled machine may run two loads in the empty house** within a day or so. Fills that keep coming beyond that are left for the toilet.

### When you read the list of leaks

**"Or earlier" follows the start** of a trickle, a runaway or refills if the leak couldn't have been seen just before then, or for as long as a trickle takes to move the dial twice. The start has no year, so it can be unclear in over a year of readings.

#### Trickles

- **A trickle is at least a liter an hour, for about six hours or more.** On readings over five minutes apart, or a coarse dial, four of those hours have to be at night or on vacant dates, since busy guests can look the same. One that's too slow to move a coarse dial every hour has to be seen in eight such hours.
- **Steady water for two days or more is a trickle wherever the watering falls,** if it shows in every hour outside the watering. The watering counts toward the two days, and gaps don't. A gap of three hours or more starts them again.

#### Runaways

- **A runaway needs no label,** and shares the trickles' row in the table. It carries on across a watering if the water doesn't pause.
- **A pause has to be one that the readings can show.** So a coarse dial's wait for its next tick isn't one, and on hourly readings two hours of 60 liters each are enough.
- **A runaway is a leak of its own,** apart from any trickle that runs at half its average rate or less. While it runs it has the trickle's water too, and that time counts neither in the trickle's daily loss nor toward its having stopped.
- **A faster trickle joins it,** and so does a faster part of a slow one, as when a burst begins before the vacancy does. So does water that's never more than an hour from it, which is taken for its edge. Runaways under six hours apart are one leak, unless one runs at half the other's rate or less.
- **Its card gives the average over all of the leak's runaways.** A burst on top of a flow that's a runaway already only raises that average. The card says "still running at the last reading" if the runaway is, even across a last gap or watering.
- **A burst goes on into a stay for as long as every step still shows its rate.** That takes over half of its average, or of its last hours' rate if it had slowed. It crosses gaps, watering and a coarse dial's waits as a runaway does. It's given no more than about its last rate, so what guests use on top is still theirs. It's no longer a runaway there, so its card doesn't say "still running".
- **Refills on top of a runaway are told apart** only once it has lasted long enough to be a trickle anyway. If its rate swings by a fifth from minute to minute, the peaks then pass for refills.

#### Refills

- **A refill is a toilet's fill on a vacant date, or a top-up that keeps recurring then.** It takes a labeled toilet, and at least half a liter whatever the tank's size, since less might be an ice maker. While guests are in, top-ups count as the toilet's, so the leak's total is an underestimate.
- **On readings five minutes apart or slower, each vacant step that holds just such a fill is a refill,** even if the steps beside it hold one too. On top of a trickle, such steps are refills only if it has at most three quarters as much water in them, and they last under six hours. Two steps that could be one fill, cut by a reading, count as one refill unless fills of their sizes are seen elsewhere.
- **Fills that leave no step dry for about six hours are a trickle.** So on hourly readings, or a dial that counts whole gallons, a leaking toilet may show as one or more trickles.
- **One tick of a coarse dial can count as a refill.** If the dial counts half liters or more, an ice maker that tips it three times in two days reads just as three top-ups do. That's listed as a leak of a few liters, since a miss would be worse.
- **A fill may not be found if a dial of liters is read every few seconds,** since it falls into pieces.

### When you check a repair

- **Added readings may come before, after or among the saved ones,** and give the same answers as one paste of them all. But where usage at two paces overlaps, it may be refused, or counted twice.
- **Adding is refused, and changes nothing,** if a line contradicts a saved one, makes the meter run backward or brings the whole to over three years, or if the amounts aren't of the saved kind. Readings that were saved before the page took usage are running totals.
- **Adding may be refused where two exports meet inside a repeated hour,** since a line there can't always be told from one in the hour's other run. Add an export that runs right through that hour instead. Readings that an older page saved, and that begin or end inside it, may have to be replaced.
- **A leak has stopped once it's been watched for and not seen for six hours,** or two vacant days for refills, and what follows is another leak. A gap that shows a trickle wasn't running counts toward that.
- **Hours that still show its rate never count,** even if they're too few to be given its water. That takes about an hour or more with half of its last six hours' rate, beyond any trickle that it came on top of. For refills it takes three quarters of a fill at least every 90 minutes, so a toilet that comes to show as a trickle hasn't stopped.
- **A repair may take a quiet night or two to show, and longer on a gallon dial,** since busy guests can look like the leak on slow readings or a coarse dial. On a gallon dial, two of the 40 simulated homes still didn't say that the leak had stopped two days after its repair.

## Known faults

These faults can make the page miss or misjudge a leak.

- A burst that begins during a stay, on readings over five minutes apart, isn't listed until it has run through a night.
- A flood in a step with a scheduled watering is all the garden's, with no note, even with the box ticked.
- "At last look" is two days' average, so it understates a trickle that has just become a burst with guests in.
- A labeled low-flow shower may take a slow toilet's flushes and refills, and so erase that leak.
- A drip that's too slow for a trickle can hide a toilet's top-ups on quick readings, and every fixture from **Find one**.
- A coarse dial's trickle may vanish, with no note, if its figures are rounded to another unit, or one reading is finer than the rest.
- An hourly logger that's a second fast has its hours counted in pairs, and may miss a trickle of ten hours.
- **Find one** for a machine may freeze the page for two minutes, on a season with a leaking toilet.

These can make it misread what you give it.

- "0,005" is read as 5 in the number style 1,234.5, and so is "0.005" in the other.
- Of two files that are dropped together, only the last is read, and a large paste discards what was in the field.
- Adding an hour of minute usage to a day of hourly usage can leave the rest of that day unmeasured, until the readings are replaced.
- A second export in one paste is read by the first one's columns, even if its headings are in another order.
- Two meters in one export aren't noticed where their lines agree, and count once.
- A range of times, such as 00:00-01:00, is taken for a time and its zone.
- An unfinished stretch of vacant dates, such as "2026-06-02 to", is that one day.
- A CSV in Windows' encoding is refused if it has a sign such as "m³".

## The code

It's all in site/src. Pasted text becomes saved lines, those become a meter's steps, and a *ledger* records where each step's water went. The search can only ask the ledger to assign water, which is why no guess can break a proved rule.

| Where | What's there |
|-|-|
| rules/ | The saved lines, the meter, the house, the ledger, the bill and the list of leaks |
| rules/rates.stet | Whether a flow is still running |
| rules/leaks.stet | Gathering the leaks. leak_figures.stet works out their cards, and stopping.stet decides what has stopped |
| detect/ | The search for trickles, bursts, refills and fixtures. Start at analysis.stet |
| text/, chart/ | Reading and writing text, and the charts' shapes |
| state/, views/ | The page |
| sample.stet | The simulated season |

The claims behind "What's proved" are in rules/, detect/, text/statement.stet and state/saved.stet. The definitions that they use, such as those in rules/runaway_limits.stet and rules/leak_claims.stet, repeat the code on purpose, and so do the tests' models. Keep them apart from it.

A test of one module or view goes beside it, in the .tests file of the same name. Any other goes by its subject, whether it opens the page or generates its cases.

| Where | What's there |
|-|-|
| tests/leaks/ | A file for each kind of leak |
| tests/readings/ | A file for each thing that readings can do, such as gaps or late lines, and what that does to a leak |
| tests/ | The page as a whole: odd input, a full year, two tabs, the example above, and the 40 homes of home_simulation.tests |
| helpers.tests, page_helpers.tests | Made-up water and meters, and the clicks that tests share |

The page uses Stet's look, data table, dialogs, toasts, tabs, tooltips, combobox, uploads, icons and gestures. It shows an export's columns in the lists that choose them, since a data table would push the form's buttons further down. It leaves out extra/zoomable, which enlarges a picture both ways, where this chart redraws along time alone. It also leaves out the range slider, which can't pick minutes out of a season. It needs no shortcuts, since the only keys belong to the chart, and no panes or menus, since it scrolls as one and has few commands.
