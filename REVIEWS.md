# Reviews

## 2027-01-08, at e4ad19e

I drove the page in test tabs, some simulated and some in Chromium. I tried odd times, numbers and columns, missing and late readings, both changes of the clocks, the box against gaps, watering and coarse dials, labels in turn, adding twice, replacing and reloading, full storage, and 400 random steps. Five days of seconds and a year of minutes, each with labels, took 16 and 22 s. Three years of minutes in two halves took 40 s. I saw no panic, no total that didn't add up, and no proved rule broken.

Unless a case says otherwise, it has running totals in liters, each minute from June 1 00:00 to June 4 00:00, 2026, in UTC. 0.1 L flows just after 01:00 on June 1, no date is vacant, nothing is labeled, and the box is unticked.

### Bugs, worst first

**1. One late reading every few hours hides a steady leak.**
- *Input:* 0.5 L flows every minute. At 00:31 and every third hour after it, the logger repeats its last total, and the next line catches up. The other 4,297 lines are right.
- *Right answer:* a steady trickle of 720 L a day, as the page finds without those 24 repeats. README.md calls a liter an hour for about six hours a trickle, and the meter never stands still for over a minute.
- *What it did:* "No leak found so far", with Unexplained 2,160.1 and no note about that water.
- With just two such lines, at 14:31 and 19:31 on June 3, the trickle is listed, but "It stopped after Wed Jun 3, 14:30". It's still running at the last reading.
- With 8 L a minute from June 2 on, June 2 and 3 vacant, and one such line each hour, 23,040 L gets "No leak found so far", and only the note on water with no known reason.

**2. Two missing usage lines make a running trickle "stop".**
- *Input:* "Usage from each time", with a line of 30 L for each hour of June 1 to 3, and 30.1 at 01:00 on June 1. The lines for 13:00 and 18:00 on June 3 are missing.
- *Right answer:* the trickle hasn't stopped, or it's too soon to tell. Every line to the last shows it. README.md lists one as stopped only "after six hours without it", and says that unmeasured time never counts toward that. The two short sides needn't qualify as trickles, but they aren't hours without one. A host who is checking a repair is told that it held.
- *What it did:* the card says "It stopped after Wed Jun 3, 13:00". So it does with those dates vacant, and with quarter-hour lines that lack 16:00 and 20:00 it stops after 16:00.

**3. Labeling a low-flow shower erases a leaking toilet.**
- *Input:* June 2 and 3 are vacant. On June 1 a flush takes 4 L a minute for 3 minutes at 07:00, and a shower takes 5 L a minute for 8 minutes at 08:00. From June 2 00:00, that same 12 L fill comes every two hours. Label the toilet by **Find one**, and the page lists 24 refills, 288 L. Then label the shower the same way.
- *Right answer:* the leak stays, with Toilet refilling 288.0, Shower 40.0 and Toilet 12.0. README.md says that a toilet's fill on a vacant date is a refill, and each of these is exactly the labeled flush.
- *What it did:* "No leak found so far", with Shower 340.0 and the note on water with no known reason. Even the labeled flush went to the shower.

**4. "0,005" is read as 5.**
- *Input:* `2026-06-01 00:00;0,005`, `2026-06-01 01:00;0,012` and `2026-06-01 02:00;0,000`, as "Usage from each time" in cubic meters, with the number style left at 1,234.5.
- *Right answer:* a refusal that asks whether the number style is right. README.md says that a bad number is refused, and no thousands separator follows a lone zero. The lines hold 17 L.
- *What it did:* it accepted them as "17,000 L in all". It does the same with `0.005` in the style 1.234,5.

### For the owner to decide

These look deliberate, and README.md gives most of them. I tried each, and each could hurt a host.

- **A burst during a stay gets no word on slow readings.** The readings end at June 3 00:00, and 8 L a minute flows from 05:00 on June 2 to the end. Read every 1 or 5 minutes, that's a leak of 9,120 L. Read every 10 or 15, it's "No leak found so far", and the notes don't mention the water. It seems to need a night as well, which README.md doesn't say.
- **Watering can hide a flood, even with the box ticked.** On hourly readings, with June 2 vacant and a daily timer of 10 minutes at 05:00, another 2,400 L from 04:00 to 06:00 that day is all Garden watering. There's no leak and no note about it, though the other days' runs are 200 L.
- **A gap hides the empty house's water, or its start.** With the box ticked, June 2 vacant and no readings between 09:50 and 11:00, 400 L in that gap gets "No leak found so far", beside the note on gaps. That's README.md's open question. If 8 L a minute runs from 10:00 to 11:30, the card says "Began Tue Jun 2, 11:00", with no "or earlier".
- **Adding an hour of minute usage can spoil a day of hourly usage.** To 24 hourly lines of 30 L, add lines of 0.5 L for 12:01 to 12:59. They're accepted, the total goes from 720.0 to 749.5, 22 hours become unmeasured, and no leak is found. Only replacing all of the readings takes them out again.
- **"At last look" is two days' average.** A trickle of 0.1 L a minute that becomes 20.1 at 19:00 on June 3, with guests in, is "A steady trickle" that loses 3,144 L a day. At the last reading it's losing 28,944. README.md says only that such a flow is no runaway.
- **A burst on the night that the clocks skip may not be listed.** In America/Los_Angeles, with March 8 vacant, 8 L a minute for 3½ hours from 00:15 gets "No leak found so far", and the note on water with no known reason. Ticking the box lists it.
- **Readings that didn't fit are gone after a reload.** The only warning is "Your changes couldn't be saved on this device".
