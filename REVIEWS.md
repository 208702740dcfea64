# Reviews

Since fixed: the first review's bugs 1 and 2, and the second's 1, 2 and 3. README.md gives the other findings as limits.

## 2027-01-08, at e4ad19e

I drove the page in test tabs, some simulated and some in Chromium. I tried odd times, numbers and columns, missing and late readings, both changes of the clocks, the box against gaps, watering and coarse dials, labels in turn, adding twice, replacing and reloading, full storage, and 400 random steps. Five days of seconds and a year of minutes, each with labels, took 16 and 22 s. Three years of minutes in two halves took 40 s. I saw no panic, no total that didn't add up, and no proved rule broken.

Unless a case says otherwise, it has running totals in liters, each minute from June 1 00:00 to June 4 00:00, 2026, in UTC. 0.1 L flows just after 01:00 on June 1, no date is vacant, nothing is labeled, and the box is unticked.

### Bugs, worst first

**1. One late reading every few hours hides a steady leak.**
- *Input:* 0.5 L flows every minute. At 00:31 and every third hour after it, the logger repeats its last total, and the next line catches up. The other 4,297 lines are right.
- *Right answer:* a steady trickle of 720 L a day, as the page finds without those 24 repeats. README.md calls a liter an hour for about six hours a trickle, and the meter never stands still for over a minute.
- *What it did:* "No leak found so far", with Unexplained 2,160.1 and no note about that water.
- With just two such lines, at 14:31 and 19:31 on June 3, the trickle is listed, but "It stopped after Wed Jun 3, 14:30". It's still running at the last reading.
- With 8 L a minute from June 2 on, June 2 and 3 vacant, and one such line each hour, 23,040 L gets "No leak found so far", and only the note on water with no known reason.

**2. Two missing usage lines make a running trickle "stop".**
- *Input:* "Usage from each time", with a line of 30 L for each hour of June 1 to 3, and 30.1 at 01:00 on June 1. The lines for 13:00 and 18:00 on June 3 are missing.
- *Right answer:* the trickle hasn't stopped, or it's too soon to tell. Every line to the last shows it. README.md lists one as stopped only "after six hours without it", and says that unmeasured time never counts toward that. The two short sides needn't qualify as trickles, but they aren't hours without one. A host who is checking a repair is told that it held.
- *What it did:* the card says "It stopped after Wed Jun 3, 13:00". So it does with those dates vacant, and with quarter-hour lines that lack 16:00 and 20:00 it stops after 16:00.

**3. Labeling a low-flow shower erases a leaking toilet.**
- *Input:* June 2 and 3 are vacant. On June 1 a flush takes 4 L a minute for 3 minutes at 07:00, and a shower takes 5 L a minute for 8 minutes at 08:00. From June 2 00:00, that same 12 L fill comes every two hours. Label the toilet by **Find one**, and the page lists 24 refills, 288 L. Then label the shower the same way.
- *Right answer:* the leak stays, with Toilet refilling 288.0, Shower 40.0 and Toilet 12.0. README.md says that a toilet's fill on a vacant date is a refill, and each of these is exactly the labeled flush.
- *What it did:* "No leak found so far", with Shower 340.0 and the note on water with no known reason. Even the labeled flush went to the shower.

**4. "0,005" is read as 5.**
- *Input:* `2026-06-01 00:00;0,005`, `2026-06-01 01:00;0,012` and `2026-06-01 02:00;0,000`, as "Usage from each time" in cubic meters, with the number style left at 1,234.5.
- *Right answer:* a refusal that asks whether the number style is right. README.md says that a bad number is refused, and no thousands separator follows a lone zero. The lines hold 17 L.
- *What it did:* it accepted them as "17,000 L in all". It does the same with `0.005` in the style 1.234,5.

### For the owner to decide

These look deliberate, and README.md gives most of them. I tried each, and each could hurt a host.

- **A burst during a stay gets no word on slow readings.** The readings end at June 3 00:00, and 8 L a minute flows from 05:00 on June 2 to the end. Read every 1 or 5 minutes, that's a leak of 9,120 L. Read every 10 or 15, it's "No leak found so far", and the notes don't mention the water. It seems to need a night as well, which README.md doesn't say.
- **Watering can hide a flood, even with the box ticked.** On hourly readings, with June 2 vacant and a daily timer of 10 minutes at 05:00, another 2,400 L from 04:00 to 06:00 that day is all Garden watering. There's no leak and no note about it, though the other days' runs are 200 L.
- **A gap hides the empty house's water, or its start.** With the box ticked, June 2 vacant and no readings between 09:50 and 11:00, 400 L in that gap gets "No leak found so far", beside the note on gaps. That's README.md's open question. If 8 L a minute runs from 10:00 to 11:30, the card says "Began Tue Jun 2, 11:00", with no "or earlier".
- **Adding an hour of minute usage can spoil a day of hourly usage.** To 24 hourly lines of 30 L, add lines of 0.5 L for 12:01 to 12:59. They're accepted, the total goes from 720.0 to 749.5, 22 hours become unmeasured, and no leak is found. Only replacing all of the readings takes them out again.
- **"At last look" is two days' average.** A trickle of 0.1 L a minute that becomes 20.1 at 19:00 on June 3, with guests in, is "A steady trickle" that loses 3,144 L a day. At the last reading it's losing 28,944. README.md says only that such a flow is no runaway.
- **A burst on the night that the clocks skip may not be listed.** In America/Los_Angeles, with March 8 vacant, 8 L a minute for 3½ hours from 00:15 gets "No leak found so far", and the note on water with no known reason. Ticking the box lists it.
- **Readings that didn't fit are gone after a reload.** The only warning is "Your changes couldn't be saved on this device".

## 2027-01-08, a second review, at 22f562f

I looked where the first review didn't: two faults at once, leaks that get worse, quick refills on slow readings, night watering, converted and mixed dials, a drifting clock, several files or pastes, other encodings and headings, odd prices and vacant dates, and how long **Find one** takes. I used test tabs, and timed the built site in Chromium. I also tried the proved rules at a watering that crosses Sunday midnight, at a runaway's exact limits, and at the lowest and highest prices. I saw no panic, no table that didn't add up, and no proved rule broken. All inputs were made up. The code hasn't changed since the first review, so its findings stand.

Cases have the same defaults as above.

### Bugs, worst first

**1. A burst that's still running is said to have stopped when the guests arrive.**
- *Input:* hourly readings to June 3 18:00, with June 2 vacant. 0.05 L flows every minute, and another 8 L a minute from 20:00 on June 2 to the end.
- *Right answer:* it hasn't stopped, and has lost about 10,600 L, as the page says if it's read every 1 or 5 minutes, or without the small trickle. Every hour to the last shows 483 L. README.md says only that such a card leaves out "still running".
- *What it did:* "Water running nonstop", 1,932 L, "It stopped after Wed Jun 3, 00:00". The plumber's note says so too. The other 8,640 L is Unexplained, and no note mentions it. Quarter-hour readings do the same, even if they end at 06:00.

**2. Giving the garden's night schedule erases a leak of 720 L a day.**
- *Input:* hourly readings to June 15 00:00. 0.5 L flows every minute, and the garden gets 20 L a minute for 10 minutes at 02:00 and at 04:00 each day. The page lists a steady trickle. Then add those two watering times.
- *Right answer:* the trickle stays, with the 8,400 L that's outside the watering's steps. It shows in 20 unbroken hours each day, and README.md asks for about six.
- *What it did:* "No leak found so far", with Unexplained 8,400.0 and no note about that water. One watering from 02:00 to 04:00 does the same. With that one at 06:00, the trickle is listed.

**3. A toilet that leaks faster is said to have stopped, or isn't listed.**
- *Input:* quarter-hour readings to June 7 00:00, with June 2 to 6 vacant. A 6 L flush at 07:00 on June 1 is labeled by **Find one**. A 6 L fill comes every two hours from June 2 00:00, and every 20 minutes from June 4 00:00.
- *Right answer:* a leak of 1,440 L that hasn't stopped. README.md says that a toilet's fill on a vacant date is a refill, and it now leaks six times as fast.
- *What it did:* 144 L, and "It stopped after Wed Jun 3, 22:15". The other 1,296 L gets only the note on water with no known reason.
- With June 2 and 3 vacant and a fill every 20 minutes on both, 864 L gets "No leak found so far". The same water is listed if it's read each minute, or each hour. Nor is a fill every 6 minutes listed on five-minute readings (2,880 L), or one every 75 on hourly readings.

**4. A coarse dial's trickle vanishes if its figures are rounded, or one reading is finer.**
- *Input:* 0.5 L flows every minute, and nothing else. The dial counts whole gallons, and the logger writes them as liters with one decimal: 0.0, 3.8, 7.6, 11.4, 15.1 and so on.
- *Right answer:* a steady trickle of about 720 L a day, as the page finds if they're written with two decimals. That's 190 of the dial's steps a day, and README.md warns only of under twelve.
- *What it did:* "No leak found so far", with Unexplained 2,157.7. There's no note about that water, or about the dial.
- On a dial of 10 L, the same trickle is listed. Add the one line `2026-06-04 00:01,2160.4`, as if read off the meter by hand, and the leak and the note on the dial are both gone. README.md says how the step is guessed, but not that this can follow.

**5. A slow drip hides a leaking toilet, and every fixture from Find one.**
- *Input:* June 2 and 3 are vacant. A flush of 4 L and then 2 L at 07:00 on June 1 is labeled, and a 2 L top-up comes every half hour from June 2 00:00. The page lists 96 refills, 192 L. Now 0.01 L also flows every minute, as in the ticket's case 3.
- *Right answer:* the same 96 refills. README.md says that a top-up that keeps recurring on vacant dates is one, and each is 200 times the drip.
- *What it did:* "No leak found so far", with only the note on water with no known reason. That's so whether the flush was labeled beforehand, or by dragging on these readings.
- With 0.005 L a minute added to the sample's first 23 days, **Find one** offers nothing for any of the five fixtures. Without it, it offers all five.

**6. Of two exports given together, one is dropped without a word.**
- *Input:* a.csv has June 1's minutes, with totals from 0 to 1,439. b.csv has June 2's, all 1,440. Drop both on the form at once.
- *Right answer:* both are read, and June 1's trickle of 1,440 L is listed, or else the form says that it takes one file at a time.
- *What it did:* it read only b.csv, and said "No leak found so far". The preview's count and dates are the only sign. With **Replace them** chosen, a saved June 1 is lost.
- Pasting June 1 and then the next day's minutes keeps both. Pasting June 1 and then the next week's discards June 1 from the field.

**7. Find one freezes the page for up to two minutes in a home with a leaking toilet.**
- *Input:* 90 days of minutes on a dial of 0.1 L. A 3.5 L top-up takes 35 seconds, at random waits of 5.6 to 10.4 minutes. Each day also has, at random waking times, 3 showers of 40 to 100 L, 15 flushes of 6 L, 20 taps of 0.5 to 3 L, and a dishwasher with four fills of 3.6 L. Press **Find one** for the dishwasher.
- *Right answer:* a second or so. It takes 0.4 s without the top-ups, and **Look for leaks** takes under 1 s with them.
- *What it did:* three such seasons took 86, 87 and 114 s on the built site, and 30 days took 30 s. Top-ups alone, at whole minutes, took only 4 to 5 s.

**8. An hourly logger that's a second fast misses a ten-hour trickle.**
- *Input:* 73 readings that are 3,599 seconds apart, from June 1 00:00, with June 2 vacant. The 2nd wait has 0.1 L, and the 31st to the 40th have 30 L each.
- *Right answer:* a trickle of 300 L, as the page finds at 3,600 or 3,601 seconds. README.md asks for about six hours.
- *What it did:* "No leak found so far", with only the note on water with no known reason.

### For the owner to decide

- **A second export with its columns in another order is misread.** As usage, paste two hourly lines of 30 L costing 0.2 under `time,usage,cost`, and then two more under `time,cost,usage`. The total is 60.4 L and not 120, and the second heading is only "1 skipped line".
- **Two meters in one export aren't noticed where their lines agree.** Two hours of 30 L each from `house` and from `garden` make 60 L, not 120.
- **A range of times is taken for a zone.** Usage at `00:00-01:00`, `01:00-02:00` and `02:00-03:00` is accepted as "2 hours apart", from 01:00 to 07:00. The form does say that times were moved.
- **An unfinished stretch of vacant dates is one day.** `2026-06-02 to` is saved as June 2 alone, so a host who means "from then on" has the rest searched as if guests were in.
- **A CSV in Windows' encoding is refused if its heading has "m³".** The form says "Save it as CSV", which it already is.
