# Reviews

## 7 January 2027, after batteries could be hired (f2749e9)
No bug was found.

### What was tried
- The built program on a terminal: the ticket's cases 1, 2 and 4 to 7, and README.md's lesson from the
  study on. A study after a year with hired batteries has the same screen as one in a fresh program.
- `]` in bursts on all four pages, and sending back 98 charged batteries at once. `q` under the help,
  keys under "Abandon this year?", and resizing from 1 by 1 to 300 by 100.
- All four pages at 80 by 24, at the end of 68 years with a poor forecast, on islands from 0/0/0 to
  99/99/0 and 0/0/99. Nothing was cut off.
- The stories of 3,175 blackouts in 18 years, searched for figures that contradict their causes.

### For the owner to decide
README.md or NOTES.md allows each of these, but they could mislead a student. Each starts from a fresh
program. Press Enter and Space together, so that the year pauses on 1 Jan at 00:00.

1. **A P's story says that charged batteries would have been enough, even when they were full.** Build
   with 1 battery and a diesel reserve of 100%. On 13 Jan the battery is at 100% at 15:45, and the
   diesel is flat out from 16:00. A blackout still begins at 18:15, and lasts 1 h 45. Its story says
   "The diesel was flat out, and charged batteries would have been enough." That's true of one step
   alone, as README.md warns, but the screen doesn't say so. A student is told to charge a battery that
   was full, when the island needs another: with 2 batteries, that evening has no cut.
2. **The operator or the forecast is blamed for a cut that `[` caused.** Press Enter, Space and `.` 391
   times, to 5 Jan at 01:45, where the battery is at 99%. With one more `.`, nobody is cut. With `[`,
   `[` and `.`, there's a blackout called "Operator misjudged". The same keys on 3 Jan at 14:00 give
   "Forecast was wrong". No cause or story says that batteries had just been sent back.
3. **A slip on `[` can't be undone once a step has run.** This is NOTES.md's open question. Set a diesel
   reserve of 100%, and press Enter, Space and `.` 200 times, which fills both batteries. After `[`,
   `.`, `]` and `.`, 100 kWh is gone, and the diesel runs flat out to replace it. Unless the year is
   paused, the next step comes within a quarter of a second. The report adds that charge to "Battery"
   and "Lost", where it can't be told from what the batteries supplied or lost in charging.

## 7 January 2027, a second look (d814b8d)
One small bug was found, in a story's words. No figure was wrong.

### The bug
**An S's story says that the storm came before the diesel was warm, even when it was warm and running.**
- **Input.** In a fresh program, turn Weather to 38. Press Enter, `b` five times and `3`, for the
  blackout of 27 Oct at 10:30. To watch it happen, press `b` four times and `.` 1,482 times, to 08:30,
  and step on from there.
- **The right answer** is a story that's true of what happened. The diesel was giving 60 kW when the
  storm came at 09:00, and still at 09:15. The operator stopped it at 09:30 and started it again at
  10:00, all in that one storm. Students read the story to learn why they were cut. The letter S is
  right by NOTES.md, but nothing there allows a story to put events in the wrong order.
- **What it did.** The story says "A storm came before the diesel was warm." Enter shows the graphs,
  which contradict it.

It's rare. The first island has 210 S blackouts in weathers 1 to 40. In four of them the diesel had
already run in the same storm: in weathers 9, 26, 31 and 38.

### What was tried
- The operator with an exact forecast, for 400 whole years, with 0 to 99 of each kind of equipment and
  reserves from 0% to 100%. Nobody was cut while the diesel warmed, and it never rested under 2 hours.
  The reserves were drawn on only with the diesel flat out. While it wasn't running, no job took the
  battery below the job reserve.
- A study with its dials and prices moved (6/1/3, weather 0, a poor forecast, a last reserve, and the
  freezer first), against its 55 years run by hand. Mean fuel, mean cost, Wins, Extra and "best" all
  agreed. Then page 4 with those years, scrolling it as another ended. The program held 18 MB.
- The stories of 14,547 blackouts in 150 years, with last reserves and all three forecasts. Those in
  which the operator had seen a cut coming led to the bug.
- The terminal: Ctrl-Z and `fg`, Ctrl-C in a study, SIGTERM, a closed window, no terminal, pasted text
  and unused keys. The fastest speed holds 7 days a second on all four pages, even at 250 by 70.

### For the owner to decide
NOTES.md allows both of these.

1. **The operator can say "All clear" in a storm that it sees and that's forecast to go on.** In the
   bug's year at 09:30, the wind is 25.6 m/s, and the forecast has 35.7 now and 30.8 in an hour. The
   operator takes the forecast's present error off, which gives a wind just under 25 m/s. So it expects
   314 kW and stops the diesel, and 58 kWh is then cut. That's put down to the storm.
2. **A forecast that's out by less than 1 kW is called wrong, with a story that shows no error.** Build
   3/1/0, with weather 6 and a good forecast. Press Enter, `3` and `b` 24 times, to 29 Jan at 10:00.
   The cut is 20 kW and the cause is F, but wind and sun "gave 140 kW" and "The forecast had said
   140 kW". It was the operator that had expected 174 kW. Five of 2,593 F stories read like that.
