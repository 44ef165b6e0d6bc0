# Reviews

## 7 January 2027, after batteries could be hired (f2749e9)
No bug was found.

### What was tried
- The built program on a terminal: the ticket's cases 1, 2 and 4 to 7, and README.md's lesson from the
  study on. A study after a year with hired batteries has the same screen as one in a fresh program.
- `]` in bursts on all four pages, and sending back 98 charged batteries at once. `q` under the help,
  keys under "Abandon this year?", and resizing from 1 by 1 to 300 by 100.
- All four pages at 80 by 24, at the end of 68 years with a poor forecast, on islands from 0/0/0 to
  99/99/0 and 0/0/99. Nothing was cut off.
- The stories of 3,175 blackouts in 18 years, searched for figures that contradict their causes.

### For the owner to decide
README.md or NOTES.md allows each of these, but they could mislead a student. Each starts from a fresh
program. Press Enter and Space together, so that the year pauses on 1 Jan at 00:00.

1. **A P's story says that charged batteries would have been enough, even when they were full.** Build
   with 1 battery and a diesel reserve of 100%. On 13 Jan the battery is at 100% at 15:45, and the
   diesel is flat out from 16:00. A blackout still begins at 18:15, and lasts 1 h 45. Its story says
   "The diesel was flat out, and charged batteries would have been enough." That's true of one step
   alone, as README.md warns, but the screen doesn't say so. A student is told to charge a battery that
   was full, when the island needs another: with 2 batteries, that evening has no cut.
2. **The operator or the forecast is blamed for a cut that `[` caused.** Press Enter, Space and `.` 391
   times, to 5 Jan at 01:45, where the battery is at 99%. With one more `.`, nobody is cut. With `[`,
   `[` and `.`, there's a blackout called "Operator misjudged". The same keys on 3 Jan at 14:00 give
   "Forecast was wrong". No cause or story says that batteries had just been sent back.
3. **A slip on `[` can't be undone once a step has run.** This is NOTES.md's open question. Set a diesel
   reserve of 100%, and press Enter, Space and `.` 200 times, which fills both batteries. After `[`,
   `.`, `]` and `.`, 100 kWh is gone, and the diesel runs flat out to replace it. Unless the year is
   paused, the next step comes within a quarter of a second. The report adds that charge to "Battery"
   and "Lost", where it can't be told from what the batteries supplied or lost in charging.
