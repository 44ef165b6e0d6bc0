# Notes

## Rules that must always hold
1. No energy appears or vanishes. In every step, what's generated and discharged equals what's used,
   stored, lost and spilled, in whole watt-hours.
2. I'm not cut while a customer of lower priority gets anything, while power is spilled, stored or
   given to a job that could wait, or while the battery could help with charge that isn't kept for the
   first priority.
3. The operator can't peek. It acts on the forecast and the present alone.
4. The diesel gives nothing until it has warmed up.
5. The operator never stops the diesel while a storm has the turbines stopped.
6. A delayed job is never forgotten. By its deadline it's done, or what's missing is reported as cut.
   Nor does it wait while power that it could use is spilled.
7. Early work never draws the battery below the diesel reserve and the last reserve together.
8. Each step is run with the reserves, priorities and number of batteries that are on the screen, and
   I pay for each battery for just the steps in which I had it. Until I press `]` or `[`, a year has
   the batteries that were built, and so does every year of a study.
9. Every blackout is in the report, with its cause, and each sentence of its story is true. The diesel
   is never called too small for a cut that charged batteries could have covered. The forecast is never
   blamed for a step that was at least as good as it said, and an F's story always shows a figure that
   it had wrong.
10. Each figure that I'm shown is the one that its label names, and a total is the sum of its steps.
11. Each year of a study is exactly the year that I'd get by hand with those dials, and the reserve
    called best is never dearer than another row, at the prices and dials that are shown.
12. Prices change costs alone, and never what happens in a step.

## Other rules
These are the ones that neither SPEC.md nor README.md gives.

### The island
- A year has 365 days. It starts with the diesel warm and the batteries empty.
- The island has 99 sites for each kind of equipment. It's offered with 3 turbines, 4 solar fields and
  2 batteries, which students can take away. Turbines and solar fields are fixed for the year.
- The same weather number gives the same weather and forecasts, whatever is built.
- A turbine gives nothing up to 3 m/s and 100 kW from 12 m/s. From 25 m/s it's a storm, and the turbine
  stops. A solar field gives up to 50 kW.
- The diesel gives 60 to 240 kW, which is less than a cold evening needs. It burns 12 L an hour
  while it's on, and 0.25 L for each kWh. Any stop makes it cold again.
- Homes need more in the cold, the freezer plant in the warmth, and the dairy at its two milkings.
- A customer can be cut in part, as if street by street, so that no more is cut than is missing.
- Each day's hot water takes 300 kWh by 16:00, its cheese 120 kWh from 08:00 to 16:00, and its ice
  200 kWh by midnight. Work that can't wait any longer has its customer's priority. What's cut of it
  isn't made up later.

### The operator
- A forecast is issued every 6 hours. The operator looks 12 hours ahead, and expects the forecast's
  present error to fade over 4 hours.
- The diesel is started at the last moment that's expected to keep the diesel reserve and the last
  reserve. It's stopped only if it's expected to rest for 2 hours. One that a storm keeps on runs as it
  does at any other time.
- A job runs early on spare wind and sun, once the battery is on its way to the job reserve, and on
  whatever the diesel's least output would spill. If its deadline is within 12 hours and too little
  surplus is expected, it also takes what a running diesel can spare, or else battery above the
  reserves.
- The job reserve doesn't hold while the diesel runs. A job can then take the diesel's power while the
  battery serves customers down to the other two reserves.
- Reserves and priorities can change at any time. Reserves move in steps of 5%, and one that's raised
  is filled only by later charging.

### Hiring
- `]` and `[` work on all four of a year's pages, within 0 to 99, and `[` is never refused because of
  the charge. They do nothing under the help or a question, or once the year is over.
- The live page shows the new number at once, but presses that cancel out between two steps change
  nothing. The build screen's dial doesn't move.
- Reserves, causes and stories go by the batteries that each step had.
- Charge that's sent back is in the next step's balance and in the report. It never reaches the grid,
  so it isn't on the "Supply" graph, and isn't part of what the batteries gave in a cause or a story.

### Blackouts and their stories
- A blackout is an unbroken run of steps with a cut and the same cause, so a new cause starts a new one.
- For an F, a step is as good as its wind and sun, less what customers need at its temperature. In the
  year's first hour, the first forecast is the one that's judged.
- A story is of the blackout's first step. For F and O it also gives the wind and sun of the forecast
  that was judged, which may be older than the one on the graph. An F's story gives that forecast's
  temperature and the real one, unless its kW, as shown, is more than is shown for wind and sun.
- A P's story says "The diesel was flat out, and the battery had too little charge."
- A story says that the battery "ran empty" only if it gave something in that step, and otherwise that
  it "was empty".
- A story ends "A battery had just been sent back." if its step, or any of the four before, had fewer
  batteries than the step before that. That goes for any number and any cause, and changes no cause.

### Figures and graphs
- Figures are rounded to the nearest, halves up. So a story says "The battery kept 0% for the first
  priority" if it kept under half a percent.
- "Wasted" is what was spilled. What batteries lose is shown apart, as "lost".
- The "Supply" graph includes power that goes into the battery. That's drawn as wind, sun or diesel
  when it goes in, and as battery when it comes out.
- A column of the battery graph is its steps' charge as a share of their capacity. The dotted line is
  the sum of the reserves that the operator keeps, while the dials and the table of years show what
  was chosen.
- Graphs are drawn to an eighth of a cell, but a cell has two colors, so a thin layer can be merged
  into a thicker one. A cut is at the foot of its bar, and shows unless it's under half an eighth.

### Costs and finished years
- There's no budget. A year costs $30,000 for a turbine, $8,000 for a solar field and $1.50 for a liter
  of fuel.
- Prices go from $0 to $100 in steps of $5. They and the finished years last until the program ends.
  An abandoned year isn't listed.
- In the table of years, "Built" is the turbines/solar fields/batteries that a year started with, and
  "Reserve" is the mean diesel reserve.
- Under page 4's table are the chosen year's three costs, the prices, its mean job reserve and mean
  last reserve, and its priorities, or "changed" if its steps didn't all have the same. Its batteries
  read "2 to 3", or just the number if that never changed. The latest year is chosen at first, and
  again whenever a year starts or ends.

### The study
- It runs the reserves in steps of 10%, lowest first, and only while its page is showing, so not under
  the help or a question. It counts finished years. A row's figures appear once its five years are
  done, while "best", Wins and Extra wait for all 55.
- Extra goes by the two mean costs as they're shown. The largest has the whole bar, and the others are
  rounded up to an eighth of a cell, so only an Extra of $0 has no bar.
- The latest study is kept. `s` shows it or carries on with it if all the dials but the diesel reserve
  and the prices are as they were for it, and otherwise starts afresh. Its years never enter the table
  of years, and don't make `q` ask.

### Quitting
- `q` asks "Quit and lose these years?" on any page, if a year is under way or any has been finished.
  `y` quits and Esc carries on, and nothing runs or changes while it asks. With nothing to lose, `q`
  quits at once, as Ctrl-C always does. While "Abandon this year?" is asked, `q` does nothing.
