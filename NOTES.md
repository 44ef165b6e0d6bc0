# Notes

## Open question
- Should a story say "The battery kept 0% for the first priority" when it kept under half a percent?
  For now it does, since that figure is rounded like any other. The other way is "less than 1%".

## Rules that must always hold
1. No energy appears or vanishes. In every step, what's generated and discharged equals what's used,
   stored, lost and spilled, in whole watt-hours.
2. I'm not cut while a customer of lower priority gets anything.
3. I'm not cut while power is spilled, stored or given to a job that could wait, or while the
   battery could help with charge that isn't kept for the first priority.
4. The operator can't peek. It acts on the forecast and the present alone.
5. The diesel gives nothing until it has warmed up.
6. A delayed job is never forgotten. By its deadline it's done, or what's missing is reported as cut.
   Nor does it wait while power that it could use is spilled.
7. Every blackout is in the report, with its cause.
8. Each step is run with the reserves, priorities and number of batteries that are on the screen.
9. Each figure that I'm shown is the one that its label names, and a total is the sum of its steps.
10. The diesel is never called too small for a cut that charged batteries could have covered.
11. The forecast is never blamed for a step that was at least as good as it said.
12. Early work never draws the battery below the diesel reserve and the last reserve together.
13. Each year of a study is exactly the year that I'd get by hand with those dials.
14. The reserve called best is never dearer than another row, at the prices and dials that are shown.
15. Prices change costs alone, and never what happens in a step.
16. I pay for each battery for just the steps in which I had it.
17. A year in which I press neither `]` nor `[` has what was built in every step, and so has every
    year of a study.
18. The operator never stops the diesel while a storm has the turbines stopped.
19. Each sentence of a story is true of what happened, and an F's story always shows a figure that the
    forecast had wrong.

## Other rules
- A step is 15 minutes, and a year has 365 days. It starts with the diesel warm and the batteries empty.
- The island has 99 sites for each kind of equipment. It's offered with 3 turbines, 4 solar fields and
  2 batteries, which students can take away. Turbines and solar fields are fixed for the year, while
  batteries, reserves and priorities can change at any time.
- On any of a year's four pages, `]` hires a battery and `[` sends one back, within 0 to 99. They do
  nothing under the help or a question, or once the year is over. The live page shows the number at
  once, and it counts from the next step, so presses that cancel out between two steps change nothing.
  The build screen's dial doesn't move.
- The batteries are one store, and a hired one brings no charge. Reserves, causes and stories go by
  the batteries that each step had. A column of the battery graph is its steps' charge as a share of
  their capacity.
- `[` is never refused because of the charge. The store keeps all that fits, and the rest leaves with
  the batteries that are sent back. The next step's balance and the report count it as discharged and
  lost. It never reaches the grid, so it isn't on the "Supply" graph, and isn't part of what the
  batteries gave in a cause or a story.
- A turbine gives nothing up to 3 m/s, 100 kW from 12 m/s, and nothing from 25 m/s. A solar field
  gives up to 50 kW. A battery holds 100 kWh, moves 100 kW, and loses a tenth of what goes in.
- The diesel gives 60 to 240 kW, which is less than a cold evening needs. It burns 12 L an hour
  while it's on, and 0.25 L for each kWh. Any stop makes it cold again.
- Homes need more in the cold, the freezer plant in the warmth, and the dairy at its two milkings.
- A customer can be cut in part, as if street by street, so that no more is cut than is missing.
- Each day has three flexible jobs: hot water (300 kWh by 16:00), cheese (120 kWh, 08:00 to 16:00)
  and ice (200 kWh by midnight). Work that can't wait any longer has its customer's priority. What's
  cut of it isn't made up later.
- A forecast is issued every 6 hours. The operator looks 12 hours ahead, and expects the forecast's
  present error to fade over 4 hours.
- The diesel reserve sits on top of the last reserve, so the operator keeps their sum, up to 100%.
  That's the battery graph's dotted line. The dials and the table of years show what was chosen.
- The diesel is started at the last moment that's expected to keep that sum. It's stopped only if
  it's expected to rest for 2 hours. One that a storm keeps on runs as it does at any other time.
- A job runs early on spare wind and sun, once the battery is on its way to the job reserve, and on
  whatever the diesel's least output would spill. If its deadline is within 12 hours and too little
  surplus is expected, it also takes what a running diesel can spare, or else battery above the
  reserves.
- The job reserve is counted from empty, and doesn't hold while the diesel runs. A job can then take
  the diesel's power while the battery serves customers down to the other two reserves.
- Reserves move in steps of 5%, and one that's raised is filled only by later charging.
- A blackout is an unbroken run of steps with a cut and the same cause, so a new cause starts a new
  one. A cut's cause is the first of these that fits its step:
  1. L: the last reserve could have covered the whole cut.
  2. D: the diesel was flat out, and the cut plus what the batteries gave was more than their power
     limit, which is 0 with no batteries.
  3. P: the diesel was flat out.
  4. S: a storm had stopped the turbines.
  5. F: wind and sun, less what customers need at the temperature, came to at least 1 kW (250 Wh) more
     by the forecast that the operator held an hour before than in fact. In the year's first hour,
     that's the first forecast.
  6. O: any other cut.
- A blackout's story is of its first step. For F and O it also gives the wind and sun of the forecast
  that was judged, which may be older than the one on the graph. An F's story gives that forecast's
  temperature and the real one, unless its kW, as shown, is more than is shown for wind and sun.
- A P's story says "The diesel was flat out, and the battery had too little charge."
- A story says that the battery "ran empty" only if it gave something in that step, and otherwise that
  it "was empty".
- A story ends "A battery had just been sent back." if its step, or any of the four before, had fewer
  batteries than the step before that. That goes for any number and any cause, and changes no cause.
- "Wasted" is what was spilled. What batteries lose is shown apart, as "lost".
- The "Supply" graph includes power that goes into the battery. That's drawn as wind, sun or diesel
  when it goes in, and as battery when it comes out.
- Graphs are drawn to an eighth of a cell, but a cell has two colors, so a thin layer can be merged
  into a thicker one. A cut is at the foot of its bar, and shows unless it's under half an eighth.
- The same weather number gives the same weather and forecasts, whatever is built.
- There's no budget. A year costs $30,000 for a turbine, $8,000 for a solar field, $7,000 times the
  mean number of batteries over its steps, $1.50 for a liter of fuel, and the customer's price for each
  kWh that's cut. The batteries' cost is rounded once, and is part of the equipment's. The cuts' cost
  is added over the customers from the exact watt-hours, and then rounded once. All rounding of
  figures is to the nearest, halves up.
- The prices start at $20 for homes, $15 for the dairy and $10 for the freezer plant, and last until
  the program ends. They're dials on the study page, from $0 to $100 in steps of $5. Turning one at
  once reprices the study and every finished year, and runs nothing again.
- Finished years are compared until the program ends. "Built" is the turbines/solar fields/batteries
  that a year started with, and "Reserve" is the mean diesel reserve. An abandoned year isn't listed.
- On page 4, ↑ and ↓ choose a year. Under the table are its three costs, the prices, its mean job
  reserve and mean last reserve, and its priorities, or "changed" if its steps didn't all have the
  same. So are the fewest and the most batteries that its steps had, as "2 to 3", or just the number
  if they all had the same. The latest is chosen at first, and again whenever a year starts or ends.
- `s` opens the study, on the build screen only. It runs each diesel reserve from 0% to 100% in steps
  of 10%, lowest first, in the five weathers that follow the dial's. All else is as on the dials.
- The study runs only while its page is showing, so not under the help or a question. It counts
  finished years, and answers keys within a second. A row's figures appear once its five years are
  done, while "best", Wins and Extra wait for all 55.
- The best reserve has the lowest sum of its five years' costs. Wins counts the weathers in which a
  reserve was the cheapest. A tie in either goes to the lower reserve.
- Extra is a row's mean cost less the best row's, both as shown. The largest has the whole bar, and
  the others are rounded up to an eighth of a cell, so only an Extra of $0 has no bar.
- Esc leaves the study. Once it's finished, Enter does too, and sets the diesel reserve to the best.
- The latest study is kept. `s` shows it or carries on with it if all the dials but the diesel reserve
  and the prices are as they were for it, and otherwise starts afresh. Its years never enter the table
  of years, and don't make `q` ask.
- `q` asks "Quit and lose these years?" on any page, if a year is under way or any has been finished.
  `y` quits and Esc carries on, and nothing runs or changes while it asks. With nothing to lose, `q`
  quits at once, as Ctrl-C always does. While "Abandon this year?" is asked, `q` does nothing.
