# Wind and Sun Island
Run a small island's electricity through a year of invented weather. Add turbines, solar fields and
batteries, and then tell an automatic operator how much battery to hold back and whom to cut first.
The operator has only an imperfect forecast, and its diesel takes an hour to warm up. Live graphs and
a yearly report show the fuel used, the power wasted and the cause of each blackout. A study then
shows how much battery it pays to hold back.

    stet build
    tmp/main

It's laid out for a color terminal of 80 by 24 or more, with UTF-8. Nothing is saved.

| Key | What it does |
|-|-|
| ↑ ↓ ← → | Choose a dial, and turn it. On page 4, ↑ and ↓ choose a year |
| Enter | Start the year. In the list of blackouts, show one on the graphs |
| `s` | From the build screen, study the diesel reserve and set the prices of cuts. Esc goes back, and once it's finished, Enter goes back with the best reserve |
| `]`, `[` | During a year, hire one more battery, and send one back, from the next step on |
| Space, `+`, `-` | Pause, and change the speed |
| `.`, `b`, `e` | Go on one step, to the next blackout, or to the end of the year |
| `1` `2` `3` `4` | Live graphs, the report, every blackout, and finished years side by side |
| `z` | Zoom the live graphs |
| `n`, `?`, `q` | Build for a new year, get help, and quit. `q` asks first if years would be lost |

## A first lesson
Press Enter and then `e`, to run the island as it comes. It has 12 blackouts. Press `3` to read why.
Now press `n`, Enter, → ten times and `e`, which runs the same weather with a diesel reserve of 70%.
Press `4`, and then ↓, to see what the safety cost in fuel and what it saved in cuts.

So how much should be held back? Press `n` and `s`. The study runs each reserve from 0% to 100% in
weathers 2 to 6, which takes about ten seconds. The bars show a valley, and 30% is best. It hasn't
seen weather 1, so test its advice there: press Enter to take it, and then Enter, `e` and `4`. That
year costs $541,223, and the first cost $541,900.

Press `n` and `s` again, and hold → until a kWh cut from homes costs $100. The best is now 60%. What
if cuts were free? Is a third battery cheaper? Does the answer hold with a poor forecast?

Does a third battery pay if it's hired for just the winter? Start a year, and press `]` to hire one and
`[` to send it back. Page 4 shows what that cost, and the fewest and the most batteries that you had.

## Costs
A year costs its equipment, its fuel and its cuts. Each kWh that's cut costs $20 for homes, $15 for the
dairy and $10 for the freezer plant, until you turn those prices on the study's page. That reprices
the study and every finished year at once.

Batteries cost $7,000 times their mean number over the year's steps, as part of the equipment. They act
as one store, and a hired one brings no charge. When one is sent back, any charge that no longer fits
goes with it, and is counted as discharged and lost.

In the study, the best reserve has the lowest sum of its five years' costs. "Wins" counts the weathers
in which a reserve was the cheapest, and "Extra" is its mean cost less the best one's. A tie goes to
the lower reserve.

## Reserves and causes
The diesel reserve sits on top of the last reserve, so the operator keeps their sum, up to 100%. The
job reserve is counted from empty.

While a storm has the turbines stopped, a diesel that's warming or running stays on, whatever the
forecast says. A storm alone doesn't start a cold one.

A cut's cause is the first of these that fits its step.

| Cause | When |
|-|-|
| L, Last reserve was kept | The last reserve could have covered the whole cut |
| D, Diesel was too small | It was flat out, and even charged batteries couldn't have given enough power |
| P, Peak drained battery | Any other cut while the diesel was flat out |
| S, Storm stopped turbines | The wind was too strong for them |
| F, Forecast was wrong | The forecast that was held an hour before made the step look at least 1 kW better than it was |
| O, Operator misjudged | Any other cut |

Only that one step is judged. So a forecast that was wrong about earlier steps, and left the battery
low, can still lead to an O or a P. And a P doesn't mean that full batteries would have lasted through
the whole peak. If batteries were sent back in that step or the hour before it, the blackout's story
says so.

## What's proved
A year is run in steps of 15 minutes. These rules hold for every step that completes, whatever the
weather, forecast, equipment and orders.

They're about what the program runs and records. That each key and dial does the right thing, and that
the screen shows the recorded figures, is only tested.

**In a step**
- Energy generated and discharged equals energy used, stored, lost and spilled, in whole watt-hours.
- The batteries hold 100 kWh and move 100 kW each, and never more. Their charge changes by just what
  was stored or discharged, and a tenth of what goes in is lost.
- A hired battery brings no charge. One that's sent back takes only the charge that no longer fits,
  which is counted as discharged and lost.
- All that a customer needs is either served or counted as cut. Nobody is cut while a customer of
  lower priority is served anything.
- Nobody is cut while energy is spilled, stored or spent on a job that could wait, or while the
  battery could give more, apart from the last reserve. That reserve goes only to the first priority.
- Whenever somebody is cut, the diesel is warming up or running flat out. It gives nothing until it
  has burned fuel for the hour before, apart from starting the year warm.
- The diesel is never stopped while a storm has the turbines stopped.
- Each day brings all three flexible jobs. By a job's deadline, all of it has been done or counted as
  cut. Nothing is spilled while a job that could use it is waiting.
- A job that runs early never draws the battery below the diesel reserve and the last reserve
  together, or below full if those come to more than 100%.

**Through the year**
- The operator decides from the present, the orders and the latest forecast alone. That the forecast
  doesn't give the real weather away is only tested.
- However time is moved on, each step is run with the orders and the number of batteries that were
  last chosen. That number starts as what was built, and only hiring or sending back changes it.
  Neither changes an earlier step, or what was built.
- Every step is recorded, once and in order. Each of the year's totals is the sum of its steps,
  customer by customer, and the totals balance as a step does.

**Blackouts**
- Every step with a cut is in just one blackout, which has just what each customer lost in its steps.
- A blackout's cause is the first in the table above that fits each of its steps. That needn't be what
  led to the cut: one that comes of sending a battery back can be blamed on the operator or the forecast.
- A storm, the forecast and the operator are blamed only while the diesel is warming up, and the last
  reserve only if one was set.
- If the diesel isn't running while a storm has the turbines stopped, it hasn't yet run in that storm,
  and didn't in the step before it came.
- The diesel is called too small only in a step that needed more than wind, sun, the diesel and
  charged batteries could give.
- The forecast is blamed only if wind and sun gave less than it said, or customers needed more at the
  real temperature than at the one it gave. The error is never too small to show: either the two
  temperatures differ, or it promised more wind and sun even in whole kW. The forecast that's judged is
  the one that was out an hour before, or the first one in the year's first hour.

**Costs**
- A finished year's batteries cost $7,000 times their mean number over its steps, rounded once, halves
  up. If that number never changed, the year's equipment costs what it did when it was built.
- The cost of cuts is each customer's exact watt-hours at its own price, added up and rounded once,
  halves up. Turning a price changes nothing that happened in a year or a study.

**In the study**
- It runs each diesel reserve from 0% to 100%, in the five weathers after the dial's. The equipment,
  the forecast and the other orders stay as they were when it began. That each of its years has just
  the figures that you'd get by hand is only tested.
- The study that opens is always for the dials as they are, apart from the diesel reserve. If the
  latest study was for those dials, it's kept.
- A best reserve is found when all 55 years are done, and no sooner. It has the lowest sum of its five
  years' costs, with a tie going to the lower reserve, and no other has a lower mean cost.

## What's only tested
- **The screen.** Tests compare a year's figures and graphs on the live page, the report and both
  lists with what was recorded, each beside its name. The report, the list of blackouts and its
  stories are tried on two years, which between them have all six causes. Other tests press keys, and
  look at what was run and at what `q` does.
- **The stories' words.** In drawn Januaries whose batteries come and go, each sentence is checked
  against what was recorded, and so is whether a story tells of a battery that was sent back. Other
  tests check that an F's story shows a figure that was wrong, and that the longest story fits.
- **The study's page.** Its means, Wins, Extra and bars are compared with known figures in the first
  island's study, and some of them in three more. Other tests check that it runs only while it's
  showing, and a script checks that keys are answered within a second.
- **The weather and its forecasts.** In the one year that's tried, no forecast has the wind exactly.
  A good one often has the day's temperatures exactly.
- **The amounts** that equipment gives and customers need, the cost of fuel, and that a year's cost is
  the sum of its own equipment, fuel and cuts.
- **The fewest and the most batteries** on page 4, and that a year with neither `]` nor `[` has the
  figures that it had before batteries could be hired.
- **How well the operator plans,** and that jobs leave the job reserve alone while the diesel is off.
  One test gives it an exact forecast for two months, and finds that the diesel is never late.
  That it starts the diesel for the sum of the two reserves is only tested too, and so is that it
  otherwise treats a storm as it does a calm. "Operator misjudged" is only proved to be the cause
  that's left over.

Overflow, indexes, the battery's limits on each call and that no two customers share a priority are
checked at run time where the compiler hasn't ruled a fault out. A fault would end the program.

## Where things are
| In src/ | What it has |
|-|-|
| weather, forecast, sky, drift, calendar | The year's weather, and what's said of it |
| equipment, battery, diesel, customers, demand, jobs | What makes and uses power |
| outlook, operator | What the operator expects, and what it decides |
| grid, island, year | Sharing out a step's energy, running a step, and running a year |
| logbook, blackouts, outcome, costs | What's recorded |
| study, findings | Running a study's years, and comparing its reserves |
| app, choices, playback | The state of the interface |
| view, the pages, dials, graphs, chart, picture, help | The screen and its keys |
