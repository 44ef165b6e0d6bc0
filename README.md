# Wind and Sun Island
This is a terminal program for an energy class. Students build turbines, solar fields and batteries on
a small island, and watch an automatic operator run them through a year of invented weather. The
operator has only an imperfect forecast, and its diesel takes an hour to warm up. So the question for
the class is how much battery to hold back in case the forecast is wrong.

Live graphs and a yearly report show the fuel used, the power wasted and the cause of each blackout.
To start the program, run these commands in this folder:

    stet build
    tmp/main

It needs a color terminal of 80 by 24 or more, with UTF-8. It saves nothing.

## The island
The island has three customers: its homes, a dairy and a freezer plant. A year runs in steps of 15
minutes, and in each step the operator serves them from wind, sun, the batteries and the diesel. The
batteries act as one store. Each holds 100 kWh and moves up to 100 kW, and a tenth of what goes in is
lost.

When there isn't enough power, somebody is cut, and that's a blackout. You give the customers their
**priorities**: the third is cut first, and the first is cut last.

Each customer also has a **flexible job** every day, which is heating water, making cheese or making
ice. The operator can delay a job until there's power to spare, but only as far as its deadline.

You tell the operator how much battery to hold back with three **reserves**. Each is a share of what
the batteries can hold.

- The **last reserve** is at the bottom of the store, and only the first priority may use it.
- The **diesel reserve** sits on top of that. The operator starts the diesel in time to keep the two
  together, up to 100%, if the forecast is right.
- The **job reserve** is counted from empty. Below it, spare wind and sun charge the batteries before
  they run a job that could wait.

A storm stops the turbines. While it does, a diesel that's warming or running stays on, whatever the
forecast says. A storm alone doesn't start a cold one.

## Keys
The program opens on the build screen, where dials set the equipment, the weather, the reserves and the
priorities.

| Key | What it does |
|-|-|
| ↑ ↓ ← → | Choose a dial, and turn it. On page 4, ↑ and ↓ choose a year |
| Enter | Start the year. In the list of blackouts, show one on the graphs |
| `s` | From the build screen, study the diesel reserve and set the prices of cuts. Esc goes back, and once it's finished, Enter goes back with the best reserve |
| `]`, `[` | During a year, hire one more battery, and send one back, from the next step on |
| Space, `+`, `-` | Pause, and change the speed |
| `.`, `b`, `e` | Go on one step, to the next blackout, or to the end of the year |
| `1` `2` `3` `4` | Live graphs, the report, every blackout, and finished years side by side |
| `z` | Zoom the live graphs |
| `n`, `?`, `q` | Build for a new year, get help, and quit. `q` asks first if years would be lost |

## A first lesson
Press Enter and then `e`, to run the island as it comes. It has 12 blackouts. Press `3` to read why.
Now press `n`, Enter, → ten times and `e`, which runs the same weather with a diesel reserve of 70%.
Press `4`, and then ↓, to see what the safety cost in fuel and what it saved in cuts.

So how much should be held back? Press `n` and `s`. The study runs each reserve from 0% to 100% in
weathers 2 to 6, which takes about ten seconds. The bars show a valley, and 30% is best. It hasn't
seen weather 1, so test its advice there: press Enter to take it, and then Enter, `e` and `4`. That
year costs $541,223, and the first cost $541,900.

Press `n` and `s` again, and hold → until a kWh cut from homes costs $100. The best is now 60%. What
if cuts were free? Is a third battery cheaper? Does the answer hold with a poor forecast?

Does a third battery pay if it's hired for just the winter? Start a year, and press `]` to hire one and
`[` to send it back. Page 4 shows what that cost, and the fewest and the most batteries that you had.

## Costs and the study
A year costs its equipment, its fuel and its cuts. Each kWh that's cut costs $20 for homes, $15 for the
dairy and $10 for the freezer plant, until you turn those prices on the study's page. That reprices
the study and every finished year at once, and runs nothing again.

Batteries cost $7,000 times their mean number over the year's steps, as part of the equipment. That
cost and the cost of cuts are each worked out exactly, and rounded once. A hired battery brings no
charge. When one is sent back, any charge that no longer fits goes with it, and is counted as
discharged and lost.

The study runs a year with each diesel reserve, in each of the five weathers after the dial's. All else
is as on the dials. The best reserve has the lowest sum of its five years' costs. "Wins" counts the
weathers in which a reserve was the cheapest, and "Extra" is its mean cost less the best one's. A tie
goes to the lower reserve.

## Why a blackout happened
A cut's cause is the first of these that fits its step.

| Cause | When |
|-|-|
| L, Last reserve was kept | The last reserve could have covered the whole cut |
| D, Diesel was too small | It was flat out, and even charged batteries couldn't have given enough power |
| P, Peak drained battery | Any other cut while the diesel was flat out |
| S, Storm stopped turbines | The wind was too strong for them |
| F, Forecast was wrong | The forecast that was held an hour before made the step look at least 1 kW better than it was |
| O, Operator misjudged | Any other cut |

Only that one step is judged. So a forecast that was wrong about earlier steps, and left the battery
low, can still lead to an O or a P. And a P doesn't mean that full batteries would have lasted through
the whole peak. If batteries were sent back in that step or the hour before it, the blackout's story
says so.

## What's proved
The compiler proves these rules, whatever the weather, forecast, equipment and orders. They're about
what the program runs and records, and not about what it draws.

- **No energy appears or vanishes.** In every step, what's generated and discharged equals what's used,
  stored, lost and spilled, in whole watt-hours. The batteries keep to their limits, even as they come
  and go, and a year's totals are the sums of its steps.
- **Cuts are a last resort, and go by priority.** Nobody is cut while a lower priority is served, while
  power goes elsewhere, or while the batteries could give more, apart from the last reserve, which only
  the first priority gets. Whenever somebody is cut, the diesel is warming up or flat out.
- **The diesel needs its hour,** apart from starting the year warm. It's never stopped while a storm has
  the turbines stopped.
- **No job is forgotten.** By its deadline, it's done or counted as cut. It doesn't wait while power is
  spilled, and running it early never draws on the diesel reserve or the last reserve.
- **The operator can't peek.** It decides from the present, the latest forecast and your orders alone.
  Each step is run with the orders and the number of batteries that were last chosen.
- **Every cut is in just one blackout,** whose cause is the first in the table that fits. That needn't be
  what led to the cut: sending a battery back can be blamed on the operator or the forecast.
- **A battery is paid for in just the steps that had it,** and a cut at its own customer's price.
  Turning a price changes nothing that happened.
- **The study is a fair comparison.** Its years differ only in the diesel reserve and the weather. It
  names a best reserve only once they're all done, and no other is cheaper.

The proofs cover steps that complete. Overflow, indexes, the battery's limits on each call and that no
two customers share a priority are checked at run time, wherever the compiler hasn't ruled a fault
out. A fault would end the program.

## What's only tested
- **The screen and the keys.** Tests press keys, and compare each page's figures and graphs with what
  was recorded or with known answers. They also check that the study answers keys within a second.
- **The stories that explain blackouts.** In generated months, each sentence is checked against the
  records.
- **How well the operator plans.** That includes starting the diesel in time, and respecting the job
  reserve. With an exact forecast for two months, the diesel is never late.
- **The weather and its forecasts,** and that a forecast doesn't give the real weather away. In the one
  year that's tried, no forecast has the wind exactly, though a good one often has the temperatures.
- **The other figures.** These are what equipment gives and customers need, the cost of fuel, a year's
  total cost, page 4's details, and the study's means, Wins and Extra. That a year of the study has
  just the figures that you'd get by hand is only tested too.

`stet prove` checks the proofs, and `stet test --scripts` runs the tests.

## Where things are
NOTES.md has the rules that must always hold, and the smaller ones that aren't given here.

| In src/ | What it has |
|-|-|
| weather, forecast, sky, drift, calendar | The year's weather, and what's said of it |
| equipment, battery, diesel, customers, demand, jobs | What makes and uses power |
| outlook, operator | What the operator expects, and what it decides |
| grid, island, year | Sharing out a step's energy, running a step, and running a year |
| logbook, books, blackouts, outcome, costs | What's recorded |
| study, findings | Running a study's years, and comparing its reserves |
| app, choices, playback | The state of the interface |
| view, the pages, dials, graphs, chart, picture, story, help | The screen and its keys |
| fixtures.tests, screens.tests, player.tests | What tests use to run years, draw a part of the screen, and press keys |

A module's tests are beside it. Those of hiring, storms and the lesson have files of their own, and the
scripts in test/ play the built program on a terminal.
