# Wind and Sun Island
Run a small island's electricity through a year of invented weather. Add turbines, solar fields and
batteries, and then tell an automatic operator how much battery to hold back and whom to cut first.
The operator has only an imperfect forecast, and its diesel takes an hour to warm up. Live graphs and
a yearly report show the fuel used, the power wasted and the cause of each blackout.

    stet build
    tmp/main

It's laid out for a color terminal of 80 by 24 or more, with UTF-8. Nothing is saved.

| Key | What it does |
|-|-|
| ↑ ↓ ← → | Choose a dial, and turn it |
| Enter | Start the year. In the list of blackouts, show one on the graphs |
| Space, `+`, `-` | Pause, and change the speed |
| `.`, `b`, `e` | Go on one step, to the next blackout, or to the end of the year |
| `1` `2` `3` `4` | Live graphs, the report, every blackout, and finished years side by side |
| `z` | Zoom the live graphs |
| `n`, `?`, `q` | Build for a new year, get help, and quit |

## A first lesson
Press Enter and then `e`, to run the island as it comes. It has 12 blackouts. Press `3` to read why.
Now press `n`, Enter, → ten times and `e`, which runs the same weather with a diesel reserve of 70%.
Press `4` to see what the safety cost in fuel. Is a third battery cheaper? Does the answer hold in
other weather, or with a poor forecast?

## What's proved
These hold for every step that completes, whatever the weather, forecast, equipment and orders.
- Energy generated and discharged equals energy used, stored, lost and spilled, in whole watt-hours,
  and so do the report's totals. The battery changes by just what was stored or discharged, and stays
  within its capacity and its power.
- All that a customer needs is either served or counted as cut. Nobody is cut while a customer of
  lower priority is served anything.
- Nobody is cut while energy is spilled, stored or spent on a job that could wait, or while the
  battery could give more, apart from the last reserve. That reserve goes only to the first priority.
- Whenever somebody is cut, the diesel is warming up or running flat out. It gives nothing until it
  has burned fuel for the four steps before, apart from starting the year warm.
- A flexible job's work leaves the list only by getting its energy early, or by becoming part of its
  customer's needs, and none is left after its deadline.
- The totals of fuel, waste and cuts are the sums of the steps. A step with a cut is put in a
  blackout, and the blackouts add up to all the energy that was cut and all the time with a cut.

The compiler also checks that the operator uses nothing but its arguments, and that only
src/year.stet can invent the real weather. That this module hands over just the present and the
latest forecast is tested.

## What's only tested
The weather and its forecasts, the amounts that equipment gives and customers need, how well the
operator plans, which cause a blackout is given, the costs, and everything on the screen. One test
gives the operator an exact forecast for two months, and finds that the diesel is never late.
Overflow, indexes and the battery's limits on each call are checked at run time where the compiler
hasn't ruled a fault out, and a fault would end the program.

## Where things are
| In src/ | What it has |
|-|-|
| weather, forecast, sky, drift, calendar | The year's weather, and what's said of it |
| equipment, battery, diesel, customers, demand, jobs | What makes and uses power |
| outlook, operator | What the operator expects, and what it decides |
| grid, island, year | Sharing out a step's energy, running a step, and running a year |
| logbook, blackouts, outcome, costs | What's recorded |
| app, choices, playback | The state of the interface |
| view, the pages, dials, graphs, chart, picture, help | The screen and its keys |
