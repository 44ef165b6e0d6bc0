// The page of help that ? opens.
import extra/term_ui as ui
import ./choices { Dial }
import ./diesel { max_kw }
import ./look

const keys = [
  ("↑ ↓ ← →", "choose a dial, and turn it"),
  ("]  [", "hire a battery, or send one back, losing charge that won't fit"),
  ("Space  + -  z", "pause, change the speed, and zoom the live graphs"),
  (".  b  e", "go on one step, to the next blackout, or to the end of the year"),
  ("1 2 3 4", "live graphs, report, blackouts, and finished years"),
  (
    "s",
    "from the build screen, study which diesel reserve is cheapest, and set the prices of cuts",
  ),
  ("n  q", "build for a new year, and quit"),
]

pub fn show() {
  ui.scroll("help", () => {
    look.heading("The task")
    ui.text(
      "Keep the lights on with little fuel and waste. The operator knows only the present and a "
        + "forecast, and the {max_kw} kW diesel takes an hour to warm up. When the forecast is "
        + "wrong, only the battery that you held back can cover that hour. Hot water, cheese and "
        + "ice are flexible jobs, which wait for spare power until their deadlines. "
        + "You pay for equipment, fuel and each kWh that's cut."
    )

    look.heading("Reserves (the diesel reserve and the last reserve add up, to at most 100%)")
    for dial in [Dial.diesel_reserve, :job_reserve, :last_reserve] {
      look.entry(dial.title, dial.hint())
    }

    look.heading("Keys")
    for (key, action) in keys { look.entry(key, action) }
  })

  look.key_line([("Esc", "back"), ("q", "quit")])
}
