// A Session runs the view with no terminal.
import extra/tui { Frame }

const up = "\x1b[A"
const down = "\x1b[B"
const right = "\x1b[C"
const left = "\x1b[D"

type Player { app: App = App {}, session: ui.Session = ui.Session.new((80, 24)) }

fn Player.frame(edit self) -> Frame {
  edit app = @app
  @session.render((edit provider) => with ui.View = edit provider { show(edit app) })
}

// Returns the text on the screen after these keys.
fn Player.press(edit self, keys: Str) -> Text {
  @session.send_keys(keys)
  @frame().text()
}

test "the arrows choose a dial and turn it" {
  var player = Player {}
  screen = player.press("{right}{down}{left}{down}{right}{right}")
  equipment = player.app.choices.plan.equipment
  expect (equipment.turbines, equipment.solar_fields, equipment.batteries) == (4, 3, 3)
  expect screen.contains("Batteries        ‹    3 ›") and screen.contains("Each holds 200 kWh")
}

test "the selection goes round from the top to the bottom" {
  var player = Player {}
  expect player.press("{up}{right}").contains("Freezer priority ‹  2nd ›")
}
