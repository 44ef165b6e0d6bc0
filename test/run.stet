// Runs a study and a whole year on the largest island, in the built program.
import ./player { Player, down, right }

fn main() {
  var player = Player.start()

  // Turn the three kinds of equipment up as far as they go.
  for _ in 0..3 { player.press("{right.repeat(100)}{down}") }
  player.wait_for("Wind 9900 kW, sun 4950 kW, battery 9900 kWh")

  // While the study runs, even a burst of keys is answered within a second.
  player.press("s")
  player.wait_for(": 0 of 55")
  player.wait_for(": 0 of 55", is_shown: false)
  pressed_at = Clock.monotonic()
  player.press("{right.repeat(20)}{down}".repeat(3))
  player.wait_for("Freezer $100")
  delay = Clock.monotonic() - pressed_at
  if delay > 1s { panic("the keys were answered after {delay}") }

  player.wait_for("Enter use the advice")
  if player.text().contains("…") { panic("something is cut off in {player.text()}") }
  player.press("\r")
  player.wait_for("start the year")

  // The year moves on by itself.
  player.press("\r")
  player.wait_for("6 h/s")
  player.wait_for("1 Jan 00:", is_shown: false)

  // All the batteries are sent back with their charge, and the step's balance is still whole.
  player.press(" {".".repeat(20)}{"[".repeat(100)}.")
  player.wait_for("Battery none")
  player.wait_for(" lost")
  if player.text().contains("…") { panic("something is cut off in {player.text()}") }

  // They're hired again, and e runs the rest of the year.
  player.press("]".repeat(100))
  player.wait_for("Batteries [ 99 ]")
  player.press("e")
  player.wait_for("The year is over")
  player.wait_for("Spilled")
  player.press("4")
  player.wait_for("Batteries 0 to 99")
  player.press("q")
  player.wait_for("Quit and lose these years?")
  player.press("y")
  player.wait_for_exit()
}
