// Types into the built program, PROGRAM, on a terminal of its own, and checks what it draws.
// It runs a whole year on the largest island.
import exec
import net
import settings
import tasks
import extra/tui

const down = "\x1b[B"
const right = "\x1b[C"

// Plays the program's output on `screen`, which is a terminal emulator, until that shows `text`, or
// with `is_shown: false`, until it no longer does.
fn wait_for(terminal: net.Conn, edit screen: tui.Pane, text: Str, is_shown: Bool = true) {
  while screen.frame(0).text().contains(text) != is_shown {
    output = tasks.limit_waits(30s, () => terminal.next()) catch _ { none }
    _ = screen.push(output else panic("waiting on {text}, it showed {screen.frame(0).text()}"))
  }
}

fn main() {
  program = settings.program("PROGRAM") else panic("PROGRAM isn't set")
  options = exec.Start {
    input: :terminal,
    output: :terminal,
    rows: 24,
    columns: 80,
    input_permit: exec.any_input(),
  }

  :started(child) = exec.start(program, options) else panic("it didn't start")
  terminal = Exec.stream(child, :input) else panic("it has no terminal")
  var screen = tui.Pane.new(80, 24, 0)
  wait_for(terminal, edit screen, "‹    3 ›")

  // Turn the three kinds of equipment up as far as they go.
  for _ in 0..3 { terminal.add("{right.repeat(100)}{down}".bytes) }
  wait_for(terminal, edit screen, "Wind 9900 kW, sun 4950 kW, battery 9900 kWh")

  // The year moves on by itself, and then e runs the rest of it.
  terminal.add("\r".bytes)
  wait_for(terminal, edit screen, "6 h/s")
  wait_for(terminal, edit screen, "1 Jan 00:", is_shown: false)
  terminal.add("e".bytes)
  wait_for(terminal, edit screen, "The year is over")
  wait_for(terminal, edit screen, "Spilled")
  terminal.add("q".bytes)
  wait_for(terminal, edit screen, "Quit and lose these years?")
  terminal.add("y".bytes)

  // Read to the end, since it can't end while the terminal's buffer is full.
  while tasks.limit_waits(10s, () => terminal.next()) is not none {}
  if not exec.wait_for_end(child) is :exited(0) { panic("it didn't end cleanly") }
}
