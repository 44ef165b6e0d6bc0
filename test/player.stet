// Types into the built program, PROGRAM, on a terminal of its own, and reads what it draws.
import exec
import settings
import tasks
import extra/tui

pub const down = "\x1b[B"
pub const right = "\x1b[C"
pub const left = "\x1b[D"

// `screen` is a terminal emulator.
pub type Player { child: exec.Child, screen: tui.Pane }

pub fn Player.start() -> Player {
  program = settings.program("PROGRAM") else panic("PROGRAM isn't set")
  options = exec.Start {
    input: :terminal,
    output: :terminal,
    rows: 24,
    columns: 80,
    input_permit: exec.any_input(),
  }

  :started(child) = exec.start(program, options) else panic("it didn't start")
  var player = Player { child, screen: tui.Pane.new(80, 24, 0) }
  player.wait_for("Turbines ‹ 3 ›")
  player
}

pub fn Player.press(self, keys: Str) {
  terminal = Exec.stream(@child, :input) else panic("it has no terminal")
  terminal.add(keys.bytes)
}

// Returns what's on the screen, with one space between words.
pub fn Player.text(self) -> Text {
  @screen.frame(0).text().lines().map(line => line.words().list().join(" ")).join("\n")
}

// Plays the program's output until the screen shows `text`, or with `is_shown: false`, until it no
// longer does.
pub fn Player.wait_for(edit self, text: Str, is_shown: Bool = true) {
  terminal = Exec.stream(@child, :input) else panic("it has no terminal")
  while @text().contains(text) != is_shown {
    output = tasks.limit_waits(30s, () => terminal.next()) catch _ { none }
    _ = @screen.push(output else panic("waiting on {text}, it showed {@text()}"))
  }
}

pub fn Player.wait_for_exit(self) {
  terminal = Exec.stream(@child, :input) else panic("it has no terminal")

  // Read to the end, since it can't end while the terminal's buffer is full.
  while tasks.limit_waits(10s, () => terminal.next()) is not none {}
  if not exec.wait_for_end(@child) is :exited(0) { panic("it didn't end cleanly") }
}

// Runs a study to its end and leaves it. Returns each row from its mean cost on, from 0% to 100%.
pub fn Player.study(edit self) -> List<Text> {
  @press("s")
  @wait_for("Enter use the advice")
  rows = @text().lines()[6..17].map(row => row.words().list()[7..].join(" "))
  @press("\x1b")
  @wait_for("start the year")
  rows
}
