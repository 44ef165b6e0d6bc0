// Studies the first island with a poor forecast and then a good one, in the built program.
import ./player { Player, down, left, right }

fn main() {
  var player = Player.start()
  player.press("{down.repeat(4)}{left}")
  poor = player.study()
  wins = poor.filter_map(row => row.words().get(1)).join(" ")
  if poor[4] != "$549,809 2 $0 best" or wins != "0 0 0 1 2 1 1 0 0 0 0" {
    panic("with a poor forecast, it showed {poor}")
  }

  player.press("{right}{right}")
  good = player.study()
  if not (good[2].starts_with("$543,693 ") and good[2].ends_with(" best")) {
    panic("with a good forecast, it showed {good}")
  }

  player.press("q")
  player.wait_for_exit()
}
