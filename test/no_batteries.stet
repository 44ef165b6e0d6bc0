// Studies an island with no batteries, where every reserve ties, in the built program.
import ./player { Player, down, left }

fn main() {
  var player = Player.start()
  player.press("{down}{down}{left}{left}")
  rows = player.study()
  if rows[0] != "$607,649 5 $0 best" or rows[1..].any(row => row != "$607,649 0 $0") {
    panic("it showed {rows}")
  }

  // A finished study doesn't make q ask.
  player.press("q")
  player.wait_for_exit()
}
