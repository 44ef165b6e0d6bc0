// Follows README.md's first lesson from beginning to end, in the built program.
import ./player { Player, right }

fn main() {
  var player = Player.start()
  player.press("\re")
  player.wait_for("Blackouts 12 lasting")
  player.press("3")
  player.wait_for("The island needed")
  player.press("n\r{right.repeat(10)}e4")
  player.wait_for("2 3/4/2 1 fair 70%")

  player.press("n")
  if not player.study()[3].ends_with(" best") { panic("30% wasn't the best reserve") }
  player.press("s\r\re4")
  player.wait_for("$541,223")
  player.wait_for("$541,900")

  player.press("ns{right.repeat(20)}")
  player.wait_for("Homes ‹ $100 ›")
  if not player.text().lines().any(row => row.starts_with("60% ") and row.ends_with(" best")) {
    panic("at $100, it showed {player.text()}")
  }

  player.press("qy")
  player.wait_for_exit()
}
