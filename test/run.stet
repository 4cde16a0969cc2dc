// Misses an exit in the built program, goes around, and watches the review.
import exec
import settings
import ./player { Player, on_terminal, up }

fn main() {
  program = settings.program("PROGRAM") else panic("PROGRAM isn't set")
  :started(child) = exec.start(program, on_terminal(80, 24)) else panic("it didn't start")
  terminal = Exec.stream(child, :input) else panic("it has no terminal")
  var player = Player.new(terminal, 80, 24)
  player.press("", "Village Green")
  player.press("tt\r", "Take exit 3, Orchard Way")
  player.press(up.repeat(21) + "a", "Signal left")
  player.press(up, "Your signal has switched itself")
  player.press("", "Going once more around is safe.")
  player.press(up.repeat(23) + "e", "You reached your exit.")
  player.press("r", "This was the place to leave.")
  player.press("\x1b\x1b", "b back to your drive")
  player.press("b", "You reached your exit.")
  player.quit()
  if not exec.wait_for_end(child) is :exited(0) { panic("it didn't end cleanly") }
}
