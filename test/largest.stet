// Drives for a thousand turns around the largest junction that can be described, in busy traffic on
// a large screen, and then opens the review.
import exec
import io
import settings
import ./player { Player, on_terminal, up }

fn main() {
  var description = "name Largest\ndrive right\nlanes 4\n"
  for hour in 1..=6 {
    description.add("road {2 * hour} Road {hour}\narrows any | any | any | any\n")
    description.add("exit may | may | may | may\n")
  }

  io.save("largest.txt", description)
  program = settings.program("PROGRAM") else panic("PROGRAM isn't set")
  :started(child) = exec.start("{program} largest.txt", on_terminal(200, 60)) else {
    panic("it didn't start")
  }

  terminal = Exec.stream(child, :input) else panic("it has no terminal")
  var player = Player.new(terminal, 200, 60)
  player.press("", "Largest")
  player.press("t\r", "Lap 1 ")

  player.press(up.repeat(1000) + "r", "Review: exit 4")
  player.press("", "exit lost on lap 1")
  player.quit()
  if not exec.wait_for_end(child) is :exited(0) { panic("it didn't end cleanly") }
}
