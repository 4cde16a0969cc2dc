// Drives for hundreds of turns around the largest junctions that can be described, in busy traffic
// on a large screen, and then opens the review.
import exec
import io
import settings
import ./player { Player, on_terminal, up }

const left = "\x1b[D"

fn main() {
  // She signals for each exit, and drives past it.
  drive_around("exit may | may | may | may", ("d" + up.repeat(4)).repeat(250))

  // Every road is a spiral, so she has to keep moving toward the island.
  drive_around("exit may | may | may | must\nspiral", (left + up).repeat(400))
}

fn drive_around(exit_settings: Str, keys: Str) {
  var description = "name Largest\ndrive right\nlanes 4\n"
  for hour in 1..=6 {
    description.add("road {2 * hour} Road {hour}\narrows any | any | any | any\n")
    description.add("{exit_settings}\n")
  }

  io.save("largest.txt", description)
  program = settings.program("PROGRAM") else panic("PROGRAM isn't set")
  :started(child) = exec.start("{program} largest.txt", on_terminal(200, 60)) else {
    panic("it didn't start")
  }

  terminal = Exec.stream(child, :input) else panic("it has no terminal")
  var player = Player.new(terminal, 200, 60)
  player.press("", "Largest")
  player.press("t\r", "Lap 1 ")

  player.press(keys + "r", "Review: exit 4")
  player.press("", "exit lost on lap 1")
  player.quit()
  if not exec.wait_for_end(child) is :exited(0) { panic("it didn't end cleanly") }
}
