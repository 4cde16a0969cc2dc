// Types into the built program on a terminal of its own, and watches what it draws.
import exec
import net
import tasks
import extra/tui

pub const up = "\x1b[A"

pub type Player { terminal: read net.Conn, screen: tui.Pane }

pub fn on_terminal(columns: tui.Dimension, rows: tui.Dimension) -> exec.Start {
  exec.Start { input: :terminal, output: :terminal, rows, columns, input_permit: exec.any_input() }
}

pub fn Player.new(terminal: net.Conn, columns: tui.Dimension, rows: tui.Dimension) -> Player {
  Player { terminal, screen: tui.Pane.new(columns, rows, 0) }
}

// Types the keys, and then plays the program's output on a terminal emulator until that shows
// `text`.
pub fn Player.press(edit self, keys: Str, text: Str) {
  @terminal.add(keys.bytes)
  while not @screen.frame(0).text().contains(text) {
    output = tasks.limit_waits(60s, () => @terminal.next()) catch _ { none }
    _ = @screen.push(output else panic("it didn't show {text}, but {@screen.frame(0).text()}"))
  }
}

pub fn Player.quit(edit self) {
  @terminal.add("q".bytes)

  // Read to the end, since it can't end while the terminal's buffer is full.
  while tasks.limit_waits(60s, () => @terminal.next()) is not none {}
}
