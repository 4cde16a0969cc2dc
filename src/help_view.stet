// How to read the picture, and the rules that a move is judged by.
import extra/term_ui as ui
import ./layout

const legend = [
  ("↑ ■", "Cars, moving and stopped. Yours is the blue one. L or R is a signal."),
  ("·", "One car's length. An arrow in its place is a lane that may leave."),
  ("╳╳", "The lane ends, and its cars have to leave."),
  ("⠉⠉", "Yellow lines are solid, white ones give way, and red ones stop."),
]

const rules = [
  "Left and right are the driver's. Signalling doesn't take a turn.",
  "Joining: give way to a car in front of you or up to two lengths back, in the "
    + "lanes that you join or cross, unless it signals to leave at your road. At a stop "
    + "line, wait a turn first. A white line across the ring makes the ring give way.",
  "Changing lanes: give way to a car that's just ahead, beside you, or moving up one "
    + "length behind, unless it's turning off away from you. Signal, and a driver behind leaves "
    + "a gap. Where your lane ends, don't cross a car's way out.",
  "Leaving: your entry lane's arrows say which exits you may take on your first lap. "
    + "From an inner lane, give way to cars that carry on outside you. Going around again is never a fault.",
]

// Returns true when it's closed.
pub fn show() -> Bool {
  var is_closed = false
  ui.dialog("help", "Reading the road (Esc closes this)", width: :fixed(78), children: () => {
    for (sign, meaning) in legend { layout.key_line(sign.pad_end(3), meaning) }
    for rule in rules {
      layout.gap()
      ui.text(rule)
    }

    is_closed = ui.is_pressed(:escape) or ui.is_pressed(:char('?')) or ui.is_pressed(:char('q'))
  })

  is_closed
}
