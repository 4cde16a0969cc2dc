// How to read the picture, and the rules that a move is judged by.
import extra/term_ui as ui
import ./app { HelpPage }
import ./layout

const legend = [
  ("↑ ■", "Cars, moving and stopped. Yours is the blue one. L or R is a signal."),
  ("·", "One car's length. An arrow in its place is a lane that may leave."),
  ("╳╳", "No lane here. One has just had to leave, or has spiralled outward."),
  ("⠉⠉", "Yellow lines are solid, white ones give way, and red ones stop."),
  ("●", "In the review, the way to your exit that was open."),
  ("!", "In the review, a car that you should have given way to."),
]

const rules = [
  "Left and right are the driver's. Signalling doesn't take a turn. A signal toward the kerb "
    + "switches itself off when you drive past your exit, or any other, in a lane that may or must "
    + "leave there.",
  "Joining: give way to a car in front of you or up to two lengths back, in the "
    + "lanes that you join or cross, unless it signals to leave at your road's exit. At a stop "
    + "line, wait a turn first. A white line across the ring makes the ring give way.",
  "A signal to leave counts only if that car's lane may take the exit. "
    + "A car in a lane that has to leave needs none.",
  "Changing lanes: give way to a car that's just ahead, beside you, or moving up one "
    + "length behind, unless it's turning off away from you. Signal, and a driver behind leaves "
    + "a gap. Where your lane ends, don't cross a car's way out.",
  "Leaving: your entry lane's arrows say which exits you may take on your first lap. "
    + "From an inner lane, give way to cars that carry on outside you. Going around again is never a fault.",
]

const spirals = [
  "On a spiral, the outer lanes have to leave at an exit, and the others wind outward to take "
    + "their place. Choose the lane for your exit, follow it, and it carries you there.",
  "Following a spiral is keeping to your lane: just go forward. It crosses no line, and needs no gap.",
  "New lanes open by the island, after the hatching. To use one, change lanes into it. "
    + "Steering at the exit itself takes you wherever the lane beside you goes.",
  "Giving way follows the lanes too. A car in an inner lane counts if the spiral is about to "
    + "bring it into a lane that you join, cross or move into.",
  "On a ring with two or more lanes, the sidebar says which exits your lane leads to on this lap, "
    + "and where it has to leave.",
]

table title_of(page: HelpPage) -> Str {
  :picture => "Reading the road"
  :rules   => "Giving way and leaving"
  :spirals => "Spiral lanes"
}

// Returns the page to show next, or none when the help is closed.
pub fn show(page: HelpPage) -> HelpPage? {
  var next: HelpPage? = page
  title = "{title_of(page)} (page {Int(page) + 1} of {HelpPage.all.size})"
  ui.dialog("help", title, width: :fixed(78), gap: 1, children: () => {
    match page {
      :picture => for (sign, meaning) in legend { layout.key_line(sign.pad_end(3), meaning) }
      :rules => for rule in rules { ui.text(rule) }
      :spirals => for rule in spirals { ui.text(rule) }
    }

    layout.key_list([("←→", "page"), ("Esc", "close")])
    if ui.is_pressed(:right) { next = turned(page, 1) }
    if ui.is_pressed(:left) { next = turned(page, -1) }
    if ui.is_pressed(:escape) or ui.is_pressed(:char('?')) or ui.is_pressed(:char('q')) {
      next = none
    }
  })

  next
}

// The first page follows the last.
fn turned(page: HelpPage, pages: Int) -> HelpPage {
  HelpPage.all[(Int(page) + pages).floor_mod(HelpPage.all.size)]
}
