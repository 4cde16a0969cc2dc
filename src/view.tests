// What spans all the screens. Each screen's own tests are beside its view.
import ./sitting { Sitting }

test "the first drive in README.md runs as shown" {
  steps = [
    ("tt ee", "Take exit 1, Pond Lane s Drive on the left t Traffic: empty"),
    ("\r", "Ahead: give way to the ring."),
    ("^^^^^^^^^", "Here: exit 1, Pond Lane. Your lane may leave."),
    ("^", "Exit 1 is out of reach on this lap. Going once more around is safe."),
    ("r ~", "Turn 10: you drove past exit 1. This was the place to leave."),
    ("t", "Here: exit 1, Pond Lane. Your lane may leave."),
    ("e", "You reached your exit. No faults."),
  ]

  var sitting = Sitting()
  for (keys, words) in steps {
    sitting.press(keys)
    expect sitting.sidebar().contains(words)
  }
}

test "no keys make the view panic, on a screen of any size" (
  choices: List<u8>,
  columns: u8,
  rows: u8,
) {
  var sitting = Sitting(size: (columns % 100, rows % 30))
  for choice in choices.first_items(60) {
    events = sitting.session.active_events()
    sitting.session.send_event(events[choice % events.size])
    sitting.let_pass(500ms)
    expect sitting.app.screen is :first or sitting.app.drive is not none
  }
}
