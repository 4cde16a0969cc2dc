// What holds on every screen. Each screen's own tests are beside its view.
import ./sitting { Sitting }

test "no keys make the view panic, on a screen of any size" (
  choices: List<u8>,
  columns: u8,
  rows: u8,
) {
  var sitting = Sitting(size: (columns % 100, rows % 30))
  for choice in choices.first_items(60) {
    events = sitting.session.active_events()
    sitting.session.send_event(events[choice % events.size])
    sitting.let_pass(500ms)
    expect sitting.app.screen is :first or sitting.app.drive is not none
  }
}
