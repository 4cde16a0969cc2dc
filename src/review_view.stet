// The screen for the review: a list of topics, and a replay of the one that's selected.
import extra/term_ui as ui
import ./app { App }
import ./drive { Drive }
import ./layout
import ./review { Miss, Review, Topic }
import ./scene_view
import ./trip { Move }
import ./words

const replay_beat = 450ms

const keys = [
  ("↑↓", "topic"),
  ("←→", "step"),
  ("Space", "replay"),
  ("t", "try again from here"),
  ("Esc", "back"),
]

pub fn show(edit review: Review) {
  layout.screen(keys, () => {
    scene_view.show(review.drive, review.scene(), review.open_way(), review.cars_wronged())
    layout.sidebar(() => {
      drive = review.drive
      ui.text(
        "Review: {words.exit_name(drive.junction, drive.trip().entry, drive.exit)}",
        style: layout.heading,
      )
      topic_list(edit review)
      layout.gap()
      commentary(review)
    })
  })

  if review.is_playing and ui.every("replay {review.selected}", replay_beat) { review.play_on() }
  if ui.is_pressed(:right) { review.step_forward() }
  if ui.is_pressed(:left) { review.step_back() }
  if ui.is_pressed(:char(' ')) { review.select(review.selected) }
}

pub fn handle_keys(edit app: App) {
  if ui.is_pressed(:char('t')) { app.try_again() }
  if ui.is_pressed(:escape) { app.close_review() }
}

fn topic_list(edit review: Review) {
  selected = ui.list(
    "topics",
    review.topics.size,
    review.selected,
    height: :at_most(5),
    item: index => { ui.label(" {title(review.topics[index])}") },
  )

  if selected != review.selected { review.select(selected) }
}

fn title(topic: Topic) -> Text {
  match topic {
    :miss(miss) => "Turn {miss.turn + 1}: exit lost on lap {miss.lap + 1}"
    :faults(turn) => "Turn {turn + 1}: a fault"
    :whole_drive => "The whole drive"
  }
}

// Says what she did next, from the scene on the screen.
fn commentary(review: Review) {
  drive = review.drive
  turn = drive.turns.get(review.turn)
    else return ui.text("That's the whole drive, with {words.faults(drive.fault_count())}.")

  ui.text("Turn {review.turn + 1}: {deed(drive, review.turn)}", style: layout.heading)
  for fault in turn.faults { ui.text(words.fault(fault), style: layout.bad) }
  if not review.cars_wronged().is_empty() { ui.text("! marks who had priority.") }
  if turn.lost_lap is some(lap) and review.better_move() is some(move) {
    ui.text(better_choice(drive, move, lap), style: layout.notice)
  }

  if review.topic() is :miss(miss) { layout.in_room_left(() => explain(review, miss)) }
}

fn deed(drive: Drive, index: Size) -> Text {
  junction = drive.junction
  before = drive.scene_at(index).student.trip
  after = drive.scene_at(index + 1).student.trip
  move = drive.turns[index].move
  if move is :wait { return "you waited." }
  if after == before { return "a car was in your way." }
  if after.has_left() {
    return "you left by {words.short_exit_name(junction, after.entry, after.hour())}."
  }

  if move is :outward { return "you moved {junction.side}." }
  if move is :inward { return "you moved {junction.side.opposite()}." }
  if before.is_at_line() { return "you joined the ring." }
  if not before.is_at_exit(junction) { return "you kept to your lane." }
  "you drove past {words.short_exit_name(junction, before.entry, before.hour())}."
}

fn better_choice(drive: Drive, move: Move, lap: Int) -> Text {
  junction = drive.junction
  exit = words.short_exit_name(junction, drive.trip().entry, drive.exit)
  match move {
    :leave => "This was the place to leave."
    :outward => "This was the last chance to move {junction.side} for {exit} on lap {lap + 1}."
    :inward =>
      "This was the last chance to move {junction.side.opposite()} for {exit} on lap {lap + 1}."
    :ahead | :wait => "Going ahead would have kept {exit} in reach on lap {lap + 1}."
  }
}

fn explain(review: Review, miss: Miss) {
  if miss.left_lane_at is some(turn) and turn <= review.turn <= miss.turn {
    ui.text("It began on turn {turn + 1}, when you moved out of a lane that led there.")
  }

  if not review.open_way().is_empty() {
    layout.gap()
    ui.text("● marks the way that was open.", style: layout.good)
  }

  if review.turn >= miss.turn {
    layout.gap()
    ui.text("Missing an exit isn't a fault.", style: layout.muted)
  }
}
