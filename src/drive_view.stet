// The screen for driving. It has no timer, so nothing moves until she presses a key.
import extra/term_ui as ui
import ./app { App }
import ./drive { Drive }
import ./layout
import ./route
import ./scene_view
import ./trip { Move }
import ./words

const keys = [
  ("↑", "go"),
  ("↓", "wait"),
  ("←→", "lane"),
  ("a d", "signal"),
  ("e", "exit"),
  ("r", "review"),
  ("?", "help"),
  ("Esc", "back"),
]

const keys_when_over = [("r", "review"), ("n", "drive again"), ("Esc", "junctions"), ("q", "quit")]

pub fn show(drive: Drive, refused: Move?) {
  layout.screen(if drive.is_over() { keys_when_over[..] } else { keys[..] }, () => {
    scene_view.show(drive, drive.scene)
    layout.sidebar(() => {
      dashboard(drive)
      layout.gap()
      if drive.is_over() { ending(drive) } else { outlook(drive) }
      if refused is some(move) {
        ui.text(words.refusal(drive.trip(), move))
        layout.gap()
      } else {
        last_turn(drive)
      }

      layout.in_room_left(() => {
        if words.where_lane_leads(drive.junction, drive.trip()) is some(text) { ui.text(text) }
        layout.in_room_left(() => {
          for line in words.markings(drive.junction, drive.trip()) { ui.text(line) }
          layout.gap()
          if refused is none { responses(drive) }
        })
      })
    })
  })
}

pub fn handle_keys(edit app: App, is_over: Bool) {
  if ui.is_pressed(:escape) { app.go_to_first_screen() }
  if ui.is_pressed(:char('r')) { app.open_review() }
  if is_over {
    if ui.is_pressed(:char('n')) { app.start_drive() }
    return
  }

  if ui.is_pressed(:up) { app.play(:ahead) }
  if ui.is_pressed(:down) or ui.is_pressed(:char(' ')) { app.play(:wait) }
  if ui.is_pressed(:left) { app.steer(:left) }
  if ui.is_pressed(:right) { app.steer(:right) }
  if ui.is_pressed(:char('e')) { app.play(:leave) }
  if ui.is_pressed(:char('a')) { app.signal(:left) }
  if ui.is_pressed(:char('d')) { app.signal(:right) }
}

fn dashboard(drive: Drive) {
  junction = drive.junction
  trip = drive.trip()
  ui.text("Take {words.exit_name(junction, trip.entry, drive.exit)}", style: layout.heading)
  ui.label("Lap {trip.lap() + 1} · {trip.exits_passed(junction).with_noun("exit", "exits")} passed")
  ui.label(words.capitalized(words.position(junction, trip)))
  ui.label("Signal {words.signal(junction, drive.scene.student.signal)}")
  if drive.scene.has_signal_switched_off {
    // With a fixed height, a full sidebar can't shorten it.
    ui.column(height: :fixed(2), children: () => ui.text("Your signal has switched itself off."))
  }
}

fn outlook(drive: Drive) {
  exit = words.capitalized(words.short_exit_name(drive.junction, drive.trip().entry, drive.exit))
  news = match drive.outlook() {
    :this_lap => return
    :later_lap => "{exit} is out of reach on this lap."
    :out_of_reach => "{exit} is out of reach from this lane."
  }

  ui.text(news, style: layout.notice)
  for line in advice(drive) { ui.text(line) }
  layout.gap()
}

// What to do about an exit that's out of reach.
fn advice(drive: Drive) -> List<Text> {
  if route.nearest_exit(drive.junction, drive.trip()) is none {
    return ["So is every other exit. You can try again from the review."]
  }

  lap = route.earliest_lap(drive.junction, drive.trip(), drive.exit)
    else return ["Take another exit. That's safe too."]

  var lines: List<Text> = ["Going once more around is safe."]
  if not route.lane_lasts_until(drive.junction, drive.trip(), drive.goal(lap)) {
    lines.push("Your lane has to leave before then, so move over first.")
  }

  lines
}

fn last_turn(drive: Drive) {
  turn = drive.turns.last() else return
  for fault in turn.faults { ui.text(words.fault(fault), style: layout.bad) }
  was_blocked = turn.move is not :wait and not drive.scene.student.is_moving
  if was_blocked { ui.text("A car is in the way, so you stay.") }
  if was_blocked or not turn.faults.is_empty() { layout.gap() }
}

fn responses(drive: Drive) {
  // Before her first turn, these are left over from the warm-up.
  if drive.turns.is_empty() { return }
  for response in drive.scene.responses { ui.text(words.response(response), style: layout.muted) }
}

fn ending(drive: Drive) {
  trip = drive.trip()
  if drive.has_arrived() {
    ui.text("You reached your exit.", style: layout.good)
  } else {
    taken = words.short_exit_name(drive.junction, trip.entry, trip.hour())
    comfort = if drive.turns.last()?.faults == [] { " That isn't a fault." } else { "" }
    ui.text("You left by {taken} instead.{comfort}", style: layout.notice)
  }

  ui.text("{words.capitalized(words.faults(drive.fault_count()))}.")
  if drive.turns.any(turn => turn.lost_lap is not none) {
    layout.gap()
    layout.key_line("r", "replays the choice that put your exit out of reach.")
  }

  layout.gap()
}
