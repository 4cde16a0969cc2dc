// The help: that it's all on the screen, and that she isn't marked for following it.
import ./car { Car, Sighting, Signal }
import ./judge
import ./junction { Junction, Road }
import ./samples { invented }
import ./sitting { Sitting, at_mill_cross, choose }
import ./trip { Move, Trip }

// The words in the help's box, joined up where they were wrapped.
fn Sitting.help_text(self) -> Text {
  rows = @text().lines().filter_map(line => line.cut_text("│").1?.cut_text("│").0)
  rows.join(" ").words().list().join(" ")
}

fn paragraphs(page: HelpPage) -> List<Text> {
  match page {
    :picture => legend.map(((_, meaning)) => copy meaning)
    :rules => rules.map(rule => copy rule)
    :spirals => spirals.map(rule => copy rule)
  }
}

test "every word of every page of the help is on a small screen" {
  (page, first, last) = each(
    (HelpPage.picture, "Cars, moving and stopped", "given way to."),
    (HelpPage.rules, "Left and right are", "a fault."),
    (HelpPage.spirals, "On a spiral", "has to leave."),
  )

  sitting = Sitting(each("", "\r", at_mill_cross) + "?" + ">".repeat(Int(page)))
  shown = sitting.help_text()
  for paragraph in paragraphs(page) { expect shown.contains(paragraph) }
  expect shown.contains(first) and shown.contains(last) and shown.ends_with("←→ page Esc close")
  expect sitting.text().contains("←→ page  Esc close") and not sitting.text().contains("…")
}

test "keys don't drive the car while the help is open" {
  keys = "? ^^" + each("", ">", ">>") + "?"
  expect Sitting(at_mill_cross + keys).sidebar() == Sitting(at_mill_cross).sidebar()
}

test "q closes the help, and only a second q quits" {
  var sitting = Sitting(at_mill_cross + "^")
  before = sitting.frame.runs()
  sitting.press("? q")
  expect sitting.frame.runs() == before and not sitting.session.has_quit()
  sitting.press("q")
  expect sitting.session.has_quit()
}

test "the help's pages go around either way, and it opens on the first" {
  for (keys, page) in [("?", 1), ("?><", 1), ("?>>>", 1), ("?<", 3), ("?>??", 1)] {
    expect Sitting(keys).text().contains("(page {page} of 3)")
  }
}

test "the help says that a signal switches itself off" {
  expect Sitting("?>").text().contains("switches itself off")
}

test "she's marked for trusting a signal from a lane that may not leave, and the help says why" {
  var sitting = Sitting(choose("Mill Cross") + "ff tt \r >^^^")
  sitting.add_car(1, 22, signal: :outward)
  expect sitting.places() == [:ring(23, 1)]
  sitting.press("^")
  expect sitting.sidebar().contains("You didn't give way to a car on the ring.")
  sitting.press("?>")
  expect sitting.help_text()
    .contains("A signal to leave counts only if that car's lane may take the exit")
}

fn says(words: Str) -> Bool { rules.any(rule => rule.contains(words)) }

// Whether a reader takes a car at an exit to be leaving. She goes by its signal, unless the help
// tells her otherwise.
fn reads_as_leaving(road: Road, lane: Int, signal: Signal) -> Bool {
  if lane < road.exit_only_lanes and says("car in a lane that has to leave needs none") {
    return true
  }

  if lane >= road.exit_lanes and says("counts only if that car's lane may take the exit") {
    return false
  }

  signal is :outward
}

// Checks a move that gives way to a car in this lane at the road's exit, unless it's leaving.
fn check_reading(junction: Junction, trip: Trip, move: Move, hour: Int, lane: Int) {
  for signal in Signal.all {
    other = Sighting { place: :ring((2 * hour + 23) % 24, lane), signal }
    is_marked = not judge.cars_wronged(junction, Car { trip }, [other], move).is_empty()
    expect is_marked == not reads_as_leaving(junction.road(hour), lane, signal)
  }
}

test "the help and the judge agree on which cars are leaving, as she joins or leaves" (seed: u32) {
  junction = invented(seed)
  for hour in junction.entries().filter(entry => not junction.gives_priority_to_entering(entry)) {
    at_line = Trip { ..Trip.start(hour, junction.entry_lanes(hour) - 1), along: -1 }
    for lane in 0..=at_line.lane { check_reading(junction, at_line, :ahead, hour, lane) }
  }

  for hour in junction.exits_from(0) {
    at_exit = Trip { ..Trip.start(hour, junction.lanes - 1), along: 22 }
    for lane in 0..at_exit.lane { check_reading(junction, at_exit, :leave, hour, lane) }
  }
}
