// Reads the help as a learner would, and checks that she isn't marked for following it.
import ./car { Car, Sighting, Signal }
import ./judge
import ./junction { Junction, Road }
import ./samples { invented }
import ./trip { Move, Trip }

pub fn paragraphs(page: HelpPage) -> List<Text> {
  match page {
    :picture => legend.map(((_, meaning)) => copy meaning)
    :rules => rules.map(rule => copy rule)
    :spirals => spirals.map(rule => copy rule)
  }
}

fn says(words: Str) -> Bool { rules.any(rule => rule.contains(words)) }

// Whether a reader takes a car at an exit to be leaving. She goes by its signal, unless the help
// tells her otherwise.
fn reads_as_leaving(road: Road, lane: Int, signal: Signal) -> Bool {
  if lane < road.exit_only_lanes and says("car in a lane that has to leave needs none") {
    return true
  }

  if lane >= road.exit_lanes and says("counts only if that car's lane may take the exit") {
    return false
  }

  signal is :outward
}

// Checks a move that gives way to a car in this lane at the road's exit, unless it's leaving.
fn check_reading(junction: Junction, trip: Trip, move: Move, hour: Int, lane: Int) {
  for signal in Signal.all {
    other = Sighting { place: :ring((2 * hour + 23) % 24, lane), signal }
    is_marked = not judge.cars_wronged(junction, Car { trip }, [other], move).is_empty()
    expect is_marked == not reads_as_leaving(junction.road(hour), lane, signal)
  }
}

test "the help and the judge agree on which cars are leaving, as she joins or leaves" (seed: u32) {
  junction = invented(seed)
  for hour in junction.entries().filter(entry => not junction.gives_priority_to_entering(entry)) {
    at_line = Trip { ..Trip.start(hour, junction.entry_lanes(hour) - 1), along: -1 }
    for lane in 0..=at_line.lane { check_reading(junction, at_line, :ahead, hour, lane) }
  }

  for hour in junction.exits_from(0) {
    at_exit = Trip { ..Trip.start(hour, junction.lanes - 1), along: 22 }
    for lane in 0..at_exit.lane { check_reading(junction, at_exit, :leave, hour, lane) }
  }
}
