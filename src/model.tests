// Drives the program and the model in sketch.tests side by side, everywhere that a car can go.
import random
import ./car { Car }
import ./description
import ./judge { Fault }
import ./junction { Junction }
import ./sketch { Learner, Sketch, Steering, any_sketch }
import ./trip { Move, Trip }

// The same car, to the model and to the program.
data Twins { learner: Learner, trip: Trip }

fn sketched(seed: Int, keeps_left: Bool, lanes: Int) -> (Sketch, Junction) {
  var rng = random.new(seed)
  loop {
    sketch = any_sketch(edit rng, keeps_left, lanes)
    junction = description.parse(sketch.description()) catch mistake {
      expect mistake.message.contains("leave it no way there")
      continue
    }

    return (sketch, junction)
  }
}

fn move_for(sketch: Sketch, steering: Steering) -> Move {
  match steering {
    :straight => :ahead
    :exit => :leave
    :left | :right => if (steering is :left) == sketch.keeps_left { :outward } else { :inward }
  }
}

// Everywhere that she can get to from any road, lawfully or not, in that many lengths of the ring.
fn everywhere(sketch: Sketch, junction: Junction, lengths: Int) -> List<Twins> {
  var pending = List<Twins>(), seen = Set<Twins>()
  for road in sketch.roads.filter(each => not each.arrows.is_empty()) {
    hour =
      junction.roads.find_where(each => each?.name == "Road {road.clock}") else panic("no road")
    pending.push(Twins { learner: sketch.start(road), trip: Trip.start(hour, 0) })
  }

  while pending.pop() is some(twins) {
    if twins.learner.driven > lengths or seen.has(twins) { continue }
    seen.add(twins)
    if twins.trip.has_left() { continue }
    for steering in Steering.all {
      outcome = sketch.drive(twins.learner, steering)
      next = twins.trip.after(junction, move_for(sketch, steering))
      expect (outcome is none) == (next is none)
      if outcome is some(made) and next is some(trip) {
        pending.push(Twins { learner: made.learner, trip })
      }
    }
  }

  seen.keys()
}

fn check_markings(sketch: Sketch, junction: Junction, twins: Twins) {
  Twins { learner, trip } = twins
  expect trip.lap() == learner.driven / 24
  expect trip.exits_passed(junction) == sketch.exits_in(learner.from, learner.driven % 24)
  expect trip.has_left() == (learner.position is :gone(_))
  if learner.position is :gone(clock) {
    expect junction.road(trip.hour()).name == "Road {clock}"
    expect junction.exit_number(trip.entry, trip.hour())
      == sketch.exits_in(learner.from, learner.driven % 24 + 1)
    return
  }

  for steering in Steering.all {
    var expected = List<Text>()
    if sketch.drive(learner, steering) is some(outcome) {
      if outcome.broken is some(marking) { expected.push("marking({marking})") }
      is_at_stop =
        learner.position is :coming(clock, _, 1) and sketch.road(clock).priority == "stop"
      if is_at_stop { expected.push("stop_line") }
    }

    found = judge.faults(junction, Car { trip }, [], move_for(sketch, steering))
    expect found.map(fault => "{fault}") == expected
  }
}

test "on empty roads, every move is possible and marked just as the description says" (seed: u32) {
  (sketch, junction) = sketched(seed, seed % 2 == 0, 4 - seed / 2 % 4)
  for twins in everywhere(sketch, junction, 48) { check_markings(sketch, junction, twins) }
}
