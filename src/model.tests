// Drives the program and the model in sketch.tests side by side, everywhere that a car can go.
import random
import ./car { Car, Sighting, Signal }
import ./description
import ./judge { Fault }
import ./junction { Junction }
import ./priority { Duty }
import ./scene { Scene }
import ./sketch { Learner, Position, Sketch, Steering, any_sketch }
import ./trip { Move, Trip }
import ./words

// The same car, to the model and to the program.
data Twins { learner: Learner, trip: Trip }

fn sketched(seed: Int, keeps_left: Bool, lanes: Int, may_spiral: Bool) -> (Sketch, Junction) {
  var rng = random.new(seed)
  loop {
    sketch = any_sketch(edit rng, keeps_left, lanes, may_spiral)
    junction = description.parse(sketch.description()) catch mistake {
      expect mistake.message.contains("leave it no way there")
      continue
    }

    return (sketch, junction)
  }
}

fn move_for(sketch: Sketch, steering: Steering) -> Move {
  match steering {
    :straight => :ahead
    :exit => :leave
    :left | :right => if (steering is :left) == sketch.keeps_left { :outward } else { :inward }
  }
}

// Everywhere that she can get to from any road, lawfully or not, in that many lengths of the ring.
fn everywhere(sketch: Sketch, junction: Junction, lengths: Int) -> List<Twins> {
  var pending = List<Twins>(), seen = Set<Twins>()
  for road in sketch.roads.filter(each => not each.arrows.is_empty()) {
    hour =
      junction.roads.find_where(each => each?.name == "Road {road.clock}") else panic("no road")
    pending.push(Twins { learner: sketch.start(road), trip: Trip.start(hour, 0) })
  }

  while pending.pop() is some(twins) {
    if twins.learner.driven > lengths or seen.has(twins) { continue }
    seen.add(twins)
    if twins.trip.has_left() { continue }
    for steering in Steering.all {
      outcome = sketch.drive(twins.learner, steering)
      next = twins.trip.after(junction, move_for(sketch, steering))
      expect (outcome is none) == (next is none)
      if outcome is some(made) and next is some(trip) {
        pending.push(Twins { learner: made.learner, trip })
      }
    }
  }

  seen.keys()
}

fn check_markings(sketch: Sketch, junction: Junction, twins: Twins) {
  Twins { learner, trip } = twins
  expect trip.lap() == learner.driven / 24
  expect trip.exits_passed(junction) == sketch.exits_in(learner.from, learner.driven % 24)
  expect trip.has_left() == (learner.position is :gone(_))
  if learner.position is :gone(clock) {
    expect junction.road(trip.hour()).name == "Road {clock}"
    expect junction.exit_number(trip.entry, trip.hour())
      == sketch.exits_in(learner.from, learner.driven % 24 + 1)
    return
  }

  for steering in Steering.all {
    var expected = List<Text>()
    if sketch.drive(learner, steering) is some(outcome) {
      if outcome.broken is some(marking) { expected.push("marking({marking})") }
      is_at_stop =
        learner.position is :coming(clock, _, 1) and sketch.road(clock).priority == "stop"
      if is_at_stop { expected.push("stop_line") }
    }

    found = judge.faults(junction, Car { trip }, [], move_for(sketch, steering))
    expect found.map(fault => "{fault}") == expected
  }
}

test "on empty roads, every move is possible and marked just as the description says" (seed: u32) {
  (sketch, junction) = sketched(seed, seed % 2 == 0, 4 - seed / 2 % 4, each(false, true))
  for twins in everywhere(sketch, junction, 48) { check_markings(sketch, junction, twins) }
}

// Tries each move with each signal, from everywhere that she can get to in two laps from this road.
fn check_signals(sketch: Sketch, junction: Junction, start: Twins) {
  var pending = List<(Learner, Scene)>(), seen = Set<Learner>()
  pending.push((start.learner, Scene.new(junction, start.trip.entry, :empty, 0)))
  while pending.pop() is some((learner, scene)) {
    if learner.driven > 48 or seen.has(learner) { continue }
    seen.add(learner)
    for steering in Steering.all {
      moved = sketch.drive(learner, steering)?.learner else continue
      for signal in Signal.all {
        var signalling = copy scene
        signalling.set_signal(signal)
        next = signalling.after(junction, move_for(sketch, steering)) else panic("there's a road")
        side = words.signal(junction, signal)
        goes_off =
          side != "off" and sketch.cancels(side == "left", learner.position, moved.position)
        expect next.has_signal_switched_off == goes_off
        expect next.student.signal == if goes_off { :off } else { signal }
        if signal is :off { pending.push((moved, next)) }
      }
    }
  }
}

test "her signal switches itself off just where the ring's arrows say that she could leave" (
  seed: u32,
) {
  (sketch, junction) = sketched(seed, seed % 2 == 0, 4 - seed / 2 % 4, each(false, true))
  check_signals(sketch, junction, everywhere(sketch, junction, 0)[0])
}

// Drives straight on to the end of the lap, and tries leaving all along the way.
fn where_lane_leads(sketch: Sketch, start: Learner) -> Text {
  var learner = start, numbers = List<Int>(), warning = ""
  while learner.driven / 24 == start.driven / 24 and learner.position is not :gone(_) {
    number = sketch.exits_in(learner.from, learner.driven % 24 + 1)
    if sketch.drive(learner, :exit) is some(left) and left.broken is none { numbers.push(number) }
    learner = sketch.drive(learner, :straight)?.learner else panic("she can always go straight")
    if learner.position is :gone(_) { warning = " It has to leave at exit {number}." }
  }

  exits = match numbers[..] {
    [] => "no exit"
    [only] => "exit {only}"
    [.., last] => "exits {numbers[..numbers.size - 1].map(each => "{each}").join(", ")} and {last}"
  }

  "On this lap your lane leads to {exits}.{warning}"
}

test "keeping to her lane takes her exactly where she's told that it leads" (seed: u32) {
  (sketch, junction) = sketched(seed, seed % 2 == 0, 4 - seed / 2 % 4, each(false, true))
  for twins in everywhere(sketch, junction, 48) {
    is_told = twins.learner.position is :circling(_, _) and sketch.lanes > 1
    expect words.where_lane_leads(junction, twins.trip)
      == if is_told { where_lane_leads(sketch, twins.learner) } else { none }
  }
}

// What she should be told on the ring: the signs at her place, and the lines beside her.
fn signs_on_ring(sketch: Sketch, learner: Learner, half_hour: Int, column: Int) -> List<Text> {
  var signs = List<Text>()
  if sketch.exit_at(half_hour) is some(road) {
    number = sketch.exits_in(learner.from, learner.driven % 24 + 1)
    signs.push("Here: exit {number}, Road {road.clock}.")
    signs.push(match sketch.leaving(half_hour, column) {
      "must" => "Your lane has to leave."
      "no" => "Your lane may not leave."
      _ if sketch.drive(learner, :exit)?.broken is none => "Your lane may leave."
      else => "Your entry lane wasn't for it."
    })
  }

  for road in sketch.roads {
    if 2 * road.clock % 24 == half_hour and road.priority == "entering" and road.arrows.size > 0 {
      signs.push("Here: give way to cars coming in.")
    }
  }

  for side in [Steering.left, :right] {
    outcome = sketch.drive(learner, side) else continue
    signs.push(
      "The line on your {side} is {if outcome.broken is none { "broken" } else { "solid" }}."
    )
  }

  signs
}

test "on the ring, she's told of just the signs and lines that the description has" (seed: u32) {
  (sketch, junction) = sketched(seed, seed % 2 == 0, 4 - seed / 2 % 4, each(false, true))
  for twins in everywhere(sketch, junction, 48) {
    :circling(half_hour, column) = twins.learner.position else continue
    expect words.markings(junction, twins.trip).sorted()
      == signs_on_ring(sketch, twins.learner, half_hour, column).sorted()
  }
}

fn in_every_state(trip: Trip) -> List<Sighting> {
  Signal.all.flat_map(signal => {
    [true, false].map(is_moving => Sighting { place: trip.place(), signal, is_moving })
  })
}

// Tries each move from each place, against a car in each place, with each signal, moving and
// stopped. Returns the kinds of traffic that she had to give way to.
fn check_giving_way(sketch: Sketch, junction: Junction) -> Set<Text> {
  places = Map.of(everywhere(sketch, junction, 24), twins => (twins.learner.position, twins))
  others = places.map((position, twins) => (position, in_every_state(twins.trip)))
  var duties = Set<Text>()
  for position, twins in places {
    for steering in Steering.all {
      outcome = sketch.drive(twins.learner, steering) else continue
      glances = sketch.glances(position, outcome.learner.position)
      (car, move) = (Car { trip: twins.trip }, move_for(sketch, steering))
      alone = judge.faults(junction, car, [], move)
      for (other_position, sightings) in others {
        if other_position == position { continue }
        glance = glances.first_where(each => each.at == other_position) else {
          expect judge.faults(junction, car, sightings, move) == alone
          continue
        }

        for seen in sightings {
          counts = sketch.counts(glance, seen.signal is :outward, seen.is_moving)
          added = judge.faults(junction, car, [seen], move)[alone.size..].map(fault => "{fault}")
          expect added.join(", ") == if counts { "gave_no_way({glance.duty})" } else { "" }
          if counts { duties.add(glance.duty) }
        }
      }
    }
  }

  duties
}

test "she has to give way to just the cars that the rules name, on one to four lanes" {
  (keeps_left, lanes, may_spiral) = (each(true, false), each(1..5), each(false, true))
  var duties = Set<Text>()
  for seed in 0..16 {
    (sketch, junction) = sketched(seed, keeps_left, lanes, may_spiral)
    duties.add_all(check_giving_way(sketch, junction))
  }

  // These junctions bring up every rule that their lanes allow.
  expect duties.size == if lanes == 1 { 2 } else if lanes == 2 { 4 } else { Duty.all.size }
}
