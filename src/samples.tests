// Junctions and trips for the other tests.
import random
import ./description
import ./examples
import ./junction { Junction }
import ./trip { Move, Trip }

pub fn described(text: Str) -> Junction {
  description.parse(text) catch mistake { panic("the sample has a mistake: {mistake.message}") }
}

// Where one of the program's examples comes on the first screen, counting from 0.
pub fn example_position(name: Str) -> Size {
  examples.all().find_where(junction => junction.name == name) else panic("{name} isn't an example")
}

pub fn example(name: Str) -> Junction { examples.all()[example_position(name)] }

pub fn any_example(seed: Int) -> Junction {
  junctions = examples.all()
  junctions[seed % junctions.size]
}

// From South, the exits are at 4, 10, 16 and 22 lengths along the ring.
pub fn crossroads() -> Junction {
  described("""
    name Crossroads
    drive left
    lanes 2
    road 6 South
      arrows 1 2 | 3 4
      solid 2
    road 9 West
      arrows 1 | 2 3 4
    road 12 North
      priority entering
      exit may | may
    road 3 East
      priority stop
    lines 1 to 3 solid
    """)
}

// The outer lane has to leave at North.
pub fn lane_drop() -> Junction {
  described("""
    name Lane drop
    drive left
    lanes 2
    road 6 South
      arrows 1 2 | 3
    road 9 West
      arrows 1
    road 12 North
      exit must | no
    lines 9 to 12 solid
    """)
}

// At West, the two outer lanes have to leave, and the other two take their place.
pub fn double_spiral() -> Junction {
  described("""
    name Double spiral
    drive left
    lanes 4
    road 6 South
      arrows 1 | 1 | 1 2 | 2 3
    road 9 West
      arrows 1 | 1 | 1 2 | 2
      exit must | must | may | no
      spiral
    road 12 North
    """)
}

// All the traffic from North and East passes South's entry, on its way to the only exit.
pub fn gyratory(lanes: Int = 4, south_arrows: Str = "any") -> Junction {
  described("""
    name Gyratory
    drive left
    lanes {lanes}
    road 6 South
      arrows {south_arrows}
      exit none
    road 9 West
      arrows none
    road 12 North
      exit none
    road 3 East
      exit none
    """)
}

// The same junction, but entering traffic goes first at every road, so queues form on the ring.
pub fn entering_first(take junction: Junction) -> Junction {
  for hour in 0..12 {
    if edit junction.roads[hour] is some(road) { road.priority = :entering }
  }

  junction
}

// One letter for each move: wait, ahead, outward, inward or leave. Spaces are for the reader.
pub fn moves(letters: Str) -> List<Move> {
  letters.bytes.filter_map(letter => Move.all.first_where(move => move.name[0] == letter))
}

// The trip that starts in the kerb lane at 6 o'clock, and makes these moves.
pub fn trip_after(junction: Junction, letters: Str) -> Trip {
  var trip = Trip.start(6, 0)
  for move in moves(letters) {
    trip = trip.after(junction, move) else panic("there's no road there")
  }

  trip
}

// Tries every lawful move from every position, with no thought for laps or goals.
pub fn every_way_out(junction: Junction, start: Trip, most_laps: Int) -> List<Trip> {
  var seen = Set.of([start]), pending: List<Trip> = [start]
  while pending.pop() is some(trip) {
    if trip.has_left() or trip.lap() > most_laps { continue }
    for move in Move.all {
      if trip.after_lawful(junction, move) is some(next) and not seen.has(next) {
        seen.add(next)
        pending.push(next)
      }
    }
  }

  seen.keys().filter(trip => trip.has_left())
}

// Any junction that a description could give, with markings and priorities drawn from the seed.
pub fn invented(seed: u32) -> Junction { invented_with(seed, has_spiral: seed % 5 >= 3) }

pub fn invented_with(seed: u32, has_spiral: Bool) -> Junction {
  var rng = random.new(seed)
  loop {
    text = invented_description(edit rng, has_spiral)
    junction = description.parse(text) catch _ { continue }
    if text.contains("spiral") == has_spiral { return junction }
  }
}

// Like Gyratory, it has only one way out, so that streams of traffic pass the ways in.
pub fn invented_funnel(seed: u32) -> Junction {
  var rng = random.new(seed)
  lanes = if rng.chance(0.6) { 4 } else { 1 + rng.below(3) }
  may = 1 + rng.below(lanes)
  exit = List.filled_by(lanes, lane => if lane < may { "may" } else { "no" }).join("|")
  var text = "name Funnel\ndrive left\nlanes {lanes}\nroad 12 Out\nexit {exit}\n"
  for hour in [2, 4, 6, 8, 10] {
    if hour != 6 and rng.chance(0.4) { continue }

    // The last road is too near the exit to reach it from further in.
    widest = if hour == 10 { min(may + 2, lanes) } else { lanes }
    arrows = List.filled(if rng.chance(0.6) { 1 } else { 1 + rng.below(widest) }, "any").join("|")
    text.add("road {hour} Road {hour}\nexit none\narrows {arrows}\n")
    text.add("priority {["ring", "stop", "entering"][rng.below(3)]}\n")
  }

  described(text)
}

fn invented_description(edit rng: random.Rng, may_spiral: Bool) -> Text {
  lanes = 1 + rng.below(4)
  var hours: List<Int> = [1 + rng.below(2)]
  while hours[hours.size - 1] <= 8 { hours.push(hours[hours.size - 1] + 2 + rng.below(2)) }
  exit_lanes =
    List.filled_by(hours.size, _ => if rng.chance(0.15) { 0 } else { 1 + rng.below(lanes) })
  exit_count = max(exit_lanes.count(count => count > 0), 1)

  // The file is written for the left, where the kerb lane comes first.
  var text = "name Invented\ndrive left\nlanes {lanes}\n"
  for index, hour in hours {
    most = min(exit_lanes[index], lanes - 1)
    is_spiral = may_spiral and most > 0 and rng.chance(0.4)
    must = if is_spiral { 1 + rng.below(most) } else if rng.chance(0.25) { most } else { 0 }
    exit = List.filled_by(lanes, lane => {
      if lane < must { "must" } else if lane < exit_lanes[index] { "may" } else { "no" }
    })

    arrows = List.filled_by(rng.below(lanes + 1), _ => {
      "{1 + rng.below(exit_count)} {1 + rng.below(exit_count)}"
    })

    text.add("road {hour} Road {hour}\nexit {exit.join("|")}\n")
    if is_spiral { text.add("spiral\n") }
    text.add("priority {["ring", "ring", "stop", "entering"][rng.below(4)]}\n")
    text.add(if arrows.is_empty() { "arrows none\n" } else { "arrows {arrows.join("|")}\n" })
    if arrows.size > 1 { text.add("solid {rng.below(6 - arrows.size)}\n") }
  }

  if lanes == 1 { return text }
  for _ in 0..rng.below(4) {
    kinds = List.filled_by(lanes - 1, _ => ["solid", "broken"][rng.below(2)])
    text.add("lines {1 + rng.below(12)} to {1 + rng.below(12)} {kinds.join("|")}\n")
  }

  text
}
