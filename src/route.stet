// Whether the markings still leave a way to an exit. Traffic plays no part, so a way may need a
// change of lane for which no gap comes for hundreds of turns. She can drive on instead.
//
// A *goal* is an exit on one particular lap, given as the value of `Trip.along` there.
part route_proofs

import ./junction { Hour, Junction, hours_between, max_lanes }
import ./trip { Move, Trip, along_at_exit }

// Whether lawful moves can take the car off the ring at the goal. route_proofs.stet shows that this
// covers every list of moves.
pub spec fn has_way(junction: Junction, trip: Trip, goal: Int) -> Bool {
  claim if result { goal >= 0 and goal >= trip.along and not trip.has_left() }
  decreases max(goal - trip.along, 0)

  if trip.has_left() or trip.along > goal { return false }
  if trip.along == goal { return trip.after_lawful(junction, :leave) is not none }
  (step(junction, trip, :ahead) is some(ahead) and has_way(junction, ahead, goal))
    or (step(junction, trip, :outward) is some(outward) and has_way(junction, outward, goal))
    or (step(junction, trip, :inward) is some(inward) and has_way(junction, inward, goal))
}

pub spec fn has_way_on_lap(junction: Junction, trip: Trip, exit: Hour, lap: Int) -> Bool {
  has_way(junction, trip, 2 * (hours_between(trip.entry, exit) - 1) + 24 * lap)
}

pub fn can_reach(junction: Junction, trip: Trip, goal: Int) -> Bool {
  claim result == has_way(junction, trip, goal)

  if trip.has_left() or trip.along > goal { return false }

  // Every way that the car could lawfully be, one length after another.
  var trips: List<Trip> = [trip]
  for along in trip.along..goal {
    invariant every here in trips { here.along == along and not here.has_left() }
    invariant (any here in trips { has_way(junction, here, goal) }) == has_way(junction, trip, goal)

    trips = one_length_on(junction, trips)
  }

  trips.any(arrived => arrived.after_lawful(junction, :leave) is not none)
}

fn one_length_on(junction: Junction, trips: [Trip]) -> List<Trip> {
  claim every next in result {
    any trip in trips { is_step(junction, trip, next) }
  }

  claim every trip in trips {
    every move: Move {
      if move is :ahead | :outward | :inward and step(junction, trip, move) is some(next) {
        result.has(next)
      }
    }
  }

  var onward = List<Trip>()
  for trip in trips {
    if step(junction, trip, :ahead) is some(next) { onward.push_unique(next) }
    if step(junction, trip, :outward) is some(next) { onward.push_unique(next) }
    if step(junction, trip, :inward) is some(next) { onward.push_unique(next) }
  }

  onward
}

// A lawful move that stays in the junction.
fn step(junction: Junction, trip: Trip, move: Move) -> Trip? {
  next = try trip.after_lawful(junction, move)
  if next.has_left() { none } else { next }
}

// Whether a move breaks no marking, and either leaves at the goal or goes on along a way to it.
pub spec fn keeps_way(junction: Junction, trip: Trip, move: Move, goal: Int) -> Bool {
  trip.after_lawful(junction, move) is some(next)
    and if trip.along == goal {
      next.has_left() and next.along == goal
    } else {
      next.along == trip.along + 1 and has_way(junction, next, goal)
    }
}

// Whether one lawful move after another takes the car through `trips`, and off the ring at the
// goal.
pub spec fn is_way(junction: Junction, start: Trip, trips: [Trip], goal: Int) -> Bool {
  trips.last() is some(end)
    and end.has_left()
    and end.along == goal
    and end.entry == start.entry
    and is_lawful_path(junction, start, trips)
}

spec fn is_lawful_path(junction: Junction, start: Trip, trips: [Trip]) -> Bool {
  every index, to in trips {
    from = if index == 0 { start } else { trips[index - 1] }
    not from.has_left() and any move: Move { from.after_lawful(junction, move) == to }
  }
}

// The next move on a way to the goal, which changes lanes no sooner than it has to.
pub fn next_move(junction: Junction, trip: Trip, goal: Int) -> Move? {
  claim (result is not none) == has_way(junction, trip, goal)
  claim if result is some(move) { keeps_way(junction, trip, move, goal) }

  // She's only told to change lanes when going ahead would lose the way.
  claim if result == :outward or result == :inward { not keeps_way(junction, trip, :ahead, goal) }

  if trip.along == goal {
    return if can_reach(junction, trip, goal) { :leave } else { none }
  }

  [Move.ahead, :outward, :inward].first_where(move => {
    step(junction, trip, move) is some(next) and can_reach(junction, next, goal)
  })
}

// Where the car would be after each move of a way to the goal. It's empty if there's no way.
pub fn way(junction: Junction, start: Trip, goal: Int) -> List<Trip> {
  claim terminates
  claim if has_way(junction, start, goal) {
    is_way(junction, start, result, goal)
  } else {
    result.is_empty()
  }

  var trips = List<Trip>(), trip = start
  while next_move(junction, trip, goal) is some(move) {
    invariant trip == (trips.last() else start) and trip.entry == start.entry
    invariant is_lawful_path(junction, start, trips)

    // With no way from the start, no move is ever made.
    invariant trips.is_empty() or has_way(junction, start, goal)
    invariant trips.is_empty()
      or has_way(junction, trip, goal)
      or (trip.has_left() and trip.along == goal)
    decreases if trip.has_left() { 0 } else { max(goal - trip.along, 0) + 1 }

    trip = trip.after(junction, move) else panic("the next move is possible")
    trips.push(trip)
  }

  trips
}

// Where keeping to its lane has the car when it has come as far as the goal. It's none if the car
// is already past the goal, or the lane takes it off at an exit first.
fn keeping_lane(junction: Junction, start: Trip, goal: Int) -> Trip? {
  claim result == if start.along > goal { none } else { ahead_until(junction, start, goal) }

  var trip = start
  while trip.along < goal {
    invariant ahead_until(junction, trip, goal) == ahead_until(junction, start, goal)

    trip = try step(junction, trip, :ahead)
  }

  if trip.along == goal { trip } else { none }
}

// Whether the car's own lane leads to the goal, with no change of lane.
pub fn lane_leads_to(junction: Junction, trip: Trip, goal: Int) -> Bool {
  keeping_lane(junction, trip, goal)?.after_lawful(junction, :leave) is not none
}

// Whether the car's own lane takes it as far as the goal, and not off at an exit first.
pub fn lane_lasts_until(junction: Junction, trip: Trip, goal: Int) -> Bool {
  keeping_lane(junction, trip, goal) is not none
}

// The exits that the car could take on this lap by only going ahead and then leaving, in order.
pub fn lane_exits(junction: Junction, trip: Trip) -> List<Hour> {
  // Keeping to her lane takes her to each of them.
  claim every exit in result {
    ahead_until(junction, trip, along_at_exit(trip.entry, exit, trip.lap())) is some(there)
      and there.after_lawful(junction, :leave) is some(left)
      and left.hour() == exit
      and left.lap() == trip.lap()
  }

  // It takes her to no other, however far she goes on this lap.
  claim every along: Int {
    if along >= trip.along
        and ahead_until(junction, trip, along) is some(there)
        and there.lap() == trip.lap()
        and there.after_lawful(junction, :leave) is some(left) {
      result.has(left.hour())
    }
  }

  junction.exits_from(trip.entry).filter(exit => {
    lane_leads_to(junction, trip, along_at_exit(trip.entry, exit, trip.lap()))
  })
}

// The exit at which the car's lane has to leave, if that's on this lap.
pub fn lane_end(junction: Junction, trip: Trip) -> Hour? {
  // Going ahead does take her off there.
  claim if result is some(exit) {
    ahead_until(junction, trip, along_at_exit(trip.entry, exit, trip.lap())) is some(there)
      and there.after(junction, :ahead) is some(left)
      and left.has_left()
      and left.hour() == exit
      and left.lap() == trip.lap()
  }

  // It never takes her off on this lap without that warning.
  claim every along: Int {
    if result is none
        and along >= trip.along
        and ahead_until(junction, trip, along) is some(there)
        and there.lap() == trip.lap() {
      not there.must_leave(junction)
    }
  }

  junction.exits_from(trip.entry).first_where(exit => {
    keeping_lane(junction, trip, along_at_exit(trip.entry, exit, trip.lap())) is some(there)
      and there.must_leave(junction)
  })
}

// The first lap on which the car can lawfully take an exit, or none if it never can.
pub fn earliest_lap(junction: Junction, trip: Trip, exit: Hour) -> Int? {
  claim if result is some(lap) {
    lap >= trip.lap() and has_way_on_lap(junction, trip, exit, lap)
  }

  claim (result == trip.lap()) == has_way_on_lap(junction, trip, exit, trip.lap())

  // No lap is overlooked, however far off it is.
  claim every lap: Int {
    if has_way_on_lap(junction, trip, exit, lap) { result is some(first) and first <= lap }
  } by {
    a_way_is_never_far_off(junction, trip, exit, lap)
  }

  // A later lap can only differ by the lane that it starts in, and a shortest way never starts two
  // laps in the same lane.
  for lap in trip.lap()..trip.lap() + max_lanes + 1 {
    if can_reach(junction, trip, along_at_exit(trip.entry, exit, lap)) { return lap }
  }

  none
}

// The first exit that the car can lawfully take, on this lap or a later one.
pub fn nearest_exit(junction: Junction, trip: Trip) -> Hour? {
  ways_out = junction.exits_from(trip.entry).filter_map(exit => {
    (along_at_exit(trip.entry, exit, try earliest_lap(junction, trip, exit)), exit)
  })

  (_, nearest) = try ways_out.min()
  nearest
}
