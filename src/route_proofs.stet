// Shows that `has_way` means what a driver would: some list of lawful moves leaves at the goal. It
// also shows that a search of a few laps covers them all.
part of route

spec fn is_step(junction: Junction, from: Trip, to: Trip) -> Bool {
  step(junction, from, :ahead) == to
    or step(junction, from, :outward) == to
    or step(junction, from, :inward) == to
}

// Where these moves take the car, or none if one is impossible or breaks a marking. Any moves after
// it has left the ring are ignored.
pub spec fn follow(junction: Junction, trip: Trip, moves: [Move]) -> Trip? {
  if trip.has_left() or moves.is_empty() { return trip }
  follow(junction, try trip.after_lawful(junction, moves[0]), moves[1..])
}

// Where going ahead, and nothing else, has the car when it has come as far as `along`. It's none if
// that takes it off the ring first.
pub spec fn ahead_until(junction: Junction, trip: Trip, along: Int) -> Trip? {
  claim if result is some(there) {
    there.entry == trip.entry and there.along == max(trip.along, along)
  }

  decreases max(along - trip.along, 0)

  if trip.along >= along { return trip }
  ahead_until(junction, try step(junction, trip, :ahead), along)
}

// She's never told that there's no way when some lawful moves would have taken her there.
pub proof fn no_way_is_overlooked(junction: Junction, trip: Trip, moves: [Move]) {
  require not trip.has_left()

  claim if follow(junction, trip, moves) is some(end) and end.has_left() {
    end.along >= trip.along and has_way(junction, trip, end.along)
  }

  claim if follow(junction, trip, moves) is some(end) and end.has_left() {
    end.entry == trip.entry and has_way_on_lap(junction, trip, end.hour(), end.lap())
  }

  if not moves.is_empty()
      and trip.after_lawful(junction, moves[0]) is some(next)
      and not next.has_left() {
    no_way_is_overlooked(junction, next, moves[1..])
  }
}

pub spec fn moves_to(junction: Junction, trip: Trip, goal: Int) -> [Move] {
  decreases max(goal - trip.along, 0)

  if trip.has_left() or trip.along >= goal { return [:leave] }
  if step(junction, trip, :ahead) is some(next) and has_way(junction, next, goal) {
    return [:ahead] + moves_to(junction, next, goal)
  }

  if step(junction, trip, :outward) is some(next) and has_way(junction, next, goal) {
    return [:outward] + moves_to(junction, next, goal)
  }

  next = step(junction, trip, :inward) else return []
  [:inward] + moves_to(junction, next, goal)
}

// She's never left to hope for a way that isn't there.
pub proof fn no_way_is_imagined(junction: Junction, trip: Trip, goal: Int) {
  require has_way(junction, trip, goal)

  claim follow(junction, trip, moves_to(junction, trip, goal)) is some(end)
    and end.has_left()
    and end.along == goal
    and end.entry == trip.entry
  decreases max(goal - trip.along, 0)

  if trip.along < goal {
    if step(junction, trip, :ahead) is some(next) and has_way(junction, next, goal) {
      no_way_is_imagined(junction, next, goal)
    } else if step(junction, trip, :outward) is some(next) and has_way(junction, next, goal) {
      no_way_is_imagined(junction, next, goal)
    } else if step(junction, trip, :inward) is some(next) {
      no_way_is_imagined(junction, next, goal)
    }
  }
}

// A way on a lap leaves by the exit in question, and on that lap.
pub proof fn a_way_leaves_by_her_exit(junction: Junction, trip: Trip, exit: Hour, lap: Int) {
  require has_way_on_lap(junction, trip, exit, lap)

  spec goal = 2 * (hours_between(trip.entry, exit) - 1) + 24 * lap
  claim follow(junction, trip, moves_to(junction, trip, goal)) is some(end)
    and end.has_left()
    and end.hour() == exit
    and end.lap() == lap

  no_way_is_imagined(junction, trip, goal)
}

// Where a way to the goal has the car when it has come as far as `along`.
spec fn passing(junction: Junction, trip: Trip, goal: Int, along: Int) -> Trip {
  decreases max(along - trip.along, 0)

  if trip.along >= along or not has_way(junction, trip, goal) or trip.along >= goal { return trip }
  passing(junction, onward(junction, trip, goal), goal, along)
}

spec fn onward(junction: Junction, trip: Trip, goal: Int) -> Trip {
  claim if has_way(junction, trip, goal) and trip.along < goal {
    is_step(junction, trip, result)
      and has_way(junction, result, goal)
      and result.along == trip.along + 1
      and result.entry == trip.entry
  }

  if step(junction, trip, :ahead) is some(next) and has_way(junction, next, goal) { return next }
  if step(junction, trip, :outward) is some(next) and has_way(junction, next, goal) { return next }
  step(junction, trip, :inward) else trip
}

// The car can get to any point on a way, and so to any other goal that's in reach from there.
proof fn a_way_can_branch(junction: Junction, trip: Trip, goal: Int, along: Int, other_goal: Int) {
  require has_way(junction, trip, goal) and trip.along <= along <= goal

  spec there = passing(junction, trip, goal, along)
  claim there.along == along and there.entry == trip.entry and has_way(junction, there, goal)
  claim if has_way(junction, there, other_goal) { has_way(junction, trip, other_goal) }

  decreases along - trip.along

  if trip.along < along {
    a_way_can_branch(junction, onward(junction, trip, goal), goal, along, other_goal)
  }
}

// Whether two cars are in the same place, that many laps apart, and both past their first lap.
spec fn is_laps_before(early: Trip, late: Trip, laps: Int) -> Bool {
  early.entry == late.entry
    and early.lane == late.lane
    and early.gone == late.gone
    and 24 <= early.along <= late.along
    and late.along == early.along + 24 * laps
}

proof fn later_laps_are_alike(junction: Junction, early: Trip, late: Trip, laps: Int, goal: Int) {
  require is_laps_before(early, late, laps) and has_way(junction, late, goal)

  claim has_way(junction, early, goal - 24 * laps)
  decreases goal - late.along

  prove early.spot() == late.spot()

  if late.along < goal {
    next = onward(junction, late, goal)
    early_next = Trip { ..early, lane: next.lane, along: early.along + 1 }
    prove is_step(junction, early, early_next)
    later_laps_are_alike(junction, early_next, next, laps, goal)
  }
}

// The lane in which a way to the exit on `lap` starts an earlier lap.
spec fn starting_lane(junction: Junction, trip: Trip, exit: Hour, lap: Int, earlier: Int) -> Int {
  passing(junction, trip, 2 * (hours_between(trip.entry, exit) - 1) + 24 * lap, 24 * earlier).lane
}

// If a way starts two laps in the same lane, the laps between them can be left out.
proof fn a_loop_can_be_cut(
  junction: Junction,
  trip: Trip,
  exit: Hour,
  lap: Int,
  first: Int,
  second: Int,
) {
  require has_way_on_lap(junction, trip, exit, lap) and trip.lap() < first < second <= lap
  require starting_lane(junction, trip, exit, lap, first)
    == starting_lane(junction, trip, exit, lap, second)

  claim has_way_on_lap(junction, trip, exit, lap - (second - first))

  goal = 2 * (hours_between(trip.entry, exit) - 1) + 24 * lap
  nearer_goal = goal - 24 * (second - first)
  a_way_can_branch(junction, trip, goal, 24 * first, nearer_goal)
  a_way_can_branch(junction, trip, goal, 24 * second, nearer_goal)
  early = passing(junction, trip, goal, 24 * first)
  late = passing(junction, trip, goal, 24 * second)
  later_laps_are_alike(junction, early, late, second - first, goal)
}

// A way that starts more laps than there are lanes has to start two in the same one.
proof fn a_way_is_never_far_off(junction: Junction, trip: Trip, exit: Hour, lap: Int) {
  require has_way_on_lap(junction, trip, exit, lap)

  claim any soon in trip.lap()..trip.lap() + max_lanes + 1 {
    soon <= lap and has_way_on_lap(junction, trip, exit, soon)
  }

  decreases max(lap, 0)

  if lap > trip.lap() + max_lanes {
    laps = range_list(trip.lap() + 1, trip.lap() + max_lanes + 2)
    prove every first in laps {
      every second in laps {
        if first < second
            and starting_lane(junction, trip, exit, lap, first)
              == starting_lane(junction, trip, exit, lap, second) {
          any soon in trip.lap()..trip.lap() + max_lanes + 1 {
            soon <= lap and has_way_on_lap(junction, trip, exit, soon)
          }
        }
      }
    } by {
      a_loop_can_be_cut(junction, trip, exit, lap, first, second)
      a_way_is_never_far_off(junction, trip, exit, lap - (second - first))
    }
  }
}
