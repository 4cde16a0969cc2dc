// Shows that `has_way` means what a driver would: some list of lawful moves leaves at the goal.
part of route

spec fn is_step(junction: Junction, from: Trip, to: Trip) -> Bool {
  step(junction, from, :ahead) == to
    or step(junction, from, :outward) == to
    or step(junction, from, :inward) == to
}

// Where these moves take the car, or none if one is impossible or breaks a marking. Any moves after
// it has left the ring are ignored.
pub spec fn follow(junction: Junction, trip: Trip, moves: [Move]) -> Trip? {
  if trip.has_left() or moves.is_empty() { return trip }
  follow(junction, try trip.after_lawful(junction, moves[0]), moves[1..])
}

// She's never told that there's no way when some lawful moves would have taken her there.
pub proof fn no_way_is_overlooked(junction: Junction, trip: Trip, moves: [Move]) {
  require not trip.has_left()

  claim if follow(junction, trip, moves) is some(end) and end.has_left() {
    end.along >= trip.along and has_way(junction, trip, end.along)
  }

  if not moves.is_empty()
      and trip.after_lawful(junction, moves[0]) is some(next)
      and not next.has_left() {
    no_way_is_overlooked(junction, next, moves[1..])
  }
}

pub spec fn moves_to(junction: Junction, trip: Trip, goal: Int) -> [Move] {
  decreases max(goal - trip.along, 0)

  if trip.has_left() or trip.along >= goal { return [:leave] }
  if step(junction, trip, :ahead) is some(next) and has_way(junction, next, goal) {
    return [:ahead] + moves_to(junction, next, goal)
  }

  if step(junction, trip, :outward) is some(next) and has_way(junction, next, goal) {
    return [:outward] + moves_to(junction, next, goal)
  }

  next = step(junction, trip, :inward) else return []
  [:inward] + moves_to(junction, next, goal)
}

// She's never left to hope for a way that isn't there.
pub proof fn no_way_is_imagined(junction: Junction, trip: Trip, goal: Int) {
  require has_way(junction, trip, goal)

  claim follow(junction, trip, moves_to(junction, trip, goal)) is some(end)
    and end.has_left()
    and end.along == goal
  decreases max(goal - trip.along, 0)

  if trip.along < goal {
    if step(junction, trip, :ahead) is some(next) and has_way(junction, next, goal) {
      no_way_is_imagined(junction, next, goal)
    } else if step(junction, trip, :outward) is some(next) and has_way(junction, next, goal) {
      no_way_is_imagined(junction, next, goal)
    } else if step(junction, trip, :inward) is some(next) {
      no_way_is_imagined(junction, next, goal)
    }
  }
}
