// Whether the markings still leave a way to an exit. Traffic never takes one away, since a driver
// can always wait for a gap.
//
// A *goal* is an exit on one particular lap, given as the value of `Trip.along` there.
import ./junction { Hour, Junction, max_lanes }
import ./trip { Move, Trip, along_at_exit }

pub fn can_reach(junction: Junction, trip: Trip, goal: Int) -> Bool {
  if trip.has_left() or trip.along > goal { return false }

  // Every way that the car could lawfully be, one length after another.
  var trips: List<Trip> = [trip]
  for _ in trip.along..goal { trips = one_length_on(junction, trips) }

  trips.any(arrived => arrived.after_lawful(junction, :leave) is not none)
}

fn one_length_on(junction: Junction, trips: [Trip]) -> List<Trip> {
  var onward = List<Trip>()
  for trip in trips {
    if step(junction, trip, :ahead) is some(next) { onward.push_unique(next) }
    if step(junction, trip, :outward) is some(next) { onward.push_unique(next) }
    if step(junction, trip, :inward) is some(next) { onward.push_unique(next) }
  }

  onward
}

// A lawful move that stays in the junction.
fn step(junction: Junction, trip: Trip, move: Move) -> Trip? {
  next = try trip.after_lawful(junction, move)
  if next.has_left() { none } else { next }
}

// The next move on a way to the goal, which changes lanes no sooner than it has to.
pub fn next_move(junction: Junction, trip: Trip, goal: Int) -> Move? {
  if trip.along == goal {
    return if can_reach(junction, trip, goal) { :leave } else { none }
  }

  [Move.ahead, :outward, :inward].first_where(move => {
    step(junction, trip, move) is some(next) and can_reach(junction, next, goal)
  })
}

// Where the car would be after each move of a way to the goal. It's empty if there's no way.
pub fn way(junction: Junction, start: Trip, goal: Int) -> List<Trip> {
  var trips = List<Trip>(), trip = start
  while next_move(junction, trip, goal) is some(move) {
    trip = trip.after(junction, move) else panic("the next move is possible")
    trips.push(trip)
  }

  trips
}

// Whether the car's own lane leads to the goal, with no change of lane.
pub fn lane_leads_to(junction: Junction, trip: Trip, goal: Int) -> Bool {
  trips = way(junction, trip, goal)
  not trips.is_empty() and trips.all(onward => onward.lane == trip.lane)
}

// Whether the car's own lane takes it into the next lap, and not off at an exit first.
pub fn lane_goes_around(junction: Junction, start: Trip) -> Bool {
  var trip = start
  while trip.lap() == start.lap() { trip = step(junction, trip, :ahead) else return false }
  true
}

// The first lap on which the car can lawfully take an exit, or none if it never can.
pub fn earliest_lap(junction: Junction, trip: Trip, exit: Hour) -> Int? {
  // A later lap can only differ by the lane that it starts in, and a shortest way never starts two
  // laps in the same lane.
  for lap in trip.lap()..trip.lap() + max_lanes + 1 {
    if can_reach(junction, trip, along_at_exit(trip.entry, exit, lap)) { return lap }
  }

  none
}
