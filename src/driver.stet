// How the other drivers decide. All that they're given of the student is a Sighting.
import ./car { Car, Sighting, Signal }
import ./judge
import ./junction { Hour, Junction }
import ./ring { exit_spot, winding }
import ./route
import ./trip { Move, Place, Trip, along_at_exit }

// A driver starts to move out for an exit, and to signal for it, this many lengths before it. The
// exit before that one is always at least four lengths back.
const lengths_to_move_out = 6
const lengths_to_signal = 3

pub data Driver { car: Car, exit: Hour }

// What a driver did because of the student. Holding back is told as giving way.
pub type Response = gave_way | left_a_gap | trusted_signal

// Why a driver waits for her when the rules would let them go. They leave a gap for her signal, and
// hold back once she has been stuck on her approach for too long.
type Courtesy = leave_a_gap | hold_back

// The driver's move, and what the sidebar should say of it. `others` is every other car but the
// student's. A driver keeps all the rules that she's judged by, and never waits to change lanes, so
// two drivers can't end up waiting for each other.
pub fn Driver.decide(
  self,
  junction: Junction,
  others: [Sighting],
  student: Sighting,
  is_time_to_hold_back: Bool,
) -> (Move, Response?) {
  claim judge.faults(junction, @car, others + [student], result.0).is_empty()

  // In a junction with a spiral, a driver whose lane leads to their exit doesn't change lanes.
  claim if junction.has_spiral()
      and @aim(junction) is some((_, goal))
      and route.lane_leads_to(junction, @car.trip, goal) {
    result.0 is :wait | :ahead | :leave
  }

  options = @useful_moves(junction) + [Move.ahead]
  safe_move = @first_safe(junction, options, others + [student])
  match @courtesy(junction, safe_move, student, is_time_to_hold_back) {
    some(:leave_a_gap) => (:wait, :left_a_gap)
    some(:hold_back) => (:wait, :gave_way)
    none => (safe_move, @response(junction, options, others, student, safe_move))
  }
}

fn Driver.first_safe(self, junction: Junction, options: [Move], others: [Sighting]) -> Move {
  options.first_where(move => judge.faults(junction, @car, others, move).is_empty()) else :wait
}

// The driver's reason to wait for her in place of making this move, if they have one.
fn Driver.courtesy(
  self,
  junction: Junction,
  move: Move,
  student: Sighting,
  is_time_to_hold_back: Bool,
) -> Courtesy? {
  next = @car.trip.after(junction, move) else panic("a driver only considers possible moves")
  (from, to) = (@car.trip.place(), next.place())
  if is_place_to_leave_a_gap(from, to, student) {
    :leave_a_gap
  } else if is_time_to_hold_back and is_place_to_hold_back(junction, from, to, student) {
    :hold_back
  } else {
    none
  }
}

// What difference she made to the move that the driver chose. It's found by choosing again as if
// she weren't there, and as if she weren't signalling.
fn Driver.response(
  self,
  junction: Junction,
  options: [Move],
  others: [Sighting],
  student: Sighting,
  chosen: Move,
) -> Response? {
  unsignalled = Sighting { ..student, signal: :off }
  if chosen is :wait and @first_safe(junction, options, others) is not :wait {
    :gave_way
  } else if chosen != @first_safe(junction, options, others + [unsignalled]) {
    :trusted_signal
  } else {
    none
  }
}

// Whether the move would draw level with the student, on the side that she's signalling toward.
fn is_place_to_leave_a_gap(from: Place, to: Place, student: Sighting) -> Bool {
  offset = match student.signal {
    :off => return false
    :outward => -1
    :inward => 1
  }

  from != to and match (student.place, to) {
    (:ring(spot, lane), :ring(next, next_lane)) => next == spot and next_lane == lane + offset
    (:approach(hour, lane, lengths), :approach(next_hour, next_lane, next_lengths)) => {
      next_hour == hour and next_lengths == lengths and next_lane == lane + offset
    }
    else => false
  }
}

// Whether the move would keep the student, or the driver at the head of her queue, from joining.
// Cars that are already at her road carry on. They can't be stuck behind those that hold back,
// since a queue from there all the way around the ring would take 22 cars.
fn is_place_to_hold_back(junction: Junction, from: Place, to: Place, student: Sighting) -> Bool {
  :approach(her_road, her_lane, _) = student.place else return false
  from != to and match (from, to) {
    // It would come to her road's exit, where she has to start giving way.
    (:ring(_, _), :ring(spot, _)) => spot == exit_spot(her_road)

    // It would join beside her, in a lane that she has to cross.
    (:approach(road, lane, _), :ring(_, _)) => road == her_road and lane < her_lane

    // The ring would have to give way to it, and might back up across her road.
    (:approach(road, _, 3), _) => road != her_road and junction.gives_priority_to_entering(road)
    else => false
  }
}

// The lawful moves that keep the driver's exit in reach, with the best first.
fn Driver.useful_moves(self, junction: Junction) -> List<Move> {
  trip = @car.trip
  (exit, goal) = @aim(junction) else return []
  if trip.along == goal { return [:leave] }

  // A spiral is there to carry a car to its exit, so drivers keep to a lane that does. Elsewhere
  // they may leave it to get past a car that's coming in. They did that before there were spirals,
  // and stopping it would change the traffic that each seed gives.
  if junction.has_spiral() and route.lane_leads_to(junction, trip, goal) { return [:ahead] }

  is_too_far_in = goal - trip.along <= lengths_to_move_out
    and trip.lane - winding_before(junction, trip, goal) >= junction.exit_lanes(exit)
  moves: [Move; 3] = if is_too_far_in {
    [:outward, :ahead, :inward]
  } else {
    [:ahead, :outward, :inward]
  }

  moves.filter(move => {
    trip.after_lawful(junction, move) is some(next) and route.can_reach(junction, next, goal)
  })
}

// How many lanes nearer the kerb the spirals take a car, on its way to the goal.
fn winding_before(junction: Junction, trip: Trip, goal: Int) -> Int {
  var lanes = 0
  for along in max(trip.along, 0)..goal {
    lanes += winding(junction, Trip { ..trip, along }.spot())
  }

  lanes
}

// The exit that the driver is making for, and how far along it is. One who has had to go around
// again settles for the nearest, since a queue may be blocking the way to their own.
fn Driver.aim(self, junction: Junction) -> (Hour, Int)? {
  trip = @car.trip
  exit = if trip.lap() > 0 { try route.nearest_exit(junction, trip) } else { @exit }
  (exit, along_at_exit(trip.entry, exit, try route.earliest_lap(junction, trip, exit)))
}

// The signal for what the driver means to do next.
pub fn Driver.signal(self, junction: Junction) -> Signal {
  trip = @car.trip
  if not trip.is_on_ring() { return :off }
  match @useful_moves(junction).first() else :ahead {
    :leave => :outward
    :inward => :inward

    // At an exit that this lane could take, the signal would be read as leaving.
    :outward if trip.is_at_exit(junction) and trip.lane < junction.exit_lanes(trip.hour()) => :off
    :outward => :outward
    :ahead | :wait => {
      is_near = @aim(junction) is some((_, goal)) and goal - trip.along <= lengths_to_signal
      if is_near { :outward } else { :off }
    }
  }
}
