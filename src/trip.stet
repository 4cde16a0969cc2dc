// One car's way through a junction: where each move takes it, and which marking a move would break.
// Other traffic plays no part here.
import ./junction { Hour, Junction, Lane, approach_lengths, hour_after, hours_between }
import ./ring { Spot, entry_spot, exit_hour_at, hour_at, hour_of_lines_at, lap_lengths, winding }

// Every move but `wait` goes forward by one length. `outward` and `inward` also change lanes,
// toward the kerb and away from it. `ahead` keeps to the lane, even where that spirals outward.
pub type Move = wait | ahead | outward | inward | leave

// Room for one car. On a road, the number is the lengths from the ring, which start at 1.
pub type Place = approach(Hour, Lane, Int) | ring(Spot, Lane) | away(Hour, Lane, Int)

pub type Breach = solid_line | ring_arrows | entry_arrows

pub data Trip {
  entry: Hour,
  // The approach lane, whose arrows apply for the first lap.
  entry_lane: Lane,
  lane: Lane,
  // Lengths since joining the ring. It's -1 at the line, and stops growing at the exit taken.
  along: Int,
  // Lengths since leaving the ring.
  gone: Size = 0,
} where along >= -approach_lengths and (gone == 0 or along >= 0)

pub fn Trip.start(entry: Hour, lane: Lane) -> Trip {
  Trip { entry, entry_lane: lane, lane, along: -approach_lengths }
}

pub fn Trip.is_on_ring(self) -> Bool { @along >= 0 and @gone == 0 }

pub fn Trip.is_at_line(self) -> Bool { @along == -1 }

pub fn Trip.has_just_joined(self) -> Bool { @along == 0 and @is_on_ring() }

pub fn Trip.has_left(self) -> Bool { @gone > 0 }

// Laps are counted from 0, and a new one begins where the car joined the ring.
pub fn Trip.lap(self) -> Int {
  if @along < 0 { 0 } else { @along / lap_lengths }
}

pub fn Trip.spot(self) -> Spot {
  (entry_spot(@entry) + @along.floor_mod(lap_lengths)) % lap_lengths
}

// The hour whose exit or middle the car is at.
pub fn Trip.hour(self) -> Hour { hour_at(@spot()) }

pub fn Trip.place(self) -> Place {
  if @along < 0 { return :approach(@entry, @lane, -@along) }
  if @has_left() { :away(@hour(), @lane, @gone) } else { :ring(@spot(), @lane) }
}

// The value of `along` at which a car from `entry` comes to an exit on the given lap.
pub fn along_at_exit(entry: Hour, exit: Hour, lap: Int) -> Int {
  claim result / lap_lengths == lap or lap < 0
  claim (2 * entry + 1 + result + 1).floor_mod(lap_lengths) == 2 * exit

  2 * (hours_between(entry, exit) - 1) + lap * lap_lengths
}

// How many exits the car has driven past on this lap.
pub fn Trip.exits_passed(self, junction: Junction) -> Size {
  // The first hour's exit is behind her after one length on the ring, and each other takes two
  // more.
  claim result
    == if @along < 0 {
      0
    } else {
      junction.exits_within(@entry, (@along % lap_lengths + 1) / 2)
    }

  junction.exits_from(@entry).count(exit => along_at_exit(@entry, exit, 0) < @along % lap_lengths)
}

// The exit that she's at is always the next one in her count.
pub proof fn the_next_exit_is_one_more(junction: Junction, trip: Trip) {
  require trip.is_at_exit(junction)

  claim junction.exit_number(trip.entry, trip.hour()) == trip.exits_passed(junction) + 1
}

// The count goes up by one when she drives past an exit, starts again with each lap, and otherwise
// stays as it is.
pub proof fn only_passing_an_exit_counts(junction: Junction, trip: Trip, move: Move, next: Trip) {
  require trip.after(junction, move) == next

  claim next.exits_passed(junction)
    == if next.along < 0 or next.along % lap_lengths == 0 {
      0
    } else if trip.is_at_exit(junction) and next.along > trip.along {
      trip.exits_passed(junction) + 1
    } else {
      trip.exits_passed(junction)
    }
}

pub fn Trip.is_at_exit(self, junction: Junction) -> Bool {
  // The ring meets each exit just where the count from her entry puts it, on every lap.
  claim if result {
    junction.has_exit(@hour()) and @along == along_at_exit(@entry, @hour(), @lap())
  }

  claim every exit: Hour {
    if @is_on_ring()
        and junction.has_exit(exit)
        and @along % lap_lengths == 2 * (hours_between(@entry, exit) - 1) {
      result and @hour() == exit
    }
  }

  @is_on_ring() and exit_hour_at(@spot()) is some(hour) and junction.has_exit(hour)
}

// Whether going on to `next` carries the car past an exit that its lane may or must take.
pub fn Trip.passes_up_exit(self, junction: Junction, next: Trip) -> Bool {
  @is_at_exit(junction) and @lane < junction.exit_lanes(@hour()) and next.along > @along
}

// Whether the car's lane leaves the ring here, with no way to carry on in it.
pub fn Trip.must_leave(self, junction: Junction) -> Bool { @lane_ends(junction, @lane) }

fn Trip.lane_ends(self, junction: Junction, lane: Lane) -> Bool {
  @is_at_exit(junction) and lane < junction.road(@hour()).exit_only_lanes
}

// Returns none if there's no road where the move would go.
pub fn Trip.after(self, junction: Junction, move: Move) -> Trip? {
  match move {
    :wait => self
    :ahead if @has_left() => Trip { ..self, gone: @gone + 1 }
    :ahead if @must_leave(junction) => @after_leaving(junction)
    :ahead if @along < 0 => Trip { ..self, along: @along + 1 }
    :ahead => @after_following(junction, @lane)
    :outward => @after_changing(junction, try Lane.of(@lane - 1))
    :inward => @after_changing(junction, try Lane.of(@lane + 1))
    :leave => @after_leaving(junction)
  }
}

// Going ahead from a spiral's exit arrives in the middle of the road's mouth, nearer the kerb by
// one for each lane that has to leave. Anywhere else, it's the same lane.
pub proof fn going_ahead_follows_the_lane(junction: Junction, trip: Trip, next: Trip) {
  require trip.after(junction, :ahead) == next and not next.has_left()

  claim if trip.is_at_exit(junction)
      and junction.roads[trip.hour()] is some(road)
      and road.is_spiral {
    next.place() == :ring(2 * trip.hour(), trip.lane - road.exit_only_lanes)
  } else {
    next.lane == trip.lane
  }

  claim next.along == trip.along + 1 and trip.breach(junction, :ahead) is none
}

// No move takes a car onto the island, or onto a place that the picture hatches.
pub proof fn moves_stay_on_the_road(junction: Junction, trip: Trip, move: Move, next: Trip) {
  require trip.after(junction, move) == next and move is not :wait
  require trip.lane < junction.lanes and next.is_on_ring()

  claim next.lane < junction.lanes
  claim if next.spot() % 2 == 0 { not junction.is_hatched(next.hour(), next.lane) }
}

fn Trip.after_leaving(self, junction: Junction) -> Trip? {
  if not @is_at_exit(junction) { return none }

  // A car that leaves from too far in has to use the exit's innermost lane.
  Trip { ..self, lane: min(@lane, junction.exit_lanes(@hour()) - 1), gone: 1 }
}

fn Trip.after_changing(self, junction: Junction, lane: Lane) -> Trip? {
  if @has_left() or @is_at_line() { return none }
  if @along < 0 {
    if lane >= junction.entry_lanes(@entry) { return none }
    return Trip { ..self, entry_lane: lane, lane, along: @along + 1 }
  }

  if lane >= junction.lanes or @lane_ends(junction, lane) { return none }
  @after_following(junction, lane)
}

// One length on around the ring, wherever that lane goes from here. It's `inline` because the
// proof of `route.lane_end` doesn't get through a call.
inline fn Trip.after_following(self, junction: Junction, lane: Lane) -> Trip {
  Trip { ..self, lane: lane - winding(junction, @spot()), along: @along + 1 }
}

// The marking that a move would break, if the move is possible at all.
pub fn Trip.breach(self, junction: Junction, move: Move) -> Breach? {
  match move {
    :wait | :ahead => none
    :outward => if @lane > 0 and @is_line_solid(junction, @lane - 1) { :solid_line } else { none }
    :inward => if @is_line_solid(junction, @lane) { :solid_line } else { none }
    :leave if not @is_at_exit(junction) or @must_leave(junction) => none
    :leave if @lane >= junction.exit_lanes(@hour()) => :ring_arrows
    :leave => if @lap() > 0 or @arrows_show(junction, @hour()) { none } else { :entry_arrows }
  }
}

// Whether the line on the island's side of `lane` is solid for the next length.
fn Trip.is_line_solid(self, junction: Junction, lane: Lane) -> Bool {
  if @along >= 0 { return junction.solid[hour_of_lines_at(@spot())][lane] }
  junction.roads[@entry] is some(road) and @along >= -1 - road.solid_lengths
}

// Whether the arrows of the car's approach lane show this exit.
pub fn Trip.arrows_show(self, junction: Junction, exit: Hour) -> Bool {
  junction.roads[@entry] is some(road)
    and road.arrows.get(@entry_lane) is some(numbers)
    and junction.exit_number(@entry, exit) is some(number)
    and numbers.has(number)
}

// Returns none if the move is impossible, or would break a marking.
pub fn Trip.after_lawful(self, junction: Junction, move: Move) -> Trip? {
  if @breach(junction, move) is none { @after(junction, move) } else { none }
}
