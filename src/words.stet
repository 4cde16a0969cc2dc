// The sentences that the screens show. Lanes and moves become left and right here.
import ./car { Signal }
import ./driver { Response }
import ./judge { Fault }
import ./junction { Hour, Junction, Lane }
import ./ring { middle_spot }
import ./route
import ./trip { Move, Trip }

// Names an exit as a driver from `entry` counts it, as in "exit 3, Weir Road".
pub fn exit_name(junction: Junction, entry: Hour, exit: Hour) -> Text {
  "{short_exit_name(junction, entry, exit)}, {junction.road(exit).name}"
}

pub fn short_exit_name(junction: Junction, entry: Hour, exit: Hour) -> Text {
  "exit {number_of(junction, entry, exit)}"
}

fn number_of(junction: Junction, entry: Hour, exit: Hour) -> Int {
  junction.exit_number(entry, exit) else panic("this road leads out")
}

pub fn capitalized(text: Str) -> Text { text[..1].upper_ascii() + text[1..] }

// Where the car is, as in "left lane of the ring".
pub fn position(junction: Junction, trip: Trip) -> Text {
  if trip.has_left() { return "on {junction.road(trip.hour()).name}" }
  lanes = if trip.along < 0 { junction.entry_lanes(trip.entry) } else { junction.lanes }
  if lanes == 1 {
    return if trip.along < 0 { "on the approach" } else { "on the ring" }
  }

  "{lane_name(junction, trip.lane, lanes)} of the {if trip.along < 0 { "approach" } else { "ring" }}"
}

pub fn lane_name(junction: Junction, lane: Lane, lanes: Int) -> Text {
  if lane == 0 { return "{junction.side} lane" }
  if lane == lanes - 1 { return "{junction.side.opposite()} lane" }
  if lanes == 3 { return "middle lane" }
  "middle {if lane == 1 { junction.side } else { junction.side.opposite() }} lane"
}

pub fn signal(junction: Junction, given: Signal) -> Text {
  match given {
    :off => "off"
    :outward => "{junction.side}"
    :inward => "{junction.side.opposite()}"
  }
}

// The markings and signs that apply where the car is, since a terminal draws them coarsely.
pub fn markings(junction: Junction, trip: Trip) -> List<Text> {
  var lines = List<Text>()
  if trip.has_left() { return lines }
  if trip.along < 0 {
    road = junction.road(trip.entry)
    for lane, numbers in road.arrows {
      name = if road.arrows.size == 1 {
        "your lane"
      } else {
        lane_name(junction, lane, road.arrows.size)
      }

      lines.push("{capitalized(name)}: {exit_numbers(numbers)}.")
    }

    if junction.side is :right { lines.reverse() }
    where_at = if trip.is_at_line() { "Here" } else { "Ahead" }
    lines.push(match road.priority {
      :ring => "{where_at}: give way to the ring."
      :stop => "{where_at}: stop, then give way."
      :entering => "{where_at}: the ring gives way to you."
    })
  } else if trip.is_at_exit(junction) {
    lines.push("Here: {exit_name(junction, trip.entry, trip.hour())}.")
    lines.push(leaving(junction, trip))
  } else if trip.spot() == middle_spot(trip.hour())
      and junction.gives_priority_to_entering(trip.hour()) {
    lines.push("Here: give way to cars coming in.")
  }

  sides = [(Move.outward, junction.side), (Move.inward, junction.side.opposite())]
  for (move, side) in sides {
    if trip.after(junction, move) is none { continue }
    kind = if trip.breach(junction, move) is none { "broken" } else { "solid" }
    lines.push("The line on your {side} is {kind}.")
  }

  lines
}

// It's only said on the ring, where that has more than one lane.
pub fn where_lane_leads(junction: Junction, trip: Trip) -> Text? {
  if not trip.is_on_ring() or junction.lanes < 2 { return none }
  numbers = route.lane_exits(junction, trip).map(exit => number_of(junction, trip.entry, exit))
  leads = "On this lap your lane leads to {exit_numbers(numbers)}."
  end = route.lane_end(junction, trip) else return leads
  "{leads} It has to leave at {short_exit_name(junction, trip.entry, end)}."
}

fn leaving(junction: Junction, trip: Trip) -> Str {
  if trip.must_leave(junction) { return "Your lane has to leave." }
  match trip.breach(junction, :leave) {
    none => "Your lane may leave."
    some(:entry_arrows) => "Your entry lane wasn't for it."
    some(_) => "Your lane may not leave."
  }
}

fn exit_numbers(numbers: [Int]) -> Text {
  names = numbers.map(number => "{number}")
  if names.is_empty() { return "no exit" }
  if names.size == 1 { return "exit {names[0]}" }
  "exits {names[..names.size - 1].join(", ")} and {names[names.size - 1]}"
}

pub fn faults(count: Int) -> Text {
  if count == 0 { "no faults" } else { count.with_noun("fault", "faults") }
}

pub table fault(made: Fault) -> Str {
  :marking(:solid_line)              => "You steered across a solid line."
  :marking(:ring_arrows)             => "You left from a lane that may not leave there."
  :marking(:entry_arrows)            => "You took an exit that your entry lane's arrows didn't show."
  :stop_line                         => "You didn't stop at the stop line."
  :gave_no_way(:ring_traffic)        => "You didn't give way to a car on the ring."
  :gave_no_way(:entering_traffic)    => "You didn't give way to a car coming in."
  :gave_no_way(:lane_traffic)        => "You didn't give way to a car in the next lane."
  :gave_no_way(:traffic_across_exit) => "You cut across a car to reach the exit."
  :gave_no_way(:leaving_traffic)     => "You steered across another car's way out."
}

pub table response(seen: Response) -> Str {
  :gave_way       => "A driver waits for you."
  :left_a_gap     => "A driver sees your signal, and leaves a gap."
  :trusted_signal => "A driver goes, since you signal that you're leaving."
}

// Why a move had no road to go to.
pub fn refusal(trip: Trip, move: Move) -> Str {
  if move is :leave { return "There's no exit here." }
  if trip.is_at_line() {
    "You can't change lanes at the line."
  } else {
    "There's no lane on that side."
  }
}
