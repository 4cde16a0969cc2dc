// Checks the give-way rules against what they're for, in terms of where two cars' paths lie.
// Nothing here repeats a rule, and it holds for any number of lanes.
part of priority

// A car's move, from one place to the next.
pub data Passage { car: Car, next: Trip }

spec fn Passage.is_lawful(self, junction: Junction) -> Bool {
  not @car.trip.has_left()
    and @next != @car.trip
    and any move: Move { @car.trip.after_lawful(junction, move) == @next }
}

// Whether the car goes ahead or leaves, and doesn't steer. On a spiral, that changes its lane's
// number.
spec fn Passage.keeps_lane(self, junction: Junction) -> Bool {
  @car.trip.after(junction, :ahead) == @next or @car.trip.after(junction, :leave) == @next
}

// Whether the car signals to leave at an exit that it may take, and then stays on the ring.
spec fn Passage.misleads(self, junction: Junction) -> Bool {
  trip = @car.trip
  trip.is_at_exit(junction)
    and trip.lane < junction.exit_lanes(trip.hour())
    and @car.signal is :outward
    and not @next.has_left()
}

spec fn Passage.gives_way_to(self, junction: Junction, other: Sighting) -> Bool {
  duty_to(junction, @car.trip.place(), @next.place(), other) is not none
}

// The car as it looks once it has made the move.
spec fn Passage.done(self) -> Sighting { Sighting { ..@car.seen(), place: @next.place() } }

// How far a place is toward the island. The roads' lanes all lie outside the ring's.
spec fn across(place: Place) -> Int {
  match place {
    :ring(_, lane) => lane
    :approach(_, lane, _) | :away(_, lane, _) => lane - max_lanes
  }
}

// Whether two places are side by side. A road's line is beside the middle of its mouth.
spec fn are_level(one: Place, other: Place) -> Bool {
  match (one, other) {
    (:ring(spot, _), :ring(other_spot, _)) => spot == other_spot
    (:approach(hour, _, lengths), :approach(other_hour, _, other_lengths)) => {
      hour == other_hour and lengths == other_lengths
    }
    (:approach(hour, _, lengths), :ring(spot, _)) => lengths == 1 and spot == 2 * hour
    else => false
  }
}

// Whether two cars start side by side, and then cross or end in the same place.
spec fn paths_meet(outer: Passage, inner: Passage) -> Bool {
  are_level(outer.car.trip.place(), inner.car.trip.place())
    and across(outer.car.trip.place()) < across(inner.car.trip.place())
    and across(outer.next.place()) >= across(inner.next.place())
}

// Two cars whose paths meet are never both told to go. If both make for a free place between them,
// it goes to whoever moves first, and the other then has to give way.
pub proof fn someone_gives_way(junction: Junction, outer: Passage, inner: Passage) {
  require outer.is_lawful(junction) and not outer.misleads(junction)
  require inner.is_lawful(junction) and not inner.misleads(junction)
  require paths_meet(outer, inner)

  claim outer.gives_way_to(junction, inner.car.seen())
    or inner.gives_way_to(junction, outer.car.seen())
    or (outer.next.place() == inner.next.place()
      and not inner.keeps_lane(junction)
      and outer.gives_way_to(junction, inner.done())
      and inner.gives_way_to(junction, outer.done()))
}

// Two cars that keep their lanes, as they join, go around or leave, never wait for each other.
pub proof fn someone_goes_first(junction: Junction, one: Passage, other: Passage) {
  require one.is_lawful(junction) and one.keeps_lane(junction)
  require other.is_lawful(junction) and other.keeps_lane(junction)

  claim not (one.gives_way_to(junction, other.car.seen())
    and other.gives_way_to(junction, one.car.seen()))
}

// Two cars that carry on around side by side never meet, however their lanes wind.
pub proof fn lanes_never_merge(junction: Junction, outer: Passage, inner: Passage) {
  require outer.keeps_lane(junction) and outer.car.trip.is_on_ring() and outer.next.is_on_ring()
  require inner.keeps_lane(junction) and inner.car.trip.is_on_ring() and inner.next.is_on_ring()

  claim not paths_meet(outer, inner) and not outer.gives_way_to(junction, inner.car.seen())
  claim not inner.gives_way_to(junction, outer.car.seen())
}
