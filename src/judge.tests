// On the crossroads, South's exit is at spot 11 and its entry at 13. North, where entering traffic
// goes first, has its exit at 23, its middle at 0 and its entry at 1.
import ./samples { crossroads, described, double_spiral, lane_drop, trip_after }
import ./trip { Trip }

fn at(spot: Int, lane: Int) -> Sighting { Sighting { place: :ring(spot, lane) } }

fn signalling(spot: Int, lane: Int) -> Sighting { Sighting { ..at(spot, lane), signal: :outward } }

fn stopped(spot: Int, lane: Int) -> Sighting { Sighting { ..at(spot, lane), is_moving: false } }

fn nearing(hour: Int, lane: Int, lengths: Int) -> Sighting {
  Sighting { place: :approach(hour, lane, lengths) }
}

fn verdict(letters: Str, move: Move, other: Sighting) -> List<Fault> {
  faults(crossroads(), Car { trip: trip_after(crossroads(), letters) }, [other], move)
}

test "joining gives way to cars within two lengths, in the lanes that it joins or crosses" {
  for spot in 0..24 {
    expected: List<Fault> = if spot is 11..=13 { [:gave_no_way(:ring_traffic)] } else { [] }
    expect verdict("aaaa", :ahead, at(spot, 0)) == expected
    expect verdict("aaaa", :ahead, at(spot, 1)) == []
    for lane in 0..2 { expect verdict("iaaa", :ahead, at(spot, lane)) == expected }
    expect verdict("aaaa", :wait, at(spot, 0)) == []
  }
}

test "a car that signals at its exit leaves a gap, if its lane may leave" {
  expect verdict("aaaa", :ahead, signalling(11, 0)) == []
  expect verdict("aaaa", :ahead, signalling(12, 0)) == [:gave_no_way(:ring_traffic)]
  expect verdict("iaaa", :ahead, signalling(11, 1)) == [:gave_no_way(:ring_traffic)]
}

test "a car in a lane that has to leave needs no signal" {
  car = Car { trip: Trip { ..Trip.start(0, 0), along: -1 } }
  expect faults(lane_drop(), car, [at(23, 0)], :ahead) == []
}

test "where entering traffic goes first, it's the ring that gives way" {
  at_north = "aaaa a aaaa aaaaaa a"
  expect verdict(at_north, :ahead, nearing(0, 0, each(1, 2))) == [:gave_no_way(:entering_traffic)]
  expect verdict(at_north, :ahead, nearing(0, 0, 3)) == []
  expect verdict(at_north, :wait, nearing(0, 0, 1)) == []
  expect verdict("iaaa a aaaa aaaaaa a", :ahead, nearing(0, 0, 1)) == []
  expect verdict("aaaa a aaaaa", :ahead, nearing(9, 0, 1)) == []

  entering = Car { trip: Trip { ..Trip.start(0, 0), along: -1 } }
  expect faults(crossroads(), entering, [at(23, 0), at(0, 0)], :ahead) == []
}

test "changing lanes gives way to a car that's just ahead, beside, or moving up behind" {
  for spot in 0..24 {
    expected: List<Fault> = if spot is 14..=16 { [:gave_no_way(:lane_traffic)] } else { [] }
    expect verdict("aaaa a aa", :inward, at(spot, 1)) == expected
    for lane in 0..2 { expect verdict("aaaa a aa", :ahead, at(spot, lane)) == [] }
  }

  expect verdict("aaaa a aa", :inward, stopped(14, 1)) == []
  expect verdict("iaaa a aaaa", :outward, signalling(17, 0)) == []
  expect verdict("a", :inward, nearing(6, 1, each(3, 4, 5))) == [:gave_no_way(:lane_traffic)]
  expect verdict("a", :inward, nearing(6, 1, 2)) == []
  expect verdict("a", :inward, nearing(9, 1, 4)) == []
}

test "steering out of a lane that has to leave gives way to a car that's turning off across her" {
  junction = described("name Fork\ndrive left\nlanes 2\nroad 6 South\nroad 9 West\nexit must | may")
  car = Car { trip: trip_after(junction, "aaaa a aaaa") }
  expect faults(junction, car, [signalling(17, 1)], :inward) == [:gave_no_way(:lane_traffic)]

  // One length on, she's past the exit, and a car that's leaving there won't reach her.
  past = Car { trip: trip_after(junction, "aaaa a aaaa i") }
  expect faults(junction, past, [at(17, 0)], :outward) == []
}

test "it also gives way to a car that's level with her, in any lane that may leave there" {
  junction = described(
    "name Fork\ndrive left\nlanes 4\nroad 6 South\nroad 9 West\nexit must | may | may | no"
  )

  car = Car { trip: trip_after(junction, "aaaa a aaaa") }
  expect faults(junction, car, [at(17, 2)], :inward) == [:gave_no_way(:leaving_traffic)]
  expect faults(junction, car, [at(16, 2), at(18, 2), at(17, 3)], :inward) == []
  expect faults(junction, car, [at(17, 2)], :ahead) == []
}

test "leaving from an inner lane gives way to a car that carries on outside it" {
  at_north = "iaaa a aaaa aaaaaa"
  junction = crossroads()
  car = Car { trip: Trip { ..trip_after(junction, at_north), entry_lane: 0 } }
  expect faults(junction, car, [at(each(22, 23), 0)], :leave)
    == [:gave_no_way(:traffic_across_exit)]
  expect faults(junction, car, [signalling(23, 0), stopped(22, 0), at(0, 0)], :leave) == []
}

test "a stop line needs a turn of waiting, even with nothing coming" {
  at_line = Trip { ..Trip.start(3, 0), along: -1 }
  expect faults(crossroads(), Car { trip: at_line }, [], :ahead) == [:stop_line]
  expect faults(crossroads(), Car { trip: at_line, is_moving: false }, [], :ahead) == []
}

test "one move can break a marking and a priority" {
  expect verdict("aa", :inward, nearing(6, 1, 3))
    == [:marking(:solid_line), :gave_no_way(:lane_traffic)]
}

// On the double spiral, West's exit is at spot 17, its middle at 18 and its entry at 19.
fn cars_given_way_to(trip: Trip, move: Move) -> List<(Int, Int)> {
  var places = List<(Int, Int)>()
  for spot in 0..24 {
    // Two places in the middle of West's mouth are hatched.
    for lane in 0..if spot == 18 { 2 } else { 4 } {
      found = faults(double_spiral(), Car { trip }, [at(spot, lane)], move)
      if not found.is_empty() { places.push((spot, lane)) }
    }
  }

  places
}

test "following a spiral gives way to nobody, even a car that does so beside her" {
  at_exit = trip_after(double_spiral(), each("iiaa a aaaa", "iiia a aaaa"))
  expect cars_given_way_to(at_exit, :ahead) == []
}

test "joining gives way to the cars that a spiral is about to bring into her path" {
  at_line = Trip { ..Trip.start(9, 0), along: -1 }
  expect cars_given_way_to(at_line, :ahead) == [(17, 2), (18, 0), (19, 0)]
  expect cars_given_way_to(Trip { ..at_line, lane: 1 }, :ahead)
    == [(17, 2), (17, 3), (18, 0), (18, 1), (19, 0), (19, 1)]
}

test "changing lanes gives way along the lane that she moves into, through the spiral" {
  at_exit = trip_after(double_spiral(), "iiaa a aaaa")
  expect cars_given_way_to(at_exit, :inward) == [(16, 3), (17, 3), (18, 1)]

  at_middle = trip_after(double_spiral(), "iiaa a aaaa a")
  expect cars_given_way_to(at_middle, :inward) == [(17, 3), (18, 1), (19, 1)]

  // Nothing leads into a new lane.
  beside_hatching = trip_after(double_spiral(), "iiia a aaaa a")
  expect cars_given_way_to(beside_hatching, :inward) == [(19, 2)]
}
