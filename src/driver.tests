import ./scene { Scene }
import ./samples {
  crossroads, described, every_way_out, example, invented, invented_with, trip_after,
}

// From South, the student passes West's exit at spot 17, and its entry at 19.
const waiting_at_west = Driver {
  car: Car { trip: Trip { ..Trip.start(9, 0), along: -1 } },
  exit: 0,
}

fn student_at(spot: Int, lane: Int, signal: Signal) -> Sighting {
  Sighting { place: :ring(spot, lane), signal }
}

fn from_south(letters: Str, exit: Hour) -> Driver {
  Driver { car: Car { trip: trip_after(crossroads(), letters) }, exit }
}

// With no other car about, and no call to hold back.
fn decision(
  driver: Driver,
  student: Sighting,
  junction: Junction = crossroads(),
) -> (Move, Response?) {
  driver.decide(junction, [], student, is_time_to_hold_back: false)
}

test "a driver at the line waits for her, unless she signals to leave there" {
  expect decision(waiting_at_west, student_at(16, 0, :off)) == (:ahead, none)
  expect decision(waiting_at_west, student_at(17, 0, :off)) == (:wait, :gave_way)
  expect decision(waiting_at_west, student_at(17, 0, :inward)) == (:wait, :gave_way)
  expect decision(waiting_at_west, student_at(17, 0, :outward)) == (:ahead, :trusted_signal)
  expect decision(waiting_at_west, student_at(18, 0, :outward)) == (:wait, :gave_way)
}

test "a driver just behind her leaves a gap in the lane that she signals toward" {
  at_14 = from_south("aaaa a a", 0)
  expect decision(at_14, student_at(15, 1, :outward)) == (:wait, :left_a_gap)
  expect decision(at_14, student_at(15, 1, :off)) == (:ahead, none)
  expect decision(at_14, student_at(16, 1, :outward)) == (:ahead, none)

  behind = Sighting { place: :approach(6, 1, 3), signal: :outward }
  expect decision(from_south("a", 9), behind) == (:wait, :left_a_gap)
}

// Whether a driver who has come this far holds back, while she's stuck in South's right lane.
fn holds_back(entry: Hour, lane: Int, along: Int) -> Bool {
  driver = Driver { car: Car { trip: Trip { ..Trip.start(entry, lane), along } }, exit: entry }
  student = Sighting { place: :approach(6, 1, 2), is_moving: false }
  expect decision(driver, student).0 is not :wait
  driver.decide(crossroads(), [], student, is_time_to_hold_back: true) == (:wait, :gave_way)
}

test holds_back {
  // On the ring, South's exit is 10 lengths from North's entry.
  0, 0, 8  => false
  0, 0, 9  => true
  0, 0, 10 => false

  // At her own line, beside her queue and at the head of it.
  6, 0, -1 => true
  6, 1, -1 => false

  // Entering traffic goes first at North, and not at West.
  0, 0, -3 => true
  0, 0, -2 => false
  9, 0, -3 => false
}

test "a driver who can't change lanes in time goes around again" {
  last_chance = from_south("iaaa a aaaa aaaaaa aa", 3)
  expect decision(last_chance, student_at(10, 0, :off)) == (:outward, none)
  expect decision(last_chance, student_at(1, 0, :off)) == (:ahead, none)
}

// Where the driver leaves the ring, if nothing is in the way.
fn way_out_taken(junction: Junction, take driver: Driver) -> Int {
  far_off = Sighting { place: Trip.start(driver.car.trip.entry, 0).place() }
  while not driver.car.trip.has_left() {
    expect driver.car.trip.lap() < 8
    (move, _) = decision(driver, far_off, junction)
    driver.car.trip = driver.car.trip.after_lawful(junction, move) else panic("it isn't lawful")
  }

  driver.car.trip.along
}

test "a driver who has been around leaves by the first exit that the markings allow" (seed: u32) {
  junction = invented(seed)
  entry = junction.entries()[0]
  for lane in 0..junction.lanes {
    trip = Trip { ..Trip.start(entry, 0), lane, along: 24 + seed % 24 }
    first = every_way_out(junction, trip, 6).map(left => left.along).min() else continue
    for exit in junction.exits_from(entry) {
      expect way_out_taken(junction, Driver { car: Car { trip }, exit }) == first
    }
  }
}

test "a driver signals after the exit before theirs" {
  expect from_south("aaaa a aaaa", 0).signal(crossroads()) is :off
  expect from_south("aaaa a aaaa aaa", 0).signal(crossroads()) is :outward
  expect from_south("aaaa a aaaa aaaaaa", 0).signal(crossroads()) is :outward

  // This driver is about to change lanes, but a signal here would say that they're leaving.
  expect from_south("iaaa a aaaa aaaaaa", 3).signal(crossroads()) is :off
}

test "a driver in a spiral's inner lane stays in it, and signals only to leave" {
  corkscrew = example("Corkscrew")
  var driver = Driver { car: Car { trip: trip_after(corkscrew, "iiaa a") }, exit: 3 }
  while not driver.car.trip.has_left() {
    along = driver.car.trip.along
    expect driver.signal(corkscrew) == if along >= 13 { :outward } else { :off }
    (move, _) = decision(driver, Sighting { place: :approach(6, 0, 5) }, corkscrew)
    expect move == if along == 16 { :leave } else { :ahead }
    driver.car.trip = driver.car.trip.after(corkscrew, move) else panic("there's no road there")
  }
}

test "a driver on a spiral waits for a car that's coming in, and doesn't swerve around it" {
  junction = described("""
    name Swerve
    drive left
    lanes 2
    road 6 South
      arrows 1 | 2
    road 9 West
      priority entering
      exit must | no
      spiral
    road 12 North
    """)

  driver = Driver { car: Car { trip: trip_after(junction, "iaaa a aaaa a") }, exit: 0 }
  expect decision(driver, Sighting { place: :approach(9, 0, 1) }, junction) == (:wait, :gave_way)
}

test "a driver doesn't move out toward a spiral's exit on the way to a later one" {
  junction = described("""
    name Wrong way
    drive left
    lanes 3
    road 6 South
      arrows 1 | 2 | 2
    road 10 West
      exit must | must | no
      spiral
    road 12 North
    """)

  driver = Driver { car: Car { trip: trip_after(junction, "iaaa a aaaa") }, exit: 0 }
  expect decision(driver, Sighting { place: :approach(6, 0, 5) }, junction) == (:ahead, none)
}

// The lengths that a car has to go ahead before it can lawfully leave by the exit, on its first
// lap.
fn lengths_by_lane(junction: Junction, take trip: Trip, exit: Hour) -> Int? {
  start = trip.along
  while trip.lap() == 0 and not trip.has_left() {
    if trip.after_lawful(junction, :leave)?.hour() == exit { return trip.along - start }
    trip = trip.after(junction, :ahead) else panic("a car can always go ahead")
  }

  none
}

test "with a spiral, a driver whose lane leads to their exit keeps to it in any traffic" (
  seed: u32,
) {
  junction = invented_with(seed, has_spiral: true)
  var scene = Scene.new(junction, junction.entries()[0], :busy, seed)
  for _ in 0..40 {
    sightings = scene.sightings()
    for index, driver in scene.drivers {
      lengths = lengths_by_lane(junction, driver.car.trip, driver.exit) else continue
      others = sightings[..index] + sightings[index + 1..]
      (move, _) = driver.decide(junction, others, scene.student.seen(), is_time_to_hold_back: false)
      expect move is :wait | :ahead | :leave
      is_leaving = lengths <= 3 and driver.car.trip.is_on_ring()
      expect driver.car.signal == if is_leaving { :outward } else { :off }
    }

    scene = scene.after(junction, :wait) else panic("she can always wait")
  }
}
