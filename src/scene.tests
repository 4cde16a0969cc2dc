import ./junction { Priority }
import ./samples {
  any_example, crossroads, entering_first, example, gyratory, invented, invented_funnel, trip_after,
}

fn are_apart(student: Str, drivers: [Str]) -> Bool {
  places = drivers.map(letters => trip_after(crossroads(), letters).place())
  Set.of(places).size == places.size and not places.has(trip_after(crossroads(), student).place())
}

fn scene_with(student: Str, drivers: [Str]) -> Scene {
  require are_apart(student, drivers)

  Scene {
    student: Car { trip: trip_after(crossroads(), student) },
    drivers: drivers.map(letters => Driver {
      car: Car { trip: trip_after(crossroads(), letters) },
      exit: 0,
    }),
    traffic: :empty,
    rng: random.new(0),
  }
}

// Adds a driver who's making for the road that they came in by.
pub fn add_car(edit scene: Scene, car: Car) {
  scene.drivers.push(Driver { car, exit: car.trip.entry })
}

fn Scene.then(self, junction: Junction, move: Move) -> Scene {
  @after(junction, move) else panic("there's no road there")
}

fn Scene.places(self) -> List<Place> { @sightings().map(seen => seen.place) }

test "a queue waits behind her, and moves off together when she does" {
  queue = scene_with("aaa", ["a", "aa"])
  waited = queue.then(crossroads(), :wait)
  expect waited.places() == queue.places() and not waited.student.is_moving
  expect waited.sightings().all(seen => not seen.is_moving)
  expect waited.then(crossroads(), :ahead).places() == [:approach(6, 0, 3), :approach(6, 0, 2)]
}

test "she stays where she is if a car is in the way, and the turn passes" {
  scene = scene_with("a", ["aa"]).then(crossroads(), :ahead)
  expect scene.student.trip.place() == :approach(6, 0, 4) and not scene.student.is_moving
  expect scene.places() == [:approach(6, 0, 2)]
}

test "signalling moves nobody, and a move with no road isn't made" {
  scene = Scene.new(crossroads(), 6, :busy, 1)
  var signalling = copy scene
  signalling.set_signal(:inward)
  expect not scene.drivers.is_empty() and signalling.drivers == scene.drivers
  expect scene.after(crossroads(), :outward) is none
  expect Scene.new(crossroads(), 6, :empty, 1).drivers.is_empty()
}

test "a move that a car blocks leaves her signal on at an exit" {
  var at_exit = scene_with("aaaa a aaaa", ["aaaa a aaaa a"])
  at_exit.set_signal(:outward)
  blocked = at_exit.then(crossroads(), :ahead)
  expect blocked.student.signal is :outward and not blocked.has_signal_switched_off

  past = blocked.then(crossroads(), :ahead)
  expect past.student.signal is :off and past.has_signal_switched_off
}

test "her signal is already off when the other drivers take their turn" {
  // She passes North in the inner lane. The driver would leave her a gap for a signal.
  var scene = scene_with("iaaa a aaaa aaaaaa", ["aaaa a aaaa aaaaaa"])
  scene.drivers[0].exit = 3
  scene.set_signal(:outward)
  next = scene.then(crossroads(), :ahead)
  expect next.responses == [] and next.places() == [:ring(0, 0)]
}

// Runs busy traffic while the student stays at the end of her road.
fn check_traffic(junction: Junction, seed: Int) {
  var scene = Scene.new(junction, junction.entries()[0], :busy, seed)
  for _ in 0..40 {
    places = scene.places() + [scene.student.trip.place()]
    expect Set.of(places).size == places.size

    sightings = scene.sightings() + [scene.student.seen()]
    var planning = copy scene
    for index, plan in planning.plans(junction) {
      car = scene.drivers[index].car
      others = sightings[..index] + sightings[index + 1..]
      expect Move.all.any(move => {
        car.trip.after(junction, move) == plan
          and judge.faults(junction, car, others, move).is_empty()
      })
    }

    scene = scene.then(junction, :wait)
  }

  // With no more arriving, nobody is stuck or goes around for ever.
  scene.traffic = :empty
  for _ in 0..150 { scene = scene.then(junction, :wait) }
  expect scene.drivers.is_empty()
}

test "in the examples, drivers keep the rules, never collide and all get through" (seed: u16) {
  check_traffic(any_example(seed), seed)
}

test "in any junction, drivers keep the rules, never collide and all get through" (seed: u32) {
  check_traffic(invented(seed), seed)
}

// Where each car is before and after a turn, hers included.
fn journeys(before: Scene, after: Scene) -> List<(Place, Place)> {
  var found: List<(Place, Place)> = [(before.student.trip.place(), after.student.trip.place())]
  staying = before.drivers.filter(driver => driver.car.trip.gone < approach_lengths)
  for index, driver in staying {
    found.push((driver.car.trip.place(), after.drivers[index].car.trip.place()))
  }

  found
}

// She drives and stops at random from each road, and takes no notice of the traffic.
fn check_joining(junction: Junction, seed: u32) {
  var rng = random.new(seed)
  for entry in junction.entries() {
    var scene = Scene.new(junction, entry, :busy, seed)
    while scene.student.trip.along < 2 {
      move = if rng.chance(0.8) { Move.wait } else if rng.chance(0.2) { :inward } else { :ahead }
      next = scene.after(junction, move) else continue
      moved = journeys(scene, next)
      for journey in moved {
        (:approach(_, _, _), :ring(spot, lane)) = journey else continue
        for crossed in 0..lane {
          expect not moved.has((:ring(spot, crossed), :ring(spot, crossed)))
        }
      }

      scene = next
    }
  }
}

test "in any junction, nobody joins the ring through a car that stays where it is" (seed: u32) {
  check_joining(invented(seed), seed)
  check_joining(entering_first(invented(seed)), seed)
  check_joining(entering_first(example("Corkscrew")), seed)
}

// Whether going ahead would move her on with no fault, found by trying it.
fn Scene.has_chance(self, junction: Junction) -> Bool {
  judge.faults(junction, @student, @sightings(), :ahead).is_empty()
    and @then(junction, :ahead).student.trip != @student.trip
}

fn wait_for_chance(edit scene: Scene, junction: Junction, most_turns: Int = 50) {
  var turns = 0
  while not scene.has_chance(junction) {
    expect turns < most_turns
    scene = scene.then(junction, :wait)
    turns += 1
  }
}

// She comes up to South's line in busy traffic.
fn at_line(junction: Junction, seed: Int) -> Scene {
  var scene = Scene.new(junction, 6, :busy, seed)
  while not scene.student.trip.is_at_line() { scene = scene.then(junction, :ahead) }
  scene
}

test "at Gyratory, she gets a gap within 50 turns, with or without a signal" {
  set_time_limit(120s)
  junction = gyratory(lanes: each(4, 3))
  signal = each(Signal.off, :outward)
  for seed in 0..200 {
    var scene = at_line(junction, seed)
    scene.set_signal(signal)
    wait_for_chance(edit scene, junction)
  }
}

test "at Gyratory, another gap comes within 50 turns of each that she lets go" {
  junction = gyratory(lanes: each(4, 3))
  var scene = at_line(junction, 1), turns_without = 0
  scene.set_signal(each(Signal.all))
  for _ in 0..500 {
    turns_without = if scene.has_chance(junction) { 0 } else { turns_without + 1 }
    expect turns_without <= 50
    scene = scene.then(junction, :wait)
  }
}

test "the stream only stops for her after 20 turns with no gap, and moves on if she lets it go" {
  var scene = at_line(gyratory(), 1)
  for turn in 1..=25 {
    scene = scene.then(gyratory(), :wait)
    has_stopped = scene.sightings().any(seen => seen.place is :ring(_, _) and not seen.is_moving)
    expect has_stopped == (turn is 22 | 23) and scene.responses.has(:gave_way) == has_stopped
    expect scene.has_chance(gyratory()) == (turn == 23)
  }
}

test "a driver who's waiting at the line in front of her has gone within 50 turns" {
  junction = gyratory(south_arrows: "any | any")
  var seeds_with_queue = List<Int>()
  for seed in 0..40 {
    var scene = Scene.new(junction, 6, :busy, seed)
    for _ in 0..3 { scene = scene.then(junction, :ahead) }
    is_waiting = scene.sightings().has(Sighting { place: :approach(6, 0, 1), is_moving: false })
    if not is_waiting or scene.student.trip.place() != :approach(6, 0, 2) { continue }

    seeds_with_queue.push(seed)
    wait_for_chance(edit scene, junction)
    expect not scene.places().has(:approach(6, 0, 1))
  }

  expect seeds_with_queue.has(1)
}

// Puts her anywhere on this approach, among as many cars as there can be. Most are in a jam that
// begins at her entry, which is worse than arrivals alone would often make it.
fn crowded(junction: Junction, entry: Hour, edit rng: random.Rng) -> Scene {
  start = Trip.start(entry, rng.below(junction.entry_lanes(entry)))
  trip = Trip { ..start, along: -1 - rng.below(1 + rng.below(approach_lengths)) }
  var scene = Scene { student: Car { trip }, traffic: :busy, rng: random.new(rng.below(1 << 32)) }
  jam_lengths = 4 + rng.below(20)
  for _ in 0..200 {
    driver = any_driver(junction, edit rng)
    past_her = (driver.car.trip.spot() - 2 * entry + 1).floor_mod(24)
    is_wanted = if driver.car.trip.is_on_ring() { past_her < jam_lengths } else { rng.chance(0.3) }
    if is_wanted and scene.drivers.size < max_drivers and scene.is_free(driver.car.trip.place()) {
      scene.drivers.push(driver)
    }
  }

  scene
}

// A driver who has kept to their lane for a while.
fn any_driver(junction: Junction, edit rng: random.Rng) -> Driver {
  entries = junction.entries()
  entry = entries[rng.below(entries.size)]
  arrows = junction.road(entry).arrows
  var trip = Trip.start(entry, rng.below(arrows.size))
  number = rng.choice(arrows[trip.lane]) else panic("each lane has an arrow")
  for _ in 0..rng.below(24) {
    if trip.must_leave(junction) { break }
    trip = trip.after(junction, :ahead) else panic("a car can always go ahead")
  }

  Driver { car: Car { trip }, exit: junction.exits_from(entry)[number - 1] }
}

// She lets every chance go, and now and then changes her signal.
fn check_chances(junction: Junction, seed: u32) {
  var rng = random.new(seed)
  for entry in junction.entries() {
    var scene = crowded(junction, entry, edit rng), turns_without = 0
    for _ in 0..110 {
      if rng.chance(0.05) { scene.set_signal(Signal.all[rng.below(3)]) }
      turns_without = if scene.has_chance(junction) { 0 } else { turns_without + 1 }
      expect turns_without <= 50
      scene = scene.then(junction, :wait)
    }
  }
}

test "wherever she stands on any approach, she never goes over 50 turns without a chance" (
  seed: u32,
) {
  set_time_limit(120s)
  junction = if seed % 3 == 2 { invented(seed) } else { invented_funnel(seed) }
  check_chances(if seed % 4 == 3 { entering_first(junction) } else { junction }, seed)
}

test "even from the worst of a jam, holding back makes her a gap in the 30 turns that are left" (
  seed: u32,
) {
  junction = entering_first(if seed % 2 == 0 { invented(seed) } else { invented_funnel(seed) })
  var rng = random.new(seed)
  for entry in junction.entries() {
    var hers = copy junction
    if edit hers.roads[entry] is some(road) { road.priority = Priority.all[rng.below(3)] }
    var scene = crowded(hers, entry, edit rng)
    scene.turns_stuck = 20
    wait_for_chance(edit scene, hers, most_turns: 30)
  }
}
