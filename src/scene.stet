// Every car in the junction at one moment, and how they take their turns. The student's exit isn't
// part of a Scene, so nothing that happens here can depend on it.
part scene_proofs

import random
import ./car { Car, Sighting, Signal }
import ./driver { Driver, Response }
import ./judge
import ./junction { Hour, Junction, approach_lengths }
import ./trip { Move, Place, Trip }

// Where entering traffic goes first, a ring can lock solid, but that takes a car at all 24 spots,
// or at 22 while drivers hold back for her.
const max_drivers = 20

// The other drivers get this many turns before a drive, so that they're spread around the junction.
const warm_up_turns = 30

// Once she has been stuck on her approach for this many turns, drivers hold back for her.
const turns_before_holding_back = 20

// The chance that a car arrives in a turn, at a junction with one lane.
pub table Traffic | arrival_percent: Int {
  light           | 20
  busy            | 45
  empty           | 0
}

// Whose move it is, within a turn.
type Mover = student | driver

pub type Scene {
  pub readonly student: Car,
  pub readonly drivers: List<Driver> = [],
  // What drivers did because of the student, in the turn that led to this moment.
  pub readonly responses: List<Response> = [],
  // Whether her signal switched itself off in that turn, and she hasn't signalled since.
  pub readonly has_signal_switched_off: Bool = false,
  // How many turns in a row she has stood on her approach, with no chance to go on.
  turns_stuck: Size = 0,
  traffic: Traffic,
  rng: random.Rng,
}
  // She's never told that her signal has switched itself off while it's on.
  claim if @has_signal_switched_off { @student.signal is :off }

  // No two cars are ever in the same place.
  claim every driver in @drivers { driver.car.trip.place() != @student.trip.place() }
  claim every i, one in @drivers {
    every j, other in @drivers { i == j or one.car.trip.place() != other.car.trip.place() }
  }

// The student starts in the kerb lane, at the far end of her road.
pub fn Scene.new(junction: Junction, entry: Hour, traffic: Traffic, seed: Int) -> Scene {
  // The warm-up doesn't count as her waiting.
  claim result.turns_stuck == 0

  var scene = Scene { student: Car { trip: Trip.start(entry, 0) }, traffic, rng: random.new(seed) }
  for _ in 0..warm_up_turns { scene.give_drivers_a_turn(junction) }
  scene
}

pub fn Scene.sightings(self) -> List<Sighting> { @drivers.map(driver => driver.car.seen()) }

pub fn Scene.is_free(self, place: Place) -> Bool {
  @student.trip.place() != place and @drivers.all(driver => driver.car.trip.place() != place)
}

// Signalling doesn't take a turn.
pub fn Scene.set_signal(edit self, signal: Signal) {
  claim @is_signalled(old self) and @student.signal == signal and not @has_signal_switched_off

  @student.signal = signal
  @has_signal_switched_off = false
}

// One turn: the student moves, and then everyone else does. She stays where she is if a car is in
// the way. Returns none if there's no road where the move would go.
pub fn Scene.after(self, junction: Junction, move: Move) -> Scene? {
  claim (result is none) == (@student.trip.after(junction, move) is none)

  claim if result is some(scene) and @student.trip.after(junction, move) is some(asked) {
    moved_as_asked(self, scene, asked)
  }

  claim if result is some(scene) { not scene.has_joined_through_a_car() }

  // Passing an exit switches her signal off, and no other turn changes it.
  claim if result is some(scene) {
    goes_off = passed_exit_signalling(junction, self, scene)
    scene.student.signal == (if goes_off { :off } else { @student.signal })
      and scene.has_signal_switched_off == goes_off
  }

  // The other drivers are shown the signal that she's left with, and never the one that went off.
  claim if result is some(scene) {
    every Driver.decide(_, _, _, seen, _) returned _ { seen == scene.student.seen() }
  }

  // Nobody is told to hold back until she has stood on her approach for 20 turns in a row.
  claim if result is some(scene) {
    stood = stood_on_approach(self, scene)
    (scene.turns_stuck == 0 or (stood and scene.turns_stuck == @turns_stuck + 1))
      and every Driver.decide(_, _, _, _, is_time_to_hold_back) returned _ {
        not is_time_to_hold_back or (stood and @turns_stuck >= 20)
      }
  }

  asked = try @student.trip.after(junction, move)
  var scene = self
  scene.move_student(move, asked)
  scene.count_turns_stuck(junction, before: self)
  scene.switch_signal_off_past_exit(junction, before: self)
  scene.give_drivers_a_turn(junction)
  scene
}

fn Scene.move_student(edit self, move: Move, asked: Trip) {
  @student.is_moving = move is not :wait and @is_way_clear(asked, :student)
  if @student.is_moving { @student.trip = asked }
}

// The count starts again when she moves, or lets a chance go.
fn Scene.count_turns_stuck(edit self, junction: Junction, before: Scene) {
  is_still_stuck = not @student.is_moving and before.is_stuck(junction)
  @turns_stuck = if is_still_stuck { @turns_stuck + 1 } else { 0 }
}

// Whether she's on her approach, and going ahead would be blocked or marked.
fn Scene.is_stuck(self, junction: Junction) -> Bool {
  if @student.trip.along >= 0 { return false }
  next = @student.trip.after(junction, :ahead) else panic("an approach leads on")
  not @is_way_clear(next, :student)
    or not judge.faults(junction, @student, @sightings(), :ahead).is_empty()
}

// Any exit does this. If only hers did, the signal would give away where she's going.
fn Scene.switch_signal_off_past_exit(edit self, junction: Junction, before: Scene) {
  switches_off =
    @student.signal is :outward and before.student.trip.passes_up_exit(junction, @student.trip)
  if switches_off { @student.signal = :off }
  @has_signal_switched_off = switches_off
}

fn Scene.give_drivers_a_turn(edit self, junction: Junction) {
  claim @student == old @student and @turns_stuck == old @turns_stuck
  claim every Driver.decide(_, _, _, seen, is_time_to_hold_back) returned _ {
    seen == @student.seen() and is_time_to_hold_back == (@turns_stuck > 20)
  }

  @move_drivers(@plans(junction))
  @drivers.retain(driver => driver.car.trip.gone <= approach_lengths)
  for edit driver in @drivers { driver.car.signal = driver.signal(junction) }
  @maybe_add_driver(junction)
}

// Where each driver wants to be. They all decide from the same moment.
fn Scene.plans(edit self, junction: Junction) -> List<Trip> {
  @responses.clear()
  sightings = @sightings()
  var plans = List<Trip>()
  for index, driver in @drivers {
    others = sightings[..index] + sightings[index + 1..]
    (move, response) = driver.decide(junction, others, @student.seen(), @is_time_to_hold_back())
    if response is some(noticed) { @responses.push_unique(noticed) }
    plans.push(driver.car.trip.after(junction, move) else panic("a driver's move is possible"))
  }

  plans
}

// `turns_stuck` already counts the turn that's being played. So it's over the limit, and not at it,
// when she had been stuck for that long before this turn and still is.
fn Scene.is_time_to_hold_back(self) -> Bool { @turns_stuck > turns_before_holding_back }

// A driver can move into the place that another has just left, so a queue moves off together.
fn Scene.move_drivers(edit self, plans: [Trip]) {
  spec she_crossed_a_car = (old @student).is_moving
    and any driver in old @drivers { is_across_way_in((old @student).trip, driver.car.trip) }

  claim she_crossed_a_car or not @has_joined_through_a_car()

  // A driver counts as standing exactly when they stay where they are.
  claim @drivers.size == (old @drivers).size
  claim every index, driver in @drivers {
    driver.car.is_moving == (driver.car.trip.place() != (old @drivers)[index].car.trip.place())
  }

  for edit driver in @drivers { driver.car.is_moving = false }
  var has_changed = true
  while has_changed {
    invariant every index, driver in @drivers {
      not driver.car.is_moving or driver.car.trip == plans.get(index)
    }

    has_changed = false
    for index, plan in plans {
      // A driver who's waiting, or has already moved, is where they want to be.
      if @drivers[index].car.trip == plan or not @is_way_clear(plan, :driver) { continue }
      @drivers[index].car.trip = plan
      @drivers[index].car.is_moving = true
      has_changed = true
    }
  }
}

// A driver arrives already in a lane whose arrows show their exit.
fn Scene.maybe_add_driver(edit self, junction: Junction) {
  percent = @traffic.arrival_percent * (junction.lanes + 2) / 3
  if @drivers.size >= max_drivers or @rng.below(100) >= percent { return }

  entry = @rng.choice(junction.entries()) else panic("a junction has a way in")
  arrows = junction.road(entry).arrows
  lane = @rng.below(arrows.size)
  number = @rng.choice(arrows[lane]) else panic("each lane has an arrow")
  trip = Trip.start(entry, lane)
  if @is_free(trip.place()) {
    @drivers.push(Driver { car: Car { trip }, exit: junction.exits_from(entry)[number - 1] })
  }
}

// Whether a car can move on to `next`, which isn't where it is now. That place has to be free, and
// if the move joins the ring, so does the way in.
fn Scene.is_way_clear(self, next: Trip, mover: Mover) -> Bool {
  if not @is_free(next.place()) { return false }
  if not next.has_just_joined() { return true }
  not blocks_way_in(@student, next, mover)
    and not @drivers.any(driver => blocks_way_in(driver.car, next, mover))
}

// Joining a lane crosses all those outside it, level with the entry. A car there doesn't count once
// it has moved this turn, so that two can join side by side.
fn blocks_way_in(car: Car, joined: Trip, mover: Mover) -> Bool {
  // She moves first, so on her move `is_moving` is still about the turn before.
  has_moved_this_turn = mover is :driver and car.is_moving
  not has_moved_this_turn
    and car.trip.place() is :ring(spot, lane)
    and spot == joined.spot()
    and lane < joined.lane
}
