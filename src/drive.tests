import codec
import random
import sha256
import ./car { Car }
import ./examples
import ./samples {
  any_example, crossroads, described, example, invented, invented_with, lane_drop, moves,
}

const west = 9
const east = 3

// A drive from 6 o'clock on empty roads, with these moves made.
pub fn driven(junction: Junction, exit: Hour, letters: Str) -> Drive {
  var drive = Drive.new(junction, 6, exit, :empty, 0)
  for move in moves(letters) { expect drive.play(move) }
  drive
}

pub fn add_car(edit drive: Drive, car: Car) { scene.add_car(edit drive.scene, car) }

test "a drive ends when she leaves, at her exit or another" {
  expect not driven(crossroads(), west, "aaaa a aaaa").is_over()
  expect driven(crossroads(), west, "aaaa a aaaa l").has_arrived()

  elsewhere = driven(crossroads(), east, "aaaa a aaaa l")
  expect elsewhere.is_over() and not elsewhere.has_arrived() and elsewhere.fault_count() == 0
}

test "a fault is recorded on its turn, and an impossible move takes no turn" {
  var drive = driven(crossroads(), east, "aai")
  expect drive.turns.map(turn => turn.faults) == [[], [], [:marking(:solid_line)]]
  expect not drive.play(:inward) and drive.turns.size == 3
}

test "a signal stays on until it's given again" {
  var drive = driven(crossroads(), east, "")
  drive.signal(:inward)
  expect drive.play(:inward) and drive.scene.student.signal is :inward
  drive.signal(:inward)
  expect drive.scene.student.signal is :off and drive.turns.size == 1
}

// Her signal after she signals toward the kerb between these two lists of moves.
fn signal_after(exit: Hour, before: Str, after: Str) -> Signal {
  var drive = driven(crossroads(), exit, before)
  drive.signal(:outward)
  for move in moves(after) { expect drive.play(move) }
  drive.scene.student.signal
}

test signal_after {
  west, "aaaa a aaa", "a"                => :outward
  west, "aaaa a aaaa", "w"               => :outward
  west, "aaaa a aaaa", "l"               => :outward
  west, "aaaa a aaaa", "a"               => :off
  west, "aaaa a aaaa", "i"               => :off
  west, "iaaa a aaaa", "o"               => :outward
  0, "iaaa a aaaa aaaaaa", "o"           => :off

  // Her entry lane's arrows don't show this exit, but the ring's do.
  east, "aaaa a aaaa aaaaaa aaaaaa", "a" => :off

  // This exit isn't hers, which the signal mustn't give away.
  east, "aaaa a aaaa", "a"               => :off
}

test "once she has missed her exit, no driver goes on trusting her signal" {
  var drive = Drive.new(example("Village Green"), 6, west, :busy, each(0..20))
  while drive.trip().along < 4 { expect drive.play(:ahead) }
  drive.signal(:outward)
  while drive.trip().along < 28 {
    expect drive.play(:ahead)
    if drive.trip().along > 4 { expect not drive.scene.responses.has(:trusted_signal) }
  }
}

// She signals each move, and waits until it can be made without a fault.
fn check_patient_student(junction: Junction, seed: Int) {
  entry = junction.entries()[seed % junction.entries().size]
  numbers = junction.road(entry).arrows.join([])
  exit = junction.exits_from(entry)[numbers[seed / 7 % numbers.size] - 1]
  var drive = Drive.new(junction, entry, exit, :busy, seed)
  while not drive.is_over() {
    expect drive.turns.size < 400
    move =
      route.next_move(junction, drive.trip(), along_at_exit(entry, exit, 0)) else panic("no way")
    drive.scene.set_signal(match move {
      :inward => :inward
      :outward | :leave => :outward
      else => :off
    })

    is_safe = judge.faults(junction, drive.scene.student, drive.scene.sightings(), move).is_empty()
    expect drive.play(if is_safe { move } else { :wait })
  }

  expect drive.has_arrived() and drive.fault_count() == 0
}

test "a patient student gets through busy traffic in every example" (seed: u32) {
  check_patient_student(any_example(seed / 100), seed)
}

test "a patient student gets through busy traffic in any junction" (seed: u32) {
  check_patient_student(invented(seed), seed)
}

test "wherever she stops on the ring to think, a signal then gets her a gap" (seed: u32) {
  junction = if seed % 2 == 0 { invented(seed) } else { any_example(seed / 2) }
  entry = junction.entries()[0]
  var drive = Drive.new(junction, entry, junction.exits_from(entry)[0], :busy, seed)
  var rng = random.new(seed)
  for _ in 0..rng.below(30) {
    move = [Move.ahead, :ahead, :outward, :inward][rng.below(4)]
    if drive.trip().after(junction, move) is some(next) and not next.has_left() {
      expect drive.play(move)
    }
  }

  while not drive.trip().is_on_ring() { expect drive.play(:ahead) }
  for _ in 0..60 { expect drive.play(:wait) }
  for (move, signal) in [(Move.inward, Signal.inward), (:outward, :outward), (:leave, :outward)] {
    if drive.trip().after_lawful(junction, move) is none { continue }
    var trying = copy drive
    trying.signal(signal)
    while not judge.faults(junction, trying.scene.student, trying.scene.sightings(), move)
        .is_empty() {
      expect trying.turns.size < drive.turns.size + 100 and trying.play(:wait)
    }
  }
}

test "drivers who can't get past the queue behind her leave elsewhere, and she gets her gap" {
  junction = described("""
    name Tailback
    drive left
    lanes 2
    road 5 South
      priority entering
      exit none
    road 8 West
    road 11 North
      arrows none
    road 2 East
      arrows 1
      exit must | no
    """)

  // She stops just before West, so that the outer lane fills up behind her.
  var drive = Drive.new(junction, 5, 11, :busy, each(0..4))
  while drive.trip().along < 3 { expect drive.play(:ahead) }
  for _ in 0..80 { expect drive.play(:wait) }
  while not judge.faults(junction, drive.scene.student, drive.scene.sightings(), :inward)
      .is_empty() {
    expect drive.turns.size < 200 and drive.play(:wait)
  }
}

test "the traffic and the marks are the same whichever exit she wants" (
  seed: u16,
  played: List<Move>,
) {
  var to_west = Drive.new(crossroads(), 6, west, :busy, seed)
  var to_east = Drive.new(crossroads(), 6, east, :busy, seed)
  for move in moves("aaaa") + played {
    if to_west.is_over() { break }
    expect to_west.play(move) == to_east.play(move)
    expect to_west.scene.drivers == to_east.scene.drivers
    expect to_west.turns.last()?.faults == to_east.turns.last()?.faults
  }
}

test "going around again is never marked, however often she does it" {
  junction = each(examples.all().filter(one => not one.has_spiral()))
  to_inner_lane = "i".repeat(junction.entry_lanes(6) - 1)
  drive = driven(junction, junction.exits_from(6)[2], to_inner_lane + "a".repeat(5 * 24))
  expect drive.trip().lap() == 4 and drive.fault_count() == 0
}

// The outlook for the third exit, and the turns that lost it a lap.
fn losses(letters: Str) -> (Outlook, List<(Int, Int)>) {
  drive = driven(crossroads(), east, letters)
  var lost = List<(Int, Int)>()
  for index, turn in drive.turns {
    if turn.lost_lap is some(lap) { lost.push((index, lap)) }
  }

  (drive.outlook(), lost)
}

test losses {
  "aww"                                 => (:this_lap, [])
  "awwa"                                => (:later_lap, [(3, 0)])
  "aaaa a aaaa aaaaaa aaaaaa aaaaaa a"  => (:later_lap, [(1, 0)])
  "aaaa a aaaa aaaaaa aaaaaa aaaaaa aa" => (:this_lap, [(1, 0)])
  "aaaa a aaaa aaaaaa aaaaaa aaaaaa aaaaaa aaaaaa aaaaaa a" => (:later_lap, [(1, 0), (45, 1)])
  "iaaa a aaaa aaaaaa aaa"              => (:later_lap, [(17, 0)])
  "aai"                                 => (:this_lap, [(1, 0)])
  "iaaa a aaaa aaaaaa aao aaa l"        => (:out_of_reach, [])
  "iaaa a aaaa aaaaaa l"                => (:out_of_reach, [(15, 0)])
}

test "in a lane that has to leave, there's no going around again" {
  expect driven(lane_drop(), 6, "aaaa a aaaa aa").outlook() is :out_of_reach
}

test "a move that loses a later lap is recorded, even before that lap has begun" {
  drive = driven(lane_drop(), 6, "aaaa a aaaa a")
  expect drive.trip().lap() == 0 and drive.turns.last()?.lost_lap == 1
}

test "after a rewind, the same moves meet the same traffic" (seed: u16) {
  var drive = Drive.new(crossroads(), 6, east, :busy, seed)
  for move in moves("aaaa ww a aaa") { expect drive.play(move) }
  first_time = copy drive
  drive.rewind(4)
  expect drive.turns.size == 4
  for move in moves("ww a aaa") { expect drive.play(move) }
  expect drive.scene.drivers == first_time.scene.drivers and drive.trip() == first_time.trip()
}

// Where every car went, how it signalled and what she was marked for, in a random drive through
// busy traffic from each road. `before_move` may act just before each of her moves.
fn random_drives(junction: Junction, seed: Int, before_move: fn(edit Drive, Move)) -> Text {
  var record = ""
  for entry in junction.entries() {
    var drive = Drive.new(junction, entry, junction.exits_from(entry)[0], :busy, seed)
    var rng = random.new(seed)
    while not drive.is_over() and drive.turns.size < 60 {
      if rng.chance(0.2) { drive.signal(Signal.all[rng.below(3)]) }
      move = [Move.wait, :ahead, :ahead, :outward, :inward][rng.below(5)]
      before_move(edit drive, move)
      was_played = drive.play(move)
      record.add("{was_played} {drive.scene.student.seen()} {drive.scene.sightings()}\n")
    }

    record.add("{drive.turns.map(turn => turn.faults)}\n")
  }

  record
}

fn do_nothing(edit _drive: Drive, _move: Move) {}

fn forty_junctions(has_spiral: Bool) -> List<Junction> {
  List.filled_by(40, seed => invented_with(u32(seed), has_spiral))
}

fn fingerprint(junctions: [Junction]) -> Text {
  var record = ""
  for seed, junction in junctions { record.add(random_drives(junction, seed, do_nothing)) }
  codec.hex(sha256.sha256(record))[..16]
}

// These only change along with a rule of the traffic.
test "a seed goes on giving the same moves, faults and traffic" {
  set_time_limit(120s)
  expect fingerprint(examples.all()) == "d6aef91d7a06222f"
  expect fingerprint(forty_junctions(has_spiral: false)) == "6aaa51f7a556eea5"
  expect fingerprint(forty_junctions(has_spiral: true)) == "0db303f82844bb9e"
}

// Cancels her signal if the move would take her on past an exit that she's signalling for, and her
// lane may take.
fn cancel_by_hand(edit drive: Drive, move: Move) {
  :ring(spot, lane) = drive.trip().place() else return
  would_pass_signalling = drive.scene.student.signal is :outward
    and spot % 2 == 1
    and lane < drive.junction.exit_lanes((spot + 1) / 2 % 12)
    and drive.trip().after(drive.junction, move) is some(next)
    and next.is_on_ring()
    and drive.scene.is_free(next.place())
  if would_pass_signalling { drive.signal(:off) }
}

test "a drive is the same whether her signal switches itself off or she cancels it by hand" {
  set_time_limit(120s)
  junctions =
    each(examples.all(), forty_junctions(has_spiral: false), forty_junctions(has_spiral: true))
  for seed, junction in junctions {
    expect random_drives(junction, seed, cancel_by_hand)
      == random_drives(junction, seed, do_nothing)
  }
}

test "going around a spiral again is never marked, if she takes each new lane" {
  drive = driven(example("Corkscrew"), east, "iiaa a" + "aaaa ai".repeat(4 * 4))
  expect drive.trip().lap() == 4 and drive.fault_count() == 0
}
