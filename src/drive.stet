// One drive through a junction, and its record. This is the only place where the student's exit
// meets her car: the traffic and the judge are never given it.
import ./car { Signal }
import ./judge { Fault }
import ./junction { Hour, Junction }
import ./route
import ./scene { Scene, Traffic }
import ./trip { Move, Trip, along_at_exit }

// `before` is shared, since the whole record is copied at each key in case the view panics.
pub data Turn {
  before: Frozen<Scene>,
  move: Move,
  faults: List<Fault>,
  // The lap on which she could have taken her exit before this move, and couldn't after it.
  lost_lap: Int?,
}

// When the markings next let her take her exit.
pub type Outlook = this_lap | later_lap | out_of_reach

pub type Drive {
  pub readonly junction: Junction,
  pub readonly exit: Hour,
  pub readonly scene: Scene,
  pub readonly turns: List<Turn> = [],
}
  // Nothing that she does changes the junction or her exit.
  claim every method { identical(@junction, old @junction) and @exit == old @exit }

  // A move that's blamed for losing her exit did lose it.
  claim every index, turn in @turns {
    if turn.lost_lap is some(lap) {
      route.has_way_on_lap(@junction, turn.before.student.trip, @exit, lap)
        and not route.has_way_on_lap(@junction, @trip_at(index + 1), @exit, lap)
    }
  }

  // Every move that loses the first lap on which she could take her exit is blamed, and no other.
  claim every index, turn in @turns {
    every lap: Int {
      (turn.lost_lap == lap)
        == loses_lap(@junction, @exit, turn.before.student.trip, @trip_at(index + 1), lap)
    }
  }

  // The record has no gaps: each move either takes her to the next moment, or leaves her in place.
  claim every index, turn in @turns {
    before = turn.before.student.trip
    after = @trip_at(index + 1)
    not before.has_left()
      and before.entry == @scene.student.trip.entry
      and (after == before or before.after(@junction, turn.move) == after)
  }

// Where her car is before a turn, or where it is now if there's no such turn.
pub spec fn Drive.trip_at(self, turn: Int) -> Trip {
  if 0 <= turn < @turns.size { @turns[turn].before.student.trip } else { @scene.student.trip }
}

// Whether a move from `before` to `after` throws away her first chance at the exit, on that lap.
pub spec fn loses_lap(junction: Junction, exit: Hour, before: Trip, after: Trip, lap: Int) -> Bool {
  route.has_way_on_lap(junction, before, exit, lap)
    and (every earlier in 0..lap { not route.has_way_on_lap(junction, before, exit, earlier) })
    and not route.has_way_on_lap(junction, after, exit, lap)
    and not (after.has_left() and after.hour() == exit)
}

pub fn Drive.new(
  take junction: Junction,
  entry: Hour,
  exit: Hour,
  traffic: Traffic,
  seed: Int,
) -> Drive {
  claim identical(result.scene, Scene.new(junction, entry, traffic, seed))
  claim identical(result.junction, junction) and result.exit == exit and result.turns.is_empty()
  claim result.trip() == Trip.start(entry, 0)

  scene = Scene.new(junction, entry, traffic, seed)
  Drive { junction, exit, scene }
}

pub fn Drive.trip(self) -> Trip { @scene.student.trip }

pub fn Drive.is_over(self) -> Bool { @trip().has_left() }

pub fn Drive.has_arrived(self) -> Bool { @is_over() and @trip().hour() == @exit }

pub fn Drive.fault_count(self) -> Int { @turns.sum(turn => turn.faults.size) }

// The scene before a turn. One past the last turn gives the scene as it is now.
pub fn Drive.scene_at(self, turn: Size) -> read Scene {
  if turn == @turns.size { @scene } else { @turns[turn].before.value }
}

pub fn Drive.goal(self, lap: Int) -> Int { along_at_exit(@trip().entry, @exit, lap) }

pub fn Drive.outlook(self) -> Outlook {
  claim (result is :this_lap) == route.has_way_on_lap(@junction, @trip(), @exit, @trip().lap())

  // She's told to give up her exit only when no number of laps would bring her to it.
  claim (result is :out_of_reach)
    == every lap: Int { not route.has_way_on_lap(@junction, @trip(), @exit, lap) }

  lap = route.earliest_lap(@junction, @trip(), @exit) else return :out_of_reach
  if lap == @trip().lap() { :this_lap } else { :later_lap }
}

// Giving the same signal again cancels it.
pub fn Drive.signal(edit self, signal: Signal) {
  // A signal moves nobody, and takes no turn.
  claim identical(@turns, old @turns)
  claim @scene.is_signalled(old @scene)
  claim @scene.student.signal == if (old @scene).student.signal == signal { :off } else { signal }

  @scene.set_signal(if @scene.student.signal == signal { :off } else { signal })
}

// Takes a turn. Returns false, and changes nothing, if there's no road where the move would go.
pub fn Drive.play(edit self, move: Move) -> Bool {
  require not @is_over()

  // Any move that has a road is played, and is marked as the judge says.
  claim result == ((old @trip()).after(old @junction, move) is not none)
  claim if result {
    (old @scene).after(@junction, move) is some(next) and identical(@scene, next)
  }

  claim if result {
    @turns.last()?.faults
      == judge.faults(@junction, (old @scene).student, (old @scene).sightings(), move)
  }

  // A refused move changes nothing. Any other adds one turn to the record, and alters no other.
  claim if not result { identical(self, old self) }
  claim if result {
    @turns.last() is some(turn)
      and identical(@turns, old @turns + [turn])
      and identical(turn.before.value, old @scene)
      and turn.move == move
  }

  // A move that loses her exit for this lap is always recorded as the cause.
  spec lap = (old @trip()).lap()
  spec had_way = route.has_way_on_lap(old @junction, old @trip(), old @exit, lap)
  claim if had_way and not route.has_way_on_lap(@junction, @trip(), @exit, lap) {
    @has_arrived() or @turns.last()?.lost_lap == lap
  }

  // Once she has driven past her exit in a lane that could take it, she isn't signalling for it.
  spec goal = along_at_exit((old @trip()).entry, old @exit, lap)
  claim if (old @trip()).along <= goal < @trip().along
      and (old @trip()).lane < @junction.exit_lanes(@exit) {
    @scene.student.signal is not :outward
  }

  next = @scene.after(@junction, move) else return false
  faults = judge.faults(@junction, @scene.student, @scene.sightings(), move)
  lost_lap = lap_lost(@junction, @exit, @trip(), next.student.trip)
  @turns.push(Turn { before: Frozen.of(@scene), move, faults, lost_lap })
  @scene = next
  true
}

// Forgets a turn and all those after it, so that she can drive them again in the same traffic.
pub fn Drive.rewind(edit self, turn: Size) {
  claim identical(@turns, (old @turns)[..turn])
  claim identical(
    @scene,
    if turn == (old @turns).size { old @scene } else { (old @turns)[turn].before.value },
  )

  @scene = @scene_at(turn)
  @turns.truncate(turn)
}

fn lap_lost(junction: Junction, exit: Hour, before: Trip, after: Trip) -> Int? {
  claim if after.entry == before.entry {
    every lap: Int {
      (result == lap) == loses_lap(junction, exit, before, after, lap)
    }
  }

  if after.has_left() and after.hour() == exit { return none }
  lap = try route.earliest_lap(junction, before, exit)
  if route.can_reach(junction, after, along_at_exit(before.entry, exit, lap)) { none } else { lap }
}

// If her exit was in reach on the first lap, and no move is blamed, then it still is.
pub proof fn no_exit_is_lost_without_a_cause(drive: Drive, turn: Size) {
  require turn <= drive.turns.size and drive.turns.all(each => each.lost_lap is none)
  require route.has_way_on_lap(drive.junction, drive.trip_at(turn), drive.exit, 0)

  claim drive.has_arrived() or route.has_way_on_lap(drive.junction, drive.trip(), drive.exit, 0)
  decreases drive.turns.size - turn

  if turn < drive.turns.size {
    (before, after) = (drive.trip_at(turn), drive.trip_at(turn + 1))
    if not after.has_left() { no_exit_is_lost_without_a_cause(drive, turn + 1) }
  }
}

// Whether two drives have the same junction, traffic, moves and faults, now and on every earlier
// turn. Only her exit, and which moves lost it, may differ.
pub spec fn Drive.looks_like(self, other: Drive) -> Bool {
  identical(@junction, other.junction)
    and identical(@scene, other.scene)
    and @turns.size == other.turns.size
    and every index, turn in @turns {
      identical(turn.before.value, other.turns[index].before.value)
        and turn.move == other.turns[index].move
        and turn.faults == other.turns[index].faults
    }
}

// From the same moment, a move meets the same traffic and gets the same faults, whatever her exit
// is and however she came there. app_proofs.stet covers whole drives, but only with the same past.
pub fn one_turn_ignores_exit_and_past(
  take one: Drive,
  take other: Drive,
  move: Move,
) -> ProofOnly<Bool> {
  require not one.is_over()
  proved require identical(one.junction, other.junction) and identical(one.scene, other.scene)
  claim result

  was_played = one.play(move)
  other_was_played = other.play(move)
  proof_only(
    was_played == other_was_played
      and identical(one.scene, other.scene)
      and (not was_played or one.turns.last()?.faults == other.turns.last()?.faults)
  )
}
