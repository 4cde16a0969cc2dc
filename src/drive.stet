// One drive through a junction, and its record. This is the only place where the student's exit
// meets her car: the traffic and the judge are never given it.
import ./car { Signal }
import ./judge { Fault }
import ./junction { Hour, Junction }
import ./scene { Scene, Traffic }
import ./trip { Move, Trip }

// `before` is shared, since the whole record is copied at each key in case the view panics.
pub data Turn { before: Frozen<Scene>, move: Move, faults: List<Fault> }

pub type Drive {
  pub readonly junction: Junction,
  pub readonly exit: Hour,
  pub readonly scene: Scene,
  pub readonly turns: List<Turn> = [],
}

pub fn Drive.new(
  take junction: Junction,
  entry: Hour,
  exit: Hour,
  traffic: Traffic,
  seed: Int,
) -> Drive {
  scene = Scene.new(junction, entry, traffic, seed)
  Drive { junction, exit, scene }
}

pub fn Drive.trip(self) -> Trip { @scene.student.trip }

pub fn Drive.is_over(self) -> Bool { @trip().has_left() }

pub fn Drive.has_arrived(self) -> Bool { @is_over() and @trip().hour() == @exit }

pub fn Drive.fault_count(self) -> Int { @turns.sum(turn => turn.faults.size) }

// Giving the same signal again cancels it.
pub fn Drive.signal(edit self, signal: Signal) {
  @scene.set_signal(if @scene.student.signal == signal { :off } else { signal })
}

// Takes a turn. Returns false, and changes nothing, if there's no road where the move would go.
pub fn Drive.play(edit self, move: Move) -> Bool {
  require not @is_over()

  next = @scene.after(@junction, move) else return false
  faults = judge.faults(@junction, @scene.student, @scene.sightings(), move)
  @turns.push(Turn { before: Frozen.of(@scene), move, faults })
  @scene = next
  true
}
