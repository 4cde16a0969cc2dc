import random
import ./car { Car }
import ./samples { crossroads, invented, moves }

fn App.driving(self) -> read Drive { @drive else panic("there's no drive") }

pub fn add_car(edit app: App, car: Car) {
  edit hers = app.drive else panic("there's no drive")
  drive.add_car(edit hers, car)
}

test "trying again gives her the moment on the screen, with its signal and its traffic" {
  var app = App.new([crossroads()], 1)
  app.setup.next_traffic()
  app.start_drive()
  app.signal(:right)
  for move in moves("aaw") { app.play(move) }
  chosen = copy app.driving()
  app.play(:inward)
  app.signal(:left)
  for move in moves("wwl") { app.play(move) }
  expect app.driving().fault_count() > 0 and app.refused == :leave

  app.open_review()
  :reviewing(review) = edit app.screen else panic("the review is open")
  review.select(review.topics.size - 1)
  for _ in 0..3 { review.step_forward() }
  app.try_again()

  drive = app.driving()
  expect drive.turns.size == 3 and drive.fault_count() == 0 and app.refused is none
  expect drive.scene.student == chosen.scene.student and drive.scene.student.signal is :inward
  expect drive.scene.drivers == chosen.scene.drivers and not drive.scene.drivers.is_empty()
}

// Mostly forward, so that she gets among the traffic on the ring.
fn any_action(edit rng: random.Rng, turns: Size) -> Action {
  side = Side.all[rng.below(2)]
  match rng.below(12) {
    0 => :try_again(max(turns - rng.below(6), 0))
    1 | 2 => :signal(side)
    3 | 4 => :steer(side)
    5 => :play(Move.all[rng.below(Move.all.size)])
    else => :play(:ahead)
  }
}

test "her exit changes no traffic and no mark, as she drives, signals and tries again" (seed: u32) {
  var one = App.new([if seed % 2 == 0 { crossroads() } else { invented(seed) }], seed)
  one.setup.next_traffic()
  var other = copy one, rng = random.new(seed)
  other.setup.next_exit()
  one.start_drive()
  other.start_drive()
  for _ in 0..50 {
    action = any_action(edit rng, one.driving().turns.size)
    one.act(action)
    other.act(action)
    (hers, twin) = (one.driving(), other.driving())
    expect hers.scene.student == twin.scene.student and hers.scene.drivers == twin.scene.drivers
    expect hers.scene.responses == twin.scene.responses and one.refused == other.refused
    expect hers.turns.map(turn => turn.faults) == twin.turns.map(turn => turn.faults)
  }
}
