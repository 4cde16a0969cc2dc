// The state of the interface. It knows nothing about the terminal.
part app_proofs

import ./drive { Drive }
import ./junction { Junction, Side }
import ./review { Review }
import ./setup { Choices, Setup }
import ./trip { Move }

pub type HelpPage = picture | rules | spirals

pub type App {
  pub setup: Setup,
  // The traffic of the next drive comes from this.
  seed: Int,
  // None until she starts her first.
  pub readonly drive: Drive? = none,
  // While she has left the drive for the first screen, the choices that it was started with.
  kept_choices: Choices? = none,
  // While there's a review, it's shown in place of the drive.
  pub review: Review? = none,
  // The last key's move, if it had no road to go to.
  pub readonly refused: Move? = none,
  // None while the help is closed.
  pub help: HelpPage? = none,
}
  // Once she has started a drive, she always has one.
  claim every method { old @drive is none or @drive is not none }

pub fn App.new(take junctions: List<Junction>, seed: u32) -> App {
  App { setup: Setup.new(junctions), seed }
}

pub fn App.start_drive(edit self) {
  choices = @setup.choices
  @drive = Drive.new(@setup.junction(), choices.entry, choices.exit, choices.traffic, @seed)
  @kept_choices = none
  @seed += 1
  @refused = none
}

pub fn App.is_away_from_drive(self) -> Bool { @kept_choices is not none }

pub fn App.go_to_first_screen(edit self) {
  claim identical(@drive, old @drive) and @refused == old @refused

  @kept_choices = @setup.choices
}

pub fn App.return_to_drive(edit self) {
  claim identical(@drive, old @drive) and @refused == old @refused and not @is_away_from_drive()

  if @kept_choices.take() is some(choices) and @drive is some(drive) {
    @setup.restore(choices, drive.junction.side)
  }
}

pub fn App.play(edit self, move: Move) {
  edit drive = @drive else return
  if drive.is_over() { return }
  @refused = if drive.play(move) { none } else { move }
}

// Steering toward the kerb from the outer lane takes the exit, if there's one here.
pub fn App.steer(edit self, side: Side) {
  drive = @drive else return
  if side != drive.junction.side { return @play(:inward) }
  is_at_exit = drive.trip().lane == 0 and drive.trip().is_at_exit(drive.junction)
  @play(if is_at_exit { :leave } else { :outward })
}

pub fn App.signal(edit self, side: Side) {
  edit drive = @drive else return
  drive.signal(if side == drive.junction.side { :outward } else { :inward })
}

pub fn App.open_review(edit self) {
  claim identical(self, App { ..old self, review: @review })
  claim if @drive is some(drive) { @review is some(review) and identical(review.drive, drive) }

  if @drive is some(drive) { @review = Review.new(drive) }
}

// Gives her the wheel at the moment that the review is showing.
pub fn App.try_again(edit self) {
  claim @review is none and identical(@setup, old @setup) and @seed == old @seed
  claim if old @review is some(review) {
    @drive is some(drive)
      and identical(drive.scene, review.scene())
      and identical(drive.turns, review.drive.turns[..review.turn])
      and identical(drive.junction, review.drive.junction)
      and drive.exit == review.drive.exit
  } else {
    identical(self, old self)
  }

  review = @review.take() else return
  var drive = review.drive
  drive.rewind(review.turn)
  @drive = drive
  @refused = none
}
