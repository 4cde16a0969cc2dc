// The state of the interface. It knows nothing about the terminal.
part app_proofs

import ./drive { Drive }
import ./junction { Junction, Side }
import ./review { Review }
import ./setup { Choices, Setup }
import ./trip { Move }

pub type Screen = first | driving | reviewing(Review)

pub type HelpPage = picture | rules | spirals

pub type App {
  pub setup: Setup,
  // The traffic of the next drive comes from this.
  seed: Int,
  pub screen: Screen = :first,
  // None until she starts her first. It's kept while she's on another screen.
  pub readonly drive: Drive? = none,
  // The choices that the drive was started with.
  drive_choices: Choices? = none,
  // The last key's move, if it had no road to go to.
  pub readonly refused: Move? = none,
  // The help opens on top of any screen. It's none while that's closed.
  pub help: HelpPage? = none,
}
  // Once she has started a drive, she always has one.
  claim every method { old @drive is none or @drive is not none }

pub fn App.new(take junctions: List<Junction>, seed: u32) -> App {
  App { setup: Setup.new(junctions), seed }
}

pub fn App.start_drive(edit self) {
  choices = @setup.choices
  @drive = Drive.new(@setup.junction(), choices.entry, choices.exit, choices.traffic, @seed)
  @drive_choices = choices
  @screen = :driving
  @seed += 1
  @refused = none
}

pub fn App.go_to_first_screen(edit self) {
  claim identical(@drive, old @drive) and @refused == old @refused

  @screen = :first
}

// Does nothing until she has started a drive.
pub fn App.return_to_drive(edit self) {
  claim identical(@drive, old @drive) and @refused == old @refused
  claim if @drive is not none { @screen is :driving }

  drive = @drive else return
  choices = @drive_choices else panic("a drive is started with choices")
  @setup.restore(choices, drive.junction.side)
  @screen = :driving
}

pub fn App.play(edit self, move: Move) {
  edit drive = @drive else return
  if drive.is_over() { return }
  @refused = if drive.play(move) { none } else { move }
}

// Steering toward the kerb from the outer lane takes the exit, if there's one here.
pub fn App.steer(edit self, side: Side) {
  drive = @drive else return
  if side != drive.junction.side { return @play(:inward) }
  is_at_exit = drive.trip().lane == 0 and drive.trip().is_at_exit(drive.junction)
  @play(if is_at_exit { :leave } else { :outward })
}

pub fn App.signal(edit self, side: Side) {
  edit drive = @drive else return
  drive.signal(if side == drive.junction.side { :outward } else { :inward })
}

pub fn App.open_review(edit self) {
  claim identical(self, App { ..old self, screen: @screen })
  claim if @drive is some(drive) {
    @screen is :reviewing(review) and identical(review.drive, drive)
  }

  if @drive is some(drive) { @screen = :reviewing(Review.new(drive)) }
}

pub fn App.close_review(edit self) { @screen = :driving }

// Gives her the wheel at the moment that the review is showing.
pub fn App.try_again(edit self) {
  claim @screen is not :reviewing(_) and identical(@setup, old @setup) and @seed == old @seed
  claim if old @screen is :reviewing(review) {
    @screen is :driving
      and @drive is some(drive)
      and identical(drive.scene, review.scene())
      and identical(drive.turns, review.drive.turns[..review.turn])
      and identical(drive.junction, review.drive.junction)
      and drive.exit == review.drive.exit
  } else {
    identical(self, old self)
  }

  :reviewing(review) = @screen else return
  var drive = review.drive
  drive.rewind(review.turn)
  @drive = drive
  @screen = :driving
  @refused = none
}
