// Shows that her exit makes no difference to the traffic or to her faults, whatever she does.
part of app

// All that she can do to a drive. `try_again` gives the moment that she chose in the review.
pub type Action = play(Move) | steer(Side) | signal(Side) | try_again(turn: Size)

pub fn App.act(edit self, action: Action) {
  match action {
    :play(move) => @play(move)
    :steer(side) => @steer(side)
    :signal(side) => @signal(side)
    :try_again(turn) => {
      @open_review()
      if edit @screen is :reviewing(review) { step_to(edit review, turn) }
      @try_again()
    }
  }
}

fn step_to(edit review: Review, turn: Size) {
  claim identical(review.drive, (old review).drive)
  claim review.turn == min(turn, review.drive.turns.size)

  goal = min(turn, review.drive.turns.size)
  while review.turn > goal { review.step_back() }
  while review.turn < goal { review.step_forward() }
}

spec fn App.looks_like(self, other: App) -> Bool {
  @drive is some(drive)
    and other.drive is some(other_drive)
    and drive.looks_like(other_drive)
    and @refused == other.refused
}

// Two students choose the same junction, entry and traffic, with any two exits, and then do the
// same things. They meet the same traffic, and are marked alike.
pub fn whole_drive_ignores_exit(
  take one: App,
  take other: App,
  actions: [Action],
) -> ProofOnly<Bool> {
  proved require identical(one.setup.junction(), other.setup.junction()) and one.seed == other.seed
  proved require one.setup.choices.entry == other.setup.choices.entry
    and one.setup.choices.traffic == other.setup.choices.traffic
  claim result

  one.start_drive()
  other.start_drive()
  for action in actions { act_alike(edit one, edit other, action) }

  proof_only(one.looks_like(other))
}

fn act_alike(edit one: App, edit other: App, action: Action) {
  proved require one.looks_like(other)
  claim one.looks_like(other)

  one.act(action)
  other.act(action)
}
