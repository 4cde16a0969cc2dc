// The review: its topics and replays, trying again, and the cars that it picks out.
import random
import ./car { Sighting, Signal }
import ./judge
import ./samples { invented }
import ./sitting {
  Sitting, at_corkscrew, at_dike_turbo, at_mill_cross, at_pond_lane, choose, in_the_way,
  switched_off,
}

// Replays

const around_twice = at_mill_cross + "^".repeat(5 + 24 + 16) + "e"

test "the review replays the choice that lost her exit, and shows the way that was open" {
  review = Sitting(around_twice + "r ~")
  expect review.sidebar().contains("Turn 2: exit lost on lap 1 The whole drive")
  expect review.sidebar().contains(
    "Turn 2: you kept to your lane. This was the last chance to move right for exit 3 on lap 1."
  )
  expect review.text().count("●") > 20
  expect not Sitting(around_twice + "r ~ > ~").text().contains("●")
}

test "the review names an earlier change of lane, an exit driven past, and a fault" {
  left_good_lane = Sitting(choose("Mill Cross") + "ee tt \r > ^^ r ~").sidebar()
  expect left_good_lane.contains(
    "Turn 2: you kept to your lane. This was the last chance to move left"
  )
  expect left_good_lane.contains("It began on turn 1, when you moved out of a lane that led there.")

  drove_past = Sitting("ee tt \r ^^^^ ^ ^^^^ ^ r ~").sidebar()
  expect drove_past.contains("Turn 10: you drove past exit 1. This was the place to leave.")

  crossed = Sitting(at_mill_cross + "^^> r ~ v ~").sidebar()
  expect crossed.contains("Turn 3: you moved right. You steered across a solid line.")
}

test "a replay starts three turns early, Space starts it again, and ← steps back" {
  var sitting = Sitting("tt ee \r" + "^".repeat(10))
  for key in ["r", "_"] {
    sitting.press(key)
    expect sitting.sidebar().contains("Turn 7: you kept to your lane.")
    sitting.press("~")
    expect sitting.sidebar().contains("Turn 10: you drove past exit 1.")
    expect sitting.sidebar().contains("Missing an exit isn't a fault.")
  }

  sitting.press("<<<<<")
  expect sitting.sidebar().contains("Turn 5: you joined the ring.")
}

test "if a change of lane lost her exit, the review says to go ahead" {
  expect Sitting(choose("Mill Cross") + "tt ee \r ^> r ~")
    .sidebar()
    .contains("Turn 2: you moved right. Going ahead would have kept exit 1 in reach on lap 1.")
}

test "the whole drive can be replayed" {
  ended = Sitting(around_twice + "r ~ v ~").sidebar()
  expect ended.contains("That's the whole drive, with no faults.")
}

test "at Dike Turbo, the outer lane takes her off early, and the review marks the spiral" {
  expect not Sitting(at_dike_turbo + "^^^").sidebar().contains("out of reach")
  expect Sitting(at_dike_turbo + "^^^^")
    .sidebar()
    .contains("Exit 3 is out of reach from this lane.")

  carried_off = at_dike_turbo + "^".repeat(16)
  expect Sitting(carried_off)
    .sidebar()
    .contains("You left by exit 2 instead. That isn't a fault. No faults.")
  review = Sitting(carried_off + "r ~")
  expect review.sidebar().contains(
    "Turn 4: you kept to your lane. This was the last chance to move left for exit 3 on lap 1."
  )

  // One move on the approach, 17 lengths of the ring, the exit, and the sidebar's own mark.
  expect review.text().count("●") == 20
}

test "at Corkscrew, the review traces a miss to her change of lane, and not to the spiral" {
  moved_out = at_corkscrew + ">> ^^^^^^^^ < ^^^^^"
  expect Sitting(moved_out)
    .sidebar()
    .contains("You left by exit 2 instead. That isn't a fault. No faults.")

  review = Sitting(moved_out + "r ~").sidebar()
  expect review.contains("Turn 16: you left by exit 2. This was the last chance to move right")
  expect review.contains("It began on turn 11, when you moved out of a lane that led there.")
}

// Trying again

test "she can take the wheel again at the choice, and reach her exit on the first lap" {
  second_try = Sitting(around_twice + "r ~ t >^^ ^ ^^^^ ^^^^^^ ^^<^^^ e").sidebar()
  expect second_try.contains("Lap 1") and second_try.contains("You reached your exit. No faults.")
}

// The signals on the cars in the picture.
fn Sitting.signal_letters(self) -> List<Text> {
  @frame.runs().join([]).map(run => copy run.text).filter(text => text == "L" or text == "R")
}

test "the review shows her signal as it was, and trying again restores it" {
  missed = at_pond_lane + "a^ r ~"
  stopped = Sitting(missed)
  expect stopped.sidebar().contains("Turn 10: you drove past exit 1.")
  expect stopped.signal_letters() == ["L"]
  expect Sitting(missed + "> ~").signal_letters() == []
  expect Sitting(missed + "> < t").sidebar().contains("Signal left Here: exit 1")
  expect Sitting(missed + "> t").sidebar().contains("Signal off {switched_off}")
}

// Who had priority

fn Sitting.review(self) -> read Review {
  :reviewing(review) = @app.screen else panic("the review isn't open")
  review
}

// The car in front of each ! in the picture.
fn Sitting.picked_out(self) -> List<Text> {
  @text().lines().flat_map(line => {
    cells = line.char_list().first_items(46).map(char => "{char}")
    List
      .filled_by(cells.size, at => at)
      .filter(at => cells[at] == "!")
      .map(at => cells[at - 2..at].join(""))
  })
}

// At Dike Turbo, she's at the line in the right lane. The only car that could matter is in the left
// lane at the exit for Zuid, with this signal, and another is across the ring.
fn at_line_with_car(signal: Signal) -> Sitting {
  var sitting = Sitting(at_dike_turbo + "^^^^")
  sitting.add_car(1, 22, signal)
  sitting.add_car(0, 7)
  sitting
}

test "at Dike Turbo, she gives way to the inner lane, and the review picks out the car" {
  var sitting = at_line_with_car(:off)
  sitting.press("^")
  expect sitting.sidebar().contains("You didn't give way to a car on the ring.")
  expect sitting.picked_out() == []

  sitting.press("r v >>>")
  expect sitting.review().cars_wronged() == [Sighting { place: :ring(11, 1) }]
  expect sitting.review().scene().drivers.size == 2 and sitting.picked_out() == ["→ "]
  expect sitting.frame.runs().join([]).any(run => run.text == "!" and run.style.reverse)
  expect sitting.sidebar()
    .contains("You didn't give way to a car on the ring. ! marks who had priority.")

  sitting.press(each("<", ">"))
  expect not sitting.text().contains("!")
}

test "at Dike Turbo, she needn't give way to the inner lane if its car signals to leave" {
  var sitting = at_line_with_car(:outward)
  sitting.press("^")
  expect sitting.drive().trip().is_on_ring() and sitting.drive().fault_count() == 0
}

test "where the ring goes first, a car across her way in stops her and she's marked for it" {
  var sitting = Sitting(at_mill_cross + ">^^^")
  sitting.add_car(0, 0)
  sitting.press("^")
  expect sitting.sidebar().contains("You didn't give way to a car on the ring. {in_the_way}")
  expect sitting.drive().trip().is_at_line()

  sitting.press("r >>>")
  expect sitting.sidebar().contains("Turn 5: a car was in your way.")
  expect sitting.picked_out().size == 1
  expect sitting.review().cars_wronged() == [Sighting { place: :ring(13, 0) }]
}

test "on each turn, the review picks out just the cars that she's marked for" (seed: u32) {
  set_time_limit(120s)
  var sitting = Sitting("t\r", [invented(seed)], seed), rng = random.new(seed)
  for _ in 0..40 {
    sitting.app.play([Move.ahead, :outward, :inward, :inward][rng.below(4)])
  }

  sitting.app.play(:leave)
  sitting.press("r" + "<".repeat(41))

  drive = copy sitting.drive()
  for turn in drive.turns {
    wronged = turn.before.sightings().filter(seen => {
      judge.faults(drive.junction, turn.before.student, [seen], turn.move)
        .any(fault => fault is :gave_no_way(_))
    })

    expect sitting.review().cars_wronged() == wronged
    expect sitting.picked_out().size == wronged.size
    expect wronged.is_empty() == not turn.faults.any(fault => fault is :gave_no_way(_))
    for fault in turn.faults { expect sitting.sidebar().contains(words.fault(fault)) }
    sitting.press(">")
  }
}
