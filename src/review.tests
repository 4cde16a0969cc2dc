import random
import ./samples { crossroads, invented }
import ./trip { Move }

// She's asked for the third exit, which needs the inner lane and then a move outward.
fn review_of(letters: Str, exit: Int = 3) -> Review {
  Review.new(drive.driven(crossroads(), exit, letters))
}

test "the review goes back to the choice of lane, long before she passed her exit" {
  var review = review_of("aaaa a aaaa aaaaaa aaaaaa aa")
  expect review.topics == [:miss(Miss { turn: 1, lap: 0, left_lane_at: none }), :whole_drive]
  expect review.is_playing and review.selected == 0
  review = replayed(review, 0)
  expect review.scene().student.trip.place() == :approach(6, 0, 4)
  expect review.open_way()[0].place() == :approach(6, 1, 3)
  expect review.open_way().last()?.place() == :away(3, 0, 1)

  review.step_forward()
  expect review.open_way().is_empty()
}

test "if she left a lane that led to her exit, the replay starts before that" {
  review = review_of("aaaa a i aaa a", exit: 9)
  expect review.topic() == :miss(Miss { turn: 8, lap: 0, left_lane_at: 5 }) and review.turn == 2
  expect review.is_playing and replayed(review, review.selected).turn == 8
}

test "a second miss isn't traced back to the move that caused the first" {
  expect review_of("aaaa a aaaa i" + "a".repeat(23), exit: 9).topics[..2] == [
    :miss(Miss { turn: 9, lap: 0, left_lane_at: none }),
    :miss(Miss { turn: 32, lap: 1, left_lane_at: none }),
  ]
}

test "driving past her exit is its own cause" {
  expect review_of("aaaa a aaaa a", exit: 9).topic()
    == :miss(Miss { turn: 9, lap: 0, left_lane_at: none })
}

test "each replay stops just before its own move, with two misses and a fault in one drive" {
  review = review_of("aaaa a aaaa aaaaaa aaaaaa aaaaaa aaaaaa aaaaaa aaaaaa i aaaa")
  expect List.filled_by(review.topics.size, index => replayed(review, index).turn)
    == [1, 45, 45, 50]
  expect replayed(review, 0).better_move() == :inward
    and replayed(review, 1).better_move() == :leave
  expect replayed(review, 3).better_move() is none
}

test "faults are listed in order, and a clean drive has just its replay" {
  expect review_of("iaa o").topics[1..] == [:faults(3), :whole_drive]

  var clean = review_of("aaaa a aaaa l", exit: 9)
  expect clean.topics == [:whole_drive] and clean.is_playing
  clean = replayed(clean, 0)
  clean.step_forward()
  expect clean.turn == 10 and clean.scene().student.trip.has_left()
}

// Whether keeping to her lane from that turn would have let her take her exit on that lap.
fn leads_straight_to(drive: Drive, turn: Size, lap: Int) -> Bool {
  var trip = drive.scene_at(turn).student.trip
  while trip.lap() <= lap and not trip.has_left() {
    if trip.after_lawful(drive.junction, :leave) is some(left)
        and left.hour() == drive.exit
        and left.lap() == lap {
      return true
    }

    trip = trip.after(drive.junction, :ahead) else panic("she can always go ahead")
  }

  false
}

test "whenever her exit is out of reach, the review has the move that lost it" (seed: u32) {
  junction = invented(seed)
  entry = junction.entries()[0]
  exit = junction.exits_from(entry)[junction.road(entry).arrows[0][0] - 1]
  var drive = Drive.new(junction, entry, exit, :light, seed), rng = random.new(seed)
  for _ in 0..seed % 70 {
    if not drive.is_over() {
      _ = drive.play([Move.wait, :ahead, :ahead, :outward, :inward][rng.below(5)])
    }
  }

  var review = Review.new(drive)
  if not drive.has_arrived() and drive.outlook() is not :this_lap {
    expect review.topic() is :miss(_)
  }

  for index in 0..review.topics.size {
    review = replayed(review, index)
    :miss(miss) = review.topic() else continue
    end = review.open_way().last() else panic("there was no way before the move")
    expect end.has_left() and end.hour() == exit and end.lap() == miss.lap
    expect review.better_move() is some(move) and move != drive.turns[miss.turn].move
    review.step_forward()
    expect review.open_way().is_empty()
    if miss.left_lane_at is some(turn) {
      expect drive.turns[turn].move is :outward | :inward
      for later in turn..=miss.turn {
        expect leads_straight_to(drive, later, miss.lap) == (later == turn)
      }
    }
  }
}
