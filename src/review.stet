// Looks back over a drive: what's worth a second look, and a replay of each such thing.
import ./car { Sighting }
import ./drive { Drive }
import ./judge
import ./route
import ./scene { Scene }
import ./trip { Move, Trip }

// A replay starts this many turns before the choice that it's about.
const lead_in_turns = 3

// `turn` is the move that lost the exit for that lap. If she had been in a lane that led there,
// `left_lane_at` is the earlier turn on which she moved out of it.
pub data Miss { turn: Size, lap: Int, left_lane_at: Size? }

pub type Topic = miss(Miss) | faults(turn: Size) | whole_drive

pub type Review {
  pub readonly drive: Drive,
  pub readonly topics: List<Topic>,
  pub readonly selected: Size = 0,
  // The scene on the screen is the one before this turn.
  pub readonly turn: Size = 0,
  pub readonly is_playing: Bool = false,
}
  claim lists_record(@topics, @drive) and @selected < @topics.size and @turn <= @drive.turns.size

  // A replay never runs past the move that it's about.
  claim if @is_playing { @turn < end_of(@topics[@selected], @drive) }

  // Looking back changes nothing.
  claim every method {
    identical(@drive, old @drive) and identical(@topics, old @topics)
  }

// Whether the misses and the faults among the topics are exactly those in the drive's record.
spec fn lists_record(topics: [Topic], drive: Drive) -> Bool {
  (every topic in topics { is_in_record(topic, drive) }) and every index, turn in drive.turns {
    (turn.lost_lap is none or any topic in topics { topic is :miss(miss) and miss.turn == index })
      and (turn.faults.is_empty() or topics.has(:faults(index)))
  }
}

spec fn is_in_record(topic: Topic, drive: Drive) -> Bool {
  match topic {
    :miss(miss) => {
      drive.turns.get(miss.turn)?.lost_lap == miss.lap and (miss.left_lane_at else -1) < miss.turn
    }
    :faults(index) => drive.turns.get(index) is some(turn) and not turn.faults.is_empty()
    :whole_drive => true
  }
}

spec fn end_of(topic: Topic, drive: Drive) -> Int {
  match topic {
    :miss(miss) => miss.turn
    :faults(turn) => turn
    :whole_drive => drive.turns.size
  }
}

// Opens on the first miss, if there is one.
pub fn Review.new(take drive: Drive) -> Review {
  claim identical(result.drive, drive)
  claim if drive.turns.any(turn => turn.lost_lap is not none) { result.topic() is :miss(_) }

  topics = topics_of(drive)
  var review = Review { drive, topics }
  review.select(review.topics.find_where(topic => topic is :miss(_)) else 0)
  review
}

fn topics_of(drive: Drive) -> List<Topic> {
  claim lists_record(result, drive) and not result.is_empty()

  var topics = List<Topic>()
  for index, turn in drive.turns {
    if turn.lost_lap is some(lap) {
      topics.push(:miss(Miss { turn: index, lap, left_lane_at: left_lane_at(drive, index, lap) }))
    }

    if not turn.faults.is_empty() { topics.push(:faults(index)) }
  }

  topics + [Topic.whole_drive]
}

// Looks no further back than the miss before, since until then she was aiming for an earlier lap.
fn left_lane_at(drive: Drive, miss: Size, lap: Int) -> Size? {
  claim (result else -1) < miss

  for index in reverse 0..=miss {
    turn = drive.turns[index]
    if index < miss and turn.lost_lap is not none { return none }
    if route.lane_leads_to(drive.junction, turn.before.student.trip, drive.goal(lap)) {
      return if index < miss { index } else { none }
    }
  }

  none
}

pub fn Review.topic(self) -> Topic { @topics[@selected] }

pub fn Review.scene(self) -> read Scene { @drive.scene_at(@turn) }

// Starts the replay of a topic, which stops just before the move in question.
pub fn Review.select(edit self, index: Size) {
  require index < @topics.size
  claim @selected == index and @turn <= @last_turn() and @is_playing == (@turn < @last_turn())

  @is_playing = false
  @selected = index
  @turn = match @topic() {
    :miss(miss) => max((miss.left_lane_at else miss.turn) - lead_in_turns, 0)
    :faults(turn) => max(turn - lead_in_turns, 0)
    :whole_drive => 0
  }

  @is_playing = @turn < @last_turn()
}

// Where the replay stops.
pub fn Review.last_turn(self) -> Size {
  match @topic() {
    :miss(miss) => miss.turn
    :faults(turn) => turn
    :whole_drive => @drive.turns.size
  }
}

pub fn Review.play_on(edit self) {
  @step_forward()
  @is_playing = @turn < @last_turn()
}

pub fn Review.step_forward(edit self) {
  @is_playing = false
  if @turn < @drive.turns.size { @turn += 1 }
}

pub fn Review.step_back(edit self) {
  @is_playing = false
  if @turn > 0 { @turn -= 1 }
}

// In the replay of a miss, the way to her exit that was still open from the scene on the screen.
pub fn Review.open_way(self) -> List<Trip> {
  // It's shown whenever there is one. It breaks no marking, and ends at her exit on the lost lap.
  spec trip = @drive.trip_at(@turn)
  claim if @topic() is :miss(miss)
      and route.has_way_on_lap(@drive.junction, trip, @drive.exit, miss.lap) {
    result.last() is some(end)
      and end.hour() == @drive.exit
      and end.lap() == miss.lap
      and route.is_way(@drive.junction, trip, result, end.along)
  } else {
    result.is_empty()
  }

  :miss(miss) = @topic() else return []
  route.way(@drive.junction, @scene().student.trip, @drive.goal(miss.lap))
}

// If her move from the scene on the screen lost her exit, a move that would have kept it.
pub fn Review.better_move(self) -> Move? {
  claim if @drive.turns.get(@turn) is some(turn) and turn.lost_lap is some(lap) {
    result is some(move)
      and move != turn.move
      and route.keeps_way(@drive.junction, @drive.trip_at(@turn), move, @drive.goal(lap))
  } else {
    result is none
  }

  lap = try @drive.turns.get(@turn)?.lost_lap
  route.next_move(@drive.junction, @scene().student.trip, @drive.goal(lap))
}

// The cars that her move from the scene on the screen should have given way to.
pub fn Review.cars_wronged(self) -> List<Sighting> {
  turn = @drive.turns.get(@turn) else return []
  judge.cars_wronged(@drive.junction, @scene().student, @scene().sightings(), turn.move)
}

// A topic's replay, left to run until it stops. The screen does the same, a turn to each beat.
pub fn replayed(take review: Review, index: Size) -> Review {
  require index < review.topics.size
  claim terminates
  claim identical(result.drive, (old review).drive) and result.topic() == (old review).topics[index]

  // The replay of a miss ends on a scene from which there was a way, just before one with none.
  claim if result.topic() is :miss(miss) {
    drive = result.drive
    result.turn == miss.turn
      and route.has_way_on_lap(drive.junction, result.scene().student.trip, drive.exit, miss.lap)
      and not route.has_way_on_lap(
        drive.junction,
        drive.trip_at(miss.turn + 1),
        drive.exit,
        miss.lap,
      )
      and not result.open_way().is_empty()
      and result.better_move() is not none
  }

  claim if result.topic() is :faults(turn) { result.turn == turn }
  claim if result.topic() is :whole_drive { result.turn == result.drive.turns.size }

  review.select(index)
  while review.is_playing {
    invariant review.selected == index and review.turn <= review.last_turn()
    invariant review.is_playing == (review.turn < review.last_turn())
    decreases review.last_turn() - review.turn

    review.play_on()
  }

  review
}
