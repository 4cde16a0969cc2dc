// Looks back over a drive: what's worth a second look, and a replay of each such thing.
import ./drive { Drive }
import ./route
import ./scene { Scene }
import ./trip { Trip }

// A replay starts this many turns before the choice that it's about.
const lead_in_turns = 3

// `turn` is the move that lost the exit for that lap. If she had been in a lane that led there,
// `left_lane_at` is the earlier turn on which she moved out of it.
pub data Miss { turn: Size, lap: Int, left_lane_at: Size? }

pub type Topic = miss(Miss) | faults(turn: Size) | whole_drive

pub type Review {
  pub readonly drive: Drive,
  pub readonly topics: List<Topic>,
  pub readonly selected: Size = 0,
  // The scene on the screen is the one before this turn.
  pub readonly turn: Size = 0,
  pub readonly is_playing: Bool = false,
}

// Opens on the first miss, if there is one.
pub fn Review.new(take drive: Drive) -> Review {
  topics = topics_of(drive)
  var review = Review { drive, topics }
  review.select(review.topics.find_where(topic => topic is :miss(_)) else 0)
  review
}

fn topics_of(drive: Drive) -> List<Topic> {
  // The misses in the review are exactly those in the drive's record.
  claim every topic in result {
    if topic is :miss(miss) { drive.turns.get(miss.turn)?.lost_lap == miss.lap }
  }

  claim every index, turn in drive.turns {
    if turn.lost_lap is not none {
      any topic in result { topic is :miss(miss) and miss.turn == index }
    }
  }

  var topics = List<Topic>()
  for index, turn in drive.turns {
    if turn.lost_lap is some(lap) {
      topics.push(:miss(Miss { turn: index, lap, left_lane_at: left_lane_at(drive, index, lap) }))
    }

    if not turn.faults.is_empty() { topics.push(:faults(index)) }
  }

  topics + [Topic.whole_drive]
}

// Looks no further back than the miss before, since until then she was aiming for an earlier lap.
fn left_lane_at(drive: Drive, miss: Size, lap: Int) -> Size? {
  for index in reverse 0..=miss {
    turn = drive.turns[index]
    if index < miss and turn.lost_lap is not none { return none }
    if route.lane_leads_to(drive.junction, turn.before.student.trip, drive.goal(lap)) {
      return if index < miss { index } else { none }
    }
  }

  none
}

pub fn Review.topic(self) -> Topic { @topics[@selected] }

pub fn Review.scene(self) -> read Scene { @drive.scene_at(@turn) }

// Starts the replay of a topic, which stops just before the move in question.
pub fn Review.select(edit self, index: Size) {
  @selected = index
  @turn = match @topic() {
    :miss(miss) => max((miss.left_lane_at else miss.turn) - lead_in_turns, 0)
    :faults(turn) => max(turn - lead_in_turns, 0)
    :whole_drive => 0
  }

  @is_playing = @turn < @last_turn()
}

// Where the replay stops.
pub fn Review.last_turn(self) -> Size {
  match @topic() {
    :miss(miss) => miss.turn
    :faults(turn) => turn
    :whole_drive => @drive.turns.size
  }
}

pub fn Review.play_on(edit self) {
  @step_forward()
  @is_playing = @turn < @last_turn()
}

pub fn Review.step_forward(edit self) {
  @is_playing = false
  if @turn < @drive.turns.size { @turn += 1 }
}

pub fn Review.step_back(edit self) {
  @is_playing = false
  if @turn > 0 { @turn -= 1 }
}

// In the replay of a miss, the way to her exit that was still open from the scene on the screen.
pub fn Review.open_way(self) -> List<Trip> {
  :miss(miss) = @topic() else return []
  route.way(@drive.junction, @scene().student.trip, @drive.goal(miss.lap))
}
