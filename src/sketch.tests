// A second statement of the markings and the give-way rules, as README.md, NOTES.md and the help
// screen give them, for model.tests to compare the program with. It shares no code with the
// program, and keeps to an instructor's terms: places are on the clock face, and lanes are columns
// from the driver's left, on either side of the road.
import random

pub data RoadSketch {
  clock: Int,
  arrows: List<List<Int>>,
  solid: Int,
  priority: Text,
  exit: List<Text>,
  is_spiral: Bool,
}

pub data Stretch { from: Int, to: Int, kinds: List<Text> }

pub data Sketch { keeps_left: Bool, lanes: Int, roads: List<RoadSketch>, stretches: List<Stretch> }

// A place on the ring is a half hour on the clock face.
pub type Position =
  | coming(clock: Int, column: Int, lengths: Int)
  | circling(half_hour: Int, column: Int)
  | gone(clock: Int)

// `arrows` are those of the lane that she's coming in by, and `driven` is her lengths on the ring.
pub data Learner { position: Position, from: Int, arrows: List<Int>, driven: Int = 0 }

pub type Steering = straight | left | right | exit

// `broken` names the marking that the move breaks.
pub data Outcome { learner: Learner, broken: Text? = none }

// Keeping left, traffic goes clockwise and the island is to the right. So this is both the step to
// the next half hour, and the step to the next column toward the island.
pub fn Sketch.turn(self) -> Int {
  if @keeps_left { 1 } else { -1 }
}

pub fn Sketch.onward(self, half_hour: Int, lengths: Int) -> Int {
  (half_hour + lengths * @turn()).floor_mod(24)
}

pub fn Sketch.road(self, clock: Int) -> read RoadSketch {
  @roads.first_where(road => road.clock == clock) else panic("no such road")
}

// The road whose way out is at this place, just before its middle.
pub fn Sketch.exit_at(self, half_hour: Int) -> read RoadSketch? {
  @roads.first_where(road => {
    @onward(2 * road.clock, -1) == half_hour and road.exit.any(word => word != "no")
  })
}

// What the ring's arrows say here: must, may or no.
pub fn Sketch.leaving(self, half_hour: Int, column: Int) -> Text {
  if @exit_at(half_hour) is some(road) { road.exit[column] } else { "no" }
}

// How many columns to the right a lane that carries on has moved, one length after this place.
// Past a spiral's exit, it's nearer the kerb by one for each lane that must leave.
fn Sketch.drift(self, half_hour: Int) -> Int {
  road = @exit_at(half_hour) else return 0
  if road.is_spiral { -@turn() * road.exit.count(word => word == "must") } else { 0 }
}

// The ring's column that an approach lane leads into, which is as far from the kerb.
pub fn Sketch.joins(self, clock: Int, column: Int) -> Int {
  if @keeps_left { column } else { column + @lanes - @road(clock).arrows.size }
}

// Drives around from where she joined, and counts the ways out in her first so many lengths.
pub fn Sketch.exits_in(self, from: Int, lengths: Int) -> Int {
  var count = 0
  for length in 0..lengths {
    if @exit_at(@onward(2 * from, 1 + length)) is not none { count += 1 }
  }

  count
}

// Whether the line to the right of a column is solid for the next length. A later `lines` wins.
fn Sketch.is_solid(self, half_hour: Int, column: Int) -> Bool {
  var is_solid = false
  for stretch in @stretches {
    var painting = 2 * stretch.from % 24
    loop {
      if painting == half_hour { is_solid = stretch.kinds[column] == "solid" }
      painting = @onward(painting, 1)
      if painting == 2 * stretch.to % 24 { break }
    }
  }

  is_solid
}

pub fn Sketch.start(self, road: RoadSketch) -> Learner {
  column = if @keeps_left { 0 } else { road.arrows.size - 1 }
  Learner {
    position: :coming(road.clock, column, 5),
    from: road.clock,
    arrows: road.arrows[column],
  }
}

// None if there's no road where she steers.
pub fn Sketch.drive(self, learner: Learner, steering: Steering) -> Outcome? {
  shift = if steering is :left { -1 } else if steering is :right { 1 } else { 0 }
  match learner.position {
    :gone(_) => none
    :coming(_, _, _) if steering is :exit => none
    :coming(clock, column, 1) => {
      if shift != 0 { return none }
      position = Position.circling(@onward(2 * clock, 1), @joins(clock, column))
      Outcome { learner: Learner { ..learner, position } }
    }
    :coming(clock, column, lengths) => {
      arrows = try @road(clock).arrows.get(column + shift)
      position = Position.coming(clock, column + shift, lengths - 1)
      is_solid = shift != 0 and lengths - 1 <= @road(clock).solid
      Outcome {
        learner: Learner { ..learner, position, arrows },
        broken: if is_solid { "solid_line" } else { none },
      }
    }
    :circling(half_hour, column) => {
      if steering is :exit or (shift == 0 and @leaving(half_hour, column) == "must") {
        return @leave(learner, half_hour, column)
      }

      if not 0 <= column + shift < @lanes { return none }
      if @leaving(half_hour, column + shift) == "must" { return none }
      position = Position.circling(@onward(half_hour, 1), column + shift + @drift(half_hour))
      is_solid = shift != 0 and @is_solid(half_hour, min(column, column + shift))
      Outcome {
        learner: Learner { ..learner, position, driven: learner.driven + 1 },
        broken: if is_solid { "solid_line" } else { none },
      }
    }
  }
}

fn Sketch.leave(self, learner: Learner, half_hour: Int, column: Int) -> Outcome? {
  road = try @exit_at(half_hour)
  is_shown = learner.driven >= 24 or learner.arrows.has(@exits_in(learner.from, learner.driven + 1))
  Outcome {
    learner: Learner { ..learner, position: :gone(road.clock) },
    broken: match road.exit[column] {
      "no" => "ring_arrows"
      "may" if not is_shown => "entry_arrows"
      else => none
    },
  }
}

// Whether a signal to that side switches itself off as she drives from one place to the next.
pub fn Sketch.cancels(self, signals_left: Bool, from: Position, to: Position) -> Bool {
  :circling(half_hour, column) = from else return false
  signals_left == @keeps_left and @leaving(half_hour, column) != "no" and to is :circling(_, _)
}

// A place that she has to look at before a move. A car there doesn't count if it has stopped and
// only `if_moving` does, or if it shows that it will leave by the exit at `unless_leaving_at`.
pub data Glance {
  at: Position,
  duty: Text,
  if_moving: Bool = false,
  unless_leaving_at: Int? = none,
}

pub fn Sketch.glances(self, from: Position, to: Position) -> List<Glance> {
  match (from, to) {
    (:coming(clock, column, lengths), :coming(_, new_column, _)) if new_column != column => [
      Glance { at: :coming(clock, new_column, lengths - 1), duty: "lane_traffic" },
      Glance { at: :coming(clock, new_column, lengths), duty: "lane_traffic" },
      Glance { at: :coming(clock, new_column, lengths + 1), duty: "lane_traffic", if_moving: true },
    ]
    (:coming(clock, _, _), :circling(half_hour, column)) => @joining(clock, half_hour, column)
    (:circling(half_hour, column), :circling(_, new_column)) => {
      @passing_a_mouth(half_hour, new_column) + @changing(half_hour, column, new_column)
    }
    (:circling(half_hour, column), :gone(_)) => @turning_off(half_hour, column)
    else => []
  }
}

// The ring's columns between this one and the kerb.
fn Sketch.outside(self, column: Int) -> List<Int> {
  List.filled_by(@lanes, each => each).filter(each => (column - each).sign() == @turn())
}

// The place one length back whose lane becomes this column.
fn Sketch.feeding(self, half_hour: Int, column: Int) -> (Int, Int) {
  behind = @onward(half_hour, -1)
  (behind, column - @drift(behind))
}

fn Sketch.joining(self, clock: Int, half_hour: Int, column: Int) -> List<Glance> {
  if @road(clock).priority == "entering" { return [] }
  middle = @onward(half_hour, -1)
  (@outside(column) + [column]).flat_map(crossed => {
    (exit, feeder) = @feeding(middle, crossed)
    [
      Glance { at: :circling(half_hour, crossed), duty: "ring_traffic" },
      Glance { at: :circling(middle, crossed), duty: "ring_traffic" },
      Glance { at: :circling(exit, feeder), duty: "ring_traffic", unless_leaving_at: exit },
    ]
  })
}

fn Sketch.passing_a_mouth(self, half_hour: Int, new_column: Int) -> List<Glance> {
  var glances = List<Glance>()
  for road in @roads {
    if road.priority != "entering" or 2 * road.clock % 24 != half_hour { continue }
    for column in 0..road.arrows.size {
      if @outside(new_column).has(@joins(road.clock, column)) { continue }
      for lengths in [1, 2] {
        glances.push(Glance { at: :coming(road.clock, column, lengths), duty: "entering_traffic" })
      }
    }
  }

  glances
}

fn Sketch.changing(self, half_hour: Int, column: Int, new_column: Int) -> List<Glance> {
  (_, beside) = @feeding(@onward(half_hour, 1), new_column)
  if beside == column { return [] }
  (behind, feeder) = @feeding(half_hour, beside)
  var glances: List<Glance> = [
    Glance { at: :circling(@onward(half_hour, 1), new_column), duty: "lane_traffic" },
    Glance {
      at: :circling(half_hour, beside),
      duty: "lane_traffic",
      unless_leaving_at: if @outside(column).has(beside) { half_hour } else { none },
    },
    Glance {
      at: :circling(behind, feeder),
      duty: "lane_traffic",
      if_moving: true,
      unless_leaving_at: behind,
    },
  ]

  if @leaving(half_hour, column) != "must" { return glances }
  for further in 0..@lanes {
    if further != beside and @leaving(half_hour, further) == "may" {
      glances.push(Glance { at: :circling(half_hour, further), duty: "leaving_traffic" })
    }
  }

  glances
}

fn Sketch.turning_off(self, half_hour: Int, column: Int) -> List<Glance> {
  @outside(column).flat_map(crossed => {
    level = Glance {
      at: :circling(half_hour, crossed),
      duty: "traffic_across_exit",
      unless_leaving_at: half_hour,
    }

    [level, Glance { ..level, at: :circling(@onward(half_hour, -1), crossed), if_moving: true }]
  })
}

// Whether she has to give way to a car that's at the place she glances at.
pub fn Sketch.counts(self, glance: Glance, signals_to_kerb: Bool, is_moving: Bool) -> Bool {
  if glance.if_moving and not is_moving { return false }
  exit = glance.unless_leaving_at else return true
  :circling(_, column) = glance.at else return true
  not (@leaving(exit, column) == "must" or (@leaving(exit, column) == "may" and signals_to_kerb))
}

pub fn Sketch.description(self) -> Text {
  var text = "name Sketch\ndrive {if @keeps_left { "left" } else { "right" }}\nlanes {@lanes}\n"
  for road in @roads {
    text.add("road {road.clock} Road {road.clock}\npriority {road.priority}\n")
    arrows = road.arrows.map(lane => lane.map(number => "{number}").join(" ")).join(" | ")
    text.add("arrows {if road.arrows.is_empty() { "none" } else { arrows }}\n")
    text.add("exit {road.exit.join(" | ")}\n")
    if road.is_spiral { text.add("spiral\n") }
    if road.solid > 0 { text.add("solid {road.solid}\n") }
  }

  for stretch in @stretches {
    text.add("lines {stretch.from} to {stretch.to} {stretch.kinds.join(" | ")}\n")
  }

  text
}

// The only mistake that this can have is an arrow with no way to follow it.
pub fn any_sketch(edit rng: random.Rng, keeps_left: Bool, lanes: Int, may_spiral: Bool) -> Sketch {
  var hours: List<Int> = [0]
  while hours[hours.size - 1] <= 7 { hours.push(hours[hours.size - 1] + 2 + rng.below(2)) }

  // The first road leads both ways, and a road that doesn't lead out leads in.
  leads_out = List.filled_by(hours.size, index => index == 0 or not rng.chance(0.15))
  exit_count = leads_out.count(does => does)
  first_clock = rng.below(12)
  var sketch = Sketch { keeps_left, lanes, roads: [], stretches: [] }
  for index, hour in hours {
    may = if leads_out[index] { 1 + rng.below(lanes) } else { 0 }
    most = min(may, lanes - 1)
    is_spiral = may_spiral and most > 0 and rng.chance(0.4)
    must = if is_spiral {
      1 + rng.below(most)
    } else if rng.chance(0.3) {
      rng.below(most + 1)
    } else {
      0
    }

    var exit: List<Text> = List.filled_by(lanes, lane => {
      if lane < must { "must" } else if lane < may { "may" } else { "no" }
    })

    fewest = if index == 0 or may == 0 { 1 } else { 0 }
    width = if rng.chance(0.5) { lanes } else { max(rng.below(lanes + 1), fewest) }
    var arrows = List
      .filled_by(width, lane => {
        [min(1 + lane + rng.below(2), exit_count), min(1 + lane + rng.below(4), exit_count)]
      })
      .map(pair => copy pair[..])

    if not keeps_left {
      exit.reverse()
      arrows.reverse()
    }

    sketch.roads.push(RoadSketch {
      clock: (first_clock + hour) % 12 + 1,
      arrows,
      solid: if width > 1 { rng.below(6 - width) } else { 0 },
      priority: ["ring", "stop", "entering"][rng.below(3)],
      exit,
      is_spiral,
    })
  }

  for _ in 0..if lanes > 1 { rng.below(4) } else { 0 } {
    kinds: List<Text> = List.filled_by(lanes - 1, _ => ["solid", "broken"][rng.below(2)])
    sketch.stretches.push(Stretch { from: 1 + rng.below(12), to: 1 + rng.below(12), kinds })
  }

  sketch
}
