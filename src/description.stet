// Reads an instructor's description of a junction. README.md gives the format.
//
// A description lists lanes from left to right and places roads on a clock face, as the instructor
// sees them. This module turns those into the lanes and hours of a Junction.
import ./junction {
  Hour, Junction, Lane, LaneCount, Priority, Road, Side, approach_lengths, hour_after,
  hours_between, max_lanes,
}
import ./route
import ./trip { Trip, along_at_exit }

// `line` is none if the mistake is something that's missing.
pub data Mistake { line: Int?, message: Text }

// A setting, such as `lanes 2`.
data Line { number: Int, word: Text, value: Text }

// The settings at the top of the file, or those of one road.
data Section { lines: List<Line> = [] }

data RoadSection { heading: Line, settings: Section = Section {} }

data Outline {
  top: Section = Section {},
  roads: List<RoadSection> = [],
  stretches: List<Line> = [],
}

// What the arrows on a ring lane say about leaving at a road.
type Leaving = must | may | no

pub fn parse(text: Str) -> Junction {
  outline = read_outline(text)
  var junction = Junction {
    name: outline.top.required("name").value,
    about: outline.top.find("about")?.value else "",
    side: read_side(outline.top.required("drive")),
    lanes: read_lane_count(outline.top.required("lanes")),
    roads: [none; 12],
    solid: [[false; max_lanes]; 12],
  }

  // Arrows name exits by number, so every exit has to be in place before they're read.
  var hours = List<Hour>()
  for road in outline.roads { hours.push(add_road(edit junction, road)) }
  if hours.size < 2 {
    fail Mistake { line: none, message: "a junction needs at least two roads" }
  }

  if junction.exits_from(0).is_empty() { fail Mistake { line: none, message: "no road leads out" } }
  for index, road in outline.roads { add_approach(edit junction, hours[index], road) }
  if junction.entries().is_empty() { fail Mistake { line: none, message: "no road leads in" } }

  for stretch in outline.stretches { paint_lines(edit junction, stretch) }
  for index, road in outline.roads { check_arrows(junction, hours[index], road) }
  junction
}

fn read_outline(text: Str) -> Outline {
  var outline = Outline {}
  for index, raw in text.trim_prefix("\u{feff}").lines() {
    words = raw.words().list()
    if words.is_empty() or words[0].starts_with("#") { continue }
    line = Line { number: index + 1, word: words[0], value: words[1..].join(" ") }
    match words[0] {
      "name" | "about" | "drive" | "lanes" => outline.top.add(line)
      "road" => outline.roads.push(RoadSection { heading: line })
      "lines" => outline.stretches.push(line)
      "arrows" | "solid" | "exit" | "priority" | "spiral" => {
        if outline.roads.is_empty() {
          fail line.mistake("`{line.word}` has to come after a `road`")
        }

        outline.roads[outline.roads.size - 1].settings.add(line)
      }
      else => fail line.mistake("there's no setting called `{line.word}`")
    }
  }

  outline
}

fn Line.mistake(self, message: Str) -> Mistake { Mistake { line: @number, message } }

fn Section.add(edit self, take line: Line) {
  if line.word == "spiral" {
    if not line.value.is_empty() { fail line.mistake("write `spiral` alone on its line") }
  } else if line.value.is_empty() {
    fail line.mistake("`{line.word}` needs a value")
  }

  if @find(line.word) is some(earlier) {
    fail line.mistake("`{line.word}` was already given on line {earlier.number}")
  }

  @lines.push(line)
}

fn Section.find(self, word: Str) -> read Line? { @lines.first_where(line => line.word == word) }

fn Section.required(self, word: Str) -> read Line {
  @find(word) else fail Mistake { line: none, message: "there's no `{word}` line" }
}

fn read_side(line: Line) -> Side {
  Side.from_name(line.value) else fail line.mistake("write `drive left` or `drive right`")
}

fn read_lane_count(line: Line) -> LaneCount {
  if line.value.to_int() is some(lanes) and 1 <= lanes <= max_lanes { return lanes }
  fail line.mistake("the ring can have from 1 to {max_lanes} lanes")
}

fn read_hour(line: Line, word: Str, side: Side) -> Hour {
  if word.to_int() is some(clock) and 1 <= clock <= 12 { return side.clock_hour(clock % 12) }
  fail line.mistake("`{word}` isn't an hour from 1 to 12")
}

// Splits `a | b`, which runs from left to right, into its parts from the kerb inward.
fn from_kerb(value: Str, side: Side) -> List<Text> {
  var parts: List<Text> = value.split('|').map(part => copy part.trim())
  if side is :right { parts.reverse() }
  parts
}

// Adds the road with its way out, and returns where it joins.
fn add_road(edit junction: Junction, section: RoadSection) -> Hour {
  heading = section.heading
  (clock, some(name)) = heading.value.cut(' ')
    else fail heading.mistake("write the road's hour and then its name, as in `road 6 Mill Lane`")

  hour = read_hour(heading, clock, junction.side)
  for hours in [-1, 0, 1] {
    if junction.roads[hour_after(hour, hours)] is some(other) {
      fail heading.mistake("this road has to be at least two hours from {other.name}")
    }
  }

  var road = Road { name, arrows: [] }
  if section.settings.find("exit") is some(line) {
    (road.exit_lanes, road.exit_only_lanes) = read_exit(junction, line)
  }

  if section.settings.find("spiral") is some(line) {
    if road.exit_only_lanes == 0 {
      fail line.mistake("a spiral needs a lane that `must` leave at this road")
    }

    road.is_spiral = true
  }

  if section.settings.find("priority") is some(line) {
    road.priority = Priority.from_name(line.value)
      else fail line.mistake("the priority is `ring`, `stop` or `entering`")
  }

  junction.roads[hour] = road
  hour
}

// Returns how many ring lanes may leave, and how many have to.
fn read_exit(junction: Junction, line: Line) -> (LaneCount, LaneCount) {
  if line.value == "none" { return (0, 0) }
  parts = from_kerb(line.value, junction.side)
  lanes = parts.filter_map(part => Leaving.from_name(part))
  if parts.size != junction.lanes or lanes.size != parts.size {
    fail line.mistake("write `must`, `may` or `no` for each lane of the ring, with | between them")
  }

  if not lanes.map(lane => Int(lane)).is_sorted() {
    fail line.mistake("from the outer lane inward, the order has to be `must`, `may`, `no`")
  }

  if lanes.all(lane => lane is :must) { fail line.mistake("one lane has to carry on around") }
  (lanes.count(lane => lane is not :no), lanes.count(lane => lane is :must))
}

fn add_approach(edit junction: Junction, hour: Hour, section: RoadSection) {
  line = section.settings.find("arrows") else Line { ..section.heading, value: "any" }
  exit_count = junction.exits_from(hour).size
  lanes: List<Text> = if line.value == "none" { [] } else { from_kerb(line.value, junction.side) }
  if lanes.size > junction.lanes { fail line.mistake("this road has more lanes than the ring") }
  if lanes.is_empty() and not junction.has_exit(hour) {
    fail line.mistake("this road leads neither in nor out")
  }

  edit road = junction.roads[hour] else panic("the road was added before its approach")
  for lane in lanes { road.arrows.push(read_arrows(line, lane, exit_count)) }
  if section.settings.find("solid") is some(solid) {
    road.solid_lengths = read_solid_lengths(solid, lanes.size)
  }
}

fn read_arrows(line: Line, lane: Str, exit_count: Size) -> List<Int> {
  if lane == "any" { return List.filled_by(exit_count, index => index + 1) }
  if lane.is_empty() { fail line.mistake("each lane needs at least one exit") }
  var numbers = List<Int>()
  for word in lane.words() {
    number = word.to_int() else fail line.mistake("`{word}` isn't an exit's number")
    if not 1 <= number <= exit_count {
      fail line.mistake("there's no exit {number}, since the last one is {exit_count}")
    }

    numbers.push_unique(number)
  }

  numbers.sorted()
}

// A drive starts in the kerb lane, so the lines have to leave room to get over to any other.
fn read_solid_lengths(line: Line, lanes: Size) -> Size {
  if lanes < 2 {
    fail line.mistake("`solid` is for the lines between two or more approach lanes")
  }

  most = approach_lengths - lanes
  if line.value.to_int() is some(lengths) and 0 <= lengths <= most { return lengths }
  fail line.mistake("with {lanes} lanes, the lines can be solid for 0 to {most} lengths")
}

// Reads a line such as `lines 6 to 9 solid | broken`.
fn paint_lines(edit junction: Junction, line: Line) {
  words = line.value.words().list()
  [from, "to", to, _, ..] = words else fail line.mistake("write it as in `lines 6 to 9 solid`")
  start = read_hour(line, from, junction.side)
  end = read_hour(line, to, junction.side)
  if junction.lanes < 2 {
    fail line.mistake("a ring with one lane has no lines between lanes")
  }

  var kinds = from_kerb(words[3..].join(" "), junction.side)
  if kinds.size == 1 { kinds = List.filled(junction.lanes - 1, kinds[0]) }
  if kinds.size != junction.lanes - 1 or kinds.any(kind => kind != "solid" and kind != "broken") {
    fail line.mistake("write `solid` or `broken`, once for all the lines or once for each")
  }

  for hours in 0..hours_between(start, end) {
    for lane, kind in kinds {
      junction.solid[hour_after(start, hours)][lane] = kind == "solid"
    }
  }
}

// An arrow is a promise to the student, so the ring's markings have to let her keep to it.
fn check_arrows(junction: Junction, entry: Hour, section: RoadSection) {
  line = section.settings.find("arrows") else section.heading
  exits = junction.exits_from(entry)
  for lane, numbers in junction.road(entry).arrows {
    at_line = Trip { ..Trip.start(entry, lane), along: -1 }
    for number in numbers {
      if not route.can_reach(junction, at_line, along_at_exit(entry, exits[number - 1], 0)) {
        fail line.mistake(
          "a lane here is for exit {number}, but the markings leave it no way there"
        )
      }
    }
  }
}
