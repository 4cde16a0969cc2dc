// A roundabout's roads, lanes, markings and priorities, and how its exits are counted.
//
// Nothing here depends on the side that traffic drives on. Hours go the way that the traffic does,
// and lanes are counted from the kerb, so one side's junction is the mirror image of the other's.

pub const max_lanes = 4

// How many cars fit in an approach lane.
pub const approach_lengths = 5

// A place around the island, in twelfths of a lap.
pub type Hour = Int where 0 <= it < 12

// Lane 0 is beside the kerb, which on the ring makes it the outer lane.
pub type Lane = Int where 0 <= it < max_lanes
pub type LaneCount = Int where 0 <= it <= max_lanes

pub type Side = left | right

// Who goes first where a road joins the ring. `stop` is `ring` with a stop line.
pub type Priority = ring | stop | entering

pub data Road {
  name: Text,
  // For each approach lane, the numbers of the exits that its arrows show. A road that only leads
  // out has no approach lanes. Approach lane n leads into ring lane n.
  arrows: List<List<Int>>,
  // The lines between the approach lanes are solid for this many lengths before the ring.
  solid_lengths: Size = 0,
  priority: Priority = :ring,
  // How many ring lanes may leave here, counting from the outer one, and how many of those have to.
  exit_lanes: LaneCount = 1,
  exit_only_lanes: LaneCount = 0,
  // Whether the lanes that carry on past the exit take the place of those that have to leave.
  is_spiral: Bool = false,
} where exit_only_lanes <= exit_lanes

pub data Junction {
  name: Text,
  about: Text = "",
  side: Side,
  lanes: LaneCount,
  roads: [Road?; 12],
  // `solid[hour][lane]` is the line on the island's side of a lane, from that hour to the next.
  solid: [[Bool; max_lanes]; 12],
}

pub fn hour_after(hour: Hour, hours: Int) -> Hour { (hour + hours.floor_mod(12)) % 12 }

// Converts between an hour and its place on a clock face seen from above, in either direction.
// Traffic that keeps left goes clockwise.
pub fn Side.clock_hour(self, hour: Hour) -> Hour {
  match self {
    :left => hour
    :right => (12 - hour) % 12
  }
}

pub fn Side.opposite(self) -> Side {
  if self is :left { :right } else { :left }
}

pub fn Junction.road(self, hour: Hour) -> read Road {
  @roads[hour] else panic("no road joins at this hour")
}

pub fn Junction.entry_lanes(self, hour: Hour) -> Size {
  if @roads[hour] is some(road) { road.arrows.size } else { 0 }
}

pub fn Junction.exit_lanes(self, hour: Hour) -> LaneCount {
  if @roads[hour] is some(road) { road.exit_lanes } else { 0 }
}

pub fn Junction.has_exit(self, hour: Hour) -> Bool { @exit_lanes(hour) > 0 }

// How many lanes nearer the kerb the ring's lanes wind, between this road's exit and its middle.
pub fn Junction.spiral_lanes(self, hour: Hour) -> LaneCount {
  if @roads[hour] is some(road) and road.is_spiral { road.exit_only_lanes } else { 0 }
}

// Whether this place in the middle of a road's mouth has no lane. That's where a lane has just had
// to leave, or on a spiral, by the island.
pub fn Junction.is_hatched(self, hour: Hour, lane: Lane) -> Bool {
  road = @roads[hour] else return false
  if road.is_spiral { lane >= @lanes - road.exit_only_lanes } else { lane < road.exit_only_lanes }
}

pub fn Junction.has_spiral(self) -> Bool { @roads.any(road => road?.is_spiral == true) }

pub fn Junction.gives_priority_to_entering(self, hour: Hour) -> Bool {
  @roads[hour] is some(road) and road.priority is :entering and not road.arrows.is_empty()
}

// The roads that lead in.
pub fn Junction.entries(self) -> List<Hour> {
  var entries = List<Hour>()
  for hour in 0..12 {
    if @entry_lanes(hour) > 0 { entries.push(hour) }
  }

  entries
}

// The roads that lead out, in the order that a driver from `entry` comes to them.
pub fn Junction.exits_from(self, entry: Hour) -> List<Hour> {
  // Every way out is there, and nothing else is.
  claim every hour: Hour { result.has(hour) == @has_exit(hour) }

  // Each has one exit before it for every way out that's nearer to the entry.
  claim every index, exit in result {
    index + 1 == @exits_within(entry, hours_between(entry, exit))
  }

  claim every most in 0..=12 {
    result.count(exit => hours_between(entry, exit) <= most) == @exits_within(entry, most)
  }

  var exits = List<Hour>()
  for hours in 1..13 {
    invariant every most in 0..=12 {
      exits.count(exit => hours_between(entry, exit) <= most)
        == @exits_within(entry, min(most, hours - 1))
    }

    invariant exits.size == @exits_within(entry, hours - 1)
    invariant every hour: Hour {
      exits.has(hour) == (@has_exit(hour) and hours_between(entry, hour) < hours)
    }

    hour = hour_after(entry, hours)
    if @has_exit(hour) { exits.push(hour) }
  }

  exits
}

// The number that a driver from `entry` gives to the exit at `hour`. The first exit is 1.
pub fn Junction.exit_number(self, entry: Hour, hour: Hour) -> Size? {
  claim (result is not none) == @has_exit(hour)
  claim if result is some(number) { number == @exits_within(entry, hours_between(entry, hour)) }

  (try @exits_from(entry).find(hour)) + 1
}

// How far it is around the ring from one road to another. Back to the same road is a whole lap.
pub fn hours_between(entry: Hour, exit: Hour) -> Int {
  claim 1 <= result <= 12 and (entry + result) % 12 == exit

  (exit - entry + 11) % 12 + 1
}

// How many ways out a driver from `entry` comes to in that many hours around the ring.
pub spec fn Junction.exits_within(self, entry: Hour, hours: Int) -> Int {
  range_list(1, hours + 1).count(step => {
    @roads[(entry + step).floor_mod(12)] is some(road) and road.exit_lanes > 0
  })
}
