// Draws a plan of the junction in a terminal's cells. Lines are made of Braille dots, so that they
// can curve, and so that the picture can be read without colour.
import extra/tui { Color, Frame, Style }
import ./junction { Hour, Road }
import ./plan { Plan, Point, nearest, road_lengths }
import ./ring { exit_spot, hour_of_lines_at, lap_lengths, middle_spot, winding }
import ./trip { Place }

const grass = Color.numbered(22)
const tarmac = Color.numbered(236)
const paint = Color.numbered(252)
const faint = Color.numbered(244)
const amber = Color.numbered(220)

// Where two lines share a cell, the later one here gives it its colour.
table Ink  | color: Color {
  broken   | faint
  kerb     | Color.numbered(248)
  solid    | amber
  give_way | Color.numbered(231)
  stop     | Color.numbered(203)
}

// The two columns and four rows of dots in one cell.
data Dots { bits: u8 = 0, ink: Ink = :broken }

// A line is drawn as this many dots to a length, some of which fall together.
const dots_per_length = 24

// The part of a plan that fits in a frame. `origin` is the cell of the island's centre.
pub type Picture {
  plan: Plan,
  origin: (Int, Int),
  dots: Map<(Int, Int), Dots> = Map(),
  lettered: Set<(Int, Int)> = Set(),
}

// The island is in the middle of the frame, unless that would leave one of `in_sight` too near an
// edge. If they don't all fit, the last one wins.
pub fn Picture.new(plan: Plan, frame: Frame, in_sight: [Place]) -> Picture {
  from plan

  var x = (frame.columns - 1) / 2, y = (frame.rows - 1) / 2
  for place in in_sight {
    (column, row) = plan.centre_of(place).cell()
    x = within(x + column, frame.columns, 6) - column
    y = within(y + row, frame.rows, 1) - row
  }

  Picture { plan, origin: (x, y) }
}

// The nearest position that's `margin` from both ends, or the middle if there's no such position.
fn within(position: Int, size: Int, margin: Int) -> Int {
  if size <= 2 * margin { (size - 1) / 2 } else { position.clamp(margin, size - 1 - margin) }
}

// `exit` is picked out among the names of the roads.
pub fn Picture.draw_junction(edit self, edit frame: Frame, exit: Hour) {
  @trace_ring()
  for hour in 0..12 {
    if @plan.junction.roads[hour] is some(road) { @trace_road(hour, road) }
  }

  for row in 0..frame.rows {
    for column in 0..frame.columns { @draw_ground(edit frame, column, row) }
  }

  @draw_ring_arrows(edit frame)
  @draw_approach_arrows(edit frame)
  for hour in 0..12 {
    if @plan.junction.roads[hour] is some(road) { @draw_name(edit frame, hour, road, hour == exit) }
  }
}

// Writes on the road at a place. Three columns are free there.
pub fn Picture.mark(self, edit frame: Frame, place: Place, text: Str, style: Style) {
  (column, row) = @plan.centre_of(place).cell()
  background = if style.background is :usual { tarmac } else { style.background }
  frame.put(@origin.0 + column, @origin.1 + row, text, Style { ..style, background })
}

fn Picture.trace_ring(edit self) {
  junction = @plan.junction

  // Short dashes do for circles, but the eye needs long ones to follow a spiral.
  gap = if junction.has_spiral() { 4 } else { 9 }
  for step in 0..lap_lengths * dots_per_length {
    spot = F64(step) / F64(dots_per_length)
    if not @plan.is_on_a_road(@plan.on_ring(spot, 0.0)) { @dot(@plan.on_ring(spot, 0.0), :kerb) }

    (start, into) = (step / dots_per_length, step % dots_per_length)
    share = F64(into) / F64(dots_per_length)

    // The lines and the island wind outward for a length. In the next, the island draws back, and
    // the new lanes open beside it.
    wound = share * F64(winding(junction, start))
    opening = winding(junction, (start - 1).floor_mod(lap_lengths))
    @dot(@plan.on_ring(spot, F64(junction.lanes) - wound - (1.0 - share) * F64(opening)), :kerb)
    for lane in 0..junction.lanes - max(opening, 1) {
      depth = F64(lane + 1) - wound
      if depth < 0.0 { continue }
      if junction.solid[hour_of_lines_at(start)][lane] {
        @dot(@plan.on_ring(spot, depth), :solid)
      } else if gap <= into < dots_per_length - gap {
        @dot(@plan.on_ring(spot, depth), :broken)
      }
    }
  }
}

fn Picture.trace_road(edit self, hour: Hour, road: Road) {
  entry_lanes = road.arrows.size
  for across in -road.exit_lanes..=entry_lanes {
    is_kerb = across == 0 or across == entry_lanes or across == -road.exit_lanes

    // The kerbs start short of the road, since the ring curves away from it.
    for step in -8 * dots_per_length..=nearest(road_lengths * F64(dots_per_length)) {
      lengths = F64(step) / F64(dots_per_length)
      point = @plan.on_road(hour, lengths, F64(across))
      if is_kerb {
        if @plan.is_outside_ring(point) { @dot(point, :kerb) }
      } else if across > 0
          and road.solid_lengths > 0
          and 0.0 <= lengths < F64(road.solid_lengths) + 0.5 {
        @dot(point, :solid)
      } else if step > 0 and (step + 5) % dots_per_length < 10 {
        @dot(point, :broken)
      }
    }
  }

  // Whoever has to give way has a line across their path.
  is_on_ring = road.priority is :entering
  ring_lanes = @plan.junction.lanes - @plan.junction.spiral_lanes(hour)
  for step in 0..8 * (if is_on_ring { ring_lanes } else { entry_lanes }) {
    across = F64(step) / 8.0
    match road.priority {
      :ring => if step % 4 < 2 { @dot(@plan.on_road(hour, 0.0, across), :give_way) }
      :stop => @dot(@plan.on_road(hour, 0.0, across), :stop)
      :entering => if entry_lanes > 0 {
        @dot(@plan.on_ring(F64(middle_spot(hour)) + 0.5, across), :give_way)
      }
    }
  }
}

fn Picture.dot(edit self, point: Point, ink: Ink) {
  x = nearest(4.0 * point.x) + 2
  y = nearest(4.0 * point.y) + 2
  edit cell = @dots.get_or_insert((@origin.0 + x.floor_div(2), @origin.1 + y.floor_div(4)), Dots {})
  bits: [[u8; 4]; 2] = [[0x01, 0x02, 0x04, 0x40], [0x08, 0x10, 0x20, 0x80]]
  cell.bits |= bits[x.floor_mod(2)][y.floor_mod(4)]
  if Int(ink) > Int(cell.ink) { cell.ink = ink }
}

fn Picture.point_at(self, column: Int, row: Int) -> Point {
  Point { x: (F64(column - @origin.0) - 0.5) / 2.0, y: F64(row - @origin.1) }
}

fn Picture.draw_ground(self, edit frame: Frame, column: Int, row: Int) {
  if @dots.get((column, row)) is some(cell) {
    braille = Char.of(0x2800 + u32(cell.bits)) else panic("every pattern of dots is a character")
    frame.put(column, row, "{braille}", Style { color: cell.ink.color, background: tarmac })
  } else {
    frame.put(column, row, " ", Style {
      background: if @plan.is_paved(@point_at(column, row)) { tarmac } else { grass },
    })
  }
}

// A dot for each length, an arrow where a lane may leave, and hatching where there's no lane.
fn Picture.draw_ring_arrows(self, edit frame: Frame) {
  for spot in 0..lap_lengths {
    for lane in 0..@plan.junction.lanes {
      @mark(edit frame, :ring(spot, lane), "·", Style { color: faint })
    }
  }

  for hour in 0..12 {
    road = @plan.junction.roads[hour] else continue
    for lane in 0..road.exit_lanes {
      must_leave = lane < road.exit_only_lanes
      style = Style { color: if must_leave { amber } else { paint } }
      @mark(edit frame, :ring(exit_spot(hour), lane), @plan.arrow_to_exit(hour), style)
    }

    for lane in 0..@plan.junction.lanes {
      if @plan.junction.is_hatched(hour, lane) {
        @mark(edit frame, :ring(middle_spot(hour), lane), "╳╳", Style { color: amber })
      }
    }
  }
}

// Only the student's own road has its arrows painted.
fn Picture.draw_approach_arrows(self, edit frame: Frame) {
  exits = @plan.junction.exits_from(@plan.entry)
  for lane, numbers in @plan.junction.road(@plan.entry).arrows {
    for index, number in numbers {
      place = Place.approach(@plan.entry, lane, index + 1)
      @mark(edit frame, place, "{@plan.arrow_to_exit(exits[number - 1])}{number}", Style {
        color: paint,
      })
    }
  }
}

// An exit's number is on the island, where it's always in sight, and a road that only leads in has
// a cross. The name goes on the nearest clear grass, if there's room for it.
fn Picture.draw_name(edit self, edit frame: Frame, hour: Hour, road: Road, is_wanted: Bool) {
  style = Style {
    color: if is_wanted { amber } else { paint },
    background: grass,
    reverse: is_wanted,
  }

  number = if @plan.junction.exit_number(@plan.entry, hour) is some(n) { "{n}" } else { "×" }
  sign = @plan.on_ring(F64(middle_spot(hour)), F64(@plan.junction.lanes) + 0.8).cell()
  frame.put(@origin.0 + sign.0 - 1, @origin.1 + sign.1, " {number} ", Style { ..style, bold: true })

  (column, row) = @plan.on_road(hour, 1.0, -F64(road.exit_lanes) - 0.5).cell()
  for most_columns in [22, 10] {
    text = "{number} {tui.truncate(road.name, most_columns)}"
    width = tui.display_width(text)
    (x, y) = @clear_grass_near(frame, @origin.0 + column, @origin.1 + row, width) else continue
    frame.put(x, y, text, style)
    for taken in x - 1..=x + width { @lettered.add((taken, y)) }
    return
  }
}

fn Picture.clear_grass_near(self, frame: Frame, column: Int, row: Int, width: Int) -> (Int, Int)? {
  var starts = List<(Int, Int)>()
  for y in max(row - 3, 0)..min(row + 4, frame.rows) {
    for x in max(column - width - 6, 0)..min(column + 7, frame.columns - width + 1) {
      if @is_grass(x, y, width) { starts.push((x, y)) }
    }
  }

  starts.min_by(((x, y)) => 2 * (y - row).abs() + max(max(x - column, column - x - width + 1), 0))
}

fn Picture.is_grass(self, column: Int, row: Int, width: Int) -> Bool {
  for x in column..column + width {
    point = @point_at(x, row)
    if @dots.has((x, row)) or @lettered.has((x, row)) { return false }
    if not @plan.is_outside_ring(point) or @plan.is_on_a_road(point) { return false }
  }

  true
}
