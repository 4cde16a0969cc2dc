// Where everything is on a plan of the junction, seen from above with the student's road at the
// bottom. The unit is the height of a terminal's row, the island is at (0, 0), and y grows
// downward.
import math { tau }
import ./junction { Hour, Junction, approach_lengths, hour_after }
import ./ring { lap_lengths, middle_spot }
import ./trip { Place }

pub const lane_width = 2.0

// The smallest island that leaves room for 24 cars in the inner lane.
const smallest_island = 5.0

pub data Point { x: F64, y: F64 }

pub data Plan { junction: read Junction, entry: Hour, outer_radius: F64 }

pub fn Plan.new(junction: Junction, entry: Hour) -> Plan {
  var radius = smallest_island + lane_width * F64(junction.lanes)
  while do_roads_overlap(junction, radius) { radius += 1.0 }
  Plan { junction, entry, outer_radius: radius }
}

// Whether any road's way in would run into the next road's way out, on a ring of this size.
fn do_roads_overlap(junction: Junction, radius: F64) -> Bool {
  for hour in 0..12 {
    for hours in 2..6 {
      way_in = lane_width * F64(junction.entry_lanes(hour))
      way_out = lane_width * F64(junction.exit_lanes(hour_after(hour, hours)))
      if (way_in / radius).asin() + (way_out / radius).asin() > tau * F64(hours) / 12.0 {
        return true
      }
    }
  }

  false
}

pub fn Plan.island_radius(self) -> F64 { @outer_radius - lane_width * F64(@junction.lanes) }

// `depth` is in lanes from the outer kerb, so the middle of lane 0 is at 0.5.
pub fn Plan.on_ring(self, spot: F64, depth: F64) -> Point {
  @turned(spot, @outer_radius - lane_width * depth, 0.0)
}

// `lengths` is from the ring. `across` is in lanes from the road's centre line, and is positive on
// the side that leads in.
pub fn Plan.on_road(self, hour: Hour, lengths: F64, across: F64) -> Point {
  @turned(F64(middle_spot(hour)), @outer_radius + lengths * @car_length(hour), across * lane_width)
}

// A car takes one row, or three columns, whichever way its road runs.
fn Plan.car_length(self, hour: Hour) -> F64 {
  direction = @turned(F64(middle_spot(hour)), 1.0, 0.0)
  1.0 / max(direction.x.abs() / 1.5, direction.y.abs())
}

// The point that's `out` from the island toward a spot, and then `onward` in the way that the
// ring's traffic goes there.
fn Plan.turned(self, spot: F64, out: F64, onward: F64) -> Point {
  angle = (spot - F64(middle_spot(@entry))) * tau / F64(lap_lengths)
  x = out * angle.sin() + onward * angle.cos()
  Point {
    x: if @junction.side is :left { -x } else { x },
    y: out * angle.cos() - onward * angle.sin(),
  }
}

pub fn Plan.centre_of(self, place: Place) -> Point {
  match place {
    :ring(spot, lane) => @on_ring(F64(spot), F64(lane) + 0.5)
    :approach(hour, lane, lengths) => {
      @on_road(hour, F64(lengths), F64(@junction.entry_lanes(hour) - lane) - 0.5)
    }
    :away(hour, lane, lengths) => {
      @on_road(hour, F64(lengths), F64(lane - @junction.exit_lanes(hour)) + 0.5)
    }
  }
}

// The arrow for the way that a car points at this place.
pub fn Plan.heading(self, place: Place) -> Str {
  match place {
    :ring(spot, _) => arrow_toward(@turned(F64(spot), 0.0, 1.0))
    :approach(hour, _, _) => arrow_toward(@turned(F64(middle_spot(hour)), -1.0, 0.0))
    :away(hour, _, _) => @arrow_to_exit(hour)
  }
}

pub fn Plan.arrow_to_exit(self, hour: Hour) -> Str {
  arrow_toward(@turned(F64(middle_spot(hour)), 1.0, 0.0))
}

fn arrow_toward(direction: Point) -> Str {
  eighths = (direction.y.atan2(direction.x) * 8.0 / tau).round().to_int_clamped(-4, 4)
  ["→", "↘", "↓", "↙", "←", "↖", "↑", "↗"][eighths.floor_mod(8)]
}

// How much of each road is drawn.
pub const road_lengths = F64(approach_lengths) + 1.4

// Whether a point is on one of the roads or in its mouth, kerbs included.
pub fn Plan.is_on_a_road(self, point: Point) -> Bool {
  for hour in 0..12 {
    if @junction.roads[hour] is none { continue }
    out = point.dot(@turned(F64(middle_spot(hour)), 1.0, 0.0))
    across = point.dot(@turned(F64(middle_spot(hour)), 0.0, 1.0)) / lane_width
    is_beside =
      -F64(@junction.exit_lanes(hour)) - 0.01 < across < F64(@junction.entry_lanes(hour)) + 0.01
    if is_beside and 0.0 < out <= @outer_radius + road_lengths * @car_length(hour) { return true }
  }

  false
}

pub fn Plan.is_outside_ring(self, point: Point) -> Bool { point.dot(point).sqrt() >= @outer_radius }

pub fn Plan.is_paved(self, point: Point) -> Bool {
  radius = point.dot(point).sqrt()
  radius >= @island_radius() and (radius <= @outer_radius or @is_on_a_road(point))
}

fn Point.dot(self, other: Point) -> F64 { @x * other.x + @y * other.y }

// The column and row that a point falls in, counted from the island's. A cell is half as wide as it
// is tall.
pub fn Point.cell(self) -> (Int, Int) { (nearest(2.0 * @x), nearest(@y)) }

// Sines and cosines are slightly off, so this leans one way to make halves round alike.
pub fn nearest(value: F64) -> Int {
  (value + 0.501).floor().to_int() else panic("a plan is finite")
}
