// The spots around the ring, and where a road meets it.
//
// Traffic passes a road at three spots in a row: its exit, the middle of its mouth, and its entry.
// These functions go by the hour alone, whether or not a road joins there.
import ./junction { Hour, Junction, LaneCount }

// Each lane of the ring holds two cars to the hour.
pub const lap_lengths = 24

pub type Spot = Int where 0 <= it < lap_lengths

pub fn exit_spot(hour: Hour) -> Spot { (middle_spot(hour) + lap_lengths - 1) % lap_lengths }

pub fn middle_spot(hour: Hour) -> Spot { 2 * hour }

pub fn entry_spot(hour: Hour) -> Spot { middle_spot(hour) + 1 }

// The hour whose exit or middle is at this spot.
pub fn hour_at(spot: Spot) -> Hour {
  claim spot == exit_spot(result) or spot == middle_spot(result)

  (spot + 1) / 2 % 12
}

// The hour whose exit is at this spot, or none in the middle of a mouth.
pub fn exit_hour_at(spot: Spot) -> Hour? {
  claim every hour: Hour { (result == hour) == (spot == exit_spot(hour)) }

  if spot % 2 == 1 { hour_at(spot) } else { none }
}

// The hour whose middle or entry is at this spot. The ring's lines run from one middle to the next.
pub fn hour_of_lines_at(spot: Spot) -> Hour { spot / 2 }

// How many lanes nearer the kerb the ring's lanes wind, between this spot and the next.
pub fn winding(junction: Junction, spot: Spot) -> LaneCount {
  if exit_hour_at(spot) is some(hour) { junction.spiral_lanes(hour) } else { 0 }
}
