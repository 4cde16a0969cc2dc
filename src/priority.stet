// Who has to give way to whom. The rules are the same for every driver, and use only what can be
// seen from the driver's seat.
part priority_proofs

import ./car { Car, Sighting }
import ./junction { Hour, Junction, Lane, max_lanes }
import ./ring { Spot, exit_hour_at, lap_lengths, middle_spot, winding }
import ./trip { Move, Place, Trip }

// The traffic that a driver has to give way to.
pub type Duty =
  | ring_traffic
  | entering_traffic
  | lane_traffic
  | traffic_across_exit
  | leaving_traffic

// Why a driver who moves from one place to the next has to let `other` go first, if they do.
pub fn duty_to(junction: Junction, from: Place, to: Place, other: Sighting) -> Duty? {
  match (from, to) {
    (:approach(hour, _, _), :ring(spot, lane)) => {
      if ring_goes_first(junction, hour, spot, lane, other) { return :ring_traffic }
    }
    (:approach(hour, lane, lengths), :approach(_, new_lane, _)) => {
      if new_lane != lane and is_close_on_approach(hour, new_lane, lengths, other) {
        return :lane_traffic
      }
    }
    (:ring(spot, lane), :ring(next, new_lane)) if next != spot => {
      if entry_goes_first(junction, spot, new_lane, other) { return :entering_traffic }

      // The lane that she's following, as it lies before any spiral.
      followed = new_lane + winding(junction, spot)
      if followed != lane and is_close_on_ring(junction, spot, lane, followed, other) {
        return :lane_traffic
      }

      if blocks_way_out(junction, spot, lane, other) { return :leaving_traffic }
    }
    (:ring(spot, lane), :away(hour, _, _)) => {
      if passes_exit(junction, hour, spot, lane, other) { return :traffic_across_exit }
    }
    else => {}
  }

  none
}

// Joining a lane crosses all those outside it. A car two lengths back is at this road's exit, so a
// spiral has yet to take it nearer the kerb.
fn ring_goes_first(
  junction: Junction,
  hour: Hour,
  spot: Spot,
  lane: Lane,
  other: Sighting,
) -> Bool {
  if junction.gives_priority_to_entering(hour) { return false }
  :ring(other_spot, other_lane) = other.place else return false
  behind = lengths_behind(spot, other_spot)
  if behind != 2 { return 0 <= behind <= 1 and other_lane <= lane }
  other_lane - junction.spiral_lanes(hour) <= lane and not takes_exit(junction, hour, other)
}

// The ring gives way in the middle of the road's mouth, to cars that are about to join or cross it.
fn entry_goes_first(junction: Junction, spot: Spot, lane: Lane, other: Sighting) -> Bool {
  :approach(hour, other_lane, lengths) = other.place else return false
  spot == middle_spot(hour)
    and junction.gives_priority_to_entering(hour)
    and other_lane >= lane
    and lengths <= 2
}

fn is_close_on_approach(hour: Hour, lane: Lane, lengths: Int, other: Sighting) -> Bool {
  :approach(other_hour, other_lane, other_lengths) = other.place else return false
  other_hour == hour and other_lane == lane and is_close(other_lengths - lengths, other)
}

fn is_close_on_ring(
  junction: Junction,
  spot: Spot,
  lane: Lane,
  new_lane: Int,
  other: Sighting,
) -> Bool {
  :ring(other_spot, other_lane) = other.place else return false
  behind = lengths_behind(spot, other_spot)

  // A car that's beside her on the island's side has to cross her path to turn off.
  turns_away = (behind > 0 or (behind == 0 and new_lane < lane))
    and exit_hour_at(other_spot) is some(hour)
    and takes_exit(junction, hour, other)

  // Where the car's lane lies when it's level with her.
  level_lane = match behind {
    1 => other_lane - winding(junction, other_spot)
    -1 => other_lane + winding(junction, spot)
    else => other_lane
  }

  level_lane == new_lane and is_close(behind, other) and not turns_away
}

// Whether staying on the ring, from a lane that has to leave here, would cross the way out of a car
// that's level with her. That car takes her for leaving, so it won't give way.
fn blocks_way_out(junction: Junction, spot: Spot, lane: Lane, other: Sighting) -> Bool {
  :ring(other_spot, other_lane) = other.place else return false
  exit_hour_at(spot) is some(hour)
    and other_spot == spot
    and junction.roads[hour] is some(road)
    and lane < road.exit_only_lanes
    and lane < other_lane < road.exit_lanes
}

// Whether a car in an outer lane is about to drive across the mouth of the exit.
fn passes_exit(junction: Junction, hour: Hour, spot: Spot, lane: Lane, other: Sighting) -> Bool {
  :ring(other_spot, other_lane) = other.place else return false
  behind = lengths_behind(spot, other_spot)
  other_lane < lane
    and behind >= 0
    and is_close(behind, other)
    and not takes_exit(junction, hour, other)
}

// A car that has stopped one length back is leaving a gap.
fn is_close(behind: Int, other: Sighting) -> Bool {
  behind == -1 or behind == 0 or (behind == 1 and other.is_moving)
}

// Whether a car's lane or signal shows that it will leave at this exit.
fn takes_exit(junction: Junction, hour: Hour, other: Sighting) -> Bool {
  :ring(_, lane) = other.place else return false
  junction.roads[hour] is some(road)
    and (lane < road.exit_only_lanes or (lane < road.exit_lanes and other.signal is :outward))
}

// How far `other` is behind `spot`, the shorter way around. It's negative if `other` is ahead.
fn lengths_behind(spot: Spot, other: Spot) -> Int {
  (spot - other + lap_lengths + lap_lengths / 2) % lap_lengths - lap_lengths / 2
}
