// A car, and the part of it that other people can see. Neither says where it's going.
import ./trip { Place, Trip }

pub type Signal = off | outward | inward

// `is_moving` says whether it moved on its last turn.
pub data Car { trip: Trip, signal: Signal = :off, is_moving: Bool = true }

pub data Sighting { place: Place, signal: Signal = :off, is_moving: Bool = true }

pub fn Car.seen(self) -> Sighting {
  Sighting { place: @trip.place(), signal: @signal, is_moving: @is_moving }
}
