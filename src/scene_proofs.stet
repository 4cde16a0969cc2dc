// The terms of the claims in scene.stet. They spell each rule out afresh, and have to stay apart
// from the code that they check, so that one slip can't change both.
part of scene

// Whether this is the same moment as `before`, apart from the student's signal and the news of it.
pub spec fn Scene.is_signalled(self, before: Scene) -> Bool {
  @student == Car { ..before.student, signal: @student.signal }
    and identical(@drivers, before.drivers)
    and identical(@responses, before.responses)
    and @turns_stuck == before.turns_stuck
    and @traffic == before.traffic
    and identical(@rng, before.rng)
}

// Whether `other` is level with the entry by which a car has just joined, in a lane that it
// crossed.
spec fn is_across_way_in(joined: Trip, other: Trip) -> Bool {
  joined.along == 0
    and joined.place() is :ring(spot, lane)
    and other.place() is :ring(other_spot, other_lane)
    and other_spot == spot
    and other_lane < lane
}

// Whether one car's last turn took it onto the ring through another, which stayed where it was.
spec fn joined_through(car: Car, other: Car) -> Bool {
  car.is_moving and not other.is_moving and is_across_way_in(car.trip, other.trip)
}

spec fn Scene.has_joined_through_a_car(self) -> Bool {
  any driver in @drivers {
    joined_through(@student, driver.car)
      or joined_through(driver.car, @student)
      or any other in @drivers { joined_through(driver.car, other.car) }
  }
}

// Whether her car did just what she asked, unless another was where she'd end up, or across her way
// in.
spec fn moved_as_asked(before: Scene, after: Scene, asked: Trip) -> Bool {
  is_blocked = any driver in before.drivers {
    driver.car.trip.place() == asked.place() or is_across_way_in(asked, driver.car.trip)
  }

  after.student.trip == (if is_blocked { before.student.trip } else { asked })
    and after.student.is_moving == (after.student.trip != before.student.trip)
}

// Whether she signalled toward the kerb, and went on around from an exit that the ring's arrows let
// her lane take.
spec fn passed_exit_signalling(junction: Junction, before: Scene, after: Scene) -> Bool {
  before.student.signal is :outward
    and before.student.trip.place() is :ring(spot, lane)
    and (any hour: Hour {
      (spot + 1) % 24 == 2 * hour and lane < junction.exit_lanes(hour)
    })
    and after.student.trip.place() is :ring(next_spot, _)
    and next_spot != spot
}

spec fn stood_on_approach(before: Scene, after: Scene) -> Bool {
  after.student.trip == before.student.trip and before.student.trip.along < 0
}
