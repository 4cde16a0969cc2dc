// Judges a move by the junction's markings and priorities. It's never told which exit the driver
// wants, and it doesn't mark her signals.
import ./car { Car, Sighting, Signal }
import ./junction { Junction }
import ./priority { Duty }
import ./ring { lap_lengths }
import ./trip { Breach, Move, Trip }

pub type Fault = marking(Breach) | stop_line | gave_no_way(Duty)

// A move that has no road to go to isn't made, so it has no faults.
pub fn faults(junction: Junction, car: Car, others: [Sighting], move: Move) -> List<Fault> {
  // Waiting is always safe, and carrying on around is too, unless she has to give way to a car
  // that's about to come in with priority.
  claim if move is :wait { result.is_empty() }
  claim if move is :ahead and car.trip.is_on_ring() and not car.trip.must_leave(junction) {
    result.is_empty() or any other in others { is_entering_ahead(junction, car, other) }
  }

  // A move has a fault exactly when it breaks a marking, runs a stop line or fails to give way.
  claim result.is_empty()
    == if car.trip.after(junction, move) is some(next) {
      car.trip.breach(junction, move) is none
        and not (move is :ahead and has_to_stop(junction, car))
        and every other in others {
          priority.duty_to(junction, car.trip.place(), next.place(), other) is none
        }
    } else {
      true
    }

  // The fault is for not giving way exactly when there's a car that she has to give way to.
  claim result.any(fault => fault is :gave_no_way(_))
    == (car.trip.after(junction, move) is some(next) and any other in others {
      priority.duty_to(junction, car.trip.place(), next.place(), other) is not none
    })

  var found = List<Fault>()
  next = car.trip.after(junction, move) else return found
  if car.trip.breach(junction, move) is some(breach) { found.push(:marking(breach)) }
  if move is :ahead and has_to_stop(junction, car) { found.push(:stop_line) }
  for other in others {
    if priority.duty_to(junction, car.trip.place(), next.place(), other) is some(duty) {
      found.push_unique(:gave_no_way(duty))
    }
  }

  found
}

// The cars that a move should have given way to.
pub fn cars_wronged(
  junction: Junction,
  car: Car,
  others: [Sighting],
  move: Move,
) -> List<Sighting> {
  // They're just the cars that would each have had her marked, if it were the only one there.
  claim every other: Sighting {
    if faults(junction, car, [other], move) returns found {
      result.has(other) == (others.has(other) and found.any(fault => fault is :gave_no_way(_)))
    }
  }

  // There's one exactly when she's marked for not giving way.
  claim if faults(junction, car, others, move) returns found {
    result.is_empty() == not found.any(fault => fault is :gave_no_way(_))
  }

  next = car.trip.after(junction, move) else return []
  others.filter(other => {
    priority.duty_to(junction, car.trip.place(), next.place(), other) is not none
  })
}

// A car has stopped once it has waited for a turn at the line.
fn has_to_stop(junction: Junction, car: Car) -> Bool {
  car.trip.is_at_line() and car.is_moving and junction.roads[car.trip.entry]?.priority == :stop
}

spec fn is_entering_ahead(junction: Junction, car: Car, other: Sighting) -> Bool {
  other.place is :approach(hour, _, lengths)
    and lengths <= 2
    and car.trip.spot() == 2 * hour
    and junction.roads[hour]?.priority == :entering
}

// A move that has no fault on one lap has none on the next either.
pub proof fn another_lap_adds_no_fault(
  junction: Junction,
  car: Car,
  again: Car,
  others: [Sighting],
  move: Move,
) {
  require car.trip.is_on_ring() and again.trip.along == car.trip.along + lap_lengths
  require again == Car { ..car, trip: Trip { ..car.trip, along: again.trip.along } }

  // The calls only fail to return once a car has driven 2^63 lengths.
  claim if faults(junction, car, others, move) returns first
      and faults(junction, again, others, move) returns second {
    not first.is_empty() or second.is_empty()
  }
}

pub proof fn signals_are_not_marked(
  junction: Junction,
  car: Car,
  signal: Signal,
  others: [Sighting],
  move: Move,
) {
  claim faults(junction, Car { ..car, signal }, others, move) == faults(junction, car, others, move)
}
