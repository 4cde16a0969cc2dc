// Judges a move by the junction's markings and priorities. It's never told which exit the driver
// wants, and it doesn't mark her signals.
import ./car { Car, Sighting }
import ./junction { Junction }
import ./priority { Duty }
import ./trip { Breach, Move }

pub type Fault = marking(Breach) | stop_line | gave_no_way(Duty)

// A move that has no road to go to isn't made, so it has no faults.
pub fn faults(junction: Junction, car: Car, others: [Sighting], move: Move) -> List<Fault> {
  var found = List<Fault>()
  next = car.trip.after(junction, move) else return found
  if car.trip.breach(junction, move) is some(breach) { found.push(:marking(breach)) }
  if move is :ahead and has_to_stop(junction, car) { found.push(:stop_line) }
  for other in others {
    if priority.duty_to(junction, car.trip.place(), next.place(), other) is some(duty) {
      found.push_unique(:gave_no_way(duty))
    }
  }

  found
}

// A car has stopped once it has waited for a turn at the line.
fn has_to_stop(junction: Junction, car: Car) -> Bool {
  car.trip.is_at_line() and car.is_moving and junction.roads[car.trip.entry]?.priority == :stop
}
