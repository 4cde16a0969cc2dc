// Follows the sidebar's advice from everywhere that she can get to, and sees where it leads.
import ./examples
import ./junction { Hour, Junction }
import ./samples { invented }
import ./trip { Trip }

// A drive on empty roads to each place that she can get to in two laps, lawfully or not.
fn everywhere(junction: Junction, entry: Hour, exit: Hour) -> List<Drive> {
  var pending: List<Drive> = [Drive.new(junction, entry, exit, :empty, 0)]
  var drives = List<Drive>(), seen = Set<Trip>()
  while pending.pop() is some(drive) {
    for move in Move.all {
      trip = drive.trip().after(junction, move) else continue
      if trip.has_left() or trip.lap() > 1 or seen.has(trip) { continue }
      seen.add(trip)
      var next = copy drive
      expect next.play(move)
      pending.push(next)
    }

    drives.push(drive)
  }

  drives
}

// Whether keeping her lane takes her off the ring before her next chance at her exit.
fn is_carried_off(drive: Drive) -> Bool {
  var trip = drive.trip()
  lap = route.earliest_lap(drive.junction, trip, drive.exit) else panic("she has another chance")
  while not (trip.lap() == lap and trip.hour() == drive.exit and trip.is_at_exit(drive.junction)) {
    trip = trip.after(drive.junction, :ahead) else panic("she can always go ahead")
    if trip.has_left() { return true }
  }

  false
}

fn check_advice(junction: Junction, entry: Hour, exit: Hour) {
  for drive in everywhere(junction, entry, exit) {
    if drive.outlook() is :later_lap {
      expect advice(drive).join(" ").contains("move over first") == is_carried_off(drive)
    }
  }
}

test "in the examples, her advice is true wherever she is" {
  junction = examples.all()[each(0..6)]
  for entry in junction.entries() {
    for exit in junction.exits_from(entry) { check_advice(junction, entry, exit) }
  }
}

test "in any junction, her advice is true wherever she is" (seed: u32) {
  junction = invented(seed)
  entry = junction.entries()[seed % junction.entries().size]
  exits = junction.exits_from(entry)
  check_advice(junction, entry, exits[seed / 7 % exits.size])
}
