// Follows the sidebar's advice from everywhere that she can get to, and sees where it leads.
import ./examples
import ./junction { Hour, Junction }
import ./samples { described, every_way_out, invented }
import ./trip { Trip }

// A drive on empty roads to each place that she can get to in two laps, lawfully or not.
fn everywhere(junction: Junction, entry: Hour, exit: Hour) -> List<Drive> {
  var pending: List<Drive> = [Drive.new(junction, entry, exit, :empty, 0)]
  var drives = List<Drive>(), seen = Set<Trip>()
  while pending.pop() is some(drive) {
    for move in Move.all {
      trip = drive.trip().after(junction, move) else continue
      if trip.has_left() or trip.lap() > 1 or seen.has(trip) { continue }
      seen.add(trip)
      var next = copy drive
      expect next.play(move)
      pending.push(next)
    }

    drives.push(drive)
  }

  drives
}

// Whether keeping her lane takes her off the ring before her next chance at her exit.
fn is_carried_off(drive: Drive) -> Bool {
  var trip = drive.trip()
  lap = route.earliest_lap(drive.junction, trip, drive.exit) else panic("she has another chance")
  while not (trip.lap() == lap and trip.hour() == drive.exit and trip.is_at_exit(drive.junction)) {
    trip = trip.after(drive.junction, :ahead) else panic("she can always go ahead")
    if trip.has_left() { return true }
  }

  false
}

fn check_advice(junction: Junction, entry: Hour, exit: Hour) {
  for drive in everywhere(junction, entry, exit) {
    said = advice(drive).join(" ")
    match drive.outlook() {
      :this_lap => {}
      :later_lap => expect said.contains("move over first") == is_carried_off(drive)
      :out_of_reach => {
        ways_out = every_way_out(junction, drive.trip(), 6)
        expect said.contains("Take another exit") == not ways_out.is_empty()
      }
    }
  }
}

test "in the examples, her advice is true wherever she is" {
  junction = each(examples.all())
  for entry in junction.entries() {
    for exit in junction.exits_from(entry) { check_advice(junction, entry, exit) }
  }
}

test "in any junction, her advice is true wherever she is" (seed: u32) {
  junction = invented(seed)
  entry = junction.entries()[seed % junction.entries().size]
  exits = junction.exits_from(entry)
  check_advice(junction, entry, exits[seed / 7 % exits.size])
}

// Few generated junctions have a line that's solid all the way around.
test "with lanes that are walled in, her advice is true wherever she is" {
  west = each("may | no | no", "may | may | no", "may | may | may", "must | may | no")
  lines = each("solid | broken", "broken | solid", "solid | solid")
  junction = described("""
    name Walled
    drive left
    lanes 3
    road 6 South
      arrows 1
    road 9 West
      arrows 1
      exit {west}
    road 12 North
      arrows none
    lines 6 to 6 {lines}
    """)

  for exit in junction.exits_from(6) { check_advice(junction, 6, exit) }
}
