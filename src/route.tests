import random
import ./samples { crossroads, every_way_out, invented, lane_drop, trip_after }

const west = 9
const east = 3

fn lap_for(letters: Str, exit: Hour) -> Int? {
  earliest_lap(crossroads(), trip_after(crossroads(), letters), exit)
}

test lap_for {
  "", east                       => 0
  "a", east                      => 0
  "aa", east                     => 1
  "iaaa a aaaa aaaaaa aa", east  => 0
  "iaaa a aaaa aaaaaa aaa", east => 1
  "aaaa a aaaa", west            => 0
  "aaaa a aaaaa", west           => 1
  "aaaa a aaaa l", west          => none
}

test "a lane that has to leave can put an exit out of reach for good" {
  expect earliest_lap(lane_drop(), trip_after(lane_drop(), "aaaa a aaaa"), 6) == 1
  expect earliest_lap(lane_drop(), trip_after(lane_drop(), "aaaa a aaaa aa"), 6) is none
}

test "the earliest lap is the one that a search of twelve laps finds" (seed: u32, length: u8) {
  junction = invented(seed)
  var rng = random.new(seed)
  var trip = Trip.start(junction.entries()[0], 0)

  // Wander, with no care for the markings.
  for _ in 0..length % 40 {
    move = [Move.ahead, :outward, :inward][rng.below(3)]
    if trip.after(junction, move) is some(next) and not next.has_left() { trip = next }
  }

  ways_out = every_way_out(junction, trip, 12)
  for exit in junction.exits_from(trip.entry) {
    laps = ways_out.filter(left => left.hour() == exit).map(left => left.lap())
    expect earliest_lap(junction, trip, exit) == laps.min()
  }
}

test "every arrow can be followed from the start of a drive" (seed: u32) {
  junction = invented(seed)
  entry = junction.entries()[0]
  for number in junction.road(entry).arrows.join([]) {
    exit = junction.exits_from(entry)[number - 1]
    var trip = Trip.start(entry, 0)
    while not trip.has_left() {
      move = next_move(junction, trip, along_at_exit(entry, exit, 0)) else panic("there's no way")
      trip = trip.after_lawful(junction, move) else panic("the move isn't lawful")
    }

    expect trip.hour() == exit and trip.lap() == 0
  }
}
