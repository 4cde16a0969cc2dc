// Junctions and trips for the other tests.
import ./description
import ./junction { Junction }
import ./trip { Move, Trip }

pub fn described(text: Str) -> Junction {
  description.parse(text) catch mistake { panic("the sample has a mistake: {mistake.message}") }
}

// From South, the exits are at 4, 10, 16 and 22 lengths along the ring.
pub fn crossroads() -> Junction {
  described("""
    name Crossroads
    drive left
    lanes 2
    road 6 South
      arrows 1 2 | 3 4
      solid 2
    road 9 West
      arrows 1 | 2 3 4
    road 12 North
      priority entering
      exit may | may
    road 3 East
      priority stop
    lines 1 to 3 solid
    """)
}

// The outer lane has to leave at North.
pub fn lane_drop() -> Junction {
  described("""
    name Lane drop
    drive left
    lanes 2
    road 6 South
      arrows 1 2 | 3
    road 9 West
      arrows 1
    road 12 North
      exit must | no
    lines 9 to 12 solid
    """)
}

// One letter for each move: wait, ahead, outward, inward or leave. Spaces are for the reader.
pub fn moves(letters: Str) -> List<Move> {
  letters.bytes.filter_map(letter => Move.all.first_where(move => move.name[0] == letter))
}

// The trip that starts in the kerb lane at 6 o'clock, and makes these moves.
pub fn trip_after(junction: Junction, letters: Str) -> Trip {
  var trip = Trip.start(6, 0)
  for move in moves(letters) {
    trip = trip.after(junction, move) else panic("there's no road there")
  }

  trip
}
