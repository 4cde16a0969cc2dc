import ./examples
import ./samples { crossroads, double_spiral, lane_drop, trip_after }

fn place_after(letters: Str) -> Place { trip_after(crossroads(), letters).place() }

test place_after {
  "w"                    => :approach(6, 0, 5)
  "i"                    => :approach(6, 1, 4)
  "aaaa"                 => :approach(6, 0, 1)
  "iaaa a"               => :ring(13, 1)
  "iaaa a o"             => :ring(14, 0)
  "aaaa a aaaa l"        => :away(9, 0, 1)
  "aaaa a aaaa la"       => :away(9, 0, 2)
  "iaaa a aaaa l"        => :away(9, 0, 1)
  "iaaa a aaaa aaaaaa l" => :away(0, 1, 1)
}

test "a move needs a road to go to" {
  junction = crossroads()
  expect trip_after(junction, "").after(junction, :outward) is none
  expect trip_after(junction, "i").after(junction, :inward) is none
  expect trip_after(junction, "aaaa").after(junction, :inward) is none
  expect trip_after(junction, "aaaa a aaa").after(junction, :leave) is none
  expect trip_after(junction, "iaaa a").after(junction, :inward) is none
}

fn breach_after(letters: Str, move: Move) -> Breach? {
  trip_after(crossroads(), letters).breach(crossroads(), move)
}

test breach_after {
  "a", :inward                        => none
  "aa", :inward                       => :solid_line
  "iaa", :outward                     => :solid_line
  "iaaa a aaaa aaaaaa aa", :outward   => none
  "iaaa a aaaa aaaaaa aaa", :outward  => :solid_line
  "aaaa a aaaa", :leave               => none
  "iaaa a aaaa", :leave               => :ring_arrows
  "iaaa a oaaa", :leave               => :entry_arrows
  "aaaa a aaaa aaaaaa aaaaaa", :leave => :entry_arrows
}

test "the entry lane's arrows no longer apply after a lap" {
  expect breach_after("aaaa a aaaa aaaaaa aaaaaa" + "a".repeat(24), :leave) is none
}

test "a lane that has to leave takes the car with it, and can't be moved into" {
  junction = lane_drop()
  expect trip_after(junction, "aaaa a aaaa aaaaaa a").place() == :away(0, 0, 1)
  expect trip_after(junction, "iaaa a aaaa aaaaaa").after(junction, :outward) is none

  // Her entry lane's arrows don't show this exit, but now she has no choice.
  expect trip_after(junction, "iaaa a oaaa aaaaaa").breach(junction, :leave) is none
}

test "the count of exits goes up at each one that's passed, and starts again with each lap" {
  junction = each(examples.all())
  for entry in junction.entries() {
    var trip = Trip.start(entry, junction.lanes - 1), passed = 0
    while trip.lap() < 3 {
      if trip.along >= 0 and trip.along % 24 == 0 { passed = 0 }
      expect trip.exits_passed(junction) == passed
      if trip.is_at_exit(junction) {
        passed += 1
        expect junction.exit_number(entry, trip.hour()) == passed
      }

      // Past a spiral, she moves back toward the island.
      trip = trip.after(junction, :inward) else trip.after(junction, :ahead) else panic("no road")
    }
  }
}

fn place_on_spiral(letters: Str, move: Move) -> Place? {
  trip_after(double_spiral(), letters).after(double_spiral(), move)?.place()
}

// West's exit is at spot 17, its middle at 18 and its entry at 19.
test place_on_spiral {
  "iiaa a aaaa", :ahead    => :ring(18, 0)
  "iiia a aaaa", :ahead    => :ring(18, 1)
  "iaaa a aaaa", :ahead    => :away(9, 1, 1)
  "iaaa a aaaa", :inward   => :ring(18, 0)
  "iiaa a aaaa", :inward   => :ring(18, 1)
  "iiia a aaaa", :outward  => :ring(18, 0)
  "aaaa a aaaa", :inward   => none
  "iiaa a aaaa", :outward  => none
  "iiia a aaaa", :inward   => none
  "iiia a aaaa a", :ahead  => :ring(19, 1)
  "iiia a aaaa a", :inward => :ring(19, 2)
}
