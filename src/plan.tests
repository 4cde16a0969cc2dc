import ./samples { crossroads, invented }

test "her road is at the bottom, and she approaches on her own side of it" {
  var junction = crossroads()
  entry = each(6, 9)
  expect Plan.new(junction, entry).centre_of(:approach(entry, 0, 1)).cell() == (-6, 10)
  expect Plan.new(junction, entry).heading(:approach(entry, 0, 1)) == "↑"
  junction.side = :right
  expect Plan.new(junction, entry).centre_of(:approach(entry, 0, 1)).cell() == (6, 10)
}

test "the ring runs clockwise on the left, and anticlockwise on the right" {
  var junction = crossroads()
  expect Plan.new(junction, 6).heading(:ring(12, 0)) == "←"
  expect junction.exits_from(6).map(exit => Plan.new(junction, 6).arrow_to_exit(exit)).join("")
    == "←↑→↓"
  junction.side = :right
  expect Plan.new(junction, 6).heading(:ring(12, 0)) == "→"
  expect junction.exits_from(6).map(exit => Plan.new(junction, 6).arrow_to_exit(exit)).join("")
    == "→↑←↓"
}

fn every_place(junction: Junction) -> List<Place> {
  var places = List<Place>()
  for spot in 0..24 {
    for lane in 0..junction.lanes { places.push(:ring(spot, lane)) }
  }

  for hour in 0..12 {
    for lengths in 1..=5 {
      for lane in 0..junction.entry_lanes(hour) { places.push(:approach(hour, lane, lengths)) }
      for lane in 0..junction.exit_lanes(hour) { places.push(:away(hour, lane, lengths)) }
    }
  }

  places
}

test "every place is on the road, and no car can hide another" (seed: u32, side: junction.Side) {
  sample = Junction { ..invented(seed), side }
  for entry in sample.entries() {
    plan = Plan.new(sample, entry)
    var covered = Set<(Int, Int)>()
    for place in every_place(sample) {
      expect plan.is_paved(plan.centre_of(place))

      // A car is two columns wide, or three if the review picks it out.
      (column, row) = plan.centre_of(place).cell()
      cells = [0, 1, 2].map(offset => (column + offset, row))
      expect not cells.any(cell => covered.has(cell))
      covered.extend(cells)
    }
  }
}
