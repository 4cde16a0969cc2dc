// Two-way roads at 12, 3 and 6, a road that only leads in at 8, and one that only leads out at 10.
fn one_way_streets() -> Junction {
  var roads: [Road?; 12] = [none; 12]
  for hour in [0, 3, 6] { roads[hour] = Road { name: "Both ways", arrows: [[1]] } }
  roads[8] = Road { name: "In", arrows: [[1]], exit_lanes: 0 }
  roads[10] = Road { name: "Out", arrows: [] }
  Junction { name: "Test", side: :left, lanes: 1, roads, solid: [[false; max_lanes]; 12] }
}

test "a road that only leads in isn't counted, and her own road comes last" {
  junction = one_way_streets()
  expect junction.exits_from(6) == [10, 0, 3, 6]
  expect junction.exit_number(6, 10) == 1 and junction.exit_number(6, 6) == 4
  expect junction.exit_number(6, 8) is none and junction.exit_number(6, 7) is none
}

test "the count starts again from each entry" {
  junction = one_way_streets()
  expect junction.entries() == [0, 3, 6, 8]
  expect junction.exits_from(0) == [3, 6, 10, 0]
  expect junction.exits_from(8) == [10, 0, 3, 6]
}

test hours_between {
  6, 9  => 3
  9, 6  => 9
  11, 0 => 1
  4, 4  => 12
}

test "traffic that keeps right meets 3 o'clock first when it comes from 6" {
  expect Side.right.clock_hour(9) == 3 and Side.left.clock_hour(9) == 9
  expect Side.right.clock_hour(0) == 0 and Side.right.clock_hour(6) == 6
}
