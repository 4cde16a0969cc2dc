import ./junction { Junction }
import ./samples { crossroads, described, invented, lane_drop }

fn drawn(junction: Junction, size: (Int, Int), focus: Place) -> Text {
  var frame = Frame.new(size)
  var picture = Picture.new(Plan.new(junction, junction.entries()[0]), frame, [focus])
  picture.draw_junction(edit frame, junction.exits_from(0)[0])
  picture.mark(edit frame, focus, "@@", Style {})
  frame.text()
}

test "the picture names each road by its exit number, and paints her road's arrows" {
  text = drawn(crossroads(), (80, 34), :ring(0, 0))
  for name in ["1 East", "2 South", "3 West", "4 North"] { expect text.contains(name) }
  for arrow in ["←1", "↑2", "→3", "↓4"] { expect text.contains(arrow) }
  expect not text.contains("╳") and drawn(lane_drop(), (80, 34), :ring(5, 0)).contains("╳╳")
}

test "the picture follows her car, whatever the size of the screen" (
  seed: u32,
  columns: u8,
  rows: u8,
) {
  junction = invented(seed)
  size = (2 + columns % 70, 1 + rows % 30)
  expect drawn(junction, size, :approach(junction.entries()[0], 0, 5)).contains("@@")
  expect drawn(junction, size, :ring(seed % 24, 0)).contains("@@")
}

test "a lane that's for all six exits has all six arrows" {
  roads = [2, 4, 6, 8, 10, 12].map(hour => "road {hour} Road\n").join("")
  text = drawn(described("name Six\ndrive left\nlanes 1\n{roads}"), (80, 34), :ring(5, 0))
  for arrow in ["↙1", "↖2", "↑3", "↗4", "↘5", "↓6"] { expect text.contains(arrow) }
}
