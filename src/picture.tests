import ./junction { Junction }
import ./samples { crossroads, described, double_spiral, example, invented, lane_drop }

fn drawn(junction: Junction, size: (Int, Int), focus: Place) -> Text {
  var frame = Frame.new(size)
  var picture = Picture.new(Plan.new(junction, junction.entries()[0]), frame, [focus])
  picture.draw_junction(edit frame, junction.exits_from(0)[0])
  picture.mark(edit frame, focus, "@@", Style {})
  frame.text()
}

test "the picture names each road by its exit number, and paints her road's arrows" {
  text = drawn(crossroads(), (80, 34), :ring(0, 0))
  for name in ["1 East", "2 South", "3 West", "4 North"] { expect text.contains(name) }
  for arrow in ["←1", "↑2", "→3", "↓4"] { expect text.contains(arrow) }
  expect not text.contains("╳") and drawn(lane_drop(), (80, 34), :ring(5, 0)).contains("╳╳")
}

test "the picture follows her car, whatever the size of the screen" (
  seed: u32,
  columns: u8,
  rows: u8,
) {
  junction = invented(seed)
  size = (2 + columns % 70, 1 + rows % 30)
  expect drawn(junction, size, :approach(junction.entries()[0], 0, 5)).contains("@@")
  expect drawn(junction, size, :ring(seed % 24, 0)).contains("@@")
}

test "a lane that's for all six exits has all six arrows" {
  roads = [2, 4, 6, 8, 10, 12].map(hour => "road {hour} Road\n").join("")
  text = drawn(described("name Six\ndrive left\nlanes 1\n{roads}"), (80, 34), :ring(5, 0))
  for arrow in ["↙1", "↖2", "↑3", "↗4", "↘5", "↓6"] { expect text.contains(arrow) }
}

// What's drawn in the cell at each of these points of the ring, given as a spot and a depth.
fn drawn_at(junction: Junction, points: [(F64, F64)]) -> Text {
  var frame = Frame.new((90, 45))
  var picture = Picture.new(Plan.new(junction, 6), frame, [])
  picture.draw_junction(edit frame, 6)
  rows = frame.text().lines().map(line => line.pad_end(90).char_list())
  points
    .map(((spot, depth)) => {
      (column, row) = picture.plan.on_ring(spot, depth).cell()
      "{rows[picture.origin.1 + row][picture.origin.0 + column]}"
    })
    .join("")
}

test "a spiral is hatched by the island, and a lane that just ends is hatched by the kerb" {
  expect drawn_at(double_spiral(), [(18.0, 0.5), (18.0, 1.5), (18.0, 2.5), (18.0, 3.5)]) == "··╳╳"
  expect drawn_at(double_spiral(), [(19.0, 0.5), (19.0, 1.5), (19.0, 2.5), (19.0, 3.5)]) == "····"
  expect drawn_at(lane_drop(), [(0.0, 0.5), (0.0, 1.5)]) == "╳·"
}

// The top of an example, as it's drawn on an 80 by 24 screen.
fn top_of(name: Str) -> Text {
  rows = drawn(example(name), (46, 23), :ring(6, 1)).lines()[..9]
  rows.map(row => "|{row.trim_end()}").join("\n")
}

test "the lines wind outward and a new lane opens, whether they're solid or broken" {
  expect top_of("Dike Turbo") == """
    |               ⡇   ⡆   ⡇   ⡆   ⡇
    |               ⡇   ⡆   ⡇   ⡆   ⡇2 Zuid
    |               ⡇⠠⠄⠠⠆⠠⠄⠠⢇⡀  ⠆   ⡇
    |             ⢀⡠⠇  ·   · ⠙⣄↑    ⠧⣀
    |           ⣠⠖⠉·   ⢀⣀⣠⠤⢤⢄ ⠈⢣⣀  · ⠈⠑⢦⡀
    |         ⣠⠚·  ⢀⣠⠔⠋⠉· ⣰╳╳⢳↑ ⠈⠉⠓⢤⣀ · ⠘⢢⡀
    |       ⢀⡜⠁  ⢀⡴⠋ ·  ⢀⣰⠃   ⢳⣀ ·  ⠈⠳⣄   ⠙⣄
    |      ⢀⠎·  ⣰⠋ · ⣠⠴⠋⠁       ⠉⠳⢤·  ⠈⢳⡀· ⠈⠦⠤⠤⠤⠤⠤⠤
    |3 Oost⡞   ⡴⠁· ⢀⡞⠁     2       ⠙⣆·  ⠱⡄    ⠆
    """

  expect top_of("Corkscrew") == """
    |      2 South  ⡇   ⠆   ⠧ ⠤ ⠦ ⠤ ⠦ ⠤ ⡇
    |            ⢀⣠⠴⠃ ↑  ⡠⠎·    ·       ⡇
    |         ⢀⡤⠚·      ⠞⠁   ⠤⠤⣄     ·  ⠣⣄
    |       ⢀⠔⠁    ⠠⠔⠚⠉↑ ⢀⡜·   · ⠈⠙⠒⠄     ⠑⢄ 3 West
    |     ⢀⠔⠁·  ⣠⠖⠁·   ⢀ ⠋ ⢀⢤⠤⢤⡀⣀  · ⠈⠑⢦⡀·  ⠑⢄
    |⠤⠤⠤⠤⠤⠋   ⣠ ·  ⢀⣀⠐⠋⠉· ⣰╳╳⢳· ⠈⠉⠓⢠⣀ ·  ⢠⡀  ⠈⢣⡀
    | ⠆   ·  ⡜⠁  ⢀⠐⠋ ·  ⢀⣰⠃   ⢳⣀ ·  ⠈⠓⢀   ⠙⠄·  ⢱⡀
    |⠠⠆    ⢀⠄·  ⣰⠋ · ⣠⠴⠋⠁       ⠉⠳⢤·  ⠈⢳ ·  ⢆   ⠳⠤⠤
    | ⠆ ·  ⡞   ⡴ · ⢀⡞⠁     2       ⠙⣆·  ⠰⡄  ⠘⡆→
    """
}
