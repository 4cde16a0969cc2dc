const every_setting = """
  # A comment
  name   Test Circus
  about  It has one of everything.
  drive  left
  lanes  3

  road 6 South Road
    arrows    1 | 1 2 | 3 2
    solid     2
    priority  stop
    exit      may | may | no
  road 9 West Road
    arrows    none
    exit      must | may | no
  road 12 North Road
    priority  entering
  road 3 East Road
    exit      none

  lines 11 to 1 broken | solid
  """

test "every setting is read" {
  junction = parse(every_setting)
  expect junction.name == "Test Circus" and junction.about == "It has one of everything."
  expect junction.side is :left and junction.lanes == 3
  expect junction.road(6) == Road {
    name: "South Road",
    arrows: [[1], [1, 2], [2, 3]],
    solid_lengths: 2,
    priority: :stop,
    exit_lanes: 2,
  }

  expect junction.road(9)
    == Road { name: "West Road", arrows: [], exit_lanes: 2, exit_only_lanes: 1 }
  expect junction.road(0) == Road { name: "North Road", arrows: [[1, 2, 3]], priority: :entering }
  expect junction.road(3) == Road { name: "East Road", arrows: [[1, 2, 3]], exit_lanes: 0 }
  for hour in 0..12 {
    expect junction.solid[hour] == [false, hour is 11 | 0, false, false]
  }
}

test "when traffic keeps right, the kerb is on the right and the ring runs anticlockwise" {
  junction = parse("""
    name Mirror
    drive right
    lanes 2
    road 6 South
      arrows 2 3 | 1
    road 3 East
      exit may | must
    road 12 North
    lines 2 to 1 solid
    """)
  expect junction.exits_from(6).map(exit => junction.road(exit).name) == ["East", "North", "South"]
  expect junction.road(6).arrows == [[1], [2, 3]]
  expect junction.road(9).exit_only_lanes == 1
  for hour in 0..12 { expect junction.solid[hour][0] == (hour == 10) }
}

test "a file from Windows is read too" {
  expect parse("\u{feff}" + every_setting.replace("\n", "\r\n")) == parse(every_setting)
}

fn complaint(text: Str) -> Text {
  _ = parse(text) catch mistake {
    return if mistake.line is some(line) { "{line}: {mistake.message}" } else { mistake.message }
  }

  "accepted"
}

test complaint {
  ""                                      => "there's no `name` line"
  "name"                                  => "1: `name` needs a value"
  "name A\nname B"                        => "2: `name` was already given on line 1"
  "\ncolour red"                          => "2: there's no setting called `colour`"
  "arrows 1"                              => "1: `arrows` has to come after a `road`"
  "spiral"                                => "1: `spiral` has to come after a `road`"
  "name A\ndrive up"                      => "2: write `drive left` or `drive right`"
  "name A\ndrive left\nlanes 0"           => "3: the ring can have from 1 to 4 lanes"
  "name A\ndrive left\nlanes 1\nroad 6 B" => "a junction needs at least two roads"
}

// The settings begin on line 6, and belong to the road at 12.
fn complaint_about(settings: Str) -> Text {
  complaint("name A\ndrive left\nlanes 2\nroad 6 South\nroad 12 North\n{settings}")
}

test complaint_about {
  "arrows any | 2"                 => "accepted"
  "road 1 Near"                    => "6: this road has to be at least two hours from North"
  "road 13 Far"                    => "6: `13` isn't an hour from 1 to 12"
  "road 3"                         => "6: write the road's hour and then its name, as in `road 6 Mill Lane`"
  "arrows 1 | 3"                   => "6: there's no exit 3, since the last one is 2"
  "arrows left"                    => "6: `left` isn't an exit's number"
  "arrows 1 |"                     => "6: each lane needs at least one exit"
  "arrows 1 | 2 | 2"               => "6: this road has more lanes than the ring"
  "arrows none\nexit none"         => "6: this road leads neither in nor out"
  "arrows 1 | 2\nsolid 4"          => "7: with 2 lanes, the lines can be solid for 0 to 3 lengths"
  "solid 1"                        => "6: `solid` is for the lines between two or more approach lanes"
  "exit may"                       => "6: write `must`, `may` or `no` for each lane of the ring, with | between them"
  "exit no | may"                  => "6: from the outer lane inward, the order has to be `must`, `may`, `no`"
  "exit must | must"               => "6: one lane has to carry on around"
  "priority buses"                 => "6: the priority is `ring`, `stop` or `entering`"
  "lines 6 solid"                  => "6: write it as in `lines 6 to 9 solid`"
  "lines 6 to 9 dotted"            => "6: write `solid` or `broken`, once for all the lines or once for each"
  "spiral"                         => "6: a spiral needs a lane that `must` leave at this road"
  "exit none\nspiral"              => "7: a spiral needs a lane that `must` leave at this road"
  "spiral\nexit must | no"         => "accepted"
  "exit must | no\nspiral yes"     => "7: write `spiral` alone on its line"
  "exit must | no\nspiral\nspiral" => "8: `spiral` was already given on line 7"
}

test "a junction needs a way in and a way out" {
  top = "name A\ndrive left\nlanes 1\n"
  expect complaint("{top}road 6 B\nexit none\nroad 9 C\nexit none") == "no road leads out"
  expect complaint("{top}road 6 B\narrows none\nroad 9 C\narrows none") == "no road leads in"
}

test "an arrow that can't be followed is a mistake" {
  no_way = "but the markings leave it no way there"
  expect complaint_about("arrows 1 | 2\nlines 12 to 12 solid")
    == "6: a lane here is for exit 2, {no_way}"
  expect complaint_about("exit must | no\nlines 6 to 12 solid")
    == "4: a lane here is for exit 2, {no_way}"
}

test "arrows are checked with the spiral counted" {
  turbo = "arrows 1 | 2\nroad 3 East\nexit must | no\narrows none\nlines 6 to 6 solid\n"
  top = "name A\ndrive left\nlanes 2\nroad 12 North\n"
  south = "road 6 South\narrows none"
  expect complaint(top + turbo + south).starts_with("5: a lane here is for exit 2")
  expect complaint(top + turbo + "spiral\n" + south) == "accepted"
}

test "in Dike Turbo, a spiral with no lane that has to leave or with a value is refused at its line" {
  zuid = "name Dike Turbo\ndrive right\nlanes 2\nroad 6 Zuid\narrows 2 3 4 | 1 2\nexit may | must\n"
  oost = "road 3 Oost\narrows 2 3 | 1\n"
  rest = "road 12 Noord\narrows 2 3 4 | 1 2\nexit may | must\nspiral\nroad 9 West\narrows 2 3 | 1\nlines 6 to 6 solid"
  expect complaint("{zuid}spiral\n{oost}{rest}") == "accepted"
  expect complaint("{zuid}spiral\n{oost}spiral\n{rest}").starts_with("10: a spiral needs")
  expect complaint("{zuid}spiral yes\n{oost}{rest}") == "7: write `spiral` alone on its line"
}
