// The screen for driving: what each key does, and what the sidebar then says.
import random
import ./examples
import ./junction { Hour, Junction }
import ./samples { described, every_way_out, gyratory, invented }
import ./sitting {
  Sitting, at_corkscrew, at_dike_turbo, at_mill_cross, at_pond_lane, choose, in_the_way,
  switched_off,
}
import ./trip { Trip }

// Keys and turns

test "a is always the left signal, and d the right" {
  for start in ["\r", "s\r"] {
    expect Sitting(start + "a").sidebar().contains("Signal left")
    expect Sitting(start + "ad").sidebar().contains("Signal right")
    expect Sitting(start + "dd").sidebar().contains("Signal off")
  }
}

test "the same drive has mirrored keys on the other side of the road" {
  arrived = "You reached your exit. No faults."
  expect Sitting(choose("Mill Cross") + "tt \r >^^^ ^ ^^^^ ^^^^^^ ^^<^^^ <")
    .sidebar()
    .contains(arrived)
  expect Sitting(choose("Mill Cross") + "tt s \r <^^^ ^ ^^^^ ^^^^^^ ^^>^^^ >")
    .sidebar()
    .contains(arrived)
  expect Sitting(choose("Mill Cross") + "tt s \r <^^^ ^ ^^^^ ^^^^^^ ^^>^^^ e")
    .sidebar()
    .contains(arrived)
}

test "Space waits as ↓ does, and n does nothing until the drive is over" {
  at_line = choose("Mill Cross") + "t \r ^^^^"
  waited = Sitting(at_line + "vvv").frame.runs()
  expect waited != Sitting(at_line).frame.runs()
  expect Sitting(at_line + "___").frame.runs() == waited
  expect Sitting(at_line + "___ n").frame.runs() == waited
}

test "nothing moves while she thinks" {
  var sitting = Sitting(choose("Mill Cross") + "t \r ^^^^")
  before = sitting.text()
  expect sitting.session.next_timeout() is none
  sitting.let_pass(24h)
  expect sitting.text() == before
}

test "she's told of a fault, a move that has no road, and leaving by another exit" {
  expect Sitting(at_mill_cross + "^^>").sidebar().contains("You steered across a solid line.")
  expect Sitting(at_mill_cross + "<").sidebar().contains("There's no lane on that side.")
  expect Sitting(at_mill_cross + "e").sidebar().contains("There's no exit here.")
  expect Sitting(at_mill_cross + "^^^^ ^ ^^^^ e ^")
    .sidebar()
    .contains("You left by exit 1 instead.")
}

test "leaving by another exit isn't called faultless when it was marked" {
  screen = Sitting(at_mill_cross + ">^^^ ^ ^^^^ e").sidebar()
  expect screen.contains("You left by exit 1 instead.") and screen.contains("1 fault.")
  expect not screen.contains("isn't a fault")
}

// Markings

test "the sidebar gives the markings where she is" {
  start = Sitting(at_mill_cross).sidebar()
  expect start.contains("Take exit 3, Weir Road Lap 1 · 0 exits passed Left lane of the approach")
  expect start.contains("Left lane: exits 1 and 2. Right lane: exits 3 and 4.")
  expect start.contains("Ahead: give way to the ring.")
  expect start.contains("The line on your right is broken.")
  expect Sitting(at_mill_cross + ">^").sidebar().contains("The line on your left is solid.")

  at_second_exit = Sitting(at_mill_cross + ">^^^ ^ ^^^^ ^^^^^^").sidebar()
  expect at_second_exit.contains("1 exit passed")
  expect at_second_exit.contains("Here: exit 2, High Street. Your lane may not leave.")
}

test "each of four lanes has its name, on either side of the road" {
  var sitting = Sitting("tt \r ^^^^^", [gyratory()])
  for lane in ["Left", "Middle left", "Middle right", "Right"] {
    expect sitting.sidebar().contains("{lane} lane of the ring")
    sitting.press(">")
  }

  expect Sitting("tt s \r ^^^^^ <", [gyratory()])
    .sidebar()
    .contains("Middle right lane of the ring")
}

test "she isn't told to give way at a road that only leads out" {
  top = "name Old rule\ndrive left\nlanes 1\nroad 6 South\nroad 9 West\npriority entering\n"
  at_west = "tt \r ^^^^ ^ ^^^^^"
  expect Sitting(at_west, [described(top)]).sidebar().contains("Here: give way to cars coming in.")
  expect not Sitting(at_west, [described(top + "arrows none")]).sidebar().contains("give way")
}

// Spirals

test "at Dike Turbo, the inner lane carries her to exit 3 with no notice and no change of lane" {
  to_exit = "<" + "^".repeat(20) + "e"
  for count in 0..to_exit.size {
    expect not Sitting(at_dike_turbo + to_exit[..count]).sidebar().contains("out of reach")
  }

  expect Sitting(at_dike_turbo + to_exit[..5]).sidebar().contains("Left lane of the ring")
  expect Sitting(at_dike_turbo + to_exit[..15]).sidebar().contains("Here: exit 2, Noord.")
  expect Sitting(at_dike_turbo + to_exit[..16]).sidebar().contains("Right lane of the ring")
  expect Sitting(at_dike_turbo + to_exit).sidebar().contains("You reached your exit. No faults.")
  expect Sitting(at_dike_turbo + to_exit + "r" + ">".repeat(15))
    .sidebar()
    .contains("Turn 16: you drove past exit 2.")
}

test "swapping sides mirrors a spiral" {
  expect Sitting(choose("Dike Turbo") + "tt s \r >" + "^".repeat(15))
    .sidebar()
    .contains("Left lane of the ring")
  expect Sitting(choose("Dike Turbo") + "tt s \r >" + "^".repeat(20) + "e")
    .sidebar()
    .contains("You reached your exit. No faults.")
}

const corkscrew_for_exit_4 = choose("Corkscrew") + "e tt \r"

test "at Corkscrew, she reaches exit 4 by moving into the lane that opens after exit 1" {
  at_first_exit = corkscrew_for_exit_4 + ">> ^^^^^^^"
  expect Sitting(at_first_exit).sidebar().contains("Right lane of the ring")
  expect Sitting(at_first_exit + ">").sidebar().contains("There's no lane on that side.")
  expect Sitting(at_first_exit + "^").sidebar().contains("Middle lane of the ring")
  expect Sitting(at_first_exit + "^>").sidebar().contains("Right lane of the ring")
  expect Sitting(at_first_exit + "^>" + "^".repeat(17))
    .sidebar()
    .contains("You reached your exit. No faults.")
}

// Corkscrew, with more settings at the end.
fn corkscrew_with(settings: Str) -> Junction {
  roads = ["6 South", "9 West", "12 North", "3 East"].map(road => {
    "road {road}\narrows 1 | 2 | 3 4\nexit must | may | no\nspiral\n"
  })

  described("name Corkscrew\ndrive left\nlanes 3\n{roads.join("")}{settings}")
}

const steering_off_exit_1 = "eee tt \r ^^^^^^^^^ >"

test "steering out of a lane that has to leave crosses the line that lies before the spiral" {
  lines = each("", "lines 8 to 9 solid", "lines 9 to 10 solid")
  screen = Sitting(steering_off_exit_1, [corkscrew_with(lines)]).sidebar()
  expect screen.contains("Take exit 2") and screen.contains("Left lane of the ring")
  expect screen.contains("You steered across a solid line.") == lines.contains("8")
  expect not screen.contains("You didn't")
}

// Where her lane leads

// The sidebar's sentences on where her lane leads, from the list of exits on.
fn lane_leads_to(pressed: Str) -> Text {
  (_, some(rest)) =
    Sitting(pressed).sidebar().cut_text("On this lap your lane leads to ") else return ""
  sentences = rest.split('.').list()
  if sentences[1].starts_with(" It has") { sentences[..2].join(".") } else { sentences[0] }
}

test lane_leads_to {
  at_dike_turbo + "<^^^"                    => ""
  at_dike_turbo + "<^^^^"                   => "exits 2, 3 and 4. It has to leave at exit 4"
  at_dike_turbo + "<" + "^".repeat(14)      => "exits 2, 3 and 4. It has to leave at exit 4"
  at_dike_turbo + "<" + "^".repeat(15)      => "exits 3 and 4. It has to leave at exit 4"
  at_dike_turbo + "^^^^^"                   => "exits 1 and 2. It has to leave at exit 2"
  at_corkscrew + ">> ^^^^^^^"               => "exit 3. It has to leave at exit 3"
  corkscrew_for_exit_4 + ">> ^^^^^^^"       => "exit 3. It has to leave at exit 3"
  corkscrew_for_exit_4 + ">> ^^^^^^^ ^>"    => "exits 3 and 4. It has to leave at exit 4"
  choose("Corkscrew") + steering_off_exit_1 => "exit 2. It has to leave at exit 2"
  at_mill_cross + "^".repeat(5)             => "exits 1 and 2"
  at_mill_cross + "^".repeat(5 + 11)        => "no exit"
  at_mill_cross + "^".repeat(5 + 11 + 13)   => "exits 1, 2, 3 and 4"
}

test "a ring with one lane doesn't say where it leads" {
  expect lane_leads_to("tt \r" + "^".repeat(each(0..30))) == ""
}

test "the markings begin with where her lane leads" {
  expect Sitting(at_dike_turbo + "<" + "^".repeat(14))
    .sidebar()
    .contains(
      "Signal off On this lap your lane leads to exits 2, 3 and 4. It has to leave at exit 4. Here:"
    )
}

// Her signal switching itself off

test "her signal switches itself off as she drives past her exit, and she's told for a turn" {
  expect Sitting(at_pond_lane + "a").sidebar().contains("Signal left Here: exit 1")
  expect Sitting(at_pond_lane + "av").sidebar().contains("Signal left Here: exit 1")
  expect Sitting(at_pond_lane + "av>")
    .sidebar()
    .contains("Signal left There's no lane on that side.")

  past = Sitting(at_pond_lane + "av> ^").sidebar()
  expect past.contains("Signal off {switched_off} Exit 1 is out of reach on this lap.")
  expect Sitting(at_pond_lane + "av> ^ r v" + ">".repeat(11)).sidebar().contains("with no faults.")
  expect Sitting(at_pond_lane + "av> ^" + each("^", "v"))
    .sidebar()
    .contains("Signal off Exit 1 is out")
}

test "a refused move takes no turn, so the sentence on her signal stays" {
  screen = Sitting(at_pond_lane + "a^ e").sidebar()
  expect screen.contains(switched_off) and screen.contains("There's no exit here.")
}

test "it switches off on a later lap too, and she can signal again at once" {
  expect Sitting(at_pond_lane + "^").sidebar().contains("Signal off Exit 1 is out of reach")

  missed_again = at_pond_lane + "^".repeat(1 + 23) + "a^"
  expect Sitting(missed_again).sidebar().contains("Lap 2")
  expect Sitting(missed_again).sidebar().contains("Signal off {switched_off}")
  expect Sitting(missed_again + "a").sidebar().contains("Signal left Exit 1 is out of reach")
  expect Sitting(missed_again + "aa").sidebar().contains("Signal off Exit 1 is out of reach")
}

test "only a signal toward the kerb switches itself off, on either side of the road" {
  expect Sitting(at_pond_lane + "d^").sidebar().contains("Signal right Exit 1 is out of reach")
  expect Sitting("s" + at_pond_lane + "d^").sidebar().contains("Signal off {switched_off}")
}

test "her signal stays on in a lane that may not leave" {
  at_weir_road = at_mill_cross + ">" + "^".repeat(20)
  expect Sitting(at_weir_road)
    .sidebar()
    .contains("Here: exit 3, Weir Road. Your lane may not leave.")

  past = Sitting(at_weir_road + "a^").sidebar()
  expect past.contains("Signal left") and not past.contains(switched_off)
}

test "steering out of a lane that has to leave switches her signal off, and leaving doesn't" {
  signalling = choose("Corkscrew") + "ee tt \r ^^^^^^^^^ a"
  expect Sitting(signalling).sidebar().contains("Here: exit 1, West. Your lane has to leave.")
  expect Sitting(signalling + ">")
    .sidebar()
    .contains(
      "Left lane of the ring Signal off {switched_off} Exit 1 is out of reach on this lap. "
        + "Going once more around is safe. Your lane has to leave before then, so move over first. "
        + "On this lap"
    )
  expect Sitting(signalling + "^")
    .sidebar()
    .contains("Signal left You reached your exit. No faults.")
}

test "her signal stays on when a car is in the way" {
  var sitting = Sitting(at_pond_lane + "a")
  sitting.add_car(0, 5, is_moving: false)
  sitting.press("^")
  expect sitting.sidebar().contains("Signal left A car is in the way, so you stay.")
}

// Other cars in her way

// On empty roads from Bd du Sud, where entering traffic goes first. Its entry is at spot 13.
const at_place_du_marche = choose("Place du Marché") + "tt \r"

test "a car across her way in keeps her at the line, with no fault where she goes first" {
  var sitting = Sitting(at_place_du_marche + "<^^^")
  sitting.add_car(0, 0, is_moving: each(false, true))
  sitting.press("^")
  expect sitting.sidebar().contains(in_the_way)
  expect sitting.drive().trip().is_at_line() and sitting.drive().turns.size == 5
  expect sitting.drive().fault_count() == 0
}

test "a car one length further on, or in the middle of the mouth, isn't across her way in" {
  var sitting = Sitting(at_place_du_marche + "<^^^")
  sitting.add_car(0, each(1, 23))
  sitting.press("^")
  expect not sitting.sidebar().contains(in_the_way)
  expect sitting.drive().trip().place() == :ring(13, 1) and sitting.drive().fault_count() == 0
}

test "a driver stays at the line for as long as she stands across their way in" {
  var sitting = Sitting(at_place_du_marche + "^^^^ ^")
  sitting.add_car(1, -1)
  for _ in 0..60 {
    sitting.press("v")
    expect sitting.places() == [:approach(6, 1, 1)]
  }

  sitting.press("^")
  expect sitting.places() == [:ring(13, 1)]
}

test "in the seeded traffic where they were found, nobody joins through a car" {
  var joining = Sitting(choose("Place du Marché") + "t \r <^^^ vvvvvvv", seed: 0)
  expect joining.places().has(:ring(13, 0))
  joining.press("^")
  expect joining.sidebar().contains(in_the_way) and joining.drive().trip().is_at_line()

  standing = Sitting(choose("Place du Marché") + "t \r ^^^^^ vvvv", seed: 0)
  expect standing.drive().trip().place() == :ring(13, 0)
  expect standing.places().has(:approach(6, 1, 1)) and not standing.places().has(:ring(13, 1))
}

test "a car further out doesn't block her way out, and cutting across it is marked" {
  var sitting = Sitting(choose("Mill Cross") + "t \r > ^^^^^^^^ vv", seed: 10)
  expect sitting.drive().trip().place() == :ring(17, 1)
  expect sitting.drive().scene
    .sightings()
    .any(seen => seen.place == :ring(17, 0) and seen.signal is :off)

  sitting.press("e")
  screen = sitting.sidebar()
  expect screen.contains("On Mill Lane")
    and screen.contains("You left by exit 1 instead. 2 faults.")
  expect screen.contains("You took an exit that your entry lane's arrows didn't show.")
  expect screen.contains("You cut across a car to reach the exit.")
}

test "at Gyratory, she's told when a driver holds back, and can then join with no fault" {
  var sitting = Sitting("t \r ^^^^" + "v".repeat(20), [gyratory()])
  for wait in 21..=23 {
    sitting.press("v")
    expect sitting.sidebar().contains("A driver waits for you.") == (wait >= 22)
  }

  sitting.press("^")
  expect sitting.drive().trip().is_on_ring() and sitting.drive().fault_count() == 0
}

// An exit that's out of reach

test "she's told as soon as her exit is out of reach, and until the next lap begins" {
  news = "Exit 3 is out of reach on this lap. Going once more around is safe."
  expect not Sitting(at_mill_cross + "^").sidebar().contains("out of reach")
  expect Sitting(at_mill_cross + "^^").sidebar().contains(news)
  expect Sitting(at_mill_cross + "^".repeat(5 + 23)).sidebar().contains(news)
  expect not Sitting(at_mill_cross + "^".repeat(5 + 24)).sidebar().contains("out of reach")
  expect Sitting(at_mill_cross + "^".repeat(5 + 24 + 16) + "e")
    .sidebar()
    .contains("You reached your exit. No faults.")
}

test "she isn't told to go around from a lane that has to leave" {
  in_turbo = Sitting(choose("Polder Turbo") + "tt \r ^^^^ ^ ^^^^").sidebar()
  expect in_turbo.contains("Exit 3 is out of reach from this lane.")
    and not in_turbo.contains("around")
}

test "she isn't told to take another exit from a lane that has none" {
  walled =
    described("name Walled\ndrive left\nlanes 2\nroad 6 South\nroad 9 West\nlines 6 to 6 solid")
  screen = Sitting("tt \r ^^^^ ^ >", [walled]).sidebar()
  expect screen.contains("is out of reach from this lane.")
  expect not screen.contains("Take another exit")
}

test "she's warned if going around needs a change of lane" {
  expect Sitting(choose("Harbour Gate") + "tt \r ^^")
    .sidebar()
    .contains("is safe. Your lane has to leave before then")
  expect not Sitting(choose("Harbour Gate") + "tt \r ^^>").sidebar().contains("has to leave")
}

test "she's warned too if her lane leaves on the next lap, before her exit" {
  // At Polder Turbo, from Dijkstraat, she moves out at the last broken line before Noordweg.
  moved_out = choose("Polder Turbo") + "f eee tt \r <^^^^ ^^^^^^ ^^^^^^ ^^^^^>"
  expect Sitting(moved_out).sidebar().contains("is safe. Your lane has to leave before then")
  expect Sitting(moved_out + "^").sidebar().contains("Exit 2 is out of reach from this lane.")
}

// The rest of this section follows the advice from everywhere, and sees where it leads.

// A drive on empty roads to each place that she can get to in two laps, lawfully or not.
fn everywhere(junction: Junction, entry: Hour, exit: Hour) -> List<Drive> {
  var pending: List<Drive> = [Drive.new(junction, entry, exit, :empty, 0)]
  var drives = List<Drive>(), seen = Set<Trip>()
  while pending.pop() is some(drive) {
    for move in Move.all {
      trip = drive.trip().after(junction, move) else continue
      if trip.has_left() or trip.lap() > 1 or seen.has(trip) { continue }
      seen.add(trip)
      var next = copy drive
      expect next.play(move)
      pending.push(next)
    }

    drives.push(drive)
  }

  drives
}

// Whether keeping her lane takes her off the ring before her next chance at her exit.
fn is_carried_off(drive: Drive) -> Bool {
  var trip = drive.trip()
  lap = route.earliest_lap(drive.junction, trip, drive.exit) else panic("she has another chance")
  while not (trip.lap() == lap and trip.hour() == drive.exit and trip.is_at_exit(drive.junction)) {
    trip = trip.after(drive.junction, :ahead) else panic("she can always go ahead")
    if trip.has_left() { return true }
  }

  false
}

fn check_advice(junction: Junction, entry: Hour, exit: Hour) {
  for drive in everywhere(junction, entry, exit) {
    said = advice(drive).join(" ")
    match drive.outlook() {
      :this_lap => {}
      :later_lap => expect said.contains("move over first") == is_carried_off(drive)
      :out_of_reach => {
        ways_out = every_way_out(junction, drive.trip(), 6)
        expect said.contains("Take another exit") == not ways_out.is_empty()
      }
    }
  }
}

test "in the examples, her advice is true wherever she is" {
  junction = each(examples.all())
  for entry in junction.entries() {
    for exit in junction.exits_from(entry) { check_advice(junction, entry, exit) }
  }
}

test "in any junction, her advice is true wherever she is" (seed: u32) {
  junction = invented(seed)
  entry = junction.entries()[seed % junction.entries().size]
  exits = junction.exits_from(entry)
  check_advice(junction, entry, exits[seed / 7 % exits.size])
}

// Few generated junctions have a line that's solid all the way around.
test "with lanes that are walled in, her advice is true wherever she is" {
  west = each("may | no | no", "may | may | no", "may | may | may", "must | may | no")
  lines = each("solid | broken", "broken | solid", "solid | solid")
  junction = described("""
    name Walled
    drive left
    lanes 3
    road 6 South
      arrows 1
    road 9 West
      arrows 1
      exit {west}
    road 12 North
      arrows none
    lines 6 to 6 {lines}
    """)

  for exit in junction.exits_from(6) { check_advice(junction, 6, exit) }
}

// Fitting it all on a small screen

// The claims stop at the Drive, so this checks that the smallest screen says all that it holds.
fn check_sidebar(sitting: Sitting) {
  screen = sitting.sidebar()
  drive = sitting.drive()
  trip = drive.trip()
  expect screen.contains("Lap {trip.lap() + 1} · {trip.exits_passed(drive.junction)} exit")
  expect screen.contains("Signal {words.signal(drive.junction, drive.scene.student.seen().signal)}")
  expect screen.contains(switched_off) == drive.scene.has_signal_switched_off
  if drive.is_over() {
    expect screen.contains("You reached your exit.") == (trip.hour() == drive.exit)
    was_lawful = drive.turns.last()?.faults == []
    expect screen.contains("isn't a fault") == (trip.hour() != drive.exit and was_lawful)
  } else {
    expect screen.contains("is out of reach on this lap.") == (drive.outlook() is :later_lap)
    expect screen.contains("is out of reach from this lane.") == (drive.outlook() is :out_of_reach)
  }

  // Nothing above the markings is cut short.
  if words.markings(drive.junction, trip).first() is some(marking) {
    (news, _) = screen.cut_text(marking.first_bytes(10))
    expect not news.contains("…")
  }

  if words.where_lane_leads(drive.junction, trip) is some(text) { expect screen.contains(text) }

  if sitting.app.refused is some(move) {
    expect screen.contains(words.refusal(trip, move))
  } else if drive.turns.last() is some(turn) {
    for fault in turn.faults { expect screen.contains(words.fault(fault)) }
    was_blocked = turn.move is not :wait and turn.before.student.trip == trip
    expect screen.contains(in_the_way) == was_blocked
  }
}

// Presses keys at random in busy traffic, and checks the sidebar after each.
fn check_random_drive(junction: Junction, seed: u32, key_count: Size) {
  var sitting = Sitting("t\r", [junction], seed), rng = random.new(seed)
  for _ in 0..key_count {
    check_sidebar(sitting)
    if sitting.drive().is_over() { break }

    // At each exit, she also tries leaving, and then carries on as if she hadn't.
    if sitting.drive().trip().is_at_exit(junction) {
      var leaving = copy sitting
      leaving.press("e")
      check_sidebar(leaving)

      // She tries each way past it with a signal toward the kerb, too.
      for move in [Move.ahead, :outward, :inward] {
        var passing = copy sitting
        passing.app.signal(junction.side)
        passing.app.play(move)
        passing.draw()
        check_sidebar(passing)
      }
    }

    sitting.press(["^", "^", "^", "v", "<", ">", ">"][rng.below(7)])
  }
}

test "in any junction, the sidebar shows her count, her outlook and each fault" (seed: u32) {
  set_time_limit(120s)
  check_random_drive(invented(seed), seed, 30)
}

// Its approach has more markings than a small screen has room for.
fn wordy() -> Junction {
  described("""
    name Wordy
    drive right
    lanes 4
    road 6 South
      arrows 1 2 3 5 6 | 1 2 3 5 6 | 1 2 3 5 6 | 1 2 3 4 5
      solid 1
      exit may | may | may | may
    road 4 First Street
      exit may | may | may | may
    road 2 Second Street
      exit may | may | may | may
    road 12 Third Street
      exit may | may | may | may
    road 10 Boulevard du Maréchal de Lattre de Tassigny (vers la gare)
      exit may | may | may | may
    road 8 Fifth Street
      exit may | may | must | must
    """)
}

test "whatever she does on a crowded approach, only the markings are cut short" (seed: u32) {
  set_time_limit(120s)

  // The keys lean to the right, which takes her across the lanes when traffic keeps left.
  check_random_drive(Junction { ..wordy(), side: :left }, seed, 6)
}

test "a long list of markings doesn't cut the notice or a fault short on a small screen" {
  junction = wordy()
  screen = Sitting("tt \r ^^^<", [junction]).sidebar()
  expect screen.contains("Exit 4 is out of reach on this lap.")
  expect screen.contains("so move over first.")
  expect screen.contains("You steered across a solid line.")

  refused = Sitting("tt \r ^^< e", [junction]).sidebar()
  expect refused.contains("Exit 4 is out of reach on this lap.")
  expect refused.contains("There's no exit here.")
}

test "on a crowded sidebar, the other markings are cut short before where her lane leads" {
  set_time_limit(120s)
  check_random_drive(Junction { ..wordy(), side: :left }, u32(each(0..20)), 60)
}

test "a long road name doesn't cut the sentence on her signal short" {
  name = "Long ".repeat(each(0..150))
  junction = described("name Long\ndrive left\nlanes 2\nroad 6 South\nroad 9 {name}Road")
  expect Sitting("e tt \r ^^^^^^^^^ a^", [junction]).sidebar().contains(switched_off)
}
