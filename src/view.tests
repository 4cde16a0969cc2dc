import random
import extra/tui
import ./app { HelpPage }
import ./car { Car, Sighting, Signal }
import ./drive { Drive }
import ./examples
import ./judge
import ./junction { Junction }
import ./samples { described, example, example_position, invented }
import ./trip { Move, Place, Trip }
import ./words

// In a test's keys, ^ v < and > stand for the arrows, and spaces are for the reader.
fn typed(keys: Str) -> Text {
  arrows = keys.replace("^", "\x1b[A").replace("v", "\x1b[B").replace(">", "\x1b[C")
  arrows.replace("<", "\x1b[D").replace(" ", "")
}

// The keys that choose an example on the first screen.
fn choose(name: Str) -> Text { "v".repeat(example_position(name)) }

fn render(edit session: ui.Session, edit app: App) -> tui.Frame {
  session.render((edit provider) => with ui.View = edit provider { show(edit app) })
}

// The words in the sidebar of an 80 by 24 screen, joined up where they were wrapped.
fn sidebar(frame: tui.Frame) -> Text {
  rows = frame.text().lines().first_items(23).map(line => {
    line.char_list().map(char => "{char}")[min(47, line.char_count())..].join("")
  })

  rows.join(" ").words().list().join(" ")
}

fn screen_after(keys: Str, junctions: List<Junction> = examples.all()) -> Text {
  var app = App.new(junctions, 1), session = ui.Session.new((80, 24))
  session.send_keys(typed(keys), uses_alt: false)
  sidebar(render(edit session, edit app))
}

// Drives on empty roads, from Station Road to exit 3.
const at_mill_cross = choose("Mill Cross") + "tt \r"

test "the first screen offers the examples, and suggests a drive" {
  screen = screen_after("")
  expect screen.contains("Village Green") and screen.contains("Harbour Gate")
  expect screen.contains("From Church Street") and screen.contains("Take exit 3, Orchard Way")
}

test "single keys choose the junction, the entry, the exit and the side" {
  expect screen_after("v").contains("From Station Road")
  expect screen_after("ee").contains("Take exit 1, Pond Lane")
  expect screen_after("f").contains("From Pond Lane")
  expect screen_after("f").contains("Take exit 3, Church Street")
  expect screen_after("s").contains("Drive on the right")
}

test "the sidebar gives the markings where she is" {
  start = screen_after(at_mill_cross)
  expect start.contains("Take exit 3, Weir Road Lap 1 · 0 exits passed Left lane of the approach")
  expect start.contains("Left lane: exits 1 and 2. Right lane: exits 3 and 4.")
  expect start.contains("Ahead: give way to the ring.")
  expect start.contains("The line on your right is broken.")
  expect screen_after(at_mill_cross + ">^").contains("The line on your left is solid.")

  at_second_exit = screen_after(at_mill_cross + ">^^^ ^ ^^^^ ^^^^^^")
  expect at_second_exit.contains("1 exit passed")
  expect at_second_exit.contains("Here: exit 2, High Street. Your lane may not leave.")
}

test "she isn't told to give way at a road that only leads out" {
  top = "name Old rule\ndrive left\nlanes 1\nroad 6 South\nroad 9 West\npriority entering\n"
  at_west = "tt \r ^^^^ ^ ^^^^^"
  expect screen_after(at_west, [described(top)]).contains("Here: give way to cars coming in.")
  expect not screen_after(at_west, [described(top + "arrows none")]).contains("give way")
}

test "the same drive has mirrored keys on the other side of the road" {
  arrived = "You reached your exit. No faults."
  expect screen_after(choose("Mill Cross") + "tt \r >^^^ ^ ^^^^ ^^^^^^ ^^<^^^ <").contains(arrived)
  expect screen_after(choose("Mill Cross") + "tt s \r <^^^ ^ ^^^^ ^^^^^^ ^^>^^^ >")
    .contains(arrived)
  expect screen_after(choose("Mill Cross") + "tt s \r <^^^ ^ ^^^^ ^^^^^^ ^^>^^^ e")
    .contains(arrived)
}

test "a is always the left signal, and d the right" {
  for start in ["\r", "s\r"] {
    expect screen_after(start + "a").contains("Signal left")
    expect screen_after(start + "ad").contains("Signal right")
    expect screen_after(start + "dd").contains("Signal off")
  }
}

test "she's told of a fault, a move that has no road, and leaving by another exit" {
  expect screen_after(at_mill_cross + "^^>").contains("You steered across a solid line.")
  expect screen_after(at_mill_cross + "<").contains("There's no lane on that side.")
  expect screen_after(at_mill_cross + "e").contains("There's no exit here.")
  expect screen_after(at_mill_cross + "^^^^ ^ ^^^^ e ^").contains("You left by exit 1 instead.")
}

test "leaving by another exit isn't called faultless when it was marked" {
  screen = screen_after(at_mill_cross + ">^^^ ^ ^^^^ e")
  expect screen.contains("You left by exit 1 instead.") and screen.contains("1 fault.")
  expect not screen.contains("isn't a fault")
}

test "nothing moves while she thinks" {
  var app = App.new(examples.all(), 1), session = ui.Session.new((80, 24))
  session.send_keys(typed(choose("Mill Cross") + "t \r ^^^^"))
  before = render(edit session, edit app).text()
  expect session.next_timeout() is none
  session.advance(24h)
  expect render(edit session, edit app).text() == before
}

test "she's told as soon as her exit is out of reach, and until the next lap begins" {
  news = "Exit 3 is out of reach on this lap. Going once more around is safe."
  expect not screen_after(at_mill_cross + "^").contains("out of reach")
  expect screen_after(at_mill_cross + "^^").contains(news)
  expect screen_after(at_mill_cross + "^".repeat(5 + 23)).contains(news)
  expect not screen_after(at_mill_cross + "^".repeat(5 + 24)).contains("out of reach")
  expect screen_after(at_mill_cross + "^".repeat(5 + 24 + 16) + "e")
    .contains("You reached your exit. No faults.")
}

test "she isn't told to go around from a lane that has to leave" {
  in_turbo = screen_after(choose("Polder Turbo") + "tt \r ^^^^ ^ ^^^^")
  expect in_turbo.contains("Exit 3 is out of reach from this lane.")
    and not in_turbo.contains("around")
}

test "she isn't told to take another exit from a lane that has none" {
  walled =
    described("name Walled\ndrive left\nlanes 2\nroad 6 South\nroad 9 West\nlines 6 to 6 solid")
  screen = screen_after("tt \r ^^^^ ^ >", [walled])
  expect screen.contains("is out of reach from this lane.")
  expect not screen.contains("Take another exit")
}

test "she's warned if going around needs a change of lane" {
  expect screen_after(choose("Harbour Gate") + "tt \r ^^")
    .contains("is safe. Your lane has to leave before then")
  expect not screen_after(choose("Harbour Gate") + "tt \r ^^>").contains("has to leave")
}

test "she's warned too if her lane leaves on the next lap, before her exit" {
  // At Polder Turbo, from Dijkstraat, she moves out at the last broken line before Noordweg.
  moved_out = choose("Polder Turbo") + "f eee tt \r <^^^^ ^^^^^^ ^^^^^^ ^^^^^>"
  expect screen_after(moved_out).contains("is safe. Your lane has to leave before then")
  expect screen_after(moved_out + "^").contains("Exit 2 is out of reach from this lane.")
}

// Types each group of keys, and then lets any replay run to its end.
fn frame_after_replays(groups: [Str]) -> tui.Frame {
  var app = App.new(examples.all(), 1), session = ui.Session.new((80, 24))
  for keys in groups {
    session.send_keys(typed(keys), uses_alt: false)
    _ = render(edit session, edit app)
    while session.next_timeout() is some(wait) {
      session.advance(wait)
      _ = render(edit session, edit app)
    }
  }

  render(edit session, edit app)
}

const around_twice = at_mill_cross + "^".repeat(5 + 24 + 16) + "e"

test "the review replays the choice that lost her exit, and shows the way that was open" {
  frame = frame_after_replays([around_twice + "r"])
  expect sidebar(frame).contains("Turn 2: exit lost on lap 1 The whole drive")
  expect sidebar(frame).contains(
    "Turn 2: you kept to your lane. This was the last chance to move right for exit 3 on lap 1."
  )
  expect frame.text().count("●") > 20
  expect not frame_after_replays([around_twice + "r", ">"]).text().contains("●")
}

test "the review names an earlier change of lane, an exit driven past, and a fault" {
  left_good_lane = sidebar(frame_after_replays([choose("Mill Cross") + "ee tt \r > ^^ r"]))
  expect left_good_lane.contains(
    "Turn 2: you kept to your lane. This was the last chance to move left"
  )
  expect left_good_lane.contains("It began on turn 1, when you moved out of a lane that led there.")

  drove_past = sidebar(frame_after_replays(["ee tt \r ^^^^ ^ ^^^^ ^ r"]))
  expect drove_past.contains("Turn 10: you drove past exit 1. This was the place to leave.")

  crossed = sidebar(frame_after_replays([at_mill_cross + "^^> r", "v"]))
  expect crossed.contains("Turn 3: you moved right. You steered across a solid line.")
}

test "the whole drive can be replayed" {
  ended = sidebar(frame_after_replays([around_twice + "r", "v"]))
  expect ended.contains("That's the whole drive, with no faults.")
}

test "she can take the wheel again at the choice, and reach her exit on the first lap" {
  second_try = sidebar(frame_after_replays([around_twice + "r", "t >^^ ^ ^^^^ ^^^^^^ ^^<^^^ e"]))
  expect second_try.contains("Lap 1") and second_try.contains("You reached your exit. No faults.")
}

test "no keys make the view panic, on a screen of any size" (
  choices: List<u8>,
  columns: u8,
  rows: u8,
) {
  var app = App.new(examples.all(), 1), session = ui.Session.new((columns % 100, rows % 30))
  _ = render(edit session, edit app)
  for choice in choices.first_items(60) {
    events = session.active_events()
    session.send_event(events[choice % events.size])
    session.advance(500ms)
    _ = render(edit session, edit app)
    expect app.review is none or app.drive is not none
  }
}

test "the help fits a small screen, and keys don't drive the car while it's open" {
  (keys, first, last) = each(
    ("", "Cars, moving and stopped", "given way to."),
    (">", "Left and right are", "a fault."),
    (">>", "On a spiral", "has to leave."),
  )

  help = frame_after_replays([at_mill_cross + "? ^^" + keys]).text()
  expect help.contains(first) and help.contains(last) and help.contains("←→ page  Esc close")
  expect not help.contains("…")
  expect screen_after(at_mill_cross + "? ^^" + keys + "?") == screen_after(at_mill_cross)
}

test "the help says that a signal switches itself off" {
  expect frame_after_replays(["?>"]).text().contains("switches itself off")
}

test "the help's pages go around either way, and it opens on the first" {
  for (keys, page) in [("?", 1), ("?><", 1), ("?>>>", 1), ("?<", 3), ("?>??", 1)] {
    expect frame_after_replays([keys]).text().contains("(page {page} of 3)")
  }
}

const switched_off = "Your signal has switched itself off."

// The claims stop at the Drive, so this checks that the smallest screen says all that it holds.
fn check_sidebar(screen: Str, drive: Drive, refused: Move?) {
  trip = drive.trip()
  expect screen.contains("Lap {trip.lap() + 1} · {trip.exits_passed(drive.junction)} exit")
  expect screen.contains("Signal {words.signal(drive.junction, drive.scene.student.seen().signal)}")
  expect screen.contains(switched_off) == drive.scene.has_signal_switched_off
  if drive.is_over() {
    expect screen.contains("You reached your exit.") == (trip.hour() == drive.exit)
    was_lawful = drive.turns.last()?.faults == []
    expect screen.contains("isn't a fault") == (trip.hour() != drive.exit and was_lawful)
  } else {
    expect screen.contains("is out of reach on this lap.") == (drive.outlook() is :later_lap)
    expect screen.contains("is out of reach from this lane.") == (drive.outlook() is :out_of_reach)
  }

  // Nothing above the markings is cut short.
  if words.markings(drive.junction, trip).first() is some(marking) {
    (news, _) = screen.cut_text(marking.first_bytes(10))
    expect not news.contains("…")
  }

  if words.where_lane_leads(drive.junction, trip) is some(text) { expect screen.contains(text) }

  if refused is some(move) {
    expect screen.contains(words.refusal(trip, move))
  } else if drive.turns.last() is some(turn) {
    for fault in turn.faults { expect screen.contains(words.fault(fault)) }
    was_blocked = turn.move is not :wait and turn.before.student.trip == trip
    expect screen.contains("A car is in the way, so you stay.") == was_blocked
  }
}

// Presses keys at random in busy traffic, and checks the sidebar after each.
fn check_random_drive(junction: Junction, seed: u32, key_count: Size) {
  var app = App.new([junction], seed), session = ui.Session.new((80, 24))
  var rng = random.new(seed)
  session.send_keys(typed("t\r"), uses_alt: false)
  for _ in 0..key_count {
    screen = sidebar(render(edit session, edit app))
    drive = app.drive else panic("she's driving")
    check_sidebar(screen, drive, app.refused)
    if drive.is_over() { break }

    // At each exit, she also tries leaving, and then carries on as if she hadn't.
    if drive.trip().is_at_exit(drive.junction) {
      var leaving = copy app
      leaving.play(:leave)
      left = sidebar(render(edit session, edit leaving))
      check_sidebar(left, leaving.drive else panic("she's driving"), none)

      // She tries each way past it with a signal toward the kerb, too.
      for move in [Move.ahead, :outward, :inward] {
        var passing = copy app
        passing.signal(junction.side)
        passing.play(move)
        past = sidebar(render(edit session, edit passing))
        check_sidebar(past, passing.drive else panic("she's driving"), passing.refused)
      }
    }

    session.send_keys(typed(["^", "^", "^", "v", "<", ">", ">"][rng.below(7)]), uses_alt: false)
  }
}

test "in any junction, the sidebar shows her count, her outlook and each fault" (seed: u32) {
  set_time_limit(120s)
  check_random_drive(invented(seed), seed, 30)
}

// Its approach has more markings than a small screen has room for.
fn wordy() -> Junction {
  described("""
    name Wordy
    drive right
    lanes 4
    road 6 South
      arrows 1 2 3 5 6 | 1 2 3 5 6 | 1 2 3 5 6 | 1 2 3 4 5
      solid 1
      exit may | may | may | may
    road 4 First Street
      exit may | may | may | may
    road 2 Second Street
      exit may | may | may | may
    road 12 Third Street
      exit may | may | may | may
    road 10 Boulevard du Maréchal de Lattre de Tassigny (vers la gare)
      exit may | may | may | may
    road 8 Fifth Street
      exit may | may | must | must
    """)
}

test "whatever she does on a crowded approach, only the markings are cut short" (seed: u32) {
  set_time_limit(120s)

  // The keys lean to the right, which takes her across the lanes when traffic keeps left.
  check_random_drive(Junction { ..wordy(), side: :left }, seed, 6)
}

test "a long list of markings doesn't cut the notice or a fault short on a small screen" {
  junction = wordy()
  var app = App.new([junction], 1), session = ui.Session.new((80, 24))
  session.send_keys(typed("tt \r ^^^<"), uses_alt: false)
  screen = sidebar(render(edit session, edit app))
  expect screen.contains("Exit 4 is out of reach on this lap.")
  expect screen.contains("so move over first.")
  expect screen.contains("You steered across a solid line.")

  refused = screen_after("tt \r ^^< e", [junction])
  expect refused.contains("Exit 4 is out of reach on this lap.")
  expect refused.contains("There's no exit here.")
}

// These drive on empty roads, and are for exit 3 unless an e comes first.
const at_dike_turbo = choose("Dike Turbo") + "tt \r"
const at_corkscrew = choose("Corkscrew") + "tt \r"

test "at Dike Turbo, the inner lane carries her to exit 3 with no notice and no change of lane" {
  keys = "<" + "^".repeat(20) + "e"
  for count in 0..keys.size {
    expect not screen_after(at_dike_turbo + keys[..count]).contains("out of reach")
  }

  expect screen_after(at_dike_turbo + keys[..5]).contains("Left lane of the ring")
  expect screen_after(at_dike_turbo + keys[..15]).contains("Here: exit 2, Noord.")
  expect screen_after(at_dike_turbo + keys[..16]).contains("Right lane of the ring")
  expect screen_after(at_dike_turbo + keys).contains("You reached your exit. No faults.")
  expect screen_after(at_dike_turbo + keys + "r" + ">".repeat(15))
    .contains("Turn 16: you drove past exit 2.")
}

test "swapping sides mirrors a spiral" {
  expect screen_after(choose("Dike Turbo") + "tt s \r >" + "^".repeat(15))
    .contains("Left lane of the ring")
  expect screen_after(choose("Dike Turbo") + "tt s \r >" + "^".repeat(20) + "e")
    .contains("You reached your exit. No faults.")
}

test "at Dike Turbo, the outer lane takes her off early, and the review marks the spiral" {
  expect not screen_after(at_dike_turbo + "^^^").contains("out of reach")
  expect screen_after(at_dike_turbo + "^^^^").contains("Exit 3 is out of reach from this lane.")

  carried_off = at_dike_turbo + "^".repeat(16)
  expect screen_after(carried_off)
    .contains("You left by exit 2 instead. That isn't a fault. No faults.")
  frame = frame_after_replays([carried_off + "r"])
  expect sidebar(frame).contains(
    "Turn 4: you kept to your lane. This was the last chance to move left for exit 3 on lap 1."
  )

  // One move on the approach, 17 lengths of the ring, the exit, and the sidebar's own mark.
  expect frame.text().count("●") == 20
}

const corkscrew_for_exit_4 = choose("Corkscrew") + "e tt \r"

test "at Corkscrew, she reaches exit 4 by moving into the lane that opens after exit 1" {
  at_first_exit = corkscrew_for_exit_4 + ">> ^^^^^^^"
  expect screen_after(at_first_exit).contains("Right lane of the ring")
  expect screen_after(at_first_exit + ">").contains("There's no lane on that side.")
  expect screen_after(at_first_exit + "^").contains("Middle lane of the ring")
  expect screen_after(at_first_exit + "^>").contains("Right lane of the ring")
  expect screen_after(at_first_exit + "^>" + "^".repeat(17))
    .contains("You reached your exit. No faults.")
}

test "at Corkscrew, the review traces a miss to her change of lane, and not to the spiral" {
  keys = at_corkscrew + ">> ^^^^^^^^ < ^^^^^"
  expect screen_after(keys).contains("You left by exit 2 instead. That isn't a fault. No faults.")

  review = sidebar(frame_after_replays([keys + "r"]))
  expect review.contains("Turn 16: you left by exit 2. This was the last chance to move right")
  expect review.contains("It began on turn 11, when you moved out of a lane that led there.")
}

// Corkscrew, with more settings at the end.
fn corkscrew_with(settings: Str) -> Junction {
  roads = ["6 South", "9 West", "12 North", "3 East"].map(road => {
    "road {road}\narrows 1 | 2 | 3 4\nexit must | may | no\nspiral\n"
  })

  described("name Corkscrew\ndrive left\nlanes 3\n{roads.join("")}{settings}")
}

const steering_off_exit_1 = "eee tt \r ^^^^^^^^^ >"

test "steering out of a lane that has to leave crosses the line that lies before the spiral" {
  lines = each("", "lines 8 to 9 solid", "lines 9 to 10 solid")
  screen = screen_after(steering_off_exit_1, [corkscrew_with(lines)])
  expect screen.contains("Take exit 2") and screen.contains("Left lane of the ring")
  expect screen.contains("You steered across a solid line.") == lines.contains("8")
  expect not screen.contains("You didn't")
}

// The sidebar's sentences on where her lane leads, from the list of exits on.
fn lane_leads_to(keys: Str) -> Text {
  (_, some(rest)) = screen_after(keys).cut_text("On this lap your lane leads to ") else return ""
  sentences = rest.split('.').list()
  if sentences[1].starts_with(" It has") { sentences[..2].join(".") } else { sentences[0] }
}

test lane_leads_to {
  at_dike_turbo + "<^^^"                    => ""
  at_dike_turbo + "<^^^^"                   => "exits 2, 3 and 4. It has to leave at exit 4"
  at_dike_turbo + "<" + "^".repeat(14)      => "exits 2, 3 and 4. It has to leave at exit 4"
  at_dike_turbo + "<" + "^".repeat(15)      => "exits 3 and 4. It has to leave at exit 4"
  at_dike_turbo + "^^^^^"                   => "exits 1 and 2. It has to leave at exit 2"
  at_corkscrew + ">> ^^^^^^^"               => "exit 3. It has to leave at exit 3"
  corkscrew_for_exit_4 + ">> ^^^^^^^"       => "exit 3. It has to leave at exit 3"
  corkscrew_for_exit_4 + ">> ^^^^^^^ ^>"    => "exits 3 and 4. It has to leave at exit 4"
  choose("Corkscrew") + steering_off_exit_1 => "exit 2. It has to leave at exit 2"
  at_mill_cross + "^".repeat(5)             => "exits 1 and 2"
  at_mill_cross + "^".repeat(5 + 11)        => "no exit"
  at_mill_cross + "^".repeat(5 + 11 + 13)   => "exits 1, 2, 3 and 4"
}

test "a ring with one lane doesn't say where it leads" {
  expect lane_leads_to("tt \r" + "^".repeat(each(0..30))) == ""
}

test "the markings begin with where her lane leads" {
  expect screen_after(at_dike_turbo + "<" + "^".repeat(14)).contains(
    "Signal off On this lap your lane leads to exits 2, 3 and 4. It has to leave at exit 4. Here:"
  )
}

test "on a crowded sidebar, the other markings are cut short before where her lane leads" {
  set_time_limit(120s)
  check_random_drive(Junction { ..wordy(), side: :left }, u32(each(0..20)), 60)
}

// At Dike Turbo, she waits at the line in the right lane until the only car that could matter is
// in the left lane at the exit for Zuid, with this signal.
fn at_line_with_car(signal: Signal) -> App {
  for seed in 0..1000 {
    var app = App.new([example("Dike Turbo")], u32(seed))
    app.setup.next_traffic()
    app.start_drive()
    for _ in 0..30 {
      drive = app.drive else panic("she's driving")
      if not drive.trip().is_at_line() {
        app.play(:ahead)
        continue
      }

      near = drive.scene.sightings().filter(seen => seen.place is :ring(11..=13, _))
      if near == [Sighting { place: :ring(11, 1), signal }] { return app }
      app.play(:wait)
    }
  }

  panic("no such car came")
}

// The car in front of each ! in the picture.
fn picked_out(frame: tui.Frame) -> List<Text> {
  frame.text().lines().flat_map(line => {
    cells = line.char_list().first_items(46).map(char => "{char}")
    List
      .filled_by(cells.size, at => at)
      .filter(at => cells[at] == "!")
      .map(at => cells[at - 2..at].join(""))
  })
}

test "at Dike Turbo, she gives way to the inner lane, and the review picks out the car" {
  var app = at_line_with_car(:off), session = ui.Session.new((80, 24))
  session.send_keys(typed("^"))
  driving = render(edit session, edit app)
  expect sidebar(driving).contains("You didn't give way to a car on the ring.")
  expect picked_out(driving) == []

  session.send_keys(typed("r v >>>"))
  review = render(edit session, edit app)
  expect app.review?.cars_wronged() == [Sighting { place: :ring(11, 1) }]
  expect (app.review?.scene().drivers.size else 0) > 1 and picked_out(review) == ["→ "]
  expect review.runs().join([]).any(run => run.text == "!" and run.style.reverse)
  expect sidebar(review)
    .contains("You didn't give way to a car on the ring. ! marks who had priority.")

  session.send_keys(typed(each("<", ">")))
  expect not render(edit session, edit app).text().contains("!")
}

test "at Dike Turbo, she needn't give way to the inner lane if its car signals to leave" {
  var app = at_line_with_car(:outward)
  app.play(:ahead)
  expect app.drive is some(drive) and drive.trip().is_on_ring() and drive.fault_count() == 0
}

test "on each turn, the review picks out just the cars that she's marked for" (seed: u32) {
  set_time_limit(120s)
  var app = App.new([invented(seed)], seed), rng = random.new(seed)
  app.setup.next_traffic()
  app.start_drive()
  for _ in 0..40 {
    app.play([Move.ahead, :outward, :inward, :inward][rng.below(4)])
  }

  app.play(:leave)
  app.open_review()

  drive = copy (app.drive else panic("she's driving"))
  var session = ui.Session.new((80, 24))
  session.send_keys(typed("<".repeat(41)))
  for turn in drive.turns {
    frame = render(edit session, edit app)
    wronged = turn.before.sightings().filter(seen => {
      judge.faults(drive.junction, turn.before.student, [seen], turn.move)
        .any(fault => fault is :gave_no_way(_))
    })

    expect app.review?.cars_wronged() == wronged and picked_out(frame).size == wronged.size
    expect wronged.is_empty() == not turn.faults.any(fault => fault is :gave_no_way(_))
    for fault in turn.faults { expect sidebar(frame).contains(words.fault(fault)) }
    session.send_keys(typed(">"))
  }
}

// At Village Green on empty roads, she has just come to exit 1, which is hers.
const at_pond_lane = "ee tt \r ^^^^^^^^^"

test "her signal switches itself off as she drives past her exit, and she's told for a turn" {
  expect screen_after(at_pond_lane + "a").contains("Signal left Here: exit 1")
  expect screen_after(at_pond_lane + "av").contains("Signal left Here: exit 1")
  expect screen_after(at_pond_lane + "av>").contains("Signal left There's no lane on that side.")

  past = screen_after(at_pond_lane + "av> ^")
  expect past.contains("Signal off {switched_off} Exit 1 is out of reach on this lap.")
  expect screen_after(at_pond_lane + "av> ^ r v" + ">".repeat(11)).contains("with no faults.")
  expect screen_after(at_pond_lane + "av> ^" + each("^", "v")).contains("Signal off Exit 1 is out")
}

test "a refused move takes no turn, so the sentence on her signal stays" {
  screen = screen_after(at_pond_lane + "a^ e")
  expect screen.contains(switched_off) and screen.contains("There's no exit here.")
}

test "the review shows her signal as it was, and trying again restores it" {
  missed = at_pond_lane + "a^ r"
  stopped = frame_after_replays([missed])
  expect sidebar(stopped).contains("Turn 10: you drove past exit 1.")
  expect signal_letters(stopped) == ["L"]
  expect signal_letters(frame_after_replays([missed, ">"])) == []
  expect sidebar(frame_after_replays([missed, "> < t"])).contains("Signal left Here: exit 1")
  expect sidebar(frame_after_replays([missed, "> t"])).contains("Signal off {switched_off}")
}

// The signals on the cars in the picture.
fn signal_letters(frame: tui.Frame) -> List<Text> {
  frame.runs().join([]).map(run => copy run.text).filter(text => text == "L" or text == "R")
}

test "it switches off on a later lap too, and she can signal again at once" {
  expect screen_after(at_pond_lane + "^").contains("Signal off Exit 1 is out of reach")

  missed_again = at_pond_lane + "^".repeat(1 + 23) + "a^"
  expect screen_after(missed_again).contains("Lap 2")
  expect screen_after(missed_again).contains("Signal off {switched_off}")
  expect screen_after(missed_again + "a").contains("Signal left Exit 1 is out of reach")
  expect screen_after(missed_again + "aa").contains("Signal off Exit 1 is out of reach")
}

test "only a signal toward the kerb switches itself off, on either side of the road" {
  expect screen_after(at_pond_lane + "d^").contains("Signal right Exit 1 is out of reach")
  expect screen_after("s" + at_pond_lane + "d^").contains("Signal off {switched_off}")
}

test "her signal stays on in a lane that may not leave" {
  at_weir_road = at_mill_cross + ">" + "^".repeat(20)
  expect screen_after(at_weir_road).contains("Here: exit 3, Weir Road. Your lane may not leave.")

  past = screen_after(at_weir_road + "a^")
  expect past.contains("Signal left") and not past.contains(switched_off)
}

test "steering out of a lane that has to leave switches her signal off, and leaving doesn't" {
  signalling = choose("Corkscrew") + "ee tt \r ^^^^^^^^^ a"
  expect screen_after(signalling).contains("Here: exit 1, West. Your lane has to leave.")
  expect screen_after(signalling + ">").contains(
    "Left lane of the ring Signal off {switched_off} Exit 1 is out of reach on this lap. "
      + "Going once more around is safe. Your lane has to leave before then, so move over first. "
      + "On this lap"
  )
  expect screen_after(signalling + "^").contains("Signal left You reached your exit. No faults.")
}

test "her signal stays on when a car is in the way" {
  var sitting = Sitting.new(at_pond_lane + "a")
  sitting.add_car(0, 5, is_moving: false)
  expect sidebar(sitting.press("^")).contains("Signal left A car is in the way, so you stay.")
}

test "a long road name doesn't cut the sentence on her signal short" {
  name = "Long ".repeat(each(0..150))
  junction = described("name Long\ndrive left\nlanes 2\nroad 6 South\nroad 9 {name}Road")
  expect screen_after("e tt \r ^^^^^^^^^ a^", [junction]).contains(switched_off)
}

// The program on a screen of 80 by 24, for tests that look at it between keys.
type Sitting { app: App, session: ui.Session }

fn Sitting.new(keys: Str, seed: u32 = 1, junctions: List<Junction> = examples.all()) -> Sitting {
  var sitting = Sitting { app: App.new(junctions, seed), session: ui.Session.new((80, 24)) }
  _ = sitting.press(keys)
  sitting
}

fn Sitting.press(edit self, keys: Str) -> tui.Frame {
  @session.send_keys(typed(keys), uses_alt: false)
  render(edit @session, edit @app)
}

fn Sitting.drive(self) -> read Drive { @app.drive else panic("there's no drive") }

fn Sitting.places(self) -> List<Place> { @drive().scene.sightings().map(seen => seen.place) }

// Adds a car that has come this far from her own road, so 0 is level with her entry.
fn Sitting.add_car(
  edit self,
  lane: Int,
  along: Int,
  signal: Signal = :off,
  is_moving: Bool = true,
) {
  trip = Trip { ..Trip.start(@drive().trip().entry, lane), along }
  app.add_car(edit @app, Car { trip, signal, is_moving })
}

const in_the_way = "A car is in the way, so you stay."

// On empty roads from Bd du Sud, where entering traffic goes first. Its entry is at spot 13.
const at_place_du_marche = choose("Place du Marché") + "tt \r"

test "a car across her way in keeps her at the line, with no fault where she goes first" {
  var sitting = Sitting.new(at_place_du_marche + "<^^^")
  sitting.add_car(0, 0, is_moving: each(false, true))
  expect sidebar(sitting.press("^")).contains(in_the_way)
  expect sitting.drive().trip().is_at_line() and sitting.drive().turns.size == 5
  expect sitting.drive().fault_count() == 0
}

test "a car one length further on, or in the middle of the mouth, isn't across her way in" {
  var sitting = Sitting.new(at_place_du_marche + "<^^^")
  sitting.add_car(0, each(1, 23))
  expect not sidebar(sitting.press("^")).contains(in_the_way)
  expect sitting.drive().trip().place() == :ring(13, 1) and sitting.drive().fault_count() == 0
}

test "where the ring goes first, a car across her way in stops her and she's marked for it" {
  var sitting = Sitting.new(at_mill_cross + ">^^^")
  sitting.add_car(0, 0)
  expect sidebar(sitting.press("^"))
    .contains("You didn't give way to a car on the ring. {in_the_way}")
  expect sitting.drive().trip().is_at_line()

  review = sitting.press("r >>>")
  expect sidebar(review).contains("Turn 5: a car was in your way.") and picked_out(review).size == 1
  expect sitting.app.review?.cars_wronged() == [Sighting { place: :ring(13, 0) }]
}

test "a driver stays at the line for as long as she stands across their way in" {
  var sitting = Sitting.new(at_place_du_marche + "^^^^ ^")
  sitting.add_car(1, -1)
  for _ in 0..60 {
    _ = sitting.press("v")
    expect sitting.places() == [:approach(6, 1, 1)]
  }

  _ = sitting.press("^")
  expect sitting.places() == [:ring(13, 1)]
}

test "in the seeded traffic where they were found, nobody joins through a car" {
  var joining = Sitting.new(choose("Place du Marché") + "t \r <^^^ vvvvvvv", seed: 0)
  expect joining.places().has(:ring(13, 0))
  expect sidebar(joining.press("^")).contains(in_the_way) and joining.drive().trip().is_at_line()

  standing = Sitting.new(choose("Place du Marché") + "t \r ^^^^^ vvvv", seed: 0)
  expect standing.drive().trip().place() == :ring(13, 0)
  expect standing.places().has(:approach(6, 1, 1)) and not standing.places().has(:ring(13, 1))
}

// The words in the help's box, joined up where they were wrapped.
fn help_text(frame: tui.Frame) -> Text {
  rows = frame.text().lines().filter_map(line => line.cut_text("│").1?.cut_text("│").0)
  rows.join(" ").words().list().join(" ")
}

test "she's marked for trusting a signal from a lane that may not leave, and the help says why" {
  var sitting = Sitting.new(choose("Mill Cross") + "ff tt \r >^^^")
  sitting.add_car(1, 22, signal: :outward)
  expect sitting.places() == [:ring(23, 1)]
  expect sidebar(sitting.press("^")).contains("You didn't give way to a car on the ring.")
  expect help_text(sitting.press("?>"))
    .contains("A signal to leave counts only if that car's lane may take the exit")
}

test "every word of every page of the help is on a small screen" {
  page = each(HelpPage.all)
  var sitting = Sitting.new(each("", "\r"))
  shown = help_text(sitting.press("?" + ">".repeat(Int(page))))
  for paragraph in help_view.paragraphs(page) { expect shown.contains(paragraph) }
  expect shown.ends_with("←→ page Esc close")
}

const back_to_drive = "b back to your drive"

test "with no drive, b isn't offered and does nothing" {
  var sitting = Sitting.new("v")
  before = sitting.press("").text()
  expect not before.contains(back_to_drive) and sitting.press("b").text() == before
}

test "one Esc too many doesn't lose the drive or its review" {
  var sitting = Sitting.new("tt ee \r ^^^^^^^^^ a^")
  before = sitting.press("")
  expect sidebar(before).contains("{switched_off} Exit 1 is out of reach on this lap.")

  first_screen = sitting.press("r \x1b \x1b").text()
  expect first_screen.contains("Once More Around") and first_screen.contains(back_to_drive)
  expect sitting.press("v s b").runs() == before.runs()
  expect sidebar(sitting.press("r")).contains("Turn 10: exit lost on lap 1")
}

test "a finished drive is kept too, until she starts another with its choices" {
  var sitting = Sitting.new("tt ee \r")
  start = sitting.press("").text()
  ending = sitting.press("^^^^^^^^^ e").text()
  expect ending.contains("You reached your exit.") and sitting.press("\x1b v b").text() == ending
  expect sitting.press("n").text() == start and sitting.press("\x1b b").text() == start
}

test "Enter starts another drive, which is then the one that's kept" {
  var sitting = Sitting.new("\r ^^ \x1b v \r")
  start = sitting.press("").text()
  expect start.contains("Weir Road") and sitting.press("\x1b ^ b").text() == start
}

test "b puts back the side of her own junction, and another keeps the side that she gave it" {
  screen = screen_after("\r \x1b s v s b \x1b")
  expect screen.contains("Church Street") and screen.contains("Drive on the left")
  expect screen_after("\r \x1b s v s b \x1b v").contains("Drive on the right")
}

fn any_keys(edit rng: random.Rng, keys: Str, most: Int) -> Text {
  List.filled_by(rng.below(most + 1), _ => "{Char(keys[rng.below(keys.size)])}").join("")
}

test "whatever she does on the first screen, b brings back her drive and its choices" (seed: u32) {
  var rng = random.new(seed)
  choosing = any_keys(edit rng, "vvv^fest", 10)
  driving = "\r" + any_keys(edit rng, "^^^^^v<>ade", 20)
  var stayed = Sitting.new(choosing + driving, seed), left = Sitting.new(choosing, seed)
  choices = sidebar(left.press(""))
  _ = left.press(driving + "\x1b" + any_keys(edit rng, "v^fest<>adrn\x1b", 10))
  expect left.press("b").runs() == stayed.press("").runs()
  expect sidebar(left.press("\x1b")) == choices

  // The traffic to come, the next drive and the review are as if she had never been away.
  _ = left.press("b")
  for keys in ["^v^", "n", "r"] { expect left.press(keys).text() == stayed.press(keys).text() }
}
