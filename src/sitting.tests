// The program on a screen with no terminal. Every test of a screen drives it through a Sitting.
import extra/term_ui as ui
import extra/tui
import ./app { App }
import ./car { Car, Signal }
import ./drive { Drive }
import ./examples
import ./junction { Junction }
import ./samples { example_position }
import ./trip { Place, Trip }
import ./view

// The keys that choose an example on the first screen.
pub fn choose(name: Str) -> Text { "v".repeat(example_position(name)) }

// Each of these starts a drive on empty roads, for exit 3.
pub const at_mill_cross = choose("Mill Cross") + "tt \r"
pub const at_dike_turbo = choose("Dike Turbo") + "tt \r"
pub const at_corkscrew = choose("Corkscrew") + "tt \r"

// At Village Green on empty roads, she has just come to exit 1, which is hers.
pub const at_pond_lane = "ee tt \r ^^^^^^^^^"

pub const switched_off = "Your signal has switched itself off."
pub const in_the_way = "A car is in the way, so you stay."

// `frame` is the screen as it was last drawn.
pub type Sitting { pub app: App, pub session: ui.Session, pub readonly frame: tui.Frame }

// Starts the program, and presses the keys.
pub fn Sitting.new(
  keys: Str = "",
  junctions: List<Junction> = examples.all(),
  seed: u32 = 1,
  size: (Int, Int) = (80, 24),
) -> Sitting {
  var sitting = Sitting {
    app: App.new(junctions, seed),
    session: ui.Session.new(size),
    frame: tui.Frame.new(size),
  }

  sitting.press(keys)
  sitting
}

// ^ v < and > stand for the arrows, and _ for Space. At a ~, she watches a replay until it stops.
// Spaces are for the reader.
pub fn Sitting.press(edit self, keys: Str) {
  for index, group in keys.split('~').list() {
    if index > 0 {
      while @session.next_timeout() is some(time) { @let_pass(time) }
    }

    arrows = group.replace("^", "\x1b[A").replace("v", "\x1b[B").replace(">", "\x1b[C")
    typed = arrows.replace("<", "\x1b[D").replace(" ", "").replace("_", " ")
    @session.send_keys(typed, uses_alt: false)
    @draw()
  }
}

pub fn Sitting.let_pass(edit self, time: Duration) {
  @session.advance(time)
  @draw()
}

pub fn Sitting.draw(edit self) {
  @frame = @session.render((edit provider) => with ui.View = edit provider { view.show(edit @app) })
}

// Adds a car that has come this far from her own road, so 0 is level with her entry.
pub fn Sitting.add_car(
  edit self,
  lane: Int,
  along: Int,
  signal: Signal = :off,
  is_moving: Bool = true,
) {
  trip = Trip { ..Trip.start(@drive().trip().entry, lane), along }
  app.add_car(edit @app, Car { trip, signal, is_moving })
}

pub fn Sitting.drive(self) -> read Drive { @app.drive else panic("there's no drive") }

// Where the other cars are.
pub fn Sitting.places(self) -> List<Place> { @drive().scene.sightings().map(seen => seen.place) }

pub fn Sitting.text(self) -> Text { @frame.text() }

// The words in the sidebar of an 80 by 24 screen, joined up where they were wrapped.
pub fn Sitting.sidebar(self) -> Text {
  rows = @text().lines().first_items(23).map(line => {
    line.char_list().map(char => "{char}")[min(47, line.char_count())..].join("")
  })

  rows.join(" ").words().list().join(" ")
}
