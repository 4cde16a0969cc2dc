// Draws the cars of a scene on the picture of its junction.
import extra/term_ui as ui
import extra/tui { Frame, Style }
import ./car { Sighting }
import ./drive { Drive }
import ./junction { Junction }
import ./picture { Picture }
import ./plan { Plan }
import ./priority
import ./scene { Scene }
import ./trip { Move, Place, Trip }
import ./words

const student_style = Style {
  color: :numbered(51),
  background: :numbered(16),
  bold: true,
  reverse: true,
}

// The underline tells a car from a painted arrow on a screen that has no colour.
const driver_style = Style {
  color: :numbered(16),
  background: :numbered(250),
  bold: true,
  underline: true,
}

const picked_style = Style { ..driver_style, color: :numbered(231), background: :numbered(160) }

// Reversed, so that it stands out among the dots on a screen that has no colour.
const pick_style = Style {
  color: :numbered(160),
  background: :numbered(231),
  bold: true,
  reverse: true,
}

const way_style = Style { color: :numbered(46), bold: true }
const signal_style = Style { color: :numbered(16), background: :numbered(214), bold: true }

// `way` is marked on the road, under the cars. The cars in `picked` have a ! after them.
pub fn show(drive: Drive, scene: Scene, way: [Trip] = [], picked: [Sighting] = []) {
  ui.canvas((edit frame) => draw(edit frame, drive, scene, way, picked))
}

fn draw(edit frame: Frame, drive: Drive, scene: Scene, way: [Trip], picked: [Sighting]) {
  plan = Plan.new(drive.junction, drive.trip().entry)
  student = scene.student.seen()
  var picture = Picture.new(plan, frame, cars_that_matter(drive.junction, scene) + [student.place])
  picture.draw_junction(edit frame, drive.exit)
  for trip in way { picture.mark(edit frame, trip.place(), "● ", way_style) }
  for seen in scene.sightings() {
    shape = if seen.is_moving { plan.heading(seen.place) } else { "■" }
    is_picked = picked.has(seen)
    if is_picked { picture.mark(edit frame, seen.place, "  !", pick_style) }
    style = if is_picked { picked_style } else { driver_style }
    draw_car(edit frame, picture, plan, seen, shape, style)
  }

  draw_car(edit frame, picture, plan, student, plan.heading(student.place), student_style)
}

// A large junction doesn't fit a small screen, and she mustn't be marked for a car that's off it.
fn cars_that_matter(junction: Junction, scene: Scene) -> List<Place> {
  trip = scene.student.trip
  next_places = Move.all.filter_map(move => trip.after(junction, move)).map(next => next.place())
  scene.sightings()
    .filter(
      seen => next_places.any(to => priority.duty_to(junction, trip.place(), to, seen) is not none)
    )
    .map(seen => seen.place)
}

// A car is its shape, and then L or R if it's signalling.
fn draw_car(
  edit frame: Frame,
  picture: Picture,
  plan: Plan,
  car: Sighting,
  shape: Str,
  style: Style,
) {
  if car.signal is :off {
    return picture.mark(edit frame, car.place, "{shape} ", style)
  }

  letter = words.signal(plan.junction, car.signal)[..1].upper_ascii()
  picture.mark(edit frame, car.place, " {letter}", signal_style)
  picture.mark(edit frame, car.place, shape, style)
}
