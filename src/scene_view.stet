// Draws the cars of a scene on the picture of its junction.
import extra/term_ui as ui
import extra/tui { Frame, Style }
import ./car { Sighting }
import ./drive { Drive }
import ./picture { Picture }
import ./plan { Plan }
import ./scene { Scene }
import ./trip { Trip }
import ./words

const student_style = Style {
  color: :numbered(51),
  background: :numbered(16),
  bold: true,
  reverse: true,
}

const driver_style = Style { color: :numbered(16), background: :numbered(250), bold: true }
const way_style = Style { color: :numbered(46), bold: true }
const signal_style = Style { color: :numbered(16), background: :numbered(214), bold: true }

// `way` is marked on the road, under the cars.
pub fn show(drive: Drive, scene: Scene, way: [Trip]) {
  ui.canvas((edit frame) => {
    plan = Plan.new(drive.junction, drive.trip().entry)
    var picture = Picture.new(plan, frame, scene.student.trip.place())
    picture.draw_junction(edit frame, drive.exit)
    for trip in way { picture.mark(edit frame, trip.place(), "● ", way_style) }
    for seen in scene.sightings() {
      draw_car(
        edit frame,
        picture,
        plan,
        seen,
        if seen.is_moving { plan.heading(seen.place) } else { "■" },
        driver_style,
      )
    }

    student = scene.student.seen()
    draw_car(edit frame, picture, plan, student, plan.heading(student.place), student_style)
  })
}

// A car is its shape, and then L or R if it's signalling.
fn draw_car(
  edit frame: Frame,
  picture: Picture,
  plan: Plan,
  car: Sighting,
  shape: Str,
  style: Style,
) {
  if car.signal is :off {
    return picture.mark(edit frame, car.place, "{shape} ", style)
  }

  letter = words.signal(plan.junction, car.signal)[..1].upper_ascii()
  picture.mark(edit frame, car.place, " {letter}", signal_style)
  picture.mark(edit frame, car.place, shape, style)
}
