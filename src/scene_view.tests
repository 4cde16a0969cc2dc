import ./judge
import ./samples { invented }

// The picture's part of an 80 by 24 screen.
const small_screen = (46, 23)

test "a car that she has to give way to is always on the screen" (seed: u32) {
  junction = invented(seed)
  entry = junction.entries()[0]
  var drive = Drive.new(junction, entry, junction.exits_from(entry)[0], :busy, seed)
  while not drive.is_over() and drive.turns.size < 30 {
    scene = drive.scene
    in_sight = cars_that_matter(junction, scene) + [scene.student.trip.place()]
    for seen in scene.sightings() {
      could_be_marked = Move.all.any(move => {
        judge.faults(junction, scene.student, [seen], move).any(fault => fault is :gave_no_way(_))
      })

      if not could_be_marked { continue }

      var frame = Frame.new(small_screen)
      picture = Picture.new(Plan.new(junction, entry), frame, in_sight)
      picture.mark(edit frame, seen.place, "@@", Style {})
      expect frame.text().contains("@@")
    }

    _ = drive.play(:inward) or drive.play(:ahead)
  }
}
