import ./samples { crossroads, moves }

fn App.driving(self) -> read Drive { @drive else panic("there's no drive") }

test "trying again gives her the moment on the screen, with its signal and its traffic" {
  var app = App.new([crossroads()], 1)
  app.setup.next_traffic()
  app.start_drive()
  app.signal(:right)
  for move in moves("aaw") { app.play(move) }
  chosen = copy app.driving()
  app.play(:inward)
  app.signal(:left)
  for move in moves("wwl") { app.play(move) }
  expect app.driving().fault_count() > 0 and app.refused == :leave

  app.open_review()
  edit review = app.review else panic("the review is open")
  review.select(review.topics.size - 1)
  for _ in 0..3 { review.step_forward() }
  app.try_again()

  drive = app.driving()
  expect drive.turns.size == 3 and drive.fault_count() == 0 and app.refused is none
  expect drive.scene.student == chosen.scene.student and drive.scene.student.signal is :inward
  expect drive.scene.drivers == chosen.scene.drivers and not drive.scene.drivers.is_empty()
}
