// Chooses the screen to show.
import extra/term_ui as ui
import ./app { App }
import ./drive_view
import ./help_view
import ./review_view
import ./setup_view

pub fn show(edit app: App) {
  if edit app.review is some(review) {
    review_view.show(edit review)
    review_view.handle_keys(edit app)
  } else if app.drive is some(drive) and not app.is_away_from_drive() {
    drive_view.show(drive, app.refused)
    is_over = drive.is_over()
    drive_view.handle_keys(edit app, is_over)
  } else {
    setup_view.show(edit app)
  }

  if ui.is_pressed(:char('q')) { ui.quit() }
  if ui.is_pressed(:char('?')) { app.help = :picture }
  if app.help is some(page) { app.help = help_view.show(page) }
}
