// Chooses the screen to show.
import extra/term_ui as ui
import ./app { App }
import ./drive_view
import ./help_view
import ./review_view
import ./setup_view

pub fn show(edit app: App) {
  match edit app.screen {
    :first => setup_view.show(edit app)
    :driving => {
      drive = app.drive else panic("she only comes to this screen with a drive")
      drive_view.show(drive, app.refused)
      is_over = drive.is_over()
      drive_view.handle_keys(edit app, is_over)
    }
    :reviewing(review) => {
      review_view.show(edit review)
      review_view.handle_keys(edit app)
    }
  }

  if ui.is_pressed(:char('q')) { ui.quit() }
  if ui.is_pressed(:char('?')) { app.help = :picture }
  if app.help is some(page) { app.help = help_view.show(page) }
}
