// What the screen shows, and what each key does.
import extra/term_ui as ui
import ./app { App }

pub fn show(edit app: App) {
  ui.panel(app.junction.name, height: :fill, () => {
    for index, exit in app.junction.exits_from(app.entry) {
      ui.label("Exit {index + 1}: {app.junction.road(exit).name}")
    }
  })

  if ui.is_pressed(:char('q'), help: "quit") { ui.quit() }
  ui.key_help()
}
