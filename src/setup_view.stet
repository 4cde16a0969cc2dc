// The first screen, where a junction and a drive through it are chosen.
import extra/term_ui as ui
import ./app { App }
import ./layout
import ./picture { Picture }
import ./plan { Plan }
import ./setup { Setup }
import ./words

const keys = [("↑↓", "junction"), ("Enter", "drive"), ("?", "help"), ("q", "quit")]

const keys_with_drive = [
  ("↑↓", "junction"),
  ("Enter", "drive"),
  ("b", "back to your drive"),
  ("?", "help"),
  ("q", "quit"),
]

pub fn show(edit app: App) {
  layout.screen(if app.is_away_from_drive() { keys_with_drive[..] } else { keys[..] }, () => {
    preview(app.setup)
    layout.sidebar(() => {
      ui.label("Once More Around", style: layout.heading)
      layout.gap()
      junction_list(edit app.setup)
      layout.gap()
      ui.text(app.setup.junction().about, style: layout.muted)
      layout.gap()
      choices(edit app.setup)
    })
  })

  if ui.is_pressed(:enter) { app.start_drive() }
  if ui.is_pressed(:char('b')) { app.return_to_drive() }
}

fn preview(setup: Setup) {
  ui.canvas((edit frame) => {
    var picture =
      Picture.new(Plan.new(setup.junction(), setup.entry), frame, [:approach(setup.entry, 0, 3)])
    picture.draw_junction(edit frame, setup.exit)
  })
}

fn junction_list(edit setup: Setup) {
  count = setup.junctions.size
  selected = ui.list("junctions", count, setup.selected, height: :at_most(8), item: index => {
    ui.label(" {setup.junctions[index].name}")
  })

  if selected != setup.selected { setup.select(selected) }
}

fn choices(edit setup: Setup) {
  junction = setup.junction()
  layout.key_line("f", "From {junction.road(setup.entry).name}")
  layout.key_line("e", "Take {words.exit_name(junction, setup.entry, setup.exit)}")
  layout.key_line("s", "Drive on the {junction.side}")
  layout.key_line("t", "Traffic: {setup.traffic}")

  if ui.is_pressed(:char('f')) { setup.next_entry() }
  if ui.is_pressed(:char('e')) { setup.next_exit() }
  if ui.is_pressed(:char('s')) { setup.swap_side() }
  if ui.is_pressed(:char('t')) { setup.next_traffic() }
}
