// The first screen, where a junction and a drive through it are chosen.
import extra/term_ui as ui
import ./app { App }
import ./layout
import ./picture { Picture }
import ./plan { Plan }
import ./setup { Choices, Setup }
import ./words

fn keys(has_drive: Bool) -> List<(Str, Str)> {
  var listed: List<(Str, Str)> = [("↑↓", "junction"), ("Enter", "drive")]
  if has_drive { listed.push(("b", "back to your drive")) }
  listed + [("?", "help"), ("q", "quit")]
}

pub fn show(edit app: App) {
  layout.screen(keys(has_drive: app.drive is not none), () => {
    preview(app.setup)
    layout.sidebar(() => {
      ui.label("Once More Around", style: layout.heading)
      layout.gap()
      junction_list(edit app.setup)
      layout.gap()
      ui.text(app.setup.junction().about, style: layout.muted)
      layout.gap()
      choices(edit app.setup)
    })
  })

  if ui.is_pressed(:enter) { app.start_drive() }
  if ui.is_pressed(:char('b')) { app.return_to_drive() }
}

fn preview(setup: Setup) {
  Choices { entry, exit, .. } = setup.choices
  ui.canvas((edit frame) => {
    var picture = Picture.new(Plan.new(setup.junction(), entry), frame, [:approach(entry, 0, 3)])
    picture.draw_junction(edit frame, exit)
  })
}

fn junction_list(edit setup: Setup) {
  count = setup.junctions.size
  current = setup.choices.selected
  selected = ui.list("junctions", count, current, height: :at_most(8), item: index => {
    ui.label(" {setup.junctions[index].name}")
  })

  if selected != current { setup.select(selected) }
}

fn choices(edit setup: Setup) {
  junction = setup.junction()
  Choices { entry, exit, traffic, .. } = setup.choices
  layout.key_line("f", "From {junction.road(entry).name}")
  layout.key_line("e", "Take {words.exit_name(junction, entry, exit)}")
  layout.key_line("s", "Drive on the {junction.side}")
  layout.key_line("t", "Traffic: {traffic}")

  if ui.is_pressed(:char('f')) { setup.next_entry() }
  if ui.is_pressed(:char('e')) { setup.next_exit() }
  if ui.is_pressed(:char('s')) { setup.swap_side() }
  if ui.is_pressed(:char('t')) { setup.next_traffic() }
}
