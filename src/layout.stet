// The parts that every screen shares.
import extra/term_ui as ui
import extra/tui { Run, Style }

const sidebar_width = 33

pub const heading = Style { bold: true }
pub const muted = Style { dim: true }
pub const good = Style { color: :green, bold: true }
pub const notice = Style { color: :yellow, bold: true }
pub const bad = Style { color: :red, bold: true }
pub const key = Style { color: :cyan, bold: true }

// A picture and a sidebar, above a line that lists keys and what they do.
pub fn screen(keys: [(Str, Str)], children: fn()) {
  ui.row(height: :fill, gap: 1, () => children())
  key_list(keys)
}

pub fn key_list(keys: [(Str, Str)]) {
  ui.styled_text(keys.flat_map(((name, action)) => key_runs(name, "{action}  ")))
}

pub fn sidebar(children: fn()) { ui.column(width: :fixed(sidebar_width), () => children()) }

// A column that's too full shortens any of its paragraphs. These get only the room that's left, so
// they never shorten what's above them.
pub fn in_room_left(children: fn()) { ui.column(height: :fill, children: () => children()) }

pub fn key_line(name: Str, text: Str) { ui.styled_text(key_runs(name, text)) }

pub fn gap() { ui.label("") }

fn key_runs(name: Str, text: Str) -> List<Run> {
  [Run { text: name, style: key }, Run { text: " {text}" }]
}
