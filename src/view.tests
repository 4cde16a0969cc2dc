import ./examples

const down = "\x1b[B"

// The text on an 80 by 24 screen after these keys.
fn screen_after(keys: Str) -> Text {
  var app = App.new(examples.all()), session = ui.Session.new((80, 24))
  session.send_keys(keys)
  session.render((edit provider) => with ui.View = edit provider { show(edit app) }).text()
}

test "the first screen offers the examples, and suggests a drive" {
  screen = screen_after("")
  expect screen.contains("Village Green") and screen.contains("Harbour Gate")
  expect screen.contains("From Church Street") and screen.contains("Take exit 3, Orchard Way")
}

test "single keys choose the junction, the entry, the exit and the side" {
  expect screen_after(down).contains("From Station Road")
  expect screen_after("ee").contains("Take exit 1, Pond Lane")
  expect screen_after("f").contains("From Pond Lane")
  expect screen_after("f").contains("Take exit 3, Church Street")
  expect screen_after("s").contains("Drive on the right")
}
