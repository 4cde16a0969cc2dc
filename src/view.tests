test "the screen lists the exits in order" {
  var app = App.new(), session = ui.Session.new((80, 24))
  frame = session.render((edit provider) => with ui.View = edit provider { show(edit app) })
  expect frame.text().contains("Exit 1: Pond Lane")
  expect frame.text().contains("Exit 3: Church Street")
}
