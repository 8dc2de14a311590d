test "the screen shows the wing and its name" {
  var app = App(:naca("2412")), session = ui.Session.new((40, 10))
  frame = session.render((edit provider) => with ui.View = edit provider { show(edit app) })
  expect frame.text().contains("NACA 2412") and frame.text().contains("⠉⠉")
}
