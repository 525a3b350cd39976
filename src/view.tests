// A Session runs the view with no terminal.
import ./load

test "the tables are listed by name" {
  schema = load.from_sql("create table b (x int); create table A (x int)").schema
  var app = App.new(schema), session = ui.Session.new((40, 10))
  session.send_keys("\x1b[B")
  frame = session.render((edit provider) => with ui.View = edit provider { show(schema, edit app) })
  expect ui.highlighted_text(frame).trim() == "b"
}
