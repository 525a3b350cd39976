// A Session runs the view with no terminal.
import extra/tui { Frame }
import ./load

const shop_sql: [u8] = embed "../examples/shop.sql"

const down = "\x1b[B"
const left = "\x1b[D"

type Run { schema: Schema, app: App, session: ui.Session }

fn Run.new(sql: Str) -> Run {
  schema = load.from_sql(sql).schema
  var run = Run { app: App.new(schema), schema, session: ui.Session.new((80, 24)) }
  _ = run.frame()
  run
}

fn shop() -> Run { Run.new(shop_sql.utf8_lossy()) }

fn Run.frame(edit self) -> Frame {
  @session.render((edit provider) => with ui.View = edit provider { show(@schema, edit @app) })
}

// Returns the screen after these keys, with each run of spaces as one.
fn Run.press(edit self, keys: Str) -> ignorable Text {
  @session.send_keys(keys, uses_alt: false)
  @frame().text().lines().map(line => line.words().list().join(" ")).join("\n")
}

fn Run.current(self) -> Str {
  if @app.current() is some(table) { @schema.tables[table].name } else { "" }
}

test "the tables are listed by name" {
  var run = Run.new("create table b (x int); create table A (x int)")
  run.press(down)
  expect run.current() == "b"
}

test "a table shows its columns, its constraints and its keys both ways" {
  var run = shop()
  screen = run.press(down.repeat(5))
  expect screen.contains("sku text → products")
  expect screen.contains("primary key (order_id, line_number)")
  expect screen.contains("→ orders one order_id → id")
  expect screen.contains("← refunds many order_id, line_number →")
}

test "keys can be followed either way, and retraced" {
  var run = shop()
  screen = run.press("{down}{down}\r{down}{down}\r{down}\r")
  expect run.current() == "addresses" and screen.contains("customers ← orders → addresses")

  run.press(left)
  expect run.current() == "orders" and run.app.step_row == 1
  run.press(left + left)
  expect run.current() == "customers" and run.session.focused_name() == "tables"
}

test "choosing a table in the list starts a new walk" {
  var run = shop()
  run.press("\r\r\t{down}")
  expect run.current() == "customers" and run.app.walk.is_empty()
}

test "a table with no keys leads nowhere" {
  var run = Run.new("create table t ()")
  expect run.press("\r\r").contains("0 out") and run.app.walk.is_empty()
}
