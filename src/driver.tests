// Runs the view with no terminal, for the tests of each screen.
import extra/term_ui as ui
import extra/tui { Frame }
import ./app { App }
import ./avoid_options
import ./joins
import ./labels { caution }
import ./load
import ./problem { Problem }
import ./schema { Schema }
import ./view

pub const shop_sql: [u8] = embed "../examples/shop.sql"

pub const down = "\x1b[B"
pub const escape = "\x1b"
pub const left = "\x1b[D"
pub const right = "\x1b[C"
pub const backspace = "\x7f"

pub data Driver { schema: Schema, warnings: List<Problem>, app: App, session: ui.Session }

pub fn Driver.new(
  sql: Str,
  tables: [Text] = [],
  columns: [Text] = [],
  prefers_using: Bool = false,
) -> Driver {
  load.Loaded { schema, warnings } = load.from_sql(sql)
  app = App.new(schema, avoid_options.find_all(schema, tables, columns), prefers_using)
  var user = Driver { app, schema, warnings, session: ui.Session.new((80, 24)) }
  _ = user.frame()
  user
}

pub fn shop() -> Driver { Driver.new(shop_sql.utf8_lossy()) }

pub fn Driver.frame(edit self) -> Frame {
  @session.render((edit provider) => with ui.View = edit provider {
    view.show(@schema, @warnings, edit @app)
  })
}

// Returns the screen after these keys, with each run of spaces as one.
pub fn Driver.press(edit self, keys: Str) -> ignorable Text {
  @session.send_keys(keys, uses_alt: false)
  @frame().text().lines().map(line => line.words().list().join(" ")).join("\n")
}

pub fn Driver.current(self) -> Str {
  if @app.current() is some(table) { @schema.tables[table].name } else { "" }
}

pub fn Driver.listed(self) -> List<Text> { @app.listed.map(table => @schema.tables[table].name) }

pub fn Driver.printed(self) -> Text? {
  route = try @app.choice
  joins.to_sql(@schema, route, @app.prefers_using)
}

// Returns the text that's drawn in the color of a caution.
pub fn Driver.cautions(edit self) -> List<Text> {
  runs = @frame().runs().flat_map(row => row.filter(run => run.style.color == caution.color))
  runs.map(run => "{run.text.trim()}")
}

// Filters the list down to this table, and goes back to the list.
pub fn find(table: Str) -> Text { "/\x15{table}\r" }

pub fn mark(first: Str, second: Str) -> Text { "{find(first)}m{find(second)}m" }

// Goes from the list of tables to one of this table's keys.
pub fn to_key(table: Str, row: Size) -> Text { "{find(table)}\r{down.repeat(row)}" }

pub const p_and_c = "CREATE TABLE p(id int primary key);\nCREATE TABLE c(x int references p);"
pub const c_to_p = "FROM c c1\nJOIN p p1\n  ON p1.id = c1.x"

// Returns a chain of tables from t0, in which each step can multiply rows or not, as `steps` says.
pub fn chain(steps: [Bool]) -> Text {
  var sql = "create table t0 (id primary key);"
  for at, multiplies in steps {
    unique = if multiplies { "" } else { "unique" }
    sql.add("create table t{at + 1} (id primary key, up {unique} references t{at});")
  }

  sql
}
