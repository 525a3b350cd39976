// A Session runs the view with no terminal.
import extra/tui { Frame }
import ./avoid_options
import ./joins
import ./load
import ./samples { table_a }

const shop_sql: [u8] = embed "../examples/shop.sql"

const down = "\x1b[B"
const escape = "\x1b"
const left = "\x1b[D"
const right = "\x1b[C"
const backspace = "\x7f"

type Driver { schema: Schema, warnings: List<Problem>, app: App, session: ui.Session }

fn Driver.new(
  sql: Str,
  tables: [Text] = [],
  columns: [Text] = [],
  prefers_using: Bool = false,
) -> Driver {
  load.Loaded { schema, warnings } = load.from_sql(sql)
  app = App.new(schema, avoid_options.find_all(schema, tables, columns), prefers_using)
  var user = Driver { app, schema, warnings, session: ui.Session.new((80, 24)) }
  _ = user.frame()
  user
}

fn shop() -> Driver { Driver.new(shop_sql.utf8_lossy()) }

fn Driver.frame(edit self) -> Frame {
  @session.render((edit provider) => with ui.View = edit provider {
    show(@schema, @warnings, edit @app)
  })
}

// Returns the screen after these keys, with each run of spaces as one.
fn Driver.press(edit self, keys: Str) -> ignorable Text {
  @session.send_keys(keys, uses_alt: false)
  @frame().text().lines().map(line => line.words().list().join(" ")).join("\n")
}

fn Driver.current(self) -> Str {
  if @app.current() is some(table) { @schema.tables[table].name } else { "" }
}

fn Driver.listed(self) -> List<Text> { @app.listed.map(table => @schema.tables[table].name) }

fn Driver.printed(self) -> Text? {
  route = try @app.choice
  joins.to_sql(@schema, route, @app.prefers_using)
}

test "the tables are listed by name" {
  var user = Driver.new("create table b (x int); create table A (x int)")
  user.press(down)
  expect user.current() == "b"
}

test "a table shows its columns, its constraints and its keys both ways" {
  var user = shop()
  screen = user.press(down.repeat(5))
  expect screen.contains("sku text → products")
  expect screen.contains("primary key (order_id, line_number)")
  expect screen.contains("→ orders one order_id → id")
  expect screen.contains("← refunds many order_id, line_number →")
}

test "a key is labeled by its unique constraints, and not by its direction" {
  (parent, to_parent) = each(("unique", "one"), ("", "many"))
  (child, to_child) = each(("unique", "one"), ("", "many"))
  var user = Driver.new("create table c (a {child} references p (x)); create table p (x {parent})")
  expect user.press("").contains("→ p {to_parent} a → x")
  expect user.press(down).contains("← c {to_child} a → x")
}

test "keys can be followed either way, and retraced" {
  var user = shop()
  screen = user.press("{down}{down}\r{down}{down}\r{down}\r")
  expect user.current() == "addresses" and screen.contains("customers ← orders → addresses")

  user.press(left)
  expect user.current() == "orders" and user.app.step_row == 1
  user.press(left + left)
  expect user.current() == "customers" and user.session.focused_name() == "tables"
}

const p_and_c = "CREATE TABLE p(id int primary key);\nCREATE TABLE c(x int references p);"
const c_to_p = "FROM c c1\nJOIN p p1\n  ON p1.id = c1.x"

test "Right goes to a table's keys and then follows one, and Backspace goes back" {
  (last_key, last_join) = each(
    ("", "\nJOIN c c2  -- can multiply rows: many c2 per p1\n  ON c2.x = p1.id"),
    (backspace, ""),
  )
  var user = Driver.new(p_and_c)
  user.press("{right.repeat(3)}{last_key}p")
  expect user.printed() == c_to_p + last_join
}

test "choosing a table in the list starts a new walk" {
  var user = shop()
  user.press("\r\r\t\t{down}")
  expect user.current() == "customers" and user.app.walk.is_empty()
}

test "a table with no keys leads nowhere" {
  var user = Driver.new("create table t ()")
  expect user.press("\r\r").contains("0 out") and user.app.walk.is_empty()
}

test "the filter finds tables by name, and then by column" {
  var user = shop()
  screen = user.press("/ORDER")
  expect user.listed() == ["order_lines", "orders", "refunds"]
  expect screen.contains("refunds .order_id") and screen.contains("3 of 10")
}

test "the filter ignores accents" {
  var user = Driver.new("create table café (x); create table b (cafe_id); create table c (x)")
  user.press("/" + each("cafe", "CAFÉ"))
  expect user.listed() == ["café", "b"]
}

test "a table's whole name comes first" {
  var user = Driver.new("create table a_user (x); create table user (x); create table a (user)")
  user.press("/user ")
  expect user.listed() == ["user", "a_user", "a"]
}

test "a whole name comes first without its schema too" {
  var user = Driver.new("create table a.a_user (x); create table b.user (x)")
  user.press("/user")
  expect user.listed() == ["b.user", "a.a_user"]
}

test "a letter that's typed in the filter isn't a command" {
  var user = shop()
  user.press("/quantity\r")
  expect user.current() == "order_lines" and not user.session.has_quit()
  user.press("q")
  expect user.session.has_quit()
}

test "clearing the filter keeps the table that it found" {
  var user = shop()
  user.press("/refu{escape}")
  expect user.current() == "refunds" and user.listed().size == 10
}

test "a key can be followed to a table that the filter hides" {
  var user = shop()
  user.press("/loyal\r\r\r")
  expect user.current() == "customers" and user.app.query == "" and user.app.walk.size == 1
}

test "it says so when nothing matches" {
  var user = shop()
  expect user.press("/zzz\r\r").contains("No table or column matches.")
  user.press(escape)
  expect user.current() == "addresses"
}

test "marking two tables lists their routes, and Enter chooses one" {
  var user = shop()
  expect user.press("/customers\rm").contains("● customers is marked")
  screen = user.press("{escape}/refunds\rm")
  expect screen.contains("2 routes from customers to refunds")
  expect screen.contains("2 joins customers → employees ← refunds")
  expect screen.contains("! multiplies customers(sales_rep_id), refunds(approved_by)")

  expect user.press(down).contains("AND r1.line_number = ol1.line_number")
  user.press("\r")
  expect user.session.has_quit() and user.printed() == """
    FROM customers c1
    JOIN orders o1  -- can multiply rows: many o1 per c1
      ON o1.customer_id = c1.id
    JOIN order_lines ol1  -- can multiply rows: many ol1 per o1
      ON ol1.order_id = o1.id
    JOIN refunds r1  -- can multiply rows: many r1 per ol1
      ON r1.order_id = ol1.order_id
      AND r1.line_number = ol1.line_number
    """
}

test "two keys between the same tables are two routes, which multiply in only one direction" {
  var user = shop()
  screen = user.press("m/orders\rm")
  expect screen.contains("! multiplies orders(billing_address_id)")
  expect screen.contains("! multiplies orders(shipping_address_id)")

  reversed = user.press("r")
  expect reversed.contains("2 routes from orders to addresses") and not reversed.contains("multipl")
}

// Returns a chain of tables from t0, in which each step can multiply rows or not, as `steps` says.
fn chain(steps: [Bool]) -> Text {
  var sql = "create table t0 (id primary key);"
  for at, multiplies in steps {
    unique = if multiplies { "" } else { "unique" }
    sql.add("create table t{at + 1} (id primary key, up {unique} references t{at});")
  }

  sql
}

// Returns the text that's drawn in the color of a caution.
fn Driver.cautions(edit self) -> List<Text> {
  runs = @frame().runs().flat_map(row => row.filter(run => run.style.color == caution.color))
  runs.map(run => "{run.text.trim()}")
}

test "a route is flagged in the list whichever of its steps multiplies, and only then" {
  count = each(1..=5)
  pattern = each(0..(1 << count))
  steps = List.filled_by(count, at => ((pattern >> at) & 1) == 1)
  var user = Driver.new(chain(steps))
  user.session.resize((80, 40))
  screen = user.press("m{down.repeat(count)}m")
  expect screen.contains("! multiplies") == steps.has(true)

  // The path and the joins point out the steps that do it.
  cautions = user.cautions().join("\n")
  for at, multiplies in steps {
    expect cautions.contains("← t{at + 1}") == multiplies
    expect cautions.contains("-- can multiply rows: many t{at + 2} per t{at + 1}") == multiplies
  }

  expect not user.press("r").contains("multipl")
}

test "each route in the list has its own flag, and the selected one is printed" {
  var user = Driver.new(`
    create table a (id primary key, direct references z, near references near);
    create table link (a references a, z references z);
    create table near (id primary key, far references far);
    create table far (id primary key, z references z);
    create table z (id primary key);
    `)
  screen = user.press("m/z\rm")
  expect screen.count("! multiplies") == 1 and screen.contains("! multiplies link(a), link(z)")

  moves = each(0..3)
  user.press(down.repeat(moves) + "\r")
  printed = user.printed() else panic("nothing was chosen")
  expect printed.count("JOIN") == moves + 1 and printed.contains(joins.flag) == (moves == 1)
}

test "Space marks a table, as m does" {
  var user = Driver.new(p_and_c)
  user.press(" /p\r \r")
  expect user.printed() == c_to_p
}

test "among the routes, Backspace and Left go back to the tables" {
  var user = Driver.new(p_and_c)
  expect user.press("m{down}m").contains("1 route from c to p")
  expect user.press(each(backspace, left)).contains("Tables") and user.app.routes is none
}

test "a table can be marked twice" {
  var user = shop()
  expect user.press("/employees\rmm").contains("JOIN employees e2")
}

test "with no route there's nothing to print, and Escape goes back" {
  var user = shop()
  expect user.press("m/settings\rm\r").contains("No chain of foreign keys connects them.")
  expect user.printed() is none and not user.session.has_quit()
  expect user.press(escape).contains("Tables") and user.session.focused_name() == "tables"
}

test "leaving the routes clears both marks" {
  var user = shop()
  expect not user.press("m/orders\rm{escape}").contains("●")
  expect user.press("m").contains("● orders is marked")
}

test "a mark can be taken back" {
  var user = shop()
  expect user.press("mu{down}m").contains("● countries is marked")
}

test "more routes are listed on request" {
  keys = List.filled_by(25, at => "k{at} references a").join(", ")
  var user = Driver.new("create table a (id primary key); create table b ({keys})")
  expect user.press("m{down}m").contains("The 20 shortest routes")
  screen = user.press("+")
  expect screen.contains("25 routes") and screen.contains("ON b1.k20 = a1.id")
}

test "asking for more routes when there are none keeps the selection" {
  var user = shop()
  user.press("m/orders\rm{down}+\r")
  expect user.printed() == """
    FROM addresses a1
    JOIN orders o1  -- can multiply rows: many o1 per a1
      ON o1.shipping_address_id = a1.id
    """
}

test "a walk flags just the steps that multiply, and compares whole keys" {
  var user = shop()
  screen = user.press("/refunds\r\r{down}\r{down}{down}\r")
  expect screen.contains("refunds → order_lines ← refunds") and user.cautions() == ["← refunds"]

  user.press("p")
  expect user.printed() == """
    FROM refunds r1
    JOIN order_lines ol1
      ON ol1.order_id = r1.order_id
      AND ol1.line_number = r1.line_number
    JOIN refunds r2  -- can multiply rows: many r2 per ol1
      ON r2.order_id = ol1.order_id
      AND r2.line_number = ol1.line_number
    """
}

test "a walk can be printed, with an alias for each visit to a table" {
  var user = shop()
  user.press("p")
  expect not user.session.has_quit()

  user.press("/customers\r\r\r\r\rp")
  expect user.printed() == """
    FROM customers c1
    JOIN employees e1
      ON e1.id = c1.sales_rep_id
    JOIN employees e2
      ON e2.id = e1.manager_id
    JOIN employees e3
      ON e3.id = e2.manager_id
    """
}

const all_keys: List<Str> = [
  "\r",
  "\r",
  "\t",
  down,
  down,
  left,
  escape,
  "\x7f",
  "/",
  "m",
  "u",
  "r",
  "+",
  "p",
  "w",
  "o",
  "x",
  "c",
  "a",
]

type Picks = List<u8> where it.size <= 60

test "whatever is pressed, the walk is unbroken and ends at the table that's shown" (
  picks: Picks,
  columns: u8,
  rows: u8,
) {
  var user = shop()
  user.session.resize((columns, rows % 50))
  for pick in picks {
    user.press(all_keys[pick % all_keys.size])
    if user.printed() is not none { return }
    walk = user.app.walk
    expect user.schema.is_connected(walk)
    if walk.last() is some(last) { expect user.app.current() == user.schema.target(last) }
  }
}

test "a key that was left out is announced on every screen, and explained" {
  var user = Driver.new("create table a (x);\ncreate table b (y references gone)")
  expect user.press("").contains("1 definition couldn't be used")
  expect user.press("m{down}m").contains("1 definition couldn't be used")
  expect user.press("w").contains("Line 2: A foreign key of b is left out")
  expect not user.press(escape).contains("Line 2") and user.app.routes is not none
}

test "w or q closes the warnings, and the program goes on" {
  var user = Driver.new(p_and_c.replace("references p", "references gone"))
  before = user.press("")
  expect user.press("w").contains("Line 2: ")
  expect user.press(each("w", "q")) == before and not user.session.has_quit()
}

test "the warning about a backslash says how to mark the file" {
  var user = Driver.new(`create table a (x text default 'C:\')`)
  expect user.press("w").contains("/*!40101 */")
  expect user.warnings[0].message.contains("keys may be missing if the file is MySQL's")
}

// Filters the list down to this table, and goes back to the list.
fn find(table: Str) -> Text { "/\x15{table}\r" }

fn mark(first: Str, second: Str) -> Text { "{find(first)}m{find(second)}m" }

// Returns each listed route as the tables that it reaches.
fn Driver.routes(self) -> List<Text> {
  list = @app.routes else panic("the routes aren't listed")
  list.found.routes.map(route => labels.path(@schema, route).map(run => run.text).join(""))
}

const short_route = "customers → employees ← refunds"
const long_route = "customers ← orders ← order_lines ← refunds"
const shortest_line = "Shortest without avoiding"

test "an avoided table is marked and counted, and routes go around it until it's lifted" {
  var user = shop()
  screen = user.press("{down.repeat(3)}x")
  expect screen.contains("✕ employees") and screen.count("✕") == 1
  expect screen.contains("Avoiding 1 table\n")

  routes = user.press(mark("customers", "refunds"))
  expect user.routes() == [long_route] and routes.contains("1 route from")
  expect routes.contains("{shortest_line}: 2 joins") and routes.contains("Avoiding 1 table")

  expect user.press(escape + escape).contains("✕ employees")
  lifted = user.press("{find("employees")}x{mark("customers", "refunds")}")
  expect user.routes() == [short_route, long_route]
  expect not lifted.contains(shortest_line) and not lifted.contains("Avoiding")
}

test "a route that goes around a table prints as it always has" {
  var user = shop(), plain = shop()
  user.press("{find("employees")}x{mark("customers", "refunds")}\r")
  plain.press("{mark("customers", "refunds")}{down}\r")
  expect user.printed() is not none and user.printed() == plain.printed()
}

fn Driver.lengths(self) -> List<Int> {
  list = @app.routes else panic("the routes aren't listed")
  list.found.routes.map(route => Int(route.size))
}

test "a route may begin or end at an avoided table" {
  var user = Driver.new(shop_sql.utf8_lossy(), ["EMPLOYEES", "employees"])
  expect user.press("").contains("Avoiding 1 table\n")
  expect not user.press(mark("customers", "employees")).contains(shortest_line)
  expect user.lengths() == [1, 4]
  expect not user.press("r").contains(shortest_line) and user.lengths() == [1, 4]
  expect not user.press(escape + mark("employees", "employees")).contains(shortest_line)
  expect user.lengths() == [1, 1, 5, 5]
}

test "tables that nothing connects are told apart from those that avoiding cuts off" {
  var user = shop()
  apart = user.press("{find("employees")}x{mark("customers", "settings")}")
  expect apart.contains("No chain of foreign keys connects them.")
  expect not apart.contains(shortest_line) and not apart.contains("Every route")

  cut_off = user.press("{escape}{find("orders")}x{mark("customers", "refunds")}")
  expect cut_off.contains("Every route uses something that you avoid.")
  expect cut_off.contains("{shortest_line}: 2 joins") and not cut_off.contains("No chain")
}

// There are 25 routes from a to b, through t1 to t25.
fn fan(avoided: [Text] = []) -> Driver {
  links =
    List.filled_by(25, at => "create table t{at + 1}(x int references a, y int references b);")
  Driver.new("{table_a}create table b(id int primary key);{links.join("")}", avoided)
}

fn through(first: Int, last: Int) -> List<Text> {
  List.filled_by(last - first + 1, at => "a ← t{first + at} → b")
}

test "pages go by the routes that remain" {
  var user = fan(["t1"])
  screen = user.press(mark("a", "b"))
  expect screen.contains("The 20 shortest routes") and user.routes() == through(2, 21)
  more = user.press("+")
  expect more.contains("24 routes") and user.routes() == through(2, 25)
  expect more.contains("JOIN t22 t1") and not more.contains(shortest_line)
}

test "there's no next page if only avoided routes would be on it" {
  var user = fan(["t1", "t2", "t3", "t4", "t5"])
  screen = user.press(mark("a", "b"))
  expect screen.contains(" 20 routes from") and user.routes() == through(6, 25)
  expect not screen.contains("+ more")
}

test "a shorter route is still told of after more are listed, and from the other end" {
  keys = List.filled_by(25, at => "k{at} references a").join(", ")
  var user = Driver.new(
    `
      create table a (id primary key);
      create table hub (a references a, z references z);
      create table c (b references b, z references z);
      create table z (id primary key);
      `
      + "create table b (id primary key, {keys})"
  )
  expect user.press("{find("hub")}x{mark("a", "z")}").contains("{shortest_line}: 2 joins")
  expect user.press("+").contains("{shortest_line}: 2 joins") and user.lengths().size == 25
  expect user.press("r").contains("{shortest_line}: 2 joins") and user.lengths().min() == 3
}

test "x is a letter in the filter, and does nothing where no table matches" {
  var user = shop()
  user.press("/xzz\rx")
  expect user.app.query == "xzz" and user.app.avoided.is_empty()
}

// Goes from the list of tables to one of this table's keys.
fn to_key(table: Str, row: Size) -> Text { "{find(table)}\r{down.repeat(row)}" }

test "an avoided key is marked at both of its tables, and no route uses it either way" {
  var user = shop()
  screen = user.press("{to_key("addresses", 1)}x")
  expect screen.contains("✕ ← orders many billing_address_id") and screen.count("✕") == 1
  expect screen.contains("Avoiding 1 key\n")
  other_end = user.press(find("orders"))
  expect other_end.contains("✕ → addresses one billing_address_id") and other_end.count("✕") == 1

  forward = user.press(mark("orders", "countries"))
  expect user.lengths() == [2] and not forward.contains("multipl")
  expect forward.contains("orders(shipping_address_id), addresses(country_code)")
  backward = user.press("r")
  expect user.lengths() == [2] and backward.contains("! multiplies")
  expect backward.contains("addresses(country_code), orders(shipping_address_id)")
  expect not forward.contains(shortest_line) and not backward.contains(shortest_line)

  expect not user.press("{escape}{to_key("orders", 1)}x").contains("✕")
  expect user.app.avoided.is_empty()
}

test "an avoided key can still be walked and printed" {
  var user = shop()
  user.press("{to_key("addresses", 1)}x{to_key("orders", 1)}\rp")
  expect user.printed() == """
    FROM orders o1
    JOIN addresses a1
      ON a1.id = o1.billing_address_id
    """
}

test "a key and its column are avoided and lifted apart" {
  var user = shop()
  by_column = user.press("{to_key("customers", 2)}c")
  expect by_column.contains("✕ ← orders") and by_column.contains("✕ ← loyalty_cards")
  expect by_column.count("✕") == 2 and by_column.contains("Avoiding 1 column\n")
  expect user.press("x").contains("Avoiding 1 key, 1 column\n")

  by_key = user.press("c")
  expect by_key.contains("Avoiding 1 key\n") and by_key.contains("✕ ← orders")
  expect by_key.count("✕") == 1
  expect user.press("cx").count("✕") == 2
}

test "c does nothing on a key of several columns, or outside the panel of keys" {
  var user = shop()
  screen = user.press(each(to_key("refunds", 1), find("orders"), "{find("orders")}\t"))
  expect user.press("c") == screen and user.app.avoided.is_empty()
}

test "a column is lifted by a key that spells it in another case" {
  var user =
    Driver.new("{table_a} create table b(État references a); create table c(éTAT references a)")
  expect user.press("\rc").count("✕") == 2
  expect not user.press("{down}c").contains("✕") and user.app.avoided.is_empty()
}

test "x avoids the table from the panel of columns, and nothing from an empty panel of keys" {
  var user = shop()
  expect not user.press("{to_key("settings", 0)}x").contains("Avoiding")
  expect user.session.focused_name() == "keys"
  expect user.press("{find("orders")}\tx").contains("✕ orders")
}

test "the count names each kind" {
  var user = shop()
  screen = user.press("x{down}x{to_key("orders", 0)}xc")
  expect screen.contains("Avoiding 2 tables, 1 key, 1 column\n")
}

// Returns the rows of the open list, as they're drawn.
fn Driver.menu(edit self) -> List<Text> {
  cells =
    @frame().text().lines().flat_map(line => line.split_text("│").map(cell => "{cell.trim()}"))
  cells.filter(cell => ["table ", "key ", "column "].any(kind => cell.starts_with(kind)))
}

test "a route's parts can be avoided until none remains, and then lifted" {
  var user = shop()
  user.press("{mark("customers", "refunds")}x")
  expect user.menu() == [
    "table employees",
    "key customers(sales_rep_id) → employees",
    "key refunds(approved_by) → employees",
    "column sales_rep_id",
    "column approved_by",
  ]

  user.press("\r")
  expect user.routes() == [long_route] and user.menu() == []
  cut_off = user.press("x\r")
  expect cut_off.contains("Every route uses something that you avoid.")
  expect cut_off.contains("{shortest_line}: 2 joins") and cut_off.contains("Avoiding 2 tables\n")
  expect user.press("x") == cut_off and user.press("\r") == cut_off

  user.press("a")
  expect user.menu() == ["table employees", "table orders"]
  lifted = user.press("\r")
  expect user.routes() == [short_route] and user.session.focused_name() == "routes"
  expect lifted.contains("Avoiding 1 table\n") and not lifted.contains(shortest_line)
  expect user.printed() is none and not user.session.has_quit()
}

test "whichever of a route's parts is selected is the one that's avoided" {
  row = each(0..5)
  var user = shop()
  user.press("{mark("customers", "refunds")}x")
  offered = user.menu()
  user.press("{down.repeat(row)}\ra")
  expect user.menu() == [offered[row]] and user.routes() == [long_route]
}

test "the selected route's parts are in its order, with no column for a key of several" {
  var user = shop()
  user.press("{mark("refunds", "customers")}{down}x")
  expect user.menu() == [
    "table order_lines",
    "table orders",
    "key refunds(order_id, line_number) → order_lines",
    "key order_lines(order_id) → orders",
    "key orders(customer_id) → customers",
    "column order_id",
    "column customer_id",
  ]
}

test "a column's name is offered once, whatever its case" {
  var user =
    Driver.new("{table_a} create table b(Up references a); create table c(UP references a)")
  user.press("{mark("b", "c")}x")
  expect user.menu() == ["table a", "key b(Up) → a", "key c(UP) → a", "column Up"]
}

test "closing either list changes nothing" {
  var user = fan()
  before = user.press("{find("t1")}x{mark("a", "b")}+{down}")
  user.press(each("x", "a") + down)
  expect not user.menu().is_empty()
  expect user.press(each(escape, "q")) == before and not user.session.has_quit()
}

test "after a change, the first page is listed from the same end, with the first route selected" {
  var user = fan()
  screen = user.press("{mark("b", "a")}r+{down}x\r")
  expect screen.contains("The 20 shortest routes from a to b") and user.routes() == through(1, 20)
  expect screen.contains("JOIN t1 t1")
  expect user.press("+a\r").contains("JOIN t1 t1") and user.routes() == through(1, 20)
}

test "among the tables, a lists what's avoided, oldest first, and lifts the selected one" {
  var user = shop()
  expect user.press("") == user.press("a")
  user.press("{to_key("orders", 0)}cx{find("products")}x{to_key("orders", 1)}a")
  expect user.menu()
    == ["column customer_id", "key orders(customer_id) → customers", "table products"]

  expect user.press("{down}\r").contains("Avoiding 1 table, 1 column\n")
  expect user.session.focused_name() == "keys" and user.app.step_row == 1
  expect user.app.walk.is_empty() and user.app.routes is none
}

test "the tables have the focus again after the routes have run out" {
  var user = shop()
  user.press("{mark("customers", "refunds")}x\rx\ra{escape}{escape}")
  expect user.session.focused_name() == "tables"
}

test "a new first route's joins are shown from their top" {
  var user = Driver.new(chain(List.filled(9, false)) + "alter table t9 add k references t8")
  expect not user.press("{mark("t0", "t9")}\t\x1b[F").contains("FROM t0")
  expect user.press("x{down.repeat(16)}\r").contains("FROM t0") and user.lengths() == [9]
  expect user.session.focused_name() == "routes"
}

// Opens the shop with something avoided, a warning and 25 routes from many to settings.
fn crowded() -> Driver {
  keys = List.filled_by(25, at => "k{at} references settings").join(", ")
  var user = Driver.new("{shop_sql.utf8_lossy()} create table many (y references gone, {keys})")
  user.press("x")
  user
}

test "at 80 by 24 the help shows every key that applies" {
  shared_keys = "a avoided, q quit, w why, tab next panel"
  walking = "/ filter, m mark, u unmark, p print walk, {shared_keys}"
  (keys, expected) = each(
    (
      "m{to_key("customers", 2)}\r",
      "enter follow, left back, x avoid key, c avoid column, {walking}",
    ),
    ("m{find("order")}\r\r\t\t", "enter keys, escape clear, x avoid, {walking}"),
    (
      mark("many", "settings"),
      "enter print and quit, + more, r reverse, x avoid, escape back, {shared_keys}",
    ),
    ("a", "enter lift, escape close"),
    ("{mark("many", "settings")}x", "enter avoid, escape close"),
  )

  var user = crowded()
  help = user.press(keys).lines().last_items(2).join("\n")
  for each_key in expected.split_text(", ") { expect help.contains(each_key) }
}

test "the help leaves out the keys for avoiding where they do nothing" {
  var user = shop()
  expect not user.press("").contains("a avoided")
  expect not user.press(to_key("refunds", 1)).contains("c avoid")
  expect not user.press(to_key("settings", 0)).contains("x avoid")
  expect not user.press(mark("orders", "settings")).contains("x avoid")
}

test "an avoided column leaves the keys of several columns alone" {
  var user = Driver.new(shop_sql.utf8_lossy(), columns: ["ORDER_ID"])
  keys = user.press(find("order_lines"))
  expect keys.contains("✕ → orders") and keys.contains("← refunds") and keys.count("✕") == 1
  expect user.press(mark("orders", "order_lines")).contains("{shortest_line}: 1 join ")
  expect user.routes() == ["orders → customers → employees ← refunds → order_lines"]

  user.press("{escape}{mark("refunds", "products")}\r")
  expect user.lengths() == [2] and user.printed() == """
    FROM refunds r1
    JOIN order_lines ol1
      ON ol1.order_id = r1.order_id
      AND ol1.line_number = r1.line_number
    JOIN products p1
      ON p1.sku = ol1.sku
    """
}

test "what the command line avoids is listed first, and can be lifted" {
  var user = Driver.new(shop_sql.utf8_lossy(), ["refunds", "orders"], ["SKU"])
  user.press("xa")
  expect user.menu() == ["table refunds", "table orders", "column sku", "table addresses"]
  expect user.press("{escape}{to_key("products", 0)}c").contains("Avoiding 3 tables\n")
}

// Returns the lines that the Joins panel shows, without its border and its padding.
fn Driver.joins_panel(edit self) -> Text {
  screen = @frame().text()
  (_, some(below_title)) = screen.cut_text(" Joins ") else return ""
  rows = below_title.lines().filter_map(line => line.strip_prefix("│ "))
  rows.map(row => row.trim_suffix("│").trim_end()).join("\n").trim_end()
}

test "with --using, the Joins panel shows what Enter prints" {
  (avoided, keys, expected) = each(
    (
      "employees",
      mark("customers", "refunds"),
      """
        FROM customers c1
        JOIN orders o1  -- can multiply rows: many o1 per c1
          ON o1.customer_id = c1.id
        JOIN order_lines ol1  -- can multiply rows: many ol1 per o1
          ON ol1.order_id = o1.id
        JOIN refunds r1  -- can multiply rows: many r1 per ol1
          USING (order_id, line_number)
        """,
    ),
    (
      "",
      mark("refunds", "products"),
      """
        FROM refunds r1
        JOIN order_lines ol1
          USING (order_id, line_number)
        JOIN products p1
          USING (sku)
        """,
    ),
    (
      "",
      mark("refunds", "products") + "r",
      """
        FROM products p1
        JOIN order_lines ol1  -- can multiply rows: many ol1 per p1
          USING (sku)
        JOIN refunds r1  -- can multiply rows: many r1 per ol1
          USING (order_id, line_number)
        """,
    ),
  )

  tables = avoided.words().map(name => "{name}")
  var user = Driver.new(shop_sql.utf8_lossy(), tables, prefers_using: true)
  user.press(keys)
  expect user.joins_panel() == expected
  user.press("\r")
  expect user.printed() == expected
}

test "a USING that's too long for the Joins panel can be read to its end" {
  names = List.filled_by(33, at => "a_column_with_a_very_long_name_{at}")
  key = names.join(", ")
  sql = "create table c ({key}, foreign key ({key}) references p ({key})); create table p ({key})"
  var user = Driver.new(sql, prefers_using: true)
  user.press("{mark("c", "p")}\t")
  var seen = ""
  for _ in names {
    seen.add(user.joins_panel())
    user.press(down)
  }

  expect names.all(name => seen.contains("{name},") or seen.contains("{name})"))
}
