import ./driver { Driver, chain, down, escape, find, mark, shop, shop_sql, to_key }
import ./samples { table_a, tables }

// Returns each listed route as the tables that it reaches.
fn Driver.routes(self) -> List<Text> {
  list = @app.routes else panic("the routes aren't listed")
  list.found.routes.map(route => labels.path(@schema, route).map(run => run.text).join(""))
}

const short_route = "customers → employees ← refunds"
const long_route = "customers ← orders ← order_lines ← refunds"
const shortest_line = "Shortest without avoiding"

test "an avoided table is marked and counted, and routes go around it until it's lifted" {
  var user = shop()
  screen = user.press("{down.repeat(3)}x")
  expect screen.contains("✕ employees") and screen.count("✕") == 1
  expect screen.contains("Avoiding 1 table\n")

  routes = user.press(mark("customers", "refunds"))
  expect user.routes() == [long_route] and routes.contains("1 route from")
  expect routes.contains("{shortest_line}: 2 joins") and routes.contains("Avoiding 1 table")

  expect user.press(escape + escape).contains("✕ employees")
  lifted = user.press("{find("employees")}x{mark("customers", "refunds")}")
  expect user.routes() == [short_route, long_route]
  expect not lifted.contains(shortest_line) and not lifted.contains("Avoiding")
}

test "a route that goes around a table prints as it does with nothing avoided" {
  var user = shop(), plain = shop()
  user.press("{find("employees")}x{mark("customers", "refunds")}\r")
  plain.press("{mark("customers", "refunds")}{down}\r")
  expect user.printed() is not none and user.printed() == plain.printed()
}

fn Driver.lengths(self) -> List<Int> {
  list = @app.routes else panic("the routes aren't listed")
  list.found.routes.map(route => Int(route.size))
}

test "a route may begin or end at an avoided table" {
  var user = Driver.new(shop_sql.utf8_lossy(), ["EMPLOYEES", "employees"])
  expect user.press("").contains("Avoiding 1 table\n")
  expect not user.press(mark("customers", "employees")).contains(shortest_line)
  expect user.lengths() == [1, 4]
  expect not user.press("r").contains(shortest_line) and user.lengths() == [1, 4]
  expect not user.press(escape + mark("employees", "employees")).contains(shortest_line)
  expect user.lengths() == [1, 1, 5, 5]
}

test "tables that nothing connects are told apart from those that avoiding cuts off" {
  var user = shop()
  apart = user.press("{find("employees")}x{mark("customers", "settings")}")
  expect apart.contains("No chain of foreign keys connects them.")
  expect not apart.contains(shortest_line) and not apart.contains("Every route")

  cut_off = user.press("{escape}{find("orders")}x{mark("customers", "refunds")}")
  expect cut_off.contains("Every route uses something that you avoid.")
  expect cut_off.contains("{shortest_line}: 2 joins") and not cut_off.contains("No chain")
}

// There are 25 routes from a to b, through t1 to t25.
fn fan(avoided: [Text] = []) -> Driver {
  links =
    List.filled_by(25, at => "create table t{at + 1}(x int references a, y int references b);")
  Driver.new("{table_a}create table b(id int primary key);{links.join("")}", avoided)
}

fn through(first: Int, last: Int) -> List<Text> {
  List.filled_by(last - first + 1, at => "a ← t{first + at} → b")
}

test "pages go by the routes that remain" {
  var user = fan(["t1"])
  screen = user.press(mark("a", "b"))
  expect screen.contains("The 20 shortest routes") and user.routes() == through(2, 21)
  more = user.press("+")
  expect more.contains("24 routes") and user.routes() == through(2, 25)
  expect more.contains("JOIN t22 t1") and not more.contains(shortest_line)
}

test "there's no next page if only avoided routes would be on it" {
  var user = fan(["t1", "t2", "t3", "t4", "t5"])
  screen = user.press(mark("a", "b"))
  expect screen.contains(" 20 routes from") and user.routes() == through(6, 25)
  expect not screen.contains("+ more")
}

test "a shorter route is still told of after more are listed, and from the other end" {
  keys = List.filled_by(25, at => "k{at} references a").join(", ")
  var user = Driver.new(
    `
      create table a (id primary key);
      create table hub (a references a, z references z);
      create table c (b references b, z references z);
      create table z (id primary key);
      `
      + "create table b (id primary key, {keys})"
  )
  expect user.press("{find("hub")}x{mark("a", "z")}").contains("{shortest_line}: 2 joins")
  expect user.press("+").contains("{shortest_line}: 2 joins") and user.lengths().size == 25
  expect user.press("r").contains("{shortest_line}: 2 joins") and user.lengths().min() == 3
}

test "x is a letter in the filter, and does nothing where no table matches" {
  var user = shop()
  user.press("/xzz\rx")
  expect user.app.query == "xzz" and user.app.avoided.is_empty()
}

test "an avoided key is marked at both of its tables, and no route uses it either way" {
  var user = shop()
  screen = user.press("{to_key("addresses", 1)}x")
  expect screen.contains("✕ ← orders many billing_address_id") and screen.count("✕") == 1
  expect screen.contains("Avoiding 1 key\n")
  other_end = user.press(find("orders"))
  expect other_end.contains("✕ → addresses one billing_address_id") and other_end.count("✕") == 1

  forward = user.press(mark("orders", "countries"))
  expect user.lengths() == [2] and not forward.contains("multipl")
  expect forward.contains("orders(shipping_address_id), addresses(country_code)")
  backward = user.press("r")
  expect user.lengths() == [2] and backward.contains("! multiplies")
  expect backward.contains("addresses(country_code), orders(shipping_address_id)")
  expect not forward.contains(shortest_line) and not backward.contains(shortest_line)

  expect not user.press("{escape}{to_key("orders", 1)}x").contains("✕")
  expect user.app.avoided.is_empty()
}

test "an avoided key can still be walked and printed" {
  var user = shop()
  user.press("{to_key("addresses", 1)}x{to_key("orders", 1)}\rp")
  expect user.printed() == """
    FROM orders o1
    JOIN addresses a1
      ON a1.id = o1.billing_address_id
    """
}

test "a key and its column are avoided and lifted apart" {
  var user = shop()
  by_column = user.press("{to_key("customers", 2)}c")
  expect by_column.contains("✕ ← orders") and by_column.contains("✕ ← loyalty_cards")
  expect by_column.count("✕") == 2 and by_column.contains("Avoiding 1 column\n")
  expect user.press("x").contains("Avoiding 1 key, 1 column\n")

  by_key = user.press("c")
  expect by_key.contains("Avoiding 1 key\n") and by_key.contains("✕ ← orders")
  expect by_key.count("✕") == 1
  expect user.press("cx").count("✕") == 2
}

test "c does nothing on a key of several columns, or outside the panel of keys" {
  var user = shop()
  screen = user.press(each(to_key("refunds", 1), find("orders"), "{find("orders")}\t"))
  expect user.press("c") == screen and user.app.avoided.is_empty()
}

test "a column is lifted by a key that spells it in another case" {
  var user =
    Driver.new("{table_a} create table b(État references a); create table c(éTAT references a)")
  expect user.press("\rc").count("✕") == 2
  expect not user.press("{down}c").contains("✕") and user.app.avoided.is_empty()
}

test "x avoids the table from the panel of columns, and nothing from an empty panel of keys" {
  var user = shop()
  expect not user.press("{to_key("settings", 0)}x").contains("Avoiding")
  expect user.session.focused_name() == "keys"
  expect user.press("{find("orders")}\tx").contains("✕ orders")
}

test "the count of what's avoided names each kind" {
  var user = shop()
  screen = user.press("x{down}x{to_key("orders", 0)}xc")
  expect screen.contains("Avoiding 2 tables, 1 key, 1 column\n")
}

// Returns the rows of the open list, as they're drawn.
fn Driver.menu(edit self) -> List<Text> {
  cells =
    @frame().text().lines().flat_map(line => line.split_text("│").map(cell => "{cell.trim()}"))
  cells.filter(cell => ["table ", "key ", "column "].any(kind => cell.starts_with(kind)))
}

test "a route's parts can be avoided until none remains, and then lifted" {
  var user = shop()
  user.press("{mark("customers", "refunds")}x")
  expect user.menu() == [
    "table employees",
    "key customers(sales_rep_id) → employees",
    "key refunds(approved_by) → employees",
    "column sales_rep_id",
    "column approved_by",
  ]

  user.press("\r")
  expect user.routes() == [long_route] and user.menu() == []
  cut_off = user.press("x\r")
  expect cut_off.contains("Every route uses something that you avoid.")
  expect cut_off.contains("{shortest_line}: 2 joins") and cut_off.contains("Avoiding 2 tables\n")
  expect user.press("x") == cut_off and user.press("\r") == cut_off

  user.press("a")
  expect user.menu() == ["table employees", "table orders"]
  lifted = user.press("\r")
  expect user.routes() == [short_route] and user.session.focused_name() == "routes"
  expect lifted.contains("Avoiding 1 table\n") and not lifted.contains(shortest_line)
  expect user.printed() is none and not user.session.has_quit()
}

test "whichever of a route's parts is selected is the one that's avoided" {
  row = each(0..5)
  var user = shop()
  user.press("{mark("customers", "refunds")}x")
  offered = user.menu()
  user.press("{down.repeat(row)}\ra")
  expect user.menu() == [offered[row]] and user.routes() == [long_route]
}

test "the selected route's parts are in its order, with no column for a key of several" {
  var user = shop()
  user.press("{mark("refunds", "customers")}{down}x")
  expect user.menu() == [
    "table order_lines",
    "table orders",
    "key refunds(order_id, line_number) → order_lines",
    "key order_lines(order_id) → orders",
    "key orders(customer_id) → customers",
    "column order_id",
    "column customer_id",
  ]
}

test "a column's name is offered once, whatever its case" {
  var user =
    Driver.new("{table_a} create table b(Up references a); create table c(UP references a)")
  user.press("{mark("b", "c")}x")
  expect user.menu() == ["table a", "key b(Up) → a", "key c(UP) → a", "column Up"]
}

test "closing the list to avoid from, or to lift from, changes nothing" {
  var user = fan()
  before = user.press("{find("t1")}x{mark("a", "b")}+{down}")
  user.press(each("x", "a") + down)
  expect not user.menu().is_empty()
  expect user.press(each(escape, "q")) == before and not user.session.has_quit()
}

test "after a change, the first page is listed from the same end, with the first route selected" {
  var user = fan()
  screen = user.press("{mark("b", "a")}r+{down}x\r")
  expect screen.contains("The 20 shortest routes from a to b") and user.routes() == through(1, 20)
  expect screen.contains("JOIN t1 t1")
  expect user.press("+a\r").contains("JOIN t1 t1") and user.routes() == through(1, 20)
}

test "among the tables, a lists what's avoided, oldest first, and lifts the selected one" {
  var user = shop()
  expect user.press("") == user.press("a")
  user.press("{to_key("orders", 0)}cx{find("products")}x{to_key("orders", 1)}a")
  expect user.menu()
    == ["column customer_id", "key orders(customer_id) → customers", "table products"]

  expect user.press("{down}\r").contains("Avoiding 1 table, 1 column\n")
  expect user.session.focused_name() == "keys" and user.app.step_row == 1
  expect user.app.walk.is_empty() and user.app.routes is none
}

test "the tables have the focus again after the routes have run out" {
  var user = shop()
  user.press("{mark("customers", "refunds")}x\rx\ra{escape}{escape}")
  expect user.session.focused_name() == "tables"
}

test "a new first route's joins are shown from their top" {
  var user = Driver.new(chain(List.filled(9, false)) + "alter table t9 add k references t8")
  expect not user.press("{mark("t0", "t9")}\t\x1b[F").contains("FROM t0")
  expect user.press("x{down.repeat(16)}\r").contains("FROM t0") and user.lengths() == [9]
  expect user.session.focused_name() == "routes"
}

test "an avoided column leaves the keys of several columns alone" {
  var user = Driver.new(shop_sql.utf8_lossy(), columns: ["ORDER_ID"])
  keys = user.press(find("order_lines"))
  expect keys.contains("✕ → orders") and keys.contains("← refunds") and keys.count("✕") == 1
  expect user.press(mark("orders", "order_lines")).contains("{shortest_line}: 1 join ")
  expect user.routes() == ["orders → customers → employees ← refunds → order_lines"]

  user.press("{escape}{mark("refunds", "products")}\r")
  expect user.lengths() == [2] and user.printed() == """
    FROM refunds r1
    JOIN order_lines ol1
      ON ol1.order_id = r1.order_id
      AND ol1.line_number = r1.line_number
    JOIN products p1
      ON p1.sku = ol1.sku
    """
}

test "what the command line avoids is listed first, and can be lifted" {
  var user = Driver.new(shop_sql.utf8_lossy(), ["refunds", "orders"], ["SKU"])
  user.press("xa")
  expect user.menu() == ["table refunds", "table orders", "column sku", "table addresses"]
  expect user.press("{escape}{to_key("products", 0)}c").contains("Avoiding 3 tables\n")
}
