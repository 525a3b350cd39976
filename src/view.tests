import ./driver { Driver, c_to_p, down, escape, find, left, mark, p_and_c, shop, shop_sql, to_key }

test "the tables are listed by name" {
  var user = Driver.new("create table b (x int); create table A (x int)")
  user.press(down)
  expect user.current() == "b"
}

test "choosing a table in the list starts a new walk" {
  var user = shop()
  user.press("\r\r\t\t{down}")
  expect user.current() == "customers" and user.app.walk.is_empty()
}

test "the filter finds tables by name, and then by column" {
  var user = shop()
  screen = user.press("/ORDER")
  expect user.listed() == ["order_lines", "orders", "refunds"]
  expect screen.contains("refunds .order_id") and screen.contains("3 of 10")
}

test "the filter ignores accents" {
  var user = Driver.new("create table café (x); create table b (cafe_id); create table c (x)")
  user.press("/" + each("cafe", "CAFÉ"))
  expect user.listed() == ["café", "b"]
}

test "a table's whole name comes first" {
  var user = Driver.new("create table a_user (x); create table user (x); create table a (user)")
  user.press("/user ")
  expect user.listed() == ["user", "a_user", "a"]
}

test "a whole name comes first without its schema too" {
  var user = Driver.new("create table a.a_user (x); create table b.user (x)")
  user.press("/user")
  expect user.listed() == ["b.user", "a.a_user"]
}

test "a letter that's typed in the filter isn't a command" {
  var user = shop()
  user.press("/quantity\r")
  expect user.current() == "order_lines" and not user.session.has_quit()
  user.press("q")
  expect user.session.has_quit()
}

test "clearing the filter keeps the table that it found" {
  var user = shop()
  user.press("/refu{escape}")
  expect user.current() == "refunds" and user.listed().size == 10
}

test "a key can be followed to a table that the filter hides" {
  var user = shop()
  user.press("/loyal\r\r\r")
  expect user.current() == "customers" and user.app.query == "" and user.app.walk.size == 1
}

test "the screen says so when the filter matches nothing" {
  var user = shop()
  expect user.press("/zzz\r\r").contains("No table or column matches.")
  user.press(escape)
  expect user.current() == "addresses"
}

test "Space marks a table, as m does" {
  var user = Driver.new(p_and_c)
  user.press(" /p\r \r")
  expect user.printed() == c_to_p
}

test "a table can be marked twice" {
  var user = shop()
  expect user.press("/employees\rmm").contains("JOIN employees e2")
}

test "leaving the routes clears both marks" {
  var user = shop()
  expect not user.press("m/orders\rm{escape}").contains("●")
  expect user.press("m").contains("● orders is marked")
}

test "a mark can be taken back" {
  var user = shop()
  expect user.press("mu{down}m").contains("● countries is marked")
}

const all_keys: List<Str> = [
  "\r",
  "\r",
  "\t",
  down,
  down,
  left,
  escape,
  "\x7f",
  "/",
  "m",
  "u",
  "r",
  "+",
  "p",
  "w",
  "o",
  "x",
  "c",
  "a",
]

type Picks = List<u8> where it.size <= 60

test "whatever is pressed, the walk is unbroken and ends at the table that's shown" (
  picks: Picks,
  columns: u8,
  rows: u8,
) {
  var user = shop()
  user.session.resize((columns, rows % 50))
  for pick in picks {
    user.press(all_keys[pick % all_keys.size])
    if user.printed() is not none { return }
    walk = user.app.walk
    expect user.schema.is_connected(walk)
    if walk.last() is some(last) { expect user.app.current() == user.schema.target(last) }
  }
}

test "a key that was left out is announced on every screen, and explained" {
  var user = Driver.new("create table a (x);\ncreate table b (y references gone)")
  expect user.press("").contains("1 definition couldn't be used")
  expect user.press("m{down}m").contains("1 definition couldn't be used")
  expect user.press("w").contains("Line 2: A foreign key of b is left out")
  expect not user.press(escape).contains("Line 2") and user.app.routes is not none
}

test "w or q closes the warnings, and the program goes on" {
  var user = Driver.new(p_and_c.replace("references p", "references gone"))
  before = user.press("")
  expect user.press("w").contains("Line 2: ")
  expect user.press(each("w", "q")) == before and not user.session.has_quit()
}

test "the warning about a backslash says how to mark the file" {
  var user = Driver.new(`create table a (x text default 'C:\')`)
  expect user.press("w").contains("/*!40101 */")
  expect user.warnings[0].message.contains("keys may be missing if the file is MySQL's")
}

// Opens the shop with something avoided, a warning and 25 routes from many to settings.
fn crowded() -> Driver {
  keys = List.filled_by(25, at => "k{at} references settings").join(", ")
  var user = Driver.new("{shop_sql.utf8_lossy()} create table many (y references gone, {keys})")
  user.press("x")
  user
}

test "at 80 by 24 the help shows every key that applies" {
  shared_keys = "a avoided, q quit, w why, tab next panel"
  walking = "/ filter, m mark, u unmark, p print walk, {shared_keys}"
  (keys, expected) = each(
    (
      "m{to_key("customers", 2)}\r",
      "enter follow, left back, x avoid key, c avoid column, {walking}",
    ),
    ("m{find("order")}\r\r\t\t", "enter keys, escape clear, x avoid, {walking}"),
    (
      mark("many", "settings"),
      "enter print and quit, + more, r reverse, x avoid, escape back, {shared_keys}",
    ),
    ("a", "enter lift, escape close"),
    ("{mark("many", "settings")}x", "enter avoid, escape close"),
  )

  var user = crowded()
  help = user.press(keys).lines().last_items(2).join("\n")
  for each_key in expected.split_text(", ") { expect help.contains(each_key) }
}

test "the help leaves out the keys for avoiding where they do nothing" {
  var user = shop()
  expect not user.press("").contains("a avoided")
  expect not user.press(to_key("refunds", 1)).contains("c avoid")
  expect not user.press(to_key("settings", 0)).contains("x avoid")
  expect not user.press(mark("orders", "settings")).contains("x avoid")
}
