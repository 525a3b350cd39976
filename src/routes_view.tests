import ./driver { Driver, backspace, chain, down, escape, left, mark, p_and_c, shop, shop_sql }

test "marking two tables lists their routes, and Enter chooses one" {
  var user = shop()
  expect user.press("/customers\rm").contains("● customers is marked")
  screen = user.press("{escape}/refunds\rm")
  expect screen.contains("2 routes from customers to refunds")
  expect screen.contains("2 joins customers → employees ← refunds")
  expect screen.contains("! multiplies customers(sales_rep_id), refunds(approved_by)")

  expect user.press(down).contains("AND r1.line_number = ol1.line_number")
  user.press("\r")
  expect user.session.has_quit() and user.printed() == """
    FROM customers c1
    JOIN orders o1  -- can multiply rows: many o1 per c1
      ON o1.customer_id = c1.id
    JOIN order_lines ol1  -- can multiply rows: many ol1 per o1
      ON ol1.order_id = o1.id
    JOIN refunds r1  -- can multiply rows: many r1 per ol1
      ON r1.order_id = ol1.order_id
      AND r1.line_number = ol1.line_number
    """
}

test "two keys between the same tables are two routes, which multiply in only one direction" {
  var user = shop()
  screen = user.press("m/orders\rm")
  expect screen.contains("! multiplies orders(billing_address_id)")
  expect screen.contains("! multiplies orders(shipping_address_id)")

  reversed = user.press("r")
  expect reversed.contains("2 routes from orders to addresses") and not reversed.contains("multipl")
}

test "a route is flagged in the list whichever of its steps multiplies, and only then" {
  count = each(1..=5)
  pattern = each(0..(1 << count))
  steps = List.filled_by(count, at => ((pattern >> at) & 1) == 1)
  var user = Driver.new(chain(steps))
  user.session.resize((80, 40))
  screen = user.press("m{down.repeat(count)}m")
  expect screen.contains("! multiplies") == steps.has(true)

  // The path and the joins point out the steps that do it.
  cautions = user.cautions().join("\n")
  for at, multiplies in steps {
    expect cautions.contains("← t{at + 1}") == multiplies
    expect cautions.contains("-- can multiply rows: many t{at + 2} per t{at + 1}") == multiplies
  }

  expect not user.press("r").contains("multipl")
}

test "each route in the list has its own flag, and the selected one is printed" {
  var user = Driver.new(`
    create table a (id primary key, direct references z, near references near);
    create table link (a references a, z references z);
    create table near (id primary key, far references far);
    create table far (id primary key, z references z);
    create table z (id primary key);
    `)
  screen = user.press("m/z\rm")
  expect screen.count("! multiplies") == 1 and screen.contains("! multiplies link(a), link(z)")

  moves = each(0..3)
  user.press(down.repeat(moves) + "\r")
  printed = user.printed() else panic("nothing was chosen")
  expect printed.count("JOIN") == moves + 1 and printed.contains(joins.flag) == (moves == 1)
}

test "among the routes, Backspace and Left go back to the tables" {
  var user = Driver.new(p_and_c)
  expect user.press("m{down}m").contains("1 route from c to p")
  expect user.press(each(backspace, left)).contains("Tables") and user.app.routes is none
}

test "with no route there's nothing to print, and Escape goes back" {
  var user = shop()
  expect user.press("m/settings\rm\r").contains("No chain of foreign keys connects them.")
  expect user.printed() is none and not user.session.has_quit()
  expect user.press(escape).contains("Tables") and user.session.focused_name() == "tables"
}

test "more routes are listed on request" {
  keys = List.filled_by(25, at => "k{at} references a").join(", ")
  var user = Driver.new("create table a (id primary key); create table b ({keys})")
  expect user.press("m{down}m").contains("The 20 shortest routes")
  screen = user.press("+")
  expect screen.contains("25 routes") and screen.contains("ON b1.k20 = a1.id")
}

test "asking for more routes when there are none keeps the selection" {
  var user = shop()
  user.press("m/orders\rm{down}+\r")
  expect user.printed() == """
    FROM addresses a1
    JOIN orders o1  -- can multiply rows: many o1 per a1
      ON o1.shipping_address_id = a1.id
    """
}

// Returns the lines that the Joins panel shows, without its border and its padding.
fn Driver.joins_panel(edit self) -> Text {
  screen = @frame().text()
  (_, some(below_title)) = screen.cut_text(" Joins ") else return ""
  rows = below_title.lines().filter_map(line => line.strip_prefix("│ "))
  rows.map(row => row.trim_suffix("│").trim_end()).join("\n").trim_end()
}

test "with --using, the Joins panel shows what Enter prints" {
  (avoided, keys, expected) = each(
    (
      "employees",
      mark("customers", "refunds"),
      """
        FROM customers c1
        JOIN orders o1  -- can multiply rows: many o1 per c1
          ON o1.customer_id = c1.id
        JOIN order_lines ol1  -- can multiply rows: many ol1 per o1
          ON ol1.order_id = o1.id
        JOIN refunds r1  -- can multiply rows: many r1 per ol1
          USING (order_id, line_number)
        """,
    ),
    (
      "",
      mark("refunds", "products"),
      """
        FROM refunds r1
        JOIN order_lines ol1
          USING (order_id, line_number)
        JOIN products p1
          USING (sku)
        """,
    ),
    (
      "",
      mark("refunds", "products") + "r",
      """
        FROM products p1
        JOIN order_lines ol1  -- can multiply rows: many ol1 per p1
          USING (sku)
        JOIN refunds r1  -- can multiply rows: many r1 per ol1
          USING (order_id, line_number)
        """,
    ),
  )

  tables = avoided.words().map(name => "{name}")
  var user = Driver.new(shop_sql.utf8_lossy(), tables, prefers_using: true)
  user.press(keys)
  expect user.joins_panel() == expected
  user.press("\r")
  expect user.printed() == expected
}

test "a USING that's too long for the Joins panel can be read to its end" {
  names = List.filled_by(33, at => "a_column_with_a_very_long_name_{at}")
  key = names.join(", ")
  sql = "create table c ({key}, foreign key ({key}) references p ({key})); create table p ({key})"
  var user = Driver.new(sql, prefers_using: true)
  user.press("{mark("c", "p")}\t")
  var seen = ""
  for _ in names {
    seen.add(user.joins_panel())
    user.press(down)
  }

  expect names.all(name => seen.contains("{name},") or seen.contains("{name})"))
}
