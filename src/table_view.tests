import ./driver { Driver, backspace, c_to_p, down, left, p_and_c, right, shop }

test "a table shows its columns, its constraints and its keys both ways" {
  var user = shop()
  screen = user.press(down.repeat(5))
  expect screen.contains("sku text → products")
  expect screen.contains("primary key (order_id, line_number)")
  expect screen.contains("→ orders one order_id → id")
  expect screen.contains("← refunds many order_id, line_number →")
}

test "a key is labeled by its unique constraints, and not by its direction" {
  (parent, to_parent) = each(("unique", "one"), ("", "many"))
  (child, to_child) = each(("unique", "one"), ("", "many"))
  var user = Driver.new("create table c (a {child} references p (x)); create table p (x {parent})")
  expect user.press("").contains("→ p {to_parent} a → x")
  expect user.press(down).contains("← c {to_child} a → x")
}

test "keys can be followed either way, and retraced" {
  var user = shop()
  screen = user.press("{down}{down}\r{down}{down}\r{down}\r")
  expect user.current() == "addresses" and screen.contains("customers ← orders → addresses")

  user.press(left)
  expect user.current() == "orders" and user.app.step_row == 1
  user.press(left + left)
  expect user.current() == "customers" and user.session.focused_name() == "tables"
}

test "Right goes to a table's keys and then follows one, and Backspace goes back" {
  (last_key, last_join) = each(
    ("", "\nJOIN c c2  -- can multiply rows: many c2 per p1\n  ON c2.x = p1.id"),
    (backspace, ""),
  )
  var user = Driver.new(p_and_c)
  user.press("{right.repeat(3)}{last_key}p")
  expect user.printed() == c_to_p + last_join
}

test "a table with no keys leads nowhere" {
  var user = Driver.new("create table t ()")
  expect user.press("\r\r").contains("0 out") and user.app.walk.is_empty()
}

test "a walk flags just the steps that multiply, and compares whole keys" {
  var user = shop()
  screen = user.press("/refunds\r\r{down}\r{down}{down}\r")
  expect screen.contains("refunds → order_lines ← refunds") and user.cautions() == ["← refunds"]

  user.press("p")
  expect user.printed() == """
    FROM refunds r1
    JOIN order_lines ol1
      ON ol1.order_id = r1.order_id
      AND ol1.line_number = r1.line_number
    JOIN refunds r2  -- can multiply rows: many r2 per ol1
      ON r2.order_id = ol1.order_id
      AND r2.line_number = ol1.line_number
    """
}

test "a walk can be printed, with an alias for each visit to a table" {
  var user = shop()
  user.press("p")
  expect not user.session.has_quit()

  user.press("/customers\r\r\r\r\rp")
  expect user.printed() == """
    FROM customers c1
    JOIN employees e1
      ON e1.id = c1.sales_rep_id
    JOIN employees e2
      ON e2.id = e1.manager_id
    JOIN employees e3
      ON e3.id = e2.manager_id
    """
}
