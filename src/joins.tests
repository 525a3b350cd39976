import ./load

// Returns the clauses for the best route from the first table to the last.
fn best_sql(sql: Str) -> Text {
  schema = load.from_sql(sql).schema
  first = TableId.at(schema.tables, 0)
  last = TableId.at(schema.tables, schema.tables.size - 1)
  to_sql(schema, routes.shortest(schema, [], first, last, 1).routes[0])
}

test "a join compares every column of its key, pair by pair" {
  parent = "create table order_lines (line, id, primary key (id, line));"
  child = "create table refunds (n, o, foreign key (o, n) references order_lines);"
  expect best_sql(child + parent) == """
    FROM refunds r1
    JOIN order_lines ol1
      ON ol1.id = r1.o
      AND ol1.line = r1.n
    """
  expect best_sql(parent + child) == """
    FROM order_lines ol1
    JOIN refunds r1  -- can multiply rows: many r1 per ol1
      ON r1.o = ol1.id
      AND r1.n = ol1.line
    """
}

test "a table that appears twice gets two aliases" {
  expect best_sql("create table employees (id primary key, manager_id references employees)") == """
    FROM employees e1
    JOIN employees e2
      ON e2.id = e1.manager_id
    """
}

test "names are quoted as the file quotes them, and only the step that multiplies is flagged" {
  expect best_sql(`
    create table shop."Order" ("Id" primary key);
    create table shop.[on line] ("order" references shop."Order", "a""b" references 表);
    create table 表 (鍵 primary key);
    `)
    == `
      FROM shop."Order" o1
      JOIN shop.[on line] ol1  -- can multiply rows: many ol1 per o1
        ON ol1."order" = o1."Id"
      JOIN 表 t1
        ON t1.鍵 = ol1."a""b"
      `
}

test "a wide key has all of its comparisons" {
  width = each(1..=33)
  sources = List.filled_by(width, at => "c{at}").join(", ")
  targets = List.filled_by(width, at => "p{at}").join(", ")
  sql = best_sql("""
    create table c ({sources}, foreign key ({sources}) references p);
    create table p ({targets}, primary key ({targets}))
    """)
  comparisons = List.filled_by(width, at => "p1.p{at} = c1.c{at}")
  expect sql == "FROM c c1\nJOIN p p1\n  ON " + comparisons.join("\n  AND ")
}

test "each step of a long route is joined to the one before it" {
  var sql = "create table t0 (id primary key);", expected = "FROM t0 t1"
  for at in 1..=12 {
    sql.add("create table t{at} (id primary key, k{at} unique references t{at - 1});")
    expected.add("\nJOIN t{at} t{at + 1}\n  ON t{at + 1}.k{at} = t{at}.id")
  }

  expect best_sql(sql) == expected
}

test "tables with the same initials are numbered" {
  expect aliases_for(["orders", "Offers", "order_refunds", "a.orders", "i_n_t", "_1"])
    == ["o1", "o2", "or1", "o3", "in1", "t1"]
}

test "an alias is one or two small letters and a number" (names: List<Text>) {
  for alias in aliases_for(names) {
    letters = alias.bytes.skip(0, ascii_set_where(c => c is 'a'..='z'))
    expect 1 <= letters <= 2 and alias[letters..].to_u64() is not none
  }
}
