import ./outcome

test "a join compares every column of its key, pair by pair" {
  parent = "create table order_lines (line, id, primary key (id, line));"
  child = "create table refunds (n, o, foreign key (o, n) references order_lines);"
  expect outcome.printed(child + parent, "refunds", "order_lines") == """
    FROM refunds r1
    JOIN order_lines ol1
      ON ol1.id = r1.o
      AND ol1.line = r1.n
    """
  expect outcome.printed(parent + child, "order_lines", "refunds") == """
    FROM order_lines ol1
    JOIN refunds r1  -- can multiply rows: many r1 per ol1
      ON r1.o = ol1.id
      AND r1.n = ol1.line
    """
}

test "a table that appears twice gets two aliases" {
  sql = "create table employees (id primary key, manager_id references employees)"
  expect outcome.printed(sql, "employees", "employees") == """
    FROM employees e1
    JOIN employees e2
      ON e2.id = e1.manager_id
    """
}

test "names are quoted as the file quotes them, and only the step that multiplies is flagged" {
  sql = `
    create table shop."Order" ("Id" primary key);
    create table shop.[on line] ("order" references shop."Order", "a""b" references 表);
    create table 表 (鍵 primary key);
    `
  expect outcome.printed(sql, `shop."Order"`, "表") == `
    FROM shop."Order" o1
    JOIN shop.[on line] ol1  -- can multiply rows: many ol1 per o1
      ON ol1."order" = o1."Id"
    JOIN 表 t1
      ON t1.鍵 = ol1."a""b"
    `
}

test "a wide key has all of its comparisons" {
  width = each(1..=33)
  sources = List.filled_by(width, at => "c{at}").join(", ")
  targets = List.filled_by(width, at => "p{at}").join(", ")
  sql = """
    create table c ({sources}, foreign key ({sources}) references p);
    create table p ({targets}, primary key ({targets}))
    """
  comparisons = List.filled_by(width, at => "p1.p{at} = c1.c{at}")
  expect outcome.printed(sql, "c", "p")
    == "FROM c c1\nJOIN p p1\n  ON " + comparisons.join("\n  AND ")
}

test "each step of a long route is joined to the one before it" {
  var sql = "create table t0 (id primary key);", expected = "FROM t0 t1"
  for at in 1..=12 {
    sql.add("create table t{at} (id primary key, k{at} unique references t{at - 1});")
    expected.add("\nJOIN t{at} t{at + 1}\n  ON t{at + 1}.k{at} = t{at}.id")
  }

  expect outcome.printed(sql, "t0", "t12") == expected
}

test "tables with the same initials are numbered" {
  expect aliases_for(["orders", "Offers", "order_refunds", "a.orders", "i_n_t", "_1"])
    == ["o1", "o2", "or1", "o3", "in1", "t1"]
}

test "an alias is one or two small letters and a number" (names: List<Text>) {
  for alias in aliases_for(names) {
    letters = alias.bytes.skip(0, ascii_set_where(c => c is 'a'..='z'))
    expect 1 <= letters <= 2 and alias[letters..].to_u64() is not none
  }
}

fn using_sql(sql: Str, from: Str, to: Str) -> Text {
  outcome.printed(sql, from, to, prefers_using: true) else panic("there's no route")
}

const bins = "create table bins(site int, code int, primary key (site, code));"
const picks = "create table picks(site int, bin int, foreign key (site, bin) references bins);"

const counts =
  "create table counts(site int, code int, foreign key (code, site) references bins (code, site));"

test "USING has the names in the order of the comparisons, in both directions" {
  expect using_sql(counts + bins, "counts", "bins")
    == "FROM counts c1\nJOIN bins b1\n  USING (code, site)"
  expect using_sql(bins + counts, "bins", "counts") == """
    FROM bins b1
    JOIN counts c1  -- can multiply rows: many c1 per b1
      USING (code, site)
    """
}

test "one pair of names that differ keeps the whole join's ON" {
  expect using_sql(picks + bins, "picks", "bins") == """
    FROM picks p1
    JOIN bins b1
      ON b1.site = p1.site
      AND b1.code = p1.bin
    """
}

test "USING needs names that print exactly alike" {
  parts = `create table parts("Part No" int primary key, sku int unique);`
  (child, last_line) = each(
    (`stock("Part No" int references parts)`, `  USING ("Part No")`),
    (`stock([Part No] int references parts)`, `  ON p1."Part No" = s1.[Part No]`),
    (`labels(SKU int references parts (sku))`, `  ON p1.sku = l1.SKU`),
    (`labels("sku" int references parts (sku))`, `  ON p1.sku = l1."sku"`),
    (`labels(sku int, foreign key (SKU) references parts ("sku"))`, `  USING (sku)`),
  )

  expect using_sql("create table {child}; {parts}", child.cut('(').0, "parts")
    .ends_with("\n{last_line}")
}

test "a wide key has all of its names in its USING" {
  names = List.filled_by(each(1..=33), at => "c{at}").join(", ")
  sql = """
    create table c ({names}, foreign key ({names}) references p);
    create table p ({names}, primary key ({names}))
    """
  expect using_sql(sql, "c", "p") == "FROM c c1\nJOIN p p1\n  USING ({names})"
}

test "a join keeps its ON if a table further back has the name too, however that's spelled" {
  on = "ON d1.région = c1.région"
  (other, last_line) =
    each(("région", on), ("RÉGION", on), (`"Région"`, on), ("region", "USING (région)"))

  (in_a, in_b) = each((other, "x"), ("x", other))
  sql = """
    create table a (b_id references b, {in_a});
    create table b (b_id primary key, up references c, {in_b});
    create table c (id primary key, région references d);
    create table d (région primary key);
    """
  expect using_sql(sql, "a", "d") == """
    FROM a a1
    JOIN b b1
      USING (b_id)
    JOIN c c1
      ON c1.id = b1.up
    JOIN d d1
      {last_line}
    """
}

test "two columns that an ON compares are still two, so USING can't name them" {
  sql = picks + bins + counts
  expect outcome.printed(sql, "picks", "counts") == using_sql(sql, "picks", "counts")
}

test "a name that each USING has merged can be used again, whatever later tables have" {
  sql = """
    create table a (id references b);
    create table b (id primary key references c);
    create table c (id primary key references d);
    create table d (id primary key, up references e);
    create table e (id primary key);
    """
  expect using_sql(sql, "a", "e") == """
    FROM a a1
    JOIN b b1
      USING (id)
    JOIN c c1
      USING (id)
    JOIN d d1
      USING (id)
    JOIN e e1
      ON e1.id = d1.up
    """
}

test "a table that takes columns from another may have any name that USING hasn't merged" {
  first = each("(like e, id references b)", "(id references b) inherits (e)")
  sql = """
    create table a {first};
    create table b (id primary key references c);
    create table c (id primary key, site references d);
    create table e (site);
    create table d (site primary key);
    """
  expect using_sql(sql, "a", "d") == """
    FROM a a1
    JOIN b b1
      USING (id)
    JOIN c c1
      USING (id)
    JOIN d d1
      ON d1.site = c1.site
    """
}

test "a table that takes more columns from a SELECT may have any name" {
  sql = """
    create table store(store_id int primary key);
    create table staff(id int primary key, store_id int references store);
    create table customer(rep int, foreign key (rep) references staff(id)) as select store_id from store;
    """
  expect outcome.printed(sql, "customer", "store", prefers_using: true) == """
    FROM customer c1
    JOIN staff s1
      ON s1.id = c1.rep
    JOIN store s2
      ON s2.store_id = s1.store_id
    """
  expect outcome.warned_lines(sql) == [3]
}
