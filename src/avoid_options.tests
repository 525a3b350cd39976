import ./load

// Returns the table that the name finds, as it's defined, or else why there's none.
fn found(tables: [Str], name: Str) -> Text {
  schema = load.from_sql(tables.map(table => "create table {table} (id);").join("")).schema
  id = find_table(schema, name) catch e { return e.message }
  schema.tables[id].sql
}

fn missing(name: Str) -> Text { "can't avoid {name}: no table has that name" }

fn ambiguous(name: Str) -> Text { "can't avoid {name}: it could be several tables" }

test "a table is found in any case, with its schema added or left off" {
  other = each("d.s.other", "e.t.other")  // The screen shows the schema only with the second.
  expect found(["d.s.étés", other], each("étés", "ÉTÉS", "S.Étés", "D.s.étés")) == "d.s.étés"

  wrong = each("etes", "tés", "t.étés", "d.étés", "public.étés", "x.d.s.étés", "s", "")
  expect found(["d.s.étés", other], wrong) == missing(wrong)
}

test "among several matches, the one that's shown exactly so wins" {
  expect found(["s.users", "users"], "users") == "users"
  expect found(["s.users", "users"], "USERS") == ambiguous("USERS")
  expect found(["s.users", "t.users"], "users") == ambiguous("users")
  expect found([`s."Users"`, "s.users"], "Users") == `s."Users"`
  expect found([`s."Users"`, "s.users"], "s.users") == ambiguous("s.users")
  expect found([`s."Users"`, "s.users", "t"], "s.users") == "s.users"
  expect found([`"s.users"`, "s.users"], "s.users") == ambiguous("s.users")
}

test "a dot in a quoted name doesn't begin a schema" {
  expect found([`"a.b"`], "A.B") == `"a.b"` and found([`"a.b"`], "b") == missing("b")
}

test "a table with no schema is in a default one, unless another table has that name" {
  expect found(["users"], each("public.users", "DBO.users", "main.Users")) == "users"
  expect found(["users"], "auth.users") == missing("auth.users")
  expect found(["users", "public.users"], "PUBLIC.users") == "public.users"
}

const keys_sql = `
  create table p (id primary key, part);
  create table c (Up references p, a, b, foreign key (a, b) references p (id, part));
  create table d (UP references p)
  `

test "tables come first, in the order given, and a repeat counts once" {
  schema = load.from_sql(keys_sql).schema
  expect find_all(schema, ["d", "p", "D"], ["up", "UP"])
    == [:table(TableId.at(schema.tables, 2)), :table(TableId.at(schema.tables, 0)), :column("Up")]
}

test "a column has to be the only pointing column of some key" {
  expect find_all(load.from_sql(keys_sql).schema, [], [each("id", "a", "u", "")]) fails BadName {
    ..,
  }
}
