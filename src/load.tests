import ./tokens { Problem }

test "a table keeps the spelling that a query needs" {
  schema = from_sql(`
    CREATE TABLE a (x int); create view v as select 1;
    create table if not exists shop."Say ""Hi""" (x int); create table 'it''s' (x int)
    `)
  expect schema.tables.map(table => table.name) == ["a", `shop.Say "Hi"`, "it's"]
  expect schema.tables.map(table => table.sql) == ["a", `shop."Say ""Hi"""`, `"it's"`]
}

test "a table needs a name" {
  expect from_sql("create table\n(x int)") fails Problem {
    line: 2,
    message: "expected a name, but found (",
  }
}
