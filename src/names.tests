import ./load

test "a table keeps the spelling that a query needs" {
  schema = load.from_sql(`
    CREATE TABLE a (x int); create view v as select 1;
    create table if not exists shop."Say ""Hi""" (x int); create table 'it''s' (x int)
    `).schema
  expect schema.tables.map(table => table.name) == ["a", `shop.Say "Hi"`, "it's"]
  expect schema.tables.map(table => table.sql) == ["a", `shop."Say ""Hi"""`, `"it's"`]
}
