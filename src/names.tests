// These tests are about which table a name finds, when the file has several that are alike.
import ./outcome

const archived = """
  CREATE TABLE customers(id int primary key);
  CREATE TABLE archive.customers(id int primary key);
  CREATE TABLE archive.orders(customer_id int references customers);
  """

test "a key is left out if SQLite and PostgreSQL would give it different parents" {
  expect outcome.tables(archived) == ["customers", "archive.customers", "archive.orders"]
  expect outcome.keys(archived) == [] and outcome.warned_lines(archived) == [3]
}

test "a key is kept if it gives its parent's schema, or its own schema has no such table" {
  (sql, parent) = each(
    (archived.replace("references ", "references archive."), "archive.customers"),
    (archived.replace(archived.lines()[1], ""), "customers"),
  )
  expect outcome.keys(sql) == ["archive.orders {parent}"] and outcome.warned_lines(sql) == []
}

test "an index is in the schema that its own name gives" {
  (index, comment) = each(
    ("latest.one_each", "  -- can multiply rows: many o1 per c1"),
    (each("main.one_each", "one_each"), ""),
  )
  sql = """
    CREATE TABLE customers(id int primary key);
    CREATE TABLE orders(customer_id int references customers);
    CREATE TABLE latest.orders(customer_id int);
    CREATE UNIQUE INDEX {index} on orders(customer_id);
    """
  expect outcome.warned_lines(sql) == []
  expect outcome.printed(sql, "customers", "orders") == """
    FROM customers c1
    JOIN orders o1{comment}
      ON o1.customer_id = c1.id
    """
}
