import ./outcome { a_to_b }
import ./samples { table_a, table_b }

test "a unique index on a temporary table doesn't count for the real one of that name" {
  lines: List<Str> = [
    table_a,
    table_b,
    "create temp table b(a_id int);",
    "create unique index on b(a_id);",
  ]
  expect a_to_b(lines) fails Problem { line: 3, .. }
}
