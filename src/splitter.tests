import ./outcome { a_to_b }
import ./samples { table_a, table_b }

test "a procedure before the first GO defines nothing" {
  lines: List<Str> = [
    "create procedure p as begin",
    "create table c(id int);",
    "alter table b add unique (a_id);",
    "end",
    "GO",
    table_a,
    table_b,
  ]
  expect a_to_b(lines) == (:flagged, [])
  expect outcome.tables(lines.join("\n")) == ["a", "b"]
}
