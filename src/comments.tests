import ./outcome { a_to_b }
import ./samples { table_a }

test "a key in a comment that MySQL runs is left out, with a warning" {
  b = "create table b(a_id int);"
  key = "/*!40000 ALTER TABLE b ADD FOREIGN KEY (a_id) REFERENCES a(id) */;"
  expect a_to_b([table_a, b, key]) == (:no_route, [3])
  expect a_to_b([table_a, b, "/*!40000 ALTER TABLE b DISABLE KEYS */;"]) == (:no_route, [])
}
