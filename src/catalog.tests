import ./outcome { a_to_b }
import ./samples { table_a, table_b }

test "a dump may drop everything before it defines it" {
  drops = "DROP INDEX IF EXISTS k;\nDROP TABLE IF EXISTS b;\nDROP TABLE IF EXISTS a;"
  expect a_to_b([drops, table_a, table_b, "CREATE UNIQUE INDEX k ON b(a_id);"]) == (:safe, [])
}
