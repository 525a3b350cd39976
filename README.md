# Schema Walker

A full-screen terminal program for finding your way around a database. It reads a SQL file of table definitions, lets you follow foreign keys in both directions, and prints the joins that connect two tables.

    stet build
    tmp/main examples/shop.sql

Type `/customers`, Enter and `m` to mark that table. Then press Esc, and type `/refunds`, Enter and `m`. Two routes are listed. Press Down and Enter, and the program ends and prints:

    FROM customers c1
    JOIN orders o1  -- can multiply rows: many o1 per c1
      ON o1.customer_id = c1.id
    JOIN order_lines ol1  -- can multiply rows: many ol1 per o1
      ON ol1.order_id = o1.id
    JOIN refunds r1  -- can multiply rows: many r1 per ol1
      ON r1.order_id = ol1.order_id
      AND r1.line_number = ol1.line_number

Only the joins go to standard output, so `tmp/main examples/shop.sql > joins.sql` saves them.

## Keys

| Key | Among the tables | Among the routes |
|-|-|-|
| Up, Down, Page Up, Page Down | Move | Move |
| Tab | Go to the next panel, to scroll it | The same |
| `/` | Filter by table or column name | |
| Enter | Go to the table's keys, or follow the selected key | Print the route and quit |
| Left, Esc | Go back along the last key. In the list of tables, Esc clears the filter | Go back to the tables |
| `m`, Space | Mark a table. The second mark lists the routes, and may be on the same table | |
| `u` | Take the mark back | |
| `p` | Print the keys that you've followed as joins, and quit | |
| `r` | | Start from the other table |
| `+` | | List 20 more routes |
| `w` | Show what couldn't be used from the file, if anything | The same |
| `q` | Quit | Quit |

An arrow points the way that its key does, so in `customers ← orders`, it's orders that has the key. A key that's labeled `many`, or a route that's labeled `! multiplies`, can turn one row into several.

## The file

Give it the schema as UTF-8 SQL, such as `pg_dump --schema-only`, `mysqldump --no-data` or SQLite's `.schema` writes. It reads CREATE TABLE, ALTER TABLE … ADD and CREATE UNIQUE INDEX, and passes over views, functions and data.

## What's proved, and what's tested

These are proved, for any schema once it has been read:
- Each join is between the two tables of one of the schema's foreign keys, and compares exactly that key's columns.
- A join is flagged exactly when it doesn't fix all the columns of some unique constraint of the joined table. Through a join with no flag, no row can match two. A route is flagged exactly when one of its joins is.
- Every appearance of a table in a query has an alias of its own.
- Each route that's found leads from the first table to the second, with no gap.

That a route has no gap is also checked whenever one is turned into joins, which covers the ones that you walk by hand.

These are only tested:
- Reading the file. SQLite's own account of 60 random schemas is compared with the printed joins, which SQLite also runs. PostgreSQL, MySQL and SQL Server are tested with handwritten samples of their dumps.
- That no route is missed and the shortest come first, against a search that tries them all.
- Writing the joins out as text, the filter, the screens and the keys.
- Speed, on schemas of up to 10,000 tables.
