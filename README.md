# Schema Walker

A full-screen terminal program for finding your way around a database. It reads a SQL file of table definitions, lets you follow foreign keys in both directions, and prints the joins that connect two tables.

    stet build
    tmp/main examples/shop.sql

Type `/customers`, Enter and `m` to mark that table. Then press Esc, and type `/refunds`, Enter and `m`. Two routes are listed. Press Down and Enter, and the program ends and prints:

    FROM customers c1
    JOIN orders o1  -- can multiply rows: many o1 per c1
      ON o1.customer_id = c1.id
    JOIN order_lines ol1  -- can multiply rows: many ol1 per o1
      ON ol1.order_id = o1.id
    JOIN refunds r1  -- can multiply rows: many r1 per ol1
      ON r1.order_id = ol1.order_id
      AND r1.line_number = ol1.line_number

Only the joins go to standard output, so `tmp/main examples/shop.sql > joins.sql` saves them.

## Avoiding hubs

If every table points to tenants and users, hundreds of short routes go through those two, and bury the one that you want. Start with them avoided:

    tmp/main schema.sql --avoid tenants --avoid users --avoid-column created_by

| You avoid | Then no route |
|-|-|
| A table | Passes through it, though it may begin or end there |
| A key | Uses it, in either direction |
| A column's name | Uses a key, in any table, whose only pointing column has that name, whatever its case. Keys of several columns stay |

Both options can be repeated. Give a table's name as the screen shows it, or with its schema added or left off, in any case. Among several matches, the one that's shown exactly so wins. If that leaves none or several, or no one-column key has the column's name, the program exits with 2.

You can also avoid things as you go, with `x` and `c`, until you lift them or the program ends. They have a `✕`, and both screens count them. If that costs you the shortest route, or all of them, the list says so, as in `Shortest without avoiding: 2 joins`. You can still browse, mark and walk through anything.

To try it, run `tmp/main examples/shop.sql --avoid employees`, and mark customers and refunds. Only the route above is left.

## USING

With `--using`, a join whose columns have the same names in both tables, in case and in quoting, gets one USING line in place of its ON and AND lines. That goes for routes, walks and the Joins panel, whatever you avoid. Run `tmp/main examples/shop.sql --using`, and mark refunds and products:

    FROM refunds r1
    JOIN order_lines ol1
      USING (order_id, line_number)
    JOIN products p1
      USING (sku)

SQL looks for such a name in all the tables joined so far. If refunds had a `sku` of its own, `USING (sku)` would be an error, or would compare the wrong one. So a join keeps its ON if a table further back has one of its names, in any case or quoting, unless USING has merged that column already. A table that takes columns by LIKE or INHERITS, or from a SELECT, is taken to have every name.

Leave the option off for SQL Server, which has no USING.

## Keys

| Key | Among the tables | Among the routes |
|-|-|-|
| Up, Down, Page Up, Page Down | Move | Move |
| Tab | Go to the next panel, to scroll it | The same |
| `/` | Filter by table or column name | |
| Enter | Go to the table's keys, or follow the selected key | Print the route and quit |
| Left, Esc | Go back along the last key. In the list of tables, Esc clears the filter | Go back to the tables |
| `m`, Space | Mark a table. The second mark lists the routes, and may be on the same table | |
| `u` | Take the mark back | |
| `p` | Print the keys that you've followed as joins, and quit | |
| `x` | Avoid the selected key in the panel of keys, and otherwise the table. Again, lift that | List the route's tables, keys and columns. Enter avoids one, and Esc closes the list |
| `c` | On a key of one column, avoid that column's name. Again, lift that | |
| `a` | List what's avoided, if anything. Enter lifts one, and Esc closes the list | The same |
| `r` | | Start from the other table |
| `+` | | List 20 more routes |
| `w` | Show what couldn't be used from the file, if anything | The same |
| `q` | Quit | Quit |

An arrow points the way that its key does, so in `customers ← orders`, it's orders that has the key. A key that's labeled `many`, or a route that's labeled `! multiplies`, can turn one row into several.

## The file

Give it the schema as UTF-8 SQL, such as `pg_dump --schema-only`, `mysqldump --no-data` or SQLite's `.schema` writes. It reads CREATE TABLE, ALTER TABLE … ADD and CREATE UNIQUE INDEX, and passes over views, functions and data. Press `w` to see what it couldn't use.

A key or a unique index is left out, with a warning, if it could be meant for a view or a table that isn't listed. So is a key that SQLite and PostgreSQL would read differently, such as `references customers` in `archive.orders` when there's both a `customers` and an `archive.customers`. Write the parent's schema to settle that. The tables that some MySQL exports define as stand-ins for views aren't listed.

## Limits

The file is read and not run, so some things can't be told from it.

**A MySQL file with no sign of its dialect** is read with no backslash escapes, so whatever lies between two `\'` is taken for a string, and keys may be missing. There's a warning at the first such string. Mark the file as MySQL's by giving it a first line of `/*!40101 */`.

**Keys or tables can be missed with no warning:**
- Keys are missed in a file that `\i` includes, between REM or `#` comments that have apostrophes, and after a `--` if lines end in CR alone.
- A file that's cut off in its last statement may open, without the rest of that statement.
- After a string that ends in a backslash, a value such as `'1) engine'` gets the file read as MySQL's, which can hide tables.
- Comments outside MySQL are taken to nest, unless that leaves one open. SQLite's don't, so there a comment such as `/* logs/*.gz */` can hide columns and keys up to a later `*/`, or get the file refused.

**A join can be wrong, or have the wrong comment:**
- A key can find the wrong table under search_path, or if it points to a MySQL database named `main`.
- A disabled index counts as a unique constraint, and MODIFY … UNIQUE doesn't.
- In SQLite, a key's two columns may disagree on which values are equal, if their types differ or only one has `COLLATE NOCASE`. Then a join with no comment can multiply rows, and USING can give different rows from ON.
- `--using` doesn't check a column that a DO block adds, or any other that the screen doesn't list, unless it comes from LIKE, INHERITS or a SELECT.

**Some good files are refused:**
- MySQL databases that share a table's name must be dumped apart. In one file, that table is defined twice.
- A key with PERIOD, a name such as `shop..p`, or a view's column named `exec` before a string with a drop gets a file refused.
- A dump can't be piped in, so save it to a file first.

**Some names are misread or hard to tell apart:**
- A column named `like`, a table named `go`, a type such as `identity.role` and the index `KEY a (2fa)` are misread.
- Long names that differ only at the end may look alike on the screen.

**In a file that changes what it defines,** a table may be listed though it's gone, or a join may lack its comment. If yours does any of these, open a fresh dump of the database instead:
- `CREATE TABLE IF NOT EXISTS public.t` after `t` is a second table.
- These are passed over: a drop whose table's name is computed, a DROP TYPE or DROP OWNED that cascades, and the drop of a schema or a database that only `\connect` or search_path put a table in.
- So are a drop inside `/*! … */`, the replacing of an index by CREATE OR REPLACE or DROP_EXISTING, and the drop of a constraint that was added above its table's CREATE TABLE, if the drop is above that too.
- ROLLBACK and CALL are passed over, so an index counts though it's rolled back, or a procedure drops it.
- A view or a left-out table that's moved to another schema is still known by its old name.
- An index's IF NOT EXISTS is checked only against the names that the file gives to indexes, and not against a table's, or one that the database chose. The condition of an IF is taken to hold.

## What's proved, and what's tested

The proofs begin once the file has been parsed into statements, and end at the text that's printed. So they say nothing of a key that parsing misses or misreads. It's also proved that splitting off the file's next statement never gets stuck. That the rest finishes, and that nothing panics, is only tested.

**From the statements to the schema,** it's proved that:
- Each key in the schema is one that a statement declares. It has all of that key's columns, paired as they're declared, or with the parent's primary key if none are named.
- Each unique constraint in the schema is a declared one, with all of its columns.
- Keys and constraints go to tables and columns with the names that the statement gives, apart from case and a prefix such as `archive.` that one side leaves out. Choosing the right one among several, such as `customers` and `archive.customers`, or between a table and a view, is only tested.
- Each key that a statement declares is in the schema, or else there's a warning at its line or its statement's. That leaves out the keys of an ADD IF NOT EXISTS, and of a CREATE TABLE IF NOT EXISTS whose table is defined already.
- No statement that declares a key or a unique constraint is passed over as a stand-in's. That no key points to a stand-in is only tested.

**Of the routes between two marked tables,** it's proved that:
- Each leads from the first table to the second with no gap. It uses no key twice, and visits no table twice, except to end where it began when both marks are on one table.
- None passes through an avoided table, or uses a key that's avoided, itself or by its column. Whether two names differ only in case is left to the standard library.
- They're in order of their joins, and then of how many of those can multiply rows. None is listed twice.
- A route that uses nothing avoided is left out only if the list is full and says that there are more, and then none that's left out is better than one that's listed.
- There's a number for `Shortest without avoiding` exactly when avoiding hides every route, or one that's shorter than all those listed. That number is the fewest joins with nothing avoided. Drawing it is only tested.
- All of that holds after the second mark, `+`, `r` and each change to what's avoided.
- A route is given the `! multiplies` label exactly when one of its steps can multiply rows, judging by the unique constraints.
- The keys that a table offers to follow are exactly those from it and those to it.

**Of the joins,** it's proved that:
- The text has a JOIN for each step, with a comparison for each of the key's columns and no others, between that step's alias and the one before it. Or it has a USING with just those columns' names, in the same order.
- A JOIN has USING exactly when that's asked for, its names agree, and no table further back gets in the way, as "USING" above describes. So if several of the tables so far list a column of that name, they all hold the value of the key's own column.
- A JOIN has the comment exactly when the columns that it compares include no whole unique constraint of the joined table. Through one with no comment, no row can match two.
- Every appearance of a table has an alias of its own.
- When the output isn't a terminal, printing a route writes just that text and a line break, for the schema that was loaded. At most one route is printed, and nothing else writes to standard output but the screen and the command line's help.

What's proved there about rows and values assumes that a key's two columns agree on which values are equal. The limits above say when SQLite's don't.

**Checked on every call:** that a route has no gap, whenever one is turned into joins. That covers the ones that you walk by hand.

**Only tested:**
- Parsing the file, and warning about a key that the parser doesn't understand. SQLite's own account of 90 random schemas is compared with the printed joins, which SQLite also runs. Keys and constraints are tried at every width up to 33 columns. PostgreSQL, MySQL and SQL Server are tested with handwritten samples of their dumps, and by checking that many ways to write one script give the same schema.
- Which table or column a name finds when several are alike, and that an ambiguous one finds none. For tables, that's compared with a model that tries them all. Keys and indexes are tried in every arrangement of three databases, and with each kind of view and left-out table in a real one's place.
- Which tables are stand-ins. That's compared with a model, on every history of four steps.
- Which files are MySQL's, and where a `/*! … */` ends. Both are tried with drawn strings.
- The warnings about a backslash and about a key in `/*! … */`, and that a procedure's body defines nothing.
- Which unique indexes still count at the file's end. That's compared with a model of how PostgreSQL names, skips, renames and drops them.
- That a file is refused if it drops what it has defined, or if a temporary table has a real one's name. That a good file isn't refused, and that a good key or constraint is kept and not just warned about.
- That a name is quoted as its definition is, and that an alias is small letters and a number.
- That the table which you select is the one that's marked, that the route which you select is the one that's printed, and what's printed to a terminal, where control characters are replaced.
- That `--using`, and nothing else, asks for USING, that the Joins panel shows what Enter prints, that LIKE, INHERITS and a table's SELECT are noticed, and that columns which print alike are known by one name. On 120 random walks, SQLite gets the same rows with USING as with ON, and the text is compared with a model of how SQL finds the names.
- That `x`, `c`, the two lists and the command line avoid or lift just what you chose, and that the routes which remain keep their order among equals. That order is compared with a model that tries every route.
- What's drawn, including that each row shows its own route and its label, the marks, counts and messages about avoiding, and the filter and the keys.
- Speed, on schemas of up to 10,000 tables, which may share their names among 5,000 schemas, or all point to two hubs that are avoided.
