# Schema Walker

Schema Walker helps you find your way around a database that you don't know yet. Say that it has three hundred tables, and you need to learn how customers connect to refunds. Open a SQL file of its table definitions, and mark those two tables. The program lists the shortest routes between them, and prints the one that you choose as SQL joins. It fills the terminal, and never connects to the database.

## Joining two tables

Build the program, and open the example, from this folder:

    stet build
    tmp/main examples/shop.sql

1. Type `/customers`, Enter and `m`, to find that table and mark it.
2. Press Esc to clear the filter. Then type `/refunds`, Enter and `m`, and two routes are listed.
3. Press Down and Enter to choose the second.

The program ends, and prints:

    FROM customers c1
    JOIN orders o1  -- can multiply rows: many o1 per c1
      ON o1.customer_id = c1.id
    JOIN order_lines ol1  -- can multiply rows: many ol1 per o1
      ON ol1.order_id = o1.id
    JOIN refunds r1  -- can multiply rows: many r1 per ol1
      ON r1.order_id = ol1.order_id
      AND r1.line_number = ol1.line_number

A comment marks each join that can turn one row into several, which would inflate a sum or a count. Routes with the fewest joins are listed first, and among those, the ones with the fewest such comments. You can also follow foreign keys by hand, in both directions, and print that walk.

Only the joins go to standard output, so `tmp/main examples/shop.sql > joins.sql` saves them.

## Avoiding hubs

If every table points to tenants and users, hundreds of short routes go through those two, and bury the one that you want. Start with them avoided:

    tmp/main schema.sql --avoid tenants --avoid users --avoid-column created_by

| You avoid | Then no route |
|-|-|
| A table | Passes through it, though it may begin or end there |
| A key | Uses it, in either direction |
| A column's name | Uses a key, in any table, whose only pointing column has that name, whatever its case. Keys of several columns stay |

Both options can be repeated. Give a table's name as the screen shows it, or with its schema added or left off, in any case. Among several matches, the one that's shown exactly so wins. If that leaves none or several, or no one-column key has the column's name, the program exits with 2.

You can also avoid things as you go, with `x` and `c`, until you lift them or the program ends. They have a `✕`, and both screens count them. If that costs you the shortest route, or all of them, the list says so, as in `Shortest without avoiding: 2 joins`. The routes that remain keep their order. You can still browse, mark and walk through anything.

To try it, run `tmp/main examples/shop.sql --avoid employees`, and mark customers and refunds. Only the route above is left.

## USING

Joins are printed with ON. With `--using`, a join whose columns have the same names in both tables, in case and in quoting, gets one USING line in place of its ON and AND lines, with the names in the same order. That goes for routes, walks and the Joins panel, whatever you avoid. Run `tmp/main examples/shop.sql --using`, and mark refunds and products:

    FROM refunds r1
    JOIN order_lines ol1
      USING (order_id, line_number)
    JOIN products p1
      USING (sku)

SQL looks for such a name in all the tables joined so far. If refunds had a `sku` of its own, `USING (sku)` would be an error, or would compare the wrong one. So a join keeps its ON if a table further back has one of its names, in any case or quoting, unless that table is itself joined to the next by a USING with that name. A table that takes columns by LIKE or INHERITS, or from a SELECT, is taken to have every name.

Leave the option off for SQL Server, which has no USING.

## Keys

| Key | Among the tables | Among the routes |
|-|-|-|
| Up, Down, Page Up, Page Down | Move | Move |
| Tab | Go to the next panel, to scroll it | The same |
| `/` | Filter by table or column name | |
| Enter | Go to the table's keys, or follow the selected key | Print the route and quit |
| Left, Esc | Go back along the last key. In the list of tables, Esc clears the filter | Go back to the tables |
| `m`, Space | Mark a table. The second mark lists the routes, and may be on the same table | |
| `u` | Take the mark back | |
| `p` | Print the keys that you've followed as joins, and quit | |
| `x` | Avoid the selected key in the panel of keys, and otherwise the table. Again, lift that | List the route's tables, keys and columns. Enter avoids one, and Esc closes the list |
| `c` | On a key of one column, avoid that column's name. Again, lift that | |
| `a` | List what's avoided, if anything. Enter lifts one, and Esc closes the list | The same |
| `r` | | Start from the other table |
| `+` | | List 20 more routes |
| `w` | Show what couldn't be used from the file, if anything | The same |
| `q` | Quit | Quit |

Among the tables, Right works as Enter does. On both screens, Backspace goes back as Left does. While a list or the warnings are open, Esc or `q` just closes them, and `w` closes the warnings too.

An arrow points the way that its key does, so in `customers ← orders`, it's orders that has the key. A key that's labeled `many`, or a route that's labeled `! multiplies`, can turn one row into several.

## The file

Give the program the schema as UTF-8 SQL, such as `pg_dump --schema-only`, `mysqldump --no-data` or SQLite's `.schema` writes. It reads CREATE TABLE, ALTER TABLE … ADD and CREATE UNIQUE INDEX, and lists no views, functions or data. Press `w` to see what it couldn't use. A file that drops or renames any part of a table after defining it, as a history of migrations does, is refused, within the limits below.

A key or a unique index is left out, with a warning, if it could be meant for a view or a table that isn't listed. So is a key that SQLite and PostgreSQL would read differently, such as `references customers` in `archive.orders` when there's both a `customers` and an `archive.customers`. Write the parent's schema to settle that. The tables that some MySQL exports define as stand-ins for views aren't listed.

## Limits

The file is read and not run, so some things can't be told from it.

**A MySQL file with no sign of its dialect** is read with no backslash escapes, so whatever lies between two `\'` is taken for a string, and keys may be missing. There's a warning at the first such string. Mark the file as MySQL's by giving it a first line of `/*!40101 */`.

**Keys or tables can be missed with no warning:**
- Keys are missed in a file that `\i` includes, between REM or `#` comments that have apostrophes, and after a `--` if lines end in CR alone.
- A file that's cut off in its last statement may open, without the rest of that statement.
- After a string that ends in a backslash, a value such as `'1) engine'` gets the file read as MySQL's, which can hide tables.
- Comments outside MySQL are taken to nest, unless that leaves one open. SQLite's don't, so there a comment such as `/* logs/*.gz */` can hide columns and keys up to a later `*/`, or get the file refused.

**A join can be wrong, or have the wrong comment:**
- A key can find the wrong table under search_path, or if it points to a MySQL database named `main`.
- A disabled index counts as a unique constraint, and MODIFY … UNIQUE doesn't.
- In SQLite, a key's two columns may disagree on which values are equal, if their types differ or only one has `COLLATE NOCASE`. Then a join with no comment can multiply rows, and USING can give different rows from ON.
- `--using` doesn't check a column that a DO block adds, or any other that the screen doesn't list, unless it comes from LIKE, INHERITS or a SELECT.

**Some good files are refused:**
- MySQL databases that share a table's name must be dumped apart. In one file, that table is defined twice.
- A key with PERIOD, a name such as `shop..p`, or a view's column named `exec` before a string with a drop gets a file refused.
- A dump can't be piped in, so save it to a file first.

**Some names are misread or hard to tell apart:**
- A column named `like`, a table named `go`, a type such as `identity.role` and the index `KEY a (2fa)` are misread.
- Long names that differ only at the end may look alike on the screen.

**In a file that changes what it defines,** a table may be listed though it's gone, or a join may lack its comment. If yours does any of these, open a fresh dump of the database instead:
- `CREATE TABLE IF NOT EXISTS public.t` after `t` is a second table.
- These are passed over: a drop whose table's name is computed, a DROP TYPE or DROP OWNED that cascades, and the drop of a schema or a database that only `\connect` or search_path put a table in.
- So are a drop inside `/*! … */`, the replacing of an index by CREATE OR REPLACE or DROP_EXISTING, and the drop of a constraint that was added above its table's CREATE TABLE, if the drop is above that too.
- ROLLBACK and CALL are passed over, so an index counts though it's rolled back, or a procedure drops it.
- A view or a left-out table that's moved to another schema is still known by its old name.
- An index's IF NOT EXISTS is checked only against the names that the file gives to indexes, and not against a table's, or one that the database chose. The condition of an IF is taken to hold.

## What's proved, and what's tested

In short, finding routes and writing joins are proved, and reading the SQL file and the screen are mostly only tested. If the file was read rightly, and each name found the right table, it's proved that every printed join follows a declared key with all of its columns, and has a comment just when the unique constraints let it multiply rows. It's also proved that a table which appears twice gets two aliases, and that the shortest routes come first. The rest of this section gives the details.

### What's proved

The proofs begin once the file has been parsed into statements, and end at the text that's printed. So they say nothing of a key that parsing misses or misreads. Of parsing, it's proved that splitting off the file's next statement never gets stuck.

**From the statements to the schema,** it's proved that:
- Each key in the schema is one that a statement declares. It has all of that key's columns, paired as they're declared, or with the parent's primary key if none are named.
- Each unique constraint in the schema is a declared one, with all of its columns.
- Keys and constraints go to tables and columns with the names that the statement gives, apart from case and a prefix such as `archive.` that one side leaves out. Choosing the right one among several, such as `customers` and `archive.customers`, or between a table and a view, is only tested.
- Each key that a statement declares is in the schema, or else there's a warning at its line or its statement's. That leaves out the keys of an ADD IF NOT EXISTS, and of a CREATE TABLE IF NOT EXISTS whose table is defined already.
- No statement that declares a key or a unique constraint is passed over as a stand-in's. That no key points to a stand-in is only tested.

**Of the routes between two marked tables,** it's proved that:
- Each leads from the first table to the second with no gap. It uses no key twice, and visits no table twice, except to end where it began when both marks are on one table.
- None passes through an avoided table, or uses a key that's avoided, itself or by its column. Whether two names differ only in case is left to the standard library.
- They're in order of their joins, and then of how many of those can multiply rows. None is listed twice.
- A route that uses nothing avoided is left out only if the list is full and says that there are more, and then none that's left out is better than one that's listed.
- There's a number for `Shortest without avoiding` exactly when avoiding hides every route, or one that's shorter than all those listed. That number is the fewest joins with nothing avoided. Drawing it is only tested.
- All of that holds after the second mark, `+`, `r` and each change to what's avoided.
- A route is given the `! multiplies` label exactly when one of its steps can multiply rows, judging by the unique constraints.
- The keys that a table offers to follow are exactly those from it and those to it.

**Of the joins,** it's proved that:
- The text has a JOIN for each step, with a comparison for each of the key's columns and no others, between that step's alias and the one before it. Or it has a USING with just those columns' names, in the same order.
- A JOIN has USING exactly when that's asked for, its names agree, and no table further back gets in the way, as "USING" above describes. So if several of the tables so far list a column of that name, they all hold the value of the key's own column.
- A JOIN has the comment exactly when the columns that it compares include no whole unique constraint of the joined table. Through one with no comment, no row can match two.
- Every appearance of a table has an alias of its own.
- When the output isn't a terminal, printing a route writes just that text and a line break, for the schema that was loaded. At most one route is printed, and nothing else writes to standard output but the screen and the command line's help.

What's proved there about rows and values assumes that a key's two columns agree on which values are equal. The limits above say when SQLite's don't.

That a route has no gap is also checked on every call that turns one into joins. That covers the ones that you walk by hand.

### What's only tested

**Reading the file** is tested in these ways:
- SQLite's own account of 90 random schemas is compared with the printed joins, which SQLite also runs. Keys and constraints are tried at every width up to 33 columns.
- PostgreSQL, MySQL and SQL Server are tested with handwritten samples of their dumps, and by checking that many ways to write one script give the same schema.
- Drawn strings test which files are MySQL's, and where a `/*! … */` ends.
- Models say which of several alike tables a name finds, which tables are stand-ins, and which unique indexes still count at the file's end. Keys and indexes are also tried in every arrangement of three databases, and with each kind of view and left-out table in a real one's place.
- Examples test which of several alike columns a name finds, that a procedure's body defines nothing, and that LIKE, INHERITS and a table's SELECT are noticed. They test the warnings about a backslash, a key in `/*! … */` and a key that the parser doesn't understand.
- Examples also test that a file is refused if it drops what it has defined, or if a temporary table has a real one's name. They test that a good file opens, and that a good key or constraint is kept and not just warned about.

**Of the screen and the output,** tests check the following:
- The table that you select is the one that's marked, and the route that you select is the one that's printed. The Joins panel shows that text.
- Each row shows its own route and its label. The filter, the keys, and the marks, counts and messages about avoiding work as described above.
- `x`, `c`, the two lists and the command line avoid or lift just what you chose. The order of equal routes is compared with a model that tries every route.
- A name is quoted as its definition is, and an alias is small letters and a number. Control characters are replaced when printing to a terminal.
- Only `--using` asks for USING, and columns that print alike are known by one name. On 120 random walks, SQLite gets the same rows with USING as with ON, and the text is compared with a model of how SQL finds the names.

**That the program finishes and doesn't panic** is only tested too. Its speed is tested on schemas of up to 10,000 tables, which may share their names among 5,000 schemas, or all point to two hubs that are avoided.
