# Notes

## Rules that must always hold
1. Every printed join follows a key that the file declares, between the tables that it's declared for, and compares all of that key's columns. A key that can't be understood is never guessed at.
2. A key that isn't used is never left out without telling the user.
3. A route is flagged, and its join has a comment, whenever a step can multiply rows. Only a declared unique constraint of that very table spares it, and the real table has to have that constraint at the file's end, within the limits that README.md gives.
4. A table that appears twice gets two distinct aliases.
5. A listed route leads from the first marked table to the second, and uses nothing that's avoided. No shorter route is left out, unless it uses something that's avoided. The user is told whenever avoiding hides a shorter route, or the fact that two tables are connected.
6. An ordinary dump opens, also one that drops everything before defining it, or has stand-ins for its views.
7. The Joins panel shows the text that Enter prints.
8. A join keeps its ON where USING could find another table's column.

## Other rules

### Routes and joins
- A walk may visit a table twice, and use a key twice.
- Whether a step multiplies is judged in the direction of travel, from the first marked table. A step to a parent is flagged too if the columns that the key points to aren't unique.
- Leaving the routes clears both marks.
- Every join is an inner join. Every table gets an alias, which is up to two initials and a number.

### Avoiding
- After a change among the routes, the first page is listed afresh, from the same end, with the first route selected.
- Each avoidance stands alone. A key that's avoided both itself and by its column stays avoided until both are lifted. A key to an avoided table has no `✕` of its own.
- A route's `x` list has the tables between its ends, then its keys, then its one-column keys' column names, once each and in the route's order. The `a` list has the oldest first, and the command line's tables before its columns.
- In a panel of keys that has none, `x` does nothing.
- Names that differ only in case are one name, also outside ASCII, but accents tell them apart. A column from the command line is listed as the first key that has it spells it.
- `--avoid` takes `d.s.t` as `s.t` or `t` too. If nothing else matches, `public.t`, `dbo.t` or `main.t` finds a table that's defined with no schema.

### Dialects, strings and comments
- There's no option for the dialect. The file is taken to be MySQL's, with backslash escapes in its strings and `#` comments, if a line begins with `/*!` and a number, or a CREATE TABLE names its ENGINE or gives a column a COMMENT. A COMMENT is no sign after a string whose end depends on whether backslashes are escapes, nor after a `$$` or a `$tag$` in its own statement. ENGINE is a sign even there, since real MySQL files have `\'` before their first one.
- In any other file, the first string whose closing quote follows an odd number of backslashes has a warning, unless the file has set `standard_conforming_strings` on by then, and not off again. So does text in double quotes, which is a string to MySQL. If there's none, a string such as `'5\''` has that warning, but only if the file has REFERENCES in a string or a comment.
- MySQL's `/*! … */` and MariaDB's `/*M! … */` are comments, with a warning at their first line if they have the whole word REFERENCES. A `*/` in a string, a quoted name or an inner comment doesn't end them, unless it's in a `--` or `#` comment and ends its line or its statement. If that would leave one open, it and the later ones end at their first `*/`. In a file with no sign of MySQL, `/*!` with no number opens an ordinary comment.

### Statements
- As in SQL Server, a definition needs no semicolon before it, and one ADD covers a list of columns and constraints.
- A SELECT after a table's list of columns gives it more if there's an AS between them, or the file is MySQL's, or a semicolon ends it in a file that has no GO. Otherwise it's SQL Server's next statement.
- In a file that has a GO, a procedure, a function or a trigger runs to the next GO, and nothing in its body is read as a definition or a drop.
- A constraint that's declared counts even if the database doesn't enforce it. A key that's declared twice counts once, whatever the order of its columns.

### Which table a name finds
- A name matches as in PostgreSQL if it can, and otherwise whatever its case. `users` finds `x.users` if there's only one. Of qualified names, only those in `public`, `dbo` or `main` find a table that's defined with no schema. USE and search_path play no part in that.
- A key's parent is ambiguous if it's named with no schema, and the file defines that name both with no schema and in the schema of the key's own table.
- If a CREATE INDEX gives the index a schema and its table none, the table is looked up in that schema.
- Views and left-out tables count as tables do, except that a key passes over views that aren't materialized. That covers a table from SELECT … INTO, and one in a DO block or a string. One that's dropped or renamed still counts, until a listed table takes its name.

### What's left out
- A key or a unique constraint is left out whole, with a warning, if its table or one of its columns is missing or ambiguous, or if its columns don't pair up. So is whatever ALTER TABLE adds to a name that could be a view's or a left-out table's.
- These are left out with a warning too: a key inside a DO block or in a string that EXEC, SET, DECLARE or PREPARE is given, a table with no list of columns, and the columns that come from LIKE, INHERITS or a SELECT.
- Temporary tables are passed over, with a warning only if they have a key.
- A table that's dropped by DROP TABLE, and then defined as a view of the same name, is a stand-in if it has no unique constraint, and no key is from it or could be to it. It's left out with no warning. The drop and the view have to be in the table's schema, which a USE may give the view. What's added after the view is the view's.

### Unique indexes
- A unique index or constraint doesn't count if it's partial, or if it names an expression, a collation or an operator class.
- A unique index under IF NOT EXISTS doesn't count if an index above has its name and its schema, and hasn't been dropped or renamed. It has a warning, unless that one is unique on the same table and columns, in any order. The earlier one may be a constraint's, or be made by a DO block or a string. Case doesn't tell these names apart, nor does a database's name, and `public`, `dbo`, `main` and no schema are one schema.
- An index's name with no schema finds a temporary table's index, or else the default schema's, or else the only one of that name. Under IF EXISTS, it doesn't find that last one.
- When the file drops or renames an index whose name it hasn't defined, no CREATE UNIQUE INDEX above that has no name counts, and each has a warning. ALTER TABLE … RENAME TO may mean an index, unless it names a table of the file. If the name has no schema and is defined only in other schemas, just the default schema's indexes are left out. If it has been dropped or renamed before, just those since then are.

### What's refused
A file with no tables is refused. So is a file that does one of these, and the message gives the line:
- It has a definition that can't be parsed, such as one with a `#` comment among its columns when there's no sign of MySQL.
- It defines a table or a column twice.
- It drops or renames any part of a table after defining it, as a history of migrations does, unless that's the DROP TABLE of a stand-in. That includes a move to another schema, a unique index that ALTER INDEX or ALTER TABLE renames, and a schema or a database that the table's name or a USE puts it in. A drop counts even under an IF, in a DO block or in a string that may be run, if it spells out the name.
- It gives a temporary table and a real one the same name, whatever its case and their schemas. The line is the later one's. That covers one in `pg_temp`, one from SELECT … INTO TEMP or a renaming, and one in a DO block or a string that may be run. SQL Server's `#b` isn't `b`, and a schema named `temp` is like any other.

### The screen and the output
- The filter matches any part of a name, whatever its case and accents. It lists a table with that whole name first, then other matching names, then tables with a matching column. Following a key to a table that it hides clears it.
- Alt and a key is read as Esc and then that key.
- If all the tables are in one schema, the screen leaves that schema's name out. Printed names are always qualified and quoted as their definitions are.
- Control characters in a name are replaced when printing to a terminal, and kept otherwise.
- The exit code is 0 after a choice or `q`, 1 if the file or the terminal can't be used, 2 for a wrong command line, 101 if the joins can't be written, as to a full disk, and 130 after Ctrl-C.
