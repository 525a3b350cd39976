# Reviews

Each review describes the commit that it names. Of their bugs, two are still open: the first review's 3 (a column named `like`) and the second's 5 (two slips in the list of columns). The first's 2 and the second's 4 are now among README.md's limits. The rest are mended, as is the refusal of a view's stand-in.

## 2027-01-06, at 20f1bb6

I ran the built program on a terminal, and checked doubtful joins in SQLite 3.40. No other database was run, so the samples of other dialects are handwritten.

These went well: the ticket's six cases, the Joins panel against what's printed, avoiding and lifting, 240 sessions of random keys on screens from 1 by 1 to 200 by 60, odd and empty names, a link, a file replaced while open, and the same content twice (refused). The shop example, cut short in 548 places, never made it panic. Around two hubs, 300 tables take under 0.1 s, and 10,000 take 0.4 s, or 3.6 s from a hub to itself.

### Bugs

In the first two, the file is just what SQLite's `.schema` wrote, and there's no warning.

**1. An attached database's keys and unique indexes go to the main database's table of the same name.**

    CREATE TABLE customers(id int primary key);
    CREATE TABLE archive.customers(id int primary key);
    CREATE TABLE archive.orders(customer_id int references customers);

Go to archive.orders, follow its key, and press `p`. It should join `archive.customers`, since a key in SQLite never leaves its own database: SQLite refuses an order whose customer is only in the main one. The program prints a join that no key declares, against SPEC.md and rule 1:

    FROM archive.orders o1
    JOIN customers c1
      ON c1.id = o1.customer_id

For archive.customers and archive.orders, it says "No chain of foreign keys connects them."

An index goes astray too, even though its name gives the database:

    CREATE TABLE customers(id int primary key);
    CREATE TABLE orders(customer_id int references customers);
    CREATE TABLE latest.orders(customer_id int);
    CREATE UNIQUE INDEX latest.one_each on orders(customer_id);

The step from customers to orders should be flagged (rules 2 and 6), since only latest.orders has the index. The program prints `JOIN orders o1` with no comment, and in SQLite that join gave two rows for one customer.

**2. A `/*` inside a comment of a SQLite file can hide columns and keys, or get the file refused.**

    CREATE TABLE users(id int primary key);
    CREATE TABLE jobs(
      files text, /* such as logs/*.gz */
      user_id int references users,
      minutes text, -- such as */5
      name text
    );

SQLite's comments don't nest, so jobs has four columns and a key to users, which `pragma foreign_key_list` confirms. The program shows two columns, `files` and `5`, and says "No chain of foreign keys connects them." That breaks rule 5.

With `/* such as image/* */` there, and a later column `accept text default '*/*'`, it exits with 1 and "this string is never closed", against rule 7.

**3. A column named `like`, which SQLite allows without quotes, is left out.** This one is minor. After `CREATE TABLE p(id int primary key); CREATE TABLE c(x int, like int references p);`, c should have two columns and a key. The program shows only x. It warns that the key is left out, and also, falsely, that c takes columns from another table.

### For the owner to decide

I saw each of these. There's no warning unless it says so.

**In SQLite, a key's two columns may compare values differently.** Take `products(sku text primary key)` holding 'AB' and 'ab', and `lines(sku text collate nocase references products)` holding 'ab'. From lines to products, ON gives one row, but `--using` gives two, and has no comment. With NOCASE on products instead, holding only 'AB', ON gives one row and USING gives none. From products to lines, it's ON that loses that row. Types matter too: a key from an `int` 1 to a `text` primary key matches both '1' and '01', with no comment. The text is what the ticket and SPEC.md ask for, so I don't count this as a bug. Should such a key have a warning, or keep its ON?

Gaps that README.md or NOTES.md names, and that could hurt:
- **A join has no comment though its unique index isn't there.** That follows a drop inside `/*! … */`, CREATE OR REPLACE INDEX, DROP_EXISTING, an IF NOT EXISTS whose name the database had chosen for another index, `IF 1=0`, a constraint that's added and dropped above its table, and ALTER INDEX … DISABLE.
- **A key goes to the wrong table under search_path.** After `SET search_path = sales; CREATE TABLE users …`, a key to `public.users` is joined to that table.
- **A table that's gone is still joined,** after DROP OWNED … CASCADE or a drop of a computed name.
- **USING is printed though a table further back has that name,** if a DO block added the column.
- **Two ordinary kinds of MySQL dump are refused, despite rule 7,** and the message says to open a dump. One has two databases, each after its USE, that share a table's name. The other defines a stand-in table for a view, and then drops it.
- **A MySQL file with no sign of its dialect loses a key** between two `\'`. It does have a warning.

Gaps that they don't name:
- A file that's cut off inside its last statement may open. After `ADD CONSTRAINT c_y_fk`, the key is just missing. After `CREATE UNIQUE INDEX u ON c(x) WHE`, a partial index counts as a whole one.
- One of PostgreSQL 18's temporal keys, `FOREIGN KEY (room_id, PERIOD valid_at)`, gets the whole file refused, where a warning might do.
- MySQL's `ALTER TABLE c MODIFY x int UNIQUE` is passed over, so a safe join is flagged.
- `cat shop.sql | tmp/main /dev/stdin` exits with "can't use the terminal", so a dump can't be piped in.

## 2027-01-06, a second review, at 58af439

I looked at how the dialect is guessed, at views, triggers and transactions, at large dumps, and at the filter and the terminal. Again only SQLite was run, so the samples of other dialects are handwritten.

These went well: 100 MB of INSERT or COPY rows (5 s at most), 300 tables that all point to each other or have 1,500 columns each (under 2 s), 10,000 warnings, the filter in seven scripts, pasting into it, CRLF, three signals and a closed terminal. I also made 1,593 SQLite schemas that use the parser's own words as names, and ran their joins, with ON and with USING. Only `like` (above) and the five words below gave trouble.

### Bugs

**1. After a string that ends in a backslash, the value `'comment'` can hide tables and get a false join printed.** SQLite's `.schema` wrote this:

    CREATE TABLE users(id int primary key);
    CREATE TABLE exports(escape_char text default '\');
    CREATE TABLE posts(kind text default 'comment', author int references users);
    CREATE TABLE tags(color text default '#fff',
      owner int references users);

It has none of the signs of MySQL that NOTES.md gives, so there should be four tables, with keys from posts and tags. The program lists only users and exports, with no warning. From exports to users it prints this, against rules 1 and 5:

    FROM exports e1
    JOIN users u1
      ON u1.id = e1.escape_char

With `';'` for `'#fff'`, it exits with 1 and "this ( is never closed", against rule 7. Both also happen under pg_dump's `SET standard_conforming_strings = on;`. With `'reply'` for `'comment'`, the tables and keys are right.

**2. A unique index on a materialized view, or on a table that's left out, counts for another schema's table of that name.**

    CREATE TABLE raw.customers(id int primary key);
    CREATE TABLE raw.orders(customer_id int references raw.customers);
    CREATE MATERIALIZED VIEW orders AS SELECT DISTINCT customer_id FROM raw.orders;
    CREATE UNIQUE INDEX one_each ON orders(customer_id);

The step from customers to orders should be flagged (rules 2 and 6), since raw.orders has no unique constraint. NOTES.md lets `orders` find the only `x.orders`, but here the file itself defines another. The program prints `JOIN raw.orders o1` with no comment, and there's no warning.

It does the same with `CREATE TABLE orders AS …`, warning only that this table is left out. I ran that form in SQLite, where the join gave two rows for one customer. A key that `references orders(customer_id)` is then joined to raw.orders too, against rule 1.

**3. A MySQL dump is refused, or silently loses tables, if a trigger or a view has `*/` in a string.** The trigger is wrapped as mysqldump wraps them:

    CREATE TABLE jobs(id int primary key, cron text) ENGINE=InnoDB;
    DELIMITER ;;
    /*!50003 CREATE*/ /*!50003 TRIGGER t BEFORE INSERT ON jobs FOR EACH ROW SET NEW.cron = '*/5 * * * *' */;;
    DELIMITER ;
    CREATE TABLE runs(job_id int, FOREIGN KEY (job_id) REFERENCES jobs (id)) ENGINE=InnoDB;

It should open with two tables and a key (rule 7). The program exits with 1 and "line 3: this string is never closed". It also refuses that string in a `/*!50001 CREATE VIEW … */`.

Add a last line of `CREATE TABLE tags(color char(4) DEFAULT '#fff');`, and it opens with only jobs and no warning, against rule 5.

**4. A unique index counts though it's rolled back.**

    CREATE TABLE p(id int primary key);
    CREATE TABLE c(x int references p);
    BEGIN; CREATE UNIQUE INDEX u ON c(x); ROLLBACK;

The step from p to c should be flagged, or the file refused, since README.md's limits don't cover this (rule 6). The program prints `JOIN c c1` with no comment or warning, and in SQLite that gave two rows for one. The comment is also missing if a MySQL procedure drops the index and the file CALLs it.

**5. Two slips in the list of columns.** These are minor. In `CREATE TABLE u(r identity.role, s public.comment)`, the types should show as they're written, but r has none and s has `public.`. And MySQL's index `KEY a (2fa)` shows as a column named KEY. Two such indexes get the file refused with "already has a column key".

### For the owner to decide

- **Long names can't be told apart at 80 columns.** `billing_address_line_1` and `billing_address_line_2` both show as `billing_address_lin…`, though much of the row is empty. So do the keys from `customer_subscription_invoice_lines` and `customer_subscription_invoice_taxes`, as `← customer_subscrip…`.
- **A key to another MySQL database that's named `main`** is joined to the local table of that name, with no warning. That follows from NOTES.md's rule for `main`.
- **Keys are lost with no warning** in a file that psql's `\i` includes, between the apostrophes of two of Oracle's REM lines, and after a `--` in a file whose lines end in CR alone. So is one between two `#` comments with apostrophes, the first inside an ALTER TABLE, in a file with no sign of MySQL.
- **A table named `go`,** alone on a line after a view's FROM, hides the tables after the next trigger. Their keys have a warning. SQLite's own shell misreads that line too.
- **These get a file refused:** SQL Server's `REFERENCES shop..p`, and a view with a column named `exec`, `execute`, `declare` or `prepare` before a string such as `'drop table t'`.
