// These tests run the real main on a fake terminal. Time is simulated, so waiting takes no time.
import sockets { FakeSignals }
import system { FakeDisk, FakeEnv, FakeLog, FakeStdin, FakeStdout }
import unix { FakeTerminal }

const shop =
  "create table customers (id int primary key); create table orders (c int references customers);"

fn disk_with(sql: Str) -> FakeDisk {
  var disk = FakeDisk.new()
  disk.write_file("shop.sql", sql)
  disk
}

with Env = FakeEnv { arguments: ["shop.sql"] },
  Fs, Disk, FileInfo, FileControl = disk_with(shop),
  Log = FakeLog.new(),
  Signals = FakeSignals.new(),
  Stdin = FakeStdin { input: [], stays_open: true },
  Stdout, Console = FakeStdout.new(),
  Terminal = FakeTerminal.new()

test "q quits, and the terminal is put back" {
  // If the q were lost, the program would rightly keep running.
  run_as_written()
  Stdin.after(2s, "q")
  expect main() == 0 and Terminal.mode is :normal
  expect Stdout.out.contains("customers")
}

test "the chosen route is printed after the screen has closed" {
  run_as_written()
  Terminal.has_piped_output = each(false, true)
  Stdin.after(1s, "m/ord\rm\r")
  expect main() == 0 and Terminal.mode is :normal
  expect Stdout.out.ends_with("""
    FROM customers c1
    JOIN orders o1  -- can multiply rows: many o1 per c1
      ON o1.c = c1.id

    """)
}

test "a key that arrives together with an Esc is still a key of its own" {
  run_as_written()
  Stdin.after(1s, "/cus\rm\x1b/ord\rm\r")
  Stdin.after(5s, "\x03")
  expect main() == 0 and Stdout.out.ends_with("  ON o1.c = c1.id\n")
}

test "a name can't send a command to the terminal" {
  run_as_written()
  Fs.write_file("shop.sql", "create table t (\"\x1b]0;x\x07\" primary key, up references t)")
  Stdin.after(1s, "mm\r")
  expect main() == 0 and Stdout.out.contains("FROM t t1") and not Stdout.out.contains("\x1b]0;x")
}

test "a name is exact when the joins aren't printed to a terminal" {
  run_as_written()
  Terminal.has_piped_output = true
  Fs.write_file("shop.sql", "create table t (\"a\x07\nb\" primary key, up references t)")
  Stdin.after(1s, "mm\r")
  expect main() == 0 and Stdout.out.ends_with("  ON t2.\"a\x07\nb\" = t1.up\n")
}

test "a terminal gets every line of a long route" {
  run_as_written()
  var sql = "create table t0 (a, b, primary key (a, b));", expected = "FROM t0 t1\n"
  for at in 1..=9 {
    sql.add(
      "create table t{at} (a, b, primary key (a, b), foreign key (a, b) references t{at - 1});"
    )
    expected.add("JOIN t{at} t{at + 1}\n  ON t{at + 1}.a = t{at}.a\n  AND t{at + 1}.b = t{at}.b\n")
  }

  Fs.write_file("shop.sql", sql)
  Stdin.after(1s, "m/t9\rm\r")
  expect main() == 0 and Stdout.out.ends_with(expected)
}

test "the file's warnings reach the screen" {
  run_as_written()
  Fs.write_file("shop.sql", "create table t (a references gone)")
  Stdin.after(1s, "q")
  expect main() == 0 and Stdout.out.contains("couldn't be used")
}

test "a wrong command line exits with 2" with Env = FakeEnv { arguments: [] } { expect main() == 2 }

test "Ctrl-C isn't a success" {
  run_as_written()
  Stdin.after(1s, "\x03")
  expect main() == 130
}

test "the terminal is put back after SIGTERM" {
  run_as_written()  // If the signal were lost, the program would rightly keep running.
  Signals.after(1s, :term)
  _ = main()
  expect Terminal.mode is :normal and Signals.exit_signal == :term
}

test "the program says so if there's no terminal" {
  Terminal.attached = false
  expect main() == 1 and Log.lines.any(line => line.contains("can't use the terminal"))
}

test "a mistake in the file is reported with its line" {
  Fs.write_file("shop.sql", "\ncreate table (")
  expect main() == 1
  expect Log.lines == [`schema-walker: shop.sql, line 2: expected a name, but found (`]
}

test "a file that moves or renames a table exits with 1, and gives the line" {
  Fs.write_file(
    "shop.sql",
    """
      CREATE TABLE p(id int primary key);
      CREATE TABLE c(x int references p);
      ALTER TABLE c {each("SET SCHEMA old", "RENAME AS d")};
      """,
  )
  expect main() == 1
  expect Log.lines is [line] and line.starts_with("schema-walker: shop.sql, line 3: this drops or")
}

test "a file with no tables is refused" {
  Fs.write_file("shop.sql", "select 1;")
  expect main() == 1 and Log.lines == [`schema-walker: shop.sql defines no tables`]
}

test "a missing file is reported" {
  _ = Fs.files.swap_remove("shop.sql")
  expect main() == 1 and Log.lines == [`schema-walker: "shop.sql": no such file or folder`]
}

const two_schemas = `
  create table s.users(id int primary key);
  create table t.users(id int, boss int references s.users);
  `

test "the program opens with what the command line avoids" {
  run_as_written()
  Fs.write_file("shop.sql", two_schemas)
  (options, count) = each(
    ("--avoid S.USERS", "1 table"),
    ("--avoid-column boss", "1 column"),
    (
      "--avoid-column boss --avoid t.users --avoid s.users --avoid-column BOSS",
      "2 tables, 1 column",
    ),
  )

  Env.arguments = "shop.sql {options}".words().map(word => "{word}")
  Stdin.after(1s, "q")
  expect main() == 0 and Stdout.out.contains("Avoiding {count}")
}

test "a name that can't be avoided exits with 2, before the screen opens" {
  run_as_written()
  Fs.write_file("shop.sql", two_schemas)
  (option, name, problem) = each(
    ("--avoid", "users", "it could be several tables"),
    ("--avoid", "nosuch", "no table has that name"),
    ("--avoid-column", "id", "no foreign key of one column has that name"),
  )

  Env.arguments = [option, name, "shop.sql"]
  expect main() == 2 and Stdout.out.is_empty()
  expect Log.lines == ["schema-walker: can't avoid {name}: {problem}"]
}

const shop_example: [u8] = embed "../examples/shop.sql"

test "--using takes no value, and goes together with avoiding" {
  run_as_written()
  Fs.write_file("shop.sql", shop_example)
  arguments =
    each("--using shop.sql --avoid employees", "--avoid-column approved_by shop.sql --using")

  Env.arguments = arguments.words().map(word => "{word}")
  Stdin.after(1s, "/customers\rm\x1b/refunds\rm\r")
  expect main() == 0 and Stdout.out.ends_with("""
      ON ol1.order_id = o1.id
    JOIN refunds r1  -- can multiply rows: many r1 per ol1
      USING (order_id, line_number)

    """)
}

test "a walk is printed with USING only if the command line asks" {
  run_as_written()
  Fs.write_file("shop.sql", shop_example)
  (option, last_line) = each(("--using", "USING (sku)"), ("", "ON ol1.sku = p1.sku"))
  Env.arguments = "shop.sql {option}".words().map(word => "{word}")
  Stdin.after(1s, "/products\r\r\rp")
  expect main() == 0 and Stdout.out.ends_with("""
    FROM products p1
    JOIN order_lines ol1  -- can multiply rows: many ol1 per p1
      {last_line}

    """)
}

test "a walk that returns to a table keeps the ON that tells its two aliases apart" {
  run_as_written()
  Fs.write_file("shop.sql", shop_example)
  Env.arguments = ["shop.sql", "--using"]
  down = "\x1b[B"
  Stdin.after(1s, "/order_lines\r\r{down}\r\r{down}{down}\rp")
  expect main() == 0 and Stdout.out.ends_with("""
    FROM order_lines ol1
    JOIN products p1
      USING (sku)
    JOIN order_lines ol2  -- can multiply rows: many ol2 per p1
      USING (sku)
    JOIN refunds r1  -- can multiply rows: many r1 per ol2
      ON r1.order_id = ol2.order_id
      AND r1.line_number = ol2.line_number

    """)
}

test "--help tells of --using" {
  Env.arguments = ["--help"]

  // main would quit after the help, and end the test.
  _ = cli.read<Options>("schema-walker", prints_help: false) catch e { expect cli.report(e) == 0 }
  expect Stdout.out.contains("--using") and Stdout.out.contains("print USING")
}
