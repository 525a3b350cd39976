// These tests run the real main on a fake terminal. Time is simulated, so waiting takes no time.
import sockets { FakeSignals }
import system { FakeDisk, FakeEnv, FakeLog, FakeStdin, FakeStdout }
import unix { FakeTerminal }

const shop =
  "create table customers (id int primary key); create table orders (c int references customers);"

fn disk_with(sql: Str) -> FakeDisk {
  var disk = FakeDisk.new()
  disk.write_file("shop.sql", sql)
  disk
}

with Env = FakeEnv { arguments: ["shop.sql"] },
  Fs, Disk, FileInfo, FileControl = disk_with(shop),
  Log = FakeLog.new(),
  Signals = FakeSignals.new(),
  Stdin = FakeStdin { input: [], stays_open: true },
  Stdout, Console = FakeStdout.new(),
  Terminal = FakeTerminal.new()

test "q quits, and the terminal is put back" {
  // If the q were lost, the program would rightly keep running.
  run_as_written()
  Stdin.after(2s, "q")
  expect main() == 0 and Terminal.mode is :normal
  expect Stdout.out.contains("customers")
}

test "the chosen route is printed after the screen has closed" {
  run_as_written()
  Terminal.has_piped_output = each(false, true)
  Stdin.after(1s, "m/ord\rm\r")
  expect main() == 0 and Terminal.mode is :normal
  expect Stdout.out.ends_with("""
    FROM customers c1
    JOIN orders o1  -- can multiply rows: many o1 per c1
      ON o1.c = c1.id

    """)
}

test "a key that arrives together with an Esc is still a key of its own" {
  run_as_written()
  Stdin.after(1s, "/cus\rm\x1b/ord\rm\r")
  Stdin.after(5s, "\x03")
  expect main() == 0 and Stdout.out.ends_with("  ON o1.c = c1.id\n")
}

test "a name can't send a command to the terminal" {
  run_as_written()
  Fs.write_file("shop.sql", "create table t (\"\x1b]0;x\x07\" primary key, up references t)")
  Stdin.after(1s, "mm\r")
  expect main() == 0 and Stdout.out.contains("FROM t t1") and not Stdout.out.contains("\x1b]0;x")
}

test "a name is exact when the joins aren't printed to a terminal" {
  run_as_written()
  Terminal.has_piped_output = true
  Fs.write_file("shop.sql", "create table t (\"a\x07\nb\" primary key, up references t)")
  Stdin.after(1s, "mm\r")
  expect main() == 0 and Stdout.out.ends_with("  ON t2.\"a\x07\nb\" = t1.up\n")
}

test "a terminal gets every line of a long route" {
  run_as_written()
  var sql = "create table t0 (a, b, primary key (a, b));", expected = "FROM t0 t1\n"
  for at in 1..=9 {
    sql.add(
      "create table t{at} (a, b, primary key (a, b), foreign key (a, b) references t{at - 1});"
    )
    expected.add("JOIN t{at} t{at + 1}\n  ON t{at + 1}.a = t{at}.a\n  AND t{at + 1}.b = t{at}.b\n")
  }

  Fs.write_file("shop.sql", sql)
  Stdin.after(1s, "m/t9\rm\r")
  expect main() == 0 and Stdout.out.ends_with(expected)
}

test "the file's warnings reach the screen" {
  run_as_written()
  Fs.write_file("shop.sql", "create table t (a references gone)")
  Stdin.after(1s, "q")
  expect main() == 0 and Stdout.out.contains("couldn't be used")
}

test "a wrong command line exits with 2" with Env = FakeEnv { arguments: [] } { expect main() == 2 }

test "Ctrl-C isn't a success" {
  run_as_written()
  Stdin.after(1s, "\x03")
  expect main() == 130
}

test "the terminal is put back after SIGTERM" {
  run_as_written()  // If the signal were lost, the program would rightly keep running.
  Signals.after(1s, :term)
  _ = main()
  expect Terminal.mode is :normal and Signals.exit_signal == :term
}

test "it says so if there's no terminal" {
  Terminal.attached = false
  expect main() == 1 and Log.lines.any(line => line.contains("can't use the terminal"))
}

test "a mistake in the file is reported with its line" {
  Fs.write_file("shop.sql", "\ncreate table (")
  expect main() == 1
  expect Log.lines == [`schema-walker: shop.sql, line 2: expected a name, but found (`]
}

test "a file with no tables is refused" {
  Fs.write_file("shop.sql", "select 1;")
  expect main() == 1 and Log.lines == [`schema-walker: shop.sql defines no tables`]
}

test "a missing file is reported" {
  _ = Fs.files.swap_remove("shop.sql")
  expect main() == 1 and Log.lines == [`schema-walker: "shop.sql": no such file or folder`]
}

const two_schemas = `
  create table s.users(id int primary key);
  create table t.users(id int, boss int references s.users);
  `

test "it opens with what the command line avoids" {
  run_as_written()
  Fs.write_file("shop.sql", two_schemas)
  (options, count) = each(
    ("--avoid S.USERS", "1 table"),
    ("--avoid-column boss", "1 column"),
    (
      "--avoid-column boss --avoid t.users --avoid s.users --avoid-column BOSS",
      "2 tables, 1 column",
    ),
  )

  Env.arguments = "shop.sql {options}".words().map(word => "{word}")
  Stdin.after(1s, "q")
  expect main() == 0 and Stdout.out.contains("Avoiding {count}")
}

test "a name that can't be avoided exits with 2, before the screen opens" {
  run_as_written()
  Fs.write_file("shop.sql", two_schemas)
  (option, name, problem) = each(
    ("--avoid", "users", "it could be several tables"),
    ("--avoid", "nosuch", "no table has that name"),
    ("--avoid-column", "id", "no foreign key of one column has that name"),
  )

  Env.arguments = [option, name, "shop.sql"]
  expect main() == 2 and Stdout.out.is_empty()
  expect Log.lines == ["schema-walker: can't avoid {name}: {problem}"]
}
