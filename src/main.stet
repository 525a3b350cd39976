// schema-walker [--avoid TABLE]... [--avoid-column NAME]... [--using] FILE
//
// Shows the tables that a SQL file defines, and prints the joins that connect two of them.
import cli
import io
import printf
import screen_io { ScreenIo }
import system
import terminal
import extra/term_ui as ui
import ./app { App }
import ./avoid_options
import ./join_text
import ./joins
import ./load { Loaded }
import ./routes { Route }
import ./schema { Schema }
import ./view

// Apart from the help and the screen, all that's printed is joins, of the schema that was loaded.
claim never uses Console except [print_joins, cli.read, cli.report, run_on_screen]

claim before print_joins(schema, _, _) {
  any load.from_sql(_) returned loaded { schema == loaded.schema }
}

// Browses the tables that a SQL file defines, and prints the joins between two of them.
data Options {
  file: cli.File,
  avoid: List<Text>,         // list no route that passes through this table
  avoid_column: List<Text>,  // list no route that uses a key whose only column has this name
  using: Bool,               // print USING in place of ON where a key's columns share their names
}

Options is cli.Cli {
  file as "FILE", avoid as "--avoid TABLE", avoid_column as "--avoid-column NAME"
}

// How long the program has to finish after a signal such as SIGTERM.
const time_to_stop = 5s

// Takes over the terminal, runs the view until it ends, and then puts the terminal back.
fn run_on_screen(loaded: Loaded, edit app: App) -> ui.Ending {
  (ending, received) = terminal.full_screen(time_to_stop, screen => with ScreenIo = screen.io() {
    // No command uses Alt, so an Esc is a key of its own, however soon the next one comes.
    options = ui.Options { uses_alt: false }
    ui.run(edit app, options, (edit draft, edit provider) => with ui.View = edit provider {
      view.show(loaded.schema, loaded.warnings, edit draft)
    })
  })

  // If a signal stopped the program, it exits by that signal once main has returned.
  if received is some(signal) { Signals.exit_with_signal(signal) }
  ending
}

fn main() -> u8 {
  claim print_joins.calls.size <= 1

  options = cli.read<Options>("schema-walker") catch e { return cli.report(e) }
  text = io.read_text(options.file.path()) catch e { return io.report(1, "schema-walker: {e}") }
  loaded = load.from_sql(text) catch problem {
    message = system.unquoted_line(problem.message)
    return io.report(1, "schema-walker: {options.file}, line {problem.line}: {message}")
  }

  schema = loaded.schema
  if schema.tables.is_empty() {
    return io.report(1, "schema-walker: {options.file} defines no tables")
  }

  avoided = avoid_options.find_all(schema, options.avoid, options.avoid_column) catch e {
    return io.report(2, "schema-walker: {system.unquoted_line(e.message)}")
  }

  var app = App.new(schema, avoided, options.using)
  ending = terminal.take_over_output(() => run_on_screen(loaded, edit app)) catch e {
    return io.report(1, "schema-walker: can't use the terminal: {e}")
  }

  if ending is :interrupted { return 130 }  // as a shell reports Ctrl-C
  if app.choice is some(route) { print_joins(schema, route, app.prefers_using) }
  0
}

// A quoted name can hold any character. A query needs it exactly, but a terminal would obey it.
fn print_joins(schema: Schema, route: Route, prefers_using: Bool) {
  claim Terminal.is_terminal(:output) called
  claim if Terminal.is_terminal(:output) returned false {
    any sql: Text {
      join_text.spells(sql, schema, route, prefers_using) and io.printed() == sql.bytes + "\n".bytes
    }
  }

  sql = joins.to_sql(schema, route, prefers_using)
  if not Terminal.is_terminal(:output) { return Console.print(sql) }
  for line in sql.split('\n') { Console.print(printf.replace_control_chars(line)) }
}
