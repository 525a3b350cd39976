// schema-walker FILE
//
// Shows the tables that a SQL file defines.
import cli
import io
import screen_io { ScreenIo }
import system
import terminal
import extra/term_ui as ui
import ./app { App }
import ./load
import ./schema { Schema }
import ./view

// Browses the tables that a SQL file defines.
data Options { file: cli.File }

Options is cli.Cli { file as "FILE" }

// How long the program has to finish after a signal such as SIGTERM.
const time_to_stop = 5s

// Takes over the terminal, runs the view until it ends, and then puts the terminal back.
fn run_on_screen(schema: Schema, edit app: App) -> ui.Ending {
  (ending, received) = terminal.full_screen(time_to_stop, screen => with ScreenIo = screen.io() {
    ui.run(edit app, (edit draft, edit provider) => with ui.View = edit provider {
      view.show(schema, edit draft)
    })
  })

  // If a signal stopped the program, it exits by that signal once main has returned.
  if received is some(signal) { Signals.exit_with_signal(signal) }
  ending
}

fn main() -> u8 {
  options = cli.read<Options>("schema-walker") catch e { return cli.report(e) }
  text = io.read_text(options.file.path()) catch e { return io.report(1, "schema-walker: {e}") }
  loaded = load.from_sql(text) catch problem {
    message = system.unquoted_line(problem.message)
    return io.report(1, "schema-walker: {options.file}, line {problem.line}: {message}")
  }

  schema = loaded.schema
  if schema.tables.is_empty() {
    return io.report(1, "schema-walker: {options.file} defines no tables")
  }

  var app = App.new(schema)
  ending = run_on_screen(schema, edit app) catch e {
    return io.report(1, "schema-walker: can't use the terminal: {e}")
  }

  match ending {
    :quit => 0
    :interrupted => 130  // as a shell reports Ctrl-C
  }
}
