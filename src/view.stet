// What the screen shows, and what each key does.
import extra/term_ui as ui
import extra/tui { Run }
import ./app { App }
import ./avoid_view
import ./filter
import ./labels { accent, caution, muted }
import ./problem { Problem }
import ./routes_view
import ./schema { Schema, TableId }
import ./table_view

// This runs again after every key, so the state changes only inside a handler.
pub fn show(schema: Schema, warnings: [Problem], edit app: App) {
  if app.routes is none { browser(schema, edit app) } else { routes_view.show(schema, edit app) }
  avoid_view.show(schema, edit app)
  if ui.is_pressed(:char('q'), help: "quit") or app.choice is not none { ui.quit() }
  if not warnings.is_empty() { warnings_notice(warnings, edit app) }
  ui.row(gap: 2, () => {
    ui.column(width: :fill, () => ui.key_help())
    if not app.is_showing_warnings and app.menu is none { ui.label("tab next panel", style: muted) }
  })
}

// This stays on every screen, since a key that was left out may be the route that the user wants.
fn warnings_notice(warnings: [Problem], edit app: App) {
  count = warnings.size.with_noun("definition", "definitions")
  ui.label("! {count} couldn't be used, so routes may be missing.", style: caution)
  if ui.is_pressed(:char('w'), help: "why") { app.is_showing_warnings = true }
  if not app.is_showing_warnings { return }

  ui.dialog("warnings", "Left out", width: :percent(90), height: :percent(70), () => {
    ui.scroll_list("warnings", warnings.size, at => {
      ui.text("Line {warnings[at].line}: {warnings[at].message}")
    })

    if ui.is_pressed(:escape, help: "close")
        or ui.is_pressed(:char('w'))
        or ui.is_pressed(:char('q')) {
      app.is_showing_warnings = false
    }
  })
}

fn browser(schema: Schema, edit app: App) {
  ui.row(height: :fill, () => {
    tables_panel(schema, edit app)
    if app.current() is some(table) {
      table_view.show(schema, table, edit app)
    } else {
      ui.panel("", width: :fill, padding: (1, 0), () => ui.text("No table or column matches."))
    }
  })

  if not app.walk.is_empty() { ui.styled_text(labels.path(schema, app.walk)) }
  if app.marked is some(first) {
    ui.label(
      "● {schema.tables[first].name} is marked. Mark a second table to see the routes.",
      style: accent,
    )
  }

  if app.current() is some(table)
      and not ui.has_focus("keys")
      and ui.is_pressed(:char('x'), help: "avoid") {
    app.toggle_avoidance(schema, :table(table))
  }

  if ui.is_pressed(:char('/'), help: labels.ending_row("filter")) { ui.focus("filter") }
  if ui.is_pressed(:char('m'), help: "mark") or ui.is_pressed(:char(' ')) { app.mark(schema) }
  if app.marked is not none and ui.is_pressed(:char('u'), help: "unmark") { app.unmark() }
  if not app.walk.is_empty() and ui.is_pressed(:char('p'), help: "print walk") { app.choose_walk() }
}

fn tables_panel(schema: Schema, edit app: App) {
  ui.panel("Tables: {app.listed.size} of {schema.tables.size}", width: :percent(33), () => {
    var query = copy app.query
    is_entered = ui.text_input("filter", edit query, placeholder: "/ table or column")
    app.set_query(schema, query)
    ui.separator()
    app.select_table(ui.list("tables", app.listed.size, app.table_row, row => {
      table_row(schema, app.listed[row], app)
    }))

    ui.autofocus("tables")
    if ui.has_focus("filter") {
      if is_entered or ui.is_pressed(:down, help: "to the list") { ui.focus("tables") }
    } else if ui.is_pressed(:enter, help: "keys") or ui.is_pressed(:right) {
      ui.focus("keys")
    }

    if ui.is_pressed(:escape, help: if app.query.is_empty() { "" } else { "clear" }) {
      app.set_query(schema, "")
      ui.focus("tables")
    }
  })
}

fn table_row(schema: Schema, id: TableId, app: App) {
  table = schema.tables[id]
  var runs: List<Run> = [Run { text: if app.marked == id { "●" } else { " " }, style: accent }]

  if app.avoided.has(:table(id)) { runs.push(Run { text: labels.avoided_mark, style: accent }) }
  runs.push(Run { text: table.name })
  if filter.found_by(table, app.query) is some(column) {
    runs.push(Run { text: " .{column}", style: muted })
  }

  ui.styled_text(runs, wraps: false)
}
