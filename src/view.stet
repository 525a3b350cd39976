// What the screen shows, and what each key does.
import extra/term_ui as ui
import ./app { App }
import ./labels
import ./schema { Schema }
import ./table_view

// This runs again after every key, so the state changes only inside a handler.
pub fn show(schema: Schema, edit app: App) {
  ui.row(height: :fill, () => {
    tables_panel(schema, edit app)
    if app.current() is some(table) { table_view.show(schema, table, edit app) }
  })

  ui.styled_text(labels.path(schema, app.walk))
  if ui.is_pressed(:char('q'), help: "quit") { ui.quit() }
  ui.key_help()
}

fn tables_panel(schema: Schema, edit app: App) {
  ui.panel("Tables", width: :percent(33), () => {
    app.select_table(ui.list("tables", app.listed.size, app.table_row, row => {
      ui.label(schema.tables[app.listed[row]].name)
    }))

    if ui.is_pressed(:enter, help: "keys") or ui.is_pressed(:right) { ui.focus("keys") }
  })
}
