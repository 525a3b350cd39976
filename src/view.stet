// What the screen shows, and what each key does.
import extra/term_ui as ui
import ./app { App }
import ./schema { Schema }

// This runs again after every key, so the state changes only inside a handler.
pub fn show(schema: Schema, edit app: App) {
  ui.panel("Tables", () => {
    app.select_table(ui.list("tables", app.listed.size, app.table_row, row => {
      ui.label(schema.tables[app.listed[row]].name)
    }))
  })

  if ui.is_pressed(:char('q'), help: "quit") { ui.quit() }
  ui.key_help()
}
