// The panels that show one table: its columns, and the keys that lead from it.
import unicode
import extra/term_ui as ui
import extra/tui { Style }
import ./app { App }
import ./avoid
import ./filter
import ./labels { accent, caution, muted }
import ./schema { ColumnId, KeyId, Schema, Step, Table, TableId, Unique }

pub fn show(schema: Schema, id: TableId, edit app: App) {
  steps = schema.steps_from(id)
  ui.column(width: :fill, () => {
    columns_panel(schema, id, steps, app.query)
    keys_panel(schema, steps, edit app)
  })
}

// Returns the width of the widest text, but no more than leaves room for the rest of a row.
fn column_width(texts: [Text], room: Size) -> ui.Length {
  :fixed(min(texts.map(text => unicode.display_width(text)).max() else 0, room * 2 / 5))
}

// A constraint on several columns has a row of its own, below the columns.
fn columns_panel(schema: Schema, id: TableId, steps: [Step], query: Str) {
  table = schema.tables[id]
  wide_uniques = table.uniques.filter(unique => unique.columns.size > 1)
  ui.panel(table.name, height: :fill, padding: (1, 0), () => ui.with_size((room, _) => {
    name_width = column_width(table.columns.map(column => column.name), room)
    type_width = column_width(table.columns.map(column => column.declared_type), room)
    ui.scroll_list("columns of {Int(id)}", table.columns.size + wide_uniques.size, row => {
      if table.columns.get(row) is some(column) {
        ui.row(gap: 2, () => {
          is_found = filter.highlights(column.name, query)
          ui.label(
            column.name,
            style: Style { bold: is_found, underline: is_found },
            width: name_width,
          )
          ui.label(column.declared_type, style: muted, width: type_width)
          ui.label(column_notes(schema, table, steps, row), style: accent, width: :fill)
        })
      } else {
        unique = wide_uniques[row - table.columns.size]
        ui.label("{kind_of(unique)} ({table.column_names(unique.columns)})", style: accent)
      }
    })
  }))
}

fn kind_of(unique: Unique) -> Str {
  if unique.is_primary { "primary key" } else { "unique" }
}

fn column_notes(schema: Schema, table: Table, steps: [Step], column: ColumnId) -> Text {
  var notes = List<Text>()
  for unique in table.uniques {
    if unique.columns == [column] { notes.push(kind_of(unique)) }
  }

  for step in steps {
    if step.direction == :to_parent and schema.source_columns(step).has(column) {
      notes.push("→ {schema.tables[schema.target(step)].name}")
    }
  }

  notes.join(" ")
}

fn keys_panel(schema: Schema, steps: [Step], edit app: App) {
  outgoing = steps.count(step => step.direction == :to_parent)
  title = "Foreign keys: {outgoing} out →, {steps.size - outgoing} in ←"
  ui.panel(title, height: :fill, padding: (1, 0), () => {
    ui.with_size((room, _) => {
      targets = steps.map(step => {
        mark = if avoid.has_key(app.avoided, schema, step.key) { labels.avoided_mark } else { "" }
        "{mark}{labels.arrow(step.direction)} {schema.tables[schema.target(step)].name}"
      })

      width = column_width(targets, room)
      app.select_step(ui.list("keys", steps.size, app.step_row, row => ui.row(gap: 2, () => {
        (from, to) = labels.key_columns(schema, steps[row])
        ui.label(targets[row], width: width)
        if schema.can_multiply(steps[row]) {
          ui.label("many", style: caution)
        } else {
          ui.label("one ")
        }

        ui.text("{from} → {to}", style: muted, width: :fill)
      })))
    })

    if ui.is_pressed(:enter, help: "follow") or ui.is_pressed(:right) { app.follow_key(schema) }
    if ui.is_pressed(:left, help: "back") or ui.is_pressed(:backspace) or ui.is_pressed(:escape) {
      if not app.go_back(schema) { ui.focus("tables") }
    }

    if steps.get(app.step_row) is some(step) { avoid_on_request(schema, step.key, edit app) }
  })
}

fn avoid_on_request(schema: Schema, key: KeyId, edit app: App) {
  if ui.is_pressed(:char('x'), help: "avoid key") { app.toggle_avoidance(schema, :key(key)) }
  if avoid.only_column(schema, key) is some(name)
      and ui.is_pressed(:char('c'), help: "avoid column") {
    app.toggle_avoidance(schema, :column(name))
  }
}
