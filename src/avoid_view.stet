// The count of what's avoided, and the lists to avoid more from or to lift from, on either screen.
import extra/term_ui as ui
import ./app { App }
import ./avoid { Avoidance }
import ./labels { accent }
import ./schema { Schema }

pub fn show(schema: Schema, edit app: App) {
  if not app.avoided.is_empty() {
    ui.label("Avoiding {counts(app.avoided)}", style: accent)
    if ui.is_pressed(:char('a'), help: "avoided") { app.offer_to_lift() }
  }

  menu_dialog(schema, edit app)
}

fn menu_dialog(schema: Schema, edit app: App) {
  edit menu = app.menu else return
  (title, action) = if menu.is_lifting { ("Avoided", "lift") } else { ("Avoid", "avoid") }
  var is_chosen = false, is_closed = false
  ui.dialog("menu", title, width: :percent(90), height: :percent(70), () => {
    menu.row = ui.list("avoidances", menu.items.size, menu.row, row => {
      ui.text(describe(schema, menu.items[row]))
    })

    is_chosen = ui.is_pressed(:enter, help: action)
    is_closed = ui.is_pressed(:escape, help: "close") or ui.is_pressed(:char('q'))
  })

  if is_chosen { app.choose_from_menu(schema) }
  if is_closed { app.menu = none }
}

fn describe(schema: Schema, avoidance: Avoidance) -> Text {
  match avoidance {
    :table(id) => "table {schema.tables[id].name}"
    :key(id) => "key {labels.key_name(schema, id)} → {schema.tables[schema.keys[id].parent].name}"
    :column(name) => "column {name}"
  }
}

// Returns `2 tables, 1 column`.
fn counts(avoided: [Avoidance]) -> Text {
  kinds = [
    (avoided.count(each => each is :table(_)), "table"),
    (avoided.count(each => each is :key(_)), "key"),
    (avoided.count(each => each is :column(_)), "column"),
  ]
  present = kinds.filter(((count, _)) => count > 0)
  present.map(((count, noun)) => count.with_noun(noun, "{noun}s")).join(", ")
}
