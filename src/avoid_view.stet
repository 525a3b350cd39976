// Shows what's avoided, on either screen.
import extra/term_ui as ui
import ./app { App }
import ./avoid { Avoidance }
import ./labels { accent }

pub fn show(app: App) {
  if not app.avoided.is_empty() { ui.label("Avoiding {counts(app.avoided)}", style: accent) }
}

// Returns `2 tables, 1 column`.
fn counts(avoided: [Avoidance]) -> Text {
  kinds = [
    (avoided.count(each => each is :table(_)), "table"),
    (avoided.count(each => each is :key(_)), "key"),
    (avoided.count(each => each is :column(_)), "column"),
  ]
  present = kinds.filter(((count, _)) => count > 0)
  present.map(((count, noun)) => count.with_noun(noun, "{noun}s")).join(", ")
}
