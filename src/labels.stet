// The words and colors that the screens share.
import extra/tui { Run, Style }
import ./schema { Direction, KeyId, Schema, Step }

pub const muted = Style { dim: true }
pub const caution = Style { color: :yellow }
pub const accent = Style { color: :cyan }

// This goes before a name, where a long one can't push it out of sight.
pub const avoided_mark = "✕ "

// The arrow points the way that the key does.
pub table arrow(direction: Direction) -> Str {
  :to_parent => "→"
  :to_child  => "←"
}

// Returns `customers ← orders → addresses`. A step that can multiply rows is in another color.
pub fn path(schema: Schema, steps: [Step]) -> List<Run> {
  first = steps.first() else return []
  var runs: List<Run> = [Run { text: schema.tables[schema.source(first)].name }]
  for step in steps {
    text = " {arrow(step.direction)} {schema.tables[schema.target(step)].name}"
    runs.push(Run { text, style: if schema.can_multiply(step) { caution } else { Style {} } })
  }

  runs
}

// Returns the columns that declare the step's key, and those that they point to.
pub fn key_columns(schema: Schema, step: Step) -> (Text, Text) {
  key = schema.keys[step.key]
  (
    schema.tables[key.child].column_names(key.pairs.map(pair => pair.child)),
    schema.tables[key.parent].column_names(key.pairs.map(pair => pair.parent)),
  )
}

// Returns `orders(customer_id)`.
pub fn key_name(schema: Schema, id: KeyId) -> Text {
  columns = key_columns(schema, Step { key: id, direction: :to_parent }).0
  "{schema.tables[schema.keys[id].child].name}({columns})"
}

// At 80 columns the help needs two rows. Left to wrap, it could part a key from what it does.
pub fn ending_row(help: Str) -> Text { "{help}\n" }
