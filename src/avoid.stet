// What the user wants the routes to keep clear of.
import text_search
import ./schema { KeyId, Schema, Step, TableId }

// A column stands for every key, in any table, whose only pointing column has that name.
pub type Avoidance = table(TableId) | key(KeyId) | column(Text)

pub fn Avoidance.is_same(self, other: Avoidance) -> Bool {
  if self is :column(mine) and other is :column(theirs) {
    return text_search.equals_no_case(mine, theirs)
  }

  self == other
}

// Returns the name of the key's pointing column, unless it has several.
pub fn only_column(schema: Schema, id: KeyId) -> Str? {
  from schema

  key = schema.keys[id]
  [pair] = key.pairs else return none
  schema.tables[key.child].columns[pair.child].name
}

// For claims, this says which keys are avoided. It shares only the comparison of names with the
// code.
pub spec fn covers_key(avoided: [Avoidance], schema: Schema, id: KeyId) -> Bool {
  avoided.has(:key(id))
    or any each in avoided { each is :column(name) and points_by(schema, id, name) }
}

// The key has one column, and that has this name, whatever its case.
spec fn points_by(schema: Schema, id: KeyId, name: Str) -> Bool {
  key = schema.keys.get(Int(id)) else return false
  table = schema.tables.get(Int(key.child)) else return false
  column = table.columns.get(key.pairs[0].child) else return false
  key.pairs.size == 1 and text_search.equals_no_case(column.name, name)
}

// Returns whether the key is avoided, itself or by its column.
pub fn has_key(avoided: [Avoidance], schema: Schema, key: KeyId) -> Bool {
  claim result == covers_key(avoided, schema, key)

  avoided.any(each => match each {
    :table(_) => false
    :key(other) => other == key
    :column(name) => only_column(schema, key) is some(own) and text_search.equals_no_case(own, name)
  })
}

// Returns the tables between a route's ends, then its keys, and then their columns' names.
pub fn used_by(schema: Schema, route: [Step]) -> List<Avoidance> {
  var tables = List<Avoidance>(), keys = List<Avoidance>(), columns = List<Avoidance>()
  for at, step in route {
    if at > 0 { tables.push(:table(schema.source(step))) }
    keys.push(:key(step.key))
    name = only_column(schema, step.key) else continue
    column = Avoidance.column(name)
    if not columns.any(each => each.is_same(column)) { columns.push(column) }
  }

  tables + keys + columns
}
