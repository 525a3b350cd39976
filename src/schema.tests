import ./load

// Returns whether the only key can multiply rows on the way to its parent, and on the way back.
fn multiplies(parent: Str, child: Str) -> (Bool, Bool) {
  schema = load.from_sql("""
    create table p (x, y, z, {parent});
    create table c (a, b, c, foreign key (a, b) references p (x, y), {child})
    """).schema
  step = Step { key: KeyId.at(schema.keys, 0), direction: :to_parent }
  (schema.can_multiply(step), schema.can_multiply(step.reversed()))
}

test "a parent has many children" {
  expect multiplies("primary key (x, y)", "primary key (c)") == (false, true)
}

test "a unique key is one to one, whatever the order of its columns" {
  expect multiplies("unique (y, x)", "unique (c), unique (b, a)") == (false, false)
}

test "it's enough that some of the key's columns are unique" {
  expect multiplies("unique (x)", "primary key (b)") == (false, false)
}

test "a constraint doesn't help if it has a column that the join leaves free" {
  expect multiplies("unique (x, y, z)", "primary key (a, c), unique (b, c)") == (true, true)
}

test "a table's steps go both ways, and a key to itself gives two" {
  schema = load.from_sql(`
    create table z (t references t);
    create table t (id primary key, boss references t, p references p);
    create table p (id primary key)
    `).schema
  steps = schema.steps_from(TableId.at(schema.tables, 1))
  expect steps.map(step => "{step.direction.name} {schema.tables[schema.target(step)].name}")
    == ["to_parent t", "to_parent p", "to_child t", "to_child z"]
}
