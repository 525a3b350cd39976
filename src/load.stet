// Builds a Schema from the statements of a SQL file.
part load_rules

import ./indexes { Indexes }
import ./members { KeyDef, Members }
import ./names { Name, TableName }
import ./namespace { Namespace, Purpose, Unusable }
import ./schema { Column, ColumnId, ColumnPair, ForeignKey, Schema, Table, TableId, Unique }
import ./stand_ins
import ./statements { Definition, Statement }
import ./temporary { TableNames }
import ./tokens { Problem }

// `warnings` lists what the file declares but the schema leaves out.
pub data Loaded { schema: Schema, warnings: List<Problem> }

// A table whose names haven't been looked up yet.
type Draft { name: TableName, members: Members }

type Catalog { drafts: List<Draft> = [], namespace: Namespace = Namespace.new() }
  claim @namespace.listed.names.size == @drafts.size
  claim every at, draft in @drafts { @namespace.listed.names[at] == draft.name }

pub fn from_sql(text: Str) -> Loaded {
  claim if succeeds and statements.parse(text) returns script {
    is_faithful(result, script.statements)
      and every warning in script.warnings { result.warnings.has(warning) }
  }

  script = statements.parse(text)
  var warnings = copy script.warnings
  catalog = Catalog.gather(script.statements, edit warnings)
  schema = catalog.to_schema(edit warnings)
  spec unsorted = warnings
  sorted = warnings.sorted_by(warning => warning.line)
  prove every line: Int {
    if warns(unsorted, line) { warns(sorted, line) }
  }

  Loaded { schema, warnings: sorted }
}

fn Catalog.gather(script: [Statement], edit warnings: List<Problem>) -> Catalog {
  claim if succeeds { gathers(result.drafts, script, warnings) }
  claim (old warnings).is_prefix_of(warnings)

  var catalog = Catalog {}, table_names = TableNames.new(), indexes = Indexes.new()
  passed_over = stand_ins.find(script)
  for at, statement in script {
    invariant every draft in catalog.drafts {
      any done in script[..at] {
        done.action is :create_table(created) and created.table == draft.name
      }
    }

    invariant every index, done in script[..at] {
      done.action is :add_to_table(_)
        or is_gathered(done, catalog.drafts, warnings)
        or is_repeated(done, script[..index])
    }

    table_names.follow(statement)
    if passed_over.has(at) { continue }
    if statement.omission() is some(warning) { warnings.push(warning) }
    for table in indexes.follow(at, statement, catalog.namespace, table_names) {
      catalog.refuse_change(statement.line, table)
    }

    catalog.namespace.follow_unlisted(at, statement)
    match statement.action {
      :create_table(created) => catalog.define(statement.line, created)
      :drop_table(table) | :change_table(table) => catalog.refuse_change(statement.line, table)
      else => {}
    }
  }

  warnings.extend(indexes.warnings)
  for at, statement in script {
    invariant adds_nothing(catalog.drafts, script)
    invariant every index, done in script {
      (done.action is :add_to_table(_) and index >= at)
        or is_gathered(done, catalog.drafts, warnings)
        or is_repeated(done, script[..index])
    }

    :add_to_table(added) = statement.action else continue
    if passed_over.has(at) or indexes.voids(at, added.members) { continue }
    catalog.extend(at, statement.line, added, edit warnings)
  }

  catalog
}

fn Catalog.to_schema(self, edit warnings: List<Problem>) -> Schema {
  claim if succeeds { builds(result, @drafts, warnings) }
  claim (old warnings).is_prefix_of(warnings)

  // Keys come last, since one can point to a table that's defined after it.
  var schema = Schema { tables: [], keys: [] }
  is_one_schema = @drafts.all(draft => draft.name.is_beside(@drafts[0].name))
  for draft in @drafts {
    label = if is_one_schema { draft.name.name.text } else { draft.name.text() }
    schema.tables.push(draft.to_table(label, edit warnings))
  }

  schema.keys = @foreign_keys(schema, edit warnings)
  schema
}

fn Catalog.define(edit self, line: Int, created: Definition) {
  claim if succeeds {
    @drafts == old @drafts + [Draft { name: created.table, members: created.members }]
      or (created.only_if_new
        and @drafts == old @drafts
        and any draft in @drafts { created.table.can_mean(draft.name) })
  }

  name = created.table
  if @namespace.list(name) {
    @drafts.push(Draft { name, members: created.members })
  } else if not created.only_if_new {
    fail Problem { line, message: "{name.text()} is defined twice" }
  }
}

// Dumps often drop a table before they define it, which is harmless. But passing over a later drop
// would leave keys and constraints that the database no longer has.
fn Catalog.refuse_change(self, line: Int, table: TableName) {
  if @namespace.possible_tables(table).is_empty() { return }
  message = "this drops or renames all or part of {table.text()}, which is defined above. "
    + "Open a dump of the schema as it is now"
  fail Problem { line, message }
}

fn Catalog.extend(
  edit self,
  position: Size,
  line: Int,
  addition: Definition,
  edit warnings: List<Problem>,
) {
  claim (old warnings).is_prefix_of(warnings)
  claim addition.only_if_new or is_kept(addition, @drafts) or warns(warnings, line)
  claim @drafts.size == old @drafts.size
  claim every at, draft in @drafts {
    draft == (old @drafts)[at] or is_extended(draft, (old @drafts)[at], addition)
  }

  added = addition.members
  purpose: Purpose = if not added.keys.is_empty() and added.uniques.is_empty() {
    :key
  } else {
    :other
  }

  at = @namespace.find(addition.table, purpose, position) catch e {
    if Members { ..added, indexes: [] } != Members {} {
      message = "What this adds to {addition.table.text()} is left out: {e.reason}."
      warnings.push(Problem { line, message })
    }

    return
  }

  edit members = @drafts[at].members
  is_known = added.columns.any(new => members.columns.any(known => known.name.is_same(new.name)))
  if addition.only_if_new and is_known { return }
  members.columns.extend(added.columns)
  members.uniques.extend(added.uniques)
  members.keys.extend(added.keys)
}

fn Catalog.foreign_keys(self, schema: Schema, edit warnings: List<Problem>) -> List<ForeignKey> {
  claim every key in result { is_declared(key, @drafts) }
  claim every child, draft in @drafts {
    every declared in draft.members.keys {
      has_key(result, @drafts, child, declared) or warns(warnings, declared.line)
    }
  }

  claim (old warnings).is_prefix_of(warnings)

  var keys = List<ForeignKey>()
  for child, draft in @drafts {
    first = keys.size
    for declared in draft.members.keys {
      key = @foreign_key(schema, child, declared) catch e {
        message = "A foreign key of {draft.name.text()} is left out: {e.reason}."
        warnings.push(Problem { line: declared.line, message })
        continue
      }

      // A key that's declared twice is still one way to join.
      if not keys[first..].any(known => is_same_key(known, key)) { keys.push(key) }
    }
  }

  keys
}

fn is_same_key(a: ForeignKey, b: ForeignKey) -> Bool {
  a.child == b.child
    and a.parent == b.parent
    and a.pairs.all(pair => b.pairs.has(pair))
    and b.pairs.all(pair => a.pairs.has(pair))
}

fn Catalog.foreign_key(self, schema: Schema, child: Size, key: KeyDef) -> ForeignKey {
  claim if succeeds { resolves(result, @drafts, child, key) }

  parent = @namespace.find_parent(@drafts[child].name, key.parent)
  sources = @drafts[child].find_columns(key.columns)
  targets = @drafts[parent].find_columns(key.parent_columns else @drafts[parent].primary_key())
  if sources.size != targets.size {
    count = sources.size.with_noun("column", "columns")
    fail Unusable { reason: "it has {count}, and points to {targets.size}" }
  }

  pairs = List.filled_by(sources.size, at => ColumnPair { child: sources[at], parent: targets[at] })
  ForeignKey {
    child: TableId.at(schema.tables, child),
    parent: TableId.at(schema.tables, parent),
    pairs,
  }
}

fn Draft.primary_key(self) -> List<Name> {
  match @members.uniques.filter(unique => unique.is_primary) {
    [only] => only.columns
    else => fail Unusable { reason: "{@name.text()} has no single primary key to point to" }
  }
}

fn Draft.to_table(self, label: Str, edit warnings: List<Problem>) -> Table {
  claim if succeeds { describes(result, self) }
  claim (old warnings).is_prefix_of(warnings)

  var columns = List<Column>(), taken = Set<Text>(), uniques = List<Unique>()
  for column in @members.columns {
    name = column.name
    if not taken.add(name.identity()) {
      fail Problem { line: column.line, message: "{@name.text()} already has a column {name.text}" }
    }

    columns.push(Column { name: name.text, sql: name.sql, declared_type: column.declared_type })
  }

  for unique in @members.uniques {
    found = @find_columns(unique.columns) catch e {
      message = "A unique constraint of {@name.text()} is left out: {e.reason}."
      warnings.push(Problem { line: unique.line, message })
      continue
    }

    uniques.push_unique(Unique { columns: found, is_primary: unique.is_primary })
  }

  Table {
    name: label,
    sql: @name.sql(),
    path: @name.texts(),
    columns,
    uniques,
    has_unlisted_columns: @members.has_unlisted_columns,
  }
}

fn Draft.find_columns(self, wanted: [Name]) -> List<ColumnId> {
  claim if succeeds { are_named(result, wanted, self) }

  wanted.map(name => @find_column(name))
}

fn Draft.find_column(self, name: Name) -> ColumnId {
  claim if succeeds {
    result < @members.columns.size and name.can_mean(@members.columns[result].name)
  }

  columns = @members.columns
  if columns.find_where(column => column.name.is_same(name)) is some(at) { return at }
  if columns.count(column => column.name.is_like(name)) > 1 {
    fail Unusable { reason: "{name.text} could be several columns of {@name.text()}" }
  }

  columns.find_where(column => column.name.is_like(name))
    else fail Unusable { reason: "{@name.text()} has no column {name.text}" }
}
