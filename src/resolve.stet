// Builds a Schema from the drafts, by looking up the names in their constraints.
import ./catalog { Catalog, Draft }
import ./load_rules { are_named, builds, describes, has_key, is_declared, resolves, warns }
import ./members { KeyDef }
import ./names { Name }
import ./namespace { TableNumber, Unusable }
import ./problem { Problem }
import ./schema { Column, ColumnId, ColumnPair, ForeignKey, Schema, Table, TableId, Unique }

pub fn to_schema(catalog: Catalog, edit warnings: List<Problem>) -> Schema {
  claim if succeeds { builds(result, catalog.drafts, warnings) }
  claim (old warnings).is_prefix_of(warnings)

  // Keys come last, since one can point to a table that's defined after it.
  var schema = Schema { tables: [], keys: [] }
  is_one_schema = catalog.drafts.all(draft => draft.name.is_beside(catalog.drafts[0].name))
  for draft in catalog.drafts {
    label = if is_one_schema { draft.name.name.text } else { draft.name.text() }
    schema.tables.push(to_table(draft, label, edit warnings))
  }

  schema.keys = foreign_keys(catalog, schema, edit warnings)
  schema
}

fn foreign_keys(
  catalog: Catalog,
  schema: Schema,
  edit warnings: List<Problem>,
) -> List<ForeignKey> {
  claim every key in result { is_declared(key, catalog.drafts) }
  claim every child, draft in catalog.drafts {
    every declared in draft.members.keys {
      has_key(result, catalog.drafts, child, declared) or warns(warnings, declared.line)
    }
  }

  claim (old warnings).is_prefix_of(warnings)

  var keys = List<ForeignKey>()
  for child, draft in catalog.drafts {
    first = keys.size
    for declared in draft.members.keys {
      key = foreign_key(catalog, schema, child, declared) catch e {
        message = "A foreign key of {draft.name.text()} is left out: {e.reason}."
        warnings.push(Problem { line: declared.line, message })
        continue
      }

      // A key that's declared twice is still one way to join.
      if not keys[first..].any(known => is_same_key(known, key)) { keys.push(key) }
    }
  }

  keys
}

fn is_same_key(a: ForeignKey, b: ForeignKey) -> Bool {
  a.child == b.child
    and a.parent == b.parent
    and a.pairs.all(pair => b.pairs.has(pair))
    and b.pairs.all(pair => a.pairs.has(pair))
}

fn foreign_key(catalog: Catalog, schema: Schema, child: TableNumber, key: KeyDef) -> ForeignKey {
  claim if succeeds { resolves(result, catalog.drafts, child, key) }

  parent = catalog.namespace.find_parent(catalog.drafts[child].name, key.parent)
  sources = find_columns(catalog.drafts[child], key.columns)
  targets = find_columns(
    catalog.drafts[parent],
    key.parent_columns else primary_key(catalog.drafts[parent]),
  )
  if sources.size != targets.size {
    count = sources.size.with_noun("column", "columns")
    fail Unusable { reason: "it has {count}, and points to {targets.size}" }
  }

  pairs = List.filled_by(sources.size, at => ColumnPair { child: sources[at], parent: targets[at] })
  ForeignKey {
    child: TableId.at(schema.tables, child),
    parent: TableId.at(schema.tables, parent),
    pairs,
  }
}

fn primary_key(draft: Draft) -> List<Name> {
  match draft.members.uniques.filter(unique => unique.is_primary) {
    [only] => only.columns
    else => fail Unusable { reason: "{draft.name.text()} has no single primary key to point to" }
  }
}

fn to_table(draft: Draft, label: Str, edit warnings: List<Problem>) -> Table {
  claim if succeeds { describes(result, draft) }
  claim (old warnings).is_prefix_of(warnings)

  var columns = List<Column>(), taken = Set<Text>(), uniques = List<Unique>()
  for column in draft.members.columns {
    name = column.name
    if not taken.add(name.identity()) {
      fail Problem {
        line: column.line,
        message: "{draft.name.text()} already has a column {name.text}",
      }
    }

    columns.push(Column { name: name.text, sql: name.sql, declared_type: column.declared_type })
  }

  for unique in draft.members.uniques {
    found = find_columns(draft, unique.columns) catch e {
      message = "A unique constraint of {draft.name.text()} is left out: {e.reason}."
      warnings.push(Problem { line: unique.line, message })
      continue
    }

    uniques.push_unique(Unique { columns: found, is_primary: unique.is_primary })
  }

  Table {
    name: label,
    sql: draft.name.sql(),
    path: draft.name.texts(),
    columns,
    uniques,
    has_unlisted_columns: draft.members.has_unlisted_columns,
  }
}

fn find_columns(draft: Draft, wanted: [Name]) -> List<ColumnId> {
  claim if succeeds { are_named(result, wanted, draft) }

  wanted.map(name => find_column(draft, name))
}

fn find_column(draft: Draft, name: Name) -> ColumnId {
  claim if succeeds {
    result < draft.members.columns.size and name.can_mean(draft.members.columns[result].name)
  }

  columns = draft.members.columns
  if columns.find_where(column => column.name.is_same(name)) is some(at) { return at }
  if columns.count(column => column.name.is_like(name)) > 1 {
    fail Unusable { reason: "{name.text} could be several columns of {draft.name.text()}" }
  }

  columns.find_where(column => column.name.is_like(name))
    else fail Unusable { reason: "{draft.name.text()} has no column {name.text}" }
}
