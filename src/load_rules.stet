// What the loader's claims mean. A statement's names become a draft's, and those become positions.
import ./catalog { Draft }
import ./load { Loaded }
import ./members { KeyDef }
import ./names { Name, TableName }
import ./problem { Problem }
import ./schema { ColumnId, ForeignKey, Schema, Table }
import ./statements { Definition, Statement }

// The schema has the statements' keys and unique constraints, whole, and none that they don't have.
pub spec fn is_faithful(loaded: Loaded, statements: [Statement]) -> Bool {
  any drafts: List<Draft> {
    gathers(drafts, statements, loaded.warnings) and builds(loaded.schema, drafts, loaded.warnings)
  }
}

// The first half, from statements to drafts.
pub spec fn gathers(drafts: [Draft], statements: [Statement], warnings: [Problem]) -> Bool {
  adds_nothing(drafts, statements) and every at, statement in statements {
    is_gathered(statement, drafts, warnings) or is_repeated(statement, statements[..at])
  }
}

// The second half, from drafts to the schema. No key is made up, or dropped in silence.
pub spec fn builds(schema: Schema, drafts: [Draft], warnings: [Problem]) -> Bool {
  schema.tables.size == drafts.size
    and (every at, draft in drafts { describes(schema.tables[at], draft) })
    and (every key in schema.keys { is_declared(key, drafts) })
    and every child, draft in drafts {
      every declared in draft.members.keys {
        has_key(schema.keys, drafts, child, declared) or warns(warnings, declared.line)
      }
    }
}

pub spec fn is_extended(draft: Draft, before: Draft, added: Definition) -> Bool {
  draft.name == before.name
    and added.table.can_mean(draft.name)
    and draft.members.keys == before.members.keys + added.members.keys
    and draft.members.uniques == before.members.uniques + added.members.uniques
}

pub spec fn warns(warnings: [Problem], line: Int) -> Bool {
  any warning in warnings { warning.line == line }
}

// Only these two kinds of statement declare keys and unique constraints.
spec fn declared_by(statement: Statement) -> Definition? {
  match statement.action {
    :create_table(definition) | :add_to_table(definition) => definition
    else => none
  }
}

// Each of a draft's keys and unique constraints is from a statement about its table.
pub spec fn adds_nothing(drafts: [Draft], statements: [Statement]) -> Bool {
  every draft in drafts {
    (every key in draft.members.keys {
      any statement in statements {
        declared_by(statement) is some(declared)
          and declared.table.can_mean(draft.name)
          and declared.members.keys.has(key)
      }
    })
      and every unique in draft.members.uniques {
        any statement in statements {
          declared_by(statement) is some(declared)
            and declared.table.can_mean(draft.name)
            and declared.members.uniques.has(unique)
        }
      }
  }
}

// This is a CREATE TABLE IF NOT EXISTS, of a table that's defined already.
pub spec fn is_repeated(statement: Statement, earlier: [Statement]) -> Bool {
  statement.action is :create_table(created)
    and created.only_if_new
    and is_defined(created.table, earlier)
}

spec fn is_defined(table: TableName, statements: [Statement]) -> Bool {
  any statement in statements {
    statement.action is :create_table(created) and table.can_mean(created.table)
  }
}

// The statement's keys are in its table's draft, unless it has a warning or is ADD IF NOT EXISTS.
pub spec fn is_gathered(statement: Statement, drafts: [Draft], warnings: [Problem]) -> Bool {
  match statement.action {
    :create_table(created) => is_kept(created, drafts) or warns(warnings, statement.line)
    :add_to_table(added) =>
      added.only_if_new or is_kept(added, drafts) or warns(warnings, statement.line)
    else => true
  }
}

pub spec fn is_kept(declared: Definition, drafts: [Draft]) -> Bool {
  declared.members.keys.size == 0 or any draft in drafts {
    declared.table.can_mean(draft.name)
      and every key in declared.members.keys { draft.members.keys.has(key) }
  }
}

// The table has the draft's name, its columns in order, and only unique constraints that the draft
// has.
pub spec fn describes(table: Table, draft: Draft) -> Bool {
  (if draft.name.sql() returns sql { table.sql == sql })
    and table.columns.size == draft.members.columns.size
    and (every at, column in draft.members.columns { table.columns[at].sql == column.name.sql })
    and every unique in table.uniques {
      any declared in draft.members.uniques { are_named(unique.columns, declared.columns, draft) }
    }
}

// There's one of the draft's columns for each name, in order, and it has that name.
pub spec fn are_named(columns: [ColumnId], wanted: [Name], draft: Draft) -> Bool {
  columns.size == wanted.size and every at, column in columns {
    column < draft.members.columns.size and wanted[at].can_mean(draft.members.columns[column].name)
  }
}

// The key is the one that this child declares: the same parent, and the same columns pair by pair.
pub spec fn resolves(key: ForeignKey, drafts: [Draft], child: Int, declared: KeyDef) -> Bool {
  if Int(key.child) != child or child >= drafts.size or Int(key.parent) >= drafts.size {
    return false
  }

  parent = drafts[Int(key.parent)]
  targets = key.pairs.map(pair => pair.parent)
  declared.parent.can_mean(parent.name)
    and are_named(key.pairs.map(pair => pair.child), declared.columns, drafts[child])
    and if declared.parent_columns is some(wanted) {
      are_named(targets, wanted, parent)
    } else {
      any unique in parent.members.uniques {
        unique.is_primary and are_named(targets, unique.columns, parent)
      }
    }
}

pub spec fn is_declared(key: ForeignKey, drafts: [Draft]) -> Bool {
  child = Int(key.child)
  child < drafts.size
    and any declared in drafts[child].members.keys { resolves(key, drafts, child, declared) }
}

// One of the keys is the declared one, though its pairs may be in another order.
pub spec fn has_key(keys: [ForeignKey], drafts: [Draft], child: Int, declared: KeyDef) -> Bool {
  any key: ForeignKey {
    resolves(key, drafts, child, declared) and any kept in keys { joins_alike(kept, key) }
  }
}

spec fn joins_alike(a: ForeignKey, b: ForeignKey) -> Bool {
  a.child == b.child
    and a.parent == b.parent
    and (every pair in a.pairs { b.pairs.has(pair) })
    and every pair in b.pairs { a.pairs.has(pair) }
}
