// Gathers a draft of each table from the statements that define it and add to it.
import ./indexes { Indexes }
import ./load_rules { adds_nothing, gathers, is_extended, is_gathered, is_kept, is_repeated, warns }
import ./members { Members }
import ./names { TableName }
import ./namespace { Namespace, Purpose }
import ./problem { Problem }
import ./stand_ins
import ./statements { Definition, Position, Statement }
import ./temporary { TableNames }

// A table whose names haven't been looked up yet.
pub data Draft { name: TableName, members: Members }

// A table's number in the namespace is that of its draft.
pub type Catalog {
  pub readonly drafts: List<Draft> = [],
  pub readonly namespace: Namespace = Namespace.new(),
}
  claim @namespace.listed.names.size == @drafts.size
  claim every number, draft in @drafts { @namespace.listed.names[number] == draft.name }

pub fn Catalog.gather(script: [Statement], edit warnings: List<Problem>) -> Catalog {
  claim if succeeds { gathers(result.drafts, script, warnings) }
  claim (old warnings).is_prefix_of(warnings)

  var catalog = Catalog {}, table_names = TableNames.new(), indexes = Indexes.new()
  about_stand_ins = stand_ins.find(script)
  for position, statement in script {
    invariant every draft in catalog.drafts {
      any done in script[..position] {
        done.action is :create_table(created) and created.table == draft.name
      }
    }

    invariant every index, done in script[..position] {
      done.action is :add_to_table(_)
        or is_gathered(done, catalog.drafts, warnings)
        or is_repeated(done, script[..index])
    }

    table_names.follow(statement)
    if about_stand_ins.has(position) { continue }
    if statement.omission() is some(warning) { warnings.push(warning) }
    for table in indexes.follow(position, statement, catalog.namespace, table_names) {
      catalog.refuse_change(statement.line, table)
    }

    catalog.namespace.follow_unlisted(position, statement)
    match statement.action {
      :create_table(created) => catalog.define(statement.line, created)
      :drop_table(table) | :change_table(table) => catalog.refuse_change(statement.line, table)
      else => {}
    }
  }

  warnings.extend(indexes.warnings)

  // Additions come second, since one may be above its table, or have an index that's dropped below.
  for position, statement in script {
    invariant adds_nothing(catalog.drafts, script)
    invariant every index, done in script {
      (done.action is :add_to_table(_) and index >= position)
        or is_gathered(done, catalog.drafts, warnings)
        or is_repeated(done, script[..index])
    }

    :add_to_table(added) = statement.action else continue
    if about_stand_ins.has(position) or indexes.voids(position, added.members) { continue }
    catalog.extend(position, statement.line, added, edit warnings)
  }

  catalog
}

fn Catalog.define(edit self, line: Int, created: Definition) {
  claim if succeeds {
    @drafts == old @drafts + [Draft { name: created.table, members: created.members }]
      or (created.only_if_new
        and @drafts == old @drafts
        and any draft in @drafts { created.table.can_mean(draft.name) })
  }

  name = created.table
  if @namespace.list(name) {
    @drafts.push(Draft { name, members: created.members })
  } else if not created.only_if_new {
    fail Problem { line, message: "{name.text()} is defined twice" }
  }
}

// Dumps often drop a table before they define it, which is harmless. But passing over a later drop
// would leave keys and constraints that the database no longer has.
fn Catalog.refuse_change(self, line: Int, table: TableName) {
  if @namespace.possible_tables(table).is_empty() { return }
  message = "this drops or renames all or part of {table.text()}, which is defined above. "
    + "Open a dump of the schema as it is now"
  fail Problem { line, message }
}

fn Catalog.extend(
  edit self,
  position: Position,
  line: Int,
  addition: Definition,
  edit warnings: List<Problem>,
) {
  claim (old warnings).is_prefix_of(warnings)
  claim addition.only_if_new or is_kept(addition, @drafts) or warns(warnings, line)
  claim @drafts.size == old @drafts.size
  claim every number, draft in @drafts {
    draft == (old @drafts)[number] or is_extended(draft, (old @drafts)[number], addition)
  }

  added = addition.members
  number = @namespace.find(addition.table, Purpose.of(added), position) catch e {
    if added.has_only_index_names() { return }
    message = "What this adds to {addition.table.text()} is left out: {e.reason}."
    return warnings.push(Problem { line, message })
  }

  edit members = @drafts[number].members
  if addition.only_if_new and added.shares_a_column_with(members) { return }
  members.columns.extend(added.columns)
  members.uniques.extend(added.uniques)
  members.keys.extend(added.keys)
}
