import ./load
import ./outcome { schema_of }
import ./problem { Problem }
import ./samples { Runner, tables }

test "a drop or a rename is refused however it's run, but only after its table is defined" {
  change = each(Runner.all).of(
    each(
      "drop table u",
      "alter table u drop constraint k",
      "alter table u rename to w",
      "drop index k",
      "exec sp_rename 'u', 'w'",
    )
  )
  definitions = "{tables}; create unique index k on u (a)"
  expect load.from_sql("{definitions};\n{change}") fails Problem { line: 2, .. }
  expect load.from_sql("{change};\n{definitions}") == load.from_sql(definitions)
}

test "a key has a warning however it's run" {
  code = each(Runner.all).of("alter table t add foreign key (a) references p")
  loaded = load.from_sql("{tables};\n{code}")
  expect loaded.schema == schema_of(tables) and loaded.warnings.map(each => each.line) == [2]
}

test "a string that doesn't run with the file drops nothing" {
  sql = each(
    "insert into log values ('drop table t')",
    "update log set note = 'drop table t'",
    "comment on table t is 'drop table t'",
    "exec sp_addextendedproperty N'MS_Description', N'Never drop table t'",
    "do $$ begin raise notice 'drop table t'; end $$",
    "create function f() returns void as $$ begin execute 'drop table t'; end $$",
    "exec sp_executesql N'create procedure p as begin select 1;\ndrop table t; end'",
    "create definer = ann procedure p() prepare step from 'drop table t'",
    "exec('alter table ' + @name + ' drop constraint [k')",
  )
  expect load.from_sql("{tables}; {sql}") == load.from_sql(tables)
}

test "a constraint that's dropped in a DO block isn't relied on" {
  expect load.from_sql("""
    create table t (a int constraint k unique);
    DO $$ BEGIN ALTER TABLE t DROP CONSTRAINT k; END $$;
    """) fails Problem { line: 2, .. }
}

test "a key in a string has a warning, though no semicolon comes before its EXEC" {
  expect outcome.warnings(
    "create table t (a primary key)\nexec('alter table t add b int references t')"
  ) == ["1: A foreign key is left out: this way of declaring it isn't understood."]
}
