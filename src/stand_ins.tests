// These tests are about the tables that an export defines in place of its views.
import ./load
import ./outcome
import ./problem { Problem }

const export = """
  CREATE TABLE jobs(id int primary key, cron text) ENGINE=InnoDB;
  CREATE TABLE `due` (`id` int);
  CREATE TABLE runs(job_id int, FOREIGN KEY (job_id) REFERENCES jobs (id)) ENGINE=InnoDB;
  DROP TABLE IF EXISTS `due`;
  CREATE ALGORITHM=UNDEFINED DEFINER=`root`@`%` SQL SECURITY DEFINER VIEW `due` AS SELECT id FROM jobs;
  """

test "an export opens without the table that stands in for its view" {
  expect outcome.tables(export) == ["jobs", "runs"] and outcome.warned_lines(export) == []
  expect outcome.printed(export, "runs", "jobs")
    == "FROM runs r1\nJOIN jobs j1\n  ON j1.id = r1.job_id"
}

test "the drop is refused if no view follows, or the table has a primary key" {
  sql = each(export.lines()[..4].join("\n"), export.replace("`id` int", "`id` int primary key"))
  expect load.from_sql(sql) fails Problem { line: 4, .. }
}

// What may follow the definitions of the tables p and t.
table Event   | sql: Str {
  new_column  | "alter table t add column if not exists y int"
  unique      | "create unique index on t (x)"
  key_from    | "alter table t add foreign key (x) references p"
  key_to      | "alter table p add foreign key (id) references T (x)"
  drop        | "drop table if exists t"
  drop_column | "alter table t drop column x"
  drop_other  | "drop table p"
  view        | "create view t as select 1 x"
  other_view  | "create view s.t as select 1 x"
}

// A model of the rule in NOTES.md. What's added after the view is the view's.
fn is_stand_in(events: [Event]) -> Bool {
  dropped = events.find(:drop) else return false
  replaced = dropped + (events[dropped..].find(:view) else return false)
  not (events[..replaced].any(event => event is :unique | :key_from)
    or events[replaced..].has(:drop)
    or events.any(event => event is :key_to | :drop_column))
}

fn check_events(events: [Event]) {
  start = "create table p (id int primary key); create table t (x int);\n"
  sql = start + events.map(event => event.sql).join(";\n")
  is_left_out = is_stand_in(events)
  refused = events.find_where(event => {
    event == :drop_other or (event is :drop | :drop_column and not is_left_out)
  })

  if refused is some(at) {
    expect load.from_sql(sql) fails Problem { line: at + 2, .. }
  } else {
    expect outcome.tables(sql).join(" ") == if is_left_out { "p" } else { "p t" }
  }
}

test "a drop is refused unless it's of a stand-in" (events: List<Event>) { check_events(events) }

test "a drop is refused unless it's of a stand-in, in every history of four events" {
  for a in Event.all {
    for b in Event.all {
      for c in Event.all {
        for d in Event.all { check_events([a, b, c, d]) }
      }
    }
  }
}

test "a file means the same with a stand-in as without, however that's written" {
  name = each("t", "`shop`.`t`")
  stand_in = each(
    "drop table if exists {name}; drop view if exists {name}; create table {name} (x int, key k (x))",
    "create table if not exists {name} (); create table if not exists {name} (x int)",
    "create table {name} (x int); alter table {name} add y int",
    "create table {name} " + each("(like p)", "as select 1 x"),
  )
  view = each(
    "create or replace view " + each(name, "T"),
    "create materialized view {name}",
    "create algorithm = merge definer = "
      + each("current_user()", "'a'@'%'", "a@10.0.0.1")
      + " view {name}",
  )
  tables = "create table p (id int primary key); create table c (x int references p)"
  drop = "drop table {name}; drop view if exists {name}; use shop"
  expect load.from_sql("{stand_in}; {tables}; {drop}; {view} as select 1") == load.from_sql(tables)
}

test "a stand-in leaves another schema's table of its name alone" {
  others = "create table p (id int primary key); create table s.t (x int references p)"
  stand_in =
    "create table t (x int); alter table t add y int; drop table t; create view t as select 1"
  expect load.from_sql("{others}; {stand_in}") == load.from_sql(others)
  indexed = "{others}; {stand_in};\ncreate unique index on t (x)"
  expect outcome.unique_in(indexed, "x") == [] and outcome.warned_lines(indexed) == [2]
}

test "a table is no stand-in if a key could point to it, or it's defined again before the view" {
  (before, between) = each(
    ("create table t (x); create table s.c (y references t (x))", ""),
    (
      "create table t (x); create table s.c (y); alter table c add foreign key (y) references t (x)",
      "",
    ),
    ("", "create table {each("", "if not exists")} s.t (x);"),
  )
  sql = "{before}; create table s.t (x);\ndrop table s.t;\n{between} create view s.t as select 1"
  expect load.from_sql(sql) fails Problem { line: 2, .. }
}

test "a table is no stand-in if the drop or the view may be in another schema" {
  (dropped, view) = each(("t", each("t", "raw.t")), ("raw.t", "t"))
  sql = "create table raw.t (x);\ndrop table if exists {dropped}; create view {view} as select 1"
  expect load.from_sql(sql) fails Problem { line: 2, .. }
}

test "a drop that could be another table's is refused" {
  tables = "create table a.s.t (x); create table b.s.t (x unique)"
  sql = "{tables};\ndrop table s.t; create view a.s.t as select 1"
  expect load.from_sql(sql) fails Problem { line: 2, .. }
}
