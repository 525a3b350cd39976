import ./outcome { table_of, uniques_of }
import ./samples { numbered }
import ./schema { Unique }

test "a table keeps the spelling that a query needs" {
  schema = from_sql(`
    CREATE TABLE a (x int); create view v as select 1;
    create table if not exists shop."Say ""Hi""" (x int); create table 'it''s' (x int)
    `).schema
  expect schema.tables.map(table => table.name) == ["a", `shop.Say "Hi"`, "it's"]
  expect schema.tables.map(table => table.sql) == ["a", `shop."Say ""Hi"""`, `"it's"`]
}

test "a table needs a name" {
  expect from_sql("create table\n(x int)") fails Problem {
    line: 2,
    message: "expected a name, but found (",
  }
}

test "quoted names that differ in case are different columns" {
  expect uniques_of(`"Id" int, id int, unique (ID), unique ("Id")`) == ["id", "Id"]
  expect outcome.warnings(`create table t ("Id", "ID", unique (id))`)
    == ["1: A unique constraint of t is left out: id could be several columns of t."]
}

test "a constraint on a missing column is left out whole, with a warning" {
  expect uniques_of("a, unique (a, b)") == []
  expect outcome.warnings("create table t (a,\nunique (a, b))")
    == ["2: A unique constraint of t is left out: t has no column b."]
}

test "a broken definition is refused" {
  expect table_of("a,\nA") fails Problem { line: 2, message: "t already has a column A" }
  expect table_of("a int(") fails Problem { line: 1, message: "this ( is never closed" }
  expect table_of("a,, b") fails Problem { line: 1, message: "expected a name" }
  expect table_of("a, unique ()") fails Problem {
    message: "expected a column in the parentheses",
    ..,
  }
}

test "a table is defined once" {
  expect from_sql("create table t (a);\ncreate table T (b)") fails Problem {
    line: 2,
    message: "T is defined twice",
  }

  loaded = from_sql("create table t (a); create table if not exists t (b)")
  expect loaded.schema.tables == [table_of("a")]
}

test "a USE doesn't tell two tables of one name apart" {
  expect from_sql("""
    USE a;
    CREATE TABLE p(id int primary key);
    USE b;
    CREATE TABLE p(id int primary key);
    """) fails Problem { line: 4, message: "p is defined twice" }
}

test "a foreign table is listed, and a virtual one with no list of columns is left out" {
  sql = """
    CREATE TABLE p(id int primary key);
    CREATE TABLE c(x int references p);
    CREATE VIRTUAL TABLE notes USING fts5(body);
    CREATE FOREIGN TABLE far(x int references p) SERVER s;
    """
  expect outcome.tables(sql) == ["p", "c", "far"] and outcome.warned_lines(sql) == [3]
  expect outcome.printed(sql, "far", "p") == "FROM far f1\nJOIN p p1\n  ON p1.id = f1.x"
}

test "a key that names no columns points to the primary key, in its order" {
  expect outcome.keys(
    "create table t (a, b, c unique, d, primary key (b, a), foreign key (c, d) references t)"
  ) == ["t(c, d) t(b, a)"]
}

test "a key that's declared twice counts once" {
  expect outcome.keys(
    "create table t (a primary key, b references t, foreign key (b) references t (a))"
  ) == ["t(b) t(a)"]
}

test "a key is the same whatever the order of its pairs, but not if they're paired another way" {
  expect outcome.keys(`
    create table t (a, b, x, y, foreign key (a, b) references t (x, y));
    alter table t add foreign key (b, a) references t (y, x);
    alter table t add foreign key (b, a) references t (x, y);
    alter table t add foreign key (a) references t (x);
    `)
    == ["t(a, b) t(x, y)", "t(b, a) t(x, y)", "t(a) t(x)"]
}

test "a key finds its table whatever the case, and with or without a schema" {
  (defined, reference, found) = each(
    ("public.p", "p", "public.p"),
    ("p", "public.p", "p"),
    (`"P"`, "p", `"P"`),
    ("dbo.p", "shop.dbo.p", "dbo.p"),
    (`"P" (x); create table p`, "P", "p"),
    (`p (x); create table "P"`, `"P"`, `"P"`),
    ("a.p (x); create table b.p", "b.p", "b.p"),
  )
  expect outcome.keys("create table {defined} (x); create table c (a references {reference} (x))")
    == ["c(a) {found}(x)"]
}

// A part of a name. PostgreSQL reads the first two alike, and other databases the first three.
table Part | sql: Str | exact: Str | folded: Str {
  small    | "a"      | "a"        | "a"
  capital  | "A"      | "a"        | "a"
  quoted   | `"A"`    | "A"        | "a"
  public   | "public" | "public"   | "public"
}

type Parts = List<Part> where 1 <= it.size <= 3
type Definitions = List<Parts> where it.size <= 8

// The rule in NOTES.md, tried on every table. Returns those that fit best.
fn best_fits(defined: [Parts], wanted: Parts) -> List<Parts> {
  exact = defined.filter(name => name.map(part => part.exact) == wanted.map(part => part.exact))
  folded = defined.filter(name => name.map(part => part.folded) == wanted.map(part => part.folded))
  loose = defined.filter(name => {
    count = min(name.size, wanted.size)
    name.last_items(count).map(part => part.folded)
        == wanted.last_items(count).map(part => part.folded)
      and (name.size > 1 or wanted.size == 1 or wanted[wanted.size - 2] == :public)
  })

  if not exact.is_empty() { exact } else if not folded.is_empty() { folded } else { loose }
}

fn dotted(name: Parts) -> Text { name.map(part => part.sql).join(".") }

test "a key finds the one table that fits best, or else none" (drawn: Definitions, wanted: Parts) {
  var defined = List<Parts>(), seen = Set<Text>(), sql = ""
  for name in drawn {
    if not seen.add(name.map(part => part.exact).join(".")) { continue }
    defined.push(name)
    sql.add("create table {dotted(name)} (x);")
  }

  schema = from_sql("{sql} create table c (y references {dotted(wanted)} (x))").schema
  best = best_fits(defined, wanted).map(name => dotted(name))
  expect schema.keys.map(key => schema.tables[key.parent].sql)
    == if best.size == 1 { best } else { [] }
}

test "a key that can't be understood is left out whole, with a warning" {
  (key, reason) = each(
    ("(a) references gone (x)", "the file doesn't define gone"),
    ("(a) references auth.p (x)", "the file doesn't define auth.p"),
    ("(a) references three.q (x)", "the file doesn't define three.q"),
    ("(a) references q (x)", "q could be several tables"),
    ("(a, z) references p (x, y)", "c has no column z"),
    ("(a, b) references p (x, z)", "p has no column z"),
    ("(a, b) references p (x)", "it has 2 columns, and points to 1"),
    ("(a) references p", "it has 1 column, and points to 2"),
    ("(a) references one.q", "one.q has no single primary key to point to"),
  )
  sql = """
    create table p (x, y, primary key (x, y)); create table one.q (x); create table two.q (x);
    create table c (a, b, foreign key {key})
    """
  expect outcome.keys(sql) == []
  expect outcome.warnings(sql) == ["2: A foreign key of c is left out: {reason}."]
}

// The file defines the tables t0 to t2, each with the columns c0 to c6. So t3 and c7 are missing.
type TableNumber = Int where 0 <= it <= 3
type ColumnNumber = Int where 0 <= it <= 7
type Pairs = List<(ColumnNumber, ColumnNumber)> where 1 <= it.size <= 7
type Spelling = bare | capitals | quoted | bracketed | backticked
data Declared { child: TableNumber, parent: TableNumber, pairs: Pairs, spelling: Spelling }

fn Spelling.of(self, name: Str) -> Text {
  match self {
    :bare => name
    :capitals => name.upper_ascii()
    :quoted => "\"{name}\""
    :bracketed => "[{name}]"
    :backticked => "`{name}`"
  }
}

fn Declared.sql(self) -> Text {
  sources = @pairs.map(pair => @spelling.of("c{pair.0}")).join(", ")
  targets = @pairs.map(pair => @spelling.of("c{pair.1}")).join(", ")
  "alter table {@spelling.of("t{@child}")} add foreign key ({sources}) "
    + "references {@spelling.of("t{@parent}")} ({targets});\n"
}

test "each key is loaded just as it's declared, or else has a warning at its line" (
  keys: List<Declared>,
) {
  var sql = "", expected = List<Text>(), warned_lines = List<Int>()
  var seen = Set<(Int, Int, List<(ColumnNumber, ColumnNumber)>)>()
  for at, key in keys {
    sql.add(key.sql())
    if key.child == 3 or key.parent == 3 or key.pairs.any(pair => pair.0 == 7 or pair.1 == 7) {
      warned_lines.push(at + 1)
    } else if seen.add((key.child, key.parent, Set.of(key.pairs).keys().sorted())) {
      sources = numbered("c", key.pairs.map(pair => Int(pair.0)))
      targets = numbered("c", key.pairs.map(pair => Int(pair.1)))
      expected.push("t{key.child}({sources}) t{key.parent}({targets})")
    }
  }

  for table in 0..3 {
    sql.add("create table t{table} (c0, c1, c2, c3, c4, c5, c6);")
  }

  expect outcome.keys(sql).sorted() == expected.sorted()
  expect outcome.warned_lines(sql) == warned_lines
}

test "ALTER TABLE adds columns, constraints and keys, even before the table is defined" {
  sql = """
    alter table only public.c add constraint k foreign key (a) references public.p(x) not valid;
    create table public.p (x int); create unlogged table public.c (a int);
    alter table public.p owner to ann;
    alter table p add primary key (x), add key by_x (x), alter column x drop default;
    alter table if exists c add column b int references p, add column if not exists a int unique;
    alter table c with check add default ((0)) for a;
    alter table c add (d int, unique (d));
    alter table c add constraint u unique using index by_d;
    """
  expect outcome.keys(sql) == ["public.c(a) public.p(x)", "public.c(b) public.p(x)"]
  table = from_sql(sql).schema.tables[1]
  expect table.columns.map(column => column.name) == ["a", "b", "d"]
  expect table.uniques == [Unique { columns: [2], is_primary: false }]
  expect outcome.warnings(sql) == []
}

test "SQL Server's one ADD covers a list of columns and constraints" {
  sql = "create table t (a int); alter table t add b int, c int, primary key (c)"
  table = from_sql(sql).schema.tables[0]
  expect table.columns.map(column => column.name) == ["a", "b", "c"]
  expect table.uniques == [Unique { columns: [2], is_primary: true }]
}

test "a unique index counts unless it's partial or on an expression" {
  table = from_sql(`
    create table t (a, b, c, d);
    create unique index one on t using btree (a desc nulls last, b) include (c);
    create unique index on only t (d);
    create unique index live on t (b) where deleted_at is null;
    create unique index folded on t (c, lower(b));
    create index plain on t (c);
    `).schema.tables[0]
  expect table.uniques.map(unique => table.column_names(unique.columns)) == ["a, b", "d"]
}

test "a drop or a rename is refused after its table is defined, and harmless before" {
  change = each(
    "drop table if exists other, t",
    "rename table t to u",
    "alter table t drop constraint k",
    "alter table t add b int, rename column a to c",
    "alter table t change a b int",
    "drop index if exists public.by_a",
    "drop index k on t",
    "alter index by_a rename to by_b",
    "exec sp_rename 't.a', 'b', 'COLUMN'",
    "execute sys.sp_rename @objname = N'[dbo].[t]', @newname = N'u'",
  )
  definition = "create table t (a); create unique index by_a on t (a)"
  expect from_sql("{definition};\n{change}") fails Problem { line: 2, .. }
  expect from_sql("{change};\n{definition}; drop index plain").schema.tables.size == 1
}

test "a table whose schema is dropped isn't listed as if it were there" {
  expect from_sql("create table old.t (a);\ndrop schema old cascade") fails Problem { line: 2, .. }
}

test "whatever else is left out has a warning" {
  (sql, warning) = each(
    ("create table u as select 1", "The table u is left out: it has no list of columns."),
    ("create table u (like t)", "The columns that u takes from another table are left out."),
    (
      "create table u (b) inherits (t)",
      "The columns that u takes from another table are left out.",
    ),
    (
      "alter table u add foreign key (a) references t",
      "What this adds to u is left out: the file doesn't define u.",
    ),
    (
      "alter table t modify a int references t",
      "A foreign key is left out: this way of declaring it isn't understood.",
    ),
    (
      "do 'begin alter table t add b int REFERENCES t; end'",
      "A foreign key is left out: this way of declaring it isn't understood.",
    ),
  )
  expect outcome.warnings("create table t (a primary key);\n{sql}") == ["2: {warning}"]
}

test "a key that isn't understood has a warning, whatever else its statement says" {
  sql = each(
    "alter table t modify a int references t\ngrant select on t to ann",
    "alter table t modify revoke int references t",
    "exec('alter table t add foreign key (a) references t')",
    "if 1 = 1 execute sp_executesql N'ALTER TABLE t ADD b int REFERENCES t'",
    `do E'begin alter table t add b int\nreferences t; end'`,
    "create temporary table u (b references t)",
    "set @sql = 'alter table t add foreign key (a) references t (a)'",
  )
  expect outcome.warnings("create table t (a primary key);\n{sql}")
    == ["2: A foreign key is left out: this way of declaring it isn't understood."]
}

test "a privilege or a remark isn't taken for a key" {
  sql = each(
    "grant select, references, insert on t to ann",
    "revoke references (a) on t from ann",
    "deny references to ann",
    "alter default privileges revoke references on tables from ann",
    "exec sp_addextendedproperty N'MS_Description', N'This table references t'",
    "insert into log values ('alter table t add b int references t')",
    "create function f() returns void as $$ alter table t add b int references t $$",
  )
  expect outcome.warnings("create table t (a primary key);\n{sql}") == []
}

test "a name that has REFERENCES in it isn't taken for a key" {
  code = "create table " + each("preferences", "job_references", "references_log") + " (a)"
  expect outcome.warnings(each("do $$ begin {code}; end $$", "exec('{code}')")) == []
}

test "IF NOT EXISTS skips a column that's there, but not the others that are added with it" {
  expect outcome.keys(`
    create table t (a primary key, b);
    alter table t add if not exists (b int references t, c int references t)
    `)
    == ["t(c) t(a)"]
}

test "statements that define no table are passed over" {
  loaded = from_sql(`
    create temporary table a (x); create table #b (x); create view v as select 1;
    grant references on t to ann; insert into t values ('references'); alter table v owner to ann;
    `)
  expect loaded.schema.tables.is_empty() and loaded.warnings.is_empty()
}

test "a PostgreSQL dump, whose only schema is printed but not shown" {
  sql = `
    \restrict abc123
    SET standard_conforming_strings = on;
    SELECT pg_catalog.set_config('search_path', '', false);
    CREATE FUNCTION public.reset() RETURNS void LANGUAGE plpgsql AS $$
    BEGIN
      ALTER TABLE public."User" DROP CONSTRAINT user_pkey;
    END $$;
    CREATE TABLE public."User" (
        id bigint NOT NULL,
        tags character varying(20)[] DEFAULT '{}'::character varying[],
        "invitedBy" bigint,
        CONSTRAINT positive CHECK ((id > 0))
    );
    ALTER TABLE public."User" OWNER TO shop;
    COMMENT ON COLUMN public."User".id IS 'references C:\';
    ALTER TABLE public."User" ALTER COLUMN id ADD GENERATED ALWAYS AS IDENTITY (
        SEQUENCE NAME public.user_id_seq START WITH 1
    );
    ALTER TABLE ONLY public."User"
        ADD CONSTRAINT user_pkey PRIMARY KEY (id);
    ALTER TABLE ONLY public."User"
        ADD CONSTRAINT invited FOREIGN KEY ("invitedBy") REFERENCES public."User"(id) DEFERRABLE;
    `
  table = from_sql(sql).schema.tables[0]
  expect table.name == "User" and table.sql == `public."User"`
  expect table.columns.map(column => column.declared_type)
    == ["bigint", "character varying(20)[]", "bigint"]
  expect table.uniques == [Unique { columns: [0], is_primary: true }]
  expect outcome.keys(sql) == [`public."User"(invitedBy) public."User"(id)`]
    and outcome.warnings(sql) == []
}

test "a MySQL dump" {
  sql = """
    /*!40101 SET NAMES utf8mb4 */;
    DROP TABLE IF EXISTS `order`;
    CREATE TABLE `order` (
      `id` int unsigned NOT NULL AUTO_INCREMENT COMMENT 'it\\'s unique',
      `key` enum('a','b') CHARACTER SET utf8mb4 DEFAULT NULL,
      `parent_id` int unsigned,
      PRIMARY KEY (`id`) USING BTREE,
      KEY `by_parent` (`parent_id`),
      CONSTRAINT `fk` FOREIGN KEY (`parent_id`) REFERENCES `order` (`id`) ON DELETE CASCADE
    ) ENGINE=InnoDB DEFAULT CHARSET=utf8mb4;
    INSERT INTO `order` VALUES (1,'a\\';',NULL);
    """
  table = from_sql(sql).schema.tables[0]
  expect table.name == "order" and table.sql == "`order`"
  expect table.uniques == [Unique { columns: [0], is_primary: true }]
  expect table.columns.map(column => column.declared_type)
    == ["int unsigned", "enum('a','b')", "int unsigned"]
  expect outcome.keys(sql) == ["`order`(parent_id) `order`(id)"] and outcome.warnings(sql) == []
}

test "the words of a # comment are never taken for a constraint" {
  expect uniques_of("a int # not unique\n") fails Problem {
    line: 1,
    message: "expected a column or a constraint, but found #",
  }
}

test "a SQL Server script" {
  sql = `
    SET ANSI_NULLS ON
    GO
    CREATE TABLE [dbo].[Order Lines](
      [Id] [int] IDENTITY(1,1) NOT NULL,
      [Next] [int] NULL,
      CONSTRAINT [PK] PRIMARY KEY CLUSTERED ([Id] ASC) WITH (PAD_INDEX = OFF) ON [PRIMARY]
    ) ON [PRIMARY]
    GO
    ALTER TABLE [dbo].[Order Lines] WITH CHECK ADD CONSTRAINT [FK] FOREIGN KEY([Next])
    REFERENCES [dbo].[Order Lines] ([Id])
    GO
    ALTER TABLE [dbo].[Order Lines] CHECK CONSTRAINT [FK]
    GO
    `
  table = from_sql(sql).schema.tables[0]
  expect table.name == "Order Lines" and table.sql == "[dbo].[Order Lines]"
  expect table.uniques == [Unique { columns: [0], is_primary: true }]
  expect outcome.keys(sql) == ["[dbo].[Order Lines](Next) [dbo].[Order Lines](Id)"]
    and outcome.warnings(sql) == []
}

const fragments = "create table t|create table t (a|alter table t|create unique index|drop index|"
  + "create temp table|select|into|rename to|create index|if not exists|constraint|alter index|"
  + "set standard_conforming_strings =|create procedure|"
  + "create view t|create materialized view|create definer =|drop view|alter view t|"
  + "do|exec|set @|use|drop schema|alter schema|transfer|sp_rename|#|$a$|comment|engine|"
  + "add|on|(|)|,|;|a|t|é|.|primary key|unique|foreign key|references|key|10|"
  + "'|\"|`|[|]|$$|/*|*/|/*!|\n|go|delimiter|\\|E'"

test "any jumble of SQL is read or refused, at a line that it has" (picks: List<u8>) {
  choices = fragments.split('|').list()
  sql = picks.map(pick => choices[pick % choices.size]).join(" ")
  _ = from_sql(sql) catch problem {
    expect 1 <= problem.line <= sql.count("\n") + 1
    return
  }
}
