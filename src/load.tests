import ./outcome { table_of }
import ./schema { Unique }

test "a broken definition is refused" {
  expect table_of("a,\nA") fails Problem { line: 2, message: "t already has a column A" }
  expect table_of("a int(") fails Problem { line: 1, message: "this ( is never closed" }
  expect table_of("a,, b") fails Problem { line: 1, message: "expected a name" }
  expect table_of("a, unique ()") fails Problem {
    message: "expected a column in the parentheses",
    ..,
  }
}

test "a table, columns or a key that's left out has a warning that says why" {
  (sql, warning) = each(
    ("create table u as select 1", "The table u is left out: it has no list of columns."),
    ("create table u (like t)", "The columns that u takes from another table are left out."),
    (
      "create table u (b) inherits (t)",
      "The columns that u takes from another table are left out.",
    ),
    (
      "alter table u add foreign key (a) references t",
      "What this adds to u is left out: the file doesn't define u.",
    ),
    (
      "alter table t modify a int references t",
      "A foreign key is left out: this way of declaring it isn't understood.",
    ),
    (
      "do 'begin alter table t add b int REFERENCES t; end'",
      "A foreign key is left out: this way of declaring it isn't understood.",
    ),
  )
  expect outcome.warnings("create table t (a primary key);\n{sql}") == ["2: {warning}"]
}

test "a PostgreSQL dump opens, and its only schema is printed but not shown" {
  sql = `
    \restrict abc123
    SET standard_conforming_strings = on;
    SELECT pg_catalog.set_config('search_path', '', false);
    CREATE FUNCTION public.reset() RETURNS void LANGUAGE plpgsql AS $$
    BEGIN
      ALTER TABLE public."User" DROP CONSTRAINT user_pkey;
    END $$;
    CREATE TABLE public."User" (
        id bigint NOT NULL,
        tags character varying(20)[] DEFAULT '{}'::character varying[],
        "invitedBy" bigint,
        CONSTRAINT positive CHECK ((id > 0))
    );
    ALTER TABLE public."User" OWNER TO shop;
    COMMENT ON COLUMN public."User".id IS 'references C:\';
    ALTER TABLE public."User" ALTER COLUMN id ADD GENERATED ALWAYS AS IDENTITY (
        SEQUENCE NAME public.user_id_seq START WITH 1
    );
    ALTER TABLE ONLY public."User"
        ADD CONSTRAINT user_pkey PRIMARY KEY (id);
    ALTER TABLE ONLY public."User"
        ADD CONSTRAINT invited FOREIGN KEY ("invitedBy") REFERENCES public."User"(id) DEFERRABLE;
    `
  table = from_sql(sql).schema.tables[0]
  expect table.name == "User" and table.sql == `public."User"`
  expect table.columns.map(column => column.declared_type)
    == ["bigint", "character varying(20)[]", "bigint"]
  expect table.uniques == [Unique { columns: [0], is_primary: true }]
  expect outcome.keys(sql) == [`public."User"(invitedBy) public."User"(id)`]
    and outcome.warnings(sql) == []
}

test "a MySQL dump opens" {
  sql = """
    /*!40101 SET NAMES utf8mb4 */;
    DROP TABLE IF EXISTS `order`;
    CREATE TABLE `order` (
      `id` int unsigned NOT NULL AUTO_INCREMENT COMMENT 'it\\'s unique',
      `key` enum('a','b') CHARACTER SET utf8mb4 DEFAULT NULL,
      `parent_id` int unsigned,
      PRIMARY KEY (`id`) USING BTREE,
      KEY `by_parent` (`parent_id`),
      CONSTRAINT `fk` FOREIGN KEY (`parent_id`) REFERENCES `order` (`id`) ON DELETE CASCADE
    ) ENGINE=InnoDB DEFAULT CHARSET=utf8mb4;
    INSERT INTO `order` VALUES (1,'a\\';',NULL);
    """
  table = from_sql(sql).schema.tables[0]
  expect table.name == "order" and table.sql == "`order`"
  expect table.uniques == [Unique { columns: [0], is_primary: true }]
  expect table.columns.map(column => column.declared_type)
    == ["int unsigned", "enum('a','b')", "int unsigned"]
  expect outcome.keys(sql) == ["`order`(parent_id) `order`(id)"] and outcome.warnings(sql) == []
}

test "a SQL Server script opens" {
  sql = `
    SET ANSI_NULLS ON
    GO
    CREATE TABLE [dbo].[Order Lines](
      [Id] [int] IDENTITY(1,1) NOT NULL,
      [Next] [int] NULL,
      CONSTRAINT [PK] PRIMARY KEY CLUSTERED ([Id] ASC) WITH (PAD_INDEX = OFF) ON [PRIMARY]
    ) ON [PRIMARY]
    GO
    ALTER TABLE [dbo].[Order Lines] WITH CHECK ADD CONSTRAINT [FK] FOREIGN KEY([Next])
    REFERENCES [dbo].[Order Lines] ([Id])
    GO
    ALTER TABLE [dbo].[Order Lines] CHECK CONSTRAINT [FK]
    GO
    `
  table = from_sql(sql).schema.tables[0]
  expect table.name == "Order Lines" and table.sql == "[dbo].[Order Lines]"
  expect table.uniques == [Unique { columns: [0], is_primary: true }]
  expect outcome.keys(sql) == ["[dbo].[Order Lines](Next) [dbo].[Order Lines](Id)"]
    and outcome.warnings(sql) == []
}

const fragments = "create table t|create table t (a|alter table t|create unique index|drop index|"
  + "create temp table|select|into|rename to|create index|if not exists|constraint|alter index|"
  + "set standard_conforming_strings =|create procedure|"
  + "create view t|create materialized view|create definer =|drop view|alter view t|"
  + "do|exec|set @|use|drop schema|alter schema|transfer|sp_rename|#|$a$|comment|engine|"
  + "add|on|(|)|,|;|a|t|é|.|primary key|unique|foreign key|references|key|10|"
  + "'|\"|`|[|]|$$|/*|*/|/*!|\n|go|delimiter|\\|E'"

test "any jumble of SQL is read or refused, at a line that it has" (picks: List<u8>) {
  choices = fragments.split('|').list()
  sql = picks.map(pick => choices[pick % choices.size]).join(" ")
  _ = from_sql(sql) catch problem {
    expect 1 <= problem.line <= sql.count("\n") + 1
    return
  }
}
