// Pieces of SQL that the tests of several modules build their files from.

pub const tables =
  "create table p (id int primary key); create table t (a int); create table u (a int)"

pub table Piece      | sql: Str {
  new_table          | "create table v (a int references p, b int unique)"
  new_column         | "alter table t add b int"
  new_key            | "alter table u add constraint k foreign key (a) references p (id)"
  new_unique         | "alter table t add unique (a)"
  new_index          | "create unique index k on u (a)"
  partial_index      | "create unique index live on t (a) where a > 0"
  plain_index        | "create index plain on t (a)"
  dropped_table      | "drop table u"
  dropped_index      | "drop index k on u"
  dropped_constraint | "alter table u drop constraint k"
  query              | "select a, id from t, p where a = id"
  privilege          | "grant create table, alter to ann"
}

// SQL Server accepts any of these between two statements.
pub table Joint | sql: Str {
  semicolon     | ";"
  space         | " "
  line          | "\n"
  batch         | "\nGO\n"
  condition     | "\nif not exists (select 1 from sys.objects where name = 'k') "
  block         | " if 1 = 1 begin "
}

pub type Pieces = List<(Joint, Piece)> where it.size <= 5

// The ways to have the database run some code.
pub type Runner =
  | block
  | quoted_block
  | nested
  | exec
  | after_create
  | executesql
  | variable
  | selected
  | prepared

pub fn Runner.of(self, code: Str) -> Text {
  string = "'{code.replace("'", "''")}'"
  match self {
    :block => "do $$ begin if true then {code}; end if; end $$"
    :quoted_block => "do language plpgsql 'begin {code.replace("'", "''")}; end'"
    :nested => "do $body$ declare n int; begin\n execute {string}; end $body$"
    :exec => "if 1 = 1 exec({string})"
    :after_create => "create index plain on t (a) exec({string})"
    :executesql => "exec sp_executesql N{string}"
    :variable => "if 1 = 1 set @sql = {string}"
    :selected => "select @sql = N{string}"
    :prepared => "prepare step from {string}"
  }
}

pub const table_a = "create table a(id int primary key);"
pub const table_b = "create table b(id int, a_id int references a);"

// Returns `c0, c1, c2` for the numbers 0, 1 and 2.
pub fn numbered(letter: Str, numbers: [Int]) -> Text {
  numbers.map(at => "{letter}{at}").join(", ")
}
