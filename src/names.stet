// Names as a SQL file writes them.
import ./tokens { Token }

// `text` is for people to read. `sql` keeps the file's quotes, so that the database which the file
// came from reads it as the same name.
pub data Name { text: Text, sql: Text }

pub fn Name.of(token: Token) -> Name {
  if token.kind == :word { return Name { text: token.text, sql: token.text } }
  quote = token.text[token.text.size - 1..]
  text = token.text[1..token.text.size - 1].replace(quote.repeat(2), quote)

  // SQLite accepts a string where a name is declared, but in a join it would be a string.
  sql: Text = if token.kind == :string {
    "\"" + text.replace("\"", "\"\"") + "\""
  } else {
    token.text
  }

  Name { text, sql }
}

// The name as PostgreSQL reads it, where quotes make the case matter.
pub fn Name.identity(self) -> Text {
  if @sql == @text { @text.lower_ascii() } else { @text }
}

pub fn Name.is_same(self, other: Name) -> Bool {
  @is_like(other) and @identity() == other.identity()
}

// Most other databases ignore case even inside quotes.
pub fn Name.is_like(self, other: Name) -> Bool { @text.equals_no_case_ascii(other.text) }

// For claims, this is the least that any database asks of a reference to a name.
pub spec fn Name.can_mean(self, defined: Name) -> Bool {
  defined.text.bytes.equals_no_case_ascii(@text.bytes)
}

// In `shop.public.orders`, the qualifiers are `shop` and `public`. Views and indexes are named in
// the same way as tables.
pub data TableName { qualifiers: List<Name>, name: Name }

fn TableName.parts(self) -> List<Name> { @qualifiers + [@name] }

pub fn TableName.texts(self) -> List<Text> { @parts().map(part => part.text) }

pub fn TableName.text(self) -> Text { @texts().join(".") }

pub fn TableName.sql(self) -> Text { @parts().map(part => part.sql).join(".") }

// The qualifiers and then the name, in lower case.
pub fn TableName.path(self) -> List<Text> { @parts().map(part => part.text.lower_ascii()) }

pub fn TableName.is_beside(self, other: TableName) -> Bool {
  @qualifiers.map(part => part.identity()) == other.qualifiers.map(part => part.identity())
}

// Returns this name in the other's schema, unless it gives one of its own.
pub fn TableName.in_schema_of(self, other: TableName) -> TableName {
  if @qualifiers.is_empty() { TableName { ..other, name: @name } } else { self }
}

pub const default_schemas: List<Str> = ["public", "dbo", "main"]

// Returns the schemas and databases that may hold this table, in lower case.
pub fn TableName.places(self) -> List<Text> {
  if @qualifiers.is_empty() { return default_schemas.map(name => "{name}") }
  @qualifiers.map(part => part.text.lower_ascii())
}

pub const temporary_schema = "pg_temp"

pub fn TableName.temporary(name: Name) -> TableName {
  TableName { qualifiers: [Name { text: temporary_schema, sql: temporary_schema }], name }
}

// Returns the last qualifier in lower case, or nothing for a default schema.
pub fn TableName.schema(self) -> Text {
  schema = @qualifiers.last()?.text.lower_ascii() else ""
  if default_schemas.has(schema) { "" } else { schema }
}

// How well a reference fits a table's name, from best to worst.
pub type Fit = exact | other_case | other_qualifiers

// The names agree, and so do the qualifiers that both have.
pub spec fn TableName.can_mean(self, defined: TableName) -> Bool {
  @name.can_mean(defined.name)
    and every back in 1..=min(@qualifiers.size, defined.qualifiers.size) {
      @qualifiers[@qualifiers.size - back].can_mean(
        defined.qualifiers[defined.qualifiers.size - back]
      )
    }
}

pub fn TableName.fit(self, reference: TableName) -> Fit? {
  claim if result is not none { reference.can_mean(self) }

  mine = @parts().reversed()
  theirs = reference.parts().reversed()
  var is_exact = true
  for at in 0..min(mine.size, theirs.size) {
    if not mine[at].is_like(theirs[at]) { return none }
    if not mine[at].is_same(theirs[at]) { is_exact = false }
  }

  if mine.size == theirs.size {
    return if is_exact { :exact } else { :other_case }
  }

  // `public.users` can mean the table that's defined as `users`, but `auth.users` is another one.
  if mine.size == 1 and not default_schemas.has(theirs[1].text.lower_ascii()) { return none }
  :other_qualifiers
}
