// Parses the statements that define tables, and passes over all others.
import ./members { Members }
import ./names { TableName }
import ./reader { Reader }
import ./tokens

pub data Statement { line: Int, table: TableName, members: Members, only_if_new: Bool }

pub fn parse(text: Str) -> List<Statement> {
  var statements = List<Statement>()
  tokens.each_statement(text, words => {
    var reader = Reader.new(words, words[0].line)
    if reader.eat("create table") { statements.push(create_table(edit reader)) }
  })

  statements
}

fn create_table(edit reader: Reader) -> Statement {
  line = reader.next_line()
  only_if_new = reader.eat("if not exists")
  table = reader.table_name()
  var members = Members {}, parts = reader.list()
  for edit part in parts { members.parse(edit part) }
  Statement { line, table, members, only_if_new }
}
