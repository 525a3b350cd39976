// Parses the statements that define tables, and passes over all others.
import ./names { TableName }
import ./reader { Reader }
import ./tokens

pub data Statement { line: Int, table: TableName }

pub fn parse(text: Str) -> List<Statement> {
  var statements = List<Statement>()
  tokens.each_statement(text, words => {
    line = words[0].line
    var reader = Reader.new(words, line)
    if reader.eat("create table") {
      reader.eat("if not exists")
      statements.push(Statement { line, table: reader.table_name() })
    }
  })

  statements
}
