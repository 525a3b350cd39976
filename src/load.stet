// Loads a SQL file: parses its statements, gathers a draft of each table, and resolves the drafts.
import ./catalog { Catalog }
import ./load_rules { is_faithful, warns }
import ./problem { Problem }
import ./resolve
import ./schema { Schema }
import ./statements

// `warnings` lists what the file declares but the schema leaves out.
pub data Loaded { schema: Schema, warnings: List<Problem> }

pub fn from_sql(text: Str) -> Loaded {
  claim if succeeds and statements.parse(text) returns script {
    is_faithful(result, script.statements)
      and every warning in script.warnings { result.warnings.has(warning) }
  }

  script = statements.parse(text)
  var warnings = copy script.warnings
  catalog = Catalog.gather(script.statements, edit warnings)
  schema = resolve.to_schema(catalog, edit warnings)
  spec unsorted = warnings
  sorted = warnings.sorted_by(warning => warning.line)
  prove every line: Int {
    if warns(unsorted, line) { warns(sorted, line) }
  }

  Loaded { schema, warnings: sorted }
}
