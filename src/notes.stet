// Tells a note from a row or a header. All three may begin with #, if the first column is one that
// holds free text, such as the serial #12. Only the line itself and the header above it decide, and
// never whether the line could be read, so a damaged row can't pass for a note.
import ./byte_order_marks

// Returns what follows the # that a line begins with.
fn text_after_hash(line: [u8]) -> [u8]? { byte_order_marks.strip(line).strip_prefix("#") }

pub fn has_hash(line: [u8]) -> Bool { text_after_hash(line) is not none }

// True if one of the line's cells is this name. The line needn't be well-formed CSV.
fn names_column(line: [u8], name: Str) -> Bool {
  var is_quoted = false
  for part in line.split(',') {
    cell = part.trim()
    contents = cell.strip_prefix("\"")?.strip_suffix("\"")?.trim() else cell
    if not is_quoted and contents == name { return true }

    has_odd_quotes = cell.count(byte => byte == '"') % 2 == 1
    if has_odd_quotes and (is_quoted or cell.starts_with("\"")) { is_quoted = not is_quoted }
  }

  false
}

// True if this line, which isn't in a quoted cell, is a note. `names` are the columns that the file
// has to have, and `test_column` is none above the header.
pub fn is_note(line: [u8], names: [Str], test_column: Size?) -> Bool {
  // Nothing else is ever skipped as a note.
  claim if result {
    line.starts_with("#") or (line.starts_with("\u{feff}") and line[3] == '#')
  }

  rest = text_after_hash(line) else return false
  if rest.first() == ' ' or rest.first() == '\t' or not rest.has(',') { return true }
  if test_column is some(column) { return column == 0 }
  not names.all(name => names_column(line, name))
}
