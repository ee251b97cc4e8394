// Tells a note from a row or a header. All three may begin with #, if the first column is one that
// holds free text, such as the serial #12. So a line is only a note if it can't be read as either.
//
// It looks ahead without consuming anything, and stops at the first cell that doesn't fit. The CSV
// reader still has the last word on whatever isn't a note.
import ./formats

// The answer depends on lines that haven't been read yet.
pub data CutOff {}

// A row has `width` cells, and `columns` says where each of the file's own columns is among them.
pub data Shape { width: Size, columns: [Int] }

// The whole lines that have been read so far. `is_last` is true if the file ends with them.
pub type Lines { pub readonly text: [u8], is_last: Bool }

const cell_ends = ascii_set(",\"\r\n")
const spaces = ascii_set(" \t")

pub fn Lines.new(text: [u8], is_last: Bool) -> Lines {
  size = if is_last { text.size } else if text.find_last('\n') is some(lf) { lf + 1 } else { 0 }
  Lines { text: text[..size], is_last }
}

// Returns the rest of the line from the offset `at`, with its ending.
pub fn Lines.line(self, at: Size) -> [u8] {
  @text[at..].first_items(@text[at..].find_or_end('\n') + 1)
}

pub fn has_hash(text: [u8]) -> Bool { formats.without_byte_order_mark(text).starts_with("#") }

// Returns the offset of the quote that closes a cell, or the text's size if there's none.
fn Lines.closing_quote(self, from: Size) -> Size {
  var at = from
  loop {
    at += @text[at..].find_or_end('"')
    if not @text[at..].starts_with("\"\"") { return at }
    at += 2
  }
}

// Passes `fits` the column and contents of each cell in the row at `from`, and returns the offset
// of the row's end. Returns none if a cell doesn't fit, or the row isn't CSV.
fn Lines.walk_row(self, from: Size, fits: fn(Size, [u8]) -> Bool) -> Size? {
  var at = from, column: Size = 0
  loop {
    var cell = @text[at..].first_items(@text[at..].find_in(cell_ends) else @text.size)
    at += cell.size
    if @text.get(at) == '"' {
      if cell.skip(0, spaces) < cell.size { return none }
      closing = @closing_quote(at + 1)
      cell = @text[at + 1..closing]
      if closing == @text.size {
        // Giving up early saves reading to the end of the file for a quote that's never closed.
        if @is_last or not (cell.trim().is_empty() or fits(column, cell)) { return none }
        fail CutOff {}
      }

      at = @text.skip(closing + 1, spaces)
    }

    if not fits(column, cell) { return none }
    if at == @text.size or @text[at] is '\r' | '\n' { return at }
    if @text[at] != ',' { return none }
    at += 1
    column += 1
  }
}

fn Lines.is_row(self, at: Size, names: [Str], shape: Shape) -> Bool {
  var width = 0
  end = @walk_row(at, (column, cell) => {
    width = column + 1
    if shape.columns.find(column) is some(i) {
      formats.can_read(names[i], cell)
    } else {
      width <= shape.width
    }
  })

  end is not none and width == shape.width
}

// True if one of a quoted cell's inner lines has all the names.
fn hides_header(cell: [u8], names: [Str]) -> Bool {
  (_, some(rest)) = cell.cut('\n') else return false
  (inner, some(_)) = rest.cut_last('\n') else return false
  inner.split('\n').any(line => names.all(name => line.split(',').any(part => part.trim() == name)))
}

// If the row at `at` has all the names, returns its end, its width and where the names are.
fn Lines.find_names(self, at: Size, names: [Str]) -> (Size, Size, List<Int>)? {
  start = @text.size - formats.without_byte_order_mark(@text[at..]).size
  var cells = List<List<u8>>()
  end = try @walk_row(start, (_, cell) => {
    cells.push(copy cell.trim())
    not hides_header(cell, names)
  })

  columns = names.filter_map(name => cells.find_where(cell => cell == name.bytes))
  if columns.size == names.size { (end, cells.size, columns) } else { none }
}

// A note may name the columns too, but then the real header follows it before any row does.
fn Lines.is_header(self, from: Size, names: [Str]) -> Bool {
  (end, width, columns) = @find_names(from, names) else return false
  var at = end + @line(end).size
  while at < @text.size {
    if @is_row(at, names, Shape { width, columns }) { return true }
    if @find_names(at, names) is not none { return false }
    line = @line(at)
    if not has_hash(line) and not formats.is_blank(line) { return true }
    at += line.size
  }

  if not @is_last { fail CutOff {} }
  true
}

// True if the line at `at`, which isn't in a quoted cell, is a note. `names` are the columns that
// the file has to have, and `shape` is none above the header.
pub fn Lines.is_note(self, at: Size, names: [Str], shape: Shape?) -> Bool {
  // Nothing else is ever skipped as a note.
  claim if succeeds and result {
    @text[at..].starts_with("#") or (@text[at..].starts_with("\u{feff}") and @text[at + 3] == '#')
  }

  if not has_hash(@text[at..]) { return false }
  if shape is some(known) { not @is_row(at, names, known) } else { not @is_header(at, names) }
}
