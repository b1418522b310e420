// The general reader, which takes any CSV file a row at a time, and words the errors. It knows
// nothing of what the columns mean.
import csv
import unicode

pub data BadInput { file: Text, line: Int, message: Text }

// A CSV file whose failures name the file and the line. It keeps the headings itself, since a named
// reader would refuse a repeat among the columns that aren't read.
pub type Rows {
  file: Str,
  reader: csv.Reader,
  ditto_line: Int?,
  pub readonly headings: List<Text> = [],
}

pub fn Rows.new(file: Str, text: Str) -> Rows {
  // The reader gets nothing after a ditto mark, so it fails there, or at an earlier mistake.
  ditto = find_ditto_mark(text)
  reader = csv.reader(text.first_bytes(ditto.map(at => at + 1) else text.size), ',')
  var rows = Rows { file, reader, ditto_line: ditto.map(at => 1 + text[..at].count("\n")) }
  _ = rows.read_row()
  rows.headings = rows.reader.row.map(heading => copy unicode.trim(heading))
  rows
}

// The first quote that stands alone, and opens a cell that runs past the end of its line. As CSV,
// that cell would swallow all the rows up to the next quote.
fn find_ditto_mark(text: Str) -> Size? {
  var at: Size = 0, line_end: Size = 0
  loop {
    opening = at + try (try text.slice(at, text.size)).find('"')

    // Most lines close every cell that they open, and are passed over whole.
    if opening >= line_end {
      line_end = opening + text[opening..].find_or_end('\n')
      at = line_end
      if text.bytes[opening..line_end].count(byte => byte == '"') % 2 == 0 { continue }
    }

    cell = quoted_cell(text[opening + 1..])
    if cell.cut('\n') is (line, some(_)) and unicode.trim(line.cut(',').0).is_empty() {
      return opening
    }

    at = opening + cell.size + 2
  }
}

// The text up to the first quote that isn't doubled, or all of it if there's none.
fn quoted_cell(text: Str) -> Str {
  var end = text.find_or_end('"')
  while text.get(end + 1) == '"' { end += 2 + text[end + 2..].find_or_end('"') }
  text[..end]
}

pub fn Rows.next(edit self) -> Bool {
  has_row = @read_row()
  if has_row and @reader.row.size != @headings.size {
    fail @bad("a row has a different number of cells than the header")
  }

  has_row
}

fn Rows.read_row(edit self) -> Bool {
  @reader.next() catch e {
    if e.kind is :unclosed_quote and @ditto_line is some(line) {
      message = "a quote stands alone, like a ditto mark, so write the cell out in full"
      fail BadInput { file: @file, line, message }
    }

    fail BadInput { file: @file, line: e.line, message: "{e.kind.message()}" }
  }
}

pub fn Rows.bad(self, message: Str) -> BadInput {
  BadInput { file: @file, line: @reader.line, message }
}

pub fn Rows.column(self, name: Str) -> Size {
  column = @headings.find(name) else fail @bad("there's no column named {name}")
  if @headings[column + 1..].has(name) { fail @bad("two columns are named {name}") }
  column
}

pub fn Rows.cell(self, column: Size) -> Str { unicode.trim(@reader.row[column]) }

pub fn Rows.name(self, column: Size) -> Text {
  if @cell(column).is_empty() { fail @bad("{@headings[column]} is blank") }
  @cell(column)
}

pub fn Rows.unique_name(self, column: Size, edit seen: Set<Text>) -> Text {
  name = @name(column)
  if seen.has(name) { fail @bad("{@headings[column]} {name} is listed twice") }
  seen.add(name)
  name
}

pub fn Rows.number(self, column: Size, low: Int, high: Int) -> Int {
  if @cell(column).to_int() is some(number) and low <= number <= high { return number }
  range = if high == Int.max_value() { "{low} up" } else { "{low} to {high.with_commas()}" }
  fail @bad("{@headings[column]} must be a whole number from {range}")
}
