// Reads the planners' three CSV files. Anything doubtful is refused, and never guessed at.
import csv
import unicode
import ./link_scan { Layout, Names }
import ./links { Batch, Pairs, Run, Time }
import ./problem { Class, Day, Place, Problem, Truck, depot, max_kg, minutes_per_day }

pub data BadInput { file: Text, line: Int, message: Text }

pub fn parse(villages: Str, trucks: Str, link_text: Str, day: Day) -> Problem {
  places = parse_places(villages)
  (fleet, class_names) = parse_trucks(trucks)
  names = Names(places)
  classes = scan_links(link_text, names, places.size, class_names, piece_size)
    else parse_links(link_text, names, places, class_names)
  Problem { places, classes, trucks: fleet, day }
}

pub fn parse_places(text: Str) -> List<Place> {
  var rows = Rows("villages.csv", text)
  name_column = rows.column("village")
  need_column = rows.column("need_kg")
  priority_column = rows.column("priority")
  unloading_column = rows.column("unload_minutes")
  var places: List<Place> = [Place { name: "depot", need: 0, priority: 1, unloading: 0 }]
  var names = Set<Text>()
  while rows.next() {
    name = rows.unique_name(name_column, edit names)
    if name == places[depot].name { fail rows.bad("a village can't be named depot") }
    places.push(Place {
      name,
      need: rows.number(need_column, 0, max_kg),
      priority: rows.number(priority_column, 1, Int.max_value()),
      // If a stop could take no time, there would be no end to the rounds that fit in a day.
      unloading: rows.number(unloading_column, 1, minutes_per_day),
    })
  }

  places
}

// Returns the trucks, and the names of their classes.
pub fn parse_trucks(text: Str) -> (List<Truck>, List<Text>) {
  var rows = Rows("trucks.csv", text)
  name_column = rows.column("truck")
  driver_column = rows.column("driver")
  class_column = rows.column("class")
  capacity_column = rows.column("capacity_kg")
  var trucks = List<Truck>(), names = Set<Text>(), drivers = Set<Text>()
  var classes = Map<Text, Size>()
  while rows.next() {
    class_name = rows.name(class_column)
    if class_name == "from" or class_name == "to" {
      fail rows.bad(
        "a class can't be named {class_name}, since links.csv has that column for places"
      )
    }

    class = classes.get_or_insert(class_name, classes.size)
    trucks.push(Truck {
      name: rows.unique_name(name_column, edit names),
      driver: rows.unique_name(driver_column, edit drivers),
      class,
      capacity: rows.number(capacity_column, 1, max_kg),
    })
  }

  (trucks, classes.keys())
}

// How much of links.csv is scanned at a time.
pub const piece_size = 32 * 1024

fn scan_links(
  text: [u8],
  names: Names,
  place_count: Size,
  class_names: [Text],
  piece_bytes: Size,
) -> List<Class>? {
  layout = try layout_of(text, class_names)
  batch = try link_scan.scan(
    layout,
    names,
    text.size,
    layout.start,
    text.size,
    piece_bytes,
    (at, edit buffer) => { buffer.copy_from(text[at..at + buffer.size]) },
  )

  classes_of(place_count, class_names, [batch])
}

// Returns none unless the first line of `opening` is a good header for links.csv.
pub fn layout_of(opening: [u8], class_names: [Text]) -> Layout? {
  header = try opening[..(try opening.find('\n')) + 1].utf8()
  {
    rows = Rows("links.csv", header)
    Layout {
      start: header.size,
      ending: if header.ends_with("\r\n") { "\r\n" } else { "\n" },
      columns: rows.headings.size,
      from: rows.column("from"),
      to: rows.column("to"),
      classes: class_names.map(name => rows.column(name)),
    }
  } catch _ {
    return none
  }
}

// Returns none if a link is listed twice.
pub fn classes_of(place_count: Size, class_names: [Text], batches: [Batch]) -> List<Class>? {
  // Each class's links are just what the rows say, so one that's closed or unlisted stays closed.
  claim if result is some(classes) {
    classes.size == class_names.size
      and every number, class in classes { class.links.follow(place_count, batches, number) }
  }

  all = try links.from_rows(place_count, class_names.size, batches)
  var classes = List<Class>()
  for number, open in take all {
    classes.push(Class { name: class_names[number], links: open })
  }

  classes
}

fn parse_links(text: Str, names: Names, places: [Place], class_names: [Text]) -> List<Class> {
  var rows = Rows("links.csv", text)
  from_column = rows.column("from")
  to_column = rows.column("to")
  class_columns = class_names.map(name => rows.column(name))
  var batch = Batch(class_names.size), listed = Pairs(places.size)
  while rows.next() {
    from = rows.place(from_column, names)
    to = rows.place(to_column, names)
    if not listed.add(Run { from, to, count: 1 }) {
      fail rows.bad("the link from {places[from].name} to {places[to].name} is listed twice")
    }

    batch.add_row(from, to)
    for class, column in class_columns { batch.minutes[class].push(rows.link_minutes(column)) }
  }

  classes_of(places.size, class_names, [batch]) else panic("no link is listed twice")
}

// A CSV file whose failures name the file and the line. It keeps the headings itself, since a named
// reader would refuse a repeat among the columns that aren't read.
type Rows { file: Str, reader: csv.Reader, ditto_line: Int?, headings: List<Text> = [] }

fn Rows.new(file: Str, text: Str) -> Rows {
  // The reader gets nothing after a ditto mark, so it fails there, or at an earlier mistake.
  ditto = find_ditto_mark(text)
  reader = csv.reader(text.first_bytes(ditto.map(at => at + 1) else text.size), ',')
  var rows = Rows { file, reader, ditto_line: ditto.map(at => 1 + text[..at].count("\n")) }
  _ = rows.read_row()
  rows.headings = rows.reader.row.map(heading => copy unicode.trim(heading))
  rows
}

// The first quote that stands alone, and opens a cell that runs past the end of its line. As CSV,
// that cell would swallow all the rows up to the next quote.
fn find_ditto_mark(text: Str) -> Size? {
  var at: Size = 0, line_end: Size = 0
  loop {
    opening = at + try (try text.slice(at, text.size)).find('"')

    // Most lines close every cell that they open, and are passed over whole.
    if opening >= line_end {
      line_end = opening + text[opening..].find_or_end('\n')
      at = line_end
      if text.bytes[opening..line_end].count(byte => byte == '"') % 2 == 0 { continue }
    }

    cell = quoted_cell(text[opening + 1..])
    if cell.cut('\n') is (line, some(_)) and unicode.trim(line.cut(',').0).is_empty() {
      return opening
    }

    at = opening + cell.size + 2
  }
}

// The text up to the first quote that isn't doubled, or all of it if there's none.
fn quoted_cell(text: Str) -> Str {
  var end = text.find_or_end('"')
  while text.get(end + 1) == '"' { end += 2 + text[end + 2..].find_or_end('"') }
  text[..end]
}

fn Rows.next(edit self) -> Bool {
  has_row = @read_row()
  if has_row and @reader.row.size != @headings.size {
    fail @bad("a row has a different number of cells than the header")
  }

  has_row
}

fn Rows.read_row(edit self) -> Bool {
  @reader.next() catch e {
    if e.kind is :unclosed_quote and @ditto_line is some(line) {
      message = "a quote stands alone, like a ditto mark, so write the cell out in full"
      fail BadInput { file: @file, line, message }
    }

    fail BadInput { file: @file, line: e.line, message: "{e.kind.message()}" }
  }
}

fn Rows.bad(self, message: Str) -> BadInput {
  BadInput { file: @file, line: @reader.line, message }
}

fn Rows.column(self, name: Str) -> Size {
  column = @headings.find(name) else fail @bad("there's no column named {name}")
  if @headings[column + 1..].has(name) { fail @bad("two columns are named {name}") }
  column
}

fn Rows.cell(self, column: Size) -> Str { unicode.trim(@reader.row[column]) }

fn Rows.name(self, column: Size) -> Text {
  if @cell(column).is_empty() { fail @bad("{@headings[column]} is blank") }
  @cell(column)
}

fn Rows.unique_name(self, column: Size, edit seen: Set<Text>) -> Text {
  name = @name(column)
  if seen.has(name) { fail @bad("{@headings[column]} {name} is listed twice") }
  seen.add(name)
  name
}

fn Rows.number(self, column: Size, low: Int, high: Int) -> Int {
  if @cell(column).to_int() is some(number) and low <= number <= high { return number }
  range = if high == Int.max_value() { "{low} up" } else { "{low} to {high.with_commas()}" }
  fail @bad("{@headings[column]} must be a whole number from {range}")
}

fn Rows.place(self, column: Size, names: Names) -> u32 {
  names.find(@cell(column))
    else fail @bad("\"{@cell(column)}\" is neither depot nor a village in villages.csv")
}

fn Rows.link_minutes(self, column: Size) -> Time {
  link_scan.minutes_in(@cell(column))
    else fail @bad("{@headings[column]} must be closed, or whole minutes from 0 to 65,535")
}
