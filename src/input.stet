// Reads the planners' three CSV files. Anything doubtful is refused, and never guessed at.
import ./csv_rows { Rows }
import ./link_scan { Layout, Names }
import ./links { Batch, Pairs, Run, Time }
import ./problem { Class, Day, Place, Problem, Truck, depot, max_kg, minutes_per_day }

pub fn parse(villages: Str, trucks: Str, link_text: Str, day: Day) -> Problem {
  places = parse_places(villages)
  (fleet, class_names) = parse_trucks(trucks)
  names = Names(places)
  classes = scan_links(link_text, names, places.size, class_names, piece_size)
    else parse_links(link_text, names, places, class_names)
  Problem { places, classes, trucks: fleet, day }
}

pub fn parse_places(text: Str) -> List<Place> {
  var rows = Rows("villages.csv", text)
  name_column = rows.column("village")
  need_column = rows.column("need_kg")
  priority_column = rows.column("priority")
  unloading_column = rows.column("unload_minutes")
  var places: List<Place> = [Place { name: "depot", need: 0, priority: 1, unloading: 0 }]
  var names = Set<Text>()
  while rows.next() {
    name = rows.unique_name(name_column, edit names)
    if name == places[depot].name { fail rows.bad("a village can't be named depot") }
    places.push(Place {
      name,
      need: rows.number(need_column, 0, max_kg),
      priority: rows.number(priority_column, 1, Int.max_value()),
      // If a stop could take no time, there would be no end to the rounds that fit in a day.
      unloading: rows.number(unloading_column, 1, minutes_per_day),
    })
  }

  places
}

// Returns the trucks, and the names of their classes.
pub fn parse_trucks(text: Str) -> (List<Truck>, List<Text>) {
  var rows = Rows("trucks.csv", text)
  name_column = rows.column("truck")
  driver_column = rows.column("driver")
  class_column = rows.column("class")
  capacity_column = rows.column("capacity_kg")
  var trucks = List<Truck>(), names = Set<Text>(), drivers = Set<Text>()
  var classes = Map<Text, Size>()
  while rows.next() {
    class_name = rows.name(class_column)
    if class_name == "from" or class_name == "to" {
      fail rows.bad(
        "a class can't be named {class_name}, since links.csv has that column for places"
      )
    }

    class = classes.get_or_insert(class_name, classes.size)
    trucks.push(Truck {
      name: rows.unique_name(name_column, edit names),
      driver: rows.unique_name(driver_column, edit drivers),
      class,
      capacity: rows.number(capacity_column, 1, max_kg),
    })
  }

  (trucks, classes.keys())
}

// How much of links.csv is scanned at a time.
pub const piece_size = 32 * 1024

fn scan_links(
  text: [u8],
  names: Names,
  place_count: Size,
  class_names: [Text],
  piece_bytes: Size,
) -> List<Class>? {
  layout = try layout_of(text, class_names)
  batch = try link_scan.scan(
    layout,
    names,
    text.size,
    layout.start,
    text.size,
    piece_bytes,
    (at, edit buffer) => { buffer.copy_from(text[at..at + buffer.size]) },
  )

  classes_of(place_count, class_names, [batch])
}

// Returns none unless the first line of `opening` is a good header for links.csv.
pub fn layout_of(opening: [u8], class_names: [Text]) -> Layout? {
  header = try opening[..(try opening.find('\n')) + 1].utf8()
  {
    rows = Rows("links.csv", header)
    Layout {
      start: header.size,
      ending: if header.ends_with("\r\n") { "\r\n" } else { "\n" },
      columns: rows.headings.size,
      from: rows.column("from"),
      to: rows.column("to"),
      classes: class_names.map(name => rows.column(name)),
    }
  } catch _ {
    return none
  }
}

// Returns none if a link is listed twice.
pub fn classes_of(place_count: Size, class_names: [Text], batches: [Batch]) -> List<Class>? {
  // Each class's links are just what the rows say, so one that's closed or unlisted stays closed.
  claim if result is some(classes) {
    classes.size == class_names.size
      and every number, class in classes { class.links.follow(place_count, batches, number) }
  }

  all = try links.from_rows(place_count, class_names.size, batches)
  var classes = List<Class>()
  for number, open in take all {
    classes.push(Class { name: class_names[number], links: open })
  }

  classes
}

fn parse_links(text: Str, names: Names, places: [Place], class_names: [Text]) -> List<Class> {
  var rows = Rows("links.csv", text)
  from_column = rows.column("from")
  to_column = rows.column("to")
  class_columns = class_names.map(name => rows.column(name))
  var batch = Batch(class_names.size), listed = Pairs(places.size)
  while rows.next() {
    from = place_in(rows, from_column, names)
    to = place_in(rows, to_column, names)
    if not listed.add(Run { from, to, count: 1 }) {
      fail rows.bad("the link from {places[from].name} to {places[to].name} is listed twice")
    }

    batch.add_row(from, to)
    for class, column in class_columns { batch.minutes[class].push(link_minutes(rows, column)) }
  }

  classes_of(places.size, class_names, [batch]) else panic("no link is listed twice")
}

fn place_in(rows: Rows, column: Size, names: Names) -> u32 {
  names.find(rows.cell(column))
    else fail rows.bad("\"{rows.cell(column)}\" is neither depot nor a village in villages.csv")
}

fn link_minutes(rows: Rows, column: Size) -> Time {
  link_scan.minutes_in(rows.cell(column))
    else fail rows.bad("{rows.headings[column]} must be closed, or whole minutes from 0 to 65,535")
}
