// The columns of the planners' three files, and what each may hold. Anything doubtful is refused,
// and never guessed at.
import ./csv_rows { Rows }
import ./links { Batch, Pairs, Run, Time, no_road, over_a_day }
import ./problem { Class, Place, Truck, depot, max_kg, minutes_per_day }

pub fn parse_places(text: Str) -> List<Place> {
  var rows = Rows("villages.csv", text)
  name_column = rows.column("village")
  need_column = rows.column("need_kg")
  priority_column = rows.column("priority")
  unloading_column = rows.column("unload_minutes")
  var places: List<Place> = [Place { name: "depot", need: 0, priority: 1, unloading: 0 }]
  var names = Set<Text>()
  while rows.next() {
    name = rows.unique_name(name_column, edit names)
    if name == places[depot].name { fail rows.bad("a village can't be named depot") }
    places.push(Place {
      name,
      need: rows.number(need_column, 0, max_kg),
      priority: rows.number(priority_column, 1, Int.max_value()),
      // If a stop could take no time, there would be no end to the rounds that fit in a day.
      unloading: rows.number(unloading_column, 1, minutes_per_day),
    })
  }

  places
}

// Returns the trucks, and the names of their classes.
pub fn parse_trucks(text: Str) -> (List<Truck>, List<Text>) {
  var rows = Rows("trucks.csv", text)
  name_column = rows.column("truck")
  driver_column = rows.column("driver")
  class_column = rows.column("class")
  capacity_column = rows.column("capacity_kg")
  var trucks = List<Truck>(), names = Set<Text>(), drivers = Set<Text>()
  var classes = Map<Text, Size>()
  while rows.next() {
    class_name = rows.name(class_column)
    if class_name == "from" or class_name == "to" {
      fail rows.bad(
        "a class can't be named {class_name}, since links.csv has that column for places"
      )
    }

    class = classes.get_or_insert(class_name, classes.size)
    trucks.push(Truck {
      name: rows.unique_name(name_column, edit names),
      driver: rows.unique_name(driver_column, edit drivers),
      class,
      capacity: rows.number(capacity_column, 1, max_kg),
    })
  }

  (trucks, classes.keys())
}

// Where links.csv has its places, and each class's minutes, among `count` columns.
pub data LinkColumns { count: Size, from: Size, to: Size, classes: List<Size> }

pub fn LinkColumns.new(rows: Rows, class_names: [Text]) -> LinkColumns {
  LinkColumns {
    count: rows.headings.size,
    from: rows.column("from"),
    to: rows.column("to"),
    classes: class_names.map(name => rows.column(name)),
  }
}

// The places that links.csv may name.
pub type Names { pub readonly places: [Place], numbers: Map<[u8], u32> }

pub fn Names.new(places: [Place]) -> Names {
  var numbers = Map<[u8], u32>()
  numbers.reserve(places.size)
  for number, place in places { numbers[place.name.bytes] = u32(number) }
  Names { places, numbers }
}

pub fn Names.find(self, name: [u8]) -> u32? { @numbers.get(name) }

// Returns none if the cell isn't the word closed or a link's minutes.
pub fn minutes_in(cell: [u8]) -> Time? {
  if cell.equals_no_case_ascii("closed") { return i16(no_road) }
  i16(min(try u16.of(try cell.to_int()), over_a_day))
}

pub fn parse_links(text: Str, names: Names, class_names: [Text]) -> List<Class> {
  var rows = Rows("links.csv", text)
  (columns, places) = (LinkColumns(rows, class_names), names.places)
  var batch = Batch(class_names.size), listed = Pairs(places.size)
  while rows.next() {
    from = place_in(rows, columns.from, names)
    to = place_in(rows, columns.to, names)
    if not listed.add(Run { from, to, count: 1 }) {
      fail rows.bad("the link from {places[from].name} to {places[to].name} is listed twice")
    }

    batch.add_row(from, to)
    for class, column in columns.classes { batch.minutes[class].push(link_minutes(rows, column)) }
  }

  classes_of(places.size, class_names, [batch]) else panic("no link is listed twice")
}

fn place_in(rows: Rows, column: Size, names: Names) -> u32 {
  names.find(rows.cell(column))
    else fail rows.bad("\"{rows.cell(column)}\" is neither depot nor a village in villages.csv")
}

fn link_minutes(rows: Rows, column: Size) -> Time {
  minutes_in(rows.cell(column))
    else fail rows.bad("{rows.headings[column]} must be closed, or whole minutes from 0 to 65,535")
}

// Returns none if a link is listed twice.
pub fn classes_of(place_count: Size, class_names: [Text], batches: [Batch]) -> List<Class>? {
  // Each class's links are just what the rows say, so one that's closed or unlisted stays closed.
  claim if result is some(classes) {
    classes.size == class_names.size
      and every number, class in classes { class.links.follow(place_count, batches, number) }
  }

  all = try links.from_rows(place_count, class_names.size, batches)
  var classes = List<Class>()
  for number, open in take all {
    classes.push(Class { name: class_names[number], links: open })
  }

  classes
}
