import csv
import random
import ./fixtures { truck_headings, village_headings }
import ./problem { Place, Truck }
import /test/districts
import /test/grids

const day = Day { start: 360, deadline: 1080, loading: 30 }
const villages = "{village_headings}\nAsha,900,1,10\nBori,0,2,5\n"
const trucks = "{truck_headings}\nT1,Ann,heavy,5000\nT2,Bo,light,800\n"
const link_rows = "from,to,light,heavy\ndepot,Asha,20,30\nAsha,Bori,7,closed\n"

fn complaint(village_text: Str, truck_text: Str, link_text: Str) -> Text {
  _ = parse(village_text, truck_text, link_text, day) catch e {
    return "{e.file}:{e.line}: {e.message}"
  }

  "accepted"
}

test "reads villages, trucks and each class's links" {
  problem = parse(villages, trucks, link_rows, day)
  expect problem.places[1] == Place { name: "Asha", need: 900, priority: 1, unloading: 10 }
  expect problem.trucks[1] == Truck { name: "T2", driver: "Bo", class: 1, capacity: 800 }
  expect grids.of(problem.classes[0].links)
    == [[none, 30, none], [30, none, none], [none, none, none]]
  expect grids.of(problem.classes[1].links) == [[none, 20, none], [20, none, 7], [none, 7, none]]
}

test "the way back can have its own row, before or after" {
  rows = each("depot,Asha,20,30\nAsha,depot,25,closed", "Asha,depot,25,closed\ndepot,Asha,20,30")
  classes = parse(villages, trucks, "from,to,light,heavy\n{rows}", day).classes
  expect grids.of(classes[0].links)[0][1] == 30 and grids.of(classes[0].links)[1][0] is none
  expect grids.of(classes[1].links)[0][1] == 20 and grids.of(classes[1].links)[1][0] == 25
}

test "takes a spreadsheet's marks, spaces, quotes and extra columns" {
  exported = "\u{feff}note,heavy, to,from,light\r\n\"wet, slow\", 30 ,Asha,depot,20\r\n"
    + "bridge,Closed,\"Bori\", Asha,7\r\n"
  expect parse(villages, trucks, exported, day) == parse(villages, trucks, link_rows, day)
}

test "two columns that aren't read may have the same name" {
  noted = "from,to,light,note,heavy,note\ndepot,Asha,20,wet,30,\nAsha,Bori,7,,closed,weak bridge\n"
  expect parse(villages, trucks, noted, day) == parse(villages, trucks, link_rows, day)
}

test "a row may be longer than a piece of the scan" {
  note = "x".repeat(quick_links.piece_size + 1)
  rows = "from,to,light,heavy,note\ndepot,Asha,20,30,{note}\nAsha,Bori,7,closed,\n"
  expect parse(villages, trucks, rows, day) == parse(villages, trucks, link_rows, day)
}

fn with_village(row: Str) -> Text { complaint(villages + row, trucks, link_rows) }
fn with_truck(row: Str) -> Text { complaint(villages, trucks + row, link_rows) }
fn with_link(row: Str) -> Text { complaint(villages, trucks, link_rows + row) }

test with_village {
  "Cole,1000000000,99,1440" => "accepted"
  "Asha,1,1,1"              => "villages.csv:4: village Asha is listed twice"
  "depot,1,1,1"             => "villages.csv:4: a village can't be named depot"
  " ,1,1,1"                 => "villages.csv:4: village is blank"
  "Cole,-1,1,1"             => "villages.csv:4: need_kg must be a whole number from 0 to 1,000,000,000"
  "Cole,1.5,1,1"            => "villages.csv:4: need_kg must be a whole number from 0 to 1,000,000,000"
  "Cole,1,0,1"              => "villages.csv:4: priority must be a whole number from 1 up"
  "Cole,1,1,0"              => "villages.csv:4: unload_minutes must be a whole number from 1 to 1,440"
}

test with_truck {
  "T1,Cy,light,1"  => "trucks.csv:4: truck T1 is listed twice"
  "T3,Ann,light,1" => "trucks.csv:4: driver Ann is listed twice"
  "T3,Cy,light,0"  => "trucks.csv:4: capacity_kg must be a whole number from 1 to 1,000,000,000"
  "T3,Cy,tanker,1" => "links.csv:1: there's no column named tanker"
}

test with_link {
  "depot,Bori,0,65535" => "accepted"
  "depot,Asha,1,1"     => "links.csv:4: the link from depot to Asha is listed twice"
  "depot,asha,1,1"     => "links.csv:4: \"asha\" is neither depot nor a village in villages.csv"
  "depot,Bori,1,"      => "links.csv:4: heavy must be closed, or whole minutes from 0 to 65,535"
  "depot,Bori,-1,1"    => "links.csv:4: light must be closed, or whole minutes from 0 to 65,535"
}

// Names that were pasted from a web page or a report often end in a no-break space.
test "any kind of space around a cell is ignored" {
  space = each("\u{a0}", "\u{202f}", "\u{3000}")
  expect with_truck("T1{space},Cy,light,1") == "trucks.csv:4: truck T1 is listed twice"
  expect with_village("{space}Asha,1,1,1") == "villages.csv:4: village Asha is listed twice"
  expect with_village("{space},1,1,1") == "villages.csv:4: village is blank"
  spaced = link_rows.replace(",", "{space},{space}")
  expect parse(villages, trucks, spaced, day) == parse(villages, trucks, link_rows, day)
}

test "refuses a file that's empty, ragged or has two columns for one class" {
  expect complaint("", trucks, link_rows) == "villages.csv:1: there's no column named village"
  expect with_link(each("depot,Bori,1", "depot,Bori,1,1,1"))
    == "links.csv:4: a row has a different number of cells than the header"
  expect complaint(villages, trucks, "from,to,light,heavy,{each("heavy", " heavy")}\n")
    == "links.csv:1: two columns are named heavy"
}

const numbered_villages = "{village_headings}\n1,900,1,10\n2,50,2,5\n"

test "a class can't take the villages' numbers for its minutes" {
  fleet = "{truck_headings}\nT1,Ann,to,5000\n"
  expect complaint(numbered_villages, fleet, "from,to\ndepot,1\n1,2\n")
    == "trucks.csv:2: a class can't be named to, since links.csv has that column for places"
}

test "damaged input is read or refused, and never panics" (position: u8, byte: u8?) {
  var files = [villages, trucks, link_rows].map(text => copy text.bytes)
  edit damaged = files[each(0..3)]
  at = Int(position) % damaged.size
  if byte is some(new) { damaged[at] = new } else { damaged.truncate(at) }
  expect not complaint(files[0].utf8_lossy(), files[1].utf8_lossy(), files[2].utf8_lossy())
    .is_empty()
}

const spaces: List<Str> = ["", " ", "\t", "\u{a0}"]
const other_headings: List<Str> = ["note", "Village", "", "tanker"]
const other_cells: List<Str> = ["", "7", "closed", "depot", "wet,\nand \"slow\""]

// Writes the rows as any spreadsheet might: among other columns and in any order of columns, and
// perhaps with spaces around the cells.
fn exported(edit rng: random.Rng, take rows: List<List<Text>>) -> Text {
  for _ in 0..rng.below(4) {
    cell_kinds = rng.between(1, other_cells.size)
    rows[0].push(other_headings[rng.below(other_headings.size)])
    for edit row in rows[1..] { row.push(other_cells[rng.below(cell_kinds)]) }
  }

  var order = List.filled_by(rows[0].size, column => column)
  rng.shuffle(edit order)
  space_kinds = rng.between(1, spaces.size)
  var out = csv.Writer.for_programs(',', if rng.below(2) == 0 { :lf } else { :crlf })
  for row in rows {
    for column in order {
      (before, after) = (spaces[rng.below(space_kinds)], spaces[rng.below(space_kinds)])
      out.write_cell("{before}{row[column]}{after}")
    }

    out.end_row()
  }

  out.take_text()
}

fn village_table(district: Problem) -> List<List<Text>> {
  var rows: List<List<Text>> = [["village", "need_kg", "priority", "unload_minutes"]]
  for place in district.places[1..] {
    rows.push([place.name, "{place.need}", "{place.priority}", "{place.unloading}"])
  }

  rows
}

fn truck_table(district: Problem) -> List<List<Text>> {
  var rows: List<List<Text>> = [["truck", "driver", "class", "capacity_kg"]]
  for truck in district.trucks {
    rows.push([truck.name, truck.driver, district.classes[truck.class].name, "{truck.capacity}"])
  }

  rows
}

// Has a row for each drive that's open to some class, and for its way back if that differs.
fn link_table(district: Problem) -> List<List<Text>> {
  open = district.classes.map(class => grids.of(class.links))
  var rows: List<List<Text>> = [["from", "to"]]
  for class in district.classes { rows[0].push(class.name) }
  for from, one in district.places {
    for to, other in district.places {
      (there, back) = (open.map(grid => grid[from][to]), open.map(grid => grid[to][from]))
      if there == back and (to < from or there.all(link => link is none)) { continue }
      var row: List<Text> = [one.name, other.name]
      for link in there {
        row.push(if link is some(minutes) { "{minutes}" } else { "closed" })
      }

      rows.push(row)
    }
  }

  rows
}

test "a district is read as it was written, whatever else its files hold" (seed: u64, size: u8) {
  var rng = random.new(seed)
  district = districts.awkward(seed, size % 10)
  found = parse(
    exported(edit rng, village_table(district)),
    exported(edit rng, truck_table(district)),
    exported(edit rng, link_table(district)),
    district.day,
  )

  expect found.places == district.places and truck_table(found) == truck_table(district)
  for number, truck in found.trucks {
    expect grids.of(found.classes[truck.class].links)
      == grids.of(district.classes[district.trucks[number].class].links)
  }
}

fn complaint_about(tables: [List<List<Text>>]) -> Text {
  texts = tables.map(rows => rows.map(row => row.join(",")).join("\n"))
  complaint(texts[0], texts[1], texts[2])
}

// Every cell is one that another column could hold too, so only the headings can tell.
test "no file is accepted without one of its columns, whatever a class is named" {
  var tables: List<List<List<Text>>> = [
    [["village", "need_kg", "priority", "unload_minutes"], ["1", "1", "1", "1"]],
    [["truck", "driver", "class", "capacity_kg"], ["1", "1", "1", "1"]],
    [["from", "to", "1"], ["1", "1", "1"]],
  ]

  expect complaint_about(tables) == "accepted"
  headings = tables.flat_map(rows => copy rows[0])
  class = headings[each(0..headings.size)]
  (tables[1][1][2], tables[2][0][2]) = (class, class)
  file = each(0..tables.size)
  column = each(0..tables[file][0].size)
  for edit row in tables[file] { _ = row.remove(column) }
  expect complaint_about(tables) != "accepted"
}

const quoted_notes: List<Str> = [
  "", "wet", "\"\"", "\"\"\"\"", "\", wet\"", "\" \"", "\"wet,\n\"", "\"\"\",\n\"\"\n\"",
]

// Types the rows out by hand, with two more columns of notes. If `has_dittos`, some cells in one of
// those are ditto marks. Returns the text, and the offset of the first.
fn typed(edit rng: random.Rng, rows: [List<Text>], has_dittos: Bool) -> (Text, Int?) {
  (notes_at, dittos_at) = (rng.between(0, rows[0].size), rng.between(0, rows[0].size + 1))
  ending = if rng.below(2) == 0 { "\n" } else { "\r\n" }
  var text: Text = "\u{feff}".repeat(rng.below(2)), first: Int? = none
  for row in rows {
    var cells = copy row
    for at in [notes_at, dittos_at] { cells.insert(at, quoted_notes[rng.below(quoted_notes.size)]) }
    if has_dittos and rng.below(2) == 0 {
      cells[dittos_at] = "\"" + spaces[rng.below(spaces.size)].repeat(rng.below(3))
      if first is none {
        first = text.size + cells[..dittos_at].sum(cell => cell.size + 1)
      }
    }

    text.add(cells.join(",") + ending.repeat(rng.between(1, 2)))
  }

  (text, first)
}

test "every row that was typed is read, or the first ditto mark is refused" (seed: u64, size: u8) {
  var rng = random.new(seed)
  district = districts.awkward(seed, size % 5)
  tables = [village_table(district), truck_table(district), link_table(district)]
  marked = each(0..3)
  files = List.filled_by(3, file => typed(edit rng, tables[file], has_dittos: false).0)
  bare = tables.map(rows => rows.map(row => row.join(",")).join("\n"))
  expect parse(files[0], files[1], files[2], day) == parse(bare[0], bare[1], bare[2], day)

  (text, some(first)) = typed(edit rng, tables[marked], has_dittos: true) else return
  slipped = files[..marked] + [text] + files[marked + 1..]
  found = complaint(slipped[0], slipped[1], slipped[2])
  file = ["villages.csv", "trucks.csv", "links.csv"][marked]
  line = 1 + text[..first].count("\n")

  // A later quote on its line may close the cell, which leaves some other mistake.
  if text[first + 1..].cut('\n').0.has('"') {
    expect found.starts_with("{file}:")
  } else {
    expect found.starts_with("{file}:{line}: a quote stands alone")
  }
}

test "a mistake that comes before a ditto mark is the one that's named" {
  expect with_truck("T1,Cy,light,1\nT4,Di,\",1\n") == "trucks.csv:4: truck T1 is listed twice"
  row = each("T3,C\"y,light,1", "T3,\"C\"y,light,1", "T3,Cy, \",1")
  expect with_truck("{row}\nT4,Di,\",1\n") == with_truck(row)
  expect with_truck(row).starts_with("trucks.csv:4: ")
}
