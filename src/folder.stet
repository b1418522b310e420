// Reads the three files of a district's folder.
import cores
import io
import ./input
import ./link_scan { Names }
import ./links
import ./problem { Day, Problem }

// A links.csv of more than one part is scanned on all cores, and is never in memory as a whole.
const part_size = 512 * 1024

pub fn read(folder: Path, day: Day) -> Problem {
  villages = io.read_text("{folder}/villages.csv")
  trucks = io.read_text("{folder}/trucks.csv")
  link_path: Path = "{folder}/links.csv"

  // If anything is amiss, the plain way finds it again, and reports the first mistake.
  scanned = scan(villages, trucks, link_path, day, part_size) catch _ { none }
  scanned else input.parse(villages, trucks, io.read_text(link_path), day)
}

fn scan(villages: Str, trucks: Str, link_path: Path, day: Day, part_bytes: Size) -> Problem? {
  before = try io.stat(link_path)
  if before.kind != :file or before.size <= part_bytes { return none }
  file = io.open(link_path)
  places = input.parse_places(villages)
  (fleet, class_names) = input.parse_trucks(trucks)
  layout = try input.layout_of(try file.read_exact(0, min(before.size, 4096)), class_names)
  names = Names(places)
  starts = List.filled_by((before.size - layout.start).ceil_div(part_bytes), part => {
    layout.start + part * part_bytes
  })

  parts = cores.map(starts, first => {
    end = min(first + part_bytes, before.size)
    link_scan.scan(layout, names, before.size, first, end, input.piece_size, (at, edit buffer) => {
      if file.read_at(at, edit buffer) != buffer.size { fail file.error(:changed) }
    })
  })

  if file.stat() != before { return none }
  var batches = List<links.Batch>()
  for part in take parts { batches.push(try part) }
  classes = try input.classes_of(places.size, class_names, batches)
  Problem { places, classes, trucks: fleet, day }
}
