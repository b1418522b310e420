// Drives the quick scan of links.csv, from its text or from the file. Either gives none if anything
// is amiss, and the general reader then finds that again, and reports the first mistake.
import cores
import io
import ./columns { LinkColumns, Names, classes_of }
import ./csv_rows { Rows }
import ./link_scan { KeyedNames, Layout }
import ./links { Batch }
import ./problem { Class }

// How much of links.csv is scanned at a time.
pub const piece_size = 32 * 1024

// A links.csv of more than one part is scanned on all cores, and is never in memory as a whole.
const part_size = 512 * 1024

pub fn scan_text(text: [u8], names: Names, class_names: [Text]) -> List<Class>? {
  (layout, keyed) = (try layout_of(text, class_names), KeyedNames(names))
  batch = try link_scan.scan(
    layout,
    keyed,
    text.size,
    layout.start,
    text.size,
    piece_size,
    (at, edit buffer) => { buffer.copy_from(text[at..at + buffer.size]) },
  )

  classes_of(names.places.size, class_names, [batch])
}

// An open links.csv of more than one part, and how it looked before it was opened.
pub type LargeFile { file: io.File, before: io.Stat }

// Returns none, and opens nothing, unless it's such a file.
pub fn LargeFile.open(path: Path) -> LargeFile? {
  before = try io.stat(path)
  if before.kind != :file or before.size <= part_size { return none }
  LargeFile { file: io.open(path), before }
}

pub fn LargeFile.scan(self, names: Names, class_names: [Text]) -> List<Class>? {
  (file, size) = (@file, @before.size)
  layout = try layout_of(try file.read_exact(0, min(size, 4096)), class_names)
  keyed = KeyedNames(names)
  starts = List.filled_by((size - layout.start).ceil_div(part_size), part => {
    layout.start + part * part_size
  })

  parts = cores.map(starts, first => {
    end = min(first + part_size, size)
    link_scan.scan(layout, keyed, size, first, end, piece_size, (at, edit buffer) => {
      if file.read_at(at, edit buffer) != buffer.size { fail file.error(:changed) }
    })
  })

  if file.stat() != @before { return none }
  var batches = List<Batch>()
  for part in take parts { batches.push(try part) }
  classes_of(names.places.size, class_names, batches)
}

// Returns none unless the first line of `opening` is a good header for links.csv.
fn layout_of(opening: [u8], class_names: [Text]) -> Layout? {
  header = try opening[..(try opening.find('\n')) + 1].utf8()
  Layout {
    start: header.size,
    ending: if header.ends_with("\r\n") { "\r\n" } else { "\n" },
    columns: LinkColumns(Rows("links.csv", header), class_names) catch _ { return none },
  }
}
