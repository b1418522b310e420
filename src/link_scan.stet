// A quick reader for the rows of links.csv, which can be a million. It takes rows that have no
// quotes, no blank lines, one kind of line ending, only ASCII spaces around cells and no mistake.
// For anything else it returns none, and the file is left to the general reader, which also words
// the errors.
import masks
import cpu/simd512
import ./columns { LinkColumns, Names, minutes_in }
import ./links { Batch, Time, no_road, over_a_day }

// What the header says. The rows begin at the offset `start`.
pub data Layout { start: Size, ending: Text, columns: LinkColumns }

// Holds all of a name of up to 16 bytes.
data Key { size: Size, first: u64, last: u64 }

// The names, with a key for each, by which a guess at a cell's place is checked without a lookup.
pub type KeyedNames { names: read Names, keys: List<Key> }

pub fn KeyedNames.new(names: Names) -> KeyedNames {
  var padded = List<u8>()
  keys = names.places.map(place => {
    padded.clear()
    padded.grow_by(margin, 0)
    padded.extend(place.name)
    padded.grow_by(margin, 0)
    key_of(padded, margin, margin + place.name.size)
  })

  KeyedNames { names, keys }
}

// Bytes that are kept free on each side of the text, so that a load can overhang it.
const margin = 64

inline fn key_of(text: [u8], start: Size, end: Size) -> Key {
  size = end - start
  if size < 8 {
    return Key { size, first: text.load_le64(start) & ((u64(1) << (8 * size)) - 1), last: 0 }
  }

  Key { size, first: text.load_le64(start), last: text.load_le64(end - 8) }
}

// Reads the rows that begin in `first..end`, of a file with `size` bytes, by pieces of at most
// `piece_size`. `read` fills a buffer from an offset.
pub fn scan<E>(
  layout: Layout,
  names: KeyedNames,
  size: Size,
  first: Size,
  end: Size,
  piece_size: Size,
  read: fn(Size, edit [u8]) fails E,
) -> Batch? {
  var scanner = Scanner { batch: Batch(layout.columns.classes.size) }
  var buffer = List.filled(min(piece_size, size) + 3 * margin, u8(0))

  // A row begins after a line feed, so each piece begins at one, or before the first that counts.
  var at: Size = first - 1
  while at < end - 1 {
    var count = min(piece_size, size - at)
    read(at, edit buffer[margin..margin + count])
    if at + count == size and buffer[margin + count - 1] != '\n' {
      if buffer[margin + count - 1] == '\r' { return none }
      buffer[margin + count..][..layout.ending.size].copy_from(layout.ending)
      count += layout.ending.size
    }

    piece = buffer[margin..margin + count]
    opening = try piece.find('\n')
    last_row = min(end - 1 - at, count)
    closing = last_row + (piece[last_row..].find('\n') else (try piece.find_last('\n')) - last_row)
    if closing == 0 { return none }
    buffer[margin + closing + 1..][..margin].fill(0)
    if not scanner.add_rows(layout, names, buffer, margin + opening, margin + closing) {
      return none
    }

    if at == first - 1 { scanner.reserve(pieces: (end - first) / closing) }
    at += closing
  }

  take scanner.batch
}

// All but `batch` is scratch space for one piece.
type Scanner {
  batch: Batch,
  ends: List<u32> = [],  // where the line before the rows ends, and then where each cell does
  froms: List<u32> = [],
  tos: List<u32> = [],
  words: List<u32> = [],
  sizes: List<u32> = [],
}

fn Scanner.reserve(edit self, pieces: Size) {
  for edit minutes in @batch.minutes { minutes.reserve(minutes.size * (pieces + pieces / 8)) }
}

// The rows are those after the line feed at `opening`, up to the one at `closing`.
simd fn Scanner.add_rows(
  edit self,
  layout: Layout,
  names: KeyedNames,
  text: [u8],
  opening: Size,
  closing: Size,
) -> Bool {
  simd512.enable()
  count = find_cells(layout, text, opening, closing, edit @ends) else return false
  @froms.grow_to(count, 0)
  @tos.grow_to(count, 0)
  @words.grow_to(count, 0)
  @sizes.grow_to(count, 0)
  cells = Cells { layout, text, ends: @ends[..count * layout.columns.count + 1] }
  edit froms = @froms[..count]
  edit tos = @tos[..count]
  if not (cells.read_places(layout.columns.from, names, edit froms)
      and cells.read_places(layout.columns.to, names, edit tos)) {
    return false
  }

  @batch.add_rows(froms, tos)
  for class, column in layout.columns.classes {
    edit minutes = @batch.minutes[class]
    minutes.grow_by(count, 0)
    if not cells.read_minutes(
      column,
      edit @words[..count],
      edit @sizes[..count],
      edit minutes.last_items(count),
    ) {
      return false
    }
  }

  true
}

// Sets `ends`, and returns the number of rows if they're all of the plain kind.
inline fn find_cells(
  layout: Layout,
  text: [u8],
  opening: Size,
  closing: Size,
  edit ends: List<u32>,
) -> Size? {
  var count: Size = 1, rows: Size = 0, returns: Size = 0, odd: u64 = 0
  for at in opening + 1..closing + 1 by 64 {
    block = text[at..][..64]
    line_feeds = masks.bitmask_x64(k => block[k] == '\n')
    var marks = line_feeds | masks.bitmask_x64(k => block[k] == ',')
    odd |= masks.bitmask_x64(k => (block[k] == '"') | (block[k] >= 128))
    rows += line_feeds.count_ones()
    returns += masks.bitmask_x64(k => block[k] == '\r').count_ones()
    if ends.size < count + 64 { ends.grow_by(1024, 0) }
    edit out = ends[count..][..64]
    found = marks.count_ones()

    // Most blocks have no more cells than this, and a fixed number spares a wrong guess.
    base = u32(at)
    for k in 0..12 {
      out[k] = base + u32(masks.first_set_bit(marks))
      marks = masks.clear_first_set_bit(marks)
    }

    for k in 12..found {
      out[k] = base + u32(masks.first_set_bit(marks))
      marks = masks.clear_first_set_bit(marks)
    }

    count += found
  }

  ends.grow_to(1, 0)
  ends[0] = u32(opening)
  body = text[opening..closing]
  if odd != 0 and (body.has('"') or body.utf8() is none) { return none }
  has_returns = layout.ending.size == 2
  if count != rows * layout.columns.count + 1 or returns != rows * Int(has_returns) { return none }
  for row in 1..=rows {
    end = ends[row * layout.columns.count]
    if text[end] != '\n' or (has_returns and text[end - 1] != '\r') { return none }
  }

  rows
}

data Cells { layout: read Layout, text: [u8], ends: [u32] }

// Visits each of a column's cells, with its row and where it starts and ends.
inline fn Cells.each(self, column: Size, rows: Size, visit: fn(Size, Size, Size)) {
  ending = if column == @layout.columns.count - 1 { @layout.ending.size - 1 } else { 0 }
  var at = column
  for row in 0..rows {
    visit(row, Int(@ends[at]) + 1, Int(@ends[at + 1]) - ending)
    at += @layout.columns.count
  }
}

// A column tends to repeat one place, or to count through them, so that's tried before a lookup.
inline fn Cells.read_places(self, column: Size, keyed: KeyedNames, edit places: [u32]) -> Bool {
  var last: Size = 0, step: Size = 0, are_known = true
  (names, keys) = (keyed.names, keyed.keys[..])
  @each(column, places.size, (row, start, end) => {
    guess = last + step
    if guess < keys.size
        and keys[guess] == key_of(@text, start, end)
        and (end - start <= 16 or names.places[guess].name.bytes == @text[start..end]) {
      last = guess
    } else if names.find(@text[start..end].trim()) is some(place) {
      (last, step) = (place, Int(place != last))
    } else {
      are_known = false
    }

    places[row] = u32(last)
  })

  are_known
}

// Numbers of up to four digits are worked out in lanes, from each cell's last four bytes. Bits are
// meant to fall off the top there. Any other cell is marked as closed, and then read by itself.
inline fn Cells.read_minutes(
  self,
  column: Size,
  edit words: [u32],
  edit sizes: [u32],
  edit minutes: [Time],
) -> Bool {
  require words.size == minutes.size, sizes.size == minutes.size

  @each(column, minutes.size, (row, start, end) => {
    (words[row], sizes[row]) = (@text.load_le32(end - 4), u32(end - start))
  })

  for row in 0..minutes.size {
    unused_bits = Int((0 -% 8 *% sizes[row]) & 31)
    digits = ((words[row] ^ 0x3030_3030) >> unused_bits) <<% unused_bits
    are_digits = ((digits | (digits +% 0x7676_7676)) & 0x8080_8080) == 0
    pairs = (digits *% 10 +% (digits >> 8)) & 0x00ff_00ff
    number = (pairs *% 100 +% (pairs >> 16)) & 0xffff
    minutes[row] = if are_digits & (sizes[row] -% 1 < 4) {
      i16(min(number, over_a_day))
    } else {
      no_road
    }
  }

  for first in 0..minutes.size by 64 {
    var others: u64 = 0
    if first + 64 <= minutes.size {
      others = masks.bitmask_x64(k => minutes[first + k] == no_road)
    } else {
      for k, each in minutes[first..] { others |= u64(each == no_road) << k }
    }

    while others != 0 {
      row = first + masks.first_set_bit(others)
      start = @ends[row * @layout.columns.count + column] + 1
      minutes[row] = minutes_in(@text[start..start + sizes[row]].trim()) else return false
      others = masks.clear_first_set_bit(others)
    }
  }

  true
}
