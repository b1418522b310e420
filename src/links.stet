// The links that are open to one class: a short list for each place, or a table of every pair.
import parallel
import cpu/simd512
import ./lanes { padded }

// A drive of more than a day can't be made, so its exact length isn't kept. Any two times that have
// a road add up to less than `no_road`.
pub const over_a_day = 1441
pub const no_road = 2 * over_a_day + 1

// Minutes of driving. The range is what lets vector loops add times up in 16 bits, with no
// wrapping.
pub type Time = i16 where 0 <= it <= no_road

pub data Link { to: u32, minutes: Time }

// The links from a place are `links[starts[place]..starts[place + 1]]`, in the order of the places.
pub data Lists { starts: List<u32>, links: List<Link> }

// Has a row of `stride` minutes for each place. A link that's closed or unlisted is `no_road`.
pub data Table { stride: Size, minutes: List<i16> }

pub type Form = few(Lists) | many(Table)

// `is_two_way` is true only if each link's way back is just the same.
pub data Links { form: Form, is_two_way: Bool }

pub inline fn Lists.from(self, place: Size) -> [Link] { @links[@starts[place]..@starts[place + 1]] }
pub inline fn Table.from(self, place: Size) -> [i16] { @minutes.chunk(place, @stride) }

// Rows of links.csv. `minutes` has a list for each class, with `no_road` where it says closed.
pub data Batch { runs: List<Run>, minutes: List<List<Time>> }

// Rows that lead from one place to `count` places in a row, as those in a list of every pair do.
pub data Run { from: u32, to: u32, count: u32 }

pub fn Batch.new(class_count: Size) -> Batch {
  Batch { runs: [], minutes: List.filled(class_count, List<Time>()) }
}

// The caller adds the row's minutes.
pub inline fn Batch.add_row(edit self, from: u32, to: u32) {
  if edit @runs.last() is some(run) and run.from == from and run.to + run.count == to {
    run.count += 1
  } else {
    @runs.push(Run { from, to, count: 1 })
  }
}

pub inline fn Batch.add_rows(edit self, froms: [u32], tos: [u32]) {
  require froms.size == tos.size

  var first: Size = 0
  for row in 1..=froms.size {
    if row < froms.size and froms[row] == froms[row - 1] and tos[row] == tos[row - 1] + 1 {
      continue
    }

    @runs.push(Run { from: froms[first], to: tos[first], count: u32(row - first) })
    first = row
  }
}

// Returns each class's links, or none if a link is listed twice. A row serves both directions,
// unless the way back has a row of its own.
pub fn from_rows(place_count: Size, class_count: Size, batches: [Batch]) -> List<Links>? {
  row_count = batches.sum(batch => batch.runs.sum(run => Int(run.count)))
  if row_count <= place_count * max(place_count / 16, 4) {
    return as_lists(place_count, class_count, batches)
  }

  if has_repeats(place_count, batches) { return none }
  parallel.filled_by(class_count, class => as_table(place_count, class, batches))
}

data Entry { from: u32, to: u32, row: u32, is_way_back: Bool }

fn as_lists(place_count: Size, class_count: Size, batches: [Batch]) -> List<Links>? {
  var entries = List<Entry>()
  for batch in batches {
    for run in batch.runs {
      for to in run.to..run.to + run.count {
        row = u32(entries.size / 2)
        entries.push(Entry { from: run.from, to: u32(to), row, is_way_back: false })
        entries.push(Entry { from: u32(to), to: run.from, row, is_way_back: true })
      }
    }
  }

  entries.sort_by_int(entry => {
    2 * (Int(entry.from) * place_count + Int(entry.to)) + Int(entry.is_way_back)
  })

  // Each link's own row comes first. If it has two rows, the second is that of its way back.
  var kept = List<Entry>(), both_ways = List<(u32, u32)>()
  for entry in entries {
    if kept.last() is some(last) and last.from == entry.from and last.to == entry.to {
      if not entry.is_way_back { return none }
      both_ways.push((last.row, entry.row))
    } else {
      kept.push(entry)
    }
  }

  List.filled_by(class_count, class => {
    var minutes = List<Time>()
    for batch in batches { minutes.extend(batch.minutes[class]) }
    var lists = Lists { starts: List.filled(place_count + 1, u32(0)), links: [] }
    lists.links.reserve(kept.size)
    for entry in kept {
      if minutes[entry.row] == no_road { continue }
      lists.links.push(Link { to: entry.to, minutes: minutes[entry.row] })
      lists.starts[entry.from + 1] += 1
    }

    for place in 0..place_count { lists.starts[place + 1] += lists.starts[place] }
    is_two_way = both_ways.all(((there, back)) => minutes[there] == minutes[back])
    Links { form: :few(lists), is_two_way }
  })
}

fn has_repeats(place_count: Size, batches: [Batch]) -> Bool {
  var listed = Pairs(place_count)
  for batch in batches {
    for run in batch.runs {
      if not listed.add(run) { return true }
    }
  }

  false
}

// A bit for each ordered pair of places.
pub type Pairs { place_count: Size, words: List<u64> }

pub fn Pairs.new(place_count: Size) -> Pairs {
  Pairs { place_count, words: List.filled((place_count * place_count).ceil_div(64), u64(0)) }
}

// Returns false if any of the run's pairs was there already.
pub fn Pairs.add(edit self, run: Run) -> Bool {
  var at = Int(run.from) * @place_count + Int(run.to), repeats: u64 = 0
  end = at + Int(run.count)
  while at < end {
    count = min(end - at, 64 - at % 64)
    bits = (u64.max_value() >> (64 - count)) << (at % 64)
    repeats |= @words[at / 64] & bits
    @words[at / 64] |= bits
    at += count
  }

  repeats == 0
}

const unlisted = no_road + 1

simd fn as_table(place_count: Size, class: Size, batches: [Batch]) -> Links {
  simd512.enable()
  stride = padded(place_count)
  var minutes = List.filled(stride * stride, i16(unlisted))
  for batch in batches {
    var row: Size = 0
    for run in batch.runs {
      at = Int(run.from) * stride + Int(run.to)
      minutes[at..at + run.count].copy_from(batch.minutes[class][row..row + run.count])
      row += run.count
    }
  }

  // Each square of the table is compared with its mirror image.
  var differences: i16 = 0
  for top in 0..stride by lanes.tile {
    for left in 0..=top by lanes.tile {
      var there = lanes.load_square(minutes, stride, top, left)
      var back = lanes.transposed(lanes.load_square(minutes, stride, left, top))
      for y in 0..lanes.tile {
        for x in 0..lanes.tile {
          (one, other) = (there[y][x], back[y][x])
          there[y][x] = min(if one == unlisted { other } else { one }, no_road)
          back[y][x] = min(if other == unlisted { one } else { other }, no_road)
          differences |= there[y][x] ^ back[y][x]
        }
      }

      lanes.store_square(edit minutes, stride, top, left, there)
      lanes.store_square(edit minutes, stride, left, top, lanes.transposed(back))
    }
  }

  minutes.truncate(place_count * stride)
  Links { form: :many(Table { stride, minutes }), is_two_way: differences == 0 }
}
