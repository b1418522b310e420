// The links that are open to one class: a short list for each place, or a table of every pair.
part link_lists, link_table

import parallel
import cpu/simd512
import ./lanes { Square, padded, tile }

// A drive of more than a day can't be made, so its exact length isn't kept. Any two times that have
// a road add up to less than `no_road`.
pub const over_a_day = 1441
pub const no_road = 2 * over_a_day + 1

// Minutes of driving. The range is what lets vector loops add times up in 16 bits, with no
// wrapping.
pub type Time = i16 where 0 <= it <= no_road

pub data Link { to: u32, minutes: Time }

// The links from a place are `links[starts[place]..starts[place + 1]]`, in the order of the places.
pub data Lists { starts: List<u32>, links: List<Link> }

// Has a row of `stride` minutes for each place. A link that's closed or unlisted is `no_road`.
pub data Table { stride: Size, minutes: List<i16> }

pub type Form = few(Lists) | many(Table)

// `is_two_way` is true only if each link's way back is just the same.
pub data Links { form: Form, is_two_way: Bool }

pub inline fn Lists.from(self, place: Size) -> [Link] { @links[@starts[place]..@starts[place + 1]] }
pub inline fn Table.from(self, place: Size) -> [i16] { @minutes.chunk(place, @stride) }

// What the links say of one drive, which is `no_road` if they don't have it.
pub spec fn Links.says(self, from: Int, to: Int, minutes: Int) -> Bool {
  match @form {
    :few(lists) => lists.starts.get(from) is some(start)
      and lists.starts.get(from + 1) is some(end)
      and ((any at in start..end {
        lists.links.get(at) is some(link) and link.to == to and link.minutes == minutes
      })
        or minutes == no_road
          and every at in start..end { lists.links.get(at) is some(link) and link.to != to })
    :many(table) => to < table.stride
      and table.minutes.get(from * table.stride + to) is some(listed)
      and listed == minutes
  }
}

// The first thing that they say of it.
pub spec fn Links.minutes(self, from: Int, to: Int) -> Int {
  match @form {
    :few(lists) => {
      (start, end) = (lists.starts.get(from) else 0, lists.starts.get(from + 1) else 0)
      if start > end or end > lists.links.size { return no_road }
      Int(lists.links[start..end].first_where(link => link.to == to)?.minutes else no_road)
    }
    :many(table) => table.minutes.get(from * table.stride + to) else no_road
  }
}

// Rows of links.csv. `minutes` has a list for each class, with `no_road` where it says closed.
pub data Batch { runs: List<Run>, minutes: List<List<Time>> }

// Rows that lead from one place to `count` places in a row, as those in a list of every pair do.
pub data Run { from: u32, to: u32, count: u32 }

spec fn Run.covers(self, from: Int, to: Int) -> Bool { @from == from and @to <= to < @to + @count }

spec fn Batch.has_row(self, row: Int, from: Int, to: Int) -> Bool {
  any nth, run in @runs {
    run.covers(from, to) and row == @runs[..nth].sum(earlier => earlier.count) + to - run.to
  }
}

spec fn Batch.row_count(self) -> Int { @runs.sum(run => run.count) }

spec fn has_the_rows_of(batch: Batch, earlier: Batch) -> Bool {
  every row: Size {
    every from: u32 {
      every to: u32 {
        if earlier.has_row(row, from, to) { batch.has_row(row, from, to) }
      }
    }
  }
}

spec fn is_listed(batches: [Batch], from: Int, to: Int) -> Bool {
  any batch in batches {
    any run in batch.runs { run.covers(from, to) }
  }
}

spec fn has_row_with(batches: [Batch], class: Int, from: Int, to: Int, minutes: Int) -> Bool {
  any batch in batches {
    batch.minutes.get(class) is some(column)
      and any row, listed in column { listed == minutes and batch.has_row(row, from, to) }
  }
}

// A drive goes by its own row, or else by the row for its way back, and is otherwise closed.
spec fn rows_say(batches: [Batch], class: Int, from: Int, to: Int, minutes: Int) -> Bool {
  if is_listed(batches, from, to) { return has_row_with(batches, class, from, to, minutes) }
  if is_listed(batches, to, from) { return has_row_with(batches, class, to, from, minutes) }
  minutes == no_road
}

pub spec fn Links.follow(self, place_count: Int, batches: [Batch], class: Int) -> Bool {
  every from in 0..place_count {
    every to in 0..place_count {
      @says(from, to, @minutes(from, to)) and every minutes: i16 {
        if @says(from, to, minutes) { rows_say(batches, class, from, to, minutes) }
      }
    }
  }
}

// No truck can be sent over a link that nobody listed, or whose row says closed, even if the way
// back is open.
pub proof fn closed_stays_closed(
  links: Links,
  place_count: Int,
  batches: [Batch],
  class: Int,
  from: Int,
  to: Int,
  minutes: i16,
) {
  require links.follow(place_count, batches, class), 0 <= from < place_count, 0 <= to < place_count
  require links.says(from, to, minutes), minutes != no_road
  claim is_listed(batches, from, to) or is_listed(batches, to, from)
  claim if is_listed(batches, from, to) { has_row_with(batches, class, from, to, minutes) }
}

pub fn Batch.new(class_count: Size) -> Batch {
  Batch { runs: [], minutes: List.filled(class_count, List<Time>()) }
}

// The caller adds the row's minutes.
pub inline fn Batch.add_row(edit self, from: u32, to: u32) {
  claim @row_count() == old @row_count() + 1, @has_row(old @row_count(), from, to)
  claim has_the_rows_of(self, old self)

  if edit @runs.last() is some(run) and run.from == from and run.to + run.count == to {
    run.count += 1
  } else {
    @runs.push(Run { from, to, count: 1 })
  }
}

pub inline fn Batch.add_rows(edit self, froms: [u32], tos: [u32]) {
  require froms.size == tos.size
  claim @row_count() == old @row_count() + froms.size, (old @runs).is_prefix_of(@runs)
  claim every row, from in froms { @has_row(old @row_count() + row, from, tos[row]) }

  var first: Size = 0
  for row in 1..froms.size + 1 {
    invariant first < row, (row <= froms.size or first == froms.size)
    invariant @row_count() == old @row_count() + first, (old @runs).is_prefix_of(@runs)
    invariant every done in 0..first { @has_row(old @row_count() + done, froms[done], tos[done]) }
    invariant every at in first..min(row, froms.size) {
      froms[at] == froms[first] and tos[at] == tos[first] + at - first
    }

    if row < froms.size and froms[row] == froms[row - 1] and tos[row] == tos[row - 1] + 1 {
      continue
    }

    @runs.push(Run { from: froms[first], to: tos[first], count: u32(row - first) })
    first = row
  }
}

// Returns each class's links, or none if a link is listed twice. A row serves both directions,
// unless the way back has a row of its own.
pub fn from_rows(place_count: Size, class_count: Size, batches: [Batch]) -> List<Links>? {
  claim if result is some(all) {
    all.size == class_count
      and every class, links in all { links.follow(place_count, batches, class) }
  }

  row_count = batches.sum(batch => batch.runs.sum(run => Int(run.count)))
  if row_count <= place_count * max(place_count / 16, 4) {
    return as_lists(place_count, class_count, batches)
  }

  if has_repeats(place_count, batches) { return none }
  parallel.filled_by(class_count, class => as_table(place_count, class, batches))
}

fn has_repeats(place_count: Size, batches: [Batch]) -> Bool {
  var listed = Pairs(place_count)
  for batch in batches {
    for run in batch.runs {
      if not listed.add(run) { return true }
    }
  }

  false
}

// A bit for each ordered pair of places.
pub type Pairs { place_count: Size, words: List<u64> }

pub fn Pairs.new(place_count: Size) -> Pairs {
  Pairs { place_count, words: List.filled((place_count * place_count).ceil_div(64), u64(0)) }
}

// Returns false if any of the run's pairs was there already.
pub fn Pairs.add(edit self, run: Run) -> Bool {
  var at = Int(run.from) * @place_count + Int(run.to), repeats: u64 = 0
  end = at + Int(run.count)
  while at < end {
    count = min(end - at, 64 - at % 64)
    bits = (u64.max_value() >> (64 - count)) << (at % 64)
    repeats |= @words[at / 64] & bits
    @words[at / 64] |= bits
    at += count
  }

  repeats == 0
}
