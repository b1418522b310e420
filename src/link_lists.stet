// Builds a short list of links for each place, from a file that has few rows.
part of links

// One direction of the row with this number in this batch.
data Entry { from: u32, to: u32, batch: u32, row: u32, is_way_back: Bool }

spec fn Entry.is_in(self, batches: [Batch]) -> Bool {
  (from, to) = if @is_way_back { (@to, @from) } else { (@from, @to) }
  batches.get(@batch) is some(batch) and batch.has_row(@row, from, to)
}

// There's an entry for this drive, which is from its own row if that's asked.
spec fn has_entry(entries: [Entry], from: Int, to: Int, own: Bool) -> Bool {
  any entry in entries {
    entry.from == from and entry.to == to and not (own and entry.is_way_back)
  }
}

spec fn has_both_ways(entries: [Entry], run: Run) -> Bool {
  every to in run.to..run.to + run.count {
    has_entry(entries, run.from, to, true) and has_entry(entries, to, run.from, false)
  }
}

// The entries are from the rows, and leave out none of their drives.
spec fn stand_for(entries: [Entry], batches: [Batch]) -> Bool {
  (every entry in entries { entry.is_in(batches) }) and every batch in batches {
    every run in batch.runs { has_both_ways(entries, run) }
  }
}

spec fn Entry.is_before(self, other: Entry) -> Bool {
  @from < other.from or (@from == other.from and @to < other.to)
}

// Each drive's entries are together, and the one from its own row comes first.
spec fn Entry.may_precede(self, other: Entry) -> Bool {
  is_same_drive = @from == other.from and @to == other.to
  @is_before(other) or (is_same_drive and (other.is_way_back or not @is_way_back))
}

spec fn are_in_order(entries: [Entry]) -> Bool {
  every j in 0..entries.size {
    every i in 0..j { entries[i].may_precede(entries[j]) }
  }
}

spec fn are_distinct_and_in_order(entries: [Entry]) -> Bool {
  every j in 0..entries.size {
    every i in 0..j { entries[i].is_before(entries[j]) }
  }
}

fn as_lists(place_count: Size, class_count: Size, batches: [Batch]) -> List<Links>? {
  claim if result is some(all) {
    all.size == class_count
      and every class, links in all { links.follow(place_count, batches, class) }
  }

  var entries = entries_of(batches)
  if entries.any(entry => max(entry.from, entry.to) >= place_count) {
    panic("a row has an unknown place")
  }

  put_in_order(edit entries, place_count)
  var both_ways = List<(Entry, Entry)>()
  kept = try first_of_each(entries, edit both_ways)
  prove stand_for(kept, batches)
  var all = List<Links>()
  for class in 0..class_count {
    invariant all.size == class
      and every done, links in all { links.follow(place_count, batches, done) }

    is_two_way = both_ways.all(((there, back)) => {
      there.minutes(batches, class) == back.minutes(batches, class)
    })

    links = Links { form: :few(lists_of(place_count, kept, batches, class)), is_two_way }
    proof lists_follow(links, place_count, kept, batches, class)
    all.push(links)
  }

  all
}

inline fn Entry.minutes(self, batches: [Batch], class: Size) -> Time {
  batches[@batch].minutes[class][@row]
}

fn entries_of(batches: [Batch]) -> List<Entry> {
  claim stand_for(result, batches)

  var entries = List<Entry>()
  for number, batch in batches {
    var row: u32 = 0
    for nth, run in batch.runs {
      invariant row == batch.runs[..nth].sum(earlier => earlier.count)

      add_entries(edit entries, run, u32(number), row)
      row += run.count
    }
  }

  entries
}

inline fn add_entries(edit entries: List<Entry>, run: Run, batch: u32, first_row: u32) {
  claim (old entries).is_prefix_of(entries), has_both_ways(entries, run)
  claim every entry in entries[old entries.size..] {
    (from, to) = if entry.is_way_back { (entry.to, entry.from) } else { (entry.from, entry.to) }
    entry.batch == batch and run.covers(from, to) and entry.row == first_row + to - run.to
  }

  for nth in 0..run.count {
    (to, row) = (run.to + u32(nth), first_row + u32(nth))
    entries.push(Entry { from: run.from, to, batch, row, is_way_back: false })
    entries.push(Entry { from: to, to: run.from, batch, row, is_way_back: true })
  }
}

fn put_in_order(edit entries: [Entry], place_count: Size) {
  require place_count < 1 << 28
  proved require every entry in entries { entry.to < place_count }
  claim is_permutation(entries, old entries), are_in_order(entries)

  entries.sort_by_int(entry => entry.key(place_count))
}

inline fn Entry.key(self, place_count: Size) -> Int {
  2 * (Int(@from) * place_count + Int(@to)) + Int(@is_way_back)
}

// Returns none if a drive has two rows of its own. If it has one for its way back too, that pair is
// added to `both_ways`.
fn first_of_each(entries: [Entry], edit both_ways: List<(Entry, Entry)>) -> List<Entry>? {
  proved require are_in_order(entries)
  claim if result is some(kept) {
    are_distinct_and_in_order(kept)
      and (every entry in kept { entries.has(entry) })
      and every entry in entries { has_entry(kept, entry.from, entry.to, not entry.is_way_back) }
  }

  var kept = List<Entry>()
  for at, entry in entries {
    invariant are_distinct_and_in_order(kept), every first in kept { entries[..at].has(first) }

    if kept.last() is some(last) and last.from == entry.from and last.to == entry.to {
      if not entry.is_way_back { return none }
      both_ways.push((last, entry))
    } else {
      kept.push(entry)
    }
  }

  kept
}

spec fn minutes_in(batches: [Batch], class: Int, entry: Entry) -> Int? {
  minutes = try (try (try batches.get(entry.batch)).minutes.get(class)).get(entry.row)
  Int(minutes)
}

// The links are the entries that are open, and each is in the list of the place that it's from.
spec fn Lists.hold(self, entries: [Entry], batches: [Batch], class: Int) -> Bool {
  (every from in 0..@starts.size - 1 {
    every at in @starts[from]..@starts[from + 1] {
      @links.get(at) is some(link) and any entry in entries {
        entry.from == from
          and entry.to == link.to
          and minutes_in(batches, class, entry) == Int(link.minutes)
      }
    }
  })
    and every entry in entries {
      minutes_in(batches, class, entry) == no_road
        or (@starts.get(entry.from) is some(start)
          and @starts.get(entry.from + 1) is some(end)
          and any at in start..end { @links.get(at) is some(link) and link.to == entry.to })
    }
}

fn lists_of(place_count: Size, entries: [Entry], batches: [Batch], class: Size) -> Lists {
  proved require every entry in entries { entry.from < place_count }
  proved require are_distinct_and_in_order(entries)
  claim result.starts.size == place_count + 1, result.hold(entries, batches, class)

  var lists = Lists { starts: [0], links: [] }, next: Size = 0
  lists.links.reserve(entries.size)
  for from in 0..place_count {
    invariant lists.starts.size == from + 1,
      lists.starts[from] == lists.links.size,
      next <= entries.size
    invariant every at, entry in entries { (at < next) == (entry.from < from) }
    invariant lists.hold(entries[..next], batches, class)

    while entries.get(next) is some(entry) and entry.from == from {
      minutes = entry.minutes(batches, class)
      if minutes != no_road { lists.links.push(Link { to: entry.to, minutes }) }
      next += 1
    }

    lists.starts.push(u32(lists.links.size))
  }

  lists
}

proof fn lists_follow(
  links: Links,
  place_count: Int,
  entries: [Entry],
  batches: [Batch],
  class: Int,
) {
  require are_distinct_and_in_order(entries), stand_for(entries, batches)
  require links.form is :few(lists)
    and lists.hold(entries, batches, class)
    and lists.starts.size == place_count + 1
  claim links.follow(place_count, batches, class)

  prove every entry in entries {
    if minutes_in(batches, class, entry) is some(minutes) {
      rows_say(batches, class, entry.from, entry.to, minutes)
    }
  } by {
    entry_follows(entries, batches, class, entry)
  }
}

proof fn entry_follows(entries: [Entry], batches: [Batch], class: Int, entry: Entry) {
  require are_distinct_and_in_order(entries), stand_for(entries, batches), entries.has(entry)
  claim if minutes_in(batches, class, entry) is some(minutes) {
    rows_say(batches, class, entry.from, entry.to, minutes)
  }

  prove if is_listed(batches, entry.from, entry.to) {
    has_entry(entries, entry.from, entry.to, true)
  }
}
