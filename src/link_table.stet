// Builds a table of every pair, from a file that has many rows.
part of links

const unlisted = no_road + 1

spec fn cell(table: [i16], stride: Int, from: Int, to: Int) -> Int {
  table.get(from * stride + to) else 0
}

// The cell has the minutes from one of the drive's own rows, if there is one.
spec fn is_as_listed(batches: [Batch], class: Int, from: Int, to: Int, minutes: Int) -> Bool {
  if minutes == unlisted {
    not is_listed(batches, from, to)
  } else {
    has_row_with(batches, class, from, to, minutes)
  }
}

simd fn as_table(place_count: Size, class: Size, batches: [Batch]) -> Links {
  claim result.follow(place_count, batches, class)

  simd512.enable()
  stride = padded(place_count)
  var minutes = own_rows(stride, class, batches)
  spec listed = minutes
  is_two_way = add_ways_back(edit minutes, stride)
  prove every from in 0..stride {
    every to in 0..stride {
      rows_say(batches, class, from, to, cell(minutes, stride, from, to))
    }
  } by {
    either_way_follows(
      batches,
      class,
      from,
      to,
      cell(listed, stride, from, to),
      cell(listed, stride, to, from),
    )
  }

  minutes.truncate(place_count * stride)
  Links { form: :many(Table { stride, minutes }), is_two_way }
}

spec fn either_way(there: Int, back: Int) -> Int {
  min(if there == unlisted { back } else { there }, no_road)
}

proof fn either_way_follows(
  batches: [Batch],
  class: Int,
  from: Int,
  to: Int,
  there: Int,
  back: Int,
) {
  require is_as_listed(batches, class, from, to, there),
    is_as_listed(batches, class, to, from, back)
  claim rows_say(batches, class, from, to, either_way(there, back))
}

inline fn own_rows(stride: Size, class: Size, batches: [Batch]) -> List<i16> {
  claim result.size == stride * stride
  claim every from in 0..stride {
    every to in 0..stride {
      is_as_listed(batches, class, from, to, cell(result, stride, from, to))
    }
  }

  var minutes = List.filled(stride * stride, i16(unlisted))
  for number, batch in batches {
    var row: Size = 0
    for nth, run in batch.runs {
      invariant minutes.size == stride * stride, has_only_rows(minutes, stride, batches, class)
      invariant every done in batches[..number] {
        every earlier in done.runs { has_all_of(minutes, stride, earlier) }
      }

      invariant row == batch.runs[..nth].sum(earlier => earlier.count)

      copy_run(edit minutes, stride, run, batch.minutes[class][row..row + run.count])

      row += run.count
    }
  }

  minutes
}

spec fn has_only_rows(table: [i16], stride: Int, batches: [Batch], class: Int) -> Bool {
  every from in 0..stride {
    every to in 0..stride {
      minutes = cell(table, stride, from, to)
      minutes == unlisted or has_row_with(batches, class, from, to, minutes)
    }
  }
}

spec fn has_all_of(table: [i16], stride: Int, run: Run) -> Bool {
  run.from < stride
    and run.to + run.count <= stride
    and every to in run.to..run.to + run.count { cell(table, stride, run.from, to) != unlisted }
}

inline fn copy_run(edit table: [i16], stride: Size, run: Run, minutes: [Time]) {
  require run.from < stride, Int(run.to) + run.count <= stride, minutes.size == run.count
  proved require table.size == stride * stride
  claim every from in 0..stride {
    every to in 0..stride {
      cell(table, stride, from, to)
        == if run.covers(from, to) {
          Int(minutes[to - run.to])
        } else {
          cell(old table, stride, from, to)
        }
    }
  }

  at = Int(run.from) * stride + Int(run.to)
  table[at..at + run.count].copy_from(minutes)
}

// Each square of the table is compared with its mirror image. Returns true if they end up the same.
inline fn add_ways_back(edit table: [i16], stride: Size) -> Bool {
  proved require table.size == stride * stride, stride % tile == 0
  claim every from in 0..stride {
    every to in 0..stride {
      cell(table, stride, from, to)
        == either_way(cell(old table, stride, from, to), cell(old table, stride, to, from))
    }
  }

  var differences: i16 = 0
  for down in 0..stride / tile {
    for across in 0..down + 1 {
      invariant is_mirrored_before(table, old table, stride, down * tile, across * tile)

      differences |= mirror_squares(edit table, stride, down * tile, across * tile)
    }
  }

  differences == 0
}

spec fn is_mirrored_before(table: [i16], listed: [i16], stride: Int, top: Int, left: Int) -> Bool {
  every from in 0..stride {
    every to in 0..stride {
      is_done = max(from, to) < top or (max(from, to) < top + tile and min(from, to) < left)
      own = cell(listed, stride, from, to)
      cell(table, stride, from, to)
        == if is_done { either_way(own, cell(listed, stride, to, from)) } else { own }
    }
  }
}

// Returns the bits in which any drive differs from its way back.
inline fn mirror_squares(edit table: [i16], stride: Size, top: Size, left: Size) -> i16 {
  proved require table.size == stride * stride, top + tile <= stride, left + tile <= stride
  claim every from in 0..stride {
    every to in 0..stride {
      is_inside = (top <= from < top + tile and left <= to < left + tile)
        or (top <= to < top + tile and left <= from < left + tile)
      own = cell(old table, stride, from, to)
      cell(table, stride, from, to)
        == if is_inside { either_way(own, cell(old table, stride, to, from)) } else { own }
    }
  }

  var there = lanes.load_square(table, stride, top, left), differences: i16 = 0
  var back = lanes.transposed(lanes.load_square(table, stride, left, top))
  spec (listed_there, listed_back) = (there, back)
  for y in 0..tile {
    invariant are_merged_before(there, back, listed_there, listed_back, y, 0)

    for x in 0..tile {
      invariant are_merged_before(there, back, listed_there, listed_back, y, x)

      (one, other) = (there[y][x], back[y][x])
      there[y][x] = min(if one == unlisted { other } else { one }, no_road)
      back[y][x] = min(if other == unlisted { one } else { other }, no_road)
      differences |= there[y][x] ^ back[y][x]
    }
  }

  lanes.store_square(edit table, stride, top, left, there)
  lanes.store_square(edit table, stride, left, top, lanes.transposed(back))
  differences
}

spec fn are_merged_before(
  there: Square<i16>,
  back: Square<i16>,
  one: Square<i16>,
  other: Square<i16>,
  row: Int,
  column: Int,
) -> Bool {
  every y in 0..tile {
    every x in 0..tile {
      if y < row or (y == row and x < column) {
        there[y][x] == either_way(one[y][x], other[y][x])
          and back[y][x] == either_way(other[y][x], one[y][x])
      } else {
        there[y][x] == one[y][x] and back[y][x] == other[y][x]
      }
    }
  }
}
