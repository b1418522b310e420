// The quickest times over many links, by elimination. The places are taken out from the last to the
// first, leaving shortcuts between those before them. Then they're put back from the first to the
// last, each reaching the earlier places by way of its own links and shortcuts.
import masks
import cpu/simd512
import ./lanes { tile }
import ./links { Links, Time, no_road }
import ./time_rows { Shape, Via, combine, combine_columns }

pub fn fill(edit times: [Time], shape: Shape, open: Links) {
  copy_links(edit times, shape, open)
  take_out(edit times, shape)
  for top in 0..shape.count by tile { put_back(edit times, shape, top) }
}

simd fn copy_links(edit times: [Time], shape: Shape, open: Links) {
  simd512.enable()
  for from in 0..shape.count {
    edit row = times.chunk(from, shape.stride)
    match open.form {
      :few(lists) => {
        row.fill(no_road)
        for link in lists.from(from) { row[link.to] = link.minutes }
      }
      :many(table) => for to, minutes in table.from(from) { row[to] = minutes }
    }

    row[from] = 0
  }

  times[shape.row(0, shape.count)..shape.row(1, 0)].fill(no_road)
  if shape.side_count == 1 { return }
  times[shape.row(1, 0)..].fill(no_road)
  for top in 0..shape.height by tile {
    for left in 0..shape.height by tile { mirror(edit times, shape, 0, top, left) }
  }
}

// Copies a square of times to where the other side has the same drives.
inline fn mirror(edit times: [Time], shape: Shape, side: Size, top: Size, left: Size) {
  square = lanes.transposed(lanes.load_square(times, shape.stride, side * shape.height + top, left))
  lanes.store_square(edit times, shape.stride, shape.other(side) * shape.height + left, top, square)
}

// The number of rows that gain their shortcuts together.
const group = 4

// A later place: the group's times to it, and where its row begins.
data GroupVia { minutes: [Time; group], row: Size }

// Leaves each row with the quickest times to earlier places that go only through later ones.
simd fn take_out(edit times: [Time], shape: Shape) {
  simd512.enable()
  var vias = List<GroupVia>()
  for number in reverse 0..shape.count.ceil_div(group) {
    top = number * group
    width = (top + group).round_up(tile)
    for side in 0..shape.side_count {
      vias.clear()
      for later in top + group..shape.count {
        drives = times[shape.row(shape.other(side), later) + top..][..group]
        minutes: [Time; group] = [drives[0], drives[1], drives[2], drives[3]]
        if min(min(minutes[0], minutes[1]), min(minutes[2], minutes[3])) < no_road {
          vias.push(GroupVia { minutes, row: shape.row(side, later) })
        }
      }

      var left: Size = 0
      while left + 4 * tile <= width {
        shorten_group<128>(edit times, shape.row(side, top), shape.stride, left, vias)
        left += 4 * tile
      }

      while left < width {
        shorten_group<32>(edit times, shape.row(side, top), shape.stride, left, vias)
        left += tile
      }
    }

    for later in reverse top + 1..top + group {
      for side in 0..shape.side_count {
        for place in top..later {
          minutes = times[shape.row(shape.other(side), later) + place]
          via = Via { minutes, row: shape.row(side, later) }
          combine(edit times, shape.row(side, place), width, [via], afresh: false)
        }
      }
    }
  }
}

inline fn shorten_group<n>(
  edit times: [Time],
  row: Size,
  stride: Size,
  left: Size,
  vias: [GroupVia],
) {
  var least: [[Time; n]; group] = [[0; n]; group]
  for y in 0..group {
    known = times[row + y * stride + left..][..n]
    for k in 0..n { least[y][k] = known[k] }
  }

  for via in vias {
    onward = times[via.row + left..][..n]
    for y in 0..group {
      for k in 0..n { least[y][k] = min(least[y][k], via.minutes[y] + onward[k]) }
    }
  }

  for y in 0..group {
    edit out = times[row + y * stride + left..][..n]
    for k in 0..n { out[k] = time_rows.as_time(least[y][k]) }
  }
}

// Puts back a tile of places, once the times between all those before `top` are known.
simd fn put_back(edit times: [Time], shape: Shape, top: Size) {
  simd512.enable()
  places = min(tile, shape.count - top)
  var vias = List<Via>(), starts: List<Size> = [0], direct = List<Time>.filled(top + tile, 0)
  for place in top..top + places {
    for side in 0..shape.side_count {
      row = shape.row(side, place)
      direct.copy_from(times[row..row + top + tile])
      var done = vias.size
      for near in top..place {
        vias.push(Via { minutes: direct[near], row: shape.row(side, near) })
      }

      combine(edit times, row, top, vias[done..], afresh: true)

      // Most long links are no quicker than going by way of short ones, so try the short ones
      // first.
      loop {
        done = vias.size
        add_shortest(direct[..top], times[row..row + top], shape, side, edit vias)
        if vias.size == done { break }
        combine(edit times, row, top, vias[done..], afresh: false)
      }

      starts.push(vias.size)
    }
  }

  for side in 0..shape.side_count {
    for left in 0..top by tile { mirror(edit times, shape, side, top, left) }
  }

  // What's left is the times between the tile's own places.
  for nth in 0..places {
    place = top + nth
    for side in 0..shape.side_count {
      at = nth * shape.side_count + side
      row = shape.row(side, place)
      combine_columns<32>(edit times, row, top, vias[starts[at]..starts[at + 1]], afresh: false)
    }

    for side in 0..shape.side_count {
      for near in top..place {
        times[shape.row(shape.other(side), near) + place] = times[shape.row(side, place) + near]
      }
    }
  }
}

// Of the direct drives that are quicker than the best so far, adds the shortest few.
inline fn add_shortest(
  direct: [Time],
  best: [Time],
  shape: Shape,
  side: Size,
  edit vias: List<Via>,
) {
  require direct.size == best.size

  var shortest = [i16(no_road); tile], at: Size = 0
  while at + tile <= direct.size {
    for k in 0..tile {
      shortest[k] =
        min(shortest[k], if direct[at + k] < best[at + k] { direct[at + k] } else { no_road })
    }

    at += tile
  }

  var least = i16(no_road)
  for k in 0..tile { least = min(least, shortest[k]) }
  if least == no_road { return }
  limit = 2 * least + 8
  at = 0
  while at + tile <= direct.size {
    var found =
      u64(masks.bitmask_x32(k => (direct[at + k] < best[at + k]) & (direct[at + k] <= limit)))
    while found != 0 {
      place = at + masks.first_set_bit(found)
      vias.push(Via { minutes: direct[place], row: shape.row(side, place) })
      found = masks.clear_first_set_bit(found)
    }

    at += tile
  }
}
