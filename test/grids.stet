// Links as a grid of `minutes[from][to]`, which is how the tests write and read them.
import /src/links { Batch, Links, no_road, over_a_day }

pub type Grid = List<List<u16?>>

// Lists each direction of every pair that's open in either.
pub fn to_links(grid: Grid) -> Links {
  var batch = Batch(1)
  for from, row in grid {
    for to, link in row {
      if link is none and grid[to][from] is none { continue }
      batch.add_row(u32(from), u32(to))
      batch.minutes[0].push(i16(link.map(minutes => min(minutes, over_a_day)) else no_road))
    }
  }

  var built = links.from_rows(grid.size, 1, [batch]) else panic("no link is listed twice")

  // The plain version reads these links too, so they had better be the grid's.
  expected = grid.map(row => row.map(link => link.map(minutes => min(minutes, over_a_day))))
  if of(built[0]) != expected { panic("the links aren't those that were listed") }
  built.remove(0)
}

pub fn of(open: Links) -> Grid {
  match open.form {
    :few(lists) => List.filled_by(lists.starts.size - 1, from => {
      var row = List<u16?>.filled(lists.starts.size - 1, none)
      for at in lists.starts[from]..lists.starts[from + 1] {
        row[lists.links[at].to] = u16(lists.links[at].minutes)
      }

      row
    })
    :many(table) => {
      count = table.minutes.size / table.stride
      List.filled_by(count, from => List.filled_by(count, to => {
        minutes = table.minutes[from * table.stride + to]
        if minutes == no_road { none } else { some(u16(minutes)) }
      }))
    }
  }
}
