// The quickest times over a road map. Places with few neighbors are taken out first, leaving
// shortcuts between those neighbors. That makes a tree in which a place's last neighbors are above
// it, and every way out of its branch passes one of them. So its row of times comes from a few
// rows above, apart from the times down into its own branch.
import cpu/simd512
import ./links { Lists, Time, no_road }
import ./time_rows { Shape, Via, combine, then }

// Returns false, with nothing filled in, if the shortcuts would be too many for this to be quick.
pub fn fill(edit times: [Time], shape: Shape, lists: Lists) -> Bool {
  tree = take_out(neighbors_of(shape.count, lists)) else return false
  for side in 0..shape.side_count { fill_side(edit times, shape, side, tree) }
  true
}

// `minutes` has the drive there and then the drive back, so that a side of the table can pick one.
data Neighbor { place: u32, minutes: [Time; 2] }

fn neighbors_of(count: Size, lists: Lists) -> List<List<Neighbor>> {
  var neighbors = List.filled_by(count, _ => {
    var own = List<Neighbor>()
    own.reserve(8)
    own
  })

  for from in 0..count {
    for link in lists.from(from) {
      if link.to == from { continue }
      others = lists.from(link.to)
      back = match others.get(others.partition_point(other => other.to < from)) {
        some(other) if other.to == from => other.minutes
        else => i16(no_road)
      }

      neighbors[from].push(Neighbor { place: link.to, minutes: [link.minutes, back] })
      if back == no_road {
        neighbors[link.to].push(Neighbor { place: u32(from), minutes: [back, link.minutes] })
      }
    }
  }

  neighbors
}

// In `top_down`, each place is followed by the rest of its branch.
data Tree {
  above: List<List<Neighbor>>,  // each place's neighbors, when it was taken out
  top_down: List<u32>,
  position: List<u32>,  // in `top_down`
  branch_size: List<u32>,
}

fn take_out(take neighbors: List<List<Neighbor>>) -> Tree? {
  count = neighbors.size
  var steps_left = count * (count * count / 256 + 100)
  var left = List.filled_by(count, place => u32(place)), order = List<u32>()
  var touched_in = List.filled(count, 0), index_of = List.filled(count, u32(0)), sweep = 0

  // No two neighbors are taken out in one sweep, which keeps the tree low.
  while not left.is_empty() {
    sweep += 1
    var fewest = count
    for place in left { fewest = min(fewest, neighbors[place].size) }
    left.retain(place => {
      if neighbors[place].size > fewest + fewest / 4 + 1 or touched_in[place] == sweep {
        return true
      }

      own = neighbors[place].take()
      for neighbor in own {
        touched_in[neighbor.place] = sweep
        steps_left -= own.size + neighbors[neighbor.place].size
        add_shortcuts(edit neighbors[neighbor.place], neighbor, place, own, edit index_of)
      }

      neighbors[place] = own
      order.push(place)
      false
    })

    if steps_left < 0 { return none }
  }

  Tree(neighbors, order)
}

// Replaces one neighbor's link to `place` with shortcuts to the others. `index_of` is scratch
// space.
inline fn add_shortcuts(
  edit list: List<Neighbor>,
  owner: Neighbor,
  place: u32,
  others: [Neighbor],
  edit index_of: [u32],
) {
  for index, known in list { index_of[known.place] = u32(index) }
  gap = index_of[place]
  index_of[list[list.size - 1].place] = gap
  _ = list.swap_remove(gap)
  for other in others {
    if other.place == owner.place { continue }
    there = then(owner.minutes[1], other.minutes[0])
    back = then(other.minutes[1], owner.minutes[0])
    if edit list.get(index_of[other.place]) is some(known) and known.place == other.place {
      known.minutes = [min(known.minutes[0], there), min(known.minutes[1], back)]
    } else {
      list.push(Neighbor { place: other.place, minutes: [there, back] })
    }
  }
}

// A place's parent is the first of its neighbors to be taken out after it.
fn Tree.new(take above: List<List<Neighbor>>, order: [u32]) -> Tree {
  count = order.size
  var turn = List.filled(count, u32(0))
  for nth, place in order { turn[place] = u32(nth) }

  // One more place stands for the parent of those that have none.
  parents = above.map(own => own.min_by(neighbor => turn[neighbor.place])?.place else u32(count))
  var branch_size = List.filled(count + 1, u32(1))
  for place in order { branch_size[parents[place]] += branch_size[place] }

  var position = List.filled(count, u32(0)), top_down = copy position
  var next_child_at = List.filled(count + 1, u32(0))
  for place in reverse order {
    position[place] = next_child_at[parents[place]]
    top_down[position[place]] = place
    next_child_at[parents[place]] += branch_size[place]
    next_child_at[place] = position[place] + 1
  }

  Tree { above, top_down, position, branch_size }
}

simd fn fill_side(edit times: [Time], shape: Shape, side: Size, tree: Tree) {
  require side < 2

  simd512.enable()

  // Each place's times down its own branch, in `top_down`'s order, by ways that keep going down.
  var starts = List<Size>(), total: Size = 0
  for place in tree.top_down {
    starts.push(total)
    total += tree.branch_size[place]
  }

  var down = List<Time>.filled(total, no_road)
  for position, place in reverse tree.top_down {
    (own, size) = (starts[position], Int(tree.branch_size[place]))
    down[own] = 0
    for neighbor in tree.above[place] {
      higher = Int(tree.position[neighbor.place])
      at = starts[higher] + position - higher
      down.edit_split(own, (edit earlier, edit rest) => {
        shorten(edit earlier[at..at + size], neighbor.minutes[1 - side], rest[..size])
      })
    }
  }

  var vias = List<Via>()
  for position, place in tree.top_down {
    vias.clear()
    for neighbor in tree.above[place] {
      // A shortcut can't help if going by way of another is just as quick.
      minutes = neighbor.minutes[side]
      if vias.any(via => via.minutes + times[via.row + neighbor.place] <= minutes) { continue }
      vias.push(Via { minutes, row: shape.row(side, neighbor.place) })
    }

    row = shape.row(side, place)
    combine(edit times, row, shape.stride, vias, afresh: true)
    edit own = times[row..row + shape.stride]
    size = tree.branch_size[place]
    below = down[starts[position]..][..size]
    for nth, lower in tree.top_down[position..][..size] { own[lower] = min(own[lower], below[nth]) }
  }
}

inline fn shorten(edit times: [Time], first: Time, onward: [Time]) {
  require times.size == onward.size

  for k in 0..times.size { times[k] = min(times[k], then(first, onward[k])) }
}
