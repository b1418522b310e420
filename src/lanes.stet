// Tiles and squares of 16-bit lanes, and the small vector loops over them that the searches share.
import masks

// The number of candidates in a tile. Every row of lanes is padded to a whole number of pairs.
pub const tile = 32

pub fn padded(size: Size) -> Size { size.round_up(2 * tile) }

// Part of a table whose rows are `stride` apart.
pub type Square<T> = [[T; tile]; tile]

pub inline fn load_square<T: Plain>(table: [T], stride: Size, top: Size, left: Size) -> Square<T> {
  claim every y in 0..tile {
    every x in 0..tile {
      identical(result[y][x], table[(top + y) * stride + left + x])
    }
  }

  var square = [[table[0]; tile]; tile]
  for y in 0..tile {
    row = table[(top + y) * stride + left..][..tile]
    for x in 0..tile { square[y][x] = row[x] }
  }

  square
}

pub inline fn store_square<T: Plain>(
  edit table: [T],
  stride: Size,
  top: Size,
  left: Size,
  square: Square<T>,
) {
  require left + tile <= stride
  claim has_rows_of(table, old table, stride, top, left, square[..])

  for y in 0..tile {
    table[(top + y) * stride + left..][..tile].copy_from(square[y])
  }
}

// The table is as it was before, apart from these rows.
pub spec fn has_rows_of<T: Exact>(
  table: [T],
  before: [T],
  stride: Int,
  top: Int,
  left: Int,
  rows: [[T; tile]],
) -> Bool {
  table.size == before.size and every y in 0..table.size {
    every x in 0..stride {
      at = y * stride + x
      is_inside = top <= y < top + rows.size and left <= x < left + tile
      if at < table.size {
        identical(table[at], if is_inside { rows[y - top][x - left] } else { before[at] })
      }
    }
  }
}

pub inline fn transposed<T: Plain>(square: Square<T>) -> Square<T> {
  claim every y in 0..tile {
    every x in 0..tile { identical(result[y][x], square[x][y]) }
  }

  var turned = square
  for y in 0..tile {
    for x in 0..tile { turned[y][x] = square[x][y] }
  }

  turned
}

// Adds `first + k` for each bit k that's set, in order.
pub inline fn push_lanes(edit places: List<u32>, first: Size, mask: u32) {
  claim every place: u32 {
    places.has(place)
      == ((old places).has(place) or (0 <= place - first < tile and has_bit(mask, place - first)))
  }

  claim every k in 0..tile {
    if has_bit(mask, k) {
      any place in places { place == first + k }
    }
  }

  var left = u64(mask)
  spec var from = 0
  while left != 0 {
    invariant 0 <= from <= tile,
      every k in 0..64 { has_bit(left, k) == (from <= k < tile and has_bit(mask, k)) }
    invariant every place: u32 {
      places.has(place)
        == ((old places).has(place) or (0 <= place - first < from and has_bit(mask, place - first)))
    }

    invariant from == 0 or first + from <= 1 << 32

    places.push(u32(first + masks.first_set_bit(left)))
    spec from = masks.first_set_bit(left) + 1
    left = masks.clear_first_set_bit(left)
  }
}

pub data Best { lane: Size, saving: i16 }

// The first lane with the largest saving, or none if no lane saves anything.
pub inline fn best(savings: [i16]) -> Best? {
  require savings.size % tile == 0

  var saving: i16 = 0
  for each in savings { saving = max(saving, each) }
  if saving == 0 { return none }
  var at: Size = 0
  while at + tile <= savings.size {
    matches = masks.bitmask_x32(k => savings[at + k] == saving)
    if matches != 0 { return Best { lane: at + matches.trailing_zeros(), saving } }
    at += tile
  }

  panic("the largest saving is in some lane")
}

test "finds the first of the largest savings" (values: List<i16>) {
  var savings = values + values
  savings.grow_to(padded(savings.size), 0)
  largest = values.max() else 0
  expected = if largest > 0 { values.find(largest) } else { none }
  expect best(savings).map(found => Int(found.lane)) == expected
}
