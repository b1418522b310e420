// Confirms the times from and to the depot against the links themselves, so that a slip in finding
// them can't have a village written off as out of reach.
import cpu/simd512
import ./links { Links, Time, no_road, over_a_day }
import ./problem { depot }

// The places in order, each joined to the next by an open link.
spec fn is_way(open: Links, count: Int, way: [Size], from: Int, to: Int) -> Bool {
  way.size > 0
    and way[0] == from
    and way[way.size - 1] == to
    and (every place in way { place < count })
    and every at in 1..way.size { open.minutes(way[at - 1], way[at]) < no_road }
}

spec fn length(open: Links, way: [Size]) -> Int {
  range_list(1, way.size).sum(at => open.minutes(way[at - 1], way[at]))
}

// Every drive over open links, from the depot to the place and back, takes at least these minutes.
pub spec fn takes_at_least(open: Links, count: Int, place: Int, minutes: Int) -> Bool {
  every there: List<Size> {
    every back: List<Size> {
      if is_way(open, count, there, depot, place) and is_way(open, count, back, place, depot) {
        length(open, there) + length(open, back) >= minutes
      }
    }
  }
}

// There's no way over open links from the depot to the place, or none back.
pub spec fn is_cut_off(open: Links, count: Int, place: Int) -> Bool {
  (every there: List<Size> { not is_way(open, count, there, depot, place) })
    or every back: List<Size> { not is_way(open, count, back, place, depot) }
}

// Returns true only if none of these times from and to the depot is longer than it should be.
pub fn confirm(open: Links, outward: [Time], inward: [Time]) -> Bool {
  require outward.size == inward.size, outward.size > depot
  claim if result {
    every place in 0..outward.size {
      takes_at_least(open, outward.size, place, outward[place] + inward[place])
        and if outward[place] == no_road or inward[place] == no_road {
          is_cut_off(open, outward.size, place)
        }
    }
  }

  if outward[depot] != 0 or inward[depot] != 0 or not has_no_shortcut(open, outward, inward) {
    return false
  }

  prove every place in 0..outward.size {
    every way: List<Size> {
      if is_way(open, outward.size, way, depot, place) {
        outward[place] <= min(length(open, way), over_a_day)
      }
    }
  } by {
    no_way_out_is_quicker(open, outward, inward, way, place)
  }

  prove every place in 0..outward.size {
    every way: List<Size> {
      if is_way(open, outward.size, way, place, depot) {
        inward[place] <= min(length(open, way), over_a_day)
      }
    }
  } by {
    no_way_home_is_quicker(open, outward, inward, way, place)
  }

  true
}

// Whether a link gives a quicker time than `known` for its far end, from `so_far` at its near end.
inline fn is_shortcut(so_far: Time, link: i16, known: Time) -> Bool {
  (so_far < no_road) & (link < no_road) & (min(so_far + min(link, no_road), over_a_day) < known)
}

spec fn is_settled_at(open: Links, outward: [Time], inward: [Time], from: Int) -> Bool {
  0 <= from < outward.size and inward.size == outward.size and every to in 0..outward.size {
    link = open.minutes(from, to)
    if link < no_road {
      (outward[from] == no_road or outward[to] <= min(outward[from] + link, over_a_day))
        and (inward[to] == no_road or inward[from] <= min(inward[to] + link, over_a_day))
    }
  }
}

spec fn is_settled(open: Links, outward: [Time], inward: [Time]) -> Bool {
  every from in 0..outward.size { is_settled_at(open, outward, inward, from) }
}

simd fn has_no_shortcut(open: Links, outward: [Time], inward: [Time]) -> Bool {
  require outward.size == inward.size
  claim if result { is_settled(open, outward, inward) }

  simd512.enable()
  for from in 0..outward.size {
    (out, home) = (outward[from], inward[from])
    var shortcuts: u16 = 0
    match open.form {
      :few(lists) => for link in lists.from(from) {
        if is_shortcut(out, link.minutes, outward[link.to])
            or is_shortcut(inward[link.to], link.minutes, home) {
          return false
        }
      }
      :many(table) => for to, link in table.from(from)[..outward.size] {
        invariant if shortcuts == 0 {
          every done in 0..to {
            known = table.from(from)[done]
            not is_shortcut(out, known, outward[done])
              and not is_shortcut(inward[done], known, home)
          }
        }

        shortcuts |= u16(is_shortcut(out, link, outward[to]) | is_shortcut(inward[to], link, home))
      }
    }

    if shortcuts != 0 { return false }
  }

  true
}

proof fn no_way_out_is_quicker(
  open: Links,
  outward: [Time],
  inward: [Time],
  way: [Size],
  place: Int,
) {
  require is_settled(open, outward, inward),
    is_way(open, outward.size, way, depot, place),
    outward[depot] == 0
  claim outward[place] <= min(length(open, way), over_a_day)

  prove every end in 0..way.size {
    outward[way[end]]
      <= min(range_list(1, end + 1).sum(at => open.minutes(way[at - 1], way[at])), over_a_day)
  }
}

proof fn no_way_home_is_quicker(
  open: Links,
  outward: [Time],
  inward: [Time],
  way: [Size],
  place: Int,
) {
  require is_settled(open, outward, inward), is_way(open, outward.size, way, place, depot)
  require inward.size == outward.size, inward[depot] == 0
  claim inward[place] <= min(length(open, way), over_a_day)

  prove every left in 0..way.size {
    inward[way[way.size - 1 - left]] <= min(
      range_list(way.size - left, way.size).sum(at => open.minutes(way[at - 1], way[at])),
      over_a_day,
    )
  }
}
