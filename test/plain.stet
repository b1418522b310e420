// The plain version of the planner, which the tests compare the real one with. It's slow and
// obvious on purpose, and calls none of the real one's code.
import /src/problem { Class }

// The quickest times from one place to each other, or none where there's no way.
pub fn quickest_from(class: Class, start: Size) -> List<Int?> {
  var times = List<Int?>.filled(class.links.size, none), has_changed = true
  times[start] = 0
  while has_changed {
    has_changed = false
    for from, row in class.links {
      so_far = times[from] else continue
      for to, link in row {
        minutes = link else continue
        if times[to] is some(known) and known <= so_far + minutes { continue }
        times[to] = so_far + minutes
        has_changed = true
      }
    }
  }

  times
}
