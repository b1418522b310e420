import random
import ./columns { parse_links, parse_places }
import ./fixtures { village_headings }
import ./problem { Place }

const odd_names: List<Str> = ["A", "गाउँ", "Upper Asha 1 by the river", "Upper Asha 2 by the river"]
const odd_minutes: List<Str> = ["closed", "Closed", " 7 ", "+7", "0007", "00007", "1442", "65535"]
const stray_bytes: List<u8> = [',', '\n', '\r', '"', ' ', '0', ':', '/', 0, 200]

// Most pairs, in the order that a program would list them, and with its columns in any order.
fn link_file(edit rng: random.Rng, places: [Place]) -> Text {
  var columns: List<Str> = ["from", "to", "light", "heavy", "note"]
  rng.shuffle(edit columns)
  var lines: List<Text> = [columns.join(",")]
  for from in places {
    for to in places {
      if rng.below(5) == 0 { continue }
      cells = columns.map(column => match column {
        "from" => "{from.name}"
        "to" => if rng.below(20) == 0 { " {to.name}" } else { "{to.name}" }
        "note" => "é".repeat(rng.below(3))
        else => if rng.below(4) == 0 {
          "{odd_minutes[rng.below(odd_minutes.size)]}"
        } else {
          "{rng.below(1500)}"
        }
      })

      lines.push(cells.join(","))
    }
  }

  ending = if rng.below(2) == 0 { "\n" } else { "\r\n" }
  lines.join(ending) + ending.repeat(Int(lines.size == 1 or rng.below(2) == 0))
}

// Scans the file in parts, as the cores do with a large one.
fn scanned(edit rng: random.Rng, text: [u8], places: [Place], classes: [Text]) -> List<Class>? {
  (layout, names) = (try layout_of(text, classes), Names(places))
  keyed = KeyedNames(names)
  var batches = List<Batch>(), first = layout.start
  while first < text.size {
    end = min(first + rng.between(1, 3000), text.size)
    piece_bytes = rng.between(100, 2000)
    batches.push(
      try link_scan.scan(layout, keyed, text.size, first, end, piece_bytes, (at, edit buffer) => {
        buffer.copy_from(text[at..at + buffer.size])
      })
    )
    first = end
  }

  classes_of(places.size, classes, batches)
}

test "scanning reads what the general reader does, and takes nothing that it refuses" (seed: u64) {
  var rng = random.new(seed)
  var places = parse_places("{village_headings}\nAsha,900,1,10\nBori,0,2,5\n")
  for name in odd_names.first_items(rng.below(5)) { places.push(Place { ..places[1], name }) }
  for n in 0..rng.below(6) { places.push(Place { ..places[1], name: "Village {n}" }) }
  classes: List<Text> = ["heavy", "light"]
  text = link_file(edit rng, places)
  expect scanned(edit rng, text, places, classes) == parse_links(text, Names(places), classes)

  for _ in 0..5 {
    var damaged = copy text.bytes
    (at, byte) = (rng.below(damaged.size), stray_bytes[rng.below(stray_bytes.size)])
    match rng.below(4) {
      0 => damaged[at] = byte
      1 => damaged.insert(at + 1, byte)
      2 => damaged.truncate(at)
      else => _ = damaged.remove(at)
    }

    accepted = scanned(edit rng, damaged, places, classes) else continue
    expect damaged.utf8() is some(valid) and accepted == parse_links(valid, Names(places), classes)
  }
}
