import ./fixtures
import ./links { Table, no_road }
import /test/grids

// The bridge between the depot and Bori won't take the truck, so it goes through Asha.
fn district() -> Problem {
  fixtures.district(
    "Asha,300,1,10\nBori,1500,1,5\n",
    "T1,Ann,heavy,1000\n",
    "from,to,heavy\ndepot,Asha,20\nAsha,Bori,7\ndepot,Bori,closed\n",
    deadline: 269,
    loading: 30,
    start: 100,
  )
}

// These meet every limit exactly.
fn good_sheet() -> List<Journey> {
  [
    Journey {
      loads_at: 100,
      legs: [
        Leg { from: 0, to: 1, departs: 130, arrives: 150, kg: 0 },
        Leg { from: 1, to: 2, departs: 150, arrives: 157, kg: 1000 },
        Leg { from: 2, to: 1, departs: 162, arrives: 169, kg: 0 },
        Leg { from: 1, to: 0, departs: 169, arrives: 189, kg: 0 },
      ],
    },
    Journey {
      loads_at: 189,
      legs: [
        Leg { from: 0, to: 1, departs: 219, arrives: 239, kg: 300 },
        Leg { from: 1, to: 0, departs: 249, arrives: 269, kg: 0 },
      ],
    },
  ]
}

fn relink(edit problem: Problem, from: Size, to: Size, minutes: u16?) {
  var grid = grids.of(problem.classes[0].links)
  grid[from][to] = minutes
  problem.classes[0].links = grids.to_links(grid)
}

// Keeps the links as they're kept for a district that lists most pairs.
fn make_table(edit problem: Problem) {
  grid = grids.of(problem.classes[0].links)
  var minutes = List<i16>()
  for row in grid { minutes.extend(row.map(link => i16(link else no_road))) }
  problem.classes[0].links.form = :many(Table { stride: grid.size, minutes })
}

fn breach_after(change: fn(edit Problem, edit List<Journey>)) -> Breach? {
  var problem = district(), sheet = good_sheet()
  change(edit problem, edit sheet)
  _ = approve(problem, [sheet]) catch breach { return breach }
  none
}

test "a schedule that meets every limit exactly is approved" {
  expect approve(district(), [good_sheet()]).unmet == [0, 0, 500]
  expect approve(district(), [[]]).unmet == [0, 300, 1500]
}

test "a kilogram too many is refused" {
  expect breach_after((edit _, edit sheet) => { sheet[0].legs[1].kg += 1 }) == :overloaded
  expect breach_after((edit _, edit sheet) => { sheet[1].legs[0].kg += 1 }) == :oversupplied
}

test "the trucks may load all of the stock, and not a kilogram more" {
  expect approve(district(), [good_sheet()]).stock_left == none
  expect approve(Problem { ..district(), stock: 1307 }, [good_sheet()]).stock_left == 7
  expect approve(Problem { ..district(), stock: 1300 }, [good_sheet()]).stock_left == 0
  expect approve(Problem { ..district(), stock: 1299 }, [good_sheet()]) fails :out_of_stock
}

test "a closed link is refused, even in one direction" {
  expect breach_after((edit problem, edit _) => relink(edit problem, 2, 1, none)) == :closed_link
}

test "a table of links is checked just as lists are" {
  cases: List<(u16?, Breach?)> = [(7, none), (8, :bad_timing), (none, :closed_link)]
  for (minutes, breach) in cases {
    expect breach_after((edit problem, edit _) => {
      relink(edit problem, 2, 1, minutes)
      make_table(edit problem)
    }) == breach
  }
}

test "a leg can't arrive before it departs, whatever the links say" {
  expect breach_after((edit problem, edit sheet) => {
    make_table(edit problem)
    if edit problem.classes[0].links.form is :many(table) { table.minutes[2 * 3 + 1] = -7 }
    sheet[0].legs[2].arrives = 155
  }) == :closed_link
}

test "a minute too few is refused" {
  shortfall = each(0..6)
  expect breach_after((edit problem, edit sheet) => {
    match shortfall {
      0 => problem.day.deadline -= 1
      1 => problem.day.start += 1
      2 => problem.day.loading += 1
      3 => problem.places[2].unloading += 1
      4 => relink(edit problem, 1, 2, 8)
      else => sheet[1].loads_at -= 1
    }
  }) == :bad_timing
}

test "a journey with a leg missing is refused" {
  missing = each(0..4)
  expect breach_after((edit _, edit sheet) => { _ = sheet[0].legs.remove(missing) }) == :bad_timing
}

test "a journey with no legs is refused" {
  expect breach_after((edit _, edit sheet) => sheet[1].legs.clear()) == :bad_timing
}

test "there's a sheet for each truck" { expect approve(district(), []) fails :wrong_trucks }
