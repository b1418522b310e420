// Rules 8 and 10 of NOTES.md: a truck is freed for the villages that only it can reach.
import server/scenarios
import /src/main { expect_sheets }

// Bori is behind a weak bridge, and each truck has time for one round.
const bridge_villages = "Asha,1000,1,10\nBori,1000,2,10\n"
const bridge_links = "from,to,heavy,light\ndepot,Asha,60,60\ndepot,Bori,closed,60\n"

test "both villages are served, whichever truck is listed first" with scenarios {
  ann = """
    == Ann: truck L1, light, 1,000 kg ==

    Round 1: load 1,000 kg at 06:00
    Arrive  Leave    Unload  Place
            06:30            depot
    07:30   07:40  1,000 kg  Bori
    08:40                    depot


    """

  bo = """
    == Bo: truck H1, heavy, 1,000 kg ==

    Round 1: load 1,000 kg at 06:00
    Arrive  Leave    Unload  Place
            06:30            depot
    07:30   07:40  1,000 kg  Asha
    08:40                    depot


    """

  rest = """
    == Unmet needs ==

    None.

    == Totals ==

    Needed kg      2,000
    Delivered kg   2,000
    Unmet kg           0
    Rounds             2
    Truck minutes    320

    """

  (trucks, sheets) = each(
    ("L1,Ann,light,1000\nH1,Bo,heavy,1000\n", ann + bo),
    ("H1,Bo,heavy,1000\nL1,Ann,light,1000\n", bo + ann),
  )

  expect_sheets(bridge_villages, trucks, bridge_links, "09:00", sheets + rest)
}

test "a small truck is freed for the village that only it can reach" with scenarios {
  expected = """
    == Ann: truck P1, pickup, 1,000 kg ==

    Round 1: load 1,000 kg at 06:00
    Arrive  Leave    Unload  Place
            06:30            depot
    07:30   07:40  1,000 kg  Bori
    08:40                    depot

    == Bo: truck R1, road, 2,000 kg ==

    Round 1: load 1,000 kg at 06:00
    Arrive  Leave    Unload  Place
            06:30            depot
    07:30   07:40  1,000 kg  Asha
    08:40                    depot

    == Cy: truck X1, offroad, 3,000 kg ==

    Round 1: load 3,000 kg at 06:00
    Arrive  Leave    Unload  Place
            06:30            depot
    07:30   07:40  3,000 kg  Cole
    08:40                    depot

    == Unmet needs ==

    None.

    == Totals ==

    Needed kg      5,000
    Delivered kg   5,000
    Unmet kg           0
    Rounds             3
    Truck minutes    480

    """

  expect_sheets(
    "Asha,1000,1,10\nBori,1000,2,10\nCole,3000,2,10\n",
    "P1,Ann,pickup,1000\nR1,Bo,road,2000\nX1,Cy,offroad,3000\n",
    "from,to,pickup,road,offroad\ndepot,Asha,50,60,55\ndepot,Bori,60,closed,closed\ndepot,Cole,closed,closed,60\n",
    "09:00",
    expected,
  )
}

test "a truck that has work of its own takes a round over too" with scenarios {
  expected = """
    == Ann: truck L1, light, 1,000 kg ==

    Round 1: load 1,000 kg at 06:00
    Arrive  Leave    Unload  Place
            06:30            depot
    07:30   07:40  1,000 kg  Bori
    08:40                    depot

    Round 2: load 1,000 kg at 08:40
    Arrive  Leave    Unload  Place
            09:10            depot
    10:10   10:20  1,000 kg  Bori
    11:20                    depot

    == Bo: truck H1, heavy, 1,000 kg ==

    Round 1: load 1,000 kg at 06:00
    Arrive  Leave    Unload  Place
            06:30            depot
    07:30   07:40  1,000 kg  Asha
    08:40                    depot

    Round 2: load 1,000 kg at 08:40
    Arrive  Leave    Unload  Place
            09:10            depot
    10:10   10:20  1,000 kg  Cole
    11:20                    depot

    == Unmet needs ==

    None.

    == Totals ==

    Needed kg      4,000
    Delivered kg   4,000
    Unmet kg           0
    Rounds             4
    Truck minutes    640

    """

  expect_sheets(
    "Asha,1000,1,10\nBori,2000,2,10\nCole,1000,3,10\n",
    "L1,Ann,light,1000\nH1,Bo,heavy,1000\n",
    "from,to,heavy,light\ndepot,Asha,60,60\ndepot,Bori,closed,60\ndepot,Cole,60,closed\n",
    "12:00",
    expected,
  )
}

test "a freed truck brings more on one of its other rounds" with scenarios {
  expected = """
    == Ann: truck L1, light, 1,000 kg ==

    Round 1: load 1,000 kg at 06:00
    Arrive  Leave  Unload  Place
            06:30          depot
    07:30   07:40  400 kg  Bori
    08:00   08:10  600 kg  Cole
    08:30                    via Bori
    09:30                  depot

    == Bo: truck H1, heavy, 1,000 kg ==

    Round 1: load 1,000 kg at 06:00
    Arrive  Leave    Unload  Place
            06:30            depot
    06:50   07:00  1,000 kg  Asha
    07:20                    depot

    == Unmet needs ==

    None.

    == Totals ==

    Needed kg      2,000
    Delivered kg   2,000
    Unmet kg           0
    Rounds             2
    Truck minutes    290

    """

  expect_sheets(
    "Asha,1000,1,10\nBori,400,2,10\nCole,600,3,10\n",
    "L1,Ann,light,1000\nH1,Bo,heavy,1000\n",
    "from,to,heavy,light\ndepot,Asha,20,15\ndepot,Bori,closed,60\nBori,Cole,closed,20\n",
    "10:00",
    expected,
  )
}

const slow_heavy_links = "from,to,heavy,light\ndepot,Asha,70,60\ndepot,Bori,closed,60\n"

test "a truck takes a round over if it's back exactly at the deadline" with scenarios {
  expected = """
    == Ann: truck L1, light, 1,000 kg ==

    Round 1: load 1,000 kg at 06:00
    Arrive  Leave    Unload  Place
            06:30            depot
    07:30   07:40  1,000 kg  Bori
    08:40                    depot

    == Bo: truck H1, heavy, 1,000 kg ==

    Round 1: load 1,000 kg at 06:00
    Arrive  Leave    Unload  Place
            06:30            depot
    07:40   07:50  1,000 kg  Asha
    09:00                    depot

    == Unmet needs ==

    None.

    == Totals ==

    Needed kg      2,000
    Delivered kg   2,000
    Unmet kg           0
    Rounds             2
    Truck minutes    340

    """

  trucks = "L1,Ann,light,1000\nH1,Bo,heavy,1000\n"
  expect_sheets(bridge_villages, trucks, slow_heavy_links, "09:00", expected)
}

test "no truck takes a round over if it would be a minute late" with scenarios {
  expected = """
    == Ann: truck L1, light, 1,000 kg ==

    Round 1: load 1,000 kg at 06:00
    Arrive  Leave    Unload  Place
            06:30            depot
    07:30   07:40  1,000 kg  Asha
    08:40                    depot

    == Bo: truck H1, heavy, 1,000 kg ==

    No rounds today.

    == Unmet needs ==

    Village  Priority  Need kg  Unmet kg  Reason
    Bori            2    1,000     1,000  closed links: a truck has time left, but no open road there and back

    == Totals ==

    Needed kg      2,000
    Delivered kg   1,000
    Unmet kg       1,000
    Rounds             1
    Truck minutes    160

    """

  trucks = "L1,Ann,light,1000\nH1,Bo,heavy,1000\n"
  expect_sheets(bridge_villages, trucks, slow_heavy_links, "08:59", expected)
}
