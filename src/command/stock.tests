// What the command prints with `--stock`.
import server/scenarios
import /src/main { convoy, expect_sheets, hours, three_villages }

test "the stock goes to the most urgent, and then in proportion to need" with scenarios {
  expected = """
    == Ann: truck L1, light, 5,000 kg ==

    Round 1: load 1,600 kg at 06:00
    Arrive  Leave  Unload  Place
            06:30          depot
    07:00   07:10  250 kg  Asha
    07:30   07:40  600 kg  Bori
    07:50   08:00  750 kg  Cole
    08:10                    via Bori
    08:30                    via Asha
    09:00                  depot

    == Unmet needs ==

    Village  Priority  Need kg  Unmet kg  Reason
    Asha            2    1,000       750  stock: the depot has no more for it
    Cole            2    3,000     2,250  stock: the depot has no more for it
    Dara            3      500       500  stock: the depot has no more for it

    == Totals ==

    Needed kg      5,100
    Delivered kg   1,600
    Unmet kg       3,500
    Stock left kg      0
    Rounds             1
    Truck minutes    180

    """

  expect_sheets(
    "Asha,1000,2,10\nBori,600,1,10\nCole,3000,2,10\nDara,500,3,10\n",
    "L1,Ann,light,5000\n",
    "from,to,light\ndepot,Asha,30\nAsha,Bori,20\nBori,Cole,10\nCole,Dara,15\n",
    "12:00",
    expected,
    stock: 1600,
  )
}

test "an odd kilogram goes to the village that's listed first" with scenarios {
  expected = """
    == Ann: truck L1, light, 5,000 kg ==

    Round 1: load 121 kg at 06:00
    Arrive  Leave  Unload  Place
            06:30          depot
    07:00   07:10   10 kg  Asha
    07:30   07:40  100 kg  Bori
    07:50   08:00   11 kg  Cole
    08:10                    via Bori
    08:30                    via Asha
    09:00                  depot

    == Unmet needs ==

    Village  Priority  Need kg  Unmet kg  Reason
    Cole            1      100        89  stock: the depot has no more for it
    Asha            1      100        90  stock: the depot has no more for it
    Bori            1    1,000       900  stock: the depot has no more for it

    == Totals ==

    Needed kg      1,200
    Delivered kg     121
    Unmet kg       1,079
    Stock left kg      0
    Rounds             1
    Truck minutes    180

    """

  expect_sheets(
    "Cole,100,1,10\nAsha,100,1,10\nBori,1000,1,10\n",
    "L1,Ann,light,5000\n",
    "from,to,light\ndepot,Asha,30\nAsha,Bori,20\nBori,Cole,10\n",
    "12:00",
    expected,
    stock: 121,
  )
}

test "villages that are out of reach have no share, and needs may be huge" with scenarios {
  expected = """
    == Ann: truck L1, light, 1,000,000,000 kg ==

    Round 1: load 1,000,000,000 kg at 06:00
    Arrive  Leave          Unload  Place
            06:30                  depot
    07:00   07:10  800,000,000 kg  Asha
    07:30   07:40  200,000,000 kg  Bori
    08:00                            via Asha
    08:30                          depot

    == Unmet needs ==

    Village  Priority        Need kg     Unmet kg  Reason
    Asha            1  1,000,000,000  200,000,000  stock: the depot has no more for it
    Bori            1    250,000,000   50,000,000  stock: the depot has no more for it
    Cole            1            800          800  no road: no truck has open links there and back
    Dara            1            500          500  too far: even a trip of its own is longer than the day

    == Totals ==

    Needed kg      1,250,001,300
    Delivered kg   1,000,000,000
    Unmet kg         250,001,300
    Stock left kg              0
    Rounds                     1
    Truck minutes            150

    """

  expect_sheets(
    "Asha,1000000000,1,10\nBori,250000000,1,10\nCole,800,1,10\nDara,500,1,10\n",
    "L1,Ann,light,1000000000\n",
    "from,to,light\ndepot,Asha,30\nAsha,Bori,20\nBori,Cole,closed\ndepot,Dara,200\n",
    "12:00",
    expected,
    stock: 1_000_000_000,
  )
}

test "a share that can't be delivered passes to the less urgent" with scenarios {
  expected = """
    == Ann: truck L1, light, 500 kg ==

    Round 1: load 500 kg at 06:00
    Arrive  Leave  Unload  Place
            06:30          depot
    07:55   08:05  500 kg  Bori
    09:30                  depot

    == Bo: truck H1, heavy, 5,000 kg ==

    Round 1: load 2,000 kg at 06:00
    Arrive  Leave    Unload  Place
            06:30            depot
    07:00   07:10    500 kg  Asha
    07:30   07:40  1,500 kg  Cole
    08:00                      via Asha
    08:30                    depot

    == Unmet needs ==

    Village  Priority  Need kg  Unmet kg  Reason
    Bori            1    2,000     1,500  load: the rounds that have time to call are full
    Asha            2    1,000       500  stock: the depot has no more for it
    Cole            2    3,000     1,500  stock: the depot has no more for it

    == Totals ==

    Needed kg      6,000
    Delivered kg   2,500
    Unmet kg       3,500
    Stock left kg      0
    Rounds             2
    Truck minutes    360

    """

  expect_sheets(
    "Asha,1000,2,10\nBori,2000,1,10\nCole,3000,2,10\n",
    "L1,Ann,light,500\nH1,Bo,heavy,5000\n",
    "from,to,light,heavy\ndepot,Asha,30,30\nAsha,Cole,20,20\ndepot,Bori,85,closed\n",
    "09:30",
    expected,
    stock: 2500,
  )
}

test "a share that can't be delivered passes evenly to the others of its priority" with scenarios {
  expected = """
    == Ann: truck B1, boat, 200 kg ==

    Round 1: load 200 kg at 06:00
    Arrive  Leave  Unload  Place
            06:30          depot
    07:25   07:35  200 kg  Bori
    08:30                  depot

    == Bo: truck H1, heavy, 1,000 kg ==

    Round 1: load 1,000 kg at 06:00
    Arrive  Leave  Unload  Place
            06:30          depot
    07:00   07:10  500 kg  Asha
    07:30   07:40  500 kg  Cole
    08:00                    via Asha
    08:30                  depot

    == Unmet needs ==

    Village  Priority  Need kg  Unmet kg  Reason
    Asha            1    1,000       500  stock: the depot has no more for it
    Bori            1    2,000     1,800  load: the rounds that have time to call are full
    Cole            1    1,000       500  stock: the depot has no more for it

    == Totals ==

    Needed kg      4,000
    Delivered kg   1,200
    Unmet kg       2,800
    Stock left kg      0
    Rounds             2
    Truck minutes    300

    """

  expect_sheets(
    "Asha,1000,1,10\nBori,2000,1,10\nCole,1000,1,10\n",
    "B1,Ann,boat,200\nH1,Bo,heavy,1000\n",
    "from,to,boat,heavy\ndepot,Asha,closed,30\nAsha,Cole,closed,20\ndepot,Bori,55,closed\n",
    "08:30",
    expected,
    stock: 1200,
  )
}

test "a stock that's more than the trucks deliver changes no round" with scenarios {
  expected = """
    == Ann: truck L1, light, 1,000 kg ==

    Round 1: load 1,000 kg at 06:00
    Arrive  Leave    Unload  Place
            06:30            depot
    07:00   07:10  1,000 kg  Asha
    07:40                    depot

    Round 2: load 1,000 kg at 07:40
    Arrive  Leave    Unload  Place
            08:10            depot
    08:40   08:50  1,000 kg  Asha
    09:20                    depot

    == Unmet needs ==

    Village  Priority  Need kg  Unmet kg  Reason
    Asha            1    3,000     1,000  load: the rounds that have time to call are full
    Bori            2      400       400  daylight: no truck that can get there has the time left

    == Totals ==

    Needed kg      3,400
    Delivered kg   2,000
    Unmet kg       1,400
    Stock left kg      1
    Rounds             2
    Truck minutes    200

    """

  expect_sheets(
    "Asha,3000,1,10\nBori,400,2,10\n",
    "L1,Ann,light,1000\n",
    "from,to,light\ndepot,Asha,30\nAsha,Bori,20\n",
    "09:20",
    expected,
    stock: 2001,
  )
}

test "an empty depot is the reason for every village that's within reach" with scenarios {
  expected = """
    == Ann: truck L1, light, 1,000 kg ==

    No rounds today.

    == Unmet needs ==

    Village  Priority  Need kg  Unmet kg  Reason
    Asha            1      300       300  stock: the depot has no more for it
    Bori            2      400       400  stock: the depot has no more for it
    Cole            2      200       200  no road: no truck has open links there and back

    == Totals ==

    Needed kg      900
    Delivered kg     0
    Unmet kg       900
    Stock left kg    0
    Rounds           0
    Truck minutes    0

    """

  expect_sheets(
    "Asha,300,1,10\nBori,400,2,10\nCole,200,2,10\n",
    "L1,Ann,light,1000\n",
    "from,to,light\ndepot,Asha,30\nAsha,Bori,20\nBori,Cole,closed\n",
    "12:00",
    expected,
    stock: 0,
  )
}

test "the stock has to be a whole number from 0 to a billion" with scenarios {
  kg = each("1000000001", "-1", "1.5", "1,000", "1e3", "plenty", "99999999999999999999", "")
  result = convoy(three_villages, "in {hours} --stock {kg}")
  expect result.exit_code == 2 and result.stdout == "" and result.stderr.contains("--stock")
}

test "a small share of the stock doesn't give way" with scenarios {
  expected = """
    == Ann: truck L1, light, 1,000 kg ==

    Round 1: load 1,000 kg at 06:00
    Arrive  Leave    Unload  Place
            06:30            depot
    06:40   06:50  1,000 kg  Asha
    07:00                    depot

    Round 2: load 100 kg at 07:00
    Arrive  Leave  Unload  Place
            07:30          depot
    08:40   08:50  100 kg  Bori
    10:00                  depot

    == Unmet needs ==

    Village  Priority  Need kg  Unmet kg  Reason
    Asha            1    2,000     1,000  stock: the depot has no more for it
    Bori            1      200       100  stock: the depot has no more for it

    == Totals ==

    Needed kg      2,200
    Delivered kg   1,100
    Unmet kg       1,100
    Stock left kg      0
    Rounds             2
    Truck minutes    240

    """

  expect_sheets(
    "Asha,2000,1,10\nBori,200,1,10\n",
    "L1,Ann,light,1000\n",
    "from,to,light\ndepot,Asha,10\ndepot,Bori,70\n",
    "10:00",
    expected,
    stock: 1100,
  )
}

test "a stock is shared no worse than the plan in which the small drop gave way" with scenarios {
  expected = """
    == Ann: truck L1, light, 1,000 kg ==

    Round 1: load 1,000 kg at 06:00
    Arrive  Leave    Unload  Place
            06:30            depot
    06:40   06:50  1,000 kg  Asha
    07:00                    depot

    Round 2: load 1,000 kg at 07:00
    Arrive  Leave    Unload  Place
            07:30            depot
    07:40   07:50  1,000 kg  Asha
    08:00                    depot

    == Unmet needs ==

    Village  Priority  Need kg  Unmet kg  Reason
    Bori            1      200       200  daylight: no truck that can get there has the time left

    == Totals ==

    Needed kg      2,200
    Delivered kg   2,000
    Unmet kg         200
    Stock left kg      0
    Rounds             2
    Truck minutes    120

    """

  expect_sheets(
    "Asha,2000,1,10\nBori,200,1,10\n",
    "L1,Ann,light,1000\n",
    "from,to,light\ndepot,Asha,10\ndepot,Bori,70\n",
    "10:00",
    expected,
    stock: 2000,
  )
}
