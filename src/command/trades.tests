// Rule 9 of NOTES.md: a drop gives way to a larger one that's just as urgent.
import server/scenarios
import /src/main { Files, convoy, expect_sheets }

test "a small drop gives way to a larger one on the same round" with scenarios {
  expected = """
    == Ann: truck L1, light, 1,000 kg ==

    Round 1: load 1,000 kg at 06:00
    Arrive  Leave  Unload  Place
            06:30          depot
    07:30   07:40  400 kg  Asha
    08:00   08:10  100 kg  Bori
    08:20   08:30  500 kg  Cole
    08:40                    via Bori
    09:00                    via Asha
    10:00                  depot

    == Unmet needs ==

    Village  Priority  Need kg  Unmet kg  Reason
    Dara            2       50        50  daylight: no truck that can get there has the time left
    Bori            3      300       200  load: the rounds that have time to call are full

    == Totals ==

    Needed kg      1,250
    Delivered kg   1,000
    Unmet kg         250
    Rounds             1
    Truck minutes    240

    """

  expect_sheets(
    "Asha,400,1,10\nBori,300,3,10\nCole,500,2,10\nDara,50,2,10\n",
    "L1,Ann,light,1000\n",
    "from,to,light\ndepot,Asha,60\nAsha,Bori,20\nBori,Cole,10\nAsha,Dara,25\n",
    "10:00",
    expected,
  )
}

test "a small drop gives way to a larger one on a new round" with scenarios {
  expected = """
    == Ann: truck L1, light, 1,000 kg ==

    Round 1: load 1,000 kg at 06:00
    Arrive  Leave    Unload  Place
            06:30            depot
    06:40   06:50  1,000 kg  Asha
    07:00                    depot

    Round 2: load 1,000 kg at 07:00
    Arrive  Leave    Unload  Place
            07:30            depot
    07:40   07:50  1,000 kg  Asha
    08:00                    depot

    == Unmet needs ==

    Village  Priority  Need kg  Unmet kg  Reason
    Bori            1      200       200  daylight: no truck that can get there has the time left

    == Totals ==

    Needed kg      2,200
    Delivered kg   2,000
    Unmet kg         200
    Rounds             2
    Truck minutes    120

    """

  expect_sheets(
    "Asha,2000,1,10\nBori,200,1,10\n",
    "L1,Ann,light,1000\n",
    "from,to,light\ndepot,Asha,10\ndepot,Bori,70\n",
    "10:00",
    expected,
  )
}

test "a more urgent drop never gives way, however small" with scenarios {
  expected = """
    == Ann: truck L1, light, 1,000 kg ==

    Round 1: load 200 kg at 06:00
    Arrive  Leave  Unload  Place
            06:30          depot
    07:40   07:50  200 kg  Bori
    09:00                  depot

    Round 2: load 1,000 kg at 09:00
    Arrive  Leave    Unload  Place
            09:30            depot
    09:40   09:50  1,000 kg  Asha
    10:00                    depot

    == Unmet needs ==

    Village  Priority  Need kg  Unmet kg  Reason
    Asha            2    2,000     1,000  load: the rounds that have time to call are full

    == Totals ==

    Needed kg      2,200
    Delivered kg   1,200
    Unmet kg       1,000
    Rounds             2
    Truck minutes    240

    """

  expect_sheets(
    "Asha,2000,2,10\nBori,200,1,10\n",
    "L1,Ann,light,1000\n",
    "from,to,light\ndepot,Asha,10\ndepot,Bori,70\n",
    "10:00",
    expected,
  )
}

test "a larger truck doesn't spend its day on a small drop" with scenarios {
  capacity = each(3000, 4000)
  files = Files(
    "Asha,3000,1,10\nBori,2000,1,10\nChisa,500,1,10\n",
    "T1,Maya,light,{capacity}\n",
    "from,to,light\ndepot,Asha,70\ndepot,Bori,70\ndepot,Chisa,40\n",
  )

  expect convoy(files, "in --start 06:00 --deadline 12:00").stdout.contains("Delivered kg   5,000")
}
