// What the command prints with `--urgent-first`.
import server/scenarios
import /src/main { Files, convoy, expect_sheets }

test "a turned round drives through a village, and unloads there on the way back" with scenarios {
  expected = """
    == Maya: truck T1, light, 1,000 kg ==

    Round 1: load 900 kg at 06:00
    Arrive  Leave  Unload  Place
            06:30          depot
    06:50                    via Asha
    07:00   07:10  300 kg  Bori
    07:20   07:50  600 kg  Asha
    08:10                  depot

    == Unmet needs ==

    None.

    == Totals ==

    Needed kg      900
    Delivered kg   900
    Unmet kg         0
    Rounds           1
    Truck minutes  130

    """

  expect_sheets(
    "Asha,600,3,30\nBori,300,1,10\n",
    "T1,Maya,light,1000\n",
    "from,to,light\ndepot,Asha,20\nAsha,Bori,10\n",
    "18:00",
    expected,
    urgent_first: true,
  )
}

test "no round is turned without --urgent-first" with scenarios {
  expected = """
    == Maya: truck T1, light, 1,000 kg ==

    Round 1: load 900 kg at 06:00
    Arrive  Leave  Unload  Place
            06:30          depot
    06:50   07:20  600 kg  Asha
    07:30   07:40  300 kg  Bori
    07:50                    via Asha
    08:10                  depot

    == Unmet needs ==

    None.

    == Totals ==

    Needed kg      900
    Delivered kg   900
    Unmet kg         0
    Rounds           1
    Truck minutes  130

    """

  expect_sheets(
    "Asha,600,3,30\nBori,300,1,10\n",
    "T1,Maya,light,1000\n",
    "from,to,light\ndepot,Asha,20\nAsha,Bori,10\n",
    "18:00",
    expected,
  )
}

test "a round is turned by the average, though one urgent stop is reached later" with scenarios {
  expected = """
    == Maya: truck T1, light, 1,000 kg ==

    Round 1: load 900 kg at 06:00
    Arrive  Leave  Unload  Place
            06:30          depot
    06:50                    via Asha
    07:00                    via Bori
    07:10   07:20  400 kg  Cole
    07:30   07:40  300 kg  Bori
    07:50   08:15  200 kg  Asha
    08:35                  depot

    == Unmet needs ==

    None.

    == Totals ==

    Needed kg      900
    Delivered kg   900
    Unmet kg         0
    Rounds           1
    Truck minutes  155

    """

  expect_sheets(
    "Asha,200,3,25\nBori,300,2,10\nCole,400,2,10\n",
    "T1,Maya,light,1000\n",
    "from,to,light\ndepot,Asha,20\nAsha,Bori,10\nBori,Cole,10\n",
    "18:00",
    expected,
    urgent_first: true,
  )
}

test "a round stays as it is if both ways are as soon" with scenarios {
  expected = """
    == Maya: truck T1, light, 1,000 kg ==

    Round 1: load 900 kg at 06:00
    Arrive  Leave  Unload  Place
            06:30          depot
    06:50   07:20  200 kg  Asha
    07:30   07:40  300 kg  Bori
    07:50   08:00  400 kg  Cole
    08:10                    via Bori
    08:20                    via Asha
    08:40                  depot

    == Unmet needs ==

    None.

    == Totals ==

    Needed kg      900
    Delivered kg   900
    Unmet kg         0
    Rounds           1
    Truck minutes  160

    """

  expect_sheets(
    "Asha,200,3,30\nBori,300,1,10\nCole,400,2,10\n",
    "T1,Maya,light,1000\n",
    "from,to,light\ndepot,Asha,20\nAsha,Bori,10\nBori,Cole,10\n",
    "18:00",
    expected,
    urgent_first: true,
  )
}

test "a round stays as it is if its stops all have one priority" with scenarios {
  expected = """
    == Maya: truck T1, light, 1,000 kg ==

    Round 1: load 900 kg at 06:00
    Arrive  Leave  Unload  Place
            06:30          depot
    06:50   07:50  600 kg  Asha
    08:00   08:10  300 kg  Bori
    08:20                    via Asha
    08:40                  depot

    == Unmet needs ==

    None.

    == Totals ==

    Needed kg      900
    Delivered kg   900
    Unmet kg         0
    Rounds           1
    Truck minutes  160

    """

  expect_sheets(
    "Asha,600,1,60\nBori,300,1,10\n",
    "T1,Maya,light,1000\n",
    "from,to,light\ndepot,Asha,20\nAsha,Bori,10\n",
    "18:00",
    expected,
    urgent_first: true,
  )
}

test "a round stays as it is if turning it would bring its truck home late" with scenarios {
  expected = """
    == Ann: truck L1, light, 1,000 kg ==

    Round 1: load 900 kg at 06:00
    Arrive  Leave  Unload  Place
            06:30          depot
    06:50   07:20  600 kg  Asha
    07:30   07:40  300 kg  Bori
    08:00                  depot

    == Unmet needs ==

    None.

    == Totals ==

    Needed kg      900
    Delivered kg   900
    Unmet kg         0
    Rounds           1
    Truck minutes  120

    """

  expect_sheets(
    "Asha,600,3,30\nBori,300,1,10\n",
    "L1,Ann,light,1000\n",
    "from,to,light\ndepot,Asha,20\nAsha,Bori,10\nBori,depot,20\ndepot,Bori,30\n",
    "08:00",
    expected,
    urgent_first: true,
  )
}

test "a turned round that takes longer moves the later rounds and the total" with scenarios {
  expected = """
    == Maya: truck T1, light, 1,000 kg ==

    Round 1: load 1,000 kg at 06:00
    Arrive  Leave  Unload  Place
            06:30          depot
    07:10   07:20  400 kg  Bori
    07:40   08:00  600 kg  Asha
    08:30                  depot

    Round 2: load 1,000 kg at 08:30
    Arrive  Leave    Unload  Place
            09:00            depot
    09:25   09:40  1,000 kg  Cole
    10:05                    depot

    == Unmet needs ==

    None.

    == Totals ==

    Needed kg      2,000
    Delivered kg   2,000
    Unmet kg           0
    Rounds             2
    Truck minutes    245

    """

  expect_sheets(
    "Asha,600,2,20\nBori,400,1,10\nCole,1000,3,15\n",
    "T1,Maya,light,1000\n",
    "from,to,light\ndepot,Asha,30\nAsha,Bori,20\nBori,depot,30\ndepot,Bori,40\ndepot,Cole,25\n",
    "18:00",
    expected,
    urgent_first: true,
  )
}

test "rounds are turned with a limited stock too" with scenarios {
  expected = """
    == Maya: truck T1, light, 1,000 kg ==

    Round 1: load 500 kg at 06:00
    Arrive  Leave  Unload  Place
            06:30          depot
    06:50                    via Asha
    07:00   07:10  300 kg  Bori
    07:20   07:50  200 kg  Asha
    08:10                  depot

    == Unmet needs ==

    Village  Priority  Need kg  Unmet kg  Reason
    Asha            3      600       400  stock: the depot has no more for it

    == Totals ==

    Needed kg      900
    Delivered kg   500
    Unmet kg       400
    Stock left kg    0
    Rounds           1
    Truck minutes  130

    """

  expect_sheets(
    "Asha,600,3,30\nBori,300,1,10\n",
    "T1,Maya,light,1000\n",
    "from,to,light\ndepot,Asha,20\nAsha,Bori,10\n",
    "18:00",
    expected,
    stock: 500,
    urgent_first: true,
  )
}

// Unturned, the round is 5 minutes quicker, and a call at Cole would fit but for the load.
test "a reason goes by the turned sheet" with scenarios {
  (option, reason) = each(("", "load"), (" --urgent-first", "daylight"))
  files = Files(
    "Asha,600,2,10\nBori,400,1,10\nCole,50,3,5\n",
    "T1,Maya,light,1000\n",
    "from,to,light\ndepot,Asha,10\nAsha,Bori,10\nBori,depot,10\nAsha,depot,15\nAsha,Cole,1\n",
  )

  sheets = convoy(files, "in --start 06:00 --deadline 07:30{option}").stdout
  expect sheets.contains("Cole            3       50        50  {reason}: ")
}
