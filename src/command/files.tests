// How the command reads the three files, and what it refuses.
import server/scenarios { CommandResult }
import /src/fixtures { truck_headings, village_headings }
import /src/main { Files, convoy, expect_sheets, hours, three_villages }

test "files are read as a spreadsheet exports them" with scenarios {
  expected = """
    == Bo: truck H1, heavy, 5,000 kg ==

    Round 1: load 900 kg at 06:00
    Arrive  Leave  Unload  Place
            06:30          depot
    06:50   07:00  600 kg  Asha
    07:10   07:20  300 kg  Bori
    07:30                    via Asha
    07:50                  depot

    == Unmet needs ==

    None.

    == Totals ==

    Needed kg      900
    Delivered kg   900
    Unmet kg         0
    Rounds           1
    Truck minutes  110

    """

  files = Files {
    villages: "\u{feff}priority,village,households,unload_minutes,need_kg\r\n"
      + "1, Asha ,40,10,600\r\n1,Bori,22,10,300\r\n",
    trucks: "\u{feff}driver,truck,capacity_kg,class\r\nBo,H1,5000,heavy\r\n",
    links: "\u{feff}to,from,light,heavy\r\n"
      + "Asha,depot,15,20\r\nBori,depot,5,Closed\r\nBori,Asha,8, 10\r\nAsha,Asha,1,1\r\n",
  }

  expect convoy(files, "in {hours}") == CommandResult { stdout: expected }
}

test "a way back that's closed in its own row sends the truck home another way" with scenarios {
  expected = """
    == Ann: truck L1, light, 1,000 kg ==

    Round 1: load 500 kg at 06:00
    Arrive  Leave  Unload  Place
            06:30          depot
    06:50   07:00  500 kg  Asha
    07:15                    via Bori
    07:40                  depot

    == Unmet needs ==

    None.

    == Totals ==

    Needed kg      500
    Delivered kg   500
    Unmet kg         0
    Rounds           1
    Truck minutes  100

    """

  links = "from,to,light\ndepot,Asha,20\nAsha,depot,closed\nAsha,Bori,15\nBori,depot,25\n"
  expect_sheets("Asha,500,1,10\nBori,0,1,10\n", "L1,Ann,light,1000\n", links, "18:00", expected)
}

test "a name can't send control characters to the terminal" with scenarios {
  trucks = "{truck_headings}\nT1,\"A\u{1b}\nn\",light,1000\n"
  sheets = convoy(Files { ..three_villages, trucks }, "in {hours}").stdout
  expect sheets.starts_with("== A\u{fffd}\u{fffd}n: truck T1")
}

fn refused(message: Str) -> CommandResult {
  CommandResult { exit_code: 2, stderr: "convoy: {message}\n" }
}

test "a missing or mistaken file gives 2, and no sheets" with scenarios {
  expect convoy(three_villages, "x {hours}")
    == refused("\"x/villages.csv\": no such file or folder")
  links = "from,to,light,heavy\ndepot,Asha,soon,1\n"
  expect convoy(Files { ..three_villages, links }, "in {hours}")
    == refused("links.csv, line 2: light must be closed, or whole minutes from 0 to 65,535")
}

const two_villages = Files(
  "Asha,600,1,10\nBori,300,2,10\n",
  "L1,Ann,light,1000\n",
  "from,to,light\ndepot,Asha,20\nAsha,Bori,10\n",
)

const two_hours = "--start 06:00 --deadline 08:00 --loading 30"
const ditto = "a quote stands alone, like a ditto mark, so write the cell out in full"

test "a link can't be listed again to close it" with scenarios {
  links = two_villages.links + "depot,Asha,closed\n"
  expect convoy(Files { ..two_villages, links }, "in {hours} --loading 30")
    == refused("links.csv, line 4: the link from depot to Asha is listed twice")
}

test "ditto marks with spaces after them don't join two villages" with scenarios {
  villages =
    "village,notes,need_kg,priority,unload_minutes\nAsha,\"  ,600,1,10\nBori,\"  ,300,2,10\n"
  expect convoy(Files { ..two_villages, villages }, "in {hours} --loading 30")
    == refused("villages.csv, line 2: {ditto}")
}

test "ditto marks don't hide a closed link" with scenarios {
  links = "from,to,light,notes\ndepot,Asha,20,seen Monday\nAsha,Bori,10,\"\nBori,Asha,closed,\"\n"
  expect convoy(Files { ..two_villages, links }, "in {two_hours}")
    == refused("links.csv, line 3: {ditto}")
}

test "ditto marks don't join two trucks" with scenarios {
  trucks = "truck,driver,notes,class,capacity_kg\n"
    + "L1,Ann,hired,light,1000\nL2,Ben,\",light,500\nL3,Cal,\",light,3000\n"
  expect convoy(Files { ..two_villages, trucks }, "in {two_hours}")
    == refused("trucks.csv, line 3: {ditto}")
}

test "a quoted note may run over several lines" with scenarios {
  expected = """
    == Ann: truck L1, light, 1,000 kg ==

    Round 1: load 900 kg at 06:00
    Arrive  Leave  Unload  Place
            06:30          depot
    06:50   07:00  600 kg  Asha
    07:10   07:20  300 kg  Bori
    07:30                    via Asha
    07:50                  depot

    == Unmet needs ==

    None.

    == Totals ==

    Needed kg      900
    Delivered kg   900
    Unmet kg         0
    Rounds           1
    Truck minutes  110

    """

  villages = "{village_headings},notes\n"
    + "Asha,600,1,10,\"ask at the school,\nby the \"\"new\"\" well\"\nBori,300,2,10,\"\"\"\"\n"
  expect convoy(Files { ..two_villages, villages }, "in {two_hours}")
    == CommandResult { stdout: expected }
}
