// These tests run the real main on a simulated machine. Those in command/ do too, each on one
// subject, with the helpers that are here.
import server/scenarios { CommandResult, run_command, start_command }
import ./fixtures { truck_headings, village_headings }

// The whole text of each file in the folder `in`.
pub data Files { villages: Text, trucks: Text, links: Text }

// Takes just the rows of the villages and the trucks.
pub fn Files.new(villages: Str, trucks: Str, links: Str) -> Files {
  Files { villages: "{village_headings}\n{villages}", trucks: "{truck_headings}\n{trucks}", links }
}

fn with_files(files: Files, scene: fn()) {
  scenarios.run(
    main,
    autostart: false,
    files: [
      ("in/villages.csv", files.villages),
      ("in/trucks.csv", files.trucks),
      ("in/links.csv", files.links),
    ],
    scene,
  )
}

pub fn convoy(files: Files, arguments: Str) -> CommandResult {
  var outcome: CommandResult? = none
  with_files(files, () => { outcome = run_command(arguments) })
  outcome else panic("the scene has run")
}

// Plans a district's day from 06:00, and expects exactly this output.
pub fn expect_sheets(
  villages: Str,
  trucks: Str,
  links: Str,
  deadline: Str,
  expected: Str,
  stock: Int? = none,
  urgent_first: Bool = false,
) {
  var arguments = "in --start 06:00 --deadline {deadline} --loading 30"
  if stock is some(kg) { arguments.add(" --stock {kg}") }
  if urgent_first { arguments.add(" --urgent-first") }
  expect convoy(Files(villages, trucks, links), arguments) == CommandResult { stdout: expected }
}

pub const hours = "--start 06:00 --deadline 18:00"

// The heavy truck can't leave the depot, and no road leads to Cole.
pub const three_villages = Files(
  "Asha,900,2,10\nBori,1000,1,20\nCole,40,3,5\n",
  "T1,Ann,light,1000\nT2,Bo,heavy,5000\n",
  "from,to,light,heavy\ndepot,Asha,20,closed\nAsha,Bori,15,25\n",
)

test "prints a sheet for each driver, the unmet needs and the totals" with scenarios {
  expected = """
    == Ann: truck T1, light, 1,000 kg ==

    Round 1: load 1,000 kg at 06:00
    Arrive  Leave    Unload  Place
            06:30            depot
    06:50                      via Asha
    07:05   07:25  1,000 kg  Bori
    07:40                      via Asha
    08:00                    depot

    Round 2: load 900 kg at 08:00
    Arrive  Leave  Unload  Place
            08:30          depot
    08:50   09:00  900 kg  Asha
    09:20                  depot

    == Bo: truck T2, heavy, 5,000 kg ==

    No rounds today.

    == Unmet needs ==

    Village  Priority  Need kg  Unmet kg  Reason
    Cole            3       40        40  no road: no truck has open links there and back

    == Totals ==

    Needed kg      1,940
    Delivered kg   1,900
    Unmet kg          40
    Rounds             2
    Truck minutes    200

    """

  expect convoy(three_villages, "in {hours}") == CommandResult { stdout: expected }
}

test "an empty fleet gets no sheets, and is the reason for every need" with scenarios {
  expected = """
    == Unmet needs ==

    Village  Priority  Need kg  Unmet kg  Reason
    Bori            1      400       400  no trucks: the fleet is empty
    Asha            2      300       300  no trucks: the fleet is empty

    == Totals ==

    Needed kg      700
    Delivered kg     0
    Unmet kg       700
    Rounds           0
    Truck minutes    0

    """

  links = "from,to,light\ndepot,Asha,20\nAsha,Bori,10\n"
  expect_sheets("Asha,300,2,10\nBori,400,1,10\n", "", links, "18:00", expected)
}

test "loading may take no time, and the day may end at midnight" with scenarios {
  expected = """
    == Ann: truck L1, light, 1,000 kg ==

    Round 1: load 500 kg at 22:30
    Arrive  Leave  Unload  Place
            22:30          depot
    22:45                    via Fork
    23:10   23:20  500 kg  Asha
    23:45                    via Fork
    24:00                  depot

    == Unmet needs ==

    None.

    == Totals ==

    Needed kg      500
    Delivered kg   500
    Unmet kg         0
    Rounds           1
    Truck minutes   90

    """

  files = Files(
    "Fork,0,1,5\nAsha,500,1,10\n",
    "L1,Ann,light,1000\n",
    "from,to,light\ndepot,Fork,15\nFork,Asha,25\n",
  )

  expect convoy(files, "in --start 22:30 --deadline 24:00 --loading 0")
    == CommandResult { stdout: expected }
}

test "says so when nothing is unmet" with scenarios {
  links = "from,to,light,heavy\ndepot,Asha,1,1\ndepot,Bori,1,1\ndepot,Cole,1,1\n"
  sheets = convoy(Files { ..three_villages, links }, "in {hours}").stdout
  expect sheets.contains("== Unmet needs ==\n\nNone.\n")
}

test "the hours have to be given, and make sense" with scenarios {
  (options, complaint) = each(
    ("--start 06:00", "--deadline"),
    ("--start 06:00 --deadline 06:00", "--deadline must be later than --start"),
    ("--start dawn --deadline 18:00", "must be a time from 00:00 to 24:00"),
    ("{hours} --loading 1441", "--loading"),
  )

  result = convoy(three_villages, "in {options}")
  expect result.exit_code == 2 and result.stdout == "" and result.stderr.contains(complaint)
}

test "the help gives the usage and each option" with scenarios {
  expected = """
    usage: convoy [options] FOLDER
    Plans a day's relief rounds, and prints a sheet for each driver and a list of unmet needs.
    Round minutes up in the files, or trucks may come home after the deadline.
      FOLDER             holds villages.csv, trucks.csv and links.csv
      --start HH:MM      when the first loading begins (required)
      --deadline HH:MM   when every truck has to be back at the depot (required)
      --loading MINUTES  how long loading takes, before each round (0 to 1440) (30 by default)
      --stock KG         what the depot holds for the day, if it may run out (0 to 1000000000)
      --urgent-first     turn a round around if that reaches its most urgent stops sooner
      -h, --help

    """

  expect convoy(three_villages, "--help") == CommandResult { stdout: expected }
}

test "a reader that goes away ends the tool with 141" with scenarios {
  command: Text = each("in {hours}", "--help")
  with_files(three_villages, () => {
    process = start_command(command)
    process.close_output()
    expect process.wait_for_exit(1m) == 141
  })
}
