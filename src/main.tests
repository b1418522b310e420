// These tests run the real main on a simulated machine.
import server/scenarios { CommandResult, run_command, start_command }
import ./fixtures { truck_headings, village_headings }

// The whole text of each file in the folder `in`.
pub data Files { villages: Text, trucks: Text, links: Text }

// Takes just the rows of the villages and the trucks.
pub fn Files.new(villages: Str, trucks: Str, links: Str) -> Files {
  Files { villages: "{village_headings}\n{villages}", trucks: "{truck_headings}\n{trucks}", links }
}

fn with_files(files: Files, scene: fn()) {
  scenarios.run(
    main,
    autostart: false,
    files: [
      ("in/villages.csv", files.villages),
      ("in/trucks.csv", files.trucks),
      ("in/links.csv", files.links),
    ],
    scene,
  )
}

pub fn convoy(files: Files, arguments: Str) -> CommandResult {
  var outcome: CommandResult? = none
  with_files(files, () => { outcome = run_command(arguments) })
  outcome else panic("the scene has run")
}

// Plans a district's day from 06:00, and expects exactly this output.
pub fn expect_sheets(
  villages: Str,
  trucks: Str,
  links: Str,
  deadline: Str,
  expected: Str,
  stock: Int? = none,
  urgent_first: Bool = false,
) {
  var arguments = "in --start 06:00 --deadline {deadline} --loading 30"
  if stock is some(kg) { arguments.add(" --stock {kg}") }
  if urgent_first { arguments.add(" --urgent-first") }
  expect convoy(Files(villages, trucks, links), arguments) == CommandResult { stdout: expected }
}

pub const hours = "--start 06:00 --deadline 18:00"

// The heavy truck can't leave the depot, and no road leads to Cole.
pub const three_villages = Files(
  "Asha,900,2,10\nBori,1000,1,20\nCole,40,3,5\n",
  "T1,Ann,light,1000\nT2,Bo,heavy,5000\n",
  "from,to,light,heavy\ndepot,Asha,20,closed\nAsha,Bori,15,25\n",
)

test "prints a sheet for each driver, the unmet needs and the totals" with scenarios {
  expected = """
    == Ann: truck T1, light, 1,000 kg ==

    Round 1: load 1,000 kg at 06:00
    Arrive  Leave    Unload  Place
            06:30            depot
    06:50                      via Asha
    07:05   07:25  1,000 kg  Bori
    07:40                      via Asha
    08:00                    depot

    Round 2: load 900 kg at 08:00
    Arrive  Leave  Unload  Place
            08:30          depot
    08:50   09:00  900 kg  Asha
    09:20                  depot

    == Bo: truck T2, heavy, 5,000 kg ==

    No rounds today.

    == Unmet needs ==

    Village  Priority  Need kg  Unmet kg  Reason
    Cole            3       40        40  no road: no truck has open links there and back

    == Totals ==

    Needed kg      1,940
    Delivered kg   1,900
    Unmet kg          40
    Rounds             2
    Truck minutes    200

    """

  expect convoy(three_villages, "in {hours}") == CommandResult { stdout: expected }
}

test "says so when nothing is unmet" with scenarios {
  links = "from,to,light,heavy\ndepot,Asha,1,1\ndepot,Bori,1,1\ndepot,Cole,1,1\n"
  sheets = convoy(Files { ..three_villages, links }, "in {hours}").stdout
  expect sheets.contains("== Unmet needs ==\n\nNone.\n")
}

test "a name can't send control characters to the terminal" with scenarios {
  trucks = "{truck_headings}\nT1,\"A\u{1b}\nn\",light,1000\n"
  sheets = convoy(Files { ..three_villages, trucks }, "in {hours}").stdout
  expect sheets.starts_with("== A\u{fffd}\u{fffd}n: truck T1")
}

fn refused(message: Str) -> CommandResult {
  CommandResult { exit_code: 2, stderr: "convoy: {message}\n" }
}

test "a missing or mistaken file gives 2, and no sheets" with scenarios {
  expect convoy(three_villages, "x {hours}")
    == refused("\"x/villages.csv\": no such file or folder")
  links = "from,to,light,heavy\ndepot,Asha,soon,1\n"
  expect convoy(Files { ..three_villages, links }, "in {hours}")
    == refused("links.csv, line 2: light must be closed, or whole minutes from 0 to 65,535")
}

const two_villages = Files(
  "Asha,600,1,10\nBori,300,2,10\n",
  "L1,Ann,light,1000\n",
  "from,to,light\ndepot,Asha,20\nAsha,Bori,10\n",
)

const two_hours = "--start 06:00 --deadline 08:00 --loading 30"
const ditto = "a quote stands alone, like a ditto mark, so write the cell out in full"

test "ditto marks don't hide a closed link" with scenarios {
  links = "from,to,light,notes\ndepot,Asha,20,seen Monday\nAsha,Bori,10,\"\nBori,Asha,closed,\"\n"
  expect convoy(Files { ..two_villages, links }, "in {two_hours}")
    == refused("links.csv, line 3: {ditto}")
}

test "ditto marks don't join two trucks" with scenarios {
  trucks = "truck,driver,notes,class,capacity_kg\n"
    + "L1,Ann,hired,light,1000\nL2,Ben,\",light,500\nL3,Cal,\",light,3000\n"
  expect convoy(Files { ..two_villages, trucks }, "in {two_hours}")
    == refused("trucks.csv, line 3: {ditto}")
}

test "a quoted note may run over several lines" with scenarios {
  expected = """
    == Ann: truck L1, light, 1,000 kg ==

    Round 1: load 900 kg at 06:00
    Arrive  Leave  Unload  Place
            06:30          depot
    06:50   07:00  600 kg  Asha
    07:10   07:20  300 kg  Bori
    07:30                    via Asha
    07:50                  depot

    == Unmet needs ==

    None.

    == Totals ==

    Needed kg      900
    Delivered kg   900
    Unmet kg         0
    Rounds           1
    Truck minutes  110

    """

  villages = "{village_headings},notes\n"
    + "Asha,600,1,10,\"ask at the school,\nby the \"\"new\"\" well\"\nBori,300,2,10,\"\"\"\"\n"
  expect convoy(Files { ..two_villages, villages }, "in {two_hours}")
    == CommandResult { stdout: expected }
}

test "the hours have to be given, and make sense" with scenarios {
  (options, complaint) = each(
    ("--start 06:00", "--deadline"),
    ("--start 06:00 --deadline 06:00", "--deadline must be later than --start"),
    ("--start dawn --deadline 18:00", "must be a time from 00:00 to 24:00"),
    ("{hours} --loading 1441", "--loading"),
  )

  result = convoy(three_villages, "in {options}")
  expect result.exit_code == 2 and result.stdout == "" and result.stderr.contains(complaint)
}

test "the help gives the usage and each option" with scenarios {
  expected = """
    usage: convoy [options] FOLDER
    Plans a day's relief rounds, and prints a sheet for each driver and a list of unmet needs.
    Round minutes up in the files, or trucks may come home after the deadline.
      FOLDER             holds villages.csv, trucks.csv and links.csv
      --start HH:MM      when the first loading begins (required)
      --deadline HH:MM   when every truck has to be back at the depot (required)
      --loading MINUTES  how long loading takes, before each round (0 to 1440) (30 by default)
      --stock KG         what the depot holds for the day, if it may run out (0 to 1000000000)
      --urgent-first     turn a round around if that reaches its most urgent stops sooner
      -h, --help

    """

  expect convoy(three_villages, "--help") == CommandResult { stdout: expected }
}

test "a reader that goes away ends the tool with 141" with scenarios {
  command: Text = each("in {hours}", "--help")
  with_files(three_villages, () => {
    process = start_command(command)
    process.close_output()
    expect process.wait_for_exit(1m) == 141
  })
}

// Bori lies beyond Asha. A call at Dara adds 15 minutes between Bori and Cole, and more elsewhere.
const loop_villages = "Asha,200,1,10\nBori,200,1,10\nCole,200,1,10\nDara,1500,2,10\n"
const loop_links = "from,to,light\ndepot,Asha,30\nAsha,Bori,20\nAsha,Cole,20\ndepot,Cole,30\nCole,depot,25\nBori,Dara,20\nDara,Cole,25\n"

test "a village is served if the call fits between two stops as they're printed" with scenarios {
  expected = """
    == Ann: truck L1, light, 1,000 kg ==

    Round 1: load 1,000 kg at 06:00
    Arrive  Leave  Unload  Place
            06:30          depot
    07:00   07:10  200 kg  Asha
    07:30   07:40  200 kg  Bori
    08:00   08:10  400 kg  Dara
    08:35   08:45  200 kg  Cole
    09:10                  depot

    == Unmet needs ==

    Village  Priority  Need kg  Unmet kg  Reason
    Dara            2    1,500     1,100  load: the rounds that have time to call are full

    == Totals ==

    Needed kg      2,100
    Delivered kg   1,000
    Unmet kg       1,100
    Rounds             1
    Truck minutes    190

    """

  expect_sheets(loop_villages, "L1,Ann,light,1000", loop_links, "09:10", expected)
}

test "the reason is daylight if the call is a minute too long" with scenarios {
  expected = """
    == Ann: truck L1, light, 1,000 kg ==

    Round 1: load 600 kg at 06:00
    Arrive  Leave  Unload  Place
            06:30          depot
    07:00   07:10  200 kg  Asha
    07:30   07:40  200 kg  Bori
    08:00                    via Asha
    08:20   08:30  200 kg  Cole
    08:55                  depot

    == Unmet needs ==

    Village  Priority  Need kg  Unmet kg  Reason
    Dara            2    1,500     1,500  daylight: no truck that can get there has the time left

    == Totals ==

    Needed kg      2,100
    Delivered kg     600
    Unmet kg       1,500
    Rounds             1
    Truck minutes    175

    """

  expect_sheets(loop_villages, "L1,Ann,light,1000", loop_links, "09:09", expected)
}

test "the reason is load if the call fits the printed sheet of a full truck" with scenarios {
  expected = """
    == Ann: truck L1, light, 600 kg ==

    Round 1: load 600 kg at 06:00
    Arrive  Leave  Unload  Place
            06:30          depot
    07:00   07:10  200 kg  Asha
    07:30   07:40  200 kg  Bori
    08:00                    via Asha
    08:20   08:30  200 kg  Cole
    08:55                  depot

    == Unmet needs ==

    Village  Priority  Need kg  Unmet kg  Reason
    Dara            2    1,500     1,500  load: the rounds that have time to call are full

    == Totals ==

    Needed kg      2,100
    Delivered kg     600
    Unmet kg       1,500
    Rounds             1
    Truck minutes    175

    """

  expect_sheets(loop_villages, "L1,Ann,light,600", loop_links, "09:10", expected)
}

// The road forks at Asha. The day is long enough for Bori and Cole, or for Dara, but not for both.
const fork_links = "from,to,light\ndepot,Asha,60\nAsha,Bori,20\nBori,Cole,10\nAsha,Dara,25\n"

test "a less urgent village gets none of the load that a more urgent one needs" with scenarios {
  expected = """
    == Ann: truck L1, light, 1,000 kg ==

    Round 1: load 1,000 kg at 06:00
    Arrive  Leave  Unload  Place
            06:30          depot
    07:30   07:40  400 kg  Asha
    08:00                    via Bori
    08:10   08:20  600 kg  Cole
    08:30                    via Bori
    08:50                    via Asha
    09:50                  depot

    == Unmet needs ==

    Village  Priority  Need kg  Unmet kg  Reason
    Cole            2    1,000       400  load: the rounds that have time to call are full
    Dara            2       50        50  daylight: no truck that can get there has the time left
    Bori            3      300       300  load: the rounds that have time to call are full

    == Totals ==

    Needed kg      1,750
    Delivered kg   1,000
    Unmet kg         750
    Rounds             1
    Truck minutes    230

    """

  villages = "Asha,400,1,10\nBori,300,3,10\nCole,1000,2,10\nDara,50,2,10\n"
  expect_sheets(villages, "L1,Ann,light,1000", fork_links, "10:00", expected)
}

test "room and time that the more urgent can't use go to the less urgent" with scenarios {
  expected = """
    == Ann: truck L1, light, 1,000 kg ==

    Round 1: load 1,000 kg at 06:00
    Arrive  Leave  Unload  Place
            06:30          depot
    07:30   07:40  200 kg  Asha
    08:00   08:10  100 kg  Bori
    08:20   08:30  700 kg  Cole
    08:40                    via Bori
    09:00                    via Asha
    10:00                  depot

    == Unmet needs ==

    Village  Priority  Need kg  Unmet kg  Reason
    Dara            2       50        50  daylight: no truck that can get there has the time left
    Bori            3      400       300  load: the rounds that have time to call are full

    == Totals ==

    Needed kg      1,350
    Delivered kg   1,000
    Unmet kg         350
    Rounds             1
    Truck minutes    240

    """

  villages = "Asha,200,1,10\nBori,400,3,10\nCole,700,2,10\nDara,50,2,10\n"
  expect_sheets(villages, "L1,Ann,light,1000", fork_links, "10:00", expected)
}

test "a less urgent village gets none of the time that a more urgent one needs" with scenarios {
  expected = """
    == Ann: truck L1, light, 1,000 kg ==

    Round 1: load 1,000 kg at 06:00
    Arrive  Leave    Unload  Place
            06:30            depot
    06:33                      via Bori
    06:35   06:44  1,000 kg  Cole
    06:46                      via Bori
    06:49                    depot

    Round 2: load 1,000 kg at 06:49
    Arrive  Leave    Unload  Place
            07:19            depot
    07:22                      via Bori
    07:24   07:33  1,000 kg  Cole
    07:35                      via Bori
    07:38                    depot

    Round 3: load 1,000 kg at 07:38
    Arrive  Leave    Unload  Place
            08:08            depot
    08:11                      via Bori
    08:13   08:22  1,000 kg  Cole
    08:24                      via Bori
    08:27                    depot

    == Bo: truck H1, heavy, 1,000 kg ==

    Round 1: load 1,000 kg at 06:00
    Arrive  Leave    Unload  Place
            06:30            depot
    06:34   06:54  1,000 kg  Asha
    06:58                    depot

    Round 2: load 1,000 kg at 06:58
    Arrive  Leave    Unload  Place
            07:28            depot
    07:32   07:52  1,000 kg  Asha
    07:56                    depot

    Round 3: load 1,000 kg at 07:56
    Arrive  Leave    Unload  Place
            08:26            depot
    08:30                      via Asha
    08:34   09:03  1,000 kg  Bori
    09:07                      via Asha
    09:11                    depot

    == Unmet needs ==

    None.

    == Totals ==

    Needed kg      6,000
    Delivered kg   6,000
    Unmet kg           0
    Rounds             6
    Truck minutes    338

    """

  expect_sheets(
    "Asha,2000,1,20\nBori,1000,2,29\nCole,3000,1,9\n",
    "L1,Ann,light,1000\nH1,Bo,heavy,1000\n",
    "from,to,heavy,light\ndepot,Asha,4,closed\ndepot,Bori,closed,3\nBori,Cole,closed,2\nAsha,Bori,4,4\n",
    "09:25",
    expected,
  )
}
