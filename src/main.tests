// These tests run the real main on a simulated machine.
import server/scenarios { CommandResult, run_command, start_command, write_file }

const hours = "--start 06:00 --deadline 18:00"

fn with_tool(scene: fn()) {
  scenarios.run(
    main,
    autostart: false,
    files: [
      (
        "in/villages.csv",
        "village,need_kg,priority,unload_minutes\nAsha,900,2,10\nBori,1000,1,20\nCole,40,3,5\n",
      ),
      ("in/trucks.csv", "truck,driver,class,capacity_kg\nT1,Ann,light,1000\nT2,Bo,heavy,5000\n"),
      ("in/links.csv", "from,to,light,heavy\ndepot,Asha,20,closed\nAsha,Bori,15,25\n"),
    ],
    scene,
  )
}

test "prints a sheet for each driver, the unmet needs and the totals" with scenarios {
  expected = """
    == Ann: truck T1, light, 1,000 kg ==

    Round 1: load 1,000 kg at 06:00
    Arrive  Leave    Unload  Place
            06:30            depot
    06:50                      via Asha
    07:05   07:25  1,000 kg  Bori
    07:40                      via Asha
    08:00                    depot

    Round 2: load 900 kg at 08:00
    Arrive  Leave  Unload  Place
            08:30          depot
    08:50   09:00  900 kg  Asha
    09:20                  depot

    == Bo: truck T2, heavy, 5,000 kg ==

    No rounds today.

    == Unmet needs ==

    Village  Priority  Need kg  Unmet kg  Reason
    Cole            3       40        40  no road: no truck has open links there and back

    == Totals ==

    Needed kg      1,940
    Delivered kg   1,900
    Unmet kg          40
    Rounds             2
    Truck minutes    200

    """

  with_tool(() => {
    expect run_command("in {hours}") == CommandResult { stdout: expected }
  })
}

test "says so when nothing is unmet" with scenarios {
  with_tool(() => {
    write_file(
      "in/links.csv",
      "from,to,light,heavy\ndepot,Asha,1,1\ndepot,Bori,1,1\ndepot,Cole,1,1\n",
    )
    expect run_command("in {hours}").stdout.contains("== Unmet needs ==\n\nNone.\n")
  })
}

test "a name can't send control characters to the terminal" with scenarios {
  with_tool(() => {
    write_file("in/trucks.csv", "truck,driver,class,capacity_kg\nT1,\"A\u{1b}\nn\",light,1000\n")
    expect run_command("in {hours}").stdout.starts_with("== A\u{fffd}\u{fffd}n: truck T1")
  })
}

fn refused(message: Str) -> CommandResult {
  CommandResult { exit_code: 2, stderr: "convoy: {message}\n" }
}

test "a missing or mistaken file gives 2, and no sheets" with scenarios {
  with_tool(() => {
    expect run_command("x {hours}") == refused("\"x/villages.csv\": no such file or folder")
    write_file("in/links.csv", "from,to,light,heavy\ndepot,Asha,soon,1\n")
    expect run_command("in {hours}")
      == refused("links.csv, line 2: light must be closed, or whole minutes from 0 to 65,535")
  })
}

test "the hours have to be given, and make sense" with scenarios {
  (options, complaint) = each(
    ("--start 06:00", "--deadline"),
    ("--start 06:00 --deadline 06:00", "--deadline must be later than --start"),
    ("--start dawn --deadline 18:00", "must be a time from 00:00 to 24:00"),
    ("{hours} --loading 1441", "--loading"),
  )

  with_tool(() => {
    result = run_command("in {options}")
    expect result.exit_code == 2 and result.stdout == "" and result.stderr.contains(complaint)
  })
}

test "a reader that goes away ends the tool with 141" with scenarios {
  with_tool(() => {
    process = start_command("in {hours}")
    process.close_output()
    expect process.wait_for_exit(1m) == 141
  })
}

// Plans a district's day from 06:00, and expects exactly this output.
fn expect_sheets(villages: Str, trucks: Str, links: Str, deadline: Str, expected: Str) {
  with_tool(() => {
    write_file("in/villages.csv", "village,need_kg,priority,unload_minutes\n{villages}")
    write_file("in/trucks.csv", "truck,driver,class,capacity_kg\n{trucks}")
    write_file("in/links.csv", links)
    expect run_command("in --start 06:00 --deadline {deadline} --loading 30")
      == CommandResult { stdout: expected }
  })
}

// Bori lies beyond Asha. A call at Dara adds 15 minutes between Bori and Cole, and more elsewhere.
const loop_villages = "Asha,200,1,10\nBori,200,1,10\nCole,200,1,10\nDara,1500,2,10\n"
const loop_links = "from,to,light\ndepot,Asha,30\nAsha,Bori,20\nAsha,Cole,20\ndepot,Cole,30\nCole,depot,25\nBori,Dara,20\nDara,Cole,25\n"

test "a village is served if the call fits between two stops as they're printed" with scenarios {
  expected = """
    == Ann: truck L1, light, 1,000 kg ==

    Round 1: load 1,000 kg at 06:00
    Arrive  Leave  Unload  Place
            06:30          depot
    07:00   07:10  200 kg  Asha
    07:30   07:40  200 kg  Bori
    08:00   08:10  400 kg  Dara
    08:35   08:45  200 kg  Cole
    09:10                  depot

    == Unmet needs ==

    Village  Priority  Need kg  Unmet kg  Reason
    Dara            2    1,500     1,100  load: the rounds that have time to call are full

    == Totals ==

    Needed kg      2,100
    Delivered kg   1,000
    Unmet kg       1,100
    Rounds             1
    Truck minutes    190

    """

  expect_sheets(loop_villages, "L1,Ann,light,1000", loop_links, "09:10", expected)
}

test "the reason is daylight if the call is a minute too long" with scenarios {
  expected = """
    == Ann: truck L1, light, 1,000 kg ==

    Round 1: load 600 kg at 06:00
    Arrive  Leave  Unload  Place
            06:30          depot
    07:00   07:10  200 kg  Asha
    07:30   07:40  200 kg  Bori
    08:00                    via Asha
    08:20   08:30  200 kg  Cole
    08:55                  depot

    == Unmet needs ==

    Village  Priority  Need kg  Unmet kg  Reason
    Dara            2    1,500     1,500  daylight: no truck that can get there has the time left

    == Totals ==

    Needed kg      2,100
    Delivered kg     600
    Unmet kg       1,500
    Rounds             1
    Truck minutes    175

    """

  expect_sheets(loop_villages, "L1,Ann,light,1000", loop_links, "09:09", expected)
}

test "the reason is load if the call fits the printed sheet of a full truck" with scenarios {
  expected = """
    == Ann: truck L1, light, 600 kg ==

    Round 1: load 600 kg at 06:00
    Arrive  Leave  Unload  Place
            06:30          depot
    07:00   07:10  200 kg  Asha
    07:30   07:40  200 kg  Bori
    08:00                    via Asha
    08:20   08:30  200 kg  Cole
    08:55                  depot

    == Unmet needs ==

    Village  Priority  Need kg  Unmet kg  Reason
    Dara            2    1,500     1,500  load: the rounds that have time to call are full

    == Totals ==

    Needed kg      2,100
    Delivered kg     600
    Unmet kg       1,500
    Rounds             1
    Truck minutes    175

    """

  expect_sheets(loop_villages, "L1,Ann,light,600", loop_links, "09:10", expected)
}
