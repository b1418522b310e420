// These tests run the real main on a simulated machine.
import server/scenarios { CommandResult, run_command, start_command, write_file }

const hours = "--start 06:00 --deadline 18:00"

fn with_tool(scene: fn()) {
  scenarios.run(
    main,
    autostart: false,
    files: [
      ("in/villages.csv", "village,need_kg,priority,unload_minutes\nAsha,900,1,10\n"),
      ("in/trucks.csv", "truck,driver,class,capacity_kg\nT1,Ann,light,1000\n"),
      ("in/links.csv", "from,to,light\ndepot,Asha,20\n"),
    ],
    scene,
  )
}

test "reads the folder" with scenarios {
  with_tool(() => {
    expect run_command("in {hours}") == CommandResult { stdout: "1 villages and 1 trucks\n" }
  })
}

fn refused(message: Str) -> CommandResult {
  CommandResult { exit_code: 2, stderr: "convoy: {message}\n" }
}

test "a missing or mistaken file gives 2, and no sheets" with scenarios {
  with_tool(() => {
    expect run_command("x {hours}") == refused("\"x/villages.csv\": no such file or folder")
    write_file("in/links.csv", "from,to,light\ndepot,Asha,soon\n")
    expect run_command("in {hours}")
      == refused("links.csv, line 2: light must be closed, or whole minutes from 0 to 65,535")
  })
}

test "the hours have to be given, and make sense" with scenarios {
  (options, complaint) = each(
    ("--start 06:00", "--deadline"),
    ("--start 06:00 --deadline 06:00", "--deadline must be later than --start"),
    ("--start dawn --deadline 18:00", "must be a time from 00:00 to 24:00"),
    ("{hours} --loading 1441", "--loading"),
  )

  with_tool(() => {
    result = run_command("in {options}")
    expect result.exit_code == 2 and result.stdout == "" and result.stderr.contains(complaint)
  })
}

test "a reader that goes away ends the tool with 141" with scenarios {
  with_tool(() => {
    process = start_command("in {hours}")
    process.close_output()
    expect process.wait_for_exit(1m) == 141
  })
}
