// What becomes of the invisible characters in a name.
import server/scenarios { CommandResult, read_file, run_command }
import ../main { saved_map, small, table_heading, with_tool }

test "a name can't put control codes in a warning or in the map" with scenarios {
  with_tool(() => {
    result = run_command("", input: "{small}\nprocess \u{1B}[31mRed\nwork 1 s\nfeeds Stools")
    expect result.exit_code == 0 and result.stderr.contains("[31mRed")
    expect not result.stderr.contains("\u{1B}") and not result.stdout.contains("\u{1B}")
  })
}

test "a control code in a name is replaced in the table" with scenarios {
  plant = """
    customer Shop
      demand 1 per month
    process Ma\u{1B}rk
      work 1 s
      stations 1
      feeds Shop
      told by Shop
    """
  with_tool(() => {
    expect run_command("--loads", input: plant)
      == CommandResult { stdout: "{table_heading}Ma\u{FFFD}rk,0.05,0.05,576000,1,1,0.00017\n" }
  })
}

test "direction marks reach neither the map nor the table" with scenarios {
  plant = """
    customer Shop
      demand 100 per day
    stock Co\u{202E}ils
      count 500
      feeds Pack
    process \u{202B}Pack
      work 1 min
      stations 1
      feeds \u{2067}Shop\u{2069}
      told by Shop
    """
  with_tool(() => {
    expect run_command("--loads -o map.svg", input: plant)
      == CommandResult { stdout: "{table_heading}Pack,100,100,288,1,1,20.83\n" }
    expect saved_map()
      .details()
      .contains(
        " is 5 days, at Coils. The bottleneck is Pack, which limits deliveries to 480 a day. "
          + "A working day is "
      )
    expect read_file("map.svg") is some(map) and not map.contains(each("\u{202B}", "\u{202E}"))
  })
}
