// How the command refuses a description that has a mistake.
import server/scenarios { CommandResult, read_file, run_command }
import ../main { cutting, small, two_planners, with_tool }

type HighByte = u8 where it >= 0x80

test "a mistake is reported with its line, and leaves the old map alone" with scenarios {
  with_tool(() => {
    scenarios.write_file("map.svg", "<svg old")
    expect run_command("-o map.svg", input: small.replace("feeds Shop", "feeds Shp"))
      == CommandResult { exit_code: 1, stderr: "vsm: line 5: nothing is named \"Shp\"\n" }
    expect read_file("map.svg") == "<svg old"
    expect run_command("") == CommandResult { exit_code: 1, stderr: "vsm: there's no customer\n" }

    latin1 = concat([small, "\nplanner Caf", [0xE9], "\n"])
    scenarios.write_file("latin1.vsm", latin1)
    expect run_command("latin1.vsm")
      == CommandResult { exit_code: 1, stderr: "vsm: line 6: the description isn't UTF-8 text\n" }
  })
}

test "a stray byte is reported with its line, wherever it is" (position: u16, stray: HighByte)
    with scenarios {
  var lines = small.lines().map(line => copy line.bytes)
  at = Int(position) % lines.size
  lines[at].insert(Int(position) / lines.size % (lines[at].size + 1), stray)
  with_tool(() => {
    scenarios.write_file("stray.vsm", lines.join(copy "\n".bytes))
    result = run_command("stray.vsm")
    expect result.exit_code == 1 and result.stderr.starts_with("vsm: line {at + 1}: ")
  })
}

test "a time that gives a unit twice is a mistake" with scenarios {
  with_tool(() => {
    expect run_command("", input: cutting("3 min 30 min"))
      == CommandResult { exit_code: 1, stderr: "vsm: line 4: the unit \"min\" is given twice\n" }
    expect run_command("-o map.svg", input: "day 7 h 1 hour\n{cutting()}")
      == CommandResult { exit_code: 1, stderr: "vsm: line 1: the unit \"h\" is given twice\n" }
    expect read_file("map.svg") is none
  })
}

test "a share or a number of stations that can't be is a mistake" with scenarios {
  (lines, message) = each(
    ("scrap 100%", "line 7: scrap has to be less than 100%"),
    ("stations 2\nuptime 0.85", "line 8: expected a percentage, which is a number and then %"),
    (
      "changeover 30 min every 400\nstations 1.5",
      "line 8: stations has to be a whole number of at least 1",
    ),
  )
  with_tool(() => {
    expect run_command("", input: "{cutting()}{lines}\n")
      == CommandResult { exit_code: 1, stderr: "vsm: {message}\n" }
  })
}

test "a delivery time that's malformed, repeated or out of place is a mistake" with scenarios {
  plant = """
    customer Shop
      demand 100 per day
    stock Coils
      count 500
      feeds Shop
    supplier Mill
      feeds Coils
    """
  (lines, message) = each(
    ("delivery 10", "line 8: expected days or weeks, as in \"10 days\" or \"2 weeks\""),
    ("delivery 48 h", "line 8: expected days or weeks, as in \"10 days\" or \"2 weeks\""),
    ("delivery 1 week\ndelivery 1 day", "line 9: \"delivery\" was already given on line 8"),
    (
      "delivery 1/2 day\nprocess Pack\ndelivery 2 days\nwork 1 min\nfeeds Shop",
      "line 10: \"delivery\" belongs under a supplier",
    ),
  )
  with_tool(() => {
    expect run_command("", input: "{plant}\n{lines}\n")
      == CommandResult { exit_code: 1, stderr: "vsm: {message}\n" }
  })
}

test "a point that may mark thousands is a mistake" with scenarios {
  legs = "customer Shop\n  demand 100 per day\nstock Legs\n  count 4.500\n  feeds Shop\n"
  stamp = """
    customer Shop
      demand 18400 per month
    process Stamp
      work 1 s
      feeds Shop
      told by Shop
      changeover 1 h every 9.200
    """
  (plant, message) = each(
    (
      legs,
      "line 4: the point in \"4.500\" may mark thousands or decimals, so write 4500 or 4.5000",
    ),
    (
      stamp,
      "line 7: the point in \"9.200\" may mark thousands or decimals, so write 9200 or 9.2000",
    ),
  )
  with_tool(() => {
    expect run_command(each("", "--loads"), input: plant)
      == CommandResult { exit_code: 1, stderr: "vsm: {message}\n" }
  })
}

test "two senders on one line are a mistake, even after a time of day" with scenarios {
  plant = each(
    cutting(orders: "told by Office: daily list, Sales: rush list") + two_planners,
    cutting(orders: "told by Shop: list at 6:30, Sales: rush list") + "planner Sales\n",
  )
  with_tool(() => {
    expect run_command("", input: plant) == CommandResult {
      exit_code: 1,
      stderr: "vsm: line 6: each sender needs its own line, so a second colon can only stand "
        + "between digits, as in 6:30\n",
    }
  })
}

test "rework that goes back to an earlier process is a mistake" with scenarios {
  plant = """
    customer Shop
      demand 10 per day
    process Test
      work 1 min
      feeds Shop
      feeds Rework: 0.1
    process Rework
      work 5 min
      feeds Test
    """
  with_tool(() => {
    expect run_command("", input: plant) == CommandResult {
      exit_code: 1,
      stderr: "vsm: line 7: process \"Rework\" feeds itself: Rework → Test → Rework\n",
    }
  })
}
