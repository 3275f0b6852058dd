// These tests run the real main on a simulated machine.
import file_details
import tasks
import server/scenarios { CommandResult, read_file, run_command, start_command }
import ./helpers { analyzed }
import ./picture { Picture }
import ./samples { Sample, Variation }

const chair: [u8] = embed "../examples/chair.vsm"

const stool: [u8] = embed "../examples/stool.vsm"

const small = """
  customer Shop
    demand 10 per day
  stock Stools
    count 30
    feeds Shop
  """

// A factory whose one process is on line 3, with its work on line 4 and its orders from line 6.
fn cutting(work: Str = "1 min", orders: Str = "told by Shop") -> Text {
  "customer Shop\n  demand 100 per day\nprocess Cut\n  work {work}\n  feeds Shop\n  {orders}\n"
}

const two_planners = "planner Office\n  told by Shop\nplanner Sales\n  told by Shop\n"

fn with_tool(scene: fn()) {
  scenarios.run(main, autostart: false, files: [("small.vsm", small)], scene)
}

fn saved_map() -> Picture {
  picture.read(read_file("map.svg") else panic("the map was saved"))
}

test "the map is the same whether it's printed or saved" with scenarios {
  with_tool(() => {
    printed = run_command("small.vsm")
    expect printed.exit_code == 0 and printed.stderr == ""
    expect printed.stdout.starts_with("<svg ") and printed.stdout.contains(">3 days</text>")
    expect run_command(each("", "-"), input: small) == printed
    expect run_command("small.vsm -o map.svg") == CommandResult {}
    expect read_file("map.svg") == printed.stdout
  })
}

// A pile that holds a month's demand.
fn month_in_stock(calendar: Str, parts: Int) -> Text {
  "{calendar}\ncustomer Shop\n  demand {parts} per month\nstock Pile\n  count {parts}\n  feeds Shop\n"
}

test "a month is four of the factory's weeks, and the map says how long that is" with scenarios {
  with_tool(() => {
    scenarios.write_file("plant.vsm", month_in_stock("week 7 days", 2800))
    expect run_command("plant.vsm -o map.svg") == CommandResult {}
    map = read_file("map.svg") else panic("the map was saved")
    expect map.contains(">Buys 100 a day<") and map.contains(">28 days<")
    expect map.contains("takes 4 weeks to deliver<")
    expect map.contains(" A working day is 8 h, a week is 7 days, and a month is 28 days.<")
  })
}

test "a month line wins, before or after the week's" with scenarios {
  with_tool(() => {
    calendar = each("month 30 days\nweek 7 days", "week 7 days\nmonth 30 days")
    expect run_command("-o map.svg", input: month_in_stock(calendar, 3000)) == CommandResult {}
    map = read_file("map.svg") else panic("the map was saved")
    expect map.contains(">Buys 100 a day<") and map.contains(">30 days<")
    expect map.contains("a month is 30 days.<")
  })
}

test "flagged processes are named, and still get their map" with scenarios {
  with_tool(() => {
    result = run_command("", input: chair.utf8_lossy())
    expect result.exit_code == 0
    expect result.stdout.count(">Competing instructions<") == 1
    expect result.stdout.count(">No instructions<") == 1
    expect result.stderr == """
      vsm: warning: line 33: "Weld frame" gets competing instructions from "Production control" and "Assemble"
      vsm: warning: line 57: nobody tells "Sew cushion" what to make

      """
  })
}

test "a name can't put control codes in a warning or in the map" with scenarios {
  with_tool(() => {
    result = run_command("", input: "{small}\nprocess \u{1B}[31mRed\nwork 1 s\nfeeds Stools")
    expect result.exit_code == 0 and result.stderr.contains("[31mRed")
    expect not result.stderr.contains("\u{1B}") and not result.stdout.contains("\u{1B}")
  })
}

test "a mistake is reported with its line, and leaves the old map alone" with scenarios {
  with_tool(() => {
    scenarios.write_file("map.svg", "<svg old")
    expect run_command("-o map.svg", input: small.replace("feeds Shop", "feeds Shp"))
      == CommandResult { exit_code: 1, stderr: "vsm: line 5: nothing is named \"Shp\"\n" }
    expect read_file("map.svg") == "<svg old"
    expect run_command("") == CommandResult { exit_code: 1, stderr: "vsm: there's no customer\n" }

    latin1 = concat([small, "\nplanner Caf", [0xE9], "\n"])
    scenarios.write_file("latin1.vsm", latin1)
    expect run_command("latin1.vsm")
      == CommandResult { exit_code: 1, stderr: "vsm: line 6: the description isn't UTF-8 text\n" }
  })
}

test "a time that gives a unit twice is a mistake" with scenarios {
  with_tool(() => {
    expect run_command("", input: cutting("3 min 30 min"))
      == CommandResult { exit_code: 1, stderr: "vsm: line 4: the unit \"min\" is given twice\n" }
    expect run_command("-o map.svg", input: "day 7 h 1 hour\n{cutting()}")
      == CommandResult { exit_code: 1, stderr: "vsm: line 1: the unit \"h\" is given twice\n" }
    expect read_file("map.svg") is none
  })
}

test "different units may come in any order, and any size" with scenarios {
  with_tool(() => {
    scenarios.write_file("map.svg", "")
    expect run_command("-o map.svg", input: cutting("30 s 90 min")) == CommandResult {}
    expect read_file("map.svg") is some(map) and map.contains(">1 h 30 min 30 s of work takes ")
  })
}

test "a share or a number of stations that can't be is a mistake" with scenarios {
  (lines, message) = each(
    ("scrap 100%", "line 7: scrap has to be less than 100%"),
    ("stations 2\nuptime 0.85", "line 8: expected a percentage, which is a number and then %"),
    (
      "changeover 30 min every 400\nstations 1.5",
      "line 8: stations has to be a whole number of at least 1",
    ),
  )
  with_tool(() => {
    expect run_command("", input: "{cutting()}{lines}\n")
      == CommandResult { exit_code: 1, stderr: "vsm: {message}\n" }
  })
}

test "a delivery time that's malformed, repeated or out of place is a mistake" with scenarios {
  plant = """
    customer Shop
      demand 100 per day
    stock Coils
      count 500
      feeds Shop
    supplier Mill
      feeds Coils
    """
  (lines, message) = each(
    ("delivery 10", "line 8: expected days or weeks, as in \"10 days\" or \"2 weeks\""),
    ("delivery 48 h", "line 8: expected days or weeks, as in \"10 days\" or \"2 weeks\""),
    ("delivery 1 week\ndelivery 1 day", "line 9: \"delivery\" was already given on line 8"),
    (
      "delivery 1/2 day\nprocess Pack\ndelivery 2 days\nwork 1 min\nfeeds Shop",
      "line 10: \"delivery\" belongs under a supplier",
    ),
  )
  with_tool(() => {
    expect run_command("", input: "{plant}\n{lines}\n")
      == CommandResult { exit_code: 1, stderr: "vsm: {message}\n" }
  })
}

const heading = "process,demand,starts,takt_seconds,stations_needed,stations,load_percent\n"

test "--loads prints a table in place of the map, with the map's warnings" with scenarios {
  plant = """
    day 15 h 20 min
    customer State Street
      demand 18400 per month
    planner Control
      told by State Street
    process Stamping
      work 1 s
      stations 1
      uptime 85%
      changeover 1 h every 9200
      feeds Spot weld
      told by Control
    process Spot weld
      work 46 s
      uptime 75 %
      feeds Assembly
      told by Control
    process Assembly
      work 62 s
      stations 1
      feeds Shipping
      told by Control
    process Shipping
      work 0 s
      stations 1
      feeds State Street
      told by Control
    """
  with_tool(() => {
    warning = "vsm: warning: line 18: \"Assembly\" is overloaded: it needs 2 stations and has 1\n"
    expect run_command("", input: plant).stderr == warning
    expect run_command("--loads", input: plant) == CommandResult {
      stdout: """
        {heading}Stamping,920,920,60,1,1,2.73
        Spot weld,920,920,60,2,,
        Assembly,920,920,60,2,1,103.33
        Shipping,920,920,60,0,1,0

        """,
      stderr: warning,
    }
  })
}

test "of two loads that are shown as 100, only the one that's over is an overload" with scenarios {
  plant = """
    customer Shop
      demand 1000 per day
    process Mould clips, 1/2"
      work 5 s
      scrap 4%
      stations 3
      feeds Door: 2
      feeds Fit: 3
      told by Shop
    process Door
      work 24 s
      scrap 100/3%
      uptime 62.5%
      stations 2
      feeds Fit
      told by Shop
    process Fit
      work 28.801 s
      stations 1
      feeds Shop
      told by Shop
    """
  with_tool(() => {
    expect run_command("--loads", input: plant) == CommandResult {
      stdout: "{heading}\"Mould clips, 1/2\"\"\",6000,6250,4.8,2,3,36.17\n"
        + "Door,1000,1500,28.8,2,2,100\nFit,1000,1000,28.8,2,1,100\n",
      stderr: "vsm: warning: line 17: \"Fit\" is overloaded: it needs 2 stations and has 1\n",
    }
  })
}

test "--loads with -o saves the map too" with scenarios {
  with_tool(() => {
    scenarios.write_file("stool.vsm", stool)
    expect run_command("stool.vsm --loads -o map.svg") == CommandResult {
      stdout: "{heading}Assemble,90,100,320,2,1,104.17\nCut,400,500,72,1,1,80.73\n",
      stderr: """
        vsm: warning: line 3: nobody tells "Assemble" what to make
        vsm: warning: line 3: "Assemble" is overloaded: it needs 2 stations and has 1

        """,
    }

    expect read_file("map.svg") == run_command("stool.vsm").stdout
  })
}

test "a run that's refused, or that can't save its map, prints no table" with scenarios {
  with_tool(() => {
    today = cutting()
    scenarios.write_file("today.vsm", today)
    expect run_command("--loads -o today.vsm", input: "{today}stations 2\n")
      == not_a_map("today.vsm")
    expect read_file("today.vsm") == today

    unsaved = run_command("today.vsm --loads -o nowhere/map.svg")
    expect unsaved.exit_code == 3 and unsaved.stdout == ""
    expect run_command("--loads", input: "{today}scrap 100%\n")
      == CommandResult { exit_code: 1, stderr: "vsm: line 7: scrap has to be less than 100%\n" }
  })
}

test "--loads -o - is a wrong option, whatever the description" with scenarios {
  with_tool(() => {
    result =
      run_command(each("--loads -o -", "--out - --loads"), input: each(cutting(), "stock Legs"))
    expect result.exit_code == 2
      and result.stdout == ""
      and result.stderr.contains("-o needs a file")
  })
}

test "a delivery time opens the timeline, and adds to the lead time" with scenarios {
  steel = """
    customer Shop
      demand 100 per day
    process Stamp
      work 4 min
      feeds Shop
      told by Shop
    stock Coils
      count 500
      feeds Stamp
    supplier Mill
      delivery 10 days
      feeds Coils
      told by Shop: weekly order
    """
  with_tool(() => {
    scenarios.write_file("steel.vsm", steel)
    expect run_command("steel.vsm -o map.svg") == CommandResult {}
    map = saved_map()
    expect map.timeline() == ["Mill 10 days", "Coils 5 days", "Stamp 4 min"]
    expect map.totals().join(" ") == "Waiting 15 days Working 4 min Lead time ≈15.01 days"
    expect map.headline() == "4 min of work takes about 3 weeks to deliver"
    expect map.details()
      == "Work is ≈0.056% of the lead time. The longest wait on the slowest branch is 10 days, at Mill. "
        + "A working day is 8 h, and a week is 5 days."
  })
}

test "a delivery's weeks are the factory's, and it wins a tie for the longest wait" with scenarios {
  plant = """
    week 6 days
    customer Shop
      demand 600 per week
    supplier Mill
      feeds Coils
      delivery 1.5 weeks
    stock Coils
      count 2250
      feeds Stamp: 2
    process Stamp
      work 3 min
      scrap 20%
      stations 1
      feeds Shop
      told by Shop
    """
  with_tool(() => {
    expect run_command("--loads -o map.svg", input: plant)
      == CommandResult { stdout: "{heading}Stamp,100,125,288,1,1,78.13\n" }
    map = saved_map()
    expect map.timeline() == ["Mill 9 days", "Coils 9 days", "Stamp 3 min"]
    expect map.totals().join(" ") == "Waiting 18 days Working 3 min Lead time ≈18.01 days"
    expect map.headline() == "3 min of work takes about 3 weeks to deliver"
    expect map.details()
      == "Work is ≈0.035% of the lead time. The longest wait on the slowest branch is 9 days, at Mill. "
        + "The bottleneck is Stamp, which limits deliveries to 128 a day. "
        + "A working day is 8 h, and a week is 6 days."
  })
}

test "a delivery time of 0 has a step, and isn't the longest wait" with scenarios {
  plant = """
    customer Shop
      demand 2 per day
    process =Fit
      work 2 h
      feeds Shop
    supplier Mill
      delivery 0 days
      feeds =Fit
    """
  with_tool(() => {
    expect run_command("--loads -o map.svg", input: plant) == CommandResult {
      stdout: "{heading}=Fit,2,2,14400,1,,\n",
      stderr: "vsm: warning: line 3: nobody tells \"=Fit\" what to make\n",
    }

    map = saved_map()
    expect map.timeline() == ["Mill 0 days", "=Fit 2 h"]
    expect map.totals().join(" ") == "Waiting 0 days Working 2 h Lead time 0.25 days"
    expect map.headline() == "2 h of work takes 2 h to deliver"
    expect map.details()
      == "Work is 100% of the lead time. A working day is 8 h, and a week is 5 days."
  })
}

test "a delivery time changes neither the table nor the warnings" (
  drawn: List<Sample>,
  variation: Variation,
) with scenarios {
  description = samples.describe(samples.items(drawn), variation)
    + "supplier Mill\ndelivery 99 weeks\nfeeds Pack\n"
  with_tool(() => {
    result = run_command("--loads", input: description)
    expect result.exit_code == 0

    // A comment in its place keeps the numbers of the other lines.
    expect run_command("--loads", input: description.replace("\ndelivery ", "\n# ")) == result
  })
}

test "two senders on one line are a mistake" with scenarios {
  plant = cutting(orders: "told by Office: daily list, Sales: rush list") + two_planners
  with_tool(() => {
    expect run_command("", input: plant) == CommandResult {
      exit_code: 1,
      stderr: "vsm: line 6: each sender needs its own line, so a second colon can only stand "
        + "between digits, as in 6:30\n",
    }
  })
}

test "a time of day isn't a second sender" with scenarios {
  plant = cutting(orders: "told by Office: list at 6:30, by hand\ntold by Sales: rush list")
    + two_planners
  with_tool(() => {
    expect run_command("--loads", input: plant) == CommandResult {
      stdout: "{heading}Cut,100,100,288,1,,\n",
      stderr: "vsm: warning: line 3: \"Cut\" gets competing instructions from \"Office\" and \"Sales\"\n",
    }
  })
}

// What the saved map's header says from its bottleneck on, without the calendar.
fn saved_limit() -> Text {
  (_, some(rest)) = saved_map().details().cut_text("The bottleneck is ") else panic("it has one")
  rest.cut_text(" A working day is ").0
}

test "the header says that a process with no stations was left out" with scenarios {
  plant = """
    customer Shop
      demand 100 per day
    process Weld
      work 48 min
      feeds Pack
      told by Shop
    process Pack
      work 1 min
      stations 1
      feeds Shop
      told by Shop
    """
  with_tool(() => {
    expect run_command("--loads -o map.svg", input: plant)
      == CommandResult { stdout: "{heading}Weld,100,100,288,10,,\nPack,100,100,288,1,1,20.83\n" }
    expect saved_limit()
      == "Pack, which limits deliveries to 480 a day. "
        + "That leaves out 1 process with no stations given."
  })
}

test "a process is left out if it takes any time, even just for changeovers" with scenarios {
  plant = """
    customer Shop
      demand 0.125 per day
    process Ship
      work 0 s
      feeds Shop
      told by Shop
    process Fit
      work 1.500 h
      stations 1
      feeds Ship
      told by Shop
    process Cut
      work 1 min
      feeds Fit: 1.250
      told by Shop
    process Set
      work 0 s
      changeover 5 min every 4.5000
      feeds Fit
      told by Shop
    stock Bars
      count 4500.000
      feeds Cut
    """
  with_tool(() => {
    expect run_command("--loads -o map.svg", input: plant) == CommandResult {
      stdout: """
        {heading}Ship,0.13,0.13,230400,0,,
        Fit,0.13,0.13,230400,1,1,2.34
        Cut,0.16,0.16,184320,1,,
        Set,0.13,0.13,230400,1,,

        """,
    }

    expect saved_limit()
      == "Fit, which limits deliveries to ≈5.33 a day. "
        + "That leaves out 2 processes with no stations given."
  })
}

test "a point that may mark thousands is a mistake" with scenarios {
  legs = "customer Shop\n  demand 100 per day\nstock Legs\n  count 4.500\n  feeds Shop\n"
  stamp = """
    customer Shop
      demand 18400 per month
    process Stamp
      work 1 s
      feeds Shop
      told by Shop
      changeover 1 h every 9.200
    """
  (plant, message) = each(
    (
      legs,
      "line 4: the point in \"4.500\" may mark thousands or decimals, so write 4500 or 4.5000",
    ),
    (
      stamp,
      "line 7: the point in \"9.200\" may mark thousands or decimals, so write 9200 or 9.2000",
    ),
  )
  with_tool(() => {
    expect run_command(each("", "--loads"), input: plant)
      == CommandResult { exit_code: 1, stderr: "vsm: {message}\n" }
  })
}

test "direction marks reach neither the map nor the table" with scenarios {
  plant = """
    customer Shop
      demand 100 per day
    stock Co\u{202E}ils
      count 500
      feeds Pack
    process \u{202B}Pack
      work 1 min
      stations 1
      feeds \u{2067}Shop\u{2069}
      told by Shop
    """
  with_tool(() => {
    expect run_command("--loads -o map.svg", input: plant)
      == CommandResult { stdout: "{heading}Pack,100,100,288,1,1,20.83\n" }
    expect saved_map().details().contains(" is 5 days, at Coils. ")
    expect saved_limit() == "Pack, which limits deliveries to 480 a day."
    expect read_file("map.svg") is some(map) and not map.contains(each("\u{202B}", "\u{202E}"))
  })
}

test "the header's limit is rounded down, and the load at that demand isn't" with scenarios {
  plant = cutting("11 min").replace("demand 100", "demand 43.63") + "stations 1\n"
  with_tool(() => {
    expect run_command("--loads -o map.svg", input: plant)
      == CommandResult { stdout: "{heading}Cut,43.63,43.63,660.1,1,1,99.99\n" }
    expect saved_limit() == "Cut, which limits deliveries to ≈43.63 a day."
  })
}

type HighByte = u8 where it >= 0x80

test "a stray byte is reported with its line, wherever it is" (position: u16, stray: HighByte)
    with scenarios {
  var lines = small.lines().map(line => copy line.bytes)
  at = Int(position) % lines.size
  lines[at].insert(Int(position) / lines.size % (lines[at].size + 1), stray)
  with_tool(() => {
    scenarios.write_file("stray.vsm", lines.join(copy "\n".bytes))
    result = run_command("stray.vsm")
    expect result.exit_code == 1 and result.stderr.starts_with("vsm: line {at + 1}: ")
  })
}

test "a crash or a failing disk leaves the old map or the new one" with scenarios {
  with_tool(() => {
    scenarios.write_file("map.svg", "<svg old")
    scenarios.check_all_or_nothing("small.vsm -o map.svg")
  })
}

test "trouble with files has its own exit codes" with scenarios {
  with_tool(() => {
    expect run_command("x")
      == CommandResult { exit_code: 2, stderr: "vsm: \"x\": no such file or folder\n" }
    expect run_command("small.vsm -o ./small.vsm")
      == CommandResult { exit_code: 2, stderr: "vsm: the map would overwrite its description\n" }
    expect read_file("small.vsm") == small
    expect run_command("small.vsm -o nowhere/map.svg").exit_code == 3
    expect run_command("small.vsm --wrong").exit_code == 2
    expect run_command("--help").stdout.contains("usage")
  })
}

test "the map isn't saved over a description that's piped in" with scenarios {
  with_tool(() => {
    expect run_command("-o small.vsm", input: small)
      == CommandResult { exit_code: 2, stderr: "vsm: the map would overwrite its description\n" }
    expect read_file("small.vsm") == small

    // An exact copy can't be told from the source of a pipe.
    scenarios.write_file("copy.vsm", small)
    expect run_command("small.vsm -o copy.vsm").exit_code == 2 and read_file("copy.vsm") == small

    // An old map may happen to have the same size.
    scenarios.write_file("map.svg", "<svg".pad_end(small.size))
    expect run_command("-o map.svg", input: small) == CommandResult {}
    expect read_file("map.svg") == run_command("small.vsm").stdout
  })
}

fn not_a_map(name: Str) -> CommandResult {
  CommandResult { exit_code: 2, stderr: "vsm: \"{name}\" isn't a map, so it was left as it was\n" }
}

test "the map isn't saved over another description" with scenarios {
  with_tool(() => {
    today = "customer Shop\n  demand 2000 per month\nstock Pile\n  count 100\n  feeds Shop\n"
    future = today.replace("100", "50")
    scenarios.write_file("today.vsm", today)
    scenarios.write_file("future.vsm", future)
    expect run_command("future.vsm -o today.vsm") == not_a_map("today.vsm")
    expect run_command("-o today.vsm", input: future) == not_a_map("today.vsm")
    expect read_file("today.vsm") == today
    expect run_command("today.vsm -o today.svg") == CommandResult {}
  })
}

// How a file might begin, with the near misses.
const openings: List<Text> = [
  "",
  "<svg",
  "<sv",
  "<SVG",
  " <svg",
  "\u{FEFF}<svg",
  "# <svg",
  "<?xml version='1.0'?><svg",
]

test "only an empty file, or one that begins as a map does, is replaced" (rest: List<u8>)
    with scenarios {
  contents = concat([each(openings), rest])
  with_tool(() => {
    scenarios.write_file("old", contents)
    result = run_command("small.vsm -o old")
    if contents.is_empty() or contents.starts_with("<svg") {
      expect result == CommandResult {} and read_file("old") == run_command("small.vsm").stdout
    } else {
      expect result == not_a_map("old") and scenarios.read_file_bytes("old") == contents
    }
  })
}

test "any description is left alone, and any map can be replaced" (
  drawn: List<Sample>,
  variation: Variation,
) with scenarios {
  description = samples.describe(samples.items(drawn), variation)
  with_tool(() => {
    scenarios.write_file("today.vsm", description)
    expect run_command("small.vsm -o today.vsm") == not_a_map("today.vsm")
    expect read_file("today.vsm") == description

    expect run_command("today.vsm -o map.svg").exit_code == 0
    expect run_command("small.vsm -o map.svg") == CommandResult {}
    expect read_file("map.svg") == run_command("small.vsm").stdout
  })
}

test "no description begins as a map does" (rest: Text) {
  expect reader.read("<svg{rest}\n{small}") fails Mistake { line: 1, .. }
}

test "a file that isn't a map is reported before a mistake in the description" with scenarios {
  with_tool(() => {
    scenarios.write_file("latin1.vsm", [0xE9])
    expect run_command("{each("-", "latin1.vsm")} -o small.vsm", input: "stock Legs")
      == not_a_map("small.vsm")
  })
}

test "a file that can't be read is left alone" with scenarios {
  contents = each("<svg old", "some notes")
  with_tool(() => {
    scenarios.write_file("old", contents)
    file_details.chmod("old", 0o200)
    expect run_command("-o old", input: each(small, "stock Legs")) == CommandResult {
      exit_code: 3,
      stderr: "vsm: couldn't write the map: \"old\": access is denied\n",
    }

    file_details.chmod("old", 0o600)
    expect read_file("old") == contents
  })
}

test "a reader that goes away ends the tool with 141" with scenarios {
  with_tool(() => {
    process = start_command(each("small.vsm", "small.vsm --loads"))
    process.close_output()
    expect process.wait_for_exit(1m) == 141
  })
}

// Changes one byte of a valid description, or truncates it there.
test "a damaged description is drawn or refused" (position: u16, new_byte: u8?) {
  var input = copy chair
  index = Int(position) % input.size
  if new_byte is some(byte) { input[index] = byte } else { input.truncate(index) }
  _ = tasks.isolated(limits: tasks.Limits { cpu: :total(5s), memory: 1 << 28 }, () => {
    (factory, figured) = analyzed(input.utf8_lossy()) catch _ { return 0 }
    drawing.draw(factory, figured).size
  })
}
