// What the command's map says in its header and along its timeline.
import server/scenarios { CommandResult, read_file, run_command }
import ../main { cutting, saved_map, table_heading, with_tool }

// A pile that holds a month's demand.
fn month_in_stock(calendar: Str, parts: Int) -> Text {
  "{calendar}\ncustomer Shop\n  demand {parts} per month\nstock Pile\n  count {parts}\n  feeds Shop\n"
}

// What the saved map's header says from its bottleneck on, without the calendar.
fn saved_limit() -> Text {
  (_, some(rest)) = saved_map().details().cut_text("The bottleneck is ") else panic("it has one")
  rest.cut_text(" A working day is ").0
}

test "a month is four of the factory's weeks, and the map says how long that is" with scenarios {
  with_tool(() => {
    scenarios.write_file("plant.vsm", month_in_stock("week 7 days", 2800))
    expect run_command("plant.vsm -o map.svg") == CommandResult {}
    map = read_file("map.svg") else panic("the map was saved")
    expect map.contains(">Buys 100 a day<") and map.contains(">28 days<")
    expect map.contains("takes 4 weeks to deliver<")
    expect map.contains(" A working day is 8 h, a week is 7 days, and a month is 28 days.<")
  })
}

test "a month line wins, before or after the week's" with scenarios {
  with_tool(() => {
    calendar = each("month 30 days\nweek 7 days", "week 7 days\nmonth 30 days")
    expect run_command("-o map.svg", input: month_in_stock(calendar, 3000)) == CommandResult {}
    map = read_file("map.svg") else panic("the map was saved")
    expect map.contains(">Buys 100 a day<") and map.contains(">30 days<")
    expect map.contains("a month is 30 days.<")
  })
}

test "different units may come in any order, and any size" with scenarios {
  with_tool(() => {
    scenarios.write_file("map.svg", "")
    expect run_command("-o map.svg", input: cutting("30 s 90 min")) == CommandResult {}
    expect read_file("map.svg") is some(map) and map.contains(">1 h 30 min 30 s of work takes ")
  })
}

test "a delivery time opens the timeline, and adds to the lead time" with scenarios {
  steel = """
    customer Shop
      demand 100 per day
    process Stamp
      work 4 min
      feeds Shop
      told by Shop
    stock Coils
      count 500
      feeds Stamp
    supplier Mill
      delivery 10 days
      feeds Coils
      told by Shop: weekly order
    """
  with_tool(() => {
    scenarios.write_file("steel.vsm", steel)
    expect run_command("steel.vsm -o map.svg") == CommandResult {}
    map = saved_map()
    expect map.timeline() == ["Mill 10 days", "Coils 5 days", "Stamp 4 min"]
    expect map.totals().join(" ") == "Waiting 15 days Working 4 min Lead time ≈15.01 days"
    expect map.headline() == "4 min of work takes about 3 weeks to deliver"
    expect map.details()
      == "Work is ≈0.056% of the lead time. The longest wait on the slowest branch is 10 days, at Mill. "
        + "A working day is 8 h, and a week is 5 days."
  })
}

test "a delivery's weeks are the factory's, and it wins a tie for the longest wait" with scenarios {
  plant = """
    week 6 days
    customer Shop
      demand 600 per week
    supplier Mill
      feeds Coils
      delivery 1.5 weeks
    stock Coils
      count 2250
      feeds Stamp: 2
    process Stamp
      work 3 min
      scrap 20%
      stations 1
      feeds Shop
      told by Shop
    """
  with_tool(() => {
    expect run_command("--loads -o map.svg", input: plant)
      == CommandResult { stdout: "{table_heading}Stamp,100,125,288,1,1,78.13\n" }
    map = saved_map()
    expect map.timeline() == ["Mill 9 days", "Coils 9 days", "Stamp 3 min"]
    expect map.totals().join(" ") == "Waiting 18 days Working 3 min Lead time ≈18.01 days"
    expect map.headline() == "3 min of work takes about 3 weeks to deliver"
    expect map.details()
      == "Work is ≈0.035% of the lead time. The longest wait on the slowest branch is 9 days, at Mill. "
        + "The bottleneck is Stamp, which limits deliveries to 128 a day. "
        + "A working day is 8 h, and a week is 6 days."
  })
}

test "a delivery time of 0 has a step, and isn't the longest wait" with scenarios {
  plant = """
    customer Shop
      demand 2 per day
    process =Fit
      work 2 h
      feeds Shop
    supplier Mill
      delivery 0 days
      feeds =Fit
    """
  with_tool(() => {
    expect run_command("--loads -o map.svg", input: plant) == CommandResult {
      stdout: "{table_heading}=Fit,2,2,14400,1,,\n",
      stderr: "vsm: warning: line 3: nobody tells \"=Fit\" what to make\n",
    }

    map = saved_map()
    expect map.timeline() == ["Mill 0 days", "=Fit 2 h"]
    expect map.totals().join(" ") == "Waiting 0 days Working 2 h Lead time 0.25 days"
    expect map.headline() == "2 h of work takes 2 h to deliver"
    expect map.details()
      == "Work is 100% of the lead time. A working day is 8 h, and a week is 5 days."
  })
}

test "of two piles that tie for the longest wait, the header names the one that's reached first"
    with scenarios {
  plant = """
    customer Shop
      demand 10 per day
    stock Kits
      count 30
      feeds Shop
    stock Seats
      count 30
      feeds Kits
    stock Legs
      count 120
      feeds Kits: 4
    """
  with_tool(() => {
    expect run_command("--loads -o map.svg", input: plant)
      == CommandResult { stdout: table_heading }
    map = saved_map()
    expect map.timeline() == ["Seats 3 days", "Kits 3 days"]
    expect map.details()
      == "Work is 0% of the lead time. The longest wait on the slowest branch is 3 days, at Seats. "
        + "A working day is 8 h, and a week is 5 days."
  })
}

test "of two presses that share a pile, one may be slowest and the other the bottleneck"
    with scenarios {
  plant = """
    # Two presses fill one pile
    customer Shop
      demand 600 per week
    process Fit
      work 2 min
      feeds SHOP
      told by shop
    stock Blanks
      count 960
      feeds fit: 2
    process Press A
      work 3 min
      stations 1
      feeds Blanks: 1/2
      told by Blanks: kanban
    process Press B
      work 6 min
      stations 2
      feeds Blanks: 1/2
      told by Blanks: kanban

    """
  with_tool(() => {
    expect run_command("--loads -o map.svg", input: plant.replace("\n", "\r\n")) == CommandResult {
      stdout: """
        {table_heading}Fit,120,120,240,1,,
        Press A,120,120,240,1,1,75
        Press B,120,120,240,2,2,75

        """,
    }

    expect saved_map().timeline() == ["Press B 6 min", "Blanks 4 days", "Fit 2 min"]
    expect saved_limit()
      == "Press A, which limits deliveries to 160 a day. "
        + "That leaves out 1 process with no stations given."
  })
}

test "the header says that a process with no stations was left out" with scenarios {
  plant = """
    customer Shop
      demand 100 per day
    process Weld
      work 48 min
      feeds Pack
      told by Shop
    process Pack
      work 1 min
      stations 1
      feeds Shop
      told by Shop
    """
  with_tool(() => {
    expect run_command("--loads -o map.svg", input: plant) == CommandResult {
      stdout: "{table_heading}Weld,100,100,288,10,,\nPack,100,100,288,1,1,20.83\n",
    }

    expect saved_limit()
      == "Pack, which limits deliveries to 480 a day. "
        + "That leaves out 1 process with no stations given."
  })
}

test "a process is left out if it takes any time, even just for changeovers" with scenarios {
  plant = """
    customer Shop
      demand 0.125 per day
    process Ship
      work 0 s
      feeds Shop
      told by Shop
    process Fit
      work 1.500 h
      stations 1
      feeds Ship
      told by Shop
    process Cut
      work 1 min
      feeds Fit: 1.250
      told by Shop
    process Set
      work 0 s
      changeover 5 min every 4.5000
      feeds Fit
      told by Shop
    stock Bars
      count 4500.000
      feeds Cut
    """
  with_tool(() => {
    expect run_command("--loads -o map.svg", input: plant) == CommandResult {
      stdout: """
        {table_heading}Ship,0.13,0.13,230400,0,,
        Fit,0.13,0.13,230400,1,1,2.34
        Cut,0.16,0.16,184320,1,,
        Set,0.13,0.13,230400,1,,

        """,
    }

    expect saved_limit()
      == "Fit, which limits deliveries to ≈5.33 a day. "
        + "That leaves out 2 processes with no stations given."
  })
}

test "the header's limit is rounded down, and the load at that demand isn't" with scenarios {
  plant = cutting("11 min").replace("demand 100", "demand 43.63") + "stations 1\n"
  with_tool(() => {
    expect run_command("--loads -o map.svg", input: plant)
      == CommandResult { stdout: "{table_heading}Cut,43.63,43.63,660.1,1,1,99.99\n" }
    expect saved_limit() == "Cut, which limits deliveries to ≈43.63 a day."
  })
}
