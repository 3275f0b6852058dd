// The table that --loads prints.
import server/scenarios { CommandResult, read_file, run_command }
import ../main { cutting, table_heading, with_tool }
import ../samples { Sample, Variation }

const stool: [u8] = embed "../../examples/stool.vsm"

test "--loads prints a table in place of the map, with the map's warnings" with scenarios {
  plant = """
    day 15 h 20 min
    customer State Street
      demand 18400 per month
    planner Control
      told by State Street
    process Stamping
      work 1 s
      stations 1
      uptime 85%
      changeover 1 h every 9200
      feeds Spot weld
      told by Control
    process Spot weld
      work 46 s
      uptime 75 %
      feeds Assembly
      told by Control
    process Assembly
      work 62 s
      stations 1
      feeds Shipping
      told by Control
    process Shipping
      work 0 s
      stations 1
      feeds State Street
      told by Control
    """
  with_tool(() => {
    warning = "vsm: warning: line 18: \"Assembly\" is overloaded: it needs 2 stations and has 1\n"
    expect run_command("", input: plant).stderr == warning
    expect run_command("--loads", input: plant) == CommandResult {
      stdout: """
        {table_heading}Stamping,920,920,60,1,1,2.73
        Spot weld,920,920,60,2,,
        Assembly,920,920,60,2,1,103.33
        Shipping,920,920,60,0,1,0

        """,
      stderr: warning,
    }
  })
}

test "of two loads that are shown as 100, only the one that's over is an overload" with scenarios {
  plant = """
    customer Shop
      demand 1000 per day
    process Mould clips, 1/2"
      work 5 s
      scrap 4%
      stations 3
      feeds Door: 2
      feeds Fit: 3
      told by Shop
    process Door
      work 24 s
      scrap 100/3%
      uptime 62.5%
      stations 2
      feeds Fit
      told by Shop
    process Fit
      work 28.801 s
      stations 1
      feeds Shop
      told by Shop
    """
  with_tool(() => {
    expect run_command("--loads", input: plant) == CommandResult {
      stdout: "{table_heading}\"Mould clips, 1/2\"\"\",6000,6250,4.8,2,3,36.17\n"
        + "Door,1000,1500,28.8,2,2,100\nFit,1000,1000,28.8,2,1,100\n",
      stderr: "vsm: warning: line 17: \"Fit\" is overloaded: it needs 2 stations and has 1\n",
    }
  })
}

test "a delivery time changes neither the table nor the warnings" (
  drawn: List<Sample>,
  variation: Variation,
) with scenarios {
  description = samples.describe(samples.items(drawn), variation)
    + "supplier Mill\ndelivery 99 weeks\nfeeds Pack\n"
  with_tool(() => {
    result = run_command("--loads", input: description)
    expect result.exit_code == 0

    // A comment in its place keeps the numbers of the other lines.
    expect run_command("--loads", input: description.replace("\ndelivery ", "\n# ")) == result
  })
}

test "--loads with -o saves the map too" with scenarios {
  with_tool(() => {
    scenarios.write_file("stool.vsm", stool)
    expect run_command("stool.vsm --loads -o map.svg") == CommandResult {
      stdout: "{table_heading}Assemble,90,100,320,2,1,104.17\nCut,400,500,72,1,1,80.73\n",
      stderr: """
        vsm: warning: line 3: nobody tells "Assemble" what to make
        vsm: warning: line 3: "Assemble" is overloaded: it needs 2 stations and has 1

        """,
    }

    expect read_file("map.svg") == run_command("stool.vsm").stdout
  })
}

test "--loads -o - is a wrong option, whatever the description" with scenarios {
  with_tool(() => {
    result =
      run_command(each("--loads -o -", "--out - --loads"), input: each(cutting(), "stock Legs"))
    expect result.exit_code == 2
      and result.stdout == ""
      and result.stderr.contains("-o needs a file")
  })
}
