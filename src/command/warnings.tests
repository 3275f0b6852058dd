// The warnings about a process's instructions.
import server/scenarios { CommandResult, run_command }
import ../main { chair, cutting, table_heading, two_planners, with_tool }

test "flagged processes are named, and still get their map" with scenarios {
  with_tool(() => {
    result = run_command("", input: chair.utf8_lossy())
    expect result.exit_code == 0
    expect result.stdout.count(">Competing instructions<") == 1
    expect result.stdout.count(">No instructions<") == 1
    expect result.stderr == """
      vsm: warning: line 33: "Weld frame" gets competing instructions from "Production control" and "Assemble"
      vsm: warning: line 57: nobody tells "Sew cushion" what to make

      """
  })
}

test "a time of day isn't a second sender" with scenarios {
  plant = cutting(orders: "told by Office: list at 6:30, by hand\ntold by Sales: rush list")
    + two_planners
  with_tool(() => {
    expect run_command("--loads", input: plant) == CommandResult {
      stdout: "{table_heading}Cut,100,100,288,1,,\n",
      stderr: "vsm: warning: line 3: \"Cut\" gets competing instructions from \"Office\" and \"Sales\"\n",
    }
  })
}
