// These tests run the real main on a simulated machine, and so do those in command/, which has a
// file for each subject. The helpers that they share are here.
import tasks
import server/scenarios { CommandResult, read_file, run_command, start_command }
import ./helpers { analyzed }
import ./picture { Picture }

pub const chair: [u8] = embed "../examples/chair.vsm"

pub const table_heading =
  "process,demand,starts,takt_seconds,stations_needed,stations,load_percent\n"

pub const small = """
  customer Shop
    demand 10 per day
  stock Stools
    count 30
    feeds Shop
  """

// A factory whose one process is on line 3, with its work on line 4 and its orders from line 6.
pub fn cutting(work: Str = "1 min", orders: Str = "told by Shop") -> Text {
  "customer Shop\n  demand 100 per day\nprocess Cut\n  work {work}\n  feeds Shop\n  {orders}\n"
}

pub const two_planners = "planner Office\n  told by Shop\nplanner Sales\n  told by Shop\n"

// The machine starts with the file small.vsm.
pub fn with_tool(scene: fn()) {
  scenarios.run(main, autostart: false, files: [("small.vsm", small)], scene)
}

pub fn saved_map() -> Picture {
  picture.read(read_file("map.svg") else panic("the map was saved"))
}

test "the map is the same whether it's printed or saved" with scenarios {
  with_tool(() => {
    printed = run_command("small.vsm")
    expect printed.exit_code == 0 and printed.stderr == ""
    expect printed.stdout.starts_with("<svg ") and printed.stdout.contains(">3 days</text>")
    expect run_command(each("", "-"), input: small) == printed
    expect run_command("small.vsm -o map.svg") == CommandResult {}
    expect read_file("map.svg") == printed.stdout
  })
}

test "trouble with files has its own exit codes" with scenarios {
  with_tool(() => {
    expect run_command("missing.vsm")
      == CommandResult { exit_code: 2, stderr: "vsm: \"missing.vsm\": no such file or folder\n" }
    expect run_command("small.vsm -o {each("small.vsm", "./small.vsm")}")
      == CommandResult { exit_code: 2, stderr: "vsm: the map would overwrite its description\n" }
    expect read_file("small.vsm") == small
    expect run_command("small.vsm -o nowhere/map.svg").exit_code == 3
    expect run_command("small.vsm --wrong").exit_code == 2
    expect run_command("--help").stdout.contains("usage")
  })
}

test "a reader that goes away ends the tool with 141" with scenarios {
  with_tool(() => {
    process = start_command(each("small.vsm", "small.vsm --loads"))
    process.close_output()
    expect process.wait_for_exit(1m) == 141
  })
}

// Changes one byte of a valid description, or truncates it there.
test "a damaged description is drawn or refused" (position: u16, new_byte: u8?) {
  var input = copy chair
  index = Int(position) % input.size
  if new_byte is some(byte) { input[index] = byte } else { input.truncate(index) }
  _ = tasks.isolated(limits: tasks.Limits { cpu: :total(5s), memory: 1 << 28 }, () => {
    (factory, figured) = analyzed(input.utf8_lossy()) catch _ { return 0 }
    drawing.draw(factory, figured).size
  })
}
