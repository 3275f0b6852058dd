// What -o may replace, and what it has to leave alone.
import file_details
import server/scenarios { CommandResult, read_file, run_command }
import ../main { cutting, small, with_tool }
import ../outline { Mistake }
import ../reader
import ../samples { Sample, Variation }

// How a file might begin, with the near misses.
const openings: List<Text> = [
  "",
  "<svg",
  "<sv",
  "<SVG",
  " <svg",
  "\u{FEFF}<svg",
  "# <svg",
  "<?xml version='1.0'?><svg",
]

fn not_a_map(name: Str) -> CommandResult {
  CommandResult { exit_code: 2, stderr: "vsm: \"{name}\" isn't a map, so it was left as it was\n" }
}

test "the map isn't saved over a description that's piped in" with scenarios {
  with_tool(() => {
    expect run_command("-o small.vsm", input: small)
      == CommandResult { exit_code: 2, stderr: "vsm: the map would overwrite its description\n" }
    expect read_file("small.vsm") == small

    // An exact copy can't be told from the source of a pipe.
    scenarios.write_file("copy.vsm", small)
    expect run_command("small.vsm -o copy.vsm").exit_code == 2 and read_file("copy.vsm") == small

    // An old map may happen to have the same size.
    scenarios.write_file("map.svg", "<svg".pad_end(small.size))
    expect run_command("-o map.svg", input: small) == CommandResult {}
    expect read_file("map.svg") == run_command("small.vsm").stdout
  })
}

test "the map isn't saved over another description" with scenarios {
  with_tool(() => {
    today = "customer Shop\n  demand 2000 per month\nstock Pile\n  count 100\n  feeds Shop\n"
    future = today.replace("100", "50")
    scenarios.write_file("today.vsm", today)
    scenarios.write_file("future.vsm", future)
    expect run_command("future.vsm -o today.vsm") == not_a_map("today.vsm")
    expect run_command("-o today.vsm", input: future) == not_a_map("today.vsm")
    expect read_file("today.vsm") == today
    expect run_command("today.vsm -o today.svg") == CommandResult {}
  })
}

test "only an empty file, or one that begins as a map does, is replaced" (rest: List<u8>)
    with scenarios {
  contents = concat([each(openings), rest])
  with_tool(() => {
    scenarios.write_file("old", contents)
    result = run_command("small.vsm -o old")
    if contents.is_empty() or contents.starts_with("<svg") {
      expect result == CommandResult {} and read_file("old") == run_command("small.vsm").stdout
    } else {
      expect result == not_a_map("old") and scenarios.read_file_bytes("old") == contents
    }
  })
}

test "any description is left alone, and any map can be replaced" (
  drawn: List<Sample>,
  variation: Variation,
) with scenarios {
  description = samples.describe(samples.items(drawn), variation)
  with_tool(() => {
    scenarios.write_file("today.vsm", description)
    expect run_command("small.vsm -o today.vsm") == not_a_map("today.vsm")
    expect read_file("today.vsm") == description

    expect run_command("today.vsm -o map.svg").exit_code == 0
    expect run_command("small.vsm -o map.svg") == CommandResult {}
    expect read_file("map.svg") == run_command("small.vsm").stdout
  })
}

test "no description begins as a map does" (rest: Text) {
  expect reader.read("<svg{rest}\n{small}") fails Mistake { line: 1, .. }
}

test "a file that isn't a map is reported before a mistake in the description" with scenarios {
  with_tool(() => {
    scenarios.write_file("latin1.vsm", [0xE9])
    expect run_command("{each("-", "latin1.vsm")} -o small.vsm", input: "stock Legs")
      == not_a_map("small.vsm")
  })
}

test "a file that can't be read is left alone" with scenarios {
  contents = each("<svg old", "some notes")
  with_tool(() => {
    scenarios.write_file("old", contents)
    file_details.chmod("old", 0o200)
    expect run_command("-o old", input: each(small, "stock Legs")) == CommandResult {
      exit_code: 3,
      stderr: "vsm: couldn't write the map: \"old\": access is denied\n",
    }

    file_details.chmod("old", 0o600)
    expect read_file("old") == contents
  })
}

test "a run that's refused, or that can't save its map, prints no table" with scenarios {
  with_tool(() => {
    today = cutting()
    scenarios.write_file("today.vsm", today)
    expect run_command("--loads -o today.vsm", input: "{today}stations 2\n")
      == not_a_map("today.vsm")
    expect read_file("today.vsm") == today

    expect run_command("{each("today.vsm ", "")}--loads -o nowhere/map.svg", input: today)
      == CommandResult {
        exit_code: 3,
        stderr: "vsm: couldn't write the map: \"nowhere/map.svg\": no such file or folder\n",
      }

    expect run_command("--loads", input: "{today}scrap 100%\n")
      == CommandResult { exit_code: 1, stderr: "vsm: line 7: scrap has to be less than 100%\n" }
  })
}

test "a crash or a failing disk leaves the old map or the new one" with scenarios {
  with_tool(() => {
    scenarios.write_file("map.svg", "<svg old")
    scenarios.check_all_or_nothing("small.vsm -o map.svg")
  })
}
