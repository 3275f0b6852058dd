// vsm [FILE] [-o MAP.svg] [--loads]
//
// Reads a factory's description, and prints or saves its value stream map. It can print a table of
// the loads instead.
import cli
import io
import system
import ./analysis
import ./drawing
import ./flags
import ./load_table
import ./outline { Mistake }
import ./reader

// Every map begins with this, and no description can.
const map_opening = "<svg"

// Draws a factory's value stream map as SVG. With no FILE, it reads standard input.
data Options {
  file: cli.FileOrDash?,
  out: cli.FileOrDash?,  // save the map here, in place of printing it
  loads: Bool,           // print a table of each process's load, in place of the map
}
  where not (loads and out is some(output) and output.path() is none),
    "--loads prints a table, so -o needs a file"

Options is cli.Cli { file as "FILE", out as "-o --out MAP.svg" }

// The ways that a run can fail. Each one holds the message for the user.
type Failure = mistaken(Text) | cannot_start(Text) | write_failed(Text)

// A description that's refused gets no map or table, and nothing else is written over an old map.
claim before io.save_or_print(_, _) { reader.read returned _ }
claim never uses files except [files.read, io.save_or_print]
claim never uses Stdout except [cli.read, cli.report, io.save_or_print]

// The map is drawn before anything is written, and no table follows a failure to save it.
claim before io.save_or_print(_, _) { io.save_or_print never failed }
claim before drawing.draw(_, _) { io.save_or_print never called }

// A map has its own factory's figures.
claim before drawing.draw(factory, figured) {
  any analysis.analyze(analyzed) returned found { analyzed == factory and found == figured }
}

// The only ordinary file that's ever saved over is an empty one, or one that begins as a map does.
claim before io.save_or_print(out, _) {
  if out is some(output) {
    any io.stat(path) returned found {
      path == output
        and if found is some(existing) and existing.kind is :file and existing.size > 0 {
          every contents: List<u8> {
            if io.holds(output.display(), contents) { contents.starts_with("<svg") }
          }
        }
    }
  }
}

// Fails if saving the map there would destroy something that isn't an old map.
fn check_output(output: Path, options: Options, bytes: [u8]) {
  if is_description(output, options, bytes) {
    fail Failure.cannot_start("the map would overwrite its description")
  }

  if not may_replace(output) {
    fail Failure.cannot_start("\"{output}\" isn't a map, so it was left as it was")
  }
}

// Any input may be a pipe, which hides the file that it came from, so this goes by contents too.
fn is_description(output: Path, options: Options, bytes: [u8]) -> Bool {
  if options.file?.path() is some(input) and io.is_same_file(input, output) { return true }
  existing = io.stat(output) else return false
  existing.kind is :file and 0 < existing.size == bytes.size and io.read(output) == bytes
}

// A device or a pipe isn't read, since that could wait or take another program's input.
fn may_replace(output: Path) -> Bool {
  existing = io.stat(output) else return true
  if existing.kind is not :file or existing.size == 0 { return true }
  io.open(output).read_exact(0, map_opening.size) == map_opening.bytes
}

fn run(options: Options) {
  bytes = io.reader_or_stdin(options.file?.path()).read_all() catch e {
    fail Failure.cannot_start("{e}")
  }

  if options.out?.path() is some(output) {
    check_output(output, options, bytes) catch io.Error(e) {
      fail Failure.write_failed("couldn't write the map: {e}")
    }
  }

  factory = reader.read(outline.decode(bytes)) catch Mistake { line, message } {
    fail Failure.mistaken(if line is some(number) { "line {number}: {message}" } else { message })
  }

  figured = analysis.analyze(factory)
  if not options.loads or options.out is not none {
    picture = drawing.draw(factory, figured)
    io.save_or_print(options.out?.path(), add => add(picture)) catch e {
      fail Failure.write_failed("couldn't write the map: {e}")
    }
  }

  if options.loads {
    rows = load_table.write(factory, figured)
    io.save_or_print(none, add => add(rows)) catch e {
      fail Failure.write_failed("couldn't write the table: {e}")
    }
  }

  for warning in flags.warnings(factory, figured) {
    Log.line("vsm: warning: {system.unquoted_line(warning)}")
  }
}

// Prints the message on standard error, with any control characters escaped, and returns the code.
fn report_error(exit_code: u8, message: Str) -> u8 {
  io.report(exit_code, "vsm: {system.unquoted_line(message)}")
}

fn main() -> u8 {
  options = cli.read<Options>("vsm") catch e { return cli.report(e) }
  run(options) catch failure {
    return match failure {
      :mistaken(message) => report_error(1, message)
      :cannot_start(message) => report_error(2, message)
      :write_failed(message) => report_error(3, message)
    }
  }

  0
}
