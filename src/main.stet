// vsm [FILE] [-o MAP.svg]
//
// Reads a factory's description, and prints or saves its value stream map.
import cli
import io
import system
import ./drawing
import ./flags
import ./outline { Mistake }
import ./reader

// Draws a factory's value stream map as SVG. With no FILE, it reads standard input.
data Options {
  file: cli.FileOrDash?,
  out: cli.FileOrDash?,  // save the map here, in place of printing it
}

Options is cli.Cli { file as "FILE", out as "-o --out MAP.svg" }

// The ways that a run can fail. Each one holds the message for the user.
type Failure = mistaken(Text) | cannot_start(Text) | write_failed(Text)

// A description that's refused gets no map, and nothing else is written over an old one.
claim before io.save_or_print(_, _) { reader.read returned _ }
claim never uses files except [files.read, io.save_or_print]

fn read_description(options: Options) -> List<u8> {
  if options.file?.path() is some(input) {
    refuse_to_overwrite(io.stat(input), options)
    return io.reader(input).read_all()
  }

  // After `< FILE`, standard input is a file that -o could name too.
  redirected = io.open_stdin() else return io.read_stdin()
  refuse_to_overwrite(redirected.stat(), options)
  redirected.read_all()
}

fn refuse_to_overwrite(description: io.Stat?, options: Options) {
  if description is some(input) and options.out?.path() is some(output) {
    if io.stat(output) is some(existing) and existing.is_same_file(input) {
      fail Failure.cannot_start("the map would overwrite its description")
    }
  }
}

fn run(options: Options) {
  bytes = read_description(options) catch io.Error(e) { fail Failure.cannot_start("{e}") }
  description = bytes.utf8() else fail Failure.mistaken("the description isn't UTF-8 text")
  factory = reader.read(description) catch Mistake { line, message } {
    fail Failure.mistaken(if line is some(number) { "line {number}: {message}" } else { message })
  }

  picture = drawing.draw(factory)
  io.save_or_print(options.out?.path(), add => add(picture)) catch e {
    fail Failure.write_failed("couldn't write the map: {e}")
  }

  for warning in flags.warnings(factory) {
    Log.line("vsm: warning: {system.unquoted_line(warning)}")
  }
}

// Prints the message on standard error, with any control characters escaped, and returns the code.
fn report_error(exit_code: u8, message: Str) -> u8 {
  io.report(exit_code, "vsm: {system.unquoted_line(message)}")
}

fn main() -> u8 {
  options = cli.read<Options>("vsm") catch e { return cli.report(e) }
  run(options) catch failure {
    return match failure {
      :mistaken(message) => report_error(1, message)
      :cannot_start(message) => report_error(2, message)
      :write_failed(message) => report_error(3, message)
    }
  }

  0
}
