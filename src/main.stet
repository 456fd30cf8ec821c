// stranded [--workers N] [--limit N] [--max-buffer N] PATH...
//
// Finds schedules in which a Go function leaves a worker waiting forever on a channel.
import cli
import io
import printf
import system
import ./check { Bounds }
import ./extract/extract
import ./parser { Parser }
import ./report { Outcome }

// Finds schedules in which a Go function leaves a worker waiting forever on a channel.
// Exits with 1 for a fault, 2 for input that can't be read, and 3 if a search was inconclusive.
data Options {
  files: Files,                // Go files, or folders to search for them
  workers: check.Workers = 3,  // try each unknown count from 1 to N
  limit: Limit = 5_000_000,    // give up on a check after N units of work
  max_buffer: Limit = 1000,    // try buffers of up to N as a remedy
}

type Files = List<cli.File> where it.size > 0
type Limit = Int where it >= 1

Options is cli.Cli {
  files as "PATH", workers as "-w --workers N", limit as "--limit N", max_buffer as "--max-buffer N"
}

type Run { bounds: Bounds, outcomes: List<Outcome> = [], has_bad_input: Bool = false }

// Names and source text come from other people's files, so they mustn't control the terminal.
fn print(line: Str) { Console.print(printf.replace_control_chars(line)) }

fn Run.complain(edit self, message: Str) {
  _ = io.report(2, "stranded: {system.unquoted_line(message)}")
  @has_bad_input = true
}

fn Run.check_file(edit self, name: Str, path: Path) {
  source = io.read(path) catch e { return @complain(e.unquoted()) }
  file = Parser.parse(source) catch e { return @complain("{name}:{e.line}: {e.message}") }
  for function in extract.extract(file) {
    found = report.of(name, function, @bounds)
    for line in found.lines { print(line) }
    @outcomes.push(found.outcome)
  }
}

// As the go command does, this passes over vendor, testdata, and names that begin with . or _.
fn is_ignored(relative_path: Str) -> Bool {
  relative_path.split('/').any(name => {
    name == "vendor" or name == "testdata" or name.starts_with(".") or name.starts_with("_")
  })
}

fn Run.check(edit self, operand: cli.File) {
  stat = io.stat(operand.path()) catch e { return @complain(e.unquoted()) }
  if stat?.kind != :folder { return @check_file(operand.text(), operand.path()) }
  entries = io.walk(
    operand.path(),
    enter: below => not is_ignored(below),
    on_failure: (_, e) => @complain(e.unquoted()),
  ) catch e {
    return @complain(e.unquoted())
  }

  for entry in entries {
    if entry.stat.kind is :file and entry.name.ends_with(".go") and not is_ignored(entry.name) {
      @check_file("{operand.text().trim_suffix("/")}/{entry.name}", entry.path)
    }
  }
}

fn Run.exit_code(self) -> u8 {
  if @has_bad_input { return 2 }
  if @outcomes.has(:faulty) { return 1 }
  if @outcomes.has(:incomplete) { 3 } else { 0 }
}

fn main() -> u8 {
  options = cli.read<Options>("stranded") catch e { return cli.report(e) }
  Options { workers, limit, max_buffer, .. } = options
  var run = Run { bounds: Bounds { workers, limit, largest_buffer: max_buffer } }
  for file in options.files { run.check(file) }
  if not run.outcomes.is_empty() or not run.has_bad_input { print(report.summary(run.outcomes)) }
  run.exit_code()
}
