// stranded [--workers N] [--limit N] [--max-buffer N] PATH...
//
// Finds schedules in which a Go function leaves a worker waiting forever on a channel.
import cli
import io
import printf
import system
import ./check { Bounds }
import ./extract/extract
import ./parser { Parser }
import ./report { Outcome }

// Finds schedules in which a Go function leaves a worker waiting forever on a channel.
// Exits with 1 for a fault, 2 for input that can't be read, and 3 if a search was inconclusive.
// To accept a function's fault, write the line `//stranded:accept REASON` directly above it.
// That fault is then shown by its headline, and doesn't fail the run.
data Options {
  files: Files,                   // Go files, or folders to search for them
  workers: check.Workers = 3,     // try each unknown count from 1 to N
  limit: Limit = 5_000_000,       // give up on a check after N units of work
  max_buffer: BufferSize = 1000,  // try buffers of up to N as a remedy
}

type Files = List<cli.File> where it.size > 0
type Limit = Int where it >= 1

// A channel's capacity is a Size, which stops at 1 << 56, so a larger buffer couldn't be tried.
// This isn't declared as a Size, since the help would then also say "at least 0".
type BufferSize = Int where 1 <= it <= 1 << 56

Options is cli.Cli {
  files as "PATH", workers as "-w --workers N", limit as "--limit N", max_buffer as "--max-buffer N"
}

type Run { bounds: Bounds, outcomes: List<Outcome> = [], has_bad_input: Bool = false }

spec fn Run.is_clean(self) -> Bool {
  not @has_bad_input and not @outcomes.has(:faulty) and not @outcomes.has(:incomplete)
}

// Every file that was tried so far has been read and parsed, and every function that was reported
// on has passed its check, or has no channel to check, or has a fault that a mark covers.
spec fn is_all_well() -> Bool {
  io.read never failed
    and Parser.parse never failed
    and every report.of(_, function, _) returned found {
      found.outcome is (:safe | :unchecked)
        or (found.outcome is :accepted and function is :modeled(_, some(_)))
    }
}

// Names and source text come from other people's files, so they mustn't control the terminal.
fn print(line: Str) { Console.print(printf.replace_control_chars(line)) }

fn print_lines(lines: [Text]) {
  claim Console.print.calls.size == lines.size
  claim every line in lines { print(line) called }

  for line in lines { print(line) }
}

fn Run.complain(edit self, message: Str) {
  _ = io.report(2, "stranded: {system.unquoted_line(message)}")
  @has_bad_input = true
}

fn Run.check_file(edit self, name: Str, path: Path) {
  claim if @is_clean() { (old self).is_clean() and is_all_well() }

  // No function is passed over.
  claim after extract.extract(_) returned functions {
    every function in functions {
      any report.of(_, reported, _) returned _ { identical(reported, function) }
    }
  }

  // Every line of every report is printed.
  claim after report.of(_, _, _) returned found { print_lines(found.lines) called }

  source = io.read(path) catch e { return @complain(e.unquoted()) }
  file = Parser.parse(source) catch e { return @complain("{name}:{e.line}: {e.message}") }
  functions = extract.extract(file)
  for at, function in functions {
    invariant every earlier in functions[..at] {
      any report.of(_, reported, _) returned _ { identical(reported, earlier) }
    }

    found = report.of(name, function, @bounds)
    print_lines(found.lines)
    @outcomes.push(found.outcome)
  }
}

// As the go command does, this passes over vendor, testdata, and names that begin with . or _.
fn is_ignored(relative_path: Str) -> Bool {
  relative_path.split('/').any(name => {
    name == "vendor" or name == "testdata" or name.starts_with(".") or name.starts_with("_")
  })
}

fn Run.check(edit self, operand: cli.File) {
  claim if @is_clean() { (old self).is_clean() and is_all_well() }

  stat = io.stat(operand.path()) catch e { return @complain(e.unquoted()) }
  if stat?.kind != :folder { return @check_file(operand.text(), operand.path()) }
  entries = io.walk(operand.path(), enter: below => not is_ignored(below), on_failure: (_, e) => {
    invariant if @is_clean() { (old self).is_clean() }

    @complain(e.unquoted())
  }) catch e {
    return @complain(e.unquoted())
  }

  for entry in entries {
    invariant if @is_clean() { (old self).is_clean() and is_all_well() }

    if entry.stat.kind is :file and entry.name.ends_with(".go") and not is_ignored(entry.name) {
      @check_file("{operand.text().trim_suffix("/")}/{entry.name}", entry.path)
    }
  }
}

fn Run.exit_code(self) -> u8 {
  if @has_bad_input { return 2 }
  if @outcomes.has(:faulty) { return 1 }
  if @outcomes.has(:incomplete) { 3 } else { 0 }
}

fn main() -> u8 {
  // **No false all-clear.**
  claim if result == 0 { is_all_well() }

  options = cli.read<Options>("stranded") catch e { return cli.report(e) }
  Options { workers, limit, max_buffer, .. } = options
  var run = Run { bounds: Bounds { workers, limit, largest_buffer: max_buffer } }
  for file in options.files {
    invariant if run.is_clean() { is_all_well() }

    run.check(file)
  }

  if not run.outcomes.is_empty() or not run.has_bad_input { print(report.summary(run.outcomes)) }
  run.exit_code()
}
