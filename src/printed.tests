// Reads the report on a made-up program as a user would, and holds it against the plain explorer.
import ./check { Bounds }
import ./extract/extract
import ./parser { Parser }
import ./plain { Fate, Setup }
import ./programs { Program, count_names, largest_count }
import ./report { Report }

const bounds = Bounds { workers: largest_count, limit: 10_000_000, largest_buffer: 8 }

// The smallest sums are first.
const all_counts: List<List<Int>> = [[1, 1], [2, 1], [1, 2], [2, 2]]

fn report_on(program: Program) -> Report {
  [function] = extract.extract(Parser.parse(program.source)) else panic("there's one function")
  report.of("a.go", function, bounds)
}

// What follows the function's name.
fn headline(found: Report) -> Text {
  found.lines[0].strip_prefix("a.go:1: f: ") else panic("no heading")
}

fn fate_in(found: Report) -> Fate {
  match (found.outcome, headline(found).words().first()) {
    (:safe, some("nobody")) => :safe
    (:faulty, _) if headline(found).starts_with("can panic") => :panics
    (:faulty, some("can")) => :stranded
    else => panic("an unexpected headline")
  }
}

// A count that the headline doesn't name makes no difference.
fn counts_in(found: Report) -> List<Int> {
  count_names.map(name => {
    (_, some(rest)) = headline(found).cut_text(" {name} = ") else return 1
    rest.cut(',').0.to_int() else panic("no value")
  })
}

// The most serious fate is reported, with the smallest counts that show it.
fn check_headline(program: Program, found: Report) {
  fates = all_counts.map(counts => Setup.of(program, counts).fate())
  worst = fates.max_by(fate => Int(fate)) else panic("there are four")
  expect fate_in(found) == worst
  shown = all_counts.find(counts_in(found)) else panic("the counts are out of range")
  smallest = fates.find(worst) else panic("it's one of them")
  expect fates[shown] == worst and all_counts[shown].sum() == all_counts[smallest].sum()
}

fn check_report(seed: u64) {
  program = programs.program(seed)
  for line in program.source.lines() { Log.line("{line}") }  // It's shown if the test fails.
  found = report_on(program)
  check_headline(program, found)
}

test "the report on each of 400 programs is true" { check_report(u64(each(0..400))) }

test "the report on any other program is true" (seed: u64) { check_report(seed) }
