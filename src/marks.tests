// Holds the reports on a file that has marks against those on the same file without them.
import ./check { Bounds }
import ./programs
import ./report { Report }
import ./snippets { reports_on }

const brief = Bounds { ..programs.bounds, limit: 100_000 }

// What a mark with the reason "why" should make of a report. It goes by the printed words alone.
fn once_covered(plain: Report) -> Report {
  faults = [": can strand a worker", ": can wait forever", ": can panic"]
  if not faults.any(fault => plain.lines[0].contains(fault)) { return plain }
  kept = plain.lines.filter(line => {
    line.starts_with("  unchecked: `") or line.starts_with("  unfinished: ")
  })

  Report { outcome: :accepted, lines: ["{plain.lines[0]} (accepted: why)"] + kept }
}

test "a mark shrinks a made-up program's fault, and changes no other report" {
  source = programs.program(u64(each(0..200))).source
  bounds = each(Bounds { ..brief, limit: 300 }, brief)
  plain = reports_on(source.replace("func f(", "\n// why\nfunc f("), bounds)
  marked = reports_on(source.replace("func f(", "\n//stranded:accept why\nfunc f("), bounds)
  expect marked == plain.map(found => once_covered(found))
}

// Each function is on one line, and any of them can be marked.
const family: List<Text> = [
  `func caller() { c := make(chan int); helper(c); use(func() { <-make(chan int) }) }`,
  `func helper(c chan int) { use(func() { <-make(chan int) }); <-make(chan int); c <- 1 }`,
  `func (s *S[T]) caller() { use(func() { <-make(chan int); use(func() { <-make(chan int) }) }) }`,
  `func init() { <-make(chan int) }`,
  `func init() { c := make(chan int); close(c); close(c) }`,
  `func leaves() { use(make(chan int)) }`,
]

// The function at position i is on line 2i + 3.
fn family_with_mark(marked: Size?) -> Text {
  parts = List.filled_by(family.size, i => {
    "{if marked == i { "//stranded:accept why" } else { "" }}\n{family[i]}"
  })

  "package p\n{parts.join("\n")}"
}

test "a mark covers what's written in its function, and no caller, helper or namesake" {
  marked = each(0..family.size)
  plain = reports_on(family_with_mark(none), brief)
  expect plain.count(found => found.outcome is :faulty) == 8
  expect reports_on(family_with_mark(marked), brief) == plain.map(found => {
    if found.lines[0].starts_with("a.go:{2 * marked + 3}:") { once_covered(found) } else { found }
  })
}

test "a mark above a literal or a variable covers nothing" {
  source = each(
    "func f() \{ use(\n//stranded:accept why\nfunc() \{ <-make(chan int) }) }",
    "//stranded:accept why\nvar f = func() \{ <-make(chan int) }",
  )

  expect reports_on("package p\n{source}", brief).map(found => found.outcome) == [:faulty]
}

expect report.summary([:unchecked, :safe, :incomplete, :accepted, :accepted, :faulty])
  == "6 functions: 1 with a fault, 2 accepted, 1 inconclusive, 1 with no fault found, 1 not checked."
