// Moves a made-up program's wait group out of the function. printed.tests holds the program's own
// report against the plain explorer.
import ./programs { bounds }
import ./snippets { report_on }

const local_opening = `func f(n int, xs []int) { var wg sync.WaitGroup`

table Home     | name: Str | is_known: Bool | opening: Str {
  field        | "p.wg"    | true           | `func f(p *struct{ wg sync.WaitGroup }, n int, xs []int) {`
  parameter    | "wg"      | true           | `func f(wg *sync.WaitGroup, n int, xs []int) {`
  package      | "wg"      | true           | `var wg sync.WaitGroup; func f(n int, xs []int) {`
  far_field    | "p.in.wg" | false          | `func f(p *Pool, n int, xs []int) {`
  far_argument | "wg"      | false          | `func f(wg *Group, n int, xs []int) {`
  far_package  | "wg"      | false          | `func f(n int, xs []int) {`
}

fn compare(seed: u64, home: Home) {
  program = programs.program(seed)
  source = program.source
  (body, name) = (source.cut_text(local_opening).1 else panic("it has one"), home.name)
  has_go = body.contains("wg.Go(")
  if has_go and not home.is_known { return }  // That's a call of another file's method.
  first_wait = source.lines().find("wg.Wait()")
  has_all =
    first_wait is not none and (has_go or (body.contains("wg.Add(") and body.contains("wg.Done(")))

  moved =
    report_on(`package p; import "sync"; ` + home.opening + body.replace("wg", name), bounds).lines
  if has_all and not program.leaks.has("wg") {
    expect moved == report_on(source, bounds).lines.map(line => line.replace("wg", name))
    return
  }

  var expected = report_on(source.replace(local_opening, "{local_opening}; use(&wg)"), bounds).lines
  expected.retain(line => not line.contains("wait group"))
  if first_wait is some(at) and (has_all or home.is_known) {
    expected.push("  unchecked: wait group `{name}`, waited for at line {at + 1}, is shared")
  }

  expect moved == expected
}

test "each of 300 programs has the same report with its wait group elsewhere" {
  set_time_limit(120s)
  compare(u64(each(0..300)), each(Home.all))
}

test "any other program has the same report with its wait group elsewhere" (seed: u64, home: Home) {
  compare(seed, home)
}
