// Moves each literal of a made-up program out to a named function, which must change nothing in its
// report but the lines. printed.tests holds the program's own report against the plain explorer.
import ./programs { bounds }
import ./snippets { report_on }

const parameters = "(a, b chan int, wg *sync.WaitGroup, n int, xs []int)"
const arguments = "(a, b, wg, n, xs)"
const digits = ascii_set("0123456789")

fn opens_literal(line: Str) -> Bool {
  line.ends_with(" \{") and line.contains("func(") and not line.starts_with("wg.Go")
}

// Passing arguments takes steps, which may change the shortest schedule. So the literals get the
// same ones as the helpers, with the wait group behind a pointer from the start.
fn with_parameters(line: Str) -> Text {
  if opens_literal(line) { return "{line.cut_text("func(").0}func{parameters} \{" }
  if line.starts_with("}(") or line.contains("helper") { return "{line.cut('(').0}{arguments}" }
  line.replace("var wg sync.WaitGroup", "wg := new(sync.WaitGroup)").replace("&wg", "wg")
}

// Each helper has a page of its own, as long as the whole program, on which its lines keep their
// places.
fn with_helpers(lines: [Text]) -> Text {
  blank_page: List<Text> = lines.map(_ => "")
  var pages: List<List<Text>> = [blank_page]
  var open: List<(Size, Int)> = [(0, -1)]  // Each page, and the depth of the braces around it.
  var depth = 0
  for i, line in lines {
    (page, outer_depth) = open.last() else panic("f is never closed")
    if opens_literal(line) {
      (before, _) = line.cut_text("func(")
      if not before.contains(":=") { pages[page][i] = "{before}helper{i + 1}{arguments}" }
      open.push((pages.size, depth))
      pages.push(blank_page)
      pages[pages.size - 1][i] = "func helper{i + 1}{parameters} \{"
    } else if line.starts_with("}") and depth - 1 == outer_depth {
      pages[page][i] = "}"
      _ = open.pop()
    } else {
      pages[page][i] = line
    }

    depth += line.count("\{") - line.count("}")
  }

  helpers = pages[1..].map(page => page.join("\n").replace("xs", "items"))
  "{pages[0].join("\n")}\n{helpers.join("\n")}"
}

fn on_first_page(line: Str, page_size: Size) -> Text {
  (before, some(after)) = line.cut_text("line ") else return line
  end = after.skip(0, digits)
  number = after[..end].to_int() else panic("a line has a number")
  "{before}line {(number - 1) % page_size + 1}{on_first_page(after[end..], page_size)}"
}

fn compare(seed: u64, recovers: Bool = false) {
  source = programs.program(seed, recovers).source
  lines = source.lines().map(line => with_parameters(line))
  named = report_on(with_helpers(lines), bounds).lines.map(line => on_first_page(line, lines.size))
  expect named == report_on(lines.join("\n"), bounds).lines
  original = report_on(source, bounds).lines
  expect named == original or (named[0].contains(": can ") and original[0].contains(": can "))
}

test "each of 600 programs has the same report with helpers" { compare(u64(each(0..600))) }

test "any other program has the same report with helpers" (seed: u64) { compare(seed) }

test "each of 200 programs that recover has the same report with helpers" {
  compare(u64(each(0..200)), recovers: true)
}
