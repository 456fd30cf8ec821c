// Builds models and reports from snippets of Go, for any test that doesn't need the whole command.
import ./check { Bounds }
import ./extract/extract
import ./model { Model }
import ./parser { Parser }
import ./report { Report }

// The body begins on line 1, and the parameters are xs, ys and n.
fn file_around(body: Str) -> Text {
  `package p; import "sync"; func f(xs []Item, ys other.List, n int) (out any) {` + " {body}\n}"
}

pub fn models_of(body: Str) -> List<Model> {
  extract.extract(Parser.parse(file_around(body))).map(each => match each {
    :modeled(model, _) => model
    :too_large(_, _) => panic("too large")
  })
}

pub fn model_of(body: Str) -> Model { models_of(body)[0] }

// Every report on a whole file, which is called a.go.
pub fn reports_on(source: Str, bounds: Bounds) -> List<Report> {
  extract.extract(Parser.parse(source)).map(function => report.of("a.go", function, bounds))
}

// The report on a file that has just one.
pub fn report_on(source: Str, bounds: Bounds) -> Report {
  [only] = reports_on(source, bounds) else panic("only one function makes a channel")
  only
}

// The report on a function with this body, with each count from 1 to 2.
pub fn report_on_body(body: Str) -> Report {
  report_on(file_around(body), Bounds { workers: 2, limit: 100_000 })
}

// The lines about f, or about the method S.f, with no indentation and nothing before the headline.
// There are none if it has no report. The declarations begin on line 1.
pub fn lines_about_f(declarations: Str) -> List<Text> {
  source = `package p; import ("io"; "sync"); ` + declarations
  for found in reports_on(source, Bounds { workers: 3, limit: 200_000 }) {
    (_, some(headline)) = found.lines[0].replace(" S.f: ", " f: ").cut_text(" f: ") else continue
    return [copy headline] + found.lines[1..].map(line => copy line.trim())
  }

  []
}

// A function that starts a worker, and only waits for it if the condition holds.
pub fn waiting_if(condition: Str) -> Text {
  "func f(n int, xs []int) \{ c := make(chan int); go func() \{ c <- 1 }(); if {condition} \{ <-c } }"
}

// Whether the model is sure that a condition holds. It may begin with a statement, and use `c`.
pub fn is_sure(condition: Str, declarations: Str = "") -> Bool {
  lines_about_f("{waiting_if(condition)}\n{declarations}")[0]
    .starts_with("nobody is stranded on `c`")
}
