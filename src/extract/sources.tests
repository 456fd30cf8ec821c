// Builds models from snippets of Go.
import /src/check { Bounds }
import /src/model { Model }
import /src/parser { Parser }
import /src/report
import ./extract

const opening = `package p; import "sync"; func f(xs []Item, ys other.List, n int) (out any) {`

// The body begins on line 1, and the parameters are xs, ys and n.
pub fn models_of(body: Str) -> List<Model> {
  source = "{opening} {body}\n}"
  extract.extract(Parser.parse(source)).map(each => match each {
    :modeled(model, _) => model
    :too_large(_, _) => panic("too large")
  })
}

pub fn model_of(body: Str) -> Model { models_of(body)[0] }

// The report on f, or on the method S.f, with nothing before its headline. It's empty if there's
// none. The declarations begin on line 1.
pub fn report_on(declarations: Str) -> List<Text> {
  file = Parser.parse(`package p; import ("io"; "sync"); ` + declarations)
  for function in extract.extract(file) {
    var lines = report.of("a.go", function, Bounds { workers: 3, limit: 200_000 }).lines
    (_, some(headline)) = lines[0].replace(" S.f: ", " f: ").cut_text(" f: ") else continue
    lines[0] = headline
    return lines.map(line => copy line.trim())
  }

  []
}

// A function that starts a worker, and only waits for it if the condition holds.
pub fn waiting_if(condition: Str) -> Text {
  "func f(n int, xs []int) \{ c := make(chan int); go func() \{ c <- 1 }(); if {condition} \{ <-c } }"
}

// Whether the model is sure that a condition holds. It may begin with a statement, and use `c`.
pub fn is_sure(condition: Str, declarations: Str = "") -> Bool {
  report_on("{waiting_if(condition)}\n{declarations}")[0].starts_with("nobody is stranded on `c`")
}
