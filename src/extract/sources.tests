// Builds models from snippets of Go.
import /src/model { Model }
import /src/parser { Parser }
import ./extract

const opening = `package p; import "sync"; func f(xs []Item, ys other.List, n int) (out any) {`

// The body begins on line 1, and the parameters are xs, ys and n.
pub fn models_of(body: Str) -> List<Model> {
  source = "{opening} {body}\n}"
  extract.extract(Parser.parse(source)).map(each => match each {
    :modeled(model) => model
    :too_large(_, _) => panic("too large")
  })
}

pub fn model_of(body: Str) -> Model { models_of(body)[0] }
