// Says which expressions are affected when an item changes. It goes by their text, in which any two
// indexes may be the same unless they're different literals.
import ./rename

type Step = word(Text) | index(literal: Text?)

pub type Path { steps: List<Step> }

pub fn Path.of(text: Str) -> Path {
  tokens = rename.tokens_of(text)
  var steps = List<Step>(), depth = 0
  for i, token in tokens {
    if token == "[" {
      if depth == 0 { steps.push(:index(literal_in(tokens[i + 1..]))) }
      depth += 1
    } else if token == "]" {
      depth -= 1
    } else if depth == 0 and token is not (" " | "(" | ")") {
      steps.push(:word(token))
    }
  }

  Path { steps }
}

fn literal_in(tokens: [Str]) -> Text? {
  [only, "]", ..] = tokens else return none
  if only[0].is_digit() or only[0] == '"' { only } else { none }
}

fn may_match(one: Step, other: Step) -> Bool {
  one == other or (one, other) is ((:index(none), :index(_)) | (:index(_), :index(none)))
}

fn Path.has_at(self, item: Path, start: Int) -> Bool {
  for i, step in item.steps {
    if not (@steps.get(start + i) is some(own) and may_match(own, step)) { return false }
  }

  true
}

// As `size(g[x][y].jobs)` depends on `g[i]`.
pub fn Path.depends_on(self, item: Path) -> Bool {
  for start in 0..@steps.size {
    if @has_at(item, start) { return true }
  }

  false
}

// Whether it may be that item itself, or an item of that at any depth.
pub fn Path.is_within(self, item: Path) -> Bool {
  @has_at(item, 0) and @steps[item.steps.size..].all(step => step is :index(_))
}

expect Path.of("size(g[x[0]][y].jobs)").depends_on(Path.of("g[i]"))
expect not Path.of("g[x]").depends_on(Path.of("g[x][y]"))

expect Path.of("(*p)[k]").is_within(Path.of("*p"))
  and not Path.of("g[x].n").is_within(Path.of("g[x]"))
