// Holds the verdict on a map or a list that's inside another against the verdict on a flat one.
import /src/snippets { lines_about_f }

const declarations = `
  type List []int
  func (list *List) Push() { *list = append(*list, 1) }
  type S struct { inner map[string]KIND }
  `

const parameters =
  `flat KIND, m map[string]KIND, rows []KIND, deep [][]KIND, s *S, p *KIND, k, l string, i, j int`

// In the body, SEND starts a worker for each item of `$`, and RECEIVE receives once for each.
fn passes(kind: Str, place: Str, body: Str) -> Bool {
  code = body
    .replace("SEND", `for range $ { go func() { c <- 1 }() }`)
    .replace("RECEIVE", `for range $ { <-c }`)
    .replace("$", place)
  source = "func f({parameters}) \{ c := make(chan int); {code} }\n{declarations}"
  lines_about_f(source.replace("KIND", kind))[0].starts_with("nobody is stranded")
}

const changes: List<(Text, Text)> = [
  ("map[int]int", "delete($, 1)"),
  ("map[int]int", "clear($)"),
  ("map[int]int", "$[i] = 1"),
  ("map[int]int", "$[i]++"),
  ("map[int]int", "$ = other()"),
  ("map[int]int", "use($[i])"),
  ("List", "$ = append($, 1)"),
  ("List", "fill(&$)"),
  ("List", "$.Push()"),
  ("List", "\{ kept := &$; use(kept) }"),
  ("List", "$[i] = 1"),
  ("other.Type", "delete($, 1)"),
  ("other.Type", "$[i] = 1"),
]

const times: List<Text> = [
  `SEND; CHANGE; RECEIVE`,
  `SEND; if bad() { CHANGE }; RECEIVE`,
  `SEND; for range j { CHANGE }; RECEIVE`,
  `SEND; func() { CHANGE }(); RECEIVE`,
  `SEND; func() { CHANGE; return }(); RECEIVE`,
  `for range $ { go func() { c <- 1 }(); CHANGE }; RECEIVE`,
  `for range $ { go func() { CHANGE; c <- 1 }() }; RECEIVE`,
  `go func() { CHANGE }(); SEND; RECEIVE`,
  `later(func() { CHANGE }); SEND; RECEIVE`,
  `go func() { RECEIVE }(); SEND; CHANGE`,
  `defer func() { RECEIVE }(); SEND; CHANGE`,
  `func() { defer func() { CHANGE }(); SEND }(); RECEIVE`,
  `SEND; for round := range 2 { if round == 1 { RECEIVE }; CHANGE }`,
  `SEND; RECEIVE; CHANGE`,
  `CHANGE; SEND; RECEIVE`,
  `defer func() { CHANGE }(); SEND; RECEIVE`,
]

test "an inner map or list passes just when a flat one does" {
  set_time_limit(120s)
  (kind, change) = changes[each(0..changes.size)]
  body = times[each(0..times.size)].replace("CHANGE", change)
  place = each("m[k]", "rows[i]", "deep[i][j]", "s.inner[k]", "(*p)")
  expect passes(kind, place, body) == passes(kind, "flat", body)
}

fn passes_with(place: Str, change: Str) -> Bool {
  passes("map[int]int", place, "SEND; {change}; RECEIVE")
}

test "two indexes may be the same, unless they're different literals" {
  expect not passes_with("m[k]", "delete(m[l], 1)")
  expect not passes_with(`m["a"]`, "for key := range m \{ delete(m[key], 1) }")
  expect not passes_with("deep[i][0]", "deep[j][0] = nil")
  expect passes_with(`m["a"]`, `delete(m["b"], 1)`)
  expect passes_with("deep[i][0]", "deep[j][1] = nil")
}

test "a change leaves the lengths around it and beside it alone" {
  expect passes_with(each("deep", "deep[i]", "rows[i]", "m[k]"), "delete(deep[i][j], 1)")
  expect passes_with("m[k]", "\{ m := other(); delete(m[k], 1) }")
}

test "a change on the way to a return leaves the other ways alone" {
  expect passes_with("m[k]", "if bad() \{ RECEIVE; delete(m[k], 1); return }")
}

test "a helper's inner map is its caller's" {
  helper =
    `func receive(c chan int, v map[string]map[int]int, key string) { for range v[key] { <-c } }`
  (before, between) = each(("", ""), ("delete(m[k], 1)", ""), ("", "delete(m[k], 1)"))
  body = "{before}; SEND; {between}; receive(c, m, k) }; {helper}; func _() \{"
  expect passes("map[int]int", "m[k]", body) == between.is_empty()
}

test "the items of an inner list are new once one is assigned" {
  walk = `for _, job := range deep[i] { for range job.parts { STEP } }`
  (first, second) = (walk.replace("STEP", "go func() \{ c <- 1 }()"), walk.replace("STEP", "<-c"))
  change = each("", "deep[i][j] = other()")
  expect passes("Job", "", "{first}; {change}; {second}") == change.is_empty()
}

test "an inner map is known for one by the result that it's in" {
  source = `
    func (s *S) f(k ID) {
      c, m := make(chan int), s.all(k)
      for range m[k] { go func() { c <- 1 }() }
      m[k][k] = true
      for range m[k] { <-c }
    }
    func (s *S) all(ID) map[ID]map[ID]bool { return nil }
    `
  expect lines_about_f(source)[0].starts_with("can strand a worker")
}
