import /src/search
import /src/snippets { model_of }
import /src/space { Budget }

fn kept_conditions(body: Str) -> List<Text> {
  model_of("c := make(chan int)\n{body}").code.filter_map(instruction => {
    :branch(branch) = instruction.action else return none
    branch.if_holds.split('`').get(1).map(text => copy text)
  })
}

fn verdict_of(body: Str) -> search.Verdict {
  var budget = Budget { left: 10_000 }
  search.search(model_of("c := make(chan int)\n{body}").code, edit budget)
}

expect kept_conditions(`if a { log() }; for i := 0; i < n; i++ { use(i) }; <-c`).is_empty()
expect kept_conditions(`if a { log() } else if b { <-c }`) == ["a", "b"]
expect kept_conditions(`if a { return }; if b { log() }; <-c`) == ["a"]

expect kept_conditions(`x, y := 0, 0; if a { x++ }; if b { y++ }; if x > 0 { <-c }`)
  == ["a", "x > 0"]

test "a counter that nothing depends on doesn't keep the search going" {
  body =
    `go func() { defer close(c); for more() { c <- 1 } }(); k := 0; for range c { k++ }; use(k)`
  expect verdict_of(body) is :safe(_)
}

test "an endless loop that's cut out still keeps a deferred close from running" {
  worker = `go func() { <-c }(); defer close(c)`
  expect verdict_of("{worker}; if a \{ for \{ work() } }") is :stranded(_, _)
  expect verdict_of("{worker}; for a \{ work() }") is :safe(_)
}

test "a select on outside channels is kept when it decides something" {
  expect verdict_of(`go func() { c <- 1 }(); select { case <-a: return; case <-b: }; <-c`)
    is :stranded(_, _)
}
