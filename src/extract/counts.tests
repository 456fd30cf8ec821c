import /src/snippets { model_of }

fn counts_of(body: Str) -> List<Text> {
  model_of("c := make(chan int)\n{body}").counts.map(count => count.name)
}

expect counts_of(`for range xs { <-c }; for range n { <-c }`) == ["len(xs)", "n"]
expect counts_of(`for range xs { log() }; if n > 10 { <-c }`).is_empty()

expect counts_of(`k := len(s.jobs); for range s.jobs { <-c }; _ = make(chan int, k)`)
  == ["len(s.jobs)"]

expect counts_of(`for i := 0; i < runtime.NumCPU(); i++ { <-c }`) == ["runtime.NumCPU()"]
expect counts_of(`files, err := list(); for range files { <-c }`) == ["rounds(files)"]
expect counts_of(`files, err := list(); for _, file := range files { <-c }`) == ["len(files)"]
expect counts_of(`seen := map[int]bool{}; for range seen { <-c }`) == ["len(seen)"]

expect counts_of(`var all []int; decode(&all); for range all { <-c }`)
  == ["len(all) (as of line 2)"]

// A variable that changes is named with a line, so that a recommended size can't be misread.
expect counts_of(`n /= 2; for range n { <-c }; n = other()`) == ["n (as of line 1)"]

// So is one that hides an earlier variable, though a later one of the same name doesn't matter.
expect counts_of(`if n := other(); ok() { for i := 0; i < n; i++ { <-c } }`) == ["n (as of line 2)"]

expect counts_of(`func(n int) { for range n { <-c } }(n)`) == ["n"]

test "two values aren't one count just because they're shown alike" {
  long = "store.Lookup({"first, ".repeat(20)}"
  (one, other): (Text, Text) =
    each(("<-sizes", "<-sizes"), ("{long} 1)", "{long} 2)"), ("{long} 1).items", "{long} 2).items"))

  names = counts_of("for range {one} \{ <-c }; for range {other} \{ <-c }")
  expect names.size == 2 and names[0] != names[1]
}

test "a field of a variable that has changed is another count" {
  expect counts_of("for range len(ys.jobs) \{ <-c }\nys = other()\nfor range len(ys.jobs) \{ <-c }")
    == ["len(ys.jobs)", "len(ys.jobs) (as of line 3)"]
}

test "a slice that's filled by an open-ended loop is a count from then on" {
  body = `var all []string; for in.Scan() { all = append(all, in.Text()) }; for range all { <-c }`
  expect counts_of(body) == ["len(all) (as of line 2)"]
  expect counts_of(
    `var all []int; for i := 0; i < n; i++ { all = append(all, i) }; for range all { <-c }`
  ) == ["n"]
}

// These would never end if what they wait for were the same in every round.
expect counts_of(`for queue.Len() > 0 { <-c }`).is_empty()

test "a length isn't taken to be constant in a loop that may change it" {
  change = each(`delete(m, 1)`, `m[1] = true`, `shrink(&m)`)
  model = model_of("c := make(chan int); m := map[int]bool\{}; for len(m) > 0 \{ <-c; {change} }")
  expect model.code.count(instruction => instruction.action is :assign(_, :value(:unknown))) == 2
}

test "a counter is dropped if it's only compared with what can't be known" {
  code = model_of(`c := make(chan int); for i := 0; ; i++ { if i > limit() { break }; <-c }`).code
  expect not code.any(instruction => instruction.action is :assign(_, :arithmetic(_, _, _)))
}

test "only an integer or a length is a count" {
  expect counts_of(`for x := 0.0; x < 0.5; x += 0.25 { <-c }`).is_empty()
  expect counts_of(`for i := 0; lines[i] != ""; i++ { <-c }`).is_empty()
}

test "a count is still itself when it's converted or negated" {
  expect counts_of(`_ = make(chan int, s.size); for range int(s.size) { <-c }`) == ["s.size"]
  expect counts_of(`var wg sync.WaitGroup; wg.Add(n); wg.Add(-n)`) == ["n"]
}

test "an array's length is a constant" {
  expect counts_of(`sizes := [...]int{1, 2, 3, 4, 5}; for range sizes { <-c }`).is_empty()
}

test "a string may have fewer runes than bytes" {
  expect counts_of(`func(s string) { for range s { <-c } }(name())`)
    == ["len(name())", "len([]rune(name()))"]
}
