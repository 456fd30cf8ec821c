fn parsed(body: Str) -> syntax.File {
  Parser.parse("package p\nconst two = 1 + 1\nfunc f(x int) \{\n{body}\n}")
}

fn form_of(file: syntax.File, text: Str) -> syntax.Form {
  file.expressions.last_where(each => each.text == text)?.form else panic("no {text}")
}

test "a syntax error has its real line" {
  expect Parser.parse("package p\n//line other.go:90\nfunc f( \{") fails SyntaxError { line: 3, .. }
  expect Parser.parse(each([], [0xff, 0xfe])) fails SyntaxError { line: 1, .. }
}

test "only functions that make a channel are kept" {
  file = Parser.parse(
    "package p\ntype queue chan int\nfunc a() \{}\nfunc (s *S[T]) b() \{ use(make(queue)) }"
  )

  expect file.top_level.map(id => file.functions[id].name) == ["S.b"]
}

test "a function that makes no channel is kept only if its helpers may" {
  source = `
    package p
    func gen() chan int { return make(chan int) }
    func relay() chan int { return gen() }
    func outside() chan int { return events }
    func a() { <-relay() }
    func b() { <-outside() }
    func z() { a() }
    `
  file = Parser.parse(source)
  expect file.top_level.map(id => file.functions[id].name) == ["gen", "relay", "a"]
}

test "constants are worked out" {
  expect form_of(parsed("use(make(chan int, two*3))"), "two*3") == :number(6)
}

test "a parameter hides a variable or a builtin of the same name" {
  file = parsed("use(make(chan int), x, func(x int, close func(int)) \{ close(x) })")
  mentions = file.expressions.filter(each => each.text == "x").map(each => each.form)
  expect mentions.size == 2 and mentions[0] != mentions[1]
  expect form_of(file, "close(x)") is :call(:other(_), _)
}

fn kinds(body: Str) -> List<syntax.Kind> {
  file = parsed("_ = make(chan int)\n{body}")
  file.functions[file.top_level[0]].body[1..].map(id => file.statements[id].kind)
}

test "a receive with `ok` is a select with one case" {
  [:select([clause], none)] = kinds("v, ok := <-c") else panic("not a select")
  expect clause.direction is :receive and clause.targets is [:declare(_), :declare(_)]
}

test "`:=` reuses a variable of the same scope" {
  expect kinds("x, y := 1, 2") is [:assign([:existing(_), :declare(_)], _)]
}

test "a range over a channel is recognized even if the type of its values is unknown" {
  [_, :range(range), _] =
    kinds("c := make(chan image.Image, other.Size)\nfor range c \{}") else panic("no range")

  expect range.kind is :channel
}

test "mistakes that only the compiler would catch are syntax errors too" {
  body = each("break", "switch \{ default: continue }", "goto nowhere", "select \{ case f(): }")
  expect kinds(body) fails SyntaxError { line: 5, .. }
}

test "a method that takes a pointer gets its receiver's address" {
  file = Parser.parse(
    `package p; type Q []int; func (*Q) Pop() {}; func f(q Q) { q.Pop(); _ = make(chan int) }`
  )
  :call(_, [receiver]) = form_of(file, "q.Pop()") else panic("no receiver")
  expect file.expressions[receiver].form is :address(_)
}

// The mark of the function that comes straight after this text.
fn mark_after(above: Str) -> Text? {
  file = Parser.parse("package p\n{above}func f() \{ _ = make(chan int) }")
  file.functions[file.top_level[0]].mark
}

test "a mark's reason is the rest of its line, trimmed" {
  line = each(
    "//stranded:accept it's  meant // déjà vu\n",
    "//stranded:accept\tit's  meant // déjà vu \t\r\n",
    "  //stranded:accept   it's  meant // déjà vu\n",
  )

  expect mark_after(line) == "it's  meant // déjà vu"
}

test "the first mark counts, wherever it is among the comment lines above" {
  others = [
    "",
    "// Words.\n//\n",
    "/* Two\n\nparagraphs. */\n",
    "//go:noinline\n",
    "//line b.go:90\n",
    "//stranded:accept \n",
  ]

  above = each("", "var x int // Beside.\n") + others[each(0..others.size)]
  below = others[each(0..others.size)] + each("", "//stranded:accept second\n")
  expect mark_after("{above}//stranded:accept first\n{below}") == "first"
}

test "nothing else is a mark" {
  above = each(
    "",
    "//stranded:accept\n",
    "//stranded:accept \t\r\n// The reason is on the next line.\n",
    "// stranded:accept why\n",
    "///stranded:accept why\n",
    "//stranded:accepted why\n",
    "//stranded:accept: why\n",
    "//Stranded:Accept why\n",
    "// Write //stranded:accept why\n",
    "/*stranded:accept why*/\n",
    "/*\n//stranded:accept why\n*/\n",
    "//stranded:accept why\n\n",
    "//stranded:accept why\n\n// Words.\n",
    "var x int //stranded:accept why\n",
    "var x = `\n//stranded:accept why`\n",
    "//stranded:accept why\nfunc g() \{}\n",
    "//stranded:accept why\nfunc g() \{}; ",
    "func g() \{\n//stranded:accept why\n}\n",
  )

  expect mark_after(above) is none
}

test "a text is seen to be shortened just when it's longer than the limit" {
  size = each(100, 101)
  file = parsed("_ = make(chan int, {"x".repeat(size)})")
  [name] =
    file.expressions.filter(each => each.text.starts_with("xx")) else panic("it's there once")
  expect syntax.is_shortened(name.text) == (size > 100)
  expect name.text.trim_suffix("...").size == file.longest_text
}
