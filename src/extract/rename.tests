fn with_p(argument: Str, text: Str) -> Text {
  with_arguments(text, Map.of_pairs([("p", copy argument)]))
}

expect with_p("s", "p.p + pp[p] + ép") == "s.p + pp[s] + ép"
expect with_p("s", `p.Get("p \"p", 'p', p)`) == `s.Get("p \"p", 'p', s)`
expect with_p("n + 1", "p") == "n + 1"
expect with_p("n + 1", "p>>1") == "(n + 1)>>1"
expect with_p("all[i+1]", "p.n") == "all[i+1].n"
expect with_p("&s", "p.n") == "s.n" and with_p("*s", "p.n") == "s.n"
expect with_p("&n", "*p|f(p)") == "n|f((&n))"

test "a text is left as it is if each argument has its parameter's name" (text: Text) {
  expect with_p("p", text) == text
}
