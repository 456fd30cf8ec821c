// The options, the help and the exit code.
import server/scenarios { CommandResult }
import /src/main { file_with, run_on_body, run_tool }

with scenarios

test "the command line is checked" {
  expect run_on_body("") == CommandResult { stdout: "No function makes a channel.\n" }
  expect run_tool("").exit_code == 2
  expect run_on_body("", each("-w 0", "--limit 0")).exit_code == 2
  expect run_on_body("", "--max-buffer {Int.max_value()}").exit_code == 2
}

test "the help says how to write a mark" {
  expect run_tool("--help").stdout.contains("`//stranded:accept REASON`")
}

test "the help gives each number one lower bound, which is the real one" {
  option = each("--workers", "--limit", "--max-buffer")
  help = run_tool("--help").stdout
  [line] = help.lines().filter(each => each.contains("{option} N")) else panic("it has one line")
  expect line.count("(at least ") == 1 and line.contains("(at least 1)")
  expect (run_on_body("", "{option} 0").exit_code, run_on_body("", "{option} 1").exit_code)
    == (2, 0)
}

test "the exit code is that of the most serious result, in either order" {
  kinds: [(Str, Int)] = [
    (`_ = make(chan int)`, 0),
    (`use(make(chan int))`, 0),
    (`c := make(chan int); for { go func() { c <- 1 }() }`, 3),
    (`<-make(chan int)`, 1),
    (`)`, 2),
  ]

  (first, second) = (each(0..5), each(0..5))
  (b, a) = ("package p; func g() \{ {kinds[first].0} }", file_with(kinds[second].0))
  expect run_tool("--limit 1000 b.go a.go", [("b.go", b), ("a.go", a)]).exit_code
    == kinds[max(first, second)].1
}
