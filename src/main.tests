// These tests run the real main on a simulated machine.
import server/scenarios { CommandResult, run_command, write_file }

// Each run has a new machine, with just these files on it.
pub fn run_tool(arguments: Str, files: [(Str, Str)] = []) -> CommandResult {
  var result = CommandResult {}
  scenarios.run(main, autostart: false, () => {
    for (name, source) in files { write_file(name, source) }
    result = run_command(arguments)
  })

  result
}

pub fn run_on(name: Str, source: Str, options: Str = "") -> CommandResult {
  run_tool("{options} {name}".trim(), [(name, source)])
}

// A file that has a function f with this body, on line 1.
pub fn file_with(body: Str) -> Text { "package p; func f(xs []Item, n int) \{ {body} }" }

pub fn run_on_body(body: Str, options: Str = "") -> CommandResult {
  run_on("a.go", file_with(body), options)
}

test "a bad file is reported, and the others are still checked" with scenarios {
  (bad, stuck) = ("package p\nfunc", file_with(`c := make(chan int); <-c`))
  result = run_tool("missing.go bad.go a.go", [("bad.go", bad), ("a.go", stuck)])
  expect result.exit_code == 2 and result.stdout.starts_with("a.go:1: f: can wait forever\n")
  expect result.stderr == """
    stranded: missing.go: no such file or folder
    stranded: bad.go:2: expected 'IDENT', found 'EOF'

    """
}

test "the exit code is that of the most serious result, in either order" with scenarios {
  kinds: [(Str, Int)] = [
    (`_ = make(chan int)`, 0),
    (`use(make(chan int))`, 0),
    (`c := make(chan int); for { go func() { c <- 1 }() }`, 3),
    (`<-make(chan int)`, 1),
    (`)`, 2),
  ]

  (first, second) = (each(0..5), each(0..5))
  (b, a) = ("package p; func g() \{ {kinds[first].0} }", file_with(kinds[second].0))
  expect run_tool("--limit 1000 b.go a.go", [("b.go", b), ("a.go", a)]).exit_code
    == kinds[max(first, second)].1
}

test "a mark only takes its own function's fault out of the exit code" with scenarios {
  (body, exit_code) = each(
    (`_ = make(chan int)`, 0),
    (`c := make(chan int); for { go func() { c <- 1 }() }`, 3),
    (`<-make(chan int)`, 1),
    (`)`, 2),
  )

  (marked, other) =
    ("package p\n//stranded:accept why\nfunc f() \{ <-make(chan int) }", file_with(body))
  expect run_tool("--limit 1000 b.go a.go", [("b.go", marked), ("a.go", other)]).exit_code
    == exit_code
}

test "a folder is searched for Go files" with scenarios {
  names = [
    "app/a.go", "app/deep/b.go", "app/vendor/c.go", "app/deep/testdata/d.go", "app/.git/e.go",
    "app/_f.go", "app/g.txt",
  ]

  files = names.map(name => (name, `package p; func f() { _ = make(chan int) }`))
  headings = run_tool("app/", files).stdout.lines().map(line => copy line.cut(':').0)
  expect headings == ["app/a.go", "app/deep/b.go", "2 functions"]
}

test "source text can't control the terminal" with scenarios {
  output = run_on_body("c := make(chan int); if is(`\u{1b}[2J`) \{ <-c }").stdout
  expect output.contains("[2J") and not output.contains("\u{1b}")
}

test "the command line is checked" with scenarios {
  expect run_on_body("") == CommandResult { stdout: "No function makes a channel.\n" }
  expect run_tool("").exit_code == 2
  expect run_on_body("", each("-w 0", "--limit 0")).exit_code == 2
  expect run_on_body("", "--max-buffer {Int.max_value()}").exit_code == 2
}

test "the help says how to write a mark" with scenarios {
  expect run_tool("--help").stdout.contains("`//stranded:accept REASON`")
}

test "the help gives each number one lower bound, which is the real one" with scenarios {
  option = each("--workers", "--limit", "--max-buffer")
  help = run_tool("--help").stdout
  [line] = help.lines().filter(each => each.contains("{option} N")) else panic("it has one line")
  expect line.count("(at least ") == 1 and line.contains("(at least 1)")
  expect (run_on_body("", "{option} 0").exit_code, run_on_body("", "{option} 1").exit_code)
    == (2, 0)
}

test "an accepted fault shrinks to its headline, and doesn't fail the run" with scenarios {
  source = `
    package p

    //stranded:accept sizes always has one item
    func first(sizes []int) int {
      c := make(chan int)
      for _, s := range sizes {
        go func() { c <- s }()
      }
      return <-c
    }
    `
  stdout = """
    one.go:4: first: can strand a worker, with len(sizes) = 2 (accepted: sizes always has one item)
    1 function: 1 accepted.

    """
  expect run_on("one.go", source) == CommandResult { stdout }
}

test "a mark changes no other report, and no other fault is accepted" with scenarios {
  source = `
    package p

    //stranded:accept runs until it's killed
    func park() {
      c := make(chan int)
      <-c
    }

    func drop() {
      c := make(chan int)
      go func() { c <- 1 }()
    }

    //stranded:accept mended since
    func fine() {
      c := make(chan int, 1)
      go func() { c <- 1 }()
    }
    `
  stdout = """
    mixed.go:4: park: can wait forever (accepted: runs until it's killed)
    mixed.go:9: drop: can strand a worker
        1. line 10: drop makes `c` with no buffer
        2. line 11: drop starts worker 1
        3. line 12: drop returns
      stranded: worker 1 waits forever at line 11 to send on `c`
      remedy: give `c`, made at line 10, a buffer of 1
      rechecked: nobody is stranded then
    mixed.go:15: fine: nobody is stranded on `c`
    3 functions: 1 with a fault, 1 accepted, 1 with no fault found.

    """
  expect run_on("mixed.go", source) == CommandResult { exit_code: 1, stdout }
}

test "a method's first mark with a reason counts" with scenarios {
  source = `
    package p

    // crash closes twice.
    //
    //stranded:accept
    //stranded:accept   on purpose (see the test)  
    //stranded:accept a later reason
    // It never returns.
    func (s *Server) crash() {
      c := make(chan int)
      close(c)
      close(c)
    }
    `
  stdout = """
    method.go:9: Server.crash: can panic (accepted: on purpose (see the test))
    1 function: 1 accepted.

    """
  expect run_on("method.go", source) == CommandResult { stdout }
}

test "what only looks like a mark accepts nothing" with scenarios {
  source = `
    package p

    //stranded:accept
    func bare() { c := make(chan int); <-c }

    // stranded:accept a space comes first
    func spaced() { c := make(chan int); <-c }

    //stranded:accept a blank line follows

    func apart() { c := make(chan int); <-c }

    //stranded:accepted another word
    func longer() { c := make(chan int); <-c }
    `
  stdout = """
    unmarked.go:4: bare: can wait forever
        1. line 4: bare makes `c` with no buffer
      stranded: bare waits forever at line 4 to receive from `c`
      no remedy: even a buffer of 1000 on `c` leaves a fault
    unmarked.go:7: spaced: can wait forever
        1. line 7: spaced makes `c` with no buffer
      stranded: spaced waits forever at line 7 to receive from `c`
      no remedy: even a buffer of 1000 on `c` leaves a fault
    unmarked.go:11: apart: can wait forever
        1. line 11: apart makes `c` with no buffer
      stranded: apart waits forever at line 11 to receive from `c`
      no remedy: even a buffer of 1000 on `c` leaves a fault
    unmarked.go:14: longer: can wait forever
        1. line 14: longer makes `c` with no buffer
      stranded: longer waits forever at line 14 to receive from `c`
      no remedy: even a buffer of 1000 on `c` leaves a fault
    4 functions: 4 with a fault.

    """
  expect run_on("unmarked.go", source) == CommandResult { exit_code: 1, stdout }
}

test "a mark covers the literals in its function" with scenarios {
  source = `
    package p

    //stranded:accept the handler never returns
    func routes() {
      handle(func() {
        c := make(chan int)
        <-c
      })
    }
    `
  stdout = """
    literal.go:5: routes.func1: can wait forever (accepted: the handler never returns)
    1 function: 1 accepted.

    """
  expect run_on("literal.go", source) == CommandResult { stdout }
}

test "a mark doesn't cover its function's callers" with scenarios {
  source = `
    package p

    //stranded:accept nobody needs the answer
    func fire(c chan int) {
      go func() { c <- 1 }()
    }

    func caller() {
      c := make(chan int)
      fire(c)
    }
    `
  stdout = """
    helper.go:8: caller: can strand a worker
        1. line 9: caller makes `c` with no buffer
        2. line 5: caller starts worker 1
        3. line 11: caller returns
      stranded: worker 1 waits forever at line 5 to send on `c`
      remedy: give `c`, made at line 9, a buffer of 1
      rechecked: nobody is stranded then
    1 function: 1 with a fault.

    """
  expect run_on("helper.go", source) == CommandResult { exit_code: 1, stdout }
}

test "an inconclusive search still sets the exit code beside an accepted fault" with scenarios {
  source = `
    package p

    //stranded:accept runs until it's killed
    func park() {
      c := make(chan int)
      <-c
    }

    func serve() {
      c := make(chan int)
      for {
        go func() { c <- 1 }()
        go func() { <-c }()
      }
    }
    `
  stdout = """
    endless.go:4: park: can wait forever (accepted: runs until it's killed)
    endless.go:9: serve: inconclusive: the search reached its limit
    2 functions: 1 accepted, 1 inconclusive.

    """
  expect run_on("endless.go", source, "--limit 100000") == CommandResult { exit_code: 3, stdout }
}

test "an accepted fault still lists the channels that leave, and nothing else" with scenarios {
  source = `
    package p

    import "sync"

    //stranded:accept it's parked
    func f() {
      c, d := make(chan int), make(chan int)
      var wg sync.WaitGroup
      use(d, &wg)
      <-c
    }
    `
  stdout = """
    a.go:6: f: can wait forever (accepted: it's parked)
      unchecked: `d`, made at line 7, is passed to `use` at line 9
    1 function: 1 accepted.

    """
  expect run_on("a.go", source) == CommandResult { stdout }
}

test "an accepted panic still says that its search reached the limit" with scenarios {
  source = `
    package p

    //stranded:accept it's never bad
    func f() {
      c := make(chan int)
      if bad() { close(c); close(c) }
      for { go func() { c <- 1 }() }
    }
    `
  stdout = """
    a.go:4: f: can panic (accepted: it's never bad)
      unfinished: the search reached its limit, so it may have missed a stranded worker
    1 function: 1 accepted.

    """
  expect run_on("a.go", source, "--limit 1000") == CommandResult { stdout }
}

test "a folder's report leaves out what the go command does" with scenarios {
  sound = "package p\n\nfunc NAME() \{\n\tc := make(chan int, 1)\n\tc <- 1\n}\n"
  stuck = "package p\n\nfunc park() \{\n\tc := make(chan int)\n\t<-c\n}\n"
  stdout = """
    app/a.go:3: one: nobody is stranded on `c`
    app/sub/b.go:3: two: nobody is stranded on `c`
    2 functions: 2 with no fault found.

    """
  (one, two) = (sound.replace("NAME", "one"), sound.replace("NAME", "two"))
  files: [(Str, Str)] = [
    ("app/a.go", one),
    ("app/sub/b.go", two),
    ("app/vendor/v.go", stuck),
    ("app/testdata/t.go", stuck),
    ("app/_old.go", stuck),
    ("app/.cache/c.go", stuck),
    ("app/notes.txt", stuck),
  ]

  expect run_tool("app", files) == CommandResult { stdout }
}

test "a file that can't be parsed isn't in the summary" with scenarios {
  source = `
    package p

    func park() {
      c := make(chan int)
      <-c
    }
    `
  stdout = """
    park.go:3: park: can wait forever
        1. line 4: park makes `c` with no buffer
      stranded: park waits forever at line 5 to receive from `c`
      no remedy: even a buffer of 1000 on `c` leaves a fault
    1 function: 1 with a fault.

    """
  broken = "package p\n\nfunc f( \{\n"
  result = run_tool("broken.go park.go", [("broken.go", broken), ("park.go", source)])
  expect result.exit_code == 2 and result.stdout == stdout and result.stderr.contains("broken.go")
}
