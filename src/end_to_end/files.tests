// Finding and reading the files that the command is given.
import server/scenarios { CommandResult }
import /src/main { file_with, run_on_body, run_tool }

with scenarios

test "a folder is searched for Go files" {
  names = [
    "app/a.go", "app/deep/b.go", "app/vendor/c.go", "app/deep/testdata/d.go", "app/.git/e.go",
    "app/_f.go", "app/g.txt",
  ]

  files = names.map(name => (name, `package p; func f() { _ = make(chan int) }`))
  headings = run_tool("app/", files).stdout.lines().map(line => copy line.cut(':').0)
  expect headings == ["app/a.go", "app/deep/b.go", "2 functions"]
}

test "a folder's report leaves out what the go command does" {
  sound = "package p\n\nfunc NAME() \{\n\tc := make(chan int, 1)\n\tc <- 1\n}\n"
  stuck = "package p\n\nfunc park() \{\n\tc := make(chan int)\n\t<-c\n}\n"
  stdout = """
    app/a.go:3: one: nobody is stranded on `c`
    app/sub/b.go:3: two: nobody is stranded on `c`
    2 functions: 2 with no fault found.

    """
  (one, two) = (sound.replace("NAME", "one"), sound.replace("NAME", "two"))
  files: [(Str, Str)] = [
    ("app/a.go", one),
    ("app/sub/b.go", two),
    ("app/vendor/v.go", stuck),
    ("app/testdata/t.go", stuck),
    ("app/_old.go", stuck),
    ("app/.cache/c.go", stuck),
    ("app/notes.txt", stuck),
  ]

  expect run_tool("app", files) == CommandResult { stdout }
}

test "a bad file is reported, and the others are still checked" {
  (bad, stuck) = ("package p\nfunc", file_with(`c := make(chan int); <-c`))
  result = run_tool("missing.go bad.go a.go", [("bad.go", bad), ("a.go", stuck)])
  expect result.exit_code == 2 and result.stdout.starts_with("a.go:1: f: can wait forever\n")
  expect result.stderr == """
    stranded: missing.go: no such file or folder
    stranded: bad.go:2: expected 'IDENT', found 'EOF'

    """
}

test "a file that can't be parsed isn't in the summary" {
  source = `
    package p

    func park() {
      c := make(chan int)
      <-c
    }
    `
  stdout = """
    park.go:3: park: can wait forever
        1. line 4: park makes `c` with no buffer
      stranded: park waits forever at line 5 to receive from `c`
      no remedy: even a buffer of 1000 on `c` leaves a fault
    1 function: 1 with a fault.

    """
  broken = "package p\n\nfunc f( \{\n"
  result = run_tool("broken.go park.go", [("broken.go", broken), ("park.go", source)])
  expect result.exit_code == 2 and result.stdout == stdout and result.stderr.contains("broken.go")
}

test "source text can't control the terminal" {
  output = run_on_body("c := make(chan int); if is(`\u{1b}[2J`) \{ <-c }").stdout
  expect output.contains("[2J") and not output.contains("\u{1b}")
}
