// Loops that may go on for ever, and exits.
import server/scenarios { CommandResult }
import /src/main { run_on, run_on_body }

with scenarios

test "a worker is stranded in a service that might exit" {
  source = `
    package p

    import "log"

    func run() {
      warmed := make(chan error)
      go func() { warmed <- warmCache() }()
      for {
        if err := serve(); err != nil {
          log.Fatal(err)
        }
      }
    }
    `
  stdout = """
    serve.go:5: run: can strand a worker
        1. line 6: run makes `warmed` with no buffer
        2. line 7: run starts worker 1
        3. run goes on forever without using a checked channel
      stranded: worker 1 waits forever at line 7 to send on `warmed`
      remedy: give `warmed`, made at line 6, a buffer of 1
      rechecked: nobody is stranded then
    1 function: 1 with a fault.

    """
  expect run_on("serve.go", source) == CommandResult { exit_code: 1, stdout }
}

test "an exit strands nobody, and a loop with an ordinary way out ends" {
  source = `
    package p

    import "log"

    func once() {
      c := make(chan error)
      go func() { c <- warmCache() }()
      if err := serve(); err != nil {
        log.Fatal(err)
      }
      <-c
    }

    func retry() {
      c := make(chan error)
      go func() { c <- warmCache() }()
      for {
        if connected() {
          break
        }
        if late() {
          log.Fatal("no database")
        }
      }
      <-c
    }
    `
  stdout = """
    ends.go:5: once: nobody is stranded on `c`
    ends.go:14: retry: nobody is stranded on `c`
    2 functions: 2 with no fault found.

    """
  expect run_on("ends.go", source) == CommandResult { stdout }
}

test "a step isn't said to be at a line that doesn't exist" {
  output = run_on_body(`c := make(chan int); go func() { for { work() } }(); <-c`).stdout
  expect output.lines()[3] == "    3. worker 1 goes on forever without using a checked channel"
}
