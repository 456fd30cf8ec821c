// Runs the real main on a simulated machine, for the tests in end_to_end/, which has a file for
// each feature. A test there can be as short as this:
//
//   test "a send that nobody takes fails the run" {
//     expect run_on_body(`make(chan int) <- 1`).exit_code == 1
//   }
import server/scenarios { CommandResult, run_command, write_file }

// Each run has a new machine, with just these files on it.
pub fn run_tool(arguments: Str, files: [(Str, Str)] = []) -> CommandResult {
  var result = CommandResult {}
  scenarios.run(main, autostart: false, () => {
    for (name, source) in files { write_file(name, source) }
    result = run_command(arguments)
  })

  result
}

pub fn run_on(name: Str, source: Str, options: Str = "") -> CommandResult {
  run_tool("{options} {name}".trim(), [(name, source)])
}

// A file that has a function f with this body, on line 1.
pub fn file_with(body: Str) -> Text { "package p; func f(xs []Item, n int) \{ {body} }" }

pub fn run_on_body(body: Str, options: Str = "") -> CommandResult {
  run_on("a.go", file_with(body), options)
}
