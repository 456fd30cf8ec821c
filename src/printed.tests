// Reads the report on a made-up program as a user would, and holds it against the plain explorer.
import graph
import ./plain { Fate, Setup, Step, World }
import ./programs { Pipe, Program, bounds, count_names, largest_count, pipe_names }
import ./report { Report }
import ./samples { value_in_go }
import ./snippets { report_on }

// The smallest sums are first.
const all_counts: List<List<Int>> = [[1, 1], [2, 1], [1, 2], [2, 2]]

// What follows the function's name.
fn headline(found: Report) -> Text {
  found.lines[0].strip_prefix("a.go:1: f: ") else panic("no heading")
}

fn fate_in(found: Report) -> Fate {
  match (found.outcome, headline(found).words().first()) {
    (:safe, some("nobody")) => :safe
    (:faulty, _) if headline(found).starts_with("can panic") => :panics
    (:faulty, some("can")) => :stranded
    else => panic("an unexpected headline")
  }
}

// A count that the headline doesn't name makes no difference.
fn counts_in(found: Report) -> List<Int> {
  count_names.map(name => {
    (_, some(rest)) = headline(found).cut_text(" {name} = ") else return 1
    rest.cut(',').0.to_int() else panic("no value")
  })
}

// The most serious fate is reported, with the smallest counts that show it.
fn check_headline(program: Program, found: Report) {
  fates = all_counts.map(counts => Setup.of(program, counts).fate())
  worst = fates.max_by(fate => Int(fate)) else panic("there are four")
  expect fate_in(found) == worst
  shown = all_counts.find(counts_in(found)) else panic("the counts are out of range")
  smallest = fates.find(worst) else panic("it's one of them")
  expect fates[shown] == worst and all_counts[shown].sum() == all_counts[smallest].sum()
}

// The rest of each line that has this label.
fn labeled(found: Report, label: Str) -> List<Text> {
  found.lines.filter_map(line => copy try line.strip_prefix("  {label}: "))
}

fn name_of(who: Int) -> Text {
  if who == 0 { "f" } else { "worker {who}" }
}

fn quoted(pipe: Pipe) -> Text { "`{pipe_names[pipe]}`" }

fn holding(setup: Setup, step: Step, pipe: Pipe) -> Text {
  "{quoted(pipe)}, which now holds {step.next.queued[pipe]} of {setup.capacities[pipe]}"
}

// How a step from this world should be printed.
fn in_words(setup: Setup, world: World, step: Step) -> Text {
  deed: Text = match step.deed {
    :make(pipe) if setup.capacities[pipe] == 0 => "makes {quoted(pipe)} with no buffer"
    :make(pipe) => "makes {quoted(pipe)} with a buffer of {setup.capacities[pipe]}"
    :send(pipe) if setup.program.is_unchecked(pipe) => "sends on {quoted(pipe)} (unchecked)"
    :receive(pipe) if setup.program.is_unchecked(pipe) => "receives from {quoted(pipe)} (unchecked)"
    :send(pipe) if world.closed[pipe] => "sends on {quoted(pipe)}, which is closed"
    :send(pipe) => "sends on {holding(setup, step, pipe)}"
    :receive(pipe) if world.queued[pipe] == 0 => "finds {quoted(pipe)} closed"
    :receive(pipe) => "receives from {holding(setup, step, pipe)}"
    :hand_over(pipe, receiver, line) =>
      "sends on {quoted(pipe)}, and {name_of(receiver)} receives it at line {line}"
    :take_default => "takes the default case"
    :close(pipe) => "closes {quoted(pipe)}"
    :add(-1) => "is done with `wg`"
    :add(amount) => "adds {amount} to `wg`"
    :wait => "finishes waiting for `wg`"
    :start => "starts worker {world.goroutines.size}"
    :choose(question, holds) => "finds that `{question.in_go()}` is {holds}"
    :finish if world.goroutines[step.who].size > 1 => "returns, running its deferred calls"
    :finish => "returns"
    :exit => "ends the program"
  }

  "line {step.line}: {name_of(step.who)} {deed}{if step.is_recovered { ", and panics" } else { "" }}"
}

// The tool leaves out a step that can't affect a checked channel.
fn may_be_left_out(setup: Setup, world: World, step: Step) -> Bool {
  match step.deed {
    :choose(question, _) => question is :failed or not setup.program.leaks.is_empty()
    :send(_) | :receive(_) | :take_default =>
      setup.offers(world, step.who).0.all(clause => setup.program.is_unchecked(clause.pipe))
    else => false
  }
}

fn after_hidden_steps(setup: Setup, worlds: [World]) -> List<World> {
  graph
    .reachable(worlds, world => {
      setup.steps(world).filter(step => may_be_left_out(setup, world, step)).map(step => step.next)
    })
    .keys()
}

// The worlds in which a goroutine goes round and round, if it has nothing left to do but to choose
// and to exit. The choices on the way there decide nothing, so they needn't be shown.
fn idling(setup: Setup, world: World, who: Int) -> List<World> {
  own = graph.reachable([world], from => setup.steps_of(from, who).map(step => step.next)).keys()
  running = own.filter(each => each.ending is :running)
  is_idle = running.all(each => {
    steps = setup.steps_of(each, who)
    not steps.is_empty() and steps.all(step => step.deed is (:choose(_, _) | :exit))
  })

  running.filter(each => is_idle and setup.steps_of(each, who).any(step => step.next == each))
}

fn after_line(setup: Setup, world: World, words: Str) -> List<World> {
  for who in 0..world.goroutines.size {
    if words == "{name_of(who)} goes on forever without using a checked channel" {
      return idling(setup, world, who)
    }
  }

  setup.steps(world).filter(step => words == in_words(setup, world, step)).map(step => step.next)
}

// Makes each printed step by the plain rules, and returns the worlds that they may lead to.
fn replay(setup: Setup, found: Report) -> List<World> {
  var worlds = after_hidden_steps(setup, [setup.start()])
  printed = found.lines.filter(line => line.trim().get(0)?.is_digit() == true)
  for i, line in printed {
    words = line.trim().strip_prefix("{i + 1}. ") else panic("this step is misnumbered: {line}")
    worlds = worlds.flat_map(world => after_line(setup, world, words))
    if worlds.is_empty() { panic("this step can't happen: {line}") }
    worlds = after_hidden_steps(setup, worlds)
  }

  worlds
}

fn wish(setup: Setup, world: World, who: Int) -> Text {
  wishes = setup.offers(world, who).0.map(clause => {
    "to {if clause.direction is :send { "send on" } else { "receive from" }} {quoted(clause.pipe)}"
  })

  "at line {setup.line(world, who)} {if wishes.is_empty() { "for `wg`" } else { wishes.join(" or ") }}"
}

fn waits(setup: Setup, world: World, stranded: [Int]) -> List<Text> {
  stranded.group_by(who => wish(setup, world, who)).map((wanted, group) => match group.size {
    1 => "{name_of(group[0])} waits forever {wanted}"
    2 => "{name_of(group[0])} and {name_of(group[1])} wait forever {wanted}"
    else => "{name_of(group[0])} and {group.size - 1} others wait forever {wanted}"
  })
}

// The schedule can happen, and ends just as the report says.
fn check_schedule(program: Program, found: Report) {
  setup = Setup.of(program, counts_in(found))
  worlds = setup.explore()
  said = (headline(found).cut(',').0, labeled(found, "stranded"), labeled(found, "panic"))
  expect replay(setup, found).any(world => {
    if world.ending is :panicked(reason) { return said == ("can panic", [], [reason]) }
    stranded = worlds.get(world) else panic("it was reached")
    harm = if stranded == [0] { "can wait forever" } else { "can strand a worker" }
    not stranded.is_empty() and said == (harm, waits(setup, world, stranded), [])
  })
}

// The fate with these counts, if each channel that `size_of` knows is given that buffer.
fn fate_with(program: Program, counts: [Int], size_of: fn(Pipe) -> Int?) -> Fate {
  var setup = Setup.of(program, counts)
  for pipe in 0..2 {
    if size_of(pipe) is some(size) { setup.capacities[pipe] = size }
  }

  setup.fate()
}

// Each channel is made on a line of its own, from line 2.
fn origin_of(pipe: Pipe) -> Text { "{quoted(pipe)}, made at line {pipe + 2}" }

// The sizes work as they're printed, and a buffer that's said not to help really doesn't.
fn check_advice(program: Program, found: Report) {
  changes = labeled(found, "remedy")
  expect changes.is_empty() == labeled(found, "rechecked").is_empty()
  if not changes.is_empty() {
    expect all_counts.all(
      counts => :safe == fate_with(program, counts, pipe => {
        sizes =
          changes.filter_map(change => change.strip_prefix("give {origin_of(pipe)}, a buffer of "))
        value_in_go(try sizes.first(), count_names, counts)
      })
    )
  }

  if labeled(found, "no remedy") is [reason] and reason.starts_with("even a buffer of 8 on ") {
    expect all_counts.any(
      counts => :safe != fate_with(program, counts, pipe => {
        if reason.contains(quoted(pipe)) { 8 } else { none }
      })
    )
  }
}

// All that leaves is listed, and only the rest is passed as safe.
fn check_unchecked(program: Program, found: Report) {
  expected = program.leaks.map((name, leak) => {
    origin: Text = if pipe_names.find(name) is some(pipe) {
      origin_of(pipe)
    } else {
      "wait group `wg`, made at line 1"
    }

    "{origin}, {leak.how} at line {leak.line}"
  })

  expect labeled(found, "unchecked").sorted() == expected.sorted()
  checked = pipe_names.filter(name => not program.leaks.has(name)).map(name => "`{name}`")
  expect (found.outcome is :unchecked) == checked.is_empty()
  expect (headline(found) == "not checked") == checked.is_empty()
  if found.outcome is :safe {
    expect headline(found).cut_text(", with ").0 == "nobody is stranded on {checked.join(", ")}"
  }
}

fn check_report(seed: u64, recovers: Bool = false) {
  program = programs.program(seed, recovers)
  for line in program.source.lines() { Log.line("{line}") }  // A test that fails shows its log.
  found = report_on(program.source, bounds)
  for line in found.lines { Log.line("{line}") }
  check_unchecked(program, found)
  if found.outcome is :unchecked { return }
  check_headline(program, found)
  if found.outcome is :faulty { check_schedule(program, found) }
  check_advice(program, found)
}

test "the report on each of 600 programs is true" { check_report(u64(each(0..600))) }

test "the report on any other program is true" (seed: u64) { check_report(seed) }

test "the report on each of 600 programs that recover is true" {
  check_report(u64(each(0..600)), recovers: true)
}

test "the report on any other program that recovers is true" (seed: u64) {
  check_report(seed, recovers: true)
}

test "the report is true of a service that can only end by a panic" { check_report(261993005068) }

test "a schedule may leave out the choices on the way to an idle loop" {
  check_report(2034005425349633573)
}
