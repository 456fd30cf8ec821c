// Puts a schedule into words. Steps that only compute, or that had no choice, are left out.
import graph
import ./code { Address, Case, Instruction }
import ./flow
import ./machine { Goroutine, Move, State }
import ./model { Model }
import ./schedule { Schedule }
import ./values { Value }

pub data Event { line: Int, text: Text }

const idling = "goes on forever without using a checked channel"

// One state of a run, with what's needed to name things in it.
data Scene { model: read Model, code: [Instruction], state: read State }

fn Scene.who(self, position: Size) -> Text {
  number = @state.goroutines[position].number
  if number == 0 { @model.name } else { "worker {number}" }
}

fn Scene.site_name(self, site: code.Site) -> Text { "`{@model.origin(site).name}`" }

fn Scene.object_name(self, value: Value) -> Text? {
  :object(id) = value else return none
  @site_name(@state.objects[id].site())
}

fn Scene.channel_name(self, position: Size, case: Case) -> Text {
  value = @state.value(position, case.channel)
  @object_name(value) else "`{case.text}` ({if value is :nil { "nil" } else { "unchecked" }})"
}

fn Scene.case(self, position: Size, index: Size) -> Case {
  @state.case(@code, position, index) else panic("a legal move names a real case")
}

fn Scene.describe_case(self, position: Size, case: Case) -> Text {
  name = @channel_name(position, case)
  match (case.direction, @state.channel(@state.value(position, case.channel))) {
    (:send, none) => "sends on {name}"
    (:send, some(channel)) if channel.is_closed => "sends on {name}, which is closed"
    (:send, some(channel)) =>
      "sends on {name}, which now holds {channel.queued + 1} of {channel.capacity}"
    (:receive, none) => "receives from {name}"
    (:receive, some(channel)) if channel.queued == 0 => "finds {name} closed"
    (:receive, some(channel)) =>
      "receives from {name}, which now holds {channel.queued - 1} of {channel.capacity}"
  }
}

fn Scene.describe_action(self, position: Size) -> Text? {
  goroutine = @state.goroutines[position]
  match @code[goroutine.at].action {
    :make_channel(_, site, capacity) => match goroutine.values.get(capacity) {
      :number(0) => "makes {@site_name(site)} with no buffer"
      :number(size) => "makes {@site_name(site)} with a buffer of {size}"
      else => panic("a schedule is never shown past a buffer of unknown size")
    }
    :close(channel) => "closes {@object_name(goroutine.values.get(channel)) else "a channel"}"
    :add(group, amount) => {
      :object(id) = goroutine.values.get(group) else return none
      :group(site, _) = @state.objects[id] else return none
      name = @site_name(site)
      :number(change) = goroutine.values.get(amount) else panic("an unknown amount is never shown")
      if change == -1 { "is done with {name}" } else { "adds {change} to {name}" }
    }
    :wait(group) => "finishes waiting for {try @object_name(goroutine.values.get(group))}"
    :start(_) => "starts worker {@state.workers_started + 1}"
    :finish => if goroutine.pending.is_empty() {
      "returns"
    } else {
      "returns, running its deferred calls"
    }
    :idle => idling
    :exit => "ends the program"
    :make_group(_, _) => none
    :skip | :assign(_, _) | :call(_) | :defer(_) | :branch(_) | :select(_, _) => none
  }
}

// Whether taking this case puts a value in a buffer, or takes one out.
spec fn Scene.uses_buffer(self, position: Size, case: Case) -> Bool {
  @state.channel(@state.value(position, case.channel)) is some(channel)
    and if case.direction is :send { not channel.is_closed } else { channel.queued > 0 }
}

fn Scene.event(self, move: Move) -> Event? {
  proved require @state.allows(@code, move)

  // A step is told of the goroutine that makes it, and no send or receive goes untold.
  claim if result is some(event) { event.text.starts_with("{@who(move.mover)} ") }
  claim if move.choice is (:take_case(index) | :hand_over(index, _, _)) {
    result is some(event) and event.line == @case(move.mover, index).line
  }

  // Nor does a test of a channel's length.
  claim if @state.instruction(@code, move.mover).action is :branch(branch)
      and branch.role is :length_test {
    result is not none
  }

  // **Never shown overfilled.** "Holds 1 of 2" is what the channel holds after the move.
  claim if move.choice is :take_case(index) and @uses_buffer(move.mover, @case(move.mover, index)) {
    value = @state.value(move.mover, @case(move.mover, index).channel)
    if @state.after(@code, move) returns next {
      next.channel(value) is some(channel)
        and channel.queued <= channel.capacity
        and result is some(event)
        and event.text.ends_with(", which now holds {channel.queued} of {channel.capacity}")
    }
  }

  Move { mover, choice } = move
  instruction = @state.instruction(@code, mover)
  (line, deed): (Int, Text) = match choice {
    :proceed => (instruction.line, try @describe_action(mover))
    :decide(holds) => {
      :branch(branch) = instruction.action else panic("only a branch is decided")
      if branch.role is :idle_round { return none }
      is_known = @state.goroutines[mover].values.answer(branch.test) is not none
      if is_known and branch.role is not :length_test { return none }
      (instruction.line, if holds { branch.if_holds } else { branch.if_fails })
    }
    :take_case(index) => {
      case = @case(mover, index)
      (case.line, @describe_case(mover, case))
    }
    :take_default => (instruction.line, "takes the default case")
    :hand_over(index, receiver, receiver_index) => {
      sent = @case(mover, index)
      taken = "{@who(receiver)} receives it at line {@case(receiver, receiver_index).line}"
      (sent.line, "sends on {@channel_name(mover, sent)}, and {taken}")
    }
  }

  ending = if @state.is_recovered(@code, move) { ", and panics" } else { "" }
  Event { line, text: "{@who(mover)} {deed}{ending}" }
}

// The addresses in the bodies of goroutines, as opposed to the functions that they call or defer.
fn outermost_addresses(code: [Instruction]) -> Set<Address> {
  entries: List<Address> = [0]
  workers = code.filter_map(each => if each.action is :start(entry) { entry } else { none })
  graph.reachable(entries + workers, at => flow.own_successors(code[at]))
}

// A channel's length that a goroutine has read. It's only a step of its own if it changes in the
// middle of the test that asks for it, as that of `a` can in `len(a)+len(b) == 0`.
data Reading {
  step: Size,
  reader: Int,
  line: Int,  // Its own, or that of the call that it was read in, once that has returned.
  channel: Value,
  queued: Size,
  event: Event,
}

fn Scene.reading(self, mover: Size, step: Size) -> Reading? {
  Instruction { line, action, .. } = @state.instruction(@code, mover)
  :assign(_, :queued(operand)) = action else return none
  channel = @state.value(mover, operand)
  held = try @state.channel(channel)
  name = try @object_name(channel)
  text = "{@who(mover)} finds that {name} holds {held.queued} of {held.capacity}"
  reader = @state.goroutines[mover].number
  Reading { step, reader, line, channel, queued: held.queued, event: Event { line, text } }
}

// The steps so far, with a place for each move, and the lengths that are yet to be tested.
data Telling {
  steps: List<Event?> = [],
  untested: List<Reading> = [],
  calls: Map<(Int, Address), Call> = Map(),  // By goroutine, and by where each one returns to.
}

data Call { step: Size, line: Int }

fn Telling.note_return(edit self, goroutine: Goroutine) {
  call = @calls.get((goroutine.number, goroutine.pending.last() else return)) else return
  for edit reading in @untested {
    if reading.reader == goroutine.number and reading.step >= call.step { reading.line = call.line }
  }
}

fn Telling.add(edit self, scene: Scene, mover: Size, take event: Event?) {
  if scene.reading(mover, @steps.size) is some(reading) { @untested.push(reading) }
  @steps.push(event)
  Instruction { line, action, next, .. } = scene.state.instruction(scene.code, mover)
  tester = scene.state.goroutines[mover].number
  if action is :call(_) { @calls[(tester, next)] = Call { step: @steps.size, line } }
  if not (action is :branch(branch) and branch.role is :length_test) { return }
  for reading in @untested {
    is_in_test = reading.reader == tester and reading.line >= line
    has_changed = scene.state.channel(reading.channel)?.queued != reading.queued
    if is_in_test and has_changed { @steps[reading.step] = reading.event }
  }

  @untested.retain(reading => reading.reader != tester)
}

// Whether all that's left to do from here is to compute, and perhaps to end the program. A
// stranding's schedule only leaves a goroutine there in an endless loop, which was kept for its
// exit.
fn can_only_exit(code: [Instruction], from: Address) -> Bool {
  ahead = graph.reachable([from], at => flow.successors(code[at])).map(at => copy code[at].action)
  ahead.has(:exit) and ahead.all(action => action is :exit or not flow.always_matters(action))
}

pub fn events(model: Model, schedule: Schedule) -> List<Event> {
  outermost = outermost_addresses(schedule.code)
  var telling = Telling {}
  schedule.replay((state, move) => {
    at = state.goroutines[move.mover].at
    is_inner_return = schedule.code[at].action is :finish and not outermost.has(at)
    scene = Scene { model, code: schedule.code, state }
    if is_inner_return {
      telling.note_return(state.goroutines[move.mover])
    } else {
      telling.add(scene, move.mover, scene.event(move))
    }
  })

  var found = telling.steps.filter_map(step => step)
  end = Scene { model, code: schedule.code, state: schedule.end }
  for position, goroutine in schedule.end.goroutines {
    if schedule.end.status is :running and can_only_exit(schedule.code, goroutine.at) {
      found.push(Event { line: 0, text: "{end.who(position)} {idling}" })
    }
  }

  found
}

fn Scene.wish(self, position: Size) -> Text {
  instruction = @state.instruction(@code, position)
  if instruction.action is :wait(group) {
    name = @object_name(@state.value(position, group)) else panic("it's a checked group")
    return "at line {instruction.line} for {name}"
  }

  :select(cases, _) = instruction.action else panic("nothing else can wait")
  wishes = cases.map(case => {
    verb = if case.direction is :send { "send on" } else { "receive from" }
    "to {verb} {@channel_name(position, case)}"
  })

  "at line {instruction.line} {wishes.join(" or ")}"
}

// What these goroutines are waiting for at the end of a schedule, with a line for each wish.
pub fn waits(model: Model, schedule: Schedule, waiting: [Size]) -> List<Text> {
  scene = Scene { model, code: schedule.code, state: schedule.end }
  var by_wish = Map<Text, List<Text>>()
  for position in waiting {
    by_wish.get_or_insert(scene.wish(position), []).push(scene.who(position))
  }

  by_wish.map((wish, names) => match names {
    [only] => "{only} waits forever {wish}"
    [first, second] => "{first} and {second} wait forever {wish}"
    else => "{names[0]} and {names.size - 1} others wait forever {wish}"
  })
}
