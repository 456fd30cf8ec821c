// Turns a function's syntax into instructions. A function literal that's called on the spot, or by
// `go` or `defer`, becomes part of the same code, and so does a helper that's followed. A literal
// that's passed on is a function of its own.
part expressions, helpers, outside, results, statements

import /src/code { Action, Address, Branch, Case, Formula, Operand, Rescue, Slot, Test }
import /src/flow
import /src/model { Escape, Origin }
import /src/syntax { ExpressionId, File, FunctionId, Label, VariableId }
import ./draft { Context, Draft, Frame, GroupCall, Input, Point, Spelling, Time, Timing }
import ./identity { Identity }
import ./items { Changes, Items }
import ./loop_totals
import ./rename
import ./retries { PassedOver, Retries }

// Each call of a helper gets its own copy, so helpers that call each other can grow exponentially.
const most_instructions = 200_000

pub data TooLarge {}

pub data Lowered { draft: Draft, passed_on: List<FunctionId> }

type Lowering {
  file: read File,
  draft: Draft = Draft {},
  slots: Map<VariableId, Slot> = Map(),
  sites: Map<ExpressionId, code.Site> = Map(),
  inside: List<FunctionId>,  // The declaration, and then each helper whose body is being written.
  goroutines: Int = 0,       // How many have been started, in the code so far.
  passed_on: List<FunctionId> = [],

  // Each of these is the state of one job.
  body: Body = Body {},
  items: Items = Items.new(),
  outside: Outside,
  results: Results = Results {},
  retries: Retries,
}

// What belongs to the innermost function body that's being written. Each call has its own.
data Body {
  mentions: List<Slot> = [],  // The variables that it has named, in order.
  labels: Map<Label, Address> = Map(),
  deferred: List<(Time, Time)> = [],  // The bodies of the calls that it has deferred.
  returns: List<Return> = [],         // Its return statements, if its caller is to know of them.
  copies: Map<Slot, Slot> = Map(),    // Of fields, by this call and by those that it's inside.
}

pub fn lower(file: File, id: FunctionId) -> Lowered {
  var retries = Retries {}
  loop {
    lowering = attempt(file, id, retries)
    retries = lowering.retries.next(lowering.draft)
      else return Lowered { draft: lowering.draft, passed_on: lowering.passed_on }
  }
}

fn attempt(file: File, id: FunctionId, take retries: Retries) -> Lowering {
  syntax.Function { line, declaration, .. } = file.functions[id]
  outside = Outside { first_line: line }
  var lowering = Lowering { file, inside: [declaration], outside, retries }
  body = lowering.draft.label()
  prologue = lowering.draft.label()
  lowering.draft.jump(prologue)
  lowering.draft.place(body)
  _ = lowering.function_body(id, none)

  // Only now is it known which outside values the body reads.
  lowering.draft.place(prologue)
  for (since, slot) in lowering.outside.prologue {
    lowering.draft.input(since.line, slot, since.at)
  }

  lowering.draft.emit_toward(0, :skip, body)
  lowering
}

// What a followed call's body gets from its caller. After `go` or `defer`, results are dropped.
data Caller {
  arguments: List<Given>,
  fields: List<FieldCopy> = [],
  ends_caller: Slot? = none,
  results: List<Slot> = [],
}

// A parameter that has no argument is unknown.
fn Lowering.function_body(edit self, id: FunctionId, caller: Caller?) -> List<Return> {
  if @draft.code.size > most_instructions { fail TooLarge {} }
  file = @file
  function = file.functions[id]
  outer = replace(edit @body, Body { copies: @body.copies })
  for i, parameter in function.parameters {
    given = caller?.arguments.get(i) else Given { operand: :unknown }
    @declare_parameter(function.line, parameter, given)
    if caller is none { @draft.variables[@slots[parameter]].may_follow_group = true }
  }

  for field in caller?.fields else [] { @declare_copy(function.line, field) }
  flags = List.filled_by(function.recoveries, _ => @temporary(function.line, :value(:number(0))))
  @draft.context.frames.push(Frame {
    function: id,
    ends_caller: caller?.ends_caller,
    is_followed: caller is not none,
    has_results: caller?.results.is_empty() == false,
    flags,
  })

  first_change = @items.next_deferred()
  @block(function.body)
  @items.repeat_deferred(edit @draft, first_change)
  _ = @draft.context.frames.pop()
  @draft.emit(function.last_line, :finish)
  replace(edit @body, outer).returns
}

// What's needed to get back from writing a piece of code that runs elsewhere.
data Detour { context: Context, resume: Address }

fn Lowering.begin_detour(edit self, entry: Address, take context: Context) -> Detour {
  resume = @draft.label()
  @draft.jump(resume)
  @draft.place(entry)
  Detour { context: replace(edit @draft.context, context), resume }
}

fn Lowering.end_detour(edit self, take detour: Detour) {
  if @draft.context.goroutine != detour.context.goroutine {
    @items.race_with(@draft.context.goroutine)
  }

  @draft.context = detour.context
  @draft.place(detour.resume)
}

fn Lowering.context_for(edit self, timing: Timing) -> Context {
  var context = Context { ..@draft.context, loop_start: none }
  match timing {
    :now => {}
    :concurrent => {
      @goroutines += 1
      context.goroutine = @goroutines
      context.frames.clear()
      context.is_deferred = false
    }
    :deferred => {
      context.is_deferred = true

      // Every round's deferred call would see the last round's variables.
      if @draft.context.loop_start is some(start) {
        context.stale = (context.stale?.0 else start, @draft.now())
      }
    }
  }

  context
}

// Returns the results of a call that's followed, and none of any other.
fn Lowering.call(edit self, id: ExpressionId, timing: Timing) -> List<Operand> {
  file = @file
  line = file.expressions[id].line
  :call(callee, argument_ids) = file.expressions[id].form else {
    @discard(id)
    return []
  }

  if callee is :helper(helper) { return @call_helper(id, helper, argument_ids, timing) }
  if callee is :other(function) {
    @escape(function, "is used in `{file.expressions[function].text}`")
    for argument_id in argument_ids {
      argument = @argument(argument_id)
      @pass(argument, function, timing)
    }

    return []
  }

  if timing is :now and callee is not :literal(_) {
    var arguments = List<Operand>()
    for argument in argument_ids { arguments.push(@amount(argument)) }
    @operate(line, callee, arguments)
    return []
  }

  var given = List<Given>()
  for i, argument_id in argument_ids {
    if callee is :literal(_) {
      argument = @argument(argument_id)
      given.push(@hand_over(argument))
    } else if callee is :group(_, _) and i == 0 {
      group = @amount(argument_id)
      given.push(Given { operand: :slot(@temporary(line, :value(group))) })
    } else {
      given.push(Given { operand: @snapshot(argument_id) })
    }
  }

  @enter(id, callee, given, timing)
}

// Writes a call whose arguments have been worked out, with its own copy of the body.
fn Lowering.enter(
  edit self,
  id: ExpressionId,
  callee: syntax.Callee,
  arguments: [Given],
  timing: Timing,
) -> List<Operand> {
  line = @file.expressions[id].line
  var caller = Caller { arguments }, returns = List<Return>()
  if callee is :literal(function) { caller.fields = @copy_fields(function, arguments) }
  if timing is :now and callee is :literal(function) {
    caller.ends_caller = @temporary(line, :value(:number(0)))
    caller.results = @declare_results(id, function)
  }

  entry = @draft.label()
  @draft.emit(line, match timing {
    :now => :call(entry)
    :concurrent => :start(entry)
    :deferred => :defer(entry)
  })

  body_start = @draft.now()
  var context = @context_for(timing)
  if @inside is [_, .., helper] { context.helper = @file.functions[helper].name }
  detour = @begin_detour(entry, context)
  if callee is :literal(function) {
    returns = @function_body(function, caller)
    @end_returns(line, returns, caller.results)
  } else {
    for argument in arguments { _ = @reread(argument.operand) }
    @operate(line, callee, arguments.map(argument => argument.operand))
    @draft.emit(line, :finish)
  }

  if timing is :deferred { @body.deferred.push((body_start, @draft.now())) }
  @end_detour(detour)
  if caller.ends_caller is some(slot) and @draft.variables[slot].written is not none {
    @finish_if(line, slot)
  }

  :literal(function) = callee else return []
  @known_results(function, returns, caller.results)
}

fn Lowering.finish_if(edit self, line: Int, slot: Slot) {
  otherwise = @draft.label()
  @draft.emit(line, :branch(Branch { test: :is_true(:slot(slot)), otherwise }))
  @draft.emit(line, :finish)
  @draft.place(otherwise)
}

// A Goexit ends all of its goroutine's calls. A panic ends them as far as one that recovers, or
// else it ends the program.
fn Lowering.unwind(edit self, line: Int, is_panic: Bool) {
  if not is_panic { return @end_calls(line, 0) }
  rescuer = @draft.context.frames.find_last_where(frame => frame.recoveries > 0)
    else return @draft.emit(line, :exit)
  @recover(line, rescuer)
}

fn Lowering.recover(edit self, line: Int, rescuer: Size) {
  frame = copy @draft.context.frames[rescuer]
  @results.rescuers.put(frame.function)
  @let_out_named(frame)
  @end_calls(line, rescuer + 1)
}

// Ends the innermost call, and the caller of each from this depth on.
fn Lowering.end_calls(edit self, line: Int, depth: Size) {
  for slot in @draft.context.frames[depth..].filter_map(frame => frame.ends_caller) {
    @draft.note_write(line, slot)
    @draft.emit(line, :assign(slot, :value(:number(1))))
  }

  @draft.emit(line, :finish)
}

// Emits an action, with a way on for each call that could recover if it panics.
fn Lowering.step(edit self, line: Int, action: Action) {
  at = @draft.current
  @draft.emit(line, action)
  if not flow.may_panic(action) { return }
  for depth in reverse 0..@draft.context.frames.size {
    Frame { flags, recoveries, .. } = copy @draft.context.frames[depth]
    if recoveries == 0 { continue }
    next = @draft.label()
    rescues = flags[..recoveries].map(flag => Rescue { flag, next })
    @draft.code[at].rescues.append(rescues)
    detour = @begin_detour(next, @draft.context)
    @recover(line, Size(depth))
    @end_detour(detour)
  }
}

fn Lowering.operate(edit self, line: Int, callee: syntax.Callee, arguments: [Operand]) {
  if callee is :group(method, is_known) and arguments[0] is :slot(slot) {
    is_passed_on = @draft.context.passed_on is not none
    at = @draft.current
    @draft.group_calls.push(GroupCall { slot, method, is_known, is_passed_on, at, line })
  }

  @step(line, match callee {
    :close => :close(arguments[0])
    :group(:add, _) => :add(arguments[0], arguments[1])
    :group(:done, _) => :add(arguments[0], :number(-1))
    :group(:wait, _) => :wait(arguments[0])
    :literal(_) | :helper(_) | :other(_) => panic("not a built-in operation")
  })
}

// A function value may be called at any time and by anyone. Its body is written where nothing leads
// to it, just to learn which of this function's variables it uses.
fn Lowering.pass_on(edit self, id: FunctionId) {
  if @draft.context.passed_on is none { @passed_on.push_unique(id) }
  entry = @draft.label()
  var context = @context_for(:concurrent)
  escape = Escape { line: @file.functions[id].line, how: "is used by a function value" }
  context.passed_on = (@draft.now(), escape)
  detour = @begin_detour(entry, context)
  _ = @function_body(id, none)
  @end_detour(detour)
}
