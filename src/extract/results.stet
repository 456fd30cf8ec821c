// Carries what a followed call returns back to its caller.
part of lower

// What has been seen of calls that are over, and is needed to work out their results.
data Results {
  of_calls: Map<ExpressionId, List<Operand>> = Map(),  // Of each that has several, last time.
  deferring: Set<FunctionId> = Set(),                  // The functions that have deferred any call.
  rescuers: Set<FunctionId> = Set(),                   // Those that have recovered from a panic.
}

// A return statement of a followed call. It jumps to `label`, where the results are set. That's
// outside any loop, since a loop that's summed up forgets what's set in it.
data Return { label: Address, line: Int, values: List<Formula> }

// `return f()` has only one value, however many results f has, if f isn't followed.
fn Return.value(self, position: Size) -> Formula { @values.get(position) else :value(:unknown) }

// Each starts as its zero value, which is what a recovered panic leaves.
fn Lowering.declare_results(edit self, call: ExpressionId, function: FunctionId) -> List<Slot> {
  file = @file
  syntax.Expression { line, text, .. } = file.expressions[call]
  var slots = List<Slot>()
  for result in file.functions[function].results {
    zero = @returned(result, result.zero)
    slot = @draft.declare(text, line)
    @draft.variables[slot].is_result = true
    @draft.emit(line, :assign(slot, zero))
    slots.push(slot)
  }

  slots
}

fn Lowering.is_result(self, operand: Operand) -> Bool {
  operand is :slot(slot) and @draft.variables[slot].is_result
}

// As much of this value as a caller may know.
fn Lowering.returned(edit self, result: syntax.Result, id: ExpressionId) -> Formula {
  if not result.is_opaque { return @formula(id) }
  operand = @operand(id)
  @draft.escape(operand, @file.expressions[id].line, "is returned")

  // A local wait group has just been reported, so a wait for it mustn't look like another's.
  is_group = operand is :slot(slot) and @draft.groups.has(slot)
  :value(if operand is :nil or @is_result(operand) or is_group { operand } else { :unknown })
}

fn Lowering.finish(edit self, line: Int, ids: [ExpressionId]) {
  file = @file
  frame = @draft.context.frames.last() else panic("a statement is in a function")
  results = file.functions[frame.function].results
  @let_out_named(frame)
  if not frame.is_followed or not 1 <= ids.size <= results.size {
    for id in ids { @escape(id, "is returned") }
    return @draft.emit(line, :finish)
  }

  var values = List<Formula>()
  for i, id in ids {
    value = @returned(results[i], id)
    can_wait = value is :value(_)
      or ids[i + 1..].all(
        later => file.expressions[later].form is (:number(_) | :nil | :variable(_))
      )
    values.push(if can_wait { value } else { :value(:slot(@temporary(line, value))) })
  }

  label = @draft.label()
  @draft.jump(label)
  @body.returns.push(Return { label, line, values })
}

// A named result that the caller won't know lets out all that it's given, even by a deferred call.
fn Lowering.let_out_named(edit self, frame: Frame) {
  file = @file
  for result in file.functions[frame.function].results {
    if result.variable is some(variable) and (result.is_opaque or not frame.is_followed) {
      @escape(variable, "is returned")
    }
  }
}

fn Lowering.is_unknown(self, value: Formula) -> Bool {
  value is :value(:unknown)
    or flow.reads(:assign(0, value)).any(slot => @draft.variables[slot].may_be_stale())
}

// Where a result is unknown, it may turn out to be a count, as any other call's may.
fn Lowering.end_returns(edit self, call_line: Int, returns: [Return], results: [Slot]) {
  var inputs = results.map(slot => Input { at: [], slot, known_from: @draft.current })
  for each in returns {
    @draft.place(each.label)
    for i, slot in results {
      is_unknown = @is_unknown(each.value(i))
      if is_unknown { inputs[i].at.push(@draft.current) }
      @draft.emit(if is_unknown { call_line } else { each.line }, :assign(slot, each.value(i)))
    }

    @draft.emit(each.line, :finish)
  }

  @draft.inputs.append(inputs.filter(input => not input.at.is_empty()))
}

// What the caller has, once the call has returned.
fn Lowering.known_results(
  edit self,
  function: FunctionId,
  returns: [Return],
  slots: [Slot],
) -> List<Operand> {
  file = @file
  var operands = List<Operand>()
  for i, slot in slots {
    result = file.functions[function].results[i]
    var is_known =
      @results.rescuers.has(function) or returns.any(each => not @is_unknown(each.value(i)))

    if @set_late(function, result) is some(named) {
      value: Formula = :value(:slot(named))
      is_known = not result.is_opaque and not @is_unknown(value)
      @draft.inputs.retain(input => input.slot != slot)
      @draft.emit(file.functions[function].last_line, :assign(slot, value))
    }

    if not is_known { @draft.variables[slot].name = "" }  // The caller may give a count this name.
    operands.push(if is_known { :slot(slot) } else { :unknown })
  }

  operands
}

// The variable of a named result, if a return statement may not have the last word on it.
fn Lowering.set_late(self, function: FunctionId, result: syntax.Result) -> Slot? {
  if not @results.deferring.has(function) { return none }
  :variable(id) = @file.expressions[try result.variable].form else panic("a name is a variable")
  slot = @slots.get(id) else panic("a body begins by declaring its results")
  variable = @draft.variables[slot]
  if variable.is_written_by_defer or variable.is_untracked or @results.rescuers.has(function) {
    slot
  } else {
    none
  }
}

// A result that turns out to be a count is named after the variable that it's given to.
fn Lowering.name_result(edit self, value: Formula, target: syntax.Target) {
  :value(:slot(slot)) = value else return
  if @draft.variables[slot].is_result and @name_of(target) is some(name) {
    @draft.variables[slot].name = name
  }
}
