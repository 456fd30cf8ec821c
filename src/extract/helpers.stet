// Follows calls into the functions of the same file.
part of lower

// A function value's calls are followed in its own model, where it has no local channel of ours.
fn Lowering.should_follow(
  edit self,
  call: ExpressionId,
  helper: syntax.Helper,
  arguments: [Argument],
) -> Bool {
  if @inside.has(helper.function) or @draft.context.passed_on is not none { return false }
  file = @file
  function = file.functions[helper.function]
  if @retries.to_follow.has(call) or function.results.any(result => result.is_channel) {
    return true
  }

  var doubtful = List<PassedOver>(), given_groups = List<Slot>()
  for i, argument in arguments {
    :slot(slot) = argument.operand else continue
    if file.expressions[argument.id].form is :address(_) { continue }
    if @draft.channels.has(slot) or @draft.groups.has(slot) { return true }
    doubtful.push(PassedOver { call, slot, is_channel: function.channel_parameters.has(i) })
    if function.group_parameters.has(i) { given_groups.push(slot) }
  }

  // Only the helper's own calls can show whether a wait group from outside counts as a local one.
  if not given_groups.is_empty() and not @retries.not_to_follow.has(call) {
    @retries.on_trial.get_or_insert(call, []).append(given_groups)
    return true
  }

  @retries.passed_over.append(doubtful)
  false
}

// What a followed call's parameter gets. Later assignments can't change it.
data Given { operand: Operand, spelling: Spelling? = none }

fn Lowering.hand_over(edit self, argument: Argument) -> Given {
  file = @file
  syntax.Expression { line, text, form } = file.expressions[argument.id]
  has_name =
    form is not (:receive(_) | :result(_, _) | :closure(_)) and not syntax.is_shortened(text)
  spelling: Spelling? = if has_name { @spell(text, argument.mentions) } else { none }
  var operand = argument.operand
  if form is :address(inner) {
    @keep_address(line, inner, operand, argument.mentions)
    operand = :unknown
  } else if operand is :unknown and has_name {
    slot = @outside_slot(text, argument.mentions)
    operand = @draft.read(slot)
  }

  if operand is :slot(_) { operand = :slot(@temporary(line, :value(operand))) }
  Given { operand, spelling }
}

fn Lowering.declare_parameter(edit self, line: Int, parameter: VariableId, given: Given) {
  operand = @reread(given.operand)
  @store(line, :declare(parameter), :value(operand))
  slot = @slot_of(parameter)
  @draft.variables[slot].argument = given.spelling
}

// A field of a struct that's passed by value, and what it held when the call was made.
data FieldCopy { field: Slot, value: Slot }

fn Lowering.copy_fields(edit self, id: FunctionId, arguments: [Given]) -> List<FieldCopy> {
  file = @file
  function = file.functions[id]
  var copies = List<FieldCopy>()
  for copied in function.copied {
    spelling = arguments.get(copied.parameter)?.spelling else continue

    // The fields are read by the caller, so the parameter needs a stand-in.
    parameter = function.parameters[copied.parameter]
    stand_in = @draft.declare(file.variable_names[parameter])
    @draft.variables[stand_in].argument = spelling
    @slots[parameter] = stand_in
    first_mention = @body.mentions.size
    operand = @operand(copied.field)
    @body.mentions.truncate(first_mention)
    :slot(field) = operand else continue
    copies.push(FieldCopy { field, value: @temporary(function.line, :value(operand)) })
  }

  copies
}

fn Lowering.declare_copy(edit self, line: Int, copied: FieldCopy) {
  value: Formula = :value(@draft.read(copied.value))
  own = @declare(copy @draft.variables[copied.field].name, line, value)
  @draft.variables[own].is_outside = true
  @draft.variables[own].assigned = @draft.variables[copied.field].assigned
  @draft.variables[own].last_set = @draft.variables[copied.field].last_set
  @draft.emit(line, :assign(own, value))
  @draft.copied_from[own] = copied.field
  @body.copies[copied.field] = own
}

fn Lowering.call_helper(
  edit self,
  call: ExpressionId,
  helper: syntax.Helper,
  argument_ids: [ExpressionId],
  timing: Timing,
) -> List<Operand> {
  var receiver = List<Argument>(), arguments = List<Argument>()
  first_mention = @body.mentions.size
  if helper.receiver is some(id) { receiver.push(@argument(id)) }
  for id in argument_ids { arguments.push(@argument(id)) }
  if not @should_follow(call, helper, receiver + arguments) {
    // It has to mention just what any other call would, to be the same count.
    @body.mentions.truncate(first_mention)
    @escape(helper.name, "is used in `{@file.expressions[helper.name].text}`")
    @body.mentions += arguments.flat_map(argument => argument.mentions)
    for argument in arguments { @pass(argument, helper.name, timing) }
    return []
  }

  // A call that wouldn't compile may have too few arguments.
  extras = arguments.split_off(min(helper.first_extra else arguments.size, arguments.size))
  var given = List<Given>()
  for argument in receiver + arguments { given.push(@hand_over(argument)) }
  for extra in extras { @pass(extra, helper.name, timing) }
  if helper.first_extra == arguments.size {
    given.push(Given { operand: if extras.is_empty() { :nil } else { :number(extras.size) } })
  }

  @inside.push(helper.function)
  results = @enter(call, :literal(helper.function), given, timing)
  _ = @inside.pop()
  results
}
