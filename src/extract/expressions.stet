part of lower

const deepest_nesting = 2000

// A variable of an enclosing function is outside this one.
fn Lowering.slot_of(edit self, variable: VariableId) -> Slot {
  if @slots.get(variable) is some(slot) { return slot }
  file = @file
  slot = @declare_outside(@as_written(file.variable_names[variable], []))
  @draft.variables[slot].may_follow_group = true
  @slots[variable] = slot
  slot
}

// Reads an operand again, in the code that's being written now.
fn Lowering.reread(edit self, operand: Operand) -> Operand {
  if operand is :slot(slot) { @draft.read(slot) } else { operand }
}

// Declares a variable that's about to be given this value.
fn Lowering.declare(edit self, name: Str, line: Int, formula: Formula) -> Slot {
  slot = @draft.declare(name, line)
  if formula is :value(:slot(from)) {
    @draft.variables[slot].identity = @draft.variables[from].identity
    if @draft.variables[from].name == name {
      @draft.variables[slot].argument = @draft.variables[from].argument  // As in `job := job`.
      @draft.variables[slot].assigned = @draft.variables[from].assigned
    }
  }

  slot
}

fn Lowering.temporary(edit self, line: Int, formula: Formula) -> Slot {
  slot = @declare("", line, formula)
  @draft.emit(line, :assign(slot, formula))
  slot
}

fn Lowering.operand(edit self, id: ExpressionId) -> Operand {
  formula = @formula(id)
  if formula is :value(operand) { return operand }
  :slot(@temporary(@file.expressions[id].line, formula))
}

// An operand that later assignments can't change.
fn Lowering.snapshot(edit self, id: ExpressionId) -> Operand {
  formula = @formula(id)
  if formula is :value(operand) and (operand is not :slot(_) or @is_result(operand)) {
    return operand
  }

  :slot(@temporary(@file.expressions[id].line, formula))
}

// An operand that's used as a number. An unknown one is named by its text, so that two uses of
// `runtime.NumCPU()` can be the same count. Two receives never are.
fn Lowering.amount(edit self, id: ExpressionId) -> Operand {
  first_mention = @body.mentions.size
  operand = @operand(id)
  if operand is not :unknown { return operand }
  file = @file
  syntax.Expression { line, text, form } = file.expressions[id]
  if form is :receive(_) {
    received = @draft.declare(text)
    @draft.input(line, received)
    return :slot(received)
  }

  slot = @outside_slot(text, copy @body.mentions[first_mention..])
  @draft.read(slot)
}

fn Lowering.discard(edit self, id: ExpressionId) { _ = @formula(id) }

// Evaluates an expression whose value goes where the model can't follow.
fn Lowering.escape(edit self, id: ExpressionId, how: Str) {
  operand = @operand(id)
  @draft.escape(operand, @file.expressions[id].line, how)
}

// An argument that has been evaluated. For `&x`, the operand is x's.
data Argument { id: ExpressionId, operand: Operand, mentions: List<Slot> }

fn Lowering.argument(edit self, id: ExpressionId) -> Argument {
  evaluated = if @file.expressions[id].form is :address(inner) { inner } else { id }
  first_mention = @body.mentions.size
  operand = @operand(evaluated)
  Argument { id, operand, mentions: @body.mentions[first_mention..] }
}

// Passes an argument to an unknown function. If that gets a variable's address, it's taken to set
// the variable during the call, as json.Unmarshal does, and not to keep the address.
fn Lowering.pass(edit self, argument: Argument, to: ExpressionId, timing: Timing) {
  file = @file
  Argument { id, operand, mentions } = argument
  line = file.expressions[id].line
  @draft.escape(operand, line, "is passed to `{file.expressions[to].text}`")
  :address(inner) = file.expressions[id].form else return
  syntax.Expression { text, form, .. } = file.expressions[inner]
  if form is :item(_) { @change_item(line, text, mentions, timing) }
  if operand is :slot(slot) and form is (:variable(_) | :field(_)) {
    @change_item(line, "{text}[]", mentions, timing)
    @draft.note_write(line, slot)
    @draft.forget(line, slot)

    // After `go` or `defer`, the call comes at a time that the model doesn't have.
    if timing is not :now { @draft.variables[slot].is_untracked = true }
  }
}

fn Lowering.keep_address(
  edit self,
  line: Int,
  of: ExpressionId,
  operand: Operand,
  mentions: [Slot],
) {
  @draft.escape(operand, line, "has its address taken")
  file = @file
  slot = match (file.expressions[of].form, operand) {
    (:variable(_), :slot(variable)) => variable
    (:item(_), _) => @outside_slot(file.expressions[of].text, mentions)
    else => return
  }

  @draft.variables[slot].is_untracked = true
}

// Emits whatever the expression does, and returns its value.
fn Lowering.formula(edit self, id: ExpressionId) -> Formula {
  max_depth deepest_nesting

  file = @file
  expression = file.expressions[id]
  line = expression.line
  first_mention = @body.mentions.size
  match expression.form {
    :number(number) => return :value(:number(number))
    :nil => return :value(:nil)
    :failure(inner) => {
      if not @draft.context.frames.any(frame => frame.has_results) { return @formula(inner) }
      @escape(inner, "is returned")
      return :value(:not_nil)
    }
    :variable(variable) => {
      slot = @slot_of(variable)
      return @mention(slot)
    }
    :field(parts) => {
      for part in parts { @escape(part, "is used in `{expression.text}`") }
      slot = @outside_slot(expression.text, copy @body.mentions[first_mention..])
      return @mention(slot)
    }
    :group_field(name, parts) => {
      for part in parts { @escape(part, "is used in `{name}`") }
      slot = @group_slot(name, copy @body.mentions[first_mention..])
      return @mention(slot)
    }
    :boxed(inner) => return :boxed(@operand(inner))
    :length(of) => return :length(@amount(of))
    :capacity(of) => return :capacity(@operand(of))
    :arithmetic(operator, left, right) => {
      first = @amount(left)
      return :arithmetic(operator, first, @amount(right))
    }
    :compare(_, _, _) | :negation(_) | :both(_, _) | :either(_, _) => return :value(@truth(id))
    :list(length, parts) => {
      size = @amount(length)
      for part in parts { @escape(part, "is used in `{expression.text}`") }

      // Go would panic on a negative length, which small counts can give where real ones don't.
      return :arithmetic(:greatest, size, :number(0))
    }
    :make_channel(capacity) => {
      size = @amount(capacity)
      slot = @draft.declare("")
      site = @site_of(id)
      @step(line, :make_channel(slot, site, size))
      return :value(:slot(slot))
    }
    :make_group => {
      slot = @draft.declare("")
      site = @site_of(id)
      @draft.emit(line, :make_group(slot, site))
      return :value(:slot(slot))
    }
    :receive(from) => {
      channel = @operand(from)
      @receive(from, channel, ok: none)

      // Each receive gives another value, so `(<-c).jobs` is never the same count twice.
      received = @draft.declare("", line)
      @body.mentions.push(received)
    }
    :address(of) => {
      operand = @operand(of)
      @keep_address(line, of, operand, copy @body.mentions[first_mention..])
    }
    :closure(function) => @pass_on(function)
    :call(_, _) => {
      results = @call(id, :now)
      first = results.first() else return :value(:unknown)
      for lost in results[1..] { @draft.escape(lost, line, "is used in `{expression.text}`") }
      return :value(first)
    }
    :result(call, position) => {
      if position == 0 {
        results = @call(call, :now)
        @results.of_calls[call] = results
      }

      results = @results.of_calls.get(call) else panic("the first result has made the call")
      return :value(results.get(position) else :unknown)
    }
    :item(parts) | :other(parts) => for part in parts {
      @escape(part, "is used in `{expression.text}`")
    }
  }

  :value(:unknown)
}

fn Lowering.receive(edit self, source: ExpressionId, channel: Operand, ok: Slot?) {
  file = @file
  syntax.Expression { line, text, .. } = file.expressions[source]
  next = @draft.label()
  @draft.emit(line, :select([Case { direction: :receive, channel, next, ok, line, text }], none))
  @draft.place(next)
}

fn Lowering.site_of(edit self, id: ExpressionId) -> code.Site {
  if @sites.get(id) is some(site) { return site }
  site = @draft.origins.size
  file = @file
  syntax.Expression { line, text, form } = file.expressions[id]
  is_channel = form is :make_channel(_)
  @draft.origins.push(Origin { name: text, line, is_channel, helper: @draft.context.helper })
  @sites[id] = site
  site
}

// The value of a condition, as 1 or 0.
fn Lowering.truth(edit self, id: ExpressionId) -> Operand {
  slot = @draft.declare("")
  (yes, no, end) = (@draft.label(), @draft.label(), @draft.label())
  @condition(id, yes, no)
  for (label, number) in [(yes, 1), (no, 0)] {
    @draft.place(label)
    @draft.emit_toward(@file.expressions[id].line, :assign(slot, :value(:number(number))), end)
  }

  @draft.place(end)
  :slot(slot)
}

// Goes to `yes` if the expression is true, and to `no` if it isn't.
fn Lowering.condition(edit self, id: ExpressionId, yes: Address, no: Address) {
  max_depth deepest_nesting

  file = @file
  expression = file.expressions[id]
  (test, is_negated): (Test, Bool) = match expression.form {
    :number(number) => return @draft.jump(if number != 0 { yes } else { no })
    :negation(inner) => return @condition(inner, no, yes)
    :both(left, right) | :either(left, right) => {
      rest = @draft.label()
      if expression.form is :both(_, _) {
        @condition(left, rest, no)
      } else {
        @condition(left, yes, rest)
      }

      @draft.place(rest)
      return @condition(right, yes, no)
    }
    :compare(comparison, left, right) => {
      first = @compared(left)
      second = @compared(right)
      @comparison(comparison, first, second)
    }
    else => {
      operand = @operand(id)
      (:is_true(@steady(operand)), false)
    }
  }

  (next, otherwise) = if is_negated { (no, yes) } else { (yes, no) }
  if_holds = "finds that `{expression.text}` is {not is_negated}"
  if_fails = "finds that `{expression.text}` is {is_negated}"
  @draft.emit_toward(expression.line, :branch(Branch { test, otherwise, if_holds, if_fails }), next)
}

fn Lowering.compared(edit self, id: ExpressionId) -> Operand {
  :failure(inner) = @file.expressions[id].form else return @amount(id)
  @discard(inner)
  :not_nil
}

// Returns a test, and whether the comparison is its opposite.
fn Lowering.comparison(
  self,
  comparison: syntax.Comparison,
  left: Operand,
  right: Operand,
) -> (Test, Bool) {
  match comparison {
    :equal | :not_equal => {
      test: Test = match (left, right) {
        (:nil, other) | (other, :nil) => :is_nil(@steady(other))
        else => :equal(left, right)
      }

      (test, comparison is :not_equal)
    }
    :less => (:less(left, right), false)
    :greater_or_equal => (:less(left, right), true)
    :greater => (:less(right, left), false)
    :less_or_equal => (:less(right, left), true)
  }
}

// The machine remembers how a test of a slot went, which would be wrong for one that may change.
fn Lowering.steady(self, operand: Operand) -> Operand {
  :slot(slot) = operand else return operand
  variable = @draft.variables[slot]
  if variable.is_outside and not variable.is_group_field() { :unknown } else { operand }
}
