part of lower

fn Lowering.block(edit self, block: [syntax.StatementId]) {
  max_depth deepest_nesting

  file = @file
  var earlier: Changes? = none
  for at, id in block {
    begins_run = at == 0 or not is_straight(file.statements[block[at - 1]])
    if begins_run and @leads_to_end(block[at..]) { earlier = @items.latest }
    @statement(file.statements[id])
    if not is_straight(file.statements[id]) and earlier.take() is some(changes) {
      @items.latest = changes
    }
  }
}

// Whether these statements go straight on to end the function. If so, what they change can't affect
// the code that's written after them.
fn Lowering.leads_to_end(self, statements: [syntax.StatementId]) -> Bool {
  if @draft.context.goroutine != 0 or @draft.context.frames.size > 1 { return false }
  end = statements.first_where(id => not is_straight(@file.statements[id])) else return false
  @file.statements[end].kind is (:finish(_) | :exit)
}

fn is_straight(statement: syntax.Statement) -> Bool {
  statement.kind is (:evaluate(_) | :assign(_, _))
}

fn Lowering.address_of(edit self, label: Label) -> Address {
  if @body.labels.get(label) is some(address) { return address }
  address = @draft.label()
  @body.labels[label] = address
  address
}

fn Lowering.statement(edit self, statement: syntax.Statement) {
  line = statement.line
  match statement.kind {
    :evaluate(id) => _ = @call(id, :now)
    :assign(targets, values) => @assign(line, targets, values)
    :select(clauses, fallback) => @select(line, clauses, fallback)
    :go(call) => _ = @call(call, :concurrent)
    :defer(call, recovers) => {
      _ = @call(call, :deferred)
      innermost = @draft.context.frames.size - 1
      frame = copy @draft.context.frames[innermost]
      @results.deferring.put(frame.function)
      if recovers {
        @draft.emit(line, :assign(frame.flags[frame.recoveries], :value(:number(1))))
        @draft.context.frames[innermost].recoveries += 1
      }
    }
    :choose(condition, then, otherwise) => {
      (yes, no, end) = (@draft.label(), @draft.label(), @draft.label())
      @condition(condition, yes, no)
      @draft.place(yes)
      @block(then)
      @draft.jump(end)
      @draft.place(no)
      @block(otherwise)
      @draft.place(end)
    }
    :repeat(repeat) => @repeat(line, repeat)
    :range(range) => if range.kind is :channel { @drain(line, range) } else { @count(line, range) }
    :label(label) => {
      address = @address_of(label)
      @draft.place(address)
    }
    :jump(label) => {
      address = @address_of(label)
      @draft.note_repeated_defers(address, @body.deferred)
      @draft.jump(address)
    }
    :finish(results) => @finish(line, results)
    :unwind(is_panic) => @unwind(line, is_panic)
    :exit => @draft.emit(line, :exit)
  }
}

fn Lowering.assign(edit self, line: Int, targets: [syntax.Target], values: [ExpressionId]) {
  file = @file
  var formulas = List<Formula>(), identities = List<Identity>()
  for value in values {
    first_mention = @body.mentions.size
    formulas.push(if values.size == 1 { @formula(value) } else { :value(@snapshot(value)) })
    identities.push(@identify(file.expressions[value].text, first_mention))
  }

  for i, target in targets {
    if @sites.get(values[i]) is some(site) and @name_of(target) is some(name) {
      @draft.origins[site].name = name
    }

    @name_result(formulas[i], target)
    @store(line, target, formulas[i])
    if file.expressions[values[i]].form is (:number(_) | :address(_) | :item(_) | :other([_, ..])) {
      @declared_as(target, identities[i])
    }
  }
}

fn Lowering.name_of(self, target: syntax.Target) -> Text? {
  match target {
    :blank => none
    :declare(variable) | :renew(variable) => @file.variable_names[variable]
    :existing(id) => @file.expressions[id].text
  }
}

// Evaluates what's assigned to. Setting `xs[i]` or `*p` changes what `xs` or `p` holds.
fn Lowering.place(edit self, id: ExpressionId) -> Formula {
  file = @file
  syntax.Expression { line, text, form } = file.expressions[id]
  :item(parts) = form else return @formula(id)
  first_mention = @body.mentions.size
  var operands = List<Operand>()
  for part in parts { operands.push(@operand(part)) }
  for operand in operands { @draft.escape(operand, line, "is used in `{text}`") }
  @change_item(line, text, copy @body.mentions[first_mention..])
  if operands[0] is :slot(whole) { @draft.note_change(line, whole) }
  :value(:unknown)
}

fn Lowering.store(edit self, line: Int, target: syntax.Target, formula: Formula) {
  file = @file
  slot = match target {
    :blank => return
    :declare(variable) => {
      new = @declare(file.variable_names[variable], line, formula)
      @slots[variable] = new
      new
    }
    :renew(variable) => {
      renewed = @slot_of(variable)
      @draft.note_renewal(renewed)
      renewed
    }
    :existing(id) => {
      place = @place(id)
      if not (place is :value(:slot(local)) and not @draft.variables[local].is_outside) {
        if formula is :value(operand) {
          @draft.escape(operand, line, "is stored in `{file.expressions[id].text}`")
        }
      }

      :value(:slot(existing)) = place else return
      @draft.note_write(line, existing)
      @draft.variables[existing].assigned = @draft.current
      existing
    }
  }

  if formula is not :value(:unknown) and not @draft.variables[slot].is_outside {
    @draft.emit(line, :assign(slot, formula))
  } else if target is :declare(_) {
    @draft.input(line, slot)
  } else {
    @draft.forget(line, slot)
  }
}

fn Lowering.select(edit self, line: Int, clauses: [syntax.Clause], fallback: syntax.Block?) {
  if clauses.is_empty() and fallback is none { return @draft.emit(line, :idle) }
  var cases = List<Case>()
  for clause in clauses {
    channel = @operand(clause.channel)
    if clause.sent is some(sent) { @escape(sent, "is sent over a channel") }
    ok: Slot? = if clause.targets.size == 2 { @draft.declare("") } else { none }
    text = copy @file.expressions[clause.channel].text
    next = @draft.label()
    cases.push(Case { direction: clause.direction, channel, next, ok, line: clause.line, text })
  }

  (otherwise, end) = (@draft.label(), @draft.label())
  @step(line, :select(cases, if fallback is none { none } else { otherwise }))
  for i, clause in clauses {
    @draft.place(cases[i].next)
    if clause.targets.first() is some(target) { @store(clause.line, target, :value(:unknown)) }
    if cases[i].ok is some(ok) { @store(clause.line, clause.targets[1], :value(:slot(ok))) }
    @block(clause.body)
    @draft.jump(end)
  }

  @draft.place(otherwise)
  if fallback is some(body) { @block(body) }
  @draft.place(end)
}

data OpenLoop { head: Address, body: Address, end: Address, outer: Context }

fn Lowering.begin_loop(edit self) -> OpenLoop {
  (head, body, end) = (@draft.label(), @draft.label(), @draft.label())
  outer = @draft.context
  @draft.context.is_repeated = true
  @draft.context.loop_start = outer.loop_start else @draft.now()
  @items.begin_loop(@draft.now())
  @draft.place(head)
  OpenLoop { head, body, end, outer }
}

fn Lowering.end_loop(edit self, take open: OpenLoop) {
  @draft.jump(open.head)
  @draft.place(open.end)
  @draft.context = open.outer
  @items.end_loop()
}

fn Lowering.repeat(edit self, line: Int, repeat: syntax.Loop) {
  open = @begin_loop()
  test_start = @draft.current
  @condition(repeat.condition, open.body, open.end)
  @draft.place(open.body)
  body_start = @draft.current
  @block(repeat.body)
  @block(repeat.post)
  is_counted = @draft.note_loop_tests(test_start, body_start)
  @end_loop(open)
  if not is_counted { loop_totals.sum_up(edit @draft, line) }
}

// Branches on whether a range has another item.
fn Lowering.ask_for_more(edit self, line: Int, range: syntax.Range, test: Test, open: OpenLoop) {
  over = @file.expressions[range.over].text
  (if_holds, if_fails) = ("finds more in `{over}`", "finds no more in `{over}`")
  branch = Branch { test, otherwise: open.end, if_holds, if_fails }
  @draft.emit_toward(line, :branch(branch), open.body)
  @draft.place(open.body)
}

// A range over a channel.
fn Lowering.drain(edit self, line: Int, range: syntax.Range) {
  channel = @snapshot(range.over)
  open = @begin_loop()
  ok = @draft.declare("")
  @receive(range.over, channel, ok)
  @ask_for_more(line, range, :is_true(:slot(ok)), open)
  @store(line, range.key, :value(:unknown))
  @block(range.body)
  @end_loop(open)
}

// A range over anything else, which has a round for each item.
fn Lowering.count(edit self, line: Int, range: syntax.Range) {
  file = @file
  text = file.expressions[range.over].text
  first_mention = @body.mentions.size
  over = @amount(range.over)
  whole = @identify(text, first_mention)
  changes = @items.changes_to(@spell("{text}[]", @body.mentions[first_mention..]))
  @draft.escape(over, line, "is ranged over in a way that isn't understood")
  var rounds = @temporary(line, if range.kind is :integer { :value(over) } else { :length(over) })
  if range.kind is :other { @draft.untyped_rounds.put(rounds) }

  // A string has a round for each rune, which may be fewer than its length.
  if range.kind is :text {
    runes = @outside_slot("[]rune({text})", copy @body.mentions[first_mention..])
    operand = @draft.read(runes)
    rune_count = @temporary(line, :length(operand))
    rounds = @temporary(line, :arithmetic(:least, :slot(rounds), :slot(rune_count)))
  }

  index = @temporary(line, :value(:number(0)))
  open = @begin_loop()
  @draft.loop_tests[@draft.current] = @draft.current
  @ask_for_more(line, range, :less(:slot(index), :slot(rounds)), open)
  key: Operand = if range.kind is (:integer | :list) { :slot(index) } else { :unknown }
  @store(line, range.key, :value(key))
  @store(line, range.value, :value(:unknown))

  // Two ranges over the same thing meet the same items, unless one has changed.
  key_identity = @draft.identities.of("a key of", [whole])
  item_identity =
    @draft.identities.of("an item of", [whole] + changes.map(change => change.identity))
  @declared_as(range.key, key_identity)
  @declared_as(range.value, item_identity)
  @block(range.body)
  @draft.emit(line, :assign(index, :arithmetic(:add, :slot(index), :number(1))))
  @end_loop(open)
}
