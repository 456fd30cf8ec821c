// Fields, calls and other values that are known only by their text and by the variables in it.
part of lower

// The slots that such values have been given.
data Outside {
  first_line: Int,  // The function's. A value with no variable in it dates from there.
  slots: Map<Identity, Slot> = Map(),
  group_fields: Map<(Identity, Address), Slot> = Map(),  // By their texts and holders' assignments.
  prologue: List<(Point, Slot)> = [],                    // Each of them, and where it dates from.
}

// Notes that the expression that's being written names this variable.
fn Lowering.mention(edit self, slot: Slot) -> Formula {
  @body.mentions.push(slot)
  :value(@draft.read(slot))
}

fn Lowering.as_written(self, text: Str, mentions: [Slot]) -> Spelling {
  points = mentions.map(slot => @draft.variables[slot].last_set)
  Spelling {
    text,
    parts: mentions.map(slot => @draft.variables[slot].identity),
    variables: mentions,
    since: points.max_by(point => point.at) else Point { at: 0, line: @outside.first_line },
    assigned: @last_assigned(mentions),
    helper: @draft.context.helper,
  }
}

fn Lowering.last_assigned(self, mentions: [Slot]) -> Address {
  mentions
      .map(slot => @draft.variables[slot].argument?.assigned else @draft.variables[slot].assigned)
      .max()
    else 0
}

// Puts what each parameter was given in its place, unless that would make the text too long.
fn Lowering.spell(self, text: Str, mentions: [Slot]) -> Spelling {
  var arguments = Map<Text, Text>(), parts = List<Identity>(), points = List<Point>()
  var helpers = List<Text?>(), variables = List<Slot>()
  for slot in mentions {
    variable = @draft.variables[slot]
    points.push(variable.argument?.since else variable.last_set)
    if variable.argument is some(argument) {
      arguments[variable.name] = argument.text
      parts += argument.parts
      variables += argument.variables
      helpers.push_unique(argument.helper)
    } else {
      parts.push(variable.identity)
      variables.push(slot)
      if not variable.is_outside { helpers.push_unique(@draft.context.helper) }
    }
  }

  if arguments.is_empty() { return @as_written(text, mentions) }
  renamed = rename.with_arguments(text, arguments)
  if renamed.size > @file.longest_text { return @as_written(text, mentions) }
  since = points.max_by(point => point.at) else panic("a parameter is mentioned")
  helper = if helpers is [only] { only } else { none }
  Spelling { text: renamed, parts, variables, since, assigned: @last_assigned(mentions), helper }
}

fn Lowering.identity_of(edit self, spelling: Spelling) -> Identity {
  @draft.identities.of(spelling.text, spelling.parts)
}

// The identity of an expression that has just been written, whose mentions begin at `first`.
fn Lowering.identify(edit self, text: Str, first: Size) -> Identity {
  @identity_of(@items.as_changed(@spell(text, @body.mentions[first..])))
}

fn Lowering.outside_slot(edit self, text: Str, mentions: [Slot]) -> Slot {
  spelling = @items.as_changed(@spell(text, mentions))
  identity = @identity_of(spelling)
  var slot = @outside.slots.get(identity) else @declare_outside(spelling)
  @outside.slots[identity] = slot
  if spelling.helper is some(helper) { @draft.variables[slot].helpers.push_unique(helper) }
  if mentions.any(part => @draft.variables[part].argument is not none) {
    while @body.copies.get(slot) is some(own) { slot = own }
  }

  if @draft.context.is_deferred {
    for part in mentions { @draft.variables[part].deferred_uses.push_unique(slot) }
  }

  @items.note_use(edit @draft, slot, spelling)
  slot
}

fn Lowering.change_item(edit self, line: Int, text: Str, mentions: [Slot], timing: Timing = :now) {
  spelling = @spell(text, mentions)
  @items.note_change(edit @draft, line, spelling, timing)
}

// A wait group stays the same one until a variable in its text is assigned. Passing on the struct
// that holds it, even by its address, doesn't change that.
fn Lowering.group_slot(edit self, text: Str, mentions: [Slot]) -> Slot {
  spelling = @spell(text, mentions)
  key = (@draft.identities.of(spelling.text, []), spelling.assigned)
  if @outside.group_fields.get(key) is some(slot) { return slot }
  slot = @declare_outside(spelling)
  @outside.group_fields[key] = slot
  @draft.note_group_field(slot, spelling.assigned)
  slot
}

fn Lowering.declare_outside(edit self, spelling: Spelling) -> Slot {
  slot = @draft.declare_outside(spelling.text, spelling.since)
  @outside.prologue.push((spelling.since, slot))
  slot
}

// A new variable that's given `jobs[i]` holds the same as another that was given it.
fn Lowering.declared_as(edit self, target: syntax.Target, identity: Identity) {
  :declare(variable) = target else return
  slot = @slot_of(variable)
  @draft.variables[slot].identity = identity
}
