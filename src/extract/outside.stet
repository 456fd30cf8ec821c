// Fields, calls and other values that are known only by their text and by the variables in it.
part of lower

// Notes that the expression that's being written names this variable.
fn Lowering.mention(edit self, slot: Slot) -> Formula {
  @mentions.push(slot)
  :value(@draft.read(slot))
}

// The identity of an expression that has just been written, whose mentions begin at `first`.
fn Lowering.identify(edit self, text: Str, first: Size) -> Identity {
  parts = @mentions[first..].map(slot => @draft.variables[slot].identity)
  @draft.identities.of(text, parts)
}

fn Lowering.outside_slot(edit self, text: Str, first: Size) -> Slot {
  identity = @identify(text, first)
  parts = copy @mentions[first..]
  slot = @outside.get(identity) else @declare_outside(text, parts)
  @outside[identity] = slot
  if @draft.context.is_deferred {
    for part in parts { @draft.variables[part].deferred_uses.push_unique(slot) }
  }

  slot
}

// It has had its value since the last of its parts was set.
fn Lowering.declare_outside(edit self, name: Str, parts: [Slot]) -> Slot {
  points = parts.map(part => @draft.variables[part].last_set)
  since = points.max_by(point => point.at) else Point { at: 0, line: @first_line }
  slot = @draft.declare_outside(name, since)
  @prologue.push((since, slot))
  slot
}

// A new variable that's given `jobs[i]` holds the same as another that was given it.
fn Lowering.declared_as(edit self, target: syntax.Target, identity: Identity) {
  :declare(variable) = target else return
  slot = @slot_of(variable)
  @draft.variables[slot].identity = identity
}
