// Gives a map or a list that's inside another a new count when it changes.
//
// An item such as `subs[topic]` has no variable to write to. So each change is noted, and becomes
// part of the identity of what's written after it.
part of lower

data Change {
  root: Slot,  // The variable that the item is in.
  path: Path,
  identity: Identity,
  point: Point,
  goroutine: Int,
  is_racing: Bool,  // It may come at any time while the code after it runs.
}

// By their roots, with the latest last. Each path has only one.
type Changes = Map<Slot, List<Change>>

// A read of an item that may run after code that's written later.
data Use {
  slot: Slot,
  path: Path,
  goroutine: Int,
  is_deferred: Bool,
  loop_start: Time?,  // Of the outermost loop around it that the value was also read before.
}

fn Lowering.changes_to(self, spelling: Spelling) -> List<Change> {
  related = spelling.variables.flat_map(root => copy (@changes.get(root) else []))
  if related.is_empty() { return related }
  path = Path.of(spelling.text)
  related.filter(change => path.depends_on(change.path))
}

// The same expression, as of the changes to the items in it.
fn Lowering.as_changed(self, take spelling: Spelling) -> Spelling {
  for change in @changes_to(spelling) {
    spelling.parts.push(change.identity)
    if change.point.at > spelling.since.at { spelling.since = change.point }
  }

  spelling
}

fn Lowering.note_use(edit self, slot: Slot, spelling: Spelling) {
  root = spelling.variables.first() else return
  if not spelling.text.ends_with("]") and not spelling.text.starts_with("*") { return }
  path = Path.of(spelling.text)
  if @first_uses.has(slot)
      and @changes_to(spelling).any(change => change.is_racing and path.is_within(change.path)) {
    @draft.variables[slot].is_untracked = true
  }

  first = copy @first_uses.get_or_insert(slot, @draft.now())
  loop_start = @open_loops.first_where(start => first < start)
  Context { goroutine, is_deferred, .. } = @draft.context
  if goroutine != 0 or is_deferred or loop_start is not none {
    @uses.get_or_insert(root, Set()).put(Use { slot, path, goroutine, is_deferred, loop_start })
  }
}

// Whether a use may run after the code that's being written now.
fn Lowering.may_come_later(self, use: Use) -> Bool {
  use.is_deferred
    or (use.goroutine != 0 and use.goroutine != @draft.context.goroutine)
    or (use.loop_start is some(start) and @open_loops.has(start))
}

fn Lowering.change_item(edit self, line: Int, text: Str, mentions: [Slot], timing: Timing = :now) {
  spelling = @spell(text, mentions)
  root = spelling.variables.first() else return
  path = Path.of(spelling.text)
  var outdated = Set<Slot>()
  if @uses.get(root) is some(uses) {
    for use in uses {
      if @may_come_later(use) and use.path.is_within(path) { outdated.put(use.slot) }
    }
  }

  for slot in outdated {
    @draft.note_write(line, slot)
    @draft.forget(line, slot)
  }

  identity = @draft.identities.fresh()
  point = Point { at: @draft.current, line }
  goroutine = @draft.context.goroutine
  change = Change { root, path, identity, point, goroutine, is_racing: timing is :concurrent }
  if timing is :deferred or @draft.context.is_deferred { @deferred_changes.push(change) }
  @record(change)
}

fn Lowering.record(edit self, take change: Change) {
  edit changes = @changes.get_or_insert(change.root, [])
  if changes.find_where(earlier => earlier.path == change.path) is some(at) {
    if changes.remove(at).is_racing { change.is_racing = true }
  }

  changes.push(change)
}

// Notes that a call has run its deferred calls, whose changes begin at `first`.
fn Lowering.repeat_deferred_changes(edit self, first: Size) {
  if @draft.context.is_deferred { return }
  for change in @deferred_changes.split_off(first) {
    identity = @draft.identities.fresh()
    @record(Change { ..change, identity })
  }
}

// Notes that what's written next runs alongside this goroutine.
fn Lowering.race_with(edit self, goroutine: Int) {
  for _, edit changes in @changes {
    for edit change in changes {
      if change.goroutine == goroutine { change.is_racing = true }
    }
  }
}

// Whether these statements go straight on to end the function. If so, what they change can't affect
// the code that's written after them.
fn Lowering.leads_to_end(self, statements: [syntax.StatementId]) -> Bool {
  if @draft.context.goroutine != 0 or @draft.context.frames.size > 1 { return false }
  end = statements.first_where(id => not is_straight(@file.statements[id])) else return false
  @file.statements[end].kind is (:finish(_) | :exit)
}

fn is_straight(statement: syntax.Statement) -> Bool {
  statement.kind is (:evaluate(_) | :assign(_, _))
}
