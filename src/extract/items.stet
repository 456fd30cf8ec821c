// Gives a map or a list that's inside another a new count when it changes.
//
// An item such as `subs[topic]` has no variable to write to. So each change is noted, and becomes
// part of the identity of what's written after it.
import /src/code { Slot }
import ./draft { Context, Draft, Point, Spelling, Time, Timing }
import ./identity { Identity }
import ./paths { Path }

pub data Change {
  root: Slot,  // The variable that the item is in.
  path: Path,
  identity: Identity,
  point: Point,
  goroutine: Int,
  is_racing: Bool,  // It may come at any time while the code after it runs.
}

// By their roots, with the latest last. Each path has only one.
pub type Changes = Map<Slot, List<Change>>

// A read of an item that may run after code that's written later.
data Use {
  slot: Slot,
  path: Path,
  goroutine: Int,
  is_deferred: Bool,
  loop_start: Time?,  // Of the outermost loop around it that the value was also read before.
}

// The changes and the reads of items in the code that has been written so far.
pub type Items {
  pub latest: Changes = Map(),
  deferred: List<Change> = [],          // By the deferred calls of the calls that are in progress.
  uses: Map<Slot, Set<Use>> = Map(),    // By the variable that each item is in.
  first_uses: Map<Slot, Time> = Map(),  // Of each item's value.
  open_loops: List<Time> = [],          // When each loop around this code began, in any call.
}

pub fn Items.new() -> Items { Items {} }

pub fn Items.begin_loop(edit self, now: Time) { @open_loops.push(now) }

pub fn Items.end_loop(edit self) { _ = @open_loops.pop() }

pub fn Items.changes_to(self, spelling: Spelling) -> List<Change> {
  related = spelling.variables.flat_map(root => copy (@latest.get(root) else []))
  if related.is_empty() { return related }
  path = Path.of(spelling.text)
  related.filter(change => path.depends_on(change.path))
}

// The same expression, as of the changes to the items in it.
pub fn Items.as_changed(self, take spelling: Spelling) -> Spelling {
  for change in @changes_to(spelling) {
    spelling.parts.push(change.identity)
    if change.point.at > spelling.since.at { spelling.since = change.point }
  }

  spelling
}

pub fn Items.note_use(edit self, edit draft: Draft, slot: Slot, spelling: Spelling) {
  root = spelling.variables.first() else return
  if not spelling.text.ends_with("]") and not spelling.text.starts_with("*") { return }
  path = Path.of(spelling.text)
  if @first_uses.has(slot)
      and @changes_to(spelling).any(change => change.is_racing and path.is_within(change.path)) {
    draft.variables[slot].is_untracked = true
  }

  first = copy @first_uses.get_or_insert(slot, draft.now())
  loop_start = @open_loops.first_where(start => first < start)
  Context { goroutine, is_deferred, .. } = draft.context
  if goroutine != 0 or is_deferred or loop_start is not none {
    @uses.get_or_insert(root, Set()).put(Use { slot, path, goroutine, is_deferred, loop_start })
  }
}

// Whether a use may run after the code that's being written now, for this goroutine.
fn Items.may_come_later(self, use: Use, goroutine: Int) -> Bool {
  use.is_deferred
    or (use.goroutine != 0 and use.goroutine != goroutine)
    or (use.loop_start is some(start) and @open_loops.has(start))
}

pub fn Items.note_change(
  edit self,
  edit draft: Draft,
  line: Int,
  spelling: Spelling,
  timing: Timing,
) {
  root = spelling.variables.first() else return
  path = Path.of(spelling.text)
  goroutine = draft.context.goroutine
  var outdated = Set<Slot>()
  if @uses.get(root) is some(uses) {
    for use in uses {
      if @may_come_later(use, goroutine) and use.path.is_within(path) { outdated.put(use.slot) }
    }
  }

  for slot in outdated {
    draft.note_write(line, slot)
    draft.forget(line, slot)
  }

  identity = draft.identities.fresh()
  point = Point { at: draft.current, line }
  change = Change { root, path, identity, point, goroutine, is_racing: timing is :concurrent }
  if timing is :deferred or draft.context.is_deferred { @deferred.push(change) }
  @record(change)
}

fn Items.record(edit self, take change: Change) {
  edit changes = @latest.get_or_insert(change.root, [])
  if changes.find_where(earlier => earlier.path == change.path) is some(at) {
    if changes.remove(at).is_racing { change.is_racing = true }
  }

  changes.push(change)
}

// Where the changes will begin that are deferred from now on.
pub fn Items.next_deferred(self) -> Size { @deferred.size }

// Notes that a call has run its deferred calls, whose changes begin at `first`.
pub fn Items.repeat_deferred(edit self, edit draft: Draft, first: Size) {
  if draft.context.is_deferred { return }
  for change in @deferred.split_off(first) {
    identity = draft.identities.fresh()
    @record(Change { ..change, identity })
  }
}

// Notes that what's written next runs alongside this goroutine.
pub fn Items.race_with(edit self, goroutine: Int) {
  for _, edit changes in @latest {
    for edit change in changes {
      if change.goroutine == goroutine { change.is_racing = true }
    }
  }
}
