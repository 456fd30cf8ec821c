fn read_in_worker(edit draft: Draft, slot: Slot) {
  draft.context.goroutine = 1
  draft.emit(1, :close(draft.read(slot)))
  draft.context.goroutine = 0
}

test "a variable is lost if it's written after a worker has captured it, but not before" {
  var draft = Draft {}
  slot = draft.declare("x")
  draft.note_write(1, slot)
  read_in_worker(edit draft, slot)
  expect not draft.variables[slot].may_be_stale()
  draft.note_write(1, slot)
  expect draft.variables[slot].may_be_stale()
}

test "a loop puts a write after a capture, unless each round has its own variable" {
  var draft = Draft {}
  outer = draft.declare("outer")
  head = draft.label()
  draft.place(head)
  inner = draft.declare("inner")
  for slot in [outer, inner] {
    draft.note_write(1, slot)
    read_in_worker(edit draft, slot)
  }

  draft.jump(head)
  expect draft.variables.map(variable => variable.may_be_stale()) == [true, false]
}
