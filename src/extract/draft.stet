// A function's instructions as they're being written, with what has been seen of its variables.
//
// In the machine, a new goroutine gets a copy of its parent's variables, where in Go it shares
// them. That comes to the same unless a variable changes while it's shared. So this notes when each
// one is written and captured, and marks those whose copies could go stale.
import /src/code { Action, Address, Instruction, Operand, Slot }
import /src/flow
import /src/model { Escape, Origin }
import /src/syntax { FunctionId, GroupMethod }
import ./identity { Identities, Identity }

// The number of instructions that had been written when something happened.
pub type Time = Size

// A place in the code and in the source.
pub data Point { at: Address, line: Int }

// An expression, in the words of the outermost caller that could have written it.
pub data Spelling {
  text: Text,
  parts: List<Identity>,
  variables: List<Slot>,  // Those that it names, in order.
  since: Point,           // When the last of its parts was set.
  assigned: Address,      // The same, leaving out changes to what they hold.
  helper: Text?,          // That caller, if it's a helper.
}

pub data Variable {
  name: Text,
  helpers: List<Text> = [],  // Those in which it goes by that name.
  owner: Int,                // The goroutine that declares it.
  declared: Time,
  identity: Identity,  // Of what it holds now.
  last_set: Point,
  assigned: Address = 0,             // Where it was last given a whole new value.
  argument: Spelling? = none,        // What a parameter was given, until it changes.
  deferred_uses: List<Slot> = [],    // Its fields and the like, if a deferred call reads them.
  is_outside: Bool = false,          // A field, say, which may change at any time.
  may_follow_group: Bool = false,    // If it holds one from outside, as a parameter or a field may.
  holder_assigned: Address? = none,  // For a wait group in a field, where its struct was assigned.
  captured: Time? = none,            // When another goroutine last read it.
  written: Time? = none,
  is_tally: Bool = false,   // An open-ended loop does arithmetic on it, which the model forgets.
  is_result: Bool = false,  // It carries what a followed call returns.
  is_written_by_defer: Bool = false,
  is_read_after_loop: Bool = false,   // By a call that a loop has deferred.
  is_stale_in_workers: Bool = false,  // Their copies may be out of date, but not its owner's.
  is_untracked: Bool = false,
  escape: Escape? = none,
}

pub fn Variable.may_be_stale(self) -> Bool { @is_stale_in_workers or @is_untracked }

// Whether a channel or a wait group that it holds is out of the model's sight.
pub fn Variable.lets_value_out(self) -> Bool { @escape is not none or @may_be_stale() }

pub fn Variable.is_group_field(self) -> Bool { @holder_assigned is not none }

// An unknown value that a variable is given, which may turn out to be a count.
pub data Input {
  at: List<Address>,  // What a loop leaves behind is set on each way out of it.
  slot: Slot,
  known_from: Address,  // An outside value is set in the prologue, but Go may only know it later.
  is_tentative: Bool = false,  // A loop changes the variable, so it's only a count if it has to be.
}

// A call of a wait group's method, on whatever this slot holds.
pub data GroupCall {
  slot: Slot,
  method: GroupMethod,
  is_known: Bool,      // Or else its type is from another file.
  is_passed_on: Bool,  // It's in a function value.
  at: Address,
  line: Int,
}

// The instructions from a label, `head`, up to a jump back to it.
pub data Loop { head: Address, start: Address, end: Address }

pub fn Loop.has(self, at: Address) -> Bool { @start <= at < @end }

// A call that's in progress.
pub data Frame {
  function: FunctionId,
  ends_caller: Slot?,    // Setting this to 1 makes its caller return as soon as it has.
  is_followed: Bool,     // Or else its results go to a caller that's out of sight.
  has_results: Bool,     // Whether its caller is to know any.
  flags: List<Slot>,     // One for each `defer` of a call that recovers, which sets it to 1.
  recoveries: Size = 0,  // How many of those have been written so far.
}

// When a call runs: on the spot, after `go` or after `defer`.
pub type Timing = now | concurrent | deferred

// Where the code that's being written will run.
pub data Context {
  helper: Text? = none,  // The one that it's in, unless it's in the function itself.
  goroutine: Int = 0,
  frames: List<Frame> = [],  // That goroutine's, with the innermost last.
  is_repeated: Bool = false,
  loop_start: Time? = none,  // Of the outermost loop around it in the same call.
  is_deferred: Bool = false,
  stale: (Time, Time)? = none,        // Variables declared in this span are gone when it runs.
  passed_on: (Time, Escape)? = none,  // It's in a function value, which began at this time.
}

pub data Draft {
  code: List<Instruction> = [Instruction { line: 0, action: :skip }],
  current: Address = 0,  // Always a skip, which the next instruction replaces.
  context: Context = Context {},
  variables: List<Variable> = [],
  identities: Identities = Identities.new(),
  origins: List<Origin> = [],
  inputs: List<Input> = [],
  loops: List<Loop> = [],
  channels: Set<Slot> = Set(),  // Those that have been given a channel that the function made.
  groups: Set<Slot> = Set(),    // The same, for wait groups.
  group_calls: List<GroupCall> = [],
  copied_from: Map<Slot, Slot> = Map(),  // For each field that a call has its own copy of.
  untyped_rounds: Set<Slot> = Set(),     // Each counts a range over what may have no `len`.

  // Branches that compare a loop's counter with its bound, each with the start of that loop.
  loop_tests: Map<Address, Address> = Map(),
}

pub fn Draft.now(self) -> Time { @code.size }

// A label is a skip. Once it's placed, it leads to the code that follows.
pub fn Draft.label(edit self) -> Address {
  @code.push(Instruction { line: 0, action: :skip })
  @code.size - 1
}

pub fn Draft.emit(edit self, line: Int, action: Action) {
  match action {
    :make_channel(slot, _, _) => @channels.put(slot)
    :make_group(slot, _) => @groups.put(slot)
    :assign(slot, :value(:slot(from))) => {
      if @channels.has(from) { @channels.put(slot) }
      if @groups.has(from) { @groups.put(slot) }
    }
    else => {}
  }

  next = @label()
  @code[@current] = Instruction { line, action, next }
  @current = next
}

// Emits an action that goes on to `next`. What follows is out of reach until a label is placed.
pub fn Draft.emit_toward(edit self, line: Int, action: Action, next: Address) {
  @code[@current] = Instruction { line, action, next }
  @current = @label()
}

pub fn Draft.jump(edit self, label: Address) {
  is_backward = @code[label].next != 0
  if is_backward { @end_loop(label) }
  @emit_toward(0, :skip, label)
}

pub fn Draft.place(edit self, label: Address) {
  @emit_toward(0, :skip, label)
  @code[label].next = @current
}

fn Draft.end_loop(edit self, head: Address) {
  start = @code[head].next
  @loops.push(Loop { head, start, end: @now() })

  // A loop's later rounds put all of its writes after all of its captures.
  for edit variable in @variables {
    (some(captured), some(written)) = (variable.captured, variable.written) else continue
    if variable.declared <= start < min(captured, written) { variable.is_stale_in_workers = true }
  }
}

// If a jump to this label closes a loop around a `defer`, every round's deferred call would see the
// last round's variables. Each span is the body of a call that this function has deferred.
pub fn Draft.note_repeated_defers(edit self, label: Address, spans: [(Time, Time)]) {
  start = @code[label].next
  if start == 0 { return }
  for (from, to) in spans {
    for slot in @code[from..to].flat_map(instruction => flow.reads(instruction.action)) {
      if start < @variables[slot].declared < from { @variables[slot].is_untracked = true }
    }
  }
}

pub fn Draft.declare(edit self, name: Str, line: Int = 0) -> Slot {
  identity = @identities.fresh()
  last_set = Point { at: @current, line }
  @variables.push(Variable {
    name,
    helpers: if @context.helper is some(helper) { [helper] } else { [] },
    owner: @context.goroutine,
    declared: @now(),
    identity,
    last_set,
    assigned: @current,
  })

  @variables.size - 1
}

pub fn Draft.declare_outside(edit self, name: Str, last_set: Point) -> Slot {
  identity = @identities.fresh()
  @variables.push(Variable { name, owner: 0, declared: 0, identity, last_set, is_outside: true })
  @variables.size - 1
}

// Notes that an outside variable is a wait group in a field, or one at package level.
//
// Other outside values are as old as the function, but this one is only as old as the struct that
// holds it. So if a function value or a loop's round has a struct of its own, it has its own wait
// group too. An address can stand for a time, since it's how many instructions came before it.
pub fn Draft.note_group_field(edit self, slot: Slot, holder_assigned: Address) {
  edit variable = @variables[slot]
  variable.may_follow_group = true
  variable.holder_assigned = holder_assigned
  variable.declared = holder_assigned
}

pub fn Draft.read(edit self, slot: Slot) -> Operand {
  now = @now()
  edit variable = @variables[slot]
  if variable.owner != @context.goroutine {
    variable.captured = now
    if variable.is_written_by_defer { variable.is_untracked = true }
  }

  if @context.stale is some((from, to)) and variable.declared < to {
    variable.is_read_after_loop = true
    if from < variable.declared { variable.is_untracked = true }
  }

  if @context.passed_on is some((start, escape)) and variable.declared < start {
    variable.escape = variable.escape else escape
  }

  :slot(slot)
}

// Notes that a variable's fields or items may no longer be what they were.
pub fn Draft.note_change(edit self, line: Int, slot: Slot) {
  @variables[slot].identity = @identities.fresh()
  @variables[slot].argument = none
  @variables[slot].last_set = Point { at: @current, line }
  for use in replace(edit @variables[slot].deferred_uses, []) {
    @variables[use].is_untracked = true
  }
}

// Notes a write to a variable that has been declared already.
pub fn Draft.note_write(edit self, line: Int, slot: Slot) {
  @note_change(line, slot)
  now = @now()
  edit variable = @variables[slot]
  variable.written = now
  if @context.is_deferred { variable.is_written_by_defer = true }
  if variable.owner != @context.goroutine { variable.is_untracked = true }
  if variable.captured is not none { variable.is_stale_in_workers = true }
}

// Notes that a for statement gives its next round a new copy of this variable.
pub fn Draft.note_renewal(edit self, slot: Slot) {
  if @variables[slot].is_read_after_loop { @variables[slot].is_untracked = true }
}

pub fn Draft.escape(edit self, operand: Operand, line: Int, how: Str) {
  if operand is :slot(slot) and @variables[slot].escape is none {
    @variables[slot].escape = Escape { line, how }
  }
}

pub fn Draft.input(edit self, line: Int, slot: Slot, known_from: Address? = none) {
  @inputs.push(Input { at: [@current], slot, known_from: known_from else @current })
  @emit(line, :assign(slot, :value(:unknown)))
}

// Gives an existing variable an unknown value.
pub fn Draft.forget(edit self, line: Int, slot: Slot) {
  is_tentative = @context.is_repeated
  @inputs.push(Input { at: [@current], slot, known_from: @current, is_tentative })
  @emit(line, :assign(slot, :value(:unknown)))
}

// Takes a loop's condition, which was written before its body, to count rounds if the body changes
// something that it reads. `i < n` does, but `queue.Len() > 0` doesn't. Returns whether it does.
pub fn Draft.note_loop_tests(edit self, test_start: Address, body_start: Address) -> Bool {
  changed = Set.of(@code[body_start..].filter_map(each => flow.target(each.action)))
  reads = @code[test_start..body_start].flat_map(each => flow.reads(each.action))
  if not reads.any(slot => changed.has(slot)) { return false }
  known_tests = @loop_tests.size
  for at in test_start..body_start {
    :branch(branch) = @code[at].action else continue
    is_of_error = flow.operands(@code[at].action).has(:not_nil)
    if branch.test is (:less(_, _) | :equal(_, _)) and not is_of_error {
      @loop_tests[at] = test_start
    }
  }

  @loop_tests.size > known_tests
}
