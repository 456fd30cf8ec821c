// The instructions that a model is made of. Every goroutine of a function runs the same list of
// them, from its own position and with its own copy of the variables.

// The position of an instruction. The function itself starts at 0.
pub type Address = Size

// The number of a variable.
pub type Slot = Size

// The number of a place in the source that makes a channel or a wait group.
pub type Site = Size

// A Bool is the number 0 or 1, and a slice is the number of its items.
pub type Operand = unknown | nil | not_nil | number(Int) | slot(Slot)

pub type Operator = add | subtract | multiply | divide | remainder | least | greatest

pub type Formula =
  | value(Operand)
  | boxed(Operand)  // An interface that holds it, and so isn't nil just because it is.
  | length(Operand)
  | capacity(Operand)
  | queued(Operand)  // The length of what may be a checked channel, which others can change.
  | arithmetic(Operator, Operand, Operand)

pub type Test =
  | is_true(Operand)
  | is_nil(Operand)
  | equal(Operand, Operand)
  | less(Operand, Operand)

// Only a plain branch may be cut out along with its loop.
pub type Role =
  | plain
  | length_test  // It depends on how much a checked channel holds.
  | exit_test    // It may force an endless loop to end the program.
  | idle_round   // It stands for any number of rounds in which a loop does nothing that matters.

// Goes on to the instruction's `next` if the test holds. If that isn't known, it may go either way.
pub data Branch {
  test: Test,
  otherwise: Address,
  if_holds: Text = "",  // How a schedule describes each way.
  if_fails: Text = "",
  role: Role = :plain,
}

pub type Direction = send | receive

// A case on an unknown channel, such as a timer's, may be taken at any time.
pub data Case {
  direction: Direction,
  channel: Operand,
  next: Address,
  ok: Slot? = none,
  line: Int = 0,
  text: Text = "",  // The channel, as the source has it.
}

pub type Action =
  | skip
  | assign(Slot, Formula)
  | branch(Branch)
  | make_channel(Slot, Site, capacity: Operand)
  | select(cases: List<Case>, fallback: Address?)  // A plain send or receive has just one case.
  | close(Operand)
  | make_group(Slot, Site)  // A sync.WaitGroup.
  | add(group: Operand, amount: Operand)
  | wait(group: Operand)
  | start(Address)  // Starts a goroutine.
  | call(Address)
  | defer(Address)
  | finish  // Runs the latest deferred call, or else returns to the caller.
  | idle    // Runs for ever without touching a channel, so its deferred calls never run.
  | exit    // Ends the whole program.

// If an action panics, the goroutine goes on from `next`, so long as a call that recovers has been
// deferred. That sets the flag to 1.
pub data Rescue { flag: Slot, next: Address }

pub data Instruction {
  line: Int,
  action: Action,
  next: Address = 0,
  brief_depth: Size = 0,  // How many of the loops around it, from the innermost, are taken to end.
  rescues: List<Rescue> = [],  // The first that applies is taken.
}
