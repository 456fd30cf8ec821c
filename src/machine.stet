// Go's rules for goroutines and channels: which moves a state allows, and where each one leads.
import ./channel { Channel }
import ./code { Action, Address, Case, Direction, Instruction, Operand, Site }
import ./values { Value, Values }

pub data Goroutine {
  number: Int,  // The function's own goroutine is 0, and its workers count up from 1.
  at: Address,
  pending: List<Address> = [],  // Deferred calls and return addresses. The last runs first.
  values: Values = Values.new(),
}

// As in Go, a wait group's counter stays below 0 if that panic is recovered.
pub type Object = channel(Site, Channel) | group(Site, unfinished: Int)

pub fn Object.site(self) -> Site {
  match self {
    :channel(site, _) | :group(site, _) => site
  }
}

pub type Panic =
  | send_on_closed
  | close_of_closed
  | close_of_nil
  | negative_buffer
  | negative_counter

pub type Status =
  | running
  | exited
  | panicked(Panic)
  | unknown_size(line: Int)  // The model can't go on without a number that it doesn't have.

pub data State {
  goroutines: List<Goroutine>,  // One that has finished is removed.
  objects: List<Object> = [],
  workers_started: Int = 0,
  status: Status = :running,
}

pub fn start() -> State { State { goroutines: [Goroutine { number: 0, at: 0 }] } }

pub type Choice =
  | proceed  // For an instruction that has only one way on.
  | decide(holds: Bool)
  | take_case(Size)
  | take_default
  | hand_over(case: Size, receiver: Size, receiver_case: Size)

// `mover` and a handover's `receiver` are positions in the state's list of goroutines.
pub data Move { mover: Size, choice: Choice }

pub fn State.instruction(self, code: [Instruction], mover: Size) -> read Instruction {
  code[@goroutines[mover].at]
}

pub fn State.value(self, mover: Size, operand: Operand) -> Value {
  @goroutines[mover].values.get(operand)
}

pub fn State.case(self, code: [Instruction], mover: Size, index: Size) -> Case? {
  if mover >= @goroutines.size { return none }
  :select(cases, _) = @instruction(code, mover).action else return none
  cases.get(index)
}

pub fn State.channel(self, value: Value) -> Channel? {
  if value is :object(id) and @objects[id] is :channel(_, channel) { channel } else { none }
}

// An unchecked wait group never holds anyone up.
fn State.is_busy(self, group: Value) -> Bool {
  group is :object(id) and @objects[id] is :group(_, unfinished) and unfinished != 0
}

// Whether a case can finish with no other goroutine's help. It's none for an unknown channel.
fn State.is_ready(self, mover: Size, case: Case) -> Bool? {
  value = @value(mover, case.channel)
  if value is :nil { return false }
  channel = try @channel(value)
  match case.direction {
    :send => channel.is_ready_to_send()
    :receive => channel.is_ready_to_receive()
  }
}

pub fn State.allows(self, code: [Instruction], move: Move) -> Bool {
  Move { mover, choice } = move
  if @status is not :running or mover >= @goroutines.size { return false }
  action = @instruction(code, mover).action
  match choice {
    :proceed => match action {
      :branch(_) | :select(_, _) => false
      :wait(group) => not @is_busy(@value(mover, group))
      else => true
    }
    :decide(holds) =>
      action is :branch(branch) and @goroutines[mover].values.answer(branch.test) != (not holds)
    :take_case(index) => @case(code, mover, index) is some(case) and @is_ready(mover, case) != false

    // A partner for a handover doesn't rule out the default, since it may not have arrived yet.
    :take_default =>
      action is :select(cases, some(_)) and cases.all(case => @is_ready(mover, case) != true)
    :hand_over(index, receiver, receiver_index) => {
      sent = @case(code, mover, index) else return false
      received = @case(code, receiver, receiver_index) else return false
      value = @value(mover, sent.channel)
      mover != receiver
        and sent.direction is :send
        and received.direction is :receive
        and value == @value(receiver, received.channel)
        and @channel(value)?.needs_handover() == true
        // One of the two has to be waiting, and a select with a default never waits.
        and (action is :select(_, none) or @instruction(code, receiver).action is :select(_, none))
    }
  }
}

// Every move that the state allows.
pub fn State.moves(self, code: [Instruction]) -> List<Move> {
  claim every move: Move { result.has(move) == @allows(code, move) }

  everyone = List.filled_by(@goroutines.size, position => Size(position))
  prove every position in 0..@goroutines.size {
    everyone[position] == position and everyone.has(position)
  }

  @moves_among(code, everyone)
}

// The allowed moves that involve only the goroutines at these positions.
pub fn State.moves_among(self, code: [Instruction], positions: [Size]) -> List<Move> {
  claim every move in result { @allows(code, move) }
  claim every move: Move {
    if @allows(code, move) and is_among(move, positions) { result.has(move) }
  }

  solos = positions.flat_map(mover => solo_moves(@instruction(code, mover).action, mover))
  sends = @offers(code, positions, :send)
  receives = @offers(code, positions, :receive)
  pairs = handovers(sends, receives)
  prove every move: Move {
    if move.choice is :hand_over(index, receiver, receiver_index)
        and is_among(move, positions)
        and @allows(code, move) {
      sent = @case(code, move.mover, index)
      if sent is some(case) {
        send = Offer { mover: move.mover, index, channel: @value(move.mover, case.channel) }
        receive = Offer { mover: receiver, index: receiver_index, channel: send.channel }
        sends.has(send) and receives.has(receive) and handover(send, receive) == move
      }
    }
  }

  prove every move: Move {
    if move.choice is :hand_over(_, _, _) and is_among(move, positions) and @allows(code, move) {
      pairs.has(move)
    }
  }

  prove every move: Move {
    if move.choice is not :hand_over(_, _, _)
        and positions.has(move.mover)
        and @allows(code, move) {
      solo_moves(@instruction(code, move.mover).action, move.mover).has(move) and solos.has(move)
    }
  }

  (solos + pairs).filter(move => @allows(code, move))
}

spec fn is_among(move: Move, positions: [Size]) -> Bool {
  positions.has(move.mover)
    and if move.choice is :hand_over(_, receiver, _) { positions.has(receiver) }
}

// What a goroutine could do by itself, if the state allowed it.
fn solo_moves(action: Action, mover: Size) -> List<Move> {
  claim if action is :select(cases, _) {
    every index in 0..cases.size { result.has(Move { mover, choice: :take_case(index) }) }
  }

  claim match action {
    :branch(_) => every holds: Bool { result.has(Move { mover, choice: :decide(holds) }) }
    :select(_, _) => result.has(Move { mover, choice: :take_default })
    else => result.has(Move { mover, choice: :proceed })
  }

  match action {
    :branch(_) => [Move { mover, choice: :decide(true) }, Move { mover, choice: :decide(false) }]
    :select(cases, _) => {
      var moves = List<Move>()
      for index in 0..cases.size { moves.push(Move { mover, choice: :take_case(index) }) }

      moves.push(Move { mover, choice: :take_default })
      moves
    }
    else => [Move { mover, choice: :proceed }]
  }
}

// A case that may be one half of a handover.
data Offer { mover: Size, index: Size, channel: Value }

spec fn State.is_offer(self, code: [Instruction], offer: Offer, direction: Direction) -> Bool {
  @case(code, offer.mover, offer.index) is some(case)
    and case.direction == direction
    and offer.channel == @value(offer.mover, case.channel)
}

fn State.offers(self, code: [Instruction], positions: [Size], direction: Direction) -> List<Offer> {
  claim every offer: Offer {
    if positions.has(offer.mover) and @is_offer(code, offer, direction) { result.has(offer) }
  }

  var offers = List<Offer>()
  for at, mover in positions {
    :select(cases, _) = @instruction(code, mover).action else continue
    for index, case in cases {
      invariant every offer: Offer {
        is_done = positions[..at].has(offer.mover) or (offer.mover == mover and offer.index < index)
        if is_done and @is_offer(code, offer, direction) { offers.has(offer) }
      }

      if case.direction == direction {
        offers.push(Offer { mover, index, channel: @value(mover, case.channel) })
      }
    }
  }

  offers
}

fn handover(send: Offer, receive: Offer) -> Move {
  Move { mover: send.mover, choice: :hand_over(send.index, receive.mover, receive.index) }
}

fn handovers(sends: [Offer], receives: [Offer]) -> List<Move> {
  claim every send in sends {
    every receive in receives {
      if send.channel == receive.channel { result.has(handover(send, receive)) }
    }
  }

  sends.flat_map(send => {
    receives
      .filter(receive => receive.channel == send.channel)
      .map(receive => handover(send, receive))
  })
}

pub fn Move.involves(self, position: Size) -> Bool {
  @mover == position or (@choice is :hand_over(_, receiver, _) and receiver == position)
}

// Where a goroutine goes on from if its next step panics. It's none if nothing would recover.
fn State.rescue(self, code: [Instruction], mover: Size) -> Address? {
  rescues = @instruction(code, mover).rescues
  rescues.first_where(rescue => @value(mover, :slot(rescue.flag)) == :number(1))?.next
}

// Whether a move is allowed and panics, and the panic is recovered.
pub fn State.is_recovered(self, code: [Instruction], move: Move) -> Bool {
  @allows(code, move)
    and @rescue(code, move.mover) is not none
    and @attempt(code, move).status is :panicked(_)
}

pub fn State.after(take self, code: [Instruction], move: Move) -> State {
  proved require @allows(code, move)

  rescue = @rescue(code, move.mover)
  var next = @attempt(code, move)
  if next.status is :panicked(_) and rescue is some(address) {
    next.status = :running
    next.goroutines[move.mover].at = address
  }

  next
}

// Makes a move as if nothing recovered.
fn State.attempt(take self, code: [Instruction], move: Move) -> State {
  proved require @allows(code, move)

  Move { mover, choice } = move
  instruction = code[@goroutines[mover].at]
  match choice {
    :proceed => @proceed(mover, instruction)
    :decide(holds) => {
      :branch(branch) = instruction.action else panic("only a branch is decided")
      @goroutines[mover].values.assume(branch.test, holds)
      @goroutines[mover].at = if holds { instruction.next } else { branch.otherwise }
    }
    :take_case(index) => @take_case(mover, @case(code, mover, index) else panic("no such case"))
    :take_default => {
      :select(_, some(fallback)) = instruction.action else panic("no default to take")
      @goroutines[mover].at = fallback
    }
    :hand_over(index, receiver, receiver_index) => {
      sent = @case(code, mover, index) else panic("no such case")
      received = @case(code, receiver, receiver_index) else panic("no such case")
      @goroutines[mover].enter(sent, ok: :unknown)
      @goroutines[receiver].enter(received, ok: :number(1))
    }
  }

  self
}

// **A length is what the buffer holds** at the moment when it's read.
pub proof fn length_is_exact(code: [Instruction], state: State, move: Move) {
  require move.mover < state.goroutines.size and state.goroutines[move.mover].at < code.size
  require state.allows(code, move)

  claim if state.instruction(code, move.mover).action is :assign(slot, :queued(operand))
      and state.channel(state.value(move.mover, operand)) is some(channel)
      and state.after(code, move) returns next {
    next.value(move.mover, :slot(slot)) == :number(channel.queued)
  }
}

fn Goroutine.enter(edit self, case: Case, ok: Value) {
  if case.ok is some(slot) { @values.set(slot, ok) }
  @at = case.next
}

fn State.take_case(edit self, mover: Size, case: Case) {
  proved require @is_ready(mover, case) != false

  var ok = Value.unknown
  if @value(mover, case.channel) is :object(id) and edit @objects[id] is :channel(_, channel) {
    match case.direction {
      :send => if not channel.send() { @status = :panicked(:send_on_closed) }
      :receive => ok = :number(if channel.receive() { 1 } else { 0 })
    }
  }

  @goroutines[mover].enter(case, ok)
}

fn State.proceed(edit self, mover: Size, instruction: Instruction) {
  @goroutines[mover].at = instruction.next
  match instruction.action {
    :skip | :wait(_) => {}
    :assign(slot, formula) => {
      value = @goroutines[mover].values.evaluate(formula, held => @channel(held))
      @goroutines[mover].values.set(slot, value)
    }
    :make_channel(slot, site, capacity) => {
      :number(number) = @value(mover, capacity) else return @stop(:unknown_size(instruction.line))
      if number < 0 { return @stop(:panicked(:negative_buffer)) }
      size = Size.of(number) else return @stop(:unknown_size(instruction.line))
      @create(mover, slot, :channel(site, Channel.new(size)))
    }
    :make_group(slot, site) => @create(mover, slot, :group(site, 0))
    :add(group, amount) => @add(@value(mover, group), @value(mover, amount), instruction.line)
    :close(operand) => @close(@value(mover, operand))
    :start(entry) => {
      @workers_started += 1
      values = @goroutines[mover].values
      @goroutines.push(Goroutine { number: @workers_started, at: entry, values })
    }
    :call(entry) => {
      @goroutines[mover].pending.push(instruction.next)
      @goroutines[mover].at = entry
    }
    :defer(entry) => @goroutines[mover].pending.push(entry)
    :finish => match @goroutines[mover].pending.pop() {
      some(address) => @goroutines[mover].at = address
      none => _ = @goroutines.remove(mover)
    }
    :idle => _ = @goroutines.remove(mover)
    :exit => @stop(:exited)
    :branch(_) | :select(_, _) => panic("a branch or a select needs a choice")
  }
}

fn State.stop(edit self, status: Status) { @status = status }

fn State.create(edit self, mover: Size, slot: code.Slot, object: Object) {
  @goroutines[mover].values.set(slot, :object(@objects.size))
  @objects.push(object)
}

fn State.add(edit self, group: Value, amount: Value, line: Int) {
  :object(id) = group else return
  :group(site, unfinished) = @objects[id] else return
  :number(change) = amount else return @stop(:unknown_size(line))
  total = unfinished.checked_add(change) else return @stop(:unknown_size(line))
  if total > 0 and Size.of(total) is none { return @stop(:unknown_size(line)) }
  @objects[id] = :group(site, total)
  if total < 0 { @stop(:panicked(:negative_counter)) }
}

fn State.close(edit self, value: Value) {
  if value is :nil { return @stop(:panicked(:close_of_nil)) }
  if value is :object(id) and edit @objects[id] is :channel(_, channel) and not channel.close() {
    @stop(:panicked(:close_of_closed))
  }
}
