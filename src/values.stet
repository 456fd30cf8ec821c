// What a goroutine knows about its variables.
import ./channel { Channel }
import ./code { Formula, Operand, Operator, Slot, Test }

pub type Value =
  | unknown
  | nil
  | not_nil
  | number(Int)
  | object(Size)  // A position in the state's list of channels and wait groups.

pub data Binding { slot: Slot, value: Value }

// The bindings are sorted by slot and leave out what's unknown, so equal knowledge compares equal.
pub type Values { pub readonly bindings: List<Binding> = [] }

pub fn Values.new() -> Values { Values {} }

pub fn Values.get(self, operand: Operand) -> Value {
  match operand {
    :unknown => :unknown
    :nil => :nil
    :not_nil => :not_nil
    :number(number) => :number(number)
    :slot(slot) => @bindings.first_where(binding => binding.slot == slot)?.value else :unknown
  }
}

pub fn Values.set(edit self, slot: Slot, value: Value) {
  @bindings.retain(binding => binding.slot != slot)
  if value is :unknown { return }
  position = @bindings.find_where(binding => binding.slot > slot) else @bindings.size
  @bindings.insert(position, Binding { slot, value })
}

pub fn Values.retain(edit self, should_keep: fn(Slot) -> Bool) {
  @bindings.retain(binding => should_keep(binding.slot))
}

pub fn Values.renumber_objects(edit self, new_ids: [Size]) {
  for edit binding in @bindings {
    if binding.value is :object(id) { binding.value = :object(new_ids[id]) }
  }
}

fn sort_key(binding: Binding) -> (Int, Int, Int) {
  match binding.value {
    :unknown => (binding.slot, 0, 0)
    :nil => (binding.slot, 1, 0)
    :not_nil => (binding.slot, 2, 0)
    :number(number) => (binding.slot, 3, number)
    :object(id) => (binding.slot, 4, id)
  }
}

// An arbitrary order, for sorting.
pub fn Values.comes_before(self, other: Values) -> Bool {
  if @bindings.size != other.bindings.size { return @bindings.size < other.bindings.size }
  for i, binding in @bindings {
    if binding != other.bindings[i] { return sort_key(binding) < sort_key(other.bindings[i]) }
  }

  false
}

// Returns none if Go would overflow or divide by zero.
fn calculate(operator: Operator, left: Int, right: Int) -> Int? {
  match operator {
    :add => left.checked_add(right)
    :subtract => left.checked_sub(right)
    :multiply => left.checked_mul(right)
    :divide => left.checked_div(right)
    :remainder => left - (try left.checked_div(right)) * right
    :least => min(left, right)
    :greatest => max(left, right)
  }
}

pub fn Values.evaluate(self, formula: Formula, channel_of: fn(Value) -> Channel?) -> Value {
  match formula {
    :value(operand) => @get(operand)
    :boxed(operand) => if @get(operand) is :not_nil { :not_nil } else { :unknown }
    :length(operand) => match @get(operand) {
      :number(length) => :number(length)
      :nil => :number(0)
      :unknown | :not_nil | :object(_) => :unknown
    }
    :capacity(operand) | :queued(operand) => {
      if @get(operand) is :nil { return :number(0) }
      channel = channel_of(@get(operand)) else return :unknown
      :number(if formula is :queued(_) { channel.queued } else { channel.capacity })
    }
    :arithmetic(operator, left, right) => {
      (:number(a), :number(b)) = (@get(left), @get(right)) else return :unknown
      :number(calculate(operator, a, b) else return :unknown)
    }
  }
}

// Returns none if the test could go either way.
pub fn Values.answer(self, test: Test) -> Bool? {
  // **What's known is found as it is,** whether a call returned it or not.
  claim if test is :is_true(operand) and @get(operand) is :number(number) {
    result == (number != 0)
  }

  claim if test is :is_nil(operand) and @get(operand) is (:nil | :not_nil | :object(_)) {
    result == (@get(operand) is :nil)
  }

  claim if test is :equal(left, right)
      and (@get(left), @get(right)) is ((:number(_), :number(_))
        | (:nil | :object(_), :nil | :object(_))) {
    result == (@get(left) == @get(right))
  }

  claim if test is :less(left, right) and (@get(left), @get(right)) is (:number(a), :number(b)) {
    result == (a < b)
  }

  match test {
    :is_true(operand) => if @get(operand) is :number(number) { number != 0 } else { none }
    :is_nil(operand) => match @get(operand) {
      :nil => true
      :not_nil | :object(_) => false
      :number(length) if length > 0 => false
      :number(_) | :unknown => none
    }
    :equal(left, right) => match (@get(left), @get(right)) {
      (:number(a), :number(b)) => a == b
      (:object(a), :object(b)) => a == b
      (:nil, :nil) => true
      (:nil, :not_nil | :object(_)) | (:not_nil | :object(_), :nil) => false
      else => none
    }
    :less(left, right) => match (@get(left), @get(right)) {
      (:number(a), :number(b)) => a < b
      else => none
    }
  }
}

// Remembers which way a test went, so that `if err != nil` and a later `if err == nil` agree.
pub fn Values.assume(edit self, test: Test, holds: Bool) {
  (slot, value): (Slot, Value) = match test {
    :is_true(:slot(slot)) => (slot, :number(if holds { 1 } else { 0 }))
    :is_nil(:slot(slot)) => (slot, if holds { :nil } else { :not_nil })
    else => return
  }

  if @get(:slot(slot)) is :unknown { @set(slot, value) }
}
