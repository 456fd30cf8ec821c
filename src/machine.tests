import ./samples { case, in_order, make, receive, send }

// Makes the first move that's allowed, this many times.
fn run(code: [Instruction], steps: Int) -> State {
  var state = start()
  for _ in 0..steps {
    move = state.moves(code)[0]
    state = state.after(code, move)
  }

  state
}

fn choices(code: [Instruction], steps: Int) -> List<Choice> {
  run(code, steps).moves(code).map(move => move.choice)
}

test "a send waits when the buffer is full" {
  code = in_order([make(0, 1), send(0, 2), send(0, 3), :finish])
  expect choices(code, 1) == [:take_case(0)] and choices(code, 2).is_empty()
}

test "an unbuffered value goes straight from a sender to a receiver" {
  code = in_order([make(0, 0), :start(4), receive(0, 3), :finish, send(0, 3)])
  expect run(code, 2).moves(code) == [Move { mover: 1, choice: :hand_over(0, 0, 0) }]
  expect run(code, 5).goroutines.is_empty()
}

test "a select can't hand a value to itself" {
  code = in_order([make(0, 0), :select([case(:send, 0, 2), case(:receive, 0, 2)], none), :finish])
  expect choices(code, 1).is_empty()
}

test "a default is ruled out by a ready buffer, but not by a partner who may be late" {
  poll: Action = :select([case(:receive, 0, 3)], 3)
  expect choices(in_order([make(0, 1), send(0, 2), poll, :finish]), 2) == [:take_case(0)]
  expect choices(in_order([make(0, 0), :start(4), poll, :finish, send(0, 3)]), 2)
    == [:take_default, :hand_over(0, 0, 0)]
}

test "two selects with defaults never meet" {
  poll: Action = :select([case(:receive, 0, 3)], 3)
  offer: Action = :select([case(:send, 0, 3)], 3)
  expect choices(in_order([make(0, 0), :start(4), poll, :finish, offer]), 2)
    == [:take_default, :take_default]
}

test "a nil channel is never ready, and an unknown one may be" {
  expect choices(in_order([:assign(0, :value(:nil)), receive(0, 2), :finish]), 1).is_empty()
  expect choices(in_order([:select([case(:receive, 0, 1)], 1), :finish]), 0)
    == [:take_case(0), :take_default]
}

test "misusing a channel panics, and nothing moves afterwards" {
  (last, reason): (Action, Panic) = each(
    (send(0, 3), :send_on_closed),
    (:close(:slot(0)), :close_of_closed),
    (:close(:nil), :close_of_nil),
    (make(1, -1), :negative_buffer),
  )

  code = in_order([make(0, 0), :close(:slot(0)), last, :finish])
  expect run(code, 3).status == :panicked(reason) and choices(code, 3).is_empty()
}

test "a call's deferred calls run last to first, before it returns" {
  code = in_order([:call(2), :finish, :defer(5), :defer(6), :finish, :finish, :finish])
  expect List.filled_by(7, steps => run(code, steps).goroutines[0].at) == [0, 2, 3, 4, 6, 5, 1]
}
