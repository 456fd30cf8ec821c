import ./code { Branch }
import ./samples { in_order, make, receive, send }

fn verdict_of(code: [Instruction], limit: Size = 100_000) -> Verdict {
  var budget = Budget { left: limit }
  search(code, edit budget)
}

// Two workers each send once, and only one value is received.
fn first_of_two(capacity: Int) -> List<Instruction> {
  in_order([make(0, capacity), :start(5), :start(5), receive(0, 4), :finish, send(0, 4)])
}

test "a worker whose value nobody takes is stranded, unless there's a buffer" {
  :stranded(schedule, waiting) = verdict_of(first_of_two(0)) else panic("not stranded")
  expect waiting == [0] and schedule.end.goroutines.map(goroutine => goroutine.at) == [5]
  expect verdict_of(first_of_two(1)) is :safe(_)
}

test "a search that's cut short anywhere never says that all is well" {
  expect verdict_of(first_of_two(0), limit: each(0..200)) is (:incomplete(:limit) | :stranded(_, _))
}

test "starting workers without end runs into the limit" {
  var code = in_order([make(0, 0), :start(3), :finish, send(0, 2)])
  code[1].next = 1
  expect verdict_of(code) is :incomplete(:limit)
}

test "a panic in just one ordering is found" {
  code = in_order([make(0, 1), :start(4), :close(:slot(0)), :finish, send(0, 3)])
  expect verdict_of(code) is :panics(_, :send_on_closed, _)
}

test "a buffer of unknown size is a gap, but doesn't hide what happens on another path" {
  unsized: code.Action = :make_channel(0, 0, :unknown)
  expect verdict_of(in_order([unsized, :finish])) is :incomplete(:unknown_size(0))
  either: code.Action = :branch(Branch { test: :is_true(:unknown), otherwise: 2 })
  expect verdict_of(in_order([either, unsized, make(0, 0), send(0, 4), :finish])) is :stranded(_, _)
}

test "nobody waits in a program that has exited" {
  expect verdict_of(in_order([make(0, 0), :start(3), :exit, send(0, 4), :finish])) is :safe(_)
}

test "thirty identical workers are checked in little work" {
  var actions: List<code.Action> = [make(0, 0)]
  for _ in 0..30 { actions.push(:start(62)) }
  for i in 0..30 { actions.push(receive(0, 32 + i)) }
  actions.extend([:finish, send(0, 61)])
  expect verdict_of(in_order(actions), limit: 10_000) is :safe(_)
}

const two_talk_for_ever: List<Instruction> = in_order([
  make(0, 0),
  make(1, 0),
  :start(5),
  :start(6),
  send(0, 4),
  receive(0, 5),
  send(1, 7),
  :finish,
])

test "a worker is stranded even while two others talk for ever" {
  :stranded(schedule, waiting) = verdict_of(two_talk_for_ever) else panic("not stranded")
  expect waiting.map(each => schedule.end.goroutines[each].number) == [2]
}

test "running out of work while looking for that worker isn't taken for safety" {
  verdicts = List.filled_by(100, limit => verdict_of(two_talk_for_ever, Size(limit)))
  expect verdicts.all(verdict => verdict is (:incomplete(:limit) | :stranded(_, _)))
  expect verdicts.last() is some(:stranded(_, _))
}

test "a worker that could always get its turn isn't stranded" {
  code = in_order([make(0, 0), :start(4), :start(4), receive(0, 3), send(0, 4)])
  expect verdict_of(code) is :safe(_)
}

// In each of these, the fault is lost if one step is always taken ahead of the others'.
test "a wait may pass before a worker adds to the group" {
  code = in_order([
    :make_group(0, 0),
    :start(5),
    :wait(:slot(0)),
    :close(:nil),
    :finish,
    :add(:slot(0), :number(1)),
    :exit,
  ])

  expect verdict_of(code) is :panics(_, :close_of_nil, _)
}

test "a worker may panic before the program exits" {
  expect verdict_of(in_order([:start(2), :exit, :close(:nil), :finish]))
    is :panics(_, :close_of_nil, _)
}

// Two talk until one of them chooses to exit, while a third waits to send.
const two_talk_or_exit: List<Instruction> = in_order([
  make(0, 0),
  make(1, 0),
  :start(7),
  :start(8),
  send(0, 5),
  :branch(Branch { test: :is_true(:unknown), otherwise: 4 }),
  :exit,
  receive(0, 7),
  send(1, 9),
  :finish,
])

test "a worker is stranded though the others may exit, and no limit makes that look safe" {
  verdicts = List.filled_by(300, limit => verdict_of(two_talk_or_exit, Size(limit)))
  expect verdicts.all(verdict => verdict is (:incomplete(:limit) | :stranded(_, _)))
  expect verdicts.last() is some(:stranded(_, [2]))
}
