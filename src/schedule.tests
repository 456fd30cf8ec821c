import ./samples { in_order, make, send }

test "a send into a full buffer can't be added to a schedule" {
  var schedule = Schedule.new(in_order([make(0, 1), send(0, 2), send(0, 3), :finish]))
  expect not schedule.extend(Move { mover: 1, choice: :proceed })
  expect schedule.extend(Move { mover: 0, choice: :proceed })
  expect schedule.extend(Move { mover: 0, choice: :take_case(0) })
  expect not schedule.extend(Move { mover: 0, choice: :take_case(0) })
  expect not schedule.extend(Move { mover: 0, choice: :proceed })
  expect schedule.moves.size == 2
}
