// Short ways to write models by hand.
import ./code { Action, Case, Direction, Instruction }

// Each instruction goes on to the next, and its line is its address.
pub fn in_order(actions: [Action]) -> List<Instruction> {
  List.filled_by(actions.size, at => Instruction { line: at, action: actions[at], next: at + 1 })
}

pub fn make(slot: Size, capacity: Int) -> Action { :make_channel(slot, slot, :number(capacity)) }

pub fn case(direction: Direction, slot: Size, next: Size) -> Case {
  Case { direction, channel: :slot(slot), next }
}

pub fn send(slot: Size, next: Size) -> Action { :select([case(:send, slot, next)], none) }

pub fn receive(slot: Size, next: Size) -> Action { :select([case(:receive, slot, next)], none) }
