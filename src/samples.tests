// Short ways to write models by hand.
import ./code { Action, Case, Direction, Instruction }

// Each instruction goes on to the next, and its line is its address.
pub fn in_order(actions: [Action]) -> List<Instruction> {
  List.filled_by(actions.size, at => Instruction { line: at, action: actions[at], next: at + 1 })
}

pub fn make(slot: Size, capacity: Int) -> Action { :make_channel(slot, slot, :number(capacity)) }

pub fn case(direction: Direction, slot: Size, next: Size) -> Case {
  Case { direction, channel: :slot(slot), next }
}

pub fn send(slot: Size, next: Size) -> Action { :select([case(:send, slot, next)], none) }

pub fn receive(slot: Size, next: Size) -> Action { :select([case(:receive, slot, next)], none) }

// Works out a printed size, which is a sum of products, as Go would.
pub fn value_in_go(source: Str, names: [Text], values: [Int]) -> Int {
  var total = 0
  for addend in source.split('+') {
    var product = 1
    for factor in addend.trim().split('*') {
      product *= if names.find_where(name => name == factor) is some(position) {
        values[position]
      } else {
        factor.to_int() else panic("`{factor}` is neither a count nor a number")
      }
    }

    total += product
  }

  total
}
