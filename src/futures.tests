// Says who is stranded, given every world that a plain explorer has reached. It shares no code with
// the search.
import graph { Graph }

pub data Edge { to: Size, movers: List<Int> }

pub data Node {
  is_over: Bool,       // The program has exited or panicked.
  working: List<Int>,  // The goroutines that have work left.
  passing: List<Int>,  // Those that are in a loop that's taken to end.
  edges: List<Edge>,
}

fn graph_of(nodes: [Node], should_keep: fn(Int, Edge) -> Bool) -> Graph {
  Graph.of_lists(List.filled_by(nodes.size, from => {
    nodes[from].edges.filter(edge => should_keep(from, edge)).map(edge => Int(edge.to))
  }))
}

fn can_move(nodes: [Node], who: Int) -> List<Bool> {
  nodes.map(node => node.edges.any(edge => edge.movers.has(who)))
}

fn can_get_out(nodes: [Node], who: Int) -> List<Bool> {
  is_out = nodes.map(node => not node.is_over and not node.passing.has(who))
  graph_of(nodes, (_, edge) => edge.movers == [who]).ancestors(is_out)
}

// The worlds that a run can come back to for ever. It can't keep passing one in which a goroutine
// that never moves could move, or one that never gets out of a passing loop could get out.
fn recurring(nodes: [Node], everyone: [Int]) -> List<Bool> {
  var is_left = List.filled(nodes.size, true)
  loop {
    cycles = graph_of(nodes, (from, _) => is_left[from]).cycles()
    is_on_cycle = cycles.map(cycle => cycle is not none)
    if not is_on_cycle.has(true) { return is_on_cycle }
    is_left = is_on_cycle
    for who in everyone {
      var moves_in = Set<Int>(), gets_out_in = Set<Int>()
      for from, node in nodes {
        cycle = cycles[from] else continue
        if not node.edges.any(edge => cycles[edge.to] == cycle and edge.movers.has(who)) {
          continue
        }

        moves_in.put(cycle)
        if not node.passing.has(who) { gets_out_in.put(cycle) }
      }

      (could_move, could_get_out) = (can_move(nodes, who), can_get_out(nodes, who))
      for at in 0..nodes.size {
        cycle = cycles[at] else continue
        is_put_off = if moves_in.has(cycle) { could_get_out[at] } else { could_move[at] }
        if is_put_off and not gets_out_in.has(cycle) { is_left[at] = false }
      }
    }

    if is_left == is_on_cycle { return is_left }
  }
}

// A goroutine is stranded in a world if it has work left, no future has it move, and in some future
// the program never ends.
pub fn stranded_in_each(nodes: [Node]) -> List<List<Int>> {
  everyone = Set.of(nodes.flat_map(node => copy node.working)).keys().sorted()
  var lasts = recurring(nodes, everyone), stranded = List.filled(nodes.size, List<Int>())
  for at, node in nodes {
    if node.edges.is_empty() and not node.is_over { lasts[at] = true }
  }

  whole = graph_of(nodes, (_, _) => true)
  may_last = whole.ancestors(lasts)
  for who in everyone {
    has_hope = whole.ancestors(can_move(nodes, who))
    for at, node in nodes {
      if node.working.has(who) and may_last[at] and not has_hope[at] { stranded[at].push(who) }
    }
  }

  stranded
}
