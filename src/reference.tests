// Compares the search with a slow, plain explorer on generated models. The plain one has its own
// statement of Go's rules, and takes no shortcuts.
import ./code { Action, Branch, Case, Direction, Instruction }
import ./futures { Edge, Node, stranded_in_each }
import ./machine
import ./samples { case, in_order, make }
import ./search
import ./snippets { model_of }
import ./space { Budget }

type Pipe = Size where it <= 1
type Capacity = Size where it <= 2
type Jump = Size where it <= 3
data Use { direction: Direction, pipe: Pipe }

// A jump is to a position in the same routine, so it may make a loop.
type Step =
  | plain(Use)
  | either(Use, Use, Jump)
  | poll(Use, Jump)
  | close(Pipe)
  | maybe_jump(Jump)
  | jump(Jump)

type Routine = List<Step> where it.size <= 3

// The function starts two copies of `twin` and one of `other`, and then runs `own`.
data Sample { capacities: [Capacity; 2], own: Routine, twin: Routine, other: Routine }

fn jumps_to(step: Step, label: Int) -> Bool {
  step is (:either(_, _, to) | :poll(_, to) | :maybe_jump(to) | :jump(to)) and to == label
}

// Whether the innermost loop around a step has nothing but jumps, and so is taken to end if it can.
// A loop runs from its label to the last jump back.
fn is_passing(routine: Routine, at: Int) -> Bool {
  for label in reverse 0..=at {
    last = routine.find_last_where(step => jumps_to(step, label)) else continue
    if last >= at {
      return routine[label..last + 1].all(step => step is (:jump(_) | :maybe_jump(_)))
    }
  }

  false
}

fn add_routine(edit actions: List<Action>, routine: Routine) {
  base = actions.size
  for step in routine {
    next = actions.size + 1
    actions.push(match step {
      :plain(use) => :select([case(use.direction, use.pipe, next)], none)
      :either(first, second, to) => :select(
        [
          case(first.direction, first.pipe, next),
          case(second.direction, second.pipe, base + min(to, routine.size)),
        ],
        none,
      )
      :poll(use, to) => :select([case(use.direction, use.pipe, next)], base + min(to, routine.size))
      :close(pipe) => :close(:slot(pipe))
      :maybe_jump(to) =>
        :branch(Branch { test: :is_true(:unknown), otherwise: base + min(to, routine.size) })
      :jump(to) =>
        :branch(Branch { test: :is_true(:number(0)), otherwise: base + min(to, routine.size) })
    })
  }

  actions.push(:finish)
}

fn code_of(sample: Sample) -> List<Instruction> {
  twin = 6 + sample.own.size
  other = twin + sample.twin.size + 1
  var actions: List<Action> = [make(0, sample.capacities[0]), make(1, sample.capacities[1])]
  actions.extend([:start(twin), :start(other), :start(twin)])
  for routine in [sample.own, sample.twin, sample.other] { add_routine(edit actions, routine) }
  var code = in_order(actions)
  for (base, routine) in [(5, sample.own), (twin, sample.twin), (other, sample.other)] {
    for at in 0..routine.size {
      if is_passing(routine, at) { code[base + at].brief_depth = 1 }
    }
  }

  code
}

data World { at: [Size; 4], queued: [Int; 2], closed: [Bool; 2], has_panicked: Bool }

fn routines(sample: Sample) -> [Routine; 4] { [sample.own, sample.twin, sample.other, sample.twin] }

fn step_of(sample: Sample, world: World, who: Int) -> Step? {
  routines(sample)[who].get(world.at[who])
}

// What a step offers to do, and where it goes then.
fn offers(step: Step?, at: Size) -> List<(Use, Size)> {
  match step {
    some(:plain(use) | :poll(use, _)) => [(use, at + 1)]
    some(:either(first, second, to)) => [(first, at + 1), (second, to)]
    else => []
  }
}

fn moved(sample: Sample, take world: World, who: Int, to: Size) -> World {
  world.at[who] = min(to, routines(sample)[who].size)
  world
}

// Each world that can come next, with the goroutines that moved.
fn next_worlds(sample: Sample, world: World) -> List<(World, List<Int>)> {
  var found = List<(World, List<Int>)>()
  if world.has_panicked { return found }
  for who in 0..4 {
    step = step_of(sample, world, who) else continue
    var is_ready = false
    for (use, to) in offers(step, world.at[who]) {
      var next = moved(sample, world, who, to)
      pipe = use.pipe
      if use.direction is :send and world.closed[pipe] {
        next.has_panicked = true
      } else if use.direction is :send and world.queued[pipe] < sample.capacities[pipe] {
        next.queued[pipe] += 1
      } else if use.direction is :receive and world.queued[pipe] > 0 {
        next.queued[pipe] -= 1
      } else if use.direction is :send or not world.closed[pipe] {
        if use.direction is :receive or sample.capacities[pipe] > 0 { continue }
        for partner in 0..4 {
          theirs = step_of(sample, world, partner)
          if partner == who or (step is :poll(_, _) and theirs is some(:poll(_, _))) { continue }
          for (wanted, then) in offers(theirs, world.at[partner]) {
            if wanted == Use { direction: :receive, pipe } {
              found.push((moved(sample, next, partner, then), [who, partner]))
            }
          }
        }

        continue
      }

      is_ready = true
      found.push((next, [who]))
    }

    match step {
      :poll(_, to) => if not is_ready { found.push((moved(sample, world, who, to), [who])) }
      :close(pipe) => {
        var next = moved(sample, world, who, world.at[who] + 1)
        next.has_panicked = world.closed[pipe]
        next.closed[pipe] = true
        found.push((next, [who]))
      }
      :maybe_jump(to) => for way in [to, world.at[who] + 1] {
        found.push((moved(sample, world, who, way), [who]))
      }
      :jump(to) => found.push((moved(sample, world, who, to), [who]))
      :plain(_) | :either(_, _, _) => {}
    }
  }

  found
}

type Outcome = safe | stranded | panics

data Facts { stranded: Set<(World, Int)>, can_panic: Bool }

fn plain_facts(sample: Sample) -> Facts {
  first = World { at: [0; 4], queued: [0; 2], closed: [false; 2], has_panicked: false }
  var worlds = Set.of([first]), nodes = List<Node>()
  while nodes.size < worlds.size {
    world = copy worlds.key_at(nodes.size)
    var edges = List<Edge>()
    for (next, movers) in next_worlds(sample, world) {
      worlds.add(next)
      edges.push(Edge { to: worlds.position(next) else panic("it was just added"), movers })
    }

    working = [0, 1, 2, 3].filter(who => step_of(sample, world, who) is not none)
    passing = working.filter(who => is_passing(routines(sample)[who], world.at[who]))
    nodes.push(Node { is_over: world.has_panicked, working, passing, edges })
  }

  var stranded = Set<(World, Int)>()
  for i, everyone in stranded_in_each(nodes) {
    for who in everyone { stranded.add((worlds.key_at(i), who)) }
  }

  Facts { stranded, can_panic: worlds.any(world => world.has_panicked) }
}

fn plain_outcome(sample: Sample) -> Outcome {
  facts = plain_facts(sample)
  if not facts.stranded.is_empty() { :stranded } else if facts.can_panic { :panics } else { :safe }
}

fn outcome(code: [Instruction]) -> Outcome {
  var budget = Budget { left: 10_000_000 }
  match search.search(code, edit budget) {
    :safe(_) => :safe
    :stranded(_, _) => :stranded
    :panics(_, _, _) => :panics
    :incomplete(_) => panic("the budget is ample")
  }
}

test "the search agrees with a plain explorer" (sample: Sample) {
  expect outcome(code_of(sample)) == plain_outcome(sample)
}

fn world_of(sample: Sample, state: machine.State) -> World {
  twin = 6 + sample.own.size
  bases = [5, twin, twin + sample.twin.size + 1, twin]
  at: [Size; 4] = [sample.own.size, sample.twin.size, sample.other.size, sample.twin.size]
  var world = World { at, queued: [0; 2], closed: [false; 2], has_panicked: false }
  for each in state.goroutines { world.at[each.number] = Size(each.at - bases[each.number]) }
  for pipe in 0..2 {
    channel = state.channel(:object(pipe)) else panic("both channels are made first")
    world.queued[pipe] = channel.queued
    world.closed[pipe] = channel.is_closed
  }

  world
}

test "a schedule ends where the plain explorer strands exactly the same goroutines" (
  sample: Sample,
) {
  var budget = Budget { left: 10_000_000 }
  :stranded(schedule, waiting) = search.search(code_of(sample), edit budget) else return
  (world, facts) = (world_of(sample, schedule.end), plain_facts(sample))
  expect waiting.map(position => schedule.end.goroutines[position].number)
    == [0, 1, 2, 3].filter(who => facts.stranded.has((world, who)))
}

fn Use.in_go(self) -> Text {
  if @direction is :send { "c{@pipe} <- 1" } else { "<-c{@pipe}" }
}

fn in_go(routine: Routine) -> Text {
  var body = ""
  for at, step in routine {
    statement = match step {
      :plain(use) => use.in_go()
      :either(first, second, to) =>
        "select \{ case {first.in_go()}: case {second.in_go()}: goto L{min(to, routine.size)} }"
      :poll(use, to) => "select \{ case {use.in_go()}: default: goto L{min(to, routine.size)} }"
      :close(pipe) => "close(c{pipe})"
      :maybe_jump(to) => "if coin() \{ goto L{min(to, routine.size)} }"
      :jump(to) => "goto L{min(to, routine.size)}"
    }

    body.add("L{at}: {statement}\n")
  }

  "func() \{\n{body}L{routine.size}: return }"
}

fn check_extracted(sample: Sample) {
  source = """
    c0, c1 := make(chan int, {sample.capacities[0]}), make(chan int, {sample.capacities[1]})
    for range 2 \{ go {in_go(sample.twin)}() }
    go {in_go(sample.other)}()
    {in_go(sample.own)}()
    """
  expect outcome(model_of(source).code) == plain_outcome(sample)
}

test "a model that's extracted from the same program in Go gets the same verdict" (sample: Sample) {
  check_extracted(sample)
}

test "a goto can put off a loop's second close for ever" {
  twin: Routine = [:plain(Use { direction: :receive, pipe: 0 })]
  other: Routine = [:maybe_jump(each(0, 2)), :close(1), :jump(0)]
  sample = Sample { capacities: [0, 0], own: [], twin, other }
  expect plain_outcome(sample) is :stranded
  check_extracted(sample)
}
