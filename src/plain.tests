// Runs a made-up program in every order, straight from its statements. It has its own statement of
// Go's rules, and shares no code with the extraction, the machine or the search.
import ./futures { Edge, Node }
import ./programs { Block, Clause, Function, Pipe, Program, Question }

// A program with a value for each count and each buffer.
pub data Setup { program: Program, counts: List<Int>, capacities: List<Int> }

pub fn Setup.of(program: Program, counts: [Int]) -> Setup {
  Setup { program, counts, capacities: program.capacities.map(amount => amount.value(counts)) }
}

// A function's deferred calls lie just under its `end`.
pub type Task =
  | statement(Size)
  | end(line: Int, is_outermost: Bool)
  | called(line: Int)  // It lies under all that a plain call has to do.
  | deferred(Size)     // The statement that deferred a call which has yet to begin.
  | rescuer            // A deferred call that recovers.

// What a goroutine still has to do. The last task is next.
type Tasks = List<Task>

pub type Ending = running | exited | panicked(Text)

pub data World {
  goroutines: List<Tasks>,  // The function's own, and then each worker that has been started.
  queued: [Int; 2] = [0; 2],
  closed: [Bool; 2] = [false; 2],
  unfinished: Int = 0,
  ending: Ending = :running,
}

pub type Deed =
  | make(Pipe)
  | send(Pipe)
  | receive(Pipe)
  | hand_over(Pipe, receiver: Int, line: Int)
  | take_default
  | close(Pipe)
  | add(Int)
  | wait
  | start
  | choose(Question, Bool)
  | finish
  | exit

pub data Step { who: Int, line: Int, deed: Deed, next: World, is_recovered: Bool = false }

fn Step.movers(self) -> List<Int> {
  if @deed is :hand_over(_, receiver, _) { [@who, receiver] } else { [@who] }
}

// The line of a goroutine's next task.
pub fn Setup.line(self, world: World, who: Int) -> Int {
  match world.goroutines[who].last() else panic("it has finished") {
    :statement(id) => @program.statements[id].line
    :end(line, _) => line
    :called(_) | :deferred(_) | :rescuer => panic("it has been settled")
  }
}

fn tasks_of(block: [Size]) -> Tasks { block.reversed().map(id => Task.statement(id)) }

fn call_of(function: Function, is_outermost: Bool) -> Tasks {
  ending: Tasks = [:end(function.last_line, is_outermost)]
  ending + tasks_of(function.body)
}

fn nearest_end(tasks: [Task]) -> Size {
  tasks.find_last_where(task => task is :end(_, _)) else panic("a statement is in a function")
}

// Unrolls loops, enters calls and passes over what's unchecked, until the next task is a step.
fn Setup.settled(self, take tasks: Tasks) -> Tasks {
  while tasks.pop() is some(task) {
    if task is (:end(_, false) | :called(_) | :rescuer) { continue }
    if task is :deferred(id) and @program.statements[id].kind is :run(_, function) {
      tasks += call_of(function, false)
      continue
    }

    :statement(id) = task else return tasks + [task]
    statement = @program.statements[id]
    match statement.kind {
      :make(pipe) | :close(pipe) if @program.is_unchecked(pipe) => {}
      :add(_) | :wait if @program.leaks.has("wg") => {}
      :repeat(amount, body) => for _ in 0..amount.value(@counts) { tasks += tasks_of(body) }
      :endless(body) => tasks += [task] + tasks_of(body)
      :run(:now, function) => tasks += [Task.called(statement.line)] + call_of(function, false)
      :run(:deferred, _) => tasks.insert(nearest_end(tasks), :deferred(id))
      :rescue => tasks.insert(nearest_end(tasks), :rescuer)
      :leave => {
        end = nearest_end(tasks)
        is_outermost = tasks[end] is :end(_, true)
        tasks.truncate(end)
        tasks.push(:end(statement.line, is_outermost))
      }
      else => return tasks + [task]
    }
  }

  tasks
}

pub fn Setup.start(self) -> World {
  World { goroutines: [@settled(call_of(@program.main, true))] }
}

// The world in which a goroutine has finished its task, and has this block to run next.
fn Setup.advanced(self, take world: World, who: Int, block: [Size] = []) -> World {
  tasks = world.goroutines[who]
  world.goroutines[who] = @settled(tasks[..tasks.size - 1] + tasks_of(block))
  world
}

// The sends and receives that a goroutine offers, and its default.
pub fn Setup.offers(self, world: World, who: Int) -> (List<Clause>, Block?) {
  some(:statement(id)) = world.goroutines[who].last() else return ([], none)
  statement = @program.statements[id]
  match statement.kind {
    :select(clauses, fallback) => (clauses, fallback)
    :drain(pipe) => {
      body: Block = if world.closed[pipe] and world.queued[pipe] == 0 { [] } else { [id] }
      ([Clause { line: statement.line, direction: :receive, pipe, body }], none)
    }
    else => ([], none)
  }
}

// The step that a clause can take with nobody's help.
fn Setup.solo_step(self, world: World, who: Int, clause: Clause) -> Step? {
  var next = @advanced(world, who, clause.body)
  pipe = clause.pipe
  if @program.is_unchecked(pipe) {
    // It never holds anyone up.
  } else if clause.direction is :receive {
    if world.queued[pipe] > 0 {
      next.queued[pipe] -= 1
    } else if not world.closed[pipe] {
      return none
    }
  } else if world.closed[pipe] {
    next.ending = :panicked("send on closed channel")
  } else {
    if world.queued[pipe] == @capacities[pipe] { return none }
    next.queued[pipe] += 1
  }

  deed: Deed = if clause.direction is :send { :send(pipe) } else { :receive(pipe) }
  Step { who, line: clause.line, deed, next }
}

fn Setup.select_steps(self, world: World, who: Int) -> List<Step> {
  (clauses, fallback) = @offers(world, who)
  var steps = clauses.filter_map(clause => @solo_step(world, who, clause))
  if steps.size == clauses.count(clause => @program.is_unchecked(clause.pipe))
      and fallback is some(body) {
    next = @advanced(world, who, body)
    steps.push(Step { who, line: @line(world, who), deed: :take_default, next })
  }

  for sent in clauses.filter(clause => not @program.is_unchecked(clause.pipe)) {
    if sent.direction is :receive or @capacities[sent.pipe] > 0 or world.closed[sent.pipe] {
      continue
    }

    for receiver in 0..world.goroutines.size {
      (theirs, their_fallback) = @offers(world, receiver)
      if receiver == who or (fallback is not none and their_fallback is not none) { continue }
      for taken in theirs {
        if taken.direction is :send or taken.pipe != sent.pipe { continue }
        next = @advanced(@advanced(world, who, sent.body), receiver, taken.body)
        deed: Deed = :hand_over(sent.pipe, receiver, taken.line)
        steps.push(Step { who, line: sent.line, deed, next })
      }
    }
  }

  steps
}

fn Setup.answers(self, world: World, question: Question) -> List<Bool> {
  match question {
    :coin | :failed => [true, false]
    :holds_any(pipe) => [world.queued[pipe] > 0]
    :is_empty(pipe) => [world.queued[pipe] == 0]
    :has_room(pipe) => [world.queued[pipe] < @capacities[pipe]]
  }
}

// A panic leaves only the deferred calls, as far as the nearest one that recovers.
fn Setup.recovering(self, world: World, take step: Step) -> Step {
  if step.next.ending is not :panicked(_) { return step }
  tasks = world.goroutines[step.who]
  rescuer = tasks.find_last(:rescuer) else return step
  calls = tasks.filter_map(task => if task is :called(line) { line } else { none })
  left = tasks[rescuer..].filter_map(task => match task {
    :deferred(_) | :rescuer => task
    :end(_, true) => Task.end(calls.first() else @line(world, step.who), true)
    else => none
  })

  step.next.goroutines[step.who] = @settled(tasks[..rescuer] + left)
  step.next.ending = :running
  step.is_recovered = true
  step
}

pub fn Setup.steps_of(self, world: World, who: Int) -> List<Step> {
  @attempts(world, who).map(step => @recovering(world, step))
}

fn Setup.attempts(self, world: World, who: Int) -> List<Step> {
  if world.ending is not :running { return [] }
  task = world.goroutines[who].last() else return []
  line = @line(world, who)
  var next = @advanced(world, who)
  :statement(id) = task else return [Step { who, line, deed: :finish, next }]
  deed: Deed = match @program.statements[id].kind {
    :select(_, _) | :drain(_) => return @select_steps(world, who)
    :maybe(question, body, is_loop) => {
      entered = @advanced(world, who, if is_loop { body + [id] } else { body })
      return @answers(world, question).map(holds => {
        Step { who, line, deed: :choose(question, holds), next: if holds { entered } else { next } }
      })
    }
    :make(pipe) => :make(pipe)
    :close(pipe) => {
      if world.closed[pipe] { next.ending = :panicked("close of closed channel") }
      next.closed[pipe] = true
      :close(pipe)
    }
    :add(amount) => {
      next.unfinished += amount.value(@counts)
      if next.unfinished < 0 { next.ending = :panicked("negative WaitGroup counter") }
      :add(amount.value(@counts))
    }
    :wait => if world.unfinished != 0 { return [] } else { :wait }
    :run(_, worker) => {
      next.goroutines.push(@settled(call_of(worker, true)))
      :start
    }
    :exit => {
      next.ending = :exited
      :exit
    }
    :repeat(_, _) | :endless(_) | :rescue | :leave => panic("it has been settled")
  }

  [Step { who, line, deed, next }]
}

pub fn Setup.steps(self, world: World) -> List<Step> {
  var steps = List<Step>()
  for who in 0..world.goroutines.size { steps += @steps_of(world, who) }
  steps
}

// The statements of the loops that have a way out, and can't affect a checked channel.
fn Setup.passing_statements(self) -> Set<Size> {
  var found = Set<Size>()
  for id, statement in @program.statements {
    :maybe(_, body, true) = statement.kind else continue
    is_quiet = body.all(inner => {
      @program.statements[inner].kind is :select([only], _) and @program.is_unchecked(only.pipe)
    })

    if is_quiet { found.extend(body + [id]) }
  }

  found
}

// Every world that can be reached, with the goroutines that are stranded in it.
pub fn Setup.explore(self) -> Map<World, List<Int>> {
  in_passing = @passing_statements()
  var worlds = Set.of([@start()]), nodes = List<Node>()
  while nodes.size < worlds.size {
    world = copy worlds.key_at(nodes.size)
    var edges = List<Edge>()
    for step in @steps(world) {
      to = worlds.position(step.next) else worlds.size
      if to == worlds.size { worlds.put(step.next) }
      edges.push(Edge { to, movers: step.movers() })
    }

    everyone = List.filled_by(world.goroutines.size, who => Int(who))
    working = everyone.filter(who => not world.goroutines[who].is_empty())
    passing = working.filter(who => {
      world.goroutines[who].last() is some(:statement(id)) and in_passing.has(id)
    })

    nodes.push(Node { is_over: world.ending is not :running, working, passing, edges })
  }

  stranded = futures.stranded_in_each(nodes)
  Map.of_pairs(List.filled_by(worlds.size, i => (copy worlds.key_at(i), stranded[i])))
}

// The least serious is first.
pub type Fate = safe | panics | stranded

pub fn Setup.fate(self) -> Fate {
  worlds = @explore()
  if worlds.any((_, stranded) => not stranded.is_empty()) { return :stranded }
  if worlds.any((world, _) => world.ending is :panicked(_)) { :panics } else { :safe }
}
