// Makes up small Go functions, each as source for the tool and as statements for plain.tests.
import random { Rng }
import ./check { Bounds }
import ./code { Direction }

pub type Pipe = Size where it <= 1
pub const pipe_names: List<Text> = ["a", "b"]
pub const count_names: List<Text> = ["n", "len(xs)"]
pub const largest_count = 2

// The options that the tool is given for these programs.
pub const bounds = Bounds { workers: largest_count, limit: 10_000_000, largest_buffer: 8 }

pub type Amount = fixed(Int) | count(Size)
pub type Timing = now | concurrent | deferred

// Positions in the program's list of statements.
pub type Block = List<Size>

pub data Clause { line: Int, direction: Direction, pipe: Pipe, body: Block = [] }
pub data Function { body: Block, last_line: Int }

// `failed` is a coin too, but the tool may cut it out along with its loop.
pub type Question = coin | failed | holds_any(Pipe) | is_empty(Pipe) | has_room(Pipe)

pub fn Question.in_go(self) -> Text {
  match self {
    :coin => "coin()"
    :failed => "failed()"
    :holds_any(pipe) => "len({pipe_names[pipe]}) > 0"
    :is_empty(pipe) => "2*len({pipe_names[pipe]}) == 0"
    :has_room(pipe) => "len({pipe_names[pipe]}) < cap({pipe_names[pipe]})"
  }
}

pub type Kind =
  | make(Pipe)
  | select(List<Clause>, fallback: Block?)  // A plain send or receive has just one clause.
  | drain(Pipe)
  | close(Pipe)
  | add(Amount)
  | wait
  | run(Timing, Function)
  | repeat(Amount, Block)
  | maybe(Question, Block, is_loop: Bool)
  | endless(Block)
  | rescue  // Defers a call that recovers.
  | leave
  | exit

pub data Statement { line: Int, kind: Kind }

// How a channel or the wait group leaves the function, in the report's words.
pub data Leak { line: Int, how: Text }

pub data Program {
  source: Text,
  leaks: Map<Text, Leak>,  // By the variable's name.
  capacities: List<Amount>,
  statements: List<Statement>,
  main: Function,
}

pub fn Program.is_unchecked(self, pipe: Pipe) -> Bool { @leaks.has(pipe_names[pipe]) }

pub fn Amount.value(self, counts: [Int]) -> Int {
  match self {
    :fixed(number) => number
    :count(position) => counts[position]
  }
}

fn Amount.in_go(self) -> Text {
  match self {
    :fixed(number) => "{number}"
    :count(position) => count_names[position]
  }
}

// The plain explorer takes no shortcuts, so a run may only have so many statements and workers.
type Writer {
  rng: Rng,
  lines: List<Text> = [],
  statements: List<Statement> = [],
  room: Int = 16,
  workers_left: Int = 4,
  is_in_worker: Bool = false,
  recovers: Bool,
  to_leak: List<Text> = [],
  leaks: Map<Text, Leak> = Map(),
}

// How often the code that's being written may run, and whether it's directly in a loop.
data Place { times: Int = 1, is_in_loop: Bool = false }

// Returns the line's number.
fn Writer.write(edit self, text: Str) -> Int {
  @lines.push(text)
  @lines.size
}

fn Writer.add(edit self, line: Int, kind: Kind) -> Block {
  @statements.push(Statement { line, kind })
  [@statements.size - 1]
}

fn Writer.simple(edit self, text: Str, kind: Kind) -> Block {
  line = @write(text)
  @add(line, kind)
}

fn Writer.pick<T: Copy>(edit self, choices: [T]) -> T {
  @rng.choice(choices) else panic("there's a choice")
}

// Most operations are on the first channel, so that they often meet.
fn Writer.pipe(edit self) -> Pipe {
  if @rng.below(4) == 0 { 1 } else { 0 }
}

fn Writer.clause(edit self, before: Str, after: Str) -> Clause {
  pipe = @pipe()
  is_usual = @rng.below(5) > 0  // Workers mostly send, and the function mostly receives.
  direction: Direction = if is_usual == @is_in_worker { :send } else { :receive }
  name = pipe_names[pipe]
  operation = if direction is :send { "{name} <- 1" } else { "<-{name}" }
  Clause { line: @write("{before}{operation}{after}"), direction, pipe }
}

fn Writer.send_or_receive(edit self) -> Block {
  clause = @clause("", "")
  @add(clause.line, :select([clause], none))
}

fn Writer.select(edit self, place: Place) -> Block {
  line = @write("select \{")
  var clauses = List<Clause>(), fallback: Block? = none
  for _ in 0..@rng.between(1, 2) {
    var clause = @clause("case ", ":")
    clause.body = @block(place, @rng.below(2))
    clauses.push(clause)
  }

  if clauses.size == 1 or @rng.below(3) == 0 {
    _ = @write("default:")
    fallback = @block(place, @rng.below(2))
  }

  _ = @write("}")
  @add(line, :select(clauses, fallback))
}

fn Writer.maybe_rescue(edit self) -> Block {
  if @recovers and @rng.below(2) == 0 { @carry_out(:rescue, Place {}) } else { [] }
}

// Writes the body of a function literal, and the line that ends it.
fn Writer.literal(edit self, times: Int, ending: Str) -> Function {
  opening = @maybe_rescue()
  body = opening + @block(Place { times }, @rng.between(1, 3))
  Function { body, last_line: @write(ending) }
}

fn Writer.run(edit self, place: Place, timing: Timing) -> Block {
  word = match timing {
    :now => ""
    :concurrent => "go "
    :deferred => "defer "
  }

  line = @lines.size + 1
  match @rng.below(6) {
    0 => {
      pipe = @pipe()
      body = @simple("{word}close({pipe_names[pipe]})", :close(pipe))
      @add(line, :run(timing, Function { body, last_line: line }))
    }
    1 | 2 => {
      _ = @write("helper{line} := func() \{")
      helper = @literal(place.times, "}")
      @simple("{word}helper{line}()", :run(timing, helper))
    }
    else => {
      (parameters, arguments) = @pick([("", ""), ("a, b chan int", "a, b")])
      _ = @write("{word}func({parameters}) \{")
      function = @literal(place.times, "}({arguments})")
      @add(line, :run(timing, function))
    }
  }
}

fn Writer.worker_in_group(edit self, place: Place) -> Block {
  line = @write("wg.Go(func() \{")
  var worker = @literal(place.times, "})")
  done = @add(line, :add(:fixed(-1)))
  worker.body = @add(line, :run(:deferred, Function { body: done, last_line: line })) + worker.body
  counted = @add(line, :add(:fixed(1)))
  counted + @add(line, :run(:concurrent, worker))
}

fn Writer.repeat(edit self, place: Place, is_pool: Bool) -> Block {
  amount = @pick([Amount.fixed(2), :count(0), :count(0), :count(1)])
  bound = amount.in_go()
  line = @write(
    if @rng.below(2) == 0 { "for range {bound} \{" } else { "for i := 0; i < {bound}; i++ \{" }
  )
  inside = Place { times: place.times * largest_count, is_in_loop: true }
  body = if is_pool {
    @start_worker(inside, @rng.below(3) == 0)
  } else {
    @block(inside, @rng.between(1, 2))
  }

  _ = @write("}")
  @add(line, :repeat(amount, body))
}

// Writes the braces around a body, and returns the line that they open on.
fn Writer.braced(edit self, heading: Str, fill: fn(edit Writer) -> Block) -> (Int, Block) {
  line = @write("{heading} \{")
  body = fill(edit self)
  _ = @write("}")
  (line, body)
}

// Each has a `$` for the channel.
const ways_out: List<(Text, Text)> = [
  ("go work($)", "is passed to `work`"),
  ("\{ other := $; use(1, other) }", "is passed to `use`"),
  ("s.out = $", "is stored in `s.out`"),
  ("requests <- $", "is sent over a channel"),
  ("use(Job\{$})", "is used in `Job\{$}`"),
  ("handle(func() \{ <-$ })", "is used by a function value"),
]

// It's no statement for the plain explorer, since it does nothing there.
fn Writer.leak(edit self) -> Block {
  name = @to_leak.pop() else panic("something is left to leak")
  (text, how): (Text, Text) = if name == "wg" {
    ("use(&wg)", "is passed to `use`")
  } else {
    @pick(ways_out)
  }

  line = @write(text.replace("$", name))
  @leaks[name] = Leak { line, how: how.replace("$", name) }
  []
}

table Idea        | weight: F64 {
  send_or_receive | 26.0
  select          | 7.0
  drain           | 1.0
  close           | 4.0
  add             | 5.0
  done            | 3.0
  wait            | 6.0
  worker          | 10.0
  worker_in_group | 3.0
  pool            | 4.0
  call            | 3.0
  deferred_call   | 5.0
  repeat          | 6.0
  maybe           | 2.0
  open_loop       | 1.0
  length_test     | 6.0
  length_loop     | 3.0
  endless_loop    | 2.0
  service         | 6.0
  retry           | 2.0
  early_return    | 3.0
  exit            | 3.0
  leak            | 15.0
  rescue          | 6.0
  misuse          | 20.0
}

// The tool doesn't follow every `defer` in a loop, so there are none.
fn Writer.has_room_for(self, idea: Idea, place: Place) -> Bool {
  match idea {
    :worker | :worker_in_group => @room > 0 and @workers_left >= place.times
    :pool => @room > 0 and @workers_left >= place.times * largest_count
    :deferred_call => @room > 0 and not place.is_in_loop
    :select | :call | :repeat | :maybe => @room > 0 and place.times <= largest_count
    :leak => not @to_leak.is_empty()
    :rescue => @recovers and not place.is_in_loop
    :misuse => @recovers

    // The plain explorer has no rule for these on an unchecked channel.
    :drain | :endless_loop | :service | :length_test | :length_loop =>
      @to_leak.is_empty() and @leaks.is_empty()
    else => true
  }
}

fn Writer.statement(edit self, place: Place) -> Block {
  @room -= place.times
  weights = Idea.all.map(idea => if @has_room_for(idea, place) { idea.weight } else { 0.0 })
  idea = Idea.all[@rng.weighted(weights) else panic("a send always fits")]
  @carry_out(idea, place)
}

fn Writer.start_worker(edit self, place: Place, is_in_group: Bool) -> Block {
  @workers_left -= place.times
  was_in_worker = replace(edit @is_in_worker, true)
  block = if is_in_group { @worker_in_group(place) } else { @run(place, :concurrent) }
  @is_in_worker = was_in_worker
  block
}

fn Writer.on_failure(edit self, ideas: [Idea]) -> Block {
  (line, body) = @braced("if failed()", (edit writer) => {
    var block = Block()
    for idea in ideas { block += writer.carry_out(idea, Place {}) }
    block
  })

  @add(line, :maybe(:failed, body, false))
}

fn Writer.round_of_service(edit self) -> Block {
  reactions: List<List<Idea>> = [[:exit], [:send_or_receive, :exit], [:send_or_receive]]
  reaction = @pick(reactions)
  check = @on_failure(reaction)
  if @rng.below(2) == 0 { check } else { check + @send_or_receive() }
}

fn Writer.carry_out(edit self, idea: Idea, place: Place) -> Block {
  pipe = @pipe()
  match idea {
    :send_or_receive => @send_or_receive()
    :select => @select(place)
    :drain => @simple("for range {pipe_names[pipe]} \{}", :drain(pipe))
    :close => @simple("close({pipe_names[pipe]})", :close(pipe))
    :add => {
      amount = @pick([Amount.fixed(1), :fixed(1), :count(0)])
      @simple("wg.Add({amount.in_go()})", :add(amount))
    }
    :done => @simple("wg.Done()", :add(:fixed(-1)))
    :wait => @simple("wg.Wait()", :wait)
    :worker | :worker_in_group => @start_worker(place, idea is :worker_in_group)
    :pool => @repeat(place, is_pool: true)
    :call => @run(place, :now)
    :deferred_call => @run(place, :deferred)
    :repeat => @repeat(place, is_pool: false)
    :maybe => {
      (line, body) = @braced("if coin()", (edit writer) => writer.block(place, 1))
      @add(line, :maybe(:coin, body, false))
    }
    :open_loop => {
      (line, body) = @braced("for coin()", (edit writer) => writer.send_or_receive())
      @add(line, :maybe(:coin, body, true))
    }
    :length_test | :length_loop => {
      question = @pick([Question.holds_any(pipe), :is_empty(pipe), :has_room(pipe)])
      is_loop = idea is :length_loop
      heading = "{if is_loop { "for" } else { "if" }} {question.in_go()}"
      (line, body) = @braced(heading, (edit writer) => {
        if is_loop and writer.rng.below(3) == 0 { [] } else { writer.send_or_receive() }
      })

      @add(line, :maybe(question, body, is_loop))
    }
    :endless_loop => {
      (line, body) = @braced("for", (edit writer) => writer.send_or_receive())
      @add(line, :endless(body))
    }
    :service => {
      (line, body) = @braced("for", (edit writer) => writer.round_of_service())
      @add(line, :endless(body))
    }

    // It's taken to end, and more rounds can do nothing that one can't.
    :retry => {
      (line, body) = @braced("for coin()", (edit writer) => writer.on_failure([:exit]))
      @add(line, :maybe(:coin, body, false))
    }
    :early_return => {
      (line, body) = @braced("if coin()", (edit writer) => writer.simple("return", :leave))
      @add(line, :maybe(:coin, body, false))
    }
    :exit => @simple("os.Exit(1)", :exit)
    :leak => @leak()
    :rescue => @simple("defer func() \{ recover() }()", :rescue)
    :misuse => {
      likely_to_panic = @pick([Idea.close, :close, :done])
      @carry_out(likely_to_panic, place)
    }
  }
}

fn Writer.block(edit self, place: Place, size: Int) -> Block {
  var block = Block()
  for _ in 0..size { block += @statement(place) }
  block
}

pub fn program(seed: u64, recovers: Bool = false) -> Program {
  var writer = Writer { rng: random.new(seed), recovers }
  var capacities = List<Amount>()
  var body = Block()
  _ = writer.write(`package p; import "sync"; func f(n int, xs []int) { var wg sync.WaitGroup`)
  for pipe, name in pipe_names {
    capacity = writer.pick([Amount.fixed(0), :fixed(0), :fixed(1), :fixed(2), :count(0)])
    capacities.push(capacity)
    body += writer.simple("{name} := make(chan int, {capacity.in_go()})", :make(pipe))
  }

  if writer.rng.below(4) == 0 {
    names: List<Text> = ["a", "b", "wg"]
    how_many = Size(writer.rng.between(1, 2))
    writer.to_leak = writer.rng.sample(names, how_many)
  }

  body += writer.maybe_rescue()
  first = writer.pick([Idea.worker, :worker_in_group, :pool])
  body += writer.carry_out(first, Place {})
  size = writer.rng.between(1, 3)
  body += writer.block(Place {}, size)
  while not writer.to_leak.is_empty() { body += writer.leak() }
  main = Function { body, last_line: writer.write("}") }
  source = writer.lines.join("\n")
  Program { source, leaks: writer.leaks, capacities, statements: writer.statements, main }
}
