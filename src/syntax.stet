// A Go file, cut down to what matters for channels. Nodes refer to each other by their positions
// in the file's lists, because a deeply nested value can't be passed from Go.
import ./code { Direction, Operator }

pub type ExpressionId = Size
pub type StatementId = Size
pub type FunctionId = Size
pub type VariableId = Size  // Two variables with the same name have different ids.
pub type Label = Size
pub type Block = List<StatementId>

pub data File {
  expressions: List<Expression>,
  statements: List<Statement>,
  functions: List<Function>,  // One that no report needs has only its name.
  variable_names: List<Text>,
  top_level: List<FunctionId>,  // Only those that make a channel, or whose helpers may.
  longest_text: Size,  // The parser keeps this many bytes of a longer text, and adds "...".
}

pub data Function {
  name: Text,
  declaration: FunctionId,  // The function itself, or the one that a literal is written in.
  mark: Text?,  // The reason in a `//stranded:accept` above it. A literal has none of its own.
  line: Int,
  last_line: Int,
  parameters: List<VariableId>,    // A method's receiver is the first.
  channel_parameters: List<Size>,  // By their positions.
  group_parameters: List<Size>,    // Those that point to a wait group.
  copied: List<Copied>,
  results: List<Result>,
  recoveries: Size,  // How many of its `defer` statements recover.
  body: Block,
}

// A field that the body names, of a parameter that isn't a pointer. Each call has its own copy.
pub data Copied { parameter: Size, field: ExpressionId }

pub data Result {
  variable: ExpressionId?,  // If it has a name.
  zero: ExpressionId,
  is_channel: Bool,
  is_opaque: Bool,  // It has a length, or is a wait group, so a caller only knows it if it's `nil`.
}

// The text is the source, on one line, and shortened if it's long.
pub data Expression { line: Int, text: Text, form: Form }

// A shortened text may stand for several expressions, so it can't be used to tell them apart.
pub fn is_shortened(text: Str) -> Bool { text.ends_with("...") }

pub type Comparison = equal | not_equal | less | less_or_equal | greater | greater_or_equal

pub type Form =
  | number(Int)  // Any integer or Bool constant.
  | nil
  | failure(ExpressionId)  // An error that can't be nil, and may be returned or is compared.
  | boxed(ExpressionId)    // A pointer variable, or the like, that's returned as an error.
  | variable(VariableId)
  | field(parts: List<ExpressionId>)  // A field or a package-level name, known by its text.
  | item(parts: List<ExpressionId>)   // `xs[i]` or `*p`. What it's in comes first.
  | length(ExpressionId)
  | capacity(ExpressionId)
  | arithmetic(operator: Operator, left: ExpressionId, right: ExpressionId)
  | compare(comparison: Comparison, left: ExpressionId, right: ExpressionId)
  | negation(ExpressionId)
  | both(left: ExpressionId, right: ExpressionId)
  | either(left: ExpressionId, right: ExpressionId)
  | address(ExpressionId)
  | list(length: ExpressionId, parts: List<ExpressionId>)  // A new slice, and what goes in it.
  | make_channel(capacity: ExpressionId)
  | make_group
  | group_field(name: Text, parts: List<ExpressionId>)  // A `field` that holds a wait group.
  | receive(ExpressionId)
  | closure(FunctionId)
  | call(callee: Callee, arguments: List<ExpressionId>)
  | result(call: ExpressionId, position: Size)  // One of several. The first makes the call.
  | other(parts: List<ExpressionId>)  // Anything else, with every expression that's inside it.

// A function of the same file, whose call may be followed.
pub data Helper {
  function: FunctionId,
  name: ExpressionId,  // As the call has it.
  receiver: ExpressionId?,
  first_extra: Size?,  // The arguments from here on go to a `...` parameter.
}

pub type GroupMethod = add | done | wait

pub type Callee =
  | literal(FunctionId)
  | helper(Helper)
  | close
  | group(method: GroupMethod, is_known: Bool)  // The wait group is the first argument.
  | other(ExpressionId)

pub type Target =
  | blank
  | declare(VariableId)
  | renew(VariableId)  // The `i++` of a for statement, which gives the next round its own `i`.
  | existing(ExpressionId)

pub data Clause {
  line: Int,
  direction: Direction,
  channel: ExpressionId,
  sent: ExpressionId?,
  targets: List<Target>,  // The value that's received, and then `ok`.
  body: Block,
}

pub data Loop { condition: ExpressionId, body: Block, post: Block }

// A collection has a length, but its keys needn't be positions.
pub type RangeKind = channel | integer | list | text | collection | other

pub data Range { kind: RangeKind, over: ExpressionId, key: Target, value: Target, body: Block }

pub data Statement { line: Int, kind: Kind }

// A switch, a break, a continue and a goto all become jumps.
pub type Kind =
  | evaluate(ExpressionId)
  | assign(targets: List<Target>, values: List<ExpressionId>)  // There are as many of each.
  | select(clauses: List<Clause>, fallback: Block?)
  | go(call: ExpressionId)
  | defer(call: ExpressionId, recovers: Bool)
  | choose(condition: ExpressionId, then: Block, otherwise: Block)
  | repeat(Loop)
  | range(Range)
  | label(Label)
  | jump(Label)
  | finish(results: List<ExpressionId>)
  | unwind(is_panic: Bool)  // Or else it's runtime.Goexit.
  | exit
