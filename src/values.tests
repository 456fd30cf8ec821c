fn result_of(formula: Formula) -> Value { Values.new().evaluate(formula, _ => none) }

expect result_of(:arithmetic(:remainder, :number(-7), :number(2))) == :number(-1)
expect result_of(:arithmetic(:divide, :number(1), :number(0))) == :unknown
expect result_of(:arithmetic(:add, :number(Int.max_value()), :number(1))) == :unknown
expect result_of(:arithmetic(:add, :unknown, :number(1))) == :unknown
expect result_of(:length(:nil)) == :number(0)

test "the order of assignments leaves no trace" {
  var first = Values.new(), second = Values.new()
  first.set(1, :nil)
  first.set(0, :number(4))
  second.set(0, :number(4))
  second.set(2, :not_nil)
  second.set(1, :nil)
  second.set(2, :unknown)
  expect first == second
}

test "a test that went one way goes the same way again" (holds: Bool) {
  test: Test = each(:is_true(:slot(0)), :is_nil(:slot(0)))
  var values = Values.new()
  expect values.answer(test) is none
  values.assume(test, holds)
  expect values.answer(test) == holds
}
