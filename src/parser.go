// The Go side of parser.stet. It parses a file and rewrites its tree as syntax.stet describes.
// Any construct that it doesn't know becomes FormOther, with all of its subexpressions, so that no
// mention of a channel is lost. What it needs to know about the file, it asks of the package facts.
package main

import (
	"errors"
	"fmt"
	"go/ast"
	"go/constant"
	"go/parser"
	"go/scanner"
	"go/token"
	"go/types"
	"regexp"
	"slices"
	"strings"
	"unicode/utf8"

	"glue/src/facts"
)

type converter struct {
	*facts.Facts
	out       File
	variables map[*ast.Object]Int
	boundIds  map[*ast.Object]Int // The function that each bound literal's variable stands for.
	waiting   []facts.Declared    // Those to convert: the ones that may get a report, and then their helpers.
	owner     Int                 // The declaration that's being converted, after which literals are named.
	literals  int                 // How many of those it has had.
	lastLabel Int
	problem   error
}

func Parse(source []byte) (File, error) {
	files := token.NewFileSet()
	tree, err := parser.ParseFile(files, "", source, parser.ParseComments)
	var problems scanner.ErrorList
	if errors.As(err, &problems) {
		return File{}, syntaxError(files, problems[0])
	} else if err != nil {
		return File{}, err
	}

	c := &converter{Facts: facts.Of(files, tree, source), variables: map[*ast.Object]Int{}, boundIds: map[*ast.Object]Int{}}
	c.file()
	return c.out, c.problem
}

// syntaxError works out the line again, since go/scanner's heeds //line comments.
func syntaxError(files *token.FileSet, problem *scanner.Error) SyntaxError {
	var positions *token.File
	files.Iterate(func(file *token.File) bool { positions = file; return false })
	line := positions.PositionFor(positions.Pos(problem.Pos.Offset), false).Line
	return SyntaxError{line, strings.ToValidUTF8(problem.Msg, "?")}
}

func (c *converter) file() {
	c.out.LongestText = facts.LongestText
	// These come first in the list, so each is at its id.
	for _, function := range c.Functions.All {
		c.out.Functions = append(c.out.Functions, Function{Name: function.FullName})
	}
	c.waiting = c.MayGetReports()
	for _, function := range c.waiting {
		c.out.TopLevel = append(c.out.TopLevel, function.Id)
	}
	isDone := map[Int]bool{}
	for i := 0; i < len(c.waiting); i++ {
		if next := c.waiting[i]; !isDone[next.Id] {
			isDone[next.Id], c.owner, c.literals = true, next.Id, 0
			function := c.function(next.FullName, next.Recv, next.Type, next.Body)
			function.Mark = next.Mark()
			c.out.Functions[next.Id] = function
		}
	}
}

// reject reports a mistake that go/parser leaves to the compiler.
func (c *converter) reject(node ast.Node, message string) {
	if c.problem == nil {
		c.problem = SyntaxError{c.Line(node), message}
	}
}

func push[T any](list *[]T, item T) Int {
	*list = append(*list, item)
	return len(*list) - 1
}

func (c *converter) variable(name *ast.Ident) Int {
	id, isKnown := c.variables[name.Obj]
	if !isKnown || name.Obj == nil {
		id = push(&c.out.VariableNames, name.Name)
		c.variables[name.Obj] = id
	}
	return id
}

// Expressions

var operators = map[token.Token]Operator{
	token.ADD: OperatorAdd, token.SUB: OperatorSubtract, token.MUL: OperatorMultiply,
	token.QUO: OperatorDivide, token.REM: OperatorRemainder,
}

var comparisons = map[token.Token]Comparison{
	token.EQL: ComparisonEqual, token.NEQ: ComparisonNotEqual,
	token.LSS: ComparisonLess, token.LEQ: ComparisonLessOrEqual,
	token.GTR: ComparisonGreater, token.GEQ: ComparisonGreaterOrEqual,
}

// made adds an expression that takes its line and its text from a node.
func (c *converter) made(node ast.Node, form Form) Int {
	return push(&c.out.Expressions, Expression{c.Line(node), c.Text(node), form})
}

func (c *converter) expression(e ast.Expr) Int {
	e = ast.Unparen(e)
	if call, isCall := e.(*ast.CallExpr); isCall && c.Types.Constant(e) == nil && c.Types.ConvertsInteger(call) {
		return c.expression(call.Args[0])
	}
	if c.Errors.IsReturned(c.GivenTo(e)) {
		return c.asError(e, c.made(e, c.form(e)))
	}
	return c.made(e, c.form(e))
}

func (c *converter) expressions(list []ast.Expr) (ids []Int) {
	for _, e := range list {
		ids = append(ids, c.expression(e))
	}
	return ids
}

// assigned converts values that go to variables of these types, which may be the results of one
// call. An interface that's given a nil pointer isn't nil itself, so the model doesn't follow such a
// value into one.
func (c *converter) assigned(values []ast.Expr, targets []types.Type) []Int {
	ids, kinds, written := c.expressions(values), c.Types.OfEach(values), c.Types.AsWritten(values)
	if len(written) > len(values) {
		call := ids[0]
		ids, kinds, values = nil, c.Types.OfEach(written), slices.Repeat(values, len(written))
		for i, value := range values {
			ids = append(ids, c.made(value, FormResult{call, i}))
		}
	}
	for i, value := range values[:min(len(values), len(targets))] {
		_, hasStar := written[i].(*ast.StarExpr)
		mayBeNil := hasOwnNil(kinds[i]) || kinds[i] == nil && hasStar
		if targets[i] != nil && types.IsInterface(targets[i]) && mayBeNil && !isAddress(value) {
			ids[i] = c.made(value, FormOther{[]Int{ids[i]}})
		}
	}
	return ids
}

func isAddress(e ast.Expr) bool {
	unary, isUnary := ast.Unparen(e).(*ast.UnaryExpr)
	return isUnary && unary.Op == token.AND
}

// hasOwnNil leaves out channels and wait groups, which have to be followed wherever they go.
func hasOwnNil(kind types.Type) bool {
	switch kind.(type) {
	case *types.Pointer, *types.Slice, *types.Map, *types.Signature:
		return !facts.IsGroupPointer(kind)
	}
	return false
}

func constantForm(value constant.Value) Form {
	if value.Kind() == constant.Bool && constant.BoolVal(value) {
		return FormNumber{1}
	} else if value.Kind() == constant.Bool {
		return FormNumber{0}
	} else if value.Kind() == constant.Int {
		if number, fits := constant.Int64Val(value); fits {
			return FormNumber{Int(number)}
		}
	}
	return FormOther{}
}

func (c *converter) form(e ast.Expr) Form {
	if value := c.Types.Constant(e); value != nil {
		return constantForm(value)
	}
	switch e.(type) {
	case *ast.Ident, *ast.SelectorExpr:
		if c.Groups.IsByValue(e) {
			return FormOther{[]Int{c.made(e, c.referTo(e))}} // The model can't follow a copy.
		} else if c.Groups.Holds(e) {
			return c.referTo(e)
		}
	}
	switch e := e.(type) {
	case *ast.BasicLit:
		return constantForm(constant.MakeFromLiteral(e.Value, e.Kind, 0))
	case *ast.Ident:
		if c.IsLocal(e) {
			return FormVariable{c.variable(e)}
		} else if e.Obj == nil && e.Name == "nil" {
			return FormNil{}
		}
		return FormField{}
	case *ast.SelectorExpr:
		if c.Types.ChangesReceiver(e) {
			return FormOther{[]Int{c.changed(e.X)}}
		} else if e.Sel.Name == "Wait" && c.Groups.IsKnown(e.X) {
			// A method value lets the wait group out, and is its wait in a report.
			return FormOther{[]Int{c.expression(e.X), c.made(e, c.groupCall(e.X, GroupMethodWait))}}
		}
		return FormField{[]Int{c.expression(e.X)}}
	case *ast.FuncLit:
		return FormClosure{c.literal(e)}
	case *ast.CompositeLit:
		if c.Groups.IsGroupType(e) {
			return FormMakeGroup{}
		} else if c.Types.IsSlice(e.Type) && !slices.ContainsFunc(e.Elts, isKeyed) {
			return FormList{c.made(e, FormNumber{len(e.Elts)}), c.expressions(e.Elts)}
		}
	case *ast.IndexExpr, *ast.StarExpr:
		return FormItem{c.parts(e)}
	case *ast.SliceExpr:
		return c.subslice(e)
	case *ast.CallExpr:
		return c.call(e)
	case *ast.UnaryExpr:
		switch e.Op {
		case token.ARROW:
			return FormReceive{c.expression(e.X)}
		case token.NOT:
			return FormNegation{c.expression(e.X)}
		case token.ADD, token.SUB:
			if !c.Types.IsOpaque(e.X) {
				return binary(e.Op, c.made(e, FormNumber{0}), c.expression(e.X))
			}
		case token.AND:
			if c.Groups.Holds(e.X) && !c.Groups.IsByPointer(e.X) {
				return c.referTo(e.X)
			}
			return FormAddress{c.expression(e.X)}
		}
	case *ast.BinaryExpr:
		if !c.Types.IsOpaque(e.X) && !c.Types.IsOpaque(e.Y) {
			return binary(e.Op, c.beside(e.Y, e.X), c.beside(e.X, e.Y))
		}
	case *ast.KeyValueExpr:
		if c.Types.IsFieldName(e.Key) {
			return FormOther{[]Int{c.expression(e.Value)}}
		}
	}
	return FormOther{c.parts(e)}
}

func isKeyed(element ast.Expr) bool {
	_, hasKey := element.(*ast.KeyValueExpr)
	return hasKey
}

// measured converts something whose length is wanted. An array's is in its type.
func (c *converter) measured(e ast.Expr) Int {
	if array := c.Types.Array(e); array != nil && array.Len() >= 0 {
		return c.made(e, FormList{c.made(e, FormNumber{Int(array.Len())}), []Int{c.expression(e)}})
	}
	return c.expression(e)
}

func (c *converter) lengthOf(e ast.Expr) Int { return c.made(e, FormLength{c.measured(e)}) }

func (c *converter) subslice(e *ast.SliceExpr) Form {
	var length Int
	var parts []Int
	if e.High == nil {
		length = c.lengthOf(e.X)
	} else {
		length, parts = c.expression(e.High), []Int{c.expression(e.X)}
	}
	if e.Low != nil {
		length = c.made(e, FormArithmetic{OperatorSubtract, length, c.expression(e.Low)})
	}
	if e.Max != nil {
		parts = append(parts, c.expression(e.Max))
	}
	return FormList{length, parts}
}

func (c *converter) appended(e *ast.CallExpr) Form {
	var added Int
	var items []Int
	if e.Ellipsis.IsValid() && len(e.Args) == 2 {
		added = c.lengthOf(e.Args[1])
	} else {
		added, items = c.made(e, FormNumber{len(e.Args) - 1}), c.expressions(e.Args[1:])
	}
	return FormList{c.made(e, FormArithmetic{OperatorAdd, c.lengthOf(e.Args[0]), added}), items}
}

// changed converts something that a call or an assignment may change the length of.
func (c *converter) changed(e ast.Expr) Int { return c.made(e, FormAddress{c.expression(e)}) }

func binary(op token.Token, left, right Int) Form {
	switch {
	case op == token.LAND:
		return FormBoth{left, right}
	case op == token.LOR:
		return FormEither{left, right}
	case operators[op] != "":
		return FormArithmetic{operators[op], left, right}
	case comparisons[op] != "":
		return FormCompare{comparisons[op], left, right}
	}
	return FormOther{[]Int{left, right}}
}

// parts converts the expressions that are directly inside this one.
func (c *converter) parts(whole ast.Expr) (ids []Int) {
	ast.Inspect(whole, func(node ast.Node) bool {
		if part, isExpression := node.(ast.Expr); isExpression && part != whole {
			ids = append(ids, c.expression(part))
		}
		return node == whole
	})
	return ids
}

func (c *converter) call(e *ast.CallExpr) Form {
	name, count := facts.Builtin(e), len(e.Args)
	group, method := c.Groups.MethodOf(e)
	switch {
	case name == "new" && count == 1 && c.Groups.IsGroupType(e.Args[0]):
		return FormMakeGroup{}
	case method == "Add":
		return c.groupCall(group, GroupMethodAdd, c.expression(e.Args[0]))
	case method == "Done":
		return c.groupCall(group, GroupMethodDone)
	case method == "Wait":
		return c.groupCall(group, GroupMethodWait)
	case c.Channels.IsMake(e) && count == 1:
		return FormMakeChannel{c.made(e, FormNumber{0})}
	case c.Channels.IsMake(e):
		return FormMakeChannel{c.expression(e.Args[1])}
	case name == "close" && count == 1:
		return FormCall{CalleeClose{}, c.expressions(e.Args)}
	case name == "make" && count >= 2 && c.Types.IsSlice(e.Args[0]):
		return FormList{c.expression(e.Args[1]), c.expressions(e.Args[2:])}
	case name == "append" && count >= 1:
		return c.appended(e)
	case (name == "delete" || name == "clear") && count >= 1:
		return FormCall{CalleeOther{c.expression(e.Fun)}, append([]Int{c.changed(e.Args[0])}, c.expressions(e.Args[1:])...)}
	case name == "len" && count == 1:
		return FormLength{c.measured(e.Args[0])}
	case name == "cap" && count == 1:
		return FormCapacity{c.expression(e.Args[0])}
	case c.Text(e.Fun) == "errors.Is" && count == 2 && c.Errors.IsResult(e.Args[0]) && c.Errors.IsFailure(e.Args[1]):
		// Like `==`, it's false for a nil error, and may go either way for any other.
		return FormCompare{ComparisonEqual, c.expression(e.Args[0]), c.asError(e.Args[1], c.expression(e.Args[1]))}
	case name == "min" && count == 2:
		return FormArithmetic{OperatorLeast, c.expression(e.Args[0]), c.expression(e.Args[1])}
	case name == "max" && count == 2:
		return FormArithmetic{OperatorGreatest, c.expression(e.Args[0]), c.expression(e.Args[1])}
	}
	if id, isBound := c.boundIds[facts.ObjectOf(e.Fun)]; isBound {
		return c.literalCall(id, e)
	}
	if literal, isLiteral := ast.Unparen(e.Fun).(*ast.FuncLit); isLiteral && !facts.IsVariadic(literal.Type) {
		return c.literalCall(c.literal(literal), e)
	}
	if helper, isHelper := c.Functions.HelperOf(e.Fun); isHelper {
		return c.helperCall(helper, e)
	}
	if method, isMethod := ast.Unparen(e.Fun).(*ast.SelectorExpr); isMethod && c.Types.ChangesReceiver(method) {
		return FormCall{CalleeOther{c.made(method, FormOther{})}, append([]Int{c.changed(method.X)}, c.assigned(e.Args, nil)...)}
	}
	return FormCall{CalleeOther{c.expression(e.Fun)}, c.assigned(e.Args, nil)}
}

func (c *converter) literalCall(id Int, call *ast.CallExpr) Form {
	parameters := facts.AsExpressions(c.Functions.ParametersOf(call))
	return FormCall{CalleeLiteral{id}, c.assigned(call.Args, c.Types.OfEach(parameters))}
}

func (c *converter) helperCall(function facts.Declared, call *ast.CallExpr) Form {
	c.waiting = append(c.waiting, function)
	helper, parameters := Helper{Function: function.Id}, facts.FieldTypes(function.Type.Params)
	var arguments []Int
	if method, isMethod := ast.Unparen(call.Fun).(*ast.SelectorExpr); !isMethod {
		helper.Name = c.expression(call.Fun)
	} else if c.Types.ChangesReceiver(method) {
		helper.Name, arguments = c.made(method, FormOther{}), []Int{c.implied("&", method.X, FormAddress{c.expression(method.X)})}
	} else {
		receiver := c.expression(method.X)
		if c.Types.IsPointer(method.X) && !c.Types.IsPointer(function.Recv.List[0].Type) {
			receiver = c.implied("*", method.X, FormOther{[]Int{receiver}})
		}
		helper.Name, helper.Receiver = c.expression(method), &receiver
	}
	if facts.IsVariadic(function.Type) && !call.Ellipsis.IsValid() {
		firstExtra := len(arguments) + len(parameters) - 1
		helper.FirstExtra = &firstExtra
	}
	return FormCall{CalleeHelper{helper}, append(arguments, c.assigned(call.Args, c.Types.OfEach(parameters))...)}
}

// implied adds an expression with the & or the * that a method's call leaves out.
func (c *converter) implied(operator string, receiver ast.Expr, form Form) Int {
	return push(&c.out.Expressions, Expression{c.Line(receiver), operator + c.Text(receiver), form})
}

// Functions

func (c *converter) literal(e *ast.FuncLit) Int {
	c.literals++
	name := fmt.Sprintf("%s.func%d", c.out.Functions[c.owner].Name, c.literals)
	return push(&c.out.Functions, c.function(name, nil, e.Type, e.Body))
}

func (c *converter) function(name string, receiver *ast.FieldList, signature *ast.FuncType, body *ast.BlockStmt) Function {
	function := Function{Name: name, Declaration: c.owner, Line: c.Line(signature), LastLine: c.LineAt(body.Rbrace)}
	parameters := append(facts.Names(receiver), facts.Names(signature.Params)...)
	for i, declared := range append(facts.FieldTypes(receiver), facts.FieldTypes(signature.Params)...) {
		function.Parameters = append(function.Parameters, c.variable(parameters[i]))
		if c.Types.IsChannel(declared) {
			function.ChannelParameters = append(function.ChannelParameters, i)
		} else if c.Groups.Holds(parameters[i]) && !c.Groups.IsGroupType(declared) {
			function.GroupParameters = append(function.GroupParameters, i)
		}
	}
	function.Copied = c.copiedFields(parameters, body)
	b := &block{converter: c, scope: scope{labels: map[string]Int{}, ways: map[string]ways{}}}
	b.within, b.resultTypes = &function, facts.FieldTypes(signature.Results)
	c.Errors.NoteFunction(signature, body)
	resultNames := facts.Names(signature.Results)
	for i, declared := range b.resultTypes {
		result := Result{Zero: c.zero(declared, declared), IsChannel: c.Types.IsChannel(declared), IsOpaque: c.isOpaqueResult(declared)}
		if name := resultNames[i]; name.Pos().IsValid() {
			id := c.variable(name)
			b.assign(name, TargetDeclare{id}, c.zero(name, declared))
			variable := c.made(name, FormVariable{id})
			result.Variable = &variable
		}
		function.Results = append(function.Results, result)
	}
	b.statements(body.List)
	function.Body = b.ids
	return function
}

func (c *converter) copiedFields(parameters []*ast.Ident, body *ast.BlockStmt) (found []Copied) {
	isSeen := map[string]bool{}
	ast.Inspect(body, func(node ast.Node) bool {
		// A shortened text is never the caller's count.
		if field, isField := node.(*ast.SelectorExpr); isField && !c.IsShortened(field) && !isSeen[c.Text(field)] {
			holder := c.holderOf(field)
			position := slices.IndexFunc(parameters, func(each *ast.Ident) bool { return each.Obj == holder })
			if holder != nil && position >= 0 && !c.Types.ChangesReceiver(field) && !c.Groups.Holds(field.X) {
				isSeen[c.Text(field)] = true
				found = append(found, Copied{position, c.expression(field)})
			}
		}
		return true
	})
	return found
}

// holderOf returns the variable that a field is part of, or nil if there's a pointer on the way.
func (c *converter) holderOf(field *ast.SelectorExpr) *ast.Object {
	if c.Types.IsPointer(field.X) {
		return nil
	} else if outer, isField := ast.Unparen(field.X).(*ast.SelectorExpr); isField {
		return c.holderOf(outer)
	}
	return facts.ObjectOf(field.X)
}

func (c *converter) isOpaqueResult(declared ast.Expr) bool {
	switch kind := c.Types.Of(declared).(type) {
	case *types.Slice, *types.Map:
		return true
	case *types.Pointer:
		return facts.IsGroupPointer(kind)
	}
	return c.Types.IsOpaque(declared) || c.Groups.IsGroupType(declared)
}

func (c *converter) zero(name ast.Expr, declared ast.Expr) Int {
	if c.Groups.IsGroupType(declared) {
		return c.made(name, FormMakeGroup{})
	}
	var form Form = FormOther{}
	switch kind := c.Types.Of(declared).(type) {
	case *types.Basic:
		if kind.Info()&(types.IsInteger|types.IsBoolean) != 0 {
			form = FormNumber{0}
		}
	case *types.Chan, *types.Slice, *types.Pointer, *types.Interface, *types.Signature:
		form = FormNil{}
	}
	return c.made(name, form)
}

// Wait groups and errors

// referTo converts a wait group that's used in place. In the model, its variable is a reference.
func (c *converter) referTo(group ast.Expr) Form {
	switch group := ast.Unparen(group).(type) {
	case *ast.Ident:
		if c.IsLocal(group) {
			return FormVariable{c.variable(group)}
		}
		return FormGroupField{Name: group.Name}
	case *ast.SelectorExpr:
		return FormGroupField{c.Text(group), []Int{c.expression(group.X)}}
	case *ast.StarExpr:
		if c.Groups.Holds(group.X) {
			return c.referTo(group.X)
		}
	}
	return c.form(ast.Unparen(group))
}

func (c *converter) groupCall(receiver ast.Expr, method GroupMethod, arguments ...Int) Form {
	var group Form
	if c.Groups.IsEmbeddedIn(receiver) {
		group = FormGroupField{c.Text(receiver) + ".WaitGroup", []Int{c.expression(receiver)}}
	} else {
		group = c.referTo(receiver)
	}
	isKnown := c.Groups.IsKnown(receiver) || c.Groups.IsEmbeddedIn(receiver)
	return FormCall{CalleeGroup{method, isKnown}, append([]Int{c.made(ast.Unparen(receiver), group)}, arguments...)}
}

// asError marks a value that's used as an error, if it can't be nil.
func (c *converter) asError(e ast.Expr, converted Int) Int {
	if c.Errors.IsFailure(e) {
		return c.made(e, FormFailure{converted})
	}
	return converted
}

// beside converts one side of an operator. It's an error if the other side is one.
func (c *converter) beside(other, e ast.Expr) Int {
	if c.Errors.IsFailure(e) && c.Errors.IsError(other) {
		return c.asError(e, c.expression(e))
	}
	return c.expression(e)
}

// Statements

// ways holds where a break, a continue and a fallthrough go, or 0 for nowhere.
type ways struct{ out, again, nextCase Int }

type scope struct {
	within      *Function
	resultTypes []ast.Expr
	labels      map[string]Int // Where a goto goes.
	ways        map[string]ways
	innermost   ways
}

// A block collects converted statements.
type block struct {
	*converter
	scope
	ids      []Int
	loopInit ast.Stmt // In a loop's post statement, the statement that declared its variables.
}

func (b *block) add(node ast.Node, kind Kind) {
	b.ids = append(b.ids, push(&b.out.Statements, Statement{b.Line(node), kind}))
}

func (b *block) assign(node ast.Node, target Target, value Int) {
	b.add(node, KindAssign{[]Target{target}, []Int{value}})
}

func (b *block) nested(fill func(inner *block)) []Int {
	inner := &block{converter: b.converter, scope: b.scope}
	fill(inner)
	return inner.ids
}

func (b *block) body(list ...ast.Stmt) []Int {
	return b.nested(func(inner *block) { inner.statements(list) })
}

func (b *block) statements(list []ast.Stmt) {
	for _, statement := range list {
		b.statement(statement, "")
	}
}

func (c *converter) newLabel() Int {
	c.lastLabel++
	return c.lastLabel
}

func (b *block) namedLabel(name *ast.Ident) Int {
	if b.labels[name.Name] == 0 {
		b.labels[name.Name] = b.newLabel()
	}
	return b.labels[name.Name]
}

func (b *block) target(e ast.Expr) Target {
	name, isName := ast.Unparen(e).(*ast.Ident)
	if e == nil || isName && name.Name == "_" {
		return TargetBlank{}
	}
	if isName && b.IsLocal(name) {
		if name.Obj.Pos() == name.Pos() {
			return TargetDeclare{b.variable(name)}
		} else if b.loopInit != nil && name.Obj.Pos() >= b.loopInit.Pos() {
			return TargetRenew{b.variable(name)}
		}
		return TargetExisting{b.made(name, FormVariable{b.variable(name)})}
	}
	if _, isField := ast.Unparen(e).(*ast.SelectorExpr); (isName || isField) && b.Groups.Holds(e) {
		return TargetExisting{b.made(e, b.referTo(e))}
	}
	if entry, isIndex := ast.Unparen(e).(*ast.IndexExpr); isIndex && b.Types.IsMap(entry.X) {
		insertion := FormCall{CalleeOther{b.made(e, FormOther{})}, []Int{b.changed(entry.X), b.expression(entry.Index)}}
		return TargetExisting{b.made(e, insertion)}
	}
	return TargetExisting{b.expression(e)}
}

func (b *block) targets(list []ast.Expr) (targets []Target) {
	for _, e := range list {
		targets = append(targets, b.target(e))
	}
	return targets
}

func (b *block) statement(statement ast.Stmt, label string) {
	switch s := statement.(type) {
	case *ast.ExprStmt:
		b.evaluate(s)
	case *ast.SendStmt:
		b.add(s, KindSelect{Clauses: []Clause{b.clause(s)}})
	case *ast.IncDecStmt:
		op := token.ADD
		if s.Tok == token.DEC {
			op = token.SUB
		}
		b.update(s.X, op, b.made(s, FormNumber{1}))
	case *ast.AssignStmt:
		if s.Tok == token.ASSIGN || s.Tok == token.DEFINE {
			b.assignment(s)
		} else {
			// go/token lists `+=` and the others in the same order as their operators.
			b.update(s.Lhs[0], s.Tok-token.ADD_ASSIGN+token.ADD, b.expression(s.Rhs[0]))
		}
	case *ast.DeclStmt:
		b.declaration(s.Decl.(*ast.GenDecl))
	case *ast.GoStmt:
		b.add(s, KindGo{b.expression(s.Call)})
	case *ast.DeferStmt:
		deferral := KindDefer{b.expression(s.Call), b.Errors.Recovers(s.Call)}
		if deferral.Recovers {
			b.within.Recoveries++
		}
		b.add(s, deferral)
	case *ast.ReturnStmt:
		b.finish(s)
	case *ast.BlockStmt:
		b.statements(s.List)
	case *ast.IfStmt:
		b.statement(s.Init, "")
		b.Errors.NoteTest(s)
		b.add(s, KindChoose{b.expression(s.Cond), b.body(s.Body), b.body(s.Else)})
	case *ast.LabeledStmt:
		b.add(s, KindLabel{b.namedLabel(s.Label)})
		b.statement(s.Stmt, s.Label.Name)
	case *ast.BranchStmt:
		b.branch(s)
	case *ast.ForStmt, *ast.RangeStmt, *ast.SelectStmt, *ast.SwitchStmt, *ast.TypeSwitchStmt:
		b.breakable(s, label)
	}
}

func (b *block) evaluate(s *ast.ExprStmt) {
	call, isCall := ast.Unparen(s.X).(*ast.CallExpr)
	if isCall && len(call.Args) == 1 {
		group, method := b.Groups.MethodOf(call)
		if task, isLiteral := ast.Unparen(call.Args[0]).(*ast.FuncLit); isLiteral && method == "Go" {
			b.goInGroup(group, task)
			return
		}
	}
	b.add(s, KindEvaluate{b.expression(s.X)})
	if !isCall {
		return
	}
	name := types.ExprString(ast.Unparen(call.Fun))
	if name == "runtime.Goexit" || facts.Builtin(call) == "panic" {
		b.add(s, KindUnwind{name == "panic"})
	} else if endsProgram.MatchString(name) {
		b.add(s, KindExit{})
	}
}

// A test's Fatal only ends the test, but nobody minds what a failed test leaves behind.
var endsProgram = regexp.MustCompile(`^os\.Exit$|^log\.Panic(f|ln)?$|\.(Fatal(f|ln)?|FailNow)$`)

// goInGroup writes `wg.Go(func() { ... })` as `wg.Add(1); go func() { defer wg.Done(); ... }()`.
func (b *block) goInGroup(group ast.Expr, task *ast.FuncLit) {
	b.add(group, KindEvaluate{b.made(group, b.groupCall(group, GroupMethodAdd, b.made(group, FormNumber{1})))})
	done := b.nested(func(inner *block) {
		inner.add(group, KindDefer{Call: b.made(group, b.groupCall(group, GroupMethodDone))})
	})
	id := b.literal(task)
	b.out.Functions[id].Body = append(done, b.out.Functions[id].Body...)
	b.add(group, KindGo{b.made(task, FormCall{Callee: CalleeLiteral{id}})})
}

// update converts `x += y` and its like.
func (b *block) update(target ast.Expr, op token.Token, operand Int) {
	var value Form = FormOther{[]Int{operand}}
	if _, isName := ast.Unparen(target).(*ast.Ident); isName && !b.Types.IsOpaque(target) {
		value = binary(op, b.expression(target), operand)
	}
	b.assign(target, b.target(target), b.made(target, value))
}

func (b *block) assignment(s *ast.AssignStmt) {
	if len(s.Lhs) == 2 && len(s.Rhs) == 1 && facts.Received(s.Rhs[0]) != nil {
		b.add(s, KindSelect{Clauses: []Clause{b.clause(s)}})
	} else if variable, literal := b.Functions.Binding(s); literal != nil {
		b.boundIds[variable] = b.literal(literal)
		b.Functions.Bind(variable, literal)
	} else {
		targets, written := b.targets(s.Lhs), b.Types.AsWritten(s.Rhs)
		for i := range min(len(targets), len(written)) {
			if _, isNew := targets[i].(TargetDeclare); isNew {
				b.Types.NoteWritten(facts.ObjectOf(s.Lhs[i]), written[i])
			}
		}
		b.add(s, KindAssign{targets, b.valuesFor(s, b.Types.OfEach(s.Lhs), s.Rhs)})
	}
}

// valuesFor has unknown values for targets that share one expression, as in `x, ok := m[k]`.
func (b *block) valuesFor(node ast.Node, targets []types.Type, values []ast.Expr) []Int {
	ids := b.assigned(values, targets)
	if len(ids) != len(targets) {
		b.add(node, KindEvaluate{b.made(values[0], FormOther{ids})})
		ids = slices.Repeat([]Int{b.made(values[0], FormOther{})}, len(targets))
	}
	return ids
}

func (b *block) declaration(declaration *ast.GenDecl) {
	if declaration.Tok != token.VAR {
		return
	}
	for _, spec := range declaration.Specs {
		spec := spec.(*ast.ValueSpec)
		var targets []ast.Expr
		for _, name := range spec.Names {
			targets = append(targets, name)
			if len(spec.Values) == 0 {
				b.assign(name, b.target(name), b.zero(name, spec.Type))
			}
		}
		if len(spec.Values) > 0 {
			b.assignment(&ast.AssignStmt{Lhs: targets, Rhs: spec.Values})
		}
	}
}

// finish sets any named results first, since a deferred call may read them.
func (b *block) finish(s *ast.ReturnStmt) {
	results, kinds := b.within.Results, b.Types.OfEach(b.resultTypes)
	if len(results) == 0 || slices.ContainsFunc(results, func(each Result) bool { return each.Variable == nil }) {
		b.add(s, KindFinish{b.markErrors(s, b.assigned(s.Results, kinds))})
		return
	}
	var returned []Int
	for i, result := range results {
		returned = append(returned, *result.Variable)
		if tested := b.Errors.JustTested(s); len(s.Results) == 0 && tested != nil && tested.Name == b.out.Expressions[returned[i]].Text {
			returned[i] = b.made(s, FormFailure{returned[i]})
		}
	}
	if len(s.Results) > 0 {
		var targets []Target
		values := b.markErrors(s, b.valuesFor(s, kinds, s.Results))
		for i, value := range values {
			targets = append(targets, TargetExisting{returned[i]})
			switch form := b.out.Expressions[value].Form.(type) {
			case FormNil, FormNumber:
				returned[i] = value
			case FormFailure:
				returned[i] = b.made(s, FormFailure{returned[i]})
			case FormVariable:
				if b.out.Expressions[returned[i]].Form == form {
					targets[i] = TargetBlank{} // `return out` doesn't change `out` under a worker.
				}
			}
		}
		b.add(s, KindAssign{targets, values})
	}
	b.add(s, KindFinish{returned})
}

func (b *block) markErrors(s *ast.ReturnStmt, values []Int) []Int {
	for i, declared := range b.resultTypes {
		if len(s.Results) == len(b.resultTypes) && b.Errors.IsErrorType(declared) {
			value := s.Results[i]
			if wrapped, isOther := b.out.Expressions[values[i]].Form.(FormOther); isOther && len(wrapped.Parts) == 1 && facts.ObjectOf(value) != nil {
				values[i] = b.made(value, FormBoxed{wrapped.Parts[0]})
			}
			if tested := b.Errors.JustTested(s); b.Errors.IsFailure(value) || tested != nil && tested == facts.ObjectOf(value) {
				values[i] = b.made(value, FormFailure{values[i]})
			}
		}
	}
	return values
}

func (b *block) branch(s *ast.BranchStmt) {
	ways := b.innermost
	if s.Label != nil {
		ways = b.ways[s.Label.Name]
	}
	switch {
	case s.Tok == token.BREAK && ways.out != 0:
		b.add(s, KindJump{ways.out})
	case s.Tok == token.CONTINUE && ways.again != 0:
		b.add(s, KindJump{ways.again})
	case s.Tok == token.GOTO && s.Label != nil && s.Label.Obj != nil:
		b.add(s, KindJump{b.namedLabel(s.Label)})
	case s.Tok == token.FALLTHROUGH && ways.nextCase != 0:
		b.add(s, KindJump{ways.nextCase})
	default:
		b.reject(s, s.Tok.String()+" has nowhere to go")
	}
}

func (b *block) breakable(statement ast.Stmt, label string) {
	outer := b.innermost
	b.innermost.out = b.newLabel()
	switch statement.(type) {
	case *ast.ForStmt, *ast.RangeStmt:
		b.innermost.again = b.newLabel()
	}
	b.ways[label] = b.innermost

	switch s := statement.(type) {
	case *ast.ForStmt:
		b.statement(s.Init, "")
		condition := b.made(s, FormNumber{1})
		if s.Cond != nil {
			condition = b.expression(s.Cond)
		}
		b.add(s, KindRepeat{Loop{condition, b.loopBody(s.Body), b.post(s)}})
	case *ast.RangeStmt:
		kind, over := b.rangeOver(s.X)
		if b.Types.Of(s.X) == nil && kind == RangeKindOther && s.Value != nil {
			kind = RangeKindCollection // Neither a number nor a channel gives two values.
		}
		b.add(s, KindRange{Range{kind, over, b.target(s.Key), b.target(s.Value), b.loopBody(s.Body)}})
	case *ast.SelectStmt:
		b.selection(s)
	case *ast.SwitchStmt:
		b.statement(s.Init, "")
		b.cases(s.Body, b.caseTest(s.Tag))
	case *ast.TypeSwitchStmt:
		b.typeSwitch(s)
	}
	b.add(statement, KindLabel{b.innermost.out})
	b.innermost = outer
}

func (b *block) loopBody(body *ast.BlockStmt) []Int {
	return b.nested(func(inner *block) {
		inner.statements(body.List)
		inner.add(body, KindLabel{b.innermost.again})
	})
}

func (b *block) post(s *ast.ForStmt) []Int {
	return b.nested(func(inner *block) {
		inner.loopInit = s.Init
		inner.statement(s.Post, "")
	})
}

func (c *converter) rangeOver(e ast.Expr) (RangeKind, Int) {
	if value := c.Types.Constant(e); value != nil && value.Kind() == constant.String {
		return RangeKindOther, c.made(e, FormNumber{utf8.RuneCountInString(constant.StringVal(value))})
	}
	return c.rangeKind(e), c.measured(e)
}

func (c *converter) rangeKind(e ast.Expr) RangeKind {
	switch c.Types.Of(e).(type) {
	case *types.Chan:
		return RangeKindChannel
	case *types.Slice, *types.Array:
		return RangeKindList
	case *types.Map:
		return RangeKindCollection
	}
	if c.Channels.IsUsedAsOne(e) {
		return RangeKindChannel
	} else if c.Types.IsBasic(e, types.IsInteger) {
		return RangeKindInteger
	} else if c.Types.IsBasic(e, types.IsString) {
		return RangeKindText
	}
	return RangeKindOther
}

func (b *block) clause(communication ast.Stmt) Clause {
	clause := Clause{Line: b.Line(communication), Direction: DirectionReceive}
	var channel ast.Expr
	switch s := communication.(type) {
	case *ast.SendStmt:
		sent := b.expression(s.Value)
		channel, clause.Direction, clause.Sent = s.Chan, DirectionSend, &sent
	case *ast.ExprStmt:
		channel = facts.Received(s.X)
	case *ast.AssignStmt:
		channel, clause.Targets = facts.Received(s.Rhs[0]), b.targets(s.Lhs)
	}
	if channel == nil {
		b.reject(communication, "select case must be a send or a receive")
		return clause
	}
	clause.Channel = b.expression(channel)
	return clause
}

func (b *block) selection(s *ast.SelectStmt) {
	var selection KindSelect
	for _, each := range s.Body.List {
		each := each.(*ast.CommClause)
		if each.Comm == nil {
			body := b.body(each.Body...)
			selection.Fallback = &body
		} else {
			clause := b.clause(each.Comm)
			clause.Body = b.body(each.Body...)
			selection.Clauses = append(selection.Clauses, clause)
		}
	}
	b.add(s, selection)
}

// caseTest evaluates a switch's tag once, and returns a way to compare a case with it.
func (b *block) caseTest(tag ast.Expr) func(ast.Expr) Int {
	if tag == nil {
		return b.expression
	}
	saved := push(&b.out.VariableNames, b.Text(tag))
	b.assign(tag, TargetDeclare{saved}, b.expression(tag))
	return func(e ast.Expr) Int {
		form := FormCompare{ComparisonEqual, b.made(tag, FormVariable{saved}), b.beside(tag, e)}
		if b.Errors.IsReturned(facts.ObjectOf(tag)) {
			form.Left = b.expression(tag) // What `case nil` finds out is about the variable itself.
		}
		return push(&b.out.Expressions, Expression{b.Line(e), b.Text(tag) + " == " + b.Text(e), form})
	}
}

func (b *block) typeSwitch(s *ast.TypeSwitchStmt) {
	b.statement(s.Init, "")
	b.statement(s.Assign, "")
	b.cases(s.Body, func(e ast.Expr) Int {
		return push(&b.out.Expressions, Expression{b.Line(e), "case " + b.Text(e), FormOther{}})
	})
}

// cases writes a switch as a row of tests that jump, and then the bodies in order.
func (b *block) cases(body *ast.BlockStmt, test func(ast.Expr) Int) {
	var entries []Int
	otherwise := b.innermost.out
	for _, each := range body.List {
		entry, list := b.newLabel(), each.(*ast.CaseClause).List
		entries = append(entries, entry)
		if list == nil {
			otherwise = entry
		}
		for _, e := range list {
			jump := b.nested(func(inner *block) { inner.add(e, KindJump{entry}) })
			b.add(e, KindChoose{Condition: test(e), Then: jump})
		}
	}
	b.add(body, KindJump{otherwise})
	entries = append(entries, 0)
	for i, each := range body.List {
		b.innermost.nextCase = entries[i+1]
		b.add(each, KindLabel{entries[i]})
		b.statements(each.(*ast.CaseClause).Body)
		b.add(each, KindJump{b.innermost.out})
	}
}
