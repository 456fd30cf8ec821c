// The Go side of parser.stet. It parses a file and rewrites its tree as syntax.stet describes.
// Any construct that it doesn't know becomes FormOther, with all of its subexpressions, so that no
// mention of a channel is lost.
package main

import (
	"errors"
	"fmt"
	"go/ast"
	"go/constant"
	"go/parser"
	"go/scanner"
	"go/token"
	"go/types"
	"strings"
)

const maxTextBytes = 100

type converter struct {
	out       File
	source    []byte
	positions *token.File
	tree      *ast.File
	// Imports aren't read, so types are only hints. Names are resolved by the parser, which
	// needs no types.
	info      *types.Info
	variables map[*ast.Object]Int
	labels    Int
	owner     string // The declaration that's being converted, after which literals are named.
	literals  int
}

func Parse(source []byte) (File, error) {
	files := token.NewFileSet()
	tree, err := parser.ParseFile(files, "", source, 0)
	var positions *token.File
	files.Iterate(func(file *token.File) bool { positions = file; return false })
	var problems scanner.ErrorList
	if errors.As(err, &problems) {
		line := positions.PositionFor(positions.Pos(problems[0].Pos.Offset), false).Line
		return File{}, SyntaxError{line, strings.ToValidUTF8(problems[0].Msg, "?")}
	} else if err != nil {
		return File{}, err
	}

	c := &converter{source: source, positions: positions, tree: tree, info: inferTypes(files, tree)}
	c.variables = map[*ast.Object]Int{}
	ast.Inspect(tree, func(node ast.Node) bool {
		switch node := node.(type) {
		case *ast.FuncDecl:
			c.topLevel(declarationName(node), node.Recv, node.Type, node.Body)
		case *ast.FuncLit:
			c.topLevel("func", nil, node.Type, node.Body)
		default:
			return true
		}
		return false
	})
	return c.out, nil
}

func inferTypes(files *token.FileSet, tree *ast.File) *types.Info {
	info := &types.Info{
		Types: map[ast.Expr]types.TypeAndValue{},
		Defs:  map[*ast.Ident]types.Object{},
		Uses:  map[*ast.Ident]types.Object{},
	}
	// Errors are expected, since the rest of the package and its imports are missing.
	config := types.Config{Error: func(error) {}}
	_, _ = config.Check("", files, []*ast.File{tree}, info)
	return info
}

func declarationName(declaration *ast.FuncDecl) string {
	if declaration.Recv == nil || len(declaration.Recv.List) == 0 {
		return declaration.Name.Name
	}
	receiver := strings.TrimPrefix(types.ExprString(declaration.Recv.List[0].Type), "*")
	receiver, _, _ = strings.Cut(receiver, "[")
	return receiver + "." + declaration.Name.Name
}

func (c *converter) topLevel(name string, receiver *ast.FieldList, signature *ast.FuncType, body *ast.BlockStmt) {
	if body != nil && hasCall(body, c.makesChannel) {
		c.owner, c.literals = name, 0
		c.out.TopLevel = append(c.out.TopLevel, c.function(name, receiver, signature, body))
	}
}

func hasCall(root ast.Node, matches func(*ast.CallExpr) bool) (found bool) {
	ast.Inspect(root, func(node ast.Node) bool {
		call, isCall := node.(*ast.CallExpr)
		found = found || isCall && matches(call)
		return !found
	})
	return found
}

func push[T any](list *[]T, item T) Int {
	*list = append(*list, item)
	return len(*list) - 1
}

// line ignores //line comments, since reports name the file that was read.
func (c *converter) line(node ast.Node) Int {
	return c.positions.PositionFor(node.Pos(), false).Line
}

func (c *converter) text(node ast.Node) string {
	start, end := c.positions.Offset(node.Pos()), c.positions.Offset(node.End())
	text := string(c.source[start:min(end, start+maxTextBytes)])
	if end > start+maxTextBytes {
		text = strings.ToValidUTF8(text, "") + "..."
	}
	return strings.Join(strings.Fields(text), " ")
}

// typeOf returns the underlying type, or nil.
func (c *converter) typeOf(e ast.Expr) types.Type {
	if known := c.info.TypeOf(e); known != nil {
		return known.Underlying()
	}
	return nil
}

func (c *converter) isLocal(name *ast.Ident) bool {
	return name.Obj != nil && name.Obj.Kind == ast.Var && c.tree.Scope.Lookup(name.Name) != name.Obj
}

func (c *converter) variable(name *ast.Ident) Int {
	id, isKnown := c.variables[name.Obj]
	if !isKnown || name.Obj == nil {
		id = push(&c.out.VariableNames, name.Name)
		c.variables[name.Obj] = id
	}
	return id
}

// builtin returns the name that's called, unless the file declares that name itself.
func builtin(call *ast.CallExpr) string {
	if name, isName := ast.Unparen(call.Fun).(*ast.Ident); isName && name.Obj == nil {
		return name.Name
	}
	return ""
}

func (c *converter) makesChannel(call *ast.CallExpr) bool {
	if builtin(call) != "make" || len(call.Args) == 0 {
		return false
	}
	_, isWritten := ast.Unparen(call.Args[0]).(*ast.ChanType)
	_, isNamed := c.typeOf(call.Args[0]).(*types.Chan)
	return isWritten || isNamed
}

// Expressions

var operators = map[token.Token]Operator{
	token.ADD: OperatorAdd, token.SUB: OperatorSubtract, token.MUL: OperatorMultiply,
	token.QUO: OperatorDivide, token.REM: OperatorRemainder,
}

var comparisons = map[token.Token]Comparison{
	token.EQL: ComparisonEqual, token.NEQ: ComparisonNotEqual,
	token.LSS: ComparisonLess, token.LEQ: ComparisonLessOrEqual,
	token.GTR: ComparisonGreater, token.GEQ: ComparisonGreaterOrEqual,
}

// made adds an expression that takes its line and its text from a node.
func (c *converter) made(node ast.Node, form Form) Int {
	return push(&c.out.Expressions, Expression{c.line(node), c.text(node), form})
}

func (c *converter) expression(e ast.Expr) Int {
	e = ast.Unparen(e)
	return c.made(e, c.form(e))
}

func (c *converter) expressions(list []ast.Expr) (ids []Int) {
	for _, e := range list {
		ids = append(ids, c.expression(e))
	}
	return ids
}

func constantForm(value constant.Value) Form {
	if value.Kind() == constant.Bool && constant.BoolVal(value) {
		return FormNumber{1}
	} else if value.Kind() == constant.Bool {
		return FormNumber{0}
	} else if value.Kind() == constant.Int {
		if number, fits := constant.Int64Val(value); fits {
			return FormNumber{Int(number)}
		}
	}
	return FormOther{}
}

func (c *converter) form(e ast.Expr) Form {
	if value := c.info.Types[e].Value; value != nil {
		return constantForm(value)
	}
	switch e := e.(type) {
	case *ast.BasicLit:
		return constantForm(constant.MakeFromLiteral(e.Value, e.Kind, 0))
	case *ast.Ident:
		if c.isLocal(e) {
			return FormVariable{c.variable(e)}
		} else if e.Obj == nil && e.Name == "nil" {
			return FormNil{}
		}
		return FormField{}
	case *ast.SelectorExpr:
		return FormField{[]Int{c.expression(e.X)}}
	case *ast.FuncLit:
		return FormClosure{c.literal(e)}
	case *ast.CallExpr:
		return c.call(e)
	case *ast.UnaryExpr:
		switch e.Op {
		case token.ARROW:
			return FormReceive{c.expression(e.X)}
		case token.NOT:
			return FormNegation{c.expression(e.X)}
		case token.AND:
			return FormAddress{c.expression(e.X)}
		}
	case *ast.BinaryExpr:
		return binary(e.Op, c.expression(e.X), c.expression(e.Y))
	case *ast.KeyValueExpr:
		// The parser takes a field's name for a variable that's spelled the same.
		if key, isName := e.Key.(*ast.Ident); isName {
			if field, isVariable := c.info.Uses[key].(*types.Var); isVariable && field.IsField() {
				return FormOther{[]Int{c.expression(e.Value)}}
			}
		}
	}
	return FormOther{c.parts(e)}
}

func binary(op token.Token, left, right Int) Form {
	switch {
	case op == token.LAND:
		return FormBoth{left, right}
	case op == token.LOR:
		return FormEither{left, right}
	case operators[op] != "":
		return FormArithmetic{operators[op], left, right}
	case comparisons[op] != "":
		return FormCompare{comparisons[op], left, right}
	}
	return FormOther{[]Int{left, right}}
}

// parts converts the expressions that are directly inside this one.
func (c *converter) parts(whole ast.Expr) (ids []Int) {
	ast.Inspect(whole, func(node ast.Node) bool {
		if part, isExpression := node.(ast.Expr); isExpression && part != whole {
			ids = append(ids, c.expression(part))
		}
		return node == whole
	})
	return ids
}

func (c *converter) call(e *ast.CallExpr) Form {
	name, count := builtin(e), len(e.Args)
	switch {
	case c.makesChannel(e) && count == 1:
		return FormMakeChannel{c.made(e, FormNumber{0})}
	case c.makesChannel(e):
		return FormMakeChannel{c.expression(e.Args[1])}
	case name == "close" && count == 1:
		return FormCall{CalleeClose{}, c.expressions(e.Args)}
	case name == "len" && count == 1:
		return FormLength{c.expression(e.Args[0])}
	case name == "cap" && count == 1:
		return FormCapacity{c.expression(e.Args[0])}
	case name == "min" && count == 2:
		return FormArithmetic{OperatorLeast, c.expression(e.Args[0]), c.expression(e.Args[1])}
	case name == "max" && count == 2:
		return FormArithmetic{OperatorGreatest, c.expression(e.Args[0]), c.expression(e.Args[1])}
	case strings.HasPrefix(strings.TrimPrefix(name, "u"), "int") && count == 1 && c.info.Types[e.Fun].IsType():
		return c.form(ast.Unparen(e.Args[0]))
	}
	if literal, isLiteral := ast.Unparen(e.Fun).(*ast.FuncLit); isLiteral && !isVariadic(literal) {
		return FormCall{CalleeLiteral{c.literal(literal)}, c.expressions(e.Args)}
	}
	return FormCall{CalleeOther{c.expression(e.Fun)}, c.expressions(e.Args)}
}

func isVariadic(literal *ast.FuncLit) bool {
	for _, field := range literal.Type.Params.List {
		if _, hasDots := field.Type.(*ast.Ellipsis); hasDots {
			return true
		}
	}
	return false
}

func (c *converter) literal(e *ast.FuncLit) Int {
	c.literals++
	return c.function(fmt.Sprintf("%s.func%d", c.owner, c.literals), nil, e.Type, e.Body)
}

func (c *converter) function(name string, receiver *ast.FieldList, signature *ast.FuncType, body *ast.BlockStmt) Int {
	function := Function{Name: name, Line: c.line(signature)}
	for _, parameter := range append(names(receiver), names(signature.Params)...) {
		function.Parameters = append(function.Parameters, c.variable(parameter))
	}
	for _, statement := range body.List {
		if e, isExpression := statement.(*ast.ExprStmt); isExpression {
			function.Body = append(function.Body, push(&c.out.Statements, Statement{c.line(e), KindEvaluate{c.expression(e.X)}}))
		}
	}
	return push(&c.out.Functions, function)
}

// names has a blank for each field that has no name.
func names(fields *ast.FieldList) (list []*ast.Ident) {
	if fields == nil {
		return nil
	}
	for _, field := range fields.List {
		if len(field.Names) == 0 {
			list = append(list, ast.NewIdent("_"))
		}
		list = append(list, field.Names...)
	}
	return list
}
