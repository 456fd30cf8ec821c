package facts

import (
	"go/ast"
	"go/token"
	"go/types"
	"slices"
	"strings"
)

// Errors recognizes errors, those of them that can't be nil, and calls that recover from a panic.
// It has to be told of each function and each `if` before it's asked about what's inside.
type Errors struct {
	*Source
	functions  *Functions
	types      *Types
	returned   map[*ast.Object]bool
	justTested map[*ast.ReturnStmt]*ast.Object
}

func newErrors(functions *Functions, guesses *Types) *Errors {
	return &Errors{functions.Source, functions, guesses, map[*ast.Object]bool{}, map[*ast.ReturnStmt]*ast.Object{}}
}

var errorType = types.Universe.Lookup("error").Type().Underlying().(*types.Interface)

// IsError reports whether a value's type is just `error`.
func (r *Errors) IsError(e ast.Expr) bool { return r.types.Of(e) == errorType }

// IsErrorType goes by the name too, since a type or its methods may be in another file.
func (r *Errors) IsErrorType(t ast.Expr) bool {
	return r.types.Of(t) != nil && types.Implements(r.types.info.TypeOf(t), errorType) || strings.HasSuffix(r.Text(t), "Error")
}

// IsResult reports whether an error comes from a call that may be followed.
func (r *Errors) IsResult(e ast.Expr) bool {
	return r.IsError(e) && (len(r.functions.ResultsOf(e)) == 1 || r.types.HasWritten(ObjectOf(e)))
}

// IsFailure reports whether a value plainly isn't nil, if it's an error.
func (r *Errors) IsFailure(e ast.Expr) bool {
	switch e := ast.Unparen(e).(type) {
	case *ast.CompositeLit:
		return true
	case *ast.UnaryExpr:
		_, isLiteral := ast.Unparen(e.X).(*ast.CompositeLit)
		return e.Op == token.AND && isLiteral
	case *ast.CallExpr:
		function, isQualified := ast.Unparen(e.Fun).(*ast.SelectorExpr)
		return isQualified && ObjectOf(function.X) == nil && (r.Text(function) == "errors.New" || r.Text(function) == "fmt.Errorf")
	case *ast.Ident:
		return strings.HasPrefix(e.Name, "Err") && !r.IsLocal(e)
	case *ast.SelectorExpr:
		return strings.HasPrefix(e.Sel.Name, "Err") && r.IsPackage(e.X)
	}
	return false
}

// IsReturned reports whether a function that has been noted returns this variable as an error.
func (r *Errors) IsReturned(variable *ast.Object) bool { return r.returned[variable] }

// JustTested returns the variable that this statement knows not to be nil, or nil. See NoteTest.
func (r *Errors) JustTested(s *ast.ReturnStmt) *ast.Object { return r.justTested[s] }

// NoteFunction finds the variables that a function returns as errors.
func (r *Errors) NoteFunction(signature *ast.FuncType, body *ast.BlockStmt) {
	results := FieldTypes(signature.Results)
	for i, name := range Names(signature.Results) {
		if !r.IsErrorType(results[i]) {
			continue
		}
		r.returned[name.Obj] = true
		ast.Inspect(body, func(node ast.Node) bool {
			if s, isReturn := node.(*ast.ReturnStmt); isReturn && len(s.Results) == len(results) {
				r.returned[ObjectOf(s.Results[i])] = true
			}
			_, isLiteral := node.(*ast.FuncLit)
			return !isLiteral
		})
	}
	delete(r.returned, nil)
}

// NoteTest recognizes `if err != nil { return err }`. The model remembers most tests by itself, but
// not of a variable that a worker or a function value may set. Logging may come before the return.
func (r *Errors) NoteTest(s *ast.IfStmt) {
	test, isBinary := ast.Unparen(s.Cond).(*ast.BinaryExpr)
	if !isBinary || test.Op != token.NEQ || r.Text(test.Y) != "nil" || !r.returned[ObjectOf(test.X)] {
		return
	}
	for _, statement := range s.Body.List {
		if finish, isReturn := statement.(*ast.ReturnStmt); isReturn && !HasCall(finish, func(*ast.CallExpr) bool { return true }) {
			r.justTested[finish] = ObjectOf(test.X)
		} else if !r.onlyCallsPackage(statement) {
			return
		}
	}
}

// onlyCallsPackage reports whether a statement just hands errors and constants to another package.
func (r *Errors) onlyCallsPackage(statement ast.Stmt) bool {
	evaluated, isExpression := statement.(*ast.ExprStmt)
	if !isExpression {
		return false
	}
	call, isCall := evaluated.X.(*ast.CallExpr)
	if !isCall {
		return false
	}
	function, isQualified := call.Fun.(*ast.SelectorExpr)
	return isQualified && r.IsPackage(function.X) && !slices.ContainsFunc(call.Args, func(argument ast.Expr) bool {
		_, isConstant := argument.(*ast.BasicLit)
		return !isConstant && !r.returned[ObjectOf(argument)]
	})
}

// Recovers reports whether a deferred call stops a panic, for which it has to call recover itself.
func (r *Errors) Recovers(deferred *ast.CallExpr) (found bool) {
	if body := r.types.BodyOf(deferred); body != nil {
		ast.Inspect(body, func(node ast.Node) bool {
			call, isCall := node.(*ast.CallExpr)
			found = found || isCall && Builtin(call) == "recover"
			_, isLiteral := node.(*ast.FuncLit)
			return !isLiteral
		})
	}
	return found
}
