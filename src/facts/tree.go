// Small questions about go/ast's nodes, which need nothing but the node.

package facts

import (
	"go/ast"
	"go/token"
	"slices"
)

// ObjectOf returns what a name stands for, or nil for any other expression.
func ObjectOf(e ast.Expr) *ast.Object {
	if name, isName := ast.Unparen(e).(*ast.Ident); isName {
		return name.Obj
	}
	return nil
}

// Builtin returns the name that's called, unless the file declares that name itself.
func Builtin(call *ast.CallExpr) string {
	if name, isName := ast.Unparen(call.Fun).(*ast.Ident); isName && name.Obj == nil {
		return name.Name
	}
	return ""
}

// Received returns the channel of a receive, or nil for any other expression.
func Received(e ast.Expr) ast.Expr {
	if unary, isUnary := ast.Unparen(e).(*ast.UnaryExpr); isUnary && unary.Op == token.ARROW {
		return unary.X
	}
	return nil
}

func HasCall(root ast.Node, matches func(*ast.CallExpr) bool) (found bool) {
	ast.Inspect(root, func(node ast.Node) bool {
		call, isCall := node.(*ast.CallExpr)
		found = found || isCall && matches(call)
		return !found
	})
	return found
}

func IsVariadic(signature *ast.FuncType) bool {
	for _, field := range signature.Params.List {
		if _, hasDots := field.Type.(*ast.Ellipsis); hasDots {
			return true
		}
	}
	return false
}

// Names has a blank for each field that has no name.
func Names(fields *ast.FieldList) (list []*ast.Ident) {
	if fields == nil {
		return nil
	}
	for _, field := range fields.List {
		if len(field.Names) == 0 {
			list = append(list, ast.NewIdent("_"))
		}
		list = append(list, field.Names...)
	}
	return list
}

// FieldTypes has a type for each of Names(fields).
func FieldTypes(fields *ast.FieldList) (list []ast.Expr) {
	if fields == nil {
		return nil
	}
	for _, field := range fields.List {
		list = append(list, slices.Repeat([]ast.Expr{field.Type}, max(len(field.Names), 1))...)
	}
	return list
}

func reachable[T comparable](waiting []T, next map[T][]T) map[T]bool {
	found := map[T]bool{}
	for i := 0; i < len(waiting); i++ {
		if each := waiting[i]; !found[each] {
			found[each], waiting = true, append(waiting, next[each]...)
		}
	}
	return found
}

func AsExpressions(list []*ast.Ident) (found []ast.Expr) {
	for _, name := range list {
		found = append(found, name)
	}
	return found
}
