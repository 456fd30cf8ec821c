package facts

import (
	"go/ast"
	"go/token"
	"go/types"
	"maps"
)

// Groups recognizes wait groups, by their types or else by how they're used.
type Groups struct {
	*Source
	functions    *Functions
	types        *Types
	usedAsGroups map[any]bool // By their groupKey.
}

func findGroups(functions *Functions, guesses *Types) *Groups {
	g := &Groups{Source: functions.Source, functions: functions, types: guesses}
	g.findUsedAsGroups()
	return g
}

func isGroup(t types.Type) bool {
	return t != nil && types.TypeString(types.Unalias(t), nil) == "sync.WaitGroup"
}

func IsGroupPointer(t types.Type) bool {
	pointer, isPointer := t.(*types.Pointer)
	return isPointer && isGroup(pointer.Elem())
}

// IsGroupType takes a type's name, or a composite literal.
func (g *Groups) IsGroupType(e ast.Expr) bool { return isGroup(g.types.info.TypeOf(e)) }

func (g *Groups) IsByValue(e ast.Expr) bool { return isGroup(g.types.withName(e)) }

func (g *Groups) IsByPointer(e ast.Expr) bool { return IsGroupPointer(g.types.withName(e)) }

// IsKnown reports whether a value's type says that it's a wait group, or points to one.
func (g *Groups) IsKnown(e ast.Expr) bool {
	kind := g.types.withName(e)
	return isGroup(kind) || IsGroupPointer(kind)
}

// Holds also goes by how the value is used.
func (g *Groups) Holds(e ast.Expr) bool {
	return g.IsKnown(e) || g.usedAsGroups[groupKey(e)] && g.mayHold(e)
}

// mayHold reports whether the file leaves it open that a value is a wait group.
func (g *Groups) mayHold(e ast.Expr) bool {
	kind := g.types.Of(e)
	if pointer, isPointer := kind.(*types.Pointer); isPointer {
		kind = pointer.Elem().Underlying()
	}
	methods, isInterface := kind.(*types.Interface)
	_, isGeneric := g.types.info.TypeOf(e).(*types.TypeParam)
	isOpen := kind == nil || kind == types.Typ[types.Invalid] || isInterface && methods.NumMethods() > 0
	return isOpen && !isGeneric && !g.IsPackage(e) || g.IsKnown(e)
}

func (g *Groups) IsEmbeddedIn(holder ast.Expr) bool {
	field, isField := g.types.member(holder, "WaitGroup").(*types.Var)
	return isField && field.Embedded() && (isGroup(field.Type()) || IsGroupPointer(field.Type()))
}

// MethodOf returns the receiver and the name of a wait group's method, or nil and "".
func (g *Groups) MethodOf(call *ast.CallExpr) (ast.Expr, string) { return g.methodOn(call, g.Holds) }

// methodOn lets `counts` decide about a receiver that isn't known to be a wait group.
func (g *Groups) methodOn(call *ast.CallExpr, counts func(receiver ast.Expr) bool) (ast.Expr, string) {
	method, isMethod := ast.Unparen(call.Fun).(*ast.SelectorExpr)
	if _, isHelper := g.functions.HelperOf(call.Fun); !isMethod || isHelper {
		return nil, ""
	}
	name, count := method.Sel.Name, len(call.Args)
	fits := (name == "Done" || name == "Wait") && count == 0 ||
		name == "Add" && count == 1 && (g.types.Of(call.Args[0]) == nil || g.types.IsBasic(call.Args[0], types.IsNumeric))
	if !fits && name != "Go" {
		return nil, ""
	}
	isPromoted := g.IsEmbeddedIn(method.X) && g.types.info.Uses[method.Sel] == nil && g.types.member(method.X, name) == nil
	if isPromoted || g.IsKnown(method.X) || fits && counts(method.X) {
		return method.X, name
	}
	return nil, ""
}

// groupKey stands for a variable, or for every field with some name. It's nil for anything else.
func groupKey(e ast.Expr) any {
	switch e := ast.Unparen(e).(type) {
	case *ast.Ident:
		if e.Obj != nil {
			return e.Obj
		} else if e.Name != "_" && e.Name != "nil" {
			return e.Name
		}
	case *ast.SelectorExpr:
		return "." + e.Sel.Name
	case *ast.StarExpr:
		return groupKey(e.X)
	case *ast.UnaryExpr:
		if e.Op == token.AND {
			return groupKey(e.X)
		}
	}
	return nil
}

// findUsedAsGroups takes a name for a wait group if the file calls all three methods on it, or on
// the names that it's passed or assigned to or from. Whether one function makes those calls is
// decided later.
func (g *Groups) findUsedAsGroups() {
	linked, callers := map[any][]any{}, map[string][]any{}
	link := func(targets, values []ast.Expr) {
		for i := range min(len(targets), len(values)) {
			to, from := groupKey(targets[i]), groupKey(values[i])
			if to != nil && from != nil && g.mayHold(targets[i]) && g.mayHold(values[i]) {
				linked[to], linked[from] = append(linked[to], from), append(linked[from], to)
			}
		}
	}
	// A wait group's methods return nothing, so each call of one is a statement.
	note := func(e ast.Expr) {
		if call, isCall := ast.Unparen(e).(*ast.CallExpr); isCall {
			if receiver, name := g.methodOn(call, g.mayHold); name == "Go" {
				callers["Add"] = append(callers["Add"], groupKey(receiver))
				callers["Done"] = append(callers["Done"], groupKey(receiver))
			} else {
				callers[name] = append(callers[name], groupKey(receiver))
			}
		}
	}
	ast.Inspect(g.Tree, func(node ast.Node) bool {
		switch node := node.(type) {
		case *ast.ExprStmt:
			note(node.X)
		case *ast.GoStmt:
			note(node.Call)
		case *ast.DeferStmt:
			note(node.Call)
		case *ast.AssignStmt:
			link(node.Lhs, node.Rhs)
		case *ast.ValueSpec:
			link(AsExpressions(node.Names), node.Values)
		case *ast.CallExpr:
			link(AsExpressions(g.functions.ParametersOf(node)), node.Args)
		}
		return true
	})
	adding, finishing := reachable(callers["Add"], linked), reachable(callers["Done"], linked)
	g.usedAsGroups = reachable(callers["Wait"], linked)
	maps.DeleteFunc(g.usedAsGroups, func(key any, _ bool) bool { return key == nil || !adding[key] || !finishing[key] })
}
