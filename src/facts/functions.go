package facts

import (
	"go/ast"
	"go/types"
	"strings"
)

const markWord = "//stranded:accept"

// Declared is a function that has a body, and isn't inside another.
type Declared struct {
	*ast.FuncDecl
	Id       int    // Its position in Functions.All.
	FullName string // As a report has it, such as `Pool.run`.
}

// Functions knows what a file declares, and which function a call runs. A call may be followed if
// it's of one of these:
//   - a helper, which is a declared function that's called by its name or on the caller's receiver
//   - a literal that's called on the spot
//   - a bound literal, as in `work := func() { ... }`, whose variable is only ever called
type Functions struct {
	*Source
	All       []Declared
	byName    map[string]Declared
	receivers map[*ast.Object]*ast.FuncDecl // The method that each receiver belongs to.
	bound     map[*ast.Object]*ast.FuncLit  // Those that Bind has been told of so far.
}

func findFunctions(source *Source) *Functions {
	f := &Functions{
		Source:    source,
		byName:    map[string]Declared{},
		receivers: map[*ast.Object]*ast.FuncDecl{},
		bound:     map[*ast.Object]*ast.FuncLit{},
	}
	ast.Inspect(source.Tree, func(node ast.Node) bool {
		function, isNamed := node.(*ast.FuncDecl)
		if literal, isLiteral := node.(*ast.FuncLit); isLiteral {
			function = &ast.FuncDecl{Name: ast.NewIdent("func"), Type: literal.Type, Body: literal.Body}
		} else if !isNamed {
			return true
		}
		if name := declarationName(function); function.Body != nil {
			f.byName[name] = Declared{function, len(f.All), name}
			f.All = append(f.All, f.byName[name])
			for _, receiver := range Names(function.Recv) {
				f.receivers[receiver.Obj] = function
			}
		}
		return false
	})
	delete(f.receivers, nil)
	return f
}

// Mark returns the reason in the first `//stranded:accept REASON` above it, or nil if there's none.
func (d Declared) Mark() *string {
	if d.Doc == nil {
		return nil
	}
	for _, comment := range d.Doc.List {
		if words := strings.Fields(comment.Text); len(words) > 1 && words[0] == markWord {
			reason := strings.TrimSpace(strings.TrimPrefix(comment.Text, markWord))
			return &reason
		}
	}
	return nil
}

// HelperOf finds a function that's called by its name, or a method that's called on a receiver. It
// goes by names, since the receiver's type may be in another file.
func (f *Functions) HelperOf(callee ast.Expr) (found Declared, isHelper bool) {
	switch callee := ast.Unparen(callee).(type) {
	case *ast.IndexExpr:
		return f.HelperOf(callee.X)
	case *ast.IndexListExpr:
		return f.HelperOf(callee.X)
	case *ast.Ident:
		if callee.Obj != nil && callee.Obj.Kind == ast.Fun {
			found, isHelper = f.byName[callee.Name]
		}
	case *ast.SelectorExpr:
		if method := f.receivers[ObjectOf(callee.X)]; method != nil {
			found, isHelper = f.byName[receiverName(method)+"."+callee.Sel.Name]
		}
	}
	return found, isHelper
}

func declarationName(declaration *ast.FuncDecl) string {
	if declaration.Recv == nil || len(declaration.Recv.List) == 0 {
		return declaration.Name.Name
	}
	return receiverName(declaration) + "." + declaration.Name.Name
}

func receiverName(method *ast.FuncDecl) string {
	name, _, _ := strings.Cut(strings.TrimPrefix(types.ExprString(method.Recv.List[0].Type), "*"), "[")
	return name
}

// Binding recognizes the statement that declares a bound literal, or returns nil and nil. The
// literal's own body can't name the variable, so it isn't recursive.
func (f *Functions) Binding(s *ast.AssignStmt) (*ast.Object, *ast.FuncLit) {
	name, isName := s.Lhs[0].(*ast.Ident)
	literal, isLiteral := s.Rhs[0].(*ast.FuncLit)
	if len(s.Lhs) != 1 || !isName || !isLiteral || IsVariadic(literal.Type) {
		return nil, nil
	}
	if !f.IsLocal(name) || name.Obj.Pos() != name.Pos() || f.otherUses[name.Obj] != 1 {
		return nil, nil
	}
	return name.Obj, literal
}

// Bind makes each later call of this variable a call of the literal.
func (f *Functions) Bind(variable *ast.Object, literal *ast.FuncLit) { f.bound[variable] = literal }

// CalleeOf returns the function that a call runs if that may be followed, or else nil and nil.
func (f *Functions) CalleeOf(call *ast.CallExpr) (*ast.FuncType, *ast.BlockStmt) {
	if helper, isHelper := f.HelperOf(call.Fun); isHelper {
		return helper.Type, helper.Body
	} else if literal, isLiteral := ast.Unparen(call.Fun).(*ast.FuncLit); isLiteral {
		return literal.Type, literal.Body
	} else if literal, isBound := f.bound[ObjectOf(call.Fun)]; isBound {
		return literal.Type, literal.Body
	}
	return nil, nil
}

// ResultsOf returns the types of an expression's results, if it's a call that may be followed.
func (f *Functions) ResultsOf(e ast.Expr) []ast.Expr {
	if call, isCall := ast.Unparen(e).(*ast.CallExpr); isCall {
		if signature, _ := f.CalleeOf(call); signature != nil {
			return FieldTypes(signature.Results)
		}
	}
	return nil
}

// ParametersOf returns those of a call that may be followed. It also knows those of any variable
// that `:=` gave a literal, since wait groups are looked for before any literal is bound.
func (f *Functions) ParametersOf(call *ast.CallExpr) []*ast.Ident {
	if signature, _ := f.CalleeOf(call); signature != nil {
		return Names(signature.Params)
	} else if variable := ObjectOf(call.Fun); variable != nil {
		if declaration, isShort := variable.Decl.(*ast.AssignStmt); isShort {
			if literal, isLiteral := ast.Unparen(declaration.Rhs[0]).(*ast.FuncLit); isLiteral {
				return Names(literal.Type.Params)
			}
		}
	}
	return nil
}
