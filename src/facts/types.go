package facts

import (
	"go/ast"
	"go/constant"
	"go/token"
	"go/types"
	"strings"
)

// Types guesses at types. Imports and the package's other files aren't read, so any may be unknown.
//
// Ask one of the Is methods if there's one that fits. Otherwise:
//   - Of says what kind of thing a value is, such as a slice or a pointer. It's the usual choice.
//   - withName is for telling a named type from others of its kind. Only Groups needs to.
//   - AsWritten is for a type from another file, of which only its spelling is known.
type Types struct {
	*Source
	functions *Functions
	info      *types.Info
	checked   *types.Package
	written   map[*ast.Object]ast.Expr // What NoteWritten has been told so far.
}

func guessTypes(files *token.FileSet, functions *Functions) *Types {
	checked, info := inferTypes(files, functions.Tree)
	return &Types{functions.Source, functions, info, checked, map[*ast.Object]ast.Expr{}}
}

// NoteWritten takes the type that a new variable's value was declared with, or nil.
func (t *Types) NoteWritten(variable *ast.Object, written ast.Expr) { t.written[variable] = written }

func (t *Types) HasWritten(variable *ast.Object) bool { return t.written[variable] != nil }

// Of returns the underlying type of a value or of a type's name, or nil if it isn't known.
func (t *Types) Of(e ast.Expr) types.Type {
	if conversion, isCall := ast.Unparen(e).(*ast.CallExpr); isCall && t.info.Types[conversion.Fun].IsType() {
		e = conversion.Fun // This is known even if what's converted isn't.
	}
	if known := t.info.TypeOf(e); known != nil && known.Underlying() != types.Typ[types.Invalid] {
		if parameter, isParameter := known.(*types.TypeParam); isParameter {
			return onlyType(parameter)
		}
		return known.Underlying()
	} else if written := t.asWritten(e); written != nil && t.info.Types[written].IsType() {
		return t.Of(written)
	}
	return nil
}

// onlyType returns the underlying type that a constraint such as `~[]E` allows, if there's just one.
func onlyType(constraint types.Type) types.Type {
	switch kind := constraint.Underlying().(type) {
	case *types.Interface:
		if kind.NumEmbeddeds() == 1 {
			return onlyType(kind.EmbeddedType(0))
		}
	case *types.Union:
		if kind.Len() == 1 {
			return onlyType(kind.Term(0).Type())
		}
	default:
		if kind != types.Typ[types.Invalid] {
			return kind
		}
	}
	return nil
}

func (t *Types) OfEach(list []ast.Expr) (found []types.Type) {
	for _, e := range list {
		found = append(found, t.Of(e))
	}
	return found
}

// withName returns a type such as sync.WaitGroup, which Of would reduce to a struct, or nil.
func (t *Types) withName(e ast.Expr) types.Type {
	if known := t.info.TypeOf(e); known != nil && known != types.Typ[types.Invalid] {
		return known
	} else if written := t.asWritten(e); written != nil {
		return t.info.TypeOf(written)
	} else if field, isField := ast.Unparen(e).(*ast.SelectorExpr); isField {
		if found := t.member(field.X, field.Sel.Name); found != nil {
			return found.Type()
		}
	}
	return nil
}

// member finds a field or a method of what an expression holds, or returns nil.
func (t *Types) member(holder ast.Expr, name string) (found types.Object) {
	if kind := t.Of(holder); kind != nil {
		found, _, _ = types.LookupFieldOrMethod(kind, true, t.checked, name)
	}
	return found
}

// AsWritten has a type's source, or nil, for each value, or for each result of the only one.
func (t *Types) AsWritten(values []ast.Expr) (found []ast.Expr) {
	if len(values) == 1 && len(t.functions.ResultsOf(values[0])) > 1 {
		return t.functions.ResultsOf(values[0])
	}
	for _, value := range values {
		found = append(found, t.asWritten(value))
	}
	return found
}

// asWritten returns the type that a local variable or a helper's result was declared with, or nil.
// go/types gives up on a call if the type of its receiver or of an argument is in another file.
func (t *Types) asWritten(e ast.Expr) ast.Expr {
	if results := t.functions.ResultsOf(e); len(results) == 1 {
		return results[0]
	} else if name, isName := ast.Unparen(e).(*ast.Ident); !isName || !t.IsLocal(name) {
		return nil
	}
	switch declaration := ObjectOf(e).Decl.(type) {
	case *ast.Field:
		return declaration.Type
	case *ast.ValueSpec:
		if declaration.Type != nil {
			return declaration.Type
		}
	}
	return t.written[ObjectOf(e)]
}

// IsMap reports whether something that's indexed is a map.
func (t *Types) IsMap(container ast.Expr) bool {
	_, isMap := t.ofContainer(container).(*types.Map)
	return isMap
}

// ofContainer also knows an item's type from that of what it's in, where go/types gave up.
func (t *Types) ofContainer(e ast.Expr) types.Type {
	if item, isItem := ast.Unparen(e).(*ast.IndexExpr); isItem && t.Of(e) == nil {
		if outer, hasItems := t.ofContainer(item.X).(interface{ Elem() types.Type }); hasItems {
			return outer.Elem().Underlying()
		}
	}
	return t.Of(e)
}

func (t *Types) IsBasic(e ast.Expr, kinds types.BasicInfo) bool {
	basic, isBasic := t.Of(e).(*types.Basic)
	return isBasic && basic.Info()&kinds != 0
}

// IsOpaque reports whether a value is of a type that the model can't add or compare. It would take
// a float for an integer, and a string or an array for its length.
func (t *Types) IsOpaque(e ast.Expr) bool {
	_, isArray := t.Of(e).(*types.Array)
	return isArray || t.IsBasic(e, types.IsString|types.IsFloat|types.IsComplex)
}

// IsPointer takes a value or a type. A type from another file is one only if it's written with `*`.
func (t *Types) IsPointer(e ast.Expr) bool {
	if kind := t.Of(e); kind != nil {
		_, isPointer := kind.(*types.Pointer)
		return isPointer
	} else if written := t.asWritten(e); written != nil {
		e = written
	}
	_, hasStar := e.(*ast.StarExpr)
	return hasStar
}

func (t *Types) IsSlice(typeName ast.Expr) bool {
	if written, isArray := typeName.(*ast.ArrayType); isArray {
		return written.Len == nil
	}
	_, isSlice := t.Of(typeName).(*types.Slice)
	return isSlice
}

func (t *Types) IsChannel(typeName ast.Expr) bool {
	_, isWritten := ast.Unparen(typeName).(*ast.ChanType)
	_, isNamed := t.Of(typeName).(*types.Chan)
	return isWritten || isNamed
}

// Array returns the type of an array, or of one that's pointed to, or nil.
func (t *Types) Array(e ast.Expr) *types.Array {
	kind := t.Of(e)
	if pointer, isPointer := kind.(*types.Pointer); isPointer {
		kind = pointer.Elem().Underlying()
	}
	array, _ := kind.(*types.Array)
	return array
}

// ConvertsInteger recognizes `int64(n)` and its like, but not `int(math.Ceil(x))`.
func (t *Types) ConvertsInteger(call *ast.CallExpr) bool {
	isToInteger := strings.HasPrefix(strings.TrimPrefix(Builtin(call), "u"), "int") && t.info.Types[call.Fun].IsType()
	return isToInteger && len(call.Args) == 1 &&
		!t.IsOpaque(call.Args[0]) && !strings.HasPrefix(t.Text(call.Args[0]), "math.")
}

// ChangesReceiver reports whether a method may get its receiver's address without an &.
// A struct's doesn't count, since methods are taken to leave fields alone, as they are for a pointer.
func (t *Types) ChangesReceiver(method *ast.SelectorExpr) bool {
	if t.info.Uses[method.Sel] == nil { // It's declared in another file.
		_, isSlice := t.Of(method.X).(*types.Slice)
		return isSlice || t.IsBasic(method.X, types.IsInteger|types.IsBoolean)
	}
	function, isFunction := t.info.Uses[method.Sel].(*types.Func)
	_, isStruct := t.Of(method.X).(*types.Struct)
	if _, isPointer := t.Of(method.X).(*types.Pointer); isPointer || isStruct || !isFunction {
		return false
	}
	receiver := function.Type().(*types.Signature).Recv()
	if receiver == nil {
		return false
	}
	_, takesPointer := receiver.Type().(*types.Pointer)
	return takesPointer
}

// Constant returns an expression's value, or nil if it isn't a constant.
func (t *Types) Constant(e ast.Expr) constant.Value { return t.info.Types[e].Value }

// IsFieldName reports whether a composite literal's key is known to name a field. go/parser takes it
// for a variable that's spelled the same.
func (t *Types) IsFieldName(key ast.Expr) bool {
	name, _ := key.(*ast.Ident)
	field, isVariable := t.info.Uses[name].(*types.Var)
	return isVariable && field.IsField()
}

// BodyOf returns the body of the function that's called, or nil if it isn't in this file. It also
// finds a method that isn't a helper, if go/types knows its receiver.
func (t *Types) BodyOf(call *ast.CallExpr) *ast.BlockStmt {
	if _, body := t.functions.CalleeOf(call); body != nil {
		return body
	}
	name, _ := ast.Unparen(call.Fun).(*ast.Ident)
	if method, isMethod := ast.Unparen(call.Fun).(*ast.SelectorExpr); isMethod {
		name = method.Sel
	}
	if used := t.info.Uses[name]; used != nil {
		for _, each := range t.Tree.Decls {
			if function, isFunction := each.(*ast.FuncDecl); isFunction && used.Pos() == function.Name.Pos() {
				return function.Body
			}
		}
	}
	return nil
}
