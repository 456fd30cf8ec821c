// Runs go/types on a file by itself.

package facts

import (
	"errors"
	"go/ast"
	"go/parser"
	"go/token"
	"go/types"
)

// go/types skips a map's entry if its key is from another file. If a function is lost that way, the
// entry's value stands in for its key while the file is checked again.
func inferTypes(files *token.FileSet, tree *ast.File) (*types.Package, *types.Info) {
	checked, info := checkTypes(files, tree)
	keys := map[*ast.KeyValueExpr]ast.Expr{}
	ast.Inspect(tree, func(node ast.Node) bool {
		if entry, isEntry := node.(*ast.KeyValueExpr); isEntry && hasSkippedLiteral(entry.Value, info) {
			keys[entry] = entry.Key
		}
		return true
	})
	if len(keys) == 0 {
		return checked, info
	}
	for entry, key := range keys {
		entry.Key = entry.Value
		defer func() { entry.Key = key }()
	}
	return checkTypes(files, tree)
}

func hasSkippedLiteral(value ast.Expr, info *types.Info) (found bool) {
	ast.Inspect(value, func(node ast.Node) bool {
		literal, isLiteral := node.(*ast.FuncLit)
		found = found || isLiteral && info.TypeOf(literal.Type) == nil
		return !isLiteral
	})
	return found
}

func checkTypes(files *token.FileSet, tree *ast.File) (*types.Package, *types.Info) {
	info := &types.Info{
		Types: map[ast.Expr]types.TypeAndValue{},
		Defs:  map[*ast.Ident]types.Object{},
		Uses:  map[*ast.Ident]types.Object{},
	}
	// Errors are expected, since the rest of the package and its imports are missing.
	config := types.Config{Importer: syncOnly{files}, Error: func(error) {}}
	checked, _ := config.Check("", files, []*ast.File{tree}, info)
	return checked, info
}

// syncOnly supplies just enough of package sync for a wait group to be recognized.
type syncOnly struct{ files *token.FileSet }

func (importer syncOnly) Import(path string) (*types.Package, error) {
	if path != "sync" {
		return nil, errors.New("imports aren't read")
	}
	stub, err := parser.ParseFile(importer.files, "", "package sync; type WaitGroup struct{}", 0)
	if err != nil {
		return nil, err
	}
	return new(types.Config).Check(path, importer.files, []*ast.File{stub}, nil)
}
