// Package facts answers parser.go's questions about a Go file. It's a package of its own because
// Stet builds only one file as the glue, and only that file can name syntax.stet's types. So
// nothing here converts anything.
package facts

import (
	"go/ast"
	"go/token"
)

// Facts has a part for each kind of question. Each only asks those that come before it.
type Facts struct {
	*Source
	Functions *Functions
	Types     *Types
	Groups    *Groups
	Errors    *Errors
}

// Of takes a tree that has been parsed from these bytes, as the only file in the set.
func Of(files *token.FileSet, tree *ast.File, bytes []byte) *Facts {
	source := newSource(tree, bytes, files.File(tree.Pos()))
	f := &Facts{Source: source, Functions: findFunctions(source)}
	f.Types = guessTypes(files, f.Functions)
	f.Groups = findGroups(f.Functions, f.Types)
	f.Errors = newErrors(f.Functions, f.Types)
	return f
}
