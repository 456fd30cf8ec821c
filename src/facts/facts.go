// Package facts answers parser.go's questions about a Go file. It's a package of its own because
// Stet builds only one file as the glue, and only that file can name syntax.stet's types. So
// nothing here converts anything.
package facts

import (
	"go/ast"
	"go/token"
	"slices"
)

// Facts has a part for each kind of question. Each only asks those that come before it.
type Facts struct {
	*Source
	Functions *Functions
	Types     *Types
	Channels  *Channels
	Groups    *Groups
	Errors    *Errors
}

// Of takes a tree that has been parsed from these bytes, as the only file in the set.
func Of(files *token.FileSet, tree *ast.File, bytes []byte) *Facts {
	source := newSource(tree, bytes, files.File(tree.Pos()))
	f := &Facts{Source: source, Functions: findFunctions(source)}
	f.Types = guessTypes(files, f.Functions)
	f.Channels = findChannels(f.Types)
	f.Groups = findGroups(f.Functions, f.Types)
	f.Errors = newErrors(f.Functions, f.Types)
	return f
}

// MayGetReports returns the functions that make a channel, or may follow a helper that makes one.
func (f *Facts) MayGetReports() (found []Declared) {
	leadsToMake := f.leadingToMake()
	for _, function := range f.Functions.All {
		if HasCall(function.Body, f.Channels.IsMake) || leadsToMake[function.Id] && HasCall(function.Body, f.needsNoChannel) {
			found = append(found, function)
		}
	}
	return found
}

// leadingToMake finds the functions that make a channel, or call a helper that leads to one.
func (f *Facts) leadingToMake() map[int]bool {
	var waiting []int
	callers := map[int][]int{}
	for _, function := range f.Functions.All {
		ast.Inspect(function.Body, func(node ast.Node) bool {
			if call, isCall := node.(*ast.CallExpr); !isCall {
				return true
			} else if f.Channels.IsMake(call) {
				waiting = append(waiting, function.Id)
			} else if helper, isHelper := f.Functions.HelperOf(call.Fun); isHelper {
				callers[helper.Id] = append(callers[helper.Id], function.Id)
			}
			return true
		})
	}
	return reachable(waiting, callers)
}

// needsNoChannel reports whether a call may be followed though its caller makes no channel.
func (f *Facts) needsNoChannel(call *ast.CallExpr) bool {
	helper, isHelper := f.Functions.HelperOf(call.Fun)
	return isHelper && (slices.ContainsFunc(f.Functions.ResultsOf(call), f.Types.IsChannel) ||
		slices.ContainsFunc(f.Types.OfEach(call.Args), IsGroupPointer) ||
		slices.ContainsFunc(Names(helper.Type.Params), func(name *ast.Ident) bool { return f.Groups.Holds(name) }))
}
