package facts

import "go/ast"

// Channels also goes by how variables are used, since a channel's type may be in another file.
type Channels struct {
	*Source
	types *Types
	used  map[*ast.Object]bool // The variables that are sent on, received from or closed.
}

func findChannels(guesses *Types) *Channels {
	used := map[*ast.Object]bool{}
	ast.Inspect(guesses.Tree, func(node ast.Node) bool {
		switch node := node.(type) {
		case *ast.SendStmt:
			used[ObjectOf(node.Chan)] = true
		case *ast.UnaryExpr:
			used[ObjectOf(Received(node))] = true
		case *ast.CallExpr:
			if Builtin(node) == "close" && len(node.Args) == 1 {
				used[ObjectOf(node.Args[0])] = true
			}
		}
		return true
	})
	delete(used, nil)
	return &Channels{guesses.Source, guesses, used}
}

func (c *Channels) IsUsedAsOne(e ast.Expr) bool { return c.used[ObjectOf(e)] }

// IsMake reports whether a call makes a channel.
func (c *Channels) IsMake(call *ast.CallExpr) bool {
	if Builtin(call) != "make" || len(call.Args) == 0 {
		return false
	}
	return c.types.IsChannel(call.Args[0]) || c.used[c.GivenTo(call)]
}
