package facts

import (
	"go/ast"
	"go/token"
	"slices"
	"strings"
)

// LongestText is in bytes. The Stet side reads it from the converted file.
const LongestText = 100

// Source is a parsed file, with its text and what its names stand for. Names are resolved by
// go/parser, which needs no types.
type Source struct {
	Tree      *ast.File
	bytes     []byte
	positions *token.File
	otherUses map[*ast.Object]int      // How often each name appears without being called.
	givenTo   map[ast.Expr]*ast.Object // The variable that each value is assigned to.
}

func newSource(tree *ast.File, bytes []byte, positions *token.File) *Source {
	s := &Source{tree, bytes, positions, map[*ast.Object]int{}, map[ast.Expr]*ast.Object{}}
	ast.Inspect(tree, func(node ast.Node) bool {
		switch node := node.(type) {
		case *ast.Ident:
			s.otherUses[node.Obj]++
		case *ast.CallExpr:
			if name, isName := ast.Unparen(node.Fun).(*ast.Ident); isName {
				s.otherUses[name.Obj]--
			}
		case *ast.AssignStmt:
			for i := range min(len(node.Lhs), len(node.Rhs)) {
				s.givenTo[ast.Unparen(node.Rhs[i])] = ObjectOf(node.Lhs[i])
			}
		case *ast.ValueSpec:
			for i := range min(len(node.Names), len(node.Values)) {
				s.givenTo[ast.Unparen(node.Values[i])] = node.Names[i].Obj
			}
		}
		return true
	})
	return s
}

func (s *Source) GivenTo(e ast.Expr) *ast.Object { return s.givenTo[e] }

// LineAt ignores //line comments, since reports name the file that was read.
func (s *Source) LineAt(position token.Pos) int {
	return s.positions.PositionFor(position, false).Line
}

func (s *Source) Line(node ast.Node) int { return s.LineAt(node.Pos()) }

// Text is a node's source on one line, shortened if it's long, as syntax.stet describes.
func (s *Source) Text(node ast.Node) string {
	start, end := s.positions.Offset(node.Pos()), s.positions.Offset(node.End())
	text := string(s.bytes[start:min(end, start+LongestText)])
	if s.IsShortened(node) {
		text = strings.ToValidUTF8(text, "") + "..."
	}
	return strings.Join(strings.Fields(text), " ")
}

func (s *Source) IsShortened(node ast.Node) bool { return node.End()-node.Pos() > LongestText }

func (s *Source) IsLocal(name *ast.Ident) bool {
	return name.Obj != nil && name.Obj.Kind == ast.Var && s.Tree.Scope.Lookup(name.Name) != name.Obj
}

// IsPackage takes any word of an import's path for its name, as in "gopkg.in/yaml.v3".
func (s *Source) IsPackage(e ast.Expr) bool {
	name, isName := e.(*ast.Ident)
	return isName && name.Obj == nil && slices.ContainsFunc(s.Tree.Imports, func(each *ast.ImportSpec) bool {
		words := strings.FieldsFunc(s.Text(each), func(r rune) bool { return strings.ContainsRune(` "/.-`, r) })
		return slices.Contains(words, name.Name)
	})
}
