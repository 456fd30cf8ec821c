// Reads Go source with Go's own go/parser and go/ast. parser.go answers the port.
import ./syntax

pub data SyntaxError { line: Int, message: Text }

pub port Parser {
  parse(source: [u8]) readonly -> syntax.File fails SyntaxError
}
