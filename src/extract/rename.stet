// Rewrites a helper's expression in its caller's words, so that `svc.sizes` becomes `s.sizes`.

fn is_in_name(byte: u8) -> Bool {
  byte.is_letter() or byte.is_digit() or byte == '_' or byte > 127
}

// Where the name, the quoted literal or the single mark that begins here ends.
fn token_end(text: Str, start: Size) -> Size {
  first = text[start]
  var at = start + 1
  if first is ('"' | '\'' | '`') {
    while at < text.size and text[at] != first {
      at += if text[at] == '\\' and first != '`' { 2 } else { 1 }
    }

    return min(at + 1, text.size)  // A shortened text may lack the closing quote.
  }

  while is_in_name(first) and at < text.size and is_in_name(text[at]) { at += 1 }
  at
}

pub fn tokens_of(text: Str) -> List<Str> {
  var tokens = List<Str>(), at: Size = 0
  while at < text.size {
    end = token_end(text, at)
    tokens.push(text[at..end])
    at = end
  }

  tokens
}

// An argument may be a truth value, so these include `!` and `==`.
const operators = ascii_set("+-*/%&|^<>!=")

// Adds parentheses only for an operator that's outside any brackets or quotes. Two counts are the
// same only if their texts are, so `all[i+1]` has to stay as its caller would write it. sizing.stet
// has a rougher rule, for text that's only printed.
fn as_operand(text: Str) -> Text {
  var depth = 0
  for token in tokens_of(text) {
    if token is ("(" | "[" | "\{") { depth += 1 }
    if token is (")" | "]" | "}") { depth -= 1 }
    if depth == 0 and operators.has(token[0]) { return "({text})" }
  }

  text
}

// Puts each argument in its parameter's place. `(&s).n` and `(*s).n` are written `s.n`, and `*(&n)`
// is written `n`, as the caller would have them.
pub fn with_arguments(text: Str, arguments: Map<Text, Text>) -> Text {
  tokens = tokens_of(text)
  var written = ""
  for i, token in tokens {
    argument = (if tokens.get(i - 1) == "." { none } else { arguments.get(token) }) else {
      written += token
      continue
    }

    if tokens.size == 1 {
      written += argument
    } else if tokens.get(i + 1) == "." and argument.get(0) is some('&' | '*') {
      written += as_operand(argument[1..])
    } else if tokens.get(i - 1) == "*" and argument.starts_with("&") {
      _ = written.pop()
      written += as_operand(argument[1..])
    } else {
      written += as_operand(argument)
    }
  }

  written
}
