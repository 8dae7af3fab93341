fn parse_body(body: Str) -> Block {
  var input = tokens.read(0, "main() \{\n{body}\n}")
  parse_function(edit input).body
}

fn problem(body: Str) -> Text {
  _ = parse_body(body) catch e { return "{e.at.line}:{e.at.column}: {e.message}" }
  "none"
}

test "statements need nothing between them" {
  block = parse_body(`let f = File.open("a", 1) g = f; f.read().size()`)
  expect block.statements is [:declare(_, _), :assign(_, _), :evaluate(_)]
  expect block.statements[0] is :declare(_, value) and value.calls[0].arguments.size == 2
  expect block.statements[2] is :evaluate(chain)
    and chain.calls.map(call => call.name.text) == ["read", "size"]
  expect block.end.line == 3
}

test "a condition may stand wherever plain data may" {
  condition = each("?", "not a", "(a)", "true and a", "a or f.go() and not (b or ?)")
  place = each("let x = _", "x = _", "return _", "throw _", "f(1, _)", "f.go(_, 1)", "if f(_) \{}")
  expect parse_body(place.replace("_", condition)).statements.size == 1
}

test problem {
  "let x = not" => "3:1: expected a value, but found `}`"
  "x = a and"   => "3:1: expected a value, but found `}`"
  "f() or g()"  => "2:5: expected a statement, but found `or`"
  "try \{}"     => "3:1: expected `catch` or `finally`, but found `}`"
  "let let = 1" => "2:5: expected a variable's name, but found `let`"
  "let f ="     => "3:1: expected a value, but found `}`"
  "f"           => "3:1: expected `=` or a call after `f`, but found `}`"
  "f.close"     => "3:1: expected `(`, but found `}`"
  "f.go(a b)"   => "2:8: expected `,` or `)`, but found `b`"
  "f.go() = 1"  => "2:8: expected a statement, but found `=`"
}

test "input that's nested too deeply is refused" {
  opening = each("f.go(", "\{", "if ? \{", "f(not ", "f(a and ", "f((")
  expect problem(opening.repeat(5000)).ends_with("this is nested more than 500 levels deep")
}
