// The client language as it's written, and its parser.
import ./source { Location, Name }
import ./tokens { Tokens }

// A parameter or a result without a type is plain data.
pub data Function { name: Name, parameters: List<Parameter>, result_type: Name?, body: Block }

pub data Parameter { name: Name, type_name: Name? }

// `end` is the closing brace.
pub data Block { statements: List<Statement>, end: Location }

pub type Statement =
  | declare(Name, Expression)
  | declare_unset(Name, type_name: Name)
  | assign(Name, Expression)
  | evaluate(Expression)
  | block(Block)
  | choose(List<Guarded>, otherwise: Block?)
  | repeat(Location, Guarded)
  | jump(Location, JumpKind, value: Expression?)
  | attempt(Attempt)

// A `try`, with its `catch` and its `finally`.
pub data Attempt { body: Block, handler: Clause?, cleanup: Clause? }

pub data Clause { at: Location, body: Block }

pub table JumpKind | keyword: Str {
  leave_loop       | "break"
  repeat_loop      | "continue"
  finish           | "return"
  throw            | "throw"
}

// The condition and the body of an `if`, an `else if` or a `while`.
pub data Guarded { condition: Condition, body: Block }

pub type Condition =
  | unknown(Location)
  | constant(Bool)
  | value(Expression)
  | negated(Condition)
  | all_of(List<Condition>)
  | any_of(List<Condition>)

// A value, and then the methods that are called on it in turn, as in `File.open().read()`.
pub data Expression { start: Start, calls: List<Call> }

pub type Start = literal(Location) | name(Name) | call(Call) | condition(Location, Condition)

pub data Call { name: Name, arguments: List<Expression> }

pub fn Expression.location(self) -> Location {
  match @start {
    :literal(at) | :condition(at, _) => at
    :name(name) => name.at
    :call(call) => call.name.at
  }
}

const keywords: List<Text> = [
  "protocol", "fn", "let", "true", "false", "if", "else", "not", "and", "or", "while", "break",
  "continue", "return", "throw", "try", "catch", "finally",
]

// Parsing and lowering recurse once for each level of nesting, so the stack needs a bound.
pub const max_nesting = 500

// Reads what follows the word `fn`.
pub fn parse_function(edit input: Tokens) -> Function {
  name = parse_name(edit input, "the function's name")
  input.demand("(")
  var parameters = List<Parameter>()
  while not input.eat(")") {
    parameter = parse_name(edit input, "a parameter's name")
    parameters.push(Parameter { name: parameter, type_name: parse_type(edit input, ":") })
    skip_separator(edit input)
  }

  result_type = parse_type(edit input, "->")
  body = parse_block(edit input) catch TooDeep(_) {
    fail source.error(input.location(), "this is nested more than {max_nesting} levels deep")
  }

  Function { name, parameters, result_type, body }
}

fn parse_type(edit input: Tokens, marker: Str) -> Name? {
  if input.eat(marker) { input.name("a protocol's name") } else { none }
}

fn skip_separator(edit input: Tokens) {
  if not input.is_at(")") and not input.eat(",") { fail input.expected("`,` or `)`") }
}

fn parse_name(edit input: Tokens, what: Str) -> Name {
  if keywords.has(input.peek().text) { fail input.expected(what) }
  input.name(what)
}

fn parse_block(edit input: Tokens) -> Block {
  max_depth max_nesting

  input.demand("\{")
  var statements = List<Statement>()
  while not input.is_at("}") {
    if not input.eat(";") { statements.push(parse_statement(edit input)) }
  }

  end = input.location()
  input.skip()
  Block { statements, end }
}

fn parse_statement(edit input: Tokens) -> Statement {
  at = input.location()
  for kind in JumpKind.all {
    if input.eat(kind.keyword) { return parse_jump(edit input, at, kind) }
  }

  if input.eat("try") { return :attempt(parse_attempt(edit input)) }
  if input.eat("while") { return :repeat(at, parse_guarded(edit input)) }
  if input.is_at("\{") { return :block(parse_block(edit input)) }
  if input.eat("if") { return parse_if(edit input) }
  if input.eat("let") {
    name = parse_name(edit input, "a variable's name")
    if parse_type(edit input, ":") is some(type_name) { return :declare_unset(name, type_name) }
    input.demand("=")
    return :declare(name, parse_value(edit input))
  }

  if input.peek().kind != :word or keywords.has(input.peek().text) {
    fail input.expected("a statement")
  }

  expression = parse_expression(edit input)
  if expression.start is :name(name) and expression.calls.is_empty() {
    if not input.eat("=") { fail input.expected("`=` or a call after `{name.text}`") }
    return :assign(name, parse_value(edit input))
  }

  :evaluate(expression)
}

// The value of a `return` or a `throw` has to start on the keyword's line.
fn parse_jump(edit input: Tokens, at: Location, kind: JumpKind) -> Statement {
  has_value = kind is :finish | :throw
    and input.location().line == at.line
    and (input.peek().kind is :word | :literal or is_at_condition(input))

  :jump(at, kind, if has_value { parse_value(edit input) } else { none })
}

fn parse_if(edit input: Tokens) -> Statement {
  var arms = List<Guarded>()
  loop {
    arms.push(parse_guarded(edit input))
    if not input.eat("else") { return :choose(arms, none) }
    if not input.eat("if") { return :choose(arms, parse_block(edit input)) }
  }
}

fn parse_attempt(edit input: Tokens) -> Attempt {
  body = parse_block(edit input)
  handler = parse_clause(edit input, "catch")
  cleanup = parse_clause(edit input, "finally")
  if handler is none and cleanup is none { fail input.expected("`catch` or `finally`") }
  Attempt { body, handler, cleanup }
}

fn parse_clause(edit input: Tokens, keyword: Str) -> Clause? {
  at = input.location()
  if not input.eat(keyword) { return none }
  Clause { at, body: parse_block(edit input) }
}

fn parse_guarded(edit input: Tokens) -> Guarded {
  condition = parse_condition(edit input, parse_term(edit input))
  Guarded { condition, body: parse_block(edit input) }
}

// Reads what follows a condition's first term. `not` binds tightest, then `and`, then `or`.
fn parse_condition(edit input: Tokens, take first: Condition) -> Condition {
  if not is_at_operator(input) { return first }
  var choices = List<Condition>(), terms: List<Condition> = [first]
  loop {
    while input.eat("and") { terms.push(parse_term(edit input)) }
    choices.push(:all_of(terms))
    if not input.eat("or") { return :any_of(choices) }
    terms = [parse_term(edit input)]
  }
}

fn is_at_operator(input: Tokens) -> Bool { input.is_at("and") or input.is_at("or") }

// Returns whether what comes next can only be a condition.
fn is_at_condition(input: Tokens) -> Bool {
  input.is_at("?") or input.is_at("not") or input.is_at("(")
}

fn parse_term(edit input: Tokens) -> Condition {
  max_depth max_nesting

  at = input.location()
  if input.eat("?") { return :unknown(at) }
  if input.eat("true") { return :constant(true) }
  if input.eat("false") { return :constant(false) }
  if input.eat("not") { return :negated(parse_term(edit input)) }
  if not input.eat("(") { return :value(parse_expression(edit input)) }
  inner = parse_condition(edit input, parse_term(edit input))
  input.demand(")")
  inner
}

// Reads an expression, or a condition that stands for plain data.
fn parse_value(edit input: Tokens) -> Expression {
  at = input.location()
  first: Condition = if is_at_condition(input) {
    parse_term(edit input)
  } else {
    expression = parse_expression(edit input)
    if not is_at_operator(input) { return expression }
    :value(expression)
  }

  Expression { start: :condition(at, parse_condition(edit input, first)), calls: [] }
}

fn parse_expression(edit input: Tokens) -> Expression {
  max_depth max_nesting

  var expression = Expression { start: parse_start(edit input), calls: [] }
  while input.eat(".") {
    name = input.name("a method's name")
    expression.calls.push(Call { name, arguments: parse_arguments(edit input) })
  }

  expression
}

fn parse_start(edit input: Tokens) -> Start {
  at = input.location()
  if input.eat("true") { return :condition(at, :constant(true)) }
  if input.eat("false") { return :condition(at, :constant(false)) }
  if input.peek().kind == :literal {
    input.skip()
    return :literal(at)
  }

  name = parse_name(edit input, "a value")
  if not input.is_at("(") { return :name(name) }
  :call(Call { name, arguments: parse_arguments(edit input) })
}

fn parse_arguments(edit input: Tokens) -> List<Expression> {
  input.demand("(")
  var arguments = List<Expression>()
  while not input.eat(")") {
    arguments.push(parse_value(edit input))
    skip_separator(edit input)
  }

  arguments
}
