// Makes small random programs, both as text for the checker and as trees for the model to run.
// The trees say where each part was written.
import random
import ./source { Location }

pub type End = returns | yes | no | throws

// The methods are m0, which just returns, m1, which may throw, and m2, which is a test.
// `arrows[method][state]` is empty where the method is illegal.
// `make` starts an object in state 0, and `try_make` in `second_start`.
pub data Diagram { is_final: List<Bool>, second_start: Int, arrows: List<List<List<(End, Int)>>> }

pub type Expression =
  | literal
  | variable(Text)
  | condition(Condition)
  | make(Location, protocol: Int, can_throw: Bool)
  | call(Location, function: Int, List<Expression>)
  | method(Location, receiver: Expression, method: Int, argument: Expression?)

pub type Condition =
  | unknown(Location)
  | constant(Bool)
  | value(Location, Expression)
  | negated(Condition)
  | both(Condition, Condition)
  | either(Condition, Condition)

pub type Jump = leave_loop | repeat_loop | throw | finish

pub type Action =
  | declare(Text, Expression)
  | assign(Text, Expression)
  | evaluate(Expression)
  | block(Block)
  | choose(Condition, Block, otherwise: Block?)
  | repeat(Condition, Block)
  | attempt(Block, handler: Block?, cleanup: Block?)
  | jump(Jump, Expression?)

// `at` is the name that's declared, or else the first word.
pub data Statement { at: Location, action: Action }

// `end` is the closing brace.
pub data Block { statements: List<Statement>, end: Location }

// One without a protocol holds plain data.
pub data Variable { name: Text, protocol: Int? }

pub data Signature { name: Text, file: Int, parameters: List<Variable>, result: Int? }

pub data Function { signature: Signature, body: Block }

// The two protocols use the same names for their states and methods, so that a mix-up would show.
pub data Sample {
  texts: List<Text>,
  diagrams: List<Diagram>,
  style: Style,
  functions: List<Function>,
}

pub fn Sample.listing(self) -> Text { @texts.join("// The next file\n") }

pub data Style {
  has_cycles: Bool,  // Loops and recursion.
  is_uniform: Bool,  // A method can end in the same ways in each state where it's legal.
  // m0 always finishes an object, and functions end by calling it. Otherwise most objects are
  // abandoned, which hides an uncertain cleanup.
  is_tidy: Bool = false,
  has_flags: Bool = false,  // Plain data is kept in variables, passed, returned and tested.
}

type Writer {
  rng: random.Rng,
  style: Style,
  files: List<List<Text>>,  // The lines of each.
  file: Int = 0,
  signatures: List<Signature> = [],
  function: Int = 0,
}

const protocol_names: List<Text> = ["P", "Q"]
const function_count = 3
const state_count = 3
pub const endings: List<List<End>> = [[:returns], [:returns, :throws], [:yes, :no]]

table prefix(end: End) -> Str {
  :returns => ""
  :yes     => "true "
  :no      => "false "
  :throws  => "throws "
}

pub fn generate(seed: Int, style: Style) -> Sample {
  var rng = random.new(seed)
  files: List<List<Text>> = List.filled(rng.between(1, 3), [""])
  var writer = Writer { rng, style, files }
  for _ in 0..function_count { writer.signatures.push(writer.signature()) }
  first = writer.diagram(0)
  functions = List.filled_by(function_count, function => writer.function(function))
  second = writer.diagram(1)
  Sample {
    texts: writer.files.map(lines => lines.join("\n")),
    diagrams: [first, second],
    style,
    functions,
  }
}

fn Writer.here(self) -> Location {
  lines = @files[@file]
  Location { file: @file, line: lines.size, column: lines[lines.size - 1].size + 1 }
}

// Calls stop nesting once a line is long, so that every expression ends.
fn Writer.has_room(self) -> Bool { @here().column < 80 }

// Returns where the text starts.
fn Writer.write(edit self, text: Str) -> ignorable Location {
  at = @here()
  @files[at.file][at.line - 1].add(text)
  at
}

fn Writer.end_line(edit self, text: Str = "") {
  @write(text)
  @files[@file].push("")
}

fn Writer.diagram(edit self, protocol: Int) -> Diagram {
  var diagram = Diagram {
    is_final: [@rng.chance(0.3), @rng.chance(0.3), true],
    second_start: @rng.below(state_count),
    arrows: [],
  }

  for ends in endings {
    var by_state = List<List<(End, Int)>>()
    surely_legal = @rng.below(state_count)
    for state in 0..state_count {
      var arrows = List<(End, Int)>()
      is_legal = state == surely_legal or @rng.chance(0.6)
      for end in ends {
        if is_legal and (@style.is_uniform or state == surely_legal or @rng.chance(0.6)) {
          for _ in 0..@rng.between(1, 2) { arrows.push((end, @rng.below(state_count))) }
        }
      }

      by_state.push(arrows)
    }

    diagram.arrows.push(by_state)
  }

  if @style.is_tidy {
    diagram.arrows[0] = List.filled(state_count, [(:returns, state_count - 1)])
  }

  @file = @rng.below(@files.size)
  @end_line("protocol {protocol_names[protocol]} \{")
  @end_line("new make -> s0 new try_make -> s{diagram.second_start} | throws")
  for state, is_final in diagram.is_final {
    @end_line("{if is_final { "final " } else { "" }}state s{state} \{")
    for method, by_state in diagram.arrows {
      arrows = by_state[state].map(((end, to)) => "{prefix(end)}s{to}")
      if not arrows.is_empty() { @end_line("m{method} -> {arrows.join(" | ")}") }
    }

    @end_line("}")
  }

  @end_line("}")
  diagram
}

// Most objects have the first protocol, so that they can be each other's aliases.
fn Writer.pick_protocol(edit self) -> Int {
  if @rng.chance(0.85) { 0 } else { 1 }
}

// The first function is passed no objects, and the second always returns an object. Functions in
// different files often have the same name.
fn Writer.signature(edit self) -> Signature {
  file = @rng.below(@files.size)
  free_names = ["f", "g", "h"].filter(
    name => not @signatures.any(other => other.file == file and other.name == name)
  )

  name = free_names[@rng.below(free_names.size)]
  var signature = Signature { name, file, parameters: [], result: none }
  if @style.has_flags {
    signature.parameters.push(Variable { name: "p", protocol: none })
  }

  if @signatures.is_empty() { return signature }
  for parameter in ["a", "b", "c"].first_items(if @rng.chance(0.2) { 3 } else { 2 }) {
    signature.parameters.push(Variable { name: parameter, protocol: @pick_protocol() })
  }

  if @rng.chance(0.3) {
    signature.parameters.insert(@rng.below(3), Variable { name: "n", protocol: none })
  }

  if @signatures.size == 1 or @rng.chance(0.2) { signature.result = @pick_protocol() }
  signature
}

fn annotation(marker: Str, protocol: Int?) -> Text {
  if protocol is some(id) { "{marker}{protocol_names[id]}" } else { "" }
}

fn Writer.function(edit self, function: Int) -> Function {
  signature = copy @signatures[function]
  @function = function
  @file = signature.file
  var scope = signature.parameters.filter(each => each.protocol is not none or @style.has_flags)
  var statements = List<Statement>()
  parameters = signature.parameters.map(each => each.name + annotation(": ", each.protocol))
  @end_line("fn {signature.name}({parameters.join(", ")}){annotation(" -> ", signature.result)} \{")
  while objects(scope).size < 2 {
    statements.push(@finished_line(@declaration(edit scope, @pick_protocol())))
  }

  for _ in 0..@rng.between(1, if @style.is_tidy { 2 } else { 4 }) {
    if @rng.chance(if @style.is_tidy { 0.3 } else { 0.1 }) { statements.push(@shuffle(scope)) }
    statements.push(@statement(edit scope, if @style.is_tidy { 1 } else { 2 }, false))
  }

  if @style.is_tidy { statements.push(@tidy_up(scope)) }
  if signature.result is not none or @uses_flags(0.7) {
    statements.push(@finished_line(@finish(scope)))
  }

  end = @here()
  @end_line("}")
  Function { signature, body: Block { statements, end } }
}

fn objects(scope: [Variable]) -> List<Variable> { scope.filter(each => each.protocol is not none) }

fn Writer.uses_flags(edit self, chance: F64) -> Bool { @style.has_flags and @rng.chance(chance) }

fn Writer.finished_line(edit self, take statement: Statement) -> Statement {
  @end_line()
  statement
}

fn Writer.block(edit self, outer: [Variable], depth: Int, in_loop: Bool) -> Block {
  var scope = copy outer, statements = List<Statement>()
  @end_line(" \{")
  if @style.is_tidy and @rng.chance(0.3) { statements.extend(@swap(scope)) }
  for _ in 0..@rng.between(0, 2) { statements.push(@statement(edit scope, depth - 1, in_loop)) }
  if @rng.chance(0.3) { statements.push(@finished_line(@jump(scope, in_loop))) }
  Block { statements, end: @write("}") }
}

fn Writer.statement(edit self, edit scope: List<Variable>, depth: Int, in_loop: Bool) -> Statement {
  if @uses_flags(0.15) { return @finished_line(@declaration(edit scope, none)) }
  at = @here()
  action: Action = match @rng.below(if depth > 0 { 12 } else { 7 }) {
    0 => return @finished_line(@declaration(edit scope, @pick_protocol()))
    1 | 2 => {
      target = scope[@rng.below(scope.size)]
      @write("{target.name} = ")
      :assign(target.name, @expression(scope, target.protocol))
    }
    3 if @pick_helper(_ => true) is some(helper) => :evaluate(@call(helper, scope))
    3..=6 => :evaluate(@method(scope, @rng.below(endings.size)))
    7 => @attempt(scope, depth, in_loop)
    8 if @style.has_cycles => {
      @write("while ")
      :repeat(@condition(scope), @block(scope, depth, true))
    }
    11 if @rng.chance(0.3) => :block(@block(scope, depth, in_loop))
    else => @choice(scope, depth, in_loop)
  }

  @finished_line(Statement { at, action })
}

fn Writer.declaration(edit self, edit scope: List<Variable>, protocol: Int?) -> Statement {
  name = "v{@here().line}"
  @write("let ")
  at = @write("{name} = ")
  is_fresh = @style.is_tidy and @rng.chance(0.5)
  value = @expression(if is_fresh { [] } else { scope[..] }, protocol)
  scope.push(Variable { name, protocol })
  Statement { at, action: :declare(name, value) }
}

// Swaps leave references ambiguous without abandoning anything, which other statements seldom do.
fn Writer.swap(edit self, scope: [Variable]) -> List<Statement> {
  first = @pick_object(scope)
  second = @rng.choice(scope.filter(each => each.protocol == first.protocol and each != first))
    else return []

  spare = "t{@here().line}"
  @write("let ")
  var statements: List<Statement> = [
    Statement {
      at: @write("{spare} = {first.name}"),
      action: :declare(spare, :variable(first.name)),
    },
  ]

  for (to, from) in [(first.name, second.name), (second.name, spare)] {
    @write("; ")
    statements.push(Statement { at: @write("{to} = {from}"), action: :assign(to, :variable(from)) })
  }

  @end_line()
  statements
}

fn Writer.pick_object(edit self, scope: [Variable]) -> Variable {
  choices = objects(scope)
  choices[@rng.below(choices.size)]
}

fn Writer.shuffle(edit self, scope: [Variable]) -> Statement {
  at = @write("if ")
  condition = if @uses_flags(0.8) { @condition(scope) } else { :unknown(@write("?")) }
  @write(" \{ ")
  body = Block { statements: @swap(scope), end: @write("}") }
  @finished_line(Statement { at, action: :choose(condition, body, none) })
}

fn Writer.tidy_up(edit self, scope: [Variable]) -> Statement {
  at = @write("try")
  body = @block(scope, 1, false)
  @end_line(" finally \{")
  var statements = List<Statement>()
  for variable in objects(scope) {
    if @rng.chance(0.2) { continue }
    start = @write("{variable.name}.")
    call = Expression.method(@write("m0()"), :variable(variable.name), 0, none)
    statements.push(@finished_line(Statement { at: start, action: :evaluate(call) }))
  }

  cleanup = Block { statements, end: @write("}") }
  @finished_line(Statement { at, action: :attempt(body, none, cleanup) })
}

fn Writer.choice(edit self, scope: [Variable], depth: Int, in_loop: Bool) -> Action {
  @write("if ")
  condition = @condition(scope)
  if_true = @block(scope, depth, in_loop)
  if @rng.chance(0.3) { return :choose(condition, if_true, none) }
  @write(" else ")
  if @rng.chance(0.8) {
    return :choose(condition, if_true, @block(scope, depth, in_loop))
  }

  else_if = Statement { at: @here(), action: @choice(scope, depth, in_loop) }
  :choose(condition, if_true, Block { statements: [else_if], end: @here() })
}

fn Writer.attempt(edit self, scope: [Variable], depth: Int, in_loop: Bool) -> Action {
  var handler: Block? = none, cleanup: Block? = none
  @write("try")
  body = @block(scope, depth, in_loop)
  if @rng.chance(0.5) {
    @write(" catch")
    handler = @block(scope, depth, in_loop)
  }

  if handler is none or @rng.chance(0.5) {
    @write(" finally")
    cleanup = @block(scope, depth, in_loop)
  }

  :attempt(body, handler, cleanup)
}

fn Writer.jump(edit self, scope: [Variable], in_loop: Bool) -> Statement {
  match @rng.below(if in_loop { 4 } else { 2 }) {
    0 => Statement { at: @write("throw "), action: :jump(:throw, @optional_data(scope)) }
    1 => @finish(scope)
    2 => Statement { at: @write("break"), action: :jump(:leave_loop, none) }
    else => Statement { at: @write("continue"), action: :jump(:repeat_loop, none) }
  }
}

fn Writer.finish(edit self, scope: [Variable]) -> Statement {
  at = @write("return ")
  wanted = @signatures[@function].result
  value = if wanted is not none or @uses_flags(0.8) {
    some(@expression(scope, wanted))
  } else {
    @optional_data(scope)
  }

  Statement { at, action: :jump(:finish, value) }
}

// Parentheses are written only where they're needed. `binding` says how tightly the operator around
// this condition binds: 0 for `or`, 1 for `and`, and 2 for `not`.
fn Writer.condition(edit self, scope: [Variable], binding: Int = 0) -> Condition {
  if @uses_flags(0.5) { return :value(@here(), @term(scope)) }
  match @rng.below(20) {
    0 => @operation(scope, binding, is_or: true)
    1 => @operation(scope, binding, is_or: false)
    2 | 3 => {
      @write("not ")
      :negated(@condition(scope, 2))
    }
    4 => {
      value = @rng.chance(0.5)
      @write("{value}")
      :constant(value)
    }
    5 | 6 => :value(@here(), @term(scope))
    7..=10 => :value(@here(), @method(scope, 2))
    else => :unknown(@write("?"))
  }
}

// Writes plain data that isn't a condition itself, since that would run into the one around it.
fn Writer.term(edit self, scope: [Variable]) -> Expression {
  @expression(scope, none, is_term: true)
}

fn Writer.operation(edit self, scope: [Variable], outer_binding: Int, is_or: Bool) -> Condition {
  binding = if is_or { 0 } else { 1 }
  if outer_binding > binding { @write("(") }
  left = @condition(scope, binding)
  @write(if is_or { " or " } else { " and " })
  right = @condition(scope, binding)
  if outer_binding > binding { @write(")") }
  if is_or { :either(left, right) } else { :both(left, right) }
}

// Picks a function that this one may call, and that its name would mean here.
fn Writer.pick_helper(edit self, fits: fn(Signature) -> Bool) -> Int? {
  helper = @rng.between(1, function_count - 1)
  signature = @signatures[helper]
  is_meant = signature.file == @file or @signatures.count(each => each.name == signature.name) == 1
  if is_meant and fits(signature) and (@style.has_cycles or helper > @function) {
    helper
  } else {
    none
  }
}

// Writes an expression whose value is an object of this protocol, or else plain data.
fn Writer.expression(
  edit self,
  scope: [Variable],
  protocol: Int?,
  is_term: Bool = false,
) -> Expression {
  if @has_room()
      and @rng.chance(0.3)
      and @pick_helper(each => each.result == protocol) is some(helper) {
    return @call(helper, scope)
  }

  id = protocol else return @plain_data(scope, is_term)
  if @rng.chance(0.75) and @rng.choice(scope.filter(each => each.protocol == id)) is some(chosen) {
    @write(chosen.name)
    return :variable(chosen.name)
  }

  can_throw = @rng.chance(0.2)
  @write("{protocol_names[id]}.")
  :make(@write(if can_throw { "try_make()" } else { "make()" }), id, can_throw)
}

fn Writer.call(edit self, helper: Int, scope: [Variable]) -> Expression {
  signature = copy @signatures[helper]
  at = @write("{signature.name}(")
  var arguments = List<Expression>()
  for parameter in signature.parameters {
    if not arguments.is_empty() { @write(", ") }
    arguments.push(@expression(scope, parameter.protocol))
  }

  @write(")")
  :call(at, helper, arguments)
}

fn Writer.method(edit self, scope: [Variable], method: Int) -> Expression {
  variable = @pick_object(scope)
  var receiver = Expression.variable(variable.name)
  if @rng.chance(0.3) {
    receiver = @expression(scope, variable.protocol)
  } else {
    @write(variable.name)
  }

  @write(".")
  at = @write("m{method}(")
  argument = @optional_data(scope)
  @write(")")
  :method(at, receiver, method, argument)
}

fn Writer.plain_data(edit self, scope: [Variable], is_term: Bool) -> Expression {
  if @uses_flags(0.55)
      and @rng.choice(scope.filter(each => each.protocol is none)) is some(chosen) {
    @write(chosen.name)
    return :variable(chosen.name)
  }

  if not is_term and not objects(scope).is_empty() and @has_room() and @uses_flags(0.6) {
    return :condition(@condition_as_data(scope))
  }

  if not objects(scope).is_empty() and @has_room() and @rng.chance(0.5) {
    return @method(scope, @rng.below(endings.size))
  }

  @write(if @rng.chance(0.5) { "7" } else { `"text"` })
  :literal
}

fn Writer.condition_as_data(edit self, scope: [Variable]) -> Condition {
  match @rng.below(8) {
    0 | 1 => @operation(scope, 0, is_or: @rng.chance(0.5))
    2 => :unknown(@write("?"))
    3 => {
      @write("(")
      inner = @condition(scope)
      @write(")")
      inner
    }
    4 => {
      @write("not ")
      :negated(@condition(scope, 2))
    }
    else => {
      value = @rng.chance(0.5)
      @write("{value}")
      :constant(value)
    }
  }
}

fn Writer.optional_data(edit self, scope: [Variable]) -> Expression? {
  if @rng.chance(0.1) { @expression(scope, none) } else { none }
}
