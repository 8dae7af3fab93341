// Makes small random programs, both as text for the checker and as trees for the model to run.
// The trees say where each part was written.
import random
import ./source { Location }

pub type End = returns | yes | no | throws

// The methods are m0, which just returns, m1, which may throw, and m2, which is a test.
// `arrows[method][state]` is empty where the method is illegal.
pub data Diagram { is_final: List<Bool>, arrows: List<List<List<(End, Int)>>> }

pub type Expression =
  | literal
  | variable(Text)
  | make(Location, can_throw: Bool)
  | call(Location, function: Int, List<Expression>)
  | method(Location, receiver: Expression, method: Int, argument: Expression?)

pub type Condition =
  | unknown(Location)
  | constant(Bool)
  | value(Location, Expression)
  | negated(Condition)
  | both(Condition, Condition)
  | either(Condition, Condition)

pub type Jump = leave_loop | repeat_loop | throw | finish

pub type Action =
  | declare(Text, Expression)
  | assign(Text, Expression)
  | evaluate(Expression)
  | block(Block)
  | choose(Condition, Block, otherwise: Block?)
  | repeat(Condition, Block)
  | attempt(Block, handler: Block?, cleanup: Block?)
  | jump(Jump, Expression?)

// `at` is the name that's declared, or else the first word.
pub data Statement { at: Location, action: Action }

// `end` is the closing brace.
pub data Block { statements: List<Statement>, end: Location }

// Function 0 has no parameters, and the others have `a` and `b`. Only function 1 returns an object.
pub data Sample { text: Text, diagram: Diagram, functions: List<Block> }

type Writer { rng: random.Rng, has_cycles: Bool, lines: List<Text> = [""], function: Int = 0 }

const function_count = 3
const state_count = 3
pub const endings: List<List<End>> = [[:returns], [:returns, :throws], [:yes, :no]]

table prefix(end: End) -> Str {
  :returns => ""
  :yes     => "true "
  :no      => "false "
  :throws  => "throws "
}

// Without `has_cycles` there are no loops and no recursion. If `is_uniform`, a method can end in
// the same ways in each state where it's legal.
pub fn generate(seed: Int, has_cycles: Bool, is_uniform: Bool) -> Sample {
  var writer = Writer { rng: random.new(seed), has_cycles }, functions = List<Block>()
  diagram = writer.diagram(is_uniform)
  for function in 0..function_count { functions.push(writer.function_body(function)) }
  Sample { text: writer.lines.join("\n"), diagram, functions }
}

fn Writer.here(self) -> Location {
  Location { file: 0, line: @lines.size, column: @lines[@lines.size - 1].size + 1 }
}

// Returns where the text starts.
fn Writer.write(edit self, text: Str) -> ignorable Location {
  at = @here()
  @lines[at.line - 1].add(text)
  at
}

fn Writer.end_line(edit self, text: Str = "") {
  @write(text)
  @lines.push("")
}

fn Writer.diagram(edit self, is_uniform: Bool) -> Diagram {
  var diagram = Diagram { is_final: [@rng.chance(0.3), @rng.chance(0.3), true], arrows: [] }
  for ends in endings {
    var by_state = List<List<(End, Int)>>()
    surely_legal = @rng.below(state_count)
    for state in 0..state_count {
      var arrows = List<(End, Int)>()
      is_legal = state == surely_legal or @rng.chance(0.6)
      for end in ends {
        if is_legal and (is_uniform or state == surely_legal or @rng.chance(0.6)) {
          for _ in 0..@rng.between(1, 2) { arrows.push((end, @rng.below(state_count))) }
        }
      }

      by_state.push(arrows)
    }

    diagram.arrows.push(by_state)
  }

  @end_line("protocol P \{ new make -> s0 new try_make -> s0 | throws")
  for state, is_final in diagram.is_final {
    @end_line("{if is_final { "final " } else { "" }}state s{state} \{")
    for method, by_state in diagram.arrows {
      arrows = by_state[state].map(((end, to)) => "{prefix(end)}s{to}")
      if not arrows.is_empty() { @end_line("m{method} -> {arrows.join(" | ")}") }
    }

    @end_line("}")
  }

  @end_line("}")
  diagram
}

fn Writer.function_body(edit self, function: Int) -> Block {
  @function = function
  var names = List<Text>(), statements = List<Statement>()
  if function > 0 { names = ["a", "b"] }
  parameters = names.map(name => "{name}: P").join(", ")
  @end_line("fn f{function}({parameters}) {if function == 1 { "-> P " } else { "" }}\{")
  while names.size < 2 { statements.push(@finished_line(@declaration(edit names))) }
  for _ in 0..@rng.between(1, 4) { statements.push(@statement(edit names, 2, false)) }
  if function == 1 { statements.push(@finished_line(@finish(names))) }
  end = @here()
  @end_line("}")
  Block { statements, end }
}

fn Writer.finished_line(edit self, take statement: Statement) -> Statement {
  @end_line()
  statement
}

fn Writer.block(edit self, outer: [Text], depth: Int, in_loop: Bool) -> Block {
  var names = copy outer, statements = List<Statement>()
  @end_line(" \{")
  for _ in 0..@rng.between(0, 2) { statements.push(@statement(edit names, depth - 1, in_loop)) }
  if @rng.chance(0.3) { statements.push(@finished_line(@jump(names, in_loop))) }
  Block { statements, end: @write("}") }
}

fn Writer.statement(edit self, edit names: List<Text>, depth: Int, in_loop: Bool) -> Statement {
  at = @here()
  action: Action = match @rng.below(if depth > 0 { 12 } else { 7 }) {
    0 => return @finished_line(@declaration(edit names))
    1 | 2 => {
      name = @variable(names)
      @write(" = ")
      :assign(name, @expression(names))
    }
    3 if @pick_helper() is some(helper) => :evaluate(@call(helper, names))
    3..=6 => :evaluate(@method(names, @rng.below(endings.size)))
    7 => @attempt(names, depth, in_loop)
    8 if @has_cycles => {
      @write("while ")
      :repeat(@condition(names), @block(names, depth, true))
    }
    11 if @rng.chance(0.3) => :block(@block(names, depth, in_loop))
    else => @choice(names, depth, in_loop)
  }

  @finished_line(Statement { at, action })
}

fn Writer.declaration(edit self, edit names: List<Text>) -> Statement {
  name = "v{@lines.size}"
  @write("let ")
  at = @write("{name} = ")
  value = @expression(names)
  names.push(name)
  Statement { at, action: :declare(name, value) }
}

fn Writer.choice(edit self, names: [Text], depth: Int, in_loop: Bool) -> Action {
  @write("if ")
  condition = @condition(names)
  if_true = @block(names, depth, in_loop)
  if @rng.chance(0.3) { return :choose(condition, if_true, none) }
  @write(" else ")
  if @rng.chance(0.8) {
    return :choose(condition, if_true, @block(names, depth, in_loop))
  }

  else_if = Statement { at: @here(), action: @choice(names, depth, in_loop) }
  :choose(condition, if_true, Block { statements: [else_if], end: @here() })
}

fn Writer.attempt(edit self, names: [Text], depth: Int, in_loop: Bool) -> Action {
  var handler: Block? = none, cleanup: Block? = none
  @write("try")
  body = @block(names, depth, in_loop)
  if @rng.chance(0.5) {
    @write(" catch")
    handler = @block(names, depth, in_loop)
  }

  if handler is none or @rng.chance(0.5) {
    @write(" finally")
    cleanup = @block(names, depth, in_loop)
  }

  :attempt(body, handler, cleanup)
}

fn Writer.jump(edit self, names: [Text], in_loop: Bool) -> Statement {
  match @rng.below(if in_loop { 4 } else { 2 }) {
    0 => Statement { at: @write("throw "), action: :jump(:throw, @optional_data(names)) }
    1 => @finish(names)
    2 => Statement { at: @write("break"), action: :jump(:leave_loop, none) }
    else => Statement { at: @write("continue"), action: :jump(:repeat_loop, none) }
  }
}

fn Writer.finish(edit self, names: [Text]) -> Statement {
  at = @write("return ")
  value = if @function == 1 { some(@expression(names)) } else { @optional_data(names) }
  Statement { at, action: :jump(:finish, value) }
}

// Parentheses are written only where they're needed. `binding` says how tightly the operator around
// this condition binds: 0 for `or`, 1 for `and`, and 2 for `not`.
fn Writer.condition(edit self, names: [Text], binding: Int = 0) -> Condition {
  match @rng.below(20) {
    0 => @operation(names, binding, is_or: true)
    1 => @operation(names, binding, is_or: false)
    2 | 3 => {
      @write("not ")
      :negated(@condition(names, 2))
    }
    4 => {
      value = @rng.chance(0.5)
      @write("{value}")
      :constant(value)
    }
    5 | 6 => :value(@here(), @plain_data(names))
    7..=10 => :value(@here(), @method(names, 2))
    else => :unknown(@write("?"))
  }
}

fn Writer.operation(edit self, names: [Text], outer_binding: Int, is_or: Bool) -> Condition {
  binding = if is_or { 0 } else { 1 }
  if outer_binding > binding { @write("(") }
  left = @condition(names, binding)
  @write(if is_or { " or " } else { " and " })
  right = @condition(names, binding)
  if outer_binding > binding { @write(")") }
  if is_or { :either(left, right) } else { :both(left, right) }
}

fn Writer.pick_helper(edit self) -> Int? {
  helper = @rng.between(1, function_count - 1)
  if @has_cycles or helper > @function { helper } else { none }
}

fn Writer.variable(edit self, names: [Text]) -> Text {
  name = names[@rng.below(names.size)]
  @write(name)
  name
}

// Writes an expression whose value is an object.
fn Writer.expression(edit self, names: [Text]) -> Expression {
  if @rng.chance(0.3) and @pick_helper() == 1 { return @call(1, names) }
  if @rng.chance(0.75) and not names.is_empty() { return :variable(@variable(names)) }
  can_throw = @rng.chance(0.2)
  @write("P.")
  :make(@write(if can_throw { "try_make()" } else { "make()" }), can_throw)
}

fn Writer.call(edit self, helper: Int, names: [Text]) -> Expression {
  at = @write("f{helper}(")
  first = @expression(names)
  @write(", ")
  second = @expression(names)
  @write(")")
  :call(at, helper, [first, second])
}

fn Writer.method(edit self, names: [Text], method: Int) -> Expression {
  receiver: Expression = if @rng.chance(0.3) {
    @expression(names)
  } else {
    :variable(@variable(names))
  }

  @write(".")
  at = @write("m{method}(")
  argument = @optional_data(names)
  @write(")")
  :method(at, receiver, method, argument)
}

// Writes an expression whose value isn't an object.
fn Writer.plain_data(edit self, names: [Text]) -> Expression {
  if @rng.chance(0.3) and @pick_helper() == 2 { return @call(2, names) }
  if @rng.chance(0.7) { return @method(names, @rng.below(endings.size)) }
  @write(if @rng.chance(0.5) { "7" } else { `"text"` })
  :literal
}

fn Writer.optional_data(edit self, names: [Text]) -> Expression? {
  if @rng.chance(0.1) { @plain_data(names) } else { none }
}
