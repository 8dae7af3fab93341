// Makes small random programs, both as text for the checker and as trees for the model to run.
// Each statement has a line of its own, so a line number identifies it.
import random

pub type End = returns | yes | no | throws

// The methods are m0, which just returns, m1, which may throw, and m2, which is a test.
// `arrows[method][state]` is empty where the method is illegal.
pub data Diagram { is_final: List<Bool>, arrows: List<List<List<(End, Int)>>> }

pub type Expression = variable(Text) | make(can_throw: Bool) | call(Int, List<Expression>)

pub type Action =
  | set(Text, Expression)
  | evaluate(Expression)
  | method(Text, Int)
  | choose(tested: Text?, List<Statement>, List<Statement>)
  | repeat(tested: Text?, List<Statement>)
  | attempt(List<Statement>, handler: List<Statement>?, cleanup: List<Statement>?)
  | leave_loop
  | repeat_loop
  | throw
  | finish(Expression?)

pub data Statement { line: Int, action: Action }

// Function 0 has no parameters, and the others have `a` and `b`. Only function 1 returns an object.
pub data Sample { text: Text, diagram: Diagram, functions: List<List<Statement>> }

type Writer { rng: random.Rng, has_cycles: Bool, lines: List<Text> = [], function: Int = 0 }

const function_count = 3
const state_count = 3
pub const endings: List<List<End>> = [[:returns], [:returns, :throws], [:yes, :no]]

table prefix(end: End) -> Str {
  :returns => ""
  :yes     => "true "
  :no      => "false "
  :throws  => "throws "
}

// Without `has_cycles` there are no loops and no recursion. If `is_uniform`, a method can end in
// the same ways in each state where it's legal.
pub fn generate(seed: Int, has_cycles: Bool, is_uniform: Bool) -> Sample {
  var writer = Writer { rng: random.new(seed), has_cycles }, functions = List<List<Statement>>()
  diagram = writer.diagram(is_uniform)
  for function in 0..function_count { functions.push(writer.function_body(function)) }
  Sample { text: writer.lines.join("\n"), diagram, functions }
}

fn Writer.write(edit self, take line: Text) -> ignorable Int {
  @lines.push(line)
  @lines.size
}

fn Writer.diagram(edit self, is_uniform: Bool) -> Diagram {
  var diagram = Diagram { is_final: [@rng.chance(0.3), @rng.chance(0.3), true], arrows: [] }
  for ends in endings {
    var by_state = List<List<(End, Int)>>()
    surely_legal = @rng.below(state_count)
    for state in 0..state_count {
      var arrows = List<(End, Int)>()
      is_legal = state == surely_legal or @rng.chance(0.6)
      for end in ends {
        if is_legal and (is_uniform or state == surely_legal or @rng.chance(0.6)) {
          for _ in 0..@rng.between(1, 2) { arrows.push((end, @rng.below(state_count))) }
        }
      }

      by_state.push(arrows)
    }

    diagram.arrows.push(by_state)
  }

  @write("protocol P \{ new make -> s0 new try_make -> s0 | throws")
  for state, is_final in diagram.is_final {
    @write("{if is_final { "final " } else { "" }}state s{state} \{")
    for method, by_state in diagram.arrows {
      arrows = by_state[state].map(((end, to)) => "{prefix(end)}s{to}")
      if not arrows.is_empty() { @write("m{method} -> {arrows.join(" | ")}") }
    }

    @write("}")
  }

  @write("}")
  diagram
}

fn Writer.function_body(edit self, function: Int) -> List<Statement> {
  @function = function
  var names = List<Text>(), body = List<Statement>()
  if function > 0 { names = ["a", "b"] }
  parameters = names.map(name => "{name}: P").join(", ")
  @write("fn f{function}({parameters}) {if function == 1 { "-> P " } else { "" }}\{")
  while names.size < 2 { body.push(@declaration(edit names)) }
  for _ in 0..@rng.between(1, 4) { body.push(@statement(edit names, 2, false)) }
  if function == 1 { body.push(@finish(names)) }
  @write("}")
  body
}

// Writes statements, and then the line that closes their block.
fn Writer.block(edit self, outer: [Text], depth: Int, in_loop: Bool, end: Str) -> List<Statement> {
  var names = copy outer, body = List<Statement>()
  for _ in 0..@rng.between(0, 2) { body.push(@statement(edit names, depth - 1, in_loop)) }
  if @rng.chance(0.3) { body.push(@jump(names, in_loop)) }
  @write(end)
  body
}

fn Writer.statement(edit self, edit names: List<Text>, depth: Int, in_loop: Bool) -> Statement {
  name = copy names[@rng.below(names.size)]
  choice = @rng.below(if depth > 0 { 11 } else { 7 })
  match choice {
    0 => @declaration(edit names)
    1 | 2 => {
      (value, text) = @expression(names)
      Statement { line: @write("{name} = {text}"), action: :set(name, value) }
    }
    3 if @pick_helper() is some(helper) => {
      (value, text) = @call(helper, names)
      Statement { line: @write(text), action: :evaluate(value) }
    }
    3..=6 => {
      method = @rng.below(endings.size)
      Statement { line: @write("{name}.m{method}()"), action: :method(name, method) }
    }
    7 => @attempt(names, depth, in_loop)
    else => {
      tested: Text? = if @rng.chance(0.3) { name } else { none }
      condition = if tested is none { "?" } else { "{name}.m2()" }
      if choice == 8 and @has_cycles {
        line = @write("while {condition} \{")
        return Statement { line, action: :repeat(tested, @block(names, depth, true, "}")) }
      }

      line = @write("if {condition} \{")
      if_true = @block(names, depth, in_loop, "} else \{")
      Statement { line, action: :choose(tested, if_true, @block(names, depth, in_loop, "}")) }
    }
  }
}

fn Writer.declaration(edit self, edit names: List<Text>) -> Statement {
  name = "v{@lines.size}"
  (value, text) = @expression(names)
  names.push(name)
  Statement { line: @write("let {name} = {text}"), action: :set(name, value) }
}

fn Writer.attempt(edit self, names: [Text], depth: Int, in_loop: Bool) -> Statement {
  has_handler = @rng.chance(0.5)
  has_cleanup = not has_handler or @rng.chance(0.5)
  after_handler = if has_cleanup { "} finally \{" } else { "}" }
  line = @write("try \{")
  body = @block(names, depth, in_loop, if has_handler { "} catch \{" } else { after_handler })
  handler = if has_handler { some(@block(names, depth, in_loop, after_handler)) } else { none }
  cleanup = if has_cleanup { some(@block(names, depth, in_loop, "}")) } else { none }
  Statement { line, action: :attempt(body, handler, cleanup) }
}

fn Writer.jump(edit self, names: [Text], in_loop: Bool) -> Statement {
  match @rng.below(if in_loop { 4 } else { 2 }) {
    0 => Statement { line: @write("throw"), action: :throw }
    1 => @finish(names)
    2 => Statement { line: @write("break"), action: :leave_loop }
    else => Statement { line: @write("continue"), action: :repeat_loop }
  }
}

fn Writer.finish(edit self, names: [Text]) -> Statement {
  if @function != 1 {
    return Statement { line: @write("return"), action: :finish(none) }
  }

  (value, text) = @expression(names)
  Statement { line: @write("return {text}"), action: :finish(value) }
}

fn Writer.pick_helper(edit self) -> Int? {
  helper = @rng.between(1, function_count - 1)
  if @has_cycles or helper > @function { helper } else { none }
}

fn Writer.expression(edit self, names: [Text]) -> (Expression, Text) {
  if @rng.chance(0.3) and @pick_helper() == 1 { return @call(1, names) }
  if @rng.chance(0.75) and @rng.choice(names) is some(name) { return (:variable(name), name) }
  if @rng.chance(0.8) { (:make(false), "P.make()") } else { (:make(true), "P.try_make()") }
}

fn Writer.call(edit self, helper: Int, names: [Text]) -> (Expression, Text) {
  (first, first_text) = @expression(names)
  (second, second_text) = @expression(names)
  (:call(helper, [first, second]), "f{helper}({first_text}, {second_text})")
}
