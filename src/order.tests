// Checks that the problems in a client don't depend on the order in which it's written.
import random
import ./analysis
import ./findings
import ./lower
import ./program

// A line's label stays with it, wherever it's written.
type Piece = line(label: Int, Text) | either(List<Piece>, List<Piece>) | repeat(List<Piece>)

type Maker { rng: random.Rng, line_count: Int = 0 }

const protocol_text =
  `protocol F { new open -> o  state o { read -> o  close -> c }  final state c { close -> c } }`

const helper_count = 2
const variables: List<Text> = ["x", "y", "r"]
const constants: List<Text> = ["true", "false"]

fn Maker.line(edit self, take text: Text) -> Piece {
  @line_count += 1
  :line(@line_count, text)
}

fn Maker.pick(edit self, choices: [Text]) -> Text { choices[@rng.below(choices.size)] }

fn Maker.call(edit self, flags: [Text]) -> Text {
  arguments = "{@pick(variables)}, {@pick(variables + ["F.open()"])}, {@pick(flags)}"
  "h{@rng.below(helper_count)}({arguments})"
}

// Most statements choose between objects, or hand them to a helper that does so by a flag.
fn Maker.statement(edit self, depth: Int, flags: [Text]) -> Piece {
  (one, other) = (@pick(variables), @pick(variables))
  call = @call(flags)
  match @rng.below(if depth > 0 { 10 } else { 6 }) {
    0 => @line("r = {one}")
    1 => @line("if {@pick(flags)} \{ r = {one} }")
    2 => @line("{one}.{@pick(["close", "read"])}()")
    3 | 4 => @line(call)
    5 => @line("r = {@pick([call, "F.open()"])}")
    6 => :repeat([@statement(depth - 1, flags)])
    7 => :either([@statement(depth - 1, flags)], [@statement(depth - 1, flags)])
    else => :either([@line("r = {one}")], [@line("r = {other}")])
  }
}

fn Maker.helper(edit self, number: Int) -> List<Piece> {
  var pieces: List<Piece> = [@line("fn h{number}(x: F, y: F, k) -> F \{ let r = y")]
  if @rng.chance(0.7) { pieces.push(@line("if k \{ r = x }")) }
  if @rng.chance(0.5) { pieces.push(@statement(1, ["k", "not k", "true", "false"])) }
  pieces + [@line("r.close()"), @line("return {@pick(variables)} }")]
}

fn Maker.client(edit self, number: Int) -> List<Piece> {
  var pieces: List<Piece> = [
    @line("fn c{number}() \{ let x = F.open() let r = x"),
    @line("let y = F.open()"),
  ]

  if @rng.chance(0.5) { pieces.push(:either([@line("r = x")], [@line("r = y")])) }
  for _ in 0..@rng.between(0, 2) { pieces.push(@statement(1, constants)) }
  pieces + [@line(@call(constants)), @line("{@pick(variables)}.close() }")]
}

// Writes each `if ?` with its arms in either order.
fn write(pieces: [Piece], edit order: random.Rng, edit lines: List<(Int, Text)>) {
  for piece in pieces {
    match piece {
      :line(label, text) => lines.push((label, text))
      :either(one, other) => {
        is_swapped = order.chance(0.5)
        lines.push((0, "if ? \{"))
        write(if is_swapped { other } else { one }, edit order, edit lines)
        lines.push((0, "} else \{"))
        write(if is_swapped { one } else { other }, edit order, edit lines)
        lines.push((0, "}"))
      }
      :repeat(body) => {
        lines.push((0, "while ? \{"))
        write(body, edit order, edit lines)
        lines.push((0, "}"))
      }
    }
  }
}

// Returns each problem's kind, place and origin, with labels for line numbers.
fn problems(take functions: List<List<Piece>>, order_seed: Int) -> Set<Text> {
  var order = random.new(order_seed), lines = List<(Int, Text)>()
  order.shuffle(edit functions)
  for function in functions { write(function, edit order, edit lines) }
  graph = lower.build(program.parse([protocol_text, lines.map(line => line.1).join("\n")]))
  Set.of(findings.collect(analysis.run(graph)).map(found => {
    places = [found.at, found.origin].map(at => "{lines[at.line - 1].0}:{at.column}")
    "{found.kind.name} at {places[0]} from {places[1]}"
  }))
}

test "reordering functions or swapping the arms of an `if ?` changes no problem" {
  set_time_limit(240s)
  for seed in 0..400 {
    var maker = Maker { rng: random.new(seed) }
    functions = List.filled_by(helper_count, number => maker.helper(number))
      + List.filled_by(3, number => maker.client(number))
    first = problems(functions, 0)
    for order_seed in 1..4 {
      expect (seed, problems(functions, order_seed)) == (seed, first)
    }
  }
}
