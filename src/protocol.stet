// A protocol is the state diagram that a library's author declares for one type of object.
import ./source { Name }
import ./tokens { Tokens }

// A position in a protocol's list of states.
pub type StateId = Int

// An object may be let go only in a final state.
pub data State { name: Text, is_final: Bool }

// The ways that a step of a program can end. A test, such as `has_next`, answers true or false.
pub type Ending = returns | answers_true | answers_false | throws

// One arrow of the diagram: how a call ends, and the state that it leaves the object in.
pub data Outcome { ending: Ending, state: StateId }

pub data Method {
  // The method is legal in just the states that are keys here.
  outcomes: Map<StateId, List<Outcome>> = Map(),
  // Each way that it can end, in any of those states.
  endings: List<Ending> = [],
}

pub data Constructor { state: StateId, can_throw: Bool }

pub data Protocol {
  name: Name,
  states: List<State>,
  constructors: Map<Text, Constructor> = Map(),
  methods: Map<Text, Method> = Map(),
}

// An arrow may lead to a state that's declared later, so lines are first read with names in them.
data ConstructorLine { name: Name, state: Name, can_throw: Bool }
data MethodLine { from: StateId, methods: List<Name>, arrows: List<(Ending, Name)> }

const ending_words: Map<Text, Ending> =
  Map.of_pairs([("true", :answers_true), ("false", :answers_false), ("throws", :throws)])

// Reads what follows the word `protocol`.
pub fn parse(edit input: Tokens) -> Protocol {
  var protocol = Protocol { name: input.name("the protocol's name"), states: [] }
  var constructor_lines = List<ConstructorLine>(), method_lines = List<MethodLine>()
  var state_ids = Map<Text, StateId>()
  input.demand("\{")
  while not input.eat("}") {
    if input.eat("new") {
      constructor_lines.push(parse_constructor_line(edit input))
      continue
    }

    is_final = input.eat("final")
    if not input.eat("state") { fail input.expected("`new`, `state` or `final state`") }
    name = parse_state_name(edit input)
    if state_ids.has(name.text) {
      fail source.error(name.at, "the state `{name.text}` is declared twice")
    }

    id = protocol.states.size
    state_ids[name.text] = id
    protocol.states.push(State { name: name.text, is_final })
    if input.eat("\{") {
      while not input.eat("}") { method_lines.push(parse_method_line(edit input, id)) }
    }
  }

  if not protocol.states.any(state => state.is_final) {
    fail source.error(
      protocol.name.at,
      "`{protocol.name.text}` needs a `final state`, in which an object may be let go",
    )
  }

  for line in constructor_lines { protocol.add_constructor(line, state_ids) }
  for line in method_lines { protocol.add_methods(line, state_ids) }
  protocol
}

fn parse_state_name(edit input: Tokens) -> Name {
  if ending_words.has(input.peek().text) { fail input.expected("a state's name") }
  input.name("a state's name")
}

// open -> opened | throws
fn parse_constructor_line(edit input: Tokens) -> ConstructorLine {
  name = input.name("the constructor's name")
  input.demand("->")
  state = parse_state_name(edit input)
  can_throw = input.eat("|")
  if can_throw { input.demand("throws") }
  ConstructorLine { name, state, can_throw }
}

// read, write -> opened | throws broken
fn parse_method_line(edit input: Tokens, from: StateId) -> MethodLine {
  var line = MethodLine { from, methods: [input.name("a method's name")], arrows: [] }
  while input.eat(",") { line.methods.push(input.name("a method's name")) }
  input.demand("->")
  loop {
    ending = ending_words.get(input.peek().text) else :returns
    if ending != :returns { input.skip() }
    line.arrows.push((ending, parse_state_name(edit input)))
    if not input.eat("|") { return line }
  }
}

fn find_state(name: Name, state_ids: Map<Text, StateId>) -> StateId {
  state_ids.get(name.text) else fail source.error(name.at, "there's no state `{name.text}`")
}

fn Protocol.add_constructor(edit self, line: ConstructorLine, state_ids: Map<Text, StateId>) {
  if @constructors.has(line.name.text) {
    fail source.error(line.name.at, "the constructor `{line.name.text}` is declared twice")
  }

  @constructors[line.name.text] = Constructor {
    state: find_state(line.state, state_ids),
    can_throw: line.can_throw,
  }
}

fn Protocol.add_methods(edit self, line: MethodLine, state_ids: Map<Text, StateId>) {
  outcomes = line.arrows.map(((ending, to)) => Outcome { ending, state: find_state(to, state_ids) })
  for name in line.methods {
    edit method = @methods.get_or_insert(name.text, Method {})
    if method.outcomes.has(line.from) {
      fail source.error(name.at, "`{name.text}` is listed twice in this state")
    }

    method.outcomes[line.from] = outcomes
    for outcome in outcomes { method.endings.push_unique(outcome.ending) }
    if method.is_test() and method.endings.has(:returns) {
      fail source.error(name.at, "`{name.text}` has to answer true or false everywhere, or nowhere")
    }
  }
}

pub fn Method.is_test(self) -> Bool { @endings.has(:answers_true) or @endings.has(:answers_false) }
