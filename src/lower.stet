// Checks the names and types in client functions, and turns them into control-flow graphs.
import ./flow { Flag, Graph, Node, NodeId, Operation, Slot, Source }
import ./liveness
import ./program { Program, ProtocolId }
import ./protocol { Ending }
import ./source { Location, Name }
import ./syntax { JumpKind }

part control, expressions, values

// What a variable or an expression stands for. Data that has no protocol is plain. The answer of
// a protocol's test is in no flag yet, and is told by the endings of the frontier's edges.
type Value = plain(Source) | answer | object(Reference)

data Reference { slot: Slot, protocol: ProtocolId }

// An edge whose target isn't known yet.
data LooseEnd { node: NodeId, ending: Ending }

// The edges that lead to a point in the function. If there are none, it can't be reached.
data Frontier {
  ends: List<LooseEnd> = [],
  unset: List<Slot> = [],  // Variables that haven't been assigned along one of those edges.
}

// A jump or an error that's on its way out, and waits for the construct that will receive it.
data Jump { kind: JumpKind, from: Frontier, at: Location, returned: Value = :plain(:either) }

// How much was in use when a scope began.
data Scope { slots: Int, flags: Int, variables: Int, jumps: Int }

type Builder {
  program: read Program,
  nodes: List<Node> = [],
  originals: Map<Location, NodeId> = Map(),
  frontier: Frontier = Frontier {},
  jumps: List<Jump> = [],
  variables: Map<Text, Value> = Map(),  // Those in scope, oldest first.
  slot_count: Int = 0,
  flag_count: Int = 0,
  loops: List<flow.LoopId> = [],
  result_type: ProtocolId? = none,
  assigning: Text? = none,  // The variable whose new value is being lowered.
}

pub fn build(declared: Program, follows_flags: Bool = true) -> Graph {
  var builder = Builder { program: declared }, functions = List<flow.Function>()
  for function in declared.functions { functions.push(builder.function(function)) }
  if follows_flags {
    liveness.follow_flags(edit builder.nodes, functions)
  } else {
    liveness.ignore_flags(edit builder.nodes, functions)
  }

  Graph { protocols: declared.protocols, functions, nodes: take builder.nodes }
}

fn Builder.function(edit self, function: syntax.Function) -> flow.Function {
  name = function.name
  entry = @nodes.size
  @nodes.push(Node { operation: :start, at: name.at, text: name.text, original: entry })
  @frontier = Frontier { ends: [LooseEnd { node: entry, ending: :returns }] }
  scope = @open_scope()
  parameters = @add_parameters(function.parameters)
  @result_type = @declared_type(function.result_type)
  if name.text == "main" and (not parameters.is_empty() or @result_type is not none) {
    fail source.error(name.at, "`main` has no caller, so it can't take or return an object")
  }

  for statement in function.body.statements { @statement(statement) }
  if @result_type is not none and @frontier.is_reached() {
    fail source.error(function.body.end, "`{name.text}` may end without returning its object")
  }

  @emit(:exit(:returns, none, :either), function.body.end, name.text, [])
  for jump in replace(edit @jumps, []) {
    @frontier = jump.from
    ending: Ending = if jump.kind == :throw { :throws } else { :returns }
    @emit(:exit(ending, jump.returned.slot(), jump.returned.source()), jump.at, name.text, [])
  }

  @forget(scope)
  flow.Function { name, parameters, result: @result_type, entry }
}

// The objects among the parameters get the first slots, and the others the first flags, in order.
fn Builder.add_parameters(edit self, parameters: [syntax.Parameter]) -> List<flow.Parameter> {
  var objects = List<flow.Parameter>()
  for parameter in parameters {
    value = @new_value(@declared_type(parameter.type_name))
    @add_variable(parameter.name, value)
    :object(Reference { slot, protocol: id }) = value else continue
    objects.push(flow.Parameter { name: parameter.name.text, slot, protocol: id })
  }

  objects
}

// Adds a node after the frontier, with an edge for each of its endings.
fn Builder.emit(
  edit self,
  take operation: Operation,
  at: Location,
  text: Str = "",
  endings: [Ending] = [:returns],
) {
  if not @frontier.is_reached() { return }
  node = @nodes.size
  is_call = operation is :create(_) | :method(_) | :helper(_)
  original = if is_call { @originals.get_or_insert(at, node) } else { node }
  gives_object = operation is :create(_) | :helper(flow.HelperCall { returned: some(_), .. })
  made_for = if gives_object { copy @assigning } else { none }
  @nodes.push(Node { operation, at, text, original, loops: @loops, made_for })
  @connect(node)
  for ending in endings {
    end = LooseEnd { node, ending }
    if ending == :throws {
      @jumps.push(Jump { kind: :throw, from: Frontier { ..@frontier, ends: [end] }, at })
    } else {
      @frontier.ends.push(end)
    }
  }
}

fn Builder.connect(edit self, target: NodeId) {
  for end in replace(edit @frontier.ends, []) {
    @nodes[end.node].edges.push(flow.Edge { ending: end.ending, target })
  }
}

fn Builder.new_reference(edit self, protocol_id: ProtocolId) -> Reference {
  @slot_count += 1
  Reference { slot: @slot_count - 1, protocol: protocol_id }
}

fn Builder.new_value(edit self, protocol_id: ProtocolId?) -> Value {
  if protocol_id is some(id) { :object(@new_reference(id)) } else { :plain(:flag(@new_flag())) }
}

fn Builder.open_scope(self) -> Scope {
  Scope { slots: @slot_count, flags: @flag_count, variables: @variables.size, jumps: @jumps.size }
}

fn Builder.close_scope(edit self, scope: Scope, cause: flow.Cause, at: Location) {
  @release(scope, cause, at)
  @forget(scope)
}

fn Builder.release(edit self, scope: Scope, cause: flow.Cause, at: Location) {
  if @slot_count > scope.slots { @emit(:release(scope.slots, cause), at) }
}

fn Builder.forget(edit self, scope: Scope) {
  @slot_count = scope.slots
  @flag_count = scope.flags
  @frontier.unset.retain(slot => slot < scope.slots)
  while @variables.size > scope.variables {
    @variables.swap_remove(copy @variables.key_at(@variables.size - 1))
  }
}

fn Builder.statement(edit self, statement: syntax.Statement) {
  match statement {
    :declare(name, expression) => @declare(name, expression)
    :declare_unset(name, type_name) => {
      reference = @new_reference(@protocol_named(type_name))
      @frontier.unset.push(reference.slot)
      @add_variable(name, :object(reference))
    }
    :assign(name, expression) => @assign(name, expression)
    :block(block) => @block(block)
    :choose(arms, otherwise) => @choose(arms, otherwise)
    :repeat(at, guarded) => @repeat(at, guarded)
    :jump(at, kind, value) => @jump(at, kind, value)
    :attempt(attempt) => @attempt(attempt)
    :evaluate(expression) => {
      scope = @open_scope()
      _ = @expression(expression)
      @close_scope(scope, :end_of_statement, expression.location())
    }
  }
}

fn Builder.declare(edit self, name: Name, expression: syntax.Expression) {
  // The variable's slot has to lie below the temporaries, which are released first.
  slot = @slot_count
  @slot_count += 1
  scope = @open_scope()
  value = @expression_for(name, expression)
  variable: Value = if value is :object(reference) {
    :object(Reference { ..reference, slot })
  } else {
    :plain(:flag(scope.flags))  // This is the first flag that's free once the scope is closed.
  }

  @store(variable, value, name.at, name.text)
  @close_scope(scope, :end_of_statement, name.at)
  if variable is :plain(_) { @flag_count += 1 }
  @add_variable(name, variable)
}

fn Builder.add_variable(edit self, name: Name, value: Value) {
  if @variables.has(name.text) or @program.find_protocol(name.text) is not none {
    fail source.error(name.at, "the name `{name.text}` is already in use")
  }

  @variables[name.text] = value
}

fn Builder.variable(self, name: Name) -> Value {
  @variables.get(name.text) else fail source.error(name.at, "there's no variable `{name.text}`")
}

fn Builder.read_variable(self, name: Name) -> Value {
  value = @variable(name)
  if value is :object(reference)
      and @frontier.is_reached()
      and @frontier.unset.has(reference.slot) {
    fail source.error(name.at, "`{name.text}` may not have been assigned yet")
  }

  value
}

fn Builder.protocol_named(self, name: Name) -> ProtocolId {
  @program.find_protocol(name.text)
    else fail source.error(name.at, "there's no protocol `{name.text}`")
}

fn Builder.declared_type(self, name: Name?) -> ProtocolId? { @protocol_named(try name) }

fn Builder.assign(edit self, name: Name, expression: syntax.Expression) {
  target = @variable(name)
  scope = @open_scope()
  value = @expression_for(name, expression)
  @check_type(value, target.protocol(), expression.location())
  @store(target, value, name.at, name.text)
  if target is :object(to) { @frontier.unset.retain(slot => slot != to.slot) }
  @close_scope(scope, :end_of_statement, name.at)
}

fn Builder.store(edit self, variable: Value, value: Value, at: Location, text: Str = "") {
  match (variable, value) {
    (:object(to), :object(from)) => @emit(:assign(to.slot, from.slot), at, text)
    (:plain(:flag(to)), :plain(_) | :answer) => @set_flag(to, @source_of(value, at), at)
    else => panic("a variable is given only values of its own type")
  }
}

fn Value.protocol(self) -> ProtocolId? {
  if self is :object(reference) { reference.protocol } else { none }
}

fn Value.source(self) -> Source {
  if self is :plain(from) { from } else { :either }
}

fn Value.slot(self) -> Slot? {
  if self is :object(reference) { reference.slot } else { none }
}
