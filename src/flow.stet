// Client functions as control-flow graphs, with just the operations that matter to objects.
import bitset { BitSet }
import ./program { FunctionId, ProtocolId }
import ./protocol { Ending, Protocol, StateId }
import ./source { Location, Name }

// A variable or a temporary of one function. Slots are handed out and released like a stack, so a
// slot never refers to anything when it's handed out.
pub type Slot = Int

// A variable or a temporary of one function that holds plain data, which is either true or false.
// Flags are handed out like slots, but are numbered by themselves.
pub type Flag = Int

// Where a plain value comes from.
pub type Source = either | constant(Bool) | flag(Flag)

pub fn Source.as_flag(self) -> Flag? {
  if self is :flag(flag) { flag } else { none }
}

// A position in the graph's list of nodes. Only a loop's edge leads to an earlier node.
pub type NodeId = Int

// Names a loop by its first node. All its copies in `finally` blocks have the same name.
pub type LoopId = NodeId

pub type Operation =
  | start  // Of a function or a loop.
  | jump
  // Goes the way that its flag says, or either way if it has none. A path doesn't show a branch
  // that only works out a value.
  | branch(Flag?, is_shown: Bool)
  // Comes before a step that copies the flag. If that may be either, it's tried as true and as
  // false, so that the copies agree.
  | share(Flag)
  // Comes before the `share` nodes of a call, and leads to the first of them. They don't change
  // which runs get to the call, so the walk may go straight there instead.
  | prepare(call: NodeId)
  | set(Flag, Source)
  | create(Creation)
  | method(MethodCall)
  | helper(HelperCall)
  | assign(target: Slot, source: Slot)
  | release(first: Slot, Cause)  // Clears this slot and all later ones.
  | exit(Ending, returned: Slot?, result: Source)

pub data Creation { slot: Slot, protocol: ProtocolId, state: StateId }
pub data MethodCall { receiver: Slot, protocol: ProtocolId, name: Text }

// `arguments` has the objects that are passed. Each one's position is its slot in the helper.
// `inputs` has the plain data, whose positions are flags there.
pub data HelperCall {
  function: FunctionId,
  arguments: List<Slot>,
  inputs: List<Source>,
  returned: Slot?,
  result: Flag?,
}

// Why slots are released.
pub type Cause = end_of_statement | end_of_scope

pub data Edge { ending: Ending, target: NodeId }

pub data Node {
  operation: Operation,
  at: Location,
  text: Text,  // Names the step in a report: a call, an assigned variable, a keyword or a function.
  // A call in a `finally` block has a node for each way into the block, and this is the first of
  // them. Any other node is its own original.
  original: NodeId,
  loops: List<LoopId> = [],  // Those that it's in, outermost first.
  made_for: Text? = none,  // For a call that gives an object, any variable that its statement sets.
  edges: List<Edge> = [],
  live: BitSet = BitSet(),  // The flags whose values, before this node runs, are still to be read.
}

// Returns the node that comes next, for a step that leads to the same one however it ends.
pub fn Node.successor(self) -> NodeId {
  require @edges.all(edge => edge.target == @edges[0].target)

  @edges[0].target
}

// Returns the loop whose turns begin at this node.
pub fn Node.starts_turn(self) -> LoopId? {
  if @operation is :start { @loops.last() } else { none }
}

// Only the parameters that are objects are listed.
pub data Function { name: Name, parameters: List<Parameter>, result: ProtocolId?, entry: NodeId }

pub data Parameter { name: Text, slot: Slot, protocol: ProtocolId }

pub data Graph { protocols: List<Protocol>, functions: List<Function>, nodes: List<Node> }

pub fn Graph.method(self, call: MethodCall) -> read protocol.Method {
  @protocols[call.protocol].methods[call.name]
}
