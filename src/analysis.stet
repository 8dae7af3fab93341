// Follows each object along every path of the program, one object at a time.
//
// What's known of an object at a node is its state and the slots that refer to it. Paths that
// differ in either are kept apart, so a call through an alias is judged exactly.
import ./flow { Graph, Node, NodeId }
import ./holders { Holders }
import ./program { ProtocolId }
import ./protocol { Ending, StateId }
import ./rules

// A position in an analysis's list of visits.
pub type VisitId = Int

// `origin` is the node that made it.
pub data Object { origin: NodeId, protocol: ProtocolId, state: StateId, holders: Holders }

// An object as it is just before a node runs. A visit without an object only says that the node
// can be reached, and objects are created from those.
pub data Visit { node: NodeId, object: Object?, arrival: Arrival? }

// How a visit was first reached: the visit before it, and how that one's node ended.
pub data Arrival { from: VisitId, ending: Ending }

pub type FaultKind = illegal_call | abandoned

pub data Fault { kind: FaultKind, visit: VisitId }

pub type Analysis {
  pub readonly graph: read Graph,
  pub readonly visits: List<Visit> = [],
  pub readonly faults: List<Fault> = [],
  visits_at: Map<Site, List<VisitId>> = Map(),
  // Earlier nodes go first, so that all the ways into a node tend to be known before it's left.
  waiting: Heap<(NodeId, VisitId)> = Heap(),
}

// The visits that objects of one origin pay to one node are compared with each other.
data Site { node: NodeId, origin: NodeId? }

pub fn run(graph: Graph) -> Analysis {
  var analysis = Analysis { graph }
  for function in graph.functions {
    analysis.admit(Visit { node: function.entry, object: none, arrival: none })
  }

  while analysis.waiting.pop((a, b) => a < b) is some((_, id)) { analysis.step(id) }
  analysis
}

// Records a visit, unless an earlier one already stands for it.
fn Analysis.admit(edit self, take visit: Visit) {
  edit others =
    @visits_at.get_or_insert(Site { node: visit.node, origin: visit.object?.origin }, [])
  if others.any(other => covers(@visits[other].object, visit.object)) { return }
  others.push(@visits.size)
  @waiting.push((visit.node, @visits.size), (a, b) => a < b)
  @visits.push(visit)
}

// Compares two objects of the same origin.
fn covers(known: Object?, found: Object?) -> Bool {
  (some(a), some(b)) = (known, found) else return true
  a.state == b.state and a.holders.covers(b.holders)
}

// Passes an object along the edge that the arrival names.
fn Analysis.advance(edit self, arrival: Arrival, take object: Object?) {
  edges = @graph.nodes[@visits[arrival.from].node].edges
  edge = edges.first_where(each => each.ending == arrival.ending) else {
    panic("a node has an edge for each way that it can end")
  }

  @admit(Visit { node: edge.target, object, arrival })
}

fn Analysis.advance_unchanged(edit self, id: VisitId, node: Node) {
  for edge in node.edges {
    @advance(Arrival { from: id, ending: edge.ending }, @visits[id].object)
  }
}

fn Analysis.step(edit self, id: VisitId) {
  node = @graph.nodes[@visits[id].node]
  var object = @visits[id].object else return @step_without_object(id, node)
  match node.operation {
    :start | :jump | :branch | :create(_) => @advance_unchanged(id, node)
    :method(call) => @call_method(id, call, object)
    :assign(target, source) => {
      object.holders.set(target, object.holders.has(source))
      @advance_if_held(id, object)
    }
    :release(first, _) => {
      object.holders.release(first)
      @advance_if_held(id, object)
    }
    :exit(_) => {
      object.holders = Holders.nobody()
      @advance_if_held(id, object)
    }
  }
}

fn Analysis.step_without_object(edit self, id: VisitId, node: Node) {
  @advance_unchanged(id, node)
  :create(creation) = node.operation else return
  var object = Object {
    origin: @visits[id].node,
    protocol: creation.protocol,
    state: creation.state,
    holders: Holders.nobody(),
  }

  object.holders.set(creation.slot, true)
  @advance(Arrival { from: id, ending: :returns }, object)
}

fn Analysis.call_method(edit self, id: VisitId, call: flow.MethodCall, object: Object) {
  effect = rules.call_effect(@graph.method(call), object.state, object.holders.has(call.receiver))
  if not effect.is_legal { @faults.push(Fault { kind: :illegal_call, visit: id }) }
  for outcome in effect.outcomes {
    @advance(
      Arrival { from: id, ending: outcome.ending },
      Object { ..object, state: outcome.state },
    )
  }
}

// Goes on after a step that may have dropped references to the object.
fn Analysis.advance_if_held(edit self, id: VisitId, take object: Object) {
  if rules.is_abandoned(@state_of(object), object.holders) {
    @faults.push(Fault { kind: :abandoned, visit: id })
  }

  if not object.holders.is_empty() { @advance(Arrival { from: id, ending: :returns }, object) }
}

pub fn Analysis.state_of(self, object: Object) -> read protocol.State {
  @graph.protocols[object.protocol].states[object.state]
}

pub fn Analysis.node_of(self, id: VisitId) -> read Node { @graph.nodes[@visits[id].node] }

pub fn Analysis.object_of(self, id: VisitId) -> read Object {
  @visits[id].object else panic("this visit is part of an object's path")
}
