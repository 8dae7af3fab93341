// Follows each object along every path of the program, one object at a time.
//
// What's known of an object at a node is its state and the slots that refer to it. Paths that
// differ in either are kept apart, so a call through an alias is judged exactly. Only where
// there are very many ways to alias an object are they merged, which may give false reports.
//
// A helper is followed once for each state that it's given an object in, and each choice of the
// parameters that refer to it, surely or ambiguously. The ways that it ends are its summary, which
// all callers share.
import ./flow { Graph, Node, NodeId }
import ./holders { Holders, Link }
import ./program { FunctionId, ProtocolId }
import ./protocol { Ending, StateId }
import ./rules

part ambiguity, helpers

// A position in an analysis's list of visits.
pub type VisitId = Int

// Where the current function got an object: from its caller, who goes on holding it, or from a
// call of its own to a constructor or a helper, which is named by its original node. It's older if
// that call has run again since.
pub type Origin = passed | local(NodeId, is_older: Bool)

pub data Object {
  origin: Origin,
  protocol: ProtocolId,
  state: StateId,
  holders: Holders,
  // It was finished on this path, but through an ambiguous reference, so it's followed as if it
  // hadn't been. All that matters then is whether a later call finishes it.
  is_doubted: Bool = false,
  is_merged: Bool = false,  // Its path stands for several, and may not be one that can happen.
}

// An object as it is just before a node runs. A visit without an object only says that the node
// can be reached, and objects are created from those.
pub data Visit { summary: SummaryId, node: NodeId, object: Object?, arrival: Arrival? }

// How a visit was first reached: the visit before it, and how that one's node ended. If the object
// went through a helper or came out of one, `helper_exit` is its last visit there.
pub data Arrival {
  from: VisitId,
  ending: Ending,
  helper_exit: VisitId? = none,
  is_uncounted: Bool = false,  // The call's ambiguous receiver was taken to mean another object.
}

pub type FaultKind = illegal_call | abandoned | uncertain_cleanup

pub data Fault { kind: FaultKind, visit: VisitId }

pub type Analysis {
  pub readonly graph: read Graph,
  pub readonly visits: List<Visit> = [],
  pub readonly faults: List<Fault> = [],
  pub readonly summaries: List<Summary> = [],
  max_aliasings: Int,
  superseded: Set<VisitId> = Set(),  // These were merged into another, and needn't be stepped.
  pub readonly summary_ids: Map<Entry, SummaryId> = Map(),
  visits_at: Map<Site, List<VisitId>> = Map(),
  disputed: Set<Use> = Set(),  // On some path, these mean something other than the object.
  trusted_by: Map<Use, Set<VisitId>> = Map(),  // The visits that took a use to be sure.
  // Earlier nodes go first, so that all the ways into a node tend to be known before it's left.
  waiting: Heap<(NodeId, VisitId)> = Heap(),
}

// The visits that objects of one origin pay to one node are compared with each other.
data Site { summary: SummaryId, node: NodeId, origin: Origin? }

// An object in one state may reach a node with `max_aliasings` sets of holders before they're
// merged. With no such bound, each optional alias would double the work.
pub fn run(graph: Graph, max_aliasings: Int = 32) -> Analysis {
  var analysis = Analysis { graph, max_aliasings }
  for function in 0..graph.functions.size { _ = analysis.summary_for(Entry { function }) }
  analysis.settle()
  analysis
}

fn Analysis.settle(edit self) {
  while @waiting.pop((a, b) => a < b) is some(next) {
    is_woken_again = @waiting.peek() == next
    if not is_woken_again and not @superseded.has(next.1) { @step(next.1) }
  }
}

// Records a visit, unless an earlier one already stands for it.
fn Analysis.admit(edit self, take visit: Visit) {
  site = visit.site()
  others = @visits_at.get_or_insert(site, [])[..]
  if others.any(other => covers(@visits[other].object, visit.object)) { return }
  if edit visit.object is some(object) { @merge_if_crowded(site, edit object) }
  @visits_at[site].push(@visits.size)
  @visits.push(visit)
  @wake(@visits.size - 1)
}

// Widens the object to stand for the others like it at its site, if there are too many of those.
fn Analysis.merge_if_crowded(edit self, site: Site, edit object: Object) {
  if @visits_at[site].size < @max_aliasings { return }
  crowd = @visits_at[site].filter(id => {
    @object_of(id).state == object.state and @object_of(id).is_doubted == object.is_doubted
  })

  if crowd.size < @max_aliasings { return }
  for id in crowd { object.holders.merge(@object_of(id).holders) }

  object.is_merged = true
  @superseded.extend(crowd)
  @visits_at[site].retain(id => not crowd.has(id))
}

fn Analysis.wake(edit self, id: VisitId) { @waiting.push((@visits[id].node, id), (a, b) => a < b) }

// Compares two objects of the same origin.
fn covers(known: Object?, found: Object?) -> Bool {
  (some(a), some(b)) = (known, found) else return true
  a.state == b.state and (b.is_doubted or not a.is_doubted) and a.holders.covers(b.holders)
}

fn Visit.site(self) -> Site {
  Site { summary: @summary, node: @node, origin: @object?.origin }
}

// Passes an object along the edge that the arrival names.
fn Analysis.advance(edit self, arrival: Arrival, take object: Object?) {
  node = @graph.nodes[@visits[arrival.from].node]
  is_new = @visits[arrival.from].object is none
  if edit object is some(old_one)
      and not is_new
      and old_one.origin == :local(node.original, false) {
    old_one.origin = :local(node.original, true)
  }

  edge = node.edges.first_where(each => each.ending == arrival.ending) else {
    panic("a node has an edge for each way that it can end")
  }

  @admit(Visit { summary: @visits[arrival.from].summary, node: edge.target, object, arrival })
}

fn Analysis.advance_unchanged(edit self, id: VisitId, node: Node) {
  for edge in node.edges {
    @advance(Arrival { from: id, ending: edge.ending }, @visits[id].object)
  }
}

fn Analysis.step(edit self, id: VisitId) {
  node = @graph.nodes[@visits[id].node]
  var object = @visits[id].object else return @step_without_object(id, node)
  match node.operation {
    :start | :jump | :branch | :create(_) => @advance_unchanged(id, node)
    :method(call) => @call_method(id, call, object)
    :helper(call) => @call_helper(id, call, object)
    :assign(target, source) => {
      may_drop = object.holders.may_have(target)
      object.holders.set(target, object.holders.link(source))
      @advance_if_held(id, object, may_drop)
    }
    :release(first, _) => {
      may_drop = object.holders.may_have_from(first)
      object.holders.release(first)
      @advance_if_held(id, object, may_drop)
    }
    :exit(ending, returned) => @leave_function(id, ending, returned, object)
  }
}

fn Analysis.step_without_object(edit self, id: VisitId, node: Node) {
  match node.operation {
    :helper(call) => {
      @pass_by_helper(id, call)
      @receive_new_objects(id, call)
    }
    :exit(ending, _) => @add_exit(id, Exit { ending })
    :create(creation) => {
      @advance_unchanged(id, node)
      var object = @new_object(id, creation.protocol, creation.state)
      object.holders.set(creation.slot, :yes)
      @advance(Arrival { from: id, ending: :returns }, object)
    }
    :start | :jump | :branch | :method(_) | :assign(_, _) | :release(_, _) =>
      @advance_unchanged(id, node)
  }
}

fn Analysis.new_object(self, id: VisitId, protocol_id: ProtocolId, state: StateId) -> Object {
  Object {
    origin: :local(@node_of(id).original, false),
    protocol: protocol_id,
    state,
    holders: Holders.nobody(),
  }
}

fn Analysis.call_method(edit self, id: VisitId, call: flow.MethodCall, object: Object) {
  states = @graph.protocols[object.protocol].states
  receiver = @weigh_reference(id, call.receiver)
  effect = rules.call_effect(states, @graph.method(call), object.state, receiver)
  if not effect.is_legal and not object.is_doubted {
    @faults.push(Fault { kind: :illegal_call, visit: id })
  }

  for ending in effect.uncounted {
    @advance(
      Arrival { from: id, ending, is_uncounted: true },
      Object { ..object, is_doubted: true },
    )
  }

  for outcome in effect.outcomes {
    @advance(
      Arrival { from: id, ending: outcome.ending },
      Object { ..object, state: outcome.state },
    )
  }
}

// Goes on after a step that may have dropped references to the object.
fn Analysis.advance_if_held(edit self, id: VisitId, take object: Object, may_drop: Bool) {
  if may_drop { @check_abandoned(id, object) }
  if object.origin == :passed or not object.holders.is_empty() {
    @advance(Arrival { from: id, ending: :returns }, object)
  }
}

fn Analysis.check_abandoned(edit self, id: VisitId, object: Object) {
  if object.origin != :passed and rules.is_abandoned(@state_of(object), object.holders) {
    kind: FaultKind = if object.is_doubted { :uncertain_cleanup } else { :abandoned }
    @faults.push(Fault { kind, visit: id })
  }
}

pub fn Analysis.state_of(self, object: Object) -> read protocol.State {
  @graph.protocols[object.protocol].states[object.state]
}

pub fn Analysis.node_of(self, id: VisitId) -> read Node { @graph.nodes[@visits[id].node] }

pub fn Analysis.object_of(self, id: VisitId) -> read Object {
  @visits[id].object else panic("this visit is part of an object's path")
}
