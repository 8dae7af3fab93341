// Follows each object along every path of the program, one object at a time.
//
// What's known of an object at a node is its state, the slots that refer to it, and the flags that
// go with those. Paths that differ in any of them are kept apart, so a call is judged exactly. Only
// where there are very many aliases or flags are they merged, which may give false reports.
//
// A helper is followed once for each state that it's given an object in, and each choice of the
// parameters that refer to it, surely or ambiguously, until there are so many that those are merged
// too. It's followed again for each choice of the values that it's passed, and for each trail,
// which tells its callers apart. The ways that it ends are its summary, which all callers share.
//
// This file steps through one function, and helpers.stet and ambiguity.stet deal with calls. Four
// parts decide which flags are kept apart: inputs.stet, shares.stet, trails.stet and profiles.stet,
// which are best read in that order. owners.stet traces a fault up to its objects' owners.
// obligations.stet and progress.stet are only for the proof.
import bitset { BitSet }
import ./ages { Age }
import ./caveats { Caveats }
import ./flags { Flags, Truths }
import ./flow { Graph, Node, NodeId }
import ./holders { Holders, Link }
import ./limits { Limits }
import ./program { FunctionId, ProtocolId }
import ./protocol { Ending, StateId }
import ./rules
import ./source { Location }
import ./worklist { Arrival, Object, Origin, SummaryId, Visit, VisitId, Worklist }

part ambiguity, helpers, inputs, obligations, owners, profiles, progress, shares, trails

pub type FaultKind = illegal_call | abandoned | uncertain_cleanup

pub data Fault { kind: FaultKind, visit: VisitId }

pub type Analysis {
  pub readonly graph: read Graph,
  limits: Limits,

  // What the walk has found.
  pub readonly work: Worklist,
  pub readonly faults: List<Fault> = [],
  pub readonly summaries: List<Summary> = [],
  pub readonly summary_ids: Map<Entry, SummaryId> = Map(),
  families: Map<(FunctionId, Given?), FamilyId> = Map(),

  // Which references are ambiguous.
  disputed: Set<Use> = Set(),  // On some path, these mean something other than the object.
  dispute_caveats: Map<Use, Caveats> = Map(),  // Those of the first such path, if it had any.
  all_dispute_caveats: Caveats = Caveats {},  // Their union, which cuts a search of them short.
  trusted_by: Map<Use, Set<VisitId>> = Map(),  // The visits that took a use to be sure.

  // These only decide what's kept apart and what's merged, so no proof depends on them.
  tallies: Tallies = Tallies {},
  trails: Trails,
}

// How much of the limits each helper and each call has used.
data Tallies {
  parameters: Map<(FunctionId, ProtocolId, StateId), Crowd> = Map(),
  inputs: Map<InputSite, InputCrowd> = Map(),
  shares: Map<ShareSite, ShareBudget> = Map(),
}

pub fn run(graph: Graph, limits: Limits = Limits {}) -> Analysis {
  claim identical(result.graph, graph)

  // Every function is entered, and so is each summary that a call asks for.
  claim every function in 0..graph.functions.size { result.summary_ids.has(Entry { function }) }
  claim every entry, summary in result.summary_ids { result.is_entered(entry, summary) }

  // Each step is applied to every state and every value that reaches it, and what comes out reaches
  // the next step.
  claim every id: VisitId {
    if result.work.is_live(id) { result.is_followed(id) }
  }

  // A fault that comes after a forgotten flag may be false. So the program is walked again, with
  // the objects that met one kept further apart, for as long as that could tell more. Each walk
  // starts afresh, and only the last one counts.
  var profiles = Map<Situation, Profile>()
  loop {
    analysis = walk(graph, limits, profiles)
    profiles = analysis.finer_profiles() else return analysis
  }
}

fn walk(graph: Graph, limits: Limits, take profiles: Map<Situation, Profile>) -> Analysis {
  var analysis = Analysis {
    graph,
    limits,
    work: Worklist(limits.aliasings, limits.combinations),
    trails: Trails(graph, limits, profiles),
  }

  for function in 0..graph.functions.size { _ = analysis.summary_for(Entry { function }) }
  analysis.settle()
  analysis
}

fn Analysis.settle(edit self) {
  claim if (old self).is_in_hand() { @is_in_hand() }
  claim every id: VisitId {
    if @work.is_live(id) { @work.is_at_rest(id) }
  }

  claim identical(@graph, old @graph)
  claim every entry: Entry {
    if (old self).summary_ids.has(entry) { @summary_ids.has(entry) }
  }

  loop {
    // Each visit has been followed or is waiting, so all have been followed when none is waiting.
    invariant if (old self).is_in_hand() { @is_in_hand() }

    spec before = self
    next = @work.next()
    proof taking_changes_nothing(before, self)
    id = next else return
    spec taken = self
    @step(id)
    proof step_keeps_in_hand(taken, self, id)
  }
}

// Passes an object along the edge that the arrival names, unless the flags rule that out. Its path
// keeps its own caveats, and gains those that are given.
fn Analysis.advance(
  edit self,
  arrival: Arrival,
  take object: Object?,
  returned: Bool? = none,
  gained: Caveats = Caveats {},
) {
  proved require @is_visit(arrival.from)
  spec visit = (old self).visit(arrival.from)
  claim @extends(old self)
    and @arrives_with(visit, @graph.nodes[visit.node], arrival.ending, old object, returned)

  node = @graph.nodes[@visit(arrival.from).node]
  edge = node.edges.first_where(each => each.ending == arrival.ending) else {
    panic("a node has an edge for each way that it can end")
  }

  is_new = @visit(arrival.from).object is none
  if edit object is some(held) and not is_new and held.origin is :local(maker, age) {
    held.origin = :local(maker, age.after(@graph.nodes[maker], node, @graph.nodes[edge.target]))
  }

  var known = rules.flags_after(
    node.operation,
    arrival.ending,
    returned,
    @visit(arrival.from).flags,
  ) else return
  known.keep(@graph.nodes[edge.target].live)
  @work.admit(Visit {
    summary: @visit(arrival.from).summary,
    node: edge.target,
    object,
    flags: known,
    arrival,
    caveats: @caveats_after(arrival.from, gained),
  })
}

// Returns the caveats of a visit's path, by the end of its step. Copying a forgotten flag adds
// none, since the copy is marked as forgotten too. But that mark doesn't go into a helper or come
// out of one, so passing or returning the flag counts as reading it.
fn Analysis.caveats_after(self, id: VisitId, gained: Caveats = Caveats {}) -> Caveats {
  var so_far = @visit(id).caveats.union(gained)
  known = @visit(id).flags
  so_far.has_forgotten_flag = so_far.has_forgotten_flag or match @node_of(id).operation {
    :branch(some(flag), _) => known.has_forgotten(:flag(flag))
    :exit(_, _, from) => known.has_forgotten(from)
    :helper(call) =>
      @live_parameters(call.function).iter().any(flag => known.has_forgotten(call.inputs[flag]))
    else => false
  }

  so_far
}

fn Analysis.advance_unchanged(edit self, id: VisitId) {
  proved require @is_visit(id)
  spec visit = (old self).visit(id)
  spec here = (old self).node_of(id)
  claim @extends(old self) and @passes_on(visit, here)

  graph = @graph
  for edge in graph.nodes[@visit(id).node].edges {
    @advance(Arrival { from: id, ending: edge.ending }, @visit(id).object)
  }
}

fn Analysis.step(edit self, id: VisitId) {
  claim @extends(old self) and @is_followed(id)

  node = @graph.nodes[@visit(id).node]
  var object = @visit(id).object else return @step_without_object(id)
  match node.operation {
    :start | :jump | :branch(_, _) | :share(_) | :set(_, _) | :create(_) => @advance_unchanged(id)
    :prepare(call) => @prepare_call(id, call)
    :method(call) => @call_method(id, call, object)
    :helper(call) => @call_helper(id, call, object)
    :assign(target, source) => {
      may_drop = object.holders.may_have(target)
      object.holders.set(target, object.holders.link(source))
      @advance_if_held(id, object, may_drop)
    }
    :release(first, _) => {
      may_drop = object.holders.may_have_from(first)
      object.holders.release(first)
      @advance_if_held(id, object, may_drop)
    }
    :exit(ending, returned, from) => @leave_function(id, ending, returned, from, object)
  }
}

fn Analysis.step_without_object(edit self, id: VisitId) {
  proved require @is_visit(id) and @work.visits[id].object is none
  spec visit = (old self).visit(id)
  spec here = (old self).node_of(id)
  claim @extends(old self) and @follows_no_object(id, visit, here)

  node = @graph.nodes[@visit(id).node]
  match node.operation {
    :helper(call) => {
      entry = @entry_for(id, call, none)
      @pass_by_helper(id, entry)
      @receive_new_objects(id, call, entry)
    }
    :prepare(call) => @prepare_call(id, call)
    :exit(ending, _, from) =>
      @add_exit(id, Exit { ending, result: @visit(id).flags.value_of(from) })
    :create(creation) => {
      @advance_unchanged(id)
      var object = @new_object(id, creation.protocol, creation.state)
      object.holders.set(creation.slot, :yes)
      @advance(Arrival { from: id, ending: :returns }, object)
    }
    :start
      | :jump
      | :branch(_, _)
      | :share(_)
      | :set(_, _)
      | :method(_)
      | :assign(_, _)
      | :release(_, _) => @advance_unchanged(id)
  }
}

fn Analysis.new_object(self, id: VisitId, protocol_id: ProtocolId, state: StateId) -> Object {
  Object {
    origin: :local(@node_of(id).original, Age {}),
    protocol: protocol_id,
    state,
    holders: Holders.nobody(),
  }
}

fn Analysis.call_method(edit self, id: VisitId, call: flow.MethodCall, object: Object) {
  proved require @is_visit(id)
  spec visit = (old self).visit(id)
  spec here = (old self).node_of(id)
  claim @extends(old self) and @follows_method(id, visit, here, call, object)

  states = @graph.protocols[object.protocol].states
  receiver = @weigh_reference(id, object, call.receiver)
  effect = rules.call_effect(states, @graph.method(call), object.state, receiver)
  if not effect.is_legal { @faults.push(Fault { kind: :illegal_call, visit: id }) }

  spec judged = self
  for done, ending in effect.uncounted {
    invariant @extends(judged)
    invariant every each in effect.uncounted[..done] {
      @arrives(visit, here, each, Object { ..object, is_doubted: true })
    }

    @advance(
      Arrival { from: id, ending, is_uncounted: true },
      Object { ..object, is_doubted: true },
      gained: @caveats_of_call(id),
    )
  }

  spec doubted = self
  for done, outcome in effect.outcomes {
    invariant @extends(doubted)
    invariant every each in effect.outcomes[..done] {
      @arrives(visit, here, each.ending, Object { ..object, state: each.state })
    }

    @advance(
      Arrival { from: id, ending: outcome.ending },
      Object { ..object, state: outcome.state },
    )
  }
}

// Goes on after a step that may have dropped references to the object.
fn Analysis.advance_if_held(edit self, id: VisitId, take object: Object, may_drop: Bool) {
  proved require @is_visit(id)
  spec visit = (old self).visit(id)
  spec here = (old self).node_of(id)
  claim @extends(old self) and @follows_drop(id, visit, here, old object, may_drop)

  if may_drop { @check_abandoned(id, object) }
  if object.origin == :passed or not object.holders.is_empty() {
    @advance(Arrival { from: id, ending: :returns }, object)
  }
}

fn Analysis.check_abandoned(edit self, id: VisitId, object: Object) {
  claim @extends(old self) and (object.holders.is_surely_held() or @is_let_go(id, object))

  if object.origin != :passed and rules.is_abandoned(@state_of(object), object.holders) {
    kind: FaultKind = if object.is_doubted { :uncertain_cleanup } else { :abandoned }
    @faults.push(Fault { kind, visit: id })
  }
}

pub fn Analysis.has_merged_aliases(self) -> Bool {
  @work.visits.any(visit => visit.caveats.has_merged_aliases)
}

pub fn Analysis.state_of(self, object: Object) -> read protocol.State {
  @graph.protocols[object.protocol].states[object.state]
}

pub fn Analysis.visit(self, id: VisitId) -> read Visit { @work.visits[id] }

pub fn Analysis.node_of(self, id: VisitId) -> read Node { @graph.nodes[@visit(id).node] }

fn Analysis.summary_of(self, id: VisitId) -> read Summary { @summaries[@visit(id).summary] }

pub fn Analysis.object_of(self, id: VisitId) -> read Object {
  @visit(id).object else panic("this visit is part of an object's path")
}
