// What the walk owes each visit. These are only for claims, and say what each operation does to an
// object without calling the code that does it.
part of analysis

// Returns whether all that a visit's node can do to its object has been recorded.
pub spec fn Analysis.is_followed(self, id: VisitId) -> Bool {
  opaque
  visit = @work.visits.get(id) else return false
  node = @graph.nodes.get(visit.node) else return false
  object = visit.object else return @follows_no_object(id, visit, node)
  match node.operation {
    :start | :jump | :branch(_, _) | :share(_) | :set(_, _) | :create(_) => @passes_on(visit, node)
    :prepare(call) => @takes_one_way(visit, node, call)
    :method(call) => @follows_method(id, visit, node, call, object)
    :helper(call) => @follows_helper(id, visit, node, call, object)
    :assign(target, source) => any after: Holders {
      is_set(after, object.holders, target, object.holders.link(source))
        and @follows_drop(
          id,
          visit,
          node,
          Object { ..object, holders: after },
          object.holders.may_have(target),
        )
    }
    :release(first, _) => any after: Holders {
      is_released(after, object.holders, first)
        and @follows_drop(
          id,
          visit,
          node,
          Object { ..object, holders: after },
          object.holders.may_have_from(first),
        )
    }
    :exit(ending, returned, from) => @follows_exit(id, visit, ending, returned, from, object)
  }
}

spec fn is_set(after: Holders, before: Holders, target: flow.Slot, link: Link) -> Bool {
  every slot: flow.Slot {
    after.link(slot) == if slot == target { link } else { before.link(slot) }
  }
}

spec fn is_released(after: Holders, before: Holders, first: flow.Slot) -> Bool {
  every slot: flow.Slot {
    after.link(slot) == if slot < first { before.link(slot) } else { :no }
  }
}

// Returns whether the object reaches the node that follows a visit's, when that ends in this way.
// It has to get there with the values of every run that can take that step.
spec fn Analysis.arrives_with(
  self,
  visit: Visit,
  node: Node,
  ending: Ending,
  object: Object?,
  returned: Bool?,
) -> Bool {
  opaque
  edge = node.edges.first_where(each => each.ending == ending) else return false
  every before: Truths, after: Truths {
    if visit.flags.allows(before)
        and rules.can_step(node.operation, ending, returned, before, after) {
      @work.reaches(
        visit.summary,
        edge.target,
        aged(@graph, visit, node, edge.target, object),
        after,
      )
    }
  }
}

// The same, for a step that gets no result from a helper.
spec fn Analysis.arrives(self, visit: Visit, node: Node, ending: Ending, object: Object?) -> Bool {
  @arrives_with(visit, node, ending, object, none)
}

// An object ages when its call or a rival runs again, and when a loop that made it comes round.
spec fn aged(graph: Graph, visit: Visit, node: Node, to: NodeId, object: Object?) -> Object? {
  opaque
  (some(it), some(_)) = (object, visit.object) else return object
  :local(made, age) = it.origin else return object
  (some(maker), some(target)) = (graph.nodes.get(made), graph.nodes.get(to)) else return object
  is_rival = node.made_for is not none and node.made_for == maker.made_for
  succession: ages.Succession = match (age.succession, age.turned) {
    _ if node.original == maker.original => :older
    (:latest, some(_)) if is_rival => :replaced
    else => age.succession
  }

  turned: flow.LoopId? = match (age.turned, target.operation, target.loops.last()) {
    (some(id), _, _) if target.loops.has(id) => id
    (_, :start, some(id)) if maker.loops.has(id) => id
    else => none
  }

  Object { ..it, origin: :local(made, Age { succession, turned }) }
}

spec fn Analysis.passes_on(self, visit: Visit, node: Node) -> Bool {
  every edge in node.edges { @arrives(visit, node, edge.ending, visit.object) }
}

// The visit goes on to the `share` nodes, or else all its runs get straight to the call.
spec fn Analysis.takes_one_way(self, visit: Visit, node: Node, call: NodeId) -> Bool {
  @arrives(visit, node, :returns, visit.object) or @work.accounts_for(Visit { ..visit, node: call })
}

spec fn made_at(node: Node, protocol_id: ProtocolId, state: StateId, held_by: Holders) -> Object {
  Object { origin: :local(node.original, Age {}), protocol: protocol_id, state, holders: held_by }
}

// Every object that a reachable node can make, or get from a helper, is followed from there.
spec fn Analysis.follows_no_object(self, id: VisitId, visit: Visit, node: Node) -> Bool {
  match node.operation {
    :create(creation) => @passes_on(visit, node) and any held_by: Holders {
      is_set(held_by, Holders.nobody(), creation.slot, :yes)
        and @arrives(
          visit,
          node,
          :returns,
          made_at(node, creation.protocol, creation.state, held_by),
        )
    }
    :helper(call) => any entry: Entry {
      is_entry_for(entry, visit, call, none)
        and @passes_by(id, visit, node, entry)
        and @receives(id, visit, node, call, entry)
    }
    :prepare(call) => @takes_one_way(visit, node, call)
    :exit(ending, _, from) =>
      @has_exit(visit.summary, Exit { ending, result: visit.flags.value_of(from) })
    :start
      | :jump
      | :branch(_, _)
      | :share(_)
      | :set(_, _)
      | :method(_)
      | :assign(_, _)
      | :release(_, _) => @passes_on(visit, node)
  }
}

// A call that may be on the object is a fault in a state that doesn't list it, and otherwise leads
// along each of its arrows. If it's ambiguous and finishes the object, that's also doubted.
spec fn Analysis.follows_method(
  self,
  id: VisitId,
  visit: Visit,
  node: Node,
  call: flow.MethodCall,
  object: Object,
) -> Bool {
  opaque
  declared = @graph.protocols.get(call.protocol) else return false
  method = declared.methods.get(call.name) else return false
  link = @weighed_link(visit, node, object, call.receiver)
  is_unchanged = every ending in method.endings { @arrives(visit, node, ending, object) }
  if not @is_weighed(id, visit, node, object, call.receiver) { return false }
  if link == :no { return is_unchanged }
  arrows = method.outcomes.get(object.state)
    else return is_unchanged and @faults.has(Fault { kind: :illegal_call, visit: id })

  (link != :maybe or is_unchanged) and every arrow in arrows {
    is_doubtful = link == :ambiguous
      and @is_final(object, object.state) == false
      and @is_final(object, arrow.state) == true
    @arrives(visit, node, arrow.ending, Object { ..object, state: arrow.state })
      and (not is_doubtful
        or @arrives(visit, node, arrow.ending, Object { ..object, is_doubted: true }))
  }
}

spec fn Analysis.is_final(self, object: Object, state: StateId) -> Bool? {
  (try (try @graph.protocols.get(object.protocol)).states.get(state)).is_final
}

// A path that holds the object, but not by this reference, disputes the reference for all others.
spec fn Analysis.is_weighed(
  self,
  id: VisitId,
  visit: Visit,
  node: Node,
  object: Object,
  slot: flow.Slot,
) -> Bool {
  family = @family_of(visit.summary) else return false
  use = Use { family, call: node.original, origin: object.origin, slot }
  match object.holders.link(slot) {
    :no | :maybe => object.holders.is_empty() or @disputed.has(use)
    :yes => @disputed.has(use) or @is_trusted_by(use, id)
    :ambiguous => true
  }
}

spec fn Analysis.weighed_link(
  self,
  visit: Visit,
  node: Node,
  object: Object,
  slot: flow.Slot,
) -> Link {
  link = object.holders.link(slot)
  family = @family_of(visit.summary) else return link
  use = Use { family, call: node.original, origin: object.origin, slot }
  if link == :yes and @disputed.has(use) { :ambiguous } else { link }
}

// The object is as it's left by a step that may have dropped a reference to it.
spec fn Analysis.follows_drop(
  self,
  id: VisitId,
  visit: Visit,
  node: Node,
  object: Object,
  may_drop: Bool,
) -> Bool {
  is_gone = object.origin != :passed and object.holders.is_empty()
  (not may_drop or object.holders.is_surely_held() or @is_let_go(id, object))
    and (is_gone or @arrives(visit, node, :returns, object))
}

// To let go of an unfinished object is a fault, unless it's the caller's.
spec fn Analysis.is_let_go(self, id: VisitId, object: Object) -> Bool {
  kind: FaultKind = if object.is_doubted { :uncertain_cleanup } else { :abandoned }
  object.origin == :passed
    or @is_final(object, object.state) == true
    or @faults.has(Fault { kind, visit: id })
}

spec fn Analysis.follows_exit(
  self,
  id: VisitId,
  visit: Visit,
  ending: Ending,
  returned: flow.Slot?,
  from: flow.Source,
  object: Object,
) -> Bool {
  link: Link = if returned is some(slot) { object.holders.link(slot) } else { :no }
  exit = Exit {
    ending,
    state: object.state,
    returned: link,
    is_doubted: object.is_doubted,
    result: visit.flags.value_of(from),
  }

  is_gone = object.origin != :passed and link == :no
  (link.refers() or @is_let_go(id, object)) and (is_gone or @has_exit(visit.summary, exit))
}

// A helper is entered with the object in its present state, and with each parameter as sure or as
// ambiguous as its argument, or else merged. The caller goes on from each of the summary's exits.
spec fn Analysis.follows_helper(
  self,
  id: VisitId,
  visit: Visit,
  node: Node,
  call: flow.HelperCall,
  object: Object,
) -> Bool {
  opaque
  if not every slot in call.arguments { @is_weighed(id, visit, node, object, slot) } {
    return false
  }

  if every slot in call.arguments { object.holders.link(slot) == :no } {
    return any entry: Entry {
      is_entry_for(entry, visit, call, none) and @passes_by(id, visit, node, entry)
    }
  }

  any exact: Holders, parameters: Holders, entry: Entry {
    @are_parameters(exact, visit, node, call.arguments, object)
      and parameters.covers(exact)
      and is_entry_for(entry, visit, call, Given {
        protocol: object.protocol,
        state: object.state,
        parameters,
      })
      and @passes_through(id, visit, node, call, object, entry)
  }
}

// A helper is told nothing of a value that its caller doesn't know.
spec fn is_entry_for(entry: Entry, visit: Visit, call: flow.HelperCall, given: Given?) -> Bool {
  entry.function == call.function and entry.given == given and are_inputs(entry.inputs, visit, call)
}

spec fn are_inputs(inputs: [Bool?], visit: Visit, call: flow.HelperCall) -> Bool {
  every flag, value in inputs {
    value is none or (call.inputs.get(flag) is some(from) and value == visit.flags.value_of(from))
  }
}

spec fn Analysis.are_parameters(
  self,
  parameters: Holders,
  visit: Visit,
  node: Node,
  arguments: [flow.Slot],
  object: Object,
) -> Bool {
  every slot: flow.Slot {
    parameters.link(slot)
      == if arguments.get(slot) is some(argument) {
        @weighed_link(visit, node, object, argument)
      } else {
        :no
      }
  }
}

spec fn Analysis.passes_through(
  self,
  id: VisitId,
  visit: Visit,
  node: Node,
  call: flow.HelperCall,
  object: Object,
  entry: Entry,
) -> Bool {
  opaque
  summary = @summary_ids.get(entry) else return false
  @has_caller(summary, id) and every exit: Exit {
    if @has_exit(summary, exit) {
      exit.state is some(state) and @resumes(visit, node, call, exit, Object { ..object, state })
    }
  }
}

spec fn Analysis.passes_by(self, id: VisitId, visit: Visit, node: Node, entry: Entry) -> Bool {
  opaque
  summary = @summary_ids.get(entry) else return false
  @has_caller(summary, id) and every exit: Exit {
    if @has_exit(summary, exit) and exit.state is none {
      @arrives_with(visit, node, exit.ending, visit.object, exit.result)
    }
  }
}

spec fn Analysis.receives(
  self,
  id: VisitId,
  visit: Visit,
  node: Node,
  call: flow.HelperCall,
  entry: Entry,
) -> Bool {
  opaque
  summary = @summary_ids.get(entry) else return false
  @has_caller(summary, id) and every exit: Exit {
    if @has_exit(summary, exit) and exit.state is some(state) {
      @graph.functions.get(call.function)?.result is some(protocol_id)
        and @resumes(visit, node, call, exit, made_at(node, protocol_id, state, Holders.nobody()))
    }
  }
}

// The object comes out of a helper with the doubts that it got there, and perhaps as the result.
spec fn Analysis.resumes(
  self,
  visit: Visit,
  node: Node,
  call: flow.HelperCall,
  exit: Exit,
  object: Object,
) -> Bool {
  opaque
  is_inherited = any slot in call.arguments { object.holders.link(slot) == :ambiguous }
  link: Link = if exit.returned == :ambiguous and not is_inherited { :yes } else { exit.returned }
  any after: Holders {
    (if call.returned is some(slot) {
      is_set(after, object.holders, slot, link)
    } else {
      after == object.holders
    })
      and @arrives_with(
        visit,
        node,
        exit.ending,
        Object { ..object, holders: after, is_doubted: object.is_doubted or exit.is_doubted },
        exit.result,
      )
  }
}

// Returns whether a summary's function is followed from its first node, with all the values that
// its inputs allow. Summaries that are given the same object are in one family, whatever those are.
pub spec fn Analysis.is_entered(self, entry: Entry, summary: SummaryId) -> Bool {
  function = @graph.functions.get(entry.function) else return false
  family = @family_of(summary) else return false
  @families.get(entry.family_key()) == family and every truths: Truths {
    if flags.list_allows(entry.inputs, truths) {
      @work.reaches(summary, function.entry, passed_object(entry), truths)
    }
  }
}

spec fn passed_object(entry: Entry) -> Object? {
  given = try entry.given
  Object {
    origin: :passed,
    protocol: given.protocol,
    state: given.state,
    holders: given.parameters,
  }
}

spec fn Analysis.family_of(self, summary: SummaryId) -> FamilyId? {
  @summaries.get(summary)?.family
}

spec fn Analysis.has_exit(self, summary: SummaryId, exit: Exit) -> Bool {
  @summaries.get(summary) is some(it) and it.exits.has(exit)
}

pub spec fn Analysis.has_caller(self, summary: SummaryId, id: VisitId) -> Bool {
  @summaries.get(summary) is some(it) and it.callers.has(id)
}

spec fn Analysis.is_trusted_by(self, use: Use, id: VisitId) -> Bool {
  @trusted_by.get(use) is some(ids) and ids.has(id)
}

spec fn Analysis.is_visit(self, id: VisitId) -> Bool {
  @work.visits.get(id) is some(visit) and 0 <= visit.node < @graph.nodes.size
}
