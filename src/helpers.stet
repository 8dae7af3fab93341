// Summarizes helper functions, and applies their summaries where they're called.
part of analysis

// How a function is entered. Without an object, the summary says whether the function can return
// or throw at all, and what new objects it returns.
pub data Entry {
  function: FunctionId,
  given: Given? = none,
  inputs: Inputs = [],
  trail: TrailId? = none,
  caveats: Caveats = Caveats {},  // Every path in the summary starts with these.
}

pub data Given {
  protocol: ProtocolId,
  state: StateId,
  parameters: Holders,
  // It comes with values that perhaps no caller passes, so its paths aren't compared with theirs.
  is_supposed: Bool = false,
}

// One way that a function ends, and what has become of the object by then.
pub data Exit {
  ending: Ending,
  state: StateId? = none,
  returned: Link = :no,
  is_doubted: Bool = false,
  result: Bool? = none,  // The plain value that's returned, unless it may be either.
}

// The summaries of a function that are given the same object, or none, are a family. They differ
// only in their inputs, their trails and which arguments were ambiguous. This is its position among
// all.
type FamilyId = Int

// An argument may be taken to be sure before it's found to be ambiguous, by the order of the walk.
// So that mustn't decide whose paths are compared.
fn Entry.family_key(self) -> (FunctionId, Given?) {
  given = @given else return (@function, none)
  (@function, Given { ..given, parameters: given.parameters.without_ambiguity() })
}

pub data Summary {
  family: FamilyId,
  trail: TrailId?,
  exits: Map<Exit, VisitId> = Map(),  // Each has the visit that first reached it.
  callers: Set<VisitId> = Set(),
}

// The calls that have given a helper an object, in one state, as several parameters at once.
data Crowd { followed: Set<Holders> = Set(), merged: Holders }

// Summarizes a function for one parameter and state, with every value of its plain parameters,
// whether or not any caller needs that.
pub fn Analysis.summarize(
  edit self,
  function: FunctionId,
  parameter: flow.Parameter,
  state: StateId,
) -> SummaryId {
  var parameters = Holders.nobody()
  parameters.set(parameter.slot, :yes)
  is_supposed = not @live_parameters(function).is_empty()
  given = Given { protocol: parameter.protocol, state, parameters, is_supposed }
  trail = @trails.for_row()
  summary = @summary_for(Entry { function, given, trail })
  @settle()
  summary
}

fn Analysis.summary_for(edit self, entry: Entry) -> SummaryId {
  claim @extends(old self) and @summary_ids.get(entry) == result
  claim every summary: SummaryId, exit: Exit {
    @has_exit(summary, exit) == (old self).has_exit(summary, exit)
  }

  if @summary_ids.get(entry) is some(known) { return known }
  summary = @summaries.size
  family = @families.get_or_insert(entry.family_key(), @families.size)
  @summaries.push(Summary { family, trail: entry.trail })
  @summary_ids[entry] = summary
  node = @graph.functions[entry.function].entry
  @work.admit(Visit {
    summary,
    node,
    object: entry.given.map(given => given.object()),
    flags: Flags.of(entry.inputs),
    arrival: none,
    caveats: entry.caveats,
  })

  summary
}

fn Given.object(self) -> Object {
  Object { origin: :passed, protocol: @protocol, state: @state, holders: @parameters }
}

// Returns the exits that are known so far. The caller is stepped again whenever another is found,
// which is also how recursion is solved.
fn Analysis.consult(edit self, caller: VisitId, entry: Entry) -> Map<Exit, VisitId> {
  claim @extends(old self)
    and @summary_ids.get(entry) is some(summary)
    and @has_caller(summary, caller)
    and every exit: Exit { @has_exit(summary, exit) == result.has(exit) }
  claim every summary: SummaryId, exit: Exit {
    @has_exit(summary, exit) == (old self).has_exit(summary, exit)
  }

  summary = @summary_for(entry)
  @summaries[summary].callers.add(caller)
  @summaries[summary].exits
}

fn Analysis.add_exit(edit self, id: VisitId, exit: Exit) {
  proved require @is_visit(id)
  claim @extends(old self) and @has_exit(old @work.visits[id].summary, exit)

  edit summary = @summaries[@visit(id).summary]
  if summary.exits.has(exit) { return }
  summary.exits[exit] = id
  for caller in summary.callers.keys() { @work.wake(caller) }
}

fn Analysis.leave_function(
  edit self,
  id: VisitId,
  ending: Ending,
  returned: flow.Slot?,
  from: flow.Source,
  object: Object,
) {
  proved require @is_visit(id)
  spec visit = (old self).visit(id)
  claim @extends(old self) and @follows_exit(id, visit, ending, returned, from, object)

  var leaving = Object { ..object, holders: Holders.nobody() }
  var exit = Exit {
    ending,
    state: object.state,
    is_doubted: object.is_doubted,
    result: @visit(id).flags.value_of(from),
  }

  if returned is some(slot) {
    exit.returned = object.holders.link(slot)
    leaving.holders.set(slot, exit.returned)
  }

  @check_abandoned(id, leaving)
  if exit.returned != :no or object.origin == :passed { @add_exit(id, exit) }
}

// Carries a visit past a helper that isn't given its object, and so can't change it.
fn Analysis.pass_by_helper(edit self, id: VisitId, entry: Entry) {
  proved require @is_visit(id)
  spec visit = (old self).visit(id)
  spec here = (old self).node_of(id)
  claim @extends(old self) and @passes_by(id, visit, here, entry)

  exits = @consult(id, entry)
  spec consulted = self
  for exit, last in exits {
    // The visit has gone on from each exit so far, with that exit's result.
    invariant @extends(consulted) and every each, _ in exits {
      _rest.has(each)
        or each.state is not none
        or @arrives_with(visit, here, each.ending, visit.object, each.result)
    }

    if exit.state is none {
      @advance(
        Arrival { from: id, ending: exit.ending },
        @visit(id).object,
        exit.result,
        @caveats_after(last),
      )
    }
  }
}

fn Analysis.receive_new_objects(edit self, id: VisitId, call: flow.HelperCall, entry: Entry) {
  proved require @is_visit(id)
  spec visit = (old self).visit(id)
  spec here = (old self).node_of(id)
  claim @extends(old self) and @receives(id, visit, here, call, entry)
  claim every summary: SummaryId, exit: Exit {
    @has_exit(summary, exit) == (old self).has_exit(summary, exit)
  }

  exits = @consult(id, entry)
  spec consulted = self
  for exit, last in exits {
    invariant @extends(consulted)
    invariant every each, _ in exits {
      if not _rest.has(each) and each.state is some(new_state) {
        (old @graph).functions.get(call.function)?.result is some(protocol_id)
          and @resumes(
            visit,
            here,
            call,
            each,
            made_at(here, protocol_id, new_state, Holders.nobody()),
          )
      }
    }

    state = exit.state else continue
    made =
      @graph.functions[call.function].result else panic("a new object leaves only as the result")
    @resume(id, call, exit, last, @new_object(id, made, state))
  }
}

fn Analysis.call_helper(edit self, id: VisitId, call: flow.HelperCall, object: Object) {
  proved require @is_visit(id)
  spec visit = (old self).visit(id)
  spec here = (old self).node_of(id)
  claim @extends(old self) and @follows_helper(id, visit, here, call, object)

  parameters = @weigh_arguments(id, call.arguments, object)
  if parameters.is_empty() {
    @pass_by_helper(id, @entry_for(id, call, none))
  } else {
    merged = @merge_if_crowded(call.function, object, parameters)
    given = Given { protocol: object.protocol, state: object.state, parameters: merged }
    gained = @caveats_of_call(id)
    @pass_through_helper(id, call, object, @entry_for(id, call, given, gained), gained)
  }
}

// Returns the parameters to follow a helper with. If each combination of them had a summary, each
// optional alias in a chain of calls would double the work, so the later ones are merged.
fn Analysis.merge_if_crowded(
  edit self,
  function: FunctionId,
  object: Object,
  parameters: Holders,
) -> Holders {
  claim @extends(old self) and result.covers(parameters)

  if parameters.count() == 1 { return parameters }
  edit crowd = @tallies.parameters.get_or_insert((function, object.protocol, object.state), Crowd {
    merged: parameters,
  })

  if crowd.followed.has(parameters) { return parameters }
  crowd.merged.merge(parameters)
  chosen = if crowd.followed.size < @limits.parameter_sets { parameters } else { crowd.merged }
  crowd.followed.add(chosen)
  chosen
}

// Returns which of a helper's parameters refer to the object.
fn Analysis.weigh_arguments(
  edit self,
  id: VisitId,
  arguments: [flow.Slot],
  object: Object,
) -> Holders {
  proved require @is_visit(id)
  spec visit = (old self).visit(id)
  spec here = (old self).node_of(id)
  claim @extends(old self) and @are_parameters(result, visit, here, arguments, object)
  claim every slot in arguments { @is_weighed(id, visit, here, object, slot) }

  var parameters = Holders.nobody()
  for parameter, argument in arguments {
    parameters.set(parameter, rules.parameter_link(@weigh_reference(id, object, argument)))
  }

  parameters
}

fn Analysis.pass_through_helper(
  edit self,
  id: VisitId,
  call: flow.HelperCall,
  object: Object,
  entry: Entry,
  gained: Caveats,
) {
  proved require @is_visit(id)
  spec visit = (old self).visit(id)
  spec here = (old self).node_of(id)
  claim @extends(old self) and @passes_through(id, visit, here, call, object, entry)

  exits = @consult(id, entry)
  spec consulted = self
  for exit, last in exits {
    invariant @extends(consulted)
    invariant every each, _ in exits {
      _rest.has(each)
        or (each.state is some(after)
          and @resumes(visit, here, call, each, Object { ..object, state: after }))
    }

    state = exit.state else panic("a given object is followed to every exit")
    @resume(id, call, exit, last, Object { ..object, state }, gained)
  }
}

// Goes on in the caller with an object that has come out of a helper, at the visit `last`.
fn Analysis.resume(
  edit self,
  id: VisitId,
  call: flow.HelperCall,
  exit: Exit,
  last: VisitId,
  take object: Object,
  gained: Caveats = Caveats {},
) {
  proved require @is_visit(id)
  spec visit = (old self).visit(id)
  spec here = (old self).node_of(id)
  claim @extends(old self) and @resumes(visit, here, call, exit, old object)

  if call.returned is some(slot) {
    object.holders.set(slot, result_link(call, object.holders, exit.returned))
  }

  if exit.is_doubted { object.is_doubted = true }
  @advance(
    Arrival { from: id, ending: exit.ending, helper_exit: last },
    object,
    exit.result,
    @caveats_after(last, gained),
  )
}

// The caller's own paths show where its references are ambiguous, so a result stays marked only if
// the ambiguity came from further up.
fn result_link(call: flow.HelperCall, held_by: Holders, returned: Link) -> Link {
  is_inherited = call.arguments.any(slot => held_by.link(slot) == :ambiguous)
  if returned == :ambiguous and not is_inherited { :yes } else { returned }
}
