// Summarizes helper functions, and applies their summaries where they're called.
part of analysis

// How a function is entered. Without an object, the summary says whether the function can return
// or throw at all, and what new objects it returns.
pub data Entry { function: FunctionId, given: Given? = none }

pub data Given { protocol: ProtocolId, state: StateId, parameters: Holders }

// One way that a function ends, and what has become of the object by then.
pub data Exit {
  ending: Ending,
  state: StateId? = none,
  returned: Link = :no,
  is_doubted: Bool = false,
}

pub data Summary {
  exits: Map<Exit, VisitId> = Map(),  // Each has the visit that first reached it.
  callers: Set<VisitId> = Set(),
  // The callers that only pass on a doubt aren't here, since the helper's faults aren't theirs.
  real_callers: Set<VisitId> = Set(),
}

// Summarizes a function for one parameter and state, whether or not any caller needs that.
pub fn Analysis.summarize(
  edit self,
  function: FunctionId,
  parameter: flow.Parameter,
  state: StateId,
) -> SummaryId {
  var parameters = Holders.nobody()
  parameters.set(parameter.slot, :yes)
  given = Given { protocol: parameter.protocol, state, parameters }
  summary = @summary_for(Entry { function, given })
  @settle()
  summary
}

fn Analysis.summary_for(edit self, entry: Entry) -> SummaryId {
  if @summary_ids.get(entry) is some(known) { return known }
  summary = @summaries.size
  @summaries.push(Summary {})
  @summary_ids[entry] = summary
  node = @graph.functions[entry.function].entry
  @work.admit(Visit {
    summary,
    node,
    object: entry.given.map(given => given.object()),
    arrival: none,
  })

  summary
}

fn Given.object(self) -> Object {
  Object { origin: :passed, protocol: @protocol, state: @state, holders: @parameters }
}

// Returns the exits that are known so far. The caller is stepped again whenever another is found,
// which is also how recursion is solved.
fn Analysis.consult(
  edit self,
  caller: VisitId,
  entry: Entry,
  is_doubted: Bool = false,
) -> Map<Exit, VisitId> {
  summary = @summary_for(entry)
  if not is_doubted { @summaries[summary].real_callers.add(caller) }
  @summaries[summary].callers.add(caller)
  @summaries[summary].exits
}

fn Analysis.add_exit(edit self, id: VisitId, exit: Exit) {
  edit summary = @summaries[@visit(id).summary]
  if summary.exits.has(exit) { return }
  summary.exits[exit] = id
  for caller in summary.callers.keys() { @work.wake(caller) }
}

fn Analysis.leave_function(
  edit self,
  id: VisitId,
  ending: Ending,
  returned: flow.Slot?,
  object: Object,
) {
  var leaving = Object { ..object, holders: Holders.nobody() }
  var exit = Exit { ending, state: object.state, is_doubted: object.is_doubted }
  if returned is some(slot) {
    exit.returned = object.holders.link(slot)
    leaving.holders.set(slot, exit.returned)
  }

  @check_abandoned(id, leaving)
  if exit.returned != :no or object.origin == :passed { @add_exit(id, exit) }
}

// Carries a visit past a helper that isn't given its object, and so can't change it.
fn Analysis.pass_by_helper(edit self, id: VisitId, call: flow.HelperCall) {
  for exit, _ in @consult(id, Entry { function: call.function }) {
    if exit.state is none {
      @advance(Arrival { from: id, ending: exit.ending }, @visit(id).object)
    }
  }
}

fn Analysis.receive_new_objects(edit self, id: VisitId, call: flow.HelperCall) {
  for exit, last in @consult(id, Entry { function: call.function }) {
    state = exit.state else continue
    @resume(id, call, exit, last, @new_object(id, @object_of(last).protocol, state))
  }
}

fn Analysis.call_helper(edit self, id: VisitId, call: flow.HelperCall, object: Object) {
  var parameters = Holders.nobody()
  for parameter, argument in call.arguments {
    parameters.set(parameter, rules.parameter_link(@weigh_reference(id, object, argument)))
  }

  if parameters.is_empty() { return @pass_by_helper(id, call) }
  is_merged = @rests_on_merging(id, object, call.arguments)
  given = Given { protocol: object.protocol, state: object.state, parameters }
  for exit, last in @consult(id, Entry { function: call.function, given }, object.is_doubted) {
    state = exit.state else panic("a given object is followed to every exit")
    @resume(id, call, exit, last, Object { ..object, state, is_merged })
  }
}

// Goes on in the caller with an object that has come out of a helper, at the visit `last`.
fn Analysis.resume(
  edit self,
  id: VisitId,
  call: flow.HelperCall,
  exit: Exit,
  last: VisitId,
  take object: Object,
) {
  if call.returned is some(slot) {
    object.holders.set(slot, result_link(call, object.holders, exit.returned))
  }

  if exit.is_doubted { object.is_doubted = true }
  if @object_of(last).is_merged { object.is_merged = true }
  @advance(Arrival { from: id, ending: exit.ending, helper_exit: last }, object)
}

// The caller's own paths show where its references are ambiguous, so a result stays marked only if
// the ambiguity came from further up.
fn result_link(call: flow.HelperCall, held_by: Holders, returned: Link) -> Link {
  is_inherited = call.arguments.any(slot => held_by.link(slot) == :ambiguous)
  if returned == :ambiguous and not is_inherited { :yes } else { returned }
}
