// Chooses the values that a helper is followed with.
//
// A helper has a summary for each list of values that it's passed, so each flag could double the
// work. A call passes its values exactly until they come to more than the limit of combinations.
// From then on, a new list keeps only the values that have never varied on its trail (see
// trails.stet).
part of analysis

// What's known of a function's plain parameters. One that it never reads is left as either.
type Inputs = List<Bool?>

// Returns how a call enters its helper. `given` is none if it doesn't pass the visit's object. If
// it does, `gained` has the call's caveats.
fn Analysis.entry_for(
  edit self,
  id: VisitId,
  call: flow.HelperCall,
  given: Given?,
  gained: Caveats = Caveats {},
) -> Entry {
  proved require @is_visit(id)
  claim @extends(old self) and is_entry_for(result, (old self).visit(id), call, given)

  var inherited = @caveats_on_entry(id, given, gained)
  trail = @trail_for(id, call, is_given: given is not none)
  if @live_parameters(call.function).is_empty() {
    return Entry { function: call.function, given, trail, caveats: inherited }
  }

  exact = @known_inputs(id, call)
  object = @visit(id).object
  site = InputSite {
    call: @node_of(id).original,
    protocol: object?.protocol,
    state: object?.state,
    given,
  }

  inputs = @tallies.inputs.get_or_insert(site, InputCrowd {}).admit(trail, exact, @limits)
  if inputs != exact { inherited.has_forgotten_flag = true }
  Entry { function: call.function, given, inputs, trail, caveats: inherited }
}

// Returns the caveats that an object brings into a helper. Its merged aliases count only if they
// blur the parameters, so that it can otherwise share a summary with exact callers. A report finds
// them again among the calls that lead to its fault.
fn Analysis.caveats_on_entry(self, id: VisitId, given: Given?, gained: Caveats) -> Caveats {
  passed = given else return Caveats {}
  Caveats {
    has_merged_aliases: not passed.parameters.is_exact(),
    has_forgotten_flag: @caveats_after(id, gained).has_forgotten_flag,
  }
}

fn Analysis.known_inputs(self, id: VisitId, call: flow.HelperCall) -> Inputs {
  live = @live_parameters(call.function)
  known = @visit(id).flags
  List.filled_by(call.inputs.size, flag => if live.has(flag) {
    known.value_of(call.inputs[flag])
  } else {
    none
  })
}

fn Analysis.live_parameters(self, function: FunctionId) -> read BitSet {
  @graph.nodes[@graph.functions[function].entry].live
}

// A call's combinations are counted for each state of the object that's being followed, if there is
// one, and each way of passing it. All the summaries of the calling function count together.
data InputSite { call: NodeId, protocol: ProtocolId?, state: StateId?, given: Given? }

// What one site has passed so far.
data InputCrowd {
  exact: InputSet = InputSet {},  // These go on being passed exactly, even once it's full.
  is_full: Bool = false,
  unvaried: Map<TrailId?, Inputs> = Map(),  // The values that all the lists on a trail agree on.
}

// Returns the values to follow the helper with, in place of these.
fn InputCrowd.admit(edit self, trail: TrailId?, inputs: Inputs, limits: Limits) -> Inputs {
  claim result.size == inputs.size
    and every flag, value in result { value is none or value == inputs[flag] }

  edit unvaried = @unvaried.get_or_insert(trail, inputs)
  unvaried = List.filled_by(inputs.size, flag => if unvaried[flag] == inputs[flag] {
    inputs[flag]
  } else {
    none
  })

  if @is_full {
    return if @exact.has(trail, inputs) { inputs } else { unvaried }
  }

  // A few lists are cheap to keep apart, however many combinations they allow.
  if @exact.add(trail, inputs) {
    @is_full = @exact.size() > limits.combinations and @exact.is_crowded(limits)
  }

  inputs
}

// Lists of values, and the trails that each came on. One that's on several trails is counted once.
data InputSet { distinct: Set<Inputs> = Set(), on_trails: Set<(TrailId?, Inputs)> = Set() }

// Returns whether no trail has had these values before.
fn InputSet.add(edit self, trail: TrailId?, inputs: Inputs) -> Bool {
  @on_trails.add((trail, inputs))
  @distinct.add(inputs)
}

fn InputSet.has(self, trail: TrailId?, inputs: Inputs) -> Bool { @on_trails.has((trail, inputs)) }

fn InputSet.size(self) -> Int { @distinct.size }

// Returns whether the lists allow more than the limit of combinations, between them.
fn InputSet.is_crowded(self, limits: Limits) -> Bool {
  flags.is_crowded(@distinct.map(each => Flags.of(each)), limits.combinations)
}
