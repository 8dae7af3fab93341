// Chooses the values that a helper is followed with, and bounds how many combinations there are.
part of analysis

// What's known of a function's plain parameters. One that it never reads is left as either.
type Inputs = List<Bool?>

// Bounds how many different inputs one call is followed with, over all the summaries of its own
// function. It's never spent on inputs that have no more than the limit of combinations.
data Budget {
  granted: Set<(TrailId?, Inputs)> = Set(),
  counted: Set<Inputs> = Set(),
  cost: Int = 0,
  is_spent: Bool = false,
}

// The values that one call has passed, and those that were always the same on each trail.
data InputCrowd { exact: Budget = Budget {}, shared: Map<TrailId?, Inputs> = Map() }

// `tried` says how many flags will be tried as true and as false.
fn Budget.grants(edit self, trail: TrailId?, inputs: Inputs, tried: Int, limits: Limits) -> Bool {
  if @is_spent { return @granted.has((trail, inputs)) }
  @granted.add((trail, inputs))
  if not @counted.add(inputs) { return true }

  // Too many flags are merged as they're tried, which leaves only some of their combinations.
  limit = limits.combinations
  is_too_many = flags.have_more_combinations(tried, limit)
  @cost += if is_too_many { limits.crowded_share_cost } else { 2.pow(tried) }
  @is_spent =
    @cost > limit and (is_too_many or flags.is_crowded(@counted.map(each => Flags.of(each)), limit))
  true
}

// Goes on to a call, either by trying both values of each flag that it shares, or straight there.
// In a chain of helpers that hand many flags down, trying them again in each summary would be
// nearly all the work, only for the values to be forgotten on the way in.
fn Analysis.prepare_call(edit self, id: VisitId, call_node: NodeId) {
  proved require @is_visit(id)
  spec visit = (old self).visit(id)
  spec here = (old self).node_of(id)
  claim @extends(old self) and @takes_one_way(visit, here, call_node)

  // Even past the limit, a value that's tried sometimes lasts. So a short walk tries them all.
  if @work.visits.size > @limits.short_walk_steps {
    unknown = @count_unknown_shares(id)
    if unknown == 0 { return @skip_shares(id, call_node) }
    :helper(call) = @graph.nodes[call_node].operation else panic("only a call is prepared for")
    key = (
      @summaries[@visit(id).summary].family,
      @node_of(id).at,
      copy @visit(id).object,
      @visit(id).caveats.has_merged_aliases,
    )
    (trail, inputs) = (@summaries[@visit(id).summary].trail, @known_inputs(id, call))
    if not @trials.get_or_insert(key, Budget {}).grants(trail, inputs, unknown, @limits) {
      return @skip_shares(id, call_node, Caveats { has_forgotten_flag: true })
    }
  }

  @advance(Arrival { from: id, ending: :returns }, @visit(id).object)
}

fn Analysis.skip_shares(edit self, id: VisitId, call_node: NodeId, gained: Caveats = Caveats {}) {
  proved require @is_visit(id)
  claim @extends(old self) and @work.accounts_for(Visit { ..(old self).visit(id), node: call_node })

  @work.admit(Visit {
    ..@visit(id),
    node: call_node,
    arrival: Arrival { from: id, ending: :returns },
    caveats: @visit(id).caveats.union(gained),
  })
}

// Returns how many of the flags that a call shares may be either, at the visit that prepares for
// it.
fn Analysis.count_unknown_shares(self, id: VisitId) -> Int {
  var unknown = Set<flow.Flag>(), node = @node_of(id).successor()
  while @graph.nodes[node].operation is :share(flag) {
    if @visit(id).flags.value(flag) is none { unknown.add(flag) }
    node = @graph.nodes[node].successor()
  }

  unknown.size
}

// Returns how a call enters its helper. `given` is none if it doesn't pass the visit's object.
fn Analysis.entry_for(edit self, id: VisitId, call: flow.HelperCall, given: Given?) -> Entry {
  proved require @is_visit(id)
  claim @extends(old self) and is_entry_for(result, (old self).visit(id), call, given)

  // The caller's merged aliases stay behind, unless they blur the parameters, so that it can share
  // a summary with exact callers. A report finds them again among the calls that lead to its fault.
  var inherited = Caveats {
    has_merged_aliases: given is some(it) and not it.parameters.is_exact(),
    has_forgotten_flag: given is not none and @caveats_of_call(id).has_forgotten_flag,
  }

  trail = @trail_for(id, call, is_given: given is not none)
  if @live_parameters(call.function).is_empty() {
    return Entry { function: call.function, given, trail, caveats: inherited }
  }

  exact = @known_inputs(id, call)
  object = @visit(id).object
  key = (@node_of(id).original, object?.protocol, object?.state, given)
  inputs = @input_crowds.get_or_insert(key, InputCrowd {}).admit(trail, exact, @limits)
  if inputs != exact { inherited.has_forgotten_flag = true }
  Entry { function: call.function, given, inputs, trail, caveats: inherited }
}

fn Analysis.known_inputs(self, id: VisitId, call: flow.HelperCall) -> Inputs {
  live = @live_parameters(call.function)
  known = @visit(id).flags
  List.filled_by(call.inputs.size, flag => if live.has(flag) {
    known.value_of(call.inputs[flag])
  } else {
    none
  })
}

// Returns the values to follow a helper with. Once a call has passed too many combinations, the
// later ones keep only the values that all of their trail have had.
fn InputCrowd.admit(edit self, trail: TrailId?, inputs: Inputs, limits: Limits) -> Inputs {
  claim result.size == inputs.size
    and every flag, value in result { value is none or value == inputs[flag] }

  edit shared = @shared.get_or_insert(trail, inputs)
  shared = List.filled_by(inputs.size, flag => if shared[flag] == inputs[flag] {
    inputs[flag]
  } else {
    none
  })

  if @exact.grants(trail, inputs, 0, limits) { inputs } else { shared }
}

fn Analysis.live_parameters(self, function: FunctionId) -> read BitSet {
  @graph.nodes[@graph.functions[function].entry].live
}
