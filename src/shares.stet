// Decides whether the walk goes through the `share` nodes before a call, or skips them.
//
// Those nodes try each unknown flag as true and as false, so that the caller and the helper agree
// on it. But in a chain of helpers that hand many flags down, doing so in each summary would be
// nearly all the work, only for the values to be forgotten on the way in. So in a long walk, each
// call has a budget.
part of analysis

fn Analysis.prepare_call(edit self, id: VisitId, call_node: NodeId) {
  proved require @is_visit(id)
  spec visit = (old self).visit(id)
  spec here = (old self).node_of(id)
  claim @extends(old self) and @takes_one_way(visit, here, call_node)

  // Even past the limit, a value that's tried sometimes lasts. So a short walk tries them all.
  if @work.visits.size > @limits.short_walk_steps {
    // Skipping loses nothing if every value is known already.
    unknown_count = @count_unknown_shares(id)
    if unknown_count == 0 { return @skip_shares(id, call_node) }

    // Otherwise the caller and the helper may come to disagree, as if a flag had been forgotten.
    if not @pay_for_shares(id, call_node, unknown_count) {
      return @skip_shares(id, call_node, Caveats { has_forgotten_flag: true })
    }
  }

  @advance(Arrival { from: id, ending: :returns }, @visit(id).object)
}

fn Analysis.skip_shares(edit self, id: VisitId, call_node: NodeId, gained: Caveats = Caveats {}) {
  proved require @is_visit(id)
  claim @extends(old self) and @work.accounts_for(Visit { ..(old self).visit(id), node: call_node })

  @work.admit(Visit {
    ..@visit(id),
    node: call_node,
    arrival: Arrival { from: id, ending: :returns },
    caveats: @visit(id).caveats.union(gained),
  })
}

// Returns how many of the flags that a call shares may be either, at the visit that prepares for
// it.
fn Analysis.count_unknown_shares(self, id: VisitId) -> Int {
  var unknown = Set<flow.Flag>(), node = @node_of(id).successor()
  while @graph.nodes[node].operation is :share(flag) {
    if @visit(id).flags.value(flag) is none { unknown.add(flag) }
    node = @graph.nodes[node].successor()
  }

  unknown.size
}

// Returns whether the call's budget lets this visit try its unknown flags.
fn Analysis.pay_for_shares(edit self, id: VisitId, call_node: NodeId, unknown_count: Int) -> Bool {
  claim @extends(old self)

  :helper(call) = @graph.nodes[call_node].operation else panic("only a call is prepared for")
  (trail, inputs) = (@summary_of(id).trail, @known_inputs(id, call))
  site = ShareSite {
    family: @summary_of(id).family,
    call: @node_of(id).at,
    object: @visit(id).object,
    has_merged_aliases: @visit(id).caveats.has_merged_aliases,
  }

  @tallies.shares.get_or_insert(site, ShareBudget {}).pay(trail, inputs, unknown_count, @limits)
}

// A call has one budget for each object that comes to it, over all the summaries of a family. Paths
// whose aliases were merged have their own.
data ShareSite { family: FamilyId, call: Location, object: Object?, has_merged_aliases: Bool }

data ShareBudget {
  // Visits with these values may try the rest, even once it's spent.
  paid_for: InputSet = InputSet {},
  tried: Int = 0,  // Roughly how many combinations that has made.
  is_spent: Bool = false,
}

// Returns whether a visit that knows these inputs may try the others.
fn ShareBudget.pay(
  edit self,
  trail: TrailId?,
  inputs: Inputs,
  unknown_count: Int,
  limits: Limits,
) -> Bool {
  if @is_spent { return @paid_for.has(trail, inputs) }
  if @paid_for.add(trail, inputs) {
    is_too_many = flags.have_more_combinations(unknown_count, limits.combinations)
    @tried += if is_too_many { limits.crowded_share_cost } else { 2.pow(unknown_count) }

    // The same combination may have been counted twice, and a call within the limit has to stay
    // exact.
    @is_spent = @tried > limits.combinations and (is_too_many or @paid_for.is_crowded(limits))
  }

  true
}
