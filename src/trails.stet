// Tells apart the ways that objects come into a helper, which the helper itself can't see: which
// object it is, and its state and names in the callers. Too many flags are merged only among the
// paths of one trail, so a value that's the same on all of those is never forgotten.
//
// A helper is followed anew for each trail. So a first walk has none, and later ones have them for
// just the objects that met a fault after a flag was forgotten.
part of analysis

// A position in an analysis's map of trails.
type TrailId = Int

// A function calls a helper while it has an object in one state and under one set of names, or else
// to get one. `origin` is the call that gives the object, or the function's entry if it's passed
// in.
data Way { origin: NodeId, object: Object?, helper: FunctionId }

// Ways that have always passed the same values to the same helper needn't be told apart.
type Kind = Int

type Trail =
  | blank  // No caller's value is known, as in a row of `--summaries`.
  | making(Kind)  // A function waits for the object that the helper is to give.
  | holding(Kind, awaited_on: TrailId?)  // It has one of its own, which may become its result.
  | keeping(TrailId, StateId, Holders)  // It has one that it was passed, and doesn't hand it on.
  | handing(TrailId, Kind, root: TrailId)  // It hands that on, with values that go with its names.

// Returns the trail on which a visit enters a helper.
fn Analysis.trail_for(edit self, id: VisitId, call: flow.HelperCall, is_given: Bool) -> TrailId? {
  claim @extends(old self)

  own = @summaries[@visit(id).summary].trail
  is_passed = @visit(id).object?.origin == :passed
  if own is none and (is_passed or @watched.is_empty()) { return none }
  kind = @watched.get(@way_of(id, call.function))
  if own is none and kind is none { return none }
  if @known_inputs(id, call).all(value => value is none) { return @trail_id(:blank) }
  is_awaited = own is some(trail) and @trails.key_at(trail) is :making(_)
  object = @visit(id).object else {
    return if kind is some(it) and not is_awaited { @trail_id(:making(it)) } else { own }
  }

  if not is_passed {
    return @trail_id(:holding(try kind, if is_awaited { own } else { none }))
  }

  if not is_given {
    return @trail_id(:keeping(try own, object.state, object.holders))
  }

  key = (@summaries[@visit(id).summary].family, call.function, object.state)
  if kind is some(it) and it != @usual_kinds.get_or_insert(key, it) {
    @fork(try own, it)
  } else {
    own
  }
}

// Each optional alias in a chain of calls could double the trails, so only the first few count.
fn Analysis.fork(edit self, trail: TrailId, kind: Kind) -> TrailId {
  claim @extends(old self)

  root = if @trails.key_at(trail) is :handing(_, _, first) { first } else { trail }
  forked = Trail.handing(trail, kind, root)
  if not @trails.has(forked) {
    @fork_counts.increment(root)
    if @fork_counts[root] > @limits.forks { return trail }
  }

  @trail_id(forked)
}

fn Analysis.trail_id(edit self, take trail: Trail) -> TrailId {
  claim @extends(old self)

  @trails.get_or_insert(trail, @trails.size)
}

fn Analysis.way_of(self, id: VisitId, helper: FunctionId) -> Way {
  object = @visit(id).object else return Way { origin: @node_of(id).original, object: none, helper }
  origin = if object.origin is :local(maker, _) { maker } else { @function_of(id).entry }
  Way { origin, object, helper }
}

fn Analysis.function_of(self, id: VisitId) -> read flow.Function {
  @graph.functions[@summary_ids.key_at(@visit(id).summary).function]
}

// Returns the ways for another walk to watch, or none if that would tell no more apart than this
// one did. Kinds are only ever added or split, so the walks come to an end.
fn Analysis.ways_to_watch(self) -> Map<Way, Kind>? {
  suspects = @suspect_origins()
  if suspects.is_empty() or @has_one_way_in() { return none }
  var kinds = Map<(Kind?, List<Int>), Kind>(), watched = Map<Way, Kind>()
  for way, calls in @calls_by_way(suspects) {
    watched[way] = kinds.get_or_insert((@watched.get(way), calls.keys().sorted()), kinds.size)
  }

  if kinds.size > Set.of(@watched.values()).size { watched } else { none }
}

// Returns where the objects came from that meet a fault after a flag was forgotten.
fn Analysis.suspect_origins(self) -> Set<Location> {
  faulty = @faults.map(fault => fault.visit).filter(id => @visit(id).caveats.has_forgotten_flag)
  Set.of(@find_owners(faulty).roots.keys())
}

// Returns the values that each way has passed, before any was forgotten on the way in. Equal calls
// get the same number. It covers the ways that are watched already, the objects of these origins,
// and those that are passed in or might be returned, since they may be one of those.
fn Analysis.calls_by_way(self, origins: Set<Location>) -> Map<Way, Set<Int>> {
  var calls = Map.of(@watched.keys(), way => (way, Set<Int>()))
  var numbers = Map<(FunctionId, Inputs), Int>()
  for summary in @summaries {
    for id in summary.callers {
      :helper(call) = @node_of(id).operation else panic("only a helper has callers")
      way = @way_of(id, call.function)
      may_be_theirs = way.object is some(object)
        and (object.origin == :passed or @function_of(id).result == object.protocol)
      if may_be_theirs or calls.has(way) or origins.has(@graph.nodes[way.origin].at) {
        number = numbers.get_or_insert((call.function, @known_inputs(id, call)), numbers.size)
        calls.get_or_insert(way, Set()).add(number)
      }
    }
  }

  calls
}

// Returns whether there's nothing for trails to tell apart: no helper gives an object, and just one
// is held across calls, which is always passed down by its only name.
fn Analysis.has_one_way_in(self) -> Bool {
  var owned = Set<(Object, Bool)>()
  for entry, summary in @summary_ids {
    if @graph.functions[entry.function].result is not none { return false }
    for id in @summaries[summary].callers {
      object = @visit(id).object else continue
      if entry.given is none or object.holders.count() > 1 { return false }
      if object.origin != :passed { owned.add((object, @visit(id).caveats.has_merged_aliases)) }
    }
  }

  owned.size <= 1
}
