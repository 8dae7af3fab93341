// Keeps a flag that goes with its object from being forgotten on the way into a helper.
//
//     if mine { f = File.open("new") } else { f = File.open("old") }
//     use(f, mine, a, b, c, d, e, g)
//
// Here `mine` is true on all the first object's paths, and false on all the second's. But `use`
// sees only an open file, so once the call has passed too many combinations, it would forget
// `mine`. A trail records what the helper can't see: which object its callers are following, and
// that object's state and names there. Values are merged only among the paths of one trail, so
// `mine` is kept.
//
// A helper is followed anew for each trail, which is costly. So the first walk has none, and
// profiles.stet chooses the calls at which a later walk starts them.
part of analysis

type Trail =
  // No value has come from the callers, so it doesn't matter who they are.
  | blank
  // A caller waits for the object that the helper is to return.
  | making(Profile)
  // A caller has an object of its own. If that may become its result, `awaited_on` is the trail of
  // the function that waits for it.
  | holding(Profile, awaited_on: TrailId?)
  // A caller was passed an object on that trail. It has it in this state and under these names, and
  // doesn't hand it to the helper.
  | keeping(TrailId, StateId, Holders)
  // A caller was passed an object on that trail, and hands it on with values that go with its
  // names. `root` is the trail that the object was on before any such fork.
  | handing(TrailId, Profile, root: TrailId)

// A position among the trails of one walk.
type TrailId = Int

// What one walk knows about trails.
data Trails {
  profiles: Map<Situation, Profile>,  // A trail can start or fork only in these situations.
  has_many_inputs: Bool,  // Some function's plain parameters can exceed the limit of combinations.
  ids: Map<Trail, TrailId> = Map(),
  first_profiles: Map<Handover, Profile> = Map(),
  fork_counts: Map<TrailId, Int> = Map(),  // For each root.
}

// A family of summaries hands the object that it was passed on to a helper, in one state.
data Handover { family: FamilyId, helper: FunctionId, state: StateId }

fn Trails.new(graph: Graph, limits: Limits, take profiles: Map<Situation, Profile>) -> Trails {
  has_many_inputs = graph.functions.any(
    each => flags.have_more_combinations(graph.nodes[each.entry].live.count(), limits.combinations)
  )

  Trails { profiles, has_many_inputs }
}

// Returns the trail on which a visit enters a helper, or none if it needs none. `is_given` says
// whether the call passes the visit's object.
fn Analysis.trail_for(edit self, id: VisitId, call: flow.HelperCall, is_given: Bool) -> TrailId? {
  claim @extends(old self)

  // Only an object's owner can start a trail for it, and only in a situation that has a profile.
  current = @summary_of(id).trail
  if current is none and @visit(id).object?.origin == :passed { return none }
  profile = @profile_of(id, call.function)
  if current is none and profile is none { return none }

  // A call that knows no values has none to lose, so all such calls can share their summaries. They
  // still need a trail, since the helper may tie flags of its own to the object.
  if @known_inputs(id, call).all(value => value is none) { return @trails.id_of(:blank) }

  // Otherwise, it depends on whether the caller has no object, its own, or one that it was passed.
  object = @visit(id).object else return @trails.for_new_object(current, profile)
  if object.origin != :passed {
    @trails.for_own_object(current, profile)
  } else if is_given {
    handover = Handover {
      family: @summary_of(id).family,
      helper: call.function,
      state: object.state,
    }

    @trails.for_handover(try current, profile, handover, @limits)
  } else {
    // The helper sees nothing of the object, so the trail has to carry its state and names.
    @trails.id_of(:keeping(try current, object.state, object.holders))
  }
}

// The caller has no object yet, and may get one from the helper. That will belong to the outermost
// caller that waits for it, so a trail on which one is waiting already goes on.
fn Trails.for_new_object(edit self, current: TrailId?, profile: Profile?) -> TrailId? {
  if profile is some(it) and not @is_awaited(current) { @id_of(:making(it)) } else { current }
}

// The caller made the object, so the trail that led to the caller says nothing about it, unless a
// function further up waits for it. Without a profile, the object needs no trail.
fn Trails.for_own_object(edit self, current: TrailId?, profile: Profile?) -> TrailId? {
  awaited_on = if @is_awaited(current) { current } else { none }
  @id_of(:holding(try profile, awaited_on))
}

// The trail already says whose object it is, and the helper sees its state. That leaves its names
// in the caller, which matter only if they come with different values. So the first profile that's
// met stays on the trail, and each other one forks from it.
fn Trails.for_handover(
  edit self,
  current: TrailId,
  profile: Profile?,
  handover: Handover,
  limits: Limits,
) -> TrailId {
  if profile is some(it) and it != @first_profiles.get_or_insert(handover, it) {
    @fork(current, it, limits)
  } else {
    current
  }
}

// Each optional alias in a chain of calls could double the trails. So once a root has forked too
// often, an object stays on the trail that it's on.
fn Trails.fork(edit self, current: TrailId, profile: Profile, limits: Limits) -> TrailId {
  root = if @ids.key_at(current) is :handing(_, _, first) { first } else { current }
  forked = Trail.handing(current, profile, root)
  if not @ids.has(forked) {
    @fork_counts.increment(root)
    if @fork_counts[root] > limits.forks { return current }
  }

  @id_of(forked)
}

// A row of `--summaries` has no owner to start its trail, and no later walk. So it starts on one
// whenever a helper's values might have to be merged.
fn Trails.for_row(edit self) -> TrailId? {
  if @has_many_inputs { @id_of(:blank) } else { none }
}

fn Trails.is_awaited(self, trail: TrailId?) -> Bool {
  trail is some(id) and @ids.key_at(id) is :making(_)
}

fn Trails.id_of(edit self, take trail: Trail) -> TrailId { @ids.get_or_insert(trail, @ids.size) }
