// Decides whether the program is worth walking again, and at which calls that walk starts trails.
//
// A fault that comes after a forgotten flag may be false, so its object is a suspect. The next walk
// gives each suspect a trail, which keeps the flags that go with it (see trails.stet). But 500
// callers that pass the same values shouldn't cost 500 trails, so this groups them by what they've
// passed.
part of analysis

// A function calls a helper while it has one object, in one state and under one set of names. If
// `object` is none, it calls the helper to get one. `origin` is the call that gives the object, or
// the function's entry if it was passed in.
data Situation { origin: NodeId, object: Object?, helper: FunctionId }

// Numbers a group of situations that, in every walk so far, have passed the same lists of values to
// the same helper. Keeping those apart would gain nothing, so they share their trails.
type Profile = Int

// Numbers a helper along with one list of values for it.
type CallNumber = Int

// Returns none if the visit's situation is of no concern to this walk, as all are in the first.
fn Analysis.profile_of(self, id: VisitId, helper: FunctionId) -> Profile? {
  if @trails.profiles.is_empty() { none } else { @trails.profiles.get(@situation_of(id, helper)) }
}

fn Analysis.situation_of(self, id: VisitId, helper: FunctionId) -> Situation {
  object = @visit(id).object
  origin = match object?.origin {
    none => @node_of(id).original
    some(:local(maker, _)) => maker
    some(:passed) => @function_of(id).entry
  }

  Situation { origin, object, helper }
}

// Returns the profiles for another walk, or none if that would tell no more apart than this one
// did. Profiles are only ever added or split, so the walks come to an end.
fn Analysis.finer_profiles(self) -> Map<Situation, Profile>? {
  suspects = @suspect_origins()
  if suspects.is_empty() or @has_one_way_in() { return none }

  // Two situations share a profile if they did before, and have made the same calls again.
  var groups = Map<(Profile?, List<CallNumber>), Profile>(), finer = Map<Situation, Profile>()
  for situation, calls in @calls_by_situation(suspects) {
    earlier = @trails.profiles.get(situation)
    finer[situation] = groups.get_or_insert((earlier, calls.keys().sorted()), groups.size)
  }

  if groups.size > Set.of(@trails.profiles.values()).size { finer } else { none }
}

// Returns where the objects came from that meet a fault after a flag was forgotten.
fn Analysis.suspect_origins(self) -> Set<Location> {
  faulty = @faults.map(fault => fault.visit).filter(id => @visit(id).caveats.has_forgotten_flag)
  Set.of(@find_owners(faulty).roots.keys())
}

// Returns the calls that were made in each situation that needs a profile, with the values that
// they had before any was forgotten on the way in.
fn Analysis.calls_by_situation(self, suspects: Set<Location>) -> Map<Situation, Set<CallNumber>> {
  // A situation that has had a profile always keeps one.
  var calls = Map.of(@trails.profiles.keys(), situation => (situation, Set<CallNumber>()))
  var numbers = Map<(FunctionId, Inputs), CallNumber>()
  for summary in @summaries {
    for id in summary.callers {
      :helper(call) = @node_of(id).operation else panic("only a helper has callers")
      situation = @situation_of(id, call.function)

      // An object that's passed in, or that may be returned, could be a caller's suspect.
      may_be_suspect = situation.object is some(object)
        and (object.origin == :passed or @function_of(id).result == object.protocol)
      if may_be_suspect or calls.has(situation) or suspects.has(@graph.nodes[situation.origin].at) {
        number = numbers.get_or_insert((call.function, @known_inputs(id, call)), numbers.size)
        calls.get_or_insert(situation, Set()).add(number)
      }
    }
  }

  calls
}

// Returns whether there's nothing for trails to tell apart: no helper gives an object, and just one
// is held across calls, which is always passed down by its only name. If its aliases were merged on
// some paths and not on others, that counts as two.
fn Analysis.has_one_way_in(self) -> Bool {
  var owned = Set<(Object, Bool)>()
  for entry, summary in @summary_ids {
    if @graph.functions[entry.function].result is not none { return false }
    for id in @summaries[summary].callers {
      object = @visit(id).object else continue
      if entry.given is none or object.holders.count() > 1 { return false }
      if object.origin != :passed { owned.add((object, @visit(id).caveats.has_merged_aliases)) }
    }
  }

  owned.size <= 1
}

fn Analysis.function_of(self, id: VisitId) -> read flow.Function {
  @graph.functions[@summary_ids.key_at(@visit(id).summary).function]
}
