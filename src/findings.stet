// Picks the faults to report: one for each object and place, in the order of the source.
import ./analysis { Analysis, Fault, FaultKind }
import ./source { Location }
import ./worklist { SummaryId, VisitId }

pub data Finding {
  kind: FaultKind,
  at: Location,
  origin: Location,  // Where the object came from.
  // The helper calls that hand the object down to the faulty visit, outermost first.
  calls: List<VisitId>,
  visit: VisitId,
}

// Returns whether a chain of visits starts at a fault, and goes up through the calls that handed
// its object down, as far as the function that owns it.
spec fn leads_to_owner(analyzed: Analysis, faulty: VisitId, chain: [VisitId]) -> Bool {
  chain.first() == faulty
    and every i in 1..chain.size { is_handed_by(analyzed, chain[i - 1], chain[i]) }
}

spec fn is_handed_by(analyzed: Analysis, id: VisitId, caller: VisitId) -> Bool {
  visit = analyzed.work.visits.get(id) else return false
  visit.object?.origin == :passed and analyzed.has_caller(visit.summary, caller)
}

// Where a visit's own function got its object. It's none if that was passed in.
spec fn origin_of(analyzed: Analysis, id: VisitId) -> Location? {
  :local(node, _) = (try (try analyzed.work.visits.get(id)).object).origin else return none
  analyzed.graph.nodes.get(node)?.at
}

spec fn place_of(analyzed: Analysis, id: VisitId) -> Location? {
  analyzed.graph.nodes.get((try analyzed.work.visits.get(id)).node)?.at
}

// An abandoned object's report also stands for any doubt about it at the same place.
spec fn is_reported(findings: [Finding], kind: FaultKind, at: Location?, origin: Location) -> Bool {
  any each in findings {
    each.at == at
      and each.origin == origin
      and (each.kind == kind or (kind == :uncertain_cleanup and each.kind == :abandoned))
  }
}

pub fn collect(analyzed: Analysis) -> List<Finding> {
  // Each fault is reported at its place, for every object that can be handed down to it.
  claim every fault in analyzed.faults {
    every chain: List<VisitId> {
      if leads_to_owner(analyzed, fault.visit, chain)
          and origin_of(analyzed, chain[chain.size - 1]) is some(origin) {
        is_reported(result, fault.kind, place_of(analyzed, fault.visit), origin)
      }
    }
  }

  // Nothing else is reported.
  claim every each in result {
    analyzed.faults.has(Fault { kind: each.kind, visit: each.visit })
  }

  var found = Map<Key, Finding>()
  for done, fault in analyzed.faults {
    invariant is_filed(analyzed, found)
    invariant every earlier in analyzed.faults[..done] { is_covered(analyzed, earlier, found) }

    add_findings(edit found, analyzed, fault)
  }

  worth_reporting(found)
}

// A finding's place, its object's origin and its kind.
type Key = (Location, Location, FaultKind)

spec fn is_filed(analyzed: Analysis, found: Map<Key, Finding>) -> Bool {
  every key, each in found {
    key == (each.at, each.origin, each.kind)
      and analyzed.faults.has(Fault { kind: each.kind, visit: each.visit })
  }
}

spec fn is_covered(analyzed: Analysis, fault: Fault, found: Map<Key, Finding>) -> Bool {
  every chain: List<VisitId> {
    if leads_to_owner(analyzed, fault.visit, chain)
        and origin_of(analyzed, chain[chain.size - 1]) is some(origin) {
      place_of(analyzed, fault.visit) is some(at) and found.has((at, origin, fault.kind))
    }
  }
}

fn add_findings(edit found: Map<Key, Finding>, analyzed: Analysis, fault: Fault) {
  claim is_covered(analyzed, fault, found)
  claim every key: Key {
    if (old found).has(key) { found.has(key) }
  }

  claim if is_filed(analyzed, old found) and analyzed.faults.has(fault) {
    is_filed(analyzed, found)
  }

  at = analyzed.node_of(fault.visit).at
  owners = find_owners(analyzed, fault.visit)
  for (owner, origin) in owners.roots {
    key = (at, origin, fault.kind)
    finding = Finding {
      kind: fault.kind,
      at,
      origin,
      calls: owners.calls(owner),
      visit: fault.visit,
    }

    is_needless =
      found.get(key) is some(known) and known.weakness(analyzed) <= finding.weakness(analyzed)
    if not is_needless { found[key] = finding }
  }
}

// A doubt isn't worth a report where the object is abandoned anyway.
fn worth_reporting(found: Map<Key, Finding>) -> List<Finding> {
  claim if every key, each in found { key == (each.at, each.origin, each.kind) } {
    every key: Key {
      if found.has(key) { is_reported(result, key.2, key.0, key.1) }
    }
  }

  claim every each in result { found.values().has(each) }

  found.values()
    .filter(
      each => each.kind != :uncertain_cleanup or not found.has((each.at, each.origin, :abandoned))
    )
    .sorted_by(finding => (finding.at, finding.origin))
}

// A fault in a helper is a fault of each object that some chain of calls hands down to it.
data Owners {
  // The visits where those chains begin, with their objects' origins.
  roots: List<(VisitId, Location)> = [],
  // For each call in a chain, the next call or else the faulty visit.
  next: Map<VisitId, VisitId> = Map(),
}

fn find_owners(analyzed: Analysis, faulty: VisitId) -> Owners {
  claim every chain: List<VisitId> {
    if leads_to_owner(analyzed, faulty, chain)
        and origin_of(analyzed, chain[chain.size - 1]) is some(origin) {
      result.roots.has((chain[chain.size - 1], origin))
    }
  }

  var owners = Owners {}, seen = Set<SummaryId>(), reached: List<VisitId> = [faulty], done = 0
  while done < reached.size {
    invariant 0 <= done <= reached.size and reached.has(faulty)
    invariant every caller: VisitId {
      if owners.next.has(caller) { reached.has(caller) }
    }

    invariant every summary: SummaryId, caller: VisitId {
      if seen.has(summary) and analyzed.has_caller(summary, caller) { reached.has(caller) }
    }

    invariant every id in reached[..done] { is_traced(analyzed, id, owners.roots, seen) }

    id = reached[done]
    done += 1
    summary = analyzed.visit(id).summary
    if analyzed.object_of(id).origin is :local(node, _) {
      owners.roots.push((id, analyzed.graph.nodes[node].at))
    } else if seen.add(summary) {
      callers = analyzed.summaries[summary].callers.keys()
        .filter(caller => caller != faulty and not owners.next.has(caller))
        .sorted_by(caller => analyzed.object_of(caller).is_doubted)
      for caller in callers { owners.next[caller] = id }
      reached.extend(callers)
    }
  }

  prove every chain: List<VisitId> {
    if leads_to_owner(analyzed, faulty, chain) { reached.has(chain[chain.size - 1]) }
  } by {
    stays_within(analyzed, reached, chain, chain.size - 1)
  }

  owners
}

spec fn is_traced(
  analyzed: Analysis,
  id: VisitId,
  roots: [(VisitId, Location)],
  seen: Set<SummaryId>,
) -> Bool {
  visit = analyzed.work.visits.get(id) else return false
  if origin_of(analyzed, id) is some(origin) {
    roots.has((id, origin))
  } else {
    seen.has(visit.summary)
  }
}

// A chain can't leave a group of visits that has all the callers of each.
proof fn stays_within(analyzed: Analysis, group: [VisitId], chain: [VisitId], at: Int) {
  require 0 <= at < chain.size and group.has(chain[0])
  require every i in 1..chain.size { is_handed_by(analyzed, chain[i - 1], chain[i]) }
  require every id: VisitId, caller: VisitId {
    if group.has(id) and is_handed_by(analyzed, id, caller) { group.has(caller) }
  }

  claim group.has(chain[at])

  if at > 0 { stays_within(analyzed, group, chain, at - 1) }
}

fn Owners.calls(self, root: VisitId) -> List<VisitId> {
  var calls = List<VisitId>(), id = root
  while @next.get(id) is some(next) {
    calls.push(id)
    id = next
  }

  calls
}

// Returns whether its path has a call that doesn't count as finishing the object.
fn Finding.is_doubted(self, analyzed: Analysis) -> Bool {
  (@calls + [@visit]).any(id => analyzed.object_of(id).is_doubted)
}

// A path on which every call counts is the better one to show, and then one that forgot nothing.
fn Finding.weakness(self, analyzed: Analysis) -> (Bool, Bool) {
  (@is_doubted(analyzed), @is_guessed(analyzed))
}

// Returns whether its path has read a flag that was forgotten, and so may be impossible.
pub fn Finding.is_guessed(self, analyzed: Analysis) -> Bool { analyzed.visit(@visit).is_guessed }

// Returns whether aliases were merged on the way, so that the one which is shown may be impossible.
pub fn Finding.is_approximate(self, analyzed: Analysis) -> Bool {
  analyzed.object_of(@visit).is_merged or @calls.any(id => analyzed.call_rests_on_merging(id))
}
