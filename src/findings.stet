// Picks the faults to report: one for each object and place, in the order of the source.
import ./analysis { Analysis, Fault, FaultKind }
import ./caveats { Caveats }
import ./source { Location }
import ./worklist { Origin, SummaryId, VisitId }

pub data Finding {
  kind: FaultKind,
  at: Location,
  origin: Location,  // Where the object came from.
  // The helper calls that hand the object down to the faulty visit, outermost first.
  calls: List<VisitId>,
  visit: VisitId,
}

// Returns whether a chain of visits starts at a fault, and goes up through the calls that handed
// its object down, as far as the function that owns it.
spec fn leads_to_owner(analyzed: Analysis, faulty: VisitId, chain: [VisitId]) -> Bool {
  chain.first() == faulty
    and every i in 1..chain.size { is_handed_by(analyzed, chain[i - 1], chain[i]) }
}

spec fn is_handed_by(analyzed: Analysis, id: VisitId, caller: VisitId) -> Bool {
  visit = analyzed.work.visits.get(id) else return false
  visit.object?.origin == :passed and analyzed.has_caller(visit.summary, caller)
}

// Where a visit's own function got its object. It's none if that was passed in.
spec fn origin_of(analyzed: Analysis, id: VisitId) -> Location? {
  :local(node, _) = (try (try analyzed.work.visits.get(id)).object).origin else return none
  analyzed.graph.nodes.get(node)?.at
}

spec fn place_of(analyzed: Analysis, id: VisitId) -> Location? {
  analyzed.graph.nodes.get((try analyzed.work.visits.get(id)).node)?.at
}

// An abandoned object's report also stands for any doubt about it at the same place.
spec fn is_reported(findings: [Finding], kind: FaultKind, at: Location?, origin: Location) -> Bool {
  any each in findings {
    each.at == at
      and each.origin == origin
      and (each.kind == kind or (kind == :uncertain_cleanup and each.kind == :abandoned))
  }
}

pub fn collect(analyzed: Analysis) -> List<Finding> {
  // Each fault is reported at its place, for every object that can be handed down to it.
  claim every fault in analyzed.faults {
    every chain: List<VisitId> {
      if leads_to_owner(analyzed, fault.visit, chain)
          and origin_of(analyzed, chain[chain.size - 1]) is some(origin) {
        is_reported(result, fault.kind, place_of(analyzed, fault.visit), origin)
      }
    }
  }

  // Nothing else is reported.
  claim every each in result {
    analyzed.faults.has(Fault { kind: each.kind, visit: each.visit })
  }

  // A helper that's followed in many ways has as many faults at one place, with mostly the same
  // callers. So those are traced together.
  var found = Map<Key, Finding>()
  places = by_place(analyzed)
  for (at, kind), faulty in places {
    invariant is_filed(analyzed, found)
    invariant every place, visits in places {
      _rest.has(place)
        or every visit in visits { is_covered(analyzed, Fault { kind: place.1, visit }, found) }
    }

    add_findings(edit found, analyzed, at, kind, faulty)
  }

  worth_reporting(found)
}

fn by_place(analyzed: Analysis) -> Map<(Location, FaultKind), List<VisitId>> {
  claim every fault in analyzed.faults {
    place_of(analyzed, fault.visit) is some(at)
      and result.get((at, fault.kind)) is some(visits)
      and visits.has(fault.visit)
  }

  claim every place, visits in result { are_faulty(analyzed, place.0, place.1, visits) }

  var places = Map<(Location, FaultKind), List<VisitId>>()
  for fault in analyzed.faults {
    places.get_or_insert((analyzed.node_of(fault.visit).at, fault.kind), []).push(fault.visit)
  }

  places
}

spec fn are_faulty(analyzed: Analysis, at: Location, kind: FaultKind, visits: [VisitId]) -> Bool {
  every visit in visits {
    analyzed.faults.has(Fault { kind, visit }) and place_of(analyzed, visit) == at
  }
}

// A finding's place, its object's origin and its kind.
type Key = (Location, Location, FaultKind)

spec fn is_filed(analyzed: Analysis, found: Map<Key, Finding>) -> Bool {
  every key, each in found {
    key == (each.at, each.origin, each.kind)
      and analyzed.faults.has(Fault { kind: each.kind, visit: each.visit })
  }
}

spec fn is_covered(analyzed: Analysis, fault: Fault, found: Map<Key, Finding>) -> Bool {
  every chain: List<VisitId> {
    if leads_to_owner(analyzed, fault.visit, chain)
        and origin_of(analyzed, chain[chain.size - 1]) is some(origin) {
      place_of(analyzed, fault.visit) is some(at) and found.has((at, origin, fault.kind))
    }
  }
}

fn add_findings(
  edit found: Map<Key, Finding>,
  analyzed: Analysis,
  at: Location,
  kind: FaultKind,
  faulty: [VisitId],
) {
  proved require are_faulty(analyzed, at, kind, faulty)
  claim every visit in faulty { is_covered(analyzed, Fault { kind, visit }, found) }
  claim every key: Key {
    if (old found).has(key) { found.has(key) }
  }

  claim if is_filed(analyzed, old found) { is_filed(analyzed, found) }

  owners = find_owners(analyzed, faulty)
  for origin, root in owners.roots {
    found[(at, origin, kind)] = Finding {
      kind,
      at,
      origin,
      calls: owners.calls(root.visit),
      visit: root.faulty,
    }
  }
}

// A doubt isn't worth a report where the object is abandoned anyway.
fn worth_reporting(found: Map<Key, Finding>) -> List<Finding> {
  claim if every key, each in found { key == (each.at, each.origin, each.kind) } {
    every key: Key {
      if found.has(key) { is_reported(result, key.2, key.0, key.1) }
    }
  }

  claim every each in result { found.values().has(each) }

  found.values()
    .filter(
      each => each.kind != :uncertain_cleanup or not found.has((each.at, each.origin, :abandoned))
    )
    .sorted_by(finding => (finding.at, finding.origin))
}

// Returns where the objects came from that meet a fault after a flag was forgotten.
pub fn origins_of_guesses(analyzed: Analysis) -> Set<Location> {
  guesses = analyzed.faults
    .map(fault => fault.visit)
    .filter(id => analyzed.visit(id).caveats.has_forgotten_flag)
  Set.of(find_owners(analyzed, guesses).roots.keys())
}

// A visit from which a chain of calls hands an object down to a faulty one. Leads are followed in
// the order of these fields: a path on which every call counts is the better one to show, then one
// that forgot nothing, and then the first that was found.
data Lead {
  is_doubted: Bool,
  has_forgotten_flag: Bool,
  rank: (Int, Int),
  visit: VisitId,
  faulty: VisitId,
}

Lead is Ordered

// A fault in a helper is a fault of each object that some chain of calls hands down to it.
data Owners {
  // For each of those objects' origins, where its best chain begins.
  roots: Map<Location, Lead> = Map(),
  // For each call in a chain, the next call or else the faulty visit.
  next: Map<VisitId, VisitId> = Map(),
}

// Visits to one summary lead to the same owners, if their objects have one origin. They're also as
// good to show, if both or neither are doubted.
type Role = (SummaryId, Origin, Bool)

fn role_of(analyzed: Analysis, id: VisitId) -> Role? {
  visit = try analyzed.work.visits.get(id)
  object = try visit.object
  (visit.summary, object.origin, object.is_doubted)
}

fn find_owners(analyzed: Analysis, faulty: [VisitId]) -> Owners {
  claim every visit in faulty {
    every chain: List<VisitId> {
      if leads_to_owner(analyzed, visit, chain)
          and origin_of(analyzed, chain[chain.size - 1]) is some(origin) {
        result.roots.has(origin)
      }
    }
  }

  claim every _, root in result.roots { faulty.has(root.faulty) }

  var owners = Owners {}, seen = Set<SummaryId>(), met = Set<Role?>(), waiting = Heap<Lead>()
  for position, id in faulty {
    invariant every each in faulty[..position] { is_waiting(analyzed, waiting, each) }
    invariant every each in waiting.items() { faulty.has(each.faulty) }

    lead = Lead {
      is_doubted: analyzed.object_of(id).is_doubted,
      has_forgotten_flag: analyzed.visit(id).caveats.has_forgotten_flag,
      rank: (position, 0),
      visit: id,
      faulty: id,
    }

    waiting.push(lead, (a, b) => a < b)
  }

  while waiting.pop((a, b) => a < b) is some(lead) {
    // Each fault, and each call of a summary that has been seen, is traced or is waiting to be.
    invariant every id: VisitId {
      if faulty.has(id) or met.has(role_of(analyzed, id)) {
        is_traced(analyzed, id, owners.roots, seen) or is_waiting(analyzed, waiting, id)
      }
    }

    invariant every each: SummaryId, caller: VisitId {
      if seen.has(each) and analyzed.has_caller(each, caller) { met.has(role_of(analyzed, caller)) }
    }

    invariant every each in waiting.items() { faulty.has(each.faulty) }

    summary = analyzed.visit(lead.visit).summary
    if analyzed.object_of(lead.visit).origin is :local(node, _) {
      _ = owners.roots.get_or_insert(analyzed.graph.nodes[node].at, lead)
    } else if seen.add(summary) {
      follow_callers(analyzed, lead, edit met, edit owners.next, edit waiting)
    }
  }

  prove every visit: VisitId, chain: List<VisitId> {
    if faulty.has(visit) and leads_to_owner(analyzed, visit, chain) {
      is_traced(analyzed, chain[chain.size - 1], owners.roots, seen)
    }
  } by {
    stays_traced(analyzed, owners.roots, seen, chain, chain.size - 1)
  }

  owners
}

fn follow_callers(
  analyzed: Analysis,
  lead: Lead,
  edit met: Set<Role?>,
  edit next: Map<VisitId, VisitId>,
  edit waiting: Heap<Lead>,
) {
  claim every id: VisitId {
    if (old met).has(role_of(analyzed, id))
        or analyzed.has_caller(analyzed.visit(lead.visit).summary, id) {
      met.has(role_of(analyzed, id))
    }
  }

  claim every id: VisitId {
    if is_waiting(analyzed, old waiting, id)
        or (met.has(role_of(analyzed, id)) and not (old met).has(role_of(analyzed, id))) {
      is_waiting(analyzed, waiting, id)
    }
  }

  claim every each in waiting.items() {
    each.faulty == lead.faulty or (old waiting).items().has(each)
  }

  callers = analyzed.summaries[analyzed.visit(lead.visit).summary].callers
  for caller in callers {
    invariant met.has_all(old met)
      and every id in callers { _rest.has(id) or met.has(role_of(analyzed, id)) }

    if not met.add(role_of(analyzed, caller)) { continue }
    next[caller] = lead.visit
    is_doubted = lead.is_doubted or analyzed.object_of(caller).is_doubted
    rank = (lead.rank.0, next.size)
    waiting.push(Lead { ..lead, is_doubted, rank, visit: caller }, (a, b) => a < b)
  }
}

spec fn is_waiting(analyzed: Analysis, waiting: Heap<Lead>, id: VisitId) -> Bool {
  any each in waiting.items() { role_of(analyzed, each.visit) == role_of(analyzed, id) }
}

spec fn is_traced(
  analyzed: Analysis,
  id: VisitId,
  roots: Map<Location, Lead>,
  seen: Set<SummaryId>,
) -> Bool {
  visit = analyzed.work.visits.get(id) else return false
  if origin_of(analyzed, id) is some(origin) { roots.has(origin) } else { seen.has(visit.summary) }
}

// A chain can't leave the traced visits, once those include all the callers of each.
proof fn stays_traced(
  analyzed: Analysis,
  roots: Map<Location, Lead>,
  seen: Set<SummaryId>,
  chain: [VisitId],
  at: Int,
) {
  require 0 <= at < chain.size and is_traced(analyzed, chain[0], roots, seen)
  require every i in 1..chain.size { is_handed_by(analyzed, chain[i - 1], chain[i]) }
  require every summary: SummaryId, caller: VisitId {
    if seen.has(summary) and analyzed.has_caller(summary, caller) {
      is_traced(analyzed, caller, roots, seen)
    }
  }

  claim is_traced(analyzed, chain[at], roots, seen)

  if at > 0 { stays_traced(analyzed, roots, seen, chain, at - 1) }
}

fn Owners.calls(self, root: VisitId) -> List<VisitId> {
  var calls = List<VisitId>(), id = root
  while @next.get(id) is some(next) {
    calls.push(id)
    id = next
  }

  calls
}

// Returns why the path that's shown may be impossible. A forgotten flag goes into a helper along
// with the object, but merged aliases have to be looked for in each call that hands it down.
pub fn Finding.caveats(self, analyzed: Analysis) -> Caveats {
  has_merged_aliases = @calls.any(id => analyzed.caveats_of_call(id).has_merged_aliases)
  analyzed.visit(@visit).caveats.union(Caveats { has_merged_aliases })
}
