// Picks the faults to report: one for each object and place, in the order of the source.
import ./analysis { Analysis, Fault, FaultKind }
import ./caveats { Caveats }
import ./source { Location }
import ./worklist { VisitId }

pub data Finding {
  kind: FaultKind,
  at: Location,
  origin: Location,  // Where the object came from.
  // The helper calls that hand the object down to the faulty visit, outermost first.
  calls: List<VisitId>,
  visit: VisitId,
}

spec fn place_of(analyzed: Analysis, id: VisitId) -> Location? {
  analyzed.graph.nodes.get((try analyzed.work.visits.get(id)).node)?.at
}

// An abandoned object's report also stands for any doubt about it at the same place.
spec fn is_reported(findings: [Finding], kind: FaultKind, at: Location?, origin: Location) -> Bool {
  any each in findings {
    each.at == at
      and each.origin == origin
      and (each.kind == kind or (kind == :uncertain_cleanup and each.kind == :abandoned))
  }
}

pub fn collect(analyzed: Analysis) -> List<Finding> {
  // Each fault is reported at its place, for every object that can be handed down to it.
  claim every fault in analyzed.faults {
    every chain: List<VisitId> {
      if analyzed.leads_to_owner(fault.visit, chain)
          and analyzed.origin_of(chain[chain.size - 1]) is some(origin) {
        is_reported(result, fault.kind, place_of(analyzed, fault.visit), origin)
      }
    }
  }

  // Nothing else is reported.
  claim every each in result {
    analyzed.faults.has(Fault { kind: each.kind, visit: each.visit })
  }

  // A helper that's followed in many ways has as many faults at one place, with mostly the same
  // callers. So those are traced together.
  var found = Map<Key, Finding>()
  places = by_place(analyzed)
  for Place { at, kind }, faulty in places {
    invariant is_filed(analyzed, found)
    invariant every place, visits in places {
      _rest.has(place) or every visit in visits {
        is_covered(analyzed, Fault { kind: place.kind, visit }, found)
      }
    }

    add_findings(edit found, analyzed, at, kind, faulty)
  }

  worth_reporting(found)
}

// Where faults of one kind happen.
data Place { at: Location, kind: FaultKind }

fn by_place(analyzed: Analysis) -> Map<Place, List<VisitId>> {
  claim every fault in analyzed.faults {
    place_of(analyzed, fault.visit) is some(at)
      and result.get(Place { at, kind: fault.kind }) is some(visits)
      and visits.has(fault.visit)
  }

  claim every place, visits in result { are_faulty(analyzed, place.at, place.kind, visits) }

  var places = Map<Place, List<VisitId>>()
  for fault in analyzed.faults {
    place = Place { at: analyzed.node_of(fault.visit).at, kind: fault.kind }
    places.get_or_insert(place, []).push(fault.visit)
  }

  places
}

spec fn are_faulty(analyzed: Analysis, at: Location, kind: FaultKind, visits: [VisitId]) -> Bool {
  every visit in visits {
    analyzed.faults.has(Fault { kind, visit }) and place_of(analyzed, visit) == at
  }
}

// There's one finding for each key.
data Key { at: Location, origin: Location, kind: FaultKind }

spec fn is_filed(analyzed: Analysis, found: Map<Key, Finding>) -> Bool {
  every key, each in found {
    key == Key { at: each.at, origin: each.origin, kind: each.kind }
      and analyzed.faults.has(Fault { kind: each.kind, visit: each.visit })
  }
}

spec fn is_covered(analyzed: Analysis, fault: Fault, found: Map<Key, Finding>) -> Bool {
  every chain: List<VisitId> {
    if analyzed.leads_to_owner(fault.visit, chain)
        and analyzed.origin_of(chain[chain.size - 1]) is some(origin) {
      place_of(analyzed, fault.visit) is some(at)
        and found.has(Key { at, origin, kind: fault.kind })
    }
  }
}

fn add_findings(
  edit found: Map<Key, Finding>,
  analyzed: Analysis,
  at: Location,
  kind: FaultKind,
  faulty: [VisitId],
) {
  proved require are_faulty(analyzed, at, kind, faulty)
  claim every visit in faulty { is_covered(analyzed, Fault { kind, visit }, found) }
  claim every key: Key {
    if (old found).has(key) { found.has(key) }
  }

  claim if is_filed(analyzed, old found) { is_filed(analyzed, found) }

  owners = analyzed.find_owners(faulty)
  for origin, root in owners.roots {
    found[Key { at, origin, kind }] = Finding {
      kind,
      at,
      origin,
      calls: owners.calls_from(root.visit),
      visit: root.faulty,
    }
  }
}

// A doubt isn't worth a report where the object is abandoned anyway.
fn worth_reporting(found: Map<Key, Finding>) -> List<Finding> {
  claim if every key, each in found {
    key == Key { at: each.at, origin: each.origin, kind: each.kind }
  } {
    every key: Key {
      if found.has(key) { is_reported(result, key.kind, key.at, key.origin) }
    }
  }

  claim every each in result { found.values().has(each) }

  found.values()
    .filter(
      each => each.kind != :uncertain_cleanup
        or not found.has(Key { at: each.at, origin: each.origin, kind: :abandoned })
    )
    .sorted_by(finding => (finding.at, finding.origin))
}

// Returns why the path that's shown may be impossible. A forgotten flag goes into a helper along
// with the object, but merged aliases have to be looked for in each call that hands it down.
pub fn Finding.caveats(self, analyzed: Analysis) -> Caveats {
  has_merged_aliases = @calls.any(id => analyzed.caveats_of_call(id).has_merged_aliases)
  analyzed.visit(@visit).caveats.union(Caveats { has_merged_aliases })
}
