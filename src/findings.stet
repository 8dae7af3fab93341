// Picks the faults to report: one for each object and place, in the order of the source.
import ./analysis { Analysis, FaultKind }
import ./source { Location }
import ./worklist { SummaryId, VisitId }

pub data Finding {
  kind: FaultKind,
  at: Location,
  origin: Location,  // Where the object came from.
  // The helper calls that hand the object down to the faulty visit, outermost first.
  calls: List<VisitId>,
  visit: VisitId,
}

pub fn collect(analyzed: Analysis) -> List<Finding> {
  var found = Map<(Location, Location, FaultKind), Finding>()
  for fault in analyzed.faults {
    at = analyzed.node_of(fault.visit).at
    owners = find_owners(analyzed, fault.visit)
    for (owner, origin) in owners.roots {
      _ = found.get_or_insert_by((at, origin, fault.kind), () => Finding {
        kind: fault.kind,
        at,
        origin,
        calls: owners.calls(owner),
        visit: fault.visit,
      })
    }
  }

  // A doubt isn't worth a report where the object is abandoned anyway.
  found.values()
    .filter(
      each => each.kind != :uncertain_cleanup or not found.has((each.at, each.origin, :abandoned))
    )
    .sorted_by(finding => (finding.at, finding.origin))
}

// A fault in a helper is a fault of each object that some chain of calls hands down to it.
data Owners {
  // The visits where those chains begin, with their objects' origins.
  roots: List<(VisitId, Location)> = [],
  // For each call in a chain, the next call or else the faulty visit.
  next: Map<VisitId, VisitId> = Map(),
}

fn find_owners(analyzed: Analysis, faulty: VisitId) -> Owners {
  var owners = Owners {}, seen = Set<SummaryId>(), waiting = Deque<VisitId>()
  waiting.push_back(faulty)
  while waiting.pop_front() is some(id) {
    if analyzed.object_of(id).origin is :local(node, _) {
      owners.roots.push((id, analyzed.graph.nodes[node].at))
    } else if seen.add(analyzed.visit(id).summary) {
      for caller in analyzed.summaries[analyzed.visit(id).summary].real_callers {
        if caller == faulty or owners.next.has(caller) { continue }
        owners.next[caller] = id
        waiting.push_back(caller)
      }
    }
  }

  owners
}

fn Owners.calls(self, root: VisitId) -> List<VisitId> {
  var calls = List<VisitId>(), id = root
  while @next.get(id) is some(next) {
    calls.push(id)
    id = next
  }

  calls
}

// Returns whether paths were merged on the way, so that the one which is shown may be impossible.
pub fn Finding.is_approximate(self, analyzed: Analysis) -> Bool {
  (@calls + [@visit]).any(id => analyzed.object_of(id).is_merged)
}
