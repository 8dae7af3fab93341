// Picks the faults to report: one for each object and place, in the order of the source.
import ./analysis { Analysis, FaultKind, VisitId }
import ./source { Location }

pub data Finding {
  kind: FaultKind,
  at: Location,
  origin: Location,  // Where the object came from.
  visit: VisitId,
}

pub fn collect(analyzed: Analysis) -> List<Finding> {
  var found = Map<(Location, Location, FaultKind), Finding>()
  for fault in analyzed.faults {
    finding = Finding {
      kind: fault.kind,
      at: analyzed.node_of(fault.visit).at,
      origin: analyzed.graph.nodes[analyzed.object_of(fault.visit).origin].at,
      visit: fault.visit,
    }

    _ = found.get_or_insert((finding.at, finding.origin, finding.kind), finding)
  }

  found.values().sorted_by(finding => (finding.at, finding.origin))
}
