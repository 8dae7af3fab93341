// Traces a fault in a helper up through the calls that handed its object down, to each function
// that owns such an object.
part of analysis

// A visit from which a chain of calls hands an object down to a faulty one. Leads are followed in
// the order of these fields: a path on which every call counts is the better one to show, then one
// that forgot nothing, and then the first that was found.
pub data Lead {
  is_doubted: Bool,
  has_forgotten_flag: Bool,
  fault_number: Int,  // The position of `faulty` among the visits that are being traced.
  call_number: Int,   // The calls are numbered from 1 as they're met. It's 0 for the fault itself.
  visit: VisitId,
  faulty: VisitId,
}

Lead is Ordered

// A fault in a helper is a fault of each object that some chain of calls hands down to it.
pub data Owners {
  // For each of those objects' origins, where its best chain begins.
  roots: Map<Location, Lead> = Map(),
  // For each call in a chain, the next call or else the faulty visit.
  next: Map<VisitId, VisitId> = Map(),
}

// Visits to one summary lead to the same owners, if their objects have one origin. They're also as
// good to show, if both or neither are doubted.
data Role { summary: SummaryId, origin: Origin, is_doubted: Bool }

fn Analysis.role_of(self, id: VisitId) -> Role? {
  visit = try @work.visits.get(id)
  object = try visit.object
  Role { summary: visit.summary, origin: object.origin, is_doubted: object.is_doubted }
}

// Returns whether a chain of visits starts at a fault, and goes up through the calls that handed
// its object down, as far as the function that owns it.
pub spec fn Analysis.leads_to_owner(self, faulty: VisitId, chain: [VisitId]) -> Bool {
  chain.first() == faulty and every i in 1..chain.size { @is_handed_by(chain[i - 1], chain[i]) }
}

spec fn Analysis.is_handed_by(self, id: VisitId, caller: VisitId) -> Bool {
  visit = @work.visits.get(id) else return false
  visit.object?.origin == :passed and @has_caller(visit.summary, caller)
}

// Where a visit's own function got its object. It's none if that was passed in.
pub spec fn Analysis.origin_of(self, id: VisitId) -> Location? {
  :local(node, _) = (try (try @work.visits.get(id)).object).origin else return none
  @graph.nodes.get(node)?.at
}

pub fn Analysis.find_owners(self, faulty: [VisitId]) -> Owners {
  claim every visit in faulty {
    every chain: List<VisitId> {
      if @leads_to_owner(visit, chain) and @origin_of(chain[chain.size - 1]) is some(origin) {
        result.roots.has(origin)
      }
    }
  }

  claim every _, root in result.roots { faulty.has(root.faulty) }

  var owners = Owners {}, seen = Set<SummaryId>(), met = Set<Role?>(), waiting = Heap<Lead>()
  for position, id in faulty {
    invariant every each in faulty[..position] { @is_waiting(waiting, each) }
    invariant every each in waiting.items() { faulty.has(each.faulty) }

    lead = Lead {
      is_doubted: @object_of(id).is_doubted,
      has_forgotten_flag: @visit(id).caveats.has_forgotten_flag,
      fault_number: position,
      call_number: 0,
      visit: id,
      faulty: id,
    }

    waiting.push(lead, (a, b) => a < b)
  }

  while waiting.pop((a, b) => a < b) is some(lead) {
    // Each fault, and each call of a summary that has been seen, is traced or is waiting to be.
    invariant every id: VisitId {
      if faulty.has(id) or met.has(@role_of(id)) {
        @is_traced(id, owners.roots, seen) or @is_waiting(waiting, id)
      }
    }

    invariant every each: SummaryId, caller: VisitId {
      if seen.has(each) and @has_caller(each, caller) { met.has(@role_of(caller)) }
    }

    invariant every each in waiting.items() { faulty.has(each.faulty) }

    summary = @visit(lead.visit).summary
    if @object_of(lead.visit).origin is :local(node, _) {
      _ = owners.roots.get_or_insert(@graph.nodes[node].at, lead)
    } else if seen.add(summary) {
      @follow_callers(lead, edit met, edit owners.next, edit waiting)
    }
  }

  prove every visit: VisitId, chain: List<VisitId> {
    if faulty.has(visit) and @leads_to_owner(visit, chain) {
      @is_traced(chain[chain.size - 1], owners.roots, seen)
    }
  } by {
    stays_traced(self, owners.roots, seen, chain, chain.size - 1)
  }

  owners
}

fn Analysis.follow_callers(
  self,
  lead: Lead,
  edit met: Set<Role?>,
  edit next: Map<VisitId, VisitId>,
  edit waiting: Heap<Lead>,
) {
  claim every id: VisitId {
    if (old met).has(@role_of(id)) or @has_caller(@visit(lead.visit).summary, id) {
      met.has(@role_of(id))
    }
  }

  claim every id: VisitId {
    if @is_waiting(old waiting, id) or (met.has(@role_of(id)) and not (old met).has(@role_of(id))) {
      @is_waiting(waiting, id)
    }
  }

  claim every each in waiting.items() {
    each.faulty == lead.faulty or (old waiting).items().has(each)
  }

  callers = @summaries[@visit(lead.visit).summary].callers
  for caller in callers {
    invariant met.has_all(old met)
      and every id in callers { _rest.has(id) or met.has(@role_of(id)) }

    if not met.add(@role_of(caller)) { continue }
    next[caller] = lead.visit
    is_doubted = lead.is_doubted or @object_of(caller).is_doubted
    waiting.push(
      Lead { ..lead, is_doubted, call_number: next.size, visit: caller },
      (a, b) => a < b,
    )
  }
}

spec fn Analysis.is_waiting(self, waiting: Heap<Lead>, id: VisitId) -> Bool {
  any each in waiting.items() { @role_of(each.visit) == @role_of(id) }
}

spec fn Analysis.is_traced(
  self,
  id: VisitId,
  roots: Map<Location, Lead>,
  seen: Set<SummaryId>,
) -> Bool {
  visit = @work.visits.get(id) else return false
  if @origin_of(id) is some(origin) { roots.has(origin) } else { seen.has(visit.summary) }
}

// A chain can't leave the traced visits, once those include all the callers of each.
proof fn stays_traced(
  analyzed: Analysis,
  roots: Map<Location, Lead>,
  seen: Set<SummaryId>,
  chain: [VisitId],
  at: Int,
) {
  require 0 <= at < chain.size and analyzed.is_traced(chain[0], roots, seen)
  require every i in 1..chain.size { analyzed.is_handed_by(chain[i - 1], chain[i]) }
  require every summary: SummaryId, caller: VisitId {
    if seen.has(summary) and analyzed.has_caller(summary, caller) {
      analyzed.is_traced(caller, roots, seen)
    }
  }

  claim analyzed.is_traced(chain[at], roots, seen)

  if at > 0 { stays_traced(analyzed, roots, seen, chain, at - 1) }
}

// Returns the calls of the chain that begins at a root, outermost first.
pub fn Owners.calls_from(self, root: VisitId) -> List<VisitId> {
  var calls = List<VisitId>(), id = root
  while @next.get(id) is some(next) {
    calls.push(id)
    id = next
  }

  calls
}
