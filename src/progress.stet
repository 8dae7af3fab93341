// Why a visit that has been followed stays followed, unless it's woken.
part of analysis

// Nothing has been forgotten, and whoever relied on what has changed is waiting to be stepped
// again.
spec fn Analysis.extends(self, earlier: Analysis) -> Bool {
  opaque
  identical(@graph, earlier.graph)
    and @work.extends(earlier.work)
    and every fault: Fault {
      if earlier.faults.has(fault) { @faults.has(fault) }
    }
    and every entry: Entry {
      if earlier.summary_ids.has(entry) {
        @summary_ids.get(entry) == earlier.summary_ids.get(entry)
      } else if @summary_ids.get(entry) is some(summary) {
        @is_entered(entry, summary)
      }
    }
    and every key: (FunctionId, Given?) {
      if earlier.families.has(key) { @families.get(key) == earlier.families.get(key) }
    }
    and every summary: SummaryId {
      if earlier.family_of(summary) is not none {
        @family_of(summary) == earlier.family_of(summary)
      }
    }
    and every summary: SummaryId, exit: Exit {
      if earlier.has_exit(summary, exit) { @has_exit(summary, exit) }
    }
    and every summary: SummaryId, id: VisitId {
      if earlier.has_caller(summary, id) { @has_caller(summary, id) }
    }
    and every summary: SummaryId, exit: Exit, id: VisitId {
      if earlier.has_caller(summary, id) and @work.is_at_rest(id) and @has_exit(summary, exit) {
        earlier.has_exit(summary, exit)
      }
    }
    and every use: Use {
      if earlier.disputed.has(use) { @disputed.has(use) }
    }
    and every use: Use, id: VisitId {
      if earlier.is_trusted_by(use, id) {
        @is_trusted_by(use, id)
          and (earlier.disputed.has(use) or not @disputed.has(use) or not @work.is_at_rest(id))
      }
    }
}

// Every summary has been entered, and every visit has been followed or is waiting to be.
spec fn Analysis.is_in_hand(self) -> Bool {
  @is_all_entered() and every id: VisitId {
    if @work.is_at_rest(id) { @is_followed(id) }
  }
}

spec fn Analysis.is_all_entered(self) -> Bool {
  every entry: Entry {
    if @summary_ids.get(entry) is some(summary) { @is_entered(entry, summary) }
  }
}

proof fn extends_itself(analysis: Analysis) {
  about analysis.extends(analysis)
  claim analysis.extends(analysis)
}

proof fn extends_in_turn(first: Analysis, second: Analysis, third: Analysis) {
  about second.extends(first), third.extends(second)
  claim if second.extends(first) and third.extends(second) { third.extends(first) }
}

proof fn stays_arrived(
  before: Analysis,
  after: Analysis,
  visit: Visit,
  node: Node,
  ending: Ending,
  object: Object?,
  returned: Bool?,
) {
  about after.extends(before), before.arrives_with(visit, node, ending, object, returned)
  claim if after.extends(before) and before.arrives_with(visit, node, ending, object, returned) {
    after.arrives_with(visit, node, ending, object, returned)
  }
}

proof fn stays_resumed(
  before: Analysis,
  after: Analysis,
  visit: Visit,
  node: Node,
  call: flow.HelperCall,
  exit: Exit,
  object: Object,
) {
  about after.extends(before), before.resumes(visit, node, call, exit, object)
  claim if after.extends(before) and before.resumes(visit, node, call, exit, object) {
    after.resumes(visit, node, call, exit, object)
  }
}

proof fn method_stays_followed(
  before: Analysis,
  after: Analysis,
  id: VisitId,
  visit: Visit,
  node: Node,
  call: flow.MethodCall,
  object: Object,
) {
  about after.extends(before), before.follows_method(id, visit, node, call, object)
  claim if after.extends(before)
      and after.work.is_at_rest(id)
      and before.follows_method(id, visit, node, call, object) {
    after.follows_method(id, visit, node, call, object)
  }
}

proof fn stays_passed_by(
  before: Analysis,
  after: Analysis,
  id: VisitId,
  visit: Visit,
  node: Node,
  entry: Entry,
) {
  about after.extends(before), before.passes_by(id, visit, node, entry)
  claim if after.extends(before)
      and (after.work.is_at_rest(id) or every summary: SummaryId, exit: Exit {
        after.has_exit(summary, exit) == before.has_exit(summary, exit)
      })
      and before.passes_by(id, visit, node, entry) {
    after.passes_by(id, visit, node, entry)
  }
}

proof fn stays_received(
  before: Analysis,
  after: Analysis,
  id: VisitId,
  visit: Visit,
  node: Node,
  call: flow.HelperCall,
  entry: Entry,
) {
  about after.extends(before), before.receives(id, visit, node, call, entry)
  claim if after.extends(before)
      and after.work.is_at_rest(id)
      and before.receives(id, visit, node, call, entry) {
    after.receives(id, visit, node, call, entry)
  }
}

proof fn stays_passed_through(
  before: Analysis,
  after: Analysis,
  id: VisitId,
  visit: Visit,
  node: Node,
  call: flow.HelperCall,
  object: Object,
  entry: Entry,
) {
  about after.extends(before), before.passes_through(id, visit, node, call, object, entry)
  claim if after.extends(before)
      and after.work.is_at_rest(id)
      and before.passes_through(id, visit, node, call, object, entry) {
    after.passes_through(id, visit, node, call, object, entry)
  }
}

proof fn helper_stays_followed(
  before: Analysis,
  after: Analysis,
  id: VisitId,
  visit: Visit,
  node: Node,
  call: flow.HelperCall,
  object: Object,
) {
  about after.extends(before), before.follows_helper(id, visit, node, call, object)
  claim if after.extends(before)
      and after.work.is_at_rest(id)
      and before.follows_helper(id, visit, node, call, object) {
    after.follows_helper(id, visit, node, call, object)
  }
}

proof fn stays_followed(before: Analysis, after: Analysis, id: VisitId) {
  claim if after.extends(before) and after.work.is_at_rest(id) and before.is_followed(id) {
    after.is_followed(id)
  }
}

// Taking a visit from the queue changes nothing that has been recorded.
proof fn taking_changes_nothing(before: Analysis, after: Analysis) {
  require identical(after, Analysis { ..before, work: after.work })
  require identical(after.work.visits, before.work.visits)
  require every summary: SummaryId, node: NodeId, object: Object?, truths: Truths {
    after.work.reaches(summary, node, object, truths)
      == before.work.reaches(summary, node, object, truths)
  }

  claim if before.is_all_entered() { after.is_all_entered() }
  claim every id: VisitId {
    if before.is_followed(id) { after.is_followed(id) }
  }

  prove every visit: Visit, node: Node, ending: Ending, object: Object?, returned: Bool? {
    after.arrives_with(visit, node, ending, object, returned)
      == before.arrives_with(visit, node, ending, object, returned)
  }

  prove every visit: Visit, node: Node, call: flow.HelperCall, exit: Exit, object: Object {
    after.resumes(visit, node, call, exit, object)
      == before.resumes(visit, node, call, exit, object)
  }

  prove every id: VisitId, visit: Visit, node: Node, call: flow.HelperCall, object: Object, entry: Entry {
    after.passes_through(id, visit, node, call, object, entry)
      == before.passes_through(id, visit, node, call, object, entry)
  }

  prove every id: VisitId, visit: Visit, node: Node, call: flow.HelperCall, object: Object {
    if before.follows_helper(id, visit, node, call, object) {
      after.follows_helper(id, visit, node, call, object)
    }
  }
}

proof fn step_keeps_in_hand(before: Analysis, after: Analysis, stepped: VisitId) {
  require after.extends(before) and after.is_followed(stepped)
  claim if before.is_all_entered() and every id: VisitId {
    if before.work.is_at_rest(id) and id != stepped { before.is_followed(id) }
  } {
    after.is_in_hand()
  }

  prove every id: VisitId {
    if after.work.is_at_rest(id) and before.is_followed(id) { after.is_followed(id) }
  } by {
    // A visit that the step didn't wake relies on nothing that it changed.
    stays_followed(before, after, id)
  }
}
