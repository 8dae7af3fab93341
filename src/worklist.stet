// The visits that objects pay to nodes, and which of them have yet to be stepped.
import ./ages { Age }
import ./caveats { Caveats }
import ./flags { Flags, Truths }
import ./flow { NodeId }
import ./holders { Holders }
import ./program { ProtocolId }
import ./protocol { Ending, StateId }

// A position in an analysis's list of summaries.
pub type SummaryId = Int

// A position in the list of visits.
pub type VisitId = Int

// Where the current function got an object: from its caller, who goes on holding it, or from a
// call of its own to a constructor or a helper, which is named by its original node.
pub type Origin = passed | local(NodeId, Age)

pub data Object {
  origin: Origin,
  protocol: ProtocolId,
  state: StateId,
  holders: Holders,
  // It was finished on this path, but through an ambiguous reference, so it's followed as if it
  // hadn't been. Later calls have to be legal for it, and one of them has to finish it.
  is_doubted: Bool = false,
}

// An object and the flags as they are just before a node runs. A visit without an object only says
// that the node can be reached, and objects are created from those.
pub data Visit {
  summary: SummaryId,
  node: NodeId,
  object: Object?,
  flags: Flags,
  arrival: Arrival?,
  caveats: Caveats = Caveats {},
}

// How a visit was first reached: the visit before it, and how that one's node ended. If the object
// went through a helper or came out of one, `helper_exit` is its last visit there.
pub data Arrival {
  from: VisitId,
  ending: Ending,
  helper_exit: VisitId? = none,
  is_uncounted: Bool = false,  // The call's ambiguous receiver was taken to mean another object.
}

// The visits that objects of one origin pay to one node are compared with each other.
data Site { summary: SummaryId, node: NodeId, origin: Origin? }

// The live visits to a site that differ only in their flags.
type Group = List<VisitId>

pub type Worklist {
  pub readonly visits: List<Visit> = [],
  max_aliasings: Int,
  max_combinations: Int,
  superseded: Set<VisitId> = Set(),  // These were merged into another, and needn't be stepped.
  groups_at: Map<Site, List<Group>> = Map(),
  // Earlier nodes go first, so that all the ways into a node tend to be known before it's left.
  waiting: Heap<(NodeId, VisitId)> = Heap(),
}
  claim every id in @superseded { id < @visits.size }
  claim every site, groups in @groups_at {
    every group in groups {
      every id in group {
        0 <= id < @visits.size and @visits[id].site() == site and not @superseded.has(id)
      }
    }
  }

// Returns whether following one object makes it needless to follow another.
pub spec fn stands_for(known: Object?, found: Object?) -> Bool {
  (some(a), some(b)) = (known, found) else return known is none and found is none
  a.origin == b.origin
    and a.protocol == b.protocol
    and a.state == b.state
    and (b.is_doubted or not a.is_doubted)
    and every slot: flow.Slot {
      a.holders.link(slot) == :maybe or a.holders.link(slot) == b.holders.link(slot)
    }
}

// A visit is live unless it was merged into another.
pub spec fn Worklist.is_live(self, id: VisitId) -> Bool {
  0 <= id < @visits.size and not @superseded.has(id)
}

// A live visit is at rest unless it's waiting to be stepped.
pub spec fn Worklist.is_at_rest(self, id: VisitId) -> Bool {
  opaque
  @is_live(id) and not any each in @waiting.items() { each.1 == id }
}

// Returns whether a live visit stands for this object, and these values, at this node.
pub spec fn Worklist.reaches(
  self,
  summary: SummaryId,
  node: NodeId,
  object: Object?,
  truths: Truths,
) -> Bool {
  opaque
  any id, visit in @visits {
    @is_live(id)
      and visit.summary == summary
      and visit.node == node
      and stands_for(visit.object, object)
      and visit.flags.allows(truths)
  }
}

// Returns whether live visits stand for all the runs that this one does.
pub spec fn Worklist.accounts_for(self, visit: Visit) -> Bool {
  every truths: Truths {
    if visit.flags.allows(truths) { @reaches(visit.summary, visit.node, visit.object, truths) }
  }
}

// Returns whether following one visit makes it needless to follow another.
spec fn Visit.stands_for(self, other: Visit) -> Bool {
  @summary == other.summary
    and @node == other.node
    and stands_for(@object, other.object)
    and every flag: flow.Flag {
      @flags.value(flag) is none or @flags.value(flag) == other.flags.value(flag)
    }
}

// Nothing that was reached has been forgotten, and no visit has stopped waiting.
pub spec fn Worklist.extends(self, earlier: Worklist) -> Bool {
  earlier.visits.is_prefix_of(@visits)
    and every id: VisitId {
      if @is_at_rest(id) { earlier.is_at_rest(id) }
    }
    and every summary: SummaryId, node: NodeId, object: Object?, truths: Truths {
      if earlier.reaches(summary, node, object, truths) { @reaches(summary, node, object, truths) }
    }
}

// An object in one state may reach a node with `max_aliasings` sets of holders, and each of those
// with `max_combinations` of the flags, before they're merged.
pub fn Worklist.new(max_aliasings: Int, max_combinations: Int) -> Worklist {
  claim every id: VisitId { not result.is_at_rest(id) }

  Worklist { max_aliasings, max_combinations }
}

// Records a visit, unless an earlier one already stands for it.
pub fn Worklist.admit(edit self, take visit: Visit) {
  claim @accounts_for(old visit)
  claim @extends(old self)

  groups = @groups_at.get(visit.site()) else return @append(visit)
  var covering: VisitId? = none
  for group in groups {
    invariant if covering is some(id) {
      0 <= id < @visits.size and stands_for(@visits[id].object, visit.object)
    }

    if not covers(@visits[group[0]].object, visit.object) { continue }
    if group.any(id => @visits[id].covers(visit)) { return }
    if covering is none and visit.is_like(@visits[group[0]]) { covering = group[0] }
  }

  // Holders that were merged already take in those that they cover, whatever the flags are.
  if covering is some(id) {
    is_exact = visit.belongs_with(@visits[id])
    return @join_group(
      if is_exact { visit } else { visit.widened(@holders_of(id)) },
      supersedes: false,
    )
  }

  if groups.count(group => visit.is_like(@visits[group[0]])) < @max_aliasings {
    @append(visit)
  } else {
    @merge_aliases(visit, members(groups).filter(id => visit.is_like(@visits[id])))
  }
}

// This forgets no flags, so the visits of the crowd that differ in those stay apart.
fn Worklist.merge_aliases(edit self, visit: Visit, crowd: [VisitId]) {
  claim @accounts_for(visit) and @extends(old self)

  var merged = copy (visit.object else panic("a crowd is made of objects")).holders
  for id in crowd {
    invariant visit.object is some(object) and merged.covers(object.holders)

    merged.merge(@holders_of(id))
  }

  @record(visit.widened(merged), supersedes: true)
  for id in crowd {
    // Each of the crowd stays live until a visit that stands for it has been recorded.
    invariant @accounts_for(visit) and @extends(old self)

    if not @superseded.has(id) { @join_group(@visits[id].widened(merged), supersedes: true) }
  }
}

fn Worklist.holders_of(self, id: VisitId) -> read Holders {
  (@visits[id].object else panic("a crowd is made of objects")).holders
}

// Records a visit, and merges its group's flags if they have too many combinations. A small group
// is cheap to keep apart even then. But once many flags are forgotten it would only fill up again
// and again, so it's merged wherever two ways join.
fn Worklist.join_group(edit self, take visit: Visit, supersedes: Bool) {
  claim @accounts_for(old visit) and @extends(old self)

  group = @groups_at[visit.site()].first_where(each => visit.belongs_with(@visits[each[0]]))
    else return @record(visit, supersedes)

  is_hopeless = visit.flags.has_forgotten_many(@max_combinations)
    and @way_in(visit) != @way_in(@visits[group[0]])
  if group.size < @max_combinations and not is_hopeless { return @record(visit, supersedes) }

  crowd = group.map(id => @visits[id].flags) + [visit.flags]
  if not flags.is_crowded(crowd, @max_combinations) { return @record(visit, supersedes) }
  for each in crowd { visit.flags.merge(each) }
  @record(visit, supersedes: true)
}

fn Worklist.way_in(self, visit: Visit) -> NodeId? { @visits[(try visit.arrival).from].node }

// A visit that `supersedes` takes the place of the earlier ones that it stands for.
fn Worklist.record(edit self, take visit: Visit, supersedes: Bool) {
  claim @accounts_for(old visit) and @extends(old self)

  @append(visit)
  if supersedes { @supersede_by_latest() }
}

fn Worklist.append(edit self, take visit: Visit) {
  claim @accounts_for(old visit) and @extends(old self)
  claim @is_live(@visits.size - 1)

  id = @visits.size
  edit groups = @groups_at.get_or_insert(visit.site(), [])
  if groups.find_where(group => visit.belongs_with(@visits[group[0]])) is some(own) {
    groups[own].push(id)
  } else {
    groups.push([id])
  }

  @waiting.push((visit.node, id), (a, b) => a < b)
  @visits.push(visit)
  proof merging_loses_nothing(old self, self, id)
}

fn Worklist.supersede_by_latest(edit self) {
  proved require @is_live(@visits.size - 1)
  claim @extends(old self)

  id = @visits.size - 1
  latest = @visits[id]
  edit groups = @groups_at[latest.site()]
  replaced =
    Set.of(members(groups).filter(other => other != id and latest.replaces(@visits[other])))
  groups = without(groups, replaced)
  @superseded.add_all(replaced)
  proof merging_loses_nothing(old self, self, id)
}

spec fn is_member(groups: [Group], id: VisitId) -> Bool {
  any group in groups { group.has(id) }
}

fn members(groups: [Group]) -> List<VisitId> {
  claim every id in result { is_member(groups, id) }

  var ids = List<VisitId>()
  for group in groups { ids.extend(group) }
  ids
}

fn without(groups: [Group], removed: Set<VisitId>) -> List<Group> {
  claim every group in result {
    every id in group { is_member(groups, id) and not removed.has(id) }
  }

  groups.map(group => group.filter(id => not removed.has(id))).filter(group => not group.is_empty())
}

// Has a visit stepped again.
pub fn Worklist.wake(edit self, id: VisitId) {
  claim not @is_at_rest(id) and @extends(old self)

  @waiting.push((@visits[id].node, id), (a, b) => a < b)
}

// Takes out a visit that's waiting to be stepped.
pub fn Worklist.next(edit self) -> VisitId? {
  claim every id: VisitId {
    if @is_at_rest(id) { id == result or (old self).is_at_rest(id) }
  }

  claim if result is none {
    every id: VisitId { @is_at_rest(id) == @is_live(id) }
  }

  claim identical(@visits, old @visits)
  claim every summary: SummaryId, node: NodeId, object: Object?, truths: Truths {
    @reaches(summary, node, object, truths) == (old self).reaches(summary, node, object, truths)
  }

  while @waiting.pop((a, b) => a < b) is some(next) {
    is_woken_again = @waiting.peek() == next
    if not is_woken_again and not @superseded.has(next.1) { return next.1 }
  }

  none
}

fn Visit.site(self) -> Site {
  Site { summary: @summary, node: @node, origin: @object?.origin }
}

// Compares two visits to the same site.
fn Visit.covers(self, other: Visit) -> Bool {
  claim if @site() == other.site() { result == @stands_for(other) }

  @flags.covers(other.flags) and covers(@object, other.object)
}

// Compares two objects of the same origin.
fn covers(known: Object?, found: Object?) -> Bool {
  claim if known?.origin == found?.origin { result == stands_for(known, found) }

  (some(a), some(b)) = (known, found) else return true
  a.protocol == b.protocol
    and a.state == b.state
    and (b.is_doubted or not a.is_doubted)
    and a.holders.covers(b.holders)
}

// Returns whether two visits to the same site differ only in their holders and flags.
fn Visit.is_like(self, other: Visit) -> Bool {
  (some(a), some(b)) = (@object, other.object) else return true
  a.protocol == b.protocol and a.state == b.state and a.is_doubted == b.is_doubted
}

// Returns whether two visits to the same site differ only in their flags.
fn Visit.belongs_with(self, other: Visit) -> Bool {
  @object?.holders == other.object?.holders and @is_like(other)
}

fn Visit.replaces(self, other: Visit) -> Bool { @is_like(other) and @covers(other) }

// Returns the same visit, with holders that stand for its own and others.
fn Visit.widened(self, merged: Holders) -> Visit {
  object = @object else panic("only an object has holders")
  Visit {
    ..self,
    object: Object { ..object, holders: merged },
    caveats: Caveats { ..@caveats, has_merged_aliases: true },
  }
}

// What the visits that were merged stood for, the latest one does.
proof fn merging_loses_nothing(before: Worklist, after: Worklist, latest: VisitId) {
  require before.visits.is_prefix_of(after.visits) and after.is_live(latest)
  require every id, visit in before.visits {
    if before.is_live(id) and not after.is_live(id) { after.visits[latest].stands_for(visit) }
  }

  claim every summary: SummaryId, node: NodeId, object: Object?, truths: Truths {
    if before.reaches(summary, node, object, truths) {
      after.reaches(summary, node, object, truths)
    }
  }
}
