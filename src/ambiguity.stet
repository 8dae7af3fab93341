// Finds the references that mean an object on one path to a call, and something else on another.
part of analysis

// One reference in one call of the source, as it's met by the objects of one origin. The call is
// named by its original node, so the paths through every copy of a `finally` block are compared.
// So are those of all the summaries in a family, whatever values they were passed, and whether or
// not their arguments were ambiguous.
data Use { family: FamilyId, call: NodeId, origin: Origin, slot: flow.Slot }

fn Analysis.use_of(self, id: VisitId, origin: Origin, slot: flow.Slot) -> Use {
  Use { family: @summary_of(id).family, call: @node_of(id).original, origin, slot }
}

// Says what a slot means to a visit's object, in the light of the other paths to its call. Those
// may not all be known yet, so a visit that trusts the slot is stepped again if one disputes it.
fn Analysis.weigh_reference(
  edit self,
  id: VisitId,
  object: Object,
  slot: flow.Slot,
) -> rules.Meaning {
  proved require @is_visit(id)
  spec visit = (old self).visit(id)
  spec here = (old self).node_of(id)
  claim @extends(old self) and @is_weighed(id, visit, here, object, slot)
  claim rules.parameter_link(result) == @weighed_link(visit, here, object, slot)
  claim every other: Use {
    if @disputed.has(other) and not (old @disputed).has(other) {
      other.slot == slot and not object.holders.link(slot).refers()
    }
  }

  link = object.holders.link(slot)
  use = @use_of(id, object.origin, slot)
  if rules.disputes(slot, object.holders) { @dispute(use, @visit(id).caveats) }
  meaning = rules.meaning_of(link, link == :yes and @disputed.has(use))
  if meaning == :this { @trusted_by.get_or_insert(use, Set()).add(id) }
  meaning
}

fn Analysis.dispute(edit self, use: Use, path_caveats: Caveats) {
  claim @extends(old self) and every other: Use {
    @disputed.has(other) == (other == use or (old @disputed).has(other))
  }

  if not @disputed.add(use) { return }
  if not path_caveats.is_empty() { @dispute_caveats[use] = path_caveats }
  @all_dispute_caveats = @all_dispute_caveats.union(path_caveats)
  trusting = @trusted_by.get(use) else return
  for id in trusting.keys() { @work.wake(id) }
}

// Returns a visit's own caveats, along with those of the paths that dispute its call's references
// to the object. Even on an exact path, a reference may be ambiguous only because of one that no
// run takes.
pub fn Analysis.caveats_of_call(self, id: VisitId) -> Caveats {
  var found = @visit(id).caveats
  if found.has_all(@all_dispute_caveats) { return found }
  object = @object_of(id)
  references: List<flow.Slot> = match @node_of(id).operation {
    :method(call) => [call.receiver]
    :helper(call) => call.arguments
    else => panic("only a call uses references")
  }

  for slot in references {
    if object.holders.link(slot) == :yes
        and @dispute_caveats.get(@use_of(id, object.origin, slot)) is some(theirs) {
      found = found.union(theirs)
      if found.has_all(@all_dispute_caveats) { break }
    }
  }

  found
}
