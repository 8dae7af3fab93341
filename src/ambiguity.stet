// Finds the references that mean an object on one path to a call, and something else on another.
part of analysis

// One reference in one call of the source, as it's met by the objects of one origin. The call is
// named by its original node, so the paths through every copy of a `finally` block are compared.
// So are those of all the summaries in a family, whatever values they were passed, and whether or
// not their arguments were ambiguous.
data Use { family: FamilyId, call: NodeId, origin: Origin, slot: flow.Slot }

fn Analysis.use_of(self, id: VisitId, origin: Origin, slot: flow.Slot) -> Use {
  Use { family: @summaries[@visit(id).summary].family, call: @node_of(id).original, origin, slot }
}

// Says what a slot means to a visit's object, in the light of the other paths to its call. Those
// may not all be known yet, so a visit that trusts the slot is stepped again if one disputes it.
fn Analysis.weigh_reference(
  edit self,
  id: VisitId,
  object: Object,
  slot: flow.Slot,
) -> rules.Meaning {
  proved require @is_visit(id)
  spec visit = (old self).visit(id)
  spec here = (old self).node_of(id)
  claim @extends(old self) and @is_weighed(id, visit, here, object, slot)
  claim rules.parameter_link(result) == @weighed_link(visit, here, object, slot)
  claim every other: Use {
    if @disputed.has(other) and not (old @disputed).has(other) {
      other.slot == slot and not object.holders.link(slot).refers()
    }
  }

  link = object.holders.link(slot)
  use = @use_of(id, object.origin, slot)
  if rules.disputes(slot, object.holders) { @dispute(use, object.is_merged, @visit(id).is_guessed) }
  meaning = rules.meaning_of(link, link == :yes and @disputed.has(use))
  if meaning == :this { @trusted_by.get_or_insert(use, Set()).add(id) }
  meaning
}

fn Analysis.dispute(edit self, use: Use, is_merged: Bool, is_guessed: Bool) {
  claim @extends(old self) and every other: Use {
    @disputed.has(other) == (other == use or (old @disputed).has(other))
  }

  if not @disputed.add(use) { return }
  if is_merged { @disputed_by_merging.add(use) }
  if is_guessed { @disputed_by_guessing.add(use) }
  trusting = @trusted_by.get(use) else return
  for id in trusting.keys() { @work.wake(id) }
}

// Returns whether what a call does to the object may be the result of merging. Even an exact path's
// reference may be disputed by a merged one, which no real path would do.
pub fn Analysis.call_rests_on_merging(self, id: VisitId) -> Bool {
  @object_of(id).is_merged or @has_use_among(id, @disputed_by_merging)
}

// The same, for flags that were forgotten.
fn Analysis.call_rests_on_guessing(self, id: VisitId) -> Bool {
  @guesses(id) or @has_use_among(id, @disputed_by_guessing)
}

// Returns whether a call reaches the object by a reference that's sure but for these disputes.
fn Analysis.has_use_among(self, id: VisitId, disputes: Set<Use>) -> Bool {
  if disputes.is_empty() { return false }
  object = @object_of(id)
  references: List<flow.Slot> = match @node_of(id).operation {
    :method(call) => [call.receiver]
    :helper(call) => call.arguments
    else => panic("only a call uses references")
  }

  references.any(
    slot => object.holders.link(slot) == :yes and disputes.has(@use_of(id, object.origin, slot))
  )
}
