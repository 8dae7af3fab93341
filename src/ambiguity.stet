// Finds the references that mean an object on one path to a call, and something else on another.
part of analysis

// One reference in one call of the source, as it's met by the objects of one origin. The call is
// named by its original node, so the paths through every copy of a `finally` block are compared.
data Use { summary: SummaryId, call: NodeId, origin: Origin, slot: flow.Slot }

// Says what a slot means to a visit's object, in the light of the other paths to its call. Those
// may not all be known yet, so a visit that trusts the slot is stepped again if one disputes it.
fn Analysis.weigh_reference(edit self, id: VisitId, slot: flow.Slot) -> rules.Meaning {
  object = @object_of(id)
  link = object.holders.link(slot)
  use = Use {
    summary: @visit(id).summary,
    call: @node_of(id).original,
    origin: object.origin,
    slot,
  }

  if not object.is_doubted and rules.disputes(slot, object.holders) { @dispute(use) }
  meaning = rules.meaning_of(link, link == :yes and @disputed.has(use))
  if meaning == :this { @trusted_by.get_or_insert(use, Set()).add(id) }
  meaning
}

fn Analysis.dispute(edit self, use: Use) {
  if not @disputed.add(use) { return }
  trusting = @trusted_by.get(use) else return
  for id in trusting.keys() { @work.wake(id) }
}
