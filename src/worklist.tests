fn held_by(slots: [flow.Slot], state: StateId = 0) -> Visit {
  var object = Object { origin: :passed, protocol: 0, state, holders: Holders.nobody() }
  for slot in slots { object.holders.set(slot, :yes) }
  Visit { summary: 0, node: 0, object, flags: Flags.unknown(), arrival: none }
}

fn drain(edit work: Worklist) -> List<VisitId> {
  var ids = List<VisitId>()
  while work.next() is some(id) { ids.push(id) }
  ids
}

test "a visit is stepped once, and once more if it's woken" {
  var work = Worklist(32)
  for slot in [1, 2, 1] { work.admit(held_by([slot])) }
  expect drain(edit work) == [0, 1]
  work.wake(1)
  work.wake(1)
  expect drain(edit work) == [1]
}

test "only visits in the same state are merged, and only when there are too many" {
  var work = Worklist(2)
  for slot in [1, 2, 3] { work.admit(held_by([0, slot])) }
  work.admit(held_by([0], state: 1))
  work.admit(held_by([0, 1, 2]))
  expect drain(edit work) == [2, 3]
  expect work.visits[2].object is some(merged)
    and merged.is_merged
    and [0, 1, 3, 4].map(slot => merged.holders.link(slot)) == [:yes, :maybe, :maybe, :no]
}
