fn held_by(slots: [flow.Slot], state: StateId = 0) -> Visit {
  var object = Object { origin: :passed, protocol: 0, state, holders: Holders.nobody() }
  for slot in slots { object.holders.set(slot, :yes) }
  Visit { summary: 0, node: 0, object, flags: Flags.of([]), arrival: none }
}

fn drain(edit work: Worklist) -> List<VisitId> {
  var ids = List<VisitId>()
  while work.next() is some(id) { ids.push(id) }
  ids
}

test "a visit is stepped once, and once more if it's woken" {
  var work = Worklist(32, 64)
  for slot in [1, 2, 1] { work.admit(held_by([slot])) }
  expect drain(edit work) == [0, 1]
  work.wake(1)
  work.wake(1)
  expect drain(edit work) == [1]
}

test "only visits in the same state are merged, and only when there are too many" {
  var work = Worklist(2, 64)
  for slot in [1, 2, 3] { work.admit(held_by([0, slot])) }
  work.admit(held_by([0], state: 1))
  work.admit(held_by([0, 1, 2]))
  expect drain(edit work) == [2, 3]
  expect work.visits[2].object is some(merged)
    and work.visits[2].caveats == Caveats { has_merged_aliases: true }
    and [0, 1, 3, 4].map(slot => merged.holders.link(slot)) == [:yes, :maybe, :maybe, :no]
}

fn with_flags(take visit: Visit, values: [Bool]) -> Visit {
  for flag, value in values { visit.flags.set(flag, value) }
  visit
}

test "merging aliases forgets no flag" {
  var work = Worklist(2, 64)
  for slot in [1, 2, 3] { work.admit(with_flags(held_by([slot]), [slot == 1])) }
  live = drain(edit work).map(id => work.visits[id])
  expect live.map(visit => visit.flags.value(0)) == [false, true]
  expect live.all(visit => visit.object?.holders.link(1) == :maybe)
}

test "flags are merged only for one state and one set of names, and keep what they share" {
  var work = Worklist(32, 2)
  work.admit(with_flags(held_by([0], state: 1), [false, false, false]))
  work.admit(with_flags(held_by([1]), [false, false, false]))
  for n in 0..3 { work.admit(with_flags(held_by([0]), [true, n == 1, n == 2])) }
  expect drain(edit work) == [0, 1, 4]
  expect [0, 1, 2].map(flag => work.visits[4].flags.value(flag)) == [true, none, none]
}
