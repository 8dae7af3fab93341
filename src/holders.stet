// The slots that refer to one object, at one point on a path.
import ./flow { Slot }

pub type Holders { slots: List<Slot> }

pub fn Holders.nobody() -> Holders {
  claim every slot: Slot { not result.has(slot) }

  Holders { slots: [] }
}

pub fn Holders.has(self, slot: Slot) -> Bool { @slots.has(slot) }

pub fn Holders.is_empty(self) -> Bool { @slots.is_empty() }

pub fn Holders.set(edit self, slot: Slot, is_holder: Bool) {
  claim @has(slot) == is_holder
  claim every other: Slot { other == slot or @has(other) == (old self).has(other) }

  @slots.retain(each => each != slot)
  if is_holder { @slots.push(slot) }
}

// Clears this slot and all later ones.
pub fn Holders.release(edit self, first: Slot) {
  claim every slot: Slot { @has(slot) == (slot < first and (old self).has(slot)) }

  @slots.retain(slot => slot < first)
}

// Returns true only if following these holders makes it needless to follow the others.
pub fn Holders.covers(self, other: Holders) -> Bool {
  claim if result {
    every slot: Slot { @has(slot) == other.has(slot) }
  }

  @slots.all(slot => other.has(slot)) and other.slots.all(slot => @has(slot))
}

test "the order in which aliases were made doesn't matter" {
  var a = Holders.nobody(), b = Holders.nobody()
  for slot in [1, 2, 5] { a.set(slot, true) }
  for slot in [2, 1] { b.set(slot, true) }
  expect not a.covers(b) and not b.covers(a)
  a.release(3)
  expect a.covers(b) and b.covers(a)
}
