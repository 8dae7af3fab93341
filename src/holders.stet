// The slots that refer to one object, at one point on a path or on several merged paths.
import ./flow { Slot }

// Whether a slot refers to the object. Only merging gives a `maybe`.
pub type Link = no | maybe | yes

pub type Holders { sure: List<Slot>, unsure: List<Slot> }

pub fn Holders.nobody() -> Holders {
  claim every slot: Slot { result.link(slot) == :no }

  Holders { sure: [], unsure: [] }
}

pub fn Holders.link(self, slot: Slot) -> Link {
  if @sure.has(slot) { :yes } else if @unsure.has(slot) { :maybe } else { :no }
}

pub fn Holders.may_have(self, slot: Slot) -> Bool { @link(slot) != :no }

// Returns whether this slot or a later one may refer to the object.
pub fn Holders.may_have_from(self, first: Slot) -> Bool {
  claim if not result {
    every slot: Slot { slot < first or @link(slot) == :no }
  }

  @sure.any(slot => slot >= first) or @unsure.any(slot => slot >= first)
}

pub fn Holders.is_empty(self) -> Bool {
  claim if result {
    every slot: Slot { @link(slot) == :no }
  }

  @sure.is_empty() and @unsure.is_empty()
}

pub fn Holders.is_surely_held(self) -> Bool {
  claim if result {
    any slot: Slot { @link(slot) == :yes }
  }

  not @sure.is_empty()
}

pub fn Holders.set(edit self, slot: Slot, link: Link) {
  claim @link(slot) == link
  claim every other: Slot { other == slot or @link(other) == (old self).link(other) }

  @sure.retain(each => each != slot)
  @unsure.retain(each => each != slot)
  match link {
    :yes => @sure.push(slot)
    :maybe => @unsure.push(slot)
    :no => {}
  }
}

// Clears this slot and all later ones.
pub fn Holders.release(edit self, first: Slot) {
  claim every slot: Slot {
    @link(slot) == if slot < first { (old self).link(slot) } else { :no }
  }

  @sure.retain(slot => slot < first)
  @unsure.retain(slot => slot < first)
}

// Returns true only if following these holders makes it needless to follow the others.
pub fn Holders.covers(self, other: Holders) -> Bool {
  claim if result {
    every slot: Slot { @link(slot) == :maybe or @link(slot) == other.link(slot) }
  }

  @sure.all(slot => other.sure.has(slot))
    and other.sure.all(slot => @may_have(slot))
    and other.unsure.all(slot => @may_have(slot))
}

// Makes these holders stand for the others too. They stay sure of a slot only if both agree on it.
pub fn Holders.merge(edit self, other: Holders) {
  claim every slot: Slot {
    @link(slot) == if (old self).link(slot) == other.link(slot) { other.link(slot) } else { :maybe }
  }

  disputed = @sure.filter(slot => not other.sure.has(slot))
    + (other.sure + other.unsure).filter(slot => not @may_have(slot))

  @sure.retain(slot => other.sure.has(slot))
  @unsure.append(disputed)
}

test "the order in which aliases were made doesn't matter" {
  var a = Holders.nobody(), b = Holders.nobody()
  for slot in [1, 2, 5] { a.set(slot, :yes) }
  for slot in [2, 1] { b.set(slot, :yes) }
  expect not a.covers(b) and not b.covers(a)
  a.release(3)
  expect a.covers(b) and b.covers(a)
}

test "merged holders cover both, or the analysis might not end" (a: Holders, b: Holders) {
  var both = a
  both.merge(b)
  expect both.covers(a) and both.covers(b)
}
