// The slots that refer to one object, at one point on a path or on several merged paths.
import ./flow { Slot }

// Whether a slot refers to the object. Only merging gives a `maybe`. An `ambiguous` slot does refer
// to it, but was copied from an argument that could mean another object in one of the callers.
pub type Link = no | maybe | yes | ambiguous

pub fn Link.refers(self) -> Bool { self is :yes | :ambiguous }

data Hold { slot: Slot, link: Link }

// The holds are sorted by slot, since an object with many aliases is looked up by each of them.
pub type Holders { holds: List<Hold> }
  claim every hold in @holds { hold.link != :no }
  claim every a in @holds {
    every b in @holds { a.slot != b.slot or a.link == b.link }
  }
  claim every i, a in @holds {
    every j, b in @holds { j < i or a.slot <= b.slot }
  }

pub fn Holders.nobody() -> Holders {
  claim every slot: Slot { result.link(slot) == :no }

  Holders { holds: [] }
}

pub fn Holders.link(self, slot: Slot) -> Link {
  claim result == (@holds.first_where(hold => hold.slot == slot)?.link else :no)

  if @holds.get(@position_for(slot)) is some(found) and found.slot == slot {
    found.link
  } else {
    :no
  }
}

fn Holders.position_for(self, slot: Slot) -> Int {
  @holds.partition_point(hold => hold.slot < slot)
}

pub fn Holders.may_have(self, slot: Slot) -> Bool { @link(slot) != :no }

// Returns whether this slot or a later one may refer to the object.
pub fn Holders.may_have_from(self, first: Slot) -> Bool {
  claim result == any slot: Slot { slot >= first and @link(slot) != :no }

  prove every hold in @holds { @link(hold.slot) == hold.link }
  @holds.any(hold => hold.slot >= first)
}

pub fn Holders.is_empty(self) -> Bool {
  claim result == every slot: Slot { @link(slot) == :no }

  prove every hold in @holds { @link(hold.slot) == hold.link }
  @holds.is_empty()
}

// Returns how many slots may refer to the object.
pub fn Holders.count(self) -> Int { @holds.size }

pub fn Holders.is_exact(self) -> Bool { @holds.all(hold => hold.link != :maybe) }

pub fn Holders.is_surely_held(self) -> Bool {
  claim result == any slot: Slot { @link(slot).refers() }

  prove every hold in @holds { @link(hold.slot) == hold.link }
  @holds.any(hold => hold.link.refers())
}

pub fn Holders.set(edit self, slot: Slot, link: Link) {
  claim @link(slot) == link
  claim every other: Slot { other == slot or @link(other) == (old self).link(other) }

  @holds.retain(hold => hold.slot != slot)
  if link != :no { @holds.insert(@position_for(slot), Hold { slot, link }) }
}

// Clears this slot and all later ones.
pub fn Holders.release(edit self, first: Slot) {
  claim every slot: Slot {
    @link(slot) == if slot < first { (old self).link(slot) } else { :no }
  }

  @holds.retain(hold => hold.slot < first)
}

// Returns just which slots refer to the object, whatever their arguments could mean to a caller.
pub fn Holders.without_ambiguity(self) -> Holders {
  claim every slot: Slot {
    result.link(slot) == if @link(slot).refers() { :yes } else { @link(slot) }
  }

  Holders {
    holds: @holds.map(hold => if hold.link.refers() { Hold { ..hold, link: :yes } } else { hold }),
  }
}

// Returns whether following these holders makes it needless to follow the others.
pub fn Holders.covers(self, other: Holders) -> Bool {
  claim result == every slot: Slot { @link(slot) == :maybe or @link(slot) == other.link(slot) }

  // Paths tend to differ in their latest slots, so it's much quicker to search from the end.
  @holds.all(hold => hold.stands_for(other))
    and other.holds.find_last_where(hold => not @may_have(hold.slot)) is none
}

// Makes these holders stand for the others too. They stay sure of a slot only if both agree on it.
pub fn Holders.merge(edit self, other: Holders) {
  claim every slot: Slot {
    @link(slot) == if (old self).link(slot) == other.link(slot) { other.link(slot) } else { :maybe }
  }

  added = other.holds.filter(hold => not @may_have(hold.slot)).map(hold => hold.blurred())
  @holds = @holds.map(hold => if hold.stands_for(other) { hold } else { hold.blurred() }) + added
  @holds.sort_by(hold => hold.slot)
}

fn Hold.stands_for(self, other: Holders) -> Bool { @link == :maybe or @link == other.link(@slot) }

fn Hold.blurred(self) -> Hold { Hold { slot: @slot, link: :maybe } }

test "the order in which aliases were made doesn't matter" {
  var a = Holders.nobody(), b = Holders.nobody()
  for slot in [1, 2, 5] { a.set(slot, :yes) }
  for slot in [2, 1] { b.set(slot, :yes) }
  expect not a.covers(b) and not b.covers(a)
  a.release(3)
  expect a.covers(b) and b.covers(a)
}

test "merged holders cover both, or the analysis might not end" (a: Holders, b: Holders) {
  var both = a
  both.merge(b)
  expect both.covers(a) and both.covers(b)
}
