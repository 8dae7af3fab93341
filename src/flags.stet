// What's known of a function's plain values, at one point on a path.
import bitset { BitSet }
import ./flow { Flag, Source }

data Fact { flag: Flag, value: Bool }

// A flag that has no fact may be either, whatever the others are. The facts are sorted by flag, and
// most steps change none, so the visits along a path share them.
pub type Flags { facts: Frozen<List<Fact>> }

pub fn Flags.unknown() -> Flags { Flags { facts: Frozen.of(List<Fact>()) } }

pub fn Flags.value(self, flag: Flag) -> Bool? {
  found = try @facts.value.get(@position_for(flag))
  if found.flag == flag { found.value } else { none }
}

fn Flags.position_for(self, flag: Flag) -> Int {
  @facts.value.partition_point(fact => fact.flag < flag)
}

pub fn Flags.value_of(self, source: Source) -> Bool? {
  match source {
    :either => none
    :constant(value) => value
    :flag(flag) => @value(flag)
  }
}

pub fn Flags.set(edit self, flag: Flag, value: Bool?) {
  if value is none and @value(flag) is none { return }
  var facts = @facts.value.filter(fact => fact.flag != flag)
  if value is some(known) {
    facts.insert(@position_for(flag), Fact { flag, value: known })
  }

  @facts = Frozen.of(facts)
}

// Returns what a helper knows of its parameters, when it's passed these values.
pub fn Flags.passed_as(self, inputs: [Source]) -> Flags {
  var facts = List<Fact>()
  for flag, input in inputs {
    if @value_of(input) is some(value) { facts.push(Fact { flag, value }) }
  }

  Flags { facts: Frozen.of(facts) }
}

// Drops the flags that won't be read again, so that paths which differ only in those become one.
pub fn Flags.keep(edit self, live: BitSet) {
  if @facts.value.all(fact => live.has(fact.flag)) { return }
  @facts = Frozen.of(@facts.value.filter(fact => live.has(fact.flag)))
}

// Returns whether following these flags makes it needless to follow the others.
pub fn Flags.covers(self, other: Flags) -> Bool {
  @facts.value.all(fact => other.value(fact.flag) == fact.value)
}

test "flags cover those that know the same, or more" {
  var few = Flags.unknown(), more = Flags.unknown()
  few.set(5, true)
  for flag in [5, 2] { more.set(flag, true) }
  expect few.covers(more) and not more.covers(few)
  more.keep(BitSet.of([5]))
  expect more == few
  more.set(5, false)
  expect not few.covers(more) and Flags.unknown().covers(more)
}
