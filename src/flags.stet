// What's known of a function's plain values, at one point on a path.
import bitset { BitSet }
import ./flow { Flag, Source }

// A flag that was forgotten when paths were merged has no value, or one that was tried afterward.
// Either way, the path that's shown may need it to have another.
data Fact { flag: Flag, value: Bool?, was_forgotten: Bool = false }

// A flag that has no fact may be either, whatever the others are. The facts are sorted by flag, and
// most steps change none, so the visits along a path share them.
pub type Flags { facts: Frozen<List<Fact>> }

pub fn Flags.unknown() -> Flags { Flags { facts: Frozen.of(List<Fact>()) } }

fn Flags.fact(self, flag: Flag) -> Fact? {
  found = try @facts.value.get(@position_for(flag))
  if found.flag == flag { found } else { none }
}

pub fn Flags.value(self, flag: Flag) -> Bool? { (try @fact(flag)).value }

pub fn Flags.has_forgotten(self, source: Source) -> Bool {
  source is :flag(flag) and @fact(flag)?.was_forgotten == true
}

pub fn Flags.is_empty(self) -> Bool { @facts.value.is_empty() }

fn Flags.position_for(self, flag: Flag) -> Int {
  @facts.value.partition_point(fact => fact.flag < flag)
}

pub fn Flags.value_of(self, source: Source) -> Bool? {
  match source {
    :either => none
    :constant(value) => value
    :flag(flag) => @value(flag)
  }
}

pub fn Flags.set(edit self, flag: Flag, value: Bool?, was_forgotten: Bool = false) {
  is_fact = value is not none or was_forgotten
  if not is_fact and @fact(flag) is none { return }
  var facts = @facts.value.filter(fact => fact.flag != flag)
  if is_fact {
    facts.insert(@position_for(flag), Fact { flag, value, was_forgotten })
  }

  @facts = Frozen.of(facts)
}

// Returns what a helper knows of its parameters, when it's passed these values.
pub fn Flags.passed_as(self, inputs: [Source]) -> Flags {
  var facts = List<Fact>()
  for flag, input in inputs {
    if @value_of(input) is some(value) { facts.push(Fact { flag, value }) }
  }

  Flags { facts: Frozen.of(facts) }
}

// Drops the flags that won't be read again, so that paths which differ only in those become one.
pub fn Flags.keep(edit self, live: BitSet) {
  if @facts.value.all(fact => live.has(fact.flag)) { return }
  @facts = Frozen.of(@facts.value.filter(fact => live.has(fact.flag)))
}

// Returns whether following these flags makes it needless to follow the others.
pub fn Flags.covers(self, other: Flags) -> Bool {
  @facts.value.all(fact => fact.value is none or other.value(fact.flag) == fact.value)
}

// Makes these flags stand for the others too, by forgetting those on which they differ.
pub fn Flags.merge(edit self, other: Flags) {
  added = other.facts.value.filter(fact => @fact(fact.flag) is none).map(fact => fact.forgotten())
  var facts = @facts.value.map(fact => if other.value(fact.flag) == fact.value {
    fact
  } else {
    fact.forgotten()
  }) + added

  facts.sort_by(fact => fact.flag)
  @facts = Frozen.of(facts)
}

fn Fact.forgotten(self) -> Fact { Fact { flag: @flag, value: none, was_forgotten: true } }

// Returns whether the paths to one point should be merged. They never are unless they allow more
// than `limit` combinations of values. A few that have forgotten nothing are cheap to keep anyway.
pub fn is_crowded(crowd: [Flags], limit: Int) -> Bool {
  is_cheap =
    crowd.size <= limit and crowd.all(each => each.facts.value.all(fact => fact.value is not none))
  not is_cheap and has_more_combinations(crowd, limit)
}

fn has_more_combinations(crowd: [Flags], limit: Int) -> Bool {
  var mentioned = BitSet(), combinations = Set<List<Bool>>()
  for each in crowd {
    for fact in each.facts.value { mentioned.add(fact.flag) }
  }

  for each in crowd {
    values = mentioned.list().map(flag => each.value(flag))
    var filled: List<List<Bool>> = [values.map(value => value == true)]
    for position, value in values {
      if value is not none { continue }
      if 2 * filled.size > limit { return true }
      var others = copy filled
      for edit other in others { other[position] = true }
      filled.append(others)
    }

    combinations.extend(filled)
    if combinations.size > limit { return true }
  }

  false
}

test "flags cover those that know the same, or more" {
  var few = Flags.unknown(), more = Flags.unknown()
  few.set(5, true)
  for flag in [5, 2] { more.set(flag, true) }
  expect few.covers(more) and not more.covers(few)
  more.keep(BitSet.of([5]))
  expect more == few
  more.set(5, false)
  expect not few.covers(more) and Flags.unknown().covers(more)
}

test "a crowd is counted by its combinations, however they overlap" {
  var crowd = List<Flags>()
  for first in [some(true), some(false), none] {
    for second in [some(true), some(false), none] {
      var each = Flags.unknown()
      each.set(0, first)
      each.set(3, second)
      each.set(4, true)
      crowd.push(each)
    }
  }

  expect not is_crowded(crowd, 4) and is_crowded(crowd, 3)

  var merged = copy crowd[0]
  merged.merge(crowd[1])
  expect [0, 3, 4].map(flag => merged.value(flag)) == [true, none, true]
  expect merged.has_forgotten(:flag(3)) and merged.covers(crowd[0]) and merged.covers(crowd[1])
}
