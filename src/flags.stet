// What's known of a function's plain values, at one point on a path.
import bitset { BitSet }
import ./flow { Flag, Source }

// A flag that's neither true nor false here may be either, whatever the others are. One that was
// forgotten, when paths were merged, stays marked even if a value has been tried for it since,
// because the path that's shown may need it to have the other.
data Facts { trues: BitSet = BitSet(), falses: BitSet = BitSet(), forgotten: BitSet = BitSet() }

// Most steps change no flag, so the visits along a path share their facts.
pub type Flags { facts: Frozen<Facts> }
  claim every flag: Flag { not @facts.trues.has(flag) or not @facts.falses.has(flag) }

// The flags that are true at one moment of a real run. All the others are false.
pub type Truths = Set<Flag>

// Returns whether a run with these values is among those that the flags stand for.
pub spec fn Flags.allows(self, truths: Truths) -> Bool {
  every flag: Flag { @value(flag) is none or @value(flag) == truths.has(flag) }
}

// The same, for a list of the first flags' values.
pub spec fn list_allows(values: [Bool?], truths: Truths) -> Bool {
  every flag, value in values { value is none or value == truths.has(flag) }
}

// `values` has those of the first flags, in order. The rest may be either.
pub fn Flags.of(values: [Bool?]) -> Flags {
  claim every flag: Flag {
    result.value(flag) == if 0 <= flag < values.size { values[flag] } else { none }
  }

  var facts = Facts {}
  for flag, value in values {
    invariant every each: Flag {
      facts.trues.has(each) == (0 <= each < flag and values[each] == true)
        and facts.falses.has(each) == (0 <= each < flag and values[each] == false)
    }

    if value == true { facts.trues.add(flag) } else if value == false { facts.falses.add(flag) }
  }

  Flags { facts: Frozen.of(facts) }
}

pub fn Flags.value(self, flag: Flag) -> Bool? {
  if @facts.trues.has(flag) { true } else if @facts.falses.has(flag) { false } else { none }
}

pub fn Flags.value_of(self, source: Source) -> Bool? {
  match source {
    :either => none
    :constant(value) => value
    :flag(flag) => @value(flag)
  }
}

pub fn Flags.has_forgotten(self, source: Source) -> Bool {
  source is :flag(flag) and @facts.forgotten.has(flag)
}

pub fn Flags.set(edit self, flag: Flag, value: Bool?, was_forgotten: Bool = false) {
  claim @value(flag) == value
  claim every other: Flag { other == flag or @value(other) == (old self).value(other) }

  if value == @value(flag) and was_forgotten == @facts.forgotten.has(flag) { return }
  var facts = copy @facts.value
  if value == true { facts.trues.add(flag) } else { facts.trues.remove(flag) }
  if value == false { facts.falses.add(flag) } else { facts.falses.remove(flag) }
  if was_forgotten { facts.forgotten.add(flag) } else { facts.forgotten.remove(flag) }
  @facts = Frozen.of(facts)
}

// Drops the flags that won't be read again, so that paths which differ only in those become one.
pub fn Flags.keep(edit self, live: BitSet) {
  claim every flag: Flag {
    @value(flag) == if live.has(flag) { (old self).value(flag) } else { none }
  }

  if live.has_all(@facts.trues) and live.has_all(@facts.falses) and live.has_all(@facts.forgotten) {
    return
  }

  var facts = copy @facts.value
  facts.trues.retain_all(live)
  facts.falses.retain_all(live)
  facts.forgotten.retain_all(live)
  @facts = Frozen.of(facts)
}

// Returns whether following these flags makes it needless to follow the others.
pub fn Flags.covers(self, other: Flags) -> Bool {
  claim result == every flag: Flag { @value(flag) is none or @value(flag) == other.value(flag) }

  other.facts.trues.has_all(@facts.trues) and other.facts.falses.has_all(@facts.falses)
}

// Makes these flags stand for the others too, by forgetting those on which they differ.
pub fn Flags.merge(edit self, other: Flags) {
  // A value on which both agree is never forgotten, and every other one is marked.
  claim every flag: Flag {
    if (old self).value(flag) == other.value(flag) {
      @value(flag) == other.value(flag)
    } else {
      @value(flag) is none and @has_forgotten(:flag(flag))
    }
  }

  var facts = copy @facts.value, lost = @mentioned()
  lost.add_all(other.mentioned())
  facts.trues.retain_all(other.facts.trues)
  facts.falses.retain_all(other.facts.falses)
  lost.remove_all(facts.trues)
  lost.remove_all(facts.falses)
  facts.forgotten.add_all(lost)
  @facts = Frozen.of(facts)
}

fn Flags.mentioned(self) -> BitSet {
  var all = copy @facts.forgotten
  all.add_all(@facts.trues)
  all.add_all(@facts.falses)
  all
}

// Returns whether the forgotten flags could have more than `limit` combinations by themselves.
pub fn Flags.has_forgotten_many(self, limit: Int) -> Bool {
  have_more_combinations(@facts.forgotten.count(), limit)
}

pub fn have_more_combinations(flag_count: Int, limit: Int) -> Bool {
  if 2.checked_pow(flag_count) is some(count) { count > limit } else { true }
}

// Returns whether these paths allow more than `limit` combinations of values, between them.
pub fn is_crowded(crowd: [Flags], limit: Int) -> Bool {
  var mentioned = BitSet(), combinations = Set<List<u64>>()
  for each in crowd { mentioned.add_all(each.mentioned()) }
  for each in crowd {
    var open = copy mentioned, filled: List<BitSet> = [each.facts.trues]
    open.remove_all(each.facts.trues)
    open.remove_all(each.facts.falses)
    if have_more_combinations(open.count(), limit) { return true }
    for flag in open.iter() {
      var others = copy filled
      for edit other in others { other.add(flag) }
      filled.append(others)
    }

    for combination in filled { combinations.add(combination.key()) }
    if combinations.size > limit { return true }
  }

  false
}

test "flags cover those that know the same, or more" {
  var few = Flags.of([]), more = Flags.of([])
  few.set(5, true)
  for flag in [5, 200] { more.set(flag, true) }
  expect few.covers(more) and not more.covers(few)
  more.keep(BitSet.of([5]))
  expect more.covers(few)
  more.set(5, false)
  expect not few.covers(more) and Flags.of([]).covers(more)
}

test "a crowd is counted by its combinations, however they overlap" {
  var crowd = List<Flags>()
  for first in [some(true), some(false), none] {
    for second in [some(true), some(false), none] {
      var each = Flags.of([])
      each.set(0, first)
      each.set(3, second)
      each.set(4, true)
      crowd.push(each)
    }
  }

  expect not is_crowded(crowd, 4) and is_crowded(crowd, 3)

  var merged = copy crowd[0]
  merged.merge(crowd[1])
  expect [0, 3, 4].map(flag => merged.value(flag)) == [true, none, true]
  expect merged.has_forgotten(:flag(3)) and merged.covers(crowd[0]) and merged.covers(crowd[1])
}
