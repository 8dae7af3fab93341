// What one step of a program means for one object. The analysis applies these along every path.
import ./flags { Flags, Truths }
import ./flow { Flag, Operation, Slot }
import ./holders { Holders, Link }
import ./protocol { Ending, Method, Outcome, State, StateId }

// What a reference means, as far as one object on one path is concerned.
pub type Meaning =
  | another
  | this
  | ambiguous  // The object on this path, but something else on another.
  | unknown    // Paths on which it differs were merged.

// Returns whether a path on which these slots hold the object makes a reference ambiguous for the
// other paths to the same call. One on which the function no longer holds the object doesn't.
pub fn disputes(slot: Slot, held_by: Holders) -> Bool {
  claim if held_by.link(slot).refers() or held_by.is_empty() { not result }

  // It's never overlooked that the function holds the object by another name.
  claim every other: Slot {
    if not held_by.link(slot).refers() and held_by.link(other) != :no { result }
  }

  not held_by.link(slot).refers() and not held_by.is_empty()
}

pub fn meaning_of(link: Link, is_disputed: Bool) -> Meaning {
  claim (result == :another) == (link == :no)
  claim (result == :unknown) == (link == :maybe)
  claim (result == :this) == (link == :yes and not is_disputed)

  match link {
    :no => :another
    :maybe => :unknown
    :yes if not is_disputed => :this
    :yes | :ambiguous => :ambiguous
  }
}

// Returns what a helper's parameter is to the object, given what its argument means.
pub fn parameter_link(argument: Meaning) -> Link {
  // A call counts the same inside the helper as it would have in the caller.
  claim meaning_of(result, is_disputed: false) == argument

  match argument {
    :another => :no
    :this => :yes
    :ambiguous => :ambiguous
    :unknown => :maybe
  }
}

// `uncounted` has the endings after which the object is also followed as if the call hadn't been
// made, because the call can't be trusted to have finished it.
pub data Effect { is_legal: Bool, outcomes: List<Outcome>, uncounted: List<Ending> = [] }

// Returns the effect of a method call on an object, given what the call's receiver means.
pub fn call_effect(states: [State], method: Method, state: StateId, receiver: Meaning) -> Effect {
  // A call is refused just when it's made on the object, in a state that doesn't list the method.
  claim result.is_legal == (receiver == :another or method.outcomes.has(state))

  // A legal call follows the diagram's arrows, all of them.
  claim if receiver is :this | :ambiguous and result.is_legal {
    result.outcomes == method.outcomes[state]
  }

  claim if receiver == :unknown and result.is_legal {
    method.outcomes[state].all(outcome => result.outcomes.has(outcome))
  }

  // An illegal call, or one on another object, leaves this one as it was, however the call ends.
  claim if receiver == :another or not result.is_legal {
    result.outcomes.all(outcome => outcome.state == state)
  }

  claim if receiver is :another | :unknown or not result.is_legal {
    method.endings.all(ending => result.outcomes.has(Outcome { ending, state }))
  }

  // A call through an ambiguous reference is never the last word on finishing the object.
  claim if receiver == :ambiguous and is_unfinished(states, state) {
    every outcome in result.outcomes {
      is_unfinished(states, outcome.state) or result.uncounted.has(outcome.ending)
    }
  }

  claim if receiver != :ambiguous { result.uncounted.is_empty() }

  if receiver == :another {
    return Effect { is_legal: true, outcomes: unchanged(method, state) }
  }

  arrows = method.outcomes.get(state)
    else return Effect { is_legal: false, outcomes: unchanged(method, state) }

  var effect = Effect { is_legal: true, outcomes: arrows }
  if receiver == :unknown { effect.outcomes.append(unchanged(method, state)) }
  if receiver == :ambiguous {
    effect.uncounted =
      arrows.filter(arrow => finishes(states, state, arrow.state)).map(arrow => arrow.ending)
  }

  effect
}

fn unchanged(method: Method, state: StateId) -> List<Outcome> {
  method.endings.map(ending => Outcome { ending, state })
}

spec fn is_unfinished(states: [State], id: StateId) -> Bool {
  0 <= id < states.size and not states[id].is_final
}

fn finishes(states: [State], from: StateId, to: StateId) -> Bool {
  not states[from].is_final and states[to].is_final
}

pub fn is_abandoned(state: State, held_by: Holders) -> Bool {
  // An unfinished object is passed over only while something surely still refers to it.
  claim if not state.is_final and not result {
    any slot: Slot { held_by.link(slot).refers() }
  }

  claim if state.is_final { not result }

  not state.is_final and not held_by.is_surely_held()
}

// Returns whether a real run can take an operation from one set of values to another, and end it in
// this way.
pub spec fn can_step(
  operation: Operation,
  ending: Ending,
  returned: Bool?,
  before: Truths,
  after: Truths,
) -> Bool {
  opaque
  match operation {
    :branch(some(flag), _) | :share(flag) =>
      before.has(flag) == (ending == :answers_true) and differ_only_in(none, before, after)
    :set(flag, :either) => differ_only_in(flag, before, after)
    :set(flag, :constant(value)) => after.has(flag) == value and differ_only_in(flag, before, after)
    :set(flag, :flag(from)) =>
      after.has(flag) == before.has(from) and differ_only_in(flag, before, after)
    :helper(call) => differ_only_in(call.result, before, after)
      and if (call.result, returned) is (some(flag), some(value)) { after.has(flag) == value }
    else => differ_only_in(none, before, after)
  }
}

spec fn differ_only_in(changed: Flag?, before: Truths, after: Truths) -> Bool {
  every flag: Flag { flag == changed or after.has(flag) == before.has(flag) }
}

// Returns what's known of the flags once an operation has ended in this way, or none if they rule
// that out. `returned` is what a helper gave back, if that's known.
pub fn flags_after(
  operation: Operation,
  ending: Ending,
  returned: Bool?,
  take known: Flags,
) -> Flags? {
  // No step that a run can take is left out, and nothing that's known afterward is wrong for it.
  claim every before: Truths, after: Truths {
    if (old known).allows(before) and can_step(operation, ending, returned, before, after) {
      result is some(then) and then.allows(after)
    }
  }

  // A test goes only the way that its flag says, and the way that it went is remembered.
  claim if operation is :branch(some(flag), _) | :share(flag) {
    if (old known).value(flag) == (ending != :answers_true) {
      result is none
    } else {
      result is some(then) and then.value(flag) == (ending == :answers_true)
    }
  }

  match operation {
    :branch(some(flag), _) | :share(flag) => {
      answer = ending == :answers_true
      if known.value(flag) is some(value) {
        return if value == answer { known } else { none }
      }

      known.set(flag, answer, known.has_forgotten(:flag(flag)))
    }
    :set(flag, from) => known.set(flag, known.value_of(from), known.has_forgotten(from))
    :helper(call) => if call.result is some(flag) { known.set(flag, returned) }
    else => {}
  }

  known
}

test "a call moves its receiver, and only if it's legal" {
  states = [State { name: "open", is_final: false }, State { name: "shut", is_final: true }]
  closes = Outcome { ending: :returns, state: 1 }
  close = Method { outcomes: Map.of_pairs([(0, [closes])]), endings: [:returns] }
  expect call_effect(states, close, 0, :this) == Effect { is_legal: true, outcomes: [closes] }
  expect call_effect(states, close, 0, :ambiguous).uncounted == [:returns]
  expect call_effect(states, close, 0, :another).outcomes
    == [Outcome { ending: :returns, state: 0 }]
  expect call_effect(states, close, 2, :this)
    == Effect { is_legal: false, outcomes: [Outcome { ending: :returns, state: 2 }] }
}
