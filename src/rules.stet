// What one step of a program means for one object. The analysis applies these along every path.
import ./flow { Slot }
import ./holders { Holders }
import ./protocol { Ending, Method, Outcome, State, StateId }

// What a reference means, as far as one object on one path is concerned. An ambiguous reference
// means the object on this path, but something else on another.
pub type Meaning = another | this | ambiguous

// `alternatives` says who holds the object at the same point on other paths. Those on which the
// function no longer holds it don't make a reference ambiguous.
pub fn meaning_of(slot: Slot, held_by: Holders, alternatives: [read Holders]) -> Meaning {
  claim (result == :another) == not held_by.has(slot)
  claim (result == :this)
    == (held_by.has(slot) and alternatives.all(other => other.has(slot) or other.is_empty()))

  if not held_by.has(slot) { return :another }
  if alternatives.any(other => not other.is_empty() and not other.has(slot)) { return :ambiguous }
  :this
}

// `uncounted` has the endings after which the object is also followed as if the call hadn't been
// made, because the call can't be trusted to have finished it.
pub data Effect { is_legal: Bool, outcomes: List<Outcome>, uncounted: List<Ending> = [] }

// Returns the effect of a method call on an object, given what the call's receiver means.
pub fn call_effect(states: [State], method: Method, state: StateId, receiver: Meaning) -> Effect {
  // A call is refused just when it's made on the object, in a state that doesn't list the method.
  claim result.is_legal == (receiver == :another or method.outcomes.has(state))

  // A legal call follows the diagram's arrows.
  claim if receiver != :another and result.is_legal { result.outcomes == method.outcomes[state] }

  // Any other call leaves the object as it was, however that call ends.
  claim if receiver == :another or not result.is_legal {
    result.outcomes.all(outcome => outcome.state == state)
      and method.endings.all(ending => result.outcomes.has(Outcome { ending, state }))
  }

  // Only a call that surely means the object can be the last word on finishing it.
  claim if receiver != :this and is_unfinished(states, state) {
    every outcome in result.outcomes {
      is_unfinished(states, outcome.state) or result.uncounted.has(outcome.ending)
    }
  }

  claim if receiver != :ambiguous { result.uncounted.is_empty() }

  if receiver != :another and method.outcomes.get(state) is some(outcomes) {
    if receiver == :this { return Effect { is_legal: true, outcomes } }
    finishing = outcomes.filter(outcome => finishes(states, state, outcome.state))
    return Effect { is_legal: true, outcomes, uncounted: finishing.map(outcome => outcome.ending) }
  }

  Effect {
    is_legal: receiver == :another,
    outcomes: method.endings.map(ending => Outcome { ending, state }),
  }
}

spec fn is_unfinished(states: [State], id: StateId) -> Bool {
  0 <= id < states.size and not states[id].is_final
}

pub fn finishes(states: [State], from: StateId, to: StateId) -> Bool {
  not states[from].is_final and states[to].is_final
}

pub fn is_abandoned(state: State, held_by: Holders) -> Bool {
  // An unfinished object is passed over only while something still refers to it.
  claim if not state.is_final and not result {
    any slot: Int { held_by.has(slot) }
  }

  claim if state.is_final { not result }

  not state.is_final and held_by.is_empty()
}

test "a call moves its receiver, and only if it's legal" {
  states = [State { name: "open", is_final: false }, State { name: "shut", is_final: true }]
  closes = Outcome { ending: :returns, state: 1 }
  close = Method { outcomes: Map.of_pairs([(0, [closes])]), endings: [:returns] }
  expect call_effect(states, close, 0, :this) == Effect { is_legal: true, outcomes: [closes] }
  expect call_effect(states, close, 0, :ambiguous).uncounted == [:returns]
  expect call_effect(states, close, 0, :another).outcomes
    == [Outcome { ending: :returns, state: 0 }]
  expect call_effect(states, close, 2, :this)
    == Effect { is_legal: false, outcomes: [Outcome { ending: :returns, state: 2 }] }
}
