// What one step of a program means for one object. The analysis applies these along every path.
import ./holders { Holders }
import ./protocol { Method, Outcome, State, StateId }

pub data Effect { is_legal: Bool, outcomes: List<Outcome> }

// Returns the effect of a method call on an object, which may or may not be its receiver.
pub fn call_effect(method: Method, state: StateId, is_receiver: Bool) -> Effect {
  // A call is refused just when it's made on the object, in a state that doesn't list the method.
  claim result.is_legal == (not is_receiver or method.outcomes.has(state))

  // A legal call follows the diagram's arrows.
  claim if is_receiver and result.is_legal { result.outcomes == method.outcomes[state] }

  // Any other call leaves the object as it was, however that call ends.
  claim if not is_receiver or not result.is_legal {
    result.outcomes.all(outcome => outcome.state == state)
      and method.endings.all(ending => result.outcomes.has(Outcome { ending, state }))
  }

  if is_receiver and method.outcomes.get(state) is some(outcomes) {
    return Effect { is_legal: true, outcomes }
  }

  Effect {
    is_legal: not is_receiver,
    outcomes: method.endings.map(ending => Outcome { ending, state }),
  }
}

pub fn is_abandoned(state: State, held_by: Holders) -> Bool {
  // An unfinished object is passed over only while something still refers to it.
  claim if not state.is_final and not result {
    any slot: Int { held_by.has(slot) }
  }

  claim if state.is_final { not result }

  not state.is_final and held_by.is_empty()
}

test "a call moves its receiver, and only if it's legal" {
  closes = Outcome { ending: :returns, state: 1 }
  close = Method { outcomes: Map.of_pairs([(0, [closes])]), endings: [:returns] }
  expect call_effect(close, 0, true) == Effect { is_legal: true, outcomes: [closes] }
  expect call_effect(close, 0, false).outcomes == [Outcome { ending: :returns, state: 0 }]
  expect call_effect(close, 2, true)
    == Effect { is_legal: false, outcomes: [Outcome { ending: :returns, state: 2 }] }
}
