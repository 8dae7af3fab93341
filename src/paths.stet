// Tells how an object got from its creation to a fault.
import ./analysis { Analysis, Arrival, Object, VisitId }
import ./findings { Finding }
import ./flow { Node }
import ./protocol { Ending }
import ./source { Location }

pub data Step { at: Location, text: Text }

// The path has the steps that touch the object and those that choose a way. It ends at the fault.
pub fn path_to(analyzed: Analysis, finding: Finding) -> List<Step> {
  var steps = List<Step>()
  for id in (finding.calls + [finding.visit]).flat_map(last => history(analyzed, last)) {
    arrival = analyzed.visits[id].arrival else panic("a history has only visits with an arrival")
    if describe(analyzed, arrival, analyzed.object_of(id)) is some(text) {
      steps.push(Step { at: analyzed.node_of(arrival.from).at, text })
    }
  }

  steps.push(Step { at: finding.at, text: describe_fault(analyzed, finding) })
  steps
}

// Returns the object's visits up to `last`, from the one just after its creation.
fn history(analyzed: Analysis, last: VisitId) -> List<VisitId> {
  var ids = List<VisitId>(), id = last
  while analyzed.visits[id].object is not none and analyzed.visits[id].arrival is some(arrival) {
    ids.push(id)
    id = arrival.from
  }

  ids.reverse()
  ids
}

table ending_verb(ending: Ending) -> Str {
  :returns       => "returns"
  :answers_true  => "answers true"
  :answers_false => "answers false"
  :throws        => "throws"
}

// Describes the step that led to `after`, unless it's of no interest.
fn describe(analyzed: Analysis, arrival: Arrival, after: Object) -> Text? {
  node = analyzed.node_of(arrival.from)
  before = analyzed.visits[arrival.from].object
    else return "`{node.text}` creates it in state {analyzed.state_of(after).name}"

  match node.operation {
    :method(call) if before.holders.has(call.receiver) => {
      is_legal = analyzed.graph.method(call).outcomes.has(before.state)
      change = describe_change(analyzed, before, after)
      describe_call(
        node,
        arrival.ending,
        if is_legal { change } else { "is illegal, and {change}" },
      )
    }
    :helper(_) if arrival.helper_exit is not none =>
      describe_call(node, arrival.ending, describe_change(analyzed, before, after))
    :create(_) | :method(_) | :helper(_) => describe_other_call(node, arrival.ending)
    :assign(target, _) => {
      if node.text.is_empty() or after.holders.has(target) == before.holders.has(target) {
        return none
      }

      "`{node.text}` {if after.holders.has(target) { "now" } else { "no longer" }} refers to it"
    }
    :jump => "`{node.text}` is reached"
    :branch => "this condition is {arrival.ending == :answers_true}"
    :start | :release(_, _) | :exit(_, _) => none
  }
}

fn describe_change(analyzed: Analysis, before: Object, after: Object) -> Text {
  (from, to) = (analyzed.state_of(before).name, analyzed.state_of(after).name)
  if from == to { "leaves it in state {to}" } else { "takes it from {from} to {to}" }
}

fn describe_call(node: Node, ending: Ending, effect: Str) -> Text {
  if ending == :returns { return "`{node.text}` {effect}" }
  "`{node.text}` {ending_verb(ending)}, and {effect}"
}

// A call that doesn't touch the object matters only if it chooses a way.
fn describe_other_call(node: Node, ending: Ending) -> Text? {
  if ending == :returns { none } else { "`{node.text}` {ending_verb(ending)}" }
}

fn describe_fault(analyzed: Analysis, finding: Finding) -> Text {
  node = analyzed.node_of(finding.visit)
  match node.operation {
    :method(call) => {
      states = analyzed.graph.protocols[call.protocol].states
      allowed = analyzed.graph.method(call).outcomes.map((id, _) => states[id].name)
      "`{node.text}` needs state {allowed.join(" or ")}"
    }
    :assign(_, _) => "`{node.text}` is overwritten, and nothing else refers to it"
    :release(_, :end_of_statement) => "no variable keeps it"
    :release(_, :end_of_scope) => "the last variable that refers to it goes out of scope"
    :exit(:throws, _) => "the error leaves `{node.text}`, and nothing refers to it any more"
    :exit(_, _) => "`{node.text}` returns, and nothing refers to it any more"
    :start | :jump | :branch | :create(_) | :helper(_) => panic("this operation has no faults")
  }
}
