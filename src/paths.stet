// Tells how an object got from its creation to a fault.
import ./analysis { Analysis }
import ./findings { Finding }
import ./flow { Node }
import ./holders { Link }
import ./protocol { Ending }
import ./source { Location }
import ./worklist { Arrival, Object, VisitId }

// `depth` counts the helpers that the path is inside.
pub data Step { at: Location, depth: Int, kind: StepKind, text: Text }

pub type StepKind =
  | handover   // The object is passed to a helper, whose steps come next.
  | last_call  // The same, where the object's own function makes the call that ends in the fault.
  | uncounted  // A call doesn't count as finishing the object.
  | other

// What's left to tell. It's kept on a stack, since calls may nest deeper than recursion could.
type Task = tell(Step) | arrive(VisitId, depth: Int)

type Teller {
  analyzed: read Analysis,
  tasks: List<Task> = [],
  // Each way through a helper is spelled out only once, or a path could be exponentially long.
  told_exits: Set<VisitId> = Set(),
}

// The path has the steps that touch the object and those that choose a way. It ends at the fault.
pub fn path_to(analyzed: Analysis, finding: Finding) -> List<Step> {
  var teller = Teller { analyzed }, steps = List<Step>()
  teller.plan_step(finding.visit, finding.calls.size, :other, describe_fault(analyzed, finding))
  teller.plan_history(finding.visit, finding.calls.size)
  for depth, call in reverse finding.calls {
    kind: StepKind = if depth == 0 { :last_call } else { :handover }
    teller.plan_step(call, depth, kind, describe_handover(analyzed, call))
    teller.plan_history(call, depth)
  }

  while teller.tasks.pop() is some(task) {
    match take task {
      :tell(step) => steps.push(step)
      :arrive(id, depth) => teller.plan_arrival(id, depth)
    }
  }

  steps
}

// Leaves out the steps inside helpers, and those that lead into them, but for the call that leads
// to the fault. The creation, the fault and a call that doesn't count stay at any depth.
pub fn shorten(path: [Step]) -> List<Step> {
  // A short path still goes from the creation to the fault.
  claim result.first() == path.first() and result.last() == path.last()
  claim if path.size >= 2 {
    result
      == [path[0]] + path[1..path.size - 1].filter(step => is_wanted(step)) + [path[path.size - 1]]
  }

  if path.size < 2 { return path }
  between = path[1..path.size - 1].filter(
    step => step.kind == :uncounted or (step.depth == 0 and step.kind != :handover)
  )

  [path[0]] + between + [path[path.size - 1]]
}

// Returns whether a step between a path's two ends belongs in its short form.
spec fn is_wanted(step: Step) -> Bool {
  match step.kind {
    :handover => false
    :uncounted => true
    :last_call | :other => step.depth == 0
  }
}

// Like the other plans, this is told before all that has been planned so far.
fn Teller.plan_step(edit self, id: VisitId, depth: Int, kind: StepKind, take text: Text) {
  @tasks.push(:tell(Step { at: @analyzed.node_of(id).at, depth, kind, text }))
}

// Plans the object's visits up to `last`, since it was made or was passed to this function.
fn Teller.plan_history(edit self, last: VisitId, depth: Int) {
  var id = last
  while @analyzed.visit(id).object is not none and @analyzed.visit(id).arrival is some(arrival) {
    @tasks.push(:arrive(id, depth))
    id = arrival.from
  }
}

fn Teller.plan_arrival(edit self, id: VisitId, depth: Int) {
  analyzed = @analyzed
  arrival = analyzed.visit(id).arrival else panic("a history has only visits with an arrival")
  after = analyzed.object_of(id)
  if describe(analyzed, arrival, after) is some(text) {
    @plan_step(arrival.from, depth, if arrival.is_uncounted { :uncounted } else { :other }, text)
  }

  exit = arrival.helper_exit else return
  before = analyzed.visit(arrival.from).object else return @plan_history(exit, depth + 1)
  is_uneventful = arrival.ending == :returns
    and before.state == after.state
    and before.is_doubted == after.is_doubted
  if not is_uneventful and @told_exits.add(exit) {
    @plan_history(exit, depth + 1)
    @plan_step(arrival.from, depth, :handover, describe_handover(analyzed, arrival.from))
  }
}

table ending_verb(ending: Ending) -> Str {
  :returns       => "returns"
  :answers_true  => "answers true"
  :answers_false => "answers false"
  :throws        => "throws"
}

table link_verb(link: Link) -> Str {
  :yes or :ambiguous => "now refers"
  :maybe             => "may now refer"
  :no                => "no longer refers"
}

// Describes the step that led to `after`, unless it's of no interest.
fn describe(analyzed: Analysis, arrival: Arrival, after: Object) -> Text? {
  node = analyzed.node_of(arrival.from)
  before = analyzed.visit(arrival.from).object else {
    verb = if node.operation is :create(_) { "creates" } else { "returns" }
    return "`{node.text}` {verb} it in state {analyzed.state_of(after).name}"
  }

  if arrival.is_uncounted {
    reason = "doesn't count as finishing it, since the reference could mean another object"
    return describe_call(node, arrival.ending, reason)
  }

  match node.operation {
    :method(call) if before.holders.may_have(call.receiver) => {
      is_legal = analyzed.graph.method(call).outcomes.has(before.state)
      change = describe_change(analyzed, before, after)
      describe_call(
        node,
        arrival.ending,
        if is_legal { change } else { "is illegal, and {change}" },
      )
    }
    :helper(call) if arrival.helper_exit is not none => {
      is_returned = call.returned is some(slot) and after.holders.may_have(slot)
      change = describe_change(analyzed, before, after)
      describe_call(
        node,
        arrival.ending,
        if is_returned { "{change}, and returns it" } else { change },
      )
    }
    :create(_) | :method(_) | :helper(_) => describe_other_call(node, arrival.ending)
    :assign(target, _) => {
      link = after.holders.link(target)
      if node.text.is_empty() or link == before.holders.link(target) { return none }
      "`{node.text}` {link_verb(link)} to it"
    }
    :jump => "`{node.text}` is reached"
    :branch(_, true) => "this condition is {arrival.ending == :answers_true}"
    :start
      | :branch(_, false)
      | :share(_)
      | :prepare(_)
      | :set(_, _)
      | :release(_, _)
      | :exit(_, _, _) => none
  }
}

fn describe_handover(analyzed: Analysis, id: VisitId) -> Text {
  node = analyzed.node_of(id)
  :helper(call) = node.operation else panic("only a helper is handed an object")
  held_by = analyzed.object_of(id).holders
  names = analyzed.graph.functions[call.function].parameters
    .filter(parameter => held_by.may_have(call.arguments[parameter.slot]))
    .map(parameter => "`{parameter.name}`")

  "it's passed to `{node.text}` as {names.join(" and ")}"
}

fn describe_change(analyzed: Analysis, before: Object, after: Object) -> Text {
  (from, to) = (analyzed.state_of(before).name, analyzed.state_of(after).name)
  if from == to { "leaves it in state {to}" } else { "takes it from {from} to {to}" }
}

fn describe_call(node: Node, ending: Ending, effect: Str) -> Text {
  if ending == :returns { return "`{node.text}` {effect}" }
  "`{node.text}` {ending_verb(ending)}, and {effect}"
}

// A call that doesn't touch the object matters only if it chooses a way.
fn describe_other_call(node: Node, ending: Ending) -> Text? {
  if ending == :returns { none } else { "`{node.text}` {ending_verb(ending)}" }
}

fn describe_fault(analyzed: Analysis, finding: Finding) -> Text {
  node = analyzed.node_of(finding.visit)
  match node.operation {
    :method(call) => {
      states = analyzed.graph.protocols[call.protocol].states
      allowed = analyzed.graph.method(call).outcomes.map((id, _) => states[id].name)
      "`{node.text}` needs state {allowed.join(" or ")}"
    }
    :assign(_, _) => "`{node.text}` is overwritten, and nothing else refers to it"
    :release(_, :end_of_statement) => "no variable keeps it"
    :release(_, :end_of_scope) => "the last variable that refers to it goes out of scope"
    :exit(:throws, _, _) => "the error leaves `{node.text}`, and nothing refers to it any more"
    :exit(_, _, _) => "`{node.text}` returns, and nothing refers to it any more"
    :start
      | :jump
      | :branch(_, _)
      | :share(_)
      | :prepare(_)
      | :set(_, _)
      | :create(_)
      | :helper(_) => panic("this operation has no faults")
  }
}
