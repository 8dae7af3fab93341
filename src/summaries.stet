// Writes out what each helper does to objects, with arrows like those of a protocol.
import ./analysis { Analysis, Entry, Exit }
import ./flow { Parameter }
import ./program { FunctionId }
import ./protocol { Protocol, StateId }
import ./worklist { SummaryId }

// What a function does with a parameter's object that comes in a certain state.
data Row { parameter: Parameter, state: StateId, summary: SummaryId }

pub fn describe(edit analyzed: Analysis, file_names: [Text]) -> Text {
  graph = analyzed.graph
  var tables = List<List<Row>>(), text = ""
  for id in 0..graph.functions.size { tables.push(summarize(edit analyzed, id)) }
  illegal = with_illegal_calls(analyzed)
  for id, function in graph.functions {
    var lines = tables[id].map(row => describe_row(analyzed, row, illegal.has(row.summary)))
    if describe_new_objects(analyzed, id) is some(line) { lines.push(line) }
    if lines.is_empty() { continue }
    text.add("{function.name.at.describe(file_names)}: summary of `{function.name.text}`\n")
    for line in lines { text.add("  {line}\n") }
    text.add("\n")
  }

  text
}

fn summarize(edit analyzed: Analysis, id: FunctionId) -> List<Row> {
  graph = analyzed.graph
  var rows = List<Row>()
  for parameter in graph.functions[id].parameters {
    for state in 0..graph.protocols[parameter.protocol].states.size {
      rows.push(Row { parameter, state, summary: analyzed.summarize(id, parameter, state) })
    }
  }

  rows
}

// Returns the summaries in which the given object may meet an illegal call, at any depth.
fn with_illegal_calls(analyzed: Analysis) -> Set<SummaryId> {
  var found = Set<SummaryId>()
  var waiting =
    analyzed.faults.filter(fault => fault.kind == :illegal_call).map(fault => fault.visit)
  while waiting.pop() is some(id) {
    summary = analyzed.visit(id).summary
    if analyzed.object_of(id).origin == :passed and found.add(summary) {
      waiting.extend(analyzed.summaries[summary].callers.keys())
    }
  }

  found
}

fn describe_row(analyzed: Analysis, row: Row, is_illegal: Bool) -> Text {
  declared = analyzed.graph.protocols[row.parameter.protocol]
  exits = join_results(analyzed.summaries[row.summary].exits.keys())
  outcome: Text = if is_illegal {
    "(illegal)"
  } else if exits.is_empty() {
    "(never ends)"
  } else {
    describe_exits(declared, exits, mark_returned: true)
  }

  "{row.parameter.name}: {declared.states[row.state].name} -> {outcome}"
}

// Makes one exit of those that differ only in their result. It has a result if they all agree.
fn join_results(exits: [Exit]) -> List<Exit> {
  var results = Map<Exit, Bool?>()
  for exit in exits {
    edit shared = results.get_or_insert(Exit { ..exit, result: none }, exit.result)
    if shared != exit.result { shared = none }
  }

  results.map((exit, shared) => Exit { ..exit, result: shared })
}

fn describe_new_objects(analyzed: Analysis, function: FunctionId) -> Text? {
  summary = analyzed.summaries[analyzed.summary_ids[Entry { function }]]
  made = summary.exits.filter((exit, _) => exit.state is not none)
  declared = analyzed.graph.protocols[analyzed.object_of(try made.values().first()).protocol]
  "new {declared.name.text} -> {describe_exits(declared, made.keys(), mark_returned: false)}"
}

fn describe_exits(declared: Protocol, exits: [Exit], mark_returned: Bool) -> Text {
  in_order = exits.sorted_by(exit => (exit.ending == :throws, exit.state else 0))
  in_order
    .map(exit => {
      state = exit.state else panic("these are the exits of an object")
      var text =
        "{if exit.ending == :throws { "throws " } else { "" }}{declared.states[state].name}"
      if exit.result is some(value) { text = "{value} {text}" }
      if exit.is_doubted { text.add(" (uncertain cleanup)") }
      if mark_returned and exit.returned != :no { text.add(" (returned)") }
      text
    })
    .join(" | ")
}
