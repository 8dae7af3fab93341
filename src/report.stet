// The text that the command prints.
import ./analysis { Analysis }
import ./findings { Finding }
import ./paths

// Steps inside helpers are indented, up to this many levels.
const max_indent = 10

pub fn finding(analyzed: Analysis, found: Finding, file_names: [Text], is_short: Bool) -> Text {
  var text = "{found.at.describe(file_names)}: {headline(analyzed, found)}\n"
  var path = paths.path_to(analyzed, found)
  if is_short { path = paths.shorten(path) }
  for step in path {
    indent = "  ".repeat(1 + min(step.depth, max_indent))
    text.add("{indent}{step.at.describe(file_names)}: {step.text}\n")
  }

  caveats = found.caveats(analyzed)
  if caveats.has_merged_aliases {
    text.add(
      "  note: it has too many possible aliases to keep apart, so this path may be impossible\n"
    )
  }

  if caveats.has_forgotten_flag {
    text.add("  note: it depends on too many flags to keep apart, so this path may be impossible\n")
  }

  text + "\n"
}

fn headline(analyzed: Analysis, found: Finding) -> Text {
  object = analyzed.object_of(found.visit)
  type_name = analyzed.graph.protocols[object.protocol].name.text
  state = analyzed.state_of(object).name
  match found.kind {
    :illegal_call => {
      call = analyzed.node_of(found.visit).text
      "illegal call: `{call}` when the {type_name} may be in state {state}"
    }
    :abandoned => "abandoned resource: the {type_name} may be left in state {state}"
    :uncertain_cleanup =>
      "uncertain cleanup: the {type_name} is finished only through an ambiguous reference"
  }
}

// A helper is judged by the objects that reach it, so this says where none did.
pub fn unchecked_parameters(analyzed: Analysis, file_names: [Text]) -> Text {
  var reached = Set<(Int, Int)>(), text = ""
  for entry, _ in analyzed.summary_ids {
    given = entry.given else continue
    for parameter in analyzed.graph.functions[entry.function].parameters {
      if given.parameters.may_have(parameter.slot) { reached.add((entry.function, parameter.slot)) }
    }
  }

  for id, function in analyzed.graph.functions {
    for parameter in function.parameters {
      if reached.has((id, parameter.slot)) { continue }
      text.add(
        "{function.name.at.describe(file_names)}: note: no object reaches `{parameter.name}`"
      )
      text.add(" in `{function.name.text}`, so the calls on it weren't checked\n")
    }
  }

  text
}

pub fn verdict(finding_count: Int, function_count: Int) -> Text {
  problems = if finding_count == 0 { "no problems" } else { finding_count.with_noun("problem") }
  "Checked {function_count.with_noun("function")}, and found {problems}.\n"
}
