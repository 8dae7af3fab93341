// The text that the command prints.
import ./analysis { Analysis }
import ./findings { Finding }
import ./paths

// Steps inside helpers are indented, up to this many levels.
const max_indent = 10

pub fn finding(analyzed: Analysis, found: Finding, file_names: [Text]) -> Text {
  var text = "{found.at.describe(file_names)}: {headline(analyzed, found)}\n"
  for step in paths.path_to(analyzed, found) {
    indent = "  ".repeat(1 + min(step.depth, max_indent))
    text.add("{indent}{step.at.describe(file_names)}: {step.text}\n")
  }

  if found.is_approximate(analyzed) {
    text.add(
      "  note: it has too many possible aliases to keep apart, so this path may be impossible\n"
    )
  }

  text + "\n"
}

fn headline(analyzed: Analysis, found: Finding) -> Text {
  object = analyzed.object_of(found.visit)
  type_name = analyzed.graph.protocols[object.protocol].name.text
  state = analyzed.state_of(object).name
  match found.kind {
    :illegal_call => {
      call = analyzed.node_of(found.visit).text
      "illegal call: `{call}` when the {type_name} may be in state {state}"
    }
    :abandoned => "abandoned resource: the {type_name} may be left in state {state}"
    :uncertain_cleanup =>
      "uncertain cleanup: the {type_name} is finished only through an ambiguous reference"
  }
}

pub fn verdict(finding_count: Int, function_count: Int) -> Text {
  problems = if finding_count == 0 { "no problems" } else { finding_count.with_noun("problem") }
  "Checked {function_count.with_noun("function")}, and found {problems}.\n"
}
