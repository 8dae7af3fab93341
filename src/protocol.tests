fn parse_text(text: Str) -> Protocol {
  var input = tokens.read(0, text)
  parse(edit input)
}

fn problem(body: Str) -> Text {
  _ = parse_text("P \{\n{body} }") catch e { return "{e.at.line}:{e.at.column}: {e.message}" }
  "none"
}

test "a diagram is read, with arrows to states that come later" {
  file = parse_text(`
    File {
      new open -> opened | throws
      state opened {
        read, write -> opened | throws closed
        is_done -> true closed | false opened
      }
      final state closed
    }
    `)

  expect file.states
    == [State { name: "opened", is_final: false }, State { name: "closed", is_final: true }]
  expect file.constructors["open"] == Constructor { state: 0, can_throw: true }
  expect file.methods.keys() == ["read", "write", "is_done"]
  expect file.methods["write"].outcomes.keys() == [0]
  expect file.methods["write"].outcomes[0]
    == [Outcome { ending: :returns, state: 0 }, Outcome { ending: :throws, state: 1 }]
  expect file.methods["is_done"].endings == [:answers_true, :answers_false]
}

test problem {
  "final state a new new -> a"          => "none"
  "state a"                             => "1:1: `P` needs a `final state`, in which an object may be let go"
  "final state a state a"               => "2:21: the state `a` is declared twice"
  "final state throws"                  => "2:13: expected a state's name, but found `throws`"
  "final state a new n -> b"            => "2:24: there's no state `b`"
  "final state a new n -> a new n -> a" => "2:30: the constructor `n` is declared twice"
  `final state a { m -> b }`            => "2:22: there's no state `b`"
  `final state a { m, m -> a }`         => "2:20: `m` is listed twice in this state"
  `final state a { m -> throws }`       => "2:29: expected a state's name, but found `}`"
  `final state a { m -> a | true a }`   => "2:17: `m` has to answer true or false everywhere, or nowhere"
  "m -> a"                              => "2:1: expected `new`, `state` or `final state`, but found `m`"
}
