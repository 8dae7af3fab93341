fn problem(texts: List<Text>) -> Text {
  _ = parse(texts) catch e { return "{e.at.describe(["a", "b"])}: {e.message}" }
  "none"
}

const empty_protocol = `protocol P { final state s }`

test problem {
  [`fn main() {`]                  => "a:1:12: expected a statement, but found the end of the file"
  [`fn "main"`]                    => "a:1:4: expected the function's name, but found a number or a string"
  ["", empty_protocol]             => "none"
  [empty_protocol, empty_protocol] => "b:1:10: the protocol `P` is declared twice"
  [`fn main() {}`, `fn main() {}`] => "none"
  [`fn main() {} fn main() {}`]    => "a:1:17: the function `main` is declared twice in this file"
  ["let"]                          => "a:1:1: expected `protocol` or `fn`, but found `let`"
}
