// Everything that the input files declare.
import ./protocol { Protocol }
import ./source { Name }
import ./syntax
import ./tokens

// Positions in a program's lists.
pub type ProtocolId = Int
pub type FunctionId = Int

pub type Program {
  pub readonly protocols: List<Protocol> = [],
  pub readonly functions: List<syntax.Function> = [],
  protocol_ids: Map<Text, ProtocolId> = Map(),
  // Different files may use the same name, so that each client can have its own `main`.
  function_ids: Map<Text, List<FunctionId>> = Map(),
}

// `texts` has the contents of each file.
pub fn parse(texts: [Text]) -> Program {
  var program = Program {}
  for file, text in texts {
    var input = tokens.read(file, text)
    while not input.is_at_end() {
      if input.eat("protocol") {
        program.add_protocol(protocol.parse(edit input))
      } else if input.eat("fn") {
        program.add_function(syntax.parse_function(edit input))
      } else {
        fail input.expected("`protocol` or `fn`")
      }
    }
  }

  program
}

fn Program.add_protocol(edit self, take declared: Protocol) {
  name = declared.name
  if @protocol_ids.has(name.text) {
    fail source.error(name.at, "the protocol `{name.text}` is declared twice")
  }

  @protocol_ids[name.text] = @protocols.size
  @protocols.push(declared)
}

fn Program.add_function(edit self, take declared: syntax.Function) {
  name = declared.name
  edit namesakes = @function_ids.get_or_insert(name.text, [])
  if namesakes.last() is some(id) and @functions[id].name.at.file == name.at.file {
    fail source.error(name.at, "the function `{name.text}` is declared twice in this file")
  }

  namesakes.push(@functions.size)
  @functions.push(declared)
}

pub fn Program.find_protocol(self, name: Str) -> ProtocolId? { @protocol_ids.get(name) }

// A name means the function in its own file, or else the only one that any file declares.
pub fn Program.function_named(self, name: Name) -> FunctionId {
  ids = @function_ids.get(name.text)
    else fail source.error(name.at, "there's no function `{name.text}`")

  if ids.first_where(id => @functions[id].name.at.file == name.at.file) is some(own) { return own }
  [only] = ids else fail source.error(name.at, "several other files declare `{name.text}`")
  only
}
