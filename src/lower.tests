import ./samples

fn build_main(body: Str) -> Graph {
  build(program.parse([samples.library, "fn main() \{\n{body}\n}"]))
}

fn problem(body: Str) -> Text {
  _ = build_main(body) catch e { return "{e.at.line}:{e.at.column}: {e.message}" }
  "none"
}

test "a call that can throw has an edge to an exit of its own" {
  nodes = build_main("let f = File.open() f.write()").nodes
  expect nodes.map(node => node.text)
    == ["main", "File.open()", "f", "", "f.write()", "main", "main"]
  expect nodes[2].operation == :assign(0, 1)
  expect nodes[3].operation == :release(1, :end_of_statement)
  expect nodes[4].edges
    == [flow.Edge { ending: :returns, target: 5 }, flow.Edge { ending: :throws, target: 6 }]
  expect nodes[6].operation == :exit(:throws) and nodes[6].at == nodes[4].at
}

test problem {
  "if ? \{ break }"                   => "2:8: `break` has to be inside a loop"
  "let n = 1 n = File.open().read(n)" => "none"
  "f.read()"                          => "2:1: there's no variable `f`"
  "let f = f"                         => "2:9: there's no variable `f`"
  "let n = 1 let n = 2"               => "2:15: the name `n` is already in use"
  "let File = 1"                      => "2:5: the name `File` is already in use"
  "File.make()"                       => "2:6: File has no constructor `make`"
  "File.open().send()"                => "2:13: File has no method `send`"
  "File.open().read().read()"         => "2:20: `read` is called on plain data, which has no methods"
  "let f = File.open() f = 1"         => "2:25: expected an object of type File, but this is plain data"
  "File.open(Cursor.start())"         => "2:11: expected plain data, but this is an object of type Cursor"
}

test "a variable has to be assigned on every path to its use" {
  expect problem("let f: File if ? \{ f = File.open() } else \{ f = File.open() } f.read()")
    == "none"
  expect problem("let f: File if ? \{ f = File.open() } \nf.read()")
    == "3:1: `f` may not have been assigned yet"
  expect problem("\{ let f: File } let g = File.open() g.read()") == "none"
  expect problem("let f: Disk") == "2:8: there's no protocol `Disk`"
}
