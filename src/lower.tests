import ./random_programs { Style }
import ./samples

fn build_main(body: Str) -> Graph { samples.graph_of("fn main() \{\n{body}\n}") }

fn problem(body: Str) -> Text {
  _ = build_main(body) catch e { return "{e.at.line}:{e.at.column}: {e.message}" }
  "none"
}

test "a call that can throw has an edge to an exit of its own" {
  nodes = build_main("let f = File.open() f.write()").nodes
  expect nodes.map(node => node.text)
    == ["main", "File.open()", "f", "", "f.write()", "main", "main"]
  expect nodes[2].operation == :assign(0, 1)
  expect nodes[3].operation == :release(1, :end_of_statement)
  expect nodes[4].edges
    == [flow.Edge { ending: :returns, target: 5 }, flow.Edge { ending: :throws, target: 6 }]
  expect nodes[6].operation == :exit(:throws, none, :either) and nodes[6].at == nodes[4].at
}

test "a call that gives an object is made for the variable that its statement sets, if any" {
  nodes = build_main("let f = File.open() File.open() f = File.open(f.read())").nodes
  calls = nodes.filter(node => node.operation is :create(_) | :method(_))
  expect calls.map(node => node.made_for) == ["f", none, none, "f"]
}

test "a call that shares flags is named by the step before its shares" {
  nodes = samples.graph_of(`fn f(p, q) { f(p, q) if p and q {} }`).nodes
  prepare = nodes[nodes[0].successor()]
  :prepare(call) = prepare.operation else panic("the first call shares p and q")
  first_share = nodes[prepare.successor()]
  expect first_share.operation == :share(0) and nodes[first_share.successor()].successor() == call
  expect nodes[call].text == "f()"
}

test problem {
  "if ? \{ break }"                   => "2:8: `break` has to be inside a loop"
  "let n = 1 n = File.open().read(n)" => "none"
  "f.read()"                          => "2:1: there's no variable `f`"
  "let f = f"                         => "2:9: there's no variable `f`"
  "let n = 1return"                   => "2:9: a number may only have digits"
  "let n = 1 let n = 2"               => "2:15: the name `n` is already in use"
  "let File = 1"                      => "2:5: the name `File` is already in use"
  "let f = File.open() f = not f"     => "2:29: expected plain data, but this is an object of type File"
  "let f = File.open() f = ?"         => "2:25: expected an object of type File, but this is plain data"
  "File.make()"                       => "2:6: File has no constructor `make`"
  "File.open().send()"                => "2:13: File has no method `send`"
  "File.open().read().read()"         => "2:20: `read` is called on plain data, which has no methods"
  "let f = File.open() f = 1"         => "2:25: expected an object of type File, but this is plain data"
  "File.open(Cursor.start())"         => "2:11: expected plain data, but this is an object of type Cursor"
}

test "a variable has to be assigned on every path to its use" {
  expect problem("let f: File if ? \{ f = File.open() } else \{ f = File.open() } f.read()")
    == "none"
  expect problem("let f: File if ? \{ f = File.open() } \nf.read()")
    == "3:1: `f` may not have been assigned yet"
  expect problem("\{ let f: File } let g = File.open() g.read()") == "none"
  expect problem("let p = true let f: File if p \{ f = File.open() } if p \{ \nf.read() }")
    == "3:1: `f` may not have been assigned yet"
  expect problem("let f: Disk") == "2:8: there's no protocol `Disk`"
}

fn problem_in_files(clients: List<Text>) -> Text {
  _ = build(program.parse(clients + [samples.library])) catch e { return e.message }
  "none"
}

test problem_in_files {
  [`fn f(a: File, n) -> File { return f(a, n) }`]    => "none"
  [`fn f() { g() }`]                                 => "there's no function `g`"
  [`fn f(n) { f() }`]                                => "`f` takes 1 argument"
  [`fn f(n) { f(File.open()) }`]                     => "expected plain data, but this is an object of type File"
  [`fn f() { return File.open() }`]                  => "expected plain data, but this is an object of type File"
  [`fn f() -> File { return }`]                      => "this has to return an object of type File"
  [`fn f() -> File { if ? { throw } }`]              => "`f` may end without returning its object"
  [`fn f() -> File { let p = true if p { throw } }`] => "`f` may end without returning its object"
  [`fn main(f: File) {}`]                            => "`main` has no caller, so it can't take or return an object"
  [`fn f() { g() }`, `fn g() {}`]                    => "none"
  [`fn f() { g() }`, `fn g() {}`, `fn g() {}`]       => "several other files declare `g`"
  [`fn g(n) {}`, `fn f() { g() } fn g() {}`]         => "none"
}

// Returns a line of a random program with one mistake in it, for each of these that it has room
// for: a stray character, a lost bracket, or a misspelled callee, receiver, type or arrow's target.
fn spoiled(line: Str) -> List<Text> {
  var lines: List<Text> = ["{line}$"]
  for at in 0..line.size {
    (before, after) = (line[..at], line[at..])
    if line[at] is '(' | ')' | '{' | '}' { lines.push("{before}{after[1..]}") }
    is_call = line[at] == '(' and not before.ends_with(" ") and not line.starts_with("fn ")
    if is_call or line[at] == '.' or before.ends_with(": ") or before.ends_with("-> ") {
      lines.push("{before}x{after}")
    }
  }

  lines
}

test "one mistake anywhere in a random program is refused, even in code that can't be reached" {
  set_time_limit(120s)
  seed = each(0..20)
  style = Style { has_cycles: true, is_uniform: false, is_tidy: seed % 2 == 0 }
  sample = random_programs.generate(seed, style)
  expect problem_in_files(sample.texts) == "none"
  for file, text in sample.texts {
    lines = text.lines()
    for index, line in lines {
      for mistaken in spoiled(line) {
        var texts = copy sample.texts
        texts[file] = "{lines[..index].join("\n")}\n{mistaken}\n{lines[index + 1..].join("\n")}"
        if problem_in_files(texts) == "none" { panic("`{mistaken}` is passed for seed {seed}") }
      }
    }
  }
}
