#!/usr/bin/env python3
# Runs the built program on inputs that are large in each way that could make it slow or overflow
# its stack.
import os
import subprocess

FILE = """protocol File {
  new open -> opened
  state opened { read -> opened  write -> opened | throws opened  close -> closed }
  final state closed
}
"""


def check(name, client, exit_code, last_words, seconds=60, options=()):
    with open(name, "w") as file:
        file.write(FILE + client)
    command = [os.environ["PROGRAM"], *options, name]
    run = subprocess.run(command, capture_output=True, text=True, timeout=seconds)
    assert run.returncode == exit_code, (name, run.returncode, run.stderr)
    assert (run.stdout + run.stderr).endswith(last_words + "\n"), (name, run.stdout[-200:])
    return run.stdout


def each(count, line):
    return "".join(line.replace("NEXT", str(n + 1)).replace("N", str(n)) + "\n" for n in range(count))


check("many_functions",
      "fn use(f: File) { f.write() }"
      + each(20000, "fn fN() { let f = File.open() try { while ? { use(f) } } finally { f.close() } }"),
      0, "no problems.")

deep_calls = ("fn main() { let f = File.open() f0(f) f.read() } fn f50000(f: File) { f.close() }"
              + each(50000, "fn fN(f: File) { fNEXT(f) }"))
check("deep_calls", deep_calls, 1, "1 problem.")

# Only main's four steps are left of 100,000.
short = check("deep_calls", deep_calls, 1, "1 problem.", options=["--short"])
assert sum(line.startswith("  ") for line in short.splitlines()) == 4, short[:1000]

check("many_branches",
      "fn main() { let f = File.open()" + each(20000, "if ? { f.read() } else { let g = f }") + "}",
      1, "1 problem.")

check("many_objects",
      "fn main() {" + each(500, "let fN = File.open() fN.read() fN.close()") + "}",
      0, "no problems.")

check("many_unassigned",
      "fn main() {" + each(3000, "let fN: File") + each(50000, "if ? {}") + "}",
      0, "no problems.")

check("many_aliases",
      "fn main() { let a = File.open() let b = File.open()"
      + each(300, "let hN = a if ? { hN = b }") + each(300, "hN.read()") + "a.close() b.close() }",
      0, "no problems.")

parameters = ", ".join(f"p{n}: File" for n in range(30)) + ", d: File"
arguments = parameters.replace(": File", "")
check("aliases_across_helpers",
      "fn main() { let a = File.open() let b = File.open() f0(" + "a, " * 30 + "b) a.close() b.close() }"
      + each(30, f"fn fN({parameters}) {{ if ? {{ pN = d }} fNEXT({arguments}) }}")
      + f"fn f30({parameters}) {{ p7.read() }}",
      0, "no problems.")

flags = ", ".join(f"p{n}" for n in range(200))
tests = each(200, "if pN and not closed { f.write() }")
check("many_flags",
      f"fn main({flags}) {{ let f = File.open() let closed = false try {{ {tests}"
      + f"if ? {{ f.close() closed = true }} {tests} }} finally {{ if not closed {{ f.close() }} }} }}",
      0, "no problems.", seconds=10)

check("many_flags_and_a_leak",
      f"fn main({flags}) {{ let f = File.open()" + each(200, "if pN { f.read() }")
      + "if " + flags.replace(",", " and") + " { return } f.close() }",
      1, "1 problem.", seconds=10)

# These 200 flags count through all their combinations.
check("counting_flags",
      "fn main() { let f = File.open()" + each(200, "let pN = false") + "while ? { let carry = true"
      + each(200, " if carry { carry = pN pN = not pN }") + "} f.close() }",
      0, "no problems.", seconds=10)

check("flags_and_aliases",
      f"fn main({flags}) {{ let a = File.open() let b = File.open()"
      + each(200, "let hN = a if pN { hN = b }") + each(200, "if pN { hN.read() }") + "a.close() b.close() }",
      0, "no problems.", seconds=10)

check("flags_in_recursion",
      "fn main() { let f = File.open() turn(f, false" + ", true" * 200 + ") f.close() }"
      + f"fn turn(f: File, closed, {flags}) {{ if closed {{ f.close() }} try {{ {tests} }} catch {{}}"
      + f"if ? {{ turn(f, closed, {flags.removeprefix('p0, ')}, ?) }} }}",
      0, "no problems.", seconds=10)

check("flags_across_helpers",
      "fn main() { let f = File.open() f0(f" + ", false" * 200 + ") f.close() }"
      + each(100, f"fn fN(f: File, {flags}) {{ if ? {{ pN = true }} fNEXT(f, {flags}) }}")
      + f"fn f100(f: File, {flags}) {{" + each(200, "if pN { f.read() }") + "if p199 { f.close() } }",
      0, "no problems.")


def options_client(helper_count, option_count, last):
    """Each helper hands all the options to some of the next three, and the last may call `last`."""
    options = ", ".join(f"p{n}" for n in range(option_count))
    text = f"fn main({options}) {{ let f = File.open() h0(f, {options}) f.close() }}\n"
    for n in range(helper_count):
        calls = [f"if p{(3 * n + k) % option_count} {{ h{min(helper_count, n + 1 + k)}(f, {options}) }}"
                 for k in range(3)]
        text += f"fn h{n}(f: File, {options}) {{ {' '.join(calls)} f.read() }}\n"
    return text + f"fn h{helper_count}(f: File, {options}) {{ if ? {{ f.{last}() }} }}\n"


for helper_count, seconds in [(50, 5), (100, 20)]:
    output = check("options_and_a_mistake", options_client(helper_count, 8, "close"),
                   1, f"{helper_count + 2} problems.", seconds=seconds)
    assert output.count("creates it") == output.count("needs state") == helper_count + 2

check("many_options", options_client(100, 20, "read"), 0, "no problems.", seconds=10)

# Only a second walk keeps each caller's `mine`, and the callers that are alike share it.
twenty = ", ".join(f"p{n}" for n in range(20))
helpers = options_client(100, 20, "read").split("\n", 1)[1]
check("a_flag_among_many_options",
      helpers.replace(", p0,", ", mine, p0,").replace("if ? { f.read() }", "if mine { throw }")
      + each(100, f"fn keepN({twenty}) {{ let f = File.open() h0(f, false, {twenty}) f.close() }}")
      + f"fn drop({twenty}) {{ let f = File.open() try {{ h0(f, true, {twenty}) }} finally {{ f.close() }} }}",
      0, "no problems.", seconds=20)

# Whether it's flags or states that make many faults at one place, they're traced together.
six_flags = ", ".join(f"p{n}" for n in range(6))
check("faults_by_flags",
      f"fn main({six_flags}) {{ let f = File.open() f.close() f0(f, {six_flags}) }}"
      + each(300, f"fn fN(f: File, {six_flags}) {{ if ? {{ fNEXT(f, {six_flags}) }} f300(f, {six_flags}) }}")
      + f"fn f300(f: File, {six_flags}) {{" + each(6, "if pN { f.read() }") + "}",
      1, "6 problems.", seconds=10)

check("faults_by_states",
      "protocol Dial { new make -> s0 " + each(5000, "final state sN { turn -> sNEXT }")
      + "final state s5000 { turn -> s0 } state stuck { read -> stuck } } fn main() { f0(Dial.make()) }"
      + each(20000, "fn fN(d: Dial) { fNEXT(d) }") + "fn f20000(d: Dial) { while true { d.turn() d.read() } }",
      1, "1 problem.", seconds=10)

check("many_saved_answers",
      "fn main() { let f = File.open()" + each(20000, "let pN = f.read() if pN { f.read() }") + "f.close() }",
      0, "no problems.")

# The last call has 2^14 copies, and the paths through them all are compared.
check("nested_finally",
      "fn main() { let f = File.open()" + each(14, "try { if ? { return } } finally { f.read()")
      + "f.close()" + "}" * 15,
      0, "no problems.")

# Blocks, conditions and calls may each be nested to the limit, all at once.
deepest_call = "id(" * 498 + "1" + ")" * 498
check("deepest_nesting",
      "fn id(x) { return x } fn main() {" + "while ? {" * 498
      + "if " + "(" * 498 + deepest_call + ")" * 498 + "{}" + "}" * 498 + "}",
      0, "no problems.")

check("deepest_values",
      "fn id(x) { return x } fn main(p) {" + "while ? {" * 498
      + "p = " + "id(p or " * 498 + "1" + ")" * 498 + "}" * 498 + "if p {} }",
      0, "no problems.")

check("too_deep", "fn main() " + "{" * 100000, 2, "nested more than 500 levels deep")
