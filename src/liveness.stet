// Finds which flags are still to be read at each node. Paths are kept apart only by those.
import ./flow { Flag, Function, Node, NodeId, Operation }

// Fills in each node's live flags, and leads the edges around the nodes that no read depends on.
pub fn follow_flags(edit nodes: List<Node>, functions: [Function]) {
  mark(edit nodes, functions)
  bypass_idle_nodes(edit nodes, functions)
}

// Leaves no flag live and no result known, so that every test of plain data goes both ways.
pub fn ignore_flags(edit nodes: List<Node>, functions: [Function]) {
  for edit node in nodes {
    if edit node.operation is :exit(_, _, from) { from = :either }
  }

  bypass_idle_nodes(edit nodes, functions)
}

// Searches backward from each test and each result, as far as the steps that make its value. So an
// argument counts as read only if the helper reads it.
fn mark(edit nodes: List<Node>, functions: [Function]) {
  var ways_in = List.filled(nodes.size, List<NodeId>()), calls = Map<NodeId, List<NodeId>>()
  var waiting = List<(NodeId, Flag)>()
  for id, node in nodes {
    for edge in node.edges { ways_in[edge.target].push(id) }
    match node.operation {
      :branch(some(flag), _) | :exit(_, _, :flag(flag)) => waiting.push((id, flag))
      :helper(call) if not call.inputs.is_empty() =>
        calls.get_or_insert(functions[call.function].entry, []).push(id)
      else => {}
    }
  }

  while waiting.pop() is some((id, flag)) {
    if not nodes[id].live.add(flag) { continue }
    for earlier in ways_in[id] {
      if traced_back(nodes[earlier].operation, flag) is some(from) { waiting.push((earlier, from)) }
    }

    if nodes[id].operation is not :start { continue }
    for caller in calls.get(id) else [] {
      if nodes[caller].operation is :helper(call) and call.inputs[flag] is :flag(from) {
        waiting.push((caller, from))
      }
    }
  }
}

// Returns the flag that has, before an operation, the value that this one has after it.
fn traced_back(operation: Operation, flag: Flag) -> Flag? {
  match operation {
    :set(target, source) if target == flag => source.as_flag()
    :helper(call) if call.result == flag => none
    else => flag
  }
}

fn bypass_idle_nodes(edit nodes: List<Node>, functions: [Function]) {
  var landings = List.filled_by(nodes.size, id => id), step = 0
  for id, node in reverse nodes {
    if node.operation is not :share(_) { step = id }
    has_no_shares = node.operation is :prepare(call) and landings[node.successor()] == call
    if has_no_shares or is_idle(nodes, functions, node, nodes[step]) {
      landings[id] = landings[node.successor()]
    }
  }

  for edit node in nodes {
    for edit edge in node.edges { edge.target = landings[edge.target] }
  }
}

// `step` is the first node from this one on that isn't a `share`.
fn is_idle(nodes: [Node], functions: [Function], node: Node, step: Node) -> Bool {
  match node.operation {
    :set(target, _) => not is_live_after(nodes, node, target)
    :share(flag) => count_copies(nodes, functions, step, flag) < 2
    else => false
  }
}

// Returns how many flags that are still to be read get this one's value from a step, or keep it.
fn count_copies(nodes: [Node], functions: [Function], step: Node, flag: Flag) -> Int {
  var count = 0
  if traced_back(step.operation, flag) == flag and is_live_after(nodes, step, flag) { count += 1 }
  match step.operation {
    :set(target, _) => if is_live_after(nodes, step, target) { count += 1 }
    :helper(call) => for parameter in nodes[functions[call.function].entry].live.iter() {
      if call.inputs[parameter] == :flag(flag) { count += 1 }
    }
    else => panic("no other operation copies a flag")
  }

  count
}

fn is_live_after(nodes: [Node], node: Node, flag: Flag) -> Bool {
  node.edges.any(edge => nodes[edge.target].live.has(flag))
}
