// Finds which flags are still to be read at each node. Paths are kept apart only by those.
import ./flow { Flag, Node, NodeId, Operation }

// Fills in each node's live flags, and leads the edges around the nodes that no read depends on.
pub fn apply(edit nodes: List<Node>) {
  mark(edit nodes)
  bypass_idle_nodes(edit nodes)
}

// Searches backward from each test, as far as the steps that set its flag.
fn mark(edit nodes: List<Node>) {
  var ways_in = List.filled(nodes.size, List<NodeId>()), waiting = List<(NodeId, Flag)>()
  for id, node in nodes {
    for edge in node.edges { ways_in[edge.target].push(id) }
    if node.operation is :branch(some(flag), _) { waiting.push((id, flag)) }
  }

  while waiting.pop() is some((id, flag)) {
    if not nodes[id].live.add(flag) { continue }
    for earlier in ways_in[id] {
      if traced_back(nodes[earlier].operation, flag) is some(from) { waiting.push((earlier, from)) }
    }
  }
}

// Returns the flag that has, before an operation, the value that this one has after it.
fn traced_back(operation: Operation, flag: Flag) -> Flag? {
  if operation is :set(target, source) and target == flag { source.as_flag() } else { flag }
}

fn bypass_idle_nodes(edit nodes: List<Node>) {
  var landings = List.filled_by(nodes.size, id => id), step = 0
  for id, node in reverse nodes {
    if node.operation is not :share(_) { step = id }
    if is_idle(nodes, node, nodes[step]) { landings[id] = landings[node.edges[0].target] }
  }

  for edit node in nodes {
    for edit edge in node.edges { edge.target = landings[edge.target] }
  }
}

// `step` is the first node from this one on that isn't a `share`.
fn is_idle(nodes: [Node], node: Node, step: Node) -> Bool {
  match node.operation {
    :set(target, _) => not is_live_after(nodes, node, target)
    :share(flag) => count_copies(nodes, step, flag) < 2
    else => false
  }
}

// Returns how many flags that are still to be read get this one's value from a step, or keep it.
fn count_copies(nodes: [Node], step: Node, flag: Flag) -> Int {
  :set(target, _) = step.operation else panic("only this operation copies a flag")
  [target, flag].count(each => is_live_after(nodes, step, each))
}

fn is_live_after(nodes: [Node], node: Node, flag: Flag) -> Bool {
  node.edges.any(edge => nodes[edge.target].live.has(flag))
}
