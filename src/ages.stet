// Tells apart the objects that a function gets from one call, when that's in a loop.
import ./flow { LoopId, Node }

// What has happened since the object was made.
pub type Succession =
  | latest
  | replaced  // On a later turn, another call was made for the same variable.
  | older     // Its own call has run again.

pub data Age {
  succession: Succession = :latest,
  // The outermost loop that made the object on an earlier turn, and hasn't been left since.
  turned: LoopId? = none,
}

// Returns the age of an object from the call `maker`, once it has gone from `node` to `target`.
pub fn Age.after(self, maker: Node, node: Node, target: Node) -> Age {
  // No object is still this turn's when a loop that made it comes round.
  claim if target.starts_turn() is some(id) and maker.loops.has(id) { result.turned is not none }

  // Only the loops that are under way have turns to tell apart.
  claim if result.turned is some(id) { target.loops.has(id) }

  var age = self
  if node.original == maker.original {
    age.succession = :older
  } else if @succession == :latest and @turned is not none and are_rivals(maker, node) {
    age.succession = :replaced
  }

  if @turned is some(id) and target.loops.has(id) { return age }
  age.turned = if target.starts_turn() is some(id) and maker.loops.has(id) { id } else { none }
  age
}

fn are_rivals(one: Node, other: Node) -> Bool {
  one.made_for is not none and one.made_for == other.made_for
}
