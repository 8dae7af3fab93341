// Lowers the statements that choose what runs next.
part of lower

// Where a condition leads.
data Fork { if_true: Frontier, if_false: Frontier }

fn Frontier.is_reached(self) -> Bool { not @ends.is_empty() }

fn Frontier.join(edit self, other: Frontier) {
  if not other.is_reached() { return }
  if not @is_reached() { @unset.clear() }
  @ends.extend(other.ends)
  @unset.extend(other.unset)
  @unset.sort()
  @unset.dedup()
}

fn Frontier.only(self, ending: Ending) -> Frontier {
  Frontier { ..self, ends: @ends.filter(end => end.ending == ending) }
}

// Takes the frontier away, which leaves what follows unreachable.
fn Builder.leave(edit self) -> Frontier { replace(edit @frontier, Frontier {}) }

fn Builder.block(edit self, block: syntax.Block) {
  scope = @open_scope()
  for statement in block.statements { @statement(statement) }
  @close_scope(scope, :end_of_scope, block.end)
}

fn Builder.choose(edit self, arms: [syntax.Guarded], otherwise: syntax.Block?) {
  var after = Frontier {}
  for arm in arms {
    fork = @condition(arm.condition, is_shown: true)
    @frontier = fork.if_true
    @block(arm.body)
    after.join(replace(edit @frontier, fork.if_false))
  }

  if otherwise is some(block) { @block(block) }
  @frontier.join(after)
}

fn Builder.repeat(edit self, at: Location, guarded: syntax.Guarded) {
  scope = @open_scope()
  head = @nodes.size
  @loops.push(@originals.get_or_insert(at, head))
  @emit(:start, at)
  fork = @condition(guarded.condition, is_shown: true)
  @frontier = fork.if_true
  @block(guarded.body)
  continued = @receive(:repeat_loop, scope)
  @frontier.join(continued)
  @connect(head)
  _ = @loops.pop()
  @frontier = @receive(:leave_loop, scope)
  @frontier.join(fork.if_false)
}

fn Builder.jump(edit self, at: Location, kind: JumpKind, value: syntax.Expression?) {
  if kind is :leave_loop | :repeat_loop and @loops.is_empty() {
    fail source.error(at, "`{kind.keyword}` has to be inside a loop")
  }

  scope = @open_scope()
  wanted = if kind == :finish { @result_type } else { none }
  if value is none and wanted is not none {
    fail source.error(at, "this has to return {@type_name(wanted)}")
  }

  var returned = Value.plain(:either)
  if value is some(given) {
    found = @expression_of_type(given, wanted)
    if kind == :finish {
      returned = if found == :answer { :plain(@source_of(found, at)) } else { found }
    }
  }

  @emit(:jump, at, kind.keyword)
  from = @leave()
  @jumps.push(Jump { kind, from, at, returned })
  @forget(scope)
}

fn Builder.attempt(edit self, attempt: syntax.Attempt) {
  // A value that's being returned waits in this variable while the `finally` block runs.
  outer = @open_scope()
  pending = @new_value(@result_type)
  scope = @open_scope()
  @block(attempt.body)
  if attempt.handler is some(handler) {
    after = @leave()
    @frontier = @receive(:throw, scope)
    @emit(:jump, handler.at, "catch")
    @block(handler.body)
    @frontier.join(after)
  }

  if attempt.cleanup is some(cleanup) { @clean_up(cleanup, scope, pending) }
  @forget(outer)
}

// A `finally` block is copied for each way into it, so that each goes on to its own destination.
fn Builder.clean_up(edit self, cleanup: syntax.Clause, scope: Scope, pending: Value) {
  normal = @leave()
  var interrupted = List<(JumpKind, Frontier)>()
  for kind in JumpKind.all { interrupted.push((kind, @receive(kind, scope, pending))) }
  for (kind, from) in interrupted {
    if not from.is_reached() { continue }
    @frontier = from
    @emit(:jump, cleanup.at, "finally")
    @block(cleanup.body)
    resumed = @leave()
    returned: Value = if kind == :finish { pending } else { :plain(:either) }
    @jumps.push(Jump { kind, from: resumed, at: cleanup.body.end, returned })
  }

  @frontier = normal
  @block(cleanup.body)
}

// Takes in the jumps of one kind that were made within a scope, and returns where they land. Each
// releases the scope's slots by itself, so that a report can point to the jump that's at fault.
fn Builder.receive(edit self, kind: JumpKind, scope: Scope, pending: Value? = none) -> Frontier {
  var landed = Frontier {}
  resumed = @leave()
  for jump in @jumps.split_off(scope.jumps) {
    if jump.kind != kind {
      @jumps.push(jump)
      continue
    }

    @frontier = jump.from
    if kind == :finish and pending is some(variable) { @store(variable, jump.returned, jump.at) }
    @emit(:release(scope.slots, :end_of_scope), jump.at)
    landed.join(@leave())
  }

  @frontier = resumed
  landed.unset.retain(slot => slot < scope.slots)
  landed
}

fn Builder.condition(edit self, condition: syntax.Condition, is_shown: Bool) -> Fork {
  match condition {
    :unknown(at) => @split(:either, at, is_shown)
    :constant(value) => @go_one_way(value)
    :value(expression) => @test(expression, is_shown)
    :negated(inner) => {
      fork = @condition(inner, is_shown)
      Fork { if_true: fork.if_false, if_false: fork.if_true }
    }
    :all_of(terms) => {
      var if_false = Frontier {}
      for term in terms {
        fork = @condition(term, is_shown)
        if_false.join(fork.if_false)
        @frontier = fork.if_true
      }

      Fork { if_true: @leave(), if_false }
    }
    :any_of(choices) => {
      var if_true = Frontier {}
      for choice in choices {
        fork = @condition(choice, is_shown)
        if_true.join(fork.if_true)
        @frontier = fork.if_false
      }

      Fork { if_true, if_false: @leave() }
    }
  }
}

fn Builder.go_one_way(edit self, value: Bool) -> Fork {
  if value {
    Fork { if_true: @leave(), if_false: Frontier {} }
  } else {
    Fork { if_true: Frontier {}, if_false: @leave() }
  }
}

// The graph has both ways, whatever a flag holds. It's the walk that leaves one out.
fn Builder.split(edit self, tested: Source, at: Location, is_shown: Bool) -> Fork {
  if tested is :constant(value) { return @go_one_way(value) }
  @emit(:branch(tested.as_flag(), is_shown), at, "", [:answers_true, :answers_false])
  @sort_answers()
}

fn Builder.sort_answers(edit self) -> Fork {
  both = @leave()
  Fork { if_true: both.only(:answers_true), if_false: both.only(:answers_false) }
}

fn Builder.test(edit self, expression: syntax.Expression, is_shown: Bool) -> Fork {
  scope = @open_scope()
  at = expression.location()
  value = @expression_of_type(expression, none)

  // A protocol's test has made the two edges itself, and they tell what state its object is in.
  fork = if value is :plain(tested) { @split(tested, at, is_shown) } else { @sort_answers() }

  @frontier = fork.if_true
  @release(scope, :end_of_statement, at)
  if_true = replace(edit @frontier, fork.if_false)
  @close_scope(scope, :end_of_statement, at)
  Fork { if_true, if_false: @leave() }
}
