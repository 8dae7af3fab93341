// Lowers plain data to steps that set flags.
part of lower

fn Builder.new_flag(edit self) -> Flag {
  @flag_count += 1
  @flag_count - 1
}

// This has to come straight after the value's own nodes, while their edges still tell an answer.
fn Builder.source_of(edit self, value: Value, at: Location) -> Source {
  match value {
    :plain(from) => from
    :answer => @save(@sort_answers(), at)
    :object(_) => panic("an object isn't plain data")
  }
}

fn Builder.source_of_condition(edit self, condition: syntax.Condition, at: Location) -> Source {
  match condition {
    :unknown(_) => :either
    :constant(value) => :constant(value)
    else => @save(@condition(condition, is_shown: false), at)
  }
}

// Joins a fork's ways again, with a new flag that says which was taken.
fn Builder.save(edit self, fork: Fork, at: Location) -> Source {
  flag = @new_flag()
  @frontier = fork.if_true
  @emit(:set(flag, :constant(true)), at)
  if_true = replace(edit @frontier, fork.if_false)
  @emit(:set(flag, :constant(false)), at)
  @frontier.join(if_true)
  :flag(flag)
}

fn Builder.set_flag(edit self, flag: Flag, from: Source, at: Location) {
  if from == :flag(flag) { return }
  @share(from, at)
  @emit(:set(flag, from), at)
}

fn Builder.share(edit self, from: Source, at: Location) {
  if from is :flag(flag) { @emit(:share(flag), at, "", [:answers_true, :answers_false]) }
}

// The call has to be the next node after these.
fn Builder.share_inputs(edit self, inputs: [Source], at: Location) {
  share_count = inputs.count(input => input is :flag(_))
  if share_count == 0 { return }
  @emit(:prepare(call: @nodes.size + 1 + share_count), at)
  for input in inputs { @share(input, at) }
}
