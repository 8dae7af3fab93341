// A slow and obvious judge of random programs. It runs one with real objects, once for each way
// that its choices can go, and uses nothing of the checker's.
import ./random_programs { End, Expression, Sample, Statement }

// An illegal call at a line, or else an object that was left unfinished. `origin` is the line where
// the function that owns the object got it.
pub data Violation { call_line: Int?, origin: Int }

// A creation or a method call, with the state after it, or a condition, with its value.
pub data Event { line: Int, object: Int?, result: Text }

// Each violation comes with its object.
pub data Run { violations: List<(Violation, Int)> = [], events: List<Event> = [] }

// `is_complete` is false if some run was cut short.
pub data Verdict { runs: List<Run> = [], is_complete: Bool = true }

// An object that an unknown caller passed in has no origin, and isn't judged.
data Thing { state: Int, origin: Int? }

type Signal = thrown | left_loop | repeated_loop | finished(Int?) | cut_short

data Choice { taken: Int, count: Int }

type Machine {
  sample: read Sample,
  choices: List<Choice>,
  choices_made: Int = 0,
  calls: Int = 0,
  things: List<Thing> = [],
  run: Run = Run {},
}

const max_choices = 9
const max_calls = 20

pub fn judge(sample: Sample) -> Verdict {
  var verdict = Verdict {}
  for function in 0..sample.functions.size {
    var choices = List<Choice>()
    loop {
      var machine = Machine { sample, choices }
      if not machine.start(function) { verdict.is_complete = false }
      verdict.runs.push(machine.run)

      // Count up through the choices, as an odometer does.
      choices = machine.choices
      while choices.last() is some(last) and last.taken == last.count - 1 { _ = choices.pop() }
      if choices.is_empty() { break }
      choices[choices.size - 1].taken += 1
    }
  }

  verdict
}

// Returns whether the run came to its end.
fn Machine.start(edit self, function: Int) -> Bool {
  @things = [Thing { state: 0, origin: none }]
  returned = @call(function, [0, 0]) catch signal {
    if signal == :cut_short { return false }
    none
  }

  for id, thing in @things {
    if thing.origin is some(origin)
        and id != returned
        and not @sample.diagram.is_final[thing.state] {
      @run.violations.push((Violation { call_line: none, origin }, id))
    }
  }

  true
}

fn Machine.choose(edit self, count: Int) -> Int {
  if count == 1 { return 0 }
  if @choices_made == max_choices { fail Signal.cut_short }
  if @choices_made == @choices.size { @choices.push(Choice { taken: 0, count }) }
  @choices_made += 1
  @choices[@choices_made - 1].taken
}

fn Machine.call(edit self, function: Int, arguments: [Int]) -> Int? fails Signal {
  var variables: Map<Text, Int> = Map.of_pairs([("a", arguments[0]), ("b", arguments[1])])
  @spend_call()
  @block(@sample.functions[function], edit variables) catch :finished(returned) { return returned }
  none
}

fn Machine.spend_call(edit self) {
  @calls += 1
  if @calls > max_calls { fail Signal.cut_short }
}

fn Machine.block(edit self, body: [Statement], edit variables: Map<Text, Int>) fails Signal {
  for Statement { line, action } in body {
    match action {
      :set(name, value) => variables[name] = @object(value, line, variables)
      :evaluate(value) => _ = @evaluate(value, line, variables)
      :method(name, method) => _ = @method(variables[name], method, line)
      :choose(tested, if_true, if_false) => {
        is_true = @test(tested, line, variables)
        @block(if is_true { if_true } else { if_false }, edit variables)
      }
      :repeat(tested, inner) => while @test(tested, line, variables) {
        @block(inner, edit variables) catch signal {
          if signal == :left_loop { break }
          if signal != :repeated_loop { fail signal }
        }
      }
      :attempt(inner, handler, cleanup) => {
        var pending = @signal_from(inner, edit variables)
        if pending == :thrown and handler is some(steps) {
          pending = @signal_from(steps, edit variables)
        }

        if pending != :cut_short and cleanup is some(steps) { @block(steps, edit variables) }
        if pending is some(signal) { fail signal }
      }
      :leave_loop => fail Signal.left_loop
      :repeat_loop => fail Signal.repeated_loop
      :throw => fail Signal.thrown
      :finish(none) => fail Signal.finished(none)
      :finish(some(value)) => fail Signal.finished(@object(value, line, variables))
    }
  }
}

fn Machine.signal_from(edit self, body: [Statement], edit variables: Map<Text, Int>) -> Signal? {
  @block(body, edit variables) catch signal { return signal }
  none
}

fn Machine.test(edit self, tested: Text?, line: Int, variables: Map<Text, Int>) -> Bool {
  if tested is some(name) { return @method(variables[name], 2, line) == :yes }
  is_true = @choose(2) == 0
  @run.events.push(Event { line, object: none, result: "{is_true}" })
  is_true
}

fn Machine.method(edit self, id: Int, method: Int, line: Int) -> End {
  @spend_call()
  thing = @things[id]
  var arrows = copy @sample.diagram.arrows[method][thing.state]
  if thing.origin is some(origin) and arrows.is_empty() {
    @run.violations.push((Violation { call_line: line, origin }, id))
  }

  if thing.origin is none or arrows.is_empty() {
    arrows = random_programs.endings[method].map(end => (end, thing.state))
  }

  (end, state) = arrows[@choose(arrows.size)]
  @things[id].state = state
  @run.events.push(Event { line, object: id, result: "s{state}" })
  if end == :throws { fail Signal.thrown }
  end
}

fn Machine.object(edit self, value: Expression, line: Int, variables: Map<Text, Int>) -> Int {
  @evaluate(value, line, variables) else panic("the generator only uses values that are objects")
}

fn Machine.evaluate(edit self, value: Expression, line: Int, variables: Map<Text, Int>) -> Int? {
  next_id = @things.size
  match value {
    :variable(name) => variables[name]
    :make(can_throw) => {
      if can_throw and @choose(2) == 1 { fail Signal.thrown }
      @things.push(Thing { state: 0, origin: line })
      @run.events.push(Event { line, object: next_id, result: "s0" })
      next_id
    }
    :call(helper, arguments) => {
      ids = arguments.map(argument => @object(argument, line, variables))
      first_made_inside = @things.size
      id = try @call(helper, ids)
      if id >= first_made_inside { @things[id].origin = line }
      id
    }
  }
}
