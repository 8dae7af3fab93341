// A slow and obvious judge of random programs. It runs one with real objects, once for each way
// that its choices can go, and uses nothing of the checker's.
import ./random_programs { Block, Condition, Diagram, End, Expression, Jump, Sample, Statement }
import ./source { Location }

pub type Kind = illegal_call | abandoned

// `origin` is where the function that owns the object got it.
pub data Violation { kind: Kind, at: Location, origin: Location }

// A creation or a method call, with the state after it, or a condition, with its value. `frame`
// numbers the calls of functions, in the order that they began.
pub data Event { at: Location, frame: Int, object: Int?, result: Text }

// A violation, with its object and the number of events that came before it.
pub data Incident { violation: Violation, object: Int, event_count: Int }

pub data Run { incidents: List<Incident> = [], events: List<Event> = [] }

// `is_complete` is false if some run was cut short.
pub data Verdict { runs: List<Run> = [], is_complete: Bool = true }

// An object is judged while it has an origin. It loses that when it's let go, and one that an
// unknown caller passed in never has one.
data Thing { protocol: Int, state: Int, origin: Location? }

// A variable, or a temporary if it has no name.
data Reference { name: Text = "", object: Int }

// A jump or an error that's on its way out.
data Signal { jump: Jump, at: Location, returned: Reference? = none }

data CutShort {}

data Choice { taken: Int, count: Int }

type Machine {
  sample: read Sample,
  choices: List<Choice>,
  choices_made: Int = 0,
  steps: Int = 0,
  frame: Int = 0,
  things: List<Thing> = [],
  stack: List<Reference> = [],
  run: Run = Run {},
}

const max_choices = 9
const max_steps = 24

pub fn judge(sample: Sample) -> Verdict {
  var verdict = Verdict {}
  for function in 0..sample.functions.size {
    var choices = List<Choice>()
    loop {
      var machine = Machine { sample, choices }
      if not machine.start(function) { verdict.is_complete = false }
      verdict.runs.push(machine.run)

      // Count up through the choices, as an odometer does.
      choices = machine.choices
      while choices.last() is some(last) and last.taken == last.count - 1 { _ = choices.pop() }
      if choices.is_empty() { break }
      choices[choices.size - 1].taken += 1
    }
  }

  verdict
}

// Returns whether the run came to its end.
fn Machine.start(edit self, function: Int) -> Bool {
  var strangers = List<Reference>()
  for parameter in @sample.functions[function].signature.parameters {
    protocol = parameter.protocol else continue
    strangers.push(Reference { name: parameter.name, object: @things.size })
    @things.push(Thing { protocol, state: 0, origin: none })
  }

  _ = @call(function, strangers) catch e { return e is Signal(_) }
  true
}

fn Machine.choose(edit self, count: Int) -> Int {
  if count == 1 { return 0 }
  if @choices_made == max_choices { fail CutShort {} }
  if @choices_made == @choices.size { @choices.push(Choice { taken: 0, count }) }
  @choices_made += 1
  @choices[@choices_made - 1].taken
}

fn Machine.spend_step(edit self) {
  @steps += 1
  if @steps > max_steps { fail CutShort {} }
}

fn Machine.diagram(self, object: Int) -> read Diagram { @sample.diagrams[@things[object].protocol] }

fn Machine.note(edit self, at: Location, object: Int?, take result: Text) {
  @run.events.push(Event { at, frame: @frame, object, result })
}

fn Machine.blame(edit self, object: Int, kind: Kind, at: Location) {
  origin = @things[object].origin else return
  violation = Violation { kind, at, origin }
  @run.incidents.push(Incident { violation, object, event_count: @run.events.size })
}

// Drops all but the first `size` references, and judges the objects that nothing refers to now.
fn Machine.let_go(edit self, size: Int, at: Location, kept: Reference? = none) {
  @stack.truncate(size)
  for id in 0..@things.size {
    if id == kept?.object or @stack.any(each => each.object == id) { continue }
    if not @diagram(id).is_final[@things[id].state] { @blame(id, :abandoned, at) }
    @things[id].origin = none
  }
}

fn Machine.call(edit self, function: Int, parameters: [Reference]) -> Reference?
    fails Signal | CutShort {
  @spend_step()
  (size, caller) = (@stack.size, @frame)
  @frame = @steps
  @stack.extend(parameters)
  body = @sample.functions[function].body
  signal = @signal_from(body)
  @let_go(size, signal?.at else body.end, signal?.returned)
  @frame = caller
  if signal is some(thrown) and thrown.jump == :throw { fail thrown }
  signal?.returned
}

// Runs a block, lets go of what it held, and returns the signal that ended it early.
fn Machine.signal_from(edit self, block: Block) -> Signal? fails CutShort {
  size = @stack.size
  for statement in block.statements {
    @statement(statement) catch Signal(signal) {
      @let_go(size, signal.at, signal.returned)
      return signal
    }
  }

  @let_go(size, block.end)
  none
}

fn Machine.block(edit self, block: Block) {
  if @signal_from(block) is some(signal) { fail signal }
}

fn Machine.statement(edit self, statement: Statement) fails Signal | CutShort {
  (size, at) = (@stack.size, statement.at)
  match statement.action {
    :declare(name, value) => {
      reference = Reference { ..@object(value), name }
      @let_go(size, at, reference)
      @stack.push(reference)
    }
    :assign(name, value) => {
      reference = Reference { ..@object(value), name }
      @stack[@position_of(name)] = reference
      @let_go(size, at)
    }
    :evaluate(value) => {
      _ = @evaluate(value)
      @let_go(size, at)
    }
    :block(block) => @block(block)
    :choose(condition, if_true, otherwise) => if @test(condition) {
      @block(if_true)
    } else if otherwise is some(block) {
      @block(block)
    }
    :repeat(condition, body) => while @test(condition) {
      @spend_step()
      signal = @signal_from(body) else continue
      if signal.jump == :leave_loop { break }
      if signal.jump != :repeat_loop { fail signal }
    }
    :attempt(body, handler, cleanup) => @attempt(body, handler, cleanup)
    :jump(jump, value) => {
      if value is some(given) and @evaluate(given) is :object(returned) {
        fail Signal { jump, at, returned }
      }

      fail Signal { jump, at }
    }
  }
}

fn Machine.attempt(edit self, body: Block, handler: Block?, cleanup: Block?) {
  var pending = @signal_from(body)
  if pending?.jump == :throw and handler is some(block) { pending = @signal_from(block) }
  if cleanup is some(block) {
    if pending?.returned is some(returned) { @stack.push(Reference { ..returned, name: "" }) }
    @block(block)
    if edit pending is some(signal) { signal.at = block.end }
  }

  if pending is some(signal) { fail signal }
}

fn Machine.test(edit self, condition: Condition) -> Bool fails Signal | CutShort {
  match condition {
    :unknown(at) => @guess(at)
    :constant(value) => value
    :negated(inner) => not @test(inner)
    :both(left, right) => @test(left) and @test(right)
    :either(left, right) => @test(left) or @test(right)
    :value(at, value) => {
      size = @stack.size
      is_true = match @evaluate(value) {
        :answer(answer) => answer
        :plain | :object(_) => @guess(at)
      }

      @let_go(size, at)
      is_true
    }
  }
}

fn Machine.guess(edit self, at: Location) -> Bool {
  is_true = @choose(2) == 0
  @note(at, none, "{is_true}")
  is_true
}

type Value = plain | answer(Bool) | object(Reference)

fn Machine.position_of(self, name: Str) -> Int {
  @stack.find_last_where(each => each.name == name) else panic("only names in scope are written")
}

fn Machine.object(edit self, value: Expression) -> Reference {
  :object(reference) = @evaluate(value) else panic("the generator knows which values are objects")
  reference
}

// Keeps a call's result as a temporary, until its statement or its condition ends.
fn Machine.hold(edit self, reference: Reference) -> Value {
  @stack.push(Reference { ..reference, name: "" })
  :object(reference)
}

fn Machine.evaluate(edit self, value: Expression) -> Value fails Signal | CutShort {
  match value {
    :literal => :plain
    :variable(name) => :object(@stack[@position_of(name)])
    :make(at, protocol, can_throw) => {
      if can_throw and @choose(2) == 1 { fail Signal { jump: :throw, at } }
      state = if can_throw { @sample.diagrams[protocol].second_start } else { 0 }
      @things.push(Thing { protocol, state, origin: at })
      @note(at, @things.size - 1, "s{state}")
      @hold(Reference { object: @things.size - 1 })
    }
    :call(at, function, arguments) => {
      var passed = List<Reference>()
      for index, argument in arguments {
        :object(reference) = @evaluate(argument) else continue
        name = @sample.functions[function].signature.parameters[index].name
        passed.push(Reference { ..reference, name })
      }

      first_made_inside = @things.size
      returned = @call(function, passed) catch Signal(_) { fail Signal { jump: :throw, at } }
      reference = returned else return :plain
      if reference.object >= first_made_inside { @things[reference.object].origin = at }
      @hold(reference)
    }
    :method(at, receiver, method, argument) => {
      reference = @object(receiver)
      if argument is some(given) { _ = @evaluate(given) }
      match @method(reference.object, method, at) {
        :returns => :plain
        :yes => :answer(true)
        :no => :answer(false)
        :throws => fail Signal { jump: :throw, at }
      }
    }
  }
}

fn Machine.method(edit self, id: Int, method: Int, at: Location) -> End {
  @spend_step()
  thing = @things[id]
  var arrows = copy @diagram(id).arrows[method][thing.state]
  if arrows.is_empty() { @blame(id, :illegal_call, at) }
  if thing.origin is none or arrows.is_empty() {
    arrows = random_programs.endings[method].map(end => (end, thing.state))
  }

  (end, state) = arrows[@choose(arrows.size)]
  @things[id].state = state
  @note(at, id, "s{state}")
  end
}
