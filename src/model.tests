// A slow and obvious judge of random programs. It runs one with real objects, once for each way
// that its choices can go, and uses nothing of the checker's.
//
// Whether a reference is ambiguous depends on the other runs. So if any of them turns out to have
// finished an object through such a reference, they're all made again with that knowledge.
import ./random_programs { Block, Condition, Diagram, End, Expression, Jump, Sample, Statement }
import ./source { Location }

pub type Kind = illegal_call | abandoned | uncertain_cleanup

// `origin` is where the function that owns the object got it.
pub data Violation { kind: Kind, at: Location, origin: Location }

// A creation or a method call, with the state after it, or a condition, with its value. `frame`
// numbers the calls of functions, in the order that they began.
pub data Event { at: Location, frame: Int, object: Int?, result: Text, is_ambiguous: Bool = false }

// A violation, with its object and the number of events that came before it. It's doubted if it's
// only there because an ambiguous call doesn't count.
pub data Incident { violation: Violation, object: Int, event_count: Int, is_doubted: Bool }

pub data Run { incidents: List<Incident> = [], events: List<Event> = [] }

// `is_complete` is false if some run was cut short.
pub data Verdict { runs: List<Run> = [], is_complete: Bool = true }

// An object is judged while it has an origin. It loses that when it's let go, and one that an
// unknown caller passed in never has one.
data Thing {
  protocol: Int,
  state: Int,
  origin: Location?,
  birth: Birth = Birth {},
  is_older: Bool = false,  // The call at its origin has run again since.
  // A later turn of a loop that made it has had a call for its variable.
  is_replaced: Bool = false,
  // The states that it would be in if some ambiguous calls that finished it hadn't counted.
  doubts: List<Int> = [],
}

// A turn of a loop. `entry` tells apart the times that a run enters one.
data Turn { at: Location, entry: Int, number: Int }

// What a function was doing when it got an object. The turns have the outermost loop first.
data Birth { variable: Text? = none, turns: List<Turn> = [] }

// What makes objects of different runs the same one, to the function that has them.
type Identity =
  | own(origin: Location, is_older: Bool, is_replaced: Bool, earlier_turn_of: Location?)
  | passed(state: Int, names: List<Text>)

// A call's receiver or argument, as it concerns one object.
data Use { at: Location, position: Int, identity: Identity }

// What the runs so far have shown about uses.
data Survey {
  disputed: Set<Use> = Set(),  // The function held the object, but the reference meant another.
  finishing: Set<Use> = Set(),
}

// A variable, or a temporary if it has no name. `passed_by` has the arguments, in the calls that
// are under way, which it's a copy of.
data Reference { name: Text = "", object: Int, passed_by: List<Use> = [] }

// A call of a function. The references from `base` on are its own.
data Frame {
  number: Int = 0,
  base: Int = 0,
  passed: Map<Int, Identity> = Map(),
  flags: Map<Text, Datum> = Map(),
  doing: Birth = Birth {},
}

// A jump or an error that's on its way out.
data Signal { jump: Jump, at: Location, returned: Reference? = none, result: Datum? = none }

// A position in a run's list of plain values.
type Datum = Int

data CutShort {}

data Choice { taken: Int, count: Int }

type Machine {
  sample: read Sample,
  ambiguous: read Set<Use>,  // What an earlier round of runs found.
  survey: Survey,
  choices: List<Choice>,
  choices_made: Int = 0,
  steps: Int = 0,
  loop_count: Int = 0,
  frame: Frame = Frame {},
  things: List<Thing> = [],
  stack: List<Reference> = [],
  data: List<Bool?> = [],  // One that may be either is chosen when it's first looked at.
  run: Run = Run {},
}

const max_choices = 9
const max_steps = 24

pub fn judge(sample: Sample) -> Verdict {
  (verdict, survey) = run_all(sample, Set())
  if survey.finishing.has_any(survey.disputed) {
    run_all(sample, survey.disputed).0
  } else {
    verdict
  }
}

fn run_all(sample: Sample, ambiguous: Set<Use>) -> (Verdict, Survey) {
  var verdict = Verdict {}, survey = Survey {}
  for function in 0..sample.functions.size {
    var choices = List<Choice>()
    loop {
      var machine = Machine { sample, ambiguous, survey, choices }
      if not machine.start(function) { verdict.is_complete = false }
      verdict.runs.push(take machine.run)
      survey = take machine.survey

      // Count up through the choices, as an odometer does.
      choices = machine.choices
      while choices.last() is some(last) and last.taken == last.count - 1 { _ = choices.pop() }
      if choices.is_empty() { break }
      choices[choices.size - 1].taken += 1
    }
  }

  (verdict, survey)
}

// Returns whether the run came to its end.
fn Machine.start(edit self, function: Int) -> Bool {
  var strangers = List<Reference>(), flags = Map<Text, Datum>()
  for parameter in @sample.functions[function].signature.parameters {
    protocol = parameter.protocol else {
      flags[parameter.name] = @new_datum(none)
      continue
    }

    strangers.push(Reference { name: parameter.name, object: @things.size })
    @things.push(Thing { protocol, state: 0, origin: none })
  }

  _ = @call(function, strangers, flags) catch e { return e is Signal(_) }
  true
}

fn Machine.choose(edit self, count: Int) -> Int {
  if count == 1 { return 0 }
  if @choices_made == max_choices { fail CutShort {} }
  if @choices_made == @choices.size { @choices.push(Choice { taken: 0, count }) }
  @choices_made += 1
  @choices[@choices_made - 1].taken
}

fn Machine.spend_step(edit self) {
  @steps += 1
  if @steps > max_steps { fail CutShort {} }
}

fn Machine.diagram(self, object: Int) -> read Diagram { @sample.diagrams[@things[object].protocol] }

fn Machine.note(
  edit self,
  at: Location,
  object: Int?,
  take result: Text,
  is_ambiguous: Bool = false,
) {
  @run.events.push(Event { at, frame: @frame.number, object, result, is_ambiguous })
}

fn Machine.blame(edit self, object: Int, kind: Kind, at: Location, is_doubted: Bool = false) {
  origin = @things[object].origin else return
  violation = Violation { kind, at, origin }
  @run.incidents.push(Incident { violation, object, event_count: @run.events.size, is_doubted })
}

// Drops all but the first `size` references, and judges the objects that nothing refers to now.
fn Machine.let_go(edit self, size: Int, at: Location, kept: Reference? = none) {
  @stack.truncate(size)
  for id in 0..@things.size {
    if id == kept?.object or @stack.any(each => each.object == id) { continue }
    if not @diagram(id).is_final[@things[id].state] {
      @blame(id, :abandoned, at)
    } else if @things[id].doubts.any(state => not @diagram(id).is_final[state]) {
      @blame(id, :uncertain_cleanup, at, is_doubted: true)
    }

    @things[id].origin = none
  }
}

fn Machine.identity(self, object: Int) -> Identity? {
  thing = @things[object]
  origin = try thing.origin
  is_replaced = thing.is_replaced and not thing.is_older
  @frame.passed.get(object)
    else Identity.own(origin, thing.is_older, is_replaced, @earlier_turn_of(thing))
}

// Returns the outermost loop that's still under way, and made the object on an earlier turn.
fn Machine.earlier_turn_of(self, thing: Thing) -> Location? {
  @frame.doing.turns.first_where(now => thing.birth.turns.any(then => {
    then.entry == now.entry and then.number != now.number
  }))?.at
}

// Records that a call's reference means none of the other objects that the function holds. Returns
// the uses that would make it ambiguous for its own object, if another run disputed one of them.
fn Machine.use(edit self, at: Location, position: Int, reference: Reference) -> List<Use> {
  for other in @stack[@frame.base..].filter(each => each.object != reference.object) {
    if @identity(other.object) is some(identity) {
      @survey.disputed.add(Use { at, position, identity })
    }
  }

  identity = @identity(reference.object) else return []
  reference.passed_by + [Use { at, position, identity }]
}

// The call at `at` has run again, so what the function got from it before is older now. If it gives
// an object, it also replaces those that earlier turns made for the same variable.
fn Machine.age(edit self, at: Location, thing_count: Int, gives_object: Bool) {
  variable = if gives_object { copy @frame.doing.variable } else { none }
  for id in 0..thing_count {
    is_own = not @frame.passed.has(id) and @stack[@frame.base..].any(each => each.object == id)
    if not is_own { continue }
    if @things[id].origin == at { @things[id].is_older = true }
    is_rival = variable is not none and @things[id].birth.variable == variable
    if is_rival and @earlier_turn_of(@things[id]) is not none { @things[id].is_replaced = true }
  }
}

fn Machine.call(edit self, function: Int, parameters: [Reference], flags: Map<Text, Datum>) -> Value
    fails Signal | CutShort {
  @spend_step()
  size = @stack.size
  passed = Map.of(parameters, parameter => {
    names = parameters.filter(each => each.object == parameter.object).map(each => each.name)
    (parameter.object, Identity.passed(@things[parameter.object].state, names))
  })

  caller = replace(edit @frame, Frame { number: @steps, base: size, passed, flags })
  @stack.extend(parameters)
  body = @sample.functions[function].body
  signal = @signal_from(body)
  @let_go(size, signal?.at else body.end, signal?.returned)
  @frame = caller
  if signal is some(thrown) and thrown.jump == :throw { fail thrown }
  if signal?.returned is some(returned) { return :object(returned) }
  :plain(signal?.result else @new_datum(none))
}

// Runs a block, lets go of what it held, and returns the signal that ended it early.
fn Machine.signal_from(edit self, block: Block) -> Signal? fails CutShort {
  size = @stack.size
  for statement in block.statements {
    @statement(statement) catch Signal(signal) {
      @let_go(size, signal.at, signal.returned)
      return signal
    }
  }

  @let_go(size, block.end)
  none
}

fn Machine.block(edit self, block: Block) {
  if @signal_from(block) is some(signal) { fail signal }
}

fn Machine.statement(edit self, statement: Statement) fails Signal | CutShort {
  (size, at) = (@stack.size, statement.at)
  @frame.doing.variable = match statement.action {
    :declare(name, _) | :assign(name, _) => name
    else => none
  }

  match statement.action {
    :declare(name, value) => match @evaluate(value) {
      :object(reference) => {
        @let_go(size, at, reference)
        @stack.push(Reference { ..reference, name })
      }
      :plain(datum) | :answer(datum) => {
        @frame.flags[name] = datum
        @let_go(size, at)
      }
    }
    :assign(name, value) => {
      match @evaluate(value) {
        :object(reference) => @stack[@position_of(name)] = Reference { ..reference, name }
        :plain(datum) | :answer(datum) => @frame.flags[name] = datum
      }

      @let_go(size, at)
    }
    :evaluate(value) => {
      _ = @evaluate(value)
      @let_go(size, at)
    }
    :block(block) => @block(block)
    :choose(condition, if_true, otherwise) => if @test(condition) {
      @block(if_true)
    } else if otherwise is some(block) {
      @block(block)
    }
    :repeat(condition, body) => {
      @frame.doing.turns.push(Turn { at, entry: @loop_count, number: 0 })
      @loop_count += 1
      var escape: Signal? = none
      @repeat(condition, body) catch Signal(signal) { escape = signal }
      _ = @frame.doing.turns.pop()
      if escape is some(signal) { fail signal }
    }
    :attempt(body, handler, cleanup) => @attempt(body, handler, cleanup)
    :jump(jump, value) => {
      given = value else fail Signal { jump, at }
      match @evaluate(given) {
        :object(returned) => fail Signal { jump, at, returned }
        :plain(datum) | :answer(datum) => fail Signal { jump, at, result: datum }
      }
    }
  }
}

fn Machine.repeat(edit self, condition: Condition, body: Block) fails Signal | CutShort {
  while @test(condition) {
    @spend_step()
    signal = @signal_from(body)
    if signal?.jump == :leave_loop { break }
    if signal is some(leaving) and leaving.jump != :repeat_loop { fail leaving }
    @frame.doing.turns[@frame.doing.turns.size - 1].number += 1
    @frame.doing.variable = none
  }
}

fn Machine.attempt(edit self, body: Block, handler: Block?, cleanup: Block?) {
  var pending = @signal_from(body)
  if pending?.jump == :throw and handler is some(block) { pending = @signal_from(block) }
  if cleanup is some(block) {
    if pending?.returned is some(returned) { @stack.push(Reference { ..returned, name: "" }) }
    @block(block)
    if edit pending is some(signal) { signal.at = block.end }
  }

  if pending is some(signal) { fail signal }
}

// The branches of a condition that stands for data aren't shown as events.
fn Machine.test(edit self, condition: Condition, is_shown: Bool = true) -> Bool
    fails Signal | CutShort {
  match condition {
    :unknown(at) => @look_at(@new_datum(none), at, is_shown)
    :constant(value) => value
    :negated(inner) => not @test(inner, is_shown)
    :both(left, right) => @test(left, is_shown) and @test(right, is_shown)
    :either(left, right) => @test(left, is_shown) or @test(right, is_shown)
    :value(at, value) => {
      size = @stack.size
      is_true = match @evaluate(value) {
        :answer(datum) => @truth(datum)
        :plain(datum) => @look_at(datum, at, is_shown)
        :object(_) => panic("the generator tests only plain data")
      }

      @let_go(size, at)
      is_true
    }
  }
}

fn Machine.new_datum(edit self, value: Bool?) -> Datum {
  @data.push(value)
  @data.size - 1
}

fn Machine.truth(edit self, datum: Datum) -> Bool {
  is_true = @data[datum] else (@choose(2) == 0)
  @data[datum] = is_true
  is_true
}

fn Machine.look_at(edit self, datum: Datum, at: Location, is_shown: Bool) -> Bool {
  is_true = @truth(datum)
  if is_shown { @note(at, none, "{is_true}") }
  is_true
}

// An answer comes straight from a protocol's test.
type Value = plain(Datum) | answer(Datum) | object(Reference)

fn Machine.position_of(self, name: Str) -> Int {
  @stack.find_last_where(each => each.name == name) else panic("only names in scope are written")
}

fn Machine.object(edit self, value: Expression) -> Reference {
  :object(reference) = @evaluate(value) else panic("the generator knows which values are objects")
  reference
}

// Keeps a call's result as a temporary, until its statement or its condition ends.
fn Machine.hold(edit self, reference: Reference) -> Value {
  @stack.push(Reference { ..reference, name: "" })
  :object(reference)
}

fn Machine.evaluate(edit self, value: Expression) -> Value fails Signal | CutShort {
  match value {
    :literal => :plain(@new_datum(none))
    :variable(name) => if @frame.flags.get(name) is some(datum) {
      :plain(datum)
    } else {
      :object(@stack[@position_of(name)])
    }
    :condition(condition) => :plain(@new_datum(@test(condition, is_shown: false)))
    :make(at, protocol, can_throw) => {
      @age(at, @things.size, gives_object: true)
      if can_throw and @choose(2) == 1 { fail Signal { jump: :throw, at } }
      state = if can_throw { @sample.diagrams[protocol].second_start } else { 0 }
      @things.push(Thing { protocol, state, origin: at, birth: @frame.doing })
      @note(at, @things.size - 1, "s{state}")
      @hold(Reference { object: @things.size - 1 })
    }
    :call(at, function, arguments) => @call_helper(at, function, arguments)
    :method(at, receiver, method, argument) => {
      reference = @object(receiver)
      if argument is some(given) { _ = @evaluate(given) }
      match @method(reference, method, at) {
        :returns => :plain(@new_datum(none))
        :yes => :answer(@new_datum(true))
        :no => :answer(@new_datum(false))
        :throws => fail Signal { jump: :throw, at }
      }
    }
  }
}

fn Machine.call_helper(edit self, at: Location, function: Int, arguments: [Expression]) -> Value {
  var passed = List<Reference>(), flags = Map<Text, Datum>()
  for index, argument in arguments {
    name = @sample.functions[function].signature.parameters[index].name
    match @evaluate(argument) {
      :object(reference) => passed.push(Reference { ..reference, name })
      :plain(datum) | :answer(datum) => flags[name] = datum
    }
  }

  for position, edit reference in passed { reference.passed_by = @use(at, position, reference) }
  first_made_inside = @things.size
  @age(at, first_made_inside, @sample.functions[function].signature.result is not none)
  returned = @call(function, passed, flags) catch Signal(_) { fail Signal { jump: :throw, at } }
  :object(found) = returned else return returned
  var reference = copy found
  _ = reference.passed_by.pop()
  if reference.object >= first_made_inside {
    edit made = @things[reference.object]
    made = Thing { ..made, origin: at, birth: @frame.doing, is_older: false, is_replaced: false }
  }

  @hold(reference)
}

// The arrows that a call may follow from a state. An illegal one changes nothing.
fn Machine.arrows(self, id: Int, method: Int, state: Int) -> List<(End, Int)> {
  arrows = @diagram(id).arrows[method][state]
  if @things[id].origin is not none and not arrows.is_empty() { return arrows }
  random_programs.endings[method].map(end => (end, state))
}

fn Machine.method(edit self, receiver: Reference, method: Int, at: Location) -> End {
  @spend_step()
  id = receiver.object
  thing = copy @things[id]
  is_final = copy @diagram(id).is_final
  uses = @use(at, 0, receiver)
  is_ambiguous = uses.any(use => @ambiguous.has(use))
  if @diagram(id).arrows[method][thing.state].is_empty() { @blame(id, :illegal_call, at) }
  if thing.doubts.any(state => @diagram(id).arrows[method][state].is_empty()) {
    @blame(id, :illegal_call, at, is_doubted: true)
  }

  arrows = @arrows(id, method, thing.state)
  (end, state) = arrows[@choose(arrows.size)]

  var doubts = List<Int>()
  if not is_final[thing.state] and is_final[state] {
    @survey.finishing.extend(uses)
    if is_ambiguous { doubts.push(thing.state) }
  }

  for from in thing.doubts {
    for (_, to) in @arrows(id, method, from).filter(arrow => arrow.0 == end) {
      doubts.push_unique(to)

      // Unless the diagram is uniform, a helper may have other paths for this state than it has for
      // the real one, so the runs don't tell whether the call would be ambiguous.
      is_doubted_again =
        is_ambiguous and @sample.style.is_uniform and not is_final[from] and is_final[to]
      if is_doubted_again { doubts.push_unique(from) }
    }
  }

  @things[id] = Thing { ..thing, state, doubts }
  @note(at, id, "s{state}", is_ambiguous)
  end
}
