// Lowers expressions. Their temporaries last until the caller closes its scope.
part of lower

fn Builder.expression(edit self, expression: syntax.Expression) -> Value {
  var value = Value.plain(:either), methods = expression.calls[..], receiver_text: Str = ""
  match expression.start {
    :literal(_) => {}
    :condition(at, condition) => value = :plain(@source_of_condition(condition, at))
    :call(call) => value = @call_helper(call)
    :name(name) => if @program.find_protocol(name.text) is some(id) and methods is [call, ..] {
      value = @construct(id, call)
      methods = methods[1..]
    } else {
      value = @read_variable(name)
      receiver_text = name.text
    }
  }

  for call in methods {
    value = @call_method(value, receiver_text, call)
    receiver_text = ""
  }

  value
}

// Lowers a variable's new value, so that the calls in it which give objects are made for that name.
fn Builder.expression_for(edit self, variable: Name, expression: syntax.Expression) -> Value {
  @assigning = variable.text
  value = @expression(expression)
  @assigning = none
  value
}

fn Builder.expression_of_type(
  edit self,
  expression: syntax.Expression,
  wanted: ProtocolId?,
) -> Value {
  value = @expression(expression)
  @check_type(value, wanted, expression.location())
  value
}

// `wanted` is none for plain data.
fn Builder.check_type(self, value: Value, wanted: ProtocolId?, at: Location) {
  if value.protocol() == wanted { return }
  fail source.error(at, "expected {@type_name(wanted)}, but this is {@type_name(value.protocol())}")
}

fn Builder.type_name(self, id: ProtocolId?) -> Text {
  if id is some(known) {
    "an object of type {@program.protocols[known].name.text}"
  } else {
    "plain data"
  }
}

// A protocol can't say what a library does with an object that it's given, so none may be passed.
fn Builder.plain_arguments(edit self, call: syntax.Call) {
  for argument in call.arguments { _ = @expression_of_type(argument, none) }
}

fn Builder.construct(edit self, id: ProtocolId, call: syntax.Call) -> Value {
  declared = @program.protocols[id]
  constructor = declared.constructors.get(call.name.text) else fail source.error(
    call.name.at,
    "{declared.name.text} has no constructor `{call.name.text}`",
  )

  @plain_arguments(call)
  made = @new_reference(id)
  endings: List<Ending> = if constructor.can_throw { [:returns, :throws] } else { [:returns] }
  @emit(
    :create(flow.Creation { slot: made.slot, protocol: id, state: constructor.state }),
    call.name.at,
    "{declared.name.text}.{call.name.text}()",
    endings,
  )
  :object(made)
}

fn Builder.call_method(edit self, value: Value, receiver_text: Str, call: syntax.Call) -> Value {
  name = call.name
  :object(receiver) = value
    else fail source.error(name.at, "`{name.text}` is called on plain data, which has no methods")

  declared = @program.protocols[receiver.protocol]
  method = declared.methods.get(name.text)
    else fail source.error(name.at, "{declared.name.text} has no method `{name.text}`")

  @plain_arguments(call)
  @emit(
    :method(flow.MethodCall {
      receiver: receiver.slot,
      protocol: receiver.protocol,
      name: name.text,
    }),
    name.at,
    "{receiver_text}.{name.text}()",
    method.endings,
  )
  if method.is_test() { :answer } else { :plain(:either) }
}

fn Builder.call_helper(edit self, call: syntax.Call) -> Value {
  id = @program.function_named(call.name)
  helper = @program.functions[id]
  if call.arguments.size != helper.parameters.size {
    takes = helper.parameters.size.with_noun("argument")
    fail source.error(call.name.at, "`{call.name.text}` takes {takes}")
  }

  var arguments = List<Slot>(), inputs = List<Source>()
  for index, argument in call.arguments {
    value = @expression_of_type(argument, @declared_type(helper.parameters[index].type_name))
    if value.slot() is some(slot) {
      arguments.push(slot)
    } else {
      inputs.push(@source_of(value, argument.location()))
    }
  }

  @share_inputs(inputs, call.name.at)

  // Whether the helper really can return or throw is for its summary to say.
  returned = @new_value(@declared_type(helper.result_type))
  @emit(
    :helper(flow.HelperCall {
      function: id,
      arguments,
      inputs,
      returned: returned.slot(),
      result: returned.source().as_flag(),
    }),
    call.name.at,
    "{call.name.text}()",
    [:returns, :throws],
  )
  returned
}
