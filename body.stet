// Writes the instructions of one function.

import ./bytecode { ErrorKind, Op, Slot, max_registers }

// A mistake in how a job was put together. Each case begins with the function that it's in.
pub type BuildError = too_many_registers(Text) | no_such_parameter(Text, Int) | foreign_handle(Text)

BuildError is Shown {
  fn text(self) -> Text {
    match self {
      :too_many_registers(name) => "{name} has more than {max_registers} registers"
      :no_such_parameter(name, position) => "{name} has no parameter {position}"
      :foreign_handle(name) => "{name} uses something from another function or another builder"
    }
  }
}

// A variable of one function. Each call has its own, which holds an Int and starts at 0.
pub type Register { owner: u32, slot: Slot }

internal type Source = register(Register) | constant(Int)

// What an instruction reads: a Register or an Int.
internal trait Operand { source(self) -> Source }

pub Register is Operand {
  fn source(self) -> Source { :register(self) }
}

pub Int is Operand {
  fn source(self) -> Source { :constant(self) }
}

// Division rounds toward 0, and a remainder has the sign of the left side.
pub type Operator = add | subtract | multiply | divide | remainder

// A function that's being written. Each method appends to it, and one that runs off its end
// returns 0.
pub type Body {
  owner: u32,
  name: Text,
  parameter_count: Size,
  error_count: Size,
  internal register_names: List<Text>,
  code: List<Op> = [],
}

internal fn Body.new(owner: u32, name: Str, parameters: [Str], error_count: Size) -> Body {
  var body = Body { owner, name, parameter_count: parameters.size, error_count, register_names: [] }
  for parameter in parameters { _ = body.register(parameter) }
  body
}

// Adds a register. Its name is what an operator sees when the job pauses.
pub fn Body.register(edit self, name: Str) -> Register fails BuildError {
  slot = u8.of(@register_names.size) else fail BuildError.too_many_registers(@name)
  @register_names.push(name)
  Register { owner: @owner, slot }
}

// Returns the register that holds a parameter, counting from 0.
pub fn Body.parameter(self, position: Int) -> Register fails BuildError {
  if not 0 <= position < @parameter_count { fail BuildError.no_such_parameter(@name, position) }
  Register { owner: @owner, slot: u8(position) }
}

pub fn Body.set(edit self, into: Register, value: any Operand) fails BuildError {
  to = @slot_of(into)
  op: Op = match value.source() {
    :register(register) => :move(to, @slot_of(register))
    :constant(number) => :move_constant(to, number)
  }

  @code.push(op)
}

// Sets `into` to the result, or else leaves it alone and raises `overflow` or `division_by_zero`,
// with the left side as the detail.
pub fn Body.compute(
  edit self,
  into: Register,
  left: Register,
  operator: Operator,
  right: any Operand,
) fails BuildError {
  to = @slot_of(into)
  from = @slot_of(left)
  op = match right.source() {
    :register(register) => arithmetic(operator, to, from, @slot_of(register))
    :constant(number) => arithmetic_with_constant(operator, to, from, number)
  }

  @code.push(op)
}

fn arithmetic(operator: Operator, into: Slot, left: Slot, right: Slot) -> Op {
  match operator {
    :add => :add(into, left, right)
    :subtract => :subtract(into, left, right)
    :multiply => :multiply(into, left, right)
    :divide => :divide(into, left, right)
    :remainder => :remainder(into, left, right)
  }
}

fn arithmetic_with_constant(operator: Operator, into: Slot, left: Slot, right: Int) -> Op {
  match operator {
    :add => :add_constant(into, left, right)
    :subtract => :subtract_constant(into, left, right)
    :multiply => :multiply_constant(into, left, right)
    :divide => :divide_constant(into, left, right)
    :remainder => :remainder_constant(into, left, right)
  }
}

// Raises an error. The job only goes on from here by a restart.
pub fn Body.raise(edit self, kind: ErrorKind, detail: Register) fails BuildError {
  @check_error_kind(kind)
  @code.push(:raise(@slot_of(detail), kind))
}

pub fn Body.return_value(edit self, value: Register) fails BuildError {
  @code.push(:return_value(@slot_of(value)))
}

// Returns the function's instructions.
internal fn Body.assemble(self) -> List<Op> { @code + [Op.return_zero] }

fn Body.slot_of(self, register: Register) -> Slot {
  @check_handle(register.owner == @owner and register.slot < @register_names.size)
  register.slot
}

fn Body.check_error_kind(self, kind: ErrorKind) { @check_handle(kind.code < @error_count) }

fn Body.check_handle(self, is_ours: Bool) {
  if not is_ours { fail BuildError.foreign_handle(@name) }
}
