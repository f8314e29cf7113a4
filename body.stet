// Writes the instructions of one function.

part proofs/blocks

import ./bytecode {
  Address, Comparison, ErrorKind, Function, Global, Handler, HandlerScope, HostFunction, Op,
  Operator, Program, Reading, Restart, RestartScope, Routine, Slot, Span, Test, max_registers,
}

// A mistake in how a job was put together. Each case begins with the function that it's in.
pub type BuildError =
  | too_many_registers(Text)
  | no_such_parameter(Text, Int)
  | label_not_placed(Text)
  | label_placed_twice(Text)
  | wrong_argument_count(Text, Text)
  | not_defined(Text)
  | defined_twice(Text)
  | foreign_handle(Text)
  | unfinished_block(Text)

BuildError is Shown {
  fn text(self) -> Text {
    match self {
      :too_many_registers(name) => "{name} has more than {max_registers} registers"
      :no_such_parameter(name, position) => "{name} has no parameter {position}"
      :label_not_placed(name) => "{name} goes to a label that it doesn't place"
      :label_placed_twice(name) => "{name} places a label twice"
      :wrong_argument_count(name, callee) => "{name} gives {callee} the wrong number of values"
      :not_defined(name) => "{name} is declared but has no body"
      :defined_twice(name) => "{name} already has a body"
      :foreign_handle(name) => "{name} uses something from another function or another builder"
      :unfinished_block(name) => "{name} has a block whose writer failed"
    }
  }
}

// A variable of one function. Each call has its own, which holds an Int and starts at 0.
pub type Register { owner: u32, slot: Slot }

// A place in one function that a jump can go to.
pub type Label { owner: u32, number: Size }

internal type Source = slot(Slot) | constant(Int)

// What an instruction reads: a Register, or else an Int or an ErrorKind as a constant. `source`
// fails for a handle that the body can't use.
internal trait Operand { source(self, body: Body) -> Source fails BuildError }

pub Register is Operand {
  fn source(self, body: Body) -> Source fails BuildError { :slot(body.slot_of(self)) }
}

pub Int is Operand {
  fn source(self, _body: Body) -> Source fails BuildError { :constant(self) }
}

pub ErrorKind is Operand {
  fn source(self, body: Body) -> Source fails BuildError {
    body.check_error_kind(self)
    :constant(@code)
  }
}

// A comparison that has to hold for a restart to be offered.
pub data Condition { left: Term, comparison: Comparison, right: Term }

// One side of a Condition, which is read each time that the restart is considered. `detail` is the
// error's.
pub type Term = register(Register) | global(Global) | constant(Int) | detail

pub fn Condition.new(left: Term, comparison: Comparison, right: Term) -> Condition {
  Condition { left, comparison, right }
}

// An instruction, or one that needs a label's address or the function's final count of registers.
type Draft =
  | ready(Op)
  | jump(Label)
  | jump_if(Slot, Comparison, Slot, Label)
  | jump_if_constant(Slot, Comparison, Int, Label)
  | call(Slot, Function, u32)
  | call_host(Slot, HostFunction, u32)

// A function that's being written. Each method appends to it, and one that runs off its end
// returns 0.
pub type Body {
  program: read Program,
  owner: u32,
  routine: Routine,
  drafts: List<Draft> = [],
  label_positions: List<Size?> = [],
  // The `resume_at` that was given for each of the routine's restarts.
  resume_labels: List<Label?> = [],
  arguments: List<Slot> = [],
  has_unfinished_block: Bool = false,
}

// A finished function. Its code and arguments go at the ends of the program's.
internal data Assembled { routine: Routine, code: List<Op>, arguments: List<Slot> }

// `owner` marks its registers and labels, and has to differ from every earlier body's.
internal fn Body.new(program: Program, function: Function, owner: u32) -> Body {
  Body {
    program,
    owner,
    routine: Routine { ..program.routines[function.number], entry: u32(program.code.size) },
  }
}

// Adds a register. Its name is what an operator sees when the job pauses.
pub fn Body.register(edit self, name: Str) -> Register fails BuildError {
  slot = u8.of(@routine.register_names.size) else fail BuildError.too_many_registers(@routine.name)
  @routine.register_names.push(name)
  Register { owner: @owner, slot }
}

// Returns the register that holds a parameter, counting from 0.
pub fn Body.parameter(self, position: Int) -> Register fails BuildError {
  if not 0 <= position < @routine.parameter_count {
    fail BuildError.no_such_parameter(@routine.name, position)
  }

  Register { owner: @owner, slot: u8(position) }
}

pub fn Body.set(edit self, into: Register, value: any Operand) fails BuildError {
  to = @slot_of(into)
  op: Op = match value.source(self) {
    :slot(slot) => :move(to, slot)
    :constant(number) => :move_constant(to, number)
  }

  @emit(op)
}

pub fn Body.load(edit self, into: Register, global: Global) fails BuildError {
  @check_global(global)
  @emit(:load(@slot_of(into), global.number))
}

pub fn Body.store(edit self, global: Global, value: Register) fails BuildError {
  @check_global(global)
  @emit(:store(@slot_of(value), global.number))
}

// Sets `into` to the result, or else leaves it alone and raises `overflow` or `division_by_zero`,
// with the left side as the detail.
pub fn Body.compute(
  edit self,
  into: Register,
  left: Register,
  operator: Operator,
  right: any Operand,
) fails BuildError {
  to = @slot_of(into)
  from = @slot_of(left)
  op = match right.source(self) {
    :slot(slot) => arithmetic(operator, to, from, slot)
    :constant(number) => arithmetic_with_constant(operator, to, from, number)
  }

  @emit(op)
}

fn arithmetic(operator: Operator, into: Slot, left: Slot, right: Slot) -> Op {
  match operator {
    :add => :add(into, left, right)
    :subtract => :subtract(into, left, right)
    :multiply => :multiply(into, left, right)
    :divide => :divide(into, left, right)
    :remainder => :remainder(into, left, right)
  }
}

fn arithmetic_with_constant(operator: Operator, into: Slot, left: Slot, right: Int) -> Op {
  match operator {
    :add => :add_constant(into, left, right)
    :subtract => :subtract_constant(into, left, right)
    :multiply => :multiply_constant(into, left, right)
    :divide => :divide_constant(into, left, right)
    :remainder => :remainder_constant(into, left, right)
  }
}

// Makes a label, which jumps can use before or after it's placed.
pub fn Body.label(edit self) -> Label {
  @label_positions.push(none)
  Label { owner: @owner, number: @label_positions.size - 1 }
}

// Puts a label on the next instruction.
pub fn Body.place(edit self, label: Label) fails BuildError {
  @check_label(label)
  if @label_positions[label.number] is not none {
    fail BuildError.label_placed_twice(@routine.name)
  }

  @label_positions[label.number] = @drafts.size
}

pub fn Body.jump(edit self, to: Label) fails BuildError {
  @check_label(to)
  @drafts.push(:jump(to))
}

pub fn Body.jump_if(
  edit self,
  left: Register,
  comparison: Comparison,
  right: any Operand,
  to: Label,
) fails BuildError {
  @check_label(to)
  draft: Draft = match right.source(self) {
    :slot(slot) => :jump_if(@slot_of(left), comparison, slot, to)
    :constant(number) => :jump_if_constant(@slot_of(left), comparison, number, to)
  }

  @drafts.push(draft)
}

// Writes a block that only runs if the comparison holds.
pub fn Body.when<E>(
  edit self,
  left: Register,
  comparison: Comparison,
  right: any Operand,
  write: fn(edit Body) fails E | BuildError,
) fails E | BuildError {
  end = @label()
  @jump_if(left, comparison.opposite, right, end)
  @write_block(write)
  @place(end)
}

// Writes a block that runs again and again, for as long as the comparison holds before it.
pub fn Body.repeat_while<E>(
  edit self,
  left: Register,
  comparison: Comparison,
  right: any Operand,
  write: fn(edit Body) fails E | BuildError,
) fails E | BuildError {
  (top, test) = (@label(), @label())

  // With the test at the bottom, each pass takes one jump.
  @jump(test)
  @place(top)
  @write_block(write)
  @place(test)
  @jump_if(left, comparison, right, top)
}

// Calls a function, and sets `into` to what it returns.
pub fn Body.call(edit self, into: Register, function: Function, arguments: [Register] = [])
    fails BuildError {
  @check_handle(function.number < @program.routines.size)
  callee = @program.routines[function.number]
  @check_count(callee.name, callee.parameter_count, arguments.size)
  @drafts.push(:call(@slot_of(into), function, @add_arguments(arguments)))
}

// Calls the host, which either gives a value for `into` or has this instruction raise an error.
pub fn Body.call_host(edit self, into: Register, function: HostFunction, arguments: [Register] = [])
    fails BuildError {
  @check_handle(function.number < @program.host_functions.size)
  callee = @program.host_functions[function.number]
  @check_count(callee.name, callee.parameter_count, arguments.size)
  @drafts.push(:call_host(@slot_of(into), function, @add_arguments(arguments)))
}

// Raises an error. The job only goes on from here by a restart.
pub fn Body.raise(edit self, kind: ErrorKind, detail: Register) fails BuildError {
  @check_error_kind(kind)
  @emit(:raise(@slot_of(detail), kind))
}

// Writes a block in which a restart is active, as it is in all that the block calls. This adds no
// instructions.
//
// Choosing the restart discards the calls that this function has in progress, and continues at
// `resume_at`, or else after the block. A restart that takes a value needs `into` to put it in.
// It undoes nothing, so a retry repeats any store or host call between its label and the error.
//
// It's only offered for an error of one of the kinds in `errors`, if any are given, and while every
// condition in `only_if` holds.
//
// Each time that it's chosen here, by a handler or an operator, `counter` goes up by 1, unless it
// already holds the largest Int.
pub fn Body.with_restart<E>(
  edit self,
  restart: Restart,
  into: Register? = none,
  resume_at: Label? = none,
  errors: [ErrorKind] = [],
  only_if: [Condition] = [],
  counter: Global? = none,
  write: fn(edit Body) fails E | BuildError,
) fails E | BuildError {
  @check_restart(restart, into)
  slot = into.map(register => @slot_of(register))
  if resume_at is some(label) { @check_label(label) }
  for kind in errors { @check_error_kind(kind) }
  tests = only_if.map(condition => @test_of(condition))
  if counter is some(global) { @check_global(global) }

  start = @next_address()
  @write_block(write)

  span = Span { start, end: @next_address() }
  @routine.restarts.push(RestartScope {
    span,
    restart,
    into: slot,
    resume_at: span.end,
    errors: errors.list(),
    tests,
    counter,
  })

  @resume_labels.push(resume_at)
}

// Writes a block in which a handler is asked about errors, as it is in all that the block calls.
// This adds no instructions. If `errors` lists any kinds, the handler is only asked about those.
// Its parameters get the values that `arguments` have when it's asked.
pub fn Body.with_handler<E>(
  edit self,
  handler: Handler,
  arguments: [Register] = [],
  errors: [ErrorKind] = [],
  write: fn(edit Body) fails E | BuildError,
) fails E | BuildError {
  @check_handle(handler.number < @program.routines.size)
  routine = @program.routines[handler.number]
  @check_count(
    routine.name,
    routine.parameter_count - bytecode.error_parameters.size,
    arguments.size,
  )
  slots = @slots_of(arguments)
  for kind in errors { @check_error_kind(kind) }

  start = @next_address()
  @write_block(write)

  span = Span { start, end: @next_address() }
  @routine.handlers.push(HandlerScope { span, handler, errors: errors.list(), arguments: slots })
}

// In a handler or a function that it calls, chooses the innermost offer of a restart for the
// handler's error. If there's no such offer, or no handler is running, the next instruction runs.
pub fn Body.choose_if_offered(edit self, restart: Restart, value: Register? = none)
    fails BuildError {
  @check_restart(restart, value)
  @emit(:choose(value.map(register => @slot_of(register)), restart))
}

pub fn Body.return_value(edit self, value: Register) fails BuildError {
  @emit(:return_value(@slot_of(value)))
}

internal fn Body.assemble(self) -> Assembled {
  // Each draft becomes one instruction, so each block still covers its own.
  claim if succeeds {
    result.code.size == @drafts.size + 1
      and result.routine.handlers == @routine.handlers
      and result.routine.restarts.size == @routine.restarts.size
      and every at, scope in result.routine.restarts {
        scope == RestartScope { ..@routine.restarts[at], resume_at: scope.resume_at }
      }
  }

  if @has_unfinished_block { fail BuildError.unfinished_block(@routine.name) }
  size = u16(@routine.register_count())
  var code = @drafts.map(draft => match draft {
    :ready(op) => op
    :jump(to) => Op.jump(@address_of(to))
    :jump_if(left, comparison, right, to) => branch(left, comparison, right, @address_of(to))
    :jump_if_constant(left, comparison, right, to) =>
      branch_on_constant(left, comparison, right, @address_of(to))
    :call(into, function, arguments) => Op.call(into, size, function.number, arguments)
    :call_host(into, function, arguments) => Op.call_host(into, size, function, arguments)
  })

  code.push(:return_zero)

  var routine = Routine { ..@routine, end: u32(@routine.entry + code.size) }
  for position, resume_at in @resume_labels {
    if resume_at is some(label) { routine.restarts[position].resume_at = @address_of(label) }
  }

  Assembled { routine, code, arguments: @arguments }
}

fn branch(left: Slot, comparison: Comparison, right: Slot, to: Address) -> Op {
  match comparison {
    :equal => :jump_if_equal(left, right, to)
    :unequal => :jump_if_unequal(left, right, to)
    :less => :jump_if_less(left, right, to)
    :at_most => :jump_if_at_most(left, right, to)
    :greater => :jump_if_less(right, left, to)
    :at_least => :jump_if_at_most(right, left, to)
  }
}

fn branch_on_constant(left: Slot, comparison: Comparison, right: Int, to: Address) -> Op {
  match comparison {
    :equal => :jump_if_equal_constant(left, to, right)
    :unequal => :jump_if_unequal_constant(left, to, right)
    :less => :jump_if_less_constant(left, to, right)
    :at_most => :jump_if_at_most_constant(left, to, right)
    :greater => :jump_if_greater_constant(left, to, right)
    :at_least => :jump_if_at_least_constant(left, to, right)
  }
}

// A block that fails leaves its instructions behind, without the restart, handler or jump that was
// to go around them. So the function can't be used, even if its writer catches the failure.
fn Body.write_block<E>(edit self, write: fn(edit Body) fails E | BuildError) fails E | BuildError {
  write(edit self) catch mistake {
    @has_unfinished_block = true
    fail mistake
  }
}

fn Body.emit(edit self, op: Op) { @drafts.push(:ready(op)) }

// Returns where these registers will start in the program's `arguments`.
fn Body.add_arguments(edit self, registers: [Register]) -> u32 {
  start = @program.arguments.size + @arguments.size
  @arguments.append(@slots_of(registers))
  u32(start)
}

fn Body.slots_of(self, registers: [Register]) -> List<Slot> {
  registers.map(register => @slot_of(register))
}

fn Body.test_of(self, condition: Condition) -> Test {
  Test {
    left: @reading_of(condition.left),
    comparison: condition.comparison,
    right: @reading_of(condition.right),
  }
}

fn Body.reading_of(self, term: Term) -> Reading {
  match term {
    :register(register) => :slot(@slot_of(register))
    :global(global) => {
      @check_global(global)
      :global(global)
    }
    :constant(number) => :constant(number)
    :detail => :detail
  }
}

fn Body.next_address(self) -> Address { u32(@routine.entry + @drafts.size) }

fn Body.address_of(self, label: Label) -> Address {
  position = @label_positions[label.number] else fail BuildError.label_not_placed(@routine.name)
  u32(@routine.entry + position)
}

fn Body.slot_of(self, register: Register) -> Slot {
  @check_handle(register.owner == @owner and register.slot < @routine.register_names.size)
  register.slot
}

fn Body.check_label(self, label: Label) {
  @check_handle(label.owner == @owner and label.number < @label_positions.size)
}

fn Body.check_error_kind(self, kind: ErrorKind) {
  @check_handle(kind.code < @program.error_names.size)
}

fn Body.check_global(self, global: Global) {
  @check_handle(global.number < @program.global_names.size)
}

fn Body.check_restart(self, restart: Restart, value: Register?) {
  @check_handle(restart.number < @program.restarts.size)
  signature = @program.restarts[restart.number]
  @check_count(signature.name, Int(signature.takes_value), Int(value is not none))
}

fn Body.check_count(self, callee: Str, expected: Int, given: Int) {
  if given != expected { fail BuildError.wrong_argument_count(@routine.name, callee) }
}

fn Body.check_handle(self, is_ours: Bool) {
  if not is_ours { fail BuildError.foreign_handle(@routine.name) }
}
