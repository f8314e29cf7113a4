// The compiled form of a job, which the builder writes and the machine runs.
//
// A save holds a hash of its Program's bytes. So after an edit to Program or any type in it, such
// as Op or Routine, the saves that hosts have could be refused as another program's (saves.stet).

part verifier

import bytes { Bytes }
import crc

// The number of a register in its frame.
internal type Slot = u8

// A position in a program's code.
//
// Saves hold this type, so an edit to it changes their format (saves.stet).
internal type Address = u32

internal const max_registers = 256

// An instruction. One that produces a value names the register for it first.
internal type Op =
  | move(Slot, Slot)
  | move_constant(Slot, Int)
  | load(Slot, u32)
  | store(Slot, u32)
  | add(Slot, Slot, Slot)
  | add_constant(Slot, Slot, Int)
  | subtract(Slot, Slot, Slot)
  | subtract_constant(Slot, Slot, Int)
  | multiply(Slot, Slot, Slot)
  | multiply_constant(Slot, Slot, Int)
  | divide(Slot, Slot, Slot)
  | divide_constant(Slot, Slot, Int)
  | remainder(Slot, Slot, Slot)
  | remainder_constant(Slot, Slot, Int)
  | jump(Address)
  | jump_if_equal(Slot, Slot, Address)
  | jump_if_unequal(Slot, Slot, Address)
  | jump_if_less(Slot, Slot, Address)
  | jump_if_at_most(Slot, Slot, Address)
  | jump_if_equal_constant(Slot, Address, Int)
  | jump_if_unequal_constant(Slot, Address, Int)
  | jump_if_less_constant(Slot, Address, Int)
  | jump_if_at_most_constant(Slot, Address, Int)
  | jump_if_greater_constant(Slot, Address, Int)
  | jump_if_at_least_constant(Slot, Address, Int)
  // The result's register, the caller's count of registers, the routine, and where the registers to
  // pass start in the program's `arguments`.
  | call(Slot, u16, u32, u32)
  // The same, for one of the host's functions.
  | call_host(Slot, u16, HostFunction, u32)
  | raise(Slot, ErrorKind)
  | choose(Slot?, Restart)
  | return_value(Slot)
  | return_zero

// What an Op does, without the forms that are only there for speed. A call ends with where its
// arguments start.
internal type Instruction =
  | set(Slot, Reading)
  | store(Global, Slot)
  | compute(Slot, Slot, Operator, Reading)
  | jump(Address)
  | branch(Test, Address)
  | call(Slot, u32, u32)
  | call_host(Slot, HostFunction, u32)
  | raise(Slot, ErrorKind)
  | choose(Slot?, Restart)
  | leave(Reading)

internal fn Op.decode(self) -> Instruction {
  match self {
    :move(to, from) => :set(to, :slot(from))
    :move_constant(to, number) => :set(to, :constant(number))
    :load(to, number) => :set(to, :global(Global { number }))
    :store(from, number) => :store(Global { number }, from)
    :add(to, a, b) => :compute(to, a, :add, :slot(b))
    :add_constant(to, a, b) => :compute(to, a, :add, :constant(b))
    :subtract(to, a, b) => :compute(to, a, :subtract, :slot(b))
    :subtract_constant(to, a, b) => :compute(to, a, :subtract, :constant(b))
    :multiply(to, a, b) => :compute(to, a, :multiply, :slot(b))
    :multiply_constant(to, a, b) => :compute(to, a, :multiply, :constant(b))
    :divide(to, a, b) => :compute(to, a, :divide, :slot(b))
    :divide_constant(to, a, b) => :compute(to, a, :divide, :constant(b))
    :remainder(to, a, b) => :compute(to, a, :remainder, :slot(b))
    :remainder_constant(to, a, b) => :compute(to, a, :remainder, :constant(b))
    :jump(to) => :jump(to)
    :jump_if_equal(a, b, to) => branch(a, :equal, :slot(b), to)
    :jump_if_unequal(a, b, to) => branch(a, :unequal, :slot(b), to)
    :jump_if_less(a, b, to) => branch(a, :less, :slot(b), to)
    :jump_if_at_most(a, b, to) => branch(a, :at_most, :slot(b), to)
    :jump_if_equal_constant(a, to, b) => branch(a, :equal, :constant(b), to)
    :jump_if_unequal_constant(a, to, b) => branch(a, :unequal, :constant(b), to)
    :jump_if_less_constant(a, to, b) => branch(a, :less, :constant(b), to)
    :jump_if_at_most_constant(a, to, b) => branch(a, :at_most, :constant(b), to)
    :jump_if_greater_constant(a, to, b) => branch(a, :greater, :constant(b), to)
    :jump_if_at_least_constant(a, to, b) => branch(a, :at_least, :constant(b), to)
    :call(into, _, routine, first) => :call(into, routine, first)
    :call_host(into, _, function, first) => :call_host(into, function, first)
    :raise(detail, kind) => :raise(detail, kind)
    :choose(value, restart) => :choose(value, restart)
    :return_value(from) => :leave(:slot(from))
    :return_zero => :leave(:constant(0))
  }
}

internal fn Op.can_raise(self, kind: ErrorKind) -> Bool {
  match @decode() {
    :compute(_, _, :add | :subtract | :multiply, _) => kind == overflow
    :compute(_, _, :divide, _) => kind == overflow or kind == division_by_zero
    :compute(_, _, :remainder, _) => kind == division_by_zero
    :call(_, _, _) => kind == too_deep
    :call_host(_, _, _) => true
    :raise(_, raised) => kind == raised
    :set(_, _) | :store(_, _) | :jump(_) | :branch(_, _) | :choose(_, _) | :leave(_) => false
  }
}

fn branch(left: Slot, comparison: Comparison, right: Reading, to: Address) -> Instruction {
  :branch(Test { left: :slot(left), comparison, right }, to)
}

// Division rounds toward 0, and a remainder has the sign of the left side.
pub type Operator = add | subtract | multiply | divide | remainder

pub table Comparison | opposite: Comparison {
  equal              | :unequal
  unequal            | :equal
  less               | :at_least
  at_most            | :greater
  greater            | :at_most
  at_least           | :less
}

internal fn Comparison.holds(self, left: Int, right: Int) -> Bool {
  match self {
    :equal => left == right
    :unequal => left != right
    :less => left < right
    :at_most => left <= right
    :greater => left > right
    :at_least => left >= right
  }
}

// A function of a job. Like every handle, it's only for use with the builder that made it.
pub type Function { internal number: u32 }

// Code that runs on top of a failing frame, and may choose a restart. It can't be called.
//
// Saves hold this type, so an edit to it changes their format (saves.stet).
pub type Handler { internal number: u32 }

// A function that the program running the job provides, such as one that reads a record.
pub type HostFunction { internal number: u32 }

HostFunction is Equal

// A variable that all of a job's functions share. It holds an Int, and starts at 0.
pub type Global { internal number: u32 }

// A named way to recover from an error, such as skipping a record.
pub type Restart { internal number: u32 }

Restart is Equal

// A kind of error.
//
// Saves hold this type, so an edit to it changes their format (saves.stet).
pub type ErrorKind { internal code: u32 }

ErrorKind is Equal

// The errors that the machine raises by itself come first in every program.
const built_in_errors: List<Text> = ["overflow", "division by zero", "calls too deep"]
internal const overflow = ErrorKind { code: 0 }
internal const division_by_zero = ErrorKind { code: 1 }
internal const too_deep = ErrorKind { code: 2 }

// An error that has been raised. What the detail means depends on the kind.
//
// Saves hold this type, so an edit to it changes their format (saves.stet).
internal data Fault { kind: ErrorKind, detail: Int }

// An empty list of kinds stands for all of them.
internal fn ErrorKind.is_among(self, kinds: [ErrorKind]) -> Bool {
  kinds.is_empty() or kinds.has(self)
}

// The instructions from `start` up to, but not including, `end`.
internal data Span { start: Address, end: Address }

// A block in which a restart is active. Choosing it puts its value in `into`, if it takes one,
// adds 1 to `counter`, if it has one, and continues at `resume_at`.
internal data RestartScope {
  span: Span,
  restart: Restart,
  into: Slot?,
  resume_at: Address,
  errors: List<ErrorKind>,
  tests: List<Test>,
  counter: Global? = none,
}

// A block in which a handler is in force. It's passed the values of `arguments` at the error.
internal data HandlerScope {
  span: Span,
  handler: Handler,
  errors: List<ErrorKind>,
  arguments: List<Slot>,
}

// A handler's last parameters are the error's kind and its detail.
internal const error_parameters = ["error kind", "error detail"]

// A branch's condition, or one of a restart's. A slot is in the frame that has the branch or
// declared the restart.
internal data Test { left: Reading, comparison: Comparison, right: Reading }

internal type Reading = slot(Slot) | global(Global) | constant(Int) | detail

// A compiled function, whose code runs from `entry` up to `end`. Its parameters are its first
// registers. A scope is listed before those that enclose it.
internal data Routine {
  name: Text,
  parameter_count: Size,
  register_names: List<Text>,
  entry: Address = 0,
  end: Address = 0,
  restarts: List<RestartScope> = [],
  handlers: List<HandlerScope> = [],
} where parameter_count <= register_names.size <= max_registers

internal fn Routine.register_count(self) -> Size { @register_names.size }

internal fn Routine.has(self, address: Int) -> Bool { @entry <= address < @end }

internal data HostSignature { name: Text, parameter_count: Size }

internal data RestartSignature { name: Text, takes_value: Bool }

// A job's code and tables. Users only get one that has been verified.
pub type Program {
  internal code: List<Op> = [],
  internal arguments: List<Slot> = [],
  internal routines: List<Routine> = [],
  internal host_functions: List<HostSignature> = [],
  internal global_names: List<Text> = [],
  internal restarts: List<RestartSignature> = [],
  internal error_names: List<Text> = built_in_errors,
  internal main: u32 = 0,
}

// A save knows its program by this. It covers every field. The counters come after the rest, so a
// program that names none has the hash that's in its saves from before there were counters.
internal fn Program.hash(self) -> u64 {
  var encoded = bytes.encode(self)
  for number, routine in @routines {
    for position, scope in routine.restarts {
      counter = scope.counter else continue
      bytes.encode_to((number, position, counter), edit encoded)
    }
  }

  crc.crc64(0, encoded)
}

Program is Bytes
RestartScope is Bytes { skip counter }
HostFunction is Bytes
Global is Bytes
Restart is Bytes

// A save holds these two.
pub ErrorKind is Bytes
pub Handler is Bytes
