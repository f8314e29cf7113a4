// The compiled form of a job, which the builder writes and the machine runs.

// The number of a register in its frame.
internal type Slot = u8

// A position in a program's code.
internal type Address = u32

internal const max_registers = 256

// An instruction. One that produces a value names the register for it first.
internal type Op =
  | move(Slot, Slot)
  | move_constant(Slot, Int)
  | add(Slot, Slot, Slot)
  | add_constant(Slot, Slot, Int)
  | subtract(Slot, Slot, Slot)
  | subtract_constant(Slot, Slot, Int)
  | multiply(Slot, Slot, Slot)
  | multiply_constant(Slot, Slot, Int)
  | divide(Slot, Slot, Slot)
  | divide_constant(Slot, Slot, Int)
  | remainder(Slot, Slot, Slot)
  | remainder_constant(Slot, Slot, Int)
  | jump(Address)
  | jump_if_equal(Slot, Slot, Address)
  | jump_if_unequal(Slot, Slot, Address)
  | jump_if_less(Slot, Slot, Address)
  | jump_if_at_most(Slot, Slot, Address)
  | jump_if_equal_constant(Slot, Address, Int)
  | jump_if_unequal_constant(Slot, Address, Int)
  | jump_if_less_constant(Slot, Address, Int)
  | jump_if_at_most_constant(Slot, Address, Int)
  | jump_if_greater_constant(Slot, Address, Int)
  | jump_if_at_least_constant(Slot, Address, Int)
  | raise(Slot, ErrorKind)
  | return_value(Slot)
  | return_zero

pub table Comparison | opposite: Comparison {
  equal              | :unequal
  unequal            | :equal
  less               | :at_least
  at_most            | :greater
  greater            | :at_most
  at_least           | :less
}

// A kind of error. Use one only with the builder that declared it.
pub type ErrorKind { pub readonly code: u32 }

ErrorKind is Equal

internal fn error_kind(code: u32) -> ErrorKind { ErrorKind { code } }

// The errors that the machine raises by itself come first in every program.
internal const built_in_errors: List<Text> = ["overflow", "division by zero"]
internal const overflow = error_kind(0)
internal const division_by_zero = error_kind(1)

// An error that has been raised. What the detail means depends on the kind.
internal data Fault { kind: ErrorKind, detail: Int }

// A compiled function. Its parameters are its first registers.
internal data Routine {
  name: Text,
  entry: Address,
  parameter_count: Size,
  register_names: List<Text>,
}

// A job's code, ready to be run by any number of Jobs.
pub type Program {
  internal code: List<Op>,
  internal routines: List<Routine>,
  internal error_names: List<Text>,
  internal main: u32,
}
