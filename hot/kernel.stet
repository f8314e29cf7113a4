// Runs compiled code. It has no frames, and only does the arithmetic, tests and host calls.

part form, proofs/kernel

import ../bytecode {
  Comparison, ErrorKind, Fault, HostFunction, Operator, division_by_zero, overflow,
}
import ../interpreter { Calls, Reply }
import ../offers
import ../reference { HostCall, Stage }
import ./audit { Course }
import ./cells { Cell, Cells, cell_count }
import ./divisor { Factor, Reciprocal, Shift }
import ./graph { Guard, NodeId }
import ./position { Variable }

pub type Kind =
  | move
  | add
  | subtract
  | multiply
  | divide
  | remainder
  // The same, where the right side is a constant that has a reciprocal.
  | divide_constant
  | remainder_constant
  // These call the host with that many arguments. Any more are listed in the op's Site.
  | ask_0
  | ask_1
  | ask_2
  | ask_many
  | jump
  | if_less
  | if_at_least
  | if_equal
  | if_unequal
  // Each of the rest is the first op of a run, and does the work of the others too. They stay in
  // place for the jumps that land on them. The op after a move or a multiply has that one's result
  // as its left side.
  | add_add
  | add_move
  | move_add
  | move_add_add
  | multiply_twice
  | multiply_thrice
  | multiply_divide
  | multiply_twice_divide
  | multiply_thrice_divide
  | ask_1_twice
  | ask_1_thrice
  | ask_2_twice
  | ask_2_thrice
  // Its calls have the same first argument, such as a record's number, so what the host does with
  // that may be done only once.
  | ask_2_thrice_alike

// How many ops are read at once: the longest run, and a jump after it.
pub const window = 5

// A field that a kind has no use for keeps its default. A host call's `target` and `cost` are for
// the error that it's likeliest to raise, whose kind is `error` and whose detail goes in `detail`.
pub data Op {
  kind: Kind,
  shift: Shift = 0,
  into: Cell = 0,
  left: Cell = 0,
  right: Cell = 0,
  function: HostFunction = HostFunction { number: 0 },
  target: u32 = 0,
  cost: Cost = unaffordable,
  factor: Factor = 0,
  error: ErrorKind = overflow,
  detail: Cell = 0,
}

// Instructions are only counted at jumps, each of which takes its cost from a budget. Code stops at
// a jump that it can't afford, so one with this cost is a way out.
pub const unaffordable = 1 << 57
pub type Cost = Int where -unaffordable <= it <= unaffordable

// A count of instructions in one stretch of code.
pub type Steps = u32

// A jump that's made for one kind of error. It puts a host's detail in a cell.
pub data Catch { kind: ErrorKind, into: Cell, target: u32 = 0, cost: Cost = 0 }

// What's seldom needed of an op. If the code stops there, the job is at `point`, and has run
// `steps` instructions that no jump has paid for. The guards in `known` have been tested on the
// way. An op that counts a choice has its edge's `counter`.
pub data Site {
  point: NodeId,
  steps: Steps,
  known: List<Guard> = [],
  counter: Variable? = none,
  arguments: List<Cell> = [],
  catches: List<Catch> = [],
}

// The ops end with enough unused ones for a window to be read at any of the others. The constants
// are in the cells from `first_constant` on.
pub data Code {
  ops: List<Op> = [],
  sites: List<Site> = [],
  first_constant: Size = 0,
  constants: List<Int> = [],
}

// The code's numbers, the op that's next, and what's left for jumps to spend.
pub data Machine {
  cells: Box<Cells>,
  at: Size = 0,
  budget: Size = 0,
  calls: Calls,
  course: ProofOnly<Course>,
}

// Runs until an op can't go on, and leaves the machine at it. That op has had no effect, unless
// it's a host call. If the host answered with an error, this returns it. `arguments` is only
// scratch space, which would take up the loop's registers if it were a local.
pub fn run<E>(
  code: Code,
  edit home: Machine?,
  edit arguments: List<Int>,
  host: fn(HostFunction, [Int]) -> Reply fails E,
) -> Fault? fails E {
  proved require home is some(machine) and machine.has_reached(0) and machine.course.code == code
  claim old home is some(before)
    and home is some(after)
    and identical(after.course, before.course)
    and after.has_stopped(if succeeds { result } else { none })

  // The machine is moved to a local so that it stays in the processor's registers.
  var machine = home.take() else panic("it's always put back")
  fault = machine.run(code, edit arguments, host) catch failure {
    home = machine
    fail failure
  }

  home = machine
  fault
}

data Stopped {}

// `offset` is the failing op's place in its run.
data ArithmeticError { kind: ErrorKind, offset: u8 }

inline fn Machine.run<E>(
  edit self,
  code: Code,
  edit arguments: List<Int>,
  host: fn(HostFunction, [Int]) -> Reply fails E,
) -> Fault? fails E {
  proved require @has_reached(0), @course.code == code
  claim identical(@course, old @course) and @has_stopped(if succeeds { result } else { none })

  ops = code.ops[..]
  loop {
    // Between ops, the cells stand for a job that the reference leads to.
    invariant identical(@course, old @course) and @has_reached(0)

    @dispatch(ops, code, edit arguments, host) catch failure {
      match failure {
        Fault(fault) => if not @recover(code, fault.kind, fault.detail) { return fault }
        ArithmeticError(error) => {
          @at += error.offset
          if not @recover(code, error.kind, 0) { return none }
        }
        Stopped(_) => return none
        else => fail failure
      }
    }
  }
}

inline fn Machine.recover(edit self, code: Code, kind: ErrorKind, detail: Int) -> Bool {
  proved require @course.code == code, @is_failing(kind, detail)
  claim if result {
    identical(@course, old @course) and @has_reached(0)
  } else {
    identical(self, old self)
  }

  for entry in code.sites[@at].catches {
    if entry.kind == kind and @pay_for(entry.target, entry.cost) {
      @cells.value[entry.into] = detail
      proof catches(old self, kind, detail, entry, self)
      return true
    }
  }

  false
}

// `at` stays at the start of a run until that ends, except in a run of host calls.
inline fn Machine.dispatch<E>(
  edit self,
  ops: [Op],
  code: Code,
  edit arguments: List<Int>,
  host: fn(HostFunction, [Int]) -> Reply fails E,
) -> never fails E | Fault | ArithmeticError | Stopped {
  proved require @has_reached(0), @course.code == code, ops == code.ops
  claim identical(@course, old @course)
  claim if fails ArithmeticError(error) {
    @has_failed(error)
  } else if fails Fault(fault) {
    @has_asked(:error(fault.kind, fault.detail))
  } else {
    @has_stopped(none)
  }

  loop {
    invariant identical(@course, old @course) and @has_reached(0)

    next = ops[@at..@at + window]
    op = next[0]
    match op.kind {
      :move => {
        @put(next, 0, @left(op))
        @then(next, 1)
      }
      :add => {
        @add(next, 0, @left(op))
        @then(next, 1)
      }
      :add_add => {
        @add(next, 0, @left(op))
        @add(next, 1, @left(next[1]))
        @then(next, 2)
      }
      :add_move => {
        @add(next, 0, @left(op))
        @put(next, 1, @left(next[1]))
        @then(next, 2)
      }
      :move_add => {
        @add(next, 1, @put(next, 0, @left(op)))
        @then(next, 2)
      }
      :move_add_add => {
        @add(next, 1, @put(next, 0, @left(op)))
        @add(next, 2, @left(next[2]))
        @then(next, 3)
      }
      :subtract => {
        @put(next, 0, @left(op).checked_sub(@right(op)) else overflowed(0))
        @then(next, 1)
      }
      :multiply => @product(next, 1, false)
      :multiply_twice => @product(next, 2, false)
      :multiply_thrice => @product(next, 3, false)
      :divide_constant => @product(next, 0, true)
      :multiply_divide => @product(next, 1, true)
      :multiply_twice_divide => @product(next, 2, true)
      :multiply_thrice_divide => @product(next, 3, true)
      :remainder_constant => {
        @put(next, 0, @left(op) - @quotient(next, 0, @left(op)) * @right(op))
        @then(next, 1)
      }
      :divide => {
        @put(next, 0, @left(op).checked_div(@divisor(op)) else overflowed(0))
        @then(next, 1)
      }
      :remainder => {
        @put(next, 0, if @divisor(op) == -1 { 0 } else { @left(op) % @right(op) })
        @then(next, 1)
      }
      :ask_0 => _ = @ask(op, [], host)
      :ask_1 => _ = @ask(op, [@left(op)], host)
      :ask_1_twice => _ = @ask(op, [@left(op)], host) and @ask(next[1], [@left(next[1])], host)
      :ask_1_thrice => _ = @ask(op, [@left(op)], host)
        and @ask(next[1], [@left(next[1])], host)
        and @ask(next[2], [@left(next[2])], host)
      :ask_2 => _ = @ask(op, [@left(op), @right(op)], host)
      :ask_2_twice => _ = @ask(op, [@left(op), @right(op)], host)
        and @ask(next[1], [@left(next[1]), @right(next[1])], host)
      :ask_2_thrice => _ = @ask(op, [@left(op), @right(op)], host)
        and @ask(next[1], [@left(next[1]), @right(next[1])], host)
        and @ask(next[2], [@left(next[2]), @right(next[2])], host)
      :ask_2_thrice_alike => {
        first = @left(op)
        _ = @ask(op, [first, @right(op)], host)
          and @ask(next[1], [first, @right(next[1])], host)
          and @ask(next[2], [first, @right(next[2])], host)
      }
      :ask_many => {
        arguments.clear()
        for cell in code.sites[@at].arguments { arguments.push(@cells.value[cell]) }
        _ = @ask(op, arguments, host)
      }
      :jump => @jump_if(next, 0, true)
      :if_less => @jump_if(next, 0, @left(op) < @right(op))
      :if_at_least => @jump_if(next, 0, @left(op) >= @right(op))
      :if_equal => @jump_if(next, 0, @left(op) == @right(op))
      :if_unequal => @jump_if(next, 0, @left(op) != @right(op))
    }
  }
}

inline fn Machine.left(self, op: Op) -> Int { @cells.value[op.left] }
inline fn Machine.right(self, op: Op) -> Int { @cells.value[op.right] }
inline fn Op.reciprocal(self) -> Reciprocal { Reciprocal { factor: @factor, shift: @shift } }

// Finishes the op at `offset` in a run.
inline fn Machine.put(edit self, run: [Op], offset: u8, value: Int) -> ignorable Int {
  proved require @is_in(run, offset), run[offset].gives(@cells.value, value)
  claim result == value and @has_put(old self, run, offset, value)

  @cells.value[run[offset].into] = value
  proof puts(old self, run, offset, value, self)
  value
}

inline fn Machine.add(edit self, run: [Op], offset: u8, left: Int) {
  proved require @is_in(run, offset), run[offset].is_a(:add), left == @left(run[offset])

  @put(run, offset, left.checked_add(@right(run[offset])) else overflowed(offset))
}

inline fn Machine.multiply(edit self, run: [Op], offset: u8, left: Int) -> Int {
  proved require @is_in(run, offset), run[offset].is_a(:multiply), left == @left(run[offset])

  @put(run, offset, left.checked_mul(@right(run[offset])) else overflowed(offset))
}

// The counts are literals at each call, so only the work that they ask for is compiled there.
inline fn Machine.product(edit self, run: [Op], factors: u8, divides: Bool) {
  proved require @is_in(run, 0), is_product(run, factors, divides)
  claim identical(@course, old @course)
  claim if succeeds { @has_reached(0) }
  claim if fails ArithmeticError(error) { @has_failed(error) }
  claim if fails Stopped(_) { @has_stopped(none) }

  var value = @left(run[0])
  if factors > 0 { value = @multiply(run, 0, value) }
  if factors > 1 { value = @multiply(run, 1, value) }
  if factors > 2 { value = @multiply(run, 2, value) }
  if divides { @put(run, factors, @quotient(run, factors, value)) }
  @then(run, factors + u8(Int(divides)))
}

inline fn Machine.quotient(self, run: [Op], offset: u8, left: Int) -> Int {
  spec op = run[offset]
  proved require @is_in(run, offset), op.is_a(:divide_constant) or op.is_a(:remainder_constant)
  claim @right(op) >= 2 and result == left / @right(op)

  run[offset].reciprocal().quotient(left)
}

inline fn Machine.divisor(self, op: Op) -> Int {
  if @right(op) == 0 { fail ArithmeticError { kind: division_by_zero, offset: 0 } }
  @right(op)
}

inline fn overflowed(offset: u8) -> never { fail ArithmeticError { kind: overflow, offset } }

// Calls the host for the op that's next. Returns whether the code goes on to the one after it.
inline fn Machine.ask<E>(
  edit self,
  op: Op,
  arguments: [Int],
  host: fn(HostFunction, [Int]) -> Reply fails E,
) -> Bool fails E | Fault {
  proved require @is_asking(op, arguments)
  claim identical(@course, old @course)
  claim if succeeds {
    @has_reached(0)
      and (not result
        or (@at == old @at + 1
          and @cells.value == (old @cells.value).with_item_at(op.into, @cells.value[op.into])))
  } else if fails Fault(fault) {
    @has_asked(:error(fault.kind, fault.detail))
  } else {
    @has_stopped(none)
  }

  reply = interpreter.ask_host(host, op.function, arguments, edit @calls)
  proof asks(old self, op, arguments, reply, self)
  spec asked = self
  match reply {
    :value(value) => {
      @cells.value[op.into] = value
      @at += 1
      proof accepts(asked, value, self)
      true
    }
    :error(kind, detail) => {
      if kind != op.error or not @pay_for(op.target, op.cost) { fail Fault { kind, detail } }
      @cells.value[op.detail] = detail
      proof catches(asked, kind, detail, op.likeliest(), self)
      false
    }
  }
}

// Ends a run. If the usual kinds of jump come next, it's quicker to make them than to dispatch.
inline fn Machine.then(edit self, run: [Op], offset: u8) {
  proved require @is_in(run, offset)
  claim identical(@course, old @course)
    and if succeeds { @has_reached(0) } else { @has_stopped(none) }

  op = run[offset]
  if op.kind is :if_less { return @jump_if(run, offset, @left(op) < @right(op)) }
  if op.kind is :jump { return @jump_if(run, offset, true) }
  @at += offset
}

inline fn Machine.jump_if(edit self, run: [Op], offset: u8, holds: Bool) {
  proved require @is_in(run, offset), run[offset].jumps(@cells.value) == holds
  claim identical(@course, old @course)
    and if succeeds { @has_reached(0) } else { @has_stopped(none) }

  if not holds {
    @at += offset + 1
  } else if not @pay_for(run[offset].target, run[offset].cost) {
    @at += offset
    fail Stopped {}
  }

  proof jumps(old self, run, offset, holds, self)
}

// Jumps, if the budget allows.
inline fn Machine.pay_for(edit self, target: u32, cost: Cost) -> Bool {
  @budget = Size.of(@budget - cost) else return false
  @at = target
  true
}
