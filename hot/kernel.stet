// Runs compiled code. It has no frames, and only does the arithmetic, tests and host calls.

import hint
import ../bytecode { ErrorKind, Fault, HostFunction, division_by_zero, overflow }
import ../interpreter { Reply }
import ./cells { Cell, Cells }
import ./divisor { Reciprocal, Shift }
import ./graph { NodeId }

pub type Kind =
  | move
  | add
  | subtract
  | multiply
  | divide
  | remainder
  // The same, where the right side is a constant that has a reciprocal.
  | divide_constant
  | remainder_constant
  // These call the host with that many arguments. Any more are listed in the op's Site.
  | ask_0
  | ask_1
  | ask_2
  | ask_many
  | jump
  | if_equal
  | if_unequal
  | if_less
  | if_at_least

pub data Op {
  kind: Kind,
  shift: Shift = 0,
  into: Cell = 0,
  left: Cell = 0,
  right: Cell = 0,
  function: HostFunction = HostFunction { number: 0 },
  target: u32 = 0,
  cost: Int = 0,
  factor: Int = 0,
}

fn Op.reciprocal(self) -> Reciprocal { Reciprocal { factor: @factor, shift: @shift } }

// Instructions are only counted at jumps, each of which takes its cost from a budget. Code stops at
// a jump that it can't afford, so one with this cost is a way out.
pub const unaffordable = Int.max_value()

// A jump that's made for one kind of error, and puts its detail in a cell.
pub data Catch { kind: ErrorKind, into: Cell, target: u32 = 0, cost: Int = 0 }

// What's seldom needed of an op. If the code stops there, the job is at `point`, and has run
// `steps` instructions that no jump has paid for.
pub data Site { point: NodeId, steps: Size, arguments: List<Cell> = [], catches: List<Catch> = [] }

pub data Code { ops: List<Op> = [], sites: List<Site> = [] }

pub data Cursor { at: Size, budget: Int }

// Runs until an op can't go on, and leaves the cursor at it. That op has had no effect, unless it's
// a host call. If the host answered with an error, this returns it.
pub fn run<E>(
  code: Code,
  edit cells: Cells,
  edit cursor: Cursor,
  host: fn(HostFunction, [Int]) -> Reply fails E,
) -> Fault? fails E {
  hint.no_inline()

  // This is a local so that it stays in the processor's registers.
  var here = Cursor { at: cursor.at, budget: cursor.budget }, arguments = List<Int>()
  fault = here.run(code, edit cells, edit arguments, host) catch failure {
    cursor = here
    fail failure
  }

  cursor = here
  fault
}

data Stopped {}
data ArithmeticError { kind: ErrorKind }

inline fn Cursor.run<E>(
  edit self,
  code: Code,
  edit cells: Cells,
  edit arguments: List<Int>,
  host: fn(HostFunction, [Int]) -> Reply fails E,
) -> Fault? fails E {
  (ops, sites) = (code.ops[..], code.sites[..])
  loop {
    @dispatch(ops, sites, edit cells, edit arguments, host) catch failure {
      match failure {
        Fault(fault) => if not @recover(sites, edit cells, fault.kind, fault.detail) {
          return fault
        }
        ArithmeticError(error) => if not @recover(sites, edit cells, error.kind, 0) { return none }
        Stopped(_) => return none
        else => fail failure
      }
    }
  }
}

inline fn Cursor.recover(
  edit self,
  sites: [Site],
  edit cells: Cells,
  kind: ErrorKind,
  detail: Int,
) -> Bool {
  for entry in sites[@at].catches {
    if entry.kind == kind and entry.cost <= @budget {
      cells[entry.into] = detail
      @budget -= entry.cost
      @at = entry.target
      return true
    }
  }

  false
}

inline fn Cursor.dispatch<E>(
  edit self,
  ops: [Op],
  sites: [Site],
  edit cells: Cells,
  edit arguments: List<Int>,
  host: fn(HostFunction, [Int]) -> Reply fails E,
) -> never fails E | Fault | ArithmeticError | Stopped {
  loop {
    op = ops[@at]
    match op.kind {
      :move => @finish(edit cells, op, cells[op.left])
      :add => @finish(edit cells, op, sum(cells[op.left], cells[op.right]))
      :subtract => @finish(edit cells, op, difference(cells[op.left], cells[op.right]))
      :multiply => @finish(edit cells, op, product(cells[op.left], cells[op.right]))
      :divide => @finish(edit cells, op, quotient(cells[op.left], cells[op.right]))
      :remainder => @finish(edit cells, op, remainder(cells[op.left], cells[op.right]))
      :divide_constant => @finish(edit cells, op, op.reciprocal().quotient(cells[op.left]))
      :remainder_constant => {
        left = cells[op.left]
        @finish(edit cells, op, left - op.reciprocal().quotient(left) * cells[op.right])
      }
      :ask_0 => @finish(edit cells, op, answer(host(op.function, [])))
      :ask_1 => @finish(edit cells, op, answer(host(op.function, [cells[op.left]])))
      :ask_2 =>
        @finish(edit cells, op, answer(host(op.function, [cells[op.left], cells[op.right]])))
      :ask_many => {
        arguments.clear()
        for cell in sites[@at].arguments { arguments.push(cells[cell]) }
        @finish(edit cells, op, answer(host(op.function, arguments)))
      }
      :jump => @jump_if(op, true)
      :if_equal => @jump_if(op, cells[op.left] == cells[op.right])
      :if_unequal => @jump_if(op, cells[op.left] != cells[op.right])
      :if_less => @jump_if(op, cells[op.left] < cells[op.right])
      :if_at_least => @jump_if(op, cells[op.left] >= cells[op.right])
    }
  }
}

inline fn Cursor.finish(edit self, edit cells: Cells, op: Op, value: Int) {
  cells[op.into] = value
  @at += 1
}

inline fn Cursor.jump_if(edit self, op: Op, holds: Bool) {
  if holds {
    if op.cost > @budget { fail Stopped {} }
    @budget -= op.cost
    @at = op.target
  } else {
    @at += 1
  }
}

inline fn answer(reply: Reply) -> Int {
  match reply {
    :value(value) => value
    :error(kind, detail) => fail Fault { kind, detail }
  }
}

inline fn sum(a: Int, b: Int) -> Int {
  a.checked_add(b) else fail ArithmeticError { kind: overflow }
}

inline fn difference(a: Int, b: Int) -> Int {
  a.checked_sub(b) else fail ArithmeticError { kind: overflow }
}

inline fn product(a: Int, b: Int) -> Int {
  a.checked_mul(b) else fail ArithmeticError { kind: overflow }
}

inline fn quotient(a: Int, b: Int) -> Int {
  if b == 0 { fail ArithmeticError { kind: division_by_zero } }
  a.checked_div(b) else fail ArithmeticError { kind: overflow }
}

inline fn remainder(a: Int, b: Int) -> Int {
  if b == 0 { fail ArithmeticError { kind: division_by_zero } }
  if b == -1 { 0 } else { a % b }
}
