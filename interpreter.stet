// The loop that runs instructions. It stops at an error and leaves everything as it was.

import ./bytecode { Fault, Op, division_by_zero, overflow }

// Runs from `next`, which it leaves just after the instruction that stopped it.
internal fn execute(code: [Op], edit registers: [Int], edit next: Size) -> Int fails Fault {
  require registers.size >= bytecode.max_registers

  loop {
    op = code[next]
    next += 1
    match op {
      :move(to, from) => registers[to] = registers[from]
      :move_constant(to, number) => registers[to] = number
      :add(to, a, b) => registers[to] = add(registers[a], registers[b])
      :add_constant(to, a, b) => registers[to] = add(registers[a], b)
      :subtract(to, a, b) => registers[to] = subtract(registers[a], registers[b])
      :subtract_constant(to, a, b) => registers[to] = subtract(registers[a], b)
      :multiply(to, a, b) => registers[to] = multiply(registers[a], registers[b])
      :multiply_constant(to, a, b) => registers[to] = multiply(registers[a], b)
      :divide(to, a, b) => registers[to] = divide(registers[a], registers[b])
      :divide_constant(to, a, b) => registers[to] = divide(registers[a], b)
      :remainder(to, a, b) => registers[to] = remainder(registers[a], registers[b])
      :remainder_constant(to, a, b) => registers[to] = remainder(registers[a], b)
      :jump(to) => next = to
      :jump_if_equal(a, b, to) => if registers[a] == registers[b] { next = to }
      :jump_if_unequal(a, b, to) => if registers[a] != registers[b] { next = to }
      :jump_if_less(a, b, to) => if registers[a] < registers[b] { next = to }
      :jump_if_at_most(a, b, to) => if registers[a] <= registers[b] { next = to }
      :jump_if_equal_constant(a, to, b) => if registers[a] == b { next = to }
      :jump_if_unequal_constant(a, to, b) => if registers[a] != b { next = to }
      :jump_if_less_constant(a, to, b) => if registers[a] < b { next = to }
      :jump_if_at_most_constant(a, to, b) => if registers[a] <= b { next = to }
      :jump_if_greater_constant(a, to, b) => if registers[a] > b { next = to }
      :jump_if_at_least_constant(a, to, b) => if registers[a] >= b { next = to }
      :raise(detail, kind) => fail Fault { kind, detail: registers[detail] }
      :return_value(from) => return registers[from]
      :return_zero => return 0
    }
  }
}

fn add(a: Int, b: Int) -> Int {
  a.checked_add(b) else fail Fault { kind: overflow, detail: a }
}

fn subtract(a: Int, b: Int) -> Int {
  a.checked_sub(b) else fail Fault { kind: overflow, detail: a }
}

fn multiply(a: Int, b: Int) -> Int {
  a.checked_mul(b) else fail Fault { kind: overflow, detail: a }
}

fn divide(a: Int, b: Int) -> Int {
  if b == 0 { fail Fault { kind: division_by_zero, detail: a } }
  a.checked_div(b) else fail Fault { kind: overflow, detail: a }
}

fn remainder(a: Int, b: Int) -> Int {
  if b == 0 { fail Fault { kind: division_by_zero, detail: a } }

  // The processor's division would overflow on the lowest Int, though the remainder fits.
  if b == -1 { 0 } else { a % b }
}
