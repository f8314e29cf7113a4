// The loop that runs instructions. It stops at an error and leaves everything as it was.

import ./bytecode { Fault, Op, division_by_zero, overflow }

// Runs from `at`, and leaves `at` on the instruction that stopped it.
internal fn execute(code: [Op], edit registers: [Int], edit at: Size) -> Int fails Fault {
  require registers.size >= bytecode.max_registers

  loop {
    match code[at] {
      :move(to, from) => registers[to] = registers[from]
      :move_constant(to, number) => registers[to] = number
      :add(to, a, b) => registers[to] = add(registers[a], registers[b])
      :add_constant(to, a, b) => registers[to] = add(registers[a], b)
      :subtract(to, a, b) => registers[to] = subtract(registers[a], registers[b])
      :subtract_constant(to, a, b) => registers[to] = subtract(registers[a], b)
      :multiply(to, a, b) => registers[to] = multiply(registers[a], registers[b])
      :multiply_constant(to, a, b) => registers[to] = multiply(registers[a], b)
      :divide(to, a, b) => registers[to] = divide(registers[a], registers[b])
      :divide_constant(to, a, b) => registers[to] = divide(registers[a], b)
      :remainder(to, a, b) => registers[to] = remainder(registers[a], registers[b])
      :remainder_constant(to, a, b) => registers[to] = remainder(registers[a], b)
      :raise(detail, kind) => fail Fault { kind, detail: registers[detail] }
      :return_value(from) => return registers[from]
      :return_zero => return 0
    }

    at += 1
  }
}

fn add(a: Int, b: Int) -> Int {
  a.checked_add(b) else fail Fault { kind: overflow, detail: a }
}

fn subtract(a: Int, b: Int) -> Int {
  a.checked_sub(b) else fail Fault { kind: overflow, detail: a }
}

fn multiply(a: Int, b: Int) -> Int {
  a.checked_mul(b) else fail Fault { kind: overflow, detail: a }
}

fn divide(a: Int, b: Int) -> Int {
  if b == 0 { fail Fault { kind: division_by_zero, detail: a } }
  a.checked_div(b) else fail Fault { kind: overflow, detail: a }
}

fn remainder(a: Int, b: Int) -> Int {
  if b == 0 { fail Fault { kind: division_by_zero, detail: a } }

  // The processor's division would overflow on the lowest Int, though the remainder fits.
  if b == -1 { 0 } else { a % b }
}
