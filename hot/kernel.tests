// Multiplies cell 1 by itself, and divides that by the constant in cell 3.
fn sample() -> Code {
  Reciprocal { factor, shift } = Reciprocal.of(7) else panic("7 has one")
  ops = [
    Op { kind: :multiply_divide, into: 2, left: 1, right: 1 },
    Op { kind: :divide_constant, into: 2, left: 2, right: 3, factor, shift },
  ]

  Code {
    ops: ops + List.filled(window, Op { kind: :jump }),
    sites: List.filled(3, Site { point: 0, steps: 0 }),
    first_constant: 3,
    constants: [7],
  }
}

expect sample().is_well_formed()

test "code that the kernel would get wrong isn't well formed" {
  var code = sample()
  match each(0..9) {
    0 => code.ops[0].kind = :multiply_twice
    1 => code.ops[1].left = 1
    2 => code.ops[1].into = 3
    3 => code.constants[0] = 8
    4 => code.ops[2].target = 3
    5 => code.ops[2].kind = :if_less
    6 => code.ops[0] = Op { kind: :ask_0, cost: 1 }
    7 => code.sites[0].catches.push(Catch { kind: overflow, into: 3 })
    else => _ = code.ops.pop()
  }

  expect not code.is_well_formed()
}
