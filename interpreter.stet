// The loop that runs instructions. It stops at an error and leaves everything as it was.

import ./bytecode {
  ErrorKind, Fault, HostFunction, Op, Program, Restart, Slot, division_by_zero, overflow, too_deep,
}
import ./stack { Frame, Stack }

// How many values have to follow a frame's base: its own registers, and then a callee's. Any Slot
// is then in range, so no instruction has to test one.
const window = 2 * bytecode.max_registers

// What the host answers to a call: a value, or an error to raise and its detail.
pub type Reply = value(Int) | error(ErrorKind, Int)

// Why `execute` stopped.
internal type Stop = returned(Int) | raised(Fault) | chose(Restart, Int?) | out_of_steps

// Why a frame stopped running its own instructions.
type Transfer =
  | call(u16, u32, u32)
  | call_host(Slot, u16, HostFunction, u32)
  | returned(Int)
  | stop(Stop)

// Runs until the frame at position `floor` returns, which is the main function's or a handler's. A
// call that would make more than `max_depth` frames from there raises an error. Each instruction
// takes one from `steps`.
internal fn execute<E>(
  program: Program,
  edit stack: Stack,
  edit globals: [Int],
  edit steps: Size,
  floor: Size,
  max_depth: Int,
  host: fn(HostFunction, [Int]) -> Reply fails E,
) -> Stop fails E {
  loop {
    edit frame = stack.frames[stack.frames.size - 1]
    base = frame.base
    if stack.values.size < base + window { stack.values.grow_to(base + window, 0) }
    edit registers = stack.values[base..base + window]
    var next: Size = frame.next
    transfer = run_frame(
      program.code,
      edit registers,
      edit globals,
      edit next,
      edit steps,
    ) catch fault {
      :stop(:raised(fault))
    }

    frame.next = u32(next)

    match transfer {
      :call(offset, routine, first_argument) => {
        if stack.frames.size - floor >= max_depth {
          return :raised(Fault { kind: too_deep, detail: max_depth })
        }

        callee = program.routines[routine]
        pass(edit registers, program.arguments[first_argument..][..callee.parameter_count], offset)
        for slot in callee.parameter_count..callee.register_count() { registers[offset + slot] = 0 }
        stack.frames.push(Frame { routine, next: callee.entry, base: base + offset })
      }
      :call_host(into, offset, function, first_argument) => {
        count = program.host_functions[function.number].parameter_count
        pass(edit registers, program.arguments[first_argument..][..count], offset)
        reply = host(function, registers[offset..offset + count]) catch failure {
          // The call is made again when the job next runs.
          frame.next -= 1
          fail failure
        }

        match reply {
          :value(value) => registers[into] = value
          :error(kind, detail) => return :raised(host_fault(program, kind, detail))
        }
      }
      :returned(value) => {
        _ = stack.frames.pop()
        if stack.frames.size == floor { return :returned(value) }
        caller = stack.frames[stack.frames.size - 1]
        :call(into, _, _, _) = program.code[caller.next - 1] else panic("a caller is at its call")
        stack.values[caller.base + into] = value
      }
      :stop(stop) => return stop
    }
  }
}

fn host_fault(program: Program, kind: ErrorKind, detail: Int) -> Fault {
  require kind.code < program.error_names.size, "the host's error kind is from another builder"

  Fault { kind, detail }
}

// Copies a call's arguments to just past the caller's registers.
inline fn pass(edit registers: [Int], arguments: [Slot], offset: Size) {
  for position, slot in arguments { registers[offset + position] = registers[slot] }
}

// Runs from `next`, which it leaves just after the instruction that stopped it.
inline fn run_frame(
  code: [Op],
  edit registers: [Int],
  edit globals: [Int],
  edit next: Size,
  edit steps: Size,
) -> Transfer fails Fault {
  require registers.size == window

  while steps > 0 {
    steps -= 1
    op = code[next]
    next += 1
    match op {
      :move(to, from) => registers[to] = registers[from]
      :move_constant(to, number) => registers[to] = number
      :load(to, global) => registers[to] = globals[global]
      :store(from, global) => globals[global] = registers[from]
      :add(to, a, b) => registers[to] = add(registers[a], registers[b])
      :add_constant(to, a, b) => registers[to] = add(registers[a], b)
      :subtract(to, a, b) => registers[to] = subtract(registers[a], registers[b])
      :subtract_constant(to, a, b) => registers[to] = subtract(registers[a], b)
      :multiply(to, a, b) => registers[to] = multiply(registers[a], registers[b])
      :multiply_constant(to, a, b) => registers[to] = multiply(registers[a], b)
      :divide(to, a, b) => registers[to] = divide(registers[a], registers[b])
      :divide_constant(to, a, b) => registers[to] = divide(registers[a], b)
      :remainder(to, a, b) => registers[to] = remainder(registers[a], registers[b])
      :remainder_constant(to, a, b) => registers[to] = remainder(registers[a], b)
      :jump(to) => next = to
      :jump_if_equal(a, b, to) => if registers[a] == registers[b] { next = to }
      :jump_if_unequal(a, b, to) => if registers[a] != registers[b] { next = to }
      :jump_if_less(a, b, to) => if registers[a] < registers[b] { next = to }
      :jump_if_at_most(a, b, to) => if registers[a] <= registers[b] { next = to }
      :jump_if_equal_constant(a, to, b) => if registers[a] == b { next = to }
      :jump_if_unequal_constant(a, to, b) => if registers[a] != b { next = to }
      :jump_if_less_constant(a, to, b) => if registers[a] < b { next = to }
      :jump_if_at_most_constant(a, to, b) => if registers[a] <= b { next = to }
      :jump_if_greater_constant(a, to, b) => if registers[a] > b { next = to }
      :jump_if_at_least_constant(a, to, b) => if registers[a] >= b { next = to }
      :call(_, offset, routine, first_argument) => return :call(offset, routine, first_argument)
      :call_host(into, offset, function, first_argument) =>
        return :call_host(into, offset, function, first_argument)
      :raise(detail, kind) => fail Fault { kind, detail: registers[detail] }
      :choose(value, restart) => return :stop(:chose(restart, value.map(slot => registers[slot])))
      :return_value(from) => return :returned(registers[from])
      :return_zero => return :returned(0)
    }
  }

  :stop(:out_of_steps)
}

fn add(a: Int, b: Int) -> Int {
  a.checked_add(b) else fail Fault { kind: overflow, detail: a }
}

fn subtract(a: Int, b: Int) -> Int {
  a.checked_sub(b) else fail Fault { kind: overflow, detail: a }
}

fn multiply(a: Int, b: Int) -> Int {
  a.checked_mul(b) else fail Fault { kind: overflow, detail: a }
}

fn divide(a: Int, b: Int) -> Int {
  if b == 0 { fail Fault { kind: division_by_zero, detail: a } }
  a.checked_div(b) else fail Fault { kind: overflow, detail: a }
}

fn remainder(a: Int, b: Int) -> Int {
  if b == 0 { fail Fault { kind: division_by_zero, detail: a } }

  // The processor's division would overflow on the lowest Int, though the remainder fits.
  if b == -1 { 0 } else { a % b }
}
