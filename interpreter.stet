// The loop that runs instructions. It stops at an error and leaves everything as it was.

import ./bytecode {
  ErrorKind, Fault, HostFunction, Op, Program, Restart, Slot, division_by_zero, overflow, too_deep,
}
import ./stack { Frame, Stack }

// How many values have to follow a frame's base: its own registers, and then a callee's. Any Slot
// is then in range, so no instruction has to test one.
const window = 2 * bytecode.max_registers

// What the host answers to a call: a value, or an error to raise and its detail.
pub type Reply = value(Int) | error(ErrorKind, Int)

// Why `execute` stopped.
internal type Stop = returned(Int) | raised(Fault) | chose(Restart, Int?) | out_of_steps

// Runs until the frame at position `floor` returns, which is the main function's or a handler's,
// and leaves that frame at its return. A call that would make more than `max_depth` frames from
// there raises an error. Each instruction takes one from `steps`.
internal fn execute<E>(
  program: Program,
  edit stack: Stack,
  edit globals: [Int],
  edit steps: Size,
  floor: Size,
  max_depth: Int,
  host: fn(HostFunction, [Int]) -> Reply fails E,
) -> Stop fails E {
  proved require can_run(program, stack, globals, floor)
  claim stack.fits(program) and are_calls(program, stack.frames, floor)
  claim steps <= old steps
  claim if succeeds and result is :chose(restart, value) {
    program.restarts.get(restart.number)?.takes_value == (value is not none)
  }

  // An error leaves the frame that raised it on top, and its instruction changes nothing.
  claim if succeeds and result is :raised(fault) {
    program.has_kind(fault.kind)
      and is_failing(program, stack, stack.top().next, fault, floor + max_depth)
      and (steps < old steps - 1
        or (is_just_past(program, stack, old stack) and globals == old globals))
  }

  // A handler leaves the frames under it in place with their registers, and its own frame stays.
  claim stays_above(stack, old stack, floor)
  claim if succeeds and result is :returned(_) { stack.frames.size == floor + 1 }

  // These are locals so that they stay in the processor's registers.
  var next: Size = stack.top().next, steps_left: Size = steps
  stop = (dispatch(
    program,
    edit stack,
    edit globals,
    edit next,
    edit steps_left,
    floor,
    max_depth,
    host,
  ) catch Fault(fault) {
    :raised(fault)
  }) catch failure {
    // The host failed, and is called again when the job next runs.
    stack.top().next = u32(next - 1)
    fail failure
  }

  stack.top().next = u32(if stop is :returned(_) { next - 1 } else { next })
  steps = steps_left
  stop
}

spec fn can_run(program: Program, stack: Stack, globals: [Int], floor: Size) -> Bool {
  program.is_valid()
    and stack.fits(program)
    and are_calls(program, stack.frames, floor)
    and globals.size == program.global_names.size
}

// Whether each frame above `floor` was called by the one under it.
spec fn are_calls(program: Program, frames: [Frame], floor: Size) -> Bool {
  floor < frames.size and every at in floor..frames.size - 1 { frames[at].is_calling(program) }
}

spec fn stays_above(stack: Stack, before: Stack, floor: Size) -> Bool {
  stack.frames.get(floor) is some(now)
    and before.frames.get(floor) is some(then)
    and (now.routine, now.base) == (then.routine, then.base)
    and (every at in 0..floor { stack.frames[at] == before.frames[at] })
    and stack.keeps(before, then.base)
}

// Whether the top frame has just run an instruction that gives this error.
spec fn is_failing(
  program: Program,
  stack: Stack,
  next: Int,
  fault: Fault,
  most_frames: Int,
) -> Bool {
  top = stack.frames.last() else return false
  op = program.code.get(next - 1) else return false
  match op.decode() {
    :raise(slot, kind) => fault.kind == kind and stack.values.get(top.base + slot) == fault.detail
    :call(_, _, _) => fault.kind == too_deep and stack.frames.size >= most_frames
    :call_host(_, _, _) => true
    :compute(_, left, _, _) => (fault.kind == overflow or fault.kind == division_by_zero)
      and stack.values.get(top.base + left) == fault.detail
    else => false
  }
}

spec fn is_just_past(program: Program, stack: Stack, before: Stack) -> Bool {
  top = before.frames.last() else return false
  now = stack.frames.last() else return false
  stack.frames
      == before.frames.with_item_at(before.frames.size - 1, Frame { ..top, next: now.next })
    and now.next == top.next + 1
    and stack.keeps(before, top.end(program))
}

spec fn is_unchanged(program: Program, stack: Stack, before: Stack) -> Bool {
  stack.frames == before.frames and stack.has_kept(program, before, before.frames.size)
}

// Runs from `next`, which stands in for the top frame's, and leaves it just after the instruction
// that stopped it.
inline fn dispatch<E>(
  program: Program,
  edit stack: Stack,
  edit globals: [Int],
  edit next: Size,
  edit steps: Size,
  floor: Size,
  max_depth: Int,
  host: fn(HostFunction, [Int]) -> Reply fails E,
) -> Stop fails E | Fault {
  proved require can_run(program, stack, globals, floor), next == stack.top().next
  claim stack.fits(program) and are_calls(program, stack.frames, floor) and steps <= old steps
  claim if fails Fault(fault) {
    program.has_kind(fault.kind)
      and is_failing(program, stack, next, fault, floor + max_depth)
      and steps < old steps
      and (steps < old steps - 1
        or (next == old next + 1
          and is_unchanged(program, stack, old stack)
          and globals == old globals))
  }

  claim if succeeds { result is not :raised(_) }
  claim if succeeds and result is :chose(restart, value) {
    program.restarts.get(restart.number)?.takes_value == (value is not none)
  }

  claim stays_above(stack, old stack, floor)
  claim program.routines.get(stack.top().routine) is some(current)
    and if succeeds and result is :returned(_) {
      stack.frames.size == floor + 1 and current.entry < next <= current.end
    } else {
      current.entry <= next < current.end and (succeeds or current.entry < next)
    }

  code = program.code[..]
  var base: Size = stack.top().base

  // Each pass of this loop is in one frame, until a call or a return breaks out of the inner one.
  loop {
    invariant stack.fits(program) and are_calls(program, stack.frames, floor)
    invariant stays_above(stack, old stack, floor)
    invariant base == stack.top().base and program.routines[stack.top().routine].has(next)
    invariant steps < old steps
      or (steps == old steps
        and next == old next
        and is_unchanged(program, stack, old stack)
        and globals == old globals)

    if stack.values.size < base + window { stack.values.grow_to(base + window, 0) }
    edit registers = stack.values[base..base + window]
    loop {
      invariant stack.fits(program) and are_calls(program, stack.frames, floor)
      invariant stays_above(stack, old stack, floor)
      invariant base == stack.top().base and program.routines[stack.top().routine].has(next)
      invariant steps < old steps
        or (steps == old steps
          and next == old next
          and is_unchanged(program, stack, old stack)
          and globals == old globals)

      if steps == 0 { return :out_of_steps }
      steps -= 1
      op = code[next]
      next += 1
      match op {
        :move(to, from) => registers[to] = registers[from]
        :move_constant(to, number) => registers[to] = number
        :load(to, global) => registers[to] = globals[global]
        :store(from, global) => globals[global] = registers[from]
        :add(to, a, b) => registers[to] = add(registers[a], registers[b])
        :add_constant(to, a, b) => registers[to] = add(registers[a], b)
        :subtract(to, a, b) => registers[to] = subtract(registers[a], registers[b])
        :subtract_constant(to, a, b) => registers[to] = subtract(registers[a], b)
        :multiply(to, a, b) => registers[to] = multiply(registers[a], registers[b])
        :multiply_constant(to, a, b) => registers[to] = multiply(registers[a], b)
        :divide(to, a, b) => registers[to] = divide(registers[a], registers[b])
        :divide_constant(to, a, b) => registers[to] = divide(registers[a], b)
        :remainder(to, a, b) => registers[to] = remainder(registers[a], registers[b])
        :remainder_constant(to, a, b) => registers[to] = remainder(registers[a], b)
        :jump(to) => next = to
        :jump_if_equal(a, b, to) => if registers[a] == registers[b] { next = to }
        :jump_if_unequal(a, b, to) => if registers[a] != registers[b] { next = to }
        :jump_if_less(a, b, to) => if registers[a] < registers[b] { next = to }
        :jump_if_at_most(a, b, to) => if registers[a] <= registers[b] { next = to }
        :jump_if_equal_constant(a, to, b) => if registers[a] == b { next = to }
        :jump_if_unequal_constant(a, to, b) => if registers[a] != b { next = to }
        :jump_if_less_constant(a, to, b) => if registers[a] < b { next = to }
        :jump_if_at_most_constant(a, to, b) => if registers[a] <= b { next = to }
        :jump_if_greater_constant(a, to, b) => if registers[a] > b { next = to }
        :jump_if_at_least_constant(a, to, b) => if registers[a] >= b { next = to }

        :call(_, offset, routine, first_argument) => {
          if stack.frames.size - floor >= max_depth {
            fail Fault { kind: too_deep, detail: max_depth }
          }

          callee = program.routines[routine]
          pass(
            edit registers,
            program.arguments[first_argument..][..callee.parameter_count],
            offset,
          )
          for slot in callee.parameter_count..callee.register_count() {
            registers[offset + slot] = 0
          }

          stack.frames[stack.frames.size - 1].next = u32(next)
          base += offset
          next = callee.entry
          stack.frames.push(Frame { routine, next: callee.entry, base })
          break
        }
        :call_host(into, offset, function, first_argument) => {
          count = program.host_functions[function.number].parameter_count
          pass(edit registers, program.arguments[first_argument..][..count], offset)
          match host(function, registers[offset..offset + count]) {
            :value(value) => registers[into] = value
            :error(kind, detail) => fail host_fault(program, kind, detail)
          }
        }
        :raise(detail, kind) => fail Fault { kind, detail: registers[detail] }
        :choose(value, restart) => return :chose(restart, value.map(slot => registers[slot]))
        :return_value(_) | :return_zero => {
          value = if op is :return_value(from) { registers[from] } else { 0 }
          if stack.frames.size == floor + 1 { return :returned(value) }
          _ = stack.frames.pop()
          caller = stack.frames[stack.frames.size - 1]
          (base, next) = (caller.base, caller.next)
          :call(into, _, _, _) = code[next - 1] else panic("a caller is at its call")
          stack.values[base + into] = value
          break
        }
      }
    }
  }
}

internal fn host_fault(program: Program, kind: ErrorKind, detail: Int) -> Fault {
  if not program.has_kind(kind) { panic("the host's error kind is from another builder") }
  Fault { kind, detail }
}

// Copies a call's arguments to just past the caller's registers.
inline fn pass(edit registers: [Int], arguments: [Slot], offset: Size) {
  for position, slot in arguments { registers[offset + position] = registers[slot] }
}

fn add(a: Int, b: Int) -> Int {
  a.checked_add(b) else fail Fault { kind: overflow, detail: a }
}

fn subtract(a: Int, b: Int) -> Int {
  a.checked_sub(b) else fail Fault { kind: overflow, detail: a }
}

fn multiply(a: Int, b: Int) -> Int {
  a.checked_mul(b) else fail Fault { kind: overflow, detail: a }
}

fn divide(a: Int, b: Int) -> Int {
  if b == 0 { fail Fault { kind: division_by_zero, detail: a } }
  a.checked_div(b) else fail Fault { kind: overflow, detail: a }
}

fn remainder(a: Int, b: Int) -> Int {
  if b == 0 { fail Fault { kind: division_by_zero, detail: a } }

  // The processor's division would overflow on the lowest Int, though the remainder fits.
  if b == -1 { 0 } else { a % b }
}
