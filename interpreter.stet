// The loop that runs instructions. It stops at an error and leaves everything as it was.

part proofs/interpreter

import ./bytecode {
  ErrorKind, Fault, HostFunction, Op, Program, Reading, Restart, Slot, division_by_zero, overflow,
  too_deep,
}
import ./handlers { Inquiry }
import ./offers
import ./reference { HostCall, Rules, Snapshot, Stage, goes_on }
import ./stack { Frame, Stack, end_of }

// How many values have to follow a frame's base: its own registers, and then a callee's. Any Slot
// is then in range, so no instruction has to test one.
const window = 2 * bytecode.max_registers

// What the host answers to a call: a value, or an error to raise and its detail.
pub type Reply = value(Int) | error(ErrorKind, Int)

// A host's reply that was refused, because the job's program has no such kind of error.
pub data ForeignErrorKind { kind: ErrorKind, detail: Int }

ForeignErrorKind is Shown {
  fn text(self) -> Text {
    "the host replied with an error kind from another builder (detail {@detail})"
  }
}

// The calls that the host has answered. They take no memory.
internal type Calls = ProofOnly<List<HostCall>>

// Why `execute` stopped.
internal type Stop = returned(Int) | raised(Fault) | chose(Restart, Int?) | out_of_steps

// Runs until the running handler returns, or else the main function, and leaves that frame at its
// return. A call that would make more than `max_depth` frames from there raises an error. Each
// instruction takes one from `steps`.
internal fn execute<E>(
  program: Program,
  edit stack: Stack,
  edit globals: [Int],
  edit steps: Size,
  inquiries: [Inquiry],
  max_depth: Int,
  edit calls: Calls,
  host: fn(HostFunction, [Int]) -> Reply fails E,
) -> Stop fails E | ForeignErrorKind {
  spec floor = floor_of(inquiries)
  proved require can_run(program, stack, globals, inquiries)
  claim stack.fits(program) and are_calls(program, stack.frames, floor) and steps <= old steps
  claim if succeeds {
    result.fits(program, stack.frames.size - floor, old steps, steps)
  }

  claim if fails { steps > 0 }

  // A handler leaves the frames under it in place with their registers, and its own frame stays.
  claim stays_above(stack, old stack, floor)

  // It follows the reference. If it fails, it has done so as far as that host call.
  claim is_due(
    Rules { program, max_depth },
    reference.stage(program, old stack, old globals, inquiries, old calls),
    old steps - steps,
    reference.stage(program, stack, globals, inquiries, calls),
    if succeeds { result } else { :out_of_steps },
  )

  // These are locals so that they stay in the processor's registers.
  var next: Size = stack.top().next, steps_left: Size = steps
  spec task = Task {
    rules: Rules { program, max_depth },
    inquiries,
    first: Cursor { stack, globals, calls, next, steps },
  }

  stop = (dispatch(
    program,
    edit stack,
    edit globals,
    edit next,
    edit steps_left,
    inquiries,
    max_depth,
    edit calls,
    host,
  ) catch Fault(fault) {
    :raised(fault)
  }) catch failure {
    // The host failed or its reply was refused, so it's called again when the job next runs.
    proof puts_back(task, Cursor { stack, globals, calls, next: next - 1, steps })
    stack.top().next = u32(next - 1)
    steps = steps_left + 1
    fail failure
  }

  if stop is :returned(_) { next -= 1 }
  proof puts_back(task, Cursor { stack, globals, calls, next, steps })
  stack.top().next = u32(next)
  steps = steps_left
  stop
}

// The frame that calls are counted from, which is the running handler's or the main function's.
fn floor_of(inquiries: [Inquiry]) -> Size { inquiries.last()?.depth else 0 }

// Runs from `next`, which stands in for the top frame's, and leaves it just after the instruction
// that stopped it.
inline fn dispatch<E>(
  program: Program,
  edit stack: Stack,
  edit globals: [Int],
  edit next: Size,
  edit steps: Size,
  inquiries: [Inquiry],
  max_depth: Int,
  edit calls: Calls,
  host: fn(HostFunction, [Int]) -> Reply fails E,
) -> Stop fails E | ForeignErrorKind | Fault {
  spec first = Cursor {
    stack: old stack,
    globals: old globals,
    calls: old calls,
    next: old next,
    steps: old steps,
  }

  spec task = Task { rules: Rules { program, max_depth }, inquiries, first }
  proved require can_run(program, stack, globals, inquiries), next == stack.top().next
  claim if succeeds {
    result is not :raised(_)
      and task.has_stopped(Cursor { stack, globals, calls, next, steps }, result)
  }

  claim if fails Fault(fault) {
    task.has_stopped(Cursor { stack, globals, calls, next, steps }, :raised(fault))
  }

  claim if fails and not fails Fault(_) {
    next > 0
      and steps < old steps
      and task.has_reached(Cursor { stack, globals, calls, next: next - 1, steps: steps + 1 })
  }

  (code, floor) = (program.code[..], floor_of(inquiries))
  var base: Size = stack.top().base
  proof begins(task)

  // Each pass of this loop is in one frame, until a call or a return breaks out of the inner one.
  loop {
    invariant task.has_reached(Cursor { stack, globals, calls, next, steps })
      and base == stack.top().base

    spec entered = Cursor { stack, globals, calls, next, steps }
    if stack.values.size < base + window { stack.values.grow_to(base + window, 0) }
    proof ignores_room(task, entered, Cursor { stack, globals, calls, next, steps })
    edit registers = stack.values[base..base + window]
    loop {
      invariant task.has_reached(Cursor { stack, globals, calls, next, steps })
        and base == stack.top().base

      if steps == 0 { return :out_of_steps }
      spec var now = Cursor { stack, globals, calls, next, steps }
      proof may_stop(task, now)
      steps -= 1
      op = code[next]
      next += 1
      match op {
        :move(to, from) => registers[to] = registers[from]
        :move_constant(to, number) => registers[to] = number
        :load(to, global) => registers[to] = globals[global]
        :store(from, global) => globals[global] = registers[from]
        :add(to, a, b) => registers[to] = add(registers[a], registers[b])
        :add_constant(to, a, b) => registers[to] = add(registers[a], b)
        :subtract(to, a, b) => registers[to] = subtract(registers[a], registers[b])
        :subtract_constant(to, a, b) => registers[to] = subtract(registers[a], b)
        :multiply(to, a, b) => registers[to] = multiply(registers[a], registers[b])
        :multiply_constant(to, a, b) => registers[to] = multiply(registers[a], b)
        :divide(to, a, b) => registers[to] = divide(registers[a], registers[b])
        :divide_constant(to, a, b) => registers[to] = divide(registers[a], b)
        :remainder(to, a, b) => registers[to] = remainder(registers[a], registers[b])
        :remainder_constant(to, a, b) => registers[to] = remainder(registers[a], b)
        :jump(to) => next = to
        :jump_if_equal(a, b, to) => if registers[a] == registers[b] { next = to }
        :jump_if_unequal(a, b, to) => if registers[a] != registers[b] { next = to }
        :jump_if_less(a, b, to) => if registers[a] < registers[b] { next = to }
        :jump_if_at_most(a, b, to) => if registers[a] <= registers[b] { next = to }
        :jump_if_equal_constant(a, to, b) => if registers[a] == b { next = to }
        :jump_if_unequal_constant(a, to, b) => if registers[a] != b { next = to }
        :jump_if_less_constant(a, to, b) => if registers[a] < b { next = to }
        :jump_if_at_most_constant(a, to, b) => if registers[a] <= b { next = to }
        :jump_if_greater_constant(a, to, b) => if registers[a] > b { next = to }
        :jump_if_at_least_constant(a, to, b) => if registers[a] >= b { next = to }

        :call(_, offset, routine, first_argument) => {
          if stack.frames.size - floor >= max_depth {
            fail Fault { kind: too_deep, detail: max_depth }
          }

          callee = program.routines[routine]
          pass(
            edit registers,
            program.arguments[first_argument..][..callee.parameter_count],
            offset,
          )
          for slot in callee.parameter_count..callee.register_count() {
            registers[offset + slot] = 0
          }

          stack.frames[stack.frames.size - 1].next = u32(next)
          base += offset
          next = callee.entry
          stack.frames.push(Frame { routine, next: callee.entry, base })
          proof follows_call(task, now, Cursor { stack, globals, calls, next, steps })
          break
        }
        :call_host(into, offset, function, first_argument) => {
          count = program.host_functions[function.number].parameter_count
          pass(edit registers, program.arguments[first_argument..][..count], offset)
          proof ignores_room(task, now, Cursor { ..now, stack })
          spec now = Cursor { ..now, stack }
          reply = ask_host(host, function, registers[offset..offset + count], edit calls)
          proof follows_host(task, now, Cursor { stack, globals, calls, next, steps })
          match reply {
            :value(value) => registers[into] = value
            :error(kind, detail) => fail host_fault(program, kind, detail, edit calls)
          }
        }
        :raise(detail, kind) => fail Fault { kind, detail: registers[detail] }
        :choose(value, restart) => return :chose(restart, value.map(slot => registers[slot]))
        :return_value(_) | :return_zero => {
          value = if op is :return_value(from) { registers[from] } else { 0 }
          if stack.frames.size == floor + 1 { return :returned(value) }
          _ = stack.frames.pop()
          caller = stack.frames[stack.frames.size - 1]
          (base, next) = (caller.base, caller.next)
          :call(into, _, _, _) = code[next - 1] else panic("a caller is at its call")
          stack.values[base + into] = value
          proof follows_return(task, now, Cursor { stack, globals, calls, next, steps })
          break
        }
      }

      proof follows_in_frame(task, now, Cursor { stack, globals, calls, next, steps })
    }
  }
}

// Every call of the host is made here, so that the proofs can speak of them.
internal inline fn ask_host<E>(
  host: fn(HostFunction, [Int]) -> Reply fails E,
  function: HostFunction,
  arguments: [Int],
  edit calls: Calls,
) -> Reply fails E {
  reply = host(function, arguments)
  calls = proof_only(calls + [HostCall { function, arguments, reply }])
  reply
}

// Returns the error that the host has just replied with. If the program has no such kind, that call
// counts as unanswered.
internal fn host_fault(program: Program, kind: ErrorKind, detail: Int, edit calls: Calls) -> Fault
    fails ForeignErrorKind {
  proved require calls.size > 0

  if program.has_kind(kind) { return Fault { kind, detail } }
  calls = proof_only(calls[..calls.size - 1])
  fail ForeignErrorKind { kind, detail }
}

// Copies a call's arguments to just past the caller's registers.
inline fn pass(edit registers: [Int], arguments: [Slot], offset: Size) {
  proved require offset + arguments.size <= registers.size,
    every slot in arguments { slot < offset }
  claim every at, value in old registers {
    registers[at]
      == if offset <= at < offset + arguments.size {
        (old registers)[arguments[at - offset]]
      } else {
        value
      }
  }

  for position, slot in arguments { registers[offset + position] = registers[slot] }
}

fn add(a: Int, b: Int) -> Int {
  a.checked_add(b) else fail Fault { kind: overflow, detail: a }
}

fn subtract(a: Int, b: Int) -> Int {
  a.checked_sub(b) else fail Fault { kind: overflow, detail: a }
}

fn multiply(a: Int, b: Int) -> Int {
  a.checked_mul(b) else fail Fault { kind: overflow, detail: a }
}

fn divide(a: Int, b: Int) -> Int {
  if b == 0 { fail Fault { kind: division_by_zero, detail: a } }
  a.checked_div(b) else fail Fault { kind: overflow, detail: a }
}

fn remainder(a: Int, b: Int) -> Int {
  if b == 0 { fail Fault { kind: division_by_zero, detail: a } }

  // The processor's division would overflow on the lowest Int, though the remainder fits.
  if b == -1 { 0 } else { a % b }
}
