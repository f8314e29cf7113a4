// Why the interpreter follows the reference. Each lemma takes what one kind of instruction does to
// the loop's variables, and shows that it's a step.

part of interpreter

spec fn can_run(program: Program, stack: Stack, globals: [Int], inquiries: [Inquiry]) -> Bool {
  program.is_valid()
    and stack.fits(program)
    and are_calls(program, stack.frames, floor_of(inquiries))
    and (every inquiry in inquiries { inquiry.depth <= floor_of(inquiries) })
    and globals.size == program.global_names.size
}

// Whether each frame above `floor` was called by the one under it.
spec fn are_calls(program: Program, frames: [Frame], floor: Size) -> Bool {
  floor < frames.size and every at in floor..frames.size - 1 { frames[at].is_calling(program) }
}

spec fn stays_above(stack: Stack, before: Stack, floor: Size) -> Bool {
  stack.frames.get(floor) is some(now)
    and before.frames.get(floor) is some(then)
    and (now.routine, now.base) == (then.routine, then.base)
    and (every at in 0..floor { stack.frames[at] == before.frames[at] })
    and stack.keeps(before, then.base)
}

// `depth` counts frames from the floor.
spec fn Stop.fits(self, program: Program, depth: Int, steps: Int, steps_left: Int) -> Bool {
  (self is :out_of_steps or steps_left < steps) and match self {
    :returned(_) => depth == 1
    :raised(fault) => program.has_kind(fault.kind)
    :chose(restart, value) =>
      program.restarts.get(restart.number)?.takes_value == (value is not none)
    :out_of_steps => steps_left == 0
  }
}

// Whether `count` instructions lead from `start` to wherever dealing with the stop takes the job.
internal spec fn is_due(rules: Rules, start: Stage, count: Int, now: Stage, stop: Stop) -> Bool {
  if stop is :out_of_steps { return rules.leads(start, count, now) }
  every next: Snapshot {
    if settles(rules, now.job, stop, next) {
      rules.leads(start, count, Stage { job: next, calls: now.calls })
    }
  }
}

// Gives the stage that `is_due` is about, once the stop has been dealt with.
internal proof fn is_settled(
  rules: Rules,
  start: Stage,
  count: Int,
  now: Stage,
  stop: Stop,
  next: Stage,
) {
  require is_due(rules, start, count, now, stop)
  require settles(rules, now.job, stop, next.job), next.calls == now.calls
  claim rules.leads(start, count, next)
}

spec fn settles(rules: Rules, now: Snapshot, stop: Stop, next: Snapshot) -> Bool {
  match stop {
    :raised(fault) => rules.passes_on(now, fault, none, next)
    :chose(restart, value) => rules.chooses(now, restart, value, next)
    :returned(value) => rules.returns(now, value, next)
    :out_of_steps => next == now
  }
}

// What the loop changes. `next` stands in for the top frame's.
data Cursor { stack: Stack, globals: List<Int>, calls: Calls, next: Size, steps: Size }

// One call of `execute`.
data Task { rules: Rules, inquiries: List<Inquiry>, first: Cursor }

spec fn Cursor.base(self) -> Int { @stack.frames.last()?.base else 0 }

spec fn Cursor.read(self, reading: Reading) -> Int {
  match reading {
    :slot(slot) => @stack.values.get(@base() + slot) else 0
    :global(global) => @globals.get(global.number) else 0
    :constant(number) => number
    :detail => 0
  }
}

// Returns the stack with `next` in its top frame.
spec fn Cursor.saved(self) -> Stack {
  top = @stack.frames.last() else return @stack
  frame = Frame { ..top, next: u32.of(@next) else 0 }
  Stack { ..@stack, frames: @stack.frames.with_item_at(@stack.frames.size - 1, frame) }
}

spec fn Task.stage(self, now: Cursor) -> Stage {
  opaque

  reference.stage(@rules.program, now.saved(), now.globals, @inquiries, now.calls)
}

spec fn Task.allows(self, now: Cursor) -> Bool {
  can_run(@rules.program, now.stack, now.globals, @inquiries)
    and stays_above(now.stack, @first.stack, floor_of(@inquiries))
    and now.stack.frames.last() is some(top)
    and @rules.program.routines.get(top.routine) is some(routine)
    and routine.entry <= now.next < routine.end
    and now.steps <= @first.steps
}

spec fn Task.has_reached(self, now: Cursor) -> Bool {
  @allows(now) and @rules.leads(@stage(@first), @first.steps - now.steps, @stage(now))
}

spec fn Task.has_stopped(self, now: Cursor, stop: Stop) -> Bool {
  next = Size.of(if stop is :returned(_) { now.next - 1 } else { now.next }) else return false
  left = Cursor { ..now, next }
  @allows(left)
    and stop.fits(
      @rules.program,
      now.stack.frames.size - floor_of(@inquiries),
      @first.steps,
      now.steps,
    )
    and is_due(@rules, @stage(@first), @first.steps - now.steps, @stage(left), stop)
}

spec fn Task.op(self, now: Cursor) -> Op { @rules.program.code.get(now.next) else :return_zero }

// Returns the cursor once an instruction has been fetched.
spec fn Cursor.fetched(self) -> Cursor {
  Cursor { ..self, next: Size.of(@next + 1) else 0, steps: Size.of(@steps - 1) else 0 }
}

proof fn begins(task: Task) {
  require can_run(task.rules.program, task.first.stack, task.first.globals, task.inquiries)
  require task.first.stack.frames.last()?.next == task.first.next
  claim task.has_reached(task.first)

  reference.starts(task.rules, task.stage(task.first))
}

proof fn puts_back(task: Task, now: Cursor) {
  require task.first.stack.frames.last()?.next == task.first.next
  claim task.stage(now)
    == reference.stage(task.rules.program, now.saved(), now.globals, task.inquiries, now.calls)
  claim task.stage(task.first) == reference.stage(
    task.rules.program, task.first.stack, task.first.globals, task.inquiries, task.first.calls,
  )
}

// What lies past the top frame's registers is no part of the job.
proof fn ignores_room(task: Task, now: Cursor, next: Cursor) {
  require task.has_reached(now),
    next == Cursor { ..now, stack: Stack { ..now.stack, values: next.stack.values } }
  require next.stack.keeps(now.stack, end_of(task.rules.program, now.stack.frames))
  claim task.has_reached(next)
}

// What the reference sees of a cursor.
proof fn shows(task: Task, now: Cursor) {
  require task.allows(now)

  spec job = task.stage(now).job
  spec program = task.rules.program
  claim job.state is :running and job.inquiries == task.inquiries and job.globals == now.globals
  claim task.stage(now).calls == now.calls and job.frames == now.saved().frames
  claim job.values == now.stack.values[..end_of(program, now.stack.frames)]
  claim job.frames.last() is some(top)
    and top.next == now.next
    and top.base == now.base()
    and program.code.get(now.next) == task.op(now)
    and program.is_valid_op(program.routines[top.routine], task.op(now))
    and (task.op(now) is :return_zero or now.next + 1 < program.routines[top.routine].end)
}

// The stop that the next instruction makes, unless that's up to the host.
spec fn Task.stop_at(self, now: Cursor) -> Stop? {
  depth = now.stack.frames.size - floor_of(@inquiries)
  match @op(now).decode() {
    :compute(_, left, operator, right) => match reference.arithmetic(
      now.read(:slot(left)),
      operator,
      now.read(right),
    ) {
      :value(_) => none
      :error(kind, detail) => Stop.raised(Fault { kind, detail })
    }
    :call(_, _, _) if depth >= @rules.max_depth =>
      Stop.raised(Fault { kind: too_deep, detail: @rules.max_depth })
    :raise(detail, kind) => Stop.raised(Fault { kind, detail: now.read(:slot(detail)) })
    :choose(value, restart) => Stop.chose(restart, value.map(slot => now.read(:slot(slot))))
    :leave(value) if depth == 1 => Stop.returned(now.read(value))
    else => none
  }
}

proof fn may_stop(task: Task, now: Cursor) {
  require task.has_reached(now), now.steps > 0
  claim if task.stop_at(now) is some(stop) { task.has_stopped(now.fetched(), stop) }

  shows(task, now)
  if task.stop_at(now) is some(stop) {
    (start, count, before) = (task.stage(task.first), task.first.steps - now.steps, task.stage(now))
    left = if stop is :returned(_) {
      Cursor { ..now.fetched(), next: now.next }
    } else {
      now.fetched()
    }

    shows(task, left)
    prove task.stage(left).job == before.job.at(u32(left.next))
    prove if stop is :returned(_) { task.stage(left).job == before.job }
    prove every next: Snapshot {
      if settles(task.rules, task.stage(left).job, stop, next) {
        task.rules.leads(start, count + 1, Stage { job: next, calls: before.calls })
      }
    } by {
      goes_on(task.rules, start, count, before, Stage { job: next, calls: before.calls })
    }
  }
}

// Whether the host has been asked what the next instruction says, and has answered.
spec fn Task.has_asked(self, now: Cursor, calls: [HostCall]) -> Bool {
  @op(now) is :call_host(_, _, function, first)
    and calls.last() is some(call)
    and calls == now.calls + [call]
    and call.function == function
    and @rules.program.host_functions.get(function.number)?.parameter_count == call.arguments.size
    and every at, value in call.arguments {
      @rules.program.arguments.get(first + at) is some(slot) and value == now.read(:slot(slot))
    }
}

proof fn follows_host(task: Task, now: Cursor, next: Cursor) {
  require task.has_reached(now), now.steps > 0
  require task.has_asked(now, next.calls), next == Cursor { ..now.fetched(), calls: next.calls }

  spec call = next.calls[next.calls.size - 1]
  claim task.rules.is_next_call(task.stage(now).job, call)
  claim if call.reply is :error(kind, detail) and task.rules.program.has_kind(kind) {
    task.has_stopped(next, :raised(Fault { kind, detail }))
  }

  shows(task, now)
  (start, count, before) = (task.stage(task.first), task.first.steps - now.steps, task.stage(now))
  prove task.rules.is_next_call(before.job, call)
  prove task.stage(next).job == before.job.at(u32(next.next))
  if call.reply is :error(kind, detail) {
    prove every job: Snapshot {
      if task.rules.passes_on(task.stage(next).job, Fault { kind, detail }, none, job) {
        task.rules.leads(start, count + 1, Stage { job, calls: next.calls })
      }
    } by {
      // The call and its reply are one of the reference's steps.
      unfold task.rules.is_step(before, Stage { job, calls: next.calls })
      goes_on(task.rules, start, count, before, Stage { job, calls: next.calls })
    }
  }
}

// Whether an instruction that stays in its frame has done its work.
spec fn Task.has_run(self, now: Cursor, next: Cursor) -> Bool {
  onward = now.fetched()
  match @op(now).decode() {
    :set(into, value) => next.has_set(onward, into, now.read(value))
    :store(global, from) => global.number < now.globals.size
      and next == Cursor {
        ..onward,
        globals: now.globals.with_item_at(global.number, now.read(:slot(from))),
      }
    :compute(into, left, operator, right) => reference.arithmetic(
      now.read(:slot(left)),
      operator,
      now.read(right),
    ) is :value(value) and next.has_set(onward, into, value)
    :jump(to) => next == Cursor { ..onward, next: to }
    :branch(test, to) => next
      == if offers.compares(now.read(test.left), test.comparison, now.read(test.right)) {
        Cursor { ..onward, next: to }
      } else {
        onward
      }
    :call_host(into, _, _) => next.calls.last() is some(call)
      and next.calls == now.calls + [call]
      and @rules.is_next_call(@stage(now).job, call)
      and call.reply is :value(value)
      and next.has_set(Cursor { ..onward, calls: next.calls }, into, value)
    else => false
  }
}

spec fn Cursor.has_set(self, before: Cursor, slot: Slot, value: Int) -> Bool {
  at = before.base() + slot
  at < before.stack.values.size
    and self == Cursor {
      ..before,
      stack: Stack { ..before.stack, values: before.stack.values.with_item_at(at, value) },
    }
}

proof fn follows_in_frame(task: Task, now: Cursor, next: Cursor) {
  require task.has_reached(now), now.steps > 0, task.has_run(now, next)
  claim task.has_reached(next)

  shows(task, now)
  shows(task, next)
  takes_step(task, now, next)
}

proof fn follows_call(task: Task, now: Cursor, next: Cursor) {
  require task.has_reached(now), now.steps > 0, task.stop_at(now) is none
  require next.globals == now.globals, next.calls == now.calls, next.steps == now.steps - 1
  require task.op(now) is :call(_, offset, routine, first)
    and task.rules.program.routines.get(routine) is some(callee)
    and next.next == callee.entry
    and next.stack.frames.last() is some(top)
    and (top.routine, top.next, top.base) == (routine, callee.entry, now.base() + offset)
    and next.stack.frames == now.fetched().saved().frames + [top]
    and next.stack.keeps(now.stack, top.base)
    and top.base + callee.register_names.size <= next.stack.values.size
    and every at in top.base..top.base + callee.register_names.size {
      next.stack.values[at]
        == if at - top.base < callee.parameter_count {
          now.read(:slot(task.rules.program.arguments.get(first + at - top.base) else 0))
        } else {
          0
        }
    }

  claim task.has_reached(next)

  shows(task, now)
  shows(task, next)
  unfold task.rules.is_step(task.stage(now), task.stage(next))
  takes_step(task, now, next)
}

proof fn follows_return(task: Task, now: Cursor, next: Cursor) {
  require task.has_reached(now), now.steps > 0, task.stop_at(now) is none
  require next.globals == now.globals, next.calls == now.calls, next.steps == now.steps - 1
  require next.stack.frames == now.stack.frames.first_items(max(now.stack.frames.size - 1, 0))
  require task.op(now).decode() is :leave(value)
    and next.stack.frames.last() is some(caller)
    and next.next == caller.next
    and task.rules.program.code.get(caller.next - 1) is some(:call(into, _, _, _))
    and caller.base + into < now.stack.values.size
    and next.stack.values == now.stack.values.with_item_at(caller.base + into, now.read(value))
  claim task.has_reached(next)

  shows(task, now)
  shows(task, next)
  prove next.saved().frames == next.stack.frames
  rest = task.rules.unwound(task.stage(now).job, next.stack.frames.size)
  prove rest.frames == next.stack.frames
  prove rest.inquiries == task.inquiries
  prove rest.values == now.stack.values[..end_of(task.rules.program, next.stack.frames)]
  takes_step(task, now, next)
}

proof fn takes_step(task: Task, now: Cursor, next: Cursor) {
  require task.has_reached(now), task.allows(next), next.steps == now.steps - 1
  require task.rules.is_step(task.stage(now), task.stage(next))
  claim task.has_reached(next)

  count = task.first.steps - now.steps
  goes_on(task.rules, task.stage(task.first), count, task.stage(now), task.stage(next))
}
