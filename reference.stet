// What a job does, one instruction at a time. None of this runs. The interpreter and compiled loops
// are each proved to follow it.

part proofs/keeping_order, proofs/order, proofs/paths, proofs/rules

import ./bytecode {
  Address, ErrorKind, Fault, Global, HostFunction, Operator, Program, Reading, Restart, Slot,
  division_by_zero, overflow, too_deep,
}
import ./handlers { Inquiry, Search }
import ./interpreter { Reply }
import ./job { State }
import ./offers { Scene }
import ./stack { Frame, Place, Stack, end_of }

// All that a job holds. Its values end with its top frame's.
internal data Snapshot {
  frames: List<Frame>,
  values: List<Int>,
  globals: List<Int>,
  inquiries: List<Inquiry>,
  state: State = :running,
}

internal spec data HostCall { function: HostFunction, arguments: List<Int>, reply: Reply }

// A job, and every call that its host has answered so far.
internal spec data Stage { job: Snapshot, calls: List<HostCall> }

internal data Rules { program: Program, max_depth: Int }

spec data Path { stages: List<Stage> }

// Any number, even past 64 bits.
spec data Steps { count: Int }

// Whether exactly `count` instructions take a job from one stage to another.
internal spec fn Rules.leads(self, start: Stage, count: Int, end: Stage) -> Bool {
  opaque

  any path: Path { @is_path(path, start, count, end) }
}

internal spec fn Rules.reaches(self, start: Stage, end: Stage) -> Bool {
  any steps: Steps { @leads(start, steps.count, end) }
}

// Like `leads`, where the host may then have answered the next instruction's call with an error.
internal spec fn Rules.leads_up_to(
  self,
  start: Stage,
  count: Int,
  now: Stage,
  host_error: Fault?,
) -> Bool {
  fault = host_error else return @leads(start, count, now)
  now.calls.last() is some(call)
    and @leads(start, count, Stage { job: now.job, calls: now.calls[..now.calls.size - 1] })
    and @is_next_call(now.job, call)
    and call.reply == :error(fault.kind, fault.detail)
}

spec fn Rules.is_path(self, path: Path, start: Stage, count: Int, end: Stage) -> Bool {
  path.stages.size == count + 1
    and path.stages.first() == start
    and path.stages.last() == end
    and every at in 0..count { @is_step(path.stages[at], path.stages[at + 1]) }
}

internal spec fn Rules.is_step(self, before: Stage, after: Stage) -> Bool {
  opaque

  (now, next) = (before.job, after.job)
  top = now.frames.last() else return false
  instruction = @program.code.get(top.next)?.decode() else return false
  following = u32.of(top.next + 1) else return false
  onward = now.at(following)
  now.state is :running
    and (instruction is :call_host(_, _, _) or after.calls == before.calls)
    and match instruction {
      :set(into, value) => next == onward.with_register(into, now.read(value))
      :store(global, from) => global.number < now.globals.size
        and next == Snapshot {
          ..onward,
          globals: now.globals.with_item_at(global.number, now.read(:slot(from))),
        }
      :compute(into, left, operator, right) =>
        @completes(onward, into, arithmetic(now.read(:slot(left)), operator, now.read(right)), next)
      :jump(to) => next == now.at(to)
      :branch(test, to) => {
        holds = offers.compares(now.read(test.left), test.comparison, now.read(test.right))
        next == if holds { now.at(to) } else { onward }
      }
      :call(_, routine, first) => if now.frames.size - now.floor() >= @max_depth {
        @passes_on(onward, Fault { kind: too_deep, detail: @max_depth }, none, next)
      } else {
        @program.routines.get(routine) is some(callee)
          and next.inquiries == now.inquiries
          and @enters(
            onward,
            routine,
            now.values.size,
            @arguments(now, first, callee.parameter_count),
            next,
          )
      }
      :call_host(into, _, _) => after.calls.last() is some(call)
        and after.calls == before.calls + [call]
        and @is_next_call(now, call)
        and @completes(onward, into, call.reply, next)
      :raise(detail, kind) =>
        @passes_on(onward, Fault { kind, detail: now.read(:slot(detail)) }, none, next)
      :choose(value, restart) =>
        @chooses(onward, restart, value.map(slot => now.read(:slot(slot))), next)
      :leave(value) => @returns(now, now.read(value), next)
    }
}

internal spec fn Rules.is_next_call(self, now: Snapshot, call: HostCall) -> Bool {
  now.frames.last() is some(top)
    and @program.code.get(top.next) is some(:call_host(_, _, function, first))
    and @program.host_functions.get(function.number) is some(callee)
    and call.function == function
    and call.arguments == @arguments(now, first, callee.parameter_count)
}

internal spec fn arithmetic(left: Int, operator: Operator, right: Int) -> Reply {
  if right == 0 and operator is :divide | :remainder { return :error(division_by_zero, left) }
  exact = match operator {
    :add => left + right
    :subtract => left - right
    :multiply => left * right
    :divide => left / right
    :remainder => left % right
  }

  if Int.min_value() <= exact <= Int.max_value() { :value(exact) } else { :error(overflow, left) }
}

internal spec fn Rules.completes(
  self,
  now: Snapshot,
  into: Slot,
  reply: Reply,
  next: Snapshot,
) -> Bool {
  match reply {
    :value(value) => next == now.with_register(into, value)
    :error(kind, detail) => @passes_on(now, Fault { kind, detail }, none, next)
  }
}

internal spec fn Rules.arguments(self, now: Snapshot, first: Int, count: Int) -> [Int] {
  if first < 0 or count < 0 or first + count > @program.arguments.size { return [] }
  @program.arguments[first..first + count].map(slot => now.read(:slot(slot)))
}

// A new frame goes on top, with its registers from `base` on. They're its arguments, and then 0.
internal spec fn Rules.enters(
  self,
  now: Snapshot,
  routine: u32,
  base: Int,
  arguments: [Int],
  next: Snapshot,
) -> Bool {
  callee = @program.routines.get(routine) else return false
  top = next.frames.last() else return false
  next.frames == now.frames + [top]
    and top.routine == routine
    and top.next == callee.entry
    and top.base == base
    and next.values.size == base + callee.register_names.size
    and now.values.is_prefix_of(next.values)
    and (every at in top.base..next.values.size {
      next.values[at] == (arguments.get(at - base) else 0)
    })
    and next.globals == now.globals
    and next.state is :running
}

// An error goes to the innermost handler that's left to ask, or else it pauses the job.
internal spec fn Rules.passes_on(
  self,
  now: Snapshot,
  fault: Fault,
  declined: Place?,
  next: Snapshot,
) -> Bool {
  search = Search {
    program: @program,
    frames: now.frames,
    inquiries: now.inquiries,
    kind: fault.kind,
  }

  if every place: Place { not search.is_left(place, declined) } {
    return next == Snapshot { ..now, state: :paused(fault) }
  }

  asked = next.inquiries.last() else return false
  owner = now.frames.get(asked.place.frame) else return false
  scope = @program.routines.get(owner.routine)?.handlers.get(asked.place.scope) else return false
  arguments = scope.arguments.map(slot => now.values.get(owner.base + slot) else 0)
  search.is_next(asked.place, declined)
    and next.inquiries == now.inquiries + [asked]
    and asked.kind == fault.kind
    and asked.handler == scope.handler
    and asked.depth == now.frames.size
    and next.values.get(now.values.size) == fault.detail
    and @enters(
      now,
      scope.handler.number,
      now.values.size + 1,
      arguments + [fault.kind.code, fault.detail],
      next,
    )
}

// A running handler gets the innermost offer of a restart, if there's one.
internal spec fn Rules.chooses(
  self,
  now: Snapshot,
  restart: Restart,
  value: Int?,
  next: Snapshot,
) -> Bool {
  inquiry = now.inquiries.last() else return next == now
  scene = @scene(now, inquiry)
  if every place: Place { not scene.allows_as(place, restart) } { return next == now }
  any place: Place {
    scene.is_innermost(place, restart) and @restarts(now, place, value, next)
  }
}

internal spec fn Rules.scene(self, now: Snapshot, inquiry: Inquiry) -> Scene {
  Scene {
    program: @program,
    fault: now.fault_of(inquiry),
    frames: now.frames.first_items(inquiry.depth),
    values: now.values,
    globals: now.globals,
  }
}

internal spec fn Rules.restarts(
  self,
  now: Snapshot,
  place: Place,
  value: Int?,
  next: Snapshot,
) -> Bool {
  frame = now.frames.get(place.frame) else return false
  scope = @program.routines.get(frame.routine)?.restarts.get(place.scope) else return false
  resumed = @unwound(now.counted_in(scope.counter), place.frame + 1).at(scope.resume_at)
  next
    == if scope.into is some(slot) and value is some(number) {
      resumed.with_register(slot, number)
    } else {
      resumed
    }
}

// The top frame returns. If it's a handler's, the handler has declined.
internal spec fn Rules.returns(self, now: Snapshot, value: Int, next: Snapshot) -> Bool {
  rest = @unwound(now, now.frames.size - 1)
  if now.inquiries.last() is some(inquiry) and inquiry.depth == rest.frames.size {
    return @passes_on(rest, now.fault_of(inquiry), inquiry.place, next)
  }

  caller = rest.frames.last() else return next == Snapshot { ..rest, state: :finished(value) }
  @program.code.get(caller.next - 1) is some(:call(into, _, _, _))
    and next == rest.with_register(into, value)
}

// Returns the job with only its first `depth` frames.
internal spec fn Rules.unwound(self, now: Snapshot, depth: Int) -> Snapshot {
  frames = now.frames.first_items(max(depth, 0))
  Snapshot {
    ..now,
    frames,
    values: now.values.first_items(end_of(@program, frames)),
    inquiries: now.inquiries.filter(inquiry => inquiry.depth < depth),
  }
}

// The frame that calls are counted from, which is the running handler's or the main function's.
internal spec fn Snapshot.floor(self) -> Int { @inquiries.last()?.depth else 0 }

internal spec fn Snapshot.fault_of(self, inquiry: Inquiry) -> Fault {
  base = @frames.get(inquiry.depth)?.base else 0
  Fault { kind: inquiry.kind, detail: @values.get(base - 1) else 0 }
}

internal spec fn Snapshot.read(self, reading: Reading) -> Int {
  match reading {
    :slot(slot) => @values.get((@frames.last()?.base else 0) + slot) else 0
    :global(global) => @globals.get(global.number) else 0
    :constant(number) => number
    :detail => 0
  }
}

internal spec fn Snapshot.at(self, next: Address) -> Snapshot {
  top = @frames.last() else return self
  Snapshot { ..self, frames: @frames.with_item_at(@frames.size - 1, Frame { ..top, next }) }
}

internal spec fn Snapshot.with_register(self, slot: Slot, value: Int) -> Snapshot {
  at = (@frames.last()?.base else 0) + slot
  if at < @values.size {
    Snapshot { ..self, values: @values.with_item_at(at, value) }
  } else {
    self
  }
}

// A counter that holds the largest Int stays there.
internal spec fn Snapshot.counted_in(self, counter: Global?) -> Snapshot {
  global = counter else return self
  count = @globals.get(global.number) else return self
  if count >= Int.max_value() { return self }
  Snapshot { ..self, globals: @globals.with_item_at(global.number, count + 1) }
}

// Returns the stage that a running job with these parts is at.
internal spec fn stage(
  program: Program,
  stack: Stack,
  globals: [Int],
  inquiries: [Inquiry],
  calls: [HostCall],
) -> Stage {
  values = stack.values.first_items(end_of(program, stack.frames))
  Stage { job: Snapshot { frames: stack.frames, values, globals, inquiries }, calls }
}
