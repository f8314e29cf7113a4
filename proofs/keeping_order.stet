// Why no instruction takes a job to where its own save would be refused.

part of reference

internal proof fn stays_orderly(rules: Rules, start: Stage, end: Stage) {
  require rules.are_valid(), rules.is_orderly(start.job), rules.reaches(start, end)
  claim rules.is_orderly(end.job)

  prove every steps: Steps {
    every path: Path {
      if rules.is_path(path, start, steps.count, end) { rules.is_orderly(end.job) }
    }
  } by {
    path_keeps_order(rules, path, steps.count)
  }
}

spec fn Rules.are_valid(self) -> Bool { @program.is_valid() and @max_depth > 0 }

spec fn Rules.can_run(self, job: Snapshot) -> Bool {
  @are_valid() and @is_orderly(job) and job.state is :running
}

proof fn path_keeps_order(rules: Rules, path: Path, count: Int) {
  require rules.are_valid(), 0 <= count < path.stages.size, rules.is_orderly(path.stages[0].job)
  require every at in 0..count { rules.is_step(path.stages[at], path.stages[at + 1]) }
  claim rules.is_orderly(path.stages[count].job)

  if count > 0 {
    path_keeps_order(rules, path, count - 1)
    step_keeps_order(rules, path.stages[count - 1], path.stages[count])
  }
}

proof fn step_keeps_order(rules: Rules, before: Stage, after: Stage) {
  require rules.are_valid(), rules.is_orderly(before.job), rules.is_step(before, after)
  claim rules.is_orderly(after.job)

  (now, next) = (before.job, after.job)
  top = now.frames[now.frames.size - 1]
  instruction = rules.program.code[top.next].decode()
  onward = now.at(u32(top.next + 1))
  if instruction is not :leave(_) { jump_keeps_order(rules, now, u32(top.next + 1)) }
  match instruction {
    :set(_, _) | :store(_, _) => write_keeps_order(rules, onward, next)
    :compute(into, left, operator, right) => {
      reply = arithmetic(now.read(:slot(left)), operator, now.read(right))
      reply_keeps_order(rules, onward, into, reply, next)
    }
    :jump(to) | :branch(_, to) => jump_keeps_order(rules, now, to)
    :call(_, routine, first) => if now.frames.size - now.floor() >= rules.max_depth {
      error_keeps_order(
        rules,
        onward,
        Fault { kind: too_deep, detail: rules.max_depth },
        none,
        next,
      )
    } else {
      arguments = rules.arguments(now, first, rules.program.routines[routine].parameter_count)
      call_keeps_order(rules, onward, routine, arguments, next)
    }
    :call_host(into, _, _) =>
      reply_keeps_order(rules, onward, into, after.calls[after.calls.size - 1].reply, next)
    :raise(detail, kind) =>
      error_keeps_order(rules, onward, Fault { kind, detail: now.read(:slot(detail)) }, none, next)
    :choose(value, restart) =>
      choice_keeps_order(rules, onward, restart, value.map(slot => now.read(:slot(slot))), next)
    :leave(value) => return_keeps_order(rules, now, now.read(value), next)
  }
}

proof fn jump_keeps_order(rules: Rules, now: Snapshot, to: Address) {
  require rules.can_run(now)
  require now.frames.last() is some(top) and Frame { ..top, next: to }.fits(rules.program)
  claim rules.is_orderly(now.at(to))
}

proof fn write_keeps_order(rules: Rules, now: Snapshot, next: Snapshot) {
  require rules.can_run(now), next.state is :running
  require next.frames == now.frames, next.inquiries == now.inquiries
  require next.values.size == now.values.size, next.globals.size == now.globals.size
  claim rules.is_orderly(next)
}

proof fn reply_keeps_order(rules: Rules, now: Snapshot, into: Slot, reply: Reply, next: Snapshot) {
  require rules.can_run(now), rules.completes(now, into, reply, next)
  require reply is not :error(kind, _) or rules.has_raised(now, now.frames.size, kind)
  claim rules.is_orderly(next)

  match reply {
    :value(_) => write_keeps_order(rules, now, next)
    :error(kind, detail) => error_keeps_order(rules, now, Fault { kind, detail }, none, next)
  }
}

proof fn call_keeps_order(
  rules: Rules,
  now: Snapshot,
  routine: u32,
  arguments: [Int],
  next: Snapshot,
) {
  require rules.can_run(now), rules.enters(now, routine, now.values.size, arguments, next)
  require next.inquiries == now.inquiries, now.frames.size - now.floor() < rules.max_depth
  require rules.is_call(now.frames[now.frames.size - 1], next.frames[now.frames.size])
  claim rules.is_orderly(next)
}

proof fn error_keeps_order(
  rules: Rules,
  now: Snapshot,
  fault: Fault,
  declined: Place?,
  next: Snapshot,
) {
  require rules.can_run(now), rules.has_raised(now, now.frames.size, fault.kind)
  require rules.passes_on(now, fault, declined, next)
  claim rules.is_orderly(next)
}

proof fn choice_keeps_order(
  rules: Rules,
  now: Snapshot,
  restart: Restart,
  value: Int?,
  next: Snapshot,
) {
  require rules.can_run(now), rules.chooses(now, restart, value, next)
  claim rules.is_orderly(next)

  prove every place: Place {
    if rules.restarts(now, place, value, next) { rules.is_orderly(next) }
  } by {
    restart_keeps_order(rules, now, place, value, next)
  }
}

internal proof fn restart_keeps_order(
  rules: Rules,
  now: Snapshot,
  place: Place,
  value: Int?,
  next: Snapshot,
) {
  require rules.can_run(now), rules.restarts(now, place, value, next)
  claim rules.is_orderly(next)

  rest = rules.unwound(now, place.frame + 1)
  scope = rules.program.routines[now.frames[place.frame].routine].restarts[place.scope]
  unwinding_keeps_order(rules, now, place.frame + 1)
  jump_keeps_order(rules, rest, scope.resume_at)
  write_keeps_order(rules, rest.at(scope.resume_at), next)
}

proof fn return_keeps_order(rules: Rules, now: Snapshot, value: Int, next: Snapshot) {
  require rules.can_run(now), rules.returns(now, value, next)
  claim rules.is_orderly(next)

  rest = rules.unwound(now, now.frames.size - 1)
  if now.frames.size > 1 {
    unwinding_keeps_order(rules, now, now.frames.size - 1)
    if now.inquiries.last() is some(inquiry) and inquiry.depth == rest.frames.size {
      error_keeps_order(rules, rest, now.fault_of(inquiry), inquiry.place, next)
    } else {
      write_keeps_order(rules, rest, next)
    }
  }
}

proof fn unwinding_keeps_order(rules: Rules, now: Snapshot, depth: Int) {
  require rules.can_run(now), 0 < depth <= now.frames.size
  claim rules.is_orderly(rules.unwound(now, depth))

  keeps_earliest(now.inquiries, depth)
}

proof fn keeps_earliest(inquiries: [Inquiry], depth: Int) {
  require every later, inquiry in inquiries {
    every earlier in 0..later { inquiries[earlier].depth < inquiry.depth }
  }

  spec kept = inquiries.filter(inquiry => inquiry.depth < depth)
  claim kept.is_prefix_of(inquiries)
  claim every at, inquiry in inquiries { (at < kept.size) == (inquiry.depth < depth) }

  if inquiries.size > 0 { keeps_earliest(inquiries[..inquiries.size - 1], depth) }
}
