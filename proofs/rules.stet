// What the reference can never do. So neither can a job, whether or not its loops are compiled.

part of reference

// Only a return or a handler's choice discards a frame, and a return discards just its own.
internal proof fn keeps_frames(rules: Rules, before: Stage, after: Stage) {
  require rules.is_step(before, after)

  spec now = before.job
  spec next = after.job
  claim now.frames.last() is some(top)
    and rules.program.code.get(top.next) is some(op)
    and match op.decode() {
      :choose(_, _) => if now.inquiries.is_empty() { next.has_calls_of(now, now.frames.size) }
      :leave(_) => next.has_calls_of(now, now.frames.size - 1)
      else => next.has_calls_of(now, now.frames.size)
    }
}

// Whether the first `depth` frames are the same calls as `before`.
spec fn Snapshot.has_calls_of(self, before: Snapshot, depth: Int) -> Bool {
  0 <= depth <= min(@frames.size, before.frames.size) and every at in 0..depth {
    @frames[at].routine == before.frames[at].routine and @frames[at].base == before.frames[at].base
  }
}

// An error that starts a handler or pauses the job changes no register and no global. A handler
// that declines takes only its own registers with it.
internal proof fn keeps_values(rules: Rules, before: Stage, after: Stage) {
  require rules.is_step(before, after)

  spec now = before.job
  spec next = after.job

  require next.state is :paused(_) or any asked in next.inquiries { not now.inquiries.has(asked) }

  claim next.globals == now.globals
  claim now.values.is_prefix_of(next.values)
    or (now.inquiries.last() is some(declined)
      and declined.depth == now.frames.size - 1
      and now.values.first_items(end_of(rules.program, now.frames[..declined.depth]))
        .is_prefix_of(next.values))

  unfold rules.is_step(before, after)
}

// Only a store or a choice that's taken, which ends its handler, changes a global. A choice never
// lowers one or counts twice, so only the job itself can renew a quota that's used up.
internal proof fn keeps_counts(rules: Rules, before: Stage, after: Stage) {
  require rules.is_step(before, after)

  spec now = before.job
  spec next = after.job
  claim now.frames.last() is some(top)
    and rules.program.code.get(top.next) is some(op)
    and match op.decode() {
      :store(_, _) => true
      :choose(_, _) if next.inquiries != now.inquiries => next.globals.size == now.globals.size
        and every at, count in now.globals { count <= next.globals[at] <= count + 1 }
      else => next.globals == now.globals
    }
}

// Two runs of as many instructions, whose hosts give the same replies, make the same calls and end
// with the same frames and values. So it can't matter how a run is sliced, or what's compiled.
internal proof fn has_one_course(rules: Rules, start: Stage, count: Size, a: Stage, b: Stage) {
  require rules.leads(start, count, a), rules.leads(start, count, b), have_same_replies(a, b)
  claim a == b

  prove every first: Path {
    every second: Path {
      if rules.is_path(first, start, count, a) and rules.is_path(second, start, count, b) { a == b }
    }
  } by {
    stay_together(rules, first, second, count)
  }
}

spec fn have_same_replies(a: Stage, b: Stage) -> Bool {
  every at in 0..min(a.calls.size, b.calls.size) { a.calls[at].reply == b.calls[at].reply }
}

proof fn stay_together(rules: Rules, a: Path, b: Path, count: Size) {
  require count < a.stages.size, count < b.stages.size, a.stages[0] == b.stages[0]
  require every at in 0..count { rules.is_step(a.stages[at], a.stages[at + 1]) }
  require every at in 0..count { rules.is_step(b.stages[at], b.stages[at + 1]) }
  require have_same_replies(a.stages[count], b.stages[count])
  claim a.stages[count] == b.stages[count]

  if count > 0 {
    stay_together(rules, a, b, count - 1)
    has_one_step(rules, a.stages[count - 1], a.stages[count], b.stages[count])
  }
}

proof fn has_one_step(rules: Rules, before: Stage, a: Stage, b: Stage) {
  require rules.is_step(before, a), rules.is_step(before, b), have_same_replies(a, b)
  claim a == b

  unfold rules.is_step(before, a)
  unfold rules.is_step(before, b)
}
