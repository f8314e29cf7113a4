// The shape that the reference gives to a job's calls and handlers. A save has to have it.

part of reference

internal spec fn Rules.is_orderly(self, job: Snapshot) -> Bool {
  job.globals.size == @program.global_names.size
    and job.values.size == end_of(@program, job.frames)
    and job.frames.is_empty() == (job.state is :finished(_))
    and (job.frames.first() is not some(first)
      or (first.routine == @program.main and first.base == 0))
    and stack.are_nested(@program, job.frames)
    and @has_links(job)
    and (every at in 0..job.inquiries.size { @was_allowed(job, at) })
    and (job.state is not :paused(fault) or @has_raised(job, job.frames.size, fault.kind))
}

// The reference lets a host reply with any kind of error, so this is apart from the rest.
internal spec fn Snapshot.has_kinds_of(self, program: Program) -> Bool {
  (@state is not :paused(fault) or program.has_kind(fault.kind))
    and every inquiry in @inquiries { program.has_kind(inquiry.kind) }
}

internal spec fn Rules.has_links(self, job: Snapshot) -> Bool {
  (every at in 1..job.frames.size { @is_started(job, at) })
    and (every at in 0..job.inquiries.size { @is_linked(job, at) })
    and job.frames.size - job.floor() <= @max_depth
}

// Whether a frame is a handler's, or was called by the one under it.
internal spec fn Rules.is_started(self, job: Snapshot, at: Int) -> Bool {
  0 < at < job.frames.size
    and (@is_call(job.frames[at - 1], job.frames[at])
      or any inquiry in job.inquiries { inquiry.depth == at })
}

internal spec fn Rules.is_call(self, caller: Frame, callee: Frame) -> Bool {
  caller.is_calling(@program)
    and @program.code.get(caller.next - 1) is some(:call(_, _, routine, _))
    and callee.routine == routine
    and callee.base == caller.end(@program)
}

// Whether the frame of the handler at this position is just above one that could raise its error,
// and that one was within the limit on depth.
internal spec fn Rules.is_linked(self, job: Snapshot, at: Int) -> Bool {
  inquiry = job.inquiries.get(at) else return false
  inquiry.place.frame < inquiry.depth < job.frames.size
    and (every earlier in 0..at { job.inquiries[earlier].depth < inquiry.depth })
    and inquiry.depth - job.floor_under(at) <= @max_depth
    and @has_raised(job, inquiry.depth, inquiry.kind)
    and job.frames[inquiry.depth].base == job.frames[inquiry.depth - 1].end(@program) + 1
    and job.frames[inquiry.depth].routine == inquiry.handler.number
    and @program.routines.get(job.frames[inquiry.place.frame].routine) is some(owner)
    and owner.handlers.get(inquiry.place.scope)?.handler == inquiry.handler
}

// Whether the handler at this position could be asked, while those before it were running.
internal spec fn Rules.was_allowed(self, job: Snapshot, at: Int) -> Bool {
  inquiry = job.inquiries.get(at) else return false
  search = Search {
    program: @program,
    frames: job.frames,
    inquiries: job.inquiries[..at],
    kind: inquiry.kind,
  }

  search.allows(inquiry.place)
}

// Whether the last of the first `depth` frames is in an instruction that can raise this error.
spec fn Rules.has_raised(self, job: Snapshot, depth: Int, kind: ErrorKind) -> Bool {
  job.frames.get(depth - 1) is some(frame)
    and @program.code.get(frame.next - 1) is some(op)
    and op.can_raise(kind)
}

// The frame that calls were counted from, before the handler at this position was asked.
internal spec fn Snapshot.floor_under(self, at: Int) -> Int { @inquiries.get(at - 1)?.depth else 0 }
