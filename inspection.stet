// Checks a job that was read from a save, which anyone could have written.
//
// Its calls and handlers have to be ones that its program could have. Its values may be anything,
// since only running the job again could check those. This takes time in proportion to the sizes of
// the job and the program.

part proofs/inspection

import ./bytecode { ErrorKind, Program }
import ./handlers { Inquiry, Search }
import ./reference { Rules, Snapshot }
import ./saves { SavedJob }
import ./stack { Frame }

internal data Inspection { program: read Program, max_depth: Int, job: read SavedJob }

internal fn Inspection.passes(self) -> Bool {
  proved require @program.is_valid(), @max_depth > 0
  claim never panics
  claim result == (@rules().is_orderly(@snapshot()) and @snapshot().has_kinds_of(@program))

  SavedJob { frames, values, globals, inquiries, state } = @job
  if globals.size != @program.global_names.size { return false }
  if state is :finished(_) {
    return frames.is_empty() and values.is_empty() and inquiries.is_empty()
  }

  top = frames.last() else return false
  proof nests(@rules(), @snapshot())
  frames.all(frame => @program.routines.get(frame.routine) is some(own) and own.has(frame.next))
    and frames[0].routine == @program.main
    and frames[0].base == 0
    and values.size == @end_of(top)
    and (state is not :paused(fault) or @could_have_raised(top, fault.kind))
    and @has_linked_frames()
    and @has_allowed_handlers()
}

// Whether each frame was called by the one under it, or is a handler for that one's error.
fn Inspection.has_linked_frames(self) -> Bool {
  proved require @has_fitting_frames(), @job.frames.size > 0
  claim never panics
  claim result
    == (@rules().has_links(@snapshot())
      and every inquiry in @job.inquiries { @program.has_kind(inquiry.kind) })

  var floor: Size = 0
  for done, inquiry in @job.inquiries {
    invariant floor == @snapshot().floor_under(done) and floor < @job.frames.size
    invariant every at in 0..done {
      @rules().is_linked(@snapshot(), at)
        and @program.has_kind(@job.inquiries[at].kind)
        and @job.inquiries[at].depth <= floor
    }

    invariant every at in 1..floor + 1 { @rules().is_started(@snapshot(), at) }

    if not (@has_handler_frame(inquiry) and @are_calls(floor, inquiry.depth)) { return false }
    floor = inquiry.depth
  }

  @are_calls(floor, @job.frames.size)
}

// Whether the frames from `floor` up to `end` call each other, within the limit on depth.
fn Inspection.are_calls(self, floor: Size, end: Size) -> Bool {
  proved require @has_fitting_frames(), end <= @job.frames.size
  claim never panics
  claim result
    == (0 < end - floor <= @max_depth
      and every at in floor + 1..end { @rules().is_call(@job.frames[at - 1], @job.frames[at]) })

  0 < end - floor <= @max_depth
    and every at in floor + 1..end { @is_call(@job.frames[at - 1], @job.frames[at]) }
}

fn Inspection.is_call(self, caller: Frame, callee: Frame) -> Bool {
  caller.next > @program.routines[caller.routine].entry
    and @program.code[caller.next - 1] is :call(_, _, routine, _)
    and callee.routine == routine
    and callee.base == @end_of(caller)
}

// Whether the handler's frame is on top of one that failed, with the error's detail between them.
fn Inspection.has_handler_frame(self, inquiry: Inquiry) -> Bool {
  if not inquiry.place.frame < inquiry.depth < @job.frames.size { return false }
  (failed, own) = (@job.frames[inquiry.depth - 1], @job.frames[inquiry.depth])
  owner = @program.routines[@job.frames[inquiry.place.frame].routine]
  owner.handlers.get(inquiry.place.scope)?.handler == inquiry.handler
    and own.routine == inquiry.handler.number
    and own.base == @end_of(failed) + 1
    and @could_have_raised(failed, inquiry.kind)
}

// Whether each handler could be asked about its error, while the earlier ones were running.
fn Inspection.has_allowed_handlers(self) -> Bool {
  proved require @has_fitting_frames(), @rules().has_links(@snapshot())
  claim never panics
  claim result == every at in 0..@job.inquiries.size { @rules().was_allowed(@snapshot(), at) }

  // Each running handler hides a range of places, and trying them all would take quadratic time. So
  // `hiding` has those whose range isn't inside another's, with the outermost first. Of those, only
  // the last that starts at or outside a place can hide it.
  var hiding = List<Inquiry>(), is_running = List.filled(@program.routines.size, false)
  for done, inquiry in @job.inquiries {
    invariant is_running.size == @program.routines.size and every number, is_set in is_running {
      is_set == any at in 0..done { @job.inquiries[at].handler.number == number }
    }

    invariant are_apart(hiding, @job.inquiries, done)

    // A handler that has left `hiding` hides nothing that the rest don't.
    invariant every at in 0..done { is_covered(@job.inquiries[at], hiding) }

    while hiding.last() is some(last) and inquiry.place.is_outside(last.place) {
      invariant are_apart(hiding, @job.inquiries, done)
      invariant every at in 0..done {
        inquiry.place.is_outside(@job.inquiries[at].place) or is_covered(@job.inquiries[at], hiding)
      }

      _ = hiding.pop()
    }

    search = Search {
      program: @program,
      frames: @job.frames,
      inquiries: hiding.last_items(1),
      kind: inquiry.kind,
    }

    prove @rules().was_allowed(@snapshot(), done)
      == (not is_running[inquiry.handler.number] and search.allows(inquiry.place))
    if is_running[inquiry.handler.number] or not search.may_ask(inquiry.place) { return false }
    is_running[inquiry.handler.number] = true
    hiding.push(inquiry)
  }

  true
}

// Whether the instruction that a frame is in the middle of can raise this kind of error.
fn Inspection.could_have_raised(self, frame: Frame, kind: ErrorKind) -> Bool {
  op = @program.code.get(Int(frame.next) - 1) else return false
  @program.has_kind(kind) and op.can_raise(kind)
}

fn Inspection.end_of(self, frame: Frame) -> Int {
  Int(frame.base) + @program.routines[frame.routine].register_count()
}
