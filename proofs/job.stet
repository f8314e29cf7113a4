// The terms that a Job's claims are stated in.

part of job

spec fn Job.rules(self) -> Rules { Rules { program: @program, max_depth: @max_depth } }

spec fn Job.snapshot(self) -> Snapshot {
  Snapshot { ..reference.stage(@program, @stack, @globals, @inquiries, []).job, state: @state }
}

spec fn Job.stage(self) -> Stage { Stage { job: @snapshot(), calls: @calls } }

spec fn Job.is_orderly(self) -> Bool { @rules().is_orderly(@snapshot()) }

// How many of its pauses have ended. Only `choose` changes this, and it adds one, so a pause's
// number doesn't come again for 2^64 pauses.
spec fn Job.choice_count(self) -> u64 {
  if @state is :paused(_) { @pause_count -% 1 } else { @pause_count }
}

spec fn Job.is_same_run(self, before: Job) -> Bool {
  @rules() == before.rules() and @choice_count() == before.choice_count()
}

// Whether this is where the reference says that `before` is after `count` more instructions.
spec fn Job.follows(self, before: Job, count: Int) -> Bool {
  @is_same_run(before) and @rules().leads(before.stage(), count, @stage())
}

spec fn Job.has_followed(self, before: Job) -> Bool {
  @is_same_run(before) and @rules().reaches(before.stage(), @stage())
}

// Whether the job is about to run its main function with these arguments, and all else is 0.
spec fn Job.is_new(self, arguments: [Int]) -> Bool {
  empty = Snapshot { frames: [], values: [], globals: @globals, inquiries: [] }
  @rules().enters(empty, @program.main, 0, arguments, @snapshot())
    and @inquiries.is_empty()
    and @calls.is_empty()
    and every value in @globals { value == 0 }
}

spec fn Job.before_call(self) -> Stage {
  Stage { job: @snapshot(), calls: @calls[..max(@calls.size - 1, 0)] }
}

spec fn Job.is_at(self, node: NodeId) -> Bool {
  node < @accelerator.graph.node_count()
    and @accelerator.graph.position(node).has(@program, @snapshot())
}

spec fn Job.has_same_course(self, before: Job) -> Bool {
  @is_same_run(before) and @calls == before.calls and identical(@accelerator, before.accelerator)
}

// Whether an error has gone to the innermost handler that's left to ask, which runs on
// top of the failing frame, or has paused the job if there's none. Either way, the failing frames
// and their registers are as they were `before`.
spec fn Job.has_passed_on(
  self,
  before: Job,
  search: Search,
  fault: Fault,
  declined: Place?,
) -> Bool {
  depth = search.frames.size
  @stack.has_kept(@program, before.stack, depth)
    and @globals == before.globals
    and if any place: Place { search.is_left(place, declined) } {
      @state is :running
        and @stack.frames.size == depth + 1
        and @inquiries.last() is some(asked)
        and @inquiries == search.inquiries + [asked]
        and asked.depth == depth
        and @fault_of(asked) == fault
        and search.is_next(asked.place, declined)
    } else {
      @state == :paused(fault)
        and @pause_count == before.pause_count +% 1
        and @stack.frames.size == depth
        and @stack.values == before.stack.values
        and @inquiries == search.inquiries
    }
}

// Whether a Pause has the job's errors, options, frames and globals, and nothing else.
spec fn Job.is_shown_by(self, pause: Pause) -> Bool {
  :paused(fault) = @state else return false
  (frames, inquiries) = (@stack.frames, @inquiries)
  pause.error.shows(@program, fault)
    and pause.while_handling.size == inquiries.size
    and (every at, error in pause.while_handling {
      error.shows(@program, @fault_of(inquiries[inquiries.size - 1 - at]))
    })
    and @has_options(fault, pause.options)
    and pause.frames.size == frames.size
    and (every at, call in pause.frames {
      call.shows(@program, @stack.values, frames[frames.size - 1 - at])
    })
    and report.are_named(pause.globals, @program.global_names, @globals, 0)
}

// Whether a restart was active at, and passes for, the error that paused the job or one that's
// still being handled.
spec fn Job.offers(self, fault: Fault, place: Place) -> Bool {
  @scene(fault, @stack.frames.size).allows(place)
    or any inquiry in @inquiries { @scene(@fault_of(inquiry), inquiry.depth).allows(place) }
}

// Whether these are all the restarts that may be chosen, from the innermost outward, and `choose`
// would accept each of them.
spec fn Job.has_options(self, fault: Fault, options: [Offer]) -> Bool {
  (every offer in options {
    @accepts(offer, if offer.takes_value { 0 } else { none })
      and offer.discards == @stack.frames.size - 1 - offer.place.frame
  })
    and (every place: Place {
      if @offers(fault, place) {
        any offer in options { offer.place == place }
      }
    })
    and every later in 1..options.size { options[later].place.is_outside(options[later - 1].place) }
}

spec fn Job.accepts(self, offer: Offer, value: Int?) -> Bool {
  @state is :paused(fault)
    and offer.pause == @pause_id(fault)
    and @offers(fault, offer.place)
    and @restart_scope(offer.place).restart == offer.restart
    and @program.restarts.get(offer.restart.number)?.name == offer.name
    and (@restart_scope(offer.place).into is none) == (value is none)
}

// Whether this is `before` with just the frames above a restart gone, its frame at the point where
// it resumes, its choice counted, and no register changed but the one for its value. A handler
// whose frame is left is still running.
spec fn Job.has_restarted(self, before: Job, place: Place, value: Int?) -> Bool {
  frame = before.stack.frames.get(place.frame) else return false
  routine = before.program.routines.get(frame.routine) else return false
  scope = routine.restarts.get(place.scope) else return false
  @stack.frames == before.stack.frames[..place.frame] + [Frame { ..frame, next: scope.resume_at }]
    and @inquiries == before.inquiries.filter(inquiry => inquiry.depth < @stack.frames.size)
    and @has_counted(before, scope.counter)
    and if scope.into is some(slot) and value is some(number) {
      frame.base + slot < before.stack.values.size
        and @stack.values == before.stack.values.with_item_at(frame.base + slot, number)
    } else {
      @stack.values == before.stack.values
    }
}

// Whether a counter has gone up by 1, if it had room, and every other global is as it was `before`.
spec fn Job.has_counted(self, before: Job, counter: Global?) -> Bool {
  @globals.size == before.globals.size and every number, count in before.globals {
    goes_up = counter is some(global) and global.number == number and count < Int.max_value()
    @globals[number] == if goes_up { count + 1 } else { count }
  }
}

// The values past the top frame's registers make no difference to a handler's options.
proof fn has_same_offers(job: Job, inquiry: Inquiry) {
  require job.inquiries.last() == inquiry
  claim every place: Place {
    job.scene(job.fault_of(inquiry), inquiry.depth).allows(place)
      == job.rules().scene(job.snapshot(), inquiry).allows(place)
  }

  claim job.rules().scene(job.snapshot(), inquiry).frames == job.stack.frames[..inquiry.depth]
}
