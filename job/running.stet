// Runs a job in turns, each of which is left to the interpreter or goes through handover.stet.

part of job

// Runs one turn, and takes its instructions from `steps`. The accelerator is told how it went, even
// if it fails.
fn Job.take_turn<E>(edit self, edit steps: Size, host: fn(HostFunction, [Int]) -> Reply fails E)
    fails E | ForeignErrorKind {
  proved require @state is :running
  claim steps <= old steps and @follows(old self, old steps - steps)

  turn = @accelerator.next_turn(steps)
  var unused = turn.steps
  failure = failure_of(() => {
    if turn.is_rest { @advance(edit unused, host) } else { @hurry(edit unused, host) }
  })

  steps -= turn.steps - unused
  @accelerator.end_turn(turn, turn.steps - unused, has_failed: failure is not none)
  if take failure is some(reason) { fail reason }
}

inline fn failure_of<E>(attempt: fn() fails E) -> E? {
  attempt() catch failure { return failure }
  none
}

// Interprets until there's an error, a choice or the end of a handler or the job, and deals with
// it. It's inline because a call would slow very short runs.
inline fn Job.advance<E>(
  edit self,
  edit steps: Size,
  host: fn(HostFunction, [Int]) -> Reply fails E,
) fails E | ForeignErrorKind {
  proved require @state is :running
  claim steps <= old steps and @follows(old self, old steps - steps)
  claim if succeeds { steps < old steps or steps == 0 } else { steps > 0 }
  claim identical(@accelerator, old @accelerator)

  // Each of those is dealt with, and nothing else is taken for one.
  claim after interpreter.execute returned :raised(fault) { Job.raise(fault: fault) called }
  claim after interpreter.execute returned :chose(restart, value) {
    Job.choose_for_handler(restart: restart, value: value) called
  }

  claim after interpreter.execute returned :returned(value) {
    Job.decline called or Job.finish(value: value) called
  }

  claim before Job.raise { last interpreter.execute returned :raised(_) }
  claim before Job.choose_for_handler { last interpreter.execute returned :chose(_, _) }
  claim before Job.decline { last interpreter.execute returned :returned(_) }
  claim Job.ask_next_handler.calls.size <= 1

  // Unless it chooses a restart, a handler leaves the frames under it and their registers alone.
  claim if (old @inquiries).last() is some(running) {
    Job.choose_for_handler called or @stack.has_kept(@program, old @stack, running.depth)
  }

  stop = interpreter.execute(
    @program,
    edit @stack,
    edit @globals,
    edit steps,
    @inquiries,
    @max_depth,
    edit @calls,
    host,
  )

  spec stopped = @stage()
  match stop {
    :raised(fault) => @raise(fault)
    :chose(restart, value) => @choose_for_handler(restart, value)
    :returned(value) => if @inquiries.is_empty() { @finish(value) } else { @decline() }
    :out_of_steps => {}
  }

  // Without this, the proof takes a long search, which for some hosts finds nothing.
  proof interpreter.is_settled(
    @rules(),
    (old self).stage(),
    old steps - steps,
    stopped,
    stop,
    @stage(),
  )
}

fn Job.finish(edit self, value: Int) {
  // Only the main function's return ends the job.
  proved require @state is :running, @stack.frames.size == 1
  claim @rules().returns((old self).snapshot(), value, @snapshot()) and @has_same_course(old self)

  @stack.frames.clear()
  @state = :finished(value)
}
