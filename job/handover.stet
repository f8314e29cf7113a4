// Hands a job over to compiled code and takes it back, and records the instructions in between.

part of job

// Runs compiled code wherever there's some, and otherwise interprets one instruction at a time and
// records it. Returns when the job stops, or should be left to the interpreter.
fn Job.hurry<E>(edit self, edit steps: Size, host: fn(HostFunction, [Int]) -> Reply fails E)
    fails E | ForeignErrorKind {
  proved require @state is :running
  claim steps <= old steps and @follows(old self, old steps - steps)

  proof reference.starts(@rules(), @stage())
  var node = @visit() else return
  while steps > 0 and not @accelerator.next_turn(steps).is_rest {
    proof reference.carries_on(@rules(), (old self).stage(), old steps - steps, @stage())
    node = @hurry_once(node, edit steps, host) else return
  }
}

// Runs the plan if it can start here, and then one more instruction. Returns the node after that.
fn Job.hurry_once<E>(
  edit self,
  start: NodeId,
  edit steps: Size,
  host: fn(HostFunction, [Int]) -> Reply fails E,
) -> NodeId? fails E | ForeignErrorKind {
  proved require @is_at(start), steps > 0
  claim steps <= old steps and @follows(old self, old steps - steps)
  claim if succeeds and result is some(node) { @is_at(node) }

  proof reference.starts(@rules(), @stage())
  var node = start, numbers = @numbers(), host_error: Fault? = none
  if @accelerator.enter(node, numbers, steps, proof_only(@stage())) {
    host_error = @accelerator.run(host) catch failure {
      _ = @leave_plan(edit steps, proof_only(none))
      fail failure
    }

    (node, numbers) = @leave_plan(edit steps, proof_only(host_error))
  }

  // The interpreter runs the instruction that compiled code stopped at, unless that has already
  // called the host.
  spec before = if host_error is none { @stage() } else { @before_call() }
  proof reference.carries_on(@rules(), (old self).stage(), old steps - steps, before)
  var one: Size = 1
  if host_error is some(fault) { @raise_for_host(fault) } else { @advance(edit one, host) }
  proof reference.is_one_step(@rules(), before, @stage())

  steps -= 1
  if @state is not :running { return none }
  next = try @visit()
  spec seen = Move { before, after: @stage() }
  @accelerator.record(@program, @max_depth, node, numbers, next, proof_only(seen))
  next
}

// Finishes a host call that compiled code has made.
fn Job.raise_for_host(edit self, fault: Fault) fails ForeignErrorKind {
  proved require @state is :running
  proved require @calls.last() is some(call)
    and @rules().is_next_call(@snapshot(), call)
    and call.reply == :error(fault.kind, fault.detail)
  claim succeeds == @program.has_kind(fault.kind)
  claim if succeeds {
    @rules().is_step((old self).before_call(), @stage()) and @has_same_course(old self)
  } else {
    @stage() == (old self).before_call() and @is_same_run(old self)
  }

  checked = interpreter.host_fault(@program, fault.kind, fault.detail, edit @calls)
  @stack.top().next += 1
  @raise(checked)
}

// Rebuilds the frames and registers that compiled code did without, and takes from `steps` the
// instructions that it ran. Returns the job's node and numbers.
fn Job.leave_plan(
  edit self,
  edit steps: Size,
  host_error: ProofOnly<Fault?>,
) -> (NodeId, List<Int>) {
  proved require @state is :running
  proved require @accelerator.plan is some(plan)
    and plan.has_stopped(host_error)
    and plan.trip().steps == steps
  claim @is_at(result.0) and result.1 == @snapshot().globals + @snapshot().values
  claim 0 < steps <= old steps and @rules() == (old self).rules()
  claim old @accelerator.plan is some(plan)
    and @rules().leads_up_to(plan.trip().start, old steps - steps, @stage(), host_error)

  Stop { node, numbers, steps_left, calls } = @accelerator.leave(steps, host_error)
  (steps, @calls) = (steps_left, calls)
  @accelerator.graph.position(node)
    .restore(@program, numbers, edit @stack, edit @globals, edit @inquiries)
  (node, numbers)
}

fn Job.visit(edit self) -> NodeId? {
  proved require @state is :running
  claim identical(self, Job { ..old self, accelerator: @accelerator })
  claim if result is some(node) {
    @is_at(node) and @accelerator.graph.extends(old @accelerator.graph)
  }

  @accelerator.visit(@program, @stack, @inquiries)
}

fn Job.numbers(self) -> List<Int> { position.numbers_of(@program, @stack, @globals) }
