// One run of a program, which can pause at an error.

part job/recovery, job/pauses
part proofs/hosts, proofs/job, proofs/round_trip, proofs/saving

import ./bytecode {
  ErrorKind, Fault, Global, HostFunction, Program, Restart, RestartScope, VerifiedProgram,
}
import ./envelope { RestoreError }
import ./handlers { Inquiry, Search }
import ./hot/accelerator { Accelerator }
import ./hot/graph { Move, NodeId }
import ./hot/plan { Stop }
import ./hot/position { Position }
import ./interpreter { Calls, ForeignErrorKind, Reply }
import ./offers { Scene }
import ./reference { Rules, Snapshot, Stage }
import ./report { Offer, Pause, PauseId }
import ./saves { Save }
import ./stack { Frame, Place, Stack }

pub type Job {
  program: Program,
  pub readonly max_depth: Depth,
  stack: Stack,
  globals: List<Int>,
  // The errors that handlers are running for, with the earliest first.
  inquiries: List<Inquiry> = [],
  state: State,
  // This wraps, since a save can hold any count. It's only used to tell pauses apart.
  pause_count: u64 = 0,
  accelerator: Accelerator,
  calls: Calls = proof_only([]),
}
  // No handler is ever asked while it's running, so none receives an error that it raised.
  claim every later, inquiry in @inquiries {
    every earlier in 0..later { @inquiries[earlier].handler != inquiry.handler }
  }
  claim @program.is_valid()
  claim @stack.fits(@program) and @globals.size == @program.global_names.size
  claim @stack.frames.is_empty() == (@state is :finished(_))
  claim handlers.are_running(@program, @stack.frames, @inquiries)
  claim if @state is :paused(fault) { @program.has_kind(fault.kind) }
  // So those hold wherever compiled code may leave the job.
  claim @accelerator.graph.rules == Rules { program: @program, max_depth: @max_depth }

internal type State = running | paused(Fault) | finished(Int)

// A number of calls that are in progress at once.
pub type Depth = Int where 1 <= it <= 1 << 32

pub type Outcome = finished(Int) | paused(Pause)

// Why a choice wasn't accepted.
pub type Refusal = not_paused | not_offered | needs_value | takes_no_value

Refusal is Shown {
  fn text(self) -> Text {
    match self {
      :not_paused => "the job isn't paused"
      :not_offered => "that isn't one of this pause's options"
      :needs_value => "that restart needs a value"
      :takes_no_value => "that restart doesn't take a value"
    }
  }
}

pub data WrongArgumentCount { expected: Int, given: Int }

WrongArgumentCount is Shown {
  fn text(self) -> Text {
    "the job takes {@expected.with_noun("argument")}, not {@given}"
  }
}

// A global that the job's program doesn't have.
pub data ForeignGlobal {}

ForeignGlobal is Shown {
  fn text(self) -> Text { "that global is from another builder" }
}

// A job that was saved, and the note that its host put in.
pub data Restored { job: Job, note: List<u8> }

// Makes a job that will call the program's main function. Nothing runs until `run`. A call
// past `max_depth` raises `too_deep`, so a runaway recursion pauses before it fills the memory. A
// handler gets that many again, so it can still run then.
pub fn Job.new(
  take verified: VerifiedProgram,
  arguments: [Int] = [],
  max_depth: Depth = 10_000,
) -> Job fails WrongArgumentCount {
  claim never panics
  claim if succeeds { result.is_new(arguments) and result.max_depth == max_depth }

  program = verified.into_program()
  main = program.routines[program.main]
  if arguments.size != main.parameter_count {
    fail WrongArgumentCount { expected: main.parameter_count, given: arguments.size }
  }

  var stack = Stack {}
  stack.push(program, program.main, 0)
  stack.values[..arguments.size].copy_from(arguments)
  globals = List.filled(program.global_names.size, 0)
  accelerator = Accelerator(proof_only(Rules { program, max_depth }))
  Job { program, max_depth, stack, globals, state: :running, accelerator }
}

// Runs until the job finishes or pauses. If it already has, this says so again and runs nothing.
//
// `host` answers the job's calls of host functions. If it fails, so does this, and the next run
// makes that call again. The same goes if it replies with an error kind that the program doesn't
// have, and the failure is then ForeignErrorKind.
pub fn Job.run<E>(edit self, host: fn(HostFunction, [Int]) -> Reply fails E) -> Outcome
    fails E | ForeignErrorKind {
  claim if succeeds {
    match result {
      :finished(value) => @state == :finished(value)
      :paused(pause) => @is_shown_by(pause)
    }
  }

  claim @has_followed(old self)

  proof reference.reaches_itself(@rules(), @stage())
  loop {
    proof reference.extends(@rules(), (old self).stage(), @stage())
    if @run_for(1 << 56, host) is some(outcome) { return outcome }
  }
}

// Like `run`, but returns none if the job is still going after this many instructions. Run it again
// to carry on. Use this to report progress, to share a thread, or to give up on an endless loop.
//
// A negative number is taken as 0, and one above 2^56 as 2^56.
pub fn Job.run_for<E>(
  edit self,
  steps: Int,
  host: fn(HostFunction, [Int]) -> Reply fails E,
) -> Outcome? fails E | ForeignErrorKind {
  claim if succeeds {
    match result {
      none => @state is :running
      some(:finished(value)) => @state == :finished(value)
      some(:paused(pause)) => @is_shown_by(pause)
    }
  }

  // Whether or not its loops are compiled, the job does what the reference says, and runs all of
  // these instructions unless it stops or fails.
  spec due = min(max(steps, 0), 1 << 56)
  claim any count in 0..=due {
    @follows(old self, count) and (count == due or fails or @state is not :running)
  }

  // A job that's waiting goes on waiting, as it was, and so does one that's given no instructions.
  claim if old @state is not :running or steps <= 0 { succeeds and identical(self, old self) }

  var steps_left: Size = steps.clamp(0, 1 << 56)
  proof reference.starts(@rules(), @stage())
  while @state is :running and steps_left > 0 {
    // Each instruction is counted once, whoever runs it.
    invariant steps_left <= due and @follows(old self, due - steps_left)

    proof reference.carries_on(@rules(), (old self).stage(), due - steps_left, @stage())
    resting = @accelerator.resting_steps(steps_left)
    if resting == 0 {
      @hurry(edit steps_left, host) catch failure {
        @accelerator.note_failure()
        fail failure
      }

      continue
    }

    var unused: Size = resting
    @advance(edit unused, host) catch failure {
      @accelerator.note_rested(resting - unused)
      fail failure
    }

    @accelerator.note_rested(resting - unused)
    steps_left -= resting - unused
  }

  match @state {
    :running => none
    :paused(fault) => Outcome.paused(@describe(fault))
    :finished(value) => Outcome.finished(value)
  }
}

// Ends a pause by one of its options, so that the next run carries on from that restart. An offer
// from an earlier pause is refused, since it was made about another error. So is another job's,
// unless that job shows the very same errors, calls and values.
pub fn Job.choose(edit self, offer: Offer, value: Int? = none) fails Refusal {
  claim never panics
  claim succeeds == (old self).accepts(offer, value)
  claim if succeeds {
    @state is :running and @has_restarted(old self, offer.place, value)
  } else {
    identical(self, old self)
  }

  // The same job goes on, and its next pause will have a new number.
  claim if succeeds {
    @rules() == (old self).rules() and @choice_count() == (old self).choice_count() +% 1
  }

  :paused(fault) = @state else fail Refusal.not_paused
  scene = @scene(fault, @stack.frames.size)
  if offer.pause != @pause_id(fault) or not scene.is_option(offer.place, @inquiries) {
    fail Refusal.not_offered
  }

  scope = @restart_scope(offer.place)
  if scope.restart != offer.restart or @program.restarts[scope.restart.number].name != offer.name {
    fail Refusal.not_offered
  }

  if scope.into is not none and value is none { fail Refusal.needs_value }
  if scope.into is none and value is not none { fail Refusal.takes_no_value }

  @restart_at(offer.place, value)
  @state = :running
}

pub fn Job.global(self, global: Global) -> Int fails ForeignGlobal {
  claim never panics
  claim succeeds == (global.number < @program.global_names.size)

  @globals.get(global.number) else fail ForeignGlobal {}
}

// Returns bytes from which `restore` can make this job again, in any process. `note` is for the
// host's own state, such as its place in a feed.
pub fn Job.save(self, note: [u8] = []) -> List<u8> {
  claim never panics

  saves.write(Save {
    program_hash: @program.hash(),
    max_depth: @max_depth,
    pause_count: @pause_count,
    job: Snapshot {
      frames: @stack.frames,
      values: @stack.values[..@stack.end(@program)],
      globals: @globals,
      inquiries: @inquiries,
      state: @state,
    },
    note,
  })
}

// Makes a job that goes on as the saved one would have. Its program has to be built again by the
// same calls. Nothing runs until `run`, which makes again any host calls that came after the save.
pub fn Job.restore(take verified: VerifiedProgram, saved: [u8]) -> Restored fails RestoreError {
  // Whatever the bytes are, a job that comes from them also has all of a Job's own claims.
  claim never panics
  claim terminates
  claim if succeeds { result.job.is_orderly() }

  program = verified.into_program()
  Save { max_depth, pause_count, job: snapshot, note, .. } = saves.read(program, saved)
  Snapshot { frames, values, globals, inquiries, state } = take snapshot
  stack = Stack { frames, values }
  accelerator = Accelerator(proof_only(Rules { program, max_depth }))
  Restored {
    job: Job { program, max_depth, stack, globals, inquiries, state, pause_count, accelerator },
    note,
  }
}

// Runs compiled code wherever there's some, and otherwise interprets one instruction at a time and
// records it. Returns when the job stops, or should be left to the interpreter.
fn Job.hurry<E>(edit self, edit steps: Size, host: fn(HostFunction, [Int]) -> Reply fails E)
    fails E | ForeignErrorKind {
  proved require @state is :running
  claim steps <= old steps and @follows(old self, old steps - steps)

  proof reference.starts(@rules(), @stage())
  var node = @visit() else return
  while steps > 0 and @accelerator.resting_steps(steps) == 0 {
    proof reference.carries_on(@rules(), (old self).stage(), old steps - steps, @stage())
    node = @hurry_once(node, edit steps, host) else return
  }
}

// Runs the plan if it can start here, and then one more instruction. Returns the node after that.
fn Job.hurry_once<E>(
  edit self,
  start: NodeId,
  edit steps: Size,
  host: fn(HostFunction, [Int]) -> Reply fails E,
) -> NodeId? fails E | ForeignErrorKind {
  proved require @is_at(start), steps > 0
  claim steps <= old steps and @follows(old self, old steps - steps)
  claim if succeeds and result is some(node) { @is_at(node) }

  proof reference.starts(@rules(), @stage())
  var node = start, numbers = @numbers(), host_error: Fault? = none
  if @accelerator.enter(node, numbers, steps, proof_only(@stage())) {
    host_error = @accelerator.run(host) catch failure {
      _ = @leave_plan(edit steps, proof_only(none))
      fail failure
    }

    (node, numbers) = @leave_plan(edit steps, proof_only(host_error))
  }

  // The interpreter runs the instruction that compiled code stopped at, unless that has already
  // called the host.
  spec before = if host_error is none { @stage() } else { @before_call() }
  proof reference.carries_on(@rules(), (old self).stage(), old steps - steps, before)
  var one: Size = 1
  if host_error is some(fault) { @raise_for_host(fault) } else { @advance(edit one, host) }
  proof reference.is_one_step(@rules(), before, @stage())

  steps -= 1
  if @state is not :running { return none }
  next = try @visit()
  spec seen = Move { before, after: @stage() }
  @accelerator.record(@program, @max_depth, node, numbers, next, proof_only(seen))
  next
}

// Finishes a host call that compiled code has made.
fn Job.raise_for_host(edit self, fault: Fault) fails ForeignErrorKind {
  proved require @state is :running
  proved require @calls.last() is some(call)
    and @rules().is_next_call(@snapshot(), call)
    and call.reply == :error(fault.kind, fault.detail)
  claim succeeds == @program.has_kind(fault.kind)
  claim if succeeds {
    @rules().is_step((old self).before_call(), @stage()) and @has_same_course(old self)
  } else {
    @stage() == (old self).before_call() and @is_same_run(old self)
  }

  checked = interpreter.host_fault(@program, fault.kind, fault.detail, edit @calls)
  @stack.top().next += 1
  @raise(checked)
}

// Rebuilds the frames and registers that compiled code did without, and takes from `steps` the
// instructions that it ran. Returns the job's node and numbers.
fn Job.leave_plan(
  edit self,
  edit steps: Size,
  host_error: ProofOnly<Fault?>,
) -> (NodeId, List<Int>) {
  proved require @state is :running
  proved require @accelerator.plan is some(plan)
    and plan.has_stopped(host_error)
    and plan.trip().steps == steps
  claim @is_at(result.0) and result.1 == @snapshot().globals + @snapshot().values
  claim 0 < steps <= old steps and @rules() == (old self).rules()
  claim old @accelerator.plan is some(plan)
    and @rules().leads_up_to(plan.trip().start, old steps - steps, @stage(), host_error)

  Stop { node, numbers, steps_left, calls } = @accelerator.leave(steps, host_error)
  (steps, @calls) = (steps_left, calls)
  @accelerator.graph.position(node)
    .restore(@program, numbers, edit @stack, edit @globals, edit @inquiries)
  (node, numbers)
}

fn Job.visit(edit self) -> NodeId? {
  proved require @state is :running
  claim identical(self, Job { ..old self, accelerator: @accelerator })
  claim if result is some(node) {
    @is_at(node) and @accelerator.graph.extends(old @accelerator.graph)
  }

  @accelerator.visit(@program, @stack, @inquiries)
}

fn Job.numbers(self) -> List<Int> { position.numbers_of(@program, @stack, @globals) }

// Interprets until there's an error, a choice or the end of a handler or the job, and deals with
// it.
fn Job.advance<E>(edit self, edit steps: Size, host: fn(HostFunction, [Int]) -> Reply fails E)
    fails E | ForeignErrorKind {
  proved require @state is :running
  claim steps <= old steps and @follows(old self, old steps - steps)
  claim if succeeds { steps < old steps or steps == 0 } else { steps > 0 }
  claim identical(@accelerator, old @accelerator)

  // Each of those is dealt with, and nothing else is taken for one.
  claim after interpreter.execute returned :raised(fault) { Job.raise(fault: fault) called }
  claim after interpreter.execute returned :chose(restart, value) {
    Job.choose_for_handler(restart: restart, value: value) called
  }

  claim after interpreter.execute returned :returned(value) {
    Job.decline called or Job.finish(value: value) called
  }

  claim before Job.raise { last interpreter.execute returned :raised(_) }
  claim before Job.choose_for_handler { last interpreter.execute returned :chose(_, _) }
  claim before Job.decline { last interpreter.execute returned :returned(_) }
  claim Job.ask_next_handler.calls.size <= 1

  // Unless it chooses a restart, a handler leaves the frames under it and their registers alone.
  claim if (old @inquiries).last() is some(running) {
    Job.choose_for_handler called or @stack.has_kept(@program, old @stack, running.depth)
  }

  stop = interpreter.execute(
    @program,
    edit @stack,
    edit @globals,
    edit steps,
    @inquiries,
    @max_depth,
    edit @calls,
    host,
  )

  spec stopped = @stage()
  match stop {
    :raised(fault) => @raise(fault)
    :chose(restart, value) => @choose_for_handler(restart, value)
    :returned(value) => if @inquiries.is_empty() { @finish(value) } else { @decline() }
    :out_of_steps => {}
  }

  // Without this, the proof takes a long search, which for some hosts finds nothing.
  proof interpreter.is_settled(
    @rules(),
    (old self).stage(),
    old steps - steps,
    stopped,
    stop,
    @stage(),
  )
}

fn Job.finish(edit self, value: Int) {
  // Only the main function's return ends the job.
  proved require @state is :running, @stack.frames.size == 1
  claim @rules().returns((old self).snapshot(), value, @snapshot()) and @has_same_course(old self)

  @stack.frames.clear()
  @state = :finished(value)
}
