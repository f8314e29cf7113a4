// One run of a program, which can pause at an error.
//
// This file has the type, and the calls that start a job, run it and end a pause. The rest is in
// job/. Start with recovery.stet there, which asks handlers and takes restarts.

part job/recovery, job/pauses, job/running, job/handover, job/saving
part proofs/hosts, proofs/job, proofs/saving

import ./bytecode {
  ErrorKind, Fault, Global, HostFunction, Program, Restart, RestartScope, VerifiedProgram,
}
import ./envelope { RestoreError }
import ./handlers { Inquiry, Search }
import ./hot/accelerator { Accelerator }
import ./hot/graph { Move, NodeId }
import ./hot/plan { Stop }
import ./hot/position
import ./interpreter { Calls, ForeignErrorKind, Reply }
import ./offers { Scene }
import ./reference { Rules, Snapshot, Stage }
import ./report { Offer, Pause, PauseId }
import ./saves { Save, SavedJob }
import ./stack { Frame, Place, Stack }

pub type Job {
  program: Program,
  pub readonly max_depth: Depth,
  stack: Stack,
  globals: List<Int>,
  // The errors that handlers are running for, with the earliest first.
  inquiries: List<Inquiry> = [],
  state: State,
  // This wraps, since a save can hold any count. It's only used to tell pauses apart.
  pause_count: u64 = 0,
  accelerator: Accelerator,
  calls: Calls = proof_only([]),
}
  // No handler is ever asked while it's running, so none receives an error that it raised.
  claim every later, inquiry in @inquiries {
    every earlier in 0..later { @inquiries[earlier].handler != inquiry.handler }
  }
  claim @program.is_valid()
  claim @stack.fits(@program) and @globals.size == @program.global_names.size
  claim @stack.frames.is_empty() == (@state is :finished(_))
  claim handlers.are_running(@program, @stack.frames, @inquiries)
  claim if @state is :paused(fault) { @program.has_kind(fault.kind) }
  // So those hold wherever compiled code may leave the job.
  claim @accelerator.graph.rules == Rules { program: @program, max_depth: @max_depth }

// Saves hold this type, so an edit to it changes their format (saves.stet).
internal type State = running | paused(Fault) | finished(Int)

// A number of calls that are in progress at once.
//
// Saves hold this type, so an edit to it changes their format (saves.stet).
pub type Depth = Int where 1 <= it <= 1 << 32

// The most instructions that one `run_for` runs, which is as many as a Size can count.
const max_steps = 1 << 56

pub type Outcome = finished(Int) | paused(Pause)

// Why a choice wasn't accepted.
pub type Refusal = not_paused | not_offered | needs_value | takes_no_value

Refusal is Shown {
  fn text(self) -> Text {
    match self {
      :not_paused => "the job isn't paused"
      :not_offered => "that isn't one of this pause's options"
      :needs_value => "that restart needs a value"
      :takes_no_value => "that restart doesn't take a value"
    }
  }
}

pub data WrongArgumentCount { expected: Int, given: Int }

WrongArgumentCount is Shown {
  fn text(self) -> Text {
    "the job takes {@expected.with_noun("argument")}, not {@given}"
  }
}

// A global that the job's program doesn't have.
pub data ForeignGlobal {}

ForeignGlobal is Shown {
  fn text(self) -> Text { "that global is from another builder" }
}

// Makes a job that will call the program's main function. Nothing runs until `run`. A call
// past `max_depth` raises `too_deep`, so a runaway recursion pauses before it fills the memory. A
// handler gets that many again, so it can still run then.
pub fn Job.new(
  take verified: VerifiedProgram,
  arguments: [Int] = [],
  max_depth: Depth = 10_000,
) -> Job fails WrongArgumentCount {
  claim never panics
  claim if succeeds { result.is_new(arguments) and result.max_depth == max_depth }

  program = verified.into_program()
  main = program.routines[program.main]
  if arguments.size != main.parameter_count {
    fail WrongArgumentCount { expected: main.parameter_count, given: arguments.size }
  }

  var stack = Stack {}
  stack.push(program, program.main, 0)
  stack.values[..arguments.size].copy_from(arguments)
  globals = List.filled(program.global_names.size, 0)
  accelerator = Accelerator(proof_only(Rules { program, max_depth }))
  Job { program, max_depth, stack, globals, state: :running, accelerator }
}

// Runs until the job finishes or pauses. If it already has, this says so again and runs nothing.
//
// `host` answers the job's calls of host functions. If it fails, so does this, and the next run
// makes that call again. The same goes if it replies with an error kind that the program doesn't
// have, and the failure is then ForeignErrorKind.
pub fn Job.run<E>(edit self, host: fn(HostFunction, [Int]) -> Reply fails E) -> Outcome
    fails E | ForeignErrorKind {
  claim if succeeds {
    match result {
      :finished(value) => @state == :finished(value)
      :paused(pause) => @is_shown_by(pause)
    }
  }

  claim @has_followed(old self)

  proof reference.reaches_itself(@rules(), @stage())
  loop {
    proof reference.extends(@rules(), (old self).stage(), @stage())
    if @run_for(max_steps, host) is some(outcome) { return outcome }
  }
}

// Like `run`, but returns none if the job is still going after this many instructions. Run it again
// to carry on. Use this to report progress, to share a thread, or to give up on an endless loop.
//
// A negative number is taken as 0, and one above 2^56 as 2^56.
pub fn Job.run_for<E>(
  edit self,
  steps: Int,
  host: fn(HostFunction, [Int]) -> Reply fails E,
) -> Outcome? fails E | ForeignErrorKind {
  claim if succeeds {
    match result {
      none => @state is :running
      some(:finished(value)) => @state == :finished(value)
      some(:paused(pause)) => @is_shown_by(pause)
    }
  }

  // Whether or not its loops are compiled, the job does what the reference says, and runs all of
  // these instructions unless it stops or fails.
  spec due = min(max(steps, 0), 1 << 56)
  claim any count in 0..=due {
    @follows(old self, count) and (count == due or fails or @state is not :running)
  }

  // A job that's waiting goes on waiting, as it was, and so does one that's given no instructions.
  claim if old @state is not :running or steps <= 0 { succeeds and identical(self, old self) }

  var steps_left: Size = steps.clamp(0, max_steps)
  proof reference.starts(@rules(), @stage())
  while @state is :running and steps_left > 0 {
    // Each instruction is counted once, whoever runs it.
    invariant steps_left <= due and @follows(old self, due - steps_left)

    proof reference.carries_on(@rules(), (old self).stage(), due - steps_left, @stage())
    @take_turn(edit steps_left, host)
  }

  match @state {
    :running => none
    :paused(fault) => Outcome.paused(@describe(fault))
    :finished(value) => Outcome.finished(value)
  }
}

// Ends a pause by one of its options, so that the next run carries on from that restart. An offer
// from an earlier pause is refused, since it was made about another error. So is another job's,
// unless that job shows the very same errors, calls and values.
pub fn Job.choose(edit self, offer: Offer, value: Int? = none) fails Refusal {
  claim never panics
  claim succeeds == (old self).accepts(offer, value)
  claim if succeeds {
    @state is :running and @has_restarted(old self, offer.place, value)
  } else {
    identical(self, old self)
  }

  // The same job goes on, and its next pause will have a new number.
  claim if succeeds {
    @rules() == (old self).rules() and @choice_count() == (old self).choice_count() +% 1
  }

  :paused(fault) = @state else fail Refusal.not_paused
  scene = @scene(fault, @stack.frames.size)
  if offer.pause != @pause_id(fault) or not scene.is_option(offer.place, @inquiries) {
    fail Refusal.not_offered
  }

  scope = @restart_scope(offer.place)
  if scope.restart != offer.restart or @program.restarts[scope.restart.number].name != offer.name {
    fail Refusal.not_offered
  }

  if scope.into is not none and value is none { fail Refusal.needs_value }
  if scope.into is none and value is not none { fail Refusal.takes_no_value }

  @restart_at(offer.place, value)
  @state = :running
}

pub fn Job.global(self, global: Global) -> Int fails ForeignGlobal {
  claim never panics
  claim succeeds == (global.number < @program.global_names.size)

  @globals.get(global.number) else fail ForeignGlobal {}
}
