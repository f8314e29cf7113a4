// What the tests in job/ and hot/ share, which needs a job's private fields.

import random
import ./hot/accelerator { never_compile, watch_now }
import ./hot/graph { Graph }
import ./hot/position { Position }
import ./tests/loops
import ./tests/model
import ./tests/samples { Sample }
import ./tests/tangles

// A node of a graph, and a job's numbers while it was there.
pub data Visit { node: NodeId, numbers: List<Int> }

// Returns none if the job has paused or ended.
pub fn visit_of(job: Job, edit steps: Graph) -> Visit? {
  if job.state is not :running { return none }
  Visit { node: steps.visit(job.program, job.position()), numbers: job.numbers() }
}

pub fn stage_of(job: Job) -> ProofOnly<Stage> { proof_only(job.stage()) }

pub fn program_of(job: Job) -> read Program { job.program }

pub fn accelerator_of(job: Job) -> edit Accelerator { job.accelerator }

fn Job.position(self) -> Position { Position(@stack, @inquiries) }

// Keeps a job from resting, and every so often gives it a new plan that starts wherever it is.
fn Job.spur(edit self, edit rng: random.Rng) {
  watch_now(edit self)
  if @state is :running and rng.chance(0.1) and @visit() is some(node) {
    @accelerator.compile(node, @numbers())
  }
}

// The module of tests/ that writes a random job.
type Family = loops | tangles

// Runs a job in 40 slices with its loops compiled, and calls `prepare` before each, with a second
// build of its program. The first `short_slices` have only a few instructions.
//
// Unlike the interpreter, the model shares no code with the compiler, or with the builder.
fn compare_with_model(
  seed: Int,
  family: Family,
  short_slices: Int = 0,
  prepare: fn(edit Job, VerifiedProgram, edit random.Rng) fails RestoreError,
) {
  var rng = random.new(seed)
  script = match family {
    :loops => loops.script(seed)
    :tangles => tangles.generate(edit rng)
  }

  slices = List.filled_by(40, at => rng.between(1, if at < short_slices { 5 } else { 600 }))
  expected = model.observe(script, loops.host(seed), slices)

  var sample = Sample(script, loops.host(seed))
  rebuilt = Sample(script, loops.host(seed)).program
  log = sample.observe(slices, (edit job) => {
    prepare(edit job, rebuilt, edit rng)
    job.spur(edit rng)
  })

  expect log == expected.log
  expect not sample.job.accelerator.has_rejected
}
