// Saves, restores and forges random jobs, with their loops compiled. tests/saving.tests has the
// plain cases.

import random
import ../builder { Builder }
import ../tests/helpers { no_host }
import ../tests/loops
import ../tests/outside { number_from }
import ../tests/samples { Sample }
import ../hot/accelerator { never_compile }

test "a job that's restored again and again agrees with the model, which never is" (seed: Int) {
  compare_with_model(seed, each(Family.all), short_slices: 20, (edit job, rebuilt, edit rng) => {
    if rng.chance(0.5) { job = Job.restore(rebuilt, job.save()).job }
  })
}

test "a save's bytes don't depend on compiled loops or earlier restores" {
  set_time_limit(120s)
  var with_plans = 0, in_handlers = 0
  for seed in 0..100 {
    var fast = loops.generate(seed), rng = random.new(seed)
    var plain = copy fast
    never_compile(edit plain.job)
    for _ in 0..60 {
      fast.job.spur(edit rng)
      steps: Size = rng.between(1, 600)
      expect fast.run_for(steps) == plain.run_for(steps)
      save = fast.job.save()
      expect save == plain.job.save()
      with_plans += Int(fast.job.accelerator.plan is not none)
      in_handlers += Int(fast.job.inquiries.size > 1)
      if rng.chance(0.1) { fast.job = Job.restore(fast.program, save).job }
    }
  }

  expect with_plans > 1000 and in_handlers > 10
}

test "a restored job's loop is compiled again" {
  var builder = Builder()
  main = builder.function("main", [], (edit f) => {
    pass = f.register("pass")
    f.repeat_while(pass, :at_least, 0, (edit inner) => inner.compute(pass, pass, :add, 1))
  })

  var job = Job(builder.build(main))
  for _ in 0..2 {
    expect job.run_for(1_000_000, no_host) is none
    expect job.accelerator.plan is not none
    job = Job.restore(builder.build(main), job.save()).job
  }
}

// Changes one thing in a save, mostly to something that a real job might have.
fn tamper(edit save: Save, program: Program, edit rng: random.Rng) {
  (number, kind) = (number_from(rng.below(1000)), ErrorKind { code: u32(rng.below(6)) })
  edit job = save.job
  match rng.below(8) {
    0 => save.max_depth = rng.between(1, 10)
    1 => save.pause_count = u64.wrap(number)
    2 => job.state =
      [State.running, :paused(Fault { kind, detail: number }), :finished(0)][rng.below(3)]
    3 => for edit value in job.values {
      if rng.chance(0.3) { value = number }
    }
    4 => if not job.frames.is_empty() {
      edit frame = job.frames[rng.below(job.frames.size)]
      routine = program.routines[frame.routine]
      frame.next = u32(rng.between(routine.entry, routine.end))
    }
    5 => if job.frames.pop() is some(top) {
      is_handler = job.inquiries.last()?.depth == job.frames.size
      if is_handler { _ = job.inquiries.pop() }
      job.values.truncate(max(top.base - Int(is_handler), 0))
    }
    else => if not job.inquiries.is_empty() {
      edit inquiry = job.inquiries[rng.below(job.inquiries.size)]
      match rng.below(3) {
        0 => inquiry.kind = kind
        1 => inquiry.depth = rng.below(8)
        else => inquiry.place = Place { frame: rng.below(4), scope: rng.below(4) }
      }
    }
  }
}

// Returns whether the save is accepted. If it is, its job runs the same with compiled loops as
// without, and never gets anywhere that restoring would refuse.
fn try_forgery(sample: Sample, forged: [u8], edit rng: random.Rng) -> Bool {
  restored = Job.restore(sample.program, forged) catch _ { return false }
  var fast = Sample { ..sample, job: restored.job }
  var plain = copy fast
  for _ in 0..10 {
    fast.job.spur(edit rng)
    steps: Size = rng.between(1, 600)
    expect fast.run_for(steps) == plain.run_for(steps)
    plain.job = Job.restore(plain.program, plain.job.save()).job
    expect fast.job.save() == plain.job.save()
  }

  true
}

// Forges saves of one job, by their fields or else by their bytes. Returns how many were accepted.
fn try_forgeries(seed: Int, count: Int, by_fields: Bool) -> Int {
  var sample = loops.generate(seed), rng = random.new(seed), accepted = 0
  for _ in 0..count {
    _ = sample.run_for(rng.between(1, 100))
    real = sample.job.save()
    forged = if by_fields {
      var save = saves.read(sample.job.program, real)
      for _ in 0..rng.between(1, 3) { tamper(edit save, sample.job.program, edit rng) }
      saves.write(save)
    } else {
      var contents = copy envelope.open(real)
      contents[rng.below(contents.size)] = u8(rng.below(256))
      envelope.seal(contents)
    }

    accepted += Int(forged != real and try_forgery(sample, forged, edit rng))
  }

  accepted
}

test "a forged save is refused, or gives a job that runs soundly" (seed: Int) {
  _ = try_forgeries(seed, 5, by_fields: each(false, true))
}

test "many forged saves are accepted and run soundly, and many are refused" {
  set_time_limit(120s)
  by_fields = each(false, true)
  var accepted = 0
  for seed in 0..100 { accepted += try_forgeries(seed, 20, by_fields) }
  expect 200 < accepted < 1500
}
