// Saves and restores jobs with very deep stacks, and allows a second for each.

import restarts { Builder, Job, Pause, Program }

fn endless() -> Program {
  var builder = Builder()
  descend = builder.declare("descend", [])
  builder.define(descend, (edit f) => f.call(f.register("below"), descend))
  builder.build(descend)
}

// Each handler sets up the next, and fails.
fn failing_handlers(count: Int) -> Program {
  var builder = Builder()
  failure = builder.error_kind("failure")
  var next = builder.handler("last", [], (edit f, error) => f.raise(failure, error.detail))
  for _ in 1..count {
    next = builder.handler("handler", [], (edit f, error) => {
      f.with_handler(next, (edit inner) => inner.raise(failure, error.detail))
    })
  }

  main = builder.function("main", [], (edit f) => {
    f.with_handler(next, (edit inner) => inner.raise(failure, inner.register("zero")))
  })

  builder.build(main)
}

fn run_to_pause(edit job: Job) -> Pause {
  :paused(pause) = job.run((_, _) => panic("no host")) else panic("the job should have paused")
  pause
}

fn check_round_trip(program: Program, job: Job, pause: Pause) {
  start = Clock.monotonic()
  save = job.save()
  middle = Clock.monotonic()
  var restored = Job.restore(program, save).job
  (saving, restoring) = (middle - start, Clock.monotonic() - middle)

  Console.print(
    "{pause.frames.size} frames: {saving} to save {save.size} bytes, {restoring} to restore"
  )
  if max(saving, restoring) >= 1s { panic("that's too slow") }
  if run_to_pause(edit restored) != pause { panic("the pause has changed") }
}

fn main() {
  var deep = Job.restore(endless(), Job(endless(), max_depth: 1_000_000).save()).job
  too_deep = run_to_pause(edit deep)
  if "{too_deep.error}" != "calls too deep (1000000)" { panic("the limit on depth was lost") }
  if too_deep.frames.size != 1_000_000 { panic("a frame was lost") }
  check_round_trip(endless(), deep, too_deep)

  program = failing_handlers(100_000)
  var nested = Job(program)
  failed = run_to_pause(edit nested)
  if failed.while_handling.size != 100_000 { panic("a handler isn't running") }
  check_round_trip(program, nested, failed)
}
