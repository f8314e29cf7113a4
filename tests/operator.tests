import restarts { Builder, ErrorKind, Job, Offer, Outcome, Pause, Refusal }
import ./helpers { no_host, run_to_pause }

data Report { job: Job, malformed: ErrorKind }

// A job that adds up `count` records, which it gets from the host.
fn report(count: Int) -> Report {
  var builder = Builder()
  malformed = builder.error_kind("malformed")
  (skip, retry) = (builder.restart("skip"), builder.restart("retry"))
  use_value = builder.restart("use value", takes_value: true)
  fetch = builder.host_function("fetch", 1)

  parse = builder.function("parse", ["number"], (edit f) => {
    (amount, again) = (f.register("amount"), f.label())
    f.place(again)
    f.with_restart(use_value, into: amount, (edit outer) => {
      outer.with_restart(retry, resume_at: again, (edit inner) => inner.call_host(amount, fetch, [
        inner.parameter(0),
      ]))
    })

    f.return_value(amount)
  })

  main = builder.function("main", ["count"], (edit f) => {
    (number, amount, total) = (f.register("number"), f.register("amount"), f.register("total"))
    f.repeat_while(number, :less, f.parameter(0), (edit pass) => {
      pass.with_restart(skip, (edit record) => {
        record.call(amount, parse, [number])
        record.compute(total, total, :add, amount)
      })

      pass.compute(number, number, :add, 1)
    })

    f.return_value(total)
  })

  Report { job: Job(builder.build(main), [count]), malformed }
}

// Each record is worth 10, unless it's one of the bad ones.
fn Report.run(edit self, bad: [Int]) -> Outcome {
  malformed = @malformed
  @job.run((_, arguments) => if bad.has(arguments[0]) {
    :error(malformed, arguments[0])
  } else {
    :value(10)
  })
}

fn Report.pause(edit self, bad: [Int]) -> Pause {
  :paused(pause) = @run(bad) else panic("the job should have paused")
  pause
}

fn named(pause: Pause, name: Str) -> Offer {
  pause.options.first_where(offer => offer.name == name) else panic("it should be offered")
}

test "a pause lists the active restarts, from the innermost outward" {
  var sample = report(5)
  pause = sample.pause([3])
  expect pause.options.map(offer => "{offer.name} in {offer.function}, dropping {offer.discards}")
    == ["retry in parse, dropping 0", "use value in parse, dropping 0", "skip in main, dropping 1"]
  expect pause.options.map(offer => offer.takes_value) == [false, true, false]
  expect pause.option(pause.options[2].restart) == pause.options[2]
  expect sample.pause([]) == pause
}

test "each restart carries on without redoing the earlier records" {
  (name, value, total) = each(("use value", some(7), 47), ("skip", none, 40), ("retry", none, 50))
  var sample = report(5)
  sample.job.choose(named(sample.pause([3]), name), value)
  expect sample.run([0, 1, 2]) == :finished(total)
}

test "a refused choice leaves the job paused as it was" {
  var sample = report(5)
  pause = sample.pause([3])
  expect sample.job.choose(named(pause, "use value")) fails Refusal.needs_value
  expect sample.job.choose(named(pause, "skip"), 7) fails Refusal.takes_no_value
  expect sample.pause([]) == pause
}

test "a second operator's late choice doesn't apply to the next error" {
  var sample = report(5)
  skip = named(sample.pause([1, 3]), "skip")
  sample.job.choose(skip)
  expect sample.job.choose(skip) fails Refusal.not_paused
  expect sample.pause([1, 3]).error.detail == 3
  expect sample.job.choose(skip) fails Refusal.not_offered
}

test "a late choice doesn't apply when a retry fails in just the same way" {
  var sample = report(5)
  pause = sample.pause([3])
  sample.job.choose(named(pause, "retry"))
  expect "{sample.pause([3])}" == "{pause}"
  expect sample.job.choose(named(pause, "skip")) fails Refusal.not_offered
}

// The error comes just before a restart's block, inside it, or just after a call that had one.
fn raising_at(position: Int) -> Job {
  var builder = Builder()
  (failure, skip) = (builder.error_kind("failure"), builder.restart("skip"))
  returned = builder.function(
    "returned",
    [],
    (edit f) => f.with_restart(skip, (edit block) => block.return_value(block.register("zero"))),
  )
  main = builder.function("main", ["a"], (edit f) => {
    a = f.parameter(0)
    if position == 0 { f.raise(failure, a) }
    f.with_restart(skip, (edit block) => if position == 1 {
      block.raise(failure, a)
    } else {
      block.call(a, returned)
    })

    f.raise(failure, a)
  })

  Job(builder.build(main), [0])
}

test "a restart is only active inside its block" {
  position = each(0..3)
  var job = raising_at(position)
  expect run_to_pause(edit job).options.size == if position == 1 { 1 } else { 0 }
}

test "another job's offer is refused if this job doesn't make it too" {
  var inside = raising_at(1), outside = raising_at(2)
  offer = run_to_pause(edit inside).options[0]
  pause = run_to_pause(edit outside)
  expect outside.choose(offer) fails Refusal.not_offered
  expect outside.run(no_host) == :paused(pause)
}

test "a pause says so when it has no options" {
  var job = raising_at(0)
  expect "{run_to_pause(edit job)}"
    == "Paused by failure (0)\n  in main(a = 0)\nNo restart is offered."
}

test "an offer is refused where this job has no such frame, or another restart there" {
  var sample = report(5)
  options = sample.pause([3]).options
  offer = options[each(0..3)]

  var builder = Builder()
  (failure, other) = (builder.error_kind("failure"), builder.restart("unused"))
  own = builder.restart("own")
  main = builder.function(
    "main",
    ["a"],
    (edit f) => f.with_restart(own, (edit block) => block.raise(failure, block.parameter(0))),
  )
  var job = Job(builder.build(main), [0])
  expect run_to_pause(edit job).option(other) is none
  expect job.choose(offer) fails Refusal.not_offered
}

test "an offer is refused by another job that's waiting at the same restart for another record" {
  var first = report(5), second = report(5)
  offer = named(first.pause([1]), "use value")
  pause = second.pause([3])
  expect second.job.choose(offer, 7) fails Refusal.not_offered
  expect second.pause([]) == pause
}

// Its only restart has this name.
fn offering(name: Str) -> Job {
  var builder = Builder()
  (failure, restart) = (builder.error_kind("failure"), builder.restart(name))
  main = builder.function("main", ["a"], (edit f) => {
    f.with_restart(restart, (edit block) => block.raise(failure, block.parameter(0)))
  })

  Job(builder.build(main), [0])
}

test "an offer isn't taken for another program's restart that's in the same place" {
  var cautious = offering("skip the record"), drastic = offering("close the account")
  offer = run_to_pause(edit cautious).options[0]
  _ = run_to_pause(edit drastic)
  expect drastic.choose(offer) fails Refusal.not_offered
}
