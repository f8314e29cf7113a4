// Counts the restarts that are chosen, mostly in the README's report on 20 records.

import restarts { Builder, Condition, ErrorKind, Global, Job, Outcome, Pause, Program }
import ./helpers { no_host, run_to_pause }

// How a report differs from the plain one, which counts "skip" in `skipped` and "use value" in
// `supplied`. With `shared_from`, both count in `skipped`, where the job first stores that number.
type Twist = plain | uncounted | swapped | shared_from(Int) | skips_only_two

// `steps` is how many instructions the job has run.
data Report {
  program: Program,
  job: Job,
  errors: Map<Int, ErrorKind>,
  skipped: Global,
  supplied: Global,
  steps: Int = 0,
}

fn Report.new(twist: Twist = :plain, malformed_record: Int = 15) -> Report {
  var builder = Builder()
  (malformed, blank) = (builder.error_kind("malformed record"), builder.error_kind("blank record"))
  (skip, use_value) = (builder.restart("skip"), builder.restart("use value", takes_value: true))
  (skipped, supplied) = (builder.global("skipped"), builder.global("supplied"))
  read_amount = builder.host_function("read amount", 1)
  skip_it = builder.handler("skip_it", [], (edit f, _) => f.choose_if_offered(skip))

  (skips, uses) = twist.counters(skipped, supplied)
  var may_skip = List<Condition>()
  if twist is :skips_only_two {
    may_skip.push(Condition(:global(skipped), :less, :constant(2)))
  }

  add_up = builder.function("add_up", ["count"], (edit f) => {
    (number, amount, total) = (f.register("number"), f.register("amount"), f.register("total"))
    if twist is :shared_from(start) {
      f.set(amount, start)
      f.store(skipped, amount)
    }

    f.with_handler(skip_it, errors: [blank], (edit night) => {
      night.repeat_while(number, :less, night.parameter(0), (edit pass) => {
        pass.compute(number, number, :add, 1)
        pass.with_restart(skip, only_if: may_skip, counter: skips, (edit record) => {
          record.with_restart(use_value, into: amount, counter: uses, (edit reading) => {
            reading.call_host(amount, read_amount, [number])
          })

          record.compute(total, total, :add, amount)
        })
      })
    })

    f.return_value(total)
  })

  program = builder.build(add_up)
  errors = Map.of_pairs([(4, blank), (12, blank), (malformed_record, malformed)])
  Report { program, job: Job(program, [20]), errors, skipped, supplied }
}

// Returns the counters for "skip" and "use value".
fn Twist.counters(self, skipped: Global, supplied: Global) -> (Global?, Global?) {
  match self {
    :plain | :skips_only_two => (skipped, supplied)
    :uncounted => (none, none)
    :swapped => (supplied, skipped)
    :shared_from(_) => (skipped, skipped)
  }
}

fn Report.run(edit self) -> Outcome {
  loop {
    @steps += 1
    outcome = @job.run_for(1, (_, arguments) => match @errors.get(arguments[0]) {
      some(kind) => :error(kind, arguments[0])
      none => :value(1)
    })

    if outcome is some(stop) { return stop }
  }
}

fn Report.pause(edit self) -> Pause {
  :paused(pause) = @run() else panic("the job should have paused")
  pause
}

fn Report.counts(self) -> (Int, Int) { (@job.global(@skipped), @job.global(@supplied)) }

test "a handler's choices and an operator's are counted, in no more instructions" {
  var report = Report(), uncounted = Report(:uncounted)
  pause = report.pause()
  expect "{pause.error}" == "malformed record (15)"
  expect pause.frames[0].registers.last() == ("total", 12)
  expect pause.globals == [("skipped", 2), ("supplied", 0)]
  report.job.choose(pause.options[0], 500)
  expect report.run() == :finished(517) and report.counts() == (2, 1)

  offer = uncounted.pause().options[0]
  uncounted.job.choose(offer, 500)
  expect uncounted.run() == :finished(517) and uncounted.counts() == (0, 0)
  expect report.steps == uncounted.steps
}

test "a refused choice counts nothing, and one that's taken shows at once" {
  var report = Report()
  pause = report.pause()
  expect report.job.choose(pause.options[0]) fails :needs_value
  expect report.job.choose(pause.options[1], 500) fails :takes_no_value
  expect report.pause() == pause and report.counts() == (2, 0)

  report.job.choose(pause.options[1])
  expect report.counts() == (3, 0)
  expect report.job.choose(pause.options[1]) fails :not_paused
  expect report.run() == :finished(17) and report.counts() == (3, 0)
}

// Returns a shared counter at the pause, and at the end after either option.
fn shared_counts(start: Int) -> (Int, Int) {
  var report = Report(:shared_from(start))
  pause = report.pause()
  if each(true, false) {
    report.job.choose(pause.options[0], 500)
    expect report.run() == :finished(517)
  } else {
    report.job.choose(pause.options[1])
    expect report.run() == :finished(17)
  }

  (pause.globals[0].1, report.counts().0)
}

test "restarts can share a counter, which goes on from what the job stored" {
  expect shared_counts(10) == (12, 13)
}

test "a counter goes up from any number, and at the largest its restart still works" {
  (bottom, top) = (Int.min_value(), Int.max_value())
  (start, counts) = each(
    (bottom, (bottom + 2, bottom + 3)),
    (-2, (0, 1)),
    (top - 3, (top - 1, top)),
    (top - 2, (top, top)),
    (top, (top, top)),
  )

  expect shared_counts(start) == counts
}

test "a condition on a counter sees the operator's choices too" {
  var report = Report(:skips_only_two, malformed_record: 3)
  first = report.pause()
  report.job.choose(first.options[1])

  second = report.pause()
  expect "{second.error}" == "blank record (12)" and second.globals[0] == ("skipped", 2)
  expect second.options.map(offer => offer.name) == ["use value"]
  expect report.job.choose(first.options[1]) fails :not_offered
  report.job.choose(second.options[0], 0)
  expect report.run() == :finished(17) and report.counts() == (2, 1)
}

test "a save keeps its counts, and is refused by a report whose counters are swapped" {
  var report = Report()
  pause = report.pause()
  save = report.job.save()
  expect Job.restore(Report(:swapped).program, save) fails :other_program

  report.job = Job.restore(Report().program, save).job
  expect report.counts() == (2, 0)
  report.job.choose(pause.options[0], 500)
  report.job = Job.restore(Report().program, report.job.save()).job
  expect report.run() == :finished(517) and report.counts() == (2, 1)
}

// A function and its caller each declare "skip" around an error. Returns the job, and their
// counters.
fn nested(has_handler: Bool) -> (Job, Global, Global) {
  var builder = Builder()
  (failure, skip) = (builder.error_kind("failure"), builder.restart("skip"))
  (inner, outer) = (builder.global("inner"), builder.global("outer"))
  skip_it = builder.handler("skip_it", [], (edit f, _) => f.choose_if_offered(skip))
  callee = builder.function("callee", [], (edit f) => {
    f.with_restart(skip, counter: inner, (edit g) => g.raise(failure, g.register("zero")))
  })

  caller = builder.function("caller", [], (edit f) => {
    f.with_restart(skip, counter: outer, (edit g) => g.call(g.register("answer"), callee))
  })

  handled = builder.function("handled", [], (edit f) => {
    f.with_handler(skip_it, (edit g) => g.call(g.register("answer"), caller))
  })

  (Job(builder.build(if has_handler { handled } else { caller })), inner, outer)
}

test "a handler's choice counts only in the innermost declaration" {
  var (job, inner, outer) = nested(has_handler: true)
  expect job.run(no_host) == :finished(0)
  expect job.global(inner) == 1 and job.global(outer) == 0
}

test "a declaration whose frame is discarded doesn't count" {
  var (job, inner, outer) = nested(has_handler: false)
  job.choose(run_to_pause(edit job).options[1])
  expect job.run(no_host) == :finished(0)
  expect job.global(inner) == 0 and job.global(outer) == 1
}
