// Counts the restarts that are chosen, mostly in README.md's report on 20 records.

import restarts { Builder, Condition, Global, Job, Program }
import ./example { Feed, Night, Report }
import ./helpers { no_host, run_to_pause }

// Records 4 and 12 are blank. Each slice is one instruction, so `slice_count` counts those.
fn short_night(program: Program, malformed_record: Int = 15) -> Night {
  Report { blank, malformed, .. } = Report()
  feed = Feed { errors: [(4, blank), (12, blank), (malformed_record, malformed)] }
  Night { job: Job(program, [20]), feed, slice: 1 }
}

// Returns the globals `skipped` and `supplied`.
fn Night.counts(self) -> (Int, Int) {
  Report { skip, use_value, .. } = Report()
  (some(skipped), some(supplied)) = (skip.counter, use_value.counter) else panic("both count")
  (@job.global(skipped), @job.global(supplied))
}

test "a handler's choices and an operator's are counted, in no more instructions" {
  var night = short_night(Report().program())
  pause = night.pause()
  expect "{pause.error}" == "malformed record (15)"
  expect pause.frames[0].registers.last() == ("total", 12)
  expect pause.globals == [("skipped", 2), ("supplied", 0)]
  night.job.choose(pause.options[0], 500)
  expect night.run() == :finished(517) and night.counts() == (2, 1)

  var report = Report()
  (report.skip.counter, report.use_value.counter) = (none, none)
  var uncounted = short_night(report.program())
  offer = uncounted.pause().options[0]
  uncounted.job.choose(offer, 500)
  expect uncounted.run() == :finished(517) and uncounted.counts() == (0, 0)
  expect night.slice_count == uncounted.slice_count
}

test "a refused choice counts nothing, and one that's taken shows at once" {
  var night = short_night(Report().program())
  pause = night.pause()
  expect night.job.choose(pause.options[0]) fails :needs_value
  expect night.job.choose(pause.options[1], 500) fails :takes_no_value
  expect night.pause() == pause and night.counts() == (2, 0)

  night.job.choose(pause.options[1])
  expect night.counts() == (3, 0)
  expect night.job.choose(pause.options[1]) fails :not_paused
  expect night.run() == :finished(17) and night.counts() == (3, 0)
}

// Both restarts count in `skipped`, where the job first stores `start`. Returns that counter at the
// pause, and at the end after either option.
fn shared_counts(start: Int) -> (Int, Int) {
  var report = Report()
  skipped = report.skip.counter else panic("it counts")
  report.use_value.counter = skipped
  var night = short_night(report.program_with((edit f, registers) => {
    f.set(registers.amount, start)
    f.store(skipped, registers.amount)
    report.write_loop(edit f, registers)
  }))

  pause = night.pause()
  if each(true, false) {
    night.job.choose(pause.options[0], 500)
    expect night.run() == :finished(517)
  } else {
    night.job.choose(pause.options[1])
    expect night.run() == :finished(17)
  }

  (pause.globals[0].1, night.counts().0)
}

test "restarts can share a counter, which goes on from what the job stored" {
  expect shared_counts(10) == (12, 13)
}

test "a counter goes up from any number, and at the largest its restart still works" {
  (bottom, top) = (Int.min_value(), Int.max_value())
  (start, counts) = each(
    (bottom, (bottom + 2, bottom + 3)),
    (-2, (0, 1)),
    (top - 3, (top - 1, top)),
    (top - 2, (top, top)),
    (top, (top, top)),
  )

  expect shared_counts(start) == counts
}

test "a condition on a counter sees the operator's choices too" {
  var report = Report()
  skipped = report.skip.counter else panic("it counts")
  report.skip.only_if = [Condition(:global(skipped), :less, :constant(2))]
  var night = short_night(report.program(), malformed_record: 3)
  first = night.pause()
  night.job.choose(first.options[1])

  second = night.pause()
  expect "{second.error}" == "blank record (12)" and second.globals[0] == ("skipped", 2)
  expect second.options.map(offer => offer.name) == ["use value"]
  expect night.job.choose(first.options[1]) fails :not_offered
  night.job.choose(second.options[0], 0)
  expect night.run() == :finished(17) and night.counts() == (2, 1)
}

test "a save keeps its counts, and is refused by a report whose counters are swapped" {
  var night = short_night(Report().program()), swapped = Report()
  swap(edit swapped.skip.counter, edit swapped.use_value.counter)
  pause = night.pause()
  save = night.job.save()
  expect Job.restore(swapped.program(), save) fails :other_program

  night.job = Job.restore(Report().program(), save).job
  expect night.counts() == (2, 0)
  night.job.choose(pause.options[0], 500)
  night.job = Job.restore(Report().program(), night.job.save()).job
  expect night.run() == :finished(517) and night.counts() == (2, 1)
}

// A function and its caller each declare "skip" around an error. Returns the job, and their
// counters.
fn nested(has_handler: Bool) -> (Job, Global, Global) {
  var builder = Builder()
  (failure, skip) = (builder.error_kind("failure"), builder.restart("skip"))
  (inner, outer) = (builder.global("inner"), builder.global("outer"))
  skip_it = builder.handler("skip_it", [], (edit f, _) => f.choose_if_offered(skip))
  callee = builder.function("callee", [], (edit f) => {
    f.with_restart(skip, counter: inner, (edit g) => g.raise(failure, g.register("zero")))
  })

  caller = builder.function("caller", [], (edit f) => {
    f.with_restart(skip, counter: outer, (edit g) => g.call(g.register("answer"), callee))
  })

  handled = builder.function("handled", [], (edit f) => {
    f.with_handler(skip_it, (edit g) => g.call(g.register("answer"), caller))
  })

  (Job(builder.build(if has_handler { handled } else { caller })), inner, outer)
}

test "a handler's choice counts only in the innermost declaration" {
  var (job, inner, outer) = nested(has_handler: true)
  expect job.run(no_host) == :finished(0)
  expect job.global(inner) == 1 and job.global(outer) == 0
}

test "a declaration whose frame is discarded doesn't count" {
  var (job, inner, outer) = nested(has_handler: false)
  job.choose(run_to_pause(edit job).options[1])
  expect job.run(no_host) == :finished(0)
  expect job.global(inner) == 0 and job.global(outer) == 1
}
