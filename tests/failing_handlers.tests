// README.md's report on ten million records, with a handler that divides by zero.

import restarts { Builder, Condition, Job, Pause, division_by_zero }
import ./example { Feed, Night, Report }

const bad_record = 9_000_000
const repairs: List<Text> = ["use value <value>, in add_up", "skip, in add_up"]

// The report's handler is `estimate`, which fails. It and both restarts are only for `malformed`.
fn estimating(has_own_restarts: Bool = false) -> Report {
  var report = Report()
  (malformed, use_value) = (report.malformed, report.use_value.restart)
  (guess, give_up) = (report.builder.restart("guess"), report.builder.restart("give up"))
  report.skip.errors = [malformed]
  report.use_value.errors = [malformed]
  report.handled = malformed
  report.handler = report.builder.handler("estimate", [], (edit f, _) => {
    sum = f.register("sum")
    f.set(sum, 7)
    if has_own_restarts {
      f.with_restart(give_up, errors: [malformed], (edit outer) => {
        outer.with_restart(guess, errors: [division_by_zero], (edit inner) => {
          inner.compute(sum, sum, :divide, 0)
        })
      })
    } else {
      f.compute(sum, sum, :divide, 0)
    }

    f.choose_if_offered(use_value, sum)
  })

  report
}

// No record is blank.
fn night_of(report: Report) -> Night {
  Night { ..Night(report), feed: Feed { errors: [(bad_record, report.malformed)] } }
}

fn options_of(pause: Pause) -> List<Text> { pause.options.map(offer => "{offer}") }

test "a record can still be repaired after its handler has failed" {
  var night = night_of(estimating())
  pause = night.pause()
  expect "{pause}" == """
    Paused by division by zero (7)
      while handling malformed record (9000000)
      in estimate(error kind = 3, error detail = 9000000, sum = 7)
      in add_up(count = 10000000, number = 9000000, amount = 1, total = 8999999)
      with skipped = 0
      with supplied = 0
    Options:
      1. use value <value>, in add_up
      2. skip, in add_up
    """
  expect pause.options.map(offer => offer.discards) == [1, 1]

  var skipping = copy night
  night.job.choose(pause.options[0], 500)
  expect night.run() == :finished(10_000_499)
  skipping.job.choose(pause.options[1])
  expect skipping.run() == :finished(9_999_999)
}

test "a restart that passes for both errors is listed once" {
  var report = estimating()
  report.skip.errors = []
  var night = night_of(report)
  expect options_of(night.pause()) == repairs
}

test "a restart's kinds and comparisons have to pass for the same error" {
  var report = estimating()
  report.use_value.only_if = [Condition(:detail, :equal, :constant(7))]
  report.skip.only_if = [Condition(:detail, :equal, :constant(bad_record))]
  var night = night_of(report)
  expect options_of(night.pause()) == ["skip, in add_up"]
}

test "the error that a handler is running for doesn't count for its own restarts" {
  var night = night_of(estimating(has_own_restarts: true))
  pause = night.pause()
  expect options_of(pause) == ["guess, in estimate"] + repairs
  night.job.choose(pause.options[0])
  expect night.run() == :finished(10_000_006)
}

test "an operator gets the restarts for every error, and a handler only those for its own" {
  var report = estimating()
  (skip, stop) = (report.skip.restart, report.builder.restart("stop"))
  second = report.builder.handler("second", [], (edit f, error) => {
    f.choose_if_offered(skip)
    f.raise(restarts.overflow, error.detail)
  })

  program = report.program_with((edit f, registers) => {
    f.with_handler(second, errors: [division_by_zero], (edit outer) => {
      outer.with_restart(stop, errors: [division_by_zero], (edit inner) => {
        report.write_loop(edit inner, registers)
      })
    })
  })

  var night = Night { ..night_of(report), job: Job(program, [10_000_000]) }
  pause = night.pause()
  expect pause.error.kind == restarts.overflow
  expect pause.while_handling.map(error => error.kind) == [division_by_zero, report.malformed]
  expect options_of(pause) == repairs + ["stop, in add_up"]
  night.job.choose(pause.options[2])
  expect night.run() == :finished(8_999_999)
}

test "a handler can fail on every thousandth record, and each can be skipped" {
  report = estimating()
  var night = Night(report)
  for record in 1000..=10_000_000 by 1000 {
    night.feed.errors = [(record, report.malformed)]
    pause = night.pause()
    expect options_of(pause) == repairs
    night.job.choose(pause.options[1])
  }

  expect night.run() == :finished(9_990_000)
}
