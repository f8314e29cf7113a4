// The README's report on ten million records, with a handler that divides by zero.

import restarts {
  Body, Builder, Condition, ErrorKind, ForeignErrorKind, ForeignGlobal, Handler, Job, Outcome,
  Pause, Reply, Restart, division_by_zero,
}
import ./helpers { foreign_kind }

const bad_record = 9_000_000
const repairs: List<Text> = ["use value <value>, in add_up", "skip, in add_up"]

// How a report differs from the plain one, whose two restarts list only `malformed`.
type Twist = plain | skip_takes_any_kind | needs_details | handler_has_restarts | second_handler

data Report { job: Job, malformed: ErrorKind }

fn Report.new(twist: Twist) -> Report {
  var builder = Builder()
  (malformed, _) = (builder.error_kind("malformed record"), builder.error_kind("blank record"))
  (skip, stop) = (builder.restart("skip"), builder.restart("stop"))
  use_value = builder.restart("use value", takes_value: true)
  records = Records {
    read_amount: builder.host_function("read amount", 1),
    estimate: add_estimate(edit builder, twist, malformed, use_value),
    malformed,
    use_value,
    skip,
  }

  second = builder.handler("second", [], (edit f, error) => {
    f.choose_if_offered(skip)
    f.raise(restarts.overflow, error.detail)
  })

  add_up = builder.function("add_up", ["count"], (edit f) => {
    total = f.register("total")
    if twist is :second_handler {
      f.with_handler(second, errors: [division_by_zero], (edit outer) => {
        outer.with_restart(stop, errors: [division_by_zero], (edit inner) => {
          records.write_loop(edit inner, twist, total)
        })
      })
    } else {
      records.write_loop(edit f, twist, total)
    }

    f.return_value(total)
  })

  Report { job: Job(builder.build(add_up), [10_000_000]), malformed }
}

fn add_estimate(
  edit builder: Builder,
  twist: Twist,
  malformed: ErrorKind,
  use_value: Restart,
) -> Handler {
  (guess, give_up) = (builder.restart("guess"), builder.restart("give up"))
  builder.handler("estimate", [], (edit f, _) => {
    sum = f.register("sum")
    f.set(sum, 7)
    if twist is :handler_has_restarts {
      f.with_restart(give_up, errors: [malformed], (edit outer) => {
        outer.with_restart(guess, errors: [division_by_zero], (edit inner) => {
          inner.compute(sum, sum, :divide, 0)
        })
      })
    } else {
      f.compute(sum, sum, :divide, 0)
    }

    f.choose_if_offered(use_value, sum)
  })
}

// The handles that the loop over the records uses.
data Records {
  read_amount: restarts.HostFunction,
  estimate: Handler,
  malformed: ErrorKind,
  use_value: Restart,
  skip: Restart,
}

fn Records.write_loop(self, edit f: Body, twist: Twist, total: restarts.Register) {
  (number, amount) = (f.register("number"), f.register("amount"))
  skipped: List<ErrorKind> = if twist is :skip_takes_any_kind { [] } else { [@malformed] }
  (may_use, may_skip) = (twist.needing_detail(7), twist.needing_detail(bad_record))
  f.with_handler(@estimate, errors: [@malformed], (edit night) => {
    night.repeat_while(number, :less, night.parameter(0), (edit pass) => {
      pass.compute(number, number, :add, 1)
      pass.with_restart(@skip, errors: skipped, only_if: may_skip, (edit record) => {
        record.with_restart(
          @use_value,
          into: amount,
          errors: [@malformed],
          only_if: may_use,
          (edit reading) => reading.call_host(amount, @read_amount, [number]),
        )
        record.compute(total, total, :add, amount)
      })
    })
  })
}

fn Twist.needing_detail(self, detail: Int) -> List<Condition> {
  if self is :needs_details { [Condition(:detail, :equal, :constant(detail))] } else { [] }
}

// Each record is worth 1, except that every `spacing`th is malformed.
fn Report.run(edit self, spacing: Int = bad_record) -> Outcome {
  malformed = @malformed
  @job.run((_, arguments) => if arguments[0] % spacing == 0 {
    :error(malformed, arguments[0])
  } else {
    :value(1)
  })
}

fn Report.pause(edit self, spacing: Int = bad_record) -> Pause {
  :paused(pause) = @run(spacing) else panic("the job should have paused")
  pause
}

fn options_of(pause: Pause) -> List<Text> { pause.options.map(offer => "{offer}") }

test "a record can still be repaired after its handler has failed" {
  var report = Report(:plain)
  pause = report.pause()
  expect "{pause}" == """
    Paused by division by zero (7)
      while handling malformed record (9000000)
      in estimate(error kind = 3, error detail = 9000000, sum = 7)
      in add_up(count = 10000000, total = 8999999, number = 9000000, amount = 1)
    Options:
      1. use value <value>, in add_up
      2. skip, in add_up
    """
  expect pause.options.map(offer => offer.discards) == [1, 1]

  var skipping = copy report
  report.job.choose(pause.options[0], 500)
  expect report.run() == :finished(10_000_499)
  skipping.job.choose(pause.options[1])
  expect skipping.run() == :finished(9_999_999)
}

test "a restart that passes for both errors is listed once" {
  var report = Report(:skip_takes_any_kind)
  expect options_of(report.pause()) == repairs
}

test "a restart's kinds and comparisons have to pass for the same error" {
  var report = Report(:needs_details)
  expect options_of(report.pause()) == ["skip, in add_up"]
}

test "the error that a handler is running for doesn't count for its own restarts" {
  var report = Report(:handler_has_restarts)
  pause = report.pause()
  expect options_of(pause) == ["guess, in estimate"] + repairs
  report.job.choose(pause.options[0])
  expect report.run() == :finished(10_000_006)
}

test "an operator gets the restarts for every error, and a handler only those for its own" {
  var report = Report(:second_handler)
  pause = report.pause()
  expect pause.error.kind == restarts.overflow
  expect pause.while_handling.map(error => error.kind) == [division_by_zero, report.malformed]
  expect options_of(pause) == repairs + ["stop, in add_up"]
  report.job.choose(pause.options[2])
  expect report.run() == :finished(8_999_999)
}

test "a handler can fail on every thousandth record, and each can be skipped" {
  var report = Report(:plain)
  for _ in 0..10_000 {
    pause = report.pause(spacing: 1000)
    expect options_of(pause) == repairs
    report.job.choose(pause.options[1])
  }

  expect report.run(spacing: 1000) == :finished(9_990_000)
}

// Runs until the job stops, at once or in slices.
fn Report.run_with(edit self, is_sliced: Bool, host: fn(Int) -> Reply) -> Outcome {
  if not is_sliced { return @job.run((_, arguments) => host(arguments[0])) }
  loop {
    if @job.run_for(1_000_000, (_, arguments) => host(arguments[0])) is some(outcome) {
      return outcome
    }
  }
}

// Record 3 is interpreted, and by the other one the loop has been compiled.
test "another builder's error kind fails the run, and the next run makes that call again" {
  (record, is_sliced) = (each(3, bad_record), each(false, true))
  kind = foreign_kind(5)
  var report = Report(:plain)
  for _ in 0..2 {
    expect report.run_with(is_sliced, number => if number == record {
      :error(kind, number)
    } else {
      :value(1)
    }) fails ForeignErrorKind { kind, detail: record }
  }

  var first: Int? = none
  outcome = report.run_with(is_sliced, number => {
    if first is none { first = number }
    :value(1)
  })

  expect first == record and outcome == :finished(10_000_000)
}

test "another builder's global is refused, and the job goes on waiting" {
  var report = Report(:plain), other = Builder()
  pause = report.pause()
  expect report.job.global(other.global("fees")) fails ForeignGlobal {}
  report.job.choose(pause.options[1])
  expect report.run() == :finished(9_999_999)
}
