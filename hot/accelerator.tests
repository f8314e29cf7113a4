// Checks which jobs are compiled, and which are left to the interpreter.

import ../body { Body, BuildError, Condition, Register }
import ../builder { Builder }
import ../bytecode { ErrorKind, Restart }
import ../job { Job, Outcome, accelerator_of }
import ../tests/helpers { looping, no_host }
import ../tests/outside { HostDown }

// Ends a job's warm-up, or any later rest.
pub fn watch_now(edit job: Job) { accelerator_of(edit job).rest = 0 }

// Gives a job a rest that no test outlasts.
pub fn never_compile(edit job: Job) { accelerator_of(edit job).rest = 1 << 56 }

test "a long loop is compiled unless it's too deep or too large, and its answer is the same" {
  (depth, terms, is_compiled) =
    each((0, 10, true), (20, 10, true), (2000, 10, false), (0, 1100, false), (0, 10_000, false))

  passes = 3_000_000 / terms
  var job = looping(depth, passes, (edit f, total) => {
    for term in 1..=terms { f.compute(total, total, :add, term) }
  })

  // It's watched again every so often, as it would be in a longer run.
  while job.run_for(100_000, no_host) is none {
    if not is_compiled { watch_now(edit job) }
  }

  expect job.run_for(0, no_host) == :finished(passes * terms * (terms + 1) / 2)
  expect (accelerator_of(job).plan is not none) == is_compiled
}

test "a loop that's only a handler choosing to retry is compiled too" {
  var builder = Builder()
  (failure, retry) = (builder.error_kind("failure"), builder.restart("retry"))
  handler = builder.handler("handler", [], (edit f, _) => f.choose_if_offered(retry))
  main = builder.function("main", [], (edit f) => {
    (zero, again) = (f.register("zero"), f.label())
    f.place(again)
    f.with_handler(handler, (edit outer) => {
      outer.with_restart(retry, resume_at: again, (edit inner) => inner.raise(failure, zero))
    })
  })

  var job = Job(builder.build(main))
  watch_now(edit job)
  expect job.run_for(10_001, no_host) is none
  expect accelerator_of(job).plan is not none and job.inquiries.size == 1
}

// Each record raises an error with one of `count` codes as its detail. A handler skips it, by the
// restart for that code.
fn with_reason_codes(count: u8, records: Int) -> Job {
  var builder = Builder()
  (rejected, skip) = (builder.error_kind("rejected"), builder.restart("skip"))
  handler = builder.handler("handler", [], (edit f, _) => f.choose_if_offered(skip))
  main = builder.function("main", [], (edit f) => {
    (number, code) = (f.register("number"), f.register("code"))
    f.with_handler(handler, (edit night) => {
      night.repeat_while(number, :less, records, (edit pass) => {
        pass.compute(number, number, :add, 1)
        pass.compute(code, number, :remainder, Int(count))
        raise_inside(edit pass, skip, count, rejected, code)
      })
    })

    f.return_value(number)
  })

  Job(builder.build(main))
}

fn raise_inside(edit f: Body, restart: Restart, count: u8, kind: ErrorKind, code: Register)
    fails BuildError {
  if count == 0 { return f.raise(kind, code) }
  f.with_restart(restart, only_if: [Condition(:detail, :equal, :constant(count - 1))], (edit g) => {
    raise_inside(edit g, restart, count - 1, kind, code)
  })
}

test "a restart for each of 100 reason codes doesn't compile to thousands of tests" {
  var job = with_reason_codes(100, 5000)
  while job.run_for(1000, no_host) is none { watch_now(edit job) }
  expect job.run_for(0, no_host) == :finished(5000)

  // The interpreter makes at most 100 for a record.
  compiled = accelerator_of(job).plan else panic("it's compiled by now")
  expect compiled.code.ops.count(op => op.comparison() is not none) <= 100
}

// From record `first` on, a host fails `tries` times in a row at every `gap`th. If it `is_refused`,
// it does so by replying with another builder's error kind.
data Outages { first: Int, gap: Int, tries: Int, is_refused: Bool }

// Adds up 400,000 records in slices, and runs the job again after each failure. Returns the share
// of the failures in the last quarter after which it goes on with compiled code.
fn compiled_share(outages: Outages, slice: Int) -> F64 {
  var builder = Builder()
  (records, fetch) = (400_000, builder.host_function("fetch", 1))
  main = builder.function("main", [], (edit f) => {
    (number, amount, total) = (f.register("number"), f.register("amount"), f.register("total"))
    f.repeat_while(number, :less, records, (edit pass) => {
      pass.compute(number, number, :add, 1)
      pass.call_host(amount, fetch, [number])
      pass.compute(total, total, :add, amount)
    })

    f.return_value(total)
  })

  var job = Job(builder.build(main)), failures = 0, late = 0, compiled = 0
  var outcome: Outcome? = none
  while outcome is none {
    next = outages.first + failures / outages.tries * outages.gap
    outcome = job.run_for(slice, (_, arguments) => {
      if arguments[0] != next { return :value(1) }
      if outages.is_refused { :error(ErrorKind { code: 9 }, 0) } else { fail HostDown {} }
    }) catch _ {
      failures += 1
      if next <= records - records / 4 { continue }
      late += 1
      compiled += Int(accelerator_of(job).plan is not none and accelerator_of(job).rest == 0)
      continue
    }
  }

  expect outcome == :finished(records)
  F64(compiled) / F64(late)
}

type FirstOutage = Int where 1 <= it <= 300_000
type LongGap = Int where 100 <= it <= 100_000
type Tries = Int where 1 <= it <= 3
type LongSlice = Int where it >= 100_000

test "a job whose host fails now and then is compiled, and stays so" (
  first: FirstOutage,
  gap: LongGap,
  tries: Tries,
  is_refused: Bool,
  slice: LongSlice,
) {
  expect compiled_share(Outages { first, gap, tries, is_refused }, slice) == 1.0
}

// Getting into compiled code and out again takes longer than interpreting a few records.
test "a job whose host fails all the time is left to the interpreter, even if it was compiled" {
  (gap, tries) = each((1, 1), (4, 1), (1000, 1000))
  outages = Outages { first: each(1, 200_000), gap, tries, is_refused: each(false, true) }
  expect compiled_share(outages, 1_000_000) < 0.05
}
