// Runs the README's example for numbers of instructions that a host's budget might come to.

import restarts { Builder, ErrorKind, Job, Outcome, Restart }

data Example {
  job: Job,
  blank: ErrorKind,
  malformed: ErrorKind,
  use_value: Restart,
  calls: Int = 0,
}

fn Example.new() -> Example {
  var builder = Builder()
  (malformed, blank) = (builder.error_kind("malformed record"), builder.error_kind("blank record"))
  (skip, use_value) = (builder.restart("skip"), builder.restart("use value", takes_value: true))
  (skipped, supplied) = (builder.global("skipped"), builder.global("supplied"))
  read_amount = builder.host_function("read amount", 1)
  skip_it = builder.handler("skip_it", [], (edit f, _) => f.choose_if_offered(skip))
  add_up = builder.function("add_up", ["count"], (edit f) => {
    (number, amount, total) = (f.register("number"), f.register("amount"), f.register("total"))
    f.with_handler(skip_it, errors: [blank], (edit night) => {
      night.repeat_while(number, :less, night.parameter(0), (edit pass) => {
        pass.compute(number, number, :add, 1)
        pass.with_restart(skip, counter: skipped, (edit record) => {
          record.with_restart(use_value, into: amount, counter: supplied, (edit reading) => {
            reading.call_host(amount, read_amount, [number])
          })

          record.compute(total, total, :add, amount)
        })
      })
    })

    f.return_value(total)
  })

  Example { job: Job(builder.build(add_up), [10_000_000]), blank, malformed, use_value }
}

fn Example.run_for(edit self, steps: Int) -> Outcome? {
  @job.run_for(steps, (_, arguments) => {
    @calls += 1
    match arguments[0] {
      12 => :error(@blank, 12)
      9_000_000 => :error(@malformed, 9_000_000)
      else => :value(1)
    }
  })
}

test "a negative number of instructions runs nothing, and a huge one runs to the next stop" {
  var example = Example()
  expect example.run_for(1000) is none
  (save, calls) = (example.job.save(), example.calls)
  for steps in [-1, Int.min_value()] { expect example.run_for(steps) is none }
  expect example.calls == calls and example.job.save() == save

  some(:paused(pause)) = example.run_for(Int.max_value()) else panic("it should have paused")
  expect "{pause.frames[0]}"
    == "add_up(count = 10000000, number = 9000000, amount = 1, total = 8999998)"
  expect example.run_for(-1) == :paused(pause)

  example.job.choose(pause.option(example.use_value) else panic("it's declared above"), 500)
  expect example.run_for((1 << 56) + 1) == :finished(10_000_498)
  expect example.run_for(-1) == :finished(10_000_498)
}
