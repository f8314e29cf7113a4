// Times a loop over ten million records, with and without restarts and a handler.

import restarts { Builder, Condition, Global, Job, Program }
import extra/timing

const record_count = 10_000_000

// A job that calls a function for each record, which reads it from the host. The declarations are a
// handler and a restart in the loop, and a restart with a condition in the function, which may
// have a counter.
fn report(has_declarations: Bool, is_counted: Bool = false) -> Program {
  var builder = Builder()
  (skip, use_amount) = (builder.restart("skip"), builder.restart("use", takes_value: true))
  read_amount = builder.host_function("read amount", 1)
  counter: Global? = if is_counted { builder.global("repairs") } else { none }
  handler =
    builder.handler("handler", [], (edit f, error) => f.choose_if_offered(use_amount, error.detail))

  fee_of = builder.function("fee_of", ["number"], (edit f) => {
    (number, amount) = (f.parameter(0), f.register("amount"))
    is_positive = Condition(:detail, :at_least, :constant(0))
    if has_declarations {
      f.with_restart(
        use_amount,
        into: amount,
        only_if: [is_positive],
        counter: counter,
        (edit block) => block.call_host(amount, read_amount, [number]),
      )
    } else {
      f.call_host(amount, read_amount, [number])
    }

    f.compute(amount, amount, :multiply, 3)
    f.return_value(amount)
  })

  main = builder.function("main", ["count"], (edit f) => {
    (number, fee, total) = (f.register("number"), f.register("fee"), f.register("total"))
    f.repeat_while(number, :less, f.parameter(0), (edit pass) => {
      if has_declarations {
        pass.with_handler(
          handler,
          (edit outer) => outer.with_restart(skip, (edit inner) => inner.call(fee, fee_of, [
            number,
          ])),
        )
      } else {
        pass.call(fee, fee_of, [number])
      }

      pass.compute(total, total, :add, fee)
      pass.compute(number, number, :add, 1)
    })

    f.return_value(total)
  })

  builder.build(main)
}

fn total(program: Program, count: Int, all_fail: Bool) -> Int {
  var job = Job(program, [count])
  outcome = job.run((_, arguments) => if all_fail {
    :error(restarts.overflow, arguments[0])
  } else {
    :value(arguments[0])
  })

  :finished(answer) = outcome else panic("the handler repairs every error")
  answer
}

fn main() {
  (bare, declared, counted) = (report(false), report(true), report(true, is_counted: true))
  counts = timing.inputs([record_count])
  times = timing.run(timing.Options { time_per_case: 3s, rounds: 15 }, (edit bench) => {
    bench.time("no restarts", counts, count => total(bare, count, false))
    bench.time("restarts declared", counts, count => total(declared, count, false))
    bench.time("every record repaired", counts, count => total(declared, count, true))
    bench.time("every repair counted", counts, count => total(counted, count, true))
  })

  Console.print(times.comparison_text("no restarts"))
}
