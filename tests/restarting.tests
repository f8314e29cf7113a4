// What a restart leaves as it was, and where the job goes on from it.

import restarts { Builder, Job }

test "a restart undoes nothing, so a retry repeats a store that came before the error" {
  var builder = Builder()
  (malformed, fees) = (builder.error_kind("malformed record"), builder.global("fees"))
  (skip, retry) = (builder.restart("skip"), builder.restart("retry"))
  fetch = builder.host_function("fetch", 1)
  main = builder.function("main", [], (edit f) => {
    (number, sum, again) = (f.register("number"), f.register("sum"), f.label())
    f.repeat_while(number, :less, 3, (edit pass) => {
      pass.compute(number, number, :add, 1)
      pass.with_restart(skip, (edit record) => {
        record.with_restart(retry, resume_at: again, (edit attempt) => {
          attempt.place(again)
          attempt.load(sum, fees)
          attempt.compute(sum, sum, :add, 250)
          attempt.store(fees, sum)
          attempt.call_host(attempt.register("amount"), fetch, [number])
        })
      })
    })
  })

  var job = Job(builder.build(main))
  outcome =
    job.run((_, arguments) => if arguments[0] == 2 { :error(malformed, 2) } else { :value(1) })
  :paused(pause) = outcome else panic("record 2 is malformed")

  (choice, charged) = each((skip, 750), (retry, 1000))
  job.choose(pause.option(choice) else panic("it's declared above"))
  expect job.run((_, _) => :value(1)) == :finished(0)
  expect job.global(fees) == charged
}

test "two declarations of a restart in one function print alike, with the innermost first" {
  var builder = Builder()
  (malformed, skip) = (builder.error_kind("malformed record"), builder.restart("skip"))
  fetch = builder.host_function("fetch", 1)
  in_batches = builder.function("add_up", [], (edit f) => {
    (number, last) = (f.register("number"), f.register("last"))
    (amount, total) = (f.register("amount"), f.register("total"))
    f.repeat_while(last, :less, 6, (edit night) => {
      night.set(number, last)
      night.compute(last, last, :add, 3)
      night.with_restart(skip, (edit batch) => {
        batch.repeat_while(number, :less, last, (edit pass) => {
          pass.compute(number, number, :add, 1)
          pass.with_restart(skip, (edit record) => {
            record.call_host(amount, fetch, [number])
            record.compute(total, total, :add, amount)
          })
        })
      })
    })

    f.return_value(total)
  })

  var job = Job(builder.build(in_batches))
  outcome =
    job.run((_, arguments) => if arguments[0] == 2 { :error(malformed, 2) } else { :value(1) })
  :paused(pause) = outcome else panic("record 2 is malformed")
  expect "{pause}".ends_with("Options:\n  1. skip, in add_up\n  2. skip, in add_up")

  (position, total) = each((0, 5), (1, 4))
  job.choose(pause.options[position])
  expect job.run((_, _) => :value(1)) == :finished(total)
}
