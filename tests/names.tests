// Gives one name to two of a builder's error kinds, globals or restarts.

import restarts { Builder, Job }
import ./helpers { no_host, run_to_pause }

test "two error kinds or two globals of one name are different" {
  var builder = Builder()
  (first_kind, second_kind) = (builder.error_kind("late"), builder.error_kind("late"))
  (_, second_global) = (builder.global("fees"), builder.global("fees"))
  skip = builder.restart("skip")
  skip_it = builder.handler("skip_it", [], (edit f, _) => f.choose_if_offered(skip))
  main = builder.function("main", [], (edit f) => {
    seven = f.register("seven")
    f.set(seven, 7)
    f.store(second_global, seven)
    f.with_handler(skip_it, errors: [first_kind], (edit outer) => {
      outer.with_restart(skip, (edit inner) => inner.raise(second_kind, seven))
    })
  })

  var job = Job(builder.build(main))
  expect "{run_to_pause(edit job)}" == """
    Paused by late (7)
      in main(seven = 7)
      with fees = 0
      with fees = 7
    Options:
      1. skip, in main
    """
}

test "a restart that takes a value is different from one of that name that doesn't" {
  var builder = Builder()
  failure = builder.error_kind("failure")
  (plain, with_value) = (builder.restart("skip"), builder.restart("skip", takes_value: true))
  skip_it = builder.handler("skip_it", [], (edit f, _) => f.choose_if_offered(plain))
  main = builder.function("main", [], (edit f) => {
    value = f.register("value")
    f.with_handler(skip_it, (edit outer) => {
      outer.with_restart(with_value, into: value, (edit inner) => inner.raise(failure, value))
    })

    f.return_value(value)
  })

  var job = Job(builder.build(main))
  pause = run_to_pause(edit job)
  expect pause.options.map(offer => "{offer}") == ["skip <value>, in main"]
  expect pause.option(plain) is none
  job.choose(pause.options[0], 9)
  expect job.run(no_host) == :finished(9)
}
