// Makes the mistakes that a caller might, and checks how they are printed.

import restarts { Body, BuildError, Builder, Job }
import ./helpers { GaveUp, run_to_pause }

fn message_of<E: Shown>(attempt: fn() fails E) -> Text {
  attempt() catch mistake { return "{mistake}" }
  panic("it should have failed")
}

// Returns why a function named main is refused.
fn refusal(edit builder: Builder, write: fn(edit Body) fails BuildError) -> Text {
  message_of(() => _ = builder.function("main", ["only"], write))
}

test "a mistake in a function's body names the function" {
  var builder = Builder()
  fetch = builder.host_function("fetch", 1)
  expect refusal(edit builder, (edit f) => for _ in 0..256 { _ = f.register("r") })
    == "main has more than 256 registers"
  expect refusal(edit builder, (edit f) => _ = f.parameter(1)) == "main has no parameter 1"
  expect refusal(edit builder, (edit f) => f.jump(f.label()))
    == "main goes to a label that it doesn't place"
  expect refusal(edit builder, (edit f) => f.call_host(f.parameter(0), fetch))
    == "main gives fetch the wrong number of values"

  expect refusal(edit builder, (edit f) => {
    label = f.label()
    for _ in 0..2 { f.place(label) }
  }) == "main places a label twice"

  expect refusal(edit builder, (edit f) => {
    f.when(f.parameter(0), :less, 0, (edit _) => fail GaveUp {}) catch GaveUp(_) {}
  }) == "main has a block whose writer failed"
}

test "a missing body or a second one names the function" {
  var builder = Builder()
  main = builder.declare("main", [])
  expect message_of(() => _ = builder.build(main)) == "main is declared but has no body"
  builder.define(main, (edit _) => {})
  expect message_of(() => builder.define(main, (edit _) => {})) == "main already has a body"
}

test "a job says how many arguments it takes" {
  var builder = Builder()
  main = builder.function("main", ["only"], (edit _) => {})
  program = builder.build(main)
  expect message_of(() => _ = Job(program)) == "the job takes 1 argument, not 0"
  expect message_of(() => _ = Job(program, [1, 2])) == "the job takes 1 argument, not 2"
}

// A job with no globals, which raises two errors, each inside "skip".
fn skippable() -> Job {
  var builder = Builder()
  (failure, skip) = (builder.error_kind("failure"), builder.restart("skip"))
  main = builder.function("main", [], (edit f) => {
    zero = f.register("zero")
    for _ in 0..2 {
      f.with_restart(skip, (edit block) => block.raise(failure, zero))
    }
  })

  Job(builder.build(main))
}

test "a refused choice says why" {
  var job = skippable()
  offer = run_to_pause(edit job).options[0]
  expect message_of(() => job.choose(offer, 1)) == "that restart doesn't take a value"
  job.choose(offer)
  expect message_of(() => job.choose(offer)) == "the job isn't paused"
  _ = run_to_pause(edit job)
  expect message_of(() => job.choose(offer)) == "that isn't one of this pause's options"
}

test "a global that's out of range is said to be another builder's" {
  var other = Builder()
  fees = other.global("fees")
  job = skippable()
  expect message_of(() => _ = job.global(fees)) == "that global is from another builder"
}
