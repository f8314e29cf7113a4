// What a builder refuses. For handles from elsewhere, see handles.tests.

import restarts { Body, BuildError, Builder }
import ./helpers { GaveUp }

test "a function has at most 256 registers" {
  var builder = Builder()
  expect builder.declare("wide", List.filled(257, "r")) fails BuildError.too_many_registers("wide")
  expect builder.function("full", List.filled(256, "r"), (edit _) => {}) succeeds
  expect builder.function(
    "over",
    List.filled(256, "r"),
    (edit f) => _ = f.register("extra"),
  ) fails BuildError.too_many_registers("over")
}

test "a parameter has to exist" {
  position = each(-1, 1)
  var builder = Builder()
  expect builder.function(
    "main",
    ["only"],
    (edit f) => f.return_value(f.parameter(position)),
  ) fails BuildError.no_such_parameter("main", position)
}

test "a label that's used is placed exactly once" {
  var builder = Builder()
  expect builder.function(
    "never",
    [],
    (edit f) => f.jump(f.label()),
  ) fails BuildError.label_not_placed("never")

  expect builder.function("twice", [], (edit f) => {
    label = f.label()
    f.place(label)
    f.place(label)
  }) fails BuildError.label_placed_twice("twice")
}

test "a declared function gets exactly one body" {
  var builder = Builder()
  main = builder.declare("main", [])
  expect builder.build(main) fails BuildError.not_defined("main")
  expect builder.define(main, (edit f) => f.jump(f.label())) fails BuildError.label_not_placed(
    "main"
  )
  builder.define(main, (edit _) => {})
  expect builder.define(main, (edit _) => {}) fails BuildError.defined_twice("main")
  expect builder.build(main) succeeds
}

test "a call passes one value for each parameter" {
  var builder = Builder()
  callee = builder.function("callee", ["a"], (edit _) => {})
  expect builder.function(
    "main",
    [],
    (edit f) => f.call(f.register("answer"), callee),
  ) fails BuildError.wrong_argument_count("main", "callee")
}

test "a function that's refused leaves the builder usable" {
  var builder = Builder()
  expect builder.function(
    "bad",
    [],
    (edit f) => f.jump(f.label()),
  ) fails BuildError.label_not_placed("bad")
  main = builder.function("good", [], (edit _) => {})
  expect builder.build(main) succeeds
}

test "a restart has a register exactly if it takes a value" {
  var builder = Builder()
  skip = builder.restart("skip")
  use = builder.restart("use", takes_value: true)
  expect builder.function(
    "main",
    [],
    (edit f) => f.with_restart(use, (edit _) => {}),
  ) fails BuildError.wrong_argument_count("main", "use")
  expect builder.function(
    "main",
    ["a"],
    (edit f) => f.with_restart(skip, into: f.parameter(0), (edit _) => {}),
  ) fails BuildError.wrong_argument_count("main", "skip")
}

test "a restart's label has to be placed" {
  var builder = Builder()
  retry = builder.restart("retry")
  expect builder.function(
    "main",
    [],
    (edit f) => f.with_restart(retry, resume_at: f.label(), (edit _) => {}),
  ) fails BuildError.label_not_placed("main")
}

test "a handler is given one value for each parameter" {
  var builder = Builder()
  handler = builder.handler("handler", ["limit"], (edit _, _) => {})
  expect builder.function(
    "main",
    [],
    (edit f) => f.with_handler(handler, (edit _) => {}),
  ) fails BuildError.wrong_argument_count("main", "handler")
}

test "a function is refused if its writer carries on after a restart's block has failed" {
  var builder = Builder()
  (failure, skip) = (builder.error_kind("failure"), builder.restart("skip"))
  expect builder.function("main", ["a"], (edit f) => {
    f.with_restart(skip, (edit block) => {
      block.raise(failure, block.parameter(0))
      fail GaveUp {}
    }) catch GaveUp(_) {}
  }) fails BuildError.unfinished_block("main")
}

type Block = when | repeat_while | with_restart | with_handler

test "a function is built exactly if all of its blocks were finished" (
  blocks: List<(Block, Bool)>,
) {
  var builder = Builder()
  (skip, handler) = (builder.restart("skip"), builder.handler("handler", [], (edit _, _) => {}))
  is_built = {
    _ = builder.function("main", ["a"], (edit f) => {
      a = f.parameter(0)
      for (block, gives_up) in blocks {
        match block {
          :when => f.when(a, :less, 0, (edit g) => write_some(edit g, gives_up))
          :repeat_while => f.repeat_while(a, :less, 0, (edit g) => write_some(edit g, gives_up))
          :with_restart => f.with_restart(skip, (edit g) => write_some(edit g, gives_up))
          :with_handler => f.with_handler(handler, (edit g) => write_some(edit g, gives_up))
        } catch GaveUp(_) {}
      }
    })

    true
  } catch BuildError(mistake) {
    expect mistake == :unfinished_block("main")
    false
  }

  expect is_built == blocks.all(((_, gives_up)) => not gives_up)
}

fn write_some(edit f: Body, gives_up: Bool) {
  f.set(f.parameter(0), 1)
  if gives_up { fail GaveUp {} }
}
