import restarts { Body, BuildError, Builder, Label, Register }

test "a function has at most 256 registers" {
  var builder = Builder()
  expect builder.declare("wide", List.filled(257, "r")) fails BuildError.too_many_registers("wide")
  expect builder.function("full", List.filled(256, "r"), (edit _) => {}) succeeds
  expect builder.function(
    "over",
    List.filled(256, "r"),
    (edit f) => _ = f.register("extra"),
  ) fails BuildError.too_many_registers("over")
}

test "a parameter has to exist" {
  position = each(-1, 1)
  var builder = Builder()
  expect builder.function(
    "main",
    ["only"],
    (edit f) => f.return_value(f.parameter(position)),
  ) fails BuildError.no_such_parameter("main", position)
}

test "a register can't be used by another function" {
  var builder = Builder(), leaked = List<Register>()
  _ = builder.function("first", ["a"], (edit f) => leaked.push(f.parameter(0)))
  expect builder.function(
    "second",
    ["b"],
    (edit f) => f.return_value(leaked[0]),
  ) fails BuildError.foreign_handle("second")
}

test "nor can one from a function that was refused" {
  var builder = Builder(), leaked = List<Register>()
  expect builder.function("first", ["a"], (edit f) => {
    leaked.push(f.parameter(0))
    f.jump(f.label())
  }) fails BuildError.label_not_placed("first")

  expect builder.function(
    "second",
    ["b"],
    (edit f) => f.return_value(leaked[0]),
  ) fails BuildError.foreign_handle("second")
}

// How a body is added, and whether its writer gives up at the end.
data Attempt { way: Way, gives_up: Bool }
type Way = function | handler | definition
data GaveUp {}

data Leaks { registers: List<Register> = [], labels: List<Label> = [] }

fn Leaks.write(edit self, edit f: Body, gives_up: Bool) {
  (register, label) = (f.register("own"), f.label())
  f.place(label)
  for earlier in @registers {
    expect f.set(register, earlier) fails BuildError.foreign_handle(_)
  }

  for earlier in @labels { expect f.jump(earlier) fails BuildError.foreign_handle(_) }
  @registers.push(register)
  @labels.push(label)
  if gives_up { fail GaveUp {} }
}

test "no body accepts a register or a label of any earlier one" (attempts: List<Attempt>) {
  var builder = Builder(), leaks = Leaks {}
  var declared = builder.declare("declared", [])
  for Attempt { way, gives_up } in attempts {
    match way {
      :function => _ = builder.function("function", [], (edit f) => leaks.write(edit f, gives_up))
      :handler => _ = builder.handler("handler", [], (edit f, _) => leaks.write(edit f, gives_up))
      :definition => {
        builder.define(declared, (edit f) => leaks.write(edit f, gives_up))
        declared = builder.declare("declared", [])
      }
    } catch GaveUp(_) {}
  }
}

test "what this builder doesn't have is refused" {
  var other = Builder(), builder = Builder()
  kind = other.error_kind("theirs")
  function = other.function("theirs", [], (edit _) => {})
  expect builder.function(
    "main",
    ["a"],
    (edit f) => f.raise(kind, f.parameter(0)),
  ) fails BuildError.foreign_handle("main")
  expect builder.build(function) fails BuildError.foreign_handle(_)
}

test "a label that's used is placed exactly once" {
  var builder = Builder()
  expect builder.function(
    "never",
    [],
    (edit f) => f.jump(f.label()),
  ) fails BuildError.label_not_placed("never")

  expect builder.function("twice", [], (edit f) => {
    label = f.label()
    f.place(label)
    f.place(label)
  }) fails BuildError.label_placed_twice("twice")
}

test "a declared function gets exactly one body" {
  var builder = Builder()
  main = builder.declare("main", [])
  expect builder.build(main) fails BuildError.not_defined("main")
  expect builder.define(main, (edit f) => f.jump(f.label())) fails BuildError.label_not_placed(
    "main"
  )
  builder.define(main, (edit _) => {})
  expect builder.define(main, (edit _) => {}) fails BuildError.defined_twice("main")
  expect builder.build(main) succeeds
}

test "a call passes one value for each parameter" {
  var builder = Builder()
  callee = builder.function("callee", ["a"], (edit _) => {})
  expect builder.function(
    "main",
    [],
    (edit f) => f.call(f.register("answer"), callee),
  ) fails BuildError.wrong_argument_count("main", "callee")
}

test "a function that's refused leaves the builder usable" {
  var builder = Builder()
  expect builder.function(
    "bad",
    [],
    (edit f) => f.jump(f.label()),
  ) fails BuildError.label_not_placed("bad")
  main = builder.function("good", [], (edit _) => {})
  expect builder.build(main) succeeds
}

test "a restart has a register exactly if it takes a value" {
  var builder = Builder()
  skip = builder.restart("skip")
  use = builder.restart("use", takes_value: true)
  expect builder.function(
    "main",
    [],
    (edit f) => f.with_restart(use, (edit _) => {}),
  ) fails BuildError.wrong_argument_count("main", "use")
  expect builder.function(
    "main",
    ["a"],
    (edit f) => f.with_restart(skip, into: f.parameter(0), (edit _) => {}),
  ) fails BuildError.wrong_argument_count("main", "skip")
}

test "a restart's label has to be placed" {
  var builder = Builder()
  retry = builder.restart("retry")
  expect builder.function(
    "main",
    [],
    (edit f) => f.with_restart(retry, resume_at: f.label(), (edit _) => {}),
  ) fails BuildError.label_not_placed("main")
}

test "a handler is given one value for each parameter" {
  var builder = Builder()
  handler = builder.handler("handler", ["limit"], (edit _, _) => {})
  expect builder.function(
    "main",
    [],
    (edit f) => f.with_handler(handler, (edit _) => {}),
  ) fails BuildError.wrong_argument_count("main", "handler")
}

test "a function is refused if its writer carries on after a restart's block has failed" {
  var builder = Builder()
  (failure, skip) = (builder.error_kind("failure"), builder.restart("skip"))
  expect builder.function("main", ["a"], (edit f) => {
    f.with_restart(skip, (edit block) => {
      block.raise(failure, block.parameter(0))
      fail GaveUp {}
    }) catch GaveUp(_) {}
  }) fails BuildError.unfinished_block("main")
}

type Block = when | repeat_while | with_restart | with_handler

test "a function is built exactly if all of its blocks were finished" (
  blocks: List<(Block, Bool)>,
) {
  var builder = Builder()
  (skip, handler) = (builder.restart("skip"), builder.handler("handler", [], (edit _, _) => {}))
  is_built = {
    _ = builder.function("main", ["a"], (edit f) => {
      a = f.parameter(0)
      for (block, gives_up) in blocks {
        match block {
          :when => f.when(a, :less, 0, (edit g) => write_some(edit g, gives_up))
          :repeat_while => f.repeat_while(a, :less, 0, (edit g) => write_some(edit g, gives_up))
          :with_restart => f.with_restart(skip, (edit g) => write_some(edit g, gives_up))
          :with_handler => f.with_handler(handler, (edit g) => write_some(edit g, gives_up))
        } catch GaveUp(_) {}
      }
    })

    true
  } catch BuildError(mistake) {
    expect mistake == :unfinished_block("main")
    false
  }

  expect is_built == blocks.all(((_, gives_up)) => not gives_up)
}

fn write_some(edit f: Body, gives_up: Bool) {
  f.set(f.parameter(0), 1)
  if gives_up { fail GaveUp {} }
}

test "another builder's global is refused as a counter, as it is for a store" {
  var builder = Builder(), other = Builder()
  (skip, foreign) = (builder.restart("skip"), other.global("skipped"))
  expect builder.function("main", [], (edit f) => {
    f.with_restart(skip, counter: foreign, (edit _) => {})
  }) fails BuildError.foreign_handle("main")

  expect builder.function("main", [], (edit f) => {
    f.store(foreign, f.register("zero"))
  }) fails BuildError.foreign_handle("main")
}
