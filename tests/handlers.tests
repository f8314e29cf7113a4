import restarts { Body, Builder, ErrorKind, Function, Handler, HostFunction, Job, Outcome, Restart }
import ./helpers { no_host }

// A builder with what these tests share. Handlers tell the host their id and their error's detail.
data Kit { builder: Builder, note: HostFunction, failure: ErrorKind, use_value: Restart }

fn Kit.new() -> Kit {
  var builder = Builder()
  note = builder.host_function("note", 2)
  failure = builder.error_kind("failure")
  use_value = builder.restart("use value", takes_value: true)
  Kit { builder, note, failure, use_value }
}

// What a handler does once it has told the host: decline, use a value, or raise with a detail.
type Deed = decline | use(Int) | raise(Int)

fn Kit.handler(edit self, id: Int, deed: Deed) -> Handler {
  (note, failure, use_value) = (@note, @failure, @use_value)
  @builder.handler("handler {id}", [], (edit f, error) => {
    f.call_host(f.register("ignored"), note, [constant(edit f, id), error.detail])
    match deed {
      :decline => {}
      :use(value) => f.choose_if_offered(use_value, constant(edit f, value))
      :raise(detail) => f.raise(failure, constant(edit f, detail))
    }
  })
}

fn constant(edit f: Body, value: Int) -> restarts.Register {
  register = f.register("constant")
  f.set(register, value)
  register
}

// A function that fails with the detail 1, and returns the value that a restart gives it.
fn Kit.failing(edit self) -> Function {
  (failure, use_value) = (@failure, @use_value)
  @builder.function("failing", [], (edit f) => {
    value = constant(edit f, 1)
    f.with_restart(use_value, into: value, (edit block) => block.raise(failure, value))
    f.return_value(value)
  })
}

// A function that calls `callee` inside these handlers, of which the first is the innermost.
fn Kit.around(edit self, callee: Function, handlers: [Handler]) -> Function {
  @builder.function("around", [], (edit f) => return_inside(edit f, callee, handlers))
}

fn return_inside(edit f: Body, callee: Function, handlers: [Handler]) {
  if handlers.last() is some(outermost) {
    return f.with_handler(
      outermost,
      (edit block) => return_inside(edit block, callee, handlers[..handlers.size - 1]),
    )
  }

  answer = f.register("answer")
  f.call(answer, callee)
  f.return_value(answer)
}

// `asked` has each handler's id and the detail that it got.
data Run { job: Job, outcome: Outcome, asked: List<(Int, Int)> }

fn Kit.run(self, main: Function) -> Run {
  var job = Job(@builder.build(main)), asked = List<(Int, Int)>()
  outcome = job.run((_, arguments) => {
    asked.push((arguments[0], arguments[1]))
    :value(0)
  })

  Run { job, outcome, asked }
}

// Runs a failing function under two others, which have two handlers each. 0 is the innermost.
fn run_nested(deeds: [Deed; 4]) -> Run {
  var kit = Kit()
  handlers = List.filled_by(4, id => kit.handler(id, deeds[id]))
  failing = kit.failing()
  inner = kit.around(failing, handlers[..2])
  outer = kit.around(inner, handlers[2..])
  kit.run(outer)
}

test "handlers are asked from the innermost outward, until one chooses" {
  run = run_nested([:decline, :decline, :use(42), :use(43)])
  expect run.asked == [(0, 1), (1, 1), (2, 1)]
  expect run.outcome == :finished(42)
}

test "if all decline, the job pauses with the failing frame on top" {
  run = run_nested([:decline, :decline, :decline, :decline])
  expect run.asked == [(0, 1), (1, 1), (2, 1), (3, 1)]
  :paused(pause) = run.outcome else panic("the job should have paused")
  expect pause.frames.map(frame => frame.function) == ["failing", "around", "around"]
  expect pause.while_handling.is_empty() and pause.options.size == 1
}

test "a handler's own error goes to those outside it, which can still use the inner restart" {
  run = run_nested([:decline, :raise(2), :decline, :use(42)])
  expect run.asked == [(0, 1), (1, 1), (2, 2), (3, 2)]
  expect run.outcome == :finished(42)
}

test "handlers that fail stay on top of the first failing frame, which can still be repaired" {
  var run = run_nested([:raise(2), :decline, :raise(3), :decline])
  expect run.asked == [(0, 1), (1, 2), (2, 2), (3, 3)]
  :paused(pause) = run.outcome else panic("the job should have paused")
  expect pause.frames.map(frame => frame.function)
    == ["handler 2", "handler 0", "failing", "around", "around"]
  expect pause.error.detail == 3 and pause.while_handling.map(error => error.detail) == [2, 1]

  expect "{pause}".starts_with(
    "Paused by failure (3)\n  while handling failure (2)\n  while handling failure (1)\n"
  )

  run.job.choose(pause.options[0], 42)
  expect run.job.run((_, _) => panic("no handler is still running")) == :finished(42)
}

test "a handler that's set up twice doesn't receive its own error" {
  var kit = Kit()
  raising = kit.handler(0, :raise(2))
  failing = kit.failing()
  inner = kit.around(failing, [raising, raising])
  outer = kit.around(inner, [raising])
  run = kit.run(outer)
  expect run.asked == [(0, 1)]
  expect run.outcome is :paused(pause) and pause.error.detail == 2
}

test "a handler has room to run when the calls are too deep" {
  var builder = Builder()
  give_up = builder.restart("give up", takes_value: true)
  choose =
    builder.function("choose", ["value"], (edit f) => f.choose_if_offered(give_up, f.parameter(0)))
  handler = builder.handler("handler", [], (edit f, error) => {
    f.when(error.kind, :equal, restarts.too_deep, (edit deep) => deep.call(error.detail, choose, [
      error.detail,
    ]))
  })

  endless = builder.declare("endless", [])
  builder.define(endless, (edit f) => f.call(f.register("answer"), endless))
  main = builder.function("main", [], (edit f) => {
    answer = f.register("answer")
    f.call(answer, choose, [answer])  // No handler is running, so this returns.
    f.with_restart(give_up, into: answer, (edit block) => return_inside(edit block, endless, [
      handler,
    ]))
    f.return_value(answer)
  })

  var job = Job(builder.build(main), max_depth: 50)
  expect job.run(no_host) == :finished(50)
}

test "a handler gets the innermost restart of a name, though it was named in two places" {
  var kit = Kit()
  (handler, outer, failure) = (kit.handler(0, :use(42)), kit.use_value, kit.failure)
  inner = kit.builder.restart("use value", takes_value: true)
  main = kit.builder.function("main", [], (edit f) => {
    value = f.register("value")
    f.with_handler(handler, (edit night) => night.with_restart(outer, into: value, (edit batch) => {
      batch.with_restart(inner, into: value, (edit record) => record.raise(failure, value))
      batch.compute(value, value, :add, 100)
    }))

    f.return_value(value)
  })

  expect kit.run(main).outcome == :finished(142)
}
