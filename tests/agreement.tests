// Runs random Scripts on the machine, and compares all that can be seen with the model's run.

import random
import restarts {
  Body, Builder, Condition, ErrorKind, Function, Global, Handler, HostFunction, Job, Pause, Program,
  Register, Restart, Term,
}
import ./model
import ./scripts { Outside, Script, Side, Statement }

data Names {
  functions: List<Function>,
  handlers: List<Handler>,
  kinds: List<ErrorKind>,
  restarts: List<Restart>,
  global: Global,
  enter: HostFunction,
  attempt: HostFunction,
  host: HostFunction,
}

fn compile(script: Script) -> (Program, Names) {
  var builder = Builder()
  var names = Names {
    functions: List.filled_by(
      script.functions.size,
      number => builder.declare("function {number}", ["a"]),
    ),
    handlers: [],
    kinds: [
      restarts.overflow,
      restarts.division_by_zero,
      restarts.too_deep,
      builder.error_kind("red"),
      builder.error_kind("green"),
    ],
    restarts: scripts.restart_names.map(
      name => builder.restart(name, takes_value: name == "use value")
    ),
    global: builder.global("global"),
    enter: builder.host_function("enter", 4),
    attempt: builder.host_function("attempt", 0),
    host: builder.host_function("host", 1),
  }

  for number, body in script.handlers {
    handler = builder.handler("handler {number}", ["a"], (edit f, error) => {
      write_function(edit f, names, -1 - number, [f.parameter(0), error.kind, error.detail], body)
    })

    names.handlers.push(handler)
  }

  for number, body in script.functions {
    builder.define(names.functions[number], (edit f) => {
      registers = [f.parameter(0), f.register("b"), f.register("c")]
      write_function(edit f, names, number, registers, body)
    })
  }

  (builder.build(names.functions[0]), names)
}

// The host is told of each call, by an id that's negative for a handler. That takes a fourth
// register.
fn write_function(edit f: Body, names: Names, id: Int, registers: [Register], body: [Statement]) {
  scratch = f.register("scratch")
  f.set(scratch, id)
  f.call_host(scratch, names.enter, [scratch] + registers)
  write(edit f, names, registers + [scratch], body)
}

fn write(edit f: Body, names: Names, r: [Register], body: [Statement]) {
  for statement in body {
    match statement {
      :set(into, value) => f.set(r[into], value)
      :compute(into, left, operator, right) => f.compute(r[into], r[left], operator, r[right])
      :store(from) => f.store(names.global, r[from])
      :call(into, function, argument) => f.call(r[into], names.functions[function], [r[argument]])
      :call_host(into, argument) => f.call_host(r[into], names.host, [r[argument]])
      :raise(kind, detail) => f.raise(names.kinds[kind], r[detail])
      :choose(restart, value) =>
        f.choose_if_offered(names.restarts[restart], if restart == 0 { r[value] } else { none })
      :give(from) => f.return_value(r[from])
      :when(left, comparison, right, inside) =>
        f.when(r[left], comparison, right, (edit inner) => write(edit inner, names, r, inside))
      :with_handler(block, inside) => {
        errors = block.errors.map(kind => names.kinds[kind])
        f.with_handler(
          names.handlers[block.handler],
          [r[block.argument]],
          errors,
          (edit inner) => write(edit inner, names, r, inside),
        )
      }
      :with_restart(block, inside) => {
        start = f.label()
        f.place(start)
        f.call_host(r[3], names.attempt)
        f.with_restart(
          names.restarts[block.restart],
          into: if block.restart == 0 { r[block.into] } else { none },
          resume_at: if block.restart == 2 { start } else { none },
          errors: block.errors.map(kind => names.kinds[kind]),
          only_if: block.only_if.map(
            ((left, comparison, right)) => Condition(
              term(names, r, left),
              comparison,
              term(names, r, right),
            )
          ),
          (edit inner) => write(edit inner, names, r, inside),
        )
      }
    }
  }
}

fn term(names: Names, registers: [Register], side: Side) -> Term {
  match side {
    :register(number) => :register(registers[number])
    :global => :global(names.global)
    :constant(value) => :constant(value)
    :detail => :detail
  }
}

// Runs a Script `steps` instructions at a time, and returns all that the host and the operator see.
fn observe(script: Script, steps: Size) -> List<Text> {
  (program, names) = compile(script)
  var job = Job(program, [1], max_depth: scripts.max_depth), outside = Outside {}
  {
    loop {
      outcome = job.run_for(
        steps,
        (function, arguments) => answer(edit outside, names, function, arguments),
      ) else continue
      match outcome {
        :paused(pause) => {
          offer = pause.options[pick(edit outside, pause)]
          job.choose(offer, if offer.takes_value { 2 } else { none })
        }
        :finished(value) => {
          outside.note("finished {value}")
          break
        }
      }
    }
  } catch scripts.Ended(_) {}

  outside.log
}

fn answer(
  edit outside: Outside,
  names: Names,
  function: HostFunction,
  arguments: [Int],
) -> restarts.Reply {
  if function == names.host {
    return :value(outside.answer(arguments[0]) else return :error(names.kinds[3], 1))
  }

  if function == names.attempt {
    outside.note("attempt")
  } else {
    name = if arguments[0] < 0 { "handler {-1 - arguments[0]}" } else { "function {arguments[0]}" }
    outside.note("enter {name} {arguments[1..]}")
  }

  :value(0)
}

fn pick(edit outside: Outside, pause: Pause) -> Int {
  outside.pick(
    ([pause.error] + pause.while_handling).map(error => "{error.name} {error.detail}"),
    pause.options.map(offer => "{offer.name} {offer.discards}"),
    pause.frames.map(frame => "{frame.function} {frame.registers[..3].map(((_, value)) => value)}"),
    pause.globals[0].1,
  )
}

test "the machine agrees with the model" (seed: Int) {
  var rng = random.new(seed)
  script = scripts.generate(edit rng)
  expect observe(script, rng.between(1, 40)) == model.observe(script)
}

test "it agrees on many jobs, which between them reach the hard cases" {
  set_time_limit(120s)
  var rng = random.new(1), finished = 0, nested_pauses = 0, handler_calls = 0
  for _ in 0..1500 {
    script = scripts.generate(edit rng)
    log = observe(script, 1 << 20)
    expect log == model.observe(script)
    finished += log.count(line => line.starts_with("finished"))
    handler_calls += log.count(line => line.starts_with("enter handler"))
    nested_pauses += log.count(line => line.starts_with("pause") and line.count("handler") >= 2)
  }

  expect finished > 100 and nested_pauses > 100 and handler_calls > 1000
}
