// Builds a Script for the machine, and runs it with an Outside.

import restarts {
  Body, Builder, Condition, ErrorKind, ForeignErrorKind, Function, Global, Handler, HostFunction,
  Job, Label, Pause, Program, Register, Reply, Restart, Term,
}
import ./helpers { foreign_kind }
import ./outside { Event, HostDown, Log, Option, Outside, View }
import ./scripts { Routine, Script, Side, Statement }

pub data Sample { program: Program, job: Job, host: Host }
pub data Host { outside: Outside, functions: List<HostFunction>, kinds: List<ErrorKind> }

// The handle for each of a Script's numbers.
data Names {
  functions: List<Function>,
  handlers: List<Handler> = [],
  kinds: List<ErrorKind>,
  restarts: List<Restart>,
  globals: List<Global>,
  host_functions: List<HostFunction>,
}

pub fn Sample.new(script: Script, outside: Outside) -> Sample {
  var builder = Builder()
  var names = Names {
    functions: List.filled_by(script.functions.size, number => {
      builder.declare("function {number}", parameters_of(script.functions[number]))
    }),
    kinds: [
      restarts.overflow,
      restarts.division_by_zero,
      restarts.too_deep,
      builder.error_kind("red"),
      builder.error_kind("green"),
    ],
    restarts: scripts.restart_names.map(
      name => builder.restart(name, takes_value: name == "use value")
    ),
    globals: List.filled_by(scripts.global_count, number => builder.global("global {number}")),
    host_functions: List.filled_by(
      scripts.host_function_count,
      count => builder.host_function("host {count}", u8(count)),
    ),
  }

  for number, routine in script.handlers {
    handler = builder.handler("handler {number}", parameters_of(routine), (edit f, error) => {
      write_routine(edit f, names, routine, [error.kind, error.detail])
    })

    names.handlers.push(handler)
  }

  for number, routine in script.functions {
    builder.define(names.functions[number], (edit f) => write_routine(edit f, names, routine, []))
  }

  arguments = List.filled(script.functions[0].parameter_count, 1)
  program = builder.build(names.functions[0])
  Sample {
    program,
    job: Job(program, arguments, script.max_depth),
    host: Host { outside, functions: names.host_functions, kinds: names.kinds },
  }
}

fn parameters_of(routine: Routine) -> List<Str> {
  List.filled(routine.parameter_count, "parameter")
}

data Locals { registers: List<Register>, labels: Map<Int, Label> }

fn write_routine(edit f: Body, names: Names, routine: Routine, error: [Register]) {
  var registers = List.filled_by(routine.parameter_count, position => f.parameter(position))
  registers.extend(error)
  while registers.size < routine.register_count { registers.push(f.register("register")) }
  labels = Map.of(scripts.labels_in(routine.body), label => (label, f.label()))
  write(edit f, names, Locals { registers, labels }, routine.body)
}

fn write(edit f: Body, names: Names, locals: Locals, body: [Statement]) {
  Locals { registers: r, labels } = locals
  for statement in body {
    match statement {
      :set(into, :register(from)) => f.set(r[into], r[from])
      :set(into, :constant(value)) => f.set(r[into], value)
      :compute(into, a, operator, :register(b)) => f.compute(r[into], r[a], operator, r[b])
      :compute(into, a, operator, :constant(b)) => f.compute(r[into], r[a], operator, b)
      :load(into, global) => f.load(r[into], names.globals[global])
      :store(global, from) => f.store(names.globals[global], r[from])
      :call(into, function, arguments) =>
        f.call(r[into], names.functions[function], arguments.map(a => r[a]))
      :call_host(into, arguments) =>
        f.call_host(r[into], names.host_functions[arguments.size], arguments.map(a => r[a]))
      :raise(kind, detail) => f.raise(names.kinds[kind], r[detail])
      :choose(restart, value) =>
        f.choose_if_offered(names.restarts[restart], if restart == 0 { r[value] } else { none })
      :give(from) => f.return_value(r[from])
      :place(label) => f.place(labels[label])
      :jump(label) => f.jump(labels[label])
      :jump_if(test, label) => match test.right {
        :register(b) => f.jump_if(r[test.left], test.comparison, r[b], labels[label])
        :constant(b) => f.jump_if(r[test.left], test.comparison, b, labels[label])
      }
      :when(test, inside) => match test.right {
        :register(b) => f.when(
          r[test.left],
          test.comparison,
          r[b],
          (edit g) => write(edit g, names, locals, inside),
        )
        :constant(b) =>
          f.when(r[test.left], test.comparison, b, (edit g) => write(edit g, names, locals, inside))
      }
      :repeat_while(test, inside) => match test.right {
        :register(b) => f.repeat_while(r[test.left], test.comparison, r[b], (edit g) => {
          write(edit g, names, locals, inside)
        })
        :constant(b) => f.repeat_while(r[test.left], test.comparison, b, (edit g) => {
          write(edit g, names, locals, inside)
        })
      }
      :with_handler(block, inside) => f.with_handler(
        names.handlers[block.handler],
        block.arguments.map(a => r[a]),
        block.errors.map(kind => names.kinds[kind]),
        (edit g) => write(edit g, names, locals, inside),
      )
      :with_restart(block, inside) => f.with_restart(
        names.restarts[block.restart],
        into: if block.restart == 0 { r[block.into] } else { none },
        resume_at: block.resume_at.map(label => labels[label]),
        errors: block.errors.map(kind => names.kinds[kind]),
        only_if: block.only_if.map(((left, comparison, right)) => {
          Condition(term(names, r, left), comparison, term(names, r, right))
        }),
        counter: block.counter.map(global => names.globals[global]),
        (edit g) => write(edit g, names, locals, inside),
      )
    }
  }
}

fn term(names: Names, registers: [Register], side: Side) -> Term {
  match side {
    :register(number) => :register(registers[number])
    :global(number) => :global(names.globals[number])
    :constant(value) => :constant(value)
    :detail => :detail
  }
}

pub fn Host.answer(edit self, function: HostFunction, arguments: [Int]) -> Reply {
  if @functions.find(function) != arguments.size { panic("the wrong host function was called") }
  match @outside.answer(arguments) {
    :value(value) => :value(value)
    :error(kind, detail) => :error(@kinds.get(kind) else foreign_kind(kind), detail)
  }
}

// Runs one slice, and makes a choice if the job pauses.
pub fn Sample.run_for(edit self, steps: Int) -> Event {
  outcome = @job.run_for(
    steps,
    (function, arguments) => @host.answer(function, arguments),
  ) catch failure {
    return match failure {
      HostDown(_) => :host_failed
      ForeignErrorKind(_) => :reply_refused
    }
  }

  match outcome {
    none => :running
    some(:finished(value)) => :finished(value)
    some(:paused(pause)) => {
      if not pause.options.is_empty() {
        (position, value) = @host.outside.pick(pause.options.size)
        offer = pause.options[position]
        @job.choose(offer, if offer.takes_value { value } else { none })
      }

      :paused(view_of(pause))
    }
  }
}

fn view_of(pause: Pause) -> View {
  View {
    errors: ([pause.error] + pause.while_handling).map(error => (error.name, error.detail)),
    options: pause.options.map(offer => Option {
      name: offer.name,
      takes_value: offer.takes_value,
      function: offer.function,
      discards: offer.discards,
    }),
    frames: pause.frames.map(frame => (frame.function, frame.registers.map(((_, value)) => value))),
    globals: pause.globals.map(((_, value)) => value),
  }
}

// Runs these slices, or stops when the job can't go on. `prepare` is called before each.
pub fn Sample.observe(
  edit self,
  slices: [Int],
  prepare: fn(edit Job) fails restarts.RestoreError,
) -> Log {
  var log = Log()
  for steps in slices {
    prepare(edit @job)
    event = @run_for(steps)
    is_over = event is :finished(_) or (event is :paused(view) and view.options.is_empty())
    log.push((event, @host.outside.digest))
    if is_over { break }
  }

  log
}
