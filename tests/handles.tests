// Uses handles where they don't belong: one builder's with another, and one function's registers
// and labels in another. For a host that replies with a foreign error kind, see host.tests.

import restarts {
  Body, BuildError, Builder, Condition, ErrorKind, ForeignGlobal, Function, Global, Handler,
  HostFunction, Job, Label, Register, Restart,
}
import ./example { Night, Report }
import ./helpers { GaveUp, foreign_kind, no_host }

// Each way to give a function a constant.
type Operand = set | compute | jump_if | when | repeat_while

fn Operand.write_kind(self, edit f: Body, kind: ErrorKind) {
  a = f.register("a")
  match self {
    :set => f.set(a, kind)
    :compute => f.compute(a, a, :add, kind)
    :jump_if => {
      end = f.label()
      f.jump_if(a, :equal, kind, end)
      f.place(end)
    }
    :when => f.when(a, :equal, kind, (edit _) => {})
    :repeat_while => f.repeat_while(a, :equal, kind, (edit _) => {})
  }
}

fn with_one_kind() -> Builder {
  var builder = Builder()
  _ = builder.error_kind("ours")
  builder
}

test "another builder's second or sixth error kind is refused as a value" {
  (operand, kind) = (each(Operand.all), foreign_kind(each(4, 8)))
  var builder = with_one_kind(), said = ""
  _ = builder.function("main", [], (edit f) => operand.write_kind(edit f, kind)) catch mistake {
    said = "{mistake}"
  }

  expect said == "main uses something from another function or another builder"
}

test "another builder's first error kind is accepted as a value, as the machine's own is" {
  (operand, kind) = (each(Operand.all), each(foreign_kind(3), restarts.overflow))
  var builder = with_one_kind()
  main = builder.function("main", [], (edit f) => operand.write_kind(edit f, kind))
  expect builder.build(main) succeeds
}

test "a plain number is never taken for an error kind" {
  var builder = with_one_kind()
  main = builder.function("main", [], (edit f) => {
    (a, end) = (f.register("a"), f.label())
    f.set(a, 1000)
    f.compute(a, a, :add, 1000)
    f.jump_if(a, :equal, 1000, end)
    f.when(a, :equal, 1000, (edit _) => {})
    f.repeat_while(a, :equal, 1000, (edit _) => {})
    f.place(end)
  })

  expect builder.build(main) succeeds
}

test "a kind that's in range is taken for the one that has its number" {
  var builder = Builder()
  (ours, theirs) = (builder.error_kind("ours"), foreign_kind(3))
  main = builder.function("main", [], (edit f) => {
    difference = f.register("difference")
    f.set(difference, ours)
    f.compute(difference, difference, :subtract, theirs)
    f.return_value(difference)
  })

  var job = Job(builder.build(main))
  expect job.run(no_host) == :finished(0)
}

// One of each sort of handle that a builder gives out.
data Handles {
  kind: ErrorKind,
  global: Global,
  restart: Restart,
  host_function: HostFunction,
  function: Function,
  handler: Handler,
}

fn add_handles(edit builder: Builder, number: Int) -> Handles {
  Handles {
    kind: builder.error_kind("kind"),
    global: builder.global("global"),
    restart: builder.restart("restart {number}"),
    host_function: builder.host_function("host", 0),
    function: builder.function("function", [], (edit _) => {}),
    handler: builder.handler("handler", [], (edit _, _) => {}),
  }
}

// Each place where a body takes one.
type Use =
  | value(Operand)
  | raise
  | restart_errors
  | handler_errors
  | load
  | store
  | counter
  | left_term
  | right_term
  | with_restart
  | choose
  | call_host
  | call
  | with_handler

// Uses one of `given`, and takes anything else that it needs from `own`.
fn Use.write(self, edit f: Body, given: Handles, own: Handles) {
  a = f.register("a")
  match self {
    :value(operand) => operand.write_kind(edit f, given.kind)
    :raise => f.raise(given.kind, a)
    :restart_errors => f.with_restart(own.restart, errors: [given.kind], (edit _) => {})
    :handler_errors => f.with_handler(own.handler, errors: [given.kind], (edit _) => {})
    :load => f.load(a, given.global)
    :store => f.store(given.global, a)
    :counter => f.with_restart(own.restart, counter: given.global, (edit _) => {})
    :left_term => {
      condition = Condition(:global(given.global), :less, :detail)
      f.with_restart(own.restart, only_if: [condition], (edit _) => {})
    }
    :right_term => {
      condition = Condition(:detail, :less, :global(given.global))
      f.with_restart(own.restart, only_if: [condition], (edit _) => {})
    }
    :with_restart => f.with_restart(given.restart, (edit _) => {})
    :choose => f.choose_if_offered(given.restart)
    :call_host => f.call_host(a, given.host_function)
    :call => f.call(a, given.function)
    :with_handler => f.with_handler(given.handler, (edit _) => {})
  }
}

type Count = Int where 1 <= it <= 4

test "wherever another builder's handle is used, it's refused exactly if it's out of range" (
  use: Use,
  our_count: Count,
  their_count: Count,
) {
  var builder = Builder(), other = Builder()
  (main, _) = (builder.declare("main", []), other.declare("main", []))
  ours = List.filled_by(our_count, number => add_handles(edit builder, number))
  theirs = List.filled_by(their_count, number => add_handles(edit other, number))
  for number, given in theirs {
    var attempt = copy builder, mistake: BuildError? = none
    attempt.define(main, (edit f) => use.write(edit f, given, ours[0])) catch e { mistake = e }
    expect mistake == if number < our_count { none } else { some(:foreign_handle("main")) }
  }
}

test "a register can't be used by another function" {
  var builder = Builder(), leaked = List<Register>()
  _ = builder.function("first", ["a"], (edit f) => leaked.push(f.parameter(0)))
  expect builder.function(
    "second",
    ["b"],
    (edit f) => f.return_value(leaked[0]),
  ) fails BuildError.foreign_handle("second")
}

test "a register of a function that was refused can't be used by another" {
  var builder = Builder(), leaked = List<Register>()
  expect builder.function("first", ["a"], (edit f) => {
    leaked.push(f.parameter(0))
    f.jump(f.label())
  }) fails BuildError.label_not_placed("first")

  expect builder.function(
    "second",
    ["b"],
    (edit f) => f.return_value(leaked[0]),
  ) fails BuildError.foreign_handle("second")
}

// How a body is added, and whether its writer gives up at the end.
data Attempt { way: Way, gives_up: Bool }
type Way = function | handler | definition

data Leaks { registers: List<Register> = [], labels: List<Label> = [] }

fn Leaks.write(edit self, edit f: Body, gives_up: Bool) {
  (register, label) = (f.register("own"), f.label())
  f.place(label)
  for earlier in @registers {
    expect f.set(register, earlier) fails BuildError.foreign_handle(_)
  }

  for earlier in @labels { expect f.jump(earlier) fails BuildError.foreign_handle(_) }
  @registers.push(register)
  @labels.push(label)
  if gives_up { fail GaveUp {} }
}

test "no body accepts a register or a label of any earlier one" (attempts: List<Attempt>) {
  var builder = Builder(), leaks = Leaks {}
  var declared = builder.declare("declared", [])
  for Attempt { way, gives_up } in attempts {
    match way {
      :function => _ = builder.function("function", [], (edit f) => leaks.write(edit f, gives_up))
      :handler => _ = builder.handler("handler", [], (edit f, _) => leaks.write(edit f, gives_up))
      :definition => {
        builder.define(declared, (edit f) => leaks.write(edit f, gives_up))
        declared = builder.declare("declared", [])
      }
    } catch GaveUp(_) {}
  }
}

test "an error kind or a main function that this builder doesn't have is refused" {
  var other = Builder(), builder = Builder()
  kind = other.error_kind("theirs")
  function = other.function("theirs", [], (edit _) => {})
  expect builder.function(
    "main",
    ["a"],
    (edit f) => f.raise(kind, f.parameter(0)),
  ) fails BuildError.foreign_handle("main")
  expect builder.build(function) fails BuildError.foreign_handle(_)
}

test "another builder's global is refused as a counter, as it is for a store" {
  var builder = Builder(), other = Builder()
  (skip, foreign) = (builder.restart("skip"), other.global("skipped"))
  expect builder.function("main", [], (edit f) => {
    f.with_restart(skip, counter: foreign, (edit _) => {})
  }) fails BuildError.foreign_handle("main")

  expect builder.function("main", [], (edit f) => {
    f.store(foreign, f.register("zero"))
  }) fails BuildError.foreign_handle("main")
}

test "another builder's global is refused, and the job goes on waiting" {
  var night = Night(Report()), other = Builder()
  theirs = ["first", "second", "third"].map(name => other.global(name))
  pause = night.pause()
  expect night.job.global(theirs[2]) fails ForeignGlobal {}
  night.job.choose(pause.options[1])
  expect night.run() == :finished(9_999_998)
}
