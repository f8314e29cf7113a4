// Random jobs, most of which loop for ever, and a host for them. Unlike Scripts, they have every
// kind of instruction, and jump in and out of blocks.

import random
import restarts {
  Body, Builder, Comparison, Condition, ErrorKind, Function, Global, Handler, HostFunction, Job,
  Label, Operator, Register, Reply, Restart, Term,
}

pub data Sample { job: Job, host: Host }

// What a function may use. Only the first restart takes a value, and each host function takes as
// many arguments as its position.
data Parts {
  kinds: List<ErrorKind>,
  restarts: List<Restart>,
  globals: List<Global>,
  host_functions: List<HostFunction>,
  callees: List<(Function, Size)> = [],
  handlers: List<Handler> = [],
}

// The function that's being written. Its labels are placed at its end, if not before.
type Author { rng: random.Rng, parts: Parts, registers: List<Register>, unplaced: List<Label> }

pub fn generate(seed: Int) -> Sample {
  var builder = Builder()
  kinds = [builder.error_kind("red"), builder.error_kind("green")]
  parts = Parts {
    kinds: kinds.list() + [restarts.overflow, restarts.division_by_zero, restarts.too_deep],
    restarts: List.filled_by(3, n => builder.restart("restart {n}", takes_value: n == 0)),
    globals: List.filled_by(2, n => builder.global("global {n}")),
    host_functions: List.filled_by(5, count => builder.host_function("host {count}", u8(count))),
  }

  var author = Author { rng: random.new(seed), parts, registers: [], unplaced: [] }
  for _ in 0..3 {
    author.add_function(edit builder)
    author.add_handler(edit builder)
  }

  // A pause always has an option, which goes on to the next pass.
  main = builder.function("main", [], (edit f) => author.write(edit f, 0, (edit me, edit g) => {
    (passes, handler, restart) = (g.register("passes"), me.handler(), me.parts.restarts[1])
    g.repeat_while(passes, :at_least, 0, (edit pass) => {
      pass.with_handler(handler, [passes], (edit outer) => {
        outer.with_restart(restart, (edit inner) => me.block(edit inner, 2, false))
      })

      while me.rng.chance(0.9) and me.unplaced.pop() is some(label) { pass.place(label) }
      pass.compute(passes, passes, :add, 1)
    })
  }))

  job = Job(builder.build(main), max_depth: author.rng.between(2, 5))
  error_odds = [2, 10, 300][author.rng.below(3)]
  functions = author.parts.host_functions
  Sample { job, host: Host { functions, kinds, error_odds, digest: u64.wrap(seed) } }
}

fn Author.add_function(edit self, edit builder: Builder) {
  count: Size = @rng.below(4)
  function = builder.declare("function", List.filled(count, "parameter"))
  is_recursive = @rng.chance(0.1)
  if is_recursive { @parts.callees.push((function, count)) }
  builder.define(function, (edit f) => @write(edit f, count, (edit me, edit g) => {
    me.block(edit g, 2, true)
    if me.rng.chance(0.8) { g.return_value(me.register()) }
  }))

  if not is_recursive { @parts.callees.push((function, count)) }
}

fn Author.add_handler(edit self, edit builder: Builder) {
  handler = builder.handler("handler", ["parameter"], (edit f, _) => {
    @write(edit f, 3, (edit me, edit g) => {
      me.block(edit g, 0, true)
      for _ in 0..me.rng.below(4) { me.choose(edit g) }
    })
  })

  @parts.handlers.push(handler)
}

fn Author.write(
  edit self,
  edit f: Body,
  parameter_count: Size,
  body: fn(edit Author, edit Body) fails restarts.BuildError,
) {
  @registers = List.filled_by(parameter_count, position => f.parameter(position))
  for _ in 0..@rng.between(1, 3) { @registers.push(f.register("register")) }
  body(edit self, edit f)
  while @unplaced.pop() is some(label) { f.place(label) }
}

fn Author.block(edit self, edit f: Body, nesting: Int, may_leave: Bool) fails restarts.BuildError {
  for _ in 0..@rng.between(1, 4) {
    if @rng.chance(0.3) and @unplaced.pop() is some(label) { f.place(label) }
    if nesting > 0 and @rng.chance(0.4) {
      @nest(edit f, (edit me, edit inner) => me.block(edit inner, nesting - 1, may_leave))
    } else {
      @statement(edit f, may_leave)
    }
  }
}

fn Author.nest(edit self, edit f: Body, body: fn(edit Author, edit Body) fails restarts.BuildError)
    fails restarts.BuildError {
  (a, b, comparison) = (@register(), @register(), @comparison())
  match @rng.below(8) {
    0 => f.when(a, comparison, b, (edit inner) => body(edit self, edit inner))
    1 => f.when(a, comparison, @number(), (edit inner) => body(edit self, edit inner))
    2 => {
      counter = f.register("counter")
      (start, test, step) = [
        (-3, Comparison.less, 1),
        (-3, Comparison.at_most, 2),
        (4, Comparison.greater, -1),
        (2, Comparison.unequal, -1),
      ][@rng.below(4)]
      f.set(counter, start)
      f.repeat_while(counter, test, 0, (edit inner) => {
        body(edit self, edit inner)
        inner.compute(counter, counter, :add, step)
      })
    }
    3..=4 if not @parts.handlers.is_empty() =>
      f.with_handler(@handler(), [a], @kinds(), (edit inner) => body(edit self, edit inner))
    else => {
      (number, start) = (@rng.below(3), f.label())
      f.place(start)
      f.with_restart(
        @parts.restarts[number],
        into: if number == 0 { a } else { none },
        resume_at: if number == 2 { start } else { none },
        errors: @kinds(),
        only_if: List.filled_by(@rng.below(3), _ => Condition(@term(), @comparison(), @term())),
        (edit inner) => body(edit self, edit inner),
      )
    }
  }
}

fn Author.statement(edit self, edit f: Body, may_leave: Bool) {
  (a, b, global) = (@register(), @register(), @parts.globals[@rng.below(2)])
  match @rng.below(26) {
    0 => f.set(a, @number())
    1..=2 => f.set(a, b)
    3 => f.load(a, global)
    4 => f.store(global, a)
    5..=7 => for _ in 0..@rng.between(1, 3) { @compute(edit f, a, b, Operator.all[@rng.below(5)]) }
    8..=9 => for _ in 0..@rng.between(1, 3) { @compute(edit f, @register(), @register(), :add) }
    10..=11 => {
      @compute(edit f, a, b, :multiply)
      for _ in 0..@rng.below(4) { @compute(edit f, a, a, :multiply) }
      @compute(edit f, a, a, Operator.all[@rng.below(5)])
    }
    12..=15 => {
      count: Size = @rng.below(5)
      for _ in 0..@rng.between(1, 4) {
        f.call_host(@register(), @parts.host_functions[count], @arguments(count))
      }
    }
    16..=19 => if @rng.choice(@parts.callees) is some((callee, count)) {
      f.call(a, callee, @arguments(count))
    }
    20 => {
      @unplaced.push(f.label())
      f.jump_if(a, @comparison(), b, @unplaced[@unplaced.size - 1])
    }
    21 => @choose(edit f)
    22 if may_leave => f.return_value(a)

    // This needs a move just before a sum.
    23..=24 => {
      f.when(a, @comparison(), b, (edit inner) => inner.set(a, @number()))
      for _ in 0..@rng.between(1, 2) { @compute(edit f, @register(), a, :add) }
    }
    else => f.when(a, @comparison(), b, (edit odd) => odd.raise(@parts.kinds[@rng.below(2)], b))
  }
}

fn Author.compute(edit self, edit f: Body, into: Register, left: Register, operator: Operator) {
  if @rng.chance(0.5) {
    f.compute(into, left, operator, @number())
  } else {
    f.compute(into, left, operator, @register())
  }
}

fn Author.choose(edit self, edit f: Body) {
  number = @rng.below(3)
  f.choose_if_offered(@parts.restarts[number], if number == 0 { @register() } else { none })
}

fn Author.register(edit self) -> Register { @registers[@rng.below(@registers.size)] }
fn Author.handler(edit self) -> Handler { @parts.handlers[@rng.below(@parts.handlers.size)] }
fn Author.comparison(edit self) -> Comparison { Comparison.all[@rng.below(6)] }
fn Author.number(edit self) -> Int { number_from(@rng.below(1000)) }

fn Author.arguments(edit self, count: Size) -> List<Register> {
  List.filled_by(count, _ => @register())
}

fn Author.kinds(edit self) -> List<ErrorKind> {
  List.filled_by(max(@rng.below(8) - 5, 0), _ => @parts.kinds[@rng.below(5)])
}

fn Author.term(edit self) -> Term {
  match @rng.below(4) {
    0 => :register(@register())
    1 => :global(@parts.globals[@rng.below(2)])
    2 => :constant(@number())
    else => :detail
  }
}

// Most numbers are small.
fn number_from(draw: Int) -> Int {
  rare = [Int.min_value(), Int.max_value(), 1 << 32, -(1 << 40) - 1, 1000]
  if draw % 20 == 0 { rare[draw / 20 % 5] } else { draw % 11 - 3 }
}

// Its answers depend on every call so far, so two runs only agree if they make the same calls.
pub data Host { functions: List<HostFunction>, kinds: [ErrorKind; 2], error_odds: Int, digest: u64 }

pub data HostDown {}

pub fn Host.answer(edit self, function: HostFunction, arguments: [Int]) -> Reply {
  @mix(@functions.find(function) else panic("it's one of the job's"))
  for argument in arguments { @mix(argument) }
  draw = @draw()
  if draw % 997 == 0 { fail HostDown {} }
  number = number_from(draw >> 8)
  if (draw >> 4) % @error_odds == 0 { :error(@kinds[draw % 2], number) } else { :value(number) }
}

pub fn Host.draw(edit self) -> Int {
  @mix(1)
  Int(@digest >> 33)
}

fn Host.mix(edit self, number: Int) {
  @digest = (@digest.rotate_left(29) ^ u64.wrap(number)) *% 0x9e37_79b9_7f4a_7c15
}

// Runs one slice, and makes a choice if the job pauses. Returns what a caller would have seen.
pub fn Sample.run_for(edit self, steps: Size) -> Text {
  outcome = @job.run_for(
    steps,
    (function, arguments) => @host.answer(function, arguments),
  ) catch HostDown(_) {
    return "the host failed"
  }

  match outcome {
    none => "running"
    some(:finished(value)) => "finished with {value}"
    some(:paused(pause)) => {
      if not pause.options.is_empty() {
        offer = pause.options[@host.draw() % pause.options.size]
        @job.choose(offer, if offer.takes_value { number_from(@host.draw()) } else { none })
      }

      "{pause}"
    }
  }
}

// Returns what ends a job's first 3,000 instructions, and the host's digest of its calls.
fn first_event(seed: Int, steps: Size) -> (Text, u64) {
  var sample = generate(seed)
  for _ in 0..3000 / steps {
    event = sample.run_for(steps)
    if event != "running" { return (event, sample.host.digest) }
  }

  ("running", sample.host.digest)
}

test "a job does the same however it's sliced" (seed: Int) {
  expect first_event(seed, each(1, 30)) == first_event(seed, 3000)
}
