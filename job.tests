// Checks each stage of compiling a loop against what the interpreter does.

import random
import ./body { Body, Register }
import ./builder { Builder }
import ./hot/audit { Audit }
import ./hot/cells { Allocation, Cell }
import ./hot/flow { Flow, Value }
import ./hot/graph { Edge, Graph, NodeId, Source }
import ./hot/kernel { Kind }
import ./hot/plan { Plan }
import ./hot/position { Position }
import ./tests/helpers { no_host }
import ./tests/loops
import ./tests/model
import ./tests/outside { HostDown, number_from }
import ./tests/samples { Sample }
import ./tests/tangles

fn Job.position(self) -> Position { Position(@stack, @inquiries) }

fn number_of(source: Source, numbers: [Int]) -> Int? {
  match source {
    :variable(variable) => numbers[variable]
    :constant(number) => number
    :result => none
  }
}

fn Edge.applies(self, numbers: [Int]) -> Bool {
  @guards.all(guard => {
    (left, right) = (number_of(guard.left, numbers), number_of(guard.right, numbers))
    left is some(a) and right is some(b) and guard.comparison.holds(a, b)
  })
}

// Returns none for a variable that gets the result of an action.
fn Edge.predict(self, numbers: [Int], count: Size) -> List<Int?> {
  var after = List.filled_by(count, at => some(if at < @kept { numbers[at] } else { 0 }))
  for (variable, source) in @writes { after[variable] = number_of(source, numbers) }
  after
}

// Runs one instruction. Returns the nodes before and after it, unless the job paused or ended.
fn record_step(edit sample: Sample, edit steps: Graph) -> (NodeId, NodeId)? {
  if sample.job.state is not :running { return none }
  (from, before) = (steps.visit(sample.job.program, sample.job.position()), sample.job.numbers())
  spec earlier = sample.job.stage()
  if sample.run_for(1) != :running { return none }
  to = steps.visit(sample.job.program, sample.job.position())
  steps.record(
    sample.job.program,
    sample.job.max_depth,
    from,
    before,
    to,
    1,
    proof_only(graph.Move { before: earlier, after: sample.job.stage() }),
  )
  (from, to)
}

test "exactly one recorded edge fits each step, and it says what the step does" (seed: Int) {
  var sample = loops.generate(seed), steps = Graph(sample.job.accelerator.graph.rules)
  for _ in 0..300 {
    before = sample.job.numbers()
    (from, to) = record_step(edit sample, edit steps) else continue
    (node, after) = (steps.node(from), sample.job.numbers())
    [edge] = node.edges.filter(edge => {
      edge.applies(before) and (node.action is none or edge.to == to)
    }) else panic("one edge should apply")

    expect edge.to == to and steps.node(to).variable_count == after.size
    for variable, number in edge.predict(before, after.size) {
      expect number is none or number == after[variable]
    }
  }
}

test "a variable holds its value at each point, for as long as the job follows edges" (seed: Int) {
  var sample = loops.generate(seed)
  var steps = Graph(sample.job.accelerator.graph.rules)
  var seen = List<(NodeId, List<Int>)>()
  while seen.size < 300 and record_step(edit sample, edit steps) is some((_, to)) {
    seen.push((to, sample.job.numbers()))
  }

  (start, first_numbers) = seen.first() else return
  found = Flow(steps, start, first_numbers)
  for (node, numbers) in seen {
    var held = Map<Value, Int>()
    for variable, value in found.points.get(node) else [] {
      expected = if value is :constant(number) { number } else { numbers[variable] }
      expect held.get_or_insert(value, expected) == numbers[variable]
    }
  }
}

test "values that are needed at the same point have different cells" (seed: Int) {
  var sample = loops.generate(seed), steps = Graph(sample.job.accelerator.graph.rules)
  (start, numbers) = (steps.visit(sample.job.program, sample.job.position()), sample.job.numbers())
  for _ in 0..300 { _ = record_step(edit sample, edit steps) }

  found = Flow(steps, start, numbers)
  var allocation = Allocation(found)
  for _, values in found.points {
    var owners = Map<Cell, Value>()
    for value in values {
      expect owners.get_or_insert(allocation.cell(value), value) == value
    }
  }
}

test "compiled code stops where the interpreter does after as many instructions" (seed: Int) {
  var sample = loops.generate(seed), steps = Graph(sample.job.accelerator.graph.rules)
  for _ in 0..300 { _ = record_step(edit sample, edit steps) }
  if sample.job.state is not :running { return }

  (start, numbers) = (steps.visit(sample.job.program, sample.job.position()), sample.job.numbers())
  var compiled = Plan(steps, start, numbers), host = copy sample.host
  expect compiled.enter(start, numbers, 1000, proof_only(sample.job.stage()))
  fault = compiled.run((function, arguments) => host.answer(function, arguments)) catch _ { return }

  stop = compiled.stop(proof_only(fault))
  expect sample.run_for(1000 - stop.steps_left) == :running
  expect sample.job.position() == steps.position(stop.node)
  expect sample.job.numbers() == stop.numbers

  // A host call that ends in an error has been made, though its instruction isn't counted yet.
  if fault is some(error) {
    var is_accepted = true
    _ = sample.job.run_for(
      1,
      (function, arguments) => sample.host.answer(function, arguments),
    ) catch ForeignErrorKind(_) {
      is_accepted = false
    }

    expect is_accepted == sample.host.kinds.has(error.kind)
  }

  expect sample.host == host
}

// Keeps a job from resting, and every so often gives it a new plan that starts wherever it is.
fn Job.spur(edit self, edit rng: random.Rng) {
  @accelerator.rest = 0
  if @state is :running and rng.chance(0.1) and @visit() is some(node) {
    @accelerator.compile(node, @numbers())
  }
}

// Runs a job in random slices both ways, and compares all of its state after each.
fn compare_with_interpreter(seed: Int, slices: Int, edit reach: Reach) {
  var fast = loops.generate(seed), rng = random.new(seed)
  var plain = copy fast
  plain.job.accelerator.rest = 1 << 56
  for _ in 0..slices {
    fast.job.spur(edit rng)
    steps: Size = rng.between(1, 600)
    event = fast.run_for(steps)
    expect event == plain.run_for(steps)
    expect fast.host == plain.host and fast.job.state == plain.job.state
    expect not fast.job.accelerator.has_rejected
    if plain.job.state is not :running { break }
    expect fast.job.position() == plain.job.position()
    expect fast.job.numbers() == plain.job.numbers()
    if fast.job.accelerator.plan is some(compiled) {
      reach.add(fast.job.accelerator.graph, compiled)
      reach.refused_replies += Int(event is :reply_refused)
    }
  }
}

// How many slices have ended with a plan, and with one that has each of the hard cases.
data Reach {
  kinds: Set<Kind> = Set(),
  plans: Int = 0,
  nested_handlers: Int = 0,
  handlers_of_handlers: Int = 0,
  host_overflows: Int = 0,
  refused_replies: Int = 0,
  counts: Int = 0,
  guarded_counts: Int = 0,
}

fn Reach.add(edit self, steps: Graph, compiled: Plan) {
  var is_nested = false, is_handlers_own = false, has_overflow = false
  for at, site in compiled.code.sites {
    @kinds.add(compiled.code.ops[at].kind)
    if steps.position(site.point).inquiries is [first, second, ..] {
      is_nested = true
      if second.place.frame == first.depth { is_handlers_own = true }
    }

    if steps.node(site.point).action is some(:call_host(_, _)) {
      if site.catches.any(entry => entry.kind == bytecode.overflow) { has_overflow = true }
    }
  }

  @plans += 1
  @nested_handlers += Int(is_nested)
  @handlers_of_handlers += Int(is_handlers_own)
  @host_overflows += Int(has_overflow)

  counting = compiled.code.sites.filter(site => site.counter is not none)
  @counts += Int(not counting.is_empty())
  @guarded_counts += Int(counting.any(site => not site.known.is_empty()))
}

test "a job does just the same when its loops are compiled" (seed: Int) {
  var reach = Reach {}
  compare_with_interpreter(seed, 40, edit reach)
}

test "300 jobs do the same when compiled, and between them use every op and reach the hard cases" {
  set_time_limit(120s)
  var reach = Reach {}
  for seed in 0..300 { compare_with_interpreter(seed, 60, edit reach) }
  expect reach.plans > 10_000
  expect Kind.all.filter(kind => not reach.kinds.has(kind)) == []
  expect reach.nested_handlers > 500 and reach.handlers_of_handlers > 100
  expect reach.host_overflows > 500 and reach.refused_replies > 500
  expect reach.counts > 500 and reach.guarded_counts > 100
}

// The module of tests/ that writes a random job.
type Family = loops | tangles

// Runs a job in 40 slices with its loops compiled, and calls `prepare` before each, with a second
// build of its program. The first `short_slices` have only a few instructions.
//
// Unlike the interpreter, the model shares no code with the compiler, or with the builder.
fn compare_with_model(
  seed: Int,
  family: Family,
  short_slices: Int = 0,
  prepare: fn(edit Job, VerifiedProgram, edit random.Rng) fails RestoreError,
) {
  var rng = random.new(seed)
  script = match family {
    :loops => loops.script(seed)
    :tangles => tangles.generate(edit rng)
  }

  slices = List.filled_by(40, at => rng.between(1, if at < short_slices { 5 } else { 600 }))
  expected = model.observe(script, loops.host(seed), slices)

  var sample = Sample(script, loops.host(seed))
  rebuilt = Sample(script, loops.host(seed)).program
  log = sample.observe(slices, (edit job) => {
    prepare(edit job, rebuilt, edit rng)
    job.spur(edit rng)
  })

  expect log == expected.log
  expect not sample.job.accelerator.has_rejected
}

test "a job whose loops are compiled agrees with the model" (seed: Int) {
  compare_with_model(seed, each(Family.all), (edit _, _, edit _) => {})
}

test "600 jobs whose loops are compiled agree with the model" {
  set_time_limit(120s)
  family = each(Family.all)
  for seed in 300..600 {
    compare_with_model(seed, family, (edit _, _, edit _) => {})
  }
}

// A job that calls itself `depth` deep, and there runs `write`'s instructions `passes` times.
fn looping(depth: Int, passes: Int, write: fn(edit Body, Register) fails body.BuildError) -> Job {
  var builder = Builder()
  main = builder.declare("main", ["depth"])
  builder.define(main, (edit f) => {
    (left, total, pass) = (f.parameter(0), f.register("total"), f.register("pass"))
    f.when(left, :greater, 0, (edit outer) => {
      outer.compute(left, left, :subtract, 1)
      outer.call(total, main, [left])
      outer.return_value(total)
    })

    f.repeat_while(pass, :less, passes, (edit inner) => {
      write(edit inner, total)
      inner.compute(pass, pass, :add, 1)
    })

    f.return_value(total)
  })

  Job(builder.build(main), [depth])
}

test "a long loop is compiled unless it's too deep or too large, and its answer is the same" {
  (depth, terms, is_compiled) =
    each((0, 10, true), (20, 10, true), (2000, 10, false), (0, 1100, false), (0, 10_000, false))

  passes = 3_000_000 / terms
  var job = looping(depth, passes, (edit f, total) => {
    for term in 1..=terms { f.compute(total, total, :add, term) }
  })

  // It's watched again every so often, as it would be in a longer run.
  while job.run_for(100_000, no_host) is none {
    if not is_compiled { job.accelerator.rest = 0 }
  }

  expect job.state == :finished(passes * terms * (terms + 1) / 2)
  expect (job.accelerator.plan is not none) == is_compiled
}

test "the audit refuses code with a move out of order, a wrong count, cell, test or operator" {
  var job = looping(0, 1000, (edit f, total) => {
    (a, b) = (f.register("a"), f.register("b"))
    f.compute(b, b, :add, 3)
    f.when(total, :greater, 100, (edit high) => high.compute(a, a, :subtract, total))

    // Swapping two registers takes a cycle of moves.
    spare = f.register("spare")
    for (into, from) in [(spare, total), (total, b), (b, spare)] { f.set(into, from) }
    f.set(spare, 0)
  })

  job.accelerator.rest = 0
  expect job.run_for(3000, no_host) is none
  compiled = job.accelerator.plan else panic("it's compiled by now")
  var code = copy compiled.code
  expect Audit { graph: job.accelerator.graph, code, points: compiled.points }.passes()

  for edit op in code.ops { op.kind = op.kind.alone() }
  move = code.ops.find_where(op => op.kind is :move) else panic("it has one")
  add = code.ops.find_where(op => op.kind is :add) else panic("it has one")
  branch = code.ops.find_where(op => op.kind is :if_less and op.cost != kernel.unaffordable)
    else panic("it has one")

  match each(0..6) {
    0 => code.ops.swap(move, move + 1)
    1 => code.ops[branch].cost += each(-1, 1)
    2 => code.ops[branch].kind = :if_at_least
    3 => code.ops[add].kind = :multiply
    4 => code.ops[add].into = cells.spare
    else => code.constants[0] += 1
  }

  expect code.is_well_formed()
  expect not Audit { graph: job.accelerator.graph, code, points: compiled.points }.passes()
}

test "a loop that's only a handler choosing to retry is compiled too" {
  var builder = Builder()
  (failure, retry) = (builder.error_kind("failure"), builder.restart("retry"))
  handler = builder.handler("handler", [], (edit f, _) => f.choose_if_offered(retry))
  main = builder.function("main", [], (edit f) => {
    (zero, again) = (f.register("zero"), f.label())
    f.place(again)
    f.with_handler(handler, (edit outer) => {
      outer.with_restart(retry, resume_at: again, (edit inner) => inner.raise(failure, zero))
    })
  })

  var job = Job(builder.build(main))
  job.accelerator.rest = 0
  expect job.run_for(10_001, no_host) is none
  expect job.accelerator.plan is not none and job.inquiries.size == 1
}

test "compiled code tells a division by zero from an overflow of the same division" {
  var builder = Builder()
  use_value = builder.restart("use value", takes_value: true)
  handler = builder.handler("handler", [], (edit f, e) => f.choose_if_offered(use_value, e.kind))
  main = builder.function("main", [], (edit f) => {
    (pass, divisor, lowest) = (f.register("pass"), f.register("divisor"), f.register("lowest"))
    (kind, total) = (f.register("kind"), f.register("total"))
    f.set(lowest, Int.min_value())
    f.repeat_while(pass, :greater, -2000, (edit body) => {
      body.compute(divisor, pass, :remainder, 2)
      body.with_handler(handler, (edit outer) => {
        outer.with_restart(use_value, into: kind, (edit inner) => {
          inner.compute(kind, lowest, :divide, divisor)
        })
      })

      body.compute(total, total, :add, kind)
      body.compute(pass, pass, :subtract, 1)
    })

    f.return_value(total)
  })

  // Every other pass divides by 0, whose kind is 1, and the rest by -1, whose kind is 0.
  var job = Job(builder.build(main))
  job.accelerator.rest = 0
  expect job.run(no_host) == :finished(1000)
  expect job.accelerator.plan is not none
}

// Each record raises an error with one of `count` codes as its detail. A handler skips it, by the
// restart for that code.
fn with_reason_codes(count: u8, records: Int) -> Job {
  var builder = Builder()
  (rejected, skip) = (builder.error_kind("rejected"), builder.restart("skip"))
  handler = builder.handler("handler", [], (edit f, _) => f.choose_if_offered(skip))
  main = builder.function("main", [], (edit f) => {
    (number, code) = (f.register("number"), f.register("code"))
    f.with_handler(handler, (edit night) => {
      night.repeat_while(number, :less, records, (edit pass) => {
        pass.compute(number, number, :add, 1)
        pass.compute(code, number, :remainder, Int(count))
        raise_inside(edit pass, skip, count, rejected, code)
      })
    })

    f.return_value(number)
  })

  Job(builder.build(main))
}

fn raise_inside(edit f: Body, restart: Restart, count: u8, kind: ErrorKind, code: Register)
    fails body.BuildError {
  if count == 0 { return f.raise(kind, code) }
  f.with_restart(
    restart,
    only_if: [body.Condition(:detail, :equal, :constant(count - 1))],
    (edit g) => { raise_inside(edit g, restart, count - 1, kind, code) },
  )
}

test "a restart for each of 100 reason codes doesn't compile to thousands of tests" {
  var job = with_reason_codes(100, 5000)
  while job.run_for(1000, no_host) is none { job.accelerator.rest = 0 }
  expect job.state == :finished(5000)

  // The interpreter makes at most 100 for a record.
  compiled = job.accelerator.plan else panic("it's compiled by now")
  expect compiled.code.ops.count(op => op.comparison() is not none) <= 100
}

// Each record raises an error, whose detail is the last digit of its number. A handler skips it by
// one of three declarations, each with its own counter: for digits under 3, for others up to
// `quota` of them, and for the rest. The first counter begins at `start`.
fn with_three_counters(records: Int, start: Int, quota: Int) -> Job {
  var builder = Builder()
  (rejected, skip) = (builder.error_kind("rejected"), builder.restart("skip"))
  (low, early, rest) = (builder.global("low"), builder.global("early"), builder.global("rest"))
  is_low = body.Condition(:detail, :less, :constant(3))
  is_early = body.Condition(:global(early), :less, :constant(quota))
  handler = builder.handler("handler", [], (edit f, _) => f.choose_if_offered(skip))
  main = builder.function("main", [], (edit f) => {
    (number, digit) = (f.register("number"), f.register("digit"))
    f.set(digit, start)
    f.store(low, digit)
    f.with_handler(handler, (edit night) => {
      night.repeat_while(number, :less, records, (edit pass) => {
        pass.compute(number, number, :add, 1)
        pass.compute(digit, number, :remainder, 10)
        pass.with_restart(skip, counter: rest, (edit outer) => {
          outer.with_restart(skip, only_if: [is_early], counter: early, (edit middle) => {
            middle.with_restart(skip, only_if: [is_low], counter: low, (edit inner) => {
              inner.raise(rejected, digit)
            })
          })
        })
      })
    })
  })

  Job(builder.build(main))
}

test "compiled code counts each choice in its own declaration, without the interpreter" {
  var job = with_three_counters(100_000, start: 0, quota: 10)
  job.accelerator.rest = 0
  expect job.run_for(5000, no_host) is none
  var compiled = copy job.accelerator.plan else panic("it's compiled by now")

  // The plan takes the job from here to the end of its loop.
  start = job.visit() else panic("the job is small")
  expect compiled.enter(start, job.numbers(), 1_000_000, proof_only(job.stage()))
  fault = compiled.run(no_host)
  expect compiled.stop(proof_only(fault)).numbers[..3] == [30_000, 10, 69_990]
}

test "a counter can reach its quota or the largest Int in a compiled loop" {
  (room, left) = each((3001, 1), (3000, 0), (2999, 0), (1500, 0), (0, 0))
  var job = with_three_counters(10_000, start: Int.max_value() - room, quota: 5000)
  job.accelerator.rest = 0
  expect job.run(no_host) == :finished(0)
  expect job.accelerator.plan is not none and not job.accelerator.has_rejected
  expect job.globals == [Int.max_value() - left, 5000, 2000]
}

// From record `first` on, a host fails `tries` times in a row at every `gap`th. If it `is_refused`,
// it does so by replying with another builder's error kind.
data Outages { first: Int, gap: Int, tries: Int, is_refused: Bool }

// Adds up 400,000 records in slices, and runs the job again after each failure. Returns the share
// of the failures in the last quarter after which it goes on with compiled code.
fn compiled_share(outages: Outages, slice: Int) -> F64 {
  var builder = Builder()
  (records, fetch) = (400_000, builder.host_function("fetch", 1))
  main = builder.function("main", [], (edit f) => {
    (number, amount, total) = (f.register("number"), f.register("amount"), f.register("total"))
    f.repeat_while(number, :less, records, (edit pass) => {
      pass.compute(number, number, :add, 1)
      pass.call_host(amount, fetch, [number])
      pass.compute(total, total, :add, amount)
    })

    f.return_value(total)
  })

  var job = Job(builder.build(main)), failures = 0, late = 0, compiled = 0
  while job.state is :running {
    next = outages.first + failures / outages.tries * outages.gap
    _ = job.run_for(slice, (_, arguments) => {
      if arguments[0] != next { return :value(1) }
      if outages.is_refused { :error(ErrorKind { code: 9 }, 0) } else { fail HostDown {} }
    }) catch _ {
      failures += 1
      if next <= records - records / 4 { continue }
      late += 1
      compiled += Int(job.accelerator.plan is not none and job.accelerator.rest == 0)
    }
  }

  expect job.state == :finished(records)
  F64(compiled) / F64(late)
}

type FirstOutage = Int where 1 <= it <= 300_000
type LongGap = Int where 100 <= it <= 100_000
type Tries = Int where 1 <= it <= 3
type LongSlice = Int where it >= 100_000

test "a job whose host fails now and then is compiled, and stays so" (
  first: FirstOutage,
  gap: LongGap,
  tries: Tries,
  is_refused: Bool,
  slice: LongSlice,
) {
  expect compiled_share(Outages { first, gap, tries, is_refused }, slice) == 1.0
}

// Getting into compiled code and out again takes longer than interpreting a few records.
test "a job whose host fails all the time is left to the interpreter, even if it was compiled" {
  (gap, tries) = each((1, 1), (4, 1), (1000, 1000))
  outages = Outages { first: each(1, 200_000), gap, tries, is_refused: each(false, true) }
  expect compiled_share(outages, 1_000_000) < 0.05
}
