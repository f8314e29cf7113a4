// Checks that a job does just the same when its loops are compiled.

import random
import ../body { Condition }
import ../builder { Builder }
import ../hot/graph { Graph }
import ../hot/kernel { Kind }
import ../hot/plan { Plan }
import ../tests/helpers { no_host }
import ../tests/loops
import ../hot/accelerator { never_compile, watch_now }

// Runs a job in random slices both ways, and compares all of its state after each.
fn compare_with_interpreter(seed: Int, slices: Int, edit reach: Reach) {
  var fast = loops.generate(seed), rng = random.new(seed)
  var plain = copy fast
  never_compile(edit plain.job)
  for _ in 0..slices {
    fast.job.spur(edit rng)
    steps: Size = rng.between(1, 600)
    event = fast.run_for(steps)
    expect event == plain.run_for(steps)
    expect fast.host == plain.host and fast.job.state == plain.job.state
    expect not fast.job.accelerator.has_rejected
    if plain.job.state is not :running { break }
    expect fast.job.position() == plain.job.position()
    expect fast.job.numbers() == plain.job.numbers()
    if fast.job.accelerator.plan is some(compiled) {
      reach.add(fast.job.accelerator.graph, compiled)
      reach.refused_replies += Int(event is :reply_refused)
    }
  }
}

// How many slices have ended with a plan, and with one that has each of the hard cases.
data Reach {
  kinds: Set<Kind> = Set(),
  plans: Int = 0,
  nested_handlers: Int = 0,
  handlers_of_handlers: Int = 0,
  host_overflows: Int = 0,
  refused_replies: Int = 0,
  counts: Int = 0,
  guarded_counts: Int = 0,
}

fn Reach.add(edit self, steps: Graph, compiled: Plan) {
  var is_nested = false, is_handlers_own = false, has_overflow = false
  for at, site in compiled.code.sites {
    @kinds.add(compiled.code.ops[at].kind)
    if steps.position(site.point).inquiries is [first, second, ..] {
      is_nested = true
      if second.place.frame == first.depth { is_handlers_own = true }
    }

    if steps.node(site.point).action is some(:call_host(_, _)) {
      if site.catches.any(entry => entry.kind == bytecode.overflow) { has_overflow = true }
    }
  }

  @plans += 1
  @nested_handlers += Int(is_nested)
  @handlers_of_handlers += Int(is_handlers_own)
  @host_overflows += Int(has_overflow)

  counting = compiled.code.sites.filter(site => site.counter is not none)
  @counts += Int(not counting.is_empty())
  @guarded_counts += Int(counting.any(site => not site.known.is_empty()))
}

test "a job does just the same when its loops are compiled" (seed: Int) {
  var reach = Reach {}
  compare_with_interpreter(seed, 40, edit reach)
}

test "300 jobs do the same when compiled, and between them use every op and reach the hard cases" {
  set_time_limit(120s)
  var reach = Reach {}
  for seed in 0..300 { compare_with_interpreter(seed, 60, edit reach) }
  expect reach.plans > 10_000
  expect Kind.all.filter(kind => not reach.kinds.has(kind)) == []
  expect reach.nested_handlers > 500 and reach.handlers_of_handlers > 100
  expect reach.host_overflows > 500 and reach.refused_replies > 500
  expect reach.counts > 500 and reach.guarded_counts > 100
}

test "a job whose loops are compiled agrees with the model" (seed: Int) {
  compare_with_model(seed, each(Family.all), (edit _, _, edit _) => {})
}

test "600 jobs whose loops are compiled agree with the model" {
  set_time_limit(120s)
  family = each(Family.all)
  for seed in 300..600 {
    compare_with_model(seed, family, (edit _, _, edit _) => {})
  }
}

test "compiled code tells a division by zero from an overflow of the same division" {
  var builder = Builder()
  use_value = builder.restart("use value", takes_value: true)
  handler = builder.handler("handler", [], (edit f, e) => f.choose_if_offered(use_value, e.kind))
  main = builder.function("main", [], (edit f) => {
    (pass, divisor, lowest) = (f.register("pass"), f.register("divisor"), f.register("lowest"))
    (kind, total) = (f.register("kind"), f.register("total"))
    f.set(lowest, Int.min_value())
    f.repeat_while(pass, :greater, -2000, (edit body) => {
      body.compute(divisor, pass, :remainder, 2)
      body.with_handler(handler, (edit outer) => {
        outer.with_restart(use_value, into: kind, (edit inner) => {
          inner.compute(kind, lowest, :divide, divisor)
        })
      })

      body.compute(total, total, :add, kind)
      body.compute(pass, pass, :subtract, 1)
    })

    f.return_value(total)
  })

  // Every other pass divides by 0, whose kind is 1, and the rest by -1, whose kind is 0.
  var job = Job(builder.build(main))
  watch_now(edit job)
  expect job.run(no_host) == :finished(1000)
  expect job.accelerator.plan is not none
}

// Each record raises an error, whose detail is the last digit of its number. A handler skips it by
// one of three declarations, each with its own counter: for digits under 3, for others up to
// `quota` of them, and for the rest. The first counter begins at `start`.
fn with_three_counters(records: Int, start: Int, quota: Int) -> Job {
  var builder = Builder()
  (rejected, skip) = (builder.error_kind("rejected"), builder.restart("skip"))
  (low, early, rest) = (builder.global("low"), builder.global("early"), builder.global("rest"))
  is_low = Condition(:detail, :less, :constant(3))
  is_early = Condition(:global(early), :less, :constant(quota))
  handler = builder.handler("handler", [], (edit f, _) => f.choose_if_offered(skip))
  main = builder.function("main", [], (edit f) => {
    (number, digit) = (f.register("number"), f.register("digit"))
    f.set(digit, start)
    f.store(low, digit)
    f.with_handler(handler, (edit night) => {
      night.repeat_while(number, :less, records, (edit pass) => {
        pass.compute(number, number, :add, 1)
        pass.compute(digit, number, :remainder, 10)
        pass.with_restart(skip, counter: rest, (edit outer) => {
          outer.with_restart(skip, only_if: [is_early], counter: early, (edit middle) => {
            middle.with_restart(skip, only_if: [is_low], counter: low, (edit inner) => {
              inner.raise(rejected, digit)
            })
          })
        })
      })
    })
  })

  Job(builder.build(main))
}

test "compiled code counts each choice in its own declaration, without the interpreter" {
  var job = with_three_counters(100_000, start: 0, quota: 10)
  watch_now(edit job)
  expect job.run_for(5000, no_host) is none
  var compiled = copy job.accelerator.plan else panic("it's compiled by now")

  // The plan takes the job from here to the end of its loop.
  start = job.visit() else panic("the job is small")
  expect compiled.enter(start, job.numbers(), 1_000_000, proof_only(job.stage()))
  fault = compiled.run(no_host)
  expect compiled.stop(proof_only(fault)).numbers[..3] == [30_000, 10, 69_990]
}

test "a counter can reach its quota or the largest Int in a compiled loop" {
  (room, left) = each((3001, 1), (3000, 0), (2999, 0), (1500, 0), (0, 0))
  var job = with_three_counters(10_000, start: Int.max_value() - room, quota: 5000)
  watch_now(edit job)
  expect job.run(no_host) == :finished(0)
  expect job.accelerator.plan is not none and not job.accelerator.has_rejected
  expect job.globals == [Int.max_value() - left, 5000, 2000]
}
