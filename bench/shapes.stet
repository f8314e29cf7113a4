// Times jobs that are nothing like the overnight report, so that tuning for that doesn't slow them.

import random
import restarts { Builder, Job, Program }

// Its calls never settle into a loop.
fn fibonacci() -> Program {
  var builder = Builder()
  function = builder.declare("fibonacci", ["n"])
  builder.define(function, (edit f) => {
    (n, a, b) = (f.parameter(0), f.register("a"), f.register("b"))
    f.when(n, :less, 2, (edit small) => small.return_value(n))
    for (into, back) in [(a, 1), (b, 2)] {
      f.compute(into, n, :subtract, back)
      f.call(into, function, [into])
    }

    f.compute(a, a, :add, b)
    f.return_value(a)
  })

  builder.build(function)
}

// A loop with this many branches, none of which can be predicted.
fn branching(branches: Int) -> Program {
  var builder = Builder(), rng = random.new(1)
  main = builder.function("main", ["count"], (edit f) => {
    (count, seed) = (f.parameter(0), f.register("seed"))
    (digit, total) = (f.register("digit"), f.register("total"))
    f.set(seed, 1)
    f.repeat_while(count, :greater, 0, (edit pass) => {
      pass.compute(seed, seed, :multiply, 48_271)
      pass.compute(seed, seed, :remainder, 2_147_483_647)
      for _ in 0..branches {
        pass.compute(digit, seed, :remainder, rng.between(10, 99))
        pass.when(digit, :less, 5, (edit low) => low.compute(total, total, :add, digit))
      }

      pass.compute(count, count, :subtract, 1)
    })

    f.return_value(total)
  })

  builder.build(main)
}

// Runs a job `repeats` times, in slices of `steps` instructions.
fn time(name: Str, program: Program, argument: Int, repeats: Int = 1, steps: Size = 1 << 56) {
  start = Clock.monotonic()
  var sum = 0
  for _ in 0..repeats {
    var job = Job(program, [argument])
    loop {
      outcome = job.run_for(steps, (_, _) => panic("there's no host")) else continue
      :finished(answer) = outcome else panic("nothing should fail")
      sum += answer
      break
    }
  }

  micros = F64((Clock.monotonic() - start).micros()) / F64(repeats)
  Console.print("{name.pad_end(24)}{micros.to_fixed(2).pad_start(10)} us, for {sum}")
}

fn main() {
  time("a loop of 3 passes", branching(4), 3, repeats: 200_000)
  for passes in [300, 3000, 10_000, 30_000] {
    time("a loop of {passes} passes", branching(4), passes, repeats: 3_000_000 / passes)
  }

  time("recursion", fibonacci(), 34)
  time("4 branches", branching(4), 10_000_000)
  time("200 branches", branching(200), 200_000)
  time("5,000 branches", branching(5000), 8000)
  time("slices of 10", branching(4), 3_000_000, steps: 10)
  time("slices of 1,000", branching(4), 10_000_000, steps: 1000)
}
