// A save is only for the very program that made it.

import restarts { Builder, Condition, Job, Program }

// Chooses the usual one of each pair, except for the pair whose number is `odd`.
data Chooser { odd: Int?, count: Int = 0 }

fn Chooser.pick<T: Owned>(edit self, take usual: T, take other: T) -> T {
  @count += 1
  if @odd == @count { other } else { usual }
}

fn Chooser.name(edit self, usual: Str) -> Text { @pick(Text(usual), "{usual}s") }

// Main is empty, so none of this ever runs.
fn program(edit c: Chooser) -> Program {
  var builder = Builder()
  (red, green) = (builder.error_kind(c.name("red")), builder.error_kind("green"))
  (skip, stop) = (builder.restart(c.name("skip")), builder.restart("stop"))
  use_value = builder.restart("use value", takes_value: true)
  _ = builder.restart("unused", takes_value: c.pick(false, true))
  (fees, debts) = (builder.global(c.name("fee")), builder.global("debt"))
  (ask, tell) = (builder.host_function(c.name("ask"), 1), builder.host_function("tell", 1))
  _ = builder.host_function("unused", c.pick(u8(0), 1))
  first = builder.handler(c.name("first"), ["given"], (edit _, _) => {})
  second =
    builder.handler("second", ["given"], (edit f, _) => f.choose_if_offered(c.pick(skip, stop)))
  main = builder.function("main", [], (edit _) => {})
  twin = builder.function("main", [], (edit _) => {})

  (name, parameter) = (c.name("idle"), c.name("a"))
  _ = builder.function(name, [parameter], (edit f) => {
    (a, b, top, end) = (f.parameter(0), f.register(c.name("b")), f.label(), f.label())
    f.place(top)
    f.set(c.pick(a, b), c.pick(0, Int.min_value()))
    f.compute(a, c.pick(a, b), c.pick(restarts.Operator.add, :subtract), c.pick(1, -1))
    f.store(c.pick(fees, debts), a)
    f.jump_if(a, c.pick(restarts.Comparison.less, :at_most), 0, c.pick(top, end))
    condition = Condition(
      c.pick(restarts.Term.detail, :register(a)),
      c.pick(restarts.Comparison.equal, :unequal),
      :constant(c.pick(1, 2)),
    )

    f.with_restart(
      c.pick(skip, stop),
      errors: [c.pick(red, green)],
      only_if: [condition],
      (edit g) => { g.call(a, c.pick(main, twin)) },
    )

    f.with_restart(use_value, into: c.pick(a, b), resume_at: c.pick(top, end), (edit g) => {
      g.call_host(a, c.pick(ask, tell), [c.pick(a, b)])
    })

    is_inside = c.pick(true, false)
    f.with_handler(c.pick(first, second), [c.pick(a, b)], [c.pick(red, green)], (edit g) => {
      if is_inside { g.raise(c.pick(red, green), a) }
    })

    if not is_inside { f.raise(red, a) }
    f.place(end)
  })

  builder.build(c.pick(main, twin))
}

test "a program that differs in any one thing is another, even in code that hasn't run" {
  var usual = Chooser { odd: none }, again = Chooser { odd: none }
  save = Job(program(edit usual)).save()
  expect Job.restore(program(edit again), save).job.save() == save

  expect usual.count > 30
  for odd in 1..=usual.count {
    var chooser = Chooser { odd }
    expect Job.restore(program(edit chooser), save) fails :other_program
  }
}

// Two functions that each declare a restart twice. Each of the four digits of `code`, in base 3,
// gives one declaration the first global as its counter, the second, or none.
fn with_counters(code: Int) -> Program {
  var builder = Builder(), rest = code
  (skip, globals) = (builder.restart("skip"), [builder.global("a"), builder.global("b")])
  functions = ["main", "idle"].map(name => builder.function(name, [], (edit f) => {
    for _ in 0..2 {
      f.with_restart(skip, counter: globals.get(rest % 3), (edit _) => {})
      rest /= 3
    }
  }))

  builder.build(functions[0])
}

test "programs that differ only in their counters are different" {
  programs = List.filled_by(81, code => with_counters(code))
  for code in 0..programs.size {
    save = Job(with_counters(code)).save()
    for other, candidate in programs {
      if other == code {
        expect Job.restore(candidate, save).job.save() == save
      } else {
        expect Job.restore(candidate, save) fails :other_program
      }
    }
  }
}
