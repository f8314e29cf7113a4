import restarts { Builder, Comparison, Job }
import ./helpers { no_host }

test "a block runs exactly when its comparison holds" {
  (comparison, holds) = each(
    (Comparison.equal, [false, true, false]),
    (Comparison.unequal, [true, false, true]),
    (Comparison.less, [true, false, false]),
    (Comparison.at_most, [true, true, false]),
    (Comparison.greater, [false, false, true]),
    (Comparison.at_least, [false, true, true]),
  )

  is_constant = each(false, true)
  var builder = Builder()
  main = builder.function("main", ["left", "five"], (edit f) => {
    (left, five) = (f.parameter(0), f.parameter(1))
    if is_constant {
      f.when(left, comparison, 5, (edit block) => block.return_value(five))
    } else {
      f.when(left, comparison, five, (edit block) => block.return_value(five))
    }
  })

  for position, left in [4, 5, 6] {
    var job = Job(builder.build(main), [left, 5])
    expect job.run(no_host) == :finished(if holds[position] { 5 } else { 0 })
  }
}

test "a loop tests before its first pass, in a function that isn't the program's first" {
  var builder = Builder()
  _ = builder.function("earlier", ["a"], (edit f) => f.return_value(f.parameter(0)))
  sum_to = builder.function("sum to", ["n"], (edit f) => {
    (n, total) = (f.parameter(0), f.register("total"))
    f.repeat_while(n, :greater, 0, (edit pass) => {
      pass.compute(total, total, :add, n)
      pass.compute(n, n, :subtract, 1)
    })

    f.return_value(total)
  })

  (n, total) = each((-3, 0), (1, 1), (100, 5050))
  var job = Job(builder.build(sum_to), [n])
  expect job.run(no_host) == :finished(total)
}

test "run_for comes back from an endless loop" {
  var builder = Builder()
  main = builder.function("main", [], (edit f) => {
    top = f.label()
    f.place(top)
    f.jump(top)
  })

  var job = Job(builder.build(main))
  expect job.run_for(1000, no_host) is none
}
