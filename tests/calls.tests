import restarts { Builder, Job, Program }
import ./helpers { no_host, run_to_pause }

// Returns 100 / bottom, plus 1 for each step that it took to count n down to bottom.
fn count_down() -> Program {
  var builder = Builder()
  down = builder.declare("down", ["n", "bottom"])
  builder.define(down, (edit f) => {
    (n, bottom, answer) = (f.parameter(0), f.parameter(1), f.register("answer"))
    f.when(n, :equal, bottom, (edit last) => {
      last.set(answer, 100)
      last.compute(answer, answer, :divide, bottom)
      last.return_value(answer)
    })

    f.compute(answer, n, :subtract, 1)
    f.call(answer, down, [answer, bottom])
    f.compute(answer, answer, :add, 1)
    f.return_value(answer)
  })

  builder.build(down)
}

test "a recursion can use all of max_depth, and pauses past it" {
  var fits = Job(count_down(), [5000, 1], max_depth: 5000)
  expect fits.run(no_host) == :finished(5099)

  var over = Job(count_down(), [5001, 1], max_depth: 5000)
  pause = run_to_pause(edit over)
  expect pause.error.kind == restarts.too_deep and pause.error.detail == 5000
  expect pause.frames.size == 5000
}

test "a paused job still has every frame, with its values" {
  var job = Job(count_down(), [2, 0])
  pause = run_to_pause(edit job)
  expect pause.frames.map(frame => "{frame}") == [
    "down(n = 0, bottom = 0, answer = 100)",
    "down(n = 1, bottom = 0, answer = 0)",
    "down(n = 2, bottom = 0, answer = 1)",
  ]
}

test "each call's registers start at 0" {
  var builder = Builder()
  one = builder.function("one", [], (edit f) => {
    count = f.register("count")
    f.compute(count, count, :add, 1)
    f.return_value(count)
  })

  main = builder.function("main", [], (edit f) => {
    answer = f.register("answer")
    f.call(answer, one)
    f.call(answer, one)
    f.return_value(answer)
  })

  var job = Job(builder.build(main))
  expect job.run(no_host) == :finished(1)
}

test "a function can pass all 256 of its registers" {
  var builder = Builder()
  names = List.filled(256, "r")
  first = builder.function("first", names, (edit f) => f.return_value(f.parameter(0)))
  main = builder.function("main", names, (edit f) => {
    f.call(f.parameter(7), first, List.filled_by(256, position => f.parameter(255 - position)))
    f.return_value(f.parameter(7))
  })

  var job = Job(builder.build(main), List.filled_by(256, position => position))
  expect job.run(no_host) == :finished(255)
}

test "a job that's run in slices takes the same steps to the same answer" {
  // Three calls run 5 instructions each, and the last runs 4.
  var whole = Job(count_down(), [4, 1])
  expect whole.run_for(18, no_host) is none
  expect whole.run_for(0, no_host) is none
  expect whole.run_for(1, no_host) == :finished(103)

  var sliced = Job(count_down(), [4, 1])
  for _ in 0..18 { expect sliced.run_for(1, no_host) is none }
  expect sliced.run_for(1, no_host) == :finished(103)
}
