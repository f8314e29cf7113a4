// Runs README.md's report for numbers of instructions that a host's budget might come to.

import ./example { Night, Report }

test "a negative number of instructions runs nothing, and a huge one runs to the next stop" {
  report = Report()
  var night = Night(report)
  expect night.run_for(1000) is none
  (save, calls) = (night.job.save(), night.feed.calls)
  for steps in [-1, Int.min_value()] { expect night.run_for(steps) is none }
  expect night.feed.calls == calls and night.job.save() == save

  some(:paused(pause)) = night.run_for(Int.max_value()) else panic("it should have paused")
  expect "{pause.frames[0]}"
    == "add_up(count = 10000000, number = 9000000, amount = 1, total = 8999998)"
  expect night.run_for(-1) == :paused(pause)

  night.job.choose(pause.option(report.use_value.restart) else panic("it's declared"), 500)
  expect night.run_for((1 << 56) + 1) == :finished(10_000_498)
  expect night.run_for(-1) == :finished(10_000_498)
}
