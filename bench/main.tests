test "declaring restarts and a handler adds no instructions" {
  // Each record takes 7, and the loop's start and the return take 3.
  var job = Job(report(each(false, true)), [100])
  expect job.run_for(702, (_, arguments) => :value(arguments[0])) is none
  expect job.run_for(1, (_, arguments) => :value(arguments[0])) == :finished(14_850)
}

test "the handler repairs every record" {
  expect total(report(true, is_counted: each(false, true)), 100, true) == 14_850
}
