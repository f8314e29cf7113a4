import ../builder { Builder }
import ../tests/helpers { no_host }

test "a job can pause again at any count of pauses, and then refuses the last one's offer" {
  var builder = Builder()
  (failure, retry) = (builder.error_kind("failure"), builder.restart("retry"))
  main = builder.function("main", [], (edit f) => {
    (zero, again) = (f.register("zero"), f.label())
    f.place(again)
    f.with_restart(retry, resume_at: again, (edit inner) => inner.raise(failure, zero))
  })

  var job = Job(builder.build(main))
  job.pause_count = each(u64(1 << 56), u64.max_value() - 1, u64.max_value())
  :paused(first) = job.run(no_host) else panic("it can't finish")
  job.choose(first.options[0])
  expect job.run(no_host) is :paused(_)
  expect job.choose(first.options[0]) fails :not_offered
}
