// Saves and restores README.md's report. Each restore has a program from a new builder.

import codec
import restarts { Builder, Global, Job, Pause, Program }
import ./example { Night, Report }
import ./helpers { no_host, run_to_pause }
import ./outside { HostDown }

fn restore(save: [u8]) -> Job { Job.restore(Report().program(), save).job }

test "a paused report carries on from its save, as often as it's restored" {
  var original = Night(Report())
  pause = original.pause()
  save = original.job.save("feed 7")
  expect save.size < 300

  restored = Job.restore(Report().program(), save)
  expect restored.note == "feed 7".bytes
  var first = Night { ..original, job: restored.job }
  expect run_to_pause(edit first.job) == pause
  expect pause.frames[0].registers.last() == ("total", 8_999_998)
  first.job.choose(pause.options[0], 500)
  expect first.run() == :finished(10_000_498) and first.feed.first == 9_000_001

  var second = Night { ..original, job: restore(save) }
  second.job.choose(pause.options[1])
  expect second.run() == :finished(9_999_998)
  original.job.choose(pause.options[1])
  expect original.run() == :finished(9_999_998)
}

// Runs 20 records an instruction at a time, and returns how many that took.
fn count_instructions(prepare: fn(edit Job)) -> Int {
  report = Report()
  var night = Night(report, records: 20), asked = List<Int>(), count = 0
  night.feed.errors.push((15, report.malformed))
  loop {
    prepare(edit night.job)
    count += 1
    outcome = night.run_for(1)
    if night.feed.first.take() is some(record) { asked.push(record) }
    if outcome is some(:paused(pause)) { night.job.choose(pause.options[0], 500) }
    if outcome is some(:finished(total)) {
      expect total == 518 and asked == List.filled_by(20, at => at + 1) and night.feed.calls == 20
      var finished = restore(night.job.save())
      expect finished.run(no_host) == :finished(518)
      return count
    }
  }
}

test "a report can be replaced by its restored save before every instruction" {
  expect count_instructions((edit job) => job = restore(job.save()))
    == count_instructions((edit _) => {})
}

// This report's handler is for malformed records. It adds 1 to the global, and divides by zero.
fn with_failing_handler() -> (Report, Global) {
  var report = Report()
  (asked, skip) = (report.builder.global("asked"), report.skip.restart)
  report.handled = report.malformed
  report.handler = report.builder.handler("count_it", [], (edit f, _) => {
    sum = f.register("sum")
    f.load(sum, asked)
    f.compute(sum, sum, :add, 1)
    f.store(asked, sum)
    f.set(sum, 7)
    f.compute(sum, sum, :divide, 0)
    f.choose_if_offered(skip)
  })

  (report, asked)
}

test "restoring doesn't ask a failed handler again, and its error can still be repaired" {
  (report, asked) = with_failing_handler()
  var night = Night(report)
  night.feed.errors = [(9_000_000, report.malformed)]
  expect night.run() is :paused(_)

  night.job = Job.restore(with_failing_handler().0.program(), night.job.save()).job
  pause = run_to_pause(edit night.job)
  expect "{pause.error}" == "division by zero (7)"
  expect pause.while_handling.map(error => "{error}") == ["malformed record (9000000)"]
  expect pause.options.map(offer => offer.name) == ["use value", "skip"]
  night.job.choose(pause.options[1])
  expect night.run() == :finished(9_999_999)
  expect night.job.global(asked) == 1
}

fn save_at_pause(report: Report) -> List<u8> {
  var night = Night(report)
  expect night.run() is :paused(_)
  night.job.save("feed 7")
}

test "a job that's saved after a failed run makes that call again, and later saves the same" {
  var night = Night(Report())
  night.feed.down_at = 5_000_000
  expect night.run() fails HostDown {}

  night.feed.down_at = none
  night.job = restore(night.job.save())
  expect night.run() is :paused(_) and night.feed.first == 5_000_000
  expect night.job.save("feed 7") == save_at_pause(Report())
}

test "a save doesn't depend on how the job was sliced" {
  set_time_limit(120s)
  var night = Night { ..Night(Report()), slice: 100 }
  expect night.run() is :paused(_)
  expect night.job.save("feed 7") == save_at_pause(Report())
}

test "a save that's cut short, lengthened or has a bit flipped is damaged" {
  (program, save) = (Report().program(), save_at_pause(Report()))
  for size in 0..save.size { expect Job.restore(program, save[..size]) fails :damaged }
  for byte in 0..=255 {
    expect Job.restore(program, save + [u8(byte)]) fails :damaged
  }

  for bit in 0..8 * save.size {
    var flipped = copy save
    flipped[bit / 8] ^= u8(1 << (bit % 8))
    expect Job.restore(program, flipped) fails :damaged
  }
}

test "another report refuses the save as another program's" {
  var counts_by_two = Report(), skips_malformed = Report()
  counts_by_two.stride = 2
  skips_malformed.handled = skips_malformed.malformed

  save = save_at_pause(Report())
  for other in [counts_by_two, skips_malformed, Report(skip_name: "drop")] {
    expect Job.restore(other.program(), save) fails :other_program
  }
}

// Reads a value in a call that returns 0, and then raises the same error for ever.
fn stubborn() -> Program {
  var builder = Builder()
  (failure, retry) = (builder.error_kind("failure"), builder.restart("retry"))
  read_secret = builder.host_function("read secret", 0)
  peek = builder.function("peek", [], (edit f) => f.call_host(f.register("secret"), read_secret))
  main = builder.function("main", [], (edit f) => {
    (zero, again) = (f.register("zero"), f.label())
    f.call(zero, peek)
    f.place(again)
    f.with_restart(retry, resume_at: again, (edit inner) => inner.raise(failure, zero))
  })

  builder.build(main)
}

// Returns its first two pauses, and its save at the second.
fn pause_twice(secret: Int) -> (Pause, Pause, List<u8>) {
  var job = Job(stubborn())
  :paused(first) = job.run((_, _) => :value(secret)) else panic("it can't finish")
  job.choose(first.options[0])
  second = run_to_pause(edit job)
  (first, second, job.save())
}

test "a restored job accepts its own pause's offer, and not an earlier one's that looks alike" {
  (first, second, save) = pause_twice(111)
  expect "{first}" == "{second}"
  var job = Job.restore(stubborn(), save).job
  expect job.choose(first.options[0]) fails :not_offered
  job.choose(second.options[0])
}

test "a save holds nothing from a call that has ended" {
  expect pause_twice(111).2 == pause_twice(222).2
}

test "a note is any bytes" (note: List<u8>) {
  expect Job.restore(stubborn(), Job(stubborn()).save(note)).note == note
}

// The report's save at its pause, as it was written before there were counters.
const old_save = "726573746172747301000000"
  + "8597308e62a79df0d108f21910271f7ca6afa2b4b2e5634666656564203701853e49c74a7c785b8190d8a10335"
  + "5a04a95ed1010005c1d29d82a038503b1a40548981c59503ea048096980040548900010000003e5489006040"
  + "a9dc38c2c56261a6"

// The save that README.md's example makes, with its counters.
const counted_save = "726573746172747301000000"
  + "8597308e62a79df0d108f21910271f7ad108c8215e18de4666656564203701853e49c74a7c785b8190d8a10335"
  + "5a04a95ed1010005c1d29d82a038503b1a40548981c59503ea048096980040548900010000003e54890060420100"
  + "df31a352e434fa17"

// If this fails, hosts can no longer restore the saves that they have.
test "a save in format 1 keeps its bytes" {
  expect codec.hex(save_at_pause(Report.before_counters())) == old_save
  expect codec.hex(save_at_pause(Report())) == counted_save
}

test "a save from before there were counters still restores" {
  save = codec.from_hex(old_save) else panic("it's in hex")
  expect save.size == 109
  report = Report.before_counters()
  var night = Night { ..Night(report), job: Job.restore(report.program(), save).job }
  night.job.choose(run_to_pause(edit night.job).options[0], 500)
  expect night.run() == :finished(10_000_498)
}
