// Saves and restores the README's report. Each restore has a program from a new builder.

import codec
import restarts { Builder, ErrorKind, Global, Job, Outcome, Pause, Program, Reply }
import ./helpers { no_host, run_to_pause }
import ./outside { HostDown }

// How a report differs from the README's.
type Twist = plain | counts_by_two | skip_is_drop | skips_malformed | handler_fails

data Report { program: Program, blank: ErrorKind, malformed: ErrorKind, asked: Global? }

fn Report.new(twist: Twist = :plain) -> Report {
  var builder = Builder()
  (malformed, blank) = (builder.error_kind("malformed record"), builder.error_kind("blank record"))
  skip = builder.restart(if twist is :skip_is_drop { "drop" } else { "skip" })
  use_value = builder.restart("use value", takes_value: true)
  read_amount = builder.host_function("read amount", 1)
  asked: Global? = if twist is :handler_fails { builder.global("asked") } else { none }

  skip_it = builder.handler("skip_it", [], (edit f, _) => {
    if asked is some(global) {
      sum = f.register("sum")
      f.load(sum, global)
      f.compute(sum, sum, :add, 1)
      f.store(global, sum)
      f.set(sum, 7)
      f.compute(sum, sum, :divide, 0)
    }

    f.choose_if_offered(skip)
  })

  handled = if twist is :skips_malformed | :handler_fails { malformed } else { blank }
  add_up = builder.function("add_up", ["count"], (edit f) => {
    (number, amount, total) = (f.register("number"), f.register("amount"), f.register("total"))
    f.with_handler(skip_it, errors: [handled], (edit night) => {
      night.repeat_while(number, :less, night.parameter(0), (edit pass) => {
        pass.compute(number, number, :add, if twist is :counts_by_two { 2 } else { 1 })
        pass.with_restart(skip, (edit record) => {
          record.with_restart(use_value, into: amount, (edit reading) => {
            reading.call_host(amount, read_amount, [number])
          })

          record.compute(total, total, :add, amount)
        })
      })
    })

    f.return_value(total)
  })

  Report { program: builder.build(add_up), blank, malformed, asked }
}

fn start(twist: Twist = :plain) -> Job { Job(Report(twist).program, [10_000_000]) }

fn restore(save: [u8], twist: Twist = :plain) -> Job {
  Job.restore(Report(twist).program, save).job
}

// Each record is worth 1, apart from two. `first` is the first that was asked for.
data Feed { report: Report, blank: Int? = 12, malformed: Int = 9_000_000, first: Int? = none }

fn Feed.new() -> Feed { Feed { report: Report() } }

fn Feed.read(edit self, number: Int) -> Reply {
  if @first is none { @first = number }
  if number == @blank { return :error(@report.blank, number) }
  if number == @malformed { :error(@report.malformed, number) } else { :value(1) }
}

fn Feed.run(edit self, edit job: Job) -> Outcome {
  @first = none
  job.run((_, arguments) => @read(arguments[0]))
}

test "a paused report carries on from its save, as often as it's restored" {
  var original = start(), feed = Feed()
  :paused(pause) = feed.run(edit original) else panic("a record is malformed")
  save = original.save("feed 7")
  expect save.size < 300

  var restored = Job.restore(Report().program, save), second = restore(save)
  expect restored.note == "feed 7".bytes
  expect run_to_pause(edit restored.job) == pause
  expect pause.frames[0].registers.last() == ("total", 8_999_998)
  restored.job.choose(pause.options[0], 500)
  expect feed.run(edit restored.job) == :finished(10_000_498) and feed.first == 9_000_001

  second.choose(pause.options[1])
  expect feed.run(edit second) == :finished(9_999_998)
  original.choose(pause.options[1])
  expect feed.run(edit original) == :finished(9_999_998)
}

// Runs 20 records an instruction at a time, and returns how many that took.
fn count_instructions(prepare: fn(edit Job)) -> Int {
  var job = Job(Report().program, [20]), feed = Feed { ..Feed(), malformed: 15 }
  var asked = List<Int>(), count = 0
  loop {
    prepare(edit job)
    count += 1
    outcome = job.run_for(1, (_, arguments) => {
      asked.push(arguments[0])
      feed.read(arguments[0])
    })

    if outcome is some(:paused(pause)) { job.choose(pause.options[0], 500) }
    if outcome is some(:finished(total)) {
      expect total == 518 and asked == List.filled_by(20, at => at + 1)
      var finished = restore(job.save())
      expect finished.run(no_host) == :finished(518)
      return count
    }
  }
}

test "a report can be replaced by its restored save before every instruction" {
  expect count_instructions((edit job) => job = restore(job.save()))
    == count_instructions((edit _) => {})
}

test "restoring doesn't ask a failed handler again, and its error can still be repaired" {
  var original = start(:handler_fails), feed = Feed { ..Feed(), blank: none }
  expect feed.run(edit original) is :paused(_)

  var job = restore(original.save(), :handler_fails)
  pause = run_to_pause(edit job)
  expect "{pause.error}" == "division by zero (7)"
  expect pause.while_handling.map(error => "{error}") == ["malformed record (9000000)"]
  expect pause.options.map(offer => offer.name) == ["use value", "skip"]
  job.choose(pause.options[1])
  expect feed.run(edit job) == :finished(9_999_999)
  expect Report(:handler_fails).asked is some(asked) and job.global(asked) == 1
}

fn save_at_pause() -> List<u8> {
  var job = start(), feed = Feed()
  expect feed.run(edit job) is :paused(_)
  job.save("feed 7")
}

test "a job that's saved after a failed run makes that call again, and later saves the same" {
  var original = start(), feed = Feed()
  expect original.run((_, arguments) => {
    if arguments[0] == 5_000_000 { fail HostDown {} }
    feed.read(arguments[0])
  }) fails HostDown {}

  var job = restore(original.save())
  expect feed.run(edit job) is :paused(_) and feed.first == 5_000_000
  expect job.save("feed 7") == save_at_pause()
}

test "a save doesn't depend on how the job was sliced" {
  set_time_limit(120s)
  var job = start(), feed = Feed()
  while job.run_for(100, (_, arguments) => feed.read(arguments[0])) is none {}
  expect job.save("feed 7") == save_at_pause()
}

test "a save that's cut short, lengthened or has a bit flipped is damaged" {
  (program, save) = (Report().program, save_at_pause())
  for size in 0..save.size { expect Job.restore(program, save[..size]) fails :damaged }
  for byte in 0..=255 {
    expect Job.restore(program, save + [u8(byte)]) fails :damaged
  }

  for bit in 0..8 * save.size {
    var flipped = copy save
    flipped[bit / 8] ^= u8(1 << (bit % 8))
    expect Job.restore(program, flipped) fails :damaged
  }
}

test "another report refuses the save as another program's" {
  save = save_at_pause()
  for twist in [Twist.counts_by_two, :skip_is_drop, :skips_malformed] {
    expect Job.restore(Report(twist).program, save) fails :other_program
  }
}

// Reads a value in a call that returns 0, and then raises the same error for ever.
fn stubborn() -> Program {
  var builder = Builder()
  (failure, retry) = (builder.error_kind("failure"), builder.restart("retry"))
  read_secret = builder.host_function("read secret", 0)
  peek = builder.function("peek", [], (edit f) => f.call_host(f.register("secret"), read_secret))
  main = builder.function("main", [], (edit f) => {
    (zero, again) = (f.register("zero"), f.label())
    f.call(zero, peek)
    f.place(again)
    f.with_restart(retry, resume_at: again, (edit inner) => inner.raise(failure, zero))
  })

  builder.build(main)
}

// Returns its first two pauses, and its save at the second.
fn pause_twice(secret: Int) -> (Pause, Pause, List<u8>) {
  var job = Job(stubborn())
  :paused(first) = job.run((_, _) => :value(secret)) else panic("it can't finish")
  job.choose(first.options[0])
  second = run_to_pause(edit job)
  (first, second, job.save())
}

test "a restored job accepts its own pause's offer, and not an earlier one's that looks alike" {
  (first, second, save) = pause_twice(111)
  expect "{first}" == "{second}"
  var job = Job.restore(stubborn(), save).job
  expect job.choose(first.options[0]) fails :not_offered
  job.choose(second.options[0])
}

test "a save holds nothing from a call that has ended" {
  expect pause_twice(111).2 == pause_twice(222).2
}

test "a note is any bytes" (note: List<u8>) {
  expect Job.restore(stubborn(), Job(stubborn()).save(note)).note == note
}

// The report's save at its pause, as it was written before there were counters.
const old_save = "726573746172747301000000"
  + "8597308e62a79df0d108f21910271f7ca6afa2b4b2e5634666656564203701853e49c74a7c785b8190d8a10335"
  + "5a04a95ed1010005c1d29d82a038503b1a40548981c59503ea048096980040548900010000003e5489006040"
  + "a9dc38c2c56261a6"

// If this fails, hosts can no longer restore the saves that they have.
test "a save in format 1 keeps its bytes" { expect codec.hex(save_at_pause()) == old_save }

test "a save from before there were counters still restores" {
  save = codec.from_hex(old_save) else panic("it's in hex")
  expect save.size == 109
  var job = restore(save), feed = Feed()
  job.choose(run_to_pause(edit job).options[0], 500)
  expect feed.run(edit job) == :finished(10_000_498)
}
