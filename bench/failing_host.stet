// Times jobs whose host fails now and then, and whose caller just runs them again. It exits with 1
// if one takes twice as long as the job that it's compared with.

import restarts { Builder, Job, Program }
import ../tests/example
import ./overnight { Report, Totals }

const record_count = 50_000_000
const whole = 1 << 56
const rounds = 5

data HostDown {}

// Fails once at each record that's a multiple of `gap`.
data Outages { gap: Int, next: Int, count: Int = 0 }

fn Outages.new(gap: Int) -> Outages { Outages { gap, next: gap } }

inline fn Outages.pass(edit self, record: Int) {
  if record != @next { return }
  @next += @gap
  @count += 1
  fail HostDown {}
}

// Runs the overnight report on its good feed. If it's clean, the host gives 30 for each field that
// would be blank or malformed. Returns the totals and the count of failures.
fn run_report(report: Report, is_clean: Bool, gap: Int, slice: Int) -> (Totals, Int) {
  var job = Job(report.program, [record_count]), feed = report.feed(record_count, false)
  var outages = Outages(gap), pauses = 0
  loop {
    outcome = job.run_for(slice, (_, arguments) => {
      outages.pass(arguments[0])
      reply = feed.read(arguments[0], arguments[1])
      if is_clean and reply is :error(_, _) { :value(30) } else { reply }
    }) catch HostDown(_) {
      continue
    }

    match outcome {
      none => {}
      some(:finished(total)) => return (report.totals(job, total, pauses), outages.count)
      some(:paused(pause)) => report.answer(edit job, pause, edit pauses)
    }
  }
}

fn example_with(more_globals: Int) -> Program {
  var report = example.Report()
  for number in 0..more_globals { _ = report.builder.global("global {number}") }
  report.program()
}

// Adds up 20 million records that are each worth 1, with a failure at every one.
fn run_example(program: Program) -> Text {
  var job = Job(program, [20_000_000]), outages = Outages(1)
  loop {
    outcome = job.run((_, arguments) => {
      outages.pass(arguments[0])
      :value(1)
    }) catch HostDown(_) {
      continue
    }

    :finished(total) = outcome else panic("no record is bad")
    return "{total} after {outages.count} failures"
  }
}

// Returns whether `run(true)` takes under twice as long as `run(false)`. The machine may be busy,
// so each is timed several times if need be, and its best is taken.
fn compare<E>(name: Str, run: fn(Bool) -> Text fails E) -> Bool fails E {
  var best = [1h, 1h], answer = ""
  for _ in 0..rounds {
    for at, is_subject in [false, true] {
      start = Clock.monotonic()
      answer = run(is_subject)
      best[at] = min(best[at], Clock.monotonic() - start)
    }

    if best[1] < best[0] * 2 { break }
  }

  Console.print("{name}: {answer}")
  Console.print("  It took {best[1].ms()} ms, against {best[0].ms()} ms.")
  best[1] < best[0] * 2
}

fn main() -> u8 {
  report = overnight.build_report()
  var all_fast = true
  for (name, is_clean, gap, slice) in [
    ("clean feed", true, 10_000, whole),
    ("clean feed in slices", true, 10_000, 1_000_000),
    ("good feed", false, 100, whole),
  ] {
    is_fast = compare(name, has_failures => {
      (totals, failures) =
        run_report(report, is_clean, if has_failures { gap } else { record_count }, slice)
      "{totals} after {failures} failures"
    })

    all_fast = all_fast and is_fast
  }

  // A job with 2,000 globals is only ever interpreted.
  is_fast = compare("example", is_small => {
    run_example(example_with(more_globals: if is_small { 300 } else { 2000 }))
  })

  if all_fast and is_fast { 0 } else { 1 }
}
