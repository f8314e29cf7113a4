// Runs README.md's report, or a changed one, with a feed of records as its host.

import restarts { Job, Outcome, Pause, Reply }
import ./outside { HostDown }

// Each record is worth 1, apart from those in `errors`. The feed fails at the record `down_at`.
pub data Feed {
  errors: List<(Int, ErrorKind)>,
  down_at: Int? = none,
  calls: Int = 0,
  // The first record that was asked for since `Night.run` was last called.
  first: Int? = none,
}

fn Feed.read(edit self, number: Int) -> Reply {
  @calls += 1
  if @first is none { @first = number }
  if number == @down_at { fail HostDown {} }
  for (record, kind) in @errors {
    if record == number { return :error(kind, number) }
  }

  :value(1)
}

// If there's a `slice`, `run` gives the job that many instructions at a time, and counts the
// slices.
pub data Night { job: Job, feed: Feed, slice: Int? = none, slice_count: Int = 0 }

// As in README.md, record 12 is blank and record 9,000,000 is malformed.
pub fn Night.new(report: Report, records: Int = 10_000_000) -> Night {
  feed = Feed { errors: [(12, report.blank), (9_000_000, report.malformed)] }
  Night { job: Job(report.program(), [records]), feed }
}

pub fn Night.run(edit self) -> Outcome {
  @feed.first = none
  steps = @slice else return @job.run((_, arguments) => @feed.read(arguments[0]))
  loop {
    @slice_count += 1
    if @run_for(steps) is some(outcome) { return outcome }
  }
}

pub fn Night.run_for(edit self, steps: Int) -> Outcome? {
  @job.run_for(steps, (_, arguments) => @feed.read(arguments[0]))
}

pub fn Night.pause(edit self) -> Pause {
  :paused(pause) = @run() else panic("the job should have paused")
  pause
}

const readme: [u8] = embed "../README.md"

test "the unchanged report pauses as README.md shows" {
  var night = Night(Report())
  expect readme.contains("\n{night.pause()}\n")
}
