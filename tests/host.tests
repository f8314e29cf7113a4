// A host's replies, its failures, and the replies that are refused.

import restarts { Builder, ErrorKind, ForeignErrorKind, Global, Job }
import ./example { Night, Report }
import ./helpers { foreign_kind }

data Summing { job: Job, total: Global, unreadable: ErrorKind }

// A job that adds up the host's records 0, 1 and 2 in a global.
fn summing() -> Summing {
  var builder = Builder()
  total = builder.global("total")
  unreadable = builder.error_kind("unreadable")
  fetch = builder.host_function("fetch", 1)
  main = builder.function("main", [], (edit f) => {
    (number, amount, sum) = (f.register("number"), f.register("amount"), f.register("sum"))
    f.repeat_while(number, :less, 3, (edit pass) => {
      pass.call_host(amount, fetch, [number])
      pass.load(sum, total)
      pass.compute(sum, sum, :add, amount)
      pass.store(total, sum)
      pass.compute(number, number, :add, 1)
    })

    f.return_value(sum)
  })

  Summing { job: Job(builder.build(main)), total, unreadable }
}

test "the host answers calls, and can read a global afterward" {
  var sample = summing()
  expect sample.job.run((_, arguments) => :value([5, 60, 700][arguments[0]])) == :finished(765)
  expect sample.job.global(sample.total) == 765
}

test "the host can raise an error in the frame that called it" {
  var sample = summing()
  unreadable = sample.unreadable
  outcome = sample.job.run((_, arguments) => if arguments[0] == 2 {
    :error(unreadable, 404)
  } else {
    :value(5)
  })

  :paused(pause) = outcome else panic("the job should have paused")
  expect pause.error.kind == unreadable and pause.error.detail == 404
  expect "{pause.frames[0]}" == "main(number = 2, amount = 5, sum = 10)"
  expect pause.globals == [("total", 10)]
}

data DiskDown {}

test "if the host fails, the next run makes that call again and no earlier one" {
  var sample = summing(), asked = List<Int>()
  expect sample.job.run((_, arguments) => if arguments[0] == 1 {
    fail DiskDown {}
  } else {
    :value(5)
  }) fails DiskDown {}

  outcome = sample.job.run((_, arguments) => {
    asked.push(arguments[0])
    :value(10)
  })

  expect outcome == :finished(25) and asked == [1, 2]
}

test "a caller can tell a refused reply from its host's own failure, and print it" {
  is_down = each(false, true)
  var sample = summing(), said = ""
  _ = sample.job.run((_, _) => if is_down {
    fail DiskDown {}
  } else {
    :error(foreign_kind(4), 404)
  }) catch failure {
    said = match failure {
      DiskDown(_) => "the disk is down"
      ForeignErrorKind(reply) => "{reply}"
    }
  }

  expect said
    == if is_down {
      "the disk is down"
    } else {
      "the host replied with an error kind from another builder (detail 404)"
    }
}

test "a host may pass on another job's refusal as its own failure" {
  var outer = summing(), inner = summing()
  kind = foreign_kind(4)
  expect outer.job.run((_, arguments) => {
    if arguments[0] == 1 { _ = inner.job.run((_, _) => :error(kind, 404)) }
    :value(5)
  }) fails ForeignErrorKind { kind, detail: 404 }

  expect outer.job.run((_, _) => :value(10)) == :finished(25)
}

test "a host function gets as many as 255 arguments, in their order" {
  var builder = Builder()
  weigh = builder.host_function("weigh", 255)
  main = builder.function("main", List.filled(256, "r"), (edit f) => {
    f.call_host(f.parameter(0), weigh, List.filled_by(255, at => f.parameter(255 - at)))
    f.return_value(f.parameter(0))
  })

  var job = Job(builder.build(main), List.filled_by(256, at => at))
  outcome = job.run((_, arguments) => {
    :value(List.filled_by(arguments.size, at => arguments[at] * (at + 1)).sum())
  })

  expect outcome == :finished(2_796_160)
}

// Record 3 is interpreted, and by the other one the loop has been compiled.
test "another builder's error kind fails the run, and the next run makes that call again" {
  (record, kind) = (each(3, 9_000_000), foreign_kind(5))
  var night = Night { ..Night(Report()), slice: each(some(1_000_000), none) }
  night.feed.errors = [(record, kind)]
  for _ in 0..2 {
    expect night.run() fails ForeignErrorKind { kind, detail: record }
  }

  night.feed.errors = []
  expect night.run() == :finished(10_000_000) and night.feed.first == record
}
