// Times an overnight report over 50 million account records, or as many as its argument says. It
// runs on a good feed, and then on a bad one in which every record needs a repair. Each is run
// again in slices of a million instructions, without and with a save after each.

import restarts { Builder, Condition, ErrorKind, Global, Job, Pause, Program, Reply, Restart }

const fee = 250
const fee_below = 100_000  // About one balance in ten is lower.
const usual_rate = 150
const malformed_count = 36

pub data Report {
  program: Program,
  blank: ErrorKind,
  malformed: ErrorKind,
  use_value: Restart,
  skip: Restart,
  fees: Global,
  repairs: Global,
}

pub fn build_report() -> Report {
  var builder = Builder()
  (blank, malformed) = (builder.error_kind("blank field"), builder.error_kind("malformed field"))
  (use_value, skip) = (builder.restart("use value", takes_value: true), builder.restart("skip"))
  (fees, repairs) = (builder.global("fees"), builder.global("repairs"))
  fetch = builder.host_function("fetch", 2)

  read_field = builder.function("read_field", ["record", "field"], (edit f) => {
    value = f.register("value")
    f.with_restart(use_value, into: value, (edit reading) => {
      reading.call_host(value, fetch, [reading.parameter(0), reading.parameter(1)])
    })

    f.return_value(value)
  })

  interest_on = builder.function("interest_on", ["balance", "rate", "days"], (edit f) => {
    interest = f.register("interest")
    f.compute(interest, f.parameter(0), :multiply, f.parameter(1))
    f.compute(interest, interest, :multiply, f.parameter(2))
    f.compute(interest, interest, :multiply, 80)  // The rest is withheld as tax.
    f.compute(interest, interest, :divide, 365 * 10_000 * 100)
    f.return_value(interest)
  })

  settle = builder.function("settle", ["record"], (edit f) => {
    (field, amount, charged) = (f.register("field"), f.register("amount"), f.register("charged"))
    fields = ["balance", "rate", "days"].map(name => f.register(name))
    for position, into in fields {
      f.set(field, position)
      f.call(into, read_field, [f.parameter(0), field])
    }

    f.call(amount, interest_on, fields)
    f.when(fields[0], :less, fee_below, (edit low) => {
      low.load(charged, fees)
      low.compute(charged, charged, :add, fee)
      low.store(fees, charged)
      low.compute(amount, amount, :subtract, fee)
    })

    f.return_value(amount)
  })

  repair = builder.handler("repair", [], (edit f, _) => {
    (count, rate) = (f.register("count"), f.register("rate"))
    f.load(count, repairs)
    f.compute(count, count, :add, 1)
    f.store(repairs, count)
    f.set(rate, usual_rate)
    f.choose_if_offered(use_value, rate)
  })

  overnight = builder.function("overnight", ["count"], (edit f) => {
    (record, amount, total) = (f.register("record"), f.register("amount"), f.register("total"))
    is_past_first = Condition(:register(record), :greater, :constant(0))
    f.with_handler(repair, errors: [blank], (edit night) => {
      night.repeat_while(record, :less, night.parameter(0), (edit pass) => {
        pass.with_restart(skip, only_if: [is_past_first], (edit one) => {
          one.call(amount, settle, [record])
          one.compute(total, total, :add, amount)
        })

        pass.compute(record, record, :add, 1)
      })
    })

    f.return_value(total)
  })

  Report { program: builder.build(overnight), blank, malformed, use_value, skip, fees, repairs }
}

// Stands in for a file of records.
pub data Feed {
  blank: ErrorKind,
  malformed: ErrorKind,
  is_bad: Bool,
  spacing: Int,
  next_malformed: Int,
}

pub fn Feed.read(edit self, record: Int, field: Int) -> Reply {
  noise = Int((u64.wrap(record) *% 0x9e37_79b9_7f4a_7c15) >> 32)
  match field {
    0 => :value(((noise ^ (noise >> 13)) * 40_503) & 0xf_ffff)
    1 => if @is_bad or record % 1000 == 500 {
      :error(@blank, record)
    } else {
      :value(100 + (noise & 255))
    }
    else => if record == @next_malformed {
      @next_malformed += @spacing
      :error(@malformed, record)
    } else {
      :value(28 + (noise & 3))
    }
  }
}

pub fn Report.feed(self, count: Int, is_bad: Bool) -> Feed {
  spacing = count / malformed_count + 1
  Feed { blank: @blank, malformed: @malformed, is_bad, spacing, next_malformed: spacing / 2 + 1 }
}

pub data Totals { total: Int = 0, fees: Int = 0, repairs: Int = 0, pauses: Int = 0 }

table Pace | slice: Size | saves: Bool {
  whole    | 1 << 56     | false
  sliced   | 1_000_000   | false
  saved    | 1_000_000   | true
}

pub fn Report.totals(self, job: Job, total: Int, pauses: Int) -> Totals {
  Totals { total, fees: job.global(@fees), repairs: job.global(@repairs), pauses }
}

// The operator skips every other malformed record, and gives the rest 30 days.
pub fn Report.answer(self, edit job: Job, pause: Pause, edit pauses: Int) {
  pauses += 1
  value: Int? = if pauses % 2 == 0 { none } else { 30 }
  restart = if value is none { @skip } else { @use_value }
  job.choose(pause.option(restart) else panic("it's declared above"), value)
}

fn Report.run(self, count: Int, is_bad: Bool, pace: Pace, show: fn(Str)) -> Totals {
  var job = Job(@program, [count]), feed = @feed(count, is_bad), pauses = 0
  loop {
    outcome = job.run_for(
      pace.slice,
      (_, arguments) => feed.read(arguments[0], arguments[1]),
    ) else {
      if pace.saves and job.save("{feed.next_malformed}").is_empty() { panic("nothing was saved") }
      continue
    }

    match outcome {
      :finished(total) => return @totals(job, total, pauses)
      :paused(pause) => {
        show("{pause}")
        @answer(edit job, pause, edit pauses)
      }
    }
  }
}

fn main() {
  count = Env.args().first()?.to_int() else 50_000_000
  report = build_report()
  for (name, is_bad) in [("good feed", false), ("bad feed", true)] {
    start = Clock.monotonic()
    totals = report.run(count, is_bad, :whole, page => Console.print(page))
    Console.print("{name}: {totals}")
    Console.print("The {name} took {Clock.monotonic() - start}.")
    for pace in [Pace.sliced, :saved] {
      again = Clock.monotonic()
      if report.run(count, is_bad, pace, _ => {}) != totals { panic("the totals differ") }
      Console.print("When {pace.name}, it took {Clock.monotonic() - again}.")
    }
  }
}
