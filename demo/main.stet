// A bank's overnight report, which adds up ten million records, or as many as its argument says.
// A handler fills in the blank ones. One record, nine tenths of the way through, is malformed, and
// the job waits there for you to type an option's number, and its value if it takes one.
//
// A second argument names a file. The job is saved there while it waits, and a later run carries on
// from it. Only one run at a time can use a file.

import io
import restarts { Builder, Condition, ErrorKind, Job, Pause, Program, Restored }
import system
import ./save_file { SaveFile }

data Report { program: Program, blank: ErrorKind, malformed: ErrorKind }

fn build_report() -> Report {
  var builder = Builder()
  blank = builder.error_kind("blank record")
  malformed = builder.error_kind("malformed record")
  use_amount = builder.restart("use this amount", takes_value: true)
  skip = builder.restart("skip the record")
  stop = builder.restart("report the total so far")
  read_amount = builder.host_function("read amount", 1)
  blanks = builder.global("blanks")

  amount_of = builder.function("amount_of", ["number"], (edit f) => {
    amount = f.register("amount")
    f.with_restart(use_amount, into: amount, (edit reading) => {
      reading.call_host(amount, read_amount, [reading.parameter(0)])
    })

    f.return_value(amount)
  })

  add_up = builder.function("add_up", ["count"], (edit f) => {
    (number, amount, total) = (f.register("number"), f.register("amount"), f.register("total"))
    has_total = Condition(:register(total), :greater, :constant(0))
    f.with_restart(stop, only_if: [has_total], (edit records) => {
      records.repeat_while(number, :less, records.parameter(0), (edit pass) => {
        pass.compute(number, number, :add, 1)
        pass.with_restart(skip, errors: [blank, malformed], (edit record) => {
          record.call(amount, amount_of, [number])
          record.compute(total, total, :add, amount)
        })
      })
    })

    f.return_value(total)
  })

  // The policy is set out here, far from the code that knows how to recover.
  fill_blank = builder.handler("fill_blank", [], (edit f, _) => {
    seen = f.register("seen")
    f.load(seen, blanks)
    f.compute(seen, seen, :add, 1)
    f.store(blanks, seen)
    f.choose_if_offered(use_amount, f.register("zero"))
  })

  overnight = builder.function("overnight", ["count"], (edit f) => {
    total = f.register("total")
    f.with_handler(fill_blank, errors: [blank], (edit night) => night.call(total, add_up, [
      night.parameter(0),
    ]))
    f.return_value(total)
  })

  Report { program: builder.build(overnight), blank, malformed }
}

// Stands in for a file of records, which are numbered from 1.
fn Report.read_amount(self, number: Int, count: Int) -> restarts.Reply {
  if number == count - count / 10 { return :error(@malformed, number) }
  if number % 1000 == 500 { :error(@blank, number) } else { :value(1 + number % 100) }
}

// Asks until the job accepts a choice. Returns false if the input ends first.
fn ask_operator(edit job: Job, pause: Pause) -> Bool {
  Console.print("{pause}")
  loop {
    typed = io.read_stdin_line(1000) catch io.Error { reason: :too_large, .. } {
      Console.print("That line is too long.")
      continue
    }

    line = typed else return false
    (position, value) = parse_choice(line, pause.options.size) else {
      Console.print("Type an option's number, and then its value if it takes one.")
      continue
    }

    job.choose(pause.options[position], value) catch refusal {
      Console.print("Refused: {refusal}.")
      continue
    }

    return true
  }
}

fn parse_choice(line: [u8], option_count: Int) -> (Int, Int?)? {
  (first, rest) = line.trim().cut(' ')
  number = try first.to_int()
  if not 1 <= number <= option_count { return none }
  value = rest else return (number - 1, none)
  (number - 1, try value.trim().to_int())
}

// Returns the count of records, and the file to save in.
fn read_arguments() -> (Size, Path?)? {
  match Env.args() {
    [] => (10_000_000, none)
    [count] => (try Size.of(try count.to_int()), none)
    [count, name] => {
      file: Path = "{name}"
      (try Size.of(try count.to_int()), file)
    }
    else => none
  }
}

// A save's note says which records its job was adding up.
fn note_for(count: Size) -> Text { "{count} records" }

data OtherCount {}

OtherCount is Shown {
  fn text(self) -> Text { "the save is for another count of records" }
}

// Returns the job that's saved in the file, or a new one if there's no such file.
fn Report.job_for(self, count: Size, file: SaveFile?) -> Job {
  if file is some(saved) and saved.read() is some(save) {
    Restored { job, note } = Job.restore(@program, save)
    if note != note_for(count).bytes { fail OtherCount {} }
    return job
  }

  Job(@program, [count])
}

// Removes the save, unless the total couldn't be written out. Returns the exit code.
fn remove_save(file: SaveFile) -> u8 {
  if Stdout.flush() is :failed(_) {
    return io.report(1, "the total was lost, so the save is kept")
  }

  file.remove() catch error { Log.line("can't remove the save: {error}") }
  0
}

fn refuse(reason: Str) -> u8 {
  io.report(1, "can't carry on: {system.unquoted_line(reason)}")
}

fn main() -> u8 {
  (count, path) = read_arguments() else {
    Log.line("usage: demo [RECORDS [FILE]]")
    return 2
  }

  report = build_report()
  file = path.map(given => SaveFile(given)) catch reason { return refuse("{reason}") }
  var job = report.job_for(count, file) catch reason { return refuse("{reason}") }

  loop {
    match job.run((_, arguments) => report.read_amount(arguments[0], count)) {
      :finished(total) => {
        Console.print("The total is {total.with_commas()}.")
        return if file is some(saved) { remove_save(saved) } else { 0 }
      }
      :paused(pause) => {
        if file is some(saved) {
          saved.write(job.save(note_for(count))) catch error {
            Log.line("can't save the job: {error}")
          }
        }

        if not ask_operator(edit job, pause) {
          Log.line("the input ended before a restart was chosen")
          return 1
        }
      }
    }
  }
}
