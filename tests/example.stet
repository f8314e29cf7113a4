// README.md's report, for the tests and benchmarks. Each takes a new Report, changes the fields
// that it's about, and then asks for the program. example.tests runs one.

import restarts {
  Body, BuildError, Builder, Condition, ErrorKind, Global, Handler, HostFunction, Program, Register,
  Restart,
}

// All but the function `add_up`, which is only written when a program is asked for. More handlers,
// restarts or globals can be added to `builder`.
pub data Report {
  builder: Builder,
  malformed: ErrorKind,
  blank: ErrorKind,
  read_amount: HostFunction,
  skip: Declaration,
  use_value: Declaration,
  // The handler around the loop, and the kind of error that it's asked about.
  handler: Handler,
  handled: ErrorKind,
  // What each pass adds to the record's number.
  stride: Int = 1,
}

// What `add_up` passes to `with_restart`.
pub data Declaration {
  restart: Restart,
  errors: List<ErrorKind> = [],
  only_if: List<Condition> = [],
  counter: Global? = none,
}

pub data Registers { number: Register, amount: Register, total: Register }

pub fn Report.new(skip_name: Str = "skip") -> Report {
  var report = Report.before_counters(skip_name)
  report.skip.counter = report.builder.global("skipped")
  report.use_value.counter = report.builder.global("supplied")
  report
}

// The report as it was before there were counters, when it had no globals.
pub fn Report.before_counters(skip_name: Str = "skip") -> Report {
  var builder = Builder()
  (malformed, blank) = (builder.error_kind("malformed record"), builder.error_kind("blank record"))
  skip = Declaration { restart: builder.restart(skip_name) }
  use_value = Declaration { restart: builder.restart("use value", takes_value: true) }
  read_amount = builder.host_function("read amount", 1)
  handler = builder.handler("skip_it", [], (edit f, _) => f.choose_if_offered(skip.restart))
  Report { builder, malformed, blank, read_amount, skip, use_value, handler, handled: blank }
}

pub fn Report.program(self) -> Program {
  @program_with((edit f, registers) => @write_loop(edit f, registers))
}

// Lets `write` put something before or around its own call of `write_loop`.
pub fn Report.program_with(self, write: fn(edit Body, Registers) fails BuildError) -> Program {
  var builder = copy @builder
  add_up = builder.function("add_up", ["count"], (edit f) => {
    (number, amount, total) = (f.register("number"), f.register("amount"), f.register("total"))
    write(edit f, Registers { number, amount, total })
    f.return_value(total)
  })

  builder.build(add_up)
}

pub fn Report.write_loop(self, edit f: Body, registers: Registers) {
  Registers { number, amount, total } = registers
  f.with_handler(@handler, errors: [@handled], (edit night) => {
    night.repeat_while(number, :less, night.parameter(0), (edit pass) => {
      pass.compute(number, number, :add, @stride)
      @skip.around(edit pass, into: none, (edit record) => {
        @use_value.around(edit record, into: amount, (edit reading) => {
          reading.call_host(amount, @read_amount, [number])
        })

        record.compute(total, total, :add, amount)
      })
    })
  })
}

fn Declaration.around(self, edit f: Body, into: Register?, write: fn(edit Body) fails BuildError) {
  f.with_restart(@restart, into, errors: @errors, only_if: @only_if, counter: @counter, write)
}
