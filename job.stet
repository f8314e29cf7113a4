// One run of a program, which can pause at an error.

import ./bytecode { ErrorKind, Fault, Program }
import ./interpreter

pub type Job { program: Program, registers: List<Int>, next: Size, state: State }

type State = running | paused(Fault) | finished(Int)

pub type Outcome = finished(Int) | paused(Pause)

// What an operator needs to know about a job that's waiting.
pub data Pause { error: ErrorReport }

pub data ErrorReport { kind: ErrorKind, name: Text, detail: Int }

pub data WrongArgumentCount { expected: Int, given: Int }

WrongArgumentCount is Shown {
  fn text(self) -> Text {
    "the job takes {@expected.with_noun("argument")}, not {@given}"
  }
}

// Makes a job that will call the program's main function. Nothing runs until `run`.
pub fn Job.new(take program: Program, arguments: [Int] = []) -> Job fails WrongArgumentCount {
  main = program.routines[program.main]
  if arguments.size != main.parameter_count {
    fail WrongArgumentCount { expected: main.parameter_count, given: arguments.size }
  }

  var registers = arguments.list()
  registers.grow_to(bytecode.max_registers, 0)
  Job { next: main.entry, program, registers, state: :running }
}

// Runs until the job finishes or pauses. If it already has, this says so again and runs nothing.
pub fn Job.run(edit self) -> Outcome {
  loop {
    match @state {
      :running => @state = @advance()
      :paused(fault) => return :paused(Pause { error: @report(fault) })
      :finished(value) => return :finished(value)
    }
  }
}

fn Job.advance(edit self) -> State {
  value = interpreter.execute(@program.code, edit @registers, edit @next) catch fault {
    return :paused(fault)
  }

  :finished(value)
}

fn Job.report(self, fault: Fault) -> ErrorReport {
  ErrorReport {
    kind: fault.kind,
    name: @program.error_names[fault.kind.code],
    detail: fault.detail,
  }
}
