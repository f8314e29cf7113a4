// One run of a program, which can pause at an error.

import ./bytecode { Fault, Program }
import ./interpreter
import ./report { Pause }
import ./stack { Stack }

pub type Job { program: Program, max_depth: Depth, stack: Stack, state: State }

type State = running | paused(Fault) | finished(Int)

// A number of calls that are in progress at once.
pub type Depth = Int where 1 <= it <= 1 << 32

pub type Outcome = finished(Int) | paused(Pause)

pub data WrongArgumentCount { expected: Int, given: Int }

WrongArgumentCount is Shown {
  fn text(self) -> Text {
    "the job takes {@expected.with_noun("argument")}, not {@given}"
  }
}

// Makes a job that will call the program's main function. Nothing runs until `run`. A call
// past `max_depth` raises `too_deep`, so a runaway recursion pauses before it fills the memory.
pub fn Job.new(take program: Program, arguments: [Int] = [], max_depth: Depth = 10_000) -> Job
    fails WrongArgumentCount {
  main = program.routines[program.main]
  if arguments.size != main.parameter_count {
    fail WrongArgumentCount { expected: main.parameter_count, given: arguments.size }
  }

  var stack = Stack {}
  stack.push(program, program.main, arguments)
  Job { program, max_depth, stack, state: :running }
}

// Runs until the job finishes or pauses. If it already has, this says so again and runs nothing.
pub fn Job.run(edit self) -> Outcome {
  loop {
    match @state {
      :running => @state = @advance()
      :paused(fault) => return :paused(@describe(fault))
      :finished(value) => return :finished(value)
    }
  }
}

fn Job.advance(edit self) -> State {
  value = interpreter.execute(@program, edit @stack, @max_depth) catch fault {
    return :paused(fault)
  }

  :finished(value)
}

fn Job.describe(self, fault: Fault) -> Pause {
  Pause {
    error: report.describe_error(@program, fault),
    frames: @stack.frames.reversed()
      .map(frame => report.describe_frame(@program, @stack.values, frame)),
  }
}
