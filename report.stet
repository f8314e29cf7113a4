// What an operator is told about a job that's waiting.

import ./bytecode { ErrorKind, Fault, Program }
import ./stack { Frame }

// `frames` starts with the one that failed, and ends with the main function's.
pub data Pause { error: ErrorReport, frames: List<FrameReport>, globals: List<(Text, Int)> }

pub data ErrorReport { kind: ErrorKind, name: Text, detail: Int }

// A call that's in progress, with the name and value of each of its registers.
pub data FrameReport { function: Text, registers: List<(Text, Int)> }

internal fn describe_error(program: Program, fault: Fault) -> ErrorReport {
  ErrorReport { kind: fault.kind, name: program.error_names[fault.kind.code], detail: fault.detail }
}

internal fn describe_frame(program: Program, values: [Int], frame: Frame) -> FrameReport {
  routine = program.routines[frame.routine]
  FrameReport {
    function: routine.name,
    registers: named(routine.register_names, values[frame.base..]),
  }
}

internal fn named(names: [Text], values: [Int]) -> List<(Text, Int)> {
  List.filled_by(names.size, position => (names[position], values[position]))
}

FrameReport is Shown {
  fn text(self) -> Text {
    "{@function}({@registers.map(((name, value)) => "{name} = {value}").join(", ")})"
  }
}
