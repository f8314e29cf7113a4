// Splits a running job into where it is, which a loop repeats, and the numbers that it holds.

import ../bytecode { Fault, Program }
import ../handlers { Inquiry }
import ../stack { Frame, Stack }

// The calls that are in progress and the handlers that are running, with each error's detail at 0.
pub type Position { pub readonly frames: List<Frame>, pub readonly inquiries: List<Inquiry> }

// Whether a job that hasn't finished could have these frames and handlers.
pub spec fn is_live(program: Program, frames: [Frame], inquiries: [Inquiry]) -> Bool {
  frames.size > 0
    and stack.are_nested(program, frames)
    and handlers.are_running(program, frames, inquiries)
}

pub spec fn Position.fits(self, program: Program) -> Bool { is_live(program, @frames, @inquiries) }

// The place of one of a job's numbers in a list of them all. The globals come first, and then each
// frame's registers. A running handler's registers have its error's detail just before them.
pub type Variable = u32

pub fn Position.new(stack: Stack, inquiries: [Inquiry]) -> Position {
  Position { frames: stack.frames, inquiries: inquiries.map(inquiry => with_detail(inquiry, 0)) }
}

fn with_detail(inquiry: Inquiry, detail: Int) -> Inquiry {
  Inquiry { ..inquiry, fault: Fault { kind: inquiry.fault.kind, detail } }
}

pub fn Position.top(self) -> Size { @frames.size - 1 }

// Returns the position after an instruction that doesn't jump, call or fail.
pub fn Position.following(self) -> Position {
  var frames = @frames
  frames[@top()].next += 1
  Position { frames, inquiries: @inquiries }
}

// Whether a jump or a restart took the job back to here from `last`, its position one step earlier.
pub fn Position.is_back_from(self, last: Position) -> Bool {
  now = @frames[@top()]
  before = last.frames.get(@top()) else return false
  now.routine == before.routine
    and (now.next < before.next or (now.next == before.next and @top() == last.top()))
}

// Returns the variable that holds one of a frame's registers.
pub fn Position.register(self, program: Program, frame: Size, slot: Int) -> Variable {
  details = @inquiries.count(inquiry => inquiry.depth <= frame)
  u32(program.global_names.size + details + @frames[frame].base + slot)
}

// Returns the variable that holds the detail of a running handler's error.
pub fn Position.detail(self, program: Program, inquiry: Inquiry) -> Variable {
  @register(program, inquiry.depth, -1)
}

pub fn Position.variable_count(self, program: Program) -> Variable {
  @register(program, @top(), program.routines[@frames[@top()].routine].register_count())
}

// Returns the value of each of a job's variables.
pub fn numbers_of(
  program: Program,
  stack: Stack,
  globals: [Int],
  inquiries: [Inquiry],
) -> List<Int> {
  var numbers = globals.list(), start: Size = 0
  for inquiry in inquiries {
    end = stack.frames[inquiry.depth].base
    numbers.extend(stack.values[start..end])
    numbers.push(inquiry.fault.detail)
    start = end
  }

  numbers.extend(stack.values[start..stack.end(program)])
  numbers
}

// Puts a job at this position, where it has been before, with these values in its variables.
pub fn Position.restore(
  self,
  program: Program,
  numbers: [Int],
  edit stack: Stack,
  edit globals: [Int],
  edit inquiries: List<Inquiry>,
) {
  proved require @fits(program)
  claim stack.fits(program) and is_live(program, stack.frames, inquiries)

  stack.frames = @frames
  stack.values.grow_to(stack.end(program), 0)
  inquiries = @inquiries
  globals.copy_from(numbers[..globals.size])
  var rest = numbers[globals.size..], start: Size = 0
  for edit inquiry in inquiries {
    end = @frames[inquiry.depth].base
    stack.values[start..end].copy_from(rest[..end - start])
    inquiry.fault.detail = rest[end - start]
    (rest, start) = (rest[end - start + 1..], end)
  }

  stack.values[start..start + rest.size].copy_from(rest)
}
