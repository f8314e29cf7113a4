// Splits a running job into where it is, which a loop repeats, and the numbers that it holds.

import ../bytecode { Instruction, Program }
import ../handlers { Inquiry }
import ../reference { Snapshot }
import ../stack { Frame, Stack, are_nested, end_of }

// The calls that are in progress and the handlers that are running.
pub data Position { frames: List<Frame>, inquiries: List<Inquiry> }

// A job with more frames and numbers than this is left to the interpreter.
pub const max_size = 1024

// Whether a job that hasn't finished could have these frames and handlers.
pub spec fn is_live(program: Program, frames: [Frame], inquiries: [Inquiry]) -> Bool {
  frames.size > 0
    and are_nested(program, frames)
    and handlers.are_running(program, frames, inquiries)
}

pub spec fn Position.fits(self, program: Program) -> Bool {
  is_live(program, @frames, @inquiries) and @frames.size + @number_count(program) <= max_size
}

pub spec fn Position.number_count(self, program: Program) -> Int {
  program.global_names.size + end_of(program, @frames)
}

// Whether a job is running, and is here.
pub spec fn Position.has(self, program: Program, job: Snapshot) -> Bool {
  job.state is :running
    and job.frames == @frames
    and job.inquiries == @inquiries
    and job.globals.size == program.global_names.size
    and job.values.size == end_of(program, @frames)
}

// The place of one of a job's numbers in a list of them all. The globals come first, and then the
// stack's values.
pub type Variable = u32

pub fn Position.new(stack: Stack, inquiries: [Inquiry]) -> Position {
  Position { frames: stack.frames, inquiries: inquiries.list() }
}

pub fn Position.top(self) -> Size { @frames.size - 1 }

pub fn Position.instruction(self, program: Program) -> Instruction {
  program.code[@frames[@top()].next].decode()
}

// Returns the position after an instruction that doesn't jump, call or fail.
pub fn Position.following(self) -> Position {
  var frames = @frames
  frames[@top()].next += 1
  Position { frames, inquiries: @inquiries }
}

// Whether a jump or a restart took the job back to here from `last`, its position one step earlier.
pub fn Position.is_back_from(self, last: Position) -> Bool {
  now = @frames[@top()]
  before = last.frames.get(@top()) else return false
  now.routine == before.routine
    and (now.next < before.next or (now.next == before.next and @top() == last.top()))
}

// Returns the variable that holds one of a frame's registers.
pub fn Position.register(self, program: Program, frame: Size, slot: Int) -> Variable {
  u32(program.global_names.size + @frames[frame].base + slot)
}

// Returns the variable that holds the detail of a running handler's error.
pub fn Position.detail(self, program: Program, inquiry: Inquiry) -> Variable {
  @register(program, inquiry.depth, -1)
}

pub fn Position.variable_count(self, program: Program) -> Variable {
  @register(program, @top(), program.routines[@frames[@top()].routine].register_count())
}

// Returns the value of each of a job's variables.
pub fn numbers_of(program: Program, stack: Stack, globals: [Int]) -> List<Int> {
  globals + stack.values[..stack.end(program)]
}

// Puts a job at this position, with these values in its variables.
pub fn Position.restore(
  self,
  program: Program,
  numbers: [Int],
  edit stack: Stack,
  edit globals: [Int],
  edit inquiries: List<Inquiry>,
) {
  proved require is_live(program, @frames, @inquiries), globals.size == program.global_names.size
  proved require numbers.size == @number_count(program)
  claim never panics
  claim stack.fits(program) and stack.frames == @frames and inquiries == @inquiries
  claim globals + stack.values[..end_of(program, @frames)] == numbers

  stack.frames = @frames
  inquiries = @inquiries
  end = stack.end(program)
  stack.values.grow_to(end, 0)
  globals.copy_from(numbers[..globals.size])
  stack.values[..end].copy_from(numbers[globals.size..])
}
