// The calls that a job has in progress, and their registers.

import ./bytecode { Address, Fault, HandlerScope, Program, RestartScope, Span }

// One call. `next` is the address after the instruction that it's in the middle of, and its
// registers start at `base` in the stack's values.
internal data Frame { routine: u32, next: Address, base: Size }

// Whether the instruction that this frame is in the middle of is one of the span's.
internal fn Frame.is_inside(self, span: Span) -> Bool { span.start < @next <= span.end }

// A frame's position in the stack, and a position in one of its routine's lists of scopes.
internal data Place { frame: Size, scope: Size }

internal fn Place.is_outside(self, other: Place) -> Bool {
  // An earlier frame is further out, and so is a later scope of the same frame.
  claim result == ((@frame, other.scope) < (other.frame, @scope))

  @frame < other.frame or (@frame == other.frame and @scope > other.scope)
}

// The outermost frame is first. The values go on past the last frame's, as room for more calls.
internal data Stack { frames: List<Frame> = [], values: List<Int> = [] }

internal fn Stack.top(self) -> edit Frame { @frames[@frames.size - 1] }

// Starts a call on top of all the others, with its registers at 0. Returns its base.
internal fn Stack.push(edit self, program: Program, routine: u32) -> Size {
  base = @end(program)
  callee = program.routines[routine]
  @values.grow_to(base + callee.register_count(), 0)
  @values[base..base + callee.register_count()].fill(0)
  @frames.push(Frame { routine, next: callee.entry, base })
  base
}

// Starts the handler of a scope that's in `owner`, and passes it its arguments and the error.
internal fn Stack.push_handler(
  edit self,
  program: Program,
  owner: Frame,
  scope: HandlerScope,
  fault: Fault,
) {
  base = @push(program, scope.handler.number)
  for position, slot in scope.arguments { @values[base + position] = @values[owner.base + slot] }
  @values[base + scope.arguments.size] = fault.kind.code
  @values[base + scope.arguments.size + 1] = fault.detail
}

// Carries out a restart of one of the frames. Apart from a return, only this discards a frame.
internal fn Stack.unwind(edit self, frame: Size, scope: RestartScope, value: Int?) {
  require (scope.into is none) == (value is none)

  @frames.truncate(frame + 1)
  @frames[frame].next = scope.resume_at
  if scope.into is some(slot) and value is some(number) {
    @values[@frames[frame].base + slot] = number
  }
}

// Returns where the last frame's registers end.
internal fn Stack.end(self, program: Program) -> Size {
  top = @frames.last() else return 0
  top.base + program.routines[top.routine].register_count()
}
