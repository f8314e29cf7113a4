// The calls that a job has in progress, and their registers.

import ./bytecode { Address, Fault, HandlerScope, Program, RestartScope, Span }

// One call. `next` is the address after the instruction that it's in the middle of, and its
// registers start at `base` in the stack's values.
//
// Saves hold this type, so an edit to it changes their format (saves.stet).
internal data Frame { routine: u32, next: Address, base: Size }

// Whether the instruction that this frame is in the middle of is one of the span's.
internal fn Frame.is_inside(self, span: Span) -> Bool { span.start < @next <= span.end }

// A frame's position in the stack, and a position in one of its routine's lists of scopes.
//
// Saves hold this type, so an edit to it changes their format (saves.stet).
internal data Place { frame: Size, scope: Size }

internal fn Place.is_outside(self, other: Place) -> Bool {
  // An earlier frame is further out, and so is a later scope of the same frame.
  claim result == ((@frame, other.scope) < (other.frame, @scope))

  @frame < other.frame or (@frame == other.frame and @scope > other.scope)
}

// The outermost frame is first. The values go on past the last frame's, as room for more calls.
internal data Stack { frames: List<Frame> = [], values: List<Int> = [] }

// Where a frame's registers end.
internal spec fn Frame.end(self, program: Program) -> Int {
  @base + (program.routines.get(@routine)?.register_names.size else 0)
}

internal spec fn Frame.fits(self, program: Program) -> Bool {
  program.routines.get(@routine) is some(routine) and routine.entry <= @next < routine.end
}

internal spec fn Frame.is_calling(self, program: Program) -> Bool {
  program.code.get(@next - 1) is some(:call(_, _, _, _))
    and program.routines.get(@routine) is some(routine)
    and routine.entry < @next
}

// Each frame is in its own function's code, and its registers lie above its callers'.
internal spec fn are_nested(program: Program, frames: [Frame]) -> Bool {
  every later, frame in frames {
    frame.fits(program) and every earlier in 0..later { frames[earlier].end(program) <= frame.base }
  }
}

internal spec fn end_of(program: Program, frames: [Frame]) -> Int {
  if frames.last() is some(top) { top.end(program) } else { 0 }
}

internal spec fn Stack.fits(self, program: Program) -> Bool {
  are_nested(program, @frames) and every frame in @frames { frame.end(program) <= @values.size }
}

// Whether the first `count` values are what they were `before`.
internal spec fn Stack.keeps(self, before: Stack, count: Int) -> Bool {
  0 <= count <= before.values.size
    and before.values.size <= @values.size
    and every at in 0..count { @values[at] == before.values[at] }
}

// Whether the first `depth` frames, and all their registers, are what they were `before`.
internal spec fn Stack.has_kept(self, program: Program, before: Stack, depth: Int) -> Bool {
  0 < depth <= before.frames.size
    and before.frames[..depth].is_prefix_of(@frames)
    and @keeps(before, before.frames[depth - 1].end(program))
}

internal fn Stack.top(self) -> edit Frame { @frames[@frames.size - 1] }

// Starts a call on top of all the others, with its registers from `base` on, and at 0.
internal fn Stack.push(edit self, program: Program, routine: u32, base: Size) {
  proved require program.is_valid(), @fits(program), routine < program.routines.size
  proved require end_of(program, @frames) <= base
  claim @fits(program) and @keeps(old self, end_of(program, old @frames))
  claim @frames == old @frames + [Frame { routine, next: program.routines[routine].entry, base }]
  claim every at in base..end_of(program, @frames) { @values[at] == 0 }

  callee = program.routines[routine]
  @values.grow_to(base + callee.register_count(), 0)
  @values[base..base + callee.register_count()].fill(0)
  @frames.push(Frame { routine, next: callee.entry, base })
}

// Starts the handler of a scope that's in `owner`, and passes it its arguments and the error. The
// detail is also kept just under its registers, where it can't be changed.
internal fn Stack.push_handler(
  edit self,
  program: Program,
  owner: Frame,
  scope: HandlerScope,
  fault: Fault,
) {
  proved require program.is_valid(), @fits(program), @frames.has(owner)
  proved require program.routines.get(owner.routine) is some(routine)
    and program.is_valid_handler(routine, scope)
  spec start = end_of(program, old @frames) + 1
  claim @fits(program) and @keeps(old self, start - 1) and @values[start - 1] == fault.detail
  claim @frames
    == old @frames + [
      Frame {
        routine: scope.handler.number,
        next: program.routines[scope.handler.number].entry,
        base: start,
      },
    ]

  // It gets the values that its arguments have now, and the error.
  claim every position, slot in scope.arguments {
    @values[start + position] == (old @values)[owner.base + slot]
  }

  claim @values[start + scope.arguments.size] == fault.kind.code
  claim @values[start + scope.arguments.size + 1] == fault.detail
  claim every at in start + scope.arguments.size + 2..end_of(program, @frames) { @values[at] == 0 }

  base: Size = @end(program) + 1
  @push(program, scope.handler.number, base)
  @values[base - 1] = fault.detail
  for position, slot in scope.arguments { @values[base + position] = @values[owner.base + slot] }
  @values[base + scope.arguments.size] = fault.kind.code
  @values[base + scope.arguments.size + 1] = fault.detail
}

// Carries out a restart of one of the frames. Apart from a return, only this discards a frame.
internal fn Stack.unwind(edit self, frame: Size, scope: RestartScope, value: Int?) {
  require (scope.into is none) == (value is none)

  @frames.truncate(frame + 1)
  @frames[frame].next = scope.resume_at
  if scope.into is some(slot) and value is some(number) {
    @values[@frames[frame].base + slot] = number
  }
}

// Returns where the last frame's registers end.
internal fn Stack.end(self, program: Program) -> Size {
  top = @frames.last() else return 0
  top.base + program.routines[top.routine].register_count()
}
