// Which handler is asked about an error next.
//
// As with restarts, nothing records a handler as the job runs, and the frames' addresses say which
// ones are in force.

import ./bytecode { ErrorKind, Fault, Handler, HandlerScope, Program }
import ./stack { Frame, Place }

// An error that a handler is running for. `place` is where the handler was set up. `depth` is the
// number of frames that there were at the error, and so the position of the handler's own frame.
// The error's detail is in the stack's values, just under that frame's registers.
//
// Saves hold this type, so an edit to it changes their format (saves.stet).
internal data Inquiry { kind: ErrorKind, handler: Handler, place: Place, depth: Size }

internal fn Inquiry.fault(self, frames: [Frame], values: [Int]) -> Fault {
  Fault { kind: @kind, detail: values[frames[@depth].base - 1] }
}

// Each inquiry's handler was set up under its error, and its frame is on top of that error's. Every
// other frame was called by the one under it. No handler is running twice.
internal spec fn are_running(program: Program, frames: [Frame], inquiries: [Inquiry]) -> Bool {
  (every later, inquiry in inquiries {
    inquiry.fits(program, frames) and every earlier in 0..later {
      inquiries[earlier].depth < inquiry.depth and inquiries[earlier].handler != inquiry.handler
    }
  })
    and every at in 0..frames.size - 1 {
      frames[at].is_calling(program) or any inquiry in inquiries { inquiry.depth == at + 1 }
    }
}

internal spec fn Inquiry.fits(self, program: Program, frames: [Frame]) -> Bool {
  @place.frame < @depth < frames.size
    and frames[@depth - 1].end(program) < frames[@depth].base
    and frames[@depth].routine == @handler.number
    and program.routines.get(frames[@place.frame].routine) is some(owner)
    and owner.handlers.get(@place.scope) is some(scope)
    and scope.handler == @handler
    and program.has_kind(@kind)
}

// An error in search of a handler, while those in `inquiries` are still running for earlier ones.
internal data Search {
  program: read Program,
  frames: [Frame],
  inquiries: [Inquiry],
  kind: ErrorKind,
}

// Returns the innermost handler that may be asked, out of those at `start` or outside it.
internal fn Search.first_from(self, start: Place) -> Place? {
  proved require start.frame < @frames.size, every frame in @frames { frame.fits(@program) }
  claim never panics
  claim if result is some(found) { @allows(found) and not start.is_outside(found) }

  // No handler is passed over.
  claim every other: Place {
    if @allows(other) and not start.is_outside(other) {
      result is some(found) and not found.is_outside(other)
    }
  }

  for frame in reverse 0..start.frame + 1 {
    // Any handler that may be asked is in a frame that's still to be searched. Only an importer's
    // proof needs this line and the next invariant.
    invariant every other: Place {
      if @allows(other) and not start.is_outside(other) { other.frame < frame }
    }

    first = if frame == start.frame { start.scope } else { 0 }
    for scope in first..@scopes(frame).size {
      // If it's in this frame, it's in a block that's still to be searched.
      invariant every other: Place {
        if @allows(other) and not start.is_outside(other) {
          other.frame < frame or other.scope >= scope
        }
      }

      place = Place { frame, scope }
      if @may_ask(place) { return place }
    }
  }

  none
}

internal fn Search.may_ask(self, place: Place) -> Bool {
  claim result == @allows(place)

  scope = @scopes(place.frame)[place.scope]
  @frames[place.frame].is_inside(scope.span)
    and @kind.is_among(scope.errors)
    and not @inquiries.any(inquiry => inquiry.hides(scope.handler, place))
}

// A running handler hides itself, wherever else it's set up, and the handlers between its place and
// the error, which were set up for the failing code and not for this handler's.
fn Inquiry.hides(self, handler: Handler, place: Place) -> Bool {
  handler == @handler or (place.frame < @depth and not place.is_outside(@place))
}

internal fn Search.scopes(self, frame: Size) -> [HandlerScope] {
  @program.routines[@frames[frame].routine].handlers
}

// The rule, for claims: the handler is set up by a live frame that's inside its block, takes this
// kind of error, and isn't running. If it was set up before a running handler's error, it's outside
// that handler.
internal spec fn Search.allows(self, place: Place) -> Bool {
  frame = @frames.get(place.frame) else return false
  routine = @program.routines.get(frame.routine) else return false
  scope = routine.handlers.get(place.scope) else return false
  scope.span.start <= frame.next - 1 < scope.span.end
    and (scope.errors.size == 0 or any kind in scope.errors { kind == @kind })
    and every running in @inquiries {
      running.handler != scope.handler
        and (place.frame >= running.depth or place.is_outside(running.place))
    }
}

// Whether a handler has yet to be asked, now that the one at `declined` has been.
internal spec fn Search.is_left(self, place: Place, declined: Place?) -> Bool {
  @allows(place) and (declined is not some(last) or place.is_outside(last))
}

internal spec fn Search.is_next(self, place: Place, declined: Place?) -> Bool {
  @is_left(place, declined) and every other: Place {
    if @is_left(other, declined) { not place.is_outside(other) }
  }
}
