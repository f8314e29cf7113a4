// Which handler is asked about an error next.
//
// As with restarts, nothing records a handler as the job runs, and the frames' addresses say which
// ones are in force.

import ./bytecode { Fault, Handler, HandlerScope, Program }
import ./stack { Frame, Place }

// An error that a handler is running for. `place` is where the handler was set up. `depth` is the
// number of frames that there were at the error, and so the position of the handler's own frame.
internal data Inquiry { fault: Fault, handler: Handler, place: Place, depth: Size }

// An error in search of a handler, while those in `inquiries` are still running for earlier ones.
internal data Search { program: read Program, frames: [Frame], inquiries: [Inquiry], fault: Fault }

// Returns the innermost handler that may be asked, out of those at `start` or outside it.
internal fn Search.first_from(self, start: Place) -> Place? {
  for frame in reverse 0..start.frame + 1 {
    first = if frame == start.frame { start.scope } else { 0 }
    for scope in first..@scopes(frame).size {
      place = Place { frame, scope }
      if @may_ask(place) { return place }
    }
  }

  none
}

fn Search.may_ask(self, place: Place) -> Bool {
  scope = @scopes(place.frame)[place.scope]
  @frames[place.frame].is_inside(scope.span)
    and @fault.is_among(scope.errors)
    and not @inquiries.any(inquiry => inquiry.hides(scope.handler, place))
}

// A running handler hides itself, wherever else it's set up, and the handlers between its place and
// the error, which were set up for the failing code and not for this handler's.
fn Inquiry.hides(self, handler: Handler, place: Place) -> Bool {
  handler == @handler or (place.frame < @depth and not place.is_outside(@place))
}

internal fn Search.scopes(self, frame: Size) -> [HandlerScope] {
  @program.routines[@frames[frame].routine].handlers
}
