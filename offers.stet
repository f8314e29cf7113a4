// Which restarts may be chosen for an error.
//
// Nothing records a restart as the job runs. Whether one is active is read off its frame's address,
// once there's an error, so declaring it costs the job nothing.

import ./bytecode { Comparison, Fault, Program, Reading, Restart, RestartScope, Test }
import ./handlers { Inquiry }
import ./stack { Frame, Place }

// An error, and the job as it stands. The frames end with the one that failed.
internal data Scene {
  program: read Program,
  fault: Fault,
  frames: [Frame],
  values: [Int],
  globals: [Int],
}

// Whether every condition has something to read.
internal spec fn Scene.is_whole(self) -> Bool {
  @program.is_valid()
    and @globals.size == @program.global_names.size
    and every frame in @frames { frame.fits(@program) and frame.end(@program) <= @values.size }
}

// Returns the restarts that an operator may choose, from the innermost outward. `inquiries` has the
// earlier errors that are still being handled.
internal fn Scene.options(self, inquiries: [Inquiry]) -> List<Place> {
  proved require @is_whole(), every inquiry in inquiries { inquiry.fits(@program, @frames) }
  claim never panics
  claim every place in result { @allows_operator(place, inquiries) }
  claim every place: Place {
    if @allows_operator(place, inquiries) { result.has(place) }
  }

  claim every later in 1..result.size { result[later].is_outside(result[later - 1]) }

  var places = List<Place>()
  for frame in reverse 0..@frames.size {
    for scope in 0..@scopes(frame).size {
      invariant every done: Place {
        if @allows_operator(done, inquiries)
            and (done.frame > frame or (done.frame == frame and done.scope < scope)) {
          places.has(done)
        }
      }

      place = Place { frame, scope }
      if @is_option(place, inquiries) { places.push(place) }
    }
  }

  places
}

internal fn Scene.is_option(self, place: Place, inquiries: [Inquiry]) -> Bool {
  proved require @is_whole(), every inquiry in inquiries { inquiry.fits(@program, @frames) }
  claim never panics
  claim result == @allows_operator(place, inquiries)

  @is_offered(place) or inquiries.any(inquiry => @earlier(inquiry).is_offered(place))
}

// Returns the scene of an error that's still being handled. The frames under its handler haven't
// moved, so they show which restarts were active at it.
fn Scene.earlier(self, inquiry: Inquiry) -> Scene {
  Scene { ..self, fault: inquiry.fault(@frames, @values), frames: @frames[..inquiry.depth] }
}

// Returns where a handler of this error gets a restart, if it's offered.
internal fn Scene.innermost(self, restart: Restart) -> Place? {
  proved require @is_whole()
  claim never panics
  claim if result is some(found) { @allows_as(found, restart) }
  claim every other: Place {
    if @allows_as(other, restart) { result is some(found) and not found.is_outside(other) }
  }

  for frame in reverse 0..@frames.size {
    // Any offer of the restart is in a frame that's still to be searched. Only an importer's proof
    // needs this line and the next invariant.
    invariant every other: Place {
      if @allows_as(other, restart) { other.frame < frame }
    }

    for scope, declared in @scopes(frame) {
      // If it's in this frame, it's in a block that's still to be searched.
      invariant every other: Place {
        if @allows_as(other, restart) { other.frame < frame or other.scope >= scope }
      }

      place = Place { frame, scope }
      if declared.restart == restart and @is_offered(place) { return place }
    }
  }

  none
}

fn Scene.is_offered(self, place: Place) -> Bool {
  proved require @is_whole()
  claim never panics
  claim result == @allows(place)

  if place.frame >= @frames.size { return false }
  scope = @scopes(place.frame).get(place.scope) else return false
  frame = @frames[place.frame]
  frame.is_inside(scope.span)
    and @fault.kind.is_among(scope.errors)
    and scope.tests.all(
      test => test.comparison.holds(@read(frame, test.left), @read(frame, test.right))
    )
}

fn Scene.read(self, frame: Frame, reading: Reading) -> Int {
  match reading {
    :slot(slot) => @values[frame.base + slot]
    :global(global) => @globals[global.number]
    :constant(number) => number
    :detail => @fault.detail
  }
}

internal fn Scene.scopes(self, frame: Size) -> [RestartScope] {
  @program.routines[@frames[frame].routine].restarts
}

// The rule, for claims: the restart is declared by a live frame that's inside its block, and its
// conditions pass.
internal spec fn Scene.allows(self, place: Place) -> Bool {
  frame = @frames.get(place.frame) else return false
  routine = @program.routines.get(frame.routine) else return false
  scope = routine.restarts.get(place.scope) else return false
  scope.span.start <= frame.next - 1 < scope.span.end
    and (scope.errors.size == 0 or any kind in scope.errors { kind == @fault.kind })
    and every test in scope.tests { @passes(frame, test) }
}

spec fn Scene.allows_operator(self, place: Place, inquiries: [Inquiry]) -> Bool {
  @allows(place) or any inquiry in inquiries { @earlier(inquiry).allows(place) }
}

internal spec fn Scene.passes(self, frame: Frame, test: Test) -> Bool {
  @value_of(frame, test.left) is some(left)
    and @value_of(frame, test.right) is some(right)
    and compares(left, test.comparison, right)
}

internal spec fn Scene.allows_as(self, place: Place, restart: Restart) -> Bool {
  @allows(place)
    and @program.routines[@frames[place.frame].routine].restarts[place.scope].restart == restart
}

internal spec fn Scene.is_innermost(self, place: Place, restart: Restart) -> Bool {
  @allows_as(place, restart) and every other: Place {
    if @allows_as(other, restart) { not place.is_outside(other) }
  }
}

spec fn Scene.value_of(self, frame: Frame, reading: Reading) -> Int? {
  match reading {
    :slot(slot) => @values.get(frame.base + slot)
    :global(global) => @globals.get(global.number)
    :constant(number) => number
    :detail => @fault.detail
  }
}

internal spec fn compares(left: Int, comparison: Comparison, right: Int) -> Bool {
  if left == right { return comparison is :equal | :at_most | :at_least }
  if left < right {
    comparison is :unequal | :less | :at_most
  } else {
    comparison is :unequal | :greater | :at_least
  }
}
