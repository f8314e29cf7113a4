// Which restarts may be chosen for an error.
//
// Nothing records a restart as the job runs. Whether one is active is read off its frame's address,
// once there's an error, so declaring it costs the job nothing.

import ./bytecode { Fault, Program, Reading, Restart, RestartScope }
import ./stack { Frame, Place }

// An error, and the job as it stands. The frames end with the one that failed.
internal data Scene {
  program: read Program,
  fault: Fault,
  frames: [Frame],
  values: [Int],
  globals: [Int],
}

// Returns the restarts that may be chosen, from the innermost outward.
internal fn Scene.offers(self) -> List<Place> {
  var places = List<Place>()
  for frame in reverse 0..@frames.size {
    for scope in 0..@scopes(frame).size {
      place = Place { frame, scope }
      if @is_offered(place) { places.push(place) }
    }
  }

  places
}

// Returns the first of `offers` that's for this restart, without listing the others.
internal fn Scene.innermost(self, restart: Restart) -> Place? {
  for frame in reverse 0..@frames.size {
    for scope, declared in @scopes(frame) {
      place = Place { frame, scope }
      if declared.restart == restart and @is_offered(place) { return place }
    }
  }

  none
}

internal fn Scene.is_offered(self, place: Place) -> Bool {
  if place.frame >= @frames.size { return false }
  scope = @scopes(place.frame).get(place.scope) else return false
  frame = @frames[place.frame]
  frame.is_inside(scope.span)
    and @fault.is_among(scope.errors)
    and scope.tests.all(
      test => test.comparison.holds(@read(frame, test.left), @read(frame, test.right))
    )
}

fn Scene.read(self, frame: Frame, reading: Reading) -> Int {
  match reading {
    :slot(slot) => @values[frame.base + slot]
    :global(global) => @globals[global.number]
    :constant(number) => number
    :detail => @fault.detail
  }
}

internal fn Scene.scopes(self, frame: Size) -> [RestartScope] {
  @program.routines[@frames[frame].routine].restarts
}
