// What an operator is told about a job that's waiting.

import fnv
import splitmix
import ./bytecode { ErrorKind, Fault, Program, Restart }
import ./handlers { Inquiry }
import ./offers { Scene }
import ./stack { Frame, Place }

// `while_handling` is empty unless a handler raised the error, and then has the errors that
// handlers are still running for. It starts with the innermost, as `options` and `frames` do. Each
// option's conditions pass for `error` or for one of those.
pub data Pause {
  error: ErrorReport,
  while_handling: List<ErrorReport>,
  options: List<Offer>,
  frames: List<FrameReport>,
  globals: List<(Text, Int)>,
}

// A restart that `Job.choose` will accept, until this pause ends. `function` declared it, and
// choosing it drops the first `discards` of the frames.
pub type Offer {
  pub readonly restart: Restart,
  pub readonly name: Text,
  pub readonly takes_value: Bool,
  pub readonly function: Text,
  pub readonly discards: Size,
  internal place: Place,
  internal pause: PauseId,
}

Offer is Equal

// `number` counts one job's pauses. A job has nothing unique to go by, so `fingerprint` tells them
// from another job's by what they show.
internal data PauseId { number: u64, fingerprint: u64 }

// Returns a hash of a paused job's errors, calls and values, with their names.
internal fn fingerprint(scene: Scene, inquiries: [Inquiry]) -> u64 {
  proved require scene.is_whole(), scene.program.has_kind(scene.fault.kind)
  proved require every inquiry in inquiries { inquiry.fits(scene.program, scene.frames) }
  claim never panics

  program = scene.program
  var hash = Hash {}
  hash.add(program.error_names[scene.fault.kind.code], scene.fault.detail)
  for inquiry in inquiries {
    hash.add(
      program.error_names[inquiry.kind.code],
      inquiry.fault(scene.frames, scene.values).detail,
    )
  }

  for frame in scene.frames {
    routine = program.routines[frame.routine]
    hash.add(routine.name, frame.next)
    for slot, name in routine.register_names { hash.add(name, scene.values[frame.base + slot]) }
  }

  for number, name in program.global_names { hash.add(name, scene.globals[number]) }
  hash.state
}

data Hash { state: u64 = 0 }

fn Hash.add(edit self, name: Str, number: Int) {
  @state = splitmix.mix(fnv.hash_64(name, earlier: @state) ^ u64.wrap(number))
}

pub data ErrorReport { kind: ErrorKind, name: Text, detail: Int }

// A call that's in progress, with the name and value of each of its registers.
pub data FrameReport { function: Text, registers: List<(Text, Int)> }

// Returns the innermost offer of a restart, if it's among the options.
pub fn Pause.option(self, restart: Restart) -> Offer? {
  @options.first_where(offer => offer.restart == restart)
}

internal fn describe_offer(scene: Scene, place: Place, pause: PauseId) -> Offer {
  proved require scene.is_whole(), place.frame < scene.frames.size
  proved require place.scope < scene.scopes(place.frame).size
  claim never panics

  restart = scene.scopes(place.frame)[place.scope].restart
  signature = scene.program.restarts[restart.number]
  Offer {
    restart,
    name: signature.name,
    takes_value: signature.takes_value,
    function: scene.program.routines[scene.frames[place.frame].routine].name,
    discards: scene.frames.size - 1 - place.frame,
    place,
    pause,
  }
}

internal spec fn ErrorReport.shows(self, program: Program, fault: Fault) -> Bool {
  @kind == fault.kind
    and @detail == fault.detail
    and program.error_names.get(fault.kind.code) == @name
}

internal spec fn FrameReport.shows(self, program: Program, values: [Int], frame: Frame) -> Bool {
  program.routines.get(frame.routine) is some(routine)
    and @function == routine.name
    and are_named(@registers, routine.register_names, values, frame.base)
}

// Whether these are all the names, each with its value, counting from `start`.
internal spec fn are_named(pairs: [(Text, Int)], names: [Text], values: [Int], start: Int) -> Bool {
  pairs.size == names.size
    and every at, pair in pairs { pair.0 == names[at] and values.get(start + at) == pair.1 }
}

internal fn describe_error(program: Program, fault: Fault) -> ErrorReport {
  ErrorReport { kind: fault.kind, name: program.error_names[fault.kind.code], detail: fault.detail }
}

internal fn describe_frame(program: Program, values: [Int], frame: Frame) -> FrameReport {
  routine = program.routines[frame.routine]
  FrameReport {
    function: routine.name,
    registers: named(routine.register_names, values[frame.base..]),
  }
}

internal fn named(names: [Text], values: [Int]) -> List<(Text, Int)> {
  List.filled_by(names.size, position => (names[position], values[position]))
}

FrameReport is Shown {
  fn text(self) -> Text {
    "{@function}({@registers.map(((name, value)) => "{name} = {value}").join(", ")})"
  }
}

ErrorReport is Shown {
  fn text(self) -> Text { "{@name} ({@detail})" }
}

Offer is Shown {
  fn text(self) -> Text {
    "{@name}{if @takes_value { " <value>" } else { "" }}, in {@function}"
  }
}

// Numbers the options from 1.
Pause is Shown {
  fn text(self) -> Text {
    var page = "Paused by {@error}"
    for error in @while_handling { page.add("\n  while handling {error}") }
    for frame in @frames { page.add("\n  in {frame}") }
    for (name, value) in @globals { page.add("\n  with {name} = {value}") }
    page.add(if @options.is_empty() { "\nNo restart is offered." } else { "\nOptions:" })
    for position, offer in @options { page.add("\n  {position + 1}. {offer}") }
    page
  }
}
