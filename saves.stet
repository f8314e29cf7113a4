// What a save holds, and how it's written and read.
//
// A save is one Save in std's format for bytes, inside an envelope (envelope.stet). It's made of
// the two records here, and of these types, which a running job uses too:
//
//   Frame     routine, next and base                         stack.stet
//   Inquiry   kind, handler, place and depth                 handlers.stet
//   Place     frame and scope                                stack.stet
//   State     running, paused by a Fault, or finished        job.stet
//   Depth     a number from 1 to 2^32                        job.stet
//   Fault     kind and detail                                bytecode.stet
//   Address, ErrorKind and Handler, which are each a u32     bytecode.stet
//
// An edit to any of their fields or cases, even to a name, changes the format, and hosts may then
// be unable to restore the saves that they have. It needs a new `envelope.format`, and
// `stet accept`. tests/saving.tests has the bytes of format 1.

import bytes { Bytes }
import ./bytecode { Program }
import ./envelope { RestoreError }
import ./handlers { Inquiry }
import ./inspection { Inspection }
import ./job { Depth, State }
import ./stack { Frame }

internal data Save {
  // This is `Program.hash`, so it depends on the types in a Program too.
  program_hash: u64,
  max_depth: Depth,
  pause_count: u64,
  job: SavedJob,
  // The host's own bytes.
  note: List<u8>,
}

// Compiled loops are left out, since they only change a job's speed.
internal data SavedJob {
  // The calls in progress, with the outermost first.
  frames: List<Frame>,
  // The stack's values, up to the top frame's last register.
  values: List<Int>,
  globals: List<Int>,
  // The errors that handlers are running for, with the earliest first.
  inquiries: List<Inquiry>,
  state: State = :running,
}

Save is Bytes

internal fn write(save: Save) -> List<u8> { envelope.seal(bytes.encode(save)) }

// Returns what these bytes hold, if they're a save that this program could have made.
internal fn read(program: Program, saved: [u8]) -> Save fails RestoreError {
  proved require program.is_valid()

  save = bytes.try_decode<Save>(envelope.open(saved)) else fail :damaged
  if save.program_hash != program.hash() { fail :other_program }
  inspection = Inspection { program, max_depth: save.max_depth, job: save.job }
  if not inspection.passes() { fail :damaged }
  save
}
