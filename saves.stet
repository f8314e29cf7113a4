// What a save holds, and how it's written and read.

import bytes { Bytes }
import ./bytecode { Program }
import ./envelope { RestoreError }
import ./inspection { Inspection }
import ./job { Depth }
import ./reference { Snapshot }

// Compiled loops are left out, since they only change a job's speed.
internal data Save {
  program_hash: u64,
  max_depth: Depth,
  pause_count: u64,
  job: Snapshot,
  note: List<u8>,
}

Save is Bytes

internal fn write(save: Save) -> List<u8> { envelope.seal(bytes.encode(save)) }

// Returns what these bytes hold, if they're a save that this program could have made.
internal fn read(program: Program, saved: [u8]) -> Save fails RestoreError {
  proved require program.is_valid()

  save = bytes.try_decode<Save>(envelope.open(saved)) else fail :damaged
  if save.program_hash != program.hash() { fail :other_program }
  inspection = Inspection { program, max_depth: save.max_depth, job: save.job }
  if not inspection.passes() { fail :damaged }
  save
}
