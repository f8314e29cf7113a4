// Turns a job into a save, and back. saves.stet says what a save holds.

part of job

// A job that was saved, and the note that its host put in.
pub data Restored { job: Job, note: List<u8> }

// Returns bytes from which `restore` can make this job again, in any process. `note` is for the
// host's own state, such as its place in a feed.
pub fn Job.save(self, note: [u8] = []) -> List<u8> {
  claim never panics

  saves.write(Save {
    program_hash: @program.hash(),
    max_depth: @max_depth,
    pause_count: @pause_count,
    job: SavedJob {
      frames: @stack.frames,
      values: @stack.values[..@stack.end(@program)],
      globals: @globals,
      inquiries: @inquiries,
      state: @state,
    },
    note,
  })
}

// Makes a job that goes on as the saved one would have. Its program has to be built again by the
// same calls. Nothing runs until `run`, which makes again any host calls that came after the save.
pub fn Job.restore(take verified: VerifiedProgram, saved: [u8]) -> Restored fails RestoreError {
  // Whatever the bytes are, a job that comes from them also has all of a Job's own claims.
  claim never panics
  claim terminates
  claim if succeeds { result.job.is_orderly() }

  program = verified.into_program()
  Save { max_depth, pause_count, job: snapshot, note, .. } = saves.read(program, saved)
  SavedJob { frames, values, globals, inquiries, state } = take snapshot
  stack = Stack { frames, values }
  accelerator = Accelerator(proof_only(Rules { program, max_depth }))
  Restored {
    job: Job { program, max_depth, stack, globals, inquiries, state, pause_count, accelerator },
    note,
  }
}
