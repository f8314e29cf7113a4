// Why an inspection can do without comparing every pair of frames, or of handlers.

part of inspection

spec fn Inspection.rules(self) -> Rules { Rules { program: @program, max_depth: @max_depth } }

// The saved job, in the reference's terms.
spec fn Inspection.snapshot(self) -> Snapshot {
  SavedJob { frames, values, globals, inquiries, state } = @job
  Snapshot { frames, values, globals, inquiries, state }
}

spec fn Inspection.has_fitting_frames(self) -> Bool {
  @program.is_valid() and every frame in @job.frames { frame.fits(@program) }
}

// Frames that each start where the last one ends don't overlap.
proof fn nests(rules: Rules, job: Snapshot) {
  claim if rules.has_links(job) and every frame in job.frames { frame.fits(rules.program) } {
    stack.are_nested(rules.program, job.frames)
  }

  if rules.has_links(job) { rises(rules.program, job.frames, job.frames.size) }
}

proof fn rises(program: Program, frames: [Frame], count: Int) {
  require 0 <= count <= frames.size
  require every at in 1..frames.size { frames[at - 1].end(program) <= frames[at].base }
  claim every later in 0..count {
    every earlier in 0..later { frames[earlier].end(program) <= frames[later].base }
  }

  if count > 0 { rises(program, frames, count - 1) }
}

// Whether these are among the first `count` inquiries, and each one's range is past the earlier
// ones'.
spec fn are_apart(hiding: [Inquiry], inquiries: [Inquiry], count: Int) -> Bool {
  count <= inquiries.size and every later, inquiry in hiding {
    (any at in 0..count { inquiries[at] == inquiry })
      and every earlier in 0..later { hiding[earlier].depth <= inquiry.place.frame }
  }
}

// Whether the range of places that an inquiry hides is inside one of these ranges.
spec fn is_covered(inquiry: Inquiry, hiding: [Inquiry]) -> Bool {
  any other in hiding {
    not inquiry.place.is_outside(other.place) and inquiry.depth <= other.depth
  }
}
