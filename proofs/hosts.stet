// Runs a job with a host that may do anything, so that the proofs aren't only about the hosts in
// this package's programs. Nothing calls these.

part of job

data HostDown {}

// Whatever a host answers in one run, some list of replies gives the same. It fails when they run
// out.
fn next_reply(edit replies: List<Reply>) -> Reply { replies.pop() else fail HostDown {} }

// Whatever its host replies, and whatever number it's run for, a job can't panic or lose any work.
internal fn Job.run_with(edit self, steps: Int, take replies: List<Reply>) -> Outcome? {
  claim never panics
  claim any count in 0..=max(steps, 0) { @follows(old self, count) }

  @run_for(steps, (_, _) => next_reply(edit replies))
}

internal fn Job.finish_with(edit self, take replies: List<Reply>) -> Outcome {
  claim never panics

  @run((_, _) => next_reply(edit replies))
}
