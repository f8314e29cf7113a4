// Every job's save restores to the same job. Nothing calls these.
//
// That takes an orderly job. A job is orderly when it's new or restored, and only a run or a choice
// changes it, so the rest of this file shows that every job is.

part of job

internal fn Job.save_and_restore(self, verified: VerifiedProgram, note: [u8]) -> Restored {
  proved require @is_orderly(), verified.into_program() == @program
  claim succeeds and result.note == note

  // By the reference, these fix the rest of a job's course.
  claim succeeds and result.job.rules() == @rules() and result.job.snapshot() == @snapshot()
  claim succeeds and result.job.pause_count == @pause_count

  Job.restore(verified, @save(note))
}

// So compiled loops and the values of calls that have ended leave no trace in a save.
internal proof fn saves_alike(a: Job, b: Job, note: [u8]) {
  require a.is_same_run(b), a.snapshot() == b.snapshot()
  claim a.save(note) == b.save(note)
}

internal proof fn starts_orderly(job: Job, arguments: [Int]) {
  require job.is_new(arguments)
  claim job.is_orderly()
}

// `run` claims `has_followed`, and `run_for` claims `follows`.
internal proof fn run_keeps_order(before: Job, count: Size, after: Job) {
  require before.is_orderly(), after.has_followed(before) or after.follows(before, count)
  claim after.is_orderly()

  reference.stays_orderly(before.rules(), before.stage(), after.stage())
}

internal fn Job.choose_in_order(edit self, offer: Offer, value: Int?) {
  proved require @is_orderly()
  claim @is_orderly()

  spec before = Snapshot { ..@snapshot(), state: :running }
  @choose(offer, value)
  proof reference.restart_keeps_order(@rules(), before, offer.place, value, @snapshot())
}
