import restarts { Builder, ErrorKind, HostFunction, Job, Pause, Reply }

// The failure of a body's writer.
pub data GaveUp {}

pub fn no_host(_function: HostFunction, _arguments: [Int]) -> Reply {
  panic("this job has no host functions")
}

pub fn run_to_pause(edit job: Job) -> Pause {
  :paused(pause) = job.run(no_host) else panic("the job should have paused")
  pause
}

// Returns the kind that has this code in another builder. The first three are the machine's own.
pub fn foreign_kind(code: Int) -> ErrorKind {
  require code >= 3

  var builder = Builder()
  for _ in 3..code { _ = builder.error_kind("unused") }
  builder.error_kind("foreign")
}
