import restarts { HostFunction, Job, Pause, Reply }

pub fn no_host(_function: HostFunction, _arguments: [Int]) -> Reply {
  panic("this job has no host functions")
}

pub fn run_to_pause(edit job: Job) -> Pause {
  :paused(pause) = job.run(no_host) else panic("the job should have paused")
  pause
}
