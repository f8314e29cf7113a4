import restarts { Body, BuildError, Builder, ErrorKind, HostFunction, Job, Pause, Register, Reply }

// The failure of a body's writer.
pub data GaveUp {}

pub fn no_host(_function: HostFunction, _arguments: [Int]) -> Reply {
  panic("this job has no host functions")
}

pub fn run_to_pause(edit job: Job) -> Pause {
  :paused(pause) = job.run(no_host) else panic("the job should have paused")
  pause
}

// Returns the kind that has this code in another builder. The first three are the machine's own.
pub fn foreign_kind(code: Int) -> ErrorKind {
  require code >= 3

  var builder = Builder()
  for _ in 3..code { _ = builder.error_kind("unused") }
  builder.error_kind("foreign")
}

// A job that calls itself `depth` deep, and there runs `write`'s instructions `passes` times.
pub fn looping(depth: Int, passes: Int, write: fn(edit Body, Register) fails BuildError) -> Job {
  var builder = Builder()
  main = builder.declare("main", ["depth"])
  builder.define(main, (edit f) => {
    (left, total, pass) = (f.parameter(0), f.register("total"), f.register("pass"))
    f.when(left, :greater, 0, (edit outer) => {
      outer.compute(left, left, :subtract, 1)
      outer.call(total, main, [left])
      outer.return_value(total)
    })

    f.repeat_while(pass, :less, passes, (edit inner) => {
      write(edit inner, total)
      inner.compute(pass, pass, :add, 1)
    })

    f.return_value(total)
  })

  Job(builder.build(main), [depth])
}
