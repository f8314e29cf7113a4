// Fails a million calls deep, with a handler and a restart in every frame, and repairs it halfway.

import restarts { Builder, Job, Program }

const depth = 1_000_000

// Each call returns 1 more than the next, which never returns. Every handler counts and declines.
fn endless() -> Program {
  var builder = Builder()
  asked = builder.global("asked")
  use_value = builder.restart("use value", takes_value: true)
  count = builder.handler("count", [], (edit f, _) => {
    seen = f.register("seen")
    f.load(seen, asked)
    f.compute(seen, seen, :add, 1)
    f.store(asked, seen)
  })

  descend = builder.declare("descend", [])
  builder.define(descend, (edit f) => {
    below = f.register("below")
    f.with_handler(count, (edit outer) => {
      outer.with_restart(use_value, into: below, (edit inner) => inner.call(below, descend))
    })

    f.compute(below, below, :add, 1)
    f.return_value(below)
  })

  builder.build(descend)
}

fn main() {
  var job = Job(endless(), max_depth: depth)
  :paused(pause) = job.run((_, _) => panic("no host")) else panic("the job should have paused")
  if pause.frames.size != depth or pause.options.size != depth { panic("a frame was lost") }
  if pause.globals != [("asked", depth)] { panic("a handler wasn't asked exactly once") }

  job.choose(pause.options[depth / 2], 7)
  if job.run((_, _) => panic("no host")) != :finished(7 + depth / 2) {
    panic("the answer is wrong")
  }
}
