import ./builder { Builder }
import ./bytecode { Fault, Handler, overflow, too_deep }
import ./stack { Place }

const red = ErrorKind { code: 3 }

// Each handler calls the host. `main` sets them up around a call of `work`, which raises an error.
//
//   Routine   Addresses   Registers
//   0 inner   0..2        2
//   1 outer   2..4        2
//   2 work    4..6        1
//   3 main    6..9        1
//
// From the inside out, main's scopes are inner, outer for `red` only, and inner again. After them,
// it calls `work` once more.
fn sample_program() -> Program {
  var builder = Builder()
  (kind, ask) = (builder.error_kind("red"), builder.host_function("ask", 0))
  inner = builder.handler("inner", [], (edit f, error) => f.call_host(error.detail, ask))
  outer = builder.handler("outer", [], (edit f, error) => f.call_host(error.detail, ask))
  work = builder.function("work", [], (edit f) => f.raise(kind, f.register("zero")))
  main = builder.function("main", [], (edit f) => {
    answer = f.register("answer")
    f.with_handler(inner, (edit a) => {
      a.with_handler(outer, errors: [kind], (edit b) => {
        b.with_handler(inner, (edit c) => c.call(answer, work))
      })
    })

    f.call(answer, work)
  })

  builder.build(main).into_program()
}

fn asking(number: u32, scope: Size, depth: Size) -> Inquiry {
  Inquiry { kind: red, handler: Handler { number }, place: Place { frame: 0, scope }, depth }
}

// The job after both handlers have failed.
fn sample_job() -> SavedJob {
  SavedJob {
    frames: [
      Frame { routine: 3, next: 7, base: 0 },
      Frame { routine: 2, next: 5, base: 1 },
      Frame { routine: 0, next: 1, base: 3 },
      Frame { routine: 1, next: 3, base: 6 },
    ],
    values: List.filled(8, 0),
    globals: [],
    inquiries: [asking(0, scope: 0, depth: 2), asking(1, scope: 1, depth: 3)],
    state: :paused(Fault { kind: red, detail: 0 }),
  }
}

fn passes_after(change: fn(edit SavedJob)) -> Bool {
  var job = sample_job()
  change(edit job)
  Inspection { program: sample_program(), max_depth: 2, job }.passes()
}

test "a job passes whatever its values are" (value: Int) {
  expect passes_after((edit job) => job.values.fill(value))
}

test "a job can't be deeper than its limit" {
  expect not Inspection { program: sample_program(), max_depth: 1, job: sample_job() }.passes()
}

test "a job has just the values that its frames and globals need" {
  expect not passes_after((edit job) => job.values.push(0))
  expect not passes_after((edit job) => job.values.truncate(7))
  expect not passes_after((edit job) => job.globals.push(0))
  expect not passes_after((edit job) => job.frames[each(0..4)].base += each(1, 1 << 55))
}

test "each frame is in its own code, and was started by the one under it" {
  expect not passes_after((edit job) => job.frames[each(0..4)].routine = 4)
  expect not passes_after((edit job) => job.frames[each(0..4)].next = each(u32(0), 6, 9))
  expect not passes_after((edit job) => job.inquiries.truncate(each(0, 1)))
  expect not passes_after((edit job) => job.inquiries.reverse())
  expect not passes_after((edit job) => job.inquiries[1].depth = each(0, 2, 4, 1 << 56))
}

test "a handler can't pass for a call or for main, and so receive its own error" {
  in_main = Frame { routine: 3, next: 7, base: 0 }
  (frames, size, is_real) = each(
    ([in_main, Frame { routine: 2, next: 5, base: 1 }].list(), 2, true),
    ([in_main, Frame { routine: 0, next: 1, base: 1 }].list(), 3, false),
    ([Frame { routine: 0, next: 1, base: 0 }].list(), 2, false),
  )

  expect is_real == passes_after((edit job) => {
    job = SavedJob { ..job, frames, values: List.filled(size, 0), inquiries: [] }
  })
}

test "a running handler is one that's set up there, for that kind of error" {
  expect not passes_after((edit job) => job.inquiries[1].place.scope = each(2, 3, 1 << 56))
  expect not passes_after((edit job) => job.inquiries[1].place.frame = each(1, 3, 1 << 56))
  expect not passes_after((edit job) => job.inquiries[1].kind = overflow)
  expect not passes_after((edit job) => job.frames[0].next = 8)
}

test "no handler runs twice" {
  expect not passes_after((edit job) => {
    job.inquiries[1] = asking(0, scope: 2, depth: 3)
    job.frames[3] = Frame { routine: 0, next: 1, base: 6 }
  })
}

test "an inner handler doesn't run for an outer one's error" {
  expect not passes_after((edit job) => {
    job.inquiries = [asking(1, scope: 1, depth: 2), asking(0, scope: 0, depth: 3)]
    job.frames[2] = Frame { routine: 1, next: 3, base: 3 }
    job.frames[3] = Frame { routine: 0, next: 1, base: 6 }
  })
}

test "an error is of a kind that the program has, and that its instruction can raise" {
  foreign = Fault { kind: ErrorKind { code: 4 }, detail: 0 }
  expect not passes_after((edit job) => job.state = :paused(foreign))
  expect not passes_after((edit job) => job.inquiries[0].kind = too_deep)
}

test "a job has frames exactly until it finishes" {
  empty = SavedJob { frames: [], values: [], globals: [], inquiries: [] }
  expect passes_after((edit job) => job = SavedJob { ..empty, state: :finished(1) })
  expect not passes_after((edit job) => job = empty)
  expect not passes_after((edit job) => job.state = :finished(1))
}
