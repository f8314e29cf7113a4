// Uses one builder's handles in another's functions.

import restarts { Body, BuildError, Builder, ErrorKind, Job }
import ./helpers { foreign_kind, no_host }

// Each way to give a function a constant.
type Operand = set | compute | jump_if | when | repeat_while

fn Operand.write_kind(self, edit f: Body, kind: ErrorKind) {
  a = f.register("a")
  match self {
    :set => f.set(a, kind)
    :compute => f.compute(a, a, :add, kind)
    :jump_if => {
      end = f.label()
      f.jump_if(a, :equal, kind, end)
      f.place(end)
    }
    :when => f.when(a, :equal, kind, (edit _) => {})
    :repeat_while => f.repeat_while(a, :equal, kind, (edit _) => {})
  }
}

fn with_one_kind() -> Builder {
  var builder = Builder()
  _ = builder.error_kind("ours")
  builder
}

test "another builder's second or sixth error kind is refused as a value" {
  (operand, kind) = (each(Operand.all), foreign_kind(each(4, 8)))
  var builder = with_one_kind(), said = ""
  _ = builder.function("main", [], (edit f) => operand.write_kind(edit f, kind)) catch mistake {
    said = "{mistake}"
  }

  expect said == "main uses something from another function or another builder"
}

test "its first is accepted, and so is the machine's own" {
  (operand, kind) = (each(Operand.all), each(foreign_kind(3), restarts.overflow))
  var builder = with_one_kind()
  main = builder.function("main", [], (edit f) => operand.write_kind(edit f, kind))
  expect builder.build(main) succeeds
}

test "a plain number is never taken for an error kind" {
  var builder = with_one_kind()
  main = builder.function("main", [], (edit f) => {
    (a, end) = (f.register("a"), f.label())
    f.set(a, 1000)
    f.compute(a, a, :add, 1000)
    f.jump_if(a, :equal, 1000, end)
    f.when(a, :equal, 1000, (edit _) => {})
    f.repeat_while(a, :equal, 1000, (edit _) => {})
    f.place(end)
  })

  expect builder.build(main) succeeds
}

test "a kind that's in range is taken for the one that has its number" {
  var builder = Builder()
  (ours, theirs) = (builder.error_kind("ours"), foreign_kind(3))
  main = builder.function("main", [], (edit f) => {
    difference = f.register("difference")
    f.set(difference, ours)
    f.compute(difference, difference, :subtract, theirs)
    f.return_value(difference)
  })

  var job = Job(builder.build(main))
  expect job.run(no_host) == :finished(0)
}
