import restarts { Builder, ErrorKind, Job, Operator, Outcome, WrongArgumentCount }
import ./helpers { no_host }

// Runs one instruction, whose right side is a constant or a register.
fn computed(left: Int, operator: Operator, right: Int, is_constant: Bool) -> Outcome {
  var builder = Builder()
  main = builder.function("main", ["left", "right"], (edit f) => {
    answer = f.register("answer")
    if is_constant {
      f.compute(answer, f.parameter(0), operator, right)
    } else {
      f.compute(answer, f.parameter(0), operator, f.parameter(1))
    }

    f.return_value(answer)
  })

  var job = Job(builder.build(main), [left, right])
  job.run(no_host)
}

fn is_paused_by(outcome: Outcome, kind: ErrorKind, detail: Int) -> Bool {
  outcome is :paused(pause) and pause.error.kind == kind and pause.error.detail == detail
}

fn exact(left: i128, operator: Operator, right: i128) -> i128? {
  match operator {
    :add => left + right
    :subtract => left - right
    :multiply => left * right
    :divide => if right == 0 { none } else { left / right }
    :remainder => if right == 0 { none } else { left % right }
  }
}

test "arithmetic is exact, or else it pauses the job" {
  operator = each(Operator.all)
  is_constant = each(false, true)
  numbers = [Int.min_value(), -7, -1, 0, 1, 2, 1 << 32, Int.max_value()]
  for left in numbers {
    for right in numbers {
      outcome = computed(left, operator, right, is_constant)
      match exact(left, operator, right).map(wide => Int.of(wide)) {
        some(some(answer)) => expect outcome == :finished(answer)
        some(none) => expect is_paused_by(outcome, restarts.overflow, left)
        none => expect is_paused_by(outcome, restarts.division_by_zero, left)
      }
    }
  }
}

test "a job that raises an error stays paused" {
  var builder = Builder()
  malformed = builder.error_kind("malformed record")
  main = builder.function("main", [], (edit f) => {
    (first, second) = (f.register("first"), f.register("second"))
    f.set(first, 9)
    f.set(second, first)
    f.raise(malformed, second)
  })

  var job = Job(builder.build(main))
  expect is_paused_by(job.run(no_host), malformed, 9)
  expect job.run(no_host) is :paused(pause) and pause.error.name == "malformed record"
}

test "a function that runs off its end returns 0" {
  var builder = Builder()
  main = builder.function("main", ["unused"], (edit _) => {})
  var job = Job(builder.build(main), [5])
  expect job.run(no_host) == :finished(0)
  expect Job(builder.build(main)) fails WrongArgumentCount { expected: 1, given: 0 }
}
