import restarts { Builder, Condition, Job, Refusal }
import ./helpers { no_host, run_to_pause }

// Sets its register and a global inside the restarts' blocks, and then has a callee divide by zero.
fn guarded(register_value: Int, global_value: Int, detail: Int) -> Job {
  var builder = Builder()
  global = builder.global("global")
  names = ["for overflow", "for division", "register is 1", "global under 3", "detail from 5 to 9"]
  kinds = names.map(name => builder.restart(name))
  callee = builder.function("callee", [], (edit f) => {
    number = f.register("number")
    f.set(number, detail)
    f.compute(number, number, :divide, 0)
  })

  main = builder.function("main", [], (edit f) => {
    a = f.register("a")
    is_one = Condition(:register(a), :equal, :constant(1))
    is_low = Condition(:global(global), :less, :constant(3))
    is_within = [
      Condition(:detail, :at_least, :constant(5)),
      Condition(:constant(9), :at_least, :detail),
    ]
    f.with_restart(kinds[0], errors: [restarts.overflow], (edit first) => {
      first.with_restart(
        kinds[1],
        errors: [restarts.too_deep, restarts.division_by_zero],
        (edit second) => {
          second.with_restart(kinds[2], only_if: [is_one], (edit third) => {
            third.with_restart(kinds[3], only_if: [is_low], (edit fourth) => {
              fourth.with_restart(kinds[4], only_if: is_within, (edit fifth) => {
                fifth.set(a, global_value)
                fifth.store(global, a)
                fifth.set(a, register_value)
                fifth.call(a, callee)
              })
            })
          })
        },
      )
    })
  })

  Job(builder.build(main))
}

fn options(register_value: Int, global_value: Int, detail: Int) -> Text {
  var job = guarded(register_value, global_value, detail)
  run_to_pause(edit job).options.map(offer => offer.name).join(", ")
}

test options {
  0, 3, 4  => "for division"
  1, 3, 10 => "register is 1, for division"
  0, 2, 1  => "global under 3, for division"
  2, 3, 5  => "detail from 5 to 9, for division"
  1, 0, 9  => "detail from 5 to 9, global under 3, register is 1, for division"
}

test "a restart whose condition fails can't be chosen with another job's offer" {
  var passing = guarded(1, 3, 0), failing = guarded(0, 3, 0)
  offer = run_to_pause(edit passing).options[0]
  pause = run_to_pause(edit failing)
  expect failing.choose(offer) fails Refusal.not_offered
  expect failing.run(no_host) == :paused(pause)
}
