// Runs random Scripts on the machine, and compares all that can be seen with the model's run.

import random
import ./model { Run }
import ./outside { Outside }
import ./samples { Sample }
import ./tangles

// Runs a new Script both ways, in slices of up to `longest` instructions.
fn compare(edit rng: random.Rng, longest: Int) -> Run {
  script = tangles.generate(edit rng)
  host = Outside { error_odds: 10, digest: u64(rng.below(1 << 32)) }
  slices = List.filled_by(40, _ => rng.between(1, longest))

  var sample = Sample(script, host)
  expected = model.observe(script, host, slices)
  expect sample.observe(slices, (edit _) => {}) == expected.log
  expected
}

test "the machine agrees with the model" (seed: Int) {
  var rng = random.new(seed)
  _ = compare(edit rng, each(1, 40))
}

// Any more could take as long as an endless job does.
type ShortSlice = Int where it <= 100

test "the machine agrees with the model when slices are empty or negative" (
  seed: Int,
  drawn: List<ShortSlice>,
) {
  var rng = random.new(seed)
  (script, host) = (tangles.generate(edit rng), Outside { error_odds: 10, digest: u64.wrap(seed) })
  slices = drawn.map(steps => Int(steps)) + [100]

  var sample = Sample(script, host)
  expect sample.observe(slices, (edit _) => {}) == model.observe(script, host, slices).log
}

test "the machine agrees with the model on many jobs, which between them reach the hard cases" {
  set_time_limit(120s)
  var rng = random.new(1), finished = 0, nested_pauses = 0, handler_calls = 0
  for _ in 0..1500 {
    run = compare(edit rng, 100)
    finished += run.log.count(((event, _)) => event is :finished(_))
    nested_pauses += run.log.count(((event, _)) => event is :paused(view) and view.errors.size > 2)
    handler_calls += run.handler_calls
  }

  expect finished > 100 and nested_pauses > 100 and handler_calls > 1000
}
