// Gives the options of each pause to jobs that are waiting at other ones.

import random
import restarts { Job, Offer, Pause, Refusal }
import ./outside { Outside }
import ./samples { Sample }
import ./scripts { Script }
import ./tangles

data Waiting { job: Job, pause: Pause }

// Returns a copy of a job at each of its first few pauses.
fn pauses_of(script: Script, seed: u64) -> List<Waiting> {
  var sample = Sample(script, Outside { error_odds: 3, digest: seed }), found = List<Waiting>()
  for _ in 0..4 {
    outcome = sample.job.run_for(
      200,
      (function, arguments) => sample.host.answer(function, arguments),
    ) catch _ {
      continue
    }

    some(:paused(pause)) = outcome else continue
    found.push(Waiting { job: sample.job, pause })
    offer = pause.options.first() else break
    sample.job.choose(offer, value_for(offer))
  }

  found
}

fn value_for(offer: Offer) -> Int? {
  if offer.takes_value { 1 } else { none }
}

// Two of the jobs have the same program, and the third has its own.
fn mix_up(seed: Int) -> Int {
  var rng = random.new(seed), refusals = 0
  (script, other) = (tangles.generate(edit rng), tangles.generate(edit rng))
  waiting = pauses_of(script, 1) + pauses_of(script, 2) + pauses_of(other, 1)
  for asked in waiting {
    for shown in waiting {
      is_alike = Pause { ..shown.pause, options: [] } == Pause { ..asked.pause, options: [] }
      for offer in shown.pause.options {
        if is_alike and asked.pause.options.any(own => own.name == offer.name) { continue }
        var job = copy asked.job
        expect job.choose(offer, value_for(offer)) fails Refusal.not_offered
        refusals += 1
      }
    }
  }

  refusals
}

test "a job refuses every offer that was made about other errors, calls or values" {
  set_time_limit(120s)
  var refusals = 0
  for seed in 0..200 { refusals += mix_up(seed) }
  expect refusals > 1000
}
