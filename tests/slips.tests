// Runs random jobs with and without a slip in their handlers, which mustn't cost them any work.

import random
import restarts { Pause }
import ./outside { Outside }
import ./samples { Sample }
import ./scripts { Routine, Script, Statement }
import ./tangles

// Gives each handler a new body, and runs the job to its first pause.
fn first_pause(script: Script, host: Outside, body: fn() -> List<Statement>) -> Pause? {
  handlers = script.handlers.map(handler => Routine { ..handler, body: body() })
  var sample = Sample(Script { ..script, handlers }, host)
  outcome = sample.job.run_for(
    1000,
    (function, arguments) => sample.host.answer(function, arguments),
  ) catch _ {
    return none
  }

  some(:paused(pause)) = outcome else return none
  pause
}

// Returns each option's name, and how many frames it keeps.
fn ways_on(pause: Pause) -> List<(Text, Int)> {
  pause.options.map(offer => (offer.name, pause.frames.size - offer.discards))
}

test "handlers that fail leave the operator every option that handlers which decline would" {
  set_time_limit(120s)
  var rng = random.new(1), kept = 0
  for _ in 0..1500 {
    script = tangles.generate(edit rng)
    host = Outside { error_odds: 10, digest: u64(rng.below(1 << 32)) }
    declined = first_pause(script, host, () => []) else continue
    failed = first_pause(script, host, () => [:raise(rng.below(5), rng.below(4))])
      else panic("the same error comes first")

    for way in ways_on(declined) {
      expect ways_on(failed).count(other => other == way)
        >= ways_on(declined).count(other => other == way)
      if not failed.while_handling.is_empty() { kept += 1 }
    }
  }

  expect kept > 100
}
