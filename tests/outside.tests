// Stands for a Script's host and operator, and says what they can see.

// Its answers depend on every call so far, so two runs only agree if they make the same calls.
// About one call in `error_odds` gets an error.
pub data Outside { error_odds: Int, digest: u64 }

pub type Answer = value(Int) | error(Int, Int)
pub data HostDown {}

pub fn Outside.answer(edit self, arguments: [Int]) -> Answer {
  @mix(arguments.size)
  for argument in arguments { @mix(argument) }
  draw = @draw()
  if draw % 997 == 0 { fail HostDown {} }
  number = number_from(draw >> 8)

  // No Script has these kinds.
  if draw % 251 == 0 { return :error([5, 6, 300][@draw() % 3], number) }
  if (draw >> 4) % @error_odds != 0 { return :value(number) }

  // The first three kinds are the machine's own.
  :error([0, 0, 1, 2, 3, 3, 3, 4, 4][@draw() % 9], number)
}

// Returns the position of the option that the operator chooses, and a value in case it takes one.
pub fn Outside.pick(edit self, option_count: Int) -> (Int, Int) {
  (@draw() % option_count, number_from(@draw()))
}

fn Outside.draw(edit self) -> Int {
  @mix(1)
  Int(@digest >> 33)
}

fn Outside.mix(edit self, number: Int) {
  @digest = (@digest.rotate_left(29) ^ u64.wrap(number)) *% 0x9e37_79b9_7f4a_7c15
}

// Most numbers are small.
pub fn number_from(draw: Int) -> Int {
  rare = [Int.min_value(), Int.max_value(), 1 << 32, -(1 << 40) - 1, 1000]
  if draw % 20 == 0 { rare[draw / 20 % 5] } else { draw % 11 - 3 }
}

// How one call of `run_for` ends.
pub type Event = running | host_failed | reply_refused | paused(View) | finished(Int)

// What a pause shows. Each list but the globals starts with the innermost.
pub data View {
  errors: List<(Text, Int)>,
  options: List<Option>,
  frames: List<(Text, List<Int>)>,
  globals: List<Int>,
}

pub data Option { name: Text, takes_value: Bool, function: Text, discards: Int }

// Each slice's event, with the digest after any choice that the operator made.
pub type Log = List<(Event, u64)>
