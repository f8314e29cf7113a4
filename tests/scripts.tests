// Small random jobs as trees, for comparing the machine with a model.

import random
import restarts { Comparison, Operator }

// Every function and handler has the parameter 0 and two more registers. In a handler those two
// hold the error's kind and detail. The main function is the first.
pub data Script { functions: List<List<Statement>>, handlers: List<List<Statement>> }

// These are in the order of the kinds' codes.
pub const error_names = ["overflow", "division by zero", "calls too deep", "red", "green"]

// Only the first takes a value. "retry" resumes at the start of its block.
pub const restart_names = ["use value", "skip", "retry"]

pub const max_depth = 4

// Registers, functions, handlers, kinds and restarts are all given by number.
pub type Statement =
  | set(Int, Int)
  | compute(Int, Int, Operator, Int)
  | store(Int)
  | call(Int, Int, Int)
  | call_host(Int, Int)
  | raise(Int, Int)
  | choose(Int, Int)
  | give(Int)
  | when(Int, Comparison, Int, List<Statement>)
  | with_restart(RestartBlock, List<Statement>)
  | with_handler(HandlerBlock, List<Statement>)

pub data RestartBlock {
  restart: Int,
  into: Int,
  errors: List<Int>,
  only_if: List<(Side, Comparison, Side)>,
}

pub data HandlerBlock { handler: Int, argument: Int, errors: List<Int> }
pub type Side = register(Int) | global | constant(Int) | detail

pub fn generate(edit rng: random.Rng) -> Script {
  Script {
    functions: List.filled_by(3, _ => block(edit rng, 4, none)),
    handlers: List.filled_by(4, number => block(edit rng, 2, number)),
  }
}

// `handler` is the one that's being made, if any, which can only set up the handlers before it.
fn block(edit rng: random.Rng, nesting: Int, handler: Int?) -> List<Statement> {
  List.filled_by(rng.between(1, 3), _ => statement(edit rng, nesting, handler))
}

fn statement(edit rng: random.Rng, nesting: Int, handler: Int?) -> Statement {
  (a, b) = (rng.below(3), rng.below(3))
  if handler is not none and rng.chance(0.25) { return :choose(a, b) }
  if nesting > 0 and rng.chance(if handler is not none { 0.2 } else { 0.6 }) {
    inside = block(edit rng, nesting - 1, handler)
    known = handler else 4
    return match rng.below(7) {
      0 => :when(a, Comparison.all[rng.below(6)], b, inside)
      1..=3 if known > 0 => :with_handler(
        HandlerBlock { handler: rng.below(known), argument: a, errors: kinds(edit rng) },
        inside,
      )
      else => {
        only_if = List.filled_by(
          rng.below(5) / 2,
          _ => (side(edit rng), Comparison.all[rng.below(6)], side(edit rng)),
        )
        :with_restart(
          RestartBlock { restart: a, into: b, errors: kinds(edit rng), only_if },
          inside,
        )
      }
    }
  }

  match rng.below(14) {
    0..=1 => :set(a, [0, 1, 2, Int.max_value()][rng.below(4)])
    2..=3 => :compute(a, b, Operator.all[rng.below(5)], rng.below(3))
    4 => :store(a)
    5..=7 => :call(a, rng.below(3), b)
    8..=9 => :call_host(a, b)
    10..=11 => :raise(rng.between(3, 4), a)
    12 => :choose(a, b)
    else => :give(a)
  }
}

fn kinds(edit rng: random.Rng) -> List<Int> {
  List.filled_by(max(rng.below(8) - 5, 0), _ => rng.below(5))
}

fn side(edit rng: random.Rng) -> Side {
  match rng.below(4) {
    0 => :register(rng.below(3))
    1 => :global
    2 => :constant(rng.below(3))
    else => :detail
  }
}

// Stands for the host and the operator, and logs all that they see. It ends a run that goes on.
pub data Outside { log: List<Text> = [] }

pub data Ended {}

pub fn Outside.note(edit self, take line: Text) {
  if @log.size >= 120 { fail Ended {} }
  @log.push(line)
}

// Returns the answer to a host call, or none to raise "red" with the detail 1.
pub fn Outside.answer(edit self, argument: Int) -> Int? {
  @note("host {argument}")
  if @log.size % 3 == 0 { none } else { @log.size % 4 }
}

// Returns the position of the option that the operator chooses. A value is always 2.
pub fn Outside.pick(
  edit self,
  errors: [Text],
  options: [Text],
  frames: [Text],
  global: Int,
) -> Int {
  @note("pause {errors} {options} {frames} {global}")
  if options.is_empty() { fail Ended {} }
  @log.size % options.size
}
