// Small random Scripts that are dense with errors, handlers and restarts. Any function may call any
// other, and a jump or a restart may go to any label of its function.

import random
import restarts { Comparison, Operator }
import ./scripts { HandlerBlock, Operand, RestartBlock, Routine, Script, Side, Statement, Test }

// Each routine has one more register than these, to tell the host which one is running.
const register_count = 4

// `handler` is the one that's being made, if any.
type Author {
  rng: random.Rng,
  function_parameters: List<Size>,
  handler_parameters: List<Size>,
  handler: Int? = none,
  label_count: Int = 0,
  unplaced: List<Int> = [],
}

pub fn generate(edit rng: random.Rng) -> Script {
  var author = Author {
    rng: random.new(rng.below(1 << 32)),
    function_parameters: List.filled_by(3, _ => rng.below(4)),
    handler_parameters: List.filled_by(4, _ => rng.below(3)),
  }

  Script {
    functions: List.filled_by(3, number => author.routine(number, is_handler: false)),
    handlers: List.filled_by(4, number => author.routine(number, is_handler: true)),
    max_depth: 4,
  }
}

// It starts by telling the host its registers, and an id that's negative for a handler.
fn Author.routine(edit self, number: Int, is_handler: Bool) -> Routine {
  (@handler, @label_count) = (if is_handler { number } else { none }, 0)
  var body: List<Statement> = [
    :set(register_count, :constant(if is_handler { -1 - number } else { number })),
    :call_host(register_count, [register_count, 0, 1, 2]),
  ]

  body.append(@block(if is_handler { 2 } else { 4 }))
  while @unplaced.pop() is some(label) { body.push(:place(label)) }
  parameters = if is_handler { @handler_parameters } else { @function_parameters }
  Routine { parameter_count: parameters[number], register_count: register_count + 1, body }
}

fn Author.block(edit self, nesting: Int) -> List<Statement> {
  var body = List<Statement>()
  for _ in 0..@rng.between(1, 3) {
    if @rng.chance(0.3) and @unplaced.pop() is some(label) { body.push(:place(label)) }
    if @handler is not none and @rng.chance(0.25) {
      body.push(:choose(@rng.below(3), @register()))
    } else if nesting > 0 and @rng.chance(if @handler is not none { 0.2 } else { 0.6 }) {
      body.append(@nest(nesting - 1))
    } else {
      body.push(@statement())
    }
  }

  body
}

fn Author.nest(edit self, nesting: Int) -> List<Statement> {
  known = @handler else @handler_parameters.size
  match @rng.below(15) {
    0..=1 => [:when(@test(), @block(nesting))]
    2 => [:repeat_while(@test(), @block(nesting))]
    3..=8 if known > 0 => {
      handler = @rng.below(known)
      arguments = @arguments(@handler_parameters[handler])
      [:with_handler(HandlerBlock { handler, arguments, errors: @kinds() }, @block(nesting))]
    }
    else => {
      (restart, start) = (@rng.below(3), @label_count)
      @label_count += 1
      block = RestartBlock {
        restart,
        into: @register(),
        resume_at: if restart == 2 { start } else if @rng.chance(0.2) { @label() } else { none },
        errors: @kinds(),
        only_if: List.filled_by(@rng.below(5) / 2, _ => (@side(), @comparison(), @side())),
        counter: @counter(),
      }

      [:place(start), :with_restart(block, @block(nesting))]
    }
  }
}

fn Author.statement(edit self) -> Statement {
  (a, global) = (@register(), @rng.below(scripts.global_count))
  match @rng.below(18) {
    0..=1 => :set(a, @operand())
    2..=4 => :compute(a, @register(), Operator.all[@rng.below(5)], @operand())
    5 => :load(a, global)
    6 => :store(global, a)
    7..=9 => {
      function = @rng.below(3)
      :call(a, function, @arguments(@function_parameters[function]))
    }
    10..=11 => :call_host(a, @arguments(@rng.below(scripts.host_function_count)))
    12..=13 => :raise(@rng.between(3, 4), a)
    14 => :choose(@rng.below(3), a)
    15 => :jump_if(@test(), @label())
    16 if @rng.chance(0.5) => :jump(@label())
    else => :give(a)
  }
}

// Returns an earlier label, or one that will be placed later.
fn Author.label(edit self) -> Int {
  if @label_count > 0 and @rng.chance(0.3) { return @rng.below(@label_count) }
  @unplaced.push(@label_count)
  @label_count += 1
  @label_count - 1
}

fn Author.register(edit self) -> Int { @rng.below(register_count) }
fn Author.arguments(edit self, count: Size) -> List<Int> { List.filled_by(count, _ => @register()) }
fn Author.comparison(edit self) -> Comparison { Comparison.all[@rng.below(6)] }

fn Author.test(edit self) -> Test {
  Test { left: @register(), comparison: @comparison(), right: @operand() }
}

fn Author.operand(edit self) -> Operand {
  if @rng.chance(0.5) { return :register(@register()) }
  :constant([-1, 0, 1, 2, Int.min_value(), Int.max_value()][@rng.below(6)])
}

fn Author.kinds(edit self) -> List<Int> {
  List.filled_by(max(@rng.below(8) - 5, 0), _ => @rng.below(5))
}

fn Author.counter(edit self) -> Int? {
  if @rng.chance(0.5) { @rng.below(scripts.global_count) } else { none }
}

fn Author.side(edit self) -> Side {
  match @rng.below(4) {
    0 => :register(@register())
    1 => :global(@rng.below(scripts.global_count))
    2 => :constant(@rng.below(3))
    else => :detail
  }
}
