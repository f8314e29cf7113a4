// Random Scripts, most of which loop for ever. They favor the runs of instructions that compiled
// code treats specially, and jump in and out of blocks.

import random
import restarts { Comparison, Operator }
import ./outside { Event, Outside, number_from }
import ./samples { Sample }
import ./scripts { HandlerBlock, Operand, RestartBlock, Routine, Script, Side, Statement, Test }

// `callees` are the functions that may be called so far. The last three fields are about the
// routine that's being written, whose labels are placed at its end, if not before.
type Author {
  rng: random.Rng,
  script: Script,
  callees: List<Int> = [],
  register_count: Size = 0,
  label_count: Int = 0,
  unplaced: List<Int> = [],
}

pub fn generate(seed: Int) -> Sample { Sample(script(seed), host(seed)) }

pub fn host(seed: Int) -> Outside {
  Outside { error_odds: [2, 10, 300][seed.floor_mod(3)], digest: u64.wrap(seed) }
}

pub fn script(seed: Int) -> Script {
  var rng = random.new(seed)
  functions = List.filled_by(4, number => Routine {
    parameter_count: if number == 0 { 0 } else { rng.below(4) },
    register_count: 0,
    body: [],
  })

  max_depth = rng.between(2, 5)
  var author = Author { rng, script: Script { functions, handlers: [], max_depth } }
  for number in 1..=3 {
    author.add_function(number)
    author.add_handler()
  }

  author.add_main()
  author.script
}

// A pause always has an option, which goes on to the next pass.
fn Author.add_main(edit self) {
  @begin(0)
  (passes, handler) = (@register_count, @handler_block())
  var pass: List<Statement> = [
    :with_handler(HandlerBlock { ..handler, errors: [] }, [
      :with_restart(RestartBlock { restart: 1, counter: @counter() }, @block(2, false)),
    ]),
  ]

  while @rng.chance(0.9) and @unplaced.pop() is some(label) { pass.push(:place(label)) }
  pass.push(:compute(passes, passes, :add, :constant(1)))
  test = Test { left: passes, comparison: :at_least, right: :constant(0) }
  @script.functions[0] = @finish(0, [:repeat_while(test, pass)])
}

fn Author.add_function(edit self, number: Int) {
  (count, is_recursive) = (@script.functions[number].parameter_count, @rng.chance(0.1))
  if is_recursive { @callees.push(number) }
  @begin(count)
  var body = @block(2, true)
  if @rng.chance(0.8) { body.push(:give(@register())) }
  @script.functions[number] = @finish(count, body)
  @callees.push_unique(number)
}

fn Author.add_handler(edit self) {
  count: Size = @rng.below(4)
  @begin(count + 2)
  var body = @block(@rng.below(3), true)
  for _ in 0..@rng.below(4) { body.push(@choice()) }
  @script.handlers.push(@finish(count, body))
}

fn Author.begin(edit self, given: Size) {
  (@register_count, @label_count) = (given + @rng.between(1, 3), 0)
}

// Past the registers that any statement may use, there's a counter for each depth of loop.
fn Author.finish(edit self, parameter_count: Size, take body: List<Statement>) -> Routine {
  while @unplaced.pop() is some(label) { body.push(:place(label)) }
  Routine { parameter_count, register_count: @register_count + 3, body }
}

fn Author.block(edit self, nesting: Int, may_leave: Bool) -> List<Statement> {
  var body = List<Statement>()
  for _ in 0..@rng.between(1, 4) {
    if @rng.chance(0.3) and @unplaced.pop() is some(label) { body.push(:place(label)) }
    if nesting > 0 and @rng.chance(0.4) {
      body.append(@wrap(@block(nesting - 1, may_leave), @register_count + nesting))
    } else {
      body.append(@statements(may_leave))
    }
  }

  body
}

fn Author.wrap(edit self, take inside: List<Statement>, counter: Int) -> List<Statement> {
  match @rng.below(8) {
    0..=1 => [:when(@test(), inside)]
    2 => {
      (start, comparison, step) = [
        (-3, Comparison.less, 1),
        (-3, Comparison.at_most, 2),
        (4, Comparison.greater, -1),
        (2, Comparison.unequal, -1),
      ][@rng.below(4)]
      inside.push(:compute(counter, counter, :add, :constant(step)))
      test = Test { left: counter, comparison, right: :constant(0) }
      [:set(counter, :constant(start)), :repeat_while(test, inside)]
    }
    3..=4 if not @script.handlers.is_empty() => [:with_handler(@handler_block(), inside)]
    else => {
      (restart, start) = (@rng.below(3), @label())
      elsewhere: Int? = if @rng.chance(0.2) { @later_label() } else { none }
      block = RestartBlock {
        restart,
        into: @register(),
        resume_at: if restart == 2 { start } else { elsewhere },
        errors: @kinds(),
        only_if: List.filled_by(@rng.below(3), _ => (@side(), @comparison(), @side())),
        counter: @counter(),
      }

      [:place(start), :with_restart(block, inside)]
    }
  }
}

fn Author.statements(edit self, may_leave: Bool) -> List<Statement> {
  (a, b, global) = (@register(), @register(), @rng.below(scripts.global_count))
  match @rng.below(26) {
    0 => [:set(a, :constant(@number()))]
    1..=2 => [:set(a, :register(b))]
    3 => [:load(a, global)]
    4 => [:store(global, a)]
    5..=7 => List.filled_by(@rng.between(1, 3), _ => @compute(a, b, @operator()))
    8..=9 => List.filled_by(@rng.between(1, 3), _ => @compute(@register(), @register(), :add))
    10..=11 => {
      var run = [@compute(a, b, :multiply)].list()
      for _ in 0..@rng.below(4) { run.push(@compute(a, a, :multiply)) }
      run + [@compute(a, a, @operator())]
    }
    12..=15 => {
      count: Size = @rng.below(scripts.host_function_count)
      List.filled_by(@rng.between(1, 4), _ => Statement.call_host(@register(), @arguments(count)))
    }
    16..=19 => {
      callee = @rng.choice(@callees) else return []
      [:call(a, callee, @arguments(@script.functions[callee].parameter_count))]
    }
    20 => [:jump_if(@test(), @later_label())]
    21 => [@choice()]
    22 if may_leave => [:give(a)]

    // This needs a move just before a sum.
    23..=24 => {
      sums = List.filled_by(@rng.between(1, 2), _ => @compute(@register(), a, :add))
      [Statement.when(@test(), [:set(a, :constant(@number()))])] + sums
    }
    else => [:when(@test(), [:raise(@rng.below(5), b)])]
  }
}

fn Author.compute(edit self, into: Int, left: Int, operator: Operator) -> Statement {
  :compute(into, left, operator, @operand())
}

fn Author.handler_block(edit self) -> HandlerBlock {
  handler = @rng.below(@script.handlers.size)
  arguments = @arguments(@script.handlers[handler].parameter_count)
  HandlerBlock { handler, arguments, errors: @kinds() }
}

fn Author.label(edit self) -> Int {
  @label_count += 1
  @label_count
}

fn Author.later_label(edit self) -> Int {
  label = @label()
  @unplaced.push(label)
  label
}

fn Author.choice(edit self) -> Statement { :choose(@rng.below(3), @register()) }
fn Author.register(edit self) -> Int { @rng.below(@register_count) }
fn Author.arguments(edit self, count: Size) -> List<Int> { List.filled_by(count, _ => @register()) }
fn Author.operator(edit self) -> Operator { Operator.all[@rng.below(5)] }
fn Author.comparison(edit self) -> Comparison { Comparison.all[@rng.below(6)] }
fn Author.number(edit self) -> Int { number_from(@rng.below(1000)) }

fn Author.operand(edit self) -> Operand {
  if @rng.chance(0.5) { :constant(@number()) } else { :register(@register()) }
}

fn Author.test(edit self) -> Test {
  Test { left: @register(), comparison: @comparison(), right: @operand() }
}

fn Author.kinds(edit self) -> List<Int> {
  List.filled_by(max(@rng.below(8) - 5, 0), _ => @rng.below(5))
}

fn Author.counter(edit self) -> Int? {
  if @rng.chance(0.5) { @rng.below(scripts.global_count) } else { none }
}

fn Author.side(edit self) -> Side {
  match @rng.below(4) {
    0 => :register(@register())
    1 => :global(@rng.below(scripts.global_count))
    2 => :constant(@number())
    else => :detail
  }
}

// Returns what ends a job's first 3,000 instructions, and the host's digest of its calls.
fn first_event(seed: Int, steps: Size) -> (Event, u64) {
  var sample = generate(seed)
  for _ in 0..3000 / steps {
    event = sample.run_for(steps)
    if event != :running { return (event, sample.host.outside.digest) }
  }

  (:running, sample.host.outside.digest)
}

test "a job does the same however it's sliced" (seed: Int) {
  expect first_event(seed, each(1, 30)) == first_event(seed, 3000)
}
