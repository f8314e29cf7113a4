// A plain interpreter for Scripts, written from the spec. It walks the tree, keeps lists of the
// handlers and restarts that are in force, as Common Lisp does, and unwinds and jumps by failing.

import restarts { Comparison }
import ./outside { Event, HostDown, Log, Option, Outside, View }
import ./scripts { HandlerBlock, Operand, RestartBlock, Routine, Script, Side, Statement, Test }

// What the host and the operator saw, and how often a handler was asked.
pub data Run { log: Log = [], handler_calls: Int = 0 }

data Call { name: Text, registers: List<Int> }

// `steps` is how many instructions have run in the current slice. After a jump, statements are
// passed over until the label that's `sought`.
data World {
  outside: Outside,
  slices: List<Int>,
  run: Run = Run {},
  steps: Int = 0,
  calls: List<Call> = [],
  globals: List<Int> = List.filled(scripts.global_count, 0),
  sought: Int? = none,
}

data Handling { block: HandlerBlock, call: Int }
data Declared { block: RestartBlock, call: Int }

// An error that a handler is running for, and the restarts that were active when it was raised.
data Raised { kind: Int, detail: Int, handler: Int, restarts: List<Declared> }

// What's in force at one statement. The innermost of each is last.
data Context {
  handlers: List<Handling> = [],
  restarts: List<Declared> = [],
  raised: List<Raised> = [],
  depth: Int = 1,
}

// `target` is a position in the list of restarts.
data Unwind { target: Int, value: Int }
data Return { value: Int }
data Jump { label: Int }
data Ended {}

// Runs a Script in slices of these many instructions, or until it can't go on.
pub fn observe(script: Script, outside: Outside, slices: [Int]) -> Run {
  var world = World { outside, slices: slices.list() }
  main = script.functions[0]
  {
    arguments = List.filled(main.parameter_count, 1)
    value = call(script, edit world, Context {}, "function 0", main, arguments)
    world.end_slice(:finished(value))
  } catch _ {}

  world.run
}

fn World.end_slice(edit self, take event: Event) {
  @run.log.push((event, @outside.digest))
  @steps = 0
  if @run.log.size == @slices.size { fail Ended {} }
}

// Comes before each instruction. Declaring a restart, a handler or a label isn't one.
fn World.count_instruction(edit self) {
  while @steps >= @slices[@run.log.size] { @end_slice(:running) }
  @steps += 1
}

fn World.get(self, register: Int) -> Int { @calls[@calls.size - 1].registers[register] }

fn World.set(edit self, register: Int, value: Int) {
  @calls[@calls.size - 1].registers[register] = value
}

fn World.read(self, operand: Operand) -> Int {
  match operand {
    :register(register) => @get(register)
    :constant(value) => value
  }
}

fn World.passes(edit self, test: Test) -> Bool {
  @count_instruction()
  compare(@get(test.left), test.comparison, @read(test.right))
}

fn call(
  script: Script,
  edit world: World,
  context: Context,
  name: Str,
  routine: Routine,
  arguments: [Int],
) -> Int fails Unwind | Ended {
  registers = arguments.list() + List.filled(routine.register_count - arguments.size, 0)
  world.calls.push(Call { name, registers })
  loop {
    value = {
      run(script, edit world, context, routine.body)
      world.count_instruction()
      0
    } catch exit {
      match exit {
        Return(returned) => returned.value
        Jump(jump) => {
          world.sought = jump.label
          continue
        }
        else => fail exit
      }
    }

    _ = world.calls.pop()
    return value
  }
}

fn run(script: Script, edit world: World, context: Context, body: [Statement])
    fails Unwind | Ended | Return | Jump {
  here = world.calls.size - 1
  for at, statement in body {
    if world.sought is some(label) and not scripts.labels_in(body[at..at + 1]).has(label) {
      continue
    }

    match statement {
      :place(_) => world.sought = none
      :jump_if(test, label) => if world.passes(test) { fail Jump { label } }
      :when(test, inside) => if world.sought is not none or world.passes(test) {
        run(script, edit world, context, inside)
      }
      :repeat_while(test, inside) => {
        // A loop begins with a jump to its test.
        if world.sought is none { world.count_instruction() }
        while world.sought is not none or world.passes(test) {
          run(script, edit world, context, inside)
        }
      }
      :with_handler(block, inside) => {
        var inner = context
        inner.handlers.push(Handling { block, call: here })
        run(script, edit world, inner, inside)
      }
      :with_restart(block, inside) => {
        var inner = context
        inner.restarts.push(Declared { block, call: here })
        run(script, edit world, inner, inside) catch Unwind(unwind) {
          if unwind.target != context.restarts.size { fail unwind }
          world.calls.truncate(here + 1)
          if block.counter is some(global) {
            world.globals[global] = world.globals[global].saturating_add(1)
          }

          if block.restart == 0 { world.set(block.into, unwind.value) }
          if block.resume_at is some(label) { fail Jump { label } }
        }
      }
      else => perform(script, edit world, context, statement)
    }
  }
}

fn perform(script: Script, edit world: World, context: Context, statement: Statement)
    fails Unwind | Ended | Return | Jump {
  world.count_instruction()
  match statement {
    :set(into, operand) => world.set(into, world.read(operand))
    :load(into, global) => world.set(into, world.globals[global])
    :store(global, from) => world.globals[global] = world.get(from)
    :jump(label) => fail Jump { label }
    :give(from) => fail Return { value: world.get(from) }
    :raise(kind, detail) => signal(script, edit world, context, kind, world.get(detail))
    :compute(into, left, operator, right) => {
      (a, b) = (i128(world.get(left)), i128(world.read(right)))
      if b == 0 and operator is :divide | :remainder {
        signal(script, edit world, context, 1, Int(a))
      }

      exact = match operator {
        :add => a + b
        :subtract => a - b
        :multiply => a * b
        :divide => a / b
        :remainder => a % b
      }

      value = Int.of(exact) else signal(script, edit world, context, 0, Int(a))
      world.set(into, value)
    }
    :call_host(into, arguments) => loop {
      values = arguments.map(register => world.get(register))
      answer = world.outside.answer(values) catch HostDown(_) {
        world.end_slice(:host_failed)
        world.count_instruction()
        continue
      }

      match answer {
        :value(value) => return world.set(into, value)
        :error(kind, _) if kind >= scripts.error_names.size => {
          world.end_slice(:reply_refused)
          world.count_instruction()
        }
        :error(kind, detail) => signal(script, edit world, context, kind, detail)
      }
    }
    :call(into, function, arguments) => {
      if context.depth == script.max_depth {
        signal(script, edit world, context, 2, script.max_depth)
      }

      deeper = Context { ..context, depth: context.depth + 1 }
      (callee, values) = (script.functions[function], arguments.map(a => world.get(a)))
      value = call(script, edit world, deeper, "function {function}", callee, values)
      world.set(into, value)
    }
    :choose(restart, value) => if context.raised.last() is some(error) {
      for target in offered(world, error.restarts, error.kind, error.detail) {
        if error.restarts[target].block.restart == restart {
          fail Unwind { target, value: world.get(value) }
        }
      }
    }
    else => panic("`run` does the rest")
  }
}

fn signal(script: Script, edit world: World, context: Context, kind: Int, detail: Int) -> never
    fails Unwind | Ended {
  for position, handling in reverse context.handlers {
    handler = handling.block.handler
    if not applies(handling.block.errors, kind)
        or context.raised.any(error => error.handler == handler) {
      continue
    }

    var inner = Context { ..context, handlers: context.handlers[..position].list(), depth: 1 }
    inner.raised.push(Raised { kind, detail, handler, restarts: context.restarts })
    owner = world.calls[handling.call]
    arguments = handling.block.arguments.map(register => owner.registers[register]) + [kind, detail]
    world.run.handler_calls += 1
    _ = call(script, edit world, inner, "handler {handler}", script.handlers[handler], arguments)
  }

  // The restarts that were active at an earlier error are the first of those that are now.
  var passing = Set.of(offered(world, context.restarts, kind, detail))
  for error in context.raised {
    passing.extend(offered(world, error.restarts, error.kind, error.detail))
  }

  targets = passing.keys().sorted().reversed()
  errors = [(kind, detail)] + context.raised.reversed().map(error => (error.kind, error.detail))
  view = View {
    errors: errors.map(((code, value)) => (Text(scripts.error_names[code]), value)),
    options: targets.map(target => option_for(world, context.restarts[target])),
    frames: world.calls.reversed().map(frame => (frame.name, frame.registers)),
    globals: world.globals,
  }

  if targets.is_empty() {
    world.end_slice(:paused(view))
    fail Ended {}
  }

  (position, value) = world.outside.pick(targets.size)
  world.end_slice(:paused(view))
  fail Unwind { target: targets[position], value }
}

fn option_for(world: World, declared: Declared) -> Option {
  Option {
    name: scripts.restart_names[declared.block.restart],
    takes_value: declared.block.restart == 0,
    function: world.calls[declared.call].name,
    discards: world.calls.size - 1 - declared.call,
  }
}

fn offered(world: World, active: [Declared], kind: Int, detail: Int) -> List<Int> {
  List.filled_by(active.size, target => target).reversed().filter(target => {
    declared = active[target]
    registers = world.calls[declared.call].registers
    applies(declared.block.errors, kind)
      and declared.block.only_if.all(((left, comparison, right)) => {
        compare(
          value_of(left, registers, world.globals, detail),
          comparison,
          value_of(right, registers, world.globals, detail),
        )
      })
  })
}

fn applies(kinds: [Int], kind: Int) -> Bool { kinds.size == 0 or kinds.has(kind) }

fn value_of(side: Side, registers: [Int], globals: [Int], detail: Int) -> Int {
  match side {
    :register(number) => registers[number]
    :global(number) => globals[number]
    :constant(value) => value
    :detail => detail
  }
}

fn compare(left: Int, comparison: Comparison, right: Int) -> Bool {
  if left < right {
    comparison is :less | :at_most | :unequal
  } else if left > right {
    comparison is :greater | :at_least | :unequal
  } else {
    comparison is :equal | :at_most | :at_least
  }
}
