// A plain interpreter for Scripts, written from the spec. It walks the tree, keeps lists of the
// handlers and restarts that are in force, as Common Lisp does, and unwinds by failing.

import restarts { Comparison }
import ./scripts { Ended, HandlerBlock, Outside, RestartBlock, Script, Side, Statement }

data Call { name: Text, registers: List<Int> }
data World { outside: Outside = Outside {}, calls: List<Call> = [], global: Int = 0 }

data Handling { block: HandlerBlock, call: Int }
data Declared { block: RestartBlock, call: Int }

// An error that a handler is running for, and the restarts that were active when it was raised.
data Raised { kind: Int, detail: Int, handler: Int, restarts: List<Declared> }

// What's in force at one statement. The innermost of each is last.
data Context {
  handlers: List<Handling> = [],
  restarts: List<Declared> = [],
  raised: List<Raised> = [],
  depth: Int = 1,
}

// `target` is a position in the list of restarts.
data Unwind { target: Int, value: Int }
data Return { value: Int }

// Returns all that the host and the operator see of a run.
pub fn observe(script: Script) -> List<Text> {
  var world = World {}
  {
    value = call(script, edit world, Context {}, "function 0", script.functions[0], [1, 0, 0])
    world.outside.note("finished {value}")
  } catch _ {}

  world.outside.log
}

fn call(
  script: Script,
  edit world: World,
  context: Context,
  name: Str,
  body: [Statement],
  registers: [Int],
) -> Int fails Unwind | Ended {
  world.calls.push(Call { name, registers: registers.list() })
  world.outside.note("enter {name} {registers}")
  value = {
    run(script, edit world, context, body)
    0
  } catch Return(returned) {
    returned.value
  }

  _ = world.calls.pop()
  value
}

fn run(script: Script, edit world: World, context: Context, body: [Statement])
    fails Unwind | Ended | Return {
  here = world.calls.size - 1
  for statement in body {
    before = copy world.calls[here].registers
    match statement {
      :set(into, value) => world.calls[here].registers[into] = value
      :store(from) => world.global = before[from]
      :give(from) => fail Return { value: before[from] }
      :raise(kind, detail) => signal(script, edit world, context, kind, before[detail])
      :compute(into, left, operator, right) => {
        (a, b) = (i128(before[left]), i128(before[right]))
        if b == 0 and operator is :divide | :remainder {
          signal(script, edit world, context, 1, before[left])
        }

        exact = match operator {
          :add => a + b
          :subtract => a - b
          :multiply => a * b
          :divide => a / b
          :remainder => a % b
        }

        value = Int.of(exact) else signal(script, edit world, context, 0, before[left])
        world.calls[here].registers[into] = value
      }
      :call_host(into, argument) => {
        value =
          world.outside.answer(before[argument]) else signal(script, edit world, context, 3, 1)
        world.calls[here].registers[into] = value
      }
      :call(into, function, argument) => {
        if context.depth == scripts.max_depth {
          signal(script, edit world, context, 2, scripts.max_depth)
        }

        deeper = Context { ..context, depth: context.depth + 1 }
        value = call(
          script,
          edit world,
          deeper,
          "function {function}",
          script.functions[function],
          [before[argument], 0, 0],
        )
        world.calls[here].registers[into] = value
      }
      :choose(restart, value) => if context.raised.last() is some(error) {
        for target in offered(world, error.restarts, error.kind, error.detail) {
          if error.restarts[target].block.restart == restart {
            fail Unwind { target, value: before[value] }
          }
        }
      }
      :when(left, comparison, right, inside) => if compare(before[left], comparison, right) {
        run(script, edit world, context, inside)
      }
      :with_handler(block, inside) => {
        var inner = context
        inner.handlers.push(Handling { block, call: here })
        run(script, edit world, inner, inside)
      }
      :with_restart(block, inside) => with_restart(script, edit world, context, block, inside)
    }
  }
}

fn with_restart(
  script: Script,
  edit world: World,
  context: Context,
  block: RestartBlock,
  body: [Statement],
) fails Unwind | Ended | Return {
  here = world.calls.size - 1
  var inner = context
  inner.restarts.push(Declared { block, call: here })
  loop {
    world.outside.note("attempt")
    run(script, edit world, inner, body) catch Unwind(unwind) {
      if unwind.target != context.restarts.size { fail unwind }
      world.calls.truncate(here + 1)
      if block.restart == 0 { world.calls[here].registers[block.into] = unwind.value }
      if block.restart == 2 { continue }
    }

    return
  }
}

fn signal(script: Script, edit world: World, context: Context, kind: Int, detail: Int) -> never
    fails Unwind | Ended {
  for position, handling in reverse context.handlers {
    handler = handling.block.handler
    if not applies(handling.block.errors, kind)
        or context.raised.any(error => error.handler == handler) {
      continue
    }

    var inner = Context { ..context, handlers: context.handlers[..position].list(), depth: 1 }
    inner.raised.push(Raised { kind, detail, handler, restarts: context.restarts })
    argument = world.calls[handling.call].registers[handling.block.argument]
    _ = call(script, edit world, inner, "handler {handler}", script.handlers[handler], [
      argument,
      kind,
      detail,
    ])
  }

  targets = offered(world, context.restarts, kind, detail)
  errors = [(kind, detail)] + context.raised.reversed().map(error => (error.kind, error.detail))
  options = targets.map(target => {
    declared = context.restarts[target]
    "{scripts.restart_names[declared.block.restart]} {world.calls.size - 1 - declared.call}"
  })

  frames = world.calls.reversed().map(frame => "{frame.name} {frame.registers}")
  pick = world.outside.pick(
    errors.map(((code, value)) => "{scripts.error_names[code]} {value}"),
    options,
    frames,
    world.global,
  )
  fail Unwind { target: targets[pick], value: 2 }
}

fn offered(world: World, active: [Declared], kind: Int, detail: Int) -> List<Int> {
  List.filled_by(active.size, target => target).reversed().filter(target => {
    declared = active[target]
    registers = world.calls[declared.call].registers
    applies(declared.block.errors, kind)
      and declared.block.only_if.all(((left, comparison, right)) => {
        compare(
          value_of(left, registers, world.global, detail),
          comparison,
          value_of(right, registers, world.global, detail),
        )
      })
  })
}

fn applies(kinds: [Int], kind: Int) -> Bool { kinds.size == 0 or kinds.has(kind) }

fn value_of(side: Side, registers: [Int], global: Int, detail: Int) -> Int {
  match side {
    :register(number) => registers[number]
    :global => global
    :constant(value) => value
    :detail => detail
  }
}

fn compare(left: Int, comparison: Comparison, right: Int) -> Bool {
  if left < right {
    comparison is :less | :at_most | :unequal
  } else if left > right {
    comparison is :greater | :at_least | :unequal
  } else {
    comparison is :equal | :at_most | :at_least
  }
}
