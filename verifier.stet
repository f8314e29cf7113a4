// Checks what the builder has written, so that the machine's proofs can rely on it.

part of bytecode

// A job's code, ready to be run by any number of Jobs.
pub type VerifiedProgram { program: Program }
  claim @program.is_valid()
  claim every routine in @program.routines { routine.lists_inner_first() }

internal fn verify(take program: Program) -> VerifiedProgram? {
  is_sound = program.is_valid() and program.routines.all(routine => {
    check_order(routine.restarts.map(scope => scope.span))
      and check_order(routine.handlers.map(scope => scope.span))
  })

  if not is_sound { return none }
  VerifiedProgram { program }
}

internal fn VerifiedProgram.into_program(take self) -> Program { take @program }

// Whether every number in the code and the tables names something that exists, and no instruction
// or restart leads out of its own function.
internal fn Program.is_valid(self) -> Bool {
  @main < @routines.size
    and @has_kind(too_deep)
    and @routines.all(routine => @has_valid_code(routine) and @has_valid_scopes(routine))
}

internal fn Program.has_kind(self, kind: ErrorKind) -> Bool { kind.code < @error_names.size }

internal fn Program.has_valid_code(self, routine: Routine) -> Bool {
  routine.entry < routine.end <= @code.size
    and @code[routine.end - 1] is :return_zero
    and every at in routine.entry..routine.end { @is_valid_op(routine, @code[at]) }
}

internal fn Program.is_valid_op(self, routine: Routine, op: Op) -> Bool {
  count = routine.register_count()
  if op is :call(_, offset, _, _) | :call_host(_, offset, _, _) and offset != count { return false }
  match op.decode() {
    :set(into, value) => into < count and @is_valid_reading(routine, value)
    :store(global, from) => from < count and @is_valid_reading(routine, :global(global))
    :compute(into, left, _, right) =>
      into < count and left < count and @is_valid_reading(routine, right)
    :jump(to) => routine.has(to)
    :branch(test, to) => routine.has(to) and @is_valid_test(routine, test)
    :call(into, number, first) => into < count
      and @routines.get(number) is some(callee)
      and @has_arguments(first, callee.parameter_count, count)
    :call_host(into, function, first) => into < count
      and @host_functions.get(function.number) is some(callee)
      and callee.parameter_count <= max_registers
      and @has_arguments(first, callee.parameter_count, count)
    :raise(detail, kind) => detail < count and @has_kind(kind)
    :choose(value, restart) => (value is not some(slot) or slot < count)
      and @restarts.get(restart.number) is some(signature)
      and signature.takes_value == (value is not none)
    :leave(value) => @is_valid_reading(routine, value)
  }
}

fn Program.has_arguments(self, first: u32, count: Size, register_count: Size) -> Bool {
  first + count <= @arguments.size
    and every at in first..first + count { @arguments[at] < register_count }
}

internal fn Program.has_valid_scopes(self, routine: Routine) -> Bool {
  (routine.restarts.all(scope => @is_valid_restart(routine, scope)))
    and routine.handlers.all(scope => @is_valid_handler(routine, scope))
}

internal fn Program.is_valid_restart(self, routine: Routine, scope: RestartScope) -> Bool {
  @restarts.get(scope.restart.number) is some(signature)
    and signature.takes_value == (scope.into is not none)
    and (scope.into is not some(slot) or slot < routine.register_count())
    and routine.has(scope.resume_at)
    and scope.tests.all(test => @is_valid_test(routine, test))
    and (scope.counter is not some(global) or @is_valid_reading(routine, :global(global)))
}

internal fn Program.is_valid_test(self, routine: Routine, test: Test) -> Bool {
  @is_valid_reading(routine, test.left) and @is_valid_reading(routine, test.right)
}

internal fn Program.is_valid_reading(self, routine: Routine, reading: Reading) -> Bool {
  match reading {
    :slot(slot) => slot < routine.register_count()
    :global(global) => global.number < @global_names.size
    :constant(_) | :detail => true
  }
}

internal fn Program.is_valid_handler(self, routine: Routine, scope: HandlerScope) -> Bool {
  @routines.get(scope.handler.number) is some(handler)
    and handler.parameter_count == scope.arguments.size + error_parameters.size
    and scope.arguments.all(slot => slot < routine.register_count())
}

// So of the blocks that an instruction is in, the searches meet the innermost first.
internal spec fn Routine.lists_inner_first(self) -> Bool {
  is_inner_first(@restarts.map(scope => scope.span))
    and is_inner_first(@handlers.map(scope => scope.span))
}

// Each span is either before a later one, or inside it.
spec fn is_inner_first(spans: [Span]) -> Bool {
  every later, outer in spans {
    every earlier in 0..later { spans[earlier].is_before_or_inside(outer) }
  }
}

fn Span.is_before_or_inside(self, other: Span) -> Bool {
  @end <= other.start or (other.start <= @start and @end <= other.end)
}

// A block is listed when it ends, so this only has to look back as far as each one's start.
fn check_order(spans: [Span]) -> Bool {
  claim if result { is_inner_first(spans) }

  for later, outer in spans {
    invariant every j in 0..later {
      every i in 0..j { spans[i].end <= spans[j].end }
    }

    if later > 0 and spans[later - 1].end > outer.end { return false }
    for earlier in reverse 0..later {
      if spans[earlier].end <= outer.start { break }
      if spans[earlier].start < outer.start { return false }
    }
  }

  true
}
