// Declares a restart and a handler around a block that may write anything. Nothing calls these.
// They're here for their claims.

part of body

// What a Body holds once a block has been written.
internal data Written { drafts: List<Draft>, routine: Routine }

fn Body.hold(edit self, written: Written) {
  (@drafts, @routine) = (written.drafts, written.routine)
}

// A restart adds no instruction, covers just its block, and is listed after those inside it.
internal fn Body.restart_around(
  edit self,
  block: Written,
  restart: Restart,
  into: Register?,
  resume_at: Label?,
  errors: [ErrorKind],
  only_if: [Condition],
  counter: Global?,
) {
  claim if succeeds {
    @drafts == block.drafts
      and @routine.handlers == block.routine.handlers
      and @routine.restarts.last() is some(scope)
      and @routine.restarts == block.routine.restarts + [scope]
      and scope.span.start == (old self).size_of_code()
      and scope.span.end == @size_of_code()
      and scope.resume_at == scope.span.end
      and scope.restart == restart
      and scope.into == into.map(register => register.slot)
      and scope.errors == errors
      and scope.counter == counter
      and scope.tests.size == only_if.size
      and every at, test in scope.tests { only_if[at].is_stated_by(test) }
  }

  @with_restart(restart, into, resume_at, errors, only_if, counter, (edit f) => f.hold(block))
}

// The same goes for a handler.
internal fn Body.handler_around(
  edit self,
  block: Written,
  handler: Handler,
  arguments: [Register],
  errors: [ErrorKind],
) {
  claim if succeeds {
    @drafts == block.drafts
      and @routine.restarts == block.routine.restarts
      and @routine.handlers.last() is some(scope)
      and @routine.handlers == block.routine.handlers + [scope]
      and scope.span.start == (old self).size_of_code()
      and scope.span.end == @size_of_code()
      and scope.handler == handler
      and scope.errors == errors
      and scope.arguments == arguments.map(register => register.slot)
  }

  @with_handler(handler, arguments, errors, (edit f) => f.hold(block))
}

spec fn Body.size_of_code(self) -> Int { @routine.entry + @drafts.size }

spec fn Condition.is_stated_by(self, test: Test) -> Bool {
  test.comparison == @comparison and @left.is_read_by(test.left) and @right.is_read_by(test.right)
}

spec fn Term.is_read_by(self, reading: Reading) -> Bool {
  match self {
    :register(register) => reading == :slot(register.slot)
    :global(global) => reading == :global(global)
    :constant(number) => reading == :constant(number)
    :detail => reading is :detail
  }
}
