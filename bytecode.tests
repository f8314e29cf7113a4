// Damages a valid program in each way that the verifier has to notice.

// Its first function has two registers, and its second is a handler.
fn sample() -> Program {
  skip = Restart { number: 0 }
  (inner, outer) = (Span { start: 1, end: 2 }, Span { start: 0, end: 2 })
  main = Routine {
    name: "main",
    parameter_count: 0,
    register_names: ["a", "b"],
    end: 3,
    restarts: [inner, outer].map(span => {
      RestartScope { span, restart: skip, into: none, resume_at: 2, errors: [], tests: [] }
    }),
    handlers: [inner, outer].map(span => {
      HandlerScope { span, handler: Handler { number: 1 }, errors: [], arguments: [] }
    }),
  }

  handler = Routine { name: "handler", parameter_count: 2, register_names: ["a", "b"] }
  Program {
    code: [:move(0, 1), :call(0, 2, 1, 0), :return_zero, :choose(none, skip), :return_zero],
    arguments: [0, 1],
    routines: [main, Routine { ..handler, entry: 3, end: 5 }],
    restarts: [RestartSignature { name: "skip", takes_value: false }],
  }
}

expect verify(sample()) is not none

test "an instruction can't reach outside its function or its program" {
  var program = sample()
  program.code[0] = each(
    Op.move(0, 2),
    Op.load(0, 0),
    Op.jump(3),
    Op.jump_if_less_constant(0, 4, 0),
    Op.call(0, 1, 1, 0),
    Op.call(0, 2, 2, 0),
    Op.call(0, 2, 1, 1),
    Op.call_host(0, 2, HostFunction { number: 0 }, 0),
    Op.raise(0, ErrorKind { code: 3 }),
    Op.choose(0, Restart { number: 0 }),
  )

  expect verify(program) is none
}

test "a function has to end in a return, and its tables have to fit it" {
  var program = sample()
  edit main = program.routines[0]
  match each(0..10) {
    0 => main.end = 2
    1 => main.restarts[0].resume_at = 3
    2 => main.restarts[0].into = 0
    3 => main.restarts[0].tests.push(Test { left: :slot(2), comparison: :less, right: :detail })
    4 => main.restarts.reverse()
    5 => main.restarts[1].span = Span { start: 2, end: 1 }
    6 => main.handlers[0].arguments.push(0)
    7 => main.handlers[0].handler = Handler { number: 2 }
    8 => main.restarts[0].counter = Global { number: 0 }
    else => main.handlers.reverse()
  }

  expect verify(program) is none
}
