// Jobs as trees, which can be built for the machine or walked by the model.

import restarts { Comparison, Operator }

// The main function is the first, and its arguments are all 1. A handler can only set up those
// that are listed before it, though a function that it calls can set up any.
pub data Script { functions: List<Routine>, handlers: List<Routine>, max_depth: restarts.Depth }

// A handler's parameters are followed by two registers for its error's kind and detail.
pub data Routine { parameter_count: Size, register_count: Size, body: List<Statement> }

// These are in the order of the kinds' codes.
pub const error_names = ["overflow", "division by zero", "calls too deep", "red", "green"]

// Only the first takes a value.
pub const restart_names = ["use value", "skip", "retry"]

pub const global_count = 2

// Each host function takes as many arguments as its number.
pub const host_function_count = 5

// Registers, labels, globals, functions, handlers, kinds and restarts are all given by number. The
// parts of each case are in the order of the arguments of Body's method.
pub type Statement =
  | set(Int, Operand)
  | compute(Int, Int, Operator, Operand)
  | load(Int, Int)
  | store(Int, Int)
  | call(Int, Int, List<Int>)
  | call_host(Int, List<Int>)
  | raise(Int, Int)
  | choose(Int, Int)
  | give(Int)
  | place(Int)
  | jump(Int)
  | jump_if(Test, Int)
  | when(Test, List<Statement>)
  | repeat_while(Test, List<Statement>)
  | with_restart(RestartBlock, List<Statement>)
  | with_handler(HandlerBlock, List<Statement>)

pub type Operand = register(Int) | constant(Int)
pub data Test { left: Int, comparison: Comparison, right: Operand }

pub data RestartBlock {
  restart: Int,
  into: Int = 0,
  resume_at: Int? = none,
  errors: List<Int> = [],
  only_if: List<(Side, Comparison, Side)> = [],
  counter: Int? = none,
}

pub data HandlerBlock { handler: Int, arguments: List<Int>, errors: List<Int> = [] }
pub type Side = register(Int) | global(Int) | constant(Int) | detail

// Returns the labels that are placed anywhere in these statements.
pub fn labels_in(body: [Statement]) -> List<Int> {
  body.flat_map(statement => match statement {
    :place(label) => [label]
    :when(_, inside) | :repeat_while(_, inside) => labels_in(inside)
    :with_restart(_, inside) | :with_handler(_, inside) => labels_in(inside)
    else => List<Int>()
  })
}
