// Puts a job's functions together into a Program.

import ./body { Body, BuildError, Register }
import ./bytecode {
  ErrorKind, Function, Global, Handler, HostFunction, HostSignature, Program, Restart,
  RestartSignature, Routine, VerifiedProgram,
}

// `undefined` has the functions that have been declared and still need a body. `body_count`
// includes the bodies that were refused, so that each has its own number.
pub type Builder { program: Program, undefined: Set<u32>, body_count: u32 = 0 }
  claim every later, signature in @program.restarts {
    every earlier in 0..later { @program.restarts[earlier] != signature }
  }

// The registers in which a handler receives its error. `kind` can be compared with an ErrorKind.
pub data ErrorRegisters { kind: Register, detail: Register }

pub fn Builder.new() -> Builder { Builder { program: Program {}, undefined: Set() } }

pub fn Builder.error_kind(edit self, name: Str) -> ErrorKind {
  @program.error_names.push(name)
  ErrorKind { code: u32(@program.error_names.size - 1) }
}

// Names a way to recover. Each function that supports it says how, with `Body.with_restart`. The
// same name gives the same restart, unless only one of the two takes a value.
pub fn Builder.restart(edit self, name: Str, takes_value: Bool = false) -> Restart {
  // The machine compares handles, so each has to stand for one name, and each name have one handle.
  claim (old @program.restarts).is_prefix_of(@program.restarts)
  claim result.number < @program.restarts.size and every number, known in @program.restarts {
    (number == result.number) == (known.name == name and known.takes_value == takes_value)
  }

  signature = RestartSignature { name, takes_value }
  if @program.restarts.find(signature) is some(number) { return Restart { number: u32(number) } }
  @program.restarts.push(signature)
  Restart { number: u32(@program.restarts.size - 1) }
}

pub fn Builder.global(edit self, name: Str) -> Global {
  @program.global_names.push(name)
  Global { number: u32(@program.global_names.size - 1) }
}

// Declares a function that the closure given to `Job.run` will answer.
pub fn Builder.host_function(edit self, name: Str, parameter_count: u8) -> HostFunction {
  @program.host_functions.push(HostSignature { name, parameter_count })
  HostFunction { number: u32(@program.host_functions.size - 1) }
}

// Adds a function, whose instructions `write` appends to the Body that it's given.
pub fn Builder.function<E>(
  edit self,
  name: Str,
  parameters: [Str],
  write: fn(edit Body) fails E | BuildError,
) -> Function fails E | BuildError {
  function = @declare(name, parameters)
  @define(function, write) catch mistake {
    // The caller gets no handle, so it could never define this one.
    _ = @program.routines.pop()
    _ = @undefined.swap_remove(function.number)
    fail mistake
  }

  function
}

// Adds a handler, for `Body.with_handler` to set up. It picks a restart with
// `Body.choose_if_offered`, and declines by returning.
pub fn Builder.handler<E>(
  edit self,
  name: Str,
  parameters: [Str],
  write: fn(edit Body, ErrorRegisters) fails E | BuildError,
) -> Handler fails E | BuildError {
  function = @function(name, parameters + bytecode.error_parameters, (edit f) => {
    error = ErrorRegisters {
      kind: f.parameter(parameters.size),
      detail: f.parameter(parameters.size + 1),
    }

    write(edit f, error)
  })

  Handler { number: function.number }
}

// Adds a function that can be called before `define` gives it a body, as in a recursion.
pub fn Builder.declare(edit self, name: Str, parameters: [Str]) -> Function fails BuildError {
  if parameters.size > bytecode.max_registers { fail BuildError.too_many_registers(name) }
  number = u32(@program.routines.size)
  @program.routines.push(Routine {
    name,
    parameter_count: parameters.size,
    register_names: parameters.map(parameter => Text(parameter)),
  })

  @undefined.add(number)
  Function { number }
}

// Gives a declared function its body. If this fails, the function still needs one.
pub fn Builder.define<E>(edit self, function: Function, write: fn(edit Body) fails E | BuildError)
    fails E | BuildError {
  @check_function(function)
  if not @undefined.has(function.number) {
    fail BuildError.defined_twice(@program.routines[function.number].name)
  }

  @body_count += 1
  var body = Body.new(@program, function, owner: @body_count)
  write(edit body)
  assembled = body.assemble()

  @program.routines[function.number] = assembled.routine
  @program.code.append(assembled.code)
  @program.arguments.append(assembled.arguments)
  _ = @undefined.swap_remove(function.number)
}

// Returns a program that starts by calling `main`.
pub fn Builder.build(self, main: Function) -> VerifiedProgram fails BuildError {
  @check_function(main)
  for number in @undefined { fail BuildError.not_defined(@program.routines[number].name) }
  bytecode.verify(Program { ..@program, main: main.number })
    else panic("the builder wrote bad code")
}

fn Builder.check_function(self, function: Function) {
  if function.number >= @program.routines.size { fail BuildError.foreign_handle("the program") }
}
