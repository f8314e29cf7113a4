// Puts a job's functions together into a Program.

import ./body { Body, BuildError }
import ./bytecode { ErrorKind, Op, Program, Routine }

// A function of a job. Use one only with the builder that declared it.
pub type Function { number: u32 }

pub type Builder { code: List<Op>, routines: List<Routine>, error_names: List<Text> }

pub fn Builder.new() -> Builder {
  Builder { code: [], routines: [], error_names: bytecode.built_in_errors }
}

pub fn Builder.error_kind(edit self, name: Str) -> ErrorKind {
  @error_names.push(name)
  bytecode.error_kind(u32(@error_names.size - 1))
}

// Adds a function, whose instructions `write` appends to the Body that it's given.
pub fn Builder.function<E>(
  edit self,
  name: Str,
  parameters: [Str],
  write: fn(edit Body) fails E | BuildError,
) -> Function fails E | BuildError {
  number = u32(@routines.size)
  var body = Body.new(number, name, parameters, @error_names.size)
  write(edit body)

  entry = u32(@code.size)
  @code.append(body.assemble(entry))
  @routines.push(Routine {
    name,
    entry,
    parameter_count: parameters.size,
    register_names: body.register_names,
  })

  Function { number }
}

// Returns a program that starts by calling `main`.
pub fn Builder.build(self, main: Function) -> Program fails BuildError {
  if main.number >= @routines.size { fail BuildError.foreign_handle("the program") }
  Program { code: @code, routines: @routines, error_names: @error_names, main: main.number }
}
