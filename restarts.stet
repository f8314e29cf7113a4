// A bytecode machine whose errors wait for repair. Put a job together with a Builder, and run it as
// a Job. README.md has an example.

pub module

import ./body
import ./builder
import ./bytecode
import ./job

// Building a job.
pub type Builder = builder.Builder
pub type Body = body.Body
pub type BuildError = body.BuildError
pub type Program = bytecode.Program
pub type Function = builder.Function
pub type Register = body.Register
pub type Label = body.Label
pub type Operator = body.Operator
pub type Comparison = bytecode.Comparison
pub type ErrorKind = bytecode.ErrorKind

// Running one.
pub type Job = job.Job
pub type Outcome = job.Outcome
pub type Pause = job.Pause
pub type ErrorReport = job.ErrorReport
pub type WrongArgumentCount = job.WrongArgumentCount

// The errors that the machine raises by itself. Their detail is the left side of the arithmetic.
pub const overflow: ErrorKind = bytecode.overflow
pub const division_by_zero: ErrorKind = bytecode.division_by_zero
