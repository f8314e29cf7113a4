// A bytecode machine whose errors wait for repair. Put a job together with a Builder, and run it as
// a Job. README.md has an example.

pub module

import ./body
import ./builder
import ./bytecode
import ./envelope
import ./interpreter
import ./job
import ./report

// Building a job.
pub type Builder = builder.Builder
pub type Body = body.Body
pub type BuildError = body.BuildError
pub type Program = bytecode.VerifiedProgram
pub type Function = bytecode.Function
pub type Handler = bytecode.Handler
pub type ErrorRegisters = builder.ErrorRegisters
pub type HostFunction = bytecode.HostFunction
pub type Global = bytecode.Global
pub type Register = body.Register
pub type Label = body.Label
pub type Operator = bytecode.Operator
pub type Comparison = bytecode.Comparison
pub type Restart = bytecode.Restart
pub type Condition = body.Condition
pub type Term = body.Term
pub type ErrorKind = bytecode.ErrorKind

// Running one.
pub type Job = job.Job
pub type Depth = job.Depth
pub type Reply = interpreter.Reply
pub type ForeignErrorKind = interpreter.ForeignErrorKind
pub type ForeignGlobal = job.ForeignGlobal
pub type Outcome = job.Outcome
pub type Pause = report.Pause
pub type Offer = report.Offer
pub type Refusal = job.Refusal
pub type ErrorReport = report.ErrorReport
pub type FrameReport = report.FrameReport
pub type WrongArgumentCount = job.WrongArgumentCount

// Carrying on from a save.
pub type Restored = job.Restored
pub type RestoreError = envelope.RestoreError

// The errors that the machine raises by itself. Their detail is the left side of the arithmetic.
pub const overflow: ErrorKind = bytecode.overflow
pub const division_by_zero: ErrorKind = bytecode.division_by_zero

// Raised by a call that would go past the job's `max_depth`, which is its detail.
pub const too_deep: ErrorKind = bytecode.too_deep
