# Building, running and saving a job

This goes on from the example in [README.md](../README.md).

## The calls

There's no source language. A job is put together by calling a builder, and is made of functions
that call each other. Each has up to 256 registers.

| On | Calls |
|-|-|
| `Builder` | `function` (or `declare` and then `define`, for recursion), `handler`, `restart`, `error_kind`, `host_function`, `global`, `build` |
| `Body`, for values | `register`, `parameter`, `set`, `compute`, `load`, `store` |
| `Body`, for control | `call`, `call_host`, `return_value`, `when`, `repeat_while`, `label`, `place`, `jump`, `jump_if` |
| `Body`, for errors | `raise`, `with_restart`, `with_handler`, `choose_if_offered` |
| `Job` | `run`, `run_for` (a number of instructions), `choose`, `global`, `max_depth`, `save`, `restore` |
| `Pause` | `error`, `options`, `option(restart)`, `frames`, `globals`, `while_handling` |

## Restarts

`with_restart` also takes `resume_at`, a label to continue from, as for a retry. A restart undoes
nothing, so a retry repeats any store or host call between its label and the error.

A restart's conditions are `errors`, the kinds that it's for, and `only_if`, a list of comparisons
such as `Condition(:global(skipped), :less, :constant(100))`.

A declaration's `counter` is optional, and is an ordinary global: the job can load and store it,
conditions can read it, pauses show it, and several declarations can share it. It goes up by 1 each
time that a handler or an operator takes that very declaration. That's part of the choice, so it
shows at once and takes no instruction. A refused choice counts nothing, and nor does a handler's
try for a restart that isn't offered. A counter that already holds the largest Int, 2^63 - 1, stays
there, and its restart still works.

## Handlers and errors

If several declarations of a restart are offered, a handler gets the innermost, and an operator can
choose any of them. If none is offered, `choose_if_offered` does nothing, and the handler goes on.

A handler's own error goes first to the handlers that it set up, and then to those outside it. Any
that lie between it and the first error are skipped.

If a handler fails and the job pauses, the operator can still repair the error that it was asked
about. A restart is offered if its conditions all pass for one and the same error, whose detail they
read: the one that paused the job, or one in `while_handling` at which the restart was active. It's
listed once, however many it passes for. A handler gets only those that pass for the error that it
was asked about.

The machine raises `overflow`, `division_by_zero` and `too_deep` itself, and they're handled like
any other error. `too_deep` is for a call past the job's `max_depth`, which is 10,000 unless you set
it.

## Running

`run_for` takes any Int. A negative one does what 0 does: nothing runs, and a job that has paused or
finished says so. One above 2^56 is taken as 2^56.

If the host fails, `run` and `run_for` pass its failure on. If it replies with an error kind that
the program doesn't have, they fail with `ForeignErrorKind`, which has the kind and detail. Either
way no handler is asked, the job stays as it was just before that call, and the next run makes the
call again. A host that runs another job should catch that job's `ForeignErrorKind` and fail with a
type of its own, if its caller has to tell the two apart.

## Saving and restoring

`job.save(note)` returns bytes for the host to keep, since the package touches no files. It works at
any time between runs, and changes nothing in the job. The note is optional, and is any bytes of the
host's own, such as its place in a feed.

`Job.restore(program, save)` returns the `job` and the `note`. The program has to be built again by
the same calls. Restoring runs nothing and asks no handler again. The job keeps its `max_depth`, and
if it was paused, `run` shows that pause again and `choose` accepts its offers.

**Host calls that were made after the save are made again,** by every job that's restored from it.
A host that posts payments would post them twice. It should give each one a key, such as its
record's number, that the receiver accepts only once.

`restore` fails with a `RestoreError`, which can be printed for staff:

| Case | The save |
|-|-|
| `damaged` | is cut short, lengthened or changed, or never was a save |
| `unknown_format(number)` | is whole, but in a format that this version doesn't know. It knows format 1 |
| `other_program` | is whole, but its program differs in an instruction, constant, name, restart, condition, counter or handler, or in where it starts, even in code that hasn't run |

A save from before there were counters still restores with the program that made it.

## Limits

- Saves aren't secret. Anyone who has one can read the job's registers, its globals and the note.
- Nor are they signed. Damage and other programs are noticed by 64-bit hashes (CRC-64), which stop
  accidents but not a forger. A forged save is refused as `damaged` if its calls and handlers don't
  fit the program. But it can put the job at another instruction or pause, with any values, note,
  count of pauses and `max_depth`, even one at which a runaway recursion fills the memory. So keep
  saves where only the host can write.
- Jobs have no ids. An offer carries a fingerprint, which is a hash of the errors, calls and values
  that its pause shows, so two jobs that show the same ones accept each other's offers.
- Nor do builders, so use a handle, such as a Restart or an ErrorKind, only with the builder that
  made it. Handles are numbers, and another builder's is only caught when it's out of range.
  Building then fails, as does a run or `Job.global`. Otherwise it's taken for whatever has its
  number.
