# restarts

A bytecode machine whose errors wait for repair. A job declares *restarts*, which are named ways to
recover. At an error, *handlers* run on top of the failing frame, and each chooses a restart or
declines. If all decline, the job pauses with its stack intact and lists its options for an
operator. It can be saved while it waits, and carry on in another process.

Add it to a Stet project with `stet add PATH_TO_THIS_FOLDER bank/restarts`.

```stet
import bank/restarts { Builder, Job }

fn main() {
  var builder = Builder()
  malformed = builder.error_kind("malformed record")
  blank = builder.error_kind("blank record")
  skip = builder.restart("skip")
  use_value = builder.restart("use value", takes_value: true)
  (skipped, supplied) = (builder.global("skipped"), builder.global("supplied"))
  read_amount = builder.host_function("read amount", 1)

  // A handler declines by returning.
  skip_it = builder.handler("skip_it", [], (edit f, _) => f.choose_if_offered(skip))

  add_up = builder.function("add_up", ["count"], (edit f) => {
    (number, amount, total) = (f.register("number"), f.register("amount"), f.register("total"))
    f.with_handler(skip_it, errors: [blank], (edit night) => {
      night.repeat_while(number, :less, night.parameter(0), (edit pass) => {
        pass.compute(number, number, :add, 1)

        // A restart that's chosen adds 1 to its counter, and continues after its block.
        pass.with_restart(skip, counter: skipped, (edit record) => {
          record.with_restart(use_value, into: amount, counter: supplied, (edit reading) => {
            reading.call_host(amount, read_amount, [number])
          })

          record.compute(total, total, :add, amount)
        })
      })
    })

    f.return_value(total)
  })

  var job = Job(builder.build(add_up), [10_000_000])
  loop {
    // This closure answers the job's host calls.
    outcome = job.run((_, arguments) => match arguments[0] {
      12 => :error(blank, 12)
      9_000_000 => :error(malformed, 9_000_000)
      else => :value(1)
    })

    match outcome {
      :finished(total) => {
        Console.print("Skipped {job.global(skipped)}, and supplied {job.global(supplied)}.")
        return Console.print("The total is {total}.")
      }
      :paused(pause) => {
        Console.print("{pause}")

        // These bytes could wait in a file, for another process that builds the same program.
        save = job.save(note: "feed 7")
        restored = Job.restore(builder.build(add_up), save)
        Console.print("Carrying on with {restored.note.utf8_lossy()}.")
        job = restored.job

        job.choose(pause.option(use_value) else panic("it's declared above"), 500)
      }
    }
  }
}
```
```text
Paused by malformed record (9000000)
  in add_up(count = 10000000, number = 9000000, amount = 1, total = 8999998)
  with skipped = 1
  with supplied = 0
Options:
  1. use value <value>, in add_up
  2. skip, in add_up
Carrying on with feed 7.
Skipped 1, and supplied 1.
The total is 10000498.
```

demo/main.stet is a longer report that asks you what to do. Build it with
`stet build demo/main.stet -o tmp/demo`, run `tmp/demo`, and answer `1 4200`, `2` or `3`.
`tmp/demo 10000000 tmp/night` also saves to that file before it asks. If it's stopped there, the
same command carries on from the file, and removes it after the total. It exits with 1 if the file
can't be read, is refused or is for another count of records.

A file belongs to one run until that ends or is killed. Any other run that's given it says that it's
in use, and exits with 1. For this the demo locks an empty file beside the save, such as
`tmp/.night.demo-lock`, and leaves it there. Only delete that while no run is using the save. A run
that can't make or lock it still does its job, but says that it can't save, and changes no save.

A symbolic link stands for the file that it leads to when the run starts, whether or not that exists
yet. That's the file that's read, saved, removed and in use, and the link stays.

## What's in it

Every value is a 64-bit integer, and a function has up to 256 registers. Records, files and
everything else stay with the host, which is the program that runs the job.

| On | Calls |
|-|-|
| `Builder` | `function` (or `declare` and then `define`, for recursion), `handler`, `restart`, `error_kind`, `host_function`, `global`, `build` |
| `Body`, for values | `register`, `parameter`, `set`, `compute`, `load`, `store` |
| `Body`, for control | `call`, `call_host`, `return_value`, `when`, `repeat_while`, `label`, `place`, `jump`, `jump_if` |
| `Body`, for errors | `raise`, `with_restart`, `with_handler`, `choose_if_offered` |
| `Job` | `run`, `run_for` (a number of instructions), `choose`, `global`, `max_depth`, `save`, `restore` |
| `Pause` | `error`, `options`, `option(restart)`, `frames`, `globals`, `while_handling` |

`run_for` takes any Int. A negative one does what 0 does: nothing runs, and a job that has paused or
finished says so. One above 2^56 is taken as 2^56.

`with_restart` also takes `resume_at`, a label to continue from, as for a retry. Its conditions are
`errors`, the kinds that it's for, and `only_if`, a list of comparisons such as
`Condition(:global(skipped), :less, :constant(100))`.

A declaration's `counter` is optional, and is an ordinary global: the job can load and store it,
conditions can read it, pauses show it, and several declarations can share it. It goes up by 1 each
time that a handler or an operator takes that very declaration. That's part of the choice, so it
shows at once and takes no instruction. A refused choice counts nothing, and nor does a handler's
try for a restart that isn't offered. A counter that already holds the largest Int, 2^63 - 1, stays
there, and its restart still works.

If a handler fails and the job pauses, the operator can still repair the error that it was asked
about. A restart is offered if its conditions all pass for one and the same error, whose detail they
read: the one that paused the job, or one in `while_handling` at which the restart was active. It's
listed once, however many it passes for. A handler gets only those that pass for the error that it
was asked about.

The machine raises `overflow`, `division_by_zero` and `too_deep` itself, and they're handled like
any other error. `too_deep` is for a call past the job's `max_depth`, which is 10,000 unless you set
it.

If the host fails, `run` and `run_for` pass its failure on. If it replies with an error kind that
the program doesn't have, they fail with `ForeignErrorKind`, which has the kind and detail. Either
way no handler is asked, the job stays as it was just before that call, and the next run makes the
call again. A host that runs another job should catch that job's `ForeignErrorKind` and fail with a
type of its own, if its caller has to tell the two apart.

## Saving and restoring

`job.save(note)` returns bytes for the host to keep, since the package touches no files. It works at
any time between runs, and changes nothing in the job. The note is optional, and is any bytes of the
host's own, such as its place in a feed.

`Job.restore(program, save)` returns the `job` and the `note`. The program has to be built again by
the same calls. Restoring runs nothing and asks no handler again. The job keeps its `max_depth`, and
if it was paused, `run` shows that pause again and `choose` accepts its offers.

**Host calls that were made after the save are made again,** by every job that's restored from it.
A host that posts payments would post them twice. It should give each one a key, such as its
record's number, that the receiver accepts only once.

`restore` fails with a `RestoreError`, which can be printed for staff:

| Case | The save |
|-|-|
| `damaged` | is cut short, lengthened or changed, or never was a save |
| `unknown_format(number)` | is whole, but in a format that this version doesn't know. It knows format 1 |
| `other_program` | is whole, but its program differs in an instruction, constant, name, restart, condition, counter or handler, or in where it starts, even in code that hasn't run |

A save from before there were counters still restores with the program that made it.

## Limits

- Saves aren't secret. Anyone who has one can read the job's registers, its globals and the note.
- Nor are they signed. Damage and other programs are noticed by 64-bit hashes (CRC-64), which stop
  accidents but not a forger. A forged save is refused as `damaged` if its calls and handlers don't
  fit the program. But it can put the job at another instruction or pause, with any values, note,
  count of pauses and `max_depth`, even one at which a runaway recursion fills the memory. So keep
  saves where only the host can write.
- Jobs have no ids. An offer carries a fingerprint, which is a hash of the errors, calls and values
  that its pause shows, so two jobs that show the same ones accept each other's offers.
- Nor do builders, so use a handle, such as a Restart or an ErrorKind, only with the builder that
  made it. Handles are numbers, and another builder's is only caught when it's out of range.
  Building then fails, as does a run or `Job.global`. Otherwise it's taken for whatever has its
  number.

## Speed

Restarts and handlers compile to tables beside the code, which are only read once there's an error.

A job starts in the interpreter. After about half a million instructions, the machine watches where
it goes, and compiles the loops that it sees to a leaner bytecode (hot/). That has no calls, returns
or copies, and a handler's repair is one more path through the loop. For anything that it hasn't
seen, or a pause, it rebuilds the frames and lets the interpreter go on. A caller sees no
difference, even in the count of instructions for `run_for`. Each piece of compiled code is audited
once before it runs, and if it fails, the job stays in the interpreter.

These are the times for each record, on one machine. The first three are from bench/main.stet, where
a record takes a call and a host call. The last two are from bench/overnight.stet, a report on 50
million accounts, where it takes five calls and three host calls. That runs in about 0.5 MB.

| The job | Interpreted | With compiled loops |
|-|-|-|
| declares nothing | 20 ns | 6.5 ns |
| declares two restarts and a handler | 20 ns | 6.5 ns |
| fails on every record, and the handler repairs it | 70 ns | 12 ns |
| is the report, with one record in a thousand to repair | 110 ns | 14 ns |
| is the report, with every record to repair | 175 ns | 18 ns |

In the third job, a counter adds under 1 ns to each repair with compiled loops. Once it holds the
largest Int, those repairs are left to the interpreter.

A host that fails now and then costs little. With a failure at every 100th record, the report takes
up to a third longer (bench/failing_host.stet). If failures come more often than about every 100
instructions, plus one for each register and global, the job is left to the interpreter, which is
then about as fast.

Some jobs gain little or nothing: a recursion that has no loop, a loop with thousands of
instructions or over about a thousand frames, registers and globals, one whose branches can't be
predicted, and a job that's run in slices of under a few thousand instructions. In bench/shapes.stet
those take at most a tenth longer than in the interpreter alone, and up to 2 MB more memory. That
isn't a bound: a loop that moved 200 registers on each pass and had hundreds of branches took twice
as long in slices of 100,000, with 16 MB more, and one slice took 0.4 s.

For one instruction, only a few dozen kinds of error or tests of restarts' conditions are compiled.
The interpreter deals with any other cases, so a job that often meets those gains nothing either.

In the interpreter, finding a handler or a restart takes time in proportion to the number of frames
that are passed. So if a handler in every frame asks for a restart that isn't offered, one error
takes 0.2 s at 10,000 frames, and 20 s at 100,000.

Saving and restoring take time in proportion to the sizes of the save and the program, which is
hashed each time. The example's save has 111 bytes, and saving after every million instructions adds
about 1% to bench/overnight.stet. A million frames take 7 MB, and under 0.1 s to save or restore. A
restored job starts in the interpreter, and compiles its loops again as a new one does.

## What's proved

reference.stet says what each instruction does to a job, with its errors, handlers and restarts. It
never runs, and the proofs take it as the meaning of a program. These hold in the interpreter and in
compiled loops alike:

- `run` and `run_for` do what the reference says, from where the job was. `run_for` runs exactly the
  number of instructions that it's given, up to 2^56, unless the job pauses or ends, or the run
  fails. Even then the job is where the reference says, so a failure never leaves it in
  mid-instruction. Given 0 or less, it changes nothing and doesn't fail.
- By the reference, a job has only one course for a given series of replies from its host. So
  compiling changes no host call, frame, value or count, and neither does slicing a run.
- Only a return or a chosen restart discards a frame. Starting a handler or pausing changes no
  register of the frames under it and no global, and a handler that declines takes only its own
  registers with it.
- An error goes to the innermost handler for its kind, and then to the next one out as each
  declines. The job pauses exactly when there's none left.
- No handler is asked while it's running, so none receives an error that it raised.
- When a handler fails, the handlers that it set up are asked first, and then those outside it. Any
  that lie between it and the first error are skipped.
- A handler's choice takes the innermost declaration of that restart that was active at its error
  and whose conditions pass. If there's none, the handler just goes on.
- A Pause has exactly the restarts that were active at one of its errors and whose conditions pass
  for that one, once each and from the innermost outward. That includes every restart that a handler
  which failed could still choose. It has the job's errors, frames, registers and globals as they
  are.
- An operator's choice is accepted exactly if it's one of those restarts, has this pause's number
  and fingerprint, and has a value just when it needs one. Refusing a choice changes nothing, and
  nor does running a paused job.
- A job doesn't reuse a pause's number for 2^64 pauses, so a late choice is never taken for the next
  error. Going back to an older save does reuse them, and then only the fingerprint tells two pauses
  apart, which is only tested.
- A choice discards just the frames above the restart's, and changes no register but its value's.
- A choice that's taken, by a handler or an operator, adds exactly 1 to its declaration's counter,
  if it has one that's below the largest Int, and changes no other global. Nothing else changes a
  global, apart from the job's own stores.
- `Job`, `run`, `run_for` and `choose` can't panic, whatever the host replies, for any number of
  instructions, and even while a loop is being compiled. But a caller panics if it passes `Job` a
  `max_depth` outside 1 to 2^32.
- `Job.global` can't panic. It fails, with `ForeignGlobal`, exactly if the global is out of range.
- Any job's save is accepted with the same program. It gives back the note, and a job with the same
  frames, registers, globals, running handlers, error or result, limit on depth and count of pauses.
  So by the rules above, it goes on as the saved one would have.
- A save's bytes depend only on those things and the program, and so not on compiled loops or on
  calls that have ended.
- `save` and `restore` can't panic, and `restore` comes to an end, whatever bytes it's given. All of
  the above holds for any job that it returns.
- A restored job's stack fits its program and its limit on depth. The bottom frame is the main
  function's. Each other frame was called by the one under it, or is a handler for an error that the
  one under it could raise.

`stet add` still lists unproved guards, since it doesn't count what claims rule out.

Of the builder, it's proved that `with_restart` and `with_handler` add no instructions, and that
each lists its block after the inner ones, with just that block's instructions and the conditions
and counter that it was given. It's also proved that a restart's name always gives the same restart,
except that one that takes a value differs from one that doesn't.

### Where the proofs stop

They hold for calls that return, and don't cover running out of memory. That compiling a loop and
running it come to an end is only tested.

Those about a running job were checked for a host that may give any reply or fail at any call
(proofs/hosts.stet), and for the hosts in this package's programs. They know of the host's calls
from a log that `interpreter.ask_host` keeps, which leaves out those that failed or whose reply was
refused. That nothing else calls the host is only tested.

## What's checked at run time

The proofs above rely on three checks, and it's proved that passing them is enough.

- `build` verifies each program (verifier.stet): every register, address and handle is in range, no
  jump or restart leaves its function, and inner blocks are listed first. It would panic if the
  builder had got that wrong, which is before any job starts.
- Each time that loops are compiled, the code is audited against the steps that were recorded
  (hot/audit.stet). The record, the audit and the kernel that runs the code are proved, and so is
  the quotient by a constant. The compiler between them is only proved not to panic. So the order of
  its moves, its runs of ops and its counts are checked on every compilation, and a mistake there
  can't give a wrong answer.
- `restore` inspects the job in each save (inspection.stet). It's also proved that a real one
  passes.

The builder's indexes are checked as it runs.

## What's only tested

- That the builder turns each call into the right instructions, puts labels and a restart's
  `resume_at` in the right places, and keeps each function's tables in the program.
- That it refuses another function's register or label, any other handle that's out of range, even
  an error kind that's used as a value, and a block whose writer failed.
- That a host's failure or a `ForeignErrorKind` comes out of `run` at once, with no retry, and
  leaves the job just before that very call. And that no other reply is refused.
- That `Job` accepts the right number of arguments and keeps the program that it's given, and that
  `Job.global` returns that global's value. A Pause's globals are proved.
- That the reference is what the spec means.
- That compiled code passes its audit, and that long loops do get compiled, even if the host fails
  now and then. And that they're left to the interpreter if it fails all the time.
- That an offer is refused by another job that shows different errors, calls or values.
- That a damaged save, another format and another program are each refused for the right reason, and
  that format 1 keeps its bytes. That includes a program that differs only in a counter, and a save
  from before there were any.
- That restoring takes time in proportion to its input, on a million frames and on 100,000 running
  handlers, and that a restored job's loops are compiled again. Its memory was measured by hand.
- An Offer's `function`, `Pause.option`, and how a Pause is printed.
- That runs of the demo keep out of each other's files, however they overlap and through any links.

Thousands of random jobs, with every kind of instruction, are compared with a plain model that
shares no code with the machine or its builder. They have to match on every host call, pause and
register that can be seen, and in their count of instructions. So do random looping jobs with their
loops compiled, in which handlers set up handlers and restarts of their own, and the host also
raises the machine's kinds of error. Those are run in the interpreter alone as well, in slices of
random sizes, and every frame, register and global has to match after each slice. All these hosts
sometimes fail, or reply with another builder's error kind. Random jobs also have to match the model
when they're saved and restored between slices. Thousands of their saves are forged, and those that
are accepted have to run the same with compiled loops as without.

Scripts run the report's 50 million records on both feeds, the demo's ten million, and an error a
million calls deep, each with and without saves. Another adds the package to a new project, and
builds and runs the example above. `sh slow/importer.sh` releases it there. That takes over a
minute, so it's run by hand, after any change to the code or its claims. One script checks that a
failing host doesn't double a job's time. Otherwise a job's speed is only measured, by the programs
in bench/.
