# restarts

When record nine million of an overnight report is malformed, nobody wants to start over. This Stet
package is a bytecode machine whose errors wait for repair, so that such a job can carry on.

A job declares *restarts*, which are named ways to recover, such as skipping a record. At an error,
its *handlers* run on top of the failing frame, and each chooses a restart or declines. If all
decline, the job pauses with its stack intact and lists its options for an operator. It can be saved
while it waits, and carry on in another process.

## Running a job

In a Stet project, run `stet add PATH_TO_THIS_FOLDER bank/restarts`. Put this example in
src/main.stet, and run `stet build` and then `tmp/main`.

It builds a job that adds up ten million records. A handler skips the blank one, and the malformed
one pauses the job until it's given the value 500. Every value in a job is a 64-bit integer. Records
and files stay with the *host*, which is the program that runs the job.

```stet
import bank/restarts { Builder, Job }

fn main() {
  var builder = Builder()
  malformed = builder.error_kind("malformed record")
  blank = builder.error_kind("blank record")
  skip = builder.restart("skip")
  use_value = builder.restart("use value", takes_value: true)
  (skipped, supplied) = (builder.global("skipped"), builder.global("supplied"))
  read_amount = builder.host_function("read amount", 1)

  // A handler declines by returning.
  skip_it = builder.handler("skip_it", [], (edit f, _) => f.choose_if_offered(skip))

  add_up = builder.function("add_up", ["count"], (edit f) => {
    (number, amount, total) = (f.register("number"), f.register("amount"), f.register("total"))
    f.with_handler(skip_it, errors: [blank], (edit night) => {
      night.repeat_while(number, :less, night.parameter(0), (edit pass) => {
        pass.compute(number, number, :add, 1)

        // A restart that's chosen adds 1 to its counter, and continues after its block.
        pass.with_restart(skip, counter: skipped, (edit record) => {
          record.with_restart(use_value, into: amount, counter: supplied, (edit reading) => {
            reading.call_host(amount, read_amount, [number])
          })

          record.compute(total, total, :add, amount)
        })
      })
    })

    f.return_value(total)
  })

  var job = Job(builder.build(add_up), [10_000_000])
  loop {
    // This closure answers the job's host calls.
    outcome = job.run((_, arguments) => match arguments[0] {
      12 => :error(blank, 12)
      9_000_000 => :error(malformed, 9_000_000)
      else => :value(1)
    })

    match outcome {
      :finished(total) => {
        Console.print("Skipped {job.global(skipped)}, and supplied {job.global(supplied)}.")
        return Console.print("The total is {total}.")
      }
      :paused(pause) => {
        Console.print("{pause}")

        // These bytes could wait in a file, for another process that builds the same program.
        save = job.save(note: "feed 7")
        restored = Job.restore(builder.build(add_up), save)
        Console.print("Carrying on with {restored.note.utf8_lossy()}.")
        job = restored.job

        job.choose(pause.option(use_value) else panic("it's declared above"), 500)
      }
    }
  }
}
```
```text
Paused by malformed record (9000000)
  in add_up(count = 10000000, number = 9000000, amount = 1, total = 8999998)
  with skipped = 1
  with supplied = 0
Options:
  1. use value <value>, in add_up
  2. skip, in add_up
Carrying on with feed 7.
Skipped 1, and supplied 1.
The total is 10000498.
```

To be the operator yourself, run `stet build demo/main.stet -o tmp/demo` in this folder. Then run
`tmp/demo`, and answer `1 4200`, `2` or `3`. If you run `tmp/demo 10000000 tmp/night`, it saves to
that file before it asks, and the same command later carries on from there. An amount that causes a
second pause replaces the save, and can't be taken back.

## Before you write your own

- A restart continues after its block, or at the label that you give as `resume_at`, as for a retry.
  **A restart undoes nothing,** so a retry repeats any store or host call between its label and the
  error.
- **A restored job makes again any host calls that came after its save.** A host that posts payments
  has to see that they aren't posted twice.
- Options are listed innermost first, and two of one name in one function print alike.
- Saves are neither secret nor signed, so keep them where only the host can read and write.
- Use a handle, such as a restart or an error kind, only with the builder that made it.
- Declaring restarts and handlers adds no instructions, and long loops are compiled as they run. But
  a recursion with an error at each level takes quadratic time, even with one handler in main that
  always repairs it. That's about 4 s at 100,000 levels.

[docs/guide.md](docs/guide.md) has all the calls, and the details of conditions, counters, failing
hosts and saves. [docs/speed.md](docs/speed.md) has timings and the worst cases, and
[docs/demo.md](docs/demo.md) says how the demo locks its file and follows links.

## What's proved

reference.stet says what each instruction does, and the proofs take that as the meaning of a job.
These hold whether or not its loops are compiled. `stet prove --list-claims` has the exact claims.

- **A run does just what the reference says.** Compiling a loop or slicing a run changes no host
  call, frame, value or count of instructions, and a failure never leaves a job in mid-instruction.
- **No work is lost to an error.** Only a return or a chosen restart discards a frame. A choice
  discards just the frames above its restart, and changes no register but the one for its value. It
  adds 1 to its counter, if that's below the largest Int, and changes no other global.
- **Handlers are asked from the innermost outward,** and the job pauses exactly when there's none
  left. No handler is asked while it's running, so none receives an error that it raised.
- **Just the restarts that are active and whose conditions pass are offered.** A pause shows the
  job as it is, and still has every restart that a handler which failed could choose.
- **An operator's choice is accepted exactly if it's one of those,** has this pause's number and
  fingerprint, and has a value just when it needs one. A refused choice changes nothing. A job
  doesn't reuse a number for 2^64 pauses, unless it goes back to an older save.
- **A save restores to the same job and note,** with the same program. Its bytes don't depend on
  compiled loops or on calls that have ended. Whatever bytes `restore` is given, it comes to an end,
  and any job that it returns fits its program and its `max_depth`, and keeps all these rules.
- **`Job` and its methods can't panic,** whatever the host replies and however long a run is. But a
  caller panics if it passes `Job` a `max_depth` outside 1 to 2^32. `stet add` still lists unproved
  guards, since it doesn't count what claims rule out.
- **Declaring a restart or a handler adds no instructions,** and covers just its own block.

Three things are checked at run time, and it's proved that passing is enough. `build` verifies each
program, and would panic if the builder had written a bad one. `restore` inspects each save.
Compiled code is audited before it runs, and the job stays in the interpreter if that fails.

The proofs are about calls that return, and don't cover running out of memory. They were checked for
a host that may give any reply or fail at any call, and for the hosts in this package's programs.

## What's only tested

Tests check each of these, and no proof covers them.

- The reference is what SPEC.md means, and the builder turns its calls into the right instructions,
  labels and tables. Thousands of random jobs have to match a plain model that shares no code with
  either, while they're sliced, compiled, saved and restored.
- The builder refuses mistakes, such as a handle that's out of range. `Job` takes the right number
  of arguments and keeps the program that it's given, and `Job.global` returns the right value.
- A host's failure, or a reply with an unknown error kind, comes out of `run` at once and leaves the
  job just before that very call. No other reply is refused. The proofs know of the host's calls
  from a log of those that it answered, so it's also only tested that nothing else calls it.
- Long loops do get compiled and pass their audit, even after a restore or with a host that fails
  now and then, and compiling and running them comes to an end.
- An offer's fingerprint tells its pause from one that shows other errors, calls or values.
- A damaged save, another format and another program are each refused for the right reason. Saves
  keep their bytes, and restoring takes time in proportion to its input.
- A pause and each message print as they should, and `Pause.option` and an offer's `function` are
  right.
- The demo gives the right totals, and its runs keep out of each other's files.

`stet test --scripts` runs the tests, with the example above and the largest jobs. One script checks
that a failing host doesn't double a job's time. Otherwise speed and memory are only measured, with
the programs in bench/. After a change to the code or its claims, also run `sh slow/importer.sh`,
which releases the example from a new project.
