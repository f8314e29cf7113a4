# restarts

A bytecode machine whose errors wait for repair. A job declares *restarts*, which are named ways to
recover. At an error, *handlers* run on top of the failing frame, and each chooses a restart or
declines. If all decline, the job pauses with its stack intact and lists its options for an operator.

Add it to a Stet project with `stet add PATH_TO_THIS_FOLDER bank/restarts`.

```stet
import bank/restarts { Builder, Job }

fn main() {
  var builder = Builder()
  malformed = builder.error_kind("malformed record")
  blank = builder.error_kind("blank record")
  skip = builder.restart("skip")
  use_value = builder.restart("use value", takes_value: true)
  read_amount = builder.host_function("read amount", 1)

  // A handler declines by returning.
  skip_it = builder.handler("skip_it", [], (edit f, _) => f.choose_if_offered(skip))

  add_up = builder.function("add_up", ["count"], (edit f) => {
    (number, amount, total) = (f.register("number"), f.register("amount"), f.register("total"))
    f.with_handler(skip_it, errors: [blank], (edit night) => {
      night.repeat_while(number, :less, night.parameter(0), (edit pass) => {
        pass.compute(number, number, :add, 1)

        // A restart that's chosen continues after its block.
        pass.with_restart(skip, (edit record) => {
          record.with_restart(use_value, into: amount, (edit reading) => {
            reading.call_host(amount, read_amount, [number])
          })

          record.compute(total, total, :add, amount)
        })
      })
    })

    f.return_value(total)
  })

  var job = Job(builder.build(add_up), [10_000_000])
  loop {
    // This closure answers the job's host calls.
    outcome = job.run((_, arguments) => match arguments[0] {
      12 => :error(blank, 12)
      9_000_000 => :error(malformed, 9_000_000)
      else => :value(1)
    })

    match outcome {
      :finished(total) => return Console.print("The total is {total}.")
      :paused(pause) => {
        Console.print("{pause}")
        job.choose(pause.option(use_value) else panic("it's declared above"), 500)
      }
    }
  }
}
```
```text
Paused by malformed record (9000000)
  in add_up(count = 10000000, number = 9000000, amount = 1, total = 8999998)
Options:
  1. use value <value>, in add_up
  2. skip, in add_up
The total is 10000498.
```

demo/main.stet is a longer report that asks you what to do. Build it with
`stet build demo/main.stet -o tmp/demo`, run `tmp/demo`, and answer `1 4200`, `2` or `3`.

## What's in it

Every value is a 64-bit integer, and a function has up to 256 registers. Records, files and
everything else stay with the host, which is the program that runs the job.

| On | Calls |
|-|-|
| `Builder` | `function` (or `declare` and then `define`, for recursion), `handler`, `restart`, `error_kind`, `host_function`, `global`, `build` |
| `Body`, for values | `register`, `parameter`, `set`, `compute`, `load`, `store` |
| `Body`, for control | `call`, `call_host`, `return_value`, `when`, `repeat_while`, `label`, `place`, `jump`, `jump_if` |
| `Body`, for errors | `raise`, `with_restart`, `with_handler`, `choose_if_offered` |
| `Job` | `run`, `run_for` (a number of instructions), `choose`, `global` |
| `Pause` | `error`, `options`, `option(restart)`, `frames`, `globals`, `while_handling` |

`with_restart` also takes `resume_at`, a label to continue from, as for a retry. Its conditions are
`errors`, the kinds that it's for, and `only_if`, a list of comparisons such as
`Condition(:global(skipped), :less, :constant(100))`.

The machine raises `overflow`, `division_by_zero` and `too_deep` itself, and they're handled like any
other error. `too_deep` is for a call past the job's `max_depth`, which is 10,000 unless you set it.

## Speed

Restarts and handlers compile to tables beside the code, which are only read once there's an error.

A job starts in the interpreter. After about half a million instructions, the machine watches where
it goes, and compiles the loops that it sees to a leaner bytecode (hot/). That has no calls, returns
or copies, and a handler's repair is one more path through the loop. For anything that it hasn't
seen, or a pause, it rebuilds the frames and lets the interpreter go on. A caller sees no
difference, even in the count of instructions for `run_for`.

These are the times for each record, on one machine. The first three are from bench/main.stet, where
a record takes a call and a host call. The last two are from bench/overnight.stet, a report on 50
million accounts, where it takes five calls and three host calls. That runs in about 0.5 MB.

| The job | Interpreted | With compiled loops |
|-|-|-|
| declares nothing | 20 ns | 6.5 ns |
| declares two restarts and a handler | 20 ns | 6.5 ns |
| fails on every record, and the handler repairs it | 70 ns | 12 ns |
| is the report, with one record in a thousand to repair | 110 ns | 14 ns |
| is the report, with every record to repair | 175 ns | 18 ns |

Some jobs gain little or nothing: a recursion that has no loop, a loop with thousands of
instructions or over about a thousand frames, registers and globals, one whose branches can't be
predicted, and a job that's run in slices of under a few thousand instructions. In bench/shapes.stet
those take at most a tenth longer than in the interpreter alone, and up to 2 MB more memory.

In the interpreter, finding a handler or a restart takes time in proportion to the number of frames
that are passed.

## What's proved

These hold for calls that return, and take the builder's tables as given. Those about a running job
were checked with the hosts in this package's own programs.

They cover every pause and every operator's choice, and each error that the interpreter handles. In
a compiled loop, a handler's start and its choice repeat what these steps did earlier in the same
place. That the repetition is faithful is only tested.

- The search for options finds exactly the restarts that are active and whose conditions pass, from
  the innermost outward.
- An operator's choice is accepted exactly if it's one of those, is from this pause, and has a value
  just when it needs one. A refused choice changes nothing. A handler's choice is taken if it's
  one of those, and otherwise changes nothing.
- A choice discards just the frames above the restart's, and changes no register but its value's.
- Starting a handler or pausing keeps every frame, and every value up to the end of the failing
  frame's registers. While a handler runs, the frames under it stay in place.
- From where it starts, the search for a handler picks the innermost that may be asked, and the job
  pauses only if there's none.
- The interpreter never asks a handler while it's running, so it never receives an error that it
  raised. Nor does compiled code ever hand back a job in which one handler is running twice.

## What's only tested

- The builder's tables, and that it lists inner blocks first.
- What each instruction does. That includes that an error discards no frame before the search
  begins, that a frame's registers lie above its callers', and that a running handler leaves the
  registers under it alone.
- The code that joins the proved steps: that it knows which handler's frame is running and when that
  returns, starts the search at the failing frame, and moves on by one after each handler declines.
- That a Pause shows what the search found.
- That declaring restarts and handlers adds no instructions.

For those, thousands of random jobs are compared with a plain model, on every call, pause and
register that can be seen.

Compiled loops are only tested too. Random looping jobs are run both with them and in the
interpreter alone, in slices of random sizes. Their host calls and pauses have to match, and so does
every frame, register and global after each slice. Scripts run the report's 50 million records on
both feeds, the demo's ten million, and an error a million calls deep.

Indexes are checked at run time. Use a handle, such as a Restart or an ErrorKind, only with the
builder that made it. Handles are numbers, so another builder's is only caught when it's out of
range: building then fails, and a job panics.
