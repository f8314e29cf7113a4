# Speed

Restarts and handlers compile to tables beside the code, which are only read once there's an error.

A job starts in the interpreter. After about half a million instructions, the machine watches where
it goes, and compiles the loops that it sees to a leaner bytecode (hot/). That has no calls, returns
or copies, and a handler's repair is one more path through the loop. For anything that it hasn't
seen, or a pause, it rebuilds the frames and lets the interpreter go on. A caller sees no
difference, even in the count of instructions for `run_for`. Each piece of compiled code is audited
once before it runs, and if it fails, the job stays in the interpreter.

These are the times for each record, on one machine. The first three are from bench/main.stet, where
a record takes a call and a host call. The last two are from bench/overnight.stet, a report on 50
million accounts, where it takes five calls and three host calls. That runs in about 0.5 MB.

| The job | Interpreted | With compiled loops |
|-|-|-|
| declares nothing | 20 ns | 6.5 ns |
| declares two restarts and a handler | 20 ns | 6.5 ns |
| fails on every record, and the handler repairs it | 70 ns | 12 ns |
| is the report, with one record in a thousand to repair | 110 ns | 14 ns |
| is the report, with every record to repair | 175 ns | 18 ns |

In the third job, a counter adds under 1 ns to each repair with compiled loops. Once it holds the
largest Int, those repairs are left to the interpreter.

A host that fails now and then costs little. With a failure at every 100th record, the report takes
up to a third longer (bench/failing_host.stet). If failures come more often than about every 100
instructions, plus one for each register and global, the job is left to the interpreter, which is
then about as fast.

## The worst cases

Some jobs gain little or nothing: a recursion that has no loop, a loop with thousands of
instructions or over about a thousand frames, registers and globals, one whose branches can't be
predicted, and a job that's run in slices of under a few thousand instructions. In bench/shapes.stet
those take at most a tenth longer than in the interpreter alone, and up to 2 MB more memory. That
isn't a bound: a loop that moved 200 registers on each pass and had hundreds of branches took twice
as long in slices of 100,000, with 16 MB more, and one slice took 0.4 s.

For one instruction, only a few dozen kinds of error or tests of restarts' conditions are compiled.
The interpreter deals with any other cases, so a job that often meets those gains nothing either.

In the interpreter, finding a handler or a restart takes time in proportion to the number of frames
that are passed. So a recursion with an error at each level takes quadratic time, even with one
handler in main that always repairs it: about 4 s at 100,000 levels. And if a handler in every frame
asks for a restart that isn't offered, one error takes 0.2 s at 10,000 frames, and 20 s at 100,000.

## Saves

Saving and restoring take time in proportion to the sizes of the save and the program, which is
hashed each time. README.md's save has 111 bytes, and saving after every million instructions adds
about 1% to bench/overnight.stet. A million frames take 7 MB, and under 0.1 s to save or restore. A
restored job starts in the interpreter, and compiles its loops again as a new one does.
