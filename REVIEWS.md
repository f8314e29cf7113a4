# Reviews

## 2027-01-08, at 86063e8

No bug was found in the package, and one small one in the demo.

### Bug: given a link to its save, the demo removes the link and leaves the save

```sh
mkdir vol
tmp/demo 1000 vol/night < /dev/null   # saves, and stops at the question
ln -s vol/night link
echo 2 | tmp/demo 1000 link
```

README.md says that the demo carries on from the file and removes it after the total, so vol/night
should be gone. The demo printed the total and gave no warning, but it removed `link` and left
vol/night. The finished job's save is then taken for one that's still waiting:
`tmp/demo 2000 vol/night` won't start, because "the save is for another count of records".

### For the owner to decide

Each of these was seen, and may be deliberate. README.md or NOTES.md already names the first four.

1. **Another builder's handle is taken for whatever has its number.** With another builder's
   "skipped" as its counter, a skip added 1 to this job's "total", and left its "skipped" at 0.
   Should building fail?
2. **Jobs have no ids.** A job accepted an offer from a different program whose pause looked the
   same. So did a copy restored from its save, after the job itself had used that offer. Should one
   answer from an operator be able to release two copies of a job?
3. **Saves aren't signed.** Of 840 altered saves with a fresh CRC, 20 ran to a different total with
   no warning. Is it enough to tell hosts to guard their files?
4. **A counter at 2^63 - 1 misses a choice,** though the ticket says that every one is counted. This
   is the open question in NOTES.md.
5. **`run_for` takes 0 to 2^56 instructions.** A host that passes the largest Int to mean "no
   limit", or a budget that has gone to -1, panics at the call and loses its job. Should it accept
   any Int?
6. **In the demo, a huge amount can't be taken back.** After `1 9223372036854775807`, the job pauses
   at an overflow and replaces its save. The only option is then the total so far, so the last tenth
   of the records can't be added without starting over. Should "skip the record" be offered there?
7. **The demo doesn't lock its file.** While `tmp/demo 1000 s` waited, a second run finished the
   same save with another answer, and `tmp/demo 2000 s` then saved there. The first run, once
   answered, removed that other job's save. Should a second run be refused?

### What was tried

- From a project that imports the package, 600 random looping jobs against a new model, written in
  another language. They had handlers that fail or set up their own, conditions, shared counters,
  retries, jumps into and out of blocks, 256 registers, 255 arguments, extreme Ints and a host that
  fails. Each ran for up to about a million instructions, in uneven slices and with restores. Every
  host call, global, pause and option matched.
- 3,000 such jobs for up to 30 million instructions each. None hung or panicked.
- Loops that are hard to compile, with up to 1,000 branches, 250 moved registers or 900 counters,
  and one with a full counter. The worst took about 1.5 times as long as in the interpreter.
- 100,000 functions, 900 nested restarts, a save of 100,000 frames of 256 registers, and half a
  million pauses. Each took under a second.
- The demo's totals for each option, on 0 to ten million records, and odd answers and file names.
  Its save was cut at every length, doubled, and altered at each byte after its mark with a fresh
  CRC. Nothing panicked.

## 2027-01-08, a second review, at 92e02b6

Two small bugs were found in the package. Neither loses a job's work.

### Bug: a job whose host fails now and then never gets its loop compiled

Run bench/overnight.stet's report on 50 million records, with none blank or malformed. The host
fails once at every 10,000th record, as one might while it waits for its next batch, and the caller
just calls `run` again.

README.md says that loops are compiled after about half a million instructions, and this isn't one
of the jobs that it says gain nothing. So it should take about 0.45 s, as it does with no failures.
It took 3.1 s in each of three runs, which is the interpreter's time. With only the first of those
4,999 failures left out, it took 0.46 s. On 500 million records, those two took 33 s and 4.9 s. The
totals were the same.

It's as slow in slices of a million instructions, and on the bench's good feed with a failure at
every 100th record. In a test, a plain loop with such a host still had no compiled code after five
million records.

### Bug: another builder's error kind is accepted as an operand, though it's out of range

Take `theirs`, the sixth error kind of another builder, and use it in one that has declared only one:

```stet
handler = builder.handler("handler", [], (edit f, error) => {
  f.when(error.kind, :unequal, theirs, (edit other) => other.choose_if_offered(skip))
})
```

README.md says that another builder's ErrorKind is caught when it's out of range, and "Building then
fails". So this should fail with `foreign_handle`, as `raise` and `errors` do for the same kind. It
built and ran with no warning. No error can equal that kind, so this handler skips whatever it's
asked about, and with `:equal` it declines. `set`, `compute`, `jump_if` and `repeat_while` accept it
too.

### For the owner to decide

Each of these was seen, and may be deliberate. README.md or NOTES.md already names the first three.

1. **A restart undoes nothing.** A job added a fee of 250 to a global before it read each of three
   records, and the second was malformed. After "skip" the fees were 750, for two records, and after
   "retry" they were 1,000, for three. Only NOTES.md says so plainly, and README.md warns of
   repeated work just for saves. Should it warn beside `resume_at` too?
2. **A deep recursion with an error at each level takes quadratic time,** even with just one
   handler, in main, whose restart is always on offer. It took 0.04 s at 10,000 levels, 4 s at
   100,000 and 36 s at 300,000. README.md gives the rule, but a much less likely example. Is that
   acceptable for a host that raises `max_depth`?
3. **Compiled loops can be five times slower than the interpreter,** where README.md's worst case is
   twice. The report was given 300 more globals and 20 million records, and its host failed once at
   each record from the five-millionth on. It took 9.1 s, against 1.9 s in the interpreter alone.
4. **Two options can be printed alike.** With "skip" declared for a block and for one around it, the
   pause lists "1. skip, in add_up" and "2. skip, in add_up", though they skip different amounts of
   work. The page doesn't say that the innermost is first. Should it tell them apart?

### What was tried

- A project that imports the package, in a development build, a plain one and a release. Its hosts
  read files, slept, ran another job, and failed with types named like the package's own. Ten copies
  of a job, taken after failed runs, were finished in tasks at the same time. Every total was right.
  slow/importer.sh and the package's own release pass.
- Another builder's out-of-range handle, in 18 places where a Body takes one. The five above were
  accepted.
- Times against a build that only interprets, for hosts that fail, frequent pauses, 1,000 loops in
  a row, switches of up to 1,024 cases, moving windows, and endless jumps and retries. Apart from
  the cases above, none took over 1.2 times as long, in single runs.
- Five million saves with runs of bytes changed, added or removed, and a fresh CRC. The 31,483 that
  were accepted ran, and were saved and restored again. Nothing panicked, and it all took 14 MB.
- A save as another's note, a note of over 4 GiB, a `max_depth` of 2^32, 4,000 handlers that fail in
  turn, and an old offer after going back to an earlier save, which a different pause refused.
- The demo with signals, closed or full streams, a limit on file size, a line that's too long, names
  that aren't UTF-8, a folder or a dangling link as its file, and its own output as its input.
