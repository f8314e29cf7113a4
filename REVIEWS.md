# Reviews

## 2027-01-08, at 86063e8

No bug was found in the package, and one small one in the demo.

### Bug: given a link to its save, the demo removes the link and leaves the save

```sh
mkdir vol
tmp/demo 1000 vol/night < /dev/null   # saves, and stops at the question
ln -s vol/night link
echo 2 | tmp/demo 1000 link
```

README.md says that the demo carries on from the file and removes it after the total, so vol/night
should be gone. The demo printed the total and gave no warning, but it removed `link` and left
vol/night. The finished job's save is then taken for one that's still waiting:
`tmp/demo 2000 vol/night` won't start, because "the save is for another count of records".

### For the owner to decide

Each of these was seen, and may be deliberate. README.md or NOTES.md already names the first four.

1. **Another builder's handle is taken for whatever has its number.** With another builder's
   "skipped" as its counter, a skip added 1 to this job's "total", and left its "skipped" at 0.
   Should building fail?
2. **Jobs have no ids.** A job accepted an offer from a different program whose pause looked the
   same. So did a copy restored from its save, after the job itself had used that offer. Should one
   answer from an operator be able to release two copies of a job?
3. **Saves aren't signed.** Of 840 altered saves with a fresh CRC, 20 ran to a different total with
   no warning. Is it enough to tell hosts to guard their files?
4. **A counter at 2^63 - 1 misses a choice,** though the ticket says that every one is counted. This
   is the open question in NOTES.md.
5. **`run_for` takes 0 to 2^56 instructions.** A host that passes the largest Int to mean "no
   limit", or a budget that has gone to -1, panics at the call and loses its job. Should it accept
   any Int?
6. **In the demo, a huge amount can't be taken back.** After `1 9223372036854775807`, the job pauses
   at an overflow and replaces its save. The only option is then the total so far, so the last tenth
   of the records can't be added without starting over. Should "skip the record" be offered there?
7. **The demo doesn't lock its file.** While `tmp/demo 1000 s` waited, a second run finished the
   same save with another answer, and `tmp/demo 2000 s` then saved there. The first run, once
   answered, removed that other job's save. Should a second run be refused?

### What was tried

- From a project that imports the package, 600 random looping jobs against a new model, written in
  another language. They had handlers that fail or set up their own, conditions, shared counters,
  retries, jumps into and out of blocks, 256 registers, 255 arguments, extreme Ints and a host that
  fails. Each ran for up to about a million instructions, in uneven slices and with restores. Every
  host call, global, pause and option matched.
- 3,000 such jobs for up to 30 million instructions each. None hung or panicked.
- Loops that are hard to compile, with up to 1,000 branches, 250 moved registers or 900 counters,
  and one with a full counter. The worst took about 1.5 times as long as in the interpreter.
- 100,000 functions, 900 nested restarts, a save of 100,000 frames of 256 registers, and half a
  million pauses. Each took under a second.
- The demo's totals for each option, on 0 to ten million records, and odd answers and file names.
  Its save was cut at every length, doubled, and altered at each byte after its mark with a fresh
  CRC. Nothing panicked.
