# Notes

## Rules that must always hold

1. No work is lost to an error: every frame stays, with its values, until a restart is chosen. Then
   only the frames above the one that declared the restart go.
2. Handlers are asked from the innermost outward, and none that applies is passed over.
3. While a handler is running, it isn't asked about any error, from any place where it's set up. So
   it never receives one that it raised itself.
4. Exactly the restarts that are still active and whose conditions pass are offered, and nobody can
   choose another. For a handler, they have to pass for the error that it was asked about. At a
   pause, they may pass for the error that paused the job, or for any that's still being handled and
   at which the restart was active. So a handler that fails never takes away an operator's way to
   repair its error, so long as that restart's conditions still pass.
5. If every handler declines, the job waits, and a choice that's refused leaves it waiting as it
   was.
6. Declaring restarts doesn't slow the loop: a job runs the same instructions with or without them.
7. Every choice that's taken, by a handler or an operator, adds 1 to the counter of the declaration
   that's taken, if it names one that's below the largest Int. Nothing else is counted. That's part
   of the choice, so it shows at once and takes no instruction.
8. Compiling a loop changes nothing but its speed: the host gets the same calls in the same order,
   a pause shows the same frames and values, and `run_for` counts the same instructions. A loop that
   can't be compiled is left to the interpreter.
9. Short of filling the memory, no run ends the process or costs the job any work, whatever the job
   does, whatever its host replies and however many instructions it's given. What goes wrong in a
   job is an error that waits for repair.
10. A job whose host fails now and then is about as fast as one whose host never does, in slices
    too. However often it fails, the job isn't much slower than in the interpreter.
11. A job can be saved at any time between runs, which changes nothing in it. The bytes hold nothing
    from calls that have ended, and don't depend on slicing, compiled loops, failed runs or earlier
    restores.
12. A restored job goes on exactly as the saved one would have, with the same host calls, pauses,
    options, counts of instructions and result. It keeps its limit on depth, accepts the offers of
    the pause at which it was saved, and refuses those of earlier pauses. That includes a save from
    before there were counters.
13. No bytes that are offered as a save end the process, then or later, or give a job that breaks a
    rule. As with any other job, filling the memory is outside that promise, so restoring takes no
    cap on the limit on depth. It takes time and memory in proportion to the sizes of the save and
    the program.
14. The package touches no files.
15. No run of the demo replaces or removes a save that another run is using.

## Other rules

- Asking a builder twice for a restart of one name gives the same restart, unless only one of the
  two takes a value. Error kinds, globals and functions are new each time, whatever their names.
- If a block's writer fails, the builder refuses its whole function, even if that failure is caught.
- A jump or a return out of a block ends its restarts and handlers, and a jump into one starts them.
- An error never returns to the instruction that raised it. If no restart is offered, the job stays
  paused, and the host can read its state and drop it.
- A restart that a handler declared, itself or in what it calls, wasn't active at the error that
  it's handling. So the handler can't choose it, and at a pause, that error doesn't count for it.
- A restart's conditions are never a function, so working out the options can't fail, loop or change
  the job. They're read when a choice is made or the options are listed, so they see what handlers
  have stored in globals.
- A save is checked for damage first, then for its format, and then for its program.
- Pauses are numbered modulo 2^64, so no number that a save holds can make a later pause overflow.
- If the demo can't write its total, it keeps its file and exits with 1. If it can't remove the file
  afterward, it says so and still exits with 0.
- A run of the demo that couldn't lock its file when it started, as in a folder that's missing or
  read-only, doesn't try again. It reads any save that's there, and keeps no other run out.
- A run of the demo stays with the folder that it started with, even if that's moved or replaced.
- The demo doesn't save under a name that ends in `.demo-lock`, which could be another file's lock.
  The lock for a name of over 200 bytes is named by its SHA-256.
