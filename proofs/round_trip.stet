// Nothing calls this. It's here for its claims.

part of job

// A job that's put back from its position and numbers is the same job, whatever it held meanwhile.
internal fn Job.put_back(edit self, original: Job) {
  proved require original.state is :running, @state is :running, @program == original.program
  claim @stack.frames == original.stack.frames
  claim every at in 0..stack.end_of(@program, @stack.frames) {
    @stack.values[at] == original.stack.values[at]
  }

  claim @inquiries == original.inquiries and @globals == original.globals

  here = Position(original.stack, original.inquiries)
  here.restore(@program, original.numbers(), edit @stack, edit @globals, edit @inquiries)
}
