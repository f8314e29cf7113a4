// Checks what's recorded about a job's steps against what the interpreter does.

import ./hot/graph { Edge, Graph, Source }
import ./hot/position { Position }
import ./tests/loops

fn Job.position(self) -> Position { Position(@stack, @inquiries) }
fn Job.numbers(self) -> List<Int> { position.numbers_of(@program, @stack, @globals, @inquiries) }

fn number_of(source: Source, numbers: [Int]) -> Int? {
  match source {
    :variable(variable) => numbers[variable]
    :constant(number) => number
    :result => none
  }
}

fn Edge.applies(self, numbers: [Int]) -> Bool {
  @guards.all(guard => {
    (left, right) = (number_of(guard.left, numbers), number_of(guard.right, numbers))
    left is some(a) and right is some(b) and guard.comparison.holds(a, b)
  })
}

// Returns none for a variable that gets the result of an action.
fn Edge.predict(self, numbers: [Int], count: Size) -> List<Int?> {
  var after = List.filled_by(count, at => some(if at < @kept { numbers[at] } else { 0 }))
  for (variable, source) in @writes { after[variable] = number_of(source, numbers) }
  after
}

test "exactly one recorded edge fits each step, and it says what the step does" (seed: Int) {
  var sample = loops.generate(seed), steps = Graph()
  for _ in 0..300 {
    if sample.job.state is :finished(_) { break }
    (from, before) = (steps.visit(sample.job.program, sample.job.position()), sample.job.numbers())
    if sample.run_for(1) != "running" { continue }

    job = sample.job
    (to, after) = (steps.visit(job.program, job.position()), job.numbers())
    steps.record(job.program, job.max_depth, from, before, to, 1)
    node = steps.node(from)
    [edge] = node.edges.filter(edge => {
      edge.applies(before) and (node.action is none or edge.to == to)
    }) else panic("one edge should apply")

    expect edge.to == to and steps.node(to).variable_count == after.size
    for variable, number in edge.predict(before, after.size) {
      expect number is none or number == after[variable]
    }
  }
}
