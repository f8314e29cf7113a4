// Checks each stage of compiling a loop against what the interpreter does: the graph, the flow of
// values, their cells, and then the plan.

import ../job { Visit, accelerator_of, program_of, stage_of, visit_of }
import ../tests/loops
import ../tests/samples { Sample }
import ../interpreter { ForeignErrorKind }
import ./cells { Allocation, Cell }
import ./flow { Value }
import ./graph { Edge, Move, Source }

fn number_of(source: Source, numbers: [Int]) -> Int? {
  match source {
    :variable(variable) => numbers[variable]
    :constant(number) => number
    :result => none
  }
}

fn Edge.applies(self, numbers: [Int]) -> Bool {
  @guards.all(guard => {
    (left, right) = (number_of(guard.left, numbers), number_of(guard.right, numbers))
    left is some(a) and right is some(b) and guard.comparison.holds(a, b)
  })
}

// Returns none for a variable that gets the result of an action.
fn Edge.predict(self, numbers: [Int], count: Size) -> List<Int?> {
  var after = List.filled_by(count, at => some(if at < @kept { numbers[at] } else { 0 }))
  for (variable, source) in @writes { after[variable] = number_of(source, numbers) }
  after
}

// Runs one instruction. Returns the visits before and after it, unless the job paused or ended.
fn record_step(edit sample: Sample, edit steps: Graph) -> (Visit, Visit)? {
  (before, from) = (stage_of(sample.job), try visit_of(sample.job, edit steps))
  if sample.run_for(1) != :running { return none }
  (after, to) = (stage_of(sample.job), visit_of(sample.job, edit steps) else panic("it's running"))
  spec seen = Move { before, after }
  steps.record(
    program_of(sample.job),
    sample.job.max_depth,
    from.node,
    from.numbers,
    to.node,
    1,
    proof_only(seen),
  )
  (from, to)
}

test "exactly one recorded edge fits each step, and it says what the step does" (seed: Int) {
  var sample = loops.generate(seed), steps = Graph(accelerator_of(sample.job).graph.rules)
  for _ in 0..300 {
    (from, to) = record_step(edit sample, edit steps) else continue
    (node, before, after) = (steps.node(from.node), from.numbers, to.numbers)
    [edge] = node.edges.filter(edge => {
      edge.applies(before) and (node.action is none or edge.to == to.node)
    }) else panic("one edge should apply")

    expect edge.to == to.node and steps.node(to.node).variable_count == after.size
    for variable, number in edge.predict(before, after.size) {
      expect number is none or number == after[variable]
    }
  }
}

test "a variable holds its value at each point, for as long as the job follows edges" (seed: Int) {
  var sample = loops.generate(seed)
  var steps = Graph(accelerator_of(sample.job).graph.rules)
  var seen = List<Visit>()
  while seen.size < 300 and record_step(edit sample, edit steps) is some((_, to)) { seen.push(to) }

  start = seen.first() else return
  found = Flow(steps, start.node, start.numbers)
  for Visit { node, numbers } in seen {
    var held = Map<Value, Int>()
    for variable, value in found.points.get(node) else [] {
      expected = if value is :constant(number) { number } else { numbers[variable] }
      expect held.get_or_insert(value, expected) == numbers[variable]
    }
  }
}

test "values that are needed at the same point have different cells" (seed: Int) {
  var sample = loops.generate(seed), steps = Graph(accelerator_of(sample.job).graph.rules)
  start = visit_of(sample.job, edit steps) else panic("a new job is running")
  for _ in 0..300 { _ = record_step(edit sample, edit steps) }

  found = Flow(steps, start.node, start.numbers)
  var allocation = Allocation(found)
  for _, values in found.points {
    var owners = Map<Cell, Value>()
    for value in values {
      expect owners.get_or_insert(allocation.cell(value), value) == value
    }
  }
}

test "compiled code stops where the interpreter does after as many instructions" (seed: Int) {
  var sample = loops.generate(seed), steps = Graph(accelerator_of(sample.job).graph.rules)
  for _ in 0..300 { _ = record_step(edit sample, edit steps) }

  start = visit_of(sample.job, edit steps) else return
  var compiled = Plan(steps, start.node, start.numbers), host = copy sample.host
  expect compiled.enter(start.node, start.numbers, 1000, stage_of(sample.job))
  fault = compiled.run((function, arguments) => host.answer(function, arguments)) catch _ { return }

  stop = compiled.stop(proof_only(fault))
  expect sample.run_for(1000 - stop.steps_left) == :running
  expect visit_of(sample.job, edit steps) == Visit { node: stop.node, numbers: stop.numbers }

  // A host call that ends in an error has been made, though its instruction isn't counted yet.
  if fault is some(error) {
    var is_accepted = true
    _ = sample.job.run_for(
      1,
      (function, arguments) => sample.host.answer(function, arguments),
    ) catch ForeignErrorKind(_) {
      is_accepted = false
    }

    expect is_accepted == sample.host.kinds.has(error.kind)
  }

  expect sample.host == host
}
