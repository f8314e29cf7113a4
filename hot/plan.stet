// Compiled code for part of a job, with what's needed to move the job's numbers in and out of it.

import ../bytecode { Fault, HostFunction }
import ../interpreter { Calls, Reply }
import ../reference { Stage }
import ./audit { Audit, Course, Point }
import ./cells { OutOfCells, cell_count }
import ./flow { Flow, Rejected }
import ./fusion
import ./graph { Graph, NodeId }
import ./kernel { Code, Machine }
import ./layout { Label, Layout }

type Margin = Int where 0 <= it <= 1 << 32

// No stretch of the code runs as many as `margin` instructions without a jump. `graph` is what it
// was compiled from.
pub type Plan {
  pub readonly code: Code,
  pub readonly points: Map<NodeId, Point>,
  pub readonly margin: Margin,
  pub readonly graph: ProofOnly<Graph>,
  machine: Machine?,
  arguments: List<Int> = [],
}
  claim @code.is_well_formed() and Audit { graph: @graph, code: @code, points: @points }.passes()
  claim every site in @code.sites { site.steps < @margin }
  claim @machine is some(machine) and @code.suits(machine.mark(0))

// Compiles all that has been recorded after a node, where the job's variables are `numbers`.
pub fn Plan.new(graph: Graph, start: NodeId, numbers: [Int]) -> Plan fails OutOfCells | Rejected {
  proved require graph.is_whole(start, numbers.size)
  claim never panics
  claim if succeeds { identical(result.graph, graph) }

  (code, points) = compile(graph, start, numbers)
  if not (code.is_well_formed() and Audit { graph, code, points }.passes()) { fail Rejected {} }

  var cells = Box.of([0; cell_count]), margin: Margin = 0
  for index, number in code.constants { cells.value[code.first_constant + index] = number }
  for site in code.sites { margin = max(margin, Int(site.steps) + 1) }
  spec course = audit.unused(graph, code, points)
  machine = Machine { cells, calls: proof_only([]), course: proof_only(course) }
  Plan { code, points, margin, graph: proof_only(graph), machine }
}

// Nothing that this returns is taken on trust.
fn compile(graph: Graph, start: NodeId, numbers: [Int]) -> (Code, Map<NodeId, Point>) {
  proved require graph.is_whole(start, numbers.size)

  flow = Flow(graph, start, numbers)
  var layout = Layout(flow), points = Map<NodeId, Point>()
  for point, values in flow.points {
    points[point] = Point {
      entrance: layout.entrances.get(Label { point }) else fail Rejected {},
      cells: values.map(value => layout.allocation.cell(value)),
    }
  }

  var code = take layout.code
  code.first_constant = layout.allocation.first_constant
  code.constants = layout.allocation.constants.keys()
  fusion.fuse(edit code.ops)
  (code, points)
}

// Gets ready to run a job from a node, for at most `steps` instructions. Returns false if there's
// no code for that, or it was compiled for other numbers.
pub fn Plan.enter(
  edit self,
  node: NodeId,
  numbers: [Int],
  steps: Size,
  start: ProofOnly<Stage>,
) -> Bool {
  proved require numbers == start.job.globals + start.job.values
  proved require node >= @graph.node_count()
    or @graph.position(node).has(@graph.rules.program, start.job)
  claim never panics
  claim identical(@graph, old @graph) and (not result or @is_ready(start, steps))

  point = @points.get(node) else return false
  if steps < @margin { return false }
  proof audit.has_entrance(@audit(), node)
  edit machine = @machine else panic("it's always put back")
  for variable, cell in point.cells {
    invariant @code.suits(machine.mark(0))

    if cell < @code.first_constant { machine.cells.value[cell] = numbers[variable] }
  }

  // That leaves a number out if it's not the constant that's expected, or if it's not the same as
  // another in its cell.
  for variable, cell in point.cells {
    invariant every at in 0..variable { machine.cells.value[point.cells[at]] == numbers[at] }

    if machine.cells.value[cell] != numbers[variable] { return false }
  }

  (machine.at, machine.budget) = (point.entrance.at, steps + point.entrance.steps - @margin)
  machine.calls = proof_only(start.calls)
  machine.course = proof_only(
    Course { graph: @graph, code: @code, points: @points, start, credit: steps - @margin }
  )
  proof audit.enters(machine.course, node, machine.mark(0))
  true
}

// Runs until the interpreter is needed. If the host failed, or answered with an error that this
// returns, the job is left just before that call.
pub fn Plan.run<E>(edit self, host: fn(HostFunction, [Int]) -> Reply fails E) -> Fault? fails E {
  proved require @is_ready(@trip().start, @trip().steps)
  claim identical(@graph, old @graph) and @trip() == (old self).trip()
  claim @has_stopped(if succeeds { result } else { none })

  kernel.run(@code, edit @machine, edit @arguments, host)
}

// Where a run left the job, its variables there, and how many of its instructions are left.
pub data Stop { node: NodeId, numbers: List<Int>, steps_left: Size, calls: Calls }

pub fn Plan.stop(self, host_error: ProofOnly<Fault?>) -> Stop {
  proved require @has_stopped(host_error)
  claim never panics

  // The job is where the reference says, and at least one of its instructions is left.
  claim @graph.is_whole(result.node, result.numbers.size) and 0 < result.steps_left <= @trip().steps
  claim @graph.rules.leads_up_to(
    @trip().start,
    @trip().steps - result.steps_left,
    Stage { job: @graph.snapshot(result.node, result.numbers), calls: result.calls },
    host_error,
  )

  machine = @machine else panic("it's always put back")
  proof kernel.stops(machine, host_error)
  site = @code.sites[machine.at]
  Stop {
    node: site.point,
    numbers: @points[site.point].cells.map(cell => machine.cells.value[cell]),
    steps_left: machine.budget + @margin - site.steps,
    calls: machine.calls,
  }
}

// Where the job was when the plan was last entered, and how many instructions it had left.
pub spec data Trip { start: Stage, steps: Int }

pub spec fn Plan.trip(self) -> Trip {
  course = @machine?.course else audit.unused(@graph, @code, @points)
  Trip { start: course.start, steps: course.credit + @margin }
}

spec fn Plan.audit(self) -> Audit { Audit { graph: @graph, code: @code, points: @points } }

spec fn Plan.is_entered(self) -> Bool {
  @machine is some(machine)
    and identical(machine.course.graph, @graph)
    and machine.course.code == @code
    and machine.course.credit + @margin <= 1 << 56
    and identical(machine.course.points, @points)
}

pub spec fn Plan.is_ready(self, start: Stage, steps: Int) -> Bool {
  @is_entered()
    and @trip() == Trip { start, steps }
    and @machine is some(machine)
    and machine.has_reached(0)
}

pub spec fn Plan.has_stopped(self, host_error: Fault?) -> Bool {
  @is_entered() and @machine is some(machine) and machine.has_stopped(host_error)
}
