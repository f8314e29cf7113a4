// Compiled code for part of a job, with what's needed to move the job's numbers in and out of it.

import ../bytecode { Fault, HostFunction }
import ../interpreter { Reply }
import ./audit { Audit, Point }
import ./cells { OutOfCells, cell_count }
import ./flow { Flow }
import ./fusion
import ./graph { Graph, NodeId }
import ./kernel { Code, Machine }
import ./layout { Label, Layout }

// The compiler has made a mistake, so the job is left to the interpreter.
pub data Rejected {}

// No stretch of the code runs as many as `margin` instructions without a jump.
pub type Plan {
  pub readonly code: Code,
  pub readonly points: Map<NodeId, Point>,
  machine: Machine?,
  arguments: List<Int> = [],
  pub readonly margin: Size,
}

// Compiles all that has been recorded after a node, where the job's variables are `numbers`.
pub fn Plan.new(graph: Graph, start: NodeId, numbers: [Int]) -> Plan fails OutOfCells | Rejected {
  flow = Flow(graph, start, numbers)
  var layout = Layout(flow), points = Map<NodeId, Point>()
  for point, values in flow.points {
    points[point] = Point {
      entrance: layout.entrances[Label { point }],
      cells: values.map(value => layout.allocation.cell(value)),
    }
  }

  var code = take layout.code
  code.first_constant = layout.allocation.first_constant
  code.constants = layout.allocation.constants.keys()
  fusion.fuse(edit code.ops)
  if not (code.is_well_formed() and Audit { graph, code, points }.passes()) { fail Rejected {} }

  var cells = Box.of([0; cell_count]), margin: Size = 0
  for index, number in code.constants { cells.value[code.first_constant + index] = number }
  for site in code.sites { margin = max(margin, site.steps + 1) }
  Plan { code, points, machine: Machine { cells }, margin }
}

// Gets ready to run a job from a node, for at most `steps` instructions. Returns false if there's
// no code for that, or it was compiled for other numbers.
pub fn Plan.enter(edit self, node: NodeId, numbers: [Int], steps: Size) -> Bool {
  point = @points.get(node) else return false
  if steps < @margin { return false }
  edit machine = @machine else panic("it's always put back")
  for variable, cell in point.cells {
    if cell < @code.first_constant { machine.cells.value[cell] = numbers[variable] }
  }

  // That leaves a number out if it's not the constant that's expected, or if it's not the same as
  // another in its cell.
  for variable, cell in point.cells {
    if machine.cells.value[cell] != numbers[variable] { return false }
  }

  (machine.at, machine.budget) = (point.entrance.at, steps + point.entrance.steps - @margin)
  true
}

// Runs until the interpreter is needed. If the host failed, or answered with an error that this
// returns, the job is left just before that call.
pub fn Plan.run<E>(edit self, host: fn(HostFunction, [Int]) -> Reply fails E) -> Fault? fails E {
  kernel.run(@code, edit @machine, edit @arguments, host)
}

// Where a run left the job, its variables there, and how many of its instructions are left.
pub data Stop { node: NodeId, numbers: List<Int>, steps_left: Size }

pub fn Plan.stop(self) -> Stop {
  machine = @machine else panic("it's always put back")
  site = @code.sites[machine.at]
  Stop {
    node: site.point,
    numbers: @points[site.point].cells.map(cell => machine.cells.value[cell]),
    steps_left: machine.budget + @margin - site.steps,
  }
}
