// A record of the positions that a job has been at, and of what each step between them did.
//
// A position includes the whole stack, so a function has its own nodes for each way that it's
// reached. In those terms a call, a return, the start of a handler and a restart all just copy
// variables. Where a step leads is taken from what the interpreter did, and not worked out again.

import ../bytecode {
  Comparison, ErrorKind, HostFunction, Instruction, Operator, Program, Reading, Restart, Slot, Test,
}
import ./position { Position, Variable }

// A node's place in its graph.
pub type NodeId = u32

// `result` is what the node's action gave: its value, or the detail of the host's error.
pub type Source = variable(Variable) | constant(Int) | result

pub data Guard { left: Source, comparison: Comparison, right: Source }

// Work that may raise an error.
pub type Action = compute(Source, Operator, Source) | call_host(HostFunction, List<Source>)

// One instruction. It goes this way if the guards hold, and the node's action ends with `error`.
// The first `kept` variables then stay and the others become 0, apart from those in `writes`.
pub data Edge {
  to: NodeId,
  guards: List<Guard> = [],
  error: ErrorKind? = none,
  kept: Variable,
  writes: List<(Variable, Source)> = [],
  // How often it has been taken.
  count: Int = 0,
}

// Only one of a node's edges applies at a time. If it has an action, its first is for success.
// Every cycle of edges passes through the top of a loop.
pub data Node {
  variable_count: Variable,
  action: Action? = none,
  edges: List<Edge> = [],
  is_loop_top: Bool = false,
}

pub type Graph { nodes: Map<Position, Node> = Map() }

pub fn Graph.new() -> Graph { Graph {} }
pub fn Graph.node_count(self) -> NodeId { u32(@nodes.size) }
pub fn Graph.node(self, id: NodeId) -> read Node { @nodes.value_at(id) }
pub fn Graph.position(self, id: NodeId) -> read Position { @nodes.key_at(id) }

pub spec fn Graph.fits(self, program: Program) -> Bool {
  every position, _ in @nodes { position.fits(program) }
}

// Returns a position's node, which is added if it's new.
pub fn Graph.visit(edit self, program: Program, take position: Position) -> NodeId {
  proved require @fits(program), position.fits(program)
  claim @fits(program) and result < @nodes.size and @position(result) == position
  claim (old @nodes).keys().is_prefix_of(@nodes.keys())

  if @nodes.position(position) is some(known) { return u32(known) }
  node = Node { variable_count: position.variable_count(program) }
  @nodes.put(position, node)
  @node_count() - 1
}

// Notes that an instruction took the job from one node, where its variables were `numbers`, to
// another. `weight` is added to that edge's count.
pub fn Graph.record(
  edit self,
  program: Program,
  max_depth: Int,
  from: NodeId,
  numbers: [Int],
  to: NodeId,
  weight: Int,
) {
  proved require program.is_valid(), @fits(program)
  claim @fits(program)

  step = Step { program, here: @position(from), numbers, max_depth }
  edge = step.edge_to(to, @position(to))
  if @node(from).edges.is_empty() and step.action() is some(action) {
    // An action can't be taken back, so there has to be a way on if it succeeds.
    next = @visit(program, @position(from).following())
    again = Step { program, here: @position(from), numbers, max_depth }
    success = again.edge_to(next, @position(next))
    @nodes.value_at(from).action = action
    @nodes.value_at(from).edges.push(success)
  }

  if @position(to).is_back_from(@position(from)) { @nodes.value_at(to).is_loop_top = true }
  edit edges = @nodes.value_at(from).edges
  match edges.find_where(known => known.to == to and known.guards == edge.guards) {
    some(index) => edges[index].count += weight
    none => edges.push(Edge { ..edge, count: weight })
  }
}

// A job that's about to run an instruction.
data Step { program: read Program, here: read Position, numbers: [Int], max_depth: Int }

fn Step.edge_to(self, to: NodeId, there: Position) -> Edge {
  var edge = Edge { to, kept: min(u32(@numbers.size), there.variable_count(@program)) }
  (frame, has_raised) = (@here.frames[@here.top()], there.inquiries.size > @here.inquiries.size)
  match @instruction() {
    :set(into, value) => edge.writes.push((@own(into), @source_of(@here.top(), value)))
    :store(global, from) => edge.writes.push((global.number, @read(from)))
    :compute(_, left, _, _) if has_raised => @fail_action(edit edge, there, @read(left))
    :call_host(_, _, _) if has_raised => @fail_action(edit edge, there, :result)
    :compute(into, _, _, _) | :call_host(into, _, _) => edge.writes.push((@own(into), :result))
    :jump(_) => {}
    :branch(test, target) => if target != frame.next + 1 {
      _ = @observe(edit edge, @here.top(), test)
    }
    :call(_, _, _) if has_raised => @start_handler(edit edge, there, :constant(@max_depth))
    :call(_, routine, first) => {
      for slot, source in @arguments(first, @program.routines[routine].parameter_count) {
        edge.writes.push((there.register(@program, there.top(), slot), source))
      }
    }
    :raise(detail, _) => @start_handler(edit edge, there, @read(detail))
    :choose(value, restart) => @choose(edit edge, restart, value)

    // A handler has declined, and the next has taken its place.
    :leave(_) if there.top() == @here.top() => @start_handler(edit edge, there, @detail())
    :leave(value) => {
      :call(into, _, _, _) =
        @program.code[there.frames[there.top()].next - 1] else panic("a caller is at its call")
      edge.writes.push(
        (there.register(@program, there.top(), into), @source_of(@here.top(), value))
      )
    }
  }

  edge
}

fn Step.fail_action(self, edit edge: Edge, there: Position, detail: Source) {
  edge.error = there.inquiries[@here.inquiries.size].kind
  @start_handler(edit edge, there, detail)
}

// Passes the handler on top of `there` its arguments and its error.
fn Step.start_handler(self, edit edge: Edge, there: Position, detail: Source) {
  inquiry = there.inquiries[there.inquiries.size - 1]
  owner = inquiry.place.frame
  scope = @program.routines[there.frames[owner].routine].handlers[inquiry.place.scope]
  arguments = scope.arguments.map(slot => Source.variable(there.register(@program, owner, slot)))
  edge.kept = there.detail(@program, inquiry)
  for offset, source in [detail] + arguments + [Source.constant(inquiry.kind.code), detail] {
    edge.writes.push((u32(edge.kept + offset), source))
  }
}

// Which restart a handler gets, if any, depends only on the position and on the conditions that
// the search reads. So those become the edge's guards.
fn Step.choose(self, edit edge: Edge, restart: Restart, value: Slot?) {
  inquiry = @here.inquiries.last() else return
  for depth, frame in reverse @here.frames[..inquiry.depth] {
    for scope in @program.routines[frame.routine].restarts {
      is_chosen = scope.restart == restart
        and frame.is_inside(scope.span)
        and inquiry.kind.is_among(scope.errors)
        and scope.tests.all(test => @observe(edit edge, depth, test))

      if not is_chosen { continue }
      if scope.into is some(slot) and value is some(from) {
        edge.writes.push((@here.register(@program, depth, slot), @read(from)))
      }

      return
    }
  }
}

// Returns whether a comparison holds now, and makes the edge depend on that.
fn Step.observe(self, edit edge: Edge, frame: Size, test: Test) -> Bool {
  guard = Guard {
    left: @source_of(frame, test.left),
    comparison: test.comparison,
    right: @source_of(frame, test.right),
  }

  holds = guard.comparison.holds(@number(guard.left), @number(guard.right))
  edge.guards.push(if holds { guard } else { guard.opposite() })
  holds
}

pub fn Guard.opposite(self) -> Guard { Guard { ..self, comparison: @comparison.opposite } }

fn Step.number(self, source: Source) -> Int {
  match source {
    :variable(variable) => @numbers[variable]
    :constant(number) => number
    :result => panic("a guard comes before any action")
  }
}

fn Step.source_of(self, frame: Size, reading: Reading) -> Source {
  match reading {
    :slot(slot) => :variable(@here.register(@program, frame, slot))
    :global(global) => :variable(global.number)
    :constant(number) => :constant(number)
    :detail => @detail()
  }
}

fn Step.detail(self) -> Source {
  :variable(@here.detail(@program, @here.inquiries[@here.inquiries.size - 1]))
}

fn Step.instruction(self) -> Instruction { @program.code[@here.frames[@here.top()].next].decode() }

fn Step.action(self) -> Action? {
  match @instruction() {
    :compute(_, left, operator, right) =>
      Action.compute(@read(left), operator, @source_of(@here.top(), right))
    :call_host(_, function, first) => {
      count = @program.host_functions[function.number].parameter_count
      Action.call_host(function, @arguments(first, count))
    }
    else => none
  }
}

fn Step.own(self, slot: Slot) -> Variable { @here.register(@program, @here.top(), slot) }
fn Step.read(self, slot: Slot) -> Source { :variable(@own(slot)) }

fn Step.arguments(self, first: Size, count: Size) -> List<Source> {
  @program.arguments[first..][..count].map(slot => @read(slot))
}
