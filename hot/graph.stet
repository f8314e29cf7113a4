// A record of the positions that a job has been at, and of what each step between them did.
//
// A position includes the whole stack, so a function has its own nodes for each way that it's
// reached. In those terms a call, a return, the start of a handler and a restart all just copy
// variables. Where a step leads is taken from what the interpreter did, and not worked out again.

part proofs/graph

import ../bytecode {
  Comparison, ErrorKind, Fault, Global, HostFunction, Operator, Program, Reading, Restart, Slot,
  Test,
}
import ../interpreter { Reply }
import ../offers { Scene }
import ../reference { HostCall, Rules, Snapshot, Stage }
import ../stack { Place, end_of }
import ./position { Position, Variable }

// A node's place in its graph.
pub type NodeId = u32

// `result` is what the step's action gave: its value, or the detail of the host's error.
pub type Source = variable(Variable) | constant(Int) | result

pub data Guard { left: Source, comparison: Comparison, right: Source }

// Work that may raise an error.
pub type Action = compute(Source, Operator, Source) | call_host(HostFunction, List<Source>)

// One instruction. It goes this way if the guards hold, and its action ends with `error`.
// The first `kept` variables then stay and the others become 0, apart from those in `writes`.
pub data Edge {
  to: NodeId,
  guards: List<Guard> = [],
  // The global that a handler's choice adds 1 to, if it goes this way.
  counter: Variable? = none,
  error: ErrorKind? = none,
  kept: Variable,
  writes: List<(Variable, Source)> = [],
  // How often it has been taken.
  count: Int = 0,
}

// Returns a step's action, from its node's and from its edge's counter. A choice's node has none,
// since it's the guards that tell which restart is taken.
pub fn action_of(action: Action?, counter: Variable?) -> Action? {
  variable = counter else return action
  Action.compute(:variable(variable), :add, :constant(1))
}

// Compiled code tries a node's edges in turn, and tests each one's guards afresh. With more tests
// than this it's slower than the interpreter, and the time to audit it grows as their square or
// worse.
const max_tests = 64

// Only one of a node's edges applies at a time. If it has an action, its first is for success.
// Every cycle of edges passes through the top of a loop.
pub data Node {
  variable_count: Variable,
  action: Action? = none,
  edges: List<Edge> = [],
  is_loop_top: Bool = false,
}

// Whether it has at most `max_tests` edges, and they have at most that many guards in all.
spec fn Node.is_small(self) -> Bool {
  @edges.size <= max_tests and every edge in @edges { edge.guards.size * @edges.size <= max_tests }
}

pub type Graph { nodes: Map<Position, Node> = Map(), pub readonly rules: ProofOnly<Rules> }
  // Each node is a place where a job could be, and any job that takes one of its edges does what
  // the reference says.
  claim @rules.program.is_valid()
  claim every id in 0..@nodes.size {
    (here, node) = (@nodes.key_at(id), @nodes.value_at(id))
    here.fits(@rules.program)
      and node.variable_count == here.number_count(@rules.program)
      and is_action_at(@rules.program, here, node.action)
      and every edge in node.edges {
        edge.to < @nodes.size
          and edge.is_faithful(@rules, here, node.action, @nodes.key_at(edge.to))
      }
  }
  // However many conditions or kinds of error a job has, each instruction's record stays small.
  claim every id in 0..@nodes.size { @nodes.value_at(id).is_small() }

pub fn Graph.new(rules: ProofOnly<Rules>) -> Graph {
  proved require rules.program.is_valid()

  Graph { rules }
}

pub fn Graph.node_count(self) -> NodeId { u32(@nodes.size) }
pub fn Graph.node(self, id: NodeId) -> read Node { @nodes.value_at(id) }
pub fn Graph.position(self, id: NodeId) -> read Position { @nodes.key_at(id) }

// Returns a position's node, which is added if it's new.
pub fn Graph.visit(edit self, program: Program, take position: Position) -> NodeId {
  proved require program == @rules.program, position.fits(program)
  claim never panics
  claim result < @node_count() and @position(result) == position and @extends(old self)

  if @nodes.position(position) is some(known) { return u32(known) }
  node = Node {
    variable_count: position.variable_count(program),
    action: action_at(program, position),
  }

  @nodes.put(position, node)
  @node_count() - 1
}

// Notes that an instruction took the job from one node, where its variables were `numbers`, to
// another. `weight` is added to that edge's count. A new edge is left out if its node is full, and
// compiled code then leaves that case to the interpreter.
pub fn Graph.record(
  edit self,
  program: Program,
  max_depth: Int,
  from: NodeId,
  numbers: [Int],
  to: NodeId,
  weight: Int,
  seen: ProofOnly<Move>,
) {
  proved require @rules == Rules { program, max_depth }, from < @node_count(), to < @node_count()
  proved require seen.is_between(@rules, @position(from), numbers, @position(to))
  claim never panics
  claim @extends(old self)

  step = Step { program, max_depth, here: @position(from), numbers, there: @position(to), seen }
  edge = step.edge(to)
  proof step_is_faithful(step, @node(from).action, edge)
  if @node(from).edges.is_empty() and @node(from).action is not none {
    // An action can't be taken back, so there has to be a way on if it succeeds.
    next = @visit(program, @position(from).following())
    success = success_at(program, @position(from), next)
    proof success_is_faithful(@rules, @position(from), @node(from).action, success)
    @nodes.value_at(from).edges.push(success)
  }

  if @position(to).is_back_from(@position(from)) { @nodes.value_at(to).is_loop_top = true }
  edit edges = @nodes.value_at(from).edges
  match edges.find_where(known => known.to == to and known.guards == edge.guards) {
    some(index) => edges[index].count = edges[index].count.saturating_add(weight)
    none => if has_room(edges, edge) { edges.push(Edge { ..edge, count: weight }) }
  }
}

// Each edge gets an equal share of a node's tests.
fn has_room(edges: [Edge], added: Edge) -> Bool {
  share = max_tests / (edges.size + 1)
  share > 0 and added.guards.size <= share and edges.all(edge => edge.guards.size <= share)
}

fn action_at(program: Program, here: Position) -> Action? {
  proved require program.is_valid(), here.fits(program)
  claim never panics
  claim is_action_at(program, here, result)

  match here.instruction(program) {
    :compute(_, left, operator, right) =>
      Action.compute(own(program, here, :slot(left)), operator, own(program, here, right))
    :call_host(_, function, first) => {
      count = program.host_functions[function.number].parameter_count
      Action.call_host(function, arguments_at(program, here, first, count))
    }
    else => none
  }
}

// Returns the edge on which the action at a position gives its result.
fn success_at(program: Program, here: Position, to: NodeId) -> Edge {
  :compute(into, _, _, _) | :call_host(into, _, _) =
    here.instruction(program) else panic("it has an action")
  writes = [(here.register(program, here.top(), into), Source.result)]
  Edge { to, kept: here.variable_count(program), writes }
}

// An instruction that the interpreter has run. `numbers` are from before it.
data Step {
  program: read Program,
  max_depth: Int,
  here: read Position,
  numbers: [Int],
  there: read Position,
  seen: ProofOnly<Move>,
}

fn Step.edge(self, to: NodeId) -> Edge {
  proved require @is_real()
  claim never panics

  (program, here, there) = (@program, @here, @there)
  plain = Edge { to, kept: min(here.variable_count(program), there.variable_count(program)) }
  has_raised = there.inquiries.size > here.inquiries.size
  match here.instruction(program) {
    :set(into, value) => Edge {
      ..plain,
      writes: [(here.register(program, here.top(), into), @read(value))],
    }
    :store(global, from) => Edge { ..plain, writes: [(global.number, @read(:slot(from)))] }
    :compute(_, left, _, _) if has_raised => @failed_action(to, @read(:slot(left)))
    :call_host(_, _, _) if has_raised => @failed_action(to, :result)
    :compute(_, _, _, _) | :call_host(_, _, _) => success_at(program, here, to)
    :jump(_) => plain
    :branch(_, target) if target == here.frames[here.top()].next + 1 => plain
    :branch(test, _) => {
      guard = @guard(here.top(), test, :constant(0))
      Edge { ..plain, guards: [if @holds(guard) { guard } else { guard.opposite() }] }
    }
    :call(_, _, _) if has_raised => @start_handler(to, :constant(@max_depth))
    :call(_, routine, first) => {
      count = program.routines[routine].parameter_count
      Edge { ..plain, writes: placed_from(plain.kept, arguments_at(program, here, first, count)) }
    }
    :raise(detail, _) => @start_handler(to, @read(:slot(detail)))
    :choose(value, restart) => @choose(plain, restart, value)

    // A handler has declined, and the next has taken its place.
    :leave(_) if there.top() == here.top() => @start_handler(to, @detail())
    :leave(value) => {
      :call(into, _, _, _) =
        program.code[there.frames[there.top()].next - 1] else panic("a caller is at its call")
      Edge { ..plain, writes: [(there.register(program, there.top(), into), @read(value))] }
    }
  }
}

fn Step.failed_action(self, to: NodeId, detail: Source) -> Edge {
  Edge { ..@start_handler(to, detail), error: @there.inquiries[@there.inquiries.size - 1].kind }
}

// Passes the handler that's now on top its arguments and its error.
fn Step.start_handler(self, to: NodeId, detail: Source) -> Edge {
  inquiry = @there.inquiries[@there.inquiries.size - 1]
  owner = inquiry.place.frame
  scope = @program.routines[@there.frames[owner].routine].handlers[inquiry.place.scope]
  arguments = scope.arguments.map(slot => Source.variable(@there.register(@program, owner, slot)))
  kept = @there.detail(@program, inquiry)
  sources = [detail] + arguments + [Source.constant(inquiry.kind.code), detail]
  Edge { to, kept, writes: placed_from(kept, sources) }
}

fn placed_from(first: Variable, sources: [Source]) -> List<(Variable, Source)> {
  claim result.size == sources.size
  claim every at, write in result { write.0 == first + at and write.1 == sources[at] }

  List.filled_by(sources.size, offset => (u32(first + offset), sources[offset]))
}

fn Step.choose(self, plain: Edge, restart: Restart, value: Slot?) -> Edge {
  proved require @is_real()

  if @here.inquiries.is_empty() { return plain }
  Choice { guards, place } = @search(restart)
  found = place else return Edge { ..plain, guards }
  scope = @program.routines[@here.frames[found.frame].routine].restarts[found.scope]
  var edge = Edge { ..plain, guards, counter: scope.counter?.number }
  if scope.into is some(slot) and value is some(from) {
    edge.writes.push((@here.register(@program, found.frame, slot), @read(:slot(from))))
  }

  // No edge is for this sum's overflow, so a counter that's full is left to the interpreter.
  if edge.counter is some(variable) { edge.writes.push((variable, :result)) }
  edge
}

data Choice { guards: List<Guard>, place: Place? }

// Which restart a handler gets, if any, depends only on the position and on the conditions that
// the search reads. So those become the edge's guards.
fn Step.search(self, restart: Restart) -> Choice {
  proved require @is_real(), @here.inquiries.size > 0
  claim never panics
  claim all_hold(result.guards, @seen.before.job)

  // Wherever they hold, it's the one that the interpreter's search would find.
  claim every job: Snapshot {
    if @here.has(@program, job) and all_hold(result.guards, job) {
      if result.place is some(place) {
        @scene(job).is_innermost(place, restart)
      } else {
        every place: Place { not @scene(job).allows_as(place, restart) }
      }
    }
  }

  inquiry = @here.inquiries[@here.inquiries.size - 1]
  var guards = List<Guard>()
  for frame in reverse 0..inquiry.depth {
    // While the guards so far hold, no frame that has been searched offers the restart.
    invariant @rules_out(guards, restart, frame - 1, 0)

    for index, scope in @program.routines[@here.frames[frame].routine].restarts {
      invariant @rules_out(guards, restart, frame, index)

      place = Place { frame, scope: index }
      if scope.restart == restart and @observe(edit guards, place) {
        return Choice { guards, place }
      }
    }
  }

  Choice { guards, place: none }
}

// Returns whether a restart is offered now, and adds the guards that this depends on.
fn Step.observe(self, edit guards: List<Guard>, place: Place) -> Bool {
  proved require @is_real(), @here.inquiries.last() is some(last) and place.frame < last.depth
  proved require place.scope < @program.routines[@here.frames[place.frame].routine].restarts.size
  proved require all_hold(guards, @seen.before.job)
  claim never panics
  claim all_hold(guards, @seen.before.job)
  claim every job: Snapshot {
    if @here.has(@program, job) and all_hold(guards, job) {
      all_hold(old guards, job) and @scene(job).allows(place) == result
    }
  }

  (inquiry, frame) = (@here.inquiries[@here.inquiries.size - 1], @here.frames[place.frame])
  scope = @program.routines[frame.routine].restarts[place.scope]
  if not (frame.is_inside(scope.span) and inquiry.kind.is_among(scope.errors)) { return false }
  for done, test in scope.tests {
    invariant all_hold(guards, @seen.before.job)
    invariant every job: Snapshot {
      if @here.has(@program, job) and all_hold(guards, job) {
        all_hold(old guards, job)
          and every at in 0..done { @scene(job).passes(frame, scope.tests[at]) }
      }
    }

    guard = @guard(place.frame, test, @detail())
    prove every job: Snapshot {
      if @here.has(@program, job) { guard.holds_in(job) == @scene(job).passes(frame, test) }
    }

    holds = @holds(guard)
    guards.push(if holds { guard } else { guard.opposite() })
    if not holds { return false }
  }

  true
}

pub fn Guard.opposite(self) -> Guard { Guard { ..self, comparison: @comparison.opposite } }

fn Step.guard(self, frame: Size, test: Test, detail: Source) -> Guard {
  Guard {
    left: source_of(@program, @here, frame, test.left, detail),
    comparison: test.comparison,
    right: source_of(@program, @here, frame, test.right, detail),
  }
}

fn Step.holds(self, guard: Guard) -> Bool {
  guard.comparison.holds(@number(guard.left), @number(guard.right))
}

fn Step.number(self, source: Source) -> Int {
  match source {
    :variable(variable) => @numbers[variable]
    :constant(number) => number
    :result => panic("a guard comes before any action")
  }
}

fn Step.read(self, reading: Reading) -> Source { own(@program, @here, reading) }

fn Step.detail(self) -> Source {
  :variable(@here.detail(@program, @here.inquiries[@here.inquiries.size - 1]))
}

// Only a restart's conditions read an error's `detail`.
fn source_of(
  program: Program,
  here: Position,
  frame: Size,
  reading: Reading,
  detail: Source,
) -> Source {
  match reading {
    :slot(slot) => :variable(here.register(program, frame, slot))
    :global(global) => :variable(global.number)
    :constant(number) => :constant(number)
    :detail => detail
  }
}

// Returns what an instruction of the top frame reads.
fn own(program: Program, here: Position, reading: Reading) -> Source {
  source_of(program, here, here.top(), reading, :constant(0))
}

fn arguments_at(program: Program, here: Position, first: Size, count: Size) -> List<Source> {
  program.arguments[first..][..count].map(slot => own(program, here, :slot(slot)))
}
