// Checks compiled code against the graph that it was made from, so that nothing else has to trust
// how it was made.
//
// Each way out of each op is followed through the graph, for as many instructions as the code
// counts there, with terms in place of numbers. It has to end at the next op's point, with each
// variable in the cell that's expected.

part proofs/audit

import ../bytecode { Comparison, ErrorKind, Operator }
import ../interpreter { Reply }
import ../reference { HostCall, Snapshot, Stage }
import ./cells { Cell }
import ./graph { Action, Edge, Graph, Guard, NodeId, Source }
import ./kernel { Catch, Code, Mark, Op, Site }
import ./layout { Entrance }
import ./position { Variable }
import ./terms { Fact, Term, World }

// A node at which the code can start or stop, with the cell that holds each variable there.
pub data Point { entrance: Entrance, cells: List<Cell> }

pub data Audit { graph: read Graph, code: read Code, points: read Map<NodeId, Point> }

// Where a job is in the graph, what its variables hold, and what's known about those.
data Trace { node: NodeId, terms: List<Term>, facts: List<Fact> }

type Count = Int where -(1 << 58) <= it <= 1 << 58

// Where an op leads, and what it writes. `steps` is the count that the next op's is added to.
data Exit { target: Size, steps: Count, write: (Cell, Term)? = none }

pub fn Audit.passes(self) -> Bool {
  proved require @code.is_well_formed()
  claim never panics

  (every at in 0..@points.size { @can_enter(@points.key_at(at), @points.value_at(at)) })
    and every at in 0..@code.sites.size { @code.is_move(at) or @checks_op(at) }
}

fn Audit.can_enter(self, node: NodeId, point: Point) -> Bool {
  proved require @code.is_well_formed()

  trace = @trace_at(node, []) else return false
  point.entrance.at < @code.sites.size
    and @arrives(trace, Exit { target: point.entrance.at, steps: -Int(point.entrance.steps) })
}

fn Audit.checks_op(self, at: Size) -> Bool {
  proved require @code.is_well_formed(), at < @code.sites.size

  (op, site) = (@code.ops[at], @code.sites[at])
  trace = @trace_at(site.point, site.known) else return false
  jump = Exit { target: op.target, steps: op.cost - site.steps }
  if op.kind is :jump {
    return op.cost == kernel.unaffordable or @arrives(trace, jump)
  }

  if op.comparison() is some(comparison) {
    fact = Fact(@term(op.left), comparison, @term(op.right))
    return (op.cost == kernel.unaffordable or @arrives(trace.given(fact), jump))
      and @arrives(trace.given(fact.opposite()), Exit { target: at + 1, steps: -Int(site.steps) })
  }

  action = @action(site) else return false
  success = Exit { target: at + 1, steps: -Int(site.steps) - 1, write: (op.into, Term.result) }
  @does(at, trace, action)
    and @acts(trace, site.counter, none, success)
    and every index in 0..site.catches.size {
      @acts(trace, site.counter, site.catches[index].kind, exit_for(op, site, site.catches[index]))
    }
}

fn Audit.action(self, site: Site) -> Action? {
  graph.action_of(@graph.node(site.point).action, site.counter)
}

fn exit_for(op: Op, site: Site, entry: Catch) -> Exit {
  // Only a host's error puts its detail in a cell.
  detail: Term = if op.operator() is none { :result } else { :constant(0) }
  Exit { target: entry.target, steps: entry.cost - site.steps - 1, write: (entry.into, detail) }
}

// Whether an op does an action's work.
fn Audit.does(self, at: Size, trace: Trace, action: Action) -> Bool {
  op = @code.ops[at]
  match action {
    :compute(left, operator, right) => op.operator() is some(actual)
      and terms.compute_alike(
        (trace.read(left), operator, trace.read(right)),
        (@term(op.left), actual, @term(op.right)),
      )
    :call_host(function, arguments) => op.function == function
      and @code.arguments(at) is some(passed)
      and passed.map(cell => @term(cell)) == arguments.map(source => trace.read(source))
  }
}

// Whether an exit is right for an action that ends with `error`, or else with a value.
fn Audit.acts(self, trace: Trace, counter: Variable?, error: ErrorKind?, exit: Exit) -> Bool {
  proved require @can_take(trace, exit)

  @step(trace, counter, error, :result) is some(next) and @arrives(next, exit)
}

fn Audit.arrives(self, start: Trace, exit: Exit) -> Bool {
  proved require @can_take(start, exit)

  // No job can come this way.
  if start.facts.any(fact => fact.opposite().follows_from(start.facts)) { return true }

  landing = @code.landing(exit.target)
  site = @code.sites[landing]
  point = @points.get(site.point) else return false
  end = @glide(start, exit.steps + site.steps) else return false
  end.node == site.point
    and end.knows(site.known)
    and end.terms
      == point.cells.map(cell => @term_after(exit, @code.origin(exit.target, landing, cell)))
}

// Follows this many edges, none of which may have work to do.
fn Audit.glide(self, start: Trace, count: Int) -> Trace? {
  proved require @is_whole(start)
  claim if result is some(end) { count >= 0 and @glides(start, count, end) }

  if count < 0 { return none }
  var trace = start
  proof stays(self, start)
  for done in 0..count {
    // Any job that the first trace describes gets to this one in that many instructions.
    invariant @glides(start, done, trace)

    if @graph.node(trace.node).action is not none { return none }
    next = try @step(trace, none, none, :constant(0))
    proof glides_on(self, start, done, trace, next)
    trace = next
  }

  trace
}

// Follows an edge whose guards are known to hold.
fn Audit.step(self, trace: Trace, counter: Variable?, error: ErrorKind?, outcome: Term) -> Trace? {
  edge = try @graph.node(trace.node).edges.first_where(
    edge => edge.counter == counter and edge.error == error and trace.knows(edge.guards)
  )
  count = @graph.node(edge.to).variable_count
  Trace { node: edge.to, terms: try trace.after(edge, outcome, count), facts: trace.facts }
}

// Returns none unless each write is to a variable of its own.
fn Trace.after(self, edge: Edge, outcome: Term, count: Size) -> List<Term>? {
  claim never panics
  claim if result is some(next) {
    next.size == count
      and (every write in edge.writes { next.get(write.0) == @read(write.1, outcome) })
      and every at in 0..count {
        (any write in edge.writes { write.0 == at }) or next[at] == @kept(edge, at)
      }
  }

  var next = List.filled_by(count, at => @kept(edge, at))
  for (variable, source) in edge.writes {
    if variable < count { next[variable] = @read(source, outcome) }
  }

  if edge.writes.all(((variable, source)) => next.get(variable) == @read(source, outcome)) {
    next
  } else {
    none
  }
}

fn Trace.kept(self, edge: Edge, variable: Size) -> Term {
  if variable < edge.kept { @read(:variable(u32(variable))) } else { :constant(0) }
}

fn Audit.trace_at(self, node: NodeId, known: [Guard]) -> Trace? {
  point = try @points.get(node)
  if node >= @graph.node_count() or point.cells.size != @graph.node(node).variable_count {
    return none
  }

  trace = Trace { node, terms: point.cells.map(cell => @term(cell)), facts: [] }
  Trace { ..trace, facts: known.map(guard => trace.fact(guard)) }
}

fn Audit.term(self, cell: Cell) -> Term {
  if @code.constant(cell) is some(number) { :constant(number) } else { :cell(cell) }
}

fn Audit.term_after(self, exit: Exit, cell: Cell) -> Term {
  if exit.write is some((into, term)) and into == cell { term } else { @term(cell) }
}

fn Trace.read(self, source: Source, outcome: Term = :constant(0)) -> Term {
  match source {
    :variable(variable) => @terms.get(variable) else :constant(0)
    :constant(number) => :constant(number)
    :result => outcome
  }
}

fn Trace.fact(self, guard: Guard) -> Fact {
  Fact(@read(guard.left), guard.comparison, @read(guard.right))
}

fn Trace.given(self, fact: Fact) -> Trace { Trace { ..self, facts: @facts + [fact] } }

fn Trace.knows(self, guards: [Guard]) -> Bool {
  guards.all(guard => @fact(guard).follows_from(@facts))
}
