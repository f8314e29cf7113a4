// Works out what each variable holds at each node of a graph, so that copying one takes no work.
// What's left of the graph is the points at which something has to be done.

import ./graph { Edge, Graph, Node, NodeId, Source }
import ./position { Variable }

// Variables that have the same Value hold the same number. Each value gets a new name at a join,
// after the first variable that holds it there. `result` names a node and one of its edges.
pub type Value = constant(Int) | joined(NodeId, Variable) | result(NodeId, Size)

// The compiler has made a mistake. A panic would lose the job's work, so it's left to the
// interpreter.
pub data Rejected {}

// The value of each variable at each point that can be reached. Paths only meet at joins.
pub type Flow {
  pub readonly graph: read Graph,
  joins: Set<NodeId>,
  pub readonly points: Map<NodeId, List<Value>>,
}
  claim @points.size > 0 and every point, values in @points { @graph.is_whole(point, values.size) }

// An edge from a point, and those that follow it as far as the next. `values` are as it arrives.
pub data Path { to: NodeId, values: List<Value>, steps: u32 }

// Follows the graph from a node where the variables are `numbers`. Whatever no recorded step
// changes is taken to be a constant, so check that a job fits these values before relying on them.
pub fn Flow.new(graph: Graph, start: NodeId, numbers: [Int]) -> Flow {
  proved require graph.is_whole(start, numbers.size)
  claim never panics

  var points = Map<NodeId, List<Value>>()
  points[start] = numbers.map(number => Value.constant(number))
  var flow = Flow { graph, joins: find_joins(graph, start), points }
  var pending = Deque<NodeId>(), queued = Set.of([start])
  pending.push_back(start)
  while pending.pop_front() is some(from) {
    queued.swap_remove(from)
    for edge in 0..flow.node(from).edges.size {
      Path { to, values, .. } = flow.path(from, edge)
      known: read List<Value>? = flow.points.get(to)
      merged = if flow.is_join(to) { merge(to, known else values, values) } else { values }
      if known == merged { continue }
      flow.points[to] = merged
      if queued.add(to) { pending.push_back(to) }
    }
  }

  flow
}

// The start and the top of each loop count as joins too.
fn find_joins(graph: Graph, start: NodeId) -> Set<NodeId> {
  proved require start < graph.node_count()
  claim never panics

  var joins = Set.of([start]), reached = Set.of([start]), done = 0
  while done < reached.size {
    invariant every id in reached { id < graph.node_count() }

    for edge in graph.node(reached.key_at(done)).edges {
      var to = edge.to
      while not is_point(graph, start, to) { to = graph.node(to).edges[0].to }
      if not reached.add(to) or graph.node(to).is_loop_top { joins.add(to) }
    }

    done += 1
  }

  joins
}

// Paths that meet at a node that only copies are each followed on to the next point. By then a
// return may have discarded the values in which they differ.
fn is_point(graph: Graph, start: NodeId, id: NodeId) -> Bool {
  node = graph.node(id)
  [only] = node.edges else return true
  has_work = node.action is not none or not only.guards.is_empty() or only.counter is not none
  id == start or node.is_loop_top or has_work
}

// Returns what's true of the variables whichever of two ways a join is reached.
fn merge(join: NodeId, first: [Value], second: [Value]) -> List<Value> {
  var holders = Map<(Value, Value), Variable>()
  List.filled_by(first.size, variable => {
    (a, b) = (first[variable], second[variable])
    if a is :constant(_) and a == b {
      a
    } else {
      Value.joined(join, holders.get_or_insert((a, b), u32(variable)))
    }
  })
}

pub fn Flow.start(self) -> NodeId { @points.key_at(0) }
pub fn Flow.is_join(self, id: NodeId) -> Bool { @joins.has(id) }

pub fn Flow.values(self, point: NodeId) -> read List<Value> {
  @points.get(point) else fail Rejected {}
}

pub fn Flow.node(self, point: NodeId) -> read Node {
  if not @points.has(point) { fail Rejected {} }
  @graph.node(point)
}

pub fn Flow.path(self, from: NodeId, edge: Size) -> Path {
  claim never panics
  claim if succeeds { @graph.is_whole(result.to, result.values.size) }

  first = @node(from).edges.get(edge) else fail Rejected {}
  var path = Path { to: from, values: @values(from), steps: 0 }
  @follow(edit path, first, :result(from, edge))
  while not is_point(@graph, @start(), path.to) {
    @follow(edit path, @graph.node(path.to).edges[0], :result(path.to, 0))
  }

  path
}

// Returns each value that the end of a path gives a new name, with the one that arrives for it.
pub fn Flow.arrivals(self, path: Path) -> List<(Value, Value)> {
  proved require @graph.is_whole(path.to, path.values.size)
  claim never panics

  var pairs = List<(Value, Value)>()
  if not @is_join(path.to) { return pairs }
  for variable, expected in @values(path.to) {
    if expected == :joined(path.to, u32(variable)) { pairs.push((expected, path.values[variable])) }
  }

  pairs
}

fn Flow.follow(self, edit path: Path, edge: Edge, outcome: Value) {
  proved require edge.to < @graph.node_count()
  claim never panics
  claim if succeeds { @graph.is_whole(path.to, path.values.size) }

  // Only a cycle with no point in it could be this long.
  if path.steps >= @graph.node_count() { fail Rejected {} }
  count = @graph.node(edge.to).variable_count
  written =
    edge.writes.map(((variable, source)) => (variable, value_of(source, path.values) else outcome))
  path.values.truncate(min(edge.kept, count))
  path.values.grow_to(count, :constant(0))
  for (variable, value) in written {
    if variable >= count { fail Rejected {} }
    path.values[variable] = value
  }

  path.to = edge.to
  path.steps += 1
}

// Returns none for the result of an action.
pub fn value_of(source: Source, values: [Value]) -> Value? {
  match source {
    :variable(variable) => values.get(variable) else fail Rejected {}
    :constant(number) => Value.constant(number)
    :result => none
  }
}
