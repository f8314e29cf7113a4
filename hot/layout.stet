// Writes the code for a Flow. The paths that were taken most run straight on, without a jump.

import ../bytecode { Comparison, Operator }
import ./cells { Allocation, Cell, OutOfCells }
import ./divisor { Reciprocal }
import ./flow { Flow, Path, Rejected, Value }
import ./graph { Action, Edge, Guard, Node, NodeId, Source }
import ./kernel { Catch, Code, Cost, Kind, Op, Site, Steps }
import ./position { Variable }

// The code for one of a point's edges, by its rank there. The first is where the point begins.
pub data Label { point: NodeId, rank: Size = 0 }

// The op that a label is at, and how many instructions before it no jump has paid for.
pub data Entrance { at: u32, steps: Steps }

pub data Layout { code: Code, entrances: Map<Label, Entrance>, allocation: Allocation }

pub fn Layout.new(flow: Flow) -> Layout {
  claim never panics

  var writer = Writer { flow, allocation: Allocation(flow) }
  for point in [busiest_loop(flow), flow.start()] {
    writer.write_from(Label { point })
    while writer.pending.pop(is_busier) is some((label, _)) { writer.write_from(label) }
  }

  writer.link()
  Layout {
    code: take writer.code,
    entrances: take writer.entrances,
    allocation: take writer.allocation,
  }
}

fn is_busier(a: (Label, Int), b: (Label, Int)) -> Bool { a.1 > b.1 }

// A loop that's written from its top ends with its test, so each pass takes only one jump.
fn busiest_loop(flow: Flow) -> NodeId {
  var top = flow.start(), count = -1
  for point, _ in flow.points {
    for edge in flow.graph.node(point).edges {
      if flow.graph.node(point).is_loop_top and edge.count > count {
        (top, count) = (point, edge.count)
      }
    }
  }

  top
}

// Where a jump goes, and how many instructions it pays for.
data Jump { to: Label, steps: Steps }

// `steps` counts the instructions since the start of the stretch of code that's being written, and
// `known` has the guards that hold at its end.
type Writer {
  flow: read Flow,
  allocation: Allocation,
  code: Code = Code {},
  entrances: Map<Label, Entrance> = Map(),
  jumps: Map<Size, Jump> = Map(),
  pending: Heap<(Label, Int)> = Heap(),
  steps: Steps = 0,
  known: List<Guard> = [],
}

// Writes a stretch of code, which goes on until it meets one that's already written.
fn Writer.write_from(edit self, start: Label) {
  var label = start
  @steps = 0
  while not @entrances.has(label) {
    @entrances[label] = Entrance { at: u32.of(@code.ops.size) else fail Rejected {}, steps: @steps }
    label = @write_edge(label) else return
  }
}

// Returns the label that the code runs on into, if there's one.
fn Writer.write_edge(edit self, label: Label) -> Label? {
  (flow, point) = (@flow, label.point)
  node = flow.node(point)
  edges = ranked_edges(node)
  @known = ruled_out(edges.first_items(label.rank))
  (index, edge) = edges.get(label.rank) else {
    @emit_jump(point, Op { kind: :jump }, none)
    return none
  }

  if label.rank == 0 and node.action is some(action) { @emit_action(point, action, node.edges) }

  // If a guard fails, the next edge is tried. After the last, the interpreter takes over.
  guards = @guards_to_test(point, edge)
  var otherwise: Jump? = none
  if edges.get(label.rank + 1) is some((_, second)) {
    later = Label { point, rank: label.rank + 1 }
    otherwise = Jump { to: later, steps: @steps }
    if node.action is none { @pending.push((later, second.count), is_busier) }
  }

  path = flow.path(point, index)
  (moves, next) = (@moves_for(path), Label { point: path.to })
  onward = Jump { to: next, steps: @steps.checked_add(path.steps) else fail Rejected {} }
  is_written = @entrances.has(next)
  for position, guard in guards {
    if position == guards.size - 1 and moves.is_empty() and edge.counter is none and is_written {
      @emit_jump(point, @branch(point, guard), onward)
      @known.push(guard.opposite())
      @emit_jump(point, Op { kind: :jump }, otherwise)
      return none
    }

    @emit_jump(point, @branch(point, guard.opposite()), otherwise)
    @known.push(guard)
  }

  if edge.counter is some(counter) { @emit_count(point, index, counter) }
  @known.clear()
  for (into, left) in moves { @emit(point, Op { kind: :move, into, left }) }
  @steps = onward.steps
  if not is_written { return next }
  @emit_jump(path.to, Op { kind: :jump }, onward)
  none
}

// Returns a node's edges with their indexes, in the order that they're tried. An action's stay as
// they are, since the code that follows it is for its success.
fn ranked_edges(node: Node) -> List<(Size, Edge)> {
  var order = List<(Size, Edge)>()
  for index, edge in node.edges {
    rank = order.find_where(((_, other)) => node.action is none and other.count < edge.count)
    order.insert(rank else order.size, (index, edge))
  }

  order
}

// Returns what follows from the failure of these edges.
fn ruled_out(edges: [(Size, Edge)]) -> List<Guard> {
  edges.filter_map(((_, edge)) => if edge.guards is [only] { only.opposite() } else { none })
}

// Leaves out the guards that are sure to hold.
fn Writer.guards_to_test(self, point: NodeId, edge: Edge) -> List<Guard> {
  edge.guards.filter(guard => {
    is_constant = @value(point, guard.left) is :constant(left)
      and @value(point, guard.right) is :constant(right)
      and guard.comparison.holds(left, right)
    not is_constant and not @known.has(guard)
  })
}

fn Writer.branch(edit self, point: NodeId, guard: Guard) -> Op {
  (kind, left, right) =
    simplest(@value(point, guard.left), guard.comparison, @value(point, guard.right))
  Op { kind, left: @allocation.cell(left), right: @allocation.cell(right) }
}

// Uses `if_less` wherever it can, since the kernel is quickest with that.
fn simplest(left: Value, comparison: Comparison, right: Value) -> (Kind, Value, Value) {
  match comparison {
    :equal => (:if_equal, left, right)
    :unequal => (:if_unequal, left, right)
    :less => (:if_less, left, right)
    :greater => (:if_less, right, left)
    :at_least => simplest_at_least(left, right)
    :at_most => simplest_at_least(right, left)
  }
}

fn simplest_at_least(left: Value, right: Value) -> (Kind, Value, Value) {
  match (left, right) {
    (_, :constant(low)) if low > Int.min_value() => (:if_less, :constant(low - 1), left)
    (:constant(high), _) if high < Int.max_value() => (:if_less, right, :constant(high + 1))
    else => (:if_at_least, left, right)
  }
}

fn Writer.emit_action(edit self, point: NodeId, action: Action, edges: [Edge]) {
  var op = Op { kind: :ask_many, into: @allocation.cell(:result(point, 0)) }
  var site = Site { point, steps: @steps }
  match action {
    :compute(left, operator, right) => op = Op {
      ..@arithmetic(operator, @value(point, right)),
      into: op.into,
      left: @cell(point, left),
    }
    :call_host(function, arguments) => {
      op.function = function
      match arguments.map(source => @cell(point, source)) {
        [] => op.kind = :ask_0
        [left] => op = Op { ..op, kind: :ask_1, left }
        [left, right] => op = Op { ..op, kind: :ask_2, left, right }
        many => site.arguments = many
      }
    }
  }

  for rank, edge in edges {
    kind = edge.error else continue
    site.catches.push(Catch { kind, into: @allocation.cell(:result(point, rank)) })
    @pending.push((Label { point, rank }, edge.count), is_busier)
  }

  @code.ops.push(op)
  @code.sites.push(site)
}

fn Writer.emit_count(edit self, point: NodeId, edge: Size, counter: Variable) {
  op = Op {
    kind: :add,
    into: @allocation.cell(:result(point, edge)),
    left: @cell(point, :variable(counter)),
    right: @allocation.cell(:constant(1)),
  }

  @code.ops.push(op)
  @code.sites.push(Site { point, steps: @steps, known: @known, counter })
}

// Returns an op that still needs its left side, and a cell for its result.
fn Writer.arithmetic(edit self, operator: Operator, value: Value) -> Op {
  // A sum can be part of a run, and a difference can't.
  if operator is :subtract and value is :constant(number) and number > Int.min_value() {
    return Op { kind: :add, right: @allocation.cell(:constant(-number)) }
  }

  right = @allocation.cell(value)
  reciprocal = if value is :constant(divisor) { Reciprocal.of(divisor) } else { none }
  match (operator, reciprocal) {
    (:add, _) => Op { kind: :add, right }
    (:subtract, _) => Op { kind: :subtract, right }
    (:multiply, _) => Op { kind: :multiply, right }
    (:divide, none) => Op { kind: :divide, right }
    (:remainder, none) => Op { kind: :remainder, right }
    (:divide, some(Reciprocal { factor, shift })) => Op {
      kind: :divide_constant,
      right,
      factor,
      shift,
    }
    (:remainder, some(Reciprocal { factor, shift })) => Op {
      kind: :remainder_constant,
      right,
      factor,
      shift,
    }
  }
}

// Returns moves that put each value in the cell where the end of the path expects it. They're in an
// order in which none overwrites a value that a later one reads.
fn Writer.moves_for(edit self, path: Path) -> List<(Cell, Cell)> {
  proved require @flow.graph.is_whole(path.to, path.values.size)

  var waiting = List<(Cell, Cell)>(), moves = List<(Cell, Cell)>()
  for (expected, arriving) in @flow.arrivals(path) {
    (into, from) = (@allocation.cell(expected), @allocation.cell(arriving))
    if into != from { waiting.push((into, from)) }
  }

  while waiting.first() is some((blocked, _)) {
    match waiting.find_where(((into, _)) => waiting.all(((_, from)) => from != into)) {
      some(index) => moves.push(waiting.swap_remove(index))
      none => {
        // They're all in cycles, so one value is put aside.
        moves.push((cells.spare, blocked))
        for edit move in waiting {
          if move.1 == blocked { move.1 = cells.spare }
        }
      }
    }
  }

  moves
}

fn Writer.emit(edit self, point: NodeId, op: Op) {
  @code.ops.push(op)
  @code.sites.push(Site { point, steps: @steps, known: @known })
}

// A jump that has nowhere to go stops the code.
fn Writer.emit_jump(edit self, point: NodeId, op: Op, jump: Jump?) {
  if jump is some(known) { @jumps[@code.ops.size] = known }
  @emit(point, op)
}

fn Writer.link(edit self) {
  for at, jump in @jumps {
    (target, cost) = @resolve(jump)
    edit op = @code.ops.get(at) else fail Rejected {}
    (op.target, op.cost) = (target, cost)
  }

  for at in 0..@code.sites.size {
    if not @code.sites[at].catches.is_empty() { @link_catches(at) }
  }
}

// An op's catches are for its point's edges after the first.
fn Writer.link_catches(edit self, at: Size) {
  Site { point, steps, catches, .. } = copy @code.sites[at]
  edges = @flow.node(point).edges
  likeliest = edges.last_items(catches.size).find_max_by(edge => edge.count)
  for index, entry in catches {
    (target, cost) = @resolve(Jump { to: Label { point, rank: index + 1 }, steps })
    @code.sites[at].catches[index] = Catch { ..entry, target, cost }
    if index == likeliest {
      edit op = @code.ops.get(at) else fail Rejected {}
      op = Op { ..op, error: entry.kind, detail: entry.into, target, cost }
    }
  }
}

// Returns a jump's target and cost. One that would land on another jump goes where that does.
fn Writer.resolve(self, jump: Jump) -> (u32, Cost) {
  first = @entrances.get(jump.to) else fail Rejected {}
  cost = Int(jump.steps) - first.steps
  if @code.ops.get(first.at)?.kind is some(:jump) and @jumps.get(first.at) is some(further) {
    second = @entrances.get(further.to) else fail Rejected {}
    return (second.at, cost + further.steps - second.steps)
  }

  (first.at, cost)
}

// Only a write reads a result.
fn Writer.value(self, point: NodeId, source: Source) -> Value {
  flow.value_of(source, @flow.values(point)) else fail Rejected {}
}

fn Writer.cell(edit self, point: NodeId, source: Source) -> Cell {
  @allocation.cell(@value(point, source))
}
