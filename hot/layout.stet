// Writes the code for a Flow. The paths that were taken most run straight on, without a jump.

import ../bytecode { Comparison, Operator }
import ./cells { Allocation, Cell, OutOfCells }
import ./divisor { Reciprocal }
import ./flow { Flow, Path, Value }
import ./graph { Action, Guard, NodeId, Source }
import ./kernel { Catch, Code, Kind, Op, Site, Steps }

// The code for one of a point's edges, by its rank there. The first is where the point begins.
pub data Label { point: NodeId, rank: Size = 0 }

// The op that a label is at, and how many instructions before it no jump has paid for.
pub data Entrance { at: u32, steps: Steps }

pub data Layout { code: Code, entrances: Map<Label, Entrance>, allocation: Allocation }

pub fn Layout.new(flow: Flow) -> Layout {
  var writer = Writer { flow, allocation: Allocation(flow) }
  for point in [busiest_loop(flow), flow.start()] {
    writer.write_from(Label { point })
    while writer.pending.pop(is_busier) is some((label, _)) { writer.write_from(label) }
  }

  writer.link()
  Layout {
    code: take writer.code,
    entrances: take writer.entrances,
    allocation: take writer.allocation,
  }
}

fn is_busier(a: (Label, Int), b: (Label, Int)) -> Bool { a.1 > b.1 }

// A loop that's written from its top ends with its test, so each pass takes only one jump.
fn busiest_loop(flow: Flow) -> NodeId {
  var top = flow.start(), count = -1
  for point, _ in flow.points {
    for edge in flow.graph.node(point).edges {
      if flow.graph.node(point).is_loop_top and edge.count > count {
        (top, count) = (point, edge.count)
      }
    }
  }

  top
}

// Where a jump goes, and how many instructions it pays for.
data Jump { to: Label, steps: Steps }

// `steps` counts the instructions since the start of the stretch of code that's being written, and
// `known` has the guards that hold at its end.
type Writer {
  flow: read Flow,
  allocation: Allocation,
  code: Code = Code {},
  entrances: Map<Label, Entrance> = Map(),
  jumps: Map<Size, Jump> = Map(),
  pending: Heap<(Label, Int)> = Heap(),
  steps: Steps = 0,
  known: List<Guard> = [],
}

// Writes a stretch of code, which goes on until it meets one that's already written.
fn Writer.write_from(edit self, start: Label) {
  var label = start
  @steps = 0
  while not @entrances.has(label) {
    @entrances[label] = Entrance { at: u32(@code.ops.size), steps: @steps }
    label = @write_edge(label) else return
  }
}

// Returns the label that the code runs on into, if there's one.
fn Writer.write_edge(edit self, label: Label) -> Label? {
  (flow, point) = (@flow, label.point)
  (node, order) = (flow.graph.node(point), ranked_edges(flow, point))
  @known = ruled_out(flow, label, order)
  index = order.get(label.rank) else {
    @emit_jump(point, Op { kind: :jump }, none)
    return none
  }

  if label.rank == 0 and node.action is some(action) { @emit_action(point, action) }

  // If a guard fails, the next edge is tried. After the last, the interpreter takes over.
  guards = @guards_to_test(label, order)
  otherwise = order.get(label.rank + 1)
    .map(_ => Jump { to: Label { point, rank: label.rank + 1 }, steps: @steps })
  if otherwise is some(jump) and node.action is none {
    @pending.push((jump.to, node.edges[order[jump.to.rank]].count), is_busier)
  }

  path = flow.path(point, index)
  (moves, next) = (@moves_for(path), Label { point: path.to })
  onward = Jump { to: next, steps: u32(@steps + path.steps) }
  is_written = @entrances.has(next)
  for position, guard in guards {
    if position == guards.size - 1 and moves.is_empty() and is_written {
      @emit_jump(point, @branch(point, guard), onward)
      @known.push(guard.opposite())
      @emit_jump(point, Op { kind: :jump }, otherwise)
      return none
    }

    @emit_jump(point, @branch(point, guard.opposite()), otherwise)
    @known.push(guard)
  }

  @known.clear()
  for (into, left) in moves { @emit(point, Op { kind: :move, into, left }) }
  @steps = onward.steps
  if not is_written { return next }
  @emit_jump(path.to, Op { kind: :jump }, onward)
  none
}

// An action's edges stay in order, since the code that follows it is for its success.
fn ranked_edges(flow: Flow, point: NodeId) -> List<Size> {
  node = flow.graph.node(point)
  var order = List<Size>()
  for index, edge in node.edges {
    rank = order.find_where(other => node.action is none and node.edges[other].count < edge.count)
    order.insert(rank else order.size, index)
  }

  order
}

// Returns what follows from the failure of the edges that are tried before a label's.
fn ruled_out(flow: Flow, label: Label, order: [Size]) -> List<Guard> {
  edges = flow.graph.node(label.point).edges
  order[..label.rank].filter_map(index => if edges[index].guards is [only] {
    only.opposite()
  } else {
    none
  })
}

// Leaves out the guards that are sure to hold.
fn Writer.guards_to_test(self, label: Label, order: [Size]) -> List<Guard> {
  edges = @flow.graph.node(label.point).edges
  edges[order[label.rank]].guards.filter(guard => {
    is_constant = @value(label.point, guard.left) is :constant(left)
      and @value(label.point, guard.right) is :constant(right)
      and guard.comparison.holds(left, right)
    not is_constant and not @known.has(guard)
  })
}

fn Writer.branch(edit self, point: NodeId, guard: Guard) -> Op {
  (kind, left, right) =
    simplest(@value(point, guard.left), guard.comparison, @value(point, guard.right))
  Op { kind, left: @allocation.cell(left), right: @allocation.cell(right) }
}

// Uses `if_less` wherever it can, since the kernel is quickest with that.
fn simplest(left: Value, comparison: Comparison, right: Value) -> (Kind, Value, Value) {
  match comparison {
    :equal => (:if_equal, left, right)
    :unequal => (:if_unequal, left, right)
    :less => (:if_less, left, right)
    :greater => (:if_less, right, left)
    :at_least => simplest_at_least(left, right)
    :at_most => simplest_at_least(right, left)
  }
}

fn simplest_at_least(left: Value, right: Value) -> (Kind, Value, Value) {
  match (left, right) {
    (_, :constant(low)) if low > Int.min_value() => (:if_less, :constant(low - 1), left)
    (:constant(high), _) if high < Int.max_value() => (:if_less, right, :constant(high + 1))
    else => (:if_at_least, left, right)
  }
}

fn Writer.emit_action(edit self, point: NodeId, action: Action) {
  var op = Op { kind: :ask_many, into: @allocation.cell(:result(point, 0)) }
  var site = Site { point, steps: @steps }
  match action {
    :compute(left, operator, right) => op = Op {
      ..@arithmetic(operator, @value(point, right)),
      into: op.into,
      left: @cell(point, left),
    }
    :call_host(function, arguments) => {
      op.function = function
      match arguments.map(source => @cell(point, source)) {
        [] => op.kind = :ask_0
        [left] => op = Op { ..op, kind: :ask_1, left }
        [left, right] => op = Op { ..op, kind: :ask_2, left, right }
        many => site.arguments = many
      }
    }
  }

  flow = @flow
  for rank, edge in flow.graph.node(point).edges {
    kind = edge.error else continue
    site.catches.push(Catch { kind, into: @allocation.cell(:result(point, rank)) })
    @pending.push((Label { point, rank }, edge.count), is_busier)
  }

  @code.ops.push(op)
  @code.sites.push(site)
}

// Returns an op that still needs its left side, and a cell for its result.
fn Writer.arithmetic(edit self, operator: Operator, value: Value) -> Op {
  // A sum can be part of a run, and a difference can't.
  if operator is :subtract and value is :constant(number) and number > Int.min_value() {
    return Op { kind: :add, right: @allocation.cell(:constant(-number)) }
  }

  right = @allocation.cell(value)
  reciprocal = if value is :constant(divisor) { Reciprocal.of(divisor) } else { none }
  match (operator, reciprocal) {
    (:add, _) => Op { kind: :add, right }
    (:subtract, _) => Op { kind: :subtract, right }
    (:multiply, _) => Op { kind: :multiply, right }
    (:divide, none) => Op { kind: :divide, right }
    (:remainder, none) => Op { kind: :remainder, right }
    (:divide, some(Reciprocal { factor, shift })) => Op {
      kind: :divide_constant,
      right,
      factor,
      shift,
    }
    (:remainder, some(Reciprocal { factor, shift })) => Op {
      kind: :remainder_constant,
      right,
      factor,
      shift,
    }
  }
}

// Returns moves that put each value in the cell where the end of the path expects it. They're in an
// order in which none overwrites a value that a later one reads.
fn Writer.moves_for(edit self, path: Path) -> List<(Cell, Cell)> {
  var waiting = List<(Cell, Cell)>(), moves = List<(Cell, Cell)>()
  for (expected, arriving) in @flow.arrivals(path) {
    (into, from) = (@allocation.cell(expected), @allocation.cell(arriving))
    if into != from { waiting.push((into, from)) }
  }

  while waiting.first() is some((blocked, _)) {
    match waiting.find_where(((into, _)) => waiting.all(((_, from)) => from != into)) {
      some(index) => moves.push(waiting.swap_remove(index))
      none => {
        // They're all in cycles, so one value is put aside.
        moves.push((cells.spare, blocked))
        for edit move in waiting {
          if move.1 == blocked { move.1 = cells.spare }
        }
      }
    }
  }

  moves
}

fn Writer.emit(edit self, point: NodeId, op: Op) {
  @code.ops.push(op)
  @code.sites.push(Site { point, steps: @steps, known: @known })
}

// A jump that has nowhere to go stops the code.
fn Writer.emit_jump(edit self, point: NodeId, op: Op, jump: Jump?) {
  if jump is some(known) { @jumps[@code.ops.size] = known }
  @emit(point, op)
}

fn Writer.link(edit self) {
  for at, jump in @jumps { (@code.ops[at].target, @code.ops[at].cost) = @resolve(jump) }
  for at in 0..@code.sites.size {
    if not @code.sites[at].catches.is_empty() { @link_catches(at) }
  }
}

// An op's catches are for its point's edges after the first.
fn Writer.link_catches(edit self, at: Size) {
  (point, steps) = (@code.sites[at].point, @code.sites[at].steps)
  errors = @flow.graph.node(point).edges[1..]
  likeliest = errors.find_max_by(edge => edge.count)
  for index in 0..errors.size {
    (target, cost) = @resolve(Jump { to: Label { point, rank: index + 1 }, steps })
    Catch { kind, into, .. } = @code.sites[at].catches[index]
    @code.sites[at].catches[index] = Catch { kind, into, target, cost }
    if index == likeliest {
      @code.ops[at] = Op { ..@code.ops[at], error: kind, detail: into, target, cost }
    }
  }
}

// Returns a jump's target and cost. One that would land on another jump goes where that does.
fn Writer.resolve(self, jump: Jump) -> (u32, Int) {
  first = @entrances[jump.to]
  cost = Int(jump.steps) - first.steps
  if @code.ops[first.at].kind is :jump and @jumps.get(first.at) is some(further) {
    second = @entrances[further.to]
    return (second.at, cost + further.steps - second.steps)
  }

  (first.at, cost)
}

fn Writer.value(self, point: NodeId, source: Source) -> Value {
  flow.value_of(source, @flow.points[point]) else panic("only a write reads a result")
}

fn Writer.cell(edit self, point: NodeId, source: Source) -> Cell {
  @allocation.cell(@value(point, source))
}
