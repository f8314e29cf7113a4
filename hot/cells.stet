// Gives each value a cell to be kept in. Where it can, a value that arrives at a join gets the cell
// that it's expected in, so that it needn't be moved.

import ./flow { Flow, Rejected, Value }

pub const cell_count = 1024

// There's room for every Cell, so an instruction doesn't have to test one.
pub type Cell = u16 where it < cell_count
pub type Cells = [Int; cell_count]

// The code needs more cells than there are, so it's left to the interpreter.
pub data OutOfCells {}

// Takes the results that nothing reads, and holds a value for a moment while others are moved.
pub const spare: Cell = 0

// The constants are in order, in the cells from `first_constant` on.
pub type Allocation {
  cells: Map<Value, Cell>,
  pub readonly first_constant: Cell,
  pub readonly constants: Set<Int> = Set(),
}

pub fn Allocation.new(flow: Flow) -> Allocation {
  claim never panics

  var groups = Groups {}, wishes = List<Wish>()
  for from, values in flow.points {
    groups.hold_together(values)
    for index, edge in flow.graph.node(from).edges {
      path = flow.path(from, index)
      if not flow.is_join(path.to) { continue }
      groups.hold_together(path.values)
      for (expected, arriving) in flow.arrivals(path) {
        if arriving is not :constant(_) {
          wishes.push(Wish { expected, arriving, count: edge.count })
        }
      }
    }
  }

  // The moves that remain are then on the paths that are taken least.
  var pending = Heap.of(wishes, Wish.is_before)
  while pending.pop(Wish.is_before) is some(wish) { groups.unite(wish.expected, wish.arriving) }

  var busy = List<Moments>(), cells = Map<Value, Cell>()
  for value, group in groups.members {
    if group.leader is not none { continue }
    index = busy.find_where(moments => not overlap(moments, group.moments)) else busy.size
    busy.grow_to(index + 1, Set())
    busy[index].add_all(group.moments)
    cells[value] = cell_at(spare + 1 + index)
  }

  for value, _ in groups.members {
    cells[value] = cells.get(groups.leader(value)) else fail Rejected {}
  }

  Allocation { cells, first_constant: cell_at(spare + 1 + busy.size) }
}

pub fn Allocation.cell(edit self, value: Value) -> Cell {
  claim never panics

  :constant(number) = value else return @cells.get(value) else spare
  @constants.add(number)
  cell_at(Int(@first_constant) + (@constants.position(number) else panic("it was just added")))
}

fn cell_at(index: Size) -> Cell {
  if index >= cell_count { fail OutOfCells {} }
  u16(index)
}

// Two values that would be best in one cell, on a path that was taken `count` times.
data Wish { expected: Value, arriving: Value, count: Int }

fn Wish.is_before(self, other: Wish) -> Bool { @count > other.count }

// The times at which a value is needed. Each point is one, and so is each arrival at a join. A job
// may stop at any point and show all its registers, so a value is needed while a variable holds it.
type Moments = Set<u32>

fn overlap(a: Moments, b: Moments) -> Bool {
  if a.size > b.size { b.any(moment => a.has(moment)) } else { a.any(moment => b.has(moment)) }
}

// Values that will share a cell. The one with no leader has the moments of them all.
data Member { leader: Value? = none, moments: Moments = Set() }
data Groups { members: Map<Value, Member> = Map(), moment_count: u32 = 0 }

fn Groups.hold_together(edit self, values: [Value]) {
  for value in values {
    if value is :constant(_) { continue }
    @members.get_or_insert(value, Member {}).moments.add(@moment_count)
  }

  @moment_count = @moment_count.checked_add(1) else fail Rejected {}
}

fn Groups.leader(self, member: Value) -> Value {
  var value = member
  while @members.get(value)?.leader is some(next) { value = next }
  value
}

// Does nothing if the two groups are ever needed at once, as a group is with itself.
fn Groups.unite(edit self, a: Value, b: Value) {
  var small = @leader(a), large = @leader(b)
  if not (@members.has(small) and @members.has(large)) { fail Rejected {} }
  if overlap(@members[small].moments, @members[large].moments) { return }
  if @members[small].moments.size > @members[large].moments.size { swap(edit small, edit large) }
  moments = replace(edit @members[small].moments, Set())
  @members[small].leader = large
  @members[large].moments.add_all(moments)
}
