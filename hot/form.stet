// How to read compiled code, and what the kernel takes for granted about it.

part of kernel

// Returns the kind that an op has by itself, without the rest of its run.
pub fn Kind.alone(self) -> Kind {
  match self {
    :add_add | :add_move => :add
    :move_add | :move_add_add => :move
    :multiply_twice | :multiply_thrice => :multiply
    :multiply_divide | :multiply_twice_divide | :multiply_thrice_divide => :multiply
    :ask_1_twice | :ask_1_thrice => :ask_1
    :ask_2_twice | :ask_2_thrice | :ask_2_thrice_alike => :ask_2
    else => self
  }
}

pub fn Op.operator(self) -> Operator? {
  match @kind.alone() {
    :add => Operator.add
    :subtract => Operator.subtract
    :multiply => Operator.multiply
    :divide | :divide_constant => Operator.divide
    :remainder | :remainder_constant => Operator.remainder
    else => none
  }
}

pub fn Op.comparison(self) -> Comparison? {
  match @kind {
    :if_less => Comparison.less
    :if_at_least => Comparison.at_least
    :if_equal => Comparison.equal
    :if_unequal => Comparison.unequal
    else => none
  }
}

// Returns the cells that an op passes to the host, if it calls it.
pub fn Code.arguments(self, at: Size) -> List<Cell>? {
  op = @ops[at]
  match op.kind.alone() {
    :ask_0 => List<Cell>()
    :ask_1 => [op.left].list()
    :ask_2 => [op.left, op.right].list()
    :ask_many => @sites[at].arguments
    else => none
  }
}

pub fn Code.is_move(self, at: Size) -> Bool { @ops[at].is_a(:move) }

// Returns the first op from here on that isn't a move.
pub fn Code.landing(self, start: Size) -> Size {
  proved require @is_well_formed(), start < @sites.size
  claim never panics
  claim result == @landing_of(start)

  var at = start
  while @is_move(at) { at += 1 }

  at
}

// Returns the cell whose number the moves from `start` up to `end` leave in `cell`.
pub fn Code.origin(self, start: Size, end: Size, cell: Cell) -> Cell {
  claim result == @origin_of(start, end, cell)

  var source = cell
  for at in reverse start..end {
    invariant source == @origin_of(at, end, cell)

    if @ops[at].into == source { source = @ops[at].left }
  }

  source
}

// Returns the number that's always in a cell, if it's one of the constants.
pub fn Code.constant(self, cell: Cell) -> Int? { @constants.get(cell - @first_constant) }

// Whether the code stays among its ops, leaves its constants alone, and has the runs that it says.
pub fn Code.is_well_formed(self) -> Bool {
  claim never panics

  @sites.size > 0
    and @ops.size == @sites.size + window - 1
    and @ops[@sites.size - 1].kind is :jump
    and @first_constant + @constants.size <= cell_count
    and every at in 0..@sites.size { @has_fit_op(at) and @has_run(at) }
}

fn Code.has_fit_op(self, at: Int) -> Bool {
  (op, site) = (@ops[at], @sites[at])
  op.into < @first_constant
    and op.target < @sites.size
    and site.catches.all(entry => entry.into < @first_constant and entry.target < @sites.size)
    and match op.kind.alone() {
      :divide_constant | :remainder_constant =>
        @constant(op.right) is some(divisor) and Reciprocal.of(divisor) == op.reciprocal()
      :ask_0 | :ask_1 | :ask_2 | :ask_many =>
        op.cost == unaffordable or site.catches.has(op.likeliest())
      else => true
    }
}

fn Code.has_run(self, at: Int) -> Bool {
  (a, b, c, d) = (@ops[at], @ops[at + 1], @ops[at + 2], @ops[at + 3])
  match a.kind {
    :add_add => b.is_a(:add)
    :add_move => b.is_a(:move)
    :move_add => b.takes(a, :add)
    :move_add_add => b.takes(a, :add) and c.is_a(:add)
    :multiply_twice => b.takes(a, :multiply)
    :multiply_thrice => b.takes(a, :multiply) and c.takes(b, :multiply)
    :multiply_divide => b.takes(a, :divide_constant)
    :multiply_twice_divide => b.takes(a, :multiply) and c.takes(b, :divide_constant)
    :multiply_thrice_divide =>
      b.takes(a, :multiply) and c.takes(b, :multiply) and d.takes(c, :divide_constant)
    :ask_1_twice => b.is_a(:ask_1)
    :ask_1_thrice => b.is_a(:ask_1) and c.is_a(:ask_1)
    :ask_2_twice => b.is_a(:ask_2)
    :ask_2_thrice => b.is_a(:ask_2) and c.is_a(:ask_2)
    :ask_2_thrice_alike =>
      b.is_a(:ask_2) and c.is_a(:ask_2) and b.shares_left(a) and c.shares_left(b)
    else => true
  }
}

fn Op.likeliest(self) -> Catch {
  Catch { kind: @error, into: @detail, target: @target, cost: @cost }
}

fn Op.is_a(self, kind: Kind) -> Bool { @kind.alone() == kind }

// Whether it's of this kind, and has the last op's result as its left side.
fn Op.takes(self, last: Op, kind: Kind) -> Bool { @is_a(kind) and @left == last.into }

fn Op.shares_left(self, last: Op) -> Bool { @left == last.left and @left != last.into }
