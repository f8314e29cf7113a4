// What compiled code does, one op at a time, with no runs and no reciprocals.

part of kernel

// A machine between two ops, and every call that the host has answered so far.
pub data Mark { cells: Cells, at: Size, budget: Size, calls: Calls }

pub spec fn Code.is_step(self, now: Mark, next: Mark) -> Bool {
  opaque

  op = @ops.get(now.at) else return false
  (left, right) = (now.cells[op.left], now.cells[op.right])
  if op.is_a(:move) {
    return next.calls == now.calls and next.follows(now, now.cells.with_item_at(op.into, left))
  }

  if op.kind is :jump or op.comparison() is not none {
    is_taken = op.comparison() is not some(comparison) or offers.compares(left, comparison, right)
    return next.calls == now.calls
      and if is_taken {
        next.has_jumped(now, now.cells, op.target, op.cost)
      } else {
        next.follows(now, now.cells)
      }
  }

  if op.operator() is some(operator) {
    return next.calls == now.calls
      and @completes(now, reference.arithmetic(left, operator, right), 0, next)
  }

  call = next.calls.last() else return false
  detail = if call.reply is :error(_, given) { given } else { 0 }
  next.calls == now.calls + [call]
    and @is_next_call(now, call)
    and @completes(now, call.reply, detail, next)
}

pub spec fn Code.is_next_call(self, now: Mark, call: HostCall) -> Bool {
  now.at < @sites.size
    and @ops.get(now.at)?.function == call.function
    and @arguments(now.at) is some(passed)
    and call.arguments == passed.map(cell => now.cells[cell])
}

pub spec fn Code.completes(self, now: Mark, reply: Reply, detail: Int, next: Mark) -> Bool {
  op = @ops.get(now.at) else return false
  site = @sites.get(now.at) else return false
  match reply {
    :value(value) => next.follows(now, now.cells.with_item_at(op.into, value))
    :error(kind, _) => any entry in site.catches {
      entry.kind == kind
        and next.has_jumped(
          now,
          now.cells.with_item_at(entry.into, detail),
          entry.target,
          entry.cost,
        )
    }
  }
}

pub spec fn Mark.follows(self, last: Mark, cells: [Int]) -> Bool {
  @cells == cells and @at == last.at + 1 and @budget == last.budget
}

pub spec fn Mark.has_jumped(self, last: Mark, cells: [Int], target: Int, cost: Int) -> Bool {
  @cells == cells and @at == target and @budget == last.budget - cost
}

// Whether a machine is at one of the ops, and has the code's constants.
pub spec fn Code.suits(self, now: Mark) -> Bool {
  now.at < @sites.size
    and every at, number in @constants { now.cells.get(@first_constant + at) == number }
}

pub spec fn Code.landing_of(self, at: Int) -> Int {
  decreases max(@sites.size - at, 0)
  claim at <= result and (at >= @sites.size or result < @sites.size)
  claim result < 0
    or result >= @sites.size - 1
    or @ops.get(result) is not some(op)
    or not op.is_a(:move)

  if 0 <= at < @sites.size - 1 and @ops.get(at) is some(op) and op.is_a(:move) {
    @landing_of(at + 1)
  } else {
    at
  }
}

pub spec fn Code.origin_of(self, at: Int, end: Int, cell: Cell) -> Cell {
  decreases max(end - at, 0)

  if at >= end { return cell }
  op = @ops.get(at) else return cell
  later = @origin_of(at + 1, end, cell)
  if op.into == later { op.left } else { later }
}

pub proof fn keeps_suiting(code: Code, now: Mark, next: Mark) {
  require code.is_well_formed(), code.suits(now), code.is_step(now, next)
  claim code.suits(next)

  unfold code.is_step(now, next)
}
