// What compiled code does, one op at a time, with no runs and no reciprocals.

part of kernel

// A machine between two ops, and every call that the host has answered so far.
pub data Mark { cells: Cells, at: Size, budget: Size, calls: Calls }

pub spec fn Code.is_step(self, now: Mark, next: Mark) -> Bool {
  opaque

  op = @ops.get(now.at) else return false
  (left, right) = (now.cells[op.left], now.cells[op.right])
  if op.is_a(:move) {
    return next.calls == now.calls and next.follows(now, now.cells.with_item_at(op.into, left))
  }

  if op.kind is :jump or op.comparison() is not none {
    is_taken = op.comparison() is not some(comparison) or offers.compares(left, comparison, right)
    return next.calls == now.calls
      and if is_taken {
        next.has_jumped(now, now.cells, op.target, op.cost)
      } else {
        next.follows(now, now.cells)
      }
  }

  if op.operator() is some(operator) {
    return next.calls == now.calls
      and @completes(now, reference.arithmetic(left, operator, right), 0, next)
  }

  call = next.calls.last() else return false
  detail = if call.reply is :error(_, given) { given } else { 0 }
  next.calls == now.calls + [call]
    and @is_next_call(now, call)
    and @completes(now, call.reply, detail, next)
}

pub spec fn Code.is_next_call(self, now: Mark, call: HostCall) -> Bool {
  now.at < @sites.size
    and @ops.get(now.at)?.function == call.function
    and @arguments(now.at) is some(passed)
    and call.arguments == passed.map(cell => now.cells[cell])
}

pub spec fn Code.completes(self, now: Mark, reply: Reply, detail: Int, next: Mark) -> Bool {
  op = @ops.get(now.at) else return false
  site = @sites.get(now.at) else return false
  match reply {
    :value(value) => next.follows(now, now.cells.with_item_at(op.into, value))
    :error(kind, _) => any entry in site.catches {
      entry.kind == kind
        and next.has_jumped(
          now,
          now.cells.with_item_at(entry.into, detail),
          entry.target,
          entry.cost,
        )
    }
  }
}

pub spec fn Mark.follows(self, last: Mark, cells: [Int]) -> Bool {
  @cells == cells and @at == last.at + 1 and @budget == last.budget
}

pub spec fn Mark.has_jumped(self, last: Mark, cells: [Int], target: Int, cost: Int) -> Bool {
  @cells == cells and @at == target and @budget == last.budget - cost
}

// Whether a machine is at one of the ops, and has the code's constants.
pub spec fn Code.suits(self, now: Mark) -> Bool {
  now.at < @sites.size
    and every at, number in @constants { now.cells.get(@first_constant + at) == number }
}

pub spec fn Code.landing_of(self, at: Int) -> Int {
  decreases max(@sites.size - at, 0)
  claim at <= result and (at >= @sites.size or result < @sites.size)
  claim result < 0
    or result >= @sites.size - 1
    or @ops.get(result) is not some(op)
    or not op.is_a(:move)

  if 0 <= at < @sites.size - 1 and @ops.get(at) is some(op) and op.is_a(:move) {
    @landing_of(at + 1)
  } else {
    at
  }
}

pub spec fn Code.origin_of(self, at: Int, end: Int, cell: Cell) -> Cell {
  decreases max(end - at, 0)

  if at >= end { return cell }
  op = @ops.get(at) else return cell
  later = @origin_of(at + 1, end, cell)
  if op.into == later { op.left } else { later }
}

pub proof fn keeps_suiting(code: Code, now: Mark, next: Mark) {
  require code.is_well_formed(), code.suits(now), code.is_step(now, next)
  claim code.suits(next)
}

// The rest says that the kernel only does such steps. In a run, `at` is `offset` ops behind.

pub spec fn Machine.mark(self, offset: Int) -> Mark {
  Mark { cells: @cells.value, at: Size.of(@at + offset) else 0, budget: @budget, calls: @calls }
}

pub spec fn Machine.has_reached(self, offset: Int) -> Bool {
  offset >= 0 and @at + offset < @course.code.sites.size and @course.reaches(@mark(offset))
}

spec fn Machine.is_in(self, run: [Op], offset: Int) -> Bool {
  @has_reached(offset) and offset < window and run == @course.code.ops[@at..@at + window]
}

// Whether the machine is at an op that isn't a move. If there's an error, that's a host call which
// has been made.
pub spec fn Machine.has_stopped(self, host_error: Fault?) -> Bool {
  if host_error is some(fault) { return @has_asked(:error(fault.kind, fault.detail)) }
  @has_reached(0) and not @course.code.is_move(@at)
}

pub spec fn Machine.before_call(self) -> Mark {
  Mark { ..@mark(0), calls: @calls[..max(@calls.size - 1, 0)] }
}

pub spec fn Machine.has_asked(self, reply: Reply) -> Bool {
  @course.reaches(@before_call())
    and @calls.last() is some(call)
    and call.reply == reply
    and @course.code.is_next_call(@before_call(), call)
}

spec fn Machine.has_failed(self, error: ArithmeticError) -> Bool {
  @has_reached(error.offset)
    and @course.code.ops[@at + error.offset].reply(@cells.value) is some(:error(kind, _))
    and kind == error.kind
}

spec fn Machine.is_failing(self, kind: ErrorKind, detail: Int) -> Bool {
  @has_asked(:error(kind, detail))
    or (detail == 0 and @has_failed(ArithmeticError { kind, offset: 0 }))
}

spec fn Machine.is_asking(self, op: Op, arguments: [Int]) -> Bool {
  @has_reached(0)
    and op == @course.code.ops[@at]
    and @course.code.arguments(@at) is some(passed)
    and arguments.size == passed.size
    and every at, cell in passed { arguments[at] == @cells.value[cell] }
}

spec fn Machine.has_put(self, before: Machine, run: [Op], offset: Int, value: Int) -> Bool {
  run.get(offset) is some(op)
    and @cells.value == before.cells.value.with_item_at(op.into, value)
    and @at == before.at
    and identical(@course, before.course)
    and @has_reached(offset + 1)
}

spec fn Op.reply(self, cells: Cells) -> Reply? {
  @operator().map(operator => reference.arithmetic(cells[@left], operator, cells[@right]))
}

spec fn Op.gives(self, cells: Cells, value: Int) -> Bool {
  if @is_a(:move) {
    value == cells[@left]
  } else {
    @reply(cells) is some(:value(exact)) and exact == value
  }
}

// Returns none if it isn't a jump.
spec fn Op.jumps(self, cells: Cells) -> Bool? {
  if @kind is :jump { return true }
  @comparison().map(comparison => offers.compares(cells[@left], comparison, cells[@right]))
}

spec fn is_product(run: [Op], factors: u8, divides: Bool) -> Bool {
  count = factors + Int(divides)
  run.size == window and factors <= 3 and every at in 0..count {
    run[at].is_a(if at < factors { :multiply } else { :divide_constant })
      and (at == 0 or run[at].left == run[at - 1].into)
  }
}

proof fn puts(now: Machine, run: [Op], offset: u8, value: Int, next: Machine) {
  require now.is_in(run, offset), run[offset].gives(now.cells.value, value)
  require next.cells.value == now.cells.value.with_item_at(run[offset].into, value)
  require (next.at, next.budget) == (now.at, now.budget),
    next.calls == now.calls,
    identical(next.course, now.course)
  claim next.has_reached(offset + 1)

  audit.goes_on(now.course, now.mark(offset), next.mark(offset + 1))
}

proof fn jumps(now: Machine, run: [Op], offset: u8, holds: Bool, next: Machine) {
  require now.is_in(run, offset), run[offset].jumps(now.cells.value) == holds
  require next.calls == now.calls, identical(next.course, now.course)
  require if holds {
    next.mark(0).has_jumped(now.mark(offset), now.cells.value, run[offset].target, run[offset].cost)
  } else {
    next.mark(0).follows(now.mark(offset), now.cells.value)
  }

  claim next.has_reached(0)

  audit.goes_on(now.course, now.mark(offset), next.mark(0))
}

proof fn asks(now: Machine, op: Op, arguments: [Int], reply: Reply, next: Machine) {
  require now.is_asking(op, arguments), identical(next, Machine { ..now, calls: next.calls })
  require next.calls == now.calls + [HostCall { function: op.function, arguments, reply }]
  claim next.has_asked(reply)
}

proof fn accepts(now: Machine, value: Int, next: Machine) {
  require Int.of(value) is some(number) and now.has_asked(:value(number))
  require next.calls == now.calls, identical(next.course, now.course)
  require next.mark(0)
    .follows(now.mark(0), now.cells.value.with_item_at(now.course.code.ops[now.at].into, value))
  claim next.has_reached(0)

  audit.goes_on(now.course, now.before_call(), next.mark(0))
}

proof fn catches(now: Machine, kind: ErrorKind, detail: Int, entry: Catch, next: Machine) {
  require now.is_failing(kind, detail),
    now.course.code.sites[now.at].catches.has(entry),
    entry.kind == kind
  require next.calls == now.calls, identical(next.course, now.course)
  require next.mark(0).has_jumped(
    now.mark(0),
    now.cells.value.with_item_at(entry.into, detail),
    entry.target,
    entry.cost,
  )
  claim next.has_reached(0)

  last = if now.has_asked(:error(kind, detail)) { now.before_call() } else { now.mark(0) }
  audit.goes_on(now.course, last, next.mark(0))
}

pub proof fn stops(machine: Machine, host_error: Fault?) {
  require machine.has_stopped(host_error)

  spec course = machine.course
  spec site = course.code.sites[machine.at]
  spec numbers = course.points[site.point].cells.map(cell => machine.cells.value[cell])
  spec count = site.steps - machine.budget + course.credit
  claim course.points.has(site.point)
    and course.graph.is_whole(site.point, numbers.size)
    and count >= 0
  claim course.graph.rules.leads_up_to(
    course.start,
    count,
    Stage { job: course.graph.snapshot(site.point, numbers), calls: machine.calls },
    host_error,
  )

  audit.rests(course, if host_error is none { machine.mark(0) } else { machine.before_call() })
}
