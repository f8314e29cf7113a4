// Why code that passes the audit follows the reference.

part of audit

spec fn Audit.is_whole(self, trace: Trace) -> Bool { @graph.is_whole(trace.node, trace.terms.size) }

spec fn Audit.can_take(self, trace: Trace, exit: Exit) -> Bool {
  @code.is_well_formed() and @is_whole(trace) and exit.target < @code.sites.size
}

// The job that a trace stands for.
spec fn Audit.job(self, trace: Trace, world: World) -> Snapshot {
  require @is_whole(trace)

  @graph.snapshot(trace.node, trace.terms.map(term => term.value_in(world)))
}

spec fn Audit.site(self, at: Size) -> Site {
  require at < @code.sites.size

  @code.sites[@code.landing_of(at)]
}

// Whether a job can be rebuilt from a machine that's at this op, once it has made its moves.
pub spec fn Audit.has_point(self, at: Size) -> Bool {
  at < @code.sites.size
    and @points.get(@site(at).point) is some(point)
    and @graph.is_whole(@site(at).point, point.cells.size)
}

pub spec fn Audit.numbers(self, now: Mark) -> [Int] {
  require @has_point(now.at)

  landing = @code.landing_of(now.at)
  @points[@site(now.at).point].cells.map(cell => now.cells[@code.origin_of(now.at, landing, cell)])
}

// The job that a machine stands for.
pub spec fn Audit.stage(self, now: Mark) -> Stage {
  require @has_point(now.at)

  Stage { job: @graph.snapshot(@site(now.at).point, @numbers(now)), calls: now.calls }
}

// This goes up by one for each instruction that the code stands in for.
pub spec fn Audit.progress(self, now: Mark) -> Int {
  require now.at < @code.sites.size

  @site(now.at).steps - now.budget
}

pub spec fn Audit.is_ready(self, now: Mark) -> Bool {
  @code.suits(now) and @has_point(now.at) and graph.all_hold(@site(now.at).known, @stage(now).job)
}

spec fn Audit.glides(self, start: Trace, count: Int, end: Trace) -> Bool {
  @is_whole(start) and @is_whole(end) and end.facts == start.facts and every world: World {
    if terms.all_hold(start.facts, world) {
      @graph.rules.leads(Stage { job: @job(start, world), calls: world.calls }, count, Stage {
        job: @job(end, world),
        calls: world.calls,
      })
    }
  }
}

proof fn stays(audit: Audit, trace: Trace) {
  require audit.is_whole(trace)
  claim audit.glides(trace, 0, trace)

  prove every world: World {
    stage = Stage { job: audit.job(trace, world), calls: world.calls }
    audit.graph.rules.leads(stage, 0, stage)
  } by {
    reference.starts(audit.graph.rules, Stage { job: audit.job(trace, world), calls: world.calls })
  }
}

proof fn glides_on(audit: Audit, start: Trace, count: Int, trace: Trace, next: Trace) {
  require audit.glides(start, count, trace), audit.graph.node(trace.node).action is none
  require audit.step(trace, none, none, :constant(0)) == next
  claim audit.glides(start, count + 1, next)

  prove every world: World {
    if terms.all_hold(start.facts, world) {
      audit.graph.rules.leads(
        Stage { job: audit.job(start, world), calls: world.calls },
        count + 1,
        Stage { job: audit.job(next, world), calls: world.calls },
      )
    }
  } by {
    steps(audit, trace, none, :value(0), :constant(0), next, world, world.calls)
    reference.goes_on(
      audit.graph.rules,
      Stage { job: audit.job(start, world), calls: world.calls },
      count,
      Stage { job: audit.job(trace, world), calls: world.calls },
      Stage { job: audit.job(next, world), calls: world.calls },
    )
  }
}

proof fn reads(audit: Audit, trace: Trace, outcome: Term, world: World) {
  require audit.is_whole(trace)
  claim every source: Source {
    trace.read(source, outcome).value_in(world)
      == source.value_in(audit.job(trace, world), outcome.value_in(world))
  }
}

proof fn knows(audit: Audit, trace: Trace, guards: [Guard], world: World) {
  require audit.is_whole(trace), terms.all_hold(trace.facts, world), trace.knows(guards)
  claim graph.all_hold(guards, audit.job(trace, world))
}

spec fn error_of(reply: Reply) -> ErrorKind? {
  if reply is :error(kind, _) { kind } else { none }
}

spec fn number_of(reply: Reply) -> Int {
  match reply {
    :value(number) | :error(_, number) => number
  }
}

// A step of a trace is a step of the job that it stands for, if its action ends as supposed.
proof fn steps(
  audit: Audit,
  trace: Trace,
  counter: Variable?,
  reply: Reply,
  outcome: Term,
  next: Trace,
  world: World,
  calls: [HostCall],
) {
  require audit.is_whole(trace), terms.all_hold(trace.facts, world)
  require audit.step(trace, counter, error_of(reply), outcome) == next,
    outcome.value_in(world) == number_of(reply)

  spec before = Stage { job: audit.job(trace, world), calls: world.calls }
  spec action = graph.action_of(audit.graph.node(trace.node).action, counter)

  require graph.outcome(action, before, calls) == reply

  claim audit.is_whole(next) and next.facts == trace.facts
  claim audit.graph.rules.is_step(before, Stage { job: audit.job(next, world), calls })

  node = audit.graph.node(trace.node)
  if node.edges.first_where(
    edge => edge.counter == counter and edge.error == error_of(reply) and trace.knows(edge.guards)
  ) is some(edge) {
    knows(audit, trace, edge.guards, world)
    reads(audit, trace, outcome, world)
    prove edge.gives(before.job, number_of(reply), audit.job(next, world))
    graph.takes(audit.graph, trace.node, edge, before, Stage { job: audit.job(next, world), calls })
  }
}

// Whether a machine has taken an exit, from the cells of `world`.
spec fn Exit.is_taken(self, world: World, next: Mark) -> Bool {
  next.at == @target
    and next.cells
      == if @write is some((cell, term)) {
        world.cells.with_item_at(cell, term.value_in(world))
      } else {
        world.cells
      }
}

spec fn Audit.has_constants(self, world: World) -> Bool {
  every at, number in @code.constants { world.cells.get(@code.first_constant + at) == number }
}

proof fn arrives(audit: Audit, trace: Trace, exit: Exit, world: World, next: Mark) {
  require audit.can_take(trace, exit), audit.arrives(trace, exit)
  require terms.all_hold(trace.facts, world), audit.has_constants(world)
  require exit.is_taken(world, next), audit.code.suits(next), next.calls == world.calls
  claim audit.is_ready(next)
  claim audit.graph.rules.leads(
    Stage { job: audit.job(trace, world), calls: world.calls },
    exit.steps + audit.site(next.at).steps,
    audit.stage(next),
  )

  prove not trace.facts.any(fact => fact.opposite().follows_from(trace.facts))

  site = audit.site(next.at)
  if audit.glide(trace, exit.steps + site.steps) is some(end) {
    prove end.terms.map(term => term.value_in(world)) == audit.numbers(next)
    knows(audit, end, site.known, world)
  }
}

// The trace that an op is checked from stands for the job that the machine does.
proof fn begins(audit: Audit, now: Mark, trace: Trace, world: World) {
  require audit.code.is_well_formed(),
    audit.is_ready(now),
    not audit.code.is_move(now.at),
    world.cells == now.cells
  require audit.trace_at(audit.code.sites[now.at].point, audit.code.sites[now.at].known) == trace
  claim audit.site(now.at) == audit.code.sites[now.at]
  claim audit.is_whole(trace) and audit.job(trace, world) == audit.stage(now).job
  claim terms.all_hold(trace.facts, world) and audit.has_constants(world)
  claim every cell: Cell { audit.term(cell).value_in(world) == now.cells[cell] }

  prove audit.code.landing_of(now.at) == now.at
  prove every cell: Cell { audit.term(cell).value_in(world) == now.cells[cell] }

  reads(audit, trace, :constant(0), world)
}

// What one op has to show.
pub spec fn Audit.leads(self, now: Mark, next: Mark) -> Bool {
  @is_ready(now)
    and @is_ready(next)
    and @graph.rules.leads(@stage(now), @progress(next) - @progress(now), @stage(next))
}

proof fn move_is_sound(audit: Audit, now: Mark, next: Mark) {
  require audit.code.is_well_formed(), audit.is_ready(now), audit.code.is_step(now, next)
  require audit.code.is_move(now.at)
  claim audit.leads(now, next)

  prove audit.numbers(next) == audit.numbers(now)

  reference.starts(audit.graph.rules, audit.stage(now))
}

proof fn jump_is_sound(audit: Audit, now: Mark, next: Mark) {
  require audit.code.is_well_formed(), audit.is_ready(now), audit.code.is_step(now, next)

  spec op = audit.code.ops[now.at]

  require op.kind is :jump or op.comparison() is not none, audit.checks_op(now.at)

  claim audit.leads(now, next)

  kernel.keeps_suiting(audit.code, now, next)
  (site, world) =
    (audit.code.sites[now.at], World { cells: now.cells, result: 0, calls: now.calls })
  if audit.trace_at(site.point, site.known) is some(trace) {
    begins(audit, now, trace, world)
    if op.comparison() is some(comparison) {
      fact = Fact(audit.term(op.left), comparison, audit.term(op.right))
      if fact.holds_in(world) {
        arrives(
          audit,
          trace.given(fact),
          Exit { target: op.target, steps: op.cost - site.steps },
          world,
          next,
        )
      } else {
        arrives(
          audit,
          trace.given(fact.opposite()),
          Exit { target: now.at + 1, steps: -site.steps },
          world,
          next,
        )
      }
    } else {
      arrives(audit, trace, Exit { target: op.target, steps: op.cost - site.steps }, world, next)
    }
  }
}

// Returns how the graph's action ends, given what the op's did.
spec fn Audit.reply(self, now: Mark, calls: [HostCall]) -> Reply? {
  require @has_point(now.at)

  graph.outcome(@action(@site(now.at)), @stage(now), calls)
}

proof fn acts_alike(audit: Audit, now: Mark, calls: [HostCall]) {
  require audit.code.is_well_formed(), audit.is_ready(now), not audit.code.is_move(now.at)

  spec op = audit.code.ops[now.at]

  require op.kind is not :jump, op.comparison() is none, audit.checks_op(now.at)

  spec action = audit.action(audit.site(now.at))
  claim action is not none and (action is some(:call_host(_, _))) == (op.operator() is none)
  claim if op.operator() is some(operator) and calls == now.calls {
    audit.reply(now, calls) is some(reply)
      and terms.are_alike(
        reply,
        reference.arithmetic(now.cells[op.left], operator, now.cells[op.right]),
      )
  }

  claim if calls.last() is some(call)
      and calls == now.calls + [call]
      and audit.code.is_next_call(now, call) {
    audit.reply(now, calls) == call.reply
  }

  (site, world) =
    (audit.code.sites[now.at], World { cells: now.cells, result: 0, calls: now.calls })
  if audit.trace_at(site.point, site.known) is some(trace) {
    begins(audit, now, trace, world)
    reads(audit, trace, :constant(0), world)
    if action is some(:call_host(_, arguments)) and audit.code.arguments(now.at) is some(passed) {
      prove passed.size == arguments.size
      prove every at, cell in passed { audit.term(cell) == trace.read(arguments[at]) }
      prove passed.map(cell => now.cells[cell])
        == arguments.map(source => source.value_in(audit.stage(now).job, 0))
    }
  }
}

proof fn acts(audit: Audit, now: Mark, trace: Trace, reply: Reply, exit: Exit, next: Mark) {
  spec counter = audit.code.sites[now.at].counter

  require audit.code.is_well_formed(), audit.is_ready(now), not audit.code.is_move(now.at)
  require audit.trace_at(audit.code.sites[now.at].point, audit.code.sites[now.at].known) == trace
  require audit.can_take(trace, exit), audit.acts(trace, counter, error_of(reply), exit)
  require audit.reply(now, next.calls) == reply, audit.code.suits(next)

  spec world = World { cells: now.cells, result: number_of(reply), calls: now.calls }

  require exit.is_taken(world, next),
    exit.steps == now.budget - next.budget - audit.code.sites[now.at].steps - 1

  claim audit.leads(now, next)

  begins(audit, now, trace, world)
  if audit.step(trace, counter, error_of(reply), :result) is some(stepped) {
    steps(audit, trace, counter, reply, :result, stepped, world, next.calls)
    later = World { ..world, calls: next.calls }
    arrives(audit, stepped, exit, later, next)
    (rules, between) =
      (audit.graph.rules, Stage { job: audit.job(stepped, world), calls: next.calls })
    reference.starts(rules, audit.stage(now))
    reference.goes_on(rules, audit.stage(now), 0, audit.stage(now), between)
    reference.joins(
      rules,
      audit.stage(now),
      1,
      between,
      exit.steps + audit.site(next.at).steps,
      audit.stage(next),
    )
  }
}

proof fn action_is_sound(audit: Audit, now: Mark, next: Mark) {
  require audit.code.is_well_formed(), audit.is_ready(now), audit.code.is_step(now, next)

  spec op = audit.code.ops[now.at]

  require not audit.code.is_move(now.at),
    op.kind is not :jump,
    op.comparison() is none,
    audit.checks_op(now.at)

  claim audit.leads(now, next)

  kernel.keeps_suiting(audit.code, now, next)
  acts_alike(audit, now, next.calls)
  site = audit.code.sites[now.at]
  prove audit.site(now.at) == site
  if audit.trace_at(site.point, site.known) is some(trace)
      and audit.reply(now, next.calls) is some(reply) {
    if reply is :error(kind, number) {
      value = if op.operator() is none { number } else { 0 }
      prove every index in 0..site.catches.size {
        entry = site.catches[index]
        if entry.kind == kind
            and next.has_jumped(
              now,
              now.cells.with_item_at(entry.into, value),
              entry.target,
              entry.cost,
            ) {
          audit.leads(now, next)
        }
      } by {
        exit = exit_for(op, site, site.catches[index])
        acts(audit, now, trace, reply, exit, next)
      }
    } else {
      acts(
        audit,
        now,
        trace,
        reply,
        Exit { target: now.at + 1, steps: -site.steps - 1, write: (op.into, Term.result) },
        next,
      )
    }
  }
}

// Each op of code that passes stands for as many steps of the reference as it counts.
pub proof fn op_is_sound(audit: Audit, now: Mark, next: Mark) {
  require audit.code.is_well_formed(),
    audit.passes(),
    audit.is_ready(now),
    audit.code.is_step(now, next)
  claim audit.leads(now, next)

  op = audit.code.ops[now.at]
  if audit.code.is_move(now.at) {
    move_is_sound(audit, now, next)
  } else if op.kind is :jump or op.comparison() is not none {
    jump_is_sound(audit, now, next)
  } else {
    action_is_sound(audit, now, next)
  }
}

// One run of audited code, which took over from the interpreter at `start`. By the time that it has
// made some progress, it has stood in for `credit` more instructions than that.
pub spec data Course {
  graph: Graph,
  code: Code,
  points: Map<NodeId, Point>,
  start: Stage,
  credit: Int,
}

pub spec fn Course.audit(self) -> Audit { Audit { graph: @graph, code: @code, points: @points } }

pub spec fn Course.reaches(self, now: Mark) -> Bool {
  opaque

  claim if result { @code.is_well_formed() and @code.suits(now) }

  @code.is_well_formed()
    and @audit().passes()
    and @audit().is_ready(now)
    and @graph.rules.leads(@start, @audit().progress(now) + @credit, @audit().stage(now))
}

pub proof fn goes_on(course: Course, now: Mark, next: Mark) {
  require course.reaches(now), course.code.is_step(now, next)
  claim course.reaches(next)

  audit = course.audit()
  op_is_sound(audit, now, next)
  (done, more) = (audit.progress(now) + course.credit, audit.progress(next) - audit.progress(now))
  reference.joins(course.graph.rules, course.start, done, audit.stage(now), more, audit.stage(next))
}

// A course for code that hasn't been entered yet.
pub spec fn unused(graph: Graph, code: Code, points: Map<NodeId, Point>) -> Course {
  job = Snapshot { frames: [], values: [], globals: [], inquiries: [] }
  Course { graph, code, points, start: Stage { job, calls: [] }, credit: 0 }
}

pub proof fn has_entrance(audit: Audit, node: NodeId) {
  require audit.code.is_well_formed(), audit.passes(), audit.points.has(node)

  spec point = audit.points[node]
  claim audit.can_enter(node, point)
  claim audit.graph.is_whole(node, point.cells.size) and point.entrance.at < audit.code.sites.size
  claim point.entrance.steps <= audit.site(point.entrance.at).steps
}

// A machine that has a job's numbers in a point's cells, and is at its entrance, stands for it.
pub proof fn enters(course: Course, node: NodeId, now: Mark) {
  spec (point, job) = (course.points[node], course.start.job)

  require course.code.is_well_formed(), course.audit().passes(), course.points.has(node)
  require node < course.graph.node_count(),
    course.graph.position(node).has(course.graph.rules.program, job)
  require course.code.suits(now), now.at == point.entrance.at, now.calls == course.start.calls
  require now.budget == course.credit + point.entrance.steps
  require every at, cell in point.cells { (job.globals + job.values).get(at) == now.cells[cell] }

  claim course.reaches(now)

  (audit, world) = (course.audit(), World { cells: now.cells, result: 0, calls: now.calls })

  // The audit has checked the way in at this node.
  has_entrance(audit, node)
  if audit.trace_at(node, []) is some(trace) {
    prove trace.terms.map(term => term.value_in(world)) == job.globals + job.values
    prove audit.job(trace, world) == job
    arrives(
      audit,
      trace,
      Exit { target: point.entrance.at, steps: -point.entrance.steps },
      world,
      now,
    )
  }
}

// What a machine that isn't at a move says of the job.
pub proof fn rests(course: Course, now: Mark) {
  require course.reaches(now), not course.code.is_move(now.at)

  spec site = course.code.sites[now.at]
  spec numbers = course.points[site.point].cells.map(cell => now.cells[cell])
  spec job = course.graph.snapshot(site.point, numbers)
  claim course.points.has(site.point) and course.graph.is_whole(site.point, numbers.size)
  claim site.steps - now.budget + course.credit >= 0
  claim course.graph.rules.leads(course.start, site.steps - now.budget + course.credit, Stage {
    job,
    calls: now.calls,
  })

  claim every call: HostCall {
    if course.code.is_next_call(now, call) { course.graph.rules.is_next_call(job, call) }
  }

  unfold course.reaches(now)
  audit = course.audit()
  prove course.code.landing_of(now.at) == now.at
  prove audit.numbers(now) == numbers
  prove every call: HostCall {
    if course.code.is_next_call(now, call) { course.graph.rules.is_next_call(job, call) }
  } by {
    // The audit has checked this op against the node's action.
    prove audit.checks_op(now.at)
    acts_alike(audit, now, now.calls + [call])
    graph.calls_host(course.graph, site.point, audit.stage(now), call)
  }
}
