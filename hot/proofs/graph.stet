// What an edge means, and why one that was recorded from one job's step is right for any job that
// meets its guards.

part of graph

// Whether every job that takes this edge makes a step of the reference.
pub spec fn Edge.is_faithful(
  self,
  rules: Rules,
  here: Position,
  action: Action?,
  there: Position,
) -> Bool {
  is_sound(rules, here, action, Edge { ..self, count: 0 }, there)
}

spec fn is_sound(
  rules: Rules,
  here: Position,
  action: Action?,
  edge: Edge,
  there: Position,
) -> Bool {
  opaque

  every before: Stage {
    every after: Stage {
      if here.has(rules.program, before.job)
          and there.has(rules.program, after.job)
          and edge.takes(action, before, after) {
        rules.is_step(before, after)
      }
    }
  }
}

pub spec fn Edge.takes(self, action: Action?, before: Stage, after: Stage) -> Bool {
  all_hold(@guards, before.job)
    and match outcome(action_of(action, @counter), before, after.calls) {
      some(:value(value)) => @error is none and @gives(before.job, value, after.job)
      some(:error(kind, detail)) => @error == kind and @gives(before.job, detail, after.job)
      none => false
    }
}

// How an action ends. That's none unless the host got just the call that the action makes, if any.
pub spec fn outcome(action: Action?, before: Stage, calls: [HostCall]) -> Reply? {
  now = before.job
  match action {
    some(:call_host(function, arguments)) => {
      call = calls.last() else return none
      is_made = calls == before.calls + [call]
        and call.function == function
        and call.arguments == arguments.map(source => source.value_in(now, 0))
      if is_made { call.reply } else { none }
    }
    some(:compute(left, operator, right)) if calls == before.calls =>
      reference.arithmetic(left.value_in(now, 0), operator, right.value_in(now, 0))
    none if calls == before.calls => Reply.value(0)
    else => none
  }
}

pub spec fn Edge.gives(self, now: Snapshot, outcome: Int, next: Snapshot) -> Bool {
  (every write in @writes { number_in(next, write.0) == write.1.value_in(now, outcome) })
    and every variable in 0..next.globals.size + next.values.size {
      (any write in @writes { write.0 == variable })
        or number_in(next, variable) == if variable < @kept { number_in(now, variable) } else { 0 }
    }
}

pub spec fn number_in(job: Snapshot, variable: Int) -> Int {
  job.globals.get(variable) else job.values.get(variable - job.globals.size) else 0
}

pub spec fn Source.value_in(self, job: Snapshot, outcome: Int) -> Int {
  match self {
    :variable(variable) => number_in(job, variable)
    :constant(number) => number
    :result => outcome
  }
}

pub spec fn Guard.holds_in(self, job: Snapshot) -> Bool {
  offers.compares(@left.value_in(job, 0), @comparison, @right.value_in(job, 0))
}

pub spec fn all_hold(guards: [Guard], job: Snapshot) -> Bool {
  every guard in guards { guard.holds_in(job) }
}

// Whether the nodes of `before` are still there, for the same positions.
pub spec fn Graph.extends(self, before: Graph) -> Bool {
  @rules == before.rules
    and before.nodes.size <= @nodes.size
    and every id in 0..before.nodes.size { @nodes.key_at(id) == before.nodes.key_at(id) }
}

// Returns the job that's at a node with these numbers.
pub spec fn Graph.snapshot(self, id: NodeId, numbers: [Int]) -> Snapshot {
  opaque

  require @is_whole(id, numbers.size),
    every number in numbers { Int.min_value() <= number <= Int.max_value() }
  claim @position(id).has(@rules.program, result) and result.globals + result.values == numbers
  claim every variable: Variable {
    number_in(result, variable) == (numbers.get(variable) else 0)
  }

  (here, count) = (@position(id), @rules.program.global_names.size)
  Snapshot {
    frames: here.frames,
    inquiries: here.inquiries,
    globals: numbers[..count],
    values: numbers[count..],
  }
}

// Whether a node is in the graph, and has this many variables.
pub spec fn Graph.is_whole(self, id: NodeId, count: Int) -> Bool {
  id < @nodes.size and @nodes.value_at(id).variable_count == count
}

// A step that a job really made.
pub spec data Move { before: Stage, after: Stage }

pub spec fn Move.is_between(
  self,
  rules: Rules,
  here: Position,
  numbers: [Int],
  there: Position,
) -> Bool {
  rules.is_step(@before, @after)
    and here.has(rules.program, @before.job)
    and there.has(rules.program, @after.job)
    and numbers == @before.job.globals + @before.job.values
}

spec fn Step.rules(self) -> Rules { Rules { program: @program, max_depth: @max_depth } }

spec fn Step.is_real(self) -> Bool {
  @program.is_valid()
    and @here.fits(@program)
    and @there.fits(@program)
    and @seen.is_between(@rules(), @here, @numbers, @there)
}

spec fn Step.scene(self, job: Snapshot) -> Scene {
  require @here.inquiries.size > 0

  @rules().scene(job, @here.inquiries[@here.inquiries.size - 1])
}

// Whether these guards held, and no job that meets them is offered the restart above `frame`, or
// among the first `count` of its scopes.
spec fn Step.rules_out(self, guards: [Guard], restart: Restart, frame: Int, count: Int) -> Bool {
  @here.inquiries.size > 0 and all_hold(guards, @seen.before.job) and every job: Snapshot {
    every place: Place {
      is_done = place.frame > frame or (place.frame == frame and place.scope < count)
      if @here.has(@program, job) and all_hold(guards, job) and is_done {
        not @scene(job).allows_as(place, restart)
      }
    }
  }
}

spec fn is_action_at(program: Program, here: Position, action: Action?) -> Bool {
  top = here.frames.last() else return false
  op = program.code.get(top.next) else return false
  start = program.global_names.size + top.base
  match op.decode() {
    :compute(_, left, operator, right) => action is some(:compute(a, same, b))
      and same == operator
      and a.is_of(:slot(left), start)
      and b.is_of(right, start)
    :call_host(_, function, first) => action is some(:call_host(same, arguments))
      and same == function
      and program.host_functions.get(function.number)?.parameter_count == arguments.size
      and every at, source in arguments {
        program.arguments.get(first + at) is some(slot) and source.is_of(:slot(slot), start)
      }
    else => action is none
  }
}

// `start` is the variable of the frame's first register.
spec fn Source.is_of(self, reading: Reading, start: Int) -> Bool {
  match reading {
    :slot(slot) => self is :variable(variable) and variable == start + slot
    :global(global) => self == :variable(global.number)
    :constant(number) => self == :constant(number)
    :detail => self == :constant(0)
  }
}

proof fn success_is_faithful(rules: Rules, here: Position, action: Action?, edge: Edge) {
  require rules.program.is_valid(), here.fits(rules.program)
  require is_action_at(rules.program, here, action), action is not none
  require edge == success_at(rules.program, here, edge.to)
  claim edge.is_faithful(rules, here, action, here.following())

  unfold is_sound(rules, here, action, Edge { ..edge, count: 0 }, here.following())
  prove every before: Stage {
    every after: Stage {
      if here.has(rules.program, before.job)
          and here.following().has(rules.program, after.job)
          and edge.takes(action, before, after) {
        rules.is_step(before, after)
      }
    }
  } by {
    unfold rules.is_step(before, after)
    spells_out(before.job, after.job)
  }
}

// A job's numbers by their own indexes, so that a fact about variables applies to them.
proof fn spells_out(now: Snapshot, next: Snapshot) {
  claim every at, value in next.globals { value == number_in(next, at) }
  claim every at, value in next.values { value == number_in(next, next.globals.size + at) }
  claim every at, value in now.values { value == number_in(now, now.globals.size + at) }
}

proof fn step_is_faithful(step: Step, action: Action?, edge: Edge) {
  require step.is_real(), is_action_at(step.program, step.here, action), edge == step.edge(edge.to)
  claim edge.is_faithful(step.rules(), step.here, action, step.there)

  prove every before: Stage {
    every after: Stage {
      if step.is_taken(action, edge, before, after) { step.rules().is_step(before, after) }
    }
  } by {
    instruction = step.here.instruction(step.program)
    if instruction is :choose(_, _) {
      repeats_choice(step, action, edge, before, after)
    } else if instruction is :leave(_) {
      repeats_return(step, action, edge, before, after)
    } else if step.there.inquiries.size > step.here.inquiries.size {
      repeats_error(step, action, edge, before, after)
    } else if instruction is :call(_, _, _) {
      repeats_call(step, action, edge, before, after)
    } else {
      repeats_in_frame(step, action, edge, before, after)
    }
  }
}

spec fn Step.is_taken(self, action: Action?, edge: Edge, before: Stage, after: Stage) -> Bool {
  @is_real()
    and is_action_at(@program, @here, action)
    and @here.has(@program, before.job)
    and @there.has(@program, after.job)
    and edge.takes(action, before, after)
}

proof fn repeats_in_frame(step: Step, action: Action?, edge: Edge, before: Stage, after: Stage) {
  require step.is_taken(action, edge, before, after), edge == step.edge(edge.to)
  require step.there.inquiries.size <= step.here.inquiries.size
  require step.here.instruction(step.program) is not :choose(_, _) | :leave(_) | :call(_, _, _)
  claim step.rules().is_step(before, after)

  unfold step.rules().is_step(step.seen.before, step.seen.after)
  unfold step.rules().is_step(before, after)
  spells_out(before.job, after.job)
}

proof fn repeats_call(step: Step, action: Action?, edge: Edge, before: Stage, after: Stage) {
  require step.is_taken(action, edge, before, after), edge == step.edge(edge.to)
  require step.there.inquiries.size <= step.here.inquiries.size
  require step.here.instruction(step.program) is :call(_, _, _)
  claim step.rules().is_step(before, after)

  unfold step.rules().is_step(step.seen.before, step.seen.after)
  unfold step.rules().is_step(before, after)
  spells_out(before.job, after.job)
}

proof fn repeats_error(step: Step, action: Action?, edge: Edge, before: Stage, after: Stage) {
  require step.is_taken(action, edge, before, after), edge == step.edge(edge.to)
  require step.there.inquiries.size > step.here.inquiries.size
  require step.here.instruction(step.program) is not :choose(_, _) | :leave(_)
  claim step.rules().is_step(before, after)

  unfold step.rules().is_step(step.seen.before, step.seen.after)
  unfold step.rules().is_step(before, after)
  spells_out(before.job, after.job)
  following = u32(step.here.frames[step.here.top()].next + 1)
  (seen, now) = (step.seen.before.job.at(following), before.job.at(following))
  detail: Source = match step.here.instruction(step.program) {
    :compute(_, slot, _, _) | :raise(slot, _) => step.read(:slot(slot))
    :call_host(_, _, _) => :result
    else => :constant(step.max_depth)
  }

  number = if outcome(action, before, after.calls) is some(:error(_, given)) { given } else { 0 }
  starts_handler(step, edge, detail, number, seen, none, before.job, now, after.job)
}

proof fn repeats_return(step: Step, action: Action?, edge: Edge, before: Stage, after: Stage) {
  require step.is_taken(action, edge, before, after), edge == step.edge(edge.to)
  require step.here.instruction(step.program) is :leave(_)
  claim step.rules().is_step(before, after)

  spells_out(before.job, after.job)
  depth = step.here.top()
  (seen, now) =
    (step.rules().unwound(step.seen.before.job, depth), step.rules().unwound(before.job, depth))
  prove now.frames == seen.frames and now.inquiries == seen.inquiries
  prove now.values == before.job.values[..end_of(step.program, now.frames)]
  if step.here.inquiries.last() is some(inquiry) and inquiry.depth == depth {
    prove step.there.top() == depth
    starts_handler(step, edge, step.detail(), 0, seen, inquiry.place, before.job, now, after.job)
  } else {
    prove step.there.frames == now.frames and step.there.inquiries == now.inquiries
    prove after.job.globals == now.globals
  }
}

// Which handler is asked depends only on the position and on the kind of error. `now` is `job` as
// its error is passed on, and `seen` is the same for the job that was recorded.
proof fn starts_handler(
  step: Step,
  edge: Edge,
  detail: Source,
  number: Int,
  seen: Snapshot,
  declined: Place?,
  job: Snapshot,
  now: Snapshot,
  next: Snapshot,
) {
  spec kind = step.there.inquiries[step.there.inquiries.size - 1].kind

  require step.is_real(), step.there.inquiries.size > 0
  require step.there.has(step.program, next), step.here.has(step.program, job)
  require any fault: Fault {
    step.rules().passes_on(seen, fault, declined, step.seen.after.job)
  }

  require now.frames == seen.frames, now.inquiries == seen.inquiries, now.globals == job.globals
  require now.values.size == seen.values.size, now.values.is_prefix_of(job.values)
  require now.values.size == end_of(step.program, now.frames)
  require Edge { ..edge, error: none } == step.start_handler(edge.to, detail)
  require edge.gives(job, number, next), Int.min_value() <= number <= Int.max_value()

  claim step.rules()
    .passes_on(now, Fault { kind, detail: detail.value_in(job, number) }, declined, next)

  asked = step.there.inquiries[step.there.inquiries.size - 1]
  owner = now.frames[asked.place.frame]
  scope = step.program.routines[owner.routine].handlers[asked.place.scope]
  (end, count) = (now.values.size, scope.arguments.size)
  prove step.there.frames[asked.depth].base == end + 1
    and step.there.frames[asked.place.frame] == owner
  prove edge.kept == now.globals.size + end and edge.writes.size == count + 3
  appends(edge, job, number, next)
  prove now.values.is_prefix_of(next.values)

  prove owner.end(step.program) <= end
  prove every at, slot in scope.arguments {
    number_in(next, edge.kept + 1 + at) == now.values.get(owner.base + slot)
  } by {
    prove edge.writes[1 + at].1
      == :variable(step.there.register(step.program, asked.place.frame, slot))
  }
}

// What an edge gives if its writes follow the variables that it keeps.
proof fn appends(edge: Edge, now: Snapshot, number: Int, next: Snapshot) {
  require edge.gives(now, number, next),
    every at, write in edge.writes { write.0 == edge.kept + at }
  claim every at in 0..next.globals.size + next.values.size {
    number_in(next, at)
      == if at < edge.kept {
        number_in(now, at)
      } else {
        edge.writes.get(at - edge.kept)?.1.value_in(now, number) else 0
      }
  }
}

proof fn repeats_choice(step: Step, action: Action?, edge: Edge, before: Stage, after: Stage) {
  require step.is_taken(action, edge, before, after), edge == step.edge(edge.to)
  require step.here.instruction(step.program) is :choose(_, _)
  claim step.rules().is_step(before, after)

  spells_out(before.job, after.job)
  following = u32(step.here.frames[step.here.top()].next + 1)
  (seen, now) = (step.seen.before.job.at(following), before.job.at(following))
  if step.here.instruction(step.program) is :choose(slot, restart)
      and step.here.inquiries.size > 0 {
    prove step.scene(seen) == step.scene(step.seen.before.job)
    prove step.scene(now) == step.scene(before.job)
    prove edge.guards == step.search(restart).guards
    if step.search(restart).place is some(place) {
      prove step.scene(seen).is_innermost(place, restart)
        and step.scene(now).is_innermost(place, restart)
      (given, value) = (
        slot.map(from => step.seen.before.job.read(:slot(from))),
        slot.map(from => before.job.read(:slot(from))),
      )

      // Only one offer is the innermost, so it's the one that the interpreter took.
      prove every other: Place {
        if step.scene(seen).is_innermost(other, restart) { other == place }
      }

      prove step.rules().restarts(seen, place, given, step.seen.after.job)
      rest = step.rules().unwound(now, place.frame + 1)
      prove rest.values == before.job.values[..end_of(step.program, step.there.frames)]
      scope = step.program.routines[step.here.frames[place.frame].routine].restarts[place.scope]
      prove edge.counter == scope.counter?.number
      counts(edge, scope.counter, before, after)
      prove after.job.globals == now.counted_in(scope.counter).globals
      prove step.rules().restarts(now, place, value, after.job)
    }
  }
}

// What an edge does to the globals if the only one that it writes is its counter.
proof fn counts(edge: Edge, counter: Global?, before: Stage, after: Stage) {
  spec size = before.job.globals.size

  require edge.takes(none, before, after), edge.error is none, edge.counter == counter?.number
  require after.job.globals.size == size, size <= edge.kept
  require every write in edge.writes { write.0 >= size or edge.counter == write.0 }
  require edge.counter is not some(variable)
    or (variable < size and edge.writes.last() == (variable, Source.result))

  claim after.job.globals == before.job.counted_in(counter).globals
}

// A job that takes one of the graph's edges makes a step of the reference.
pub proof fn takes(steps: Graph, id: NodeId, edge: Edge, before: Stage, after: Stage) {
  require id < steps.node_count(), steps.node(id).edges.has(edge), edge.to < steps.node_count()
  require steps.position(id).has(steps.rules.program, before.job)
  require steps.position(edge.to).has(steps.rules.program, after.job)
  require edge.takes(steps.node(id).action, before, after)
  claim steps.rules.is_step(before, after)

  counted = Edge { ..edge, count: 0 }
  prove counted.takes(steps.node(id).action, before, after)
}

// The call that a node's action makes is the one that its instruction does.
pub proof fn calls_host(steps: Graph, id: NodeId, now: Stage, call: HostCall) {
  require id < steps.node_count(), steps.position(id).has(steps.rules.program, now.job)
  require outcome(steps.node(id).action, now, now.calls + [call]) is not none
  claim steps.rules.is_next_call(now.job, call)
}
