// Decides when a job is watched, when what was seen is compiled, and when it's left alone.
//
// Watching is far slower than interpreting, and pays only if the job goes on to repeat itself. So
// its cost is kept as a debt (accounts.stet), which compiled code pays off. When the debt is too
// large, the job rests, which means that it's only interpreted.

import ../bytecode { Fault, HostFunction, Program }
import ../handlers { Inquiry }
import ../interpreter { Reply }
import ../reference { Rules, Stage }
import ../stack { Stack }
import ./accounts { Accounts, Tally, add }
import ./flow { Rejected }
import ./graph { Graph, Move, NodeId }
import ./plan { Plan, Stop }
import ./position { Position }

// A job that's over within this many instructions is never watched.
const warm_up = 1 << 19

// The fewest instructions that are watched before code is compiled.
const min_watch = 512

// These bound the memory that's used, with `position.max_size`. A size is about a count of frames
// and variables.
const max_graph_size = 1 << 17
const node_size = 12
const edge_size = 4

pub type Accelerator {
  pub readonly graph: Graph,
  graph_size: Tally = 0,
  pub readonly plan: Plan? = none,
  // How many more instructions are left to the interpreter.
  rest: Size = warm_up,
  accounts: Accounts = Accounts(),
  // How many instructions have been watched, while they're being counted for the next plan.
  watched: Tally? = none,
  // Whether what has been seen since the last plan could make a better one.
  has_news: Bool = false,
  steps_outside_plan: Tally = 0,
  // Set if the graph couldn't be compiled. Its nodes are still in use until the next visit.
  must_start_over: Bool = false,
  // Code that fails its audit only costs speed, so this is how a test notices it.
  pub readonly has_rejected: Bool = false,
}
  claim if @plan is some(plan) { @graph.extends(plan.graph) }

pub fn Accelerator.new(rules: ProofOnly<Rules>) -> Accelerator {
  proved require rules.program.is_valid()

  Accelerator { graph: Graph(rules) }
}

// A stretch of up to `steps` instructions, in which a job either rests or is watched.
pub data Turn { is_rest: Bool, steps: Size }

// Decides how a job starts on its next `steps` instructions. It also rests if they're too few to be
// worth entering its plan.
pub fn Accelerator.next_turn(self, steps: Size) -> Turn {
  if @rest > 0 { return Turn { is_rest: true, steps: min(@rest, steps) } }
  Turn { is_rest: @plan is some(plan) and steps < 2 * plan.margin, steps }
}

// Notes that a turn is over, after this many instructions.
pub fn Accelerator.end_turn(edit self, turn: Turn, steps: Size, has_failed: Bool) {
  if turn.is_rest {
    @rest -= min(@rest, steps)
  } else if has_failed {
    @accounts.refund_failed_run()
    @rest_if_in_debt()
  }
}

// Returns the node for where a job is, or none if it should be interpreted for a while. Earlier
// nodes are then no longer valid.
pub fn Accelerator.visit(
  edit self,
  program: Program,
  stack: Stack,
  inquiries: [Inquiry],
) -> NodeId? {
  proved require program == @graph.rules.program, position.is_live(program, stack.frames, inquiries)
  proved require stack.fits(program)
  claim never panics
  claim @graph.rules == old @graph.rules
  claim if result is some(node) {
    @graph.extends(old @graph)
      and node < @graph.node_count()
      and @graph.position(node) == Position(stack, inquiries)
  }

  size = stack.frames.size + stack.end(program) + program.global_names.size
  if size > position.max_size {
    @rest = warm_up
    return none
  }

  if @must_start_over or @graph_size > max_graph_size {
    @start_over()
    return none
  }

  known = @graph.node_count()
  node = @graph.visit(program, Position(stack, inquiries))
  if node == known {
    add(edit @graph_size, node_size + size)
    @accounts.charge(:first_visit(u16(size)))
  } else {
    @accounts.charge(:visit(u16(size)))
  }

  node
}

// Notes an instruction that was interpreted while the job was being watched.
pub fn Accelerator.record(
  edit self,
  program: Program,
  max_depth: Int,
  from: NodeId,
  numbers: [Int],
  to: NodeId,
  seen: ProofOnly<Move>,
) {
  proved require @graph.rules == Rules { program, max_depth }
  proved require from < @graph.node_count(), to < @graph.node_count()
  proved require seen.is_between(@graph.rules, @graph.position(from), numbers, @graph.position(to))
  claim never panics
  claim @graph.extends(old @graph)

  // Outside a watch the usual paths run unseen, so counting then would favor the rare ones.
  known = @graph.node(from).edges.size
  @graph.record(program, max_depth, from, numbers, to, Int(@watched is not none), seen)
  added = max(@graph.node(from).edges.size - known, 0)
  for edge in @graph.node(from).edges.last_items(added) {
    add(edit @graph_size, edge_size * (1 + edge.guards.size))
  }

  @accounts.charge(:recording(known))

  // A job that stays outside its plan for long has no code there, or the wrong constants.
  add(edit @steps_outside_plan, 1)
  if added > 0 or @steps_outside_plan > (@plan?.margin else 0) { @has_news = true }

  if edit @watched is some(count) {
    add(edit count, 1)
  } else if @has_news and @accounts.is_worth_compiling(@graph_size) {
    @watched = 0
  }

  @rest_if_in_debt()
}

// Returns whether the plan is now ready to run the job from this node. It may compile one first.
pub fn Accelerator.enter(
  edit self,
  node: NodeId,
  numbers: [Int],
  steps: Size,
  start: ProofOnly<Stage>,
) -> Bool {
  proved require node < @graph.node_count(),
    @graph.position(node).has(@graph.rules.program, start.job)
  proved require numbers == start.job.globals + start.job.values
  claim never panics
  claim identical(@graph, old @graph)
  claim if result { @plan is some(plan) and plan.is_ready(start, steps) }

  if @watched is some(count) {
    // Any other start would be one more join, where values might have to be moved.
    is_enough = count >= max(min_watch, 4 * Int(@graph.node_count()))
    if not (is_enough and @graph.node(node).is_loop_top) { return false }
    @compile(node, numbers)
  }

  edit plan = @plan else return false
  plan.enter(node, numbers, steps, start)
}

// Runs the plan that has been entered, as `Plan.run` does. `leave` has to follow, even if it fails.
pub fn Accelerator.run<E>(edit self, host: fn(HostFunction, [Int]) -> Reply fails E) -> Fault?
    fails E {
  proved require @plan is some(plan) and plan.is_ready(plan.trip().start, plan.trip().steps)
  claim identical(@graph, old @graph)
  claim old @plan is some(before)
    and @plan is some(after)
    and after.trip() == before.trip()
    and after.has_stopped(if succeeds { result } else { none })

  edit plan = @plan else panic("a plan has been entered")
  plan.run(host)
}

// Returns where the plan stopped, after it was entered with `steps` instructions left.
pub fn Accelerator.leave(edit self, steps: Size, host_error: ProofOnly<Fault?>) -> Stop {
  proved require @plan is some(plan) and plan.has_stopped(host_error) and plan.trip().steps == steps
  claim never panics
  claim identical(@graph, old @graph)
    and @graph.is_whole(result.node, result.numbers.size)
    and 0 < result.steps_left <= steps
  claim old @plan is some(plan)
    and @graph.rules.leads_up_to(
      plan.trip().start,
      steps - result.steps_left,
      Stage { job: @graph.snapshot(result.node, result.numbers), calls: result.calls },
      host_error,
    )

  plan = @plan else panic("a plan has been entered")
  stop = plan.stop(host_error)
  @accounts.credit(steps - stop.steps_left)
  @accounts.charge(:leaving)
  @steps_outside_plan = 0
  stop
}

pub fn Accelerator.compile(edit self, node: NodeId, numbers: [Int]) {
  proved require @graph.is_whole(node, numbers.size)
  claim never panics
  claim identical(@graph, old @graph)

  @accounts.charge(:compiling(@graph_size))
  (@watched, @has_news) = (none, false)
  @plan = none
  @plan = Plan(@graph, node, numbers) catch failure {
    if failure is Rejected(_) { @has_rejected = true }
    @must_start_over = true
    return
  }
}

fn Accelerator.rest_if_in_debt(edit self) {
  if @accounts.owes_too_much() { @rest = @accounts.settle() }
}

// Forgets the graph and the plan, and rests before making new ones.
fn Accelerator.start_over(edit self) {
  rest = @accounts.settle()
  self = Accelerator { graph: Graph(@graph.rules), rest, has_rejected: @has_rejected }
}
