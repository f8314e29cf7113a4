// What it has cost to watch a job and compile its loops, against what that has saved. The unit is
// the time of one interpreted instruction.
//
// The figures are rough, and only affect speed. Costs are rated high and savings low, so that a
// poor plan is soon given up.

// What the accelerator spends time on. A visit has the job's count of frames and variables,
// recording has a node's count of edges, and compiling has the graph's size.
pub type Work = visit(u16) | first_visit(u16) | recording(Size) | compiling(Tally) | leaving

// A visit looks the job's position up in the graph, and copies each of its frames and variables.
const lookup_cost = 100
const copying_cost = 2

// The first one to a position also makes a node, and hashes the position again to store it.
const new_node_cost = 200
const storing_cost = 2

// A step that's recorded is compared with each edge that its node already has.
const comparing_cost = 4

// The compiler and its audit go over each part of the graph many times.
const compiling_cost = 20

// Leaving a plan rebuilds the job's frames.
const leaving_cost = 100

inline fn Work.cost(self) -> Int {
  match self {
    :visit(size) => lookup_cost + copying_cost * size
    :first_visit(size) => lookup_cost + new_node_cost + (copying_cost + storing_cost) * size
    :recording(edges) => comparing_cost * edges
    :compiling(size) => compiling_cost * size
    :leaving => leaving_cost
  }
}

// Each instruction in compiled code is taken to save a quarter of its time. Most save far more.
const steps_per_saving = 4

// A job that owes more than this is left to the interpreter, for `rest_ratio` times its debt.
const max_debt = 1 << 18
const rest_ratio = 32

// Without this limit, a long good stretch would pay for a long bad one.
const max_savings = 1 << 22

// A count that only matters until it passes some limit, so it stops long before it could overflow.
const max_tally = 1 << 40
pub type Tally = Int where 0 <= it <= max_tally
type Debt = Int where -max_savings <= it <= max_tally

pub fn add(edit tally: Tally, more: Size) { tally = min(tally + more, max_tally) }

pub type Accounts {
  // The costs since the last rest, less the savings.
  debt: Debt = 0,
  // The costs since the last plan was compiled, which a better one might have avoided.
  waste: Tally = 0,
  // The cost of the latest visit, and of leaving any plan that ran from there.
  refundable: Tally = 0,
}

pub fn Accounts.new() -> Accounts { Accounts {} }

pub inline fn Accounts.charge(edit self, work: Work) {
  cost = work.cost()
  @debt = min(@debt + cost, max_tally)
  @waste = if work is :compiling(_) { 0 } else { min(@waste + cost, max_tally) }
  match work {
    :visit(_) | :first_visit(_) => @refundable = cost
    :leaving => add(edit @refundable, cost)
    :recording(_) | :compiling(_) => {}
  }
}

// Notes that compiled code has run this many instructions.
pub fn Accounts.credit(edit self, steps: Size) { @repay(steps / steps_per_saving) }

// Gives back most of what a run cost, when its host has failed. That says nothing against the plan,
// and at the full rates a job that gains from one would lose it. With an eighth of the charge, it's
// given up at about the point where interpreting is really faster.
pub fn Accounts.refund_failed_run(edit self) {
  @repay(@refundable * 7 / 8)
  @refundable = 0
}

fn Accounts.repay(edit self, amount: Size) { @debt = max(@debt - amount, -max_savings) }

// Whether doing without a better plan has cost as much as compiling one would.
pub fn Accounts.is_worth_compiling(self, graph_size: Tally) -> Bool {
  @waste >= Work.compiling(graph_size).cost()
}

pub fn Accounts.owes_too_much(self) -> Bool { @debt > max_debt }

// Clears the debt, and returns how many instructions the job has to rest for in exchange.
pub fn Accounts.settle(edit self) -> Size { max(replace(edit @debt, 0), max_debt) * rest_ratio }
