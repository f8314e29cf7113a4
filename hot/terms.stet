// Stands for numbers that aren't known until compiled code runs.

import ../bytecode { Comparison, Operator }
import ../interpreter { Calls, Reply }
import ../offers { compares }
import ../reference
import ./cells { Cell, Cells }

// What a cell holds before an op, a constant, or what the op's action gives.
pub type Term = cell(Cell) | constant(Int) | result

// A comparison that holds. Those that say the same in different ways are made equal.
pub type Fact { left: Term, comparison: Comparison, right: Term }

Fact is Equal

pub fn Fact.new(left: Term, comparison: Comparison, right: Term) -> Fact {
  claim every world: World {
    result.holds_in(world) == compares(left.value_in(world), comparison, right.value_in(world))
  }

  match comparison {
    :equal | :unequal | :less => Fact { left, comparison, right }
    :greater => Fact { left: right, comparison: :less, right: left }
    :at_least => at_least(left, right)
    :at_most => at_least(right, left)
  }
}

fn at_least(left: Term, right: Term) -> Fact {
  if right is :constant(low) and low > Int.min_value() {
    Fact { left: :constant(low - 1), comparison: :less, right: left }
  } else if left is :constant(high) and high < Int.max_value() {
    Fact { left: right, comparison: :less, right: :constant(high + 1) }
  } else {
    Fact { left, comparison: :at_least, right }
  }
}

pub fn Fact.opposite(self) -> Fact {
  claim every world: World { result.holds_in(world) != @holds_in(world) }

  Fact(@left, @comparison.opposite, @right)
}

pub fn Fact.follows_from(self, facts: [Fact]) -> Bool {
  claim every world: World {
    if result and all_hold(facts, world) { @holds_in(world) }
  }

  facts.has(self) or (@left is :constant(a) and @right is :constant(b) and @comparison.holds(a, b))
}

pub type Formula = (Term, Operator, Term)

// Whether two formulas always give the same value, or else the same kind of error.
pub fn compute_alike(wanted: Formula, actual: Formula) -> Bool {
  claim every world: World {
    if result { are_alike(reply_in(wanted, world), reply_in(actual, world)) }
  }

  (left, operator, right) = wanted
  actual == wanted
    or (operator is :add | :multiply and actual == (right, operator, left))
    or (operator is :subtract
      and right is :constant(number)
      and number > Int.min_value()
      and actual == (left, Operator.add, Term.constant(-number)))
}

// What the terms stand for on one run through an op, and the host's calls before it.
pub data World { cells: Cells, result: Int, calls: Calls }

pub spec fn Term.value_in(self, world: World) -> Int {
  match self {
    :cell(cell) => world.cells[cell]
    :constant(number) => number
    :result => world.result
  }
}

pub spec fn Fact.holds_in(self, world: World) -> Bool {
  compares(@left.value_in(world), @comparison, @right.value_in(world))
}

pub spec fn all_hold(facts: [Fact], world: World) -> Bool {
  every fact in facts { fact.holds_in(world) }
}

pub spec fn reply_in(formula: Formula, world: World) -> Reply {
  reference.arithmetic(formula.0.value_in(world), formula.1, formula.2.value_in(world))
}

pub spec fn are_alike(a: Reply, b: Reply) -> Bool {
  a == b or (a is :error(kind, _) and b is :error(same, _) and kind == same)
}
