// Stands for numbers that aren't known until compiled code runs.

import ../bytecode { Comparison, Operator }
import ./cells { Cell }

// What a cell holds before an op, a constant, or what the op's action gives.
pub type Term = cell(Cell) | constant(Int) | result

// A comparison that holds. Those that say the same in different ways are made equal.
pub type Fact { left: Term, comparison: Comparison, right: Term }

Fact is Equal

pub fn Fact.new(left: Term, comparison: Comparison, right: Term) -> Fact {
  match comparison {
    :equal | :unequal | :less => Fact { left, comparison, right }
    :greater => Fact { left: right, comparison: :less, right: left }
    :at_least => at_least(left, right)
    :at_most => at_least(right, left)
  }
}

fn at_least(left: Term, right: Term) -> Fact {
  if right is :constant(low) and low > Int.min_value() {
    Fact { left: :constant(low - 1), comparison: :less, right: left }
  } else if left is :constant(high) and high < Int.max_value() {
    Fact { left: right, comparison: :less, right: :constant(high + 1) }
  } else {
    Fact { left, comparison: :at_least, right }
  }
}

pub fn Fact.opposite(self) -> Fact { Fact(@left, @comparison.opposite, @right) }

pub fn Fact.follows_from(self, facts: [Fact]) -> Bool {
  facts.has(self) or (@left is :constant(a) and @right is :constant(b) and @comparison.holds(a, b))
}

pub type Formula = (Term, Operator, Term)

// Whether two formulas always give the same value, or else the same kind of error.
pub fn compute_alike(wanted: Formula, actual: Formula) -> Bool {
  (left, operator, right) = wanted
  actual == wanted
    or (operator is :add | :multiply and actual == (right, operator, left))
    or (operator is :subtract
      and right is :constant(number)
      and number > Int.min_value()
      and actual == (left, Operator.add, Term.constant(-number)))
}
