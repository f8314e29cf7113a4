// Marks the runs of ops that the kernel can do with one dispatch.

import ./kernel { Kind, Op }

// A longer run comes before one that it starts with.
const runs: List<(Kind, List<Kind>)> = [
  (:move_add_add, [:move, :add, :add]),
  (:move_add, [:move, :add]),
  (:add_add, [:add, :add]),
  (:add_move, [:add, :move]),
  (:multiply_thrice_divide, [:multiply, :multiply, :multiply, :divide_constant]),
  (:multiply_thrice, [:multiply, :multiply, :multiply]),
  (:multiply_twice_divide, [:multiply, :multiply, :divide_constant]),
  (:multiply_twice, [:multiply, :multiply]),
  (:multiply_divide, [:multiply, :divide_constant]),
  (:ask_1_thrice, [:ask_1, :ask_1, :ask_1]),
  (:ask_1_twice, [:ask_1, :ask_1]),
  (:ask_2_thrice, [:ask_2, :ask_2, :ask_2]),
  (:ask_2_twice, [:ask_2, :ask_2]),
]

// Each op is marked with the longest run that starts there, since a jump may land on any of them.
pub fn fuse(edit ops: List<Op>) {
  claim never panics

  count = ops.size
  ops.grow_by(kernel.window - 1, Op { kind: :jump })

  // A run passes a result on as the next op's left side.
  for at in 1..count {
    last = ops[at - 1].into
    edit op = ops[at]
    if op.kind is :add | :multiply and op.right == last {
      (op.left, op.right) = (op.right, op.left)
    }
  }

  for at in 0..count {
    (kind, _) = runs.first_where(((_, parts)) => starts_with_run(ops[at..], parts)) else continue
    is_alike = kind is :ask_2_thrice and share_left(ops[at..at + 3])
    ops[at].kind = if is_alike { :ask_2_thrice_alike } else { kind }
  }
}

// Whether each op reads the number that the first does as its left side.
fn share_left(ops: [Op]) -> Bool {
  cell = ops[0].left
  ops.all(op => op.left == cell) and ops[..ops.size - 1].all(op => op.into != cell)
}

fn starts_with_run(ops: [Op], parts: [Kind]) -> Bool {
  parts.size <= ops.size and parts.size.all_below(at => {
    takes_last_result = at > 0 and parts[at - 1] is :move | :multiply
    ops[at].kind == parts[at] and (not takes_last_result or ops[at].left == ops[at - 1].into)
  })
}
