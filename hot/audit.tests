import ../job { accelerator_of }
import ../tests/helpers { looping, no_host }
import ./accelerator { watch_now }

test "the audit refuses code with a move out of order, a wrong count, cell, test or operator" {
  var job = looping(0, 1000, (edit f, total) => {
    (a, b) = (f.register("a"), f.register("b"))
    f.compute(b, b, :add, 3)
    f.when(total, :greater, 100, (edit high) => high.compute(a, a, :subtract, total))

    // Swapping two registers takes a cycle of moves.
    spare = f.register("spare")
    for (into, from) in [(spare, total), (total, b), (b, spare)] { f.set(into, from) }
    f.set(spare, 0)
  })

  watch_now(edit job)
  expect job.run_for(3000, no_host) is none
  compiled = accelerator_of(job).plan else panic("it's compiled by now")
  var code = copy compiled.code
  expect Audit { graph: accelerator_of(job).graph, code, points: compiled.points }.passes()

  for edit op in code.ops { op.kind = op.kind.alone() }
  move = code.ops.find_where(op => op.kind is :move) else panic("it has one")
  add = code.ops.find_where(op => op.kind is :add) else panic("it has one")
  branch = code.ops.find_where(op => op.kind is :if_less and op.cost != kernel.unaffordable)
    else panic("it has one")

  match each(0..6) {
    0 => code.ops.swap(move, move + 1)
    1 => code.ops[branch].cost += each(-1, 1)
    2 => code.ops[branch].kind = :if_at_least
    3 => code.ops[add].kind = :multiply
    4 => code.ops[add].into = cells.spare
    else => code.constants[0] += 1
  }

  expect code.is_well_formed()
  expect not Audit { graph: accelerator_of(job).graph, code, points: compiled.points }.passes()
}
