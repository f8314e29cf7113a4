// How steps add up to a run.

part of reference

internal proof fn starts(rules: Rules, start: Stage) {
  claim rules.leads(start, 0, start)

  prove rules.is_path(Path { stages: [start] }, start, 0, start)
}

internal proof fn goes_on(rules: Rules, start: Stage, count: Int, now: Stage, next: Stage) {
  require rules.leads(start, count, now), rules.is_step(now, next)
  claim rules.leads(start, count + 1, next)

  prove every path: Path {
    if rules.is_path(path, start, count, now) { rules.leads(start, count + 1, next) }
  } by {
    prove rules.is_path(Path { stages: path.stages + [next] }, start, count + 1, next)
  }
}

internal proof fn joins(
  rules: Rules,
  start: Stage,
  first: Int,
  middle: Stage,
  second: Int,
  end: Stage,
) {
  require rules.leads(start, first, middle), rules.leads(middle, second, end)
  claim first >= 0 and second >= 0 and rules.leads(start, first + second, end)

  prove every a: Path {
    every b: Path {
      if rules.is_path(a, start, first, middle) and rules.is_path(b, middle, second, end) {
        rules.leads(start, first + second, end)
      }
    }
  } by {
    prove rules.is_path(Path { stages: a.stages + b.stages[1..] }, start, first + second, end)
  }
}

// Like `joins`, for wherever a job may get to from here.
internal proof fn carries_on(rules: Rules, start: Stage, count: Int, now: Stage) {
  require rules.leads(start, count, now)
  claim every more: Size {
    every end: Stage {
      if rules.leads(now, more, end) { rules.leads(start, count + more, end) }
    }
  } by {
    joins(rules, start, count, now, more, end)
  }
}

internal proof fn reaches_itself(rules: Rules, start: Stage) {
  claim rules.reaches(start, start)

  starts(rules, start)
}

// Like `carries_on`, without the count.
internal proof fn extends(rules: Rules, start: Stage, now: Stage) {
  require rules.reaches(start, now)
  claim every more: Size {
    every end: Stage {
      if rules.leads(now, more, end) { rules.reaches(start, end) }
    }
  } by {
    prove every steps: Steps {
      if rules.leads(start, steps.count, now) { rules.reaches(start, end) }
    } by {
      joins(rules, start, steps.count, now, more, end)
    }
  }
}

internal proof fn is_one_step(rules: Rules, before: Stage, after: Stage) {
  claim rules.leads(before, 1, after) == rules.is_step(before, after)

  if rules.is_step(before, after) {
    prove rules.is_path(Path { stages: [before, after] }, before, 1, after)
  }
}
