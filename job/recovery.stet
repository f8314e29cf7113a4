// What a job does at an error: it asks its handlers in turn, and takes the restart that one
// chooses. If all decline it pauses, and `Job.choose` takes a restart for the operator.
//
// handlers.stet says which handler is next, and offers.stet which restarts may be chosen.

part of job

// Starts the search at the failing frame, so that it covers every handler.
fn Job.raise(edit self, fault: Fault) {
  proved require @state is :running, @program.has_kind(fault.kind)
  claim @has_passed_on(old self, (old self).search(fault.kind), fault, none)
  claim @rules().passes_on((old self).snapshot(), fault, none, @snapshot())
    and @has_same_course(old self)

  @ask_next_handler(fault, none)
}

// Ends the handler that has returned, and passes its error on to those outside it.
fn Job.decline(edit self) {
  proved require @state is :running
  proved require @inquiries.last() is some(last) and last.depth == @stack.frames.size - 1
  spec declined = (old @inquiries)[old @inquiries.size - 1]
  spec search = Search {
    program: old @program,
    frames: (old @stack.frames)[..declined.depth],
    inquiries: (old @inquiries)[..old @inquiries.size - 1],
    kind: declined.kind,
  }

  claim @has_passed_on(old self, search, (old self).fault_of(declined), declined.place)
  claim every value: Int { @rules().returns((old self).snapshot(), value, @snapshot()) }
  claim @has_same_course(old self)

  inquiry = @inquiries.pop() else panic("a handler is running")
  fault = inquiry.fault(@stack.frames, @stack.values)
  _ = @stack.frames.pop()
  @ask_next_handler(fault, inquiry.place)
}

// Starts the next handler for an error, or pauses if there are no more. `declined` is the last one
// that was asked, if any.
fn Job.ask_next_handler(edit self, fault: Fault, declined: Place?) {
  proved require @state is :running, @program.has_kind(fault.kind)
  proved require declined is not some(place) or place.frame < @stack.frames.size
  proved require declined is not some(place) or place.scope < 1 << 48
  claim never panics
  claim @has_passed_on(old self, (old self).search(fault.kind), fault, declined)
  claim @rules().passes_on((old self).snapshot(), fault, declined, @snapshot())
    and @has_same_course(old self)

  start = match declined {
    some(place) => Place { ..place, scope: place.scope + 1 }
    none => Place { frame: @stack.frames.size - 1, scope: 0 }
  }

  place = @search(fault.kind).first_from(start) else {
    @state = :paused(fault)
    @pause_count = @pause_count +% 1
    return
  }

  owner = @stack.frames[place.frame]
  scope = @program.routines[owner.routine].handlers[place.scope]
  @inquiries.push(Inquiry {
    kind: fault.kind,
    handler: scope.handler,
    place,
    depth: @stack.frames.size,
  })

  @stack.push_handler(@program, owner, scope, fault)
}

fn Job.choose_for_handler(edit self, restart: Restart, value: Int?) {
  proved require @state is :running
  proved require @program.restarts.get(restart.number)?.takes_value == (value is not none)
  claim never panics
  claim identical(self, old self)
    or ((old @inquiries).last() is some(asked) and any place: Place {
      (old self).scene((old self).fault_of(asked), asked.depth).allows_as(place, restart)
        and @has_restarted(old self, place, value)
    })

  // A restart that's on offer is taken, and no more frames go than for its innermost offer.
  claim if (old @inquiries).last() is some(asked) {
    every place: Place {
      if (old self).scene((old self).fault_of(asked), asked.depth).allows_as(place, restart) {
        place.frame < @stack.frames.size <= asked.depth
      }
    }
  }

  claim @rules().chooses((old self).snapshot(), restart, value, @snapshot())
    and @has_same_course(old self)

  inquiry = @inquiries.last() else return
  scene = @scene(@fault_of(inquiry), inquiry.depth)
  proof has_same_offers(self, inquiry)
  place = scene.innermost(restart) else return
  prove @rules().scene(@snapshot(), inquiry).is_innermost(place, restart)
  @restart_at(place, value)
}

// The handlers whose frames this discards are no longer running.
fn Job.restart_at(edit self, place: Place, value: Int?) {
  proved require place.frame < @stack.frames.size
  proved require place.scope < @program.routines[@stack.frames[place.frame].routine].restarts.size
  claim @has_restarted(old self, place, value)
    and @state == old @state
    and @has_same_course(old self)
  claim @rules().restarts((old self).snapshot(), place, value, @snapshot())

  scope = @program.routines[@stack.frames[place.frame].routine].restarts[place.scope]
  @stack.unwind(place.frame, scope, value)
  @inquiries.retain(inquiry => inquiry.depth <= place.frame)

  // A job can store anything in a counter, and a restart that's offered still has to work.
  if scope.counter is some(counter) and @globals[counter.number] < Int.max_value() {
    @globals[counter.number] += 1
  }
}

fn Job.restart_scope(self, place: Place) -> read RestartScope {
  @program.routines[@stack.frames[place.frame].routine].restarts[place.scope]
}

fn Job.fault_of(self, inquiry: Inquiry) -> Fault { inquiry.fault(@stack.frames, @stack.values) }

fn Job.search(self, kind: ErrorKind) -> Search {
  Search { program: @program, frames: @stack.frames, inquiries: @inquiries, kind }
}

// `depth` is the number of frames that there were at the error.
fn Job.scene(self, fault: Fault, depth: Size) -> Scene {
  Scene {
    program: @program,
    fault,
    frames: @stack.frames[..depth],
    values: @stack.values,
    globals: @globals,
  }
}
