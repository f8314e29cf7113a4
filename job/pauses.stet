// What a paused job shows its operator, and how that pause is told from any other.

part of job

fn Job.pause_id(self, fault: Fault) -> PauseId {
  proved require @state == :paused(fault)
  claim never panics
  claim result.number == @pause_count

  scene = @scene(fault, @stack.frames.size)
  PauseId { number: @pause_count, fingerprint: report.fingerprint(scene, @inquiries) }
}

fn Job.describe(self, fault: Fault) -> Pause {
  proved require @state == :paused(fault)
  claim never panics
  claim @is_shown_by(result)

  // A handler that fails takes nothing away: whatever it could have chosen, the operator can.
  claim every inquiry in @inquiries {
    every place: Place {
      if @rules().scene(@snapshot(), inquiry).allows(place) {
        any offer in result.options { offer.place == place }
      }
    }
  }

  (scene, id) = (@scene(fault, @stack.frames.size), @pause_id(fault))
  Pause {
    error: report.describe_error(@program, fault),
    while_handling: @inquiries.reversed()
      .map(inquiry => report.describe_error(@program, @fault_of(inquiry))),
    options: scene.options(@inquiries).map(place => report.describe_offer(scene, place, id)),
    frames: @stack.frames.reversed()
      .map(frame => report.describe_frame(@program, @stack.values, frame)),
    globals: report.named(@program.global_names, @globals),
  }
}
