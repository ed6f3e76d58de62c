// Shows that the slowdown of a set's timed lifts agrees with the reports that they came from.

part of report

proof fn slowdown_agrees(reps: [Repetition], loss_limit: Int, found: Slowdown) {
  spec lifts = reps.filter_map(rep => rep.timed())

  require are_rightly_compared(reps, loss_limit)
  require any at in 0..lifts.size { found.is_of(lifts, at, loss_limit) }

  claim describes_later(found, reps)

  best_at = range_list(0, lifts.size).first_where(at => found.is_of(lifts, at, loss_limit)) else 0
  prove found.is_of(lifts, best_at, loss_limit)
  compared = reps.filter(rep => rep.is_compared())
  timed_are_compared(reps)
  best = compared[best_at]
  later = compared[best_at + 1..]
  later_are_last(reps, best_at)
  prove reps.filter(rep => rep.is_compared() and rep.number > found.best_number) == later
  prove best.is_fastest_of(reps)
  prove reps[best.number - 1] == best
  prove every rep in later {
    rep.is_tired == (percent_slower(rep.mean_speed_mm_s, found.best_speed_mm_s) >= loss_limit)
  } by {
    loses_to_best(reps, loss_limit, best, rep)
  }

  same_losses(later, lifts[best_at + 1..], found.best_speed_mm_s)
}

proof fn loses_to_best(reps: [Repetition], loss_limit: Int, best: Repetition, rep: Repetition) {
  require are_rightly_compared(reps, loss_limit), reps.has(best), best.is_fastest_of(reps)
  require reps.has(rep), rep.is_compared(), rep.number > best.number
  claim rep.is_tired == (percent_slower(rep.mean_speed_mm_s, best.mean_speed_mm_s) >= loss_limit)
}

spec fn are_timed_as(reps: [Repetition], lifts: [Timed]) -> Bool {
  lifts.size == reps.size and every at, rep in reps {
    lifts[at].number == rep.number and lifts[at].speed == rep.mean_speed_mm_s
  }
}

proof fn timed_are_compared(reps: [Repetition]) {
  claim are_timed_as(reps.filter(rep => rep.is_compared()), reps.filter_map(rep => rep.timed()))

  if reps.size > 0 { timed_are_compared(reps[..reps.size - 1]) }
}

proof fn same_losses(reps: [Repetition], lifts: [Timed], best: Int) {
  require are_timed_as(reps, lifts)
  claim reps.sum(rep => percent_slower(rep.mean_speed_mm_s, best))
    == lifts.sum(lift => percent_slower(lift.speed, best))

  if reps.size > 0 {
    same_losses(reps[..reps.size - 1], lifts[..lifts.size - 1], best)
  }
}

proof fn later_are_last(reps: [Repetition], best_at: Int) {
  spec compared = reps.filter(rep => rep.is_compared())

  require every at, rep in reps { rep.number == at + 1 }
  require 0 <= best_at < compared.size

  claim reps.filter(rep => rep.is_compared() and rep.number > compared[best_at].number)
    == compared[best_at + 1..]

  earlier = reps[..reps.size - 1]
  if best_at < earlier.filter(rep => rep.is_compared()).size { later_are_last(earlier, best_at) }
}
