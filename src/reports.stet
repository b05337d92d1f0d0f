// What the commands print about a scan.
import ./scan { Attempt, Plan, Scan }

pub fn describe(plan: Plan, attempt: Attempt) -> LogLine {
  match attempt.source {
    :seed(index) => "{attempt.point} from {plan.seeds[index].name}"
    :neighbor(point) => "{attempt.point} from {point}"
  }
}

pub fn summary(state: Scan) -> Text {
  solved = "{state.best.size} of {state.plan.grid.point_count()} points have an energy"
  if state.is_finished() {
    "finished: {solved}, after {state.run_count.with_noun("run", "runs")}"
  } else {
    "in progress: {solved}, with {state.running.size} running and {state.owed.size} owed"
  }
}
