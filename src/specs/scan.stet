// The terms that scan.stet's claims use. None of this runs. A name that ends in `_spec` says what
// the function without that ending has to answer. Keep the two apart, however alike they look, or
// one slip would change both.
part of scan

// Whether the limits hold this attempt back, given the present energies.
pub spec fn Scan.is_set_aside_spec(self, attempt: Attempt) -> Bool {
  @skipped.has(attempt.point)
    or (attempt.source is :neighbor(point)
      and @window is some(window)
      and @best.get(point) is some(start)
      and any _, win in @best { start.energy.units > win.energy.units + window.units })
}

pub spec fn Scan.is_owed_spec(self, attempt: Attempt) -> Bool {
  @pending.has(attempt) and not @is_set_aside_spec(attempt)
}

pub spec fn Scan.is_finished_spec(self) -> Bool {
  @running.is_empty() and every attempt in @pending { @is_set_aside_spec(attempt) }
}

// Limits hold back no more than the user asked for. Away from skipped points, that's nothing
// without a window, and with one it's never a seed or an attempt from the lowest energy.
pub proof fn limits_spare_the_rest(state: Scan, attempt: Attempt) {
  require state.pending.has(attempt), not state.skipped.has(attempt.point)
  claim if state.window is none or attempt.source is :seed(_) { not state.is_finished() }
  claim if attempt.source is :neighbor(point)
      and every _, win in state.best { state.best[point].energy <= win.energy } {
    not state.is_finished()
  }
}

spec fn Plan.has_seed(self, index: Int, point: Point) -> Bool {
  @seeds.get(index) is some(seed) and seed.point == point
}

spec fn has_source(plan: Plan, best: Map<Point, Win>, attempt: Attempt) -> Bool {
  match attempt.source {
    :seed(index) => plan.has_seed(index, attempt.point)
    :neighbor(point) => best.has(point) and plan.grid.are_neighbors(point, attempt.point)
  }
}

spec fn is_parent(
  plan: Plan,
  wins: Map<RunId, Win>,
  parent: ShapeId,
  point: Point,
  child: RunId,
) -> Bool {
  match parent {
    :seed(index) => plan.has_seed(index, point)
    :run(id) =>
      id < child and wins.get(id) is some(win) and plan.grid.are_neighbors(win.point, point)
  }
}

spec fn Scan.broke_down_in(self, attempt: Attempt, runs: Set<RunId>) -> Bool {
  any id in runs { (@breakdowns.get(attempt) else []).has(id) }
}

spec fn Scan.starts_from_best(self, run: Run) -> Bool {
  match run.attempt.source {
    :seed(index) => run.start == :seed(index)
    :neighbor(point) => @best.get(point) is some(win) and run.start == :run(win.run)
  }
}

// Whether `attempt` becomes pending when `run` ends with this outcome.
spec fn Scan.calls_for(self, run: Run, outcome: Outcome, attempt: Attempt) -> Bool {
  here = run.attempt.point
  match outcome {
    :solved(found) => attempt.source == :neighbor(here)
      and @plan.grid.are_neighbors(here, attempt.point)
      and if @best.get(here) is some(was) {
        found.units + @plan.tolerance.units < was.energy.units
      } else {
        true
      }
    :no_result => false
    :unanswered => attempt == run.attempt
  }
}

spec fn Scan.best_after(
  self,
  run: Run,
  outcome: Outcome,
  checksum: Checksum?,
  point: Point,
) -> Win? {
  was = @best.get(point)
  :solved(found) = outcome else return was
  if point != run.attempt.point { return was }
  if was is some(win) {
    is_redone =
      @redone_after.get(point) is some(last_old) and last_old >= win.run and run.id > last_old
    if win.energy < found or (win.energy == found and not is_redone) { return was }
  }

  Win { run: run.id, point, energy: found, parent: run.start, checksum }
}
