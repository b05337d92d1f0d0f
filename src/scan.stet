// The rules of a scan: which attempts are owed, what a result changes, and when it's all finished.
// Nothing here touches the outside world. Each worker applies the same events to a Scan of its own.
import ./energy { Energy, Tolerance }
import ./grid { Grid, Point }

// A shape that the user supplied, and the point to try it at. `name` is only for reports.
pub data Seed { point: Point, name: Text }

pub data Plan { grid: Grid, tolerance: Tolerance, seeds: List<Seed> }

// A calculation that's worth making. It names a neighbor and not a shape, so that one that has had
// to wait starts from the neighbor's latest best. A seed is named by its position in the plan.
pub data Attempt { point: Point, source: Source }
pub type Source = seed(Int) | neighbor(Point)

// One worker's go at an attempt. Runs are numbered from 1, and a number is never used again.
pub data Run { id: RunId, attempt: Attempt, start: ShapeId, worker: Text }
pub type RunId = Int
pub type ShapeId = seed(Int) | run(RunId)

pub type Outcome =
  | solved(Energy)
  | no_result   // The calculator's answer is that this attempt leads nowhere.
  | unanswered  // The calculator or its worker broke down.

// A result that was its point's lowest when it arrived.
pub data Win { run: RunId, point: Point, energy: Energy, parent: ShapeId }

pub type Refusal = not_owed | not_running

pub type Scan {
  pub readonly plan: Plan,
  pub readonly best: Map<Point, Win> = Map(),
  pub readonly owed: Set<Attempt>,
  pub readonly running: Map<RunId, Run> = Map(),
  pub readonly run_count: Int = 0,
}
  claim every id, run in @running { run.id == id and id <= @run_count }
  // A point's recorded energy never rises, and is never forgotten.
  claim every method {
    every point, was in old @best { @best.get(point) is some(now) and now.energy <= was.energy }
  }
  // A finished scan stays finished, with the same results.
  claim every method {
    if (old self).is_finished() { @is_finished() and @best == old @best }
  }

pub fn Scan.new(take plan: Plan) -> Scan {
  claim result.best.is_empty() and result.running.is_empty()
  claim every index, seed in result.plan.seeds {
    result.owed.has(Attempt { point: seed.point, source: :seed(index) })
  }

  var owed = Set<Attempt>()
  for index, seed in plan.seeds {
    owed.add(Attempt { point: seed.point, source: :seed(index) })
  }

  Scan { plan, owed }
}

pub fn Scan.is_finished(self) -> Bool {
  claim result == (@owed.size + @running.size == 0)

  @owed.is_empty() and @running.is_empty()
}

pub fn Scan.next_run_id(self) -> RunId { @run_count + 1 }

// Gives an owed attempt to a worker.
pub fn Scan.start_run(edit self, attempt: Attempt, worker: Str) {
  // The attempt goes from owed to running, so nobody else can start it, and no other is lost.
  claim succeeds == (old @owed).has(attempt)
  claim if fails { identical(self, old self) }
  claim every other: Attempt {
    @owed.has(other) == ((old @owed).has(other) and other != attempt)
  }

  claim every id, run in old @running { @running.get(id) == run }
  claim if succeeds {
    @running.get((old self).next_run_id()) is some(run)
      and run.attempt == attempt
      and @starts_from_best(run)
  }

  if not @owed.has(attempt) { fail Refusal.not_owed }
  start: ShapeId = match attempt.source {
    :seed(index) => :seed(index)
    :neighbor(point) => :run(@best[point].run)
  }

  id = @next_run_id()
  @owed.swap_remove(attempt)
  @run_count = id
  @running[id] = Run { id, attempt, start, worker }
}

spec fn Scan.starts_from_best(self, run: Run) -> Bool {
  match run.attempt.source {
    :seed(index) => run.start == :seed(index)
    :neighbor(point) => @best.get(point) is some(win) and run.start == :run(win.run)
  }
}

// On a tie, the earlier result stays.
pub fn Scan.is_new_best(self, point: Point, found: Energy) -> Bool {
  win = @best.get(point) else return true
  found < win.energy
}

pub fn Scan.end_run(edit self, id: RunId, outcome: Outcome) {
  claim succeeds == (old @running).has(id)
  claim if fails { identical(self, old self) }
  claim not @running.has(id)
  claim every other: RunId {
    other == id or @running.get(other) == (old @running).get(other)
  }

  // No owed attempt is lost, and only those that the outcome calls for are added.
  claim if (old @running).get(id) is some(run) {
    every attempt: Attempt {
      @owed.has(attempt)
        == ((old @owed).has(attempt) or (old self).calls_for(run, outcome, attempt))
    }
  }

  // A result replaces its own point's best if it's lower, and nothing else does.
  claim if (old @running).get(id) is some(run) {
    every point: Point {
      @best.get(point) == (old self).best_after(run, outcome, point)
    }
  }

  run = @running.get(id) else fail Refusal.not_running
  (attempt, parent) = (run.attempt, run.start)
  match outcome {
    :solved(found) => @record(Win { run: id, point: attempt.point, energy: found, parent })
    :no_result => {}
    :unanswered => @owed.add(attempt)
  }

  @running.swap_remove(id)
}

fn Scan.record(edit self, win: Win) {
  require @running.has(win.run)

  if not @is_new_best(win.point, win.energy) { return }
  is_small = @best.get(win.point) is some(was) and was.energy - win.energy <= @plan.tolerance
  @best[win.point] = win
  if is_small { return }
  for point in @plan.grid.neighbors(win.point) {
    @owed.add(Attempt { point, source: :neighbor(win.point) })
  }
}

// Whether `attempt` becomes owed when `run` ends with this outcome.
spec fn Scan.calls_for(self, run: Run, outcome: Outcome, attempt: Attempt) -> Bool {
  here = run.attempt.point
  match outcome {
    :solved(found) => attempt.source == :neighbor(here)
      and @plan.grid.are_neighbors(here, attempt.point)
      and if @best.get(here) is some(was) {
        found.units + @plan.tolerance.units < was.energy.units
      } else {
        true
      }
    :no_result => false
    :unanswered => attempt == run.attempt
  }
}

spec fn Scan.best_after(self, run: Run, outcome: Outcome, point: Point) -> Win? {
  was = @best.get(point)
  :solved(found) = outcome else return was
  if point != run.attempt.point or (was is some(win) and win.energy <= found) { return was }
  Win { run: run.id, point, energy: found, parent: run.start }
}
