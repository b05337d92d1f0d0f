// The rules of a scan: which attempts are owed, what a result changes, and when it's all finished.
// Nothing here touches the outside world. Each worker applies the same events to a Scan of its own.
part specs/scan

import json { Json }
import ./energy { Energy, Margin }
import ./grid { Grid, Point }

// A shape that the user supplied, and the point to try it at. `name` is only for reports.
pub data Seed { point: Point, name: Text, checksum: Checksum? = none }

// The SHA-256 of a shape's file, in hex. Older scans have none.
pub type Checksum = Text

pub data Plan { grid: Grid, tolerance: Margin, seeds: List<Seed> }

pub Plan is Json { is_saved = true }

// An older scan is given none, since the older workers that may share it can't read them. It gets
// its first with a seed from an amendment, which shuts those workers out anyway.
pub fn Plan.has_checksums(self) -> Bool { @seeds.any(seed => seed.checksum is not none) }

// A calculation that's worth making. It names a neighbor and not a shape, so that one that has had
// to wait starts from the neighbor's latest best. A seed is named by its position in the plan.
pub data Attempt { point: Point, source: Source }
pub type Source = seed(Int) | neighbor(Point)

// One worker's go at an attempt. Runs are numbered from 1, and no two in a journal share a number.
// But one is given out again if the scan is begun again, or its journal is cut back or restored.
pub data Run { id: RunId, attempt: Attempt, start: ShapeId, worker: Text }
pub type RunId = Int
pub type ShapeId = seed(Int) | run(RunId)

pub fn ShapeId.label(self) -> Text {
  match self {
    :seed(index) => "seed-{index}"
    :run(id) => "run-{id}"
  }
}

pub type Outcome =
  | solved(Energy)
  | no_result   // The calculator's answer is that this attempt leads nowhere.
  | unanswered  // The calculator or its worker broke down.

// A result that was its point's lowest when it arrived.
pub data Win { run: RunId, point: Point, energy: Energy, parent: ShapeId, checksum: Checksum? }

// A change to a scan that has begun. Its seeds are numbered after the others.
pub data Amendment {
  seeds: List<Seed> = [],
  skip: List<Point> = [],
  unskip: List<Point> = [],
  window: WindowChange = :keep,
  redo: List<Point> = [],
}

pub type WindowChange = keep | set(Margin) | remove

// A build refuses an amendment with a field that it doesn't know, so unused ones are left out.
pub Amendment is Json {
  is_saved = true
  omits_defaults = true
}

pub type Refusal = off_grid | not_owed | not_running

pub type Scan {
  pub readonly plan: Plan,
  pub readonly best: Map<Point, Win> = Map(),
  // Beaten ones are kept too, since they may be the ancestors of others.
  pub readonly wins: Map<RunId, Win> = Map(),
  // The attempts that wait for a worker. Each is either owed or set aside, and which is worked out
  // when it's asked, so a change of limits or energies has nothing to move and can't lose one.
  pub readonly pending: Set<Attempt>,
  pub readonly running: Map<RunId, Run> = Map(),
  pub readonly run_count: Int = 0,
  // The runs of each attempt that have gone unanswered since it last had an answer.
  pub readonly breakdowns: Map<Attempt, List<RunId>> = Map(),
  pub readonly skipped: Set<Point> = Set(),
  pub readonly window: Margin? = none,
  // The last run that had begun, anywhere, at each point's latest redo.
  pub readonly redone_after: Map<Point, RunId> = Map(),
  // This lets a claim say that there has been no amendment.
  pub readonly amendment_count: Int = 0,
  lowest: Win? = none,
}
  claim every id, run in @running { run.id == id and id <= @run_count }
  claim every id, win in @wins { win.run == id and id <= @run_count and not @running.has(id) }
  claim every point, win in @best { win.point == point and @wins.get(win.run) == win }
  claim if @lowest is some(low) { @best.get(low.point) == low }
  claim every _, win in @best { @lowest is some(low) and low.energy <= win.energy }
  // Each attempt, and so each result, is at a point of the grid.
  claim every attempt in @pending { @plan.grid.has(attempt.point) }
  claim every _, run in @running { @plan.grid.has(run.attempt.point) }
  claim every _, win in @wins { @plan.grid.has(win.point) }
  // Each attempt has a shape to start from.
  claim every attempt in @pending { has_source(@plan, @best, attempt) }
  claim every _, run in @running { has_source(@plan, @best, run.attempt) }
  // Each shape comes from its point's seed, or from an earlier win at a neighbor.
  claim every id, run in @running { is_parent(@plan, @wins, run.start, run.attempt.point, id) }
  claim every id, win in @wins { is_parent(@plan, @wins, win.parent, win.point, id) }
  // A breakdown is only held against an attempt that's still waiting for an answer.
  claim every attempt, _ in @breakdowns {
    @pending.has(attempt) or any _, run in @running { run.attempt == attempt }
  }
  // A point's recorded energy never rises, and is never forgotten.
  claim every method {
    every point, was in old @best { @best.get(point) is some(now) and now.energy <= was.energy }
  }
  // The plan only gains seeds, and a win that an ancestry may name never changes.
  claim every method {
    @plan.grid == old @plan.grid
      and @plan.tolerance == old @plan.tolerance
      and (old @plan.seeds).is_prefix_of(@plan.seeds)
  }
  claim every method {
    every id, win in old @wins { @wins.get(id) == win }
  }
  // Only an amendment changes the seeds or the limits, or redoes a point. Until one, a finished
  // scan stays finished, with the same results.
  claim every method {
    if @amendment_count == old @amendment_count {
      @plan == old @plan
        and @skipped == old @skipped
        and @window == old @window
        and @redone_after == old @redone_after
    } else {
      @amendment_count > old @amendment_count
    }
  }
  claim every method {
    if (old self).is_finished_spec() and @amendment_count == old @amendment_count {
      @is_finished_spec() and @best == old @best
    }
  }

pub fn Scan.new(take plan: Plan) -> Scan {
  claim succeeds == every seed in (old plan).seeds { (old plan).grid.has(seed.point) }
  claim if succeeds { result.plan == old plan and result.run_count == 0 }
  claim if succeeds {
    result.best.is_empty() and result.wins.is_empty() and result.running.is_empty()
  }

  claim if succeeds {
    result.skipped.is_empty() and result.window is none and result.redone_after.is_empty()
  }

  claim if succeeds {
    every attempt: Attempt {
      result.pending.has(attempt)
        == (attempt.source is :seed(index) and result.plan.has_seed(index, attempt.point))
    }
  }

  if not plan.seeds.all(seed => plan.grid.has(seed.point)) { fail Refusal.off_grid }
  var pending = Set<Attempt>()
  add_seed_attempts(edit pending, plan.seeds, 0)
  Scan { plan, pending }
}

fn add_seed_attempts(edit pending: Set<Attempt>, seeds: [Seed], first: Size) {
  claim every attempt: Attempt {
    pending.has(attempt)
      == ((old pending).has(attempt)
        or (attempt.source is :seed(index)
          and first <= index < seeds.size
          and seeds[index].point == attempt.point))
  }

  for index in first..seeds.size {
    pending.add(Attempt { point: seeds[index].point, source: :seed(index) })
  }
}

pub fn Scan.amend(edit self, amendment: Amendment) {
  claim succeeds
    == ((every seed in amendment.seeds { @plan.grid.has(seed.point) })
      and (every point in amendment.skip + amendment.unskip { @plan.grid.has(point) })
      and (every point in amendment.redo { @plan.grid.has(point) }))
  claim if fails { identical(self, old self) }

  // All of it takes effect.
  claim if succeeds { @plan.seeds == old @plan.seeds + amendment.seeds }
  claim if succeeds {
    every point: Point {
      @skipped.has(point)
        == (((old @skipped).has(point) or amendment.skip.has(point))
          and not amendment.unskip.has(point))
    }
  }

  claim if succeeds {
    match amendment.window {
      :keep => @window == old @window
      :set(window) => @window == window
      :remove => @window is none
    }
  }

  claim if succeeds {
    every point: Point {
      @redone_after.get(point)
        == if amendment.redo.has(point) { some(@run_count) } else { (old @redone_after).get(point) }
    }
  }

  // No attempt is lost. The only new ones are those of the new seeds, and those at a point that's
  // redone, from each of its neighbors that has an energy.
  claim every attempt: Attempt {
    @pending.has(attempt)
      == ((old @pending).has(attempt)
        or (attempt.source is :seed(index)
          and index >= old @plan.seeds.size
          and @plan.has_seed(index, attempt.point))
        or (succeeds
          and amendment.redo.has(attempt.point)
          and attempt.source is :neighbor(start)
          and @plan.grid.are_neighbors(start, attempt.point)
          and @best.has(start)))
  }

  // It leaves the results, the runs and the breakdowns alone.
  claim identical(@best, old @best) and identical(@wins, old @wins)
  claim identical(@running, old @running) and @run_count == old @run_count
  claim identical(@breakdowns, old @breakdowns)

  is_on_grid = amendment.seeds.all(seed => @plan.grid.has(seed.point))
    and (amendment.skip + amendment.unskip).all(point => @plan.grid.has(point))
    and amendment.redo.all(point => @plan.grid.has(point))
  if not is_on_grid { fail Refusal.off_grid }

  first_new = @plan.seeds.size
  @plan.seeds.extend(amendment.seeds)
  add_seed_attempts(edit @pending, @plan.seeds, first_new)
  for point in amendment.redo {
    add_redo_attempts(edit @pending, @plan.grid, @best, point)
    @redone_after[point] = @run_count
  }

  @skipped.extend(amendment.skip)
  for point in amendment.unskip { @skipped.swap_remove(point) }
  match amendment.window {
    :keep => {}
    :set(window) => @window = window
    :remove => @window = none
  }

  @amendment_count += 1
}

fn add_redo_attempts(
  edit pending: Set<Attempt>,
  layout: Grid,
  best: Map<Point, Win>,
  point: Point,
) {
  claim every attempt: Attempt {
    pending.has(attempt)
      == ((old pending).has(attempt)
        or (attempt.point == point
          and attempt.source is :neighbor(start)
          and layout.are_neighbors(start, point)
          and best.has(start)))
  }

  for start in layout.neighbors(point) {
    if best.has(start) { pending.add(Attempt { point, source: :neighbor(start) }) }
  }
}

fn Scan.is_set_aside(self, attempt: Attempt) -> Bool {
  claim result == @is_set_aside_spec(attempt)

  if @skipped.has(attempt.point) { return true }
  @window is some(window)
    and attempt.source is :neighbor(point)
    and @best.get(point) is some(start)
    and @lowest is some(low)
    and start.energy - low.energy > window
}

pub fn Scan.is_owed(self, attempt: Attempt) -> Bool {
  claim result == @is_owed_spec(attempt)

  @pending.has(attempt) and not @is_set_aside(attempt)
}

pub fn Scan.set_aside_count(self) -> Int { @pending.count(attempt => @is_set_aside(attempt)) }

pub fn Scan.owed_count(self) -> Int { @pending.size - @set_aside_count() }

pub fn Scan.is_finished(self) -> Bool {
  claim result == @is_finished_spec()

  @running.is_empty() and @pending.all(attempt => @is_set_aside(attempt))
}

pub fn Scan.next_run_id(self) -> RunId { @run_count + 1 }

// Seeds go first, and then the attempts that start from the lowest energy, whose results are the
// least likely to be beaten later. Those that have broken down go last, so as to hold nothing up.
// `own_breakdowns` has the runs in which the asking worker's calculator broke down.
pub fn Scan.next_attempt(self, own_breakdowns: Set<RunId>) -> Attempt? {
  claim if result is some(attempt) {
    @is_owed_spec(attempt) and (@running.is_empty() or not @broke_down_in(attempt, own_breakdowns))
  } else {
    every attempt in @pending {
      @is_set_aside_spec(attempt) or @broke_down_in(attempt, own_breakdowns)
    }
  }

  // Workers never all wait for each other.
  claim if result is none and @running.is_empty() { @is_finished_spec() }

  var choices = @pending.keys()
  choices.retain(attempt => {
    not @is_set_aside(attempt) and not @is_left_to_others(attempt, own_breakdowns)
  })

  choices.min_by(attempt => {
    breakdowns = @breakdowns.get(attempt)?.size else 0
    match attempt.source {
      :seed(_) => (breakdowns, Int.min_value())
      :neighbor(point) => (breakdowns, @best[point].energy.units)
    }
  })
}

// A run in progress may open more work, so a worker waits for that and doesn't repeat what it has
// broken down on. Runs are told apart by number, since workers' names needn't be unique.
fn Scan.is_left_to_others(self, attempt: Attempt, own_breakdowns: Set<RunId>) -> Bool {
  not @running.is_empty()
    and @breakdowns.get(attempt) is some(runs)
    and runs.any(id => own_breakdowns.has(id))
}

// Whether a worker that takes this attempt now may break down on it without that being counted.
// With nothing in progress it always counts, so that a hopeless attempt isn't retried forever.
pub fn Scan.excuses_breakdown(self, attempt: Attempt) -> Bool {
  not @running.is_empty() and @breakdowns.has(attempt)
}

// Gives an owed attempt to a worker.
pub fn Scan.start_run(edit self, attempt: Attempt, worker: Str) {
  // The attempt goes from owed to running, so nobody else can start it, and no other is lost.
  claim succeeds == (old self).is_owed_spec(attempt)
  claim if fails { identical(self, old self) }
  claim if succeeds {
    every other: Attempt {
      @pending.has(other) == ((old @pending).has(other) and other != attempt)
    }
  }

  // It adds just one run, under a number that this scan hasn't used.
  claim every id, run in old @running { @running.get(id) == run }
  claim every id, _ in @running { (old @running).has(id) or id == @run_count }
  claim if succeeds {
    @run_count == old @run_count + 1
      and @running.get(@run_count) is some(run)
      and run.attempt == attempt
      and run.worker == worker
      and @starts_from_best(run)
  }

  // It leaves the results, the breakdowns and the limits alone.
  claim identical(@best, old @best) and identical(@wins, old @wins)
  claim identical(@breakdowns, old @breakdowns) and @amendment_count == old @amendment_count

  if not @is_owed(attempt) { fail Refusal.not_owed }
  start = @start_of(attempt)
  id = @next_run_id()
  @pending.swap_remove(attempt)
  @run_count = id
  @running[id] = Run { id, attempt, start, worker }
}

// The shape that an owed attempt would start from now.
pub fn Scan.start_of(self, attempt: Attempt) -> ShapeId {
  match attempt.source {
    :seed(index) => :seed(index)
    :neighbor(point) => :run(@best[point].run)
  }
}

// `shape` is a seed or a win.
pub fn Scan.saved_checksum(self, shape: ShapeId) -> Checksum? {
  match shape {
    :seed(index) => @plan.seeds[index].checksum
    :run(id) => @wins[id].checksum
  }
}

// On a tie, the earlier result stays, unless it's from before a redo and this run is from after.
// Not even a redo lets in a higher one, since a recorded energy never rises.
pub fn Scan.is_new_best(self, run: Run, found: Energy) -> Bool {
  win = @best.get(run.attempt.point) else return true
  if found != win.energy { return found < win.energy }
  @is_redone_between(win, run)
}

// The energy from before its point's latest redo that a later run's answer was too high to replace.
pub fn Scan.kept_despite_redo(self, run: Run, found: Energy) -> Energy? {
  win = try @best.get(run.attempt.point)
  if found > win.energy and @is_redone_between(win, run) { win.energy } else { none }
}

fn Scan.is_redone_between(self, win: Win, run: Run) -> Bool {
  @redone_after.get(run.attempt.point) is some(last_old) and win.run <= last_old < run.id
}

// `checksum` is that of the run's shape, and is only needed if its result is a new best.
pub fn Scan.end_run(edit self, id: RunId, outcome: Outcome, checksum: Checksum? = none) {
  claim succeeds == (old @running).has(id)
  claim if fails { identical(self, old self) }
  claim not @running.has(id) and @run_count == old @run_count
  claim @amendment_count == old @amendment_count
  claim every other: RunId {
    other == id or @running.get(other) == (old @running).get(other)
  }

  // No pending attempt is lost, and only those that the outcome calls for are added.
  claim if (old @running).get(id) is some(run) {
    every attempt: Attempt {
      @pending.has(attempt)
        == ((old @pending).has(attempt) or (old self).calls_for(run, outcome, attempt))
    }
  }

  // A result replaces its own point's best if it's lower, or if it's equal and a redo came between
  // their runs. Nothing else does.
  claim if (old @running).get(id) is some(run) {
    every point: Point {
      @best.get(point) == (old self).best_after(run, outcome, checksum, point)
    }
  }

  // The only win that it may add is this run's, if that's now its point's best.
  claim every other, win in @wins {
    (old @wins).has(other) or (other == id and @best.get(win.point) == win)
  }

  // A breakdown is held against its own attempt, until that has an answer.
  claim if (old @running).get(id) is some(run) {
    if outcome is :unanswered {
      @breakdowns.get(run.attempt) is some(runs)
        and runs == ((old @breakdowns).get(run.attempt) else []) + [id]
    } else {
      not @breakdowns.has(run.attempt)
    }
  }

  claim if (old @running).get(id) is some(run) {
    every other: Attempt {
      other == run.attempt or @breakdowns.get(other) == (old @breakdowns).get(other)
    }
  }

  run = @running.get(id) else fail Refusal.not_running
  (attempt, parent) = (run.attempt, run.start)
  match outcome {
    :solved(found) => if @is_new_best(run, found) {
      if @reopens(attempt.point, found) {
        add_reopened_attempts(edit @pending, @plan.grid, attempt.point)
      }

      win = Win { run: id, point: attempt.point, energy: found, parent, checksum }
      @best[win.point] = win
      @wins[id] = win
      if @lowest is none or (@lowest is some(low) and found <= low.energy) { @lowest = win }
    }
    :no_result => {}
    :unanswered => {
      @pending.add(attempt)
      @breakdowns.get_or_insert(attempt, []).push(id)
    }
  }

  if outcome is not :unanswered { @breakdowns.swap_remove(attempt) }
  @running.swap_remove(id)
}

fn Scan.reopens(self, point: Point, found: Energy) -> Bool {
  was = @best.get(point) else return true
  was.energy - found > @plan.tolerance
}

fn add_reopened_attempts(edit pending: Set<Attempt>, layout: Grid, center: Point) {
  claim every attempt: Attempt {
    pending.has(attempt)
      == ((old pending).has(attempt)
        or (attempt.source == :neighbor(center) and layout.are_neighbors(center, attempt.point)))
  }

  claim if layout.has(center) {
    every attempt in pending { (old pending).has(attempt) or layout.has(attempt.point) }
  }

  for point in layout.neighbors(center) {
    pending.add(Attempt { point, source: :neighbor(center) })
  }
}

// The point's winning shape, then its parent, and so on back to one that came from a seed. It's
// empty if the point has no result.
pub fn Scan.ancestry(self, point: Point) -> List<Win> {
  claim result.first() == @best.get(point)
  claim every index in 1..result.size {
    result[index - 1].parent == :run(result[index].run)
      and @plan.grid.are_neighbors(result[index].point, result[index - 1].point)
  }

  claim if result.last() is some(oldest) {
    oldest.parent is :seed(index) and @plan.has_seed(index, oldest.point)
  }

  var win = @best.get(point) else return []
  var line: List<Win> = [win]
  while win.parent is :run(id) {
    invariant line.first() == @best.get(point) and line.last() == win and @wins.get(win.run) == win

    win = @wins[id]
    line.push(win)
  }

  line
}
