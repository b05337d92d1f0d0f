import ./reports

// A grid of 4 by 4 points, with a tolerance of 1 and a seed at each of these points.
fn scan_with_seeds(points: [Point]) -> Scan {
  seeds = points.map(point => Seed { point, name: "seed" })
  Scan(Plan { grid: Grid { first_step: 90, second_step: 90 }, tolerance: 1, seeds })
}

fn Scan.begin(edit self, attempt: Attempt) -> RunId {
  @start_run(attempt, "worker")
  @run_count
}

fn Scan.begin_seed(edit self, index: Int) -> RunId {
  @begin(Attempt { point: @plan.seeds[index].point, source: :seed(index) })
}

fn Scan.solve_seed(edit self, index: Int, found: Energy) {
  id = @begin_seed(index)
  @end_run(id, :solved(found))
}

fn Scan.reopened(self) -> List<Attempt> {
  @pending.keys().filter(attempt => attempt.source is :neighbor(_))
}

fn Scan.dismiss_reopened(edit self) {
  for attempt in @reopened() {
    id = @begin(attempt)
    @end_run(id, :no_result)
  }
}

const corner = Point(180, 180)

test "a first result opens the neighbors, across both wraparounds" {
  var scan = scan_with_seeds([corner])
  scan.solve_seed(0, 10)
  expect Set.of(scan.reopened().map(attempt => attempt.point))
    == Set.of([Point(90, 180), Point(-90, 180), Point(180, 90), Point(180, -90)])
}

table SecondResult | found: Energy | is_recorded: Bool | reopened: Int {
  higher           | 12            | false             | 0
  tie              | 10            | false             | 0
  within_tolerance | 9.5           | true              | 0
  at_tolerance     | 9             | true              | 0
  beyond_tolerance | 8.999999999   | true              | 4
  lowest_possible  | -4000000000   | true              | 4
}

test "any lower result is recorded, but only one beyond the tolerance reopens" {
  second = each(SecondResult.all)
  var scan = scan_with_seeds([corner, corner])
  scan.solve_seed(0, 10)
  scan.dismiss_reopened()
  scan.solve_seed(1, second.found)
  expect scan.best[corner].energy == if second.is_recorded { second.found } else { 10 }
  expect scan.best[corner].parent == :seed(if second.is_recorded { 1 } else { 0 })
  expect scan.reopened().size == second.reopened
}

test "small improvements don't add up" {
  var scan = scan_with_seeds([corner, corner, corner])
  scan.solve_seed(0, -1)
  scan.dismiss_reopened()
  scan.solve_seed(1, -1.9)
  scan.solve_seed(2, -2.8)
  expect scan.best[corner].energy == -2.8 and scan.is_finished()
}

test "a point ends with its lowest result, in any order" (energies: List<Energy>) {
  var scan = scan_with_seeds(energies.map(_ => corner))
  for index, found in energies { scan.solve_seed(index, found) }
  expect scan.best.get(corner)?.energy == energies.min()
}

test "a waiting attempt starts from the latest best, and a running one is owed again" {
  var scan = scan_with_seeds([corner, corner])
  scan.solve_seed(0, 10)
  (early, late) = (scan.reopened()[0], scan.reopened()[1])
  early_id = scan.begin(early)
  scan.solve_seed(1, 5)
  expect scan.pending.size == 4 and scan.pending.has(early)
  late_id = scan.begin(late)
  expect scan.running[early_id].start == :run(1) and scan.running[late_id].start == :run(3)
}

test "a scan isn't finished until its last attempt has an answer" {
  var scan = scan_with_seeds([corner])
  expect not scan.is_finished()
  first = scan.begin_seed(0)
  expect not scan.is_finished()
  expect scan.begin_seed(0) fails Refusal.not_owed

  scan.end_run(first, :unanswered)
  expect not scan.is_finished()
  second = scan.begin_seed(0)
  expect scan.end_run(first, :solved(1)) fails Refusal.not_running

  scan.end_run(second, :no_result)
  expect scan.is_finished()
}

test "an ancestry goes through the shapes that were used, even once they've been beaten" {
  var scan = scan_with_seeds([corner])
  beside = Point(-90, 180)
  scan.solve_seed(0, 10)
  out = scan.begin(Attempt { point: beside, source: :neighbor(corner) })
  scan.end_run(out, :solved(8))
  back = scan.begin(Attempt { point: corner, source: :neighbor(beside) })
  scan.end_run(back, :solved(3))
  expect scan.ancestry(corner).map(win => win.energy) == [3, 8, 10]
  expect scan.ancestry(beside).map(win => win.energy) == [8, 10]
  expect scan.ancestry(Point(0, 0)).is_empty()
}

test "seeds go first, then the lowest start, and what broke down goes last" {
  var scan = scan_with_seeds([corner, Point(0, 0), Point(90, 0)])
  scan.solve_seed(0, 10)
  scan.solve_seed(1, 5)
  expect scan.next_attempt(Set())?.source == :seed(2)
  broken = scan.begin_seed(2)
  scan.end_run(broken, :unanswered)
  expect scan.next_attempt(Set())?.source == :neighbor(Point(0, 0))
  scan.dismiss_reopened()
  expect scan.next_attempt(Set())?.source == :seed(2)
}

test "an attempt that was answered after a breakdown is reopened like any other" {
  var scan = scan_with_seeds([corner, corner, Point(0, 0)])
  scan.solve_seed(0, 10)
  broken = scan.begin(scan.reopened()[0])
  scan.end_run(broken, :unanswered)
  scan.dismiss_reopened()

  scan.solve_seed(1, 5)
  scan.solve_seed(2, 7)
  expect reports.status(scan) == [reports.summary(scan)]
  for _ in 0..4 {
    attempt = scan.next_attempt(Set()) else panic("eight are owed")
    expect attempt.source == :neighbor(corner)
    _ = scan.begin(attempt)
  }
}

test "while a run is in progress, a worker passes over what it has broken down on" {
  var scan = scan_with_seeds([corner, corner, corner])
  (own, others) = (scan.begin_seed(0), scan.begin_seed(1))
  scan.end_run(own, :unanswered)
  scan.end_run(others, :unanswered)
  slow = scan.begin_seed(2)
  expect scan.next_attempt(Set.of([own]))?.source == :seed(1)
  expect scan.next_attempt(Set.of([others]))?.source == :seed(0)
  expect scan.next_attempt(Set.of([own, others])) is none

  scan.end_run(slow, :no_result)
  expect scan.next_attempt(Set.of([own, others])) == scan.next_attempt(Set())
}

test "a worker's breakdown is forgotten at an answer, even if another's follows" {
  var scan = scan_with_seeds([corner, corner, corner])
  _ = scan.begin_seed(2)
  scan.solve_seed(0, 10)
  attempt = scan.reopened()[0]
  own = scan.begin(attempt)
  scan.end_run(own, :unanswered)
  scan.dismiss_reopened()

  scan.solve_seed(1, 5)
  others = scan.begin(attempt)
  scan.end_run(others, :unanswered)
  for fresh in scan.reopened().filter(owed => owed != attempt) { _ = scan.begin(fresh) }
  expect scan.next_attempt(Set.of([own])) == attempt
  expect scan.next_attempt(Set.of([others])) is none
}

// The numbers choose among the running attempts.
type Move = start | answer(u8) | break_down(u8)

// Plays a move with a calculator that keeps the starting shape's energy. Seed 1's is the lowest.
fn Scan.play(edit self, move: Move) {
  runs = @running.values()
  match move {
    :start => if @next_attempt(Set()) is some(attempt) { @start_run(attempt, "worker") }
    :answer(_) | :break_down(_) if runs.is_empty() => {}
    :break_down(choice) => @end_run(runs[choice % runs.size].id, :unanswered)
    :answer(choice) => {
      run = runs[choice % runs.size]
      found: Energy = match run.start {
        :seed(index) => if index == 1 { -20 } else { -10 }
        :run(id) => @wins[id].energy
      }

      @end_run(run.id, :solved(found))
    }
  }
}

test "however workers interleave, the best seed's shape reaches every point" (moves: List<Move>) {
  var scan = scan_with_seeds([corner, Point(0, 0)])
  while not scan.is_finished() {
    for move in moves + [:start, :answer(0)] { scan.play(move) }
  }

  expect scan.best.size == 16
  for point, win in scan.best {
    expect win.energy == -20 and scan.ancestry(point).last()?.parent == :seed(1)
  }
}

fn Scan.counts(self) -> (Int, Int) { (@owed_count(), @set_aside_count()) }

test "a skipped point's attempts wait, and come back with their breakdowns and the latest best" {
  var scan = scan_with_seeds([corner, corner])
  scan.solve_seed(0, 10)
  attempt = scan.reopened()[0]
  broken = scan.begin(attempt)
  scan.amend(Amendment { skip: [attempt.point, attempt.point], unskip: [corner] })
  scan.end_run(broken, :unanswered)
  expect scan.counts() == (4, 1)
  expect scan.begin(attempt) fails Refusal.not_owed

  scan.solve_seed(1, 9.5)
  scan.amend(Amendment { unskip: [attempt.point] })
  expect scan.counts() == (4, 0) and scan.breakdowns[attempt] == [broken]
  retry = scan.begin(attempt)
  expect scan.running[retry].start == :run(3)
}

test "a skipped point keeps its energy, counts as the lowest, and is started from" {
  var scan = scan_with_seeds([corner, Point(0, 0)])
  scan.solve_seed(1, 10)
  low = scan.begin_seed(0)
  scan.amend(Amendment { skip: [corner], window: :set(0) })
  scan.end_run(low, :solved(5))
  expect scan.best[corner].energy == 5 and scan.counts() == (4, 4)
  expect scan.next_attempt(Set())?.source == :neighbor(corner)
}

table Spread  | low: Energy | high: Energy | window: Margin | set_aside: Int {
  at_window   | -1          | 1            | 2              | 0
  just_beyond | -1          | 1            | 1.999999999    | 4
  tie         | 1           | 1            | 0              | 0
  widest      | -4000000000 | 4000000000   | 7999999999     | 4
  huge_window | -4000000000 | 4000000000   | 9000000000     | 0
}

test "the window is measured from the lowest energy, whenever that comes, and spares seeds" {
  spread = each(Spread.all)
  var scan = scan_with_seeds([corner, Point(0, 0), corner])
  scan.amend(Amendment { window: :set(spread.window) })
  for index in each([0, 1], [1, 0]) { scan.solve_seed(index, [spread.high, spread.low][index]) }
  expect scan.counts() == (9 - spread.set_aside, spread.set_aside)
  expect scan.next_attempt(Set())?.source == :seed(2)
}

test "an improvement within the tolerance brings attempts back, and makes no new ones" {
  var scan = scan_with_seeds([corner, Point(0, 0), corner])
  scan.solve_seed(1, 5)
  scan.solve_seed(0, 7.5)
  for attempt in scan.reopened()[..5] {
    id = scan.begin(attempt)
    scan.end_run(id, :no_result)
  }

  scan.amend(Amendment { window: :set(2) })
  expect scan.counts() == (1, 3)
  scan.solve_seed(2, 7)
  expect scan.counts() == (3, 0)
}

test "a finished scan only reopens if an amendment makes an attempt owed" {
  var scan = scan_with_seeds([corner])
  scan.amend(Amendment { skip: [corner] })
  expect scan.is_finished() and scan.next_attempt(Set()) is none
  scan.amend(Amendment { seeds: [Seed { point: corner, name: "late" }], window: :remove })
  expect scan.is_finished() and scan.counts() == (0, 2)
  scan.amend(Amendment { unskip: [corner] })
  expect not scan.is_finished() and scan.is_owed(Attempt { point: corner, source: :seed(1) })
}

test "an amendment with a point that's off the grid changes nothing" {
  var scan = scan_with_seeds([corner])
  (before, off) = (copy scan, Point(0, 45))
  amendment = each(
    Amendment { skip: [corner, off] },
    Amendment { skip: [corner], unskip: [off] },
    Amendment { skip: [corner], redo: [corner, off] },
    Amendment { seeds: [Seed { point: off, name: "off" }], window: :set(1) },
  )

  expect scan.amend(amendment) fails Refusal.off_grid
  expect scan == before
}

// These are neighbors of the corner, across each wraparound.
const across_first = Attempt { point: corner, source: :neighbor(Point(-90, 180)) }
const across_second = Attempt { point: corner, source: :neighbor(Point(180, -90)) }

// A finished scan, in which the corner has 10, and just those two of its neighbors have an energy.
fn scan_to_redo() -> Scan {
  var scan = scan_with_seeds([corner, Point(-90, 180), Point(180, -90), Point(90, 90)])
  for index, found in [Energy(10), 1, 2, 3] { scan.solve_seed(index, found) }
  scan.dismiss_reopened()
  scan
}

fn Scan.redo(edit self, point: Point) { @amend(Amendment { redo: [point] }) }

test "a redo makes one attempt from each neighbor that has an energy, and none from a seed" {
  var scan = scan_to_redo()
  before = copy scan.best
  scan.amend(Amendment { redo: List.filled(each(1, 2), corner) })
  expect scan.pending == Set.of([across_first, across_second]) and scan.best == before
}

test "a redo makes no attempt if no neighbor has an energy" {
  var scan = scan_to_redo()
  scan.redo(each(Point(0, 0), Point(90, 90)))
  expect scan.is_finished() and scan.pending.is_empty()
}

test "a redo doesn't double a waiting attempt, or clear its breakdowns" {
  var scan = scan_to_redo()
  scan.redo(corner)
  broken = scan.begin(across_first)
  scan.end_run(broken, :unanswered)
  scan.redo(corner)
  expect scan.counts() == (2, 0) and scan.breakdowns[across_first] == [broken]
}

test "a redo has a running attempt made once more, however its run ends" {
  var scan = scan_to_redo()
  scan.redo(corner)
  running = scan.begin(across_first)
  scan.redo(corner)
  expect scan.running.keys() == [running]
  scan.end_run(running, each(Outcome.solved(9.5), :no_result, :unanswered))
  expect scan.pending == Set.of([across_first, across_second])
}

test "a redo's attempts are set aside like any others" {
  var scan = scan_to_redo()
  scan.amend(Amendment { redo: [corner], skip: [corner] })
  expect scan.is_finished() and scan.counts() == (0, 2)
  scan.amend(Amendment { unskip: [corner], window: :set(0) })
  expect scan.is_owed(across_first) and scan.counts() == (1, 1)
}

table NewAnswer    | found: Energy | is_recorded: Bool | reopened: Int {
  higher           | 10.000000001  | false             | 0
  tie              | 10            | true              | 0
  at_tolerance     | 9             | true              | 0
  beyond_tolerance | 8.999999999   | true              | 4
}

test "the first of a redo's lowest answers takes the point, unless its energy would rise" {
  answer = each(NewAnswer.all)
  var scan = scan_to_redo()
  was = copy scan.best[corner]
  scan.redo(corner)
  (first, second) = (scan.begin(across_first), scan.begin(across_second))
  for id in [second, first] { scan.end_run(id, :solved(answer.found)) }
  new = Win { run: second, point: corner, energy: answer.found, parent: :run(3), checksum: none }
  expect scan.best[corner] == if answer.is_recorded { new } else { was }
  expect scan.reopened().size == answer.reopened
}

test "a run from before a redo still counts, but loses a tie with one from after" {
  var scan = scan_to_redo()
  scan.redo(corner)
  early = scan.begin(across_first)
  scan.redo(corner)
  late = scan.begin(across_second)
  (found, winner) = each((Energy(4), early), (Energy(5), late))
  for id in each([early, late], [late, early]) {
    scan.end_run(id, :solved(if id == early { found } else { 5 }))
  }

  expect scan.best[corner].run == winner
}

type Steering = play(Move) | skip(u8) | unskip(u8) | window(u8) | no_window | redo(u8)

test "however it's steered, a scan loses nothing once its limits are lifted" (
  steps: List<Steering>,
) {
  points = List.filled_by(16, cell => Point(cell / 4 * 90, cell * 90))
  var scan = scan_with_seeds([corner, Point(0, 0)])
  for step in steps {
    match step {
      :play(move) => scan.play(move)
      :skip(cell) => scan.amend(Amendment { skip: [points[cell % 16]] })
      :unskip(cell) => scan.amend(Amendment { unskip: [points[cell % 16]] })
      :window(width) => scan.amend(Amendment { window: :set(Margin(width % 12)) })
      :no_window => scan.amend(Amendment { window: :remove })
      :redo(cell) => scan.redo(points[cell % 16])
    }

    for move in [Move.start, :answer(0)] { scan.play(move) }
  }

  scan.amend(Amendment { unskip: copy points, window: :remove })
  while not scan.is_finished() {
    for move in [Move.start, :answer(0)] { scan.play(move) }
  }

  expect scan.pending.is_empty() and points.all(point => scan.best[point].energy == -20)
}
