// What the commands print about a scan.
import ./calculator { Answer }
import ./grid { Point }
import ./scan { Attempt, Plan, Run, RunId, Scan, ShapeId, Win }

fn describe(plan: Plan, attempt: Attempt) -> LogLine {
  match attempt.source {
    :seed(index) => "{attempt.point} from {plan.seeds[index].name}"
    :neighbor(point) => "{attempt.point} from {point}"
  }
}

// `state` is the scan once this answer has been recorded.
pub fn ended_run(state: Scan, run: Run, answer: Answer, run_folder: Path) -> LogLine {
  news: LogLine = match answer {
    :solved(found, _) => match state.kept_despite_redo(run, found) {
      some(kept) => "{found}, but the point keeps {kept} from before the redo"
      none => "{found}"
    }
    :no_result => "no result"
    :broke_down(reason) => "{reason} (see {run_folder.display()}/log)"
  }

  "run {run.id}: {describe(state.plan, run.attempt)}: {news}"
}

pub fn abandoned_run(id: RunId) -> LogLine {
  "run {id}: its worker is gone, so its attempt is owed again"
}

pub fn summary(state: Scan) -> Text {
  solved = "{state.best.size} of {state.plan.grid.point_count()} points have an energy"
  progress = if state.is_finished() {
    "finished: {solved}, after {state.run_count.with_noun("run", "runs")}"
  } else {
    "in progress: {solved}, with {state.running.size} running and {state.owed_count()} owed"
  }

  set_aside = state.set_aside_count()
  if set_aside == 0 { progress } else { "{progress}; {set_aside} set aside" }
}

// The summary, the limits, and whatever the scan may be waiting for.
pub fn status(state: Scan) -> List<Text> {
  var lines: List<Text> = [summary(state)]
  if state.window is some(window) { lines.push("window: {window}") }
  for point in state.skipped.keys().sorted_by(point => (point.first, point.second)) {
    lines.push("skipped: {point}")
  }

  for run in state.running.values().sorted_by(run => run.id) {
    worker: LogLine = "{run.worker}"
    lines.push("run {run.id}: {describe(state.plan, run.attempt)}: claimed by {worker}")
  }

  for attempt, runs in state.breakdowns {
    if not state.is_owed(attempt) { continue }
    breakdowns = runs.size.with_noun("breakdown", "breakdowns")
    lines.push("owed after {breakdowns}: {describe(state.plan, attempt)}")
  }

  lines
}

// CSV, with a row for each first angle and a column for each second one.
pub fn energy_grid(state: Scan) -> List<Text> {
  columns = grid.angles(state.plan.grid.second_step)
  var lines: List<Text> = ["angle," + columns.map(second => "{second}").join(",")]
  for first in grid.angles(state.plan.grid.first_step) {
    cells = columns.map(second => {
      if state.best.get(Point { first, second }) is some(win) { "{win.energy}" } else { "" }
    })

    lines.push("{first},{cells.join(",")}")
  }

  lines
}

const ancestry_header = "shape,first_angle,second_angle,energy,parent,standing"

// CSV, with a row for each seed and each shape that was ever a point's best. Parents come first.
pub fn family_tree(state: Scan) -> List<Text> {
  var lines: List<Text> = [ancestry_header]
  for index in 0..state.plan.seeds.size { lines.push(seed_row(state.plan, index)) }
  for _, win in state.wins { lines.push(win_row(state, win)) }
  lines
}

// The rows of the family tree that lead from one point's best shape back to its seed.
pub fn ancestry(state: Scan, point: Point) -> List<Text> {
  var lines: List<Text> = [ancestry_header]
  for win in state.ancestry(point) {
    lines.push(win_row(state, win))
    if win.parent is :seed(index) { lines.push(seed_row(state.plan, index)) }
  }

  lines
}

fn seed_row(plan: Plan, index: Int) -> Text {
  point = plan.seeds[index].point
  "{ShapeId.seed(index).label()},{point.first},{point.second},,,seed"
}

fn win_row(state: Scan, win: Win) -> Text {
  shape = ShapeId.run(win.run).label()
  standing = if state.best[win.point] == win { "best" } else { "beaten" }
  "{shape},{win.point.first},{win.point.second},{win.energy},{win.parent.label()},{standing}"
}
