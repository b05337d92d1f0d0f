// Calculators that break down, and when a worker gives up on them.
import exec { Script }
import server/scenarios { read_file, run_command, start_command, wait, write_file }
import /src/grid { Point }
import /src/scan { Attempt, RunId }
import ./helpers {
  finished_line, has_filled_grid, progress_line, run_file, saved_scan, start_slow_worker,
  started_runs, with_scan, work_command,
}

table Breakage | script: Script     | message: Str {
  exits        | Script { code: 7 } | "exited with 7"
  says_nothing | Script {}          | "no such file"
  hangs        | Script { steps: [:sleep(24h)], ignores_signals: true } | "timed out"
}

test "a broken calculator stops its worker, and uses up no attempt" with scenarios {
  with_scan("--seed low 0 0 --step 180", () => {
    breakage = each(Breakage.all)
    Exec.register("broken", breakage.script)
    ended = run_command("work scan --calculator broken --timeout 1m")
    expect ended.exit_code == 1 and ended.stdout == "" and ended.stderr.contains(breakage.message)
    expect run_command("status scan").stdout
      == progress_line(0, of: 4, running: 0, owed: 1) + "owed after 3 breakdowns: (0, 0) from low\n"
    expect run_command(work_command).stdout == finished_line(4, of: 4, runs: 12)
  })
}

test "a run that times out has no answer, whatever it has written" with scenarios {
  with_scan("--seed low 0 0 --step 180", () => {
    ended = run_command("work scan --calculator lingering --timeout 1s --max-breakdowns 1")
    expect ended.exit_code == 1 and ended.stderr.contains("timed out")
    expect read_file(run_file(1, "energy")) == "-99" and read_file(run_file(1, "shape")) == "-99"
    expect run_command("status scan").stdout
      .starts_with(progress_line(0, of: 4, running: 0, owed: 1))
  })
}

test "an answer that was in a run's folder beforehand isn't used" with scenarios {
  with_scan("--seed low 0 0 --step 180", () => {
    taken = "scan/runs/1-0000000000000000"
    write_file("{taken}/energy", each("-99\n", "none\n"))
    write_file("{taken}/shape", "old\n")
    Random.bytes.answer_next(List.filled(8, 0))
    Exec.register("true", Script {})
    ended = run_command("work scan --calculator true --max-breakdowns 1")
    expect ended.stderr.contains("{taken}/log)")
    expect ended.exit_code == 1 and ended.stdout == ""
    expect run_command("status scan").stdout
      == progress_line(0, of: 4, running: 0, owed: 1) + "owed after 1 breakdown: (0, 0) from low\n"
  })
}

table Flakiness     | letters: Str | options: Str         | exit_code: Int | runs: Int {
  reset_by_results  | "xxaxxaxx"   | ""                   | 0              | 15
  reset_by_none     | "axxnxx"     | ""                   | 0              | 13
  three_after_reset | "xxaxxx"     | ""                   | 1              | 6
  just_one_allowed  | "aax"        | "--max-breakdowns 1" | 1              | 3
  five_allowed      | "xxxxaxxxxx" | "--max-breakdowns 5" | 1              | 10
}

test "a worker only gives up for breakdowns in a row" with scenarios {
  with_scan("--seed low 0 0 --step 180", () => {
    flakiness = each(Flakiness.all)
    ended = run_command("work scan --calculator flaky-{flakiness.letters} {flakiness.options}")
    expect ended.exit_code == flakiness.exit_code and saved_scan().run_count == flakiness.runs
    expect ended.stderr.count("exited with 7") == flakiness.letters.count("x")
    expect saved_scan().is_finished() == (flakiness.exit_code == 0)
  })
}

// Run 1 stays in progress, and another worker has broken down on seed 1 in run 2. This
// worker then takes seeds 2 and 3, which are fresh, and retries seed 1 in run 5.
table Retry        | letters: Str | max_breakdowns: Int | exit_code: Int? | runs: Int {
  fresh_ones_count | "aaxx"       | 2                   | 1               | 4
  retry_adds_none  | "aaxxx"      | 3                   | none            | 5
  answer_resets    | "aaxxaxxx"   | 3                   | 1               | 8
}

test "while a run is in progress, only fresh attempts count toward giving up" with scenarios {
  retry = each(Retry.all)
  with_scan("--seed low 0 0 ".repeat(4) + "--step 90", () => {
    _ = start_slow_worker()
    expect run_command("work scan --calculator flaky-ax --max-breakdowns 1").exit_code == 1
    retrying = start_command(
      "work scan --calculator flaky-{retry.letters} --max-breakdowns {retry.max_breakdowns}"
    )

    wait(10m)
    expect retrying.exit_code() == retry.exit_code and saved_scan().run_count == retry.runs
  })
}

test "a retry that breaks down doesn't reset a worker's breakdowns in a row" with scenarios {
  with_scan("--seed low 0 0 ".repeat(3) + "--step 90", () => {
    slow = start_slow_worker()
    expect run_command("work scan --calculator picky-0_0 --max-breakdowns 1").exit_code == 1
    retrying = start_command("work scan --calculator picky-0_0 --max-breakdowns 2")
    wait(10m)
    expect retrying.exit_code() is none and saved_scan().run_count == 4

    // With nothing in progress, its next breakdown counts, and is its second.
    slow.signal(:kill)
    expect retrying.wait_for_exit(1m) == 1 and saved_scan().run_count == 5
  })
}

test "workers outlast an attempt that always crashes, and then leave it owed" with scenarios {
  with_scan("--seed high 0 0 --seed high 0 180 --step 90", () => {
    command = "work scan --calculator picky-0_180 --max-breakdowns 6"
    workers = List.filled_by(4, _ => start_command(command))
    while saved_scan().best.size < 15 {
      expect workers.all(running => running.exit_code() is none)
      wait(100ms)
    }

    for running in workers {
      expect running.wait_for_exit(1m) == 1 and running.stderr().count(": -1.0") >= 10
    }

    expect run_command("status scan").stdout
      .starts_with(progress_line(15, of: 16, running: 0, owed: 5))
    expect has_filled_grid(run_command(work_command), 16)
  })
}

// A point of a grid of 3 by 3.
type Cell = Int where 0 <= it < 9
type Cells = List<Cell> where 1 <= it.size <= 3

fn point_at(cell: Cell) -> Point { Point(cell / 3 * 120, cell % 3 * 120) }

data Lab { seeds: Cells, hopeless: Cells, workers: Workers, max_breakdowns: Patience }
type Workers = Int where 1 <= it <= 4
type Patience = Int where 1 <= it <= 6

// The run in which each attempt was first tried.
fn first_tries() -> Map<Attempt, RunId> {
  var runs = Map<Attempt, RunId>()
  for started in started_runs() { _ = runs.get_or_insert(started.attempt, started.run) }
  runs
}

test "retries cost no worker while there's work to come, and do end" (lab: Lab) with scenarios {
  seeds = lab.seeds.map(point_at).map(point => "--seed high {point.first} {point.second}")
  hopeless = lab.hopeless.map(point_at)
  tool = "picky-" + hopeless.map(point => "{point.first}_{point.second}").join("+")
  with_scan("{seeds.join(" ")} --step 120", () => {
    command = "work scan --calculator {tool} --max-breakdowns {lab.max_breakdowns}"
    workers = List.filled_by(lab.workers, _ => start_command(command))
    for _ in 0..60 {
      wait(1s)
      state = saved_scan()
      waiting = state.pending.keys() + state.running.values().map(run => run.attempt)
      if waiting.all(attempt => hopeless.has(attempt.point)) { break }

      // A worker has only left if it was the first to try enough attempts that broke down.
      for left in workers.filter(running => running.exit_code() is not none) {
        found_broken = first_tries().count((attempt, id) => {
          hopeless.has(attempt.point) and left.stderr().contains("run {id}:")
        })

        expect found_broken >= lab.max_breakdowns
      }
    }

    for running in workers { expect running.wait_for_exit(1m) == 1 }
    state = saved_scan()
    expect state.running.is_empty()
    for attempt, _ in first_tries() {
      expect state.pending.has(attempt) == hopeless.has(attempt.point)
    }
  })
}
