// Steering a scan with new seeds, skipped points and a window.
import exec { Script }
import server/scenarios {
  check_all_or_nothing, check_concurrent, power_loss, read_file, remove_file, run_command,
  start_command, wait, write_file,
}
import ./helpers {
  failure, finished_line, has_filled_grid, is_refusal, journal_text, printed, progress_line,
  saved_scan, start_slow_worker, with_scan, work_command,
}
import ./written_scans { with_begun_scan }

test "a scan is steered by a window, a skipped point and a seed" with scenarios {
  with_begun_scan(() => {
    finished = finished_line(2, of: 4, runs: 3, set_aside: 3)
    expect run_command("amend scan --window 2")
      == printed(progress_line(2, of: 4, running: 0, owed: 3))
    expect run_command("amend scan --window 1.999999999 --skip 360 -180") == printed(finished)
    expect run_command("amend scan --unskip 0 180 --seed empty 0 0")
      == failure("empty: the shape is empty")
    expect run_command("status scan")
      == printed("{finished}window: 1.999999999\nskipped: (0, 180)\n")
    expect run_command("work scan --calculator flaky-xxxxxx") == printed(finished)
    for command in ["grid scan", "shape scan --at 0 0", "ancestry scan"] {
      shown = run_command(command)
      expect shown.exit_code == 0 and shown.stderr == "anglescan: 3 attempts are set aside\n"
    }

    write_file("twist", "C 1 1 1\n")
    expect run_command("amend scan --seed twist 180 0")
      == printed(progress_line(2, of: 4, running: 0, owed: 1, set_aside: 3))
    summary = progress_line(2, of: 4, running: 0, owed: 4)
    expect run_command("amend scan --unskip 0 180 --no-window") == printed(summary)
    expect run_command("status scan")
      == printed("{summary}owed after 1 breakdown: (0, 180) from (0, 0)\n", exit_code: 3)
  })
}

test "the limits come straight after the summary, in the grid's order" with scenarios {
  with_scan("--seed low 0 0 --seed low 90 0 --step 90", () => {
    _ = start_slow_worker()
    skips = "--skip 180 -90 --skip 90 0 --skip 270 180 --skip -90 270 --skip 450 0"
    expect run_command("amend scan {skips} --unskip 0 0 --window 0").exit_code == 0
    status = run_command("status scan").stdout
    expect status.starts_with(progress_line(0, of: 16, running: 1, owed: 0, set_aside: 1))
    lines = status.lines().map(line => "{line}")
    expect lines[1..6] == [
      "window: 0.000000000",
      "skipped: (-90, -90)",
      "skipped: (-90, 180)",
      "skipped: (90, 0)",
      "skipped: (180, -90)",
    ]

    expect lines.size == 7 and lines[6].starts_with("run 1: ")
    expect run_command("grid scan").stderr.lines() == [
      "anglescan: the scan isn't finished, so this may change",
      "anglescan: 1 attempt is set aside",
    ]
  })
}

table BadAmend    | options: Str                      | exit_code: Int | message: Str {
  no_option       | ""                                | 2              | "amend needs"
  negative_window | "--window -1"                     | 2              | "can't be negative"
  both_windows    | "--window 0 --no-window"          | 2              | "--no-window"
  same_point      | "--skip 0 180 --unskip 360 -180"  | 2              | "the same point"
  skip_off_grid   | "--seed low 0 0 --skip 0 10"      | 1              | "(0, 10) isn't on the grid"
  unskip_off_grid | "--skip 0 0 --unskip 0 10"        | 1              | "(0, 10) isn't on the grid"
  redo_off_grid   | "--redo 0 0 --redo 0 10"          | 1              | "(0, 10) isn't on the grid"
  seed_off_grid   | "--window 1 --seed low 0 10"      | 1              | "(0, 10) isn't on the grid"
  missing_seed    | "--seed low 0 0 --seed gone 0 0"  | 1              | "no such file"
  empty_seed      | "--seed low 0 0 --seed empty 0 0" | 1              | "the shape is empty"
}

test "a bad amendment is refused, and changes nothing" with scenarios {
  with_scan("--seed low 0 0", () => {
    before = journal_text()
    for bad in BadAmend.all {
      refused = run_command("amend scan {bad.options}")
      expect refused.exit_code == bad.exit_code and refused.stderr.contains(bad.message)
      expect refused.stdout == "" and journal_text() == before
      expect read_file("scan/shapes/seed-1") is none
    }

    expect run_command("amend other --no-window") == failure("there's no scan in other")
  })
}

test "skipping a point that always crashes lets a scan finish, and loses nothing" with scenarios {
  with_scan("--seed high 0 0 --seed high 0 180 --step 90", () => {
    expect run_command("work scan --calculator picky-0_180 --max-breakdowns 6").exit_code == 1
    stuck = run_command("status scan")
    summary = progress_line(15, of: 16, running: 0, owed: 5)
    expect stuck.stdout.starts_with(summary) and stuck.stdout.count("owed after") == 5

    expect run_command("amend scan --skip 0 180").exit_code == 0
    finished = finished_line(15, of: 16, runs: saved_scan().run_count, set_aside: 5)
    expect run_command("status scan") == printed("{finished}skipped: (0, 180)\n")

    expect run_command("amend scan --unskip 0 180") == printed(summary)
    expect run_command("status scan") == stuck
    expect has_filled_grid(run_command(work_command), 16)
  })
}

test "a run in progress at a point that's skipped still counts" with scenarios {
  with_scan("--seed high 0 0 --step 180", () => {
    running = start_command(work_command)
    wait(1s)
    expect run_command("amend scan --skip 0 0")
      == printed(progress_line(0, of: 4, running: 1, owed: 0))
    expect running.wait_for_exit(10m) == 0
    expect running.stdout() == finished_line(4, of: 4, runs: 7, set_aside: 2)
  })
}

test "a breakdown at a skipped point counts, unless it leaves the scan finished" with scenarios {
  has_more = each(false, true)
  with_scan("--seed low 0 0 --step 180" + if has_more { " --seed low 180 0" } else { "" }, () => {
    Exec.register("broken", Script { steps: [:sleep(10s)], code: 7 })
    running = start_command("work scan --calculator broken --max-breakdowns 1")
    wait(1s)
    expect run_command("amend scan --skip 0 0").exit_code == 0
    expect running.wait_for_exit(1m) == Int(has_more) and saved_scan().run_count == 1
    finished = finished_line(0, of: 4, runs: 1, set_aside: 1)
    expect running.stdout() == if has_more { "" } else { finished }

    expect run_command("amend scan --unskip 0 0").exit_code == 0
    expect run_command("status scan").stdout.ends_with("owed after 1 breakdown: (0, 0) from low\n")
  })
}

test "a seed that's added to a finished scan is like any other" with scenarios {
  with_scan("--seed high 0 0 --step 180", () => {
    expect run_command(work_command).stdout == finished_line(4, of: 4, runs: 9)
    grid_before = run_command("grid scan").stdout
    expect run_command("amend scan --seed low 180 180").exit_code == 0
    remove_file("low")
    expect run_command("grid scan").stdout == grid_before

    write_file("scan/shapes/seed-1", "-3")
    expect is_refusal(run_command(work_command), "scan/shapes/seed-1")
    write_file("scan/shapes/seed-1", "-2")
    ended = run_command(work_command)
    expect ended.stdout == finished_line(4, of: 4, runs: 18)
    expect ended.stderr.starts_with("run 10: (180, 180) from low: -2.000000000\n")
    expect run_command("grid scan").stdout.count("-2.000000000") == 4
    for angles in ["0 0", "0 180", "180 0", "180 180"] {
      expect run_command("ancestry scan --at {angles}").stdout
        .ends_with("\nseed-1,180,180,,,seed\n")
    }

    tree = run_command("ancestry scan").stdout
    expect tree.lines()[1..3] == ["seed-0,0,0,,,seed", "seed-1,180,180,,,seed"]
    expect tree.count(",beaten") == 4
  })
}

test "an idle worker takes up what an amendment brings" with scenarios {
  with_scan("--seed low 0 0 --step 180", () => {
    _ = start_slow_worker()
    idle = start_command(work_command)
    wait(1m)
    expect run_command("amend scan --seed high 180 180 --skip 0 0").exit_code == 0
    wait(10m)
    expect idle.exit_code() is none
    expect run_command("status scan").stdout
      .starts_with(progress_line(3, of: 4, running: 1, owed: 0, set_aside: 2))
  })
}

// These take several lines of the journal.
const new_limits = "--skip 0 0 --skip 0 180 --skip 180 0 --unskip 180 180 --window 5"

test "whatever fails, all of an amendment's limits are set or none" with scenarios {
  with_scan("--seed high 180 180 --step 180", () => {
    expect run_command("amend scan --skip 180 180").exit_code == 0
    check_all_or_nothing("amend scan {new_limits}", reads: ["status scan"], ignored_files: [
      "scan/journal",
    ])
  })
}

test "whatever fails, an amendment's seeds come with their shapes or not at all" with scenarios {
  set_time_limit(120s)
  with_scan("--seed hopeless 180 180 --step 180", () => {
    before = saved_scan()
    ended = simulate(() => {
      run_command("amend scan --seed high 180 180 --seed low 180 180 {new_limits}")
    })

    power_loss()
    after = saved_scan()
    is_amended = after != before
    expect is_amended or ended.exit_code != 0
    if is_amended {
      expect after.plan.seeds.size == 3 and after.skipped.size == 3
    }

    expect (after.window == 5) == is_amended

    // If it was lost, this seed takes a number whose file may have been left behind.
    expect run_command("amend scan --seed hopeless 180 180").exit_code == 0
    expect run_command(work_command).exit_code == 0
    expect saved_scan().run_count == if is_amended { 4 } else { 2 }
    expect saved_scan().best.values().map(win => win.energy) == if is_amended { [-2] } else { [] }
  })
}

test "two amendments at once take effect one after the other" with scenarios {
  with_scan("--seed hopeless 0 0 --step 180", () => {
    check_concurrent(
      "amend scan --seed high 180 180 {new_limits}",
      "amend scan --seed low 0 180 --unskip 0 180 --window 1",
    )
  })
}

test "a worker that finishes as a seed is added either runs it or leaves it owed" with scenarios {
  with_scan("--seed hopeless 0 0 --step 180", () => {
    expect run_command(work_command).exit_code == 0
    Exec.register("broken", Script { code: 7 })
    check_concurrent(
      "amend scan --seed low 0 180",
      "work scan --calculator broken --max-breakdowns 1",
      reads: ["status scan"],
    )
  })
}
