// These tests run the real main on a simulated machine.
import exec { Script }
import io
import sim
import server/scenarios {
  CommandResult, check_all_or_nothing, check_concurrent, main_host, power_loss, read_file,
  remove_file, run_command, start_command, wait, write_file,
}
import ./journal
import ./scenes/helpers {
  failure, finished_line, has_filled_grid, is_refusal, journal_text, printed, progress_line,
  saved_scan, scan_is_gone, start_slow_worker, with_scan, work_command,
}
import ./scenes/programs { other_program }
import ./scenes/written_scans { with_begun_scan, with_survey }
import ./spellings { Spelling }

// Each of the first three files is a shape that `carry` takes for its energy.
pub fn with_tool(scene: fn()) {
  files: [(Str, [u8])] = [("high", "-1"), ("low", "-2"), ("hopeless", "none"), ("empty", "")]
  scenarios.run(main, autostart: false, files: files, other_programs: other_program, scene)
}

test "a scan is steered by a window, a skipped point and a seed" with scenarios {
  with_begun_scan(() => {
    finished = finished_line(2, of: 4, runs: 3, set_aside: 3)
    expect run_command("amend scan --window 2")
      == printed(progress_line(2, of: 4, running: 0, owed: 3))
    expect run_command("amend scan --window 1.999999999 --skip 360 -180") == printed(finished)
    expect run_command("amend scan --unskip 0 180 --seed empty 0 0")
      == failure("empty: the shape is empty")
    expect run_command("status scan")
      == printed("{finished}window: 1.999999999\nskipped: (0, 180)\n")
    expect run_command("work scan --calculator flaky-xxxxxx") == printed(finished)
    for command in ["grid scan", "shape scan --at 0 0", "ancestry scan"] {
      shown = run_command(command)
      expect shown.exit_code == 0 and shown.stderr == "anglescan: 3 attempts are set aside\n"
    }

    write_file("twist", "C 1 1 1\n")
    expect run_command("amend scan --seed twist 180 0")
      == printed(progress_line(2, of: 4, running: 0, owed: 1, set_aside: 3))
    summary = progress_line(2, of: 4, running: 0, owed: 4)
    expect run_command("amend scan --unskip 0 180 --no-window") == printed(summary)
    expect run_command("status scan")
      == printed("{summary}owed after 1 breakdown: (0, 180) from (0, 0)\n", exit_code: 3)
  })
}

test "the limits come straight after the summary, in the grid's order" with scenarios {
  with_scan("--seed low 0 0 --seed low 90 0 --step 90", () => {
    _ = start_slow_worker()
    skips = "--skip 180 -90 --skip 90 0 --skip 270 180 --skip -90 270 --skip 450 0"
    expect run_command("amend scan {skips} --unskip 0 0 --window 0").exit_code == 0
    status = run_command("status scan").stdout
    expect status.starts_with(progress_line(0, of: 16, running: 1, owed: 0, set_aside: 1))
    lines = status.lines().map(line => "{line}")
    expect lines[1..6] == [
      "window: 0.000000000",
      "skipped: (-90, -90)",
      "skipped: (-90, 180)",
      "skipped: (90, 0)",
      "skipped: (180, -90)",
    ]

    expect lines.size == 7 and lines[6].starts_with("run 1: ")
    expect run_command("grid scan").stderr.lines() == [
      "anglescan: the scan isn't finished, so this may change",
      "anglescan: 1 attempt is set aside",
    ]
  })
}

table BadAmend    | options: Str                      | exit_code: Int | message: Str {
  no_option       | ""                                | 2              | "amend needs"
  negative_window | "--window -1"                     | 2              | "can't be negative"
  both_windows    | "--window 0 --no-window"          | 2              | "--no-window"
  same_point      | "--skip 0 180 --unskip 360 -180"  | 2              | "the same point"
  skip_off_grid   | "--seed low 0 0 --skip 0 10"      | 1              | "(0, 10) isn't on the grid"
  unskip_off_grid | "--skip 0 0 --unskip 0 10"        | 1              | "(0, 10) isn't on the grid"
  redo_off_grid   | "--redo 0 0 --redo 0 10"          | 1              | "(0, 10) isn't on the grid"
  seed_off_grid   | "--window 1 --seed low 0 10"      | 1              | "(0, 10) isn't on the grid"
  missing_seed    | "--seed low 0 0 --seed gone 0 0"  | 1              | "no such file"
  empty_seed      | "--seed low 0 0 --seed empty 0 0" | 1              | "the shape is empty"
}

test "a bad amendment is refused, and changes nothing" with scenarios {
  with_scan("--seed low 0 0", () => {
    before = journal_text()
    for bad in BadAmend.all {
      refused = run_command("amend scan {bad.options}")
      expect refused.exit_code == bad.exit_code and refused.stderr.contains(bad.message)
      expect refused.stdout == "" and journal_text() == before
      expect read_file("scan/shapes/seed-1") is none
    }

    expect run_command("amend other --no-window") == failure("there's no scan in other")
  })
}

test "skipping a point that always crashes lets a scan finish, and loses nothing" with scenarios {
  with_scan("--seed high 0 0 --seed high 0 180 --step 90", () => {
    expect run_command("work scan --calculator picky-0_180 --max-breakdowns 6").exit_code == 1
    stuck = run_command("status scan")
    summary = progress_line(15, of: 16, running: 0, owed: 5)
    expect stuck.stdout.starts_with(summary) and stuck.stdout.count("owed after") == 5

    expect run_command("amend scan --skip 0 180").exit_code == 0
    finished = finished_line(15, of: 16, runs: saved_scan().run_count, set_aside: 5)
    expect run_command("status scan") == printed("{finished}skipped: (0, 180)\n")

    expect run_command("amend scan --unskip 0 180") == printed(summary)
    expect run_command("status scan") == stuck
    expect has_filled_grid(run_command(work_command), 16)
  })
}

test "a run in progress at a point that's skipped still counts" with scenarios {
  with_scan("--seed high 0 0 --step 180", () => {
    running = start_command(work_command)
    wait(1s)
    expect run_command("amend scan --skip 0 0")
      == printed(progress_line(0, of: 4, running: 1, owed: 0))
    expect running.wait_for_exit(10m) == 0
    expect running.stdout() == finished_line(4, of: 4, runs: 7, set_aside: 2)
  })
}

test "a seed that's added to a finished scan is like any other" with scenarios {
  with_scan("--seed high 0 0 --step 180", () => {
    expect run_command(work_command).stdout == finished_line(4, of: 4, runs: 9)
    grid_before = run_command("grid scan").stdout
    expect run_command("amend scan --seed low 180 180").exit_code == 0
    remove_file("low")
    expect run_command("grid scan").stdout == grid_before

    write_file("scan/shapes/seed-1", "-3")
    expect is_refusal(run_command(work_command), "scan/shapes/seed-1")
    write_file("scan/shapes/seed-1", "-2")
    ended = run_command(work_command)
    expect ended.stdout == finished_line(4, of: 4, runs: 18)
    expect ended.stderr.starts_with("run 10: (180, 180) from low: -2.000000000\n")
    expect run_command("grid scan").stdout.count("-2.000000000") == 4
    for angles in ["0 0", "0 180", "180 0", "180 180"] {
      expect run_command("ancestry scan --at {angles}").stdout
        .ends_with("\nseed-1,180,180,,,seed\n")
    }

    tree = run_command("ancestry scan").stdout
    expect tree.lines()[1..3] == ["seed-0,0,0,,,seed", "seed-1,180,180,,,seed"]
    expect tree.count(",beaten") == 4
  })
}

test "an idle worker takes up what an amendment brings" with scenarios {
  with_scan("--seed low 0 0 --step 180", () => {
    _ = start_slow_worker()
    idle = start_command(work_command)
    wait(1m)
    expect run_command("amend scan --seed high 180 180 --skip 0 0").exit_code == 0
    wait(10m)
    expect idle.exit_code() is none
    expect run_command("status scan").stdout
      .starts_with(progress_line(3, of: 4, running: 1, owed: 0, set_aside: 2))
  })
}

test "a breakdown at a skipped point counts, unless it leaves the scan finished" with scenarios {
  has_more = each(false, true)
  with_scan("--seed low 0 0 --step 180" + if has_more { " --seed low 180 0" } else { "" }, () => {
    Exec.register("broken", Script { steps: [:sleep(10s)], code: 7 })
    running = start_command("work scan --calculator broken --max-breakdowns 1")
    wait(1s)
    expect run_command("amend scan --skip 0 0").exit_code == 0
    expect running.wait_for_exit(1m) == Int(has_more) and saved_scan().run_count == 1
    finished = finished_line(0, of: 4, runs: 1, set_aside: 1)
    expect running.stdout() == if has_more { "" } else { finished }

    expect run_command("amend scan --unskip 0 0").exit_code == 0
    expect run_command("status scan").stdout.ends_with("owed after 1 breakdown: (0, 0) from low\n")
  })
}

// These take several lines of the journal.
const new_limits = "--skip 0 0 --skip 0 180 --skip 180 0 --unskip 180 180 --window 5"

test "whatever fails, all of an amendment's limits are set or none" with scenarios {
  with_scan("--seed high 180 180 --step 180", () => {
    expect run_command("amend scan --skip 180 180").exit_code == 0
    check_all_or_nothing("amend scan {new_limits}", reads: ["status scan"], ignored_files: [
      "scan/journal",
    ])
  })
}

test "whatever fails, an amendment's seeds come with their shapes or not at all" with scenarios {
  set_time_limit(120s)
  with_scan("--seed hopeless 180 180 --step 180", () => {
    before = saved_scan()
    ended = simulate(() => {
      run_command("amend scan --seed high 180 180 --seed low 180 180 {new_limits}")
    })

    power_loss()
    after = saved_scan()
    is_amended = after != before
    expect is_amended or ended.exit_code != 0
    if is_amended {
      expect after.plan.seeds.size == 3 and after.skipped.size == 3
    }

    expect (after.window == 5) == is_amended

    // If it was lost, this seed takes a number whose file may have been left behind.
    expect run_command("amend scan --seed hopeless 180 180").exit_code == 0
    expect run_command(work_command).exit_code == 0
    expect saved_scan().run_count == if is_amended { 4 } else { 2 }
    expect saved_scan().best.values().map(win => win.energy) == if is_amended { [-2] } else { [] }
  })
}

test "two amendments at once take effect one after the other" with scenarios {
  with_scan("--seed hopeless 0 0 --step 180", () => {
    check_concurrent(
      "amend scan --seed high 180 180 {new_limits}",
      "amend scan --seed low 0 180 --unskip 0 180 --window 1",
    )
  })
}

test "a worker that finishes as a seed is added either runs it or leaves it owed" with scenarios {
  with_scan("--seed hopeless 0 0 --step 180", () => {
    expect run_command(work_command).exit_code == 0
    Exec.register("broken", Script { code: 7 })
    check_concurrent(
      "amend scan --seed low 0 180",
      "work scan --calculator broken --max-breakdowns 1",
      reads: ["status scan"],
    )
  })
}

fn finish_survey(correction: Str) -> Text {
  run_command("work scan --calculator survey-{correction}").stdout
}

fn ancestors(angles: Str) -> List<Text> {
  run_command("ancestry scan --at {angles}").stdout.lines()[1..].map(row => "{row.cut(',').0}")
}

test "a redo owes an attempt from each neighbor, and asking again doubles none" with scenarios {
  with_survey(() => {
    summary = progress_line(5, of: 6, running: 0, owed: 3)
    expect run_command("amend scan --redo 180 120") == printed(summary)
    expect run_command("amend scan --redo -180 480") == printed(summary)
    Exec.register("false", Script { code: 1 })
    broken = run_command("work scan --calculator false")
    expect broken.exit_code == 1 and broken.stdout == "" and broken.stderr.contains("breaking")
    status = run_command("status scan")
    expect status.exit_code == 3 and status.stdout.starts_with(summary)
    expect status.stdout.lines()[1..] == [
      "owed after 1 breakdown: (180, 120) from (0, 120)",
      "owed after 1 breakdown: (180, 120) from (180, 0)",
      "owed after 1 breakdown: (180, 120) from (180, -120)",
    ]

    expect run_command("amend scan --redo 0 120 --redo 0 0")
      == printed(progress_line(5, of: 6, running: 0, owed: 8))
  })
}

test "a redo is refused with the rest of its amendment, and obeys its window" with scenarios {
  with_survey(() => {
    expect run_command("amend scan --redo 180 120 --redo 90 0")
      == failure("(90, 0) isn't on the grid")
    expect run_command("status scan") == printed(finished_line(5, of: 6, runs: 16))
    expect run_command("amend scan --redo 180 120 --window 1")
      == printed(progress_line(5, of: 6, running: 0, owed: 1, set_aside: 2))
  })
}

test "a redo before the work has begun adds nothing" with scenarios {
  with_scan("--seed low 0 0 --step 180 --second-step 120", () => {
    expect run_command("amend scan --redo 0 0 --redo 0 120")
      == printed(progress_line(0, of: 6, running: 0, owed: 1))
    expect finish_survey("") == finished_line(5, of: 6, runs: 16)
  })
}

test "a redo fills an empty cell, whose ancestry goes through a neighbor" with scenarios {
  with_survey(() => {
    expect run_command("amend scan --redo 180 120").exit_code == 0
    expect finish_survey("180_120=-1.5") == finished_line(6, of: 6, runs: 22)
    expect ancestors("180 120") == ["run-17", "run-2", "run-1", "seed-0"]
  })
}

test "a redo lowers a spike, and reopens its neighbors" with scenarios {
  with_survey(() => {
    expect run_command("amend scan --redo 0 -120").exit_code == 0
    expect finish_survey("0_-120=-4.5") == finished_line(5, of: 6, runs: 22)
    expect run_command("grid scan").stdout.lines()[1] == "0,-4.500000000,-5.000000000,-4.000000000"
    expect run_command("shape scan --at 0 -120").stdout == "shape of run 17"
  })
}

test "a redo that finds no energy, or only a higher one, changes no result" with scenarios {
  (angles, correction) = each(("180 120", ""), ("0 -120", "0_-120=none"), ("0 -120", "0_-120=-2.5"))
  with_survey(() => {
    reports = ["grid scan", "ancestry scan", "shape scan --at 0 -120"]
    before = reports.map(report => run_command(report).stdout)
    expect run_command("amend scan --redo {angles}").exit_code == 0
    expect reports.map(report => run_command(report).stdout) == before
    expect finish_survey(correction) == finished_line(5, of: 6, runs: 19)
    expect reports.map(report => run_command(report).stdout) == before
  })
}

test "a redo that finds the same energy gives the point its shape and parent" with scenarios {
  with_survey(() => {
    grid_before = run_command("grid scan")
    expect run_command("amend scan --redo 0 0").exit_code == 0
    expect finish_survey("") == finished_line(5, of: 6, runs: 19)
      and run_command("grid scan") == grid_before
    expect ancestors("0 0") == ["run-17", "run-2", "run-1", "seed-0"]
    expect run_command("shape scan --at 0 0").stdout == "shape of run 17"

    write_file("scan/shapes/run-17", "changed")
    expect is_refusal(run_command("shape scan --at 0 0"), "scan/shapes/run-17")
  })
}

test "an attempt that's running at a redo is made once more" with scenarios {
  with_survey(() => {
    expect run_command("amend scan --redo 180 120").exit_code == 0
    workers = List.filled_by(2, _ => start_command("work scan --calculator survey"))
    wait(1s)
    expect run_command("amend scan --redo 180 120")
      == printed(progress_line(5, of: 6, running: 2, owed: 3))
    for running in workers {
      expect running.wait_for_exit(10m) == 0
        and running.stdout() == finished_line(5, of: 6, runs: 21)
    }
  })
}

test "whatever fails, a redo takes effect with the rest of its amendment or not at all"
    with scenarios {
  with_survey(() => {
    check_all_or_nothing(
      "amend scan --redo 180 120 --redo 0 120 --redo 0 0 --skip 0 0 --window 1",
      reads: ["status scan"],
      ignored_files: ["scan/journal"],
    )
  })
}

test "two redos at once take effect one after the other" with scenarios {
  with_survey(() => {
    check_concurrent(
      "amend scan --redo 180 120 --skip 0 0 --window 1",
      "amend scan --redo 180 120 --redo 0 0",
    )
  })
}

table Riddance | program: Str | arguments: Str {
  remove       | "rm"         | "scan"
  move_aside   | "mv"         | "scan aside"
}

fn Riddance.apply(self) {
  expect run_command(@arguments, program: @program) == CommandResult {}
}

test "a scan that's begun again doesn't take the old calculator's answer" with scenarios {
  with_tool(() => {
    write_file("wrong", "-99 2")
    write_file("right", "-1 0")
    expect run_command("init scan --seed wrong 0 0 --step 180") == CommandResult {}
    outdated = start_command("work scan --calculator sleeper")
    wait(1s)
    each(Riddance.all).apply()
    expect run_command("init scan --seed right 180 180 --step 180") == CommandResult {}
    expect run_command("work scan --calculator sleeper").stdout == finished_line(4, of: 4, runs: 9)
    expect run_command("grid scan").stdout.count(",-1.000000000") == 4
    expect run_command("shape scan --at 180 180").stdout == "-1 0"
    expect outdated.exit_code() == 1 and outdated.stderr() == scan_is_gone
  })
}

test "neither a busy worker nor an idle one carries on in a scan that's just like theirs"
    with scenarios {
  with_tool(() => {
    write_file("seed", "-1 6")
    init_command = "init scan --seed seed 0 0 --step 180"
    expect run_command(init_command) == CommandResult {}
    workers = List.filled_by(2, _ => start_command("work scan --calculator sleeper"))
    wait(3s)
    each(Riddance.all).apply()
    expect run_command(init_command) == CommandResult {}
    for outdated in workers {
      expect outdated.wait_for_exit(10m) == 1 and outdated.stderr() == scan_is_gone
    }

    expect run_command("status scan").stdout == progress_line(0, of: 4, running: 0, owed: 1)
  })
}

// The files below a folder, with their contents. It's none if there's no such folder.
fn files_in(top: Str) -> Map<Text, List<u8>>? {
  main_host().edit_disk(disk => {
    if not disk.is_folder(top) { return none }
    var files = copy disk.files
    files.retain((name, _) => name.starts_with("{top}/"))
    some(files)
  })
}

fn take_scan_away(is_removed: Bool, is_replaced: Bool) {
  if is_removed { io.remove_tree("scan") } else { io.rename("scan", "aside") }
  if is_replaced { io.rename("next", "scan") }
}

// The operations cover all of the amendment. For the worker, they cover taking over a dead worker's
// run, and a whole run of its own.
table Writer | command: Str                           | operations: Int {
  worker     | "work scan --calculator carry"         | 250
  amendment  | "amend scan --seed low 0 0 --window 1" | 100
}

test "whenever a scan is taken away, its commands leave alone whatever has its name"
    with scenarios {
  set_time_limit(120s)
  writer = each(Writer.all)
  operation = each(4..=writer.operations)  // The first few find the scan.
  (is_removed, is_replaced) = (each(true, false), each(true, false))
  with_scan("--seed low 0 0 --step 180", () => {
    start_slow_worker().signal(:kill)

    // The scan that will take its place uses the same names for its shapes and claims.
    expect run_command("init next --seed high 0 0 --seed high 0 0 --step 180") == CommandResult {}
    for name in ["shapes/run-2", "claims/1", "claims/2"] { write_file("next/{name}", "its own") }
    wait(10s)

    outdated = start_command(writer.command)
    (_, seen) = sim.pause_at_file_operation(
      operation,
      1m,
      () => wait(2m),
      _ => {
        state = saved_scan()
        main_host()
          .run_function(() => take_scan_away(is_removed, is_replaced) catch e { panic("{e}") })
        (state, files_in("scan"))
      },
    )

    // These two checks show that no operation was left out.
    (state, files) = seen else {
      expect writer is :amendment and outdated.exit_code() == 0
      return
    }

    if operation == writer.operations { expect state.run_count >= 3 }

    expect files_in("scan") == files
    if state.amendment_count == 0 {
      expect outdated.exit_code() == 1 and outdated.stderr().ends_with(scan_is_gone)
    }
  })
}

test "a tolerance or a window may have a long exponent, but no more than nine places"
    with scenarios {
  with_scan("--seed low 0 0 --step 180 --tolerance 1.0E-0003", () => {
    summary = progress_line(0, of: 4, running: 0, owed: 1)
    expect saved_scan().plan.tolerance == 0.001
    expect run_command("amend scan --window 5.00000000000000E+0000") == printed(summary)
    expect run_command("status scan") == printed("{summary}window: 5.000000000\n", exit_code: 3)
    expect run_command("amend scan --window 25e-00001") == printed(summary)
    for window in ["1E-0010", "1E+9999"] {
      expect run_command("amend scan --window {window}") == CommandResult {
        exit_code: 2,
        stderr: "anglescan: --window has to be a number with at most 9 decimal places (see --help)\n",
      }
    }

    expect run_command("status scan") == printed("{summary}window: 2.500000000\n", exit_code: 3)
    expect run_command("init other --seed low 0 0 --step 180 --tolerance=-1E-0003")
      == CommandResult {
        exit_code: 2,
        stderr: "anglescan: --tolerance: can't be negative (see --help)\n",
      }
  })
}

test "only its value matters to a tolerance or a window" (amount: energy.Amount, spelling: Spelling)
    with scenarios {
  tenth_place = each(0, 1)
  text = spelling.write(amount < 0, "{i128(amount.units).abs()}{tenth_place}", 10)
  with_scan("--seed low 0 0", () => {
    amended = run_command("amend scan --window={text}")
    made = run_command("init other --seed low 0 0 --tolerance={text}")
    if amount < 0 or tenth_place != 0 {
      expect amended.exit_code == 2 and made.exit_code == 2
      return
    }

    expect amended.exit_code == 0 and saved_scan().window == amount
    expect read_file("other/journal") is some(plan)
      and journal.Replay(plan).scan.plan.tolerance == amount
  })
}

// A scan that has finished with -99 at (180, 180), which is then redone.
fn with_spike_redone(scene: fn()) {
  with_scan("--seed high 0 0 --step 180", () => {
    expect run_command("work scan --calculator spike--99+-99").stdout
      == finished_line(4, of: 4, runs: 9)
    expect run_command("amend scan --redo 180 180").exit_code == 0
    scene()
  })
}

const keeps_spike = "-1.000000000, but the point keeps -99.000000000 from before the redo"

test "a worker says so when its point keeps a lower energy from before the redo" with scenarios {
  with_spike_redone(() => {
    grid_before = run_command("grid scan").stdout
    ended = run_command("work scan --calculator spike--1+-1")
    expect ended.exit_code == 0 and run_command("grid scan").stdout == grid_before
    expect ended.stderr.lines() == [
      "run 10: (180, 180) from (0, 180): {keeps_spike}",
      "run 11: (180, 180) from (180, 0): {keeps_spike}",
    ]
  })
}

test "once a redo has taken its point, a higher answer gets no remark" with scenarios {
  with_spike_redone(() => {
    ended = run_command("work scan --calculator spike-{each("-100+-1", "-99+-99", "-99+-1")}")
    expect ended.exit_code == 0 and ended.stderr.contains("(180, 180) from (180, 0)")
    expect not ended.stderr.contains("keeps")
  })
}

test "a run that began before its point's latest redo gets no remark" with scenarios {
  with_spike_redone(() => {
    running = start_command("work scan --calculator spike--1+-1")
    wait(1s)
    expect run_command("amend scan --redo 180 180").exit_code == 0
    expect running.wait_for_exit(10m) == 0
    expect running.stderr().lines().map(line => line.ends_with(keeps_spike)) == [false, true, true]
  })
}
