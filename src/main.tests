// These tests run the real main on a simulated machine.
import exec { Script }
import io
import sim
import server/scenarios {
  CommandResult, check_all_or_nothing, check_concurrent, main_host, read_file, run_command,
  start_command, wait, write_file,
}
import ./journal
import ./scenes/helpers {
  failure, finished_line, is_refusal, printed, progress_line, saved_scan, scan_is_gone,
  start_slow_worker, with_scan,
}
import ./scenes/programs { other_program }
import ./scenes/written_scans { with_survey }
import ./spellings { Spelling }

// Each of the first three files is a shape that `carry` takes for its energy.
pub fn with_tool(scene: fn()) {
  files: [(Str, [u8])] = [("high", "-1"), ("low", "-2"), ("hopeless", "none"), ("empty", "")]
  scenarios.run(main, autostart: false, files: files, other_programs: other_program, scene)
}

fn finish_survey(correction: Str) -> Text {
  run_command("work scan --calculator survey-{correction}").stdout
}

fn ancestors(angles: Str) -> List<Text> {
  run_command("ancestry scan --at {angles}").stdout.lines()[1..].map(row => "{row.cut(',').0}")
}

test "a redo owes an attempt from each neighbor, and asking again doubles none" with scenarios {
  with_survey(() => {
    summary = progress_line(5, of: 6, running: 0, owed: 3)
    expect run_command("amend scan --redo 180 120") == printed(summary)
    expect run_command("amend scan --redo -180 480") == printed(summary)
    Exec.register("false", Script { code: 1 })
    broken = run_command("work scan --calculator false")
    expect broken.exit_code == 1 and broken.stdout == "" and broken.stderr.contains("breaking")
    status = run_command("status scan")
    expect status.exit_code == 3 and status.stdout.starts_with(summary)
    expect status.stdout.lines()[1..] == [
      "owed after 1 breakdown: (180, 120) from (0, 120)",
      "owed after 1 breakdown: (180, 120) from (180, 0)",
      "owed after 1 breakdown: (180, 120) from (180, -120)",
    ]

    expect run_command("amend scan --redo 0 120 --redo 0 0")
      == printed(progress_line(5, of: 6, running: 0, owed: 8))
  })
}

test "a redo is refused with the rest of its amendment, and obeys its window" with scenarios {
  with_survey(() => {
    expect run_command("amend scan --redo 180 120 --redo 90 0")
      == failure("(90, 0) isn't on the grid")
    expect run_command("status scan") == printed(finished_line(5, of: 6, runs: 16))
    expect run_command("amend scan --redo 180 120 --window 1")
      == printed(progress_line(5, of: 6, running: 0, owed: 1, set_aside: 2))
  })
}

test "a redo before the work has begun adds nothing" with scenarios {
  with_scan("--seed low 0 0 --step 180 --second-step 120", () => {
    expect run_command("amend scan --redo 0 0 --redo 0 120")
      == printed(progress_line(0, of: 6, running: 0, owed: 1))
    expect finish_survey("") == finished_line(5, of: 6, runs: 16)
  })
}

test "a redo fills an empty cell, whose ancestry goes through a neighbor" with scenarios {
  with_survey(() => {
    expect run_command("amend scan --redo 180 120").exit_code == 0
    expect finish_survey("180_120=-1.5") == finished_line(6, of: 6, runs: 22)
    expect ancestors("180 120") == ["run-17", "run-2", "run-1", "seed-0"]
  })
}

test "a redo lowers a spike, and reopens its neighbors" with scenarios {
  with_survey(() => {
    expect run_command("amend scan --redo 0 -120").exit_code == 0
    expect finish_survey("0_-120=-4.5") == finished_line(5, of: 6, runs: 22)
    expect run_command("grid scan").stdout.lines()[1] == "0,-4.500000000,-5.000000000,-4.000000000"
    expect run_command("shape scan --at 0 -120").stdout == "shape of run 17"
  })
}

test "a redo that finds no energy, or only a higher one, changes no result" with scenarios {
  (angles, correction) = each(("180 120", ""), ("0 -120", "0_-120=none"), ("0 -120", "0_-120=-2.5"))
  with_survey(() => {
    reports = ["grid scan", "ancestry scan", "shape scan --at 0 -120"]
    before = reports.map(report => run_command(report).stdout)
    expect run_command("amend scan --redo {angles}").exit_code == 0
    expect reports.map(report => run_command(report).stdout) == before
    expect finish_survey(correction) == finished_line(5, of: 6, runs: 19)
    expect reports.map(report => run_command(report).stdout) == before
  })
}

test "a redo that finds the same energy gives the point its shape and parent" with scenarios {
  with_survey(() => {
    grid_before = run_command("grid scan")
    expect run_command("amend scan --redo 0 0").exit_code == 0
    expect finish_survey("") == finished_line(5, of: 6, runs: 19)
      and run_command("grid scan") == grid_before
    expect ancestors("0 0") == ["run-17", "run-2", "run-1", "seed-0"]
    expect run_command("shape scan --at 0 0").stdout == "shape of run 17"

    write_file("scan/shapes/run-17", "changed")
    expect is_refusal(run_command("shape scan --at 0 0"), "scan/shapes/run-17")
  })
}

test "an attempt that's running at a redo is made once more" with scenarios {
  with_survey(() => {
    expect run_command("amend scan --redo 180 120").exit_code == 0
    workers = List.filled_by(2, _ => start_command("work scan --calculator survey"))
    wait(1s)
    expect run_command("amend scan --redo 180 120")
      == printed(progress_line(5, of: 6, running: 2, owed: 3))
    for running in workers {
      expect running.wait_for_exit(10m) == 0
        and running.stdout() == finished_line(5, of: 6, runs: 21)
    }
  })
}

test "whatever fails, a redo takes effect with the rest of its amendment or not at all"
    with scenarios {
  with_survey(() => {
    check_all_or_nothing(
      "amend scan --redo 180 120 --redo 0 120 --redo 0 0 --skip 0 0 --window 1",
      reads: ["status scan"],
      ignored_files: ["scan/journal"],
    )
  })
}

test "two redos at once take effect one after the other" with scenarios {
  with_survey(() => {
    check_concurrent(
      "amend scan --redo 180 120 --skip 0 0 --window 1",
      "amend scan --redo 180 120 --redo 0 0",
    )
  })
}

table Riddance | program: Str | arguments: Str {
  remove       | "rm"         | "scan"
  move_aside   | "mv"         | "scan aside"
}

fn Riddance.apply(self) {
  expect run_command(@arguments, program: @program) == CommandResult {}
}

test "a scan that's begun again doesn't take the old calculator's answer" with scenarios {
  with_tool(() => {
    write_file("wrong", "-99 2")
    write_file("right", "-1 0")
    expect run_command("init scan --seed wrong 0 0 --step 180") == CommandResult {}
    outdated = start_command("work scan --calculator sleeper")
    wait(1s)
    each(Riddance.all).apply()
    expect run_command("init scan --seed right 180 180 --step 180") == CommandResult {}
    expect run_command("work scan --calculator sleeper").stdout == finished_line(4, of: 4, runs: 9)
    expect run_command("grid scan").stdout.count(",-1.000000000") == 4
    expect run_command("shape scan --at 180 180").stdout == "-1 0"
    expect outdated.exit_code() == 1 and outdated.stderr() == scan_is_gone
  })
}

test "neither a busy worker nor an idle one carries on in a scan that's just like theirs"
    with scenarios {
  with_tool(() => {
    write_file("seed", "-1 6")
    init_command = "init scan --seed seed 0 0 --step 180"
    expect run_command(init_command) == CommandResult {}
    workers = List.filled_by(2, _ => start_command("work scan --calculator sleeper"))
    wait(3s)
    each(Riddance.all).apply()
    expect run_command(init_command) == CommandResult {}
    for outdated in workers {
      expect outdated.wait_for_exit(10m) == 1 and outdated.stderr() == scan_is_gone
    }

    expect run_command("status scan").stdout == progress_line(0, of: 4, running: 0, owed: 1)
  })
}

// The files below a folder, with their contents. It's none if there's no such folder.
fn files_in(top: Str) -> Map<Text, List<u8>>? {
  main_host().edit_disk(disk => {
    if not disk.is_folder(top) { return none }
    var files = copy disk.files
    files.retain((name, _) => name.starts_with("{top}/"))
    some(files)
  })
}

fn take_scan_away(is_removed: Bool, is_replaced: Bool) {
  if is_removed { io.remove_tree("scan") } else { io.rename("scan", "aside") }
  if is_replaced { io.rename("next", "scan") }
}

// The operations cover all of the amendment. For the worker, they cover taking over a dead worker's
// run, and a whole run of its own.
table Writer | command: Str                           | operations: Int {
  worker     | "work scan --calculator carry"         | 250
  amendment  | "amend scan --seed low 0 0 --window 1" | 100
}

test "whenever a scan is taken away, its commands leave alone whatever has its name"
    with scenarios {
  set_time_limit(120s)
  writer = each(Writer.all)
  operation = each(4..=writer.operations)  // The first few find the scan.
  (is_removed, is_replaced) = (each(true, false), each(true, false))
  with_scan("--seed low 0 0 --step 180", () => {
    start_slow_worker().signal(:kill)

    // The scan that will take its place uses the same names for its shapes and claims.
    expect run_command("init next --seed high 0 0 --seed high 0 0 --step 180") == CommandResult {}
    for name in ["shapes/run-2", "claims/1", "claims/2"] { write_file("next/{name}", "its own") }
    wait(10s)

    outdated = start_command(writer.command)
    (_, seen) = sim.pause_at_file_operation(
      operation,
      1m,
      () => wait(2m),
      _ => {
        state = saved_scan()
        main_host()
          .run_function(() => take_scan_away(is_removed, is_replaced) catch e { panic("{e}") })
        (state, files_in("scan"))
      },
    )

    // These two checks show that no operation was left out.
    (state, files) = seen else {
      expect writer is :amendment and outdated.exit_code() == 0
      return
    }

    if operation == writer.operations { expect state.run_count >= 3 }

    expect files_in("scan") == files
    if state.amendment_count == 0 {
      expect outdated.exit_code() == 1 and outdated.stderr().ends_with(scan_is_gone)
    }
  })
}

test "a tolerance or a window may have a long exponent, but no more than nine places"
    with scenarios {
  with_scan("--seed low 0 0 --step 180 --tolerance 1.0E-0003", () => {
    summary = progress_line(0, of: 4, running: 0, owed: 1)
    expect saved_scan().plan.tolerance == 0.001
    expect run_command("amend scan --window 5.00000000000000E+0000") == printed(summary)
    expect run_command("status scan") == printed("{summary}window: 5.000000000\n", exit_code: 3)
    expect run_command("amend scan --window 25e-00001") == printed(summary)
    for window in ["1E-0010", "1E+9999"] {
      expect run_command("amend scan --window {window}") == CommandResult {
        exit_code: 2,
        stderr: "anglescan: --window has to be a number with at most 9 decimal places (see --help)\n",
      }
    }

    expect run_command("status scan") == printed("{summary}window: 2.500000000\n", exit_code: 3)
    expect run_command("init other --seed low 0 0 --step 180 --tolerance=-1E-0003")
      == CommandResult {
        exit_code: 2,
        stderr: "anglescan: --tolerance: can't be negative (see --help)\n",
      }
  })
}

test "only its value matters to a tolerance or a window" (amount: energy.Amount, spelling: Spelling)
    with scenarios {
  tenth_place = each(0, 1)
  text = spelling.write(amount < 0, "{i128(amount.units).abs()}{tenth_place}", 10)
  with_scan("--seed low 0 0", () => {
    amended = run_command("amend scan --window={text}")
    made = run_command("init other --seed low 0 0 --tolerance={text}")
    if amount < 0 or tenth_place != 0 {
      expect amended.exit_code == 2 and made.exit_code == 2
      return
    }

    expect amended.exit_code == 0 and saved_scan().window == amount
    expect read_file("other/journal") is some(plan)
      and journal.Replay(plan).scan.plan.tolerance == amount
  })
}

// A scan that has finished with -99 at (180, 180), which is then redone.
fn with_spike_redone(scene: fn()) {
  with_scan("--seed high 0 0 --step 180", () => {
    expect run_command("work scan --calculator spike--99+-99").stdout
      == finished_line(4, of: 4, runs: 9)
    expect run_command("amend scan --redo 180 180").exit_code == 0
    scene()
  })
}

const keeps_spike = "-1.000000000, but the point keeps -99.000000000 from before the redo"

test "a worker says so when its point keeps a lower energy from before the redo" with scenarios {
  with_spike_redone(() => {
    grid_before = run_command("grid scan").stdout
    ended = run_command("work scan --calculator spike--1+-1")
    expect ended.exit_code == 0 and run_command("grid scan").stdout == grid_before
    expect ended.stderr.lines() == [
      "run 10: (180, 180) from (0, 180): {keeps_spike}",
      "run 11: (180, 180) from (180, 0): {keeps_spike}",
    ]
  })
}

test "once a redo has taken its point, a higher answer gets no remark" with scenarios {
  with_spike_redone(() => {
    ended = run_command("work scan --calculator spike-{each("-100+-1", "-99+-99", "-99+-1")}")
    expect ended.exit_code == 0 and ended.stderr.contains("(180, 180) from (180, 0)")
    expect not ended.stderr.contains("keeps")
  })
}

test "a run that began before its point's latest redo gets no remark" with scenarios {
  with_spike_redone(() => {
    running = start_command("work scan --calculator spike--1+-1")
    wait(1s)
    expect run_command("amend scan --redo 180 180").exit_code == 0
    expect running.wait_for_exit(10m) == 0
    expect running.stderr().lines().map(line => line.ends_with(keeps_spike)) == [false, true, true]
  })
}
