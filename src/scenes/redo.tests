// Having a point calculated again, and what a worker says if that changes nothing.
import exec { Script }
import server/scenarios {
  check_all_or_nothing, check_concurrent, run_command, start_command, wait, write_file,
}
import ./helpers { failure, finished_line, is_refusal, printed, progress_line, with_scan }
import ./written_scans { with_survey }

fn finish_survey(correction: Str) -> Text {
  run_command("work scan --calculator survey-{correction}").stdout
}

fn ancestors(angles: Str) -> List<Text> {
  run_command("ancestry scan --at {angles}").stdout.lines()[1..].map(row => "{row.cut(',').0}")
}

test "a redo owes an attempt from each neighbor, and asking again doubles none" with scenarios {
  with_survey(() => {
    summary = progress_line(5, of: 6, running: 0, owed: 3)
    expect run_command("amend scan --redo 180 120") == printed(summary)
    expect run_command("amend scan --redo -180 480") == printed(summary)
    Exec.register("false", Script { code: 1 })
    broken = run_command("work scan --calculator false")
    expect broken.exit_code == 1 and broken.stdout == "" and broken.stderr.contains("breaking")
    status = run_command("status scan")
    expect status.exit_code == 3 and status.stdout.starts_with(summary)
    expect status.stdout.lines()[1..] == [
      "owed after 1 breakdown: (180, 120) from (0, 120)",
      "owed after 1 breakdown: (180, 120) from (180, 0)",
      "owed after 1 breakdown: (180, 120) from (180, -120)",
    ]

    expect run_command("amend scan --redo 0 120 --redo 0 0")
      == printed(progress_line(5, of: 6, running: 0, owed: 8))
  })
}

test "a redo is refused with the rest of its amendment, and obeys its window" with scenarios {
  with_survey(() => {
    expect run_command("amend scan --redo 180 120 --redo 90 0")
      == failure("(90, 0) isn't on the grid")
    expect run_command("status scan") == printed(finished_line(5, of: 6, runs: 16))
    expect run_command("amend scan --redo 180 120 --window 1")
      == printed(progress_line(5, of: 6, running: 0, owed: 1, set_aside: 2))
  })
}

test "a redo before the work has begun adds nothing" with scenarios {
  with_scan("--seed low 0 0 --step 180 --second-step 120", () => {
    expect run_command("amend scan --redo 0 0 --redo 0 120")
      == printed(progress_line(0, of: 6, running: 0, owed: 1))
    expect finish_survey("") == finished_line(5, of: 6, runs: 16)
  })
}

test "a redo fills an empty cell, whose ancestry goes through a neighbor" with scenarios {
  with_survey(() => {
    expect run_command("amend scan --redo 180 120").exit_code == 0
    expect finish_survey("180_120=-1.5") == finished_line(6, of: 6, runs: 22)
    expect ancestors("180 120") == ["run-17", "run-2", "run-1", "seed-0"]
  })
}

test "a redo lowers a spike, and reopens its neighbors" with scenarios {
  with_survey(() => {
    expect run_command("amend scan --redo 0 -120").exit_code == 0
    expect finish_survey("0_-120=-4.5") == finished_line(5, of: 6, runs: 22)
    expect run_command("grid scan").stdout.lines()[1] == "0,-4.500000000,-5.000000000,-4.000000000"
    expect run_command("shape scan --at 0 -120").stdout == "shape of run 17"
  })
}

test "a redo that finds no energy, or only a higher one, changes no result" with scenarios {
  (angles, correction) = each(("180 120", ""), ("0 -120", "0_-120=none"), ("0 -120", "0_-120=-2.5"))
  with_survey(() => {
    reports = ["grid scan", "ancestry scan", "shape scan --at 0 -120"]
    before = reports.map(report => run_command(report).stdout)
    expect run_command("amend scan --redo {angles}").exit_code == 0
    expect reports.map(report => run_command(report).stdout) == before
    expect finish_survey(correction) == finished_line(5, of: 6, runs: 19)
    expect reports.map(report => run_command(report).stdout) == before
  })
}

test "a redo that finds the same energy gives the point its shape and parent" with scenarios {
  with_survey(() => {
    grid_before = run_command("grid scan")
    expect run_command("amend scan --redo 0 0").exit_code == 0
    expect finish_survey("") == finished_line(5, of: 6, runs: 19)
      and run_command("grid scan") == grid_before
    expect ancestors("0 0") == ["run-17", "run-2", "run-1", "seed-0"]
    expect run_command("shape scan --at 0 0").stdout == "shape of run 17"

    write_file("scan/shapes/run-17", "changed")
    expect is_refusal(run_command("shape scan --at 0 0"), "scan/shapes/run-17")
  })
}

test "an attempt that's running at a redo is made once more" with scenarios {
  with_survey(() => {
    expect run_command("amend scan --redo 180 120").exit_code == 0
    workers = List.filled_by(2, _ => start_command("work scan --calculator survey"))
    wait(1s)
    expect run_command("amend scan --redo 180 120")
      == printed(progress_line(5, of: 6, running: 2, owed: 3))
    for running in workers {
      expect running.wait_for_exit(10m) == 0
        and running.stdout() == finished_line(5, of: 6, runs: 21)
    }
  })
}

test "whatever fails, a redo takes effect with the rest of its amendment or not at all"
    with scenarios {
  with_survey(() => {
    check_all_or_nothing(
      "amend scan --redo 180 120 --redo 0 120 --redo 0 0 --skip 0 0 --window 1",
      reads: ["status scan"],
      ignored_files: ["scan/journal"],
    )
  })
}

test "two redos at once take effect one after the other" with scenarios {
  with_survey(() => {
    check_concurrent(
      "amend scan --redo 180 120 --skip 0 0 --window 1",
      "amend scan --redo 180 120 --redo 0 0",
    )
  })
}

// A scan that has finished with -99 at (180, 180), which is then redone.
fn with_spike_redone(scene: fn()) {
  with_scan("--seed high 0 0 --step 180", () => {
    expect run_command("work scan --calculator spike--99+-99").stdout
      == finished_line(4, of: 4, runs: 9)
    expect run_command("amend scan --redo 180 180").exit_code == 0
    scene()
  })
}

const keeps_spike = "-1.000000000, but the point keeps -99.000000000 from before the redo"

test "a worker says so when its point keeps a lower energy from before the redo" with scenarios {
  with_spike_redone(() => {
    grid_before = run_command("grid scan").stdout
    ended = run_command("work scan --calculator spike--1+-1")
    expect ended.exit_code == 0 and run_command("grid scan").stdout == grid_before
    expect ended.stderr.lines() == [
      "run 10: (180, 180) from (0, 180): {keeps_spike}",
      "run 11: (180, 180) from (180, 0): {keeps_spike}",
    ]
  })
}

test "once a redo has taken its point, a higher answer gets no remark" with scenarios {
  with_spike_redone(() => {
    ended = run_command("work scan --calculator spike-{each("-100+-1", "-99+-99", "-99+-1")}")
    expect ended.exit_code == 0 and ended.stderr.contains("(180, 180) from (180, 0)")
    expect not ended.stderr.contains("keeps")
  })
}

test "a run that began before its point's latest redo gets no remark" with scenarios {
  with_spike_redone(() => {
    running = start_command("work scan --calculator spike--1+-1")
    wait(1s)
    expect run_command("amend scan --redo 180 180").exit_code == 0
    expect running.wait_for_exit(10m) == 0
    expect running.stderr().lines().map(line => line.ends_with(keeps_spike)) == [false, true, true]
  })
}
