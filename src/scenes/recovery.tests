// Workers that are stopped or killed, and disks that fail under them.
import exec { Script }
import sim
import system { Disk }
import tasks
import server/scenarios {
  CommandResult, main_host, power_loss, read_file, remove_file, run_command, start_command, wait,
  write_file,
}
import ./helpers {
  finished_line, journal_text, progress_line, run_file, saved_scan, start_slow_worker, with_scan,
  work_command,
}
import ./written_scans { with_interrupted_scan }

test "a slow run keeps its claim, and a dead worker's is taken over" with scenarios {
  with_scan("--seed low 0 0 --step 180", () => {
    slow = start_slow_worker()
    idle = start_command(work_command)
    wait(10m)
    expect idle.exit_code() is none and idle.stderr() == ""
    status = run_command("status scan")
    expect status.exit_code == 3
    summary = progress_line(0, of: 4, running: 1, owed: 0)
    expect status.stdout.starts_with("{summary}run 1: (0, 0) from low: claimed by ")

    slow.signal(each(:kill, :term, :int))
    expect idle.wait_for_exit(10m) == 0
    expect idle.stdout() == finished_line(4, of: 4, runs: 10)
    expect slow.exit_code() is some(code) and code != 0 and slow.stdout() == ""
  })
}

test "a dead worker's run is owed again, and counts as a breakdown" with scenarios {
  with_interrupted_scan(() => {
    Exec.register("false", Script { code: 1 })
    ended = run_command("work scan --calculator false --max-breakdowns 1")
    expect ended.exit_code == 1 and ended.stdout == ""
    expect ended.stderr.starts_with("run 7: its worker is gone, so its attempt is owed again\n")
    status = run_command("status scan")
    expect status.exit_code == 3
    expect status.stdout
      == progress_line(3, of: 6, running: 0, owed: 4, set_aside: 2)
        + "skipped: (0, 120)\n"
        + "owed after 1 breakdown: (180, 0) from (180, -120)\n"
        + "owed after 1 breakdown: (180, -120) from (0, -120)\n"
  })
}

test "an answer is recorded however soon after it its worker is stopped" with scenarios {
  with_scan("--seed high 0 0 --step 180", () => {
    // This calculator uses no files itself, so each operation that's counted comes after its exit.
    Exec.register("quiet", Script { steps: [:sleep(10s)] })
    stopped = start_command("work scan --calculator quiet")
    wait(1s)
    for name in ["energy", "shape"] { write_file(run_file(1, name), "-1") }
    operation = each(1..=40)
    (_, was_recorded) = sim.pause_at_file_operation(
      operation,
      1m,
      () => wait(15s),
      _ => {
        stopped.signal(:term)
        not saved_scan().best.is_empty()
      },
    )

    if operation == 40 { expect was_recorded == true }  // So no earlier operation was left out.
    expect stopped.wait_for_exit(1m) is some(code) and code != 0
    expect run_command("grid scan").stdout == "angle,0,180\n0,-1.000000000,\n180,,\n"
  })
}

test "a worker whose claim was removed can't report" with scenarios {
  with_scan("--seed low 0 0 --step 180", () => {
    robbed = start_command(work_command)
    wait(1s)
    remove_file("scan/claims/1")
    expect run_command(work_command).stdout == finished_line(4, of: 4, runs: 10)
    expect robbed.stderr() == "anglescan: run 1 lost its claim, so its answer wasn't recorded\n"
  })
}

fn run_two_workers() -> List<CommandResult> { tasks.map_index(2, _ => run_command(work_command)) }

fn check_recovery(run_with_faults: fn() -> List<CommandResult>) {
  with_scan("--seed high 0 0 --seed low 180 180 --step 180", () => {
    workers = run_with_faults()
    before = saved_scan()
    if workers.any(ended => ended.exit_code == 0) { expect before.is_finished() }

    expect run_command(work_command).exit_code == 0
    after = saved_scan()
    expect after.is_finished() and after.best.size == 4
    for id, win in before.wins { expect after.wins.get(id) == win }
    for _, win in after.best {
      expect win.energy == -2 and read_file("scan/shapes/run-{win.run}") == "-2"
    }
  })
}

test "whatever fails while workers run, another finishes with the right results" with scenarios {
  set_time_limit(120s)
  check_recovery(() => simulate(() => run_two_workers()))
}

test "a line whose sync failed isn't built on, even if the first cut fails too" with scenarios {
  check_recovery(() => {
    // This leaves no shape to save, so the next sync is that of the run's last line.
    Exec.register("broken", Script { steps: [:sleep(10s)], code: 7 })
    unlucky = start_command("work scan --calculator broken")
    wait(1s)
    saved = journal_text()
    main_host().edit_disk(disk => disk.failing_syncs = 1)
    Disk.truncate_and_reopen.answer_next(:failed(:other))
    expect unlucky.wait_for_exit(1m) == 1

    // Both faults were met: the journal was cut back twice, to where that line began.
    expect unlucky.stderr().starts_with(`anglescan: "scan/journal"`)
    expect Disk.truncate_and_reopen.calls.map(cut => cut.args.size) == [saved.size, saved.size]

    workers = run_two_workers()
    expect workers.all(ended => ended.exit_code == 0)
    main_host().edit_disk(disk => disk.lose_added_bytes())
    power_loss()
    workers
  })
}
