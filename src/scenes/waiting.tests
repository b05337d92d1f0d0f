// Commands that have to wait while another holds the journal.
import server/scenarios { CommandResult, remove_file, run_command, start_command, wait }
import ./helpers {
  every_command, hold_journal, journal_text, progress_line, saved_scan, scan_is_gone,
  start_slow_worker, with_scan, work_command,
}

const waiting_line = "waiting for the journal, which another command holds; if a worker is suspended, resume it or kill it\n"

test "a command that has waited ten seconds for the journal says what to do" with scenarios {
  (seconds, notice) = each((2, ""), (12, waiting_line))
  with_scan("--seed low 0 0 --step 180", () => {
    expect run_command(work_command).exit_code == 0
    usual = every_command.map(command => run_command(command).stdout)
    hold_journal(seconds)
    held_up = every_command.map(command => start_command(command))
    wait(1s * seconds - 1s)
    for waiting in held_up {
      expect waiting.exit_code() is none and waiting.stdout() == "" and waiting.stderr() == notice
    }

    for index, waiting in held_up {
      expect waiting.wait_for_exit(2s) == 0
      expect waiting.stdout() == usual[index] and waiting.stderr() == notice
    }
  })
}

// An idle worker may be up to two seconds into a hold before it begins to wait.
type Hold = Int where 1 <= it <= 9 or 13 <= it <= 25
type Holds = List<Hold> where it.size <= 2

test "each long wait for the journal is told once, and nobody reads it meanwhile" (
  holds: Holds,
  choice: u8,
) with scenarios {
  set_time_limit(120s)
  command = every_command[1 + choice % (every_command.size - 1)]  // Any but `work`.
  with_scan("--seed low 0 0 --step 180", () => {
    _ = start_slow_worker()
    idle = start_command(work_command)
    for seconds in holds {
      wait(5s)
      usual = run_command(command)
      hold_journal(seconds)
      notice = if seconds > 10 { waiting_line } else { "" }
      expect run_command(command) == CommandResult { ..usual, stderr: "{notice}{usual.stderr}" }
    }

    wait(15s)
    expect idle.exit_code() is none
    expect idle.stderr() == waiting_line.repeat(holds.count(seconds => seconds > 10))
  })
}

test "a busy worker outwaits a journal that's held for an hour, and records its answer"
    with scenarios {
  with_scan("--seed hopeless 0 0", () => {
    busy = start_command(work_command)
    wait(1s)
    hold_journal(3_600)
    expect busy.wait_for_exit(2h) == 0
    expect busy.stderr() == "{waiting_line}run 1: (0, 0) from hopeless: no result\n"
  })
}

test "an answer is recorded if its worker is stopped as it waits for its turn" with scenarios {
  with_scan("--seed high 0 0 --step 180", () => {
    stopped = start_command(work_command)
    wait(1s)
    hold_journal(11)
    wait(10s)
    stopped.signal(each(:term, :int, :hup))
    wait(500ms)
    expect stopped.exit_code() is none and not journal_text().contains("solved")
    expect stopped.wait_for_exit(1m) is some(code) and code != 0
    expect run_command("status scan").stdout == progress_line(1, of: 4, running: 0, owed: 2)
  })
}

test "a worker that has been stopped still waits for the journal, to report its run"
    with scenarios {
  with_scan("--seed low 0 0 --step 180", () => {
    stopped = start_slow_worker()
    hold_journal(12)
    stopped.signal(:term)
    expect stopped.wait_for_exit(1m) is some(code) and code != 0
    expect stopped.stderr().starts_with(waiting_line) and saved_scan().running.is_empty()
  })
}

test "a worker that's waiting for the journal as that's removed says that the scan is gone"
    with scenarios {
  with_scan("--seed low 0 0 --step 180", () => {
    outdated = start_command(work_command)
    wait(5s)
    hold_journal(9)
    wait(7s)
    remove_file("scan/journal")  // `rm -r` may come to this long before it removes the folder.
    expect outdated.wait_for_exit(1m) == 1 and outdated.stderr() == scan_is_gone
  })
}
