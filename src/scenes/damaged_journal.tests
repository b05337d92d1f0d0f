// A journal that has been damaged.
import server/scenarios { run_command, start_command, wait, write_file }
import ./helpers {
  every_command, failure, finished_line, has_filled_grid, journal_text, printed, progress_line,
  with_scan, work_command, write_journal,
}
import ./written_scans { with_interrupted_scan }

test "a damaged journal is refused, and left as it is" with scenarios {
  with_scan("--seed low 0 0 --step 180", () => {
    expect run_command(work_command).exit_code == 0
    text = journal_text()
    (damaged, line_number) = each(
      (text.replace("-2.0", "-3.0"), 3),
      (text.replace(`"run":9`, `"run":0`), 18),  // These are the last two lines.
    )

    write_file("scan/journal", damaged)
    for command in every_command {
      expect run_command(command) == failure("line {line_number} of the journal is damaged")
    }

    expect journal_text() == damaged

    // This is the cure that README.md gives.
    write_journal(damaged.lines()[..line_number - 1].map(line => "{line}"))
    expect has_filled_grid(run_command(work_command), 4)
  })
}

test "no grid is printed from a journal in which an energy has been changed" with scenarios {
  with_interrupted_scan(() => {
    write_journal(journal_text().lines()[..5].map(line => line.replace(":-1.0", ":-7.0")))
    expect run_command("grid scan") == failure("line 3 of the journal is damaged")
  })
}

test "several lines that are lost with the last line break aren't cut off" with scenarios {
  with_scan("--seed low 0 0 --step 180", () => {
    expect run_command(work_command).exit_code == 0
    lines = journal_text().lines()
    lost = lines[3..].join(" ")
    damaged = lines[..3].join("\n") + "\n" + each(lost, "\0".repeat(lost.size + 1))
    write_file("scan/journal", damaged)
    for command in every_command {
      expect run_command(command) == failure("line 4 of the journal is damaged")
    }

    expect journal_text() == damaged
  })
}

test "a journal that's empty from the start is damaged" with scenarios {
  with_scan("--seed low 0 0 --step 180", () => {
    write_file("scan/journal", "")
    for command in every_command {
      expect run_command(command) == failure("line 1 of the journal is damaged")
    }
  })
}

test "damage stops a worker that's already running" with scenarios {
  with_scan("--seed low 0 0 --step 180", () => {
    running = start_command(work_command)
    wait(15s)
    damaged = journal_text().replace("-2.0", "-3.0") + each("", "more")
    write_file("scan/journal", damaged)
    expect running.wait_for_exit(1m) == 1
    expect running.stderr().ends_with("anglescan: line 3 of the journal is damaged\n")
    expect journal_text() == damaged
  })
}

test "a bad last line's work is done again" with scenarios {
  with_scan("--seed low 0 0 --step 180", () => {
    expect run_command(work_command).exit_code == 0
    write_file("scan/journal", journal_text().replace(`"ended":{"run":9`, `"ended":{"run":0`))
    expect run_command("status scan").exit_code == 3
    expect run_command(work_command).stdout == finished_line(4, of: 4, runs: 10)
  })
}

test "a half-written last line is passed over" with scenarios {
  with_interrupted_scan(() => {
    status = run_command("status scan")
    expect status.exit_code == 3
    expect status.stdout
      == progress_line(3, of: 6, running: 1, owed: 3, set_aside: 2)
        + "skipped: (0, 120)\n"
        + `run 7: (180, 0) from (180, -120): claimed by "7"`
        + "\n"
  })
}
