// Making a new scan.
import server/scenarios {
  CommandResult, check_all_or_nothing, check_concurrent, read_file, run_command,
}
import /src/main { with_tool }
import ./helpers { failure, journal_text, printed, progress_line }
import ./written_scans { with_interrupted_scan }

test "a new scan owes an attempt for each seed" with scenarios {
  with_tool(() => {
    expect run_command("status scan") == failure("there's no scan in scan")
    expect run_command("init scan --seed high -180 270 --seed low 0 -30 --second-step 30")
      == CommandResult {}
    expect run_command("status scan")
      == printed(progress_line(0, of: 288, running: 0, owed: 2), exit_code: 3)
  })
}

table BadInit        | options: Str                     | exit_code: Int | message: Str {
  no_seed            | ""                               | 2              | "--seed"
  off_grid           | "--seed low 0 10"                | 1              | "(0, 10) isn't on the grid"
  missing_seed       | "--seed gone 0 0"                | 1              | "no such file"
  empty_seed         | "--seed empty 0 0"               | 1              | "the shape is empty"
  uneven_step        | "--seed low 0 0 --step 7"        | 2              | "has to divide 360"
  zero_step          | "--seed low 0 0 --second-step 0" | 2              | "has to divide 360"
  negative_tolerance | "--seed low 0 0 --tolerance -1"  | 2              | "can't be negative"
}

test "a bad plan is refused, and makes no scan" with scenarios {
  with_tool(() => {
    for bad in BadInit.all {
      refused = run_command("init scan {bad.options}")
      expect refused.exit_code == bad.exit_code and refused.stderr.contains(bad.message)
    }

    expect run_command("status scan") == failure("there's no scan in scan")
  })
}

test "init never replaces a scan" with scenarios {
  with_tool(() => {
    expect run_command("init scan --seed low 0 0").exit_code == 0
    expect run_command("init scan --seed low 0 0 --step 90") == failure(`"scan": it already exists`)
    expect run_command("status scan").stdout.contains("of 576 points")
  })
}

test "init leaves a scan that has begun as it is" with scenarios {
  with_interrupted_scan(() => {
    before = journal_text()
    expect run_command("init scan --seed low 0 0") == failure(`"scan": it already exists`)
    expect journal_text() == before and read_file("scan/shapes/seed-0") == "first seed\n"
  })
}

test "of two inits at once, one makes the scan" with scenarios {
  with_tool(() => {
    check_concurrent("init scan --seed low 0 0", "init scan --seed high 0 0", busy: ["busy"])
  })
}

test "whatever fails, init makes all of a scan or none" with scenarios {
  with_tool(() => check_all_or_nothing("init scan --seed low 0 0", reads: ["status scan"]))
}
