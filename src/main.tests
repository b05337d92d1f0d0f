// A scene is a test that runs the real main on a simulated machine. This file has that machine, and
// the scenes on how a number is read from the command line. scenes/ has the rest, by subject.
import server/scenarios { CommandResult, read_file, run_command }
import ./journal
import ./scenes/helpers { printed, progress_line, saved_scan, with_scan }
import ./scenes/programs { other_program }
import ./spellings { Spelling }

// Each of the first three files is a shape that `carry` takes for its energy.
pub fn with_tool(scene: fn()) {
  files: [(Str, [u8])] = [("high", "-1"), ("low", "-2"), ("hopeless", "none"), ("empty", "")]
  scenarios.run(main, autostart: false, files: files, other_programs: other_program, scene)
}

test "a tolerance or a window may have a long exponent, but no more than nine places"
    with scenarios {
  with_scan("--seed low 0 0 --step 180 --tolerance 1.0E-0003", () => {
    summary = progress_line(0, of: 4, running: 0, owed: 1)
    expect saved_scan().plan.tolerance == 0.001
    expect run_command("amend scan --window 5.00000000000000E+0000") == printed(summary)
    expect run_command("status scan") == printed("{summary}window: 5.000000000\n", exit_code: 3)
    expect run_command("amend scan --window 25e-00001") == printed(summary)
    for window in ["1E-0010", "1E+9999"] {
      expect run_command("amend scan --window {window}") == CommandResult {
        exit_code: 2,
        stderr: "anglescan: --window has to be a number with at most 9 decimal places (see --help)\n",
      }
    }

    expect run_command("status scan") == printed("{summary}window: 2.500000000\n", exit_code: 3)
    expect run_command("init other --seed low 0 0 --step 180 --tolerance=-1E-0003")
      == CommandResult {
        exit_code: 2,
        stderr: "anglescan: --tolerance: can't be negative (see --help)\n",
      }
  })
}

test "only its value matters to a tolerance or a window" (amount: energy.Amount, spelling: Spelling)
    with scenarios {
  tenth_place = each(0, 1)
  text = spelling.write(amount < 0, "{i128(amount.units).abs()}{tenth_place}", 10)
  with_scan("--seed low 0 0", () => {
    amended = run_command("amend scan --window={text}")
    made = run_command("init other --seed low 0 0 --tolerance={text}")
    if amount < 0 or tenth_place != 0 {
      expect amended.exit_code == 2 and made.exit_code == 2
      return
    }

    expect amended.exit_code == 0 and saved_scan().window == amount
    expect read_file("other/journal") is some(plan)
      and journal.Replay(plan).scan.plan.tolerance == amount
  })
}
