// What `grid`, `shape` and `ancestry` print.
import server/scenarios { CommandResult, run_command }
import ./helpers { printed, with_scan, work_command }
import ./written_scans { with_interrupted_scan }

test "a finished scan gives its grid, its shapes and their ancestry" with scenarios {
  with_scan("--seed high 0 0 --seed low 180 180 --step 180", () => {
    expect run_command(work_command).exit_code == 0
    expect run_command("grid scan").stdout.lines()
      == ["angle,0,180", "0,-2.000000000,-2.000000000", "180,-2.000000000,-2.000000000"]
    expect run_command("shape scan --at 0 -180") == printed("-2")
    line = run_command("ancestry scan --at 0 0").stdout
    expect line.lines() == [
      "shape,first_angle,second_angle,energy,parent,standing", "run-5,0,0,-2.000000000,run-3,best",
      "run-3,0,180,-2.000000000,run-2,best", "run-2,180,180,-2.000000000,seed-1,best",
      "seed-1,180,180,,,seed",
    ]

    tree = run_command("ancestry scan").stdout
    expect line.lines().all(row => tree.lines().has(row))
    expect tree.count(",best") == 4 and tree.lines().has("run-1,0,0,-1.000000000,seed-0,beaten")
  })
}

const not_finished = "anglescan: the scan isn't finished, so this may change\n"

test "results say so if the scan isn't finished" with scenarios {
  with_scan("--seed low 0 0 --step 180 --second-step 120", () => {
    expect run_command("grid scan")
      == CommandResult { stdout: "angle,-120,0,120\n0,,,\n180,,,\n", stderr: not_finished }
    expect run_command("shape scan --at 0 0")
      == CommandResult { exit_code: 1, stderr: "{not_finished}anglescan: (0, 0) has no result\n" }
    expect run_command("ancestry scan --at 120 0") == CommandResult {
      exit_code: 1,
      stderr: "{not_finished}anglescan: (120, 0) isn't on the grid\n",
    }
  })
}

test "an unfinished scan gives the energies that it has so far" with scenarios {
  with_interrupted_scan(() => {
    expect run_command("grid scan") == CommandResult {
      stdout: "angle,-120,0,120\n0,-2.500000000,-1.500000000,\n180,-3.000000000,,\n",
      stderr: "{not_finished}anglescan: 2 attempts are set aside\n",
    }
  })
}

test "an ancestry goes through shapes that have since been beaten" with scenarios {
  with_interrupted_scan(() => {
    tree = run_command("ancestry scan")
    expect tree.exit_code == 0 and tree.stderr.ends_with("2 attempts are set aside\n")
    expect tree.stdout.lines() == [
      "shape,first_angle,second_angle,energy,parent,standing",
      "seed-0,0,0,,,seed",
      "seed-1,180,-120,,,seed",
      "run-1,0,0,-1.000000000,seed-0,beaten",
      "run-2,180,-120,-3.000000000,seed-1,best",
      "run-3,0,-120,-2.500000000,run-2,beaten",
      "run-4,0,0,-1.500000000,run-3,best",
      "run-6,0,-120,-2.500000000,run-2,best",
    ]

    line = run_command("ancestry scan --at 360 0")
    expect line.exit_code == 0
    expect line.stdout.lines() == [
      "shape,first_angle,second_angle,energy,parent,standing",
      "run-4,0,0,-1.500000000,run-3,best",
      "run-3,0,-120,-2.500000000,run-2,beaten",
      "run-2,180,-120,-3.000000000,seed-1,best",
      "seed-1,180,-120,,,seed",
    ]
  })
}
