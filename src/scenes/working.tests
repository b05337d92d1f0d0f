// Workers, when nothing goes wrong.
import tasks
import unix
import server/scenarios { CommandResult, run_command, start_command, wait }
import ./helpers { finished_line, printed, saved_scan, with_scan, work_command }

test "a worker fills the grid, and one that comes later has nothing to do" with scenarios {
  with_scan("--seed low 0 0 --step 120", () => {
    summary = finished_line(9, of: 9, runs: 37)
    first = run_command(work_command)
    expect first.exit_code == 0 and first.stdout == summary
    expect first.stderr.starts_with("run 1: (0, 0) from low: -2.000000000\n")
    expect run_command(work_command) == printed(summary)
    expect run_command("status scan") == printed(summary)
  })
}

test "workers share the attempts, and all stay until the last is answered" with scenarios {
  with_scan("--seed low 0 0 --step 120", () => {
    workers = tasks.map_index(4, index => {
      _ = tasks.sleep(if index == 3 { 45s } else { 0s })
      run_command(work_command)
    })

    for ended in workers {
      expect ended.stdout == finished_line(9, of: 9, runs: 37)
      expect ended.stderr.lines().size > 3
    }

    expect workers.sum(ended => ended.stderr.lines().size) == 37
  })
}

test "an attempt with no result is done with, and opens nothing" with scenarios {
  with_scan("--seed hopeless 0 0", () => {
    expect run_command(work_command) == CommandResult {
      stdout: finished_line(0, of: 576, runs: 1),
      stderr: "run 1: (0, 0) from hopeless: no result\n",
    }
  })
}

test "a worker can run on a host of any name" with scenarios {
  with_scan("--seed hopeless 0 0", () => {
    (host, is_shown) = each(("h".repeat(64), true), (` {"`, true), ("\0".repeat(64), false))
    Process.host_name.answer_next(:ok(host))
    running = start_command(work_command)
    wait(1s)
    expect saved_scan().running[1].worker.starts_with("{host}:") == is_shown
    expect running.wait_for_exit(1m) == 0
  })
}
