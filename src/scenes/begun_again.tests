// A scan that's removed or replaced while its commands are running.
import io
import sim
import server/scenarios { CommandResult, main_host, run_command, start_command, wait, write_file }
import /src/main { with_tool }
import ./helpers {
  finished_line, progress_line, saved_scan, scan_is_gone, start_slow_worker, with_scan,
}

table Riddance | program: Str | arguments: Str {
  remove       | "rm"         | "scan"
  move_aside   | "mv"         | "scan aside"
}

fn Riddance.apply(self) {
  expect run_command(@arguments, program: @program) == CommandResult {}
}

test "a scan that's begun again doesn't take the old calculator's answer" with scenarios {
  with_tool(() => {
    write_file("wrong", "-99 2")
    write_file("right", "-1 0")
    expect run_command("init scan --seed wrong 0 0 --step 180") == CommandResult {}
    outdated = start_command("work scan --calculator sleeper")
    wait(1s)
    each(Riddance.all).apply()
    expect run_command("init scan --seed right 180 180 --step 180") == CommandResult {}
    expect run_command("work scan --calculator sleeper").stdout == finished_line(4, of: 4, runs: 9)
    expect run_command("grid scan").stdout.count(",-1.000000000") == 4
    expect run_command("shape scan --at 180 180").stdout == "-1 0"
    expect outdated.exit_code() == 1 and outdated.stderr() == scan_is_gone
  })
}

test "neither a busy worker nor an idle one carries on in a scan that's just like theirs"
    with scenarios {
  with_tool(() => {
    write_file("seed", "-1 6")
    init_command = "init scan --seed seed 0 0 --step 180"
    expect run_command(init_command) == CommandResult {}
    workers = List.filled_by(2, _ => start_command("work scan --calculator sleeper"))
    wait(3s)
    each(Riddance.all).apply()
    expect run_command(init_command) == CommandResult {}
    for outdated in workers {
      expect outdated.wait_for_exit(10m) == 1 and outdated.stderr() == scan_is_gone
    }

    expect run_command("status scan").stdout == progress_line(0, of: 4, running: 0, owed: 1)
  })
}

// The files below a folder, with their contents. It's none if there's no such folder.
fn files_in(top: Str) -> Map<Text, List<u8>>? {
  main_host().edit_disk(disk => {
    if not disk.is_folder(top) { return none }
    var files = copy disk.files
    files.retain((name, _) => name.starts_with("{top}/"))
    some(files)
  })
}

fn take_scan_away(is_removed: Bool, is_replaced: Bool) {
  if is_removed { io.remove_tree("scan") } else { io.rename("scan", "aside") }
  if is_replaced { io.rename("next", "scan") }
}

// The operations cover all of the amendment. For the worker, they cover taking over a dead worker's
// run, and a whole run of its own.
table Writer | command: Str                           | operations: Int {
  worker     | "work scan --calculator carry"         | 250
  amendment  | "amend scan --seed low 0 0 --window 1" | 100
}

test "whenever a scan is taken away, its commands leave alone whatever has its name"
    with scenarios {
  set_time_limit(120s)
  writer = each(Writer.all)
  operation = each(4..=writer.operations)  // The first few find the scan.
  (is_removed, is_replaced) = (each(true, false), each(true, false))
  with_scan("--seed low 0 0 --step 180", () => {
    start_slow_worker().signal(:kill)

    // The scan that will take its place uses the same names for its shapes and claims.
    expect run_command("init next --seed high 0 0 --seed high 0 0 --step 180") == CommandResult {}
    for name in ["shapes/run-2", "claims/1", "claims/2"] { write_file("next/{name}", "its own") }
    wait(10s)

    outdated = start_command(writer.command)
    (_, seen) = sim.pause_at_file_operation(
      operation,
      1m,
      () => wait(2m),
      _ => {
        state = saved_scan()
        main_host()
          .run_function(() => take_scan_away(is_removed, is_replaced) catch e { panic("{e}") })
        (state, files_in("scan"))
      },
    )

    // These two checks show that no operation was left out.
    (state, files) = seen else {
      expect writer is :amendment and outdated.exit_code() == 0
      return
    }

    if operation == writer.operations { expect state.run_count >= 3 }

    expect files_in("scan") == files
    if state.amendment_count == 0 {
      expect outdated.exit_code() == 1 and outdated.stderr().ends_with(scan_is_gone)
    }
  })
}
