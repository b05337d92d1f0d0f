// A shape's file that has been changed or lost.
import exec { Script }
import server/scenarios {
  CommandResult, read_file, read_file_bytes, remove_file, run_command, start_command, wait,
  write_file,
}
import /src/main { with_tool }
import /src/scan { ShapeId }
import ./helpers {
  folder_of_run, has_filled_grid, is_refusal, printed, progress_line, run_file, saved_scan,
  started_runs, with_scan, work_command,
}
import ./written_scans { two_atoms }

test "a winning shape that has changed isn't printed" with scenarios {
  with_scan("--seed low 0 0 --step 180", () => {
    expect run_command(work_command).exit_code == 0
    write_file("scan/shapes/run-1", "-3")
    expect is_refusal(run_command("shape scan --at 0 0"), "scan/shapes/run-1")
    expect run_command("shape scan --at 0 180") == printed("-2")

    write_file("scan/shapes/run-1", "-2")
    expect run_command("shape scan --at 0 0") == printed("-2")
  })
}

test "no calculator is run on a seed that has lost an atom" with scenarios {
  with_tool(() => {
    write_file("seed", two_atoms)
    expect run_command("init scan --seed seed 0 0 --step 180") == CommandResult {}
    write_file("scan/shapes/seed-0", "C 0 0 0\n")
    Exec.register("false", Script { code: 1 })
    expect is_refusal(run_command("work scan --calculator false"), "scan/shapes/seed-0")
    expect folder_of_run(1) is none
    expect run_command("status scan").stdout == progress_line(0, of: 4, running: 0, owed: 1)
  })
}

// The numbers choose a byte, a length or another shape.
type Damage = remove | cut(u8) | change(u8) | add(u8) | replace(u8)

fn Damage.apply(self, saved: [u8], others: [List<u8>]) -> List<u8>? {
  var contents = copy saved
  match self {
    :remove => return none
    :cut(size) => contents.truncate(size % saved.size)
    :change(at) => contents[at % saved.size] ^= 1
    :add(byte) => contents.push(byte)
    :replace(other) => contents = others[other % others.size]
  }

  contents
}

// Each shape by its file, as the user or the calculator gave it.
fn true_shapes() -> Map<Text, List<u8>> {
  var sources: List<(Text, Text)> = [("seed-0", "high"), ("seed-1", "low")]
  for id, _ in saved_scan().wins { sources.push(("run-{id}", run_file(id, "shape"))) }
  Map.of(sources, ((name, source)) => {
    ("scan/shapes/{name}", read_file_bytes(source) else panic("nothing removes it"))
  })
}

// Each of the four points is tried from both of its neighbors, after the two seeds.
type RunsDone = Int where 0 <= it <= 10

test "whatever happens to a shape's file, only what was saved is printed or started from" (
  runs_done: RunsDone,
  victim: u8,
  damage: Damage,
) with scenarios {
  with_scan("--seed high 0 0 --seed low 180 180 --step 180", () => {
    command = "work scan --calculator trail"
    stopped = start_command(command)
    wait(10s * runs_done + 5s)
    if stopped.exit_code() is none { stopped.signal(:term) }
    _ = stopped.wait_for_exit(1m)

    var shapes = true_shapes()
    file = copy shapes.keys()[victim % shapes.size]
    saved = shapes.swap_remove(file) else panic("it's one of the keys")
    reports = ["status scan", "grid scan", "ancestry scan"]
    before = reports.map(report => run_command(report))
    match damage.apply(saved, shapes.values()) {
      some(contents) => write_file(file, contents)
      none => remove_file(file)
    }

    expect reports.map(report => run_command(report)) == before
    for point, win in saved_scan().best {
      shown = run_command("shape scan --at {point.first} {point.second}")
      if shapes.get("scan/shapes/run-{win.run}") is some(shape) {
        expect shown.exit_code == 0 and shown.stdout.bytes == shape
      } else {
        expect is_refusal(shown, file)
      }
    }

    ended = run_command(command)
    expect if saved_scan().is_finished() { ended.exit_code == 0 } else { is_refusal(ended, file) }
    expect saved_scan().running.is_empty()
    write_file(file, saved)
    expect has_filled_grid(run_command(command), 4)

    // Every attempt was made, and each run that answered had its own source's shape.
    (state, all_shapes) = (saved_scan(), true_shapes())
    answered = started_runs().filter(run => read_file(run_file(run.run, "energy")) is not none)
    expect answered.size == 10
    for run in answered {
      start: ShapeId = match run.attempt.source {
        :seed(index) => :seed(index)
        :neighbor(point) => :run(state.best[point].run)
      }

      expect read_file_bytes(run_file(run.run, "start"))
        == all_shapes["scan/shapes/{start.label()}"]
    }
  })
}
