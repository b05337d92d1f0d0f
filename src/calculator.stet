// Runs the lab's calculator, as `PROGRAM FOLDER`. There it reads the files `start` and `angles`,
// and writes `energy` and `shape`. Shapes are only bytes to us, so any format will do.
import cli
import exec
import io
import tasks
import ./energy { Energy }
import ./grid { Point }

// How long a calculator has between SIGTERM and SIGKILL, and how long its helpers may outlast it.
pub const grace = 5s

pub data Calculator { program: cli.Setting, time_limit: Duration }

pub type Answer = solved(Energy, shape: List<u8>) | no_result | broke_down(reason: LogLine)

// The calculator gets a copy of `claim_lock`, the run's locked file. If this worker is killed, so
// is all that the calculator started, and the lock lasts until they're gone.
pub fn Calculator.run(
  self,
  folder: Path,
  start: [u8],
  point: Point,
  claim_lock: io.File,
) -> Answer {
  // There's only an answer if the calculator ran to its end in time, and exited with 0.
  claim if succeeds and result is not :broke_down(_) {
    any exec.run(timeout: limit) returned ended {
      limit == @time_limit and ended.status == :exited(0)
    }
  }

  io.save("{folder}/start", start, durable: false)
  io.save("{folder}/angles", "{point.first} {point.second}\n", durable: false)
  io.save("{folder}/log", "", durable: false)  // If exec made it, colleagues couldn't read it.

  lock_copy = match Exec.from_file(claim_lock.handle, 0) {
    :ok(descriptor) => descriptor
    :failed(reason) => fail claim_lock.error(reason)
  }

  options = exec.Start {
    output: :file("{folder}/log", :append),
    error: :same_as_output,
    group: :tree(grace),
    extra_fds: [lock_copy.id()],
    input_permit: exec.any_input(),
  }

  command: Command = "{@program.setting()} {exec.any_argument(folder)}"
  ended = exec.run(command, options, timeout: @time_limit, stop: exec.StopOptions {
    grace,
  }) catch e {
    if e.reason is :output_incomplete {
      return :broke_down("the calculator left a process running")
    }

    return :broke_down("{e}")
  }

  match ended.status {
    // An answer may have taken hours, so it's read even if a signal has just come.
    :exited(0) => tasks.uncanceled(forever, () => read_answer(folder)) catch e {
      :broke_down("{e}")
    }
    :killed(signal) => :broke_down("the calculator was killed by signal {signal}")
    else => :broke_down("the calculator exited with {ended.code()}")
  }
}

fn read_answer(folder: Path) -> Answer {
  text = io.read_text("{folder}/energy")
  if text.trim() == "none" { return :no_result }
  found = energy.parse(text.trim()) else return :broke_down("{text} isn't an energy")
  shape = io.read("{folder}/shape")
  if shape.is_empty() { :broke_down("the shape is empty") } else { :solved(found, shape) }
}
