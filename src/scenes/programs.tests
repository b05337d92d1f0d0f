// The other programs on the simulated machine: fake calculators, and a few that disturb a scan.
import io
import tasks
import /src/scan { RunId }

// Runs the program of this name. What follows a dash in the name is that calculator's settings.
pub fn other_program(name: Str) -> u8 {
  {
    match name.cut('-') {
      ("carry", none) => carry()
      ("flaky", some(letters)) => flaky(letters)
      ("picky", some(points)) => picky(points)
      ("trail", none) => trail()
      ("lingering", none) => lingering()
      ("survey", correction) => survey(correction else "")
      ("sleeper", none) => sleeper()
      ("spike", some(answers)) => spike(answers)
      ("slow", none) => slow()
      ("lock", none) => hold_lock()
      ("rm", none) => io.remove_tree("{Env.args()[0]}")
      ("mv", none) => io.rename("{Env.args()[0]}", "{Env.args()[1]}")
      else => panic("there's no program called {name}")
    }
  } catch e {
    return match e {
      Crash(_) => 7
      io.Error(_) => 1
    }
  }

  0
}

// A calculator that fails with this exits with 7.
type Crash {}

fn own_file(name: Str) -> Path { "{Env.args()[0]}/{name}" }

// The run that a calculator was started for.
fn own_run() -> RunId {
  name = Env.args()[0].cut_last('/').1 else ""
  name.cut('-').0.to_int() else panic("a folder is named for its run")
}

// The point that it was given, written as in `0_180`.
fn own_point() -> Text { io.read_text(own_file("angles")).trim().replace(" ", "_") }

fn own_start() -> Text { io.read_text(own_file("start")) }

fn write_answer(energy: Str, shape: Str?) {
  io.save(own_file("energy"), energy, durable: false)
  if shape is some(text) { io.save(own_file("shape"), text, durable: false) }
}

// Takes ten seconds. Its shapes are just their own energies, and it leaves them as they are, so the
// lowest seed should win everywhere.
fn carry() {
  _ = tasks.sleep(10s)
  start = own_start()
  write_answer(start, start)
}

// Is given a letter for each run, as in `flaky-xxax`. It breaks down for x, answers `none` for n,
// and otherwise does as `carry` does.
fn flaky(letters: Str) {
  match letters.get(own_run() - 1) {
    some('x') => fail Crash {}
    some('n') => write_answer("none", none)
    else => carry()
  }
}

// Is given some points, as in `picky-0_180+90_0`. It crashes at once at those, and answers -1 after
// a second anywhere else.
fn picky(points: Str) {
  if points.split('+').has(own_point()) { fail Crash {} }
  _ = tasks.sleep(1s)
  write_answer("-1", "-1")
}

// Takes ten seconds to answer -1. It adds its point to the shape, so that no two shapes are alike.
fn trail() {
  _ = tasks.sleep(10s)
  write_answer("-1", "{own_start()} {own_point()}")
}

// Writes a whole answer, and then doesn't exit.
fn lingering() {
  write_answer("-99", "-99")
  _ = tasks.sleep(30s)
}

// Takes ten seconds, for a grid of 2 by 3. It may be given a corrected answer for one point, as in
// `survey-180_120=-1.5`. Each shape is named for its run.
fn survey(correction: Str) {
  point = own_point()
  answers = "{correction} 0_0=-5 0_120=-4 0_-120=-3 180_0=-2 180_-120=-1 180_120=none"
  answer = answers.words().filter_map(entry => entry.strip_prefix("{point}="))[0]
  _ = tasks.sleep(10s)
  write_answer(answer, "shape of run {own_run()}")
}

// Its shapes are an energy and a number of seconds. It answers that energy after that long, and
// takes two seconds more to exit, even if it couldn't write.
fn sleeper() {
  start = own_start()
  (answer, seconds) = start.cut(' ')
  _ = tasks.sleep(1s * (seconds?.to_int() else panic("each seed has its seconds")))
  write_answer(answer, "{answer} 0") catch _ {}
  _ = tasks.sleep(2s)
}

// Is given its answers at (180, 180) for even runs and for odd ones, as in `spike--99+-1`. It takes
// ten seconds, and answers -1 anywhere else.
fn spike(answers: Str) {
  answer = if own_point() == "180_180" { answers.split('+').list()[own_run() % 2] } else { "-1" }
  _ = tasks.sleep(10s)
  write_answer(answer, answer)
}

// Stays in its run for longer than any test waits.
fn slow() {
  _ = tasks.sleep(24h)
  fail Crash {}
}

// Is given a journal and a number of seconds, and takes a turn that long. Until it ends, the
// journal has bytes that any reader would refuse.
fn hold_lock() {
  var log = io.open_appender("{Env.args()[0]}")
  size = log.size
  log.add("still\nbeing\nwritten\n")
  _ = tasks.sleep(1s * (Env.args()[1].to_int() else panic("it's a number")))
  log.cut_to(size)
}
