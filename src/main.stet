// anglescan: independent workers map a molecule's energy over a circular grid of two angles.
import cli
import error
import io
import sockets
import ./amending
import ./calculator { Calculator }
import ./energy { Entered }
import ./folder { ScanFolder }
import ./grid { Grid, Point, Step }
import ./reports
import ./scan { Scan, Win, WindowChange }
import ./seed_files { SeedOption }
import ./worker

// The exit code of `status` while there's work left.
const in_progress: u8 = 3

const usual_tolerance = Entered { amount: 0.00001 }

// Maps a molecule's energy as two of its bonds are twisted, with any number of workers.
type Action =
  | init(folder: cli.File, Init)  // make a new folder for a scan
  | work(folder: cli.File, Work)  // run attempts until the scan is finished
  | amend(folder: cli.File, Amend)  // add seeds, skip or redo points, or set an energy window
  | status(folder: cli.File)  // show progress, and exit with 0 if it's finished or 3 if not
  | grid(folder: cli.File)  // print the energies as CSV
  | ancestry(folder: cli.File, Ancestry)  // print where the winning shapes came from, as CSV
  | shape(folder: cli.File, Shape)  // print a point's winning shape

data Init {
  seeds: Seeds,        // a starting shape and its two angles
  step: Step = 15,     // between the grid's angles
  second_step: Step?,  // for the second angle, if that's different
  // only a greater improvement reopens a point's neighbors
  tolerance: MarginOption = usual_tolerance,
}

type MarginOption = Entered where it.amount >= 0, "can't be negative"
type Seeds = List<SeedOption> where it.size > 0, "is needed"

data Amend {
  seeds: List<SeedOption>,   // another starting shape and its two angles
  skip: List<(Int, Int)>,    // set aside the attempts at this point
  unskip: List<(Int, Int)>,  // stop skipping this point
  redo: List<(Int, Int)>,    // calculate this point again from its neighbors, for a lower energy
  window: MarginOption?,     // set aside attempts that start more than this above the lowest energy
  no_window: Bool,           // remove the window
}
  where seeds.size + skip.size + unskip.size + redo.size > 0 or window is not none or no_window,
    "amend needs --seed, --skip, --unskip, --redo, --window or --no-window",
    window is none or not no_window, "--window can't be used with --no-window",
    not Set.of(points(skip)).has_any(Set.of(points(unskip))),
    "--skip and --unskip name the same point"

fn points(angles: [(Int, Int)]) -> List<Point> { angles.map(pair => Point(pair.0, pair.1)) }

data Work {
  calculator: cli.Setting,         // is run as PROGRAM RUN_FOLDER
  timeout: Timeout?,               // a calculation that takes longer has broken down
  max_breakdowns: Breakdowns = 3,  // give up after this many in a row
}

type Timeout = Duration where it > 0s, "has to be more than 0"
type Breakdowns = Int where it >= 1

data Ancestry {
  at: (Int, Int)?,  // follow just this point's shape back to its seed
}

data Shape { at: (Int, Int) }

Action is cli.Cli
Ancestry is cli.Cli { at as "--at ANGLE ANGLE" }
Shape is cli.Cli { at as "--at ANGLE ANGLE" }

Work is cli.Cli {
  calculator as "--calculator PROGRAM", timeout as "--timeout DURATION"
}

Init is cli.Cli {
  seeds as "--seed FILE ANGLE ANGLE"
  step as "--step DEGREES"
  second_step as "--second-step DEGREES"
  tolerance as "--tolerance ENERGY"
}

Amend is cli.Cli {
  seeds as "--seed FILE ANGLE ANGLE"
  skip as "--skip ANGLE ANGLE"
  unskip as "--unskip ANGLE ANGLE"
  redo as "--redo ANGLE ANGLE"
  window as "--window ENERGY"
}

fn init(top: Path, options: Init) {
  layout = Grid { first_step: options.step, second_step: options.second_step else options.step }
  folder.create(top, layout, options.tolerance.amount, seed_files.read(layout, options.seeds))
}

fn amend(scan_folder: ScanFolder, options: Amend) {
  window: WindowChange = match options.window {
    some(width) => :set(width.amount)
    none => if options.no_window { :remove } else { :keep }
  }

  request = amending.Request {
    seeds: options.seeds,
    skip: points(options.skip),
    unskip: points(options.unskip),
    window,
    redo: points(options.redo),
  }

  print_lines([amending.amend(scan_folder, request)])
}

fn work(scan_folder: ScanFolder, options: Work) {
  tool = Calculator { program: options.calculator, time_limit: options.timeout else forever }

  // A signal cancels the worker, which then needs long enough to stop its calculator and report.
  (summary, _) = sockets.until_signal([:int, :term, :hup], calculator.grace * 3, () => {
    worker.work(scan_folder, tool, options.max_breakdowns)
  })

  print_lines([summary])
}

fn print_lines(lines: [Text]) {
  io.with_stdout(add => for line in lines { add("{line}\n") })
}

fn show_status(scan_folder: ScanFolder) -> u8 {
  // It exits with 0 exactly when the scan that it read has nothing running or owed.
  claim if succeeds {
    last ScanFolder.read returned seen and (result == 0) == seen.scan.is_finished_spec()
  }

  replay = scan_folder.read()
  print_lines(reports.status(replay.scan))
  if replay.scan.is_finished() { 0 } else { in_progress }
}

fn read_results(scan_folder: ScanFolder) -> Scan {
  replay = scan_folder.read()
  if not replay.scan.is_finished() {
    Log.line("anglescan: the scan isn't finished, so this may change")
  }

  match replay.scan.set_aside_count() {
    0 => {}
    1 => Log.line("anglescan: 1 attempt is set aside")
    count => Log.line("anglescan: {count} attempts are set aside")
  }

  replay.scan
}

fn best_at(state: Scan, angles: (Int, Int)) -> Win {
  point = Point(angles.0, angles.1)
  state.plan.grid.check_has(point)
  state.best.get(point) else fail error.other("{point} has no result")
}

fn show_ancestry(scan_folder: ScanFolder, options: Ancestry) {
  state = read_results(scan_folder)
  angles = options.at else return print_lines(reports.family_tree(state))
  print_lines(reports.ancestry(state, best_at(state, angles).point))
}

fn show_shape(scan_folder: ScanFolder, options: Shape) {
  state = read_results(scan_folder)
  shape = scan_folder.read_shape(state, :run(best_at(state, options.at).run))
  io.with_stdout(add => add(shape))
}

fn run(action: Action) -> u8 {
  // Scripts take 0 from these two commands to mean that the scan is finished.
  claim if succeeds and action is :status(_) { last show_status returned code and result == code }
  claim if succeeds and action is :work(_, _) { worker.work returned _ }

  // From this one, they take it to mean that the amendment stands.
  claim if succeeds and action is :amend(_, _) { amending.amend returned _ }

  // `work` and `amend` change a scan, so each has to say if it was taken away meanwhile, whichever
  // step fails for that. `with_open` sees to it. The readers change nothing, and just open it.
  match action {
    :init(top, options) => init(top.path(), options)
    :work(top, options) => folder.with_open(top.path(), opened => work(opened, options))
    :amend(top, options) => folder.with_open(top.path(), opened => amend(opened, options))
    :status(top) => return show_status(ScanFolder.open(top.path()))
    :grid(top) => print_lines(reports.energy_grid(read_results(ScanFolder.open(top.path()))))
    :ancestry(top, options) => show_ancestry(ScanFolder.open(top.path()), options)
    :shape(top, options) => show_shape(ScanFolder.open(top.path()), options)
  }

  0
}

fn run_command_line() -> u8 {
  // If the library printed the help, losing it would exit with 101.
  action = cli.read<Action>("anglescan", prints_help: false) catch e {
    if e.reason is not :help { return cli.report(e) }
    print_lines(e.help.map(line => "{line}"))
    return 0
  }

  run(action)
}

fn main() -> u8 {
  run_command_line() catch e { io.report(1, "anglescan: {e}") }
}
