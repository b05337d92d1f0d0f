// What the scenes in this folder share. Each runs the real main on a simulated machine, where the
// scan's folder is called `scan`.
import io
import json
import server/scenarios {
  CommandResult, HostProcess, main_host, read_file, run_command, start_command, wait, write_file,
}
import /src/journal { Event, Started }
import /src/main { with_tool }
import /src/scan { RunId, Scan }

pub fn with_scan(options: Str, scene: fn()) {
  with_tool(() => {
    expect run_command("init scan {options}") == CommandResult {}
    scene()
  })
}

pub const work_command = "work scan --calculator carry"

pub const every_command: List<Text> = [
  work_command,
  "amend scan --window 1",
  "status scan",
  "grid scan",
  "ancestry scan",
  "shape scan --at 0 0",
]

// Starts a worker whose first run stays in progress.
pub fn start_slow_worker() -> HostProcess {
  slow = start_command("work scan --calculator slow")
  wait(1s)
  slow
}

// Has another process hold the journal for this long.
pub fn hold_journal(seconds: Int) {
  _ = start_command("scan/journal {seconds}", program: "lock")
  wait(100ms)
}

// The two forms of the summary line. Sharing reports.stet's code would hide a slip in it.
pub fn finished_line(solved: Int, of: Int, runs: Int, set_aside: Int = 0) -> Text {
  noun = if runs == 1 { "run" } else { "runs" }
  "finished: {solved} of {of} points have an energy, after {runs} {noun}{line_end(set_aside)}"
}

pub fn progress_line(solved: Int, of: Int, running: Int, owed: Int, set_aside: Int = 0) -> Text {
  counts = "{running} running and {owed} owed"
  "in progress: {solved} of {of} points have an energy, with {counts}{line_end(set_aside)}"
}

fn line_end(set_aside: Int) -> Text {
  if set_aside == 0 { "\n" } else { "; {set_aside} set aside\n" }
}

// Whether a worker finished with an energy at each of this many points, in any number of runs.
pub fn has_filled_grid(ended: CommandResult, points: Int) -> Bool {
  ended.stdout == finished_line(points, of: points, runs: saved_scan().run_count)
}

pub fn printed(stdout: Str, exit_code: Int = 0) -> CommandResult {
  CommandResult { exit_code, stdout }
}

pub fn failure(message: Str) -> CommandResult {
  CommandResult { exit_code: 1, stderr: "anglescan: {message}\n" }
}

pub const scan_is_gone = "anglescan: the scan in scan is gone or replaced\n"

// Whether the command failed, and named this file as the cause.
pub fn is_refusal(ended: CommandResult, file: Str) -> Bool {
  ended.exit_code == 1 and ended.stdout == "" and ended.stderr.contains(`"` + file + `"`)
}

pub fn journal_text() -> Text { read_file("scan/journal") else panic("init made it") }

pub fn write_journal(lines: [Text]) { write_file("scan/journal", lines.join("\n") + "\n") }

pub fn saved_scan() -> Scan { journal.Replay(journal_text()).scan }

pub fn started_runs() -> List<Started> {
  journal_text().lines()[1..].filter_map(line => {
    :started(started) = json.decode_saved<Event>(line[line.find_or_end('{')..]) else return none
    started
  })
}

// The folder that has been made for a run, if any.
pub fn folder_of_run(id: RunId) -> Text? {
  names = main_host().run_function(() => io.list_names("scan/runs") catch e { panic("{e}") })
  "scan/runs/{try names.first_where(name => name.starts_with("{id}-"))}"
}

pub fn run_file(id: RunId, name: Str) -> Text {
  "{folder_of_run(id) else panic("the run has begun")}/{name}"
}
