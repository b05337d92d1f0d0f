import system { FakeDisk }
import unix
import ./grid { Grid, Point }
import ./journal { Started }
import ./scan { Attempt, Plan, Seed }

with Fs, Disk, FileInfo, FileControl = FakeDisk.new(), Process = unix.FakeProcess.new()

fn new_scan() -> ScanFolder {
  seeds = List.filled(3, folder.NewSeed(Point(0, 0), "seed", copy "shape".bytes))
  folder.create("scan", Grid { first_step: 90, second_step: 90 }, 0, seeds)
  ScanFolder.open("scan")
}

// Takes a turn in which `worker` starts a seed's attempt. `just_before` can set up a fault.
fn Replica.start_seed(edit self, index: Int, worker: Str, just_before: fn()) {
  var turn = @begin_turn()
  attempt = Attempt { point: Point(0, 0), source: :seed(index) }
  event = Event.started(Started { run: @replay.scan.next_run_id(), attempt, worker })
  just_before()
  @record(edit turn, event)
  @end_turn(turn)
}

fn workers_of(replay: Replay) -> List<Text> { replay.scan.running.values().map(run => run.worker) }

test "a line whose sync failed is cut off, even if the first cut fails too" {
  scan_folder = new_scan()
  var steady = Replica(scan_folder), unlucky = Replica(scan_folder)
  steady.start_seed(0, "before", () => {})
  saved = io.read("scan/journal")

  does_cut_fail = each(false, true)
  expect unlucky.start_seed(1, "unlucky", () => {
    Fs.failing_syncs = 1
    if does_cut_fail { Disk.truncate_and_reopen.answer_next(:failed(:other)) }
  }) fails io.Error { reason: :other, .. }

  // These show that the faults were met: the line was written, and then each cut went back to it.
  cuts = Disk.truncate_and_reopen.calls
  expect Fs.failing_syncs == 0 and cuts.all(cut => cut.args.size == saved.size)
  expect cuts.size >= 1 + Int(does_cut_fail)
  expect io.read("scan/journal") == saved

  steady.start_seed(2, "after", () => {})
  Fs.lose_added_bytes()
  Disk.restart(each(0..4))
  expect workers_of(scan_folder.read()) == ["before", "after"]
}

test "a line whose writer was killed before its sync is saved by whoever sees it" {
  scan_folder = new_scan()
  var other = Replica(scan_folder), killed = scan_folder.read()
  attempt = Attempt { point: Point(0, 0), source: :seed(0) }
  line = killed.add(:started(Started { run: 1, attempt, worker: "killed" }))
  io.open_to_write("scan/journal").add(line)

  if each(true, false) {
    turn = other.begin_turn()
    other.end_turn(turn)
    expect workers_of(other.replay) == ["killed"]
  } else {
    expect workers_of(scan_folder.read()) == ["killed"]
  }

  Disk.restart(0)
  expect workers_of(scan_folder.read()) == ["killed"]
}

test "a torn end is cut off before the next line is added" {
  scan_folder = new_scan()
  var replica = Replica(scan_folder)
  if each(true, false) {
    replica.start_seed(0, "before", () => {})
  }

  expected = workers_of(replica.replay) + ["after"]
  io.open_to_write("scan/journal").add(each("0123", "0123\n"))
  replica.start_seed(1, "after", () => {})
  Disk.restart(0)
  expect workers_of(scan_folder.read()) == expected
}

fn Replica.amend(edit self, amendment: Amendment) {
  var turn = @begin_turn()
  @record_amendment(edit turn, amendment)
  @end_turn(turn)
}

fn with_seed_named(name: Str) -> Amendment {
  Amendment { seeds: [Seed { point: Point(90, 0), name }], skip: [Point(0, 0)], window: :set(2) }
}

fn check_reads_back(amendment: Amendment) {
  scan_folder = new_scan()
  var replica = Replica(scan_folder), expected = scan_folder.read().scan
  replica.amend(amendment)
  expected.amend(amendment)
  Disk.restart(0)
  expect scan_folder.read().scan == expected
}

test "an amendment reads back, whatever its seed is called" (name: Text) {
  check_reads_back(with_seed_named(name.repeat(20)))
}

test "an amendment reads back, wherever an awkward name is cut" {
  awkward = each(` {`, ` {"`, `\`, "\n", "é😀")
  check_reads_back(with_seed_named("x".repeat(each(0..4)) + awkward.repeat(200)))
}

test "a redo reads back, and is only mentioned by an amendment that has one" {
  redo: List<Point> = List.filled(each(0, 1, 20), Point(90, 0))
  check_reads_back(Amendment { redo, window: :remove })

  // Builds from before `--redo` refuse that field, even if it's empty.
  expect io.read_text("scan/journal").contains("redo") == not redo.is_empty()
}

test "an amendment that's cut at any byte counts for nothing, and isn't part of the next" {
  scan_folder = new_scan()
  (start, before) = (scan_folder.read().size, scan_folder.read().scan)
  var killed = Replica(scan_folder)
  killed.amend(with_seed_named("x".repeat(200)))
  written = io.read("scan/journal")
  expect written.count(byte => byte == '\n') >= 4
  io.save("scan/journal", written[..each(start..written.size)])
  expect scan_folder.read().scan == before

  var next = Replica(scan_folder)
  next.start_seed(0, "after", () => {})
  next.amend(Amendment { skip: List.filled(10, Point(180, 180)) })
  after = scan_folder.read().scan
  expect after.plan == before.plan and after.window is none
  expect after.skipped.keys() == [Point(180, 180)] and after.running.size == 1
}
