// The folder that a scan's workers share.
//
//     journal     the plan, and all that has happened since
//     shapes/     the seeds, and each shape that was ever a point's best
//     claims/N    a file that's locked for as long as run N is alive
//     runs/N-X/   where run N's calculator works. X is random.
//
// At any moment, the scan may be taken away and another put at its path. So whatever is to be
// changed is opened first, and is only used if the scan is then found to be still in its place.
import codec
import error
import file_trees
import io
import sha256
import system
import tasks
import ./energy { Margin }
import ./grid { Grid, Point }
import ./journal { Replay }
import ./scan { Checksum, Plan, RunId, Scan, Seed, ShapeId }

const a_century = 24h * 365 * 100

// `original` is what `top` led to at first. While it's open, no other folder can get its inode.
pub type ScanFolder { top: Path, original: io.Folder }

fn ScanFolder.journal_file(self) -> Path { "{@top}/journal" }

fn ScanFolder.run_folder(self, name: Str) -> Path { "{@top}/runs/{name}" }

fn ScanFolder.shape_file(self, shape: ShapeId) -> Path { "{@top}/shapes/{shape.label()}" }

// A seed, with the shape that's to be saved for it.
pub type NewSeed { pub readonly seed: Seed, pub readonly shape: List<u8> }
  claim @seed.checksum == shape_checksum(@shape)

pub fn NewSeed.new(point: Point, name: Str, take shape: List<u8>) -> NewSeed {
  NewSeed { seed: Seed { point, name, checksum: shape_checksum(shape) }, shape }
}

// The folder appears whole or not at all, so no worker can see half of it.
pub fn create(top: Path, layout: Grid, tolerance: Margin, seeds: [NewSeed]) {
  // Each seed in the plan has the checksum of the shape that was given under its number.
  claim before journal.first_line(saved) {
    every index, seed in saved.seeds {
      seeds.get(index) is some(given) and seed.checksum == shape_checksum(given.shape)
    }
  }

  plan = Plan { grid: layout, tolerance, seeds: seeds.map(given => given.seed) }
  plan_line = journal.first_line(plan)
  options = system.TreeOptions { max_total_bytes: system.no_limit, mode: 0o666 }
  file_trees.save_tree_with(top, options, (edit tree) => {
    for name in ["shapes", "claims", "runs"] { tree.add_folder(name) }
    tree.add_file("journal", add => add(plan_line))
    for index, given in seeds {
      tree.add_file("shapes/{ShapeId.seed(index).label()}", add => add(given.shape))
    }
  })
}

pub fn ScanFolder.open(top: Path) -> ScanFolder {
  no_scan = error.other("there's no scan in {top.display()}")
  original = io.Folder.open_to_edit(top) catch io.Error { reason: :missing, .. } { fail no_scan }
  found = io.stat("{top}/journal") else fail no_scan
  if found.size == 0 { fail journal.Damaged { line_number: 1 } }
  ScanFolder { top, original }
}

// Once a scan has been taken away, almost any step can fail. The failure then gives the real cause.
pub fn with_open<E>(top: Path, act: fn(ScanFolder) fails E) {
  scan_folder = ScanFolder.open(top)
  act(scan_folder) catch e {
    scan_folder.check_in_place()
    fail e
  }
}

// The journal may be removed before the folder is, and a worker that was waiting for it then makes
// an empty one.
fn ScanFolder.check_in_place(self) {
  is_in_place = io.stat(@top) is some(found)
    and @original.stat() is some(original)
    and found.is_same_file(original)
    and io.stat(@journal_file()) is some(log)
    and log.size > 0
  if not is_in_place {
    fail error.other("the scan in {@top.display()} is gone or replaced")
  }
}

// This goes by the path, since `original` wouldn't follow a link, even one within the scan.
fn ScanFolder.subfolder(self, name: Str) -> io.Folder {
  claim if succeeds {
    after io.Folder.open_to_edit returned _ { ScanFolder.check_in_place returned _ }
  }

  opened = io.Folder.open_to_edit("{@top}/{name}")
  @check_in_place()
  opened
}

// Calls `lock` with a time limit that's never reached, and says why if that takes long. With no
// limit, the library would give advice of its own, which doesn't fit a journal.
fn wait_for_journal<R: Any>(lock: fn(Duration) -> R fails io.Error) -> R {
  tasks.cancel_when(
    () => lock(a_century),
    () => {
      if tasks.sleep(10s) is not :woke { return }
      Log.line(
        "waiting for the journal, which another command holds; if a worker is suspended, resume it or kill it"
      )

      _ = tasks.sleep(forever)
    },
  )
}

// Waits until nobody else is reading or writing the journal, and then keeps them out.
pub fn ScanFolder.lock_journal(self, take since: io.Bookmark?) -> io.Appender {
  claim if succeeds {
    after io.open_appender returned _ { ScanFolder.check_in_place returned _ }
  }

  @check_in_place()  // Otherwise this could wait for another scan's journal, or make an empty one.
  log = wait_for_journal(limit => io.open_appender(@journal_file(), since.take(), limit))
  @check_in_place()
  log
}

// Reads the journal as it is between two workers' turns.
pub fn ScanFolder.read(self) -> Replay {
  claim before io.File.read_all { last io.File.lock returned _ and io.File.unlock never called }

  file = io.open(@journal_file())
  wait_for_journal(limit => file.lock(limit, shared: true))
  contents = file.read_all()
  file.unlock()

  // A worker may have been killed before it synced its line. If that were shown and then lost to a
  // power cut, an energy would be seen to rise.
  io.sync(@journal_file())
  Replay(contents)
}

pub fn shape_checksum(contents: [u8]) -> Checksum { codec.hex(sha256.sha256(contents)) }

// Fails unless the file holds what was saved. In an older scan, all that's known of that is that it
// wasn't empty.
pub fn ScanFolder.read_shape(self, state: Scan, shape: ShapeId) -> List<u8> {
  claim if succeeds { not result.is_empty() }
  claim if succeeds and state.saved_checksum(shape) is some(saved) {
    shape_checksum(result) == saved
  }

  file = @shape_file(shape)
  contents = io.read(file)

  // The file was found by its path, so only a check after the reading shows that it was this
  // scan's. Another scan's shape would be called damaged, or be used if there's no checksum.
  @check_in_place()
  has_changed = state.saved_checksum(shape) is some(saved) and shape_checksum(contents) != saved
  if contents.is_empty() or has_changed {
    fail error.other("{file.display()} is damaged, and isn't the shape that was saved")
  }

  contents
}

pub fn ScanFolder.save_shape(self, shape: ShapeId, contents: [u8]) {
  @subfolder("shapes").save(shape.label(), contents)
}

// Makes an empty folder for a run. A calculator writes by path, and may outlive its scan. So the
// number alone won't do as a name, since a new scan or a restored journal gives it out again.
pub fn ScanFolder.make_run_folder(self, id: RunId) -> Path {
  // The folder that's returned has been emptied.
  claim if succeeds {
    any io.Folder.remove_tree(_, emptied) returned _ { result == @run_folder(emptied) }
  }

  if not @original.exists("runs") { @original.make_folders("runs", durable: false) }
  runs = @subfolder("runs")
  name = "{id}-{codec.hex(Random.bytes(8))}"

  // A random name is very likely new, but `make_folders` accepts one that isn't. Emptying it makes
  // certain that an answer that was left there can't pass for this run's.
  runs.remove_tree(name, durable: false)
  runs.make_folders(name, durable: false)
  @run_folder(name)
}

// The kernel releases this lock however its holder ends. So unlike a lease, it needs no clock, and
// can't run out on a calculation that's only slow.
pub fn ScanFolder.lock_claim(self, id: RunId) -> io.File {
  file = @subfolder("claims").open_to_write("{id}", durable: false)

  // A worker that was killed as it took this same number may still be closing its files.
  file.lock(wait: 1m)
  file
}

pub fn ScanFolder.is_claimed(self, id: RunId) -> Bool {
  file = @subfolder("claims").open("{id}") catch io.Error { reason: :missing, .. } { return false }
  file.lock(wait: 0s, shared: true) catch io.Error { reason: :busy, .. } { return true }
  false
}

pub fn ScanFolder.remove_claim(self, id: RunId) {
  @subfolder("claims").remove("{id}", durable: false)
}
