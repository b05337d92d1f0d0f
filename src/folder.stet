// The folder that a scan's workers share.
//
//     journal     the plan, and all that has happened since
//     shapes/     the seeds, and each shape that was ever a point's best
//     claims/N    a file that's locked for as long as run N is alive
//     runs/N/     where run N's calculator works
import codec
import error
import file_trees
import io
import sha256
import system
import ./journal { Replay }
import ./scan { Checksum, Plan, RunId, Scan, ShapeId }

pub data ScanFolder { top: Path }

pub fn ScanFolder.journal_file(self) -> Path { "{@top}/journal" }

pub fn ScanFolder.run_folder(self, id: RunId) -> Path { "{@top}/runs/{id}" }

fn ScanFolder.shape_file(self, shape: ShapeId) -> Path { "{@top}/shapes/{shape.label()}" }

fn ScanFolder.claim_file(self, id: RunId) -> Path { "{@top}/claims/{id}" }

// The folder appears whole or not at all, so no worker can see half of it.
pub fn ScanFolder.create(self, plan: Plan, seed_shapes: [List<u8>]) {
  require seed_shapes.size == plan.seeds.size

  options = system.TreeOptions { max_total_bytes: system.no_limit, mode: 0o666 }
  file_trees.save_tree_with(@top, options, (edit tree) => {
    for name in ["shapes", "claims", "runs"] { tree.add_folder(name) }
    tree.add_file("journal", add => add(journal.first_line(plan)))
    for index, shape in seed_shapes {
      tree.add_file("shapes/{ShapeId.seed(index).label()}", add => add(shape))
    }
  })
}

// Reads the journal as it is between two workers' turns.
pub fn ScanFolder.read(self) -> Replay {
  file = io.open(@journal_file()) catch io.Error { reason: :missing, .. } {
    fail error.other("there's no scan in {@top.display()}")
  }

  file.lock(shared: true)
  contents = file.read_all()
  file.unlock()

  // A worker may have been killed before it synced its line. If that were shown and then lost to a
  // power cut, an energy would be seen to rise.
  io.sync(@journal_file())
  Replay(contents)
}

pub fn checksum_of(contents: [u8]) -> Checksum { codec.hex(sha256.sha256(contents)) }

// Fails unless the file holds what was saved. In an older scan, all that's known of that is that it
// wasn't empty.
pub fn ScanFolder.read_shape(self, state: Scan, shape: ShapeId) -> List<u8> {
  claim if succeeds { not result.is_empty() }
  claim if succeeds and state.saved_checksum(shape) is some(saved) { checksum_of(result) == saved }

  file = @shape_file(shape)
  contents = io.read(file)
  has_changed = state.saved_checksum(shape) is some(saved) and checksum_of(contents) != saved
  if contents.is_empty() or has_changed {
    fail error.other("{file.display()} is damaged, and isn't the shape that was saved")
  }

  contents
}

pub fn ScanFolder.save_shape(self, shape: ShapeId, contents: [u8]) {
  io.save(@shape_file(shape), contents)
}

// The kernel releases this lock however its holder ends. So unlike a lease, it needs no clock, and
// can't run out on a calculation that's only slow.
pub fn ScanFolder.lock_claim(self, id: RunId) -> io.File {
  file = io.open_to_write(@claim_file(id), durable: false)

  // A worker that was killed as it took this same number may still be closing its files.
  file.lock(wait: 1m)
  file
}

pub fn ScanFolder.is_claimed(self, id: RunId) -> Bool {
  file = io.open(@claim_file(id)) catch io.Error { reason: :missing, .. } { return false }
  file.lock(wait: 0s, shared: true) catch io.Error { reason: :busy, .. } { return true }
  false
}

pub fn ScanFolder.remove_claim(self, id: RunId) { io.remove(@claim_file(id), durable: false) }
