// The folder that a scan's workers share.
//
//     journal     the plan, and all that has happened since
//     shapes/     the seeds, and each shape that was ever a point's best
//     claims/N    a file that's locked for as long as run N is alive
//     runs/N/     where run N's calculator works
import error
import file_trees
import io
import system
import ./journal { Replay }
import ./scan { Plan, ShapeId }

pub data ScanFolder { top: Path }

fn shape_name(shape: ShapeId) -> Text {
  match shape {
    :seed(index) => "seed-{index}"
    :run(id) => "run-{id}"
  }
}

pub fn ScanFolder.journal_file(self) -> Path { "{@top}/journal" }

// The folder appears whole or not at all, so no worker can see half of it.
pub fn ScanFolder.create(self, plan: Plan, seed_shapes: [List<u8>]) {
  require seed_shapes.size == plan.seeds.size

  options = system.TreeOptions { max_total_bytes: system.no_limit, mode: 0o666 }
  file_trees.save_tree_with(@top, options, (edit tree) => {
    for name in ["shapes", "claims", "runs"] { tree.add_folder(name) }
    tree.add_file("journal", add => add(journal.first_line(plan)))
    for index, shape in seed_shapes {
      tree.add_file("shapes/{shape_name(:seed(index))}", add => add(shape))
    }
  })
}

// Reads the journal as it is between two workers' turns.
pub fn ScanFolder.read(self) -> Replay {
  file = io.open(@journal_file()) catch io.Error { reason: :missing, .. } {
    fail error.other("there's no scan in {@top.display()}")
  }

  file.lock(shared: true)
  contents = file.read_all()
  file.unlock()

  // A worker may have been killed before it synced its line. If that were shown and then lost to a
  // power cut, an energy would be seen to rise.
  io.sync(@journal_file())
  Replay(contents)
}
