// Checks an amendment, and takes a turn at the journal to record it.
import ./folder { ScanFolder }
import ./grid { Point }
import ./reports
import ./scan { Amendment, WindowChange }
import ./seed_files { SeedOption }
import ./turns { Replica }

// An Amendment as the user asks for it, before its points are checked and its seeds are read.
pub data Request {
  seeds: List<SeedOption>,
  skip: List<Point>,
  unskip: List<Point>,
  window: WindowChange,
  redo: List<Point>,
}

// Returns the scan's summary once it's amended.
pub fn amend(scan_folder: ScanFolder, take request: Request) -> Text {
  // Each new seed's shape is saved first, under the seed's number, and has the seed's checksum.
  claim before Replica.record_amendment(replica, _, amendment) {
    every index, seed in amendment.seeds {
      any ScanFolder.save_shape(_, id, saved) returned _ {
        id is :seed(number)
          and number == replica.scan().plan.seeds.size + index
          and seed.checksum == folder.shape_checksum(saved)
      }
    }
  }

  claim if succeeds { Replica.record_amendment returned _ }

  Request { seeds, skip, unskip, window, redo } = take request
  var replica = Replica(scan_folder)
  layout = replica.scan().plan.grid
  for point in skip + unskip + redo { layout.check_has(point) }
  new_seeds = seed_files.read(layout, seeds)
  amendment = Amendment { seeds: new_seeds.map(given => given.seed), skip, unskip, window, redo }

  // The seeds' numbers are only known in the turn. Their shapes come first, so that the journal
  // never names one that a crash has lost.
  var turn = replica.begin_turn()
  first_new = replica.scan().plan.seeds.size
  for index, given in new_seeds {
    scan_folder.save_shape(:seed(first_new + index), given.shape)
  }

  replica.record_amendment(edit turn, amendment)
  replica.end_turn(turn)
  reports.summary(replica.scan())
}
