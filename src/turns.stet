// Workers take turns at the journal. In its turn, a worker first catches up with the others, so
// whatever it decides is based on everything that has happened.
import io
import json
import ./folder { ScanFolder }
import ./journal { Event, Replay }
import ./scan { Amendment, Scan }

// One worker's copy of the scan. Give it up after a failure, since it may then be ahead of the
// disk.
pub type Replica {
  scan_folder: read ScanFolder,
  pub readonly replay: Replay,
  bookmark: io.Bookmark? = none,
}

// Other workers wait until this is ended or dropped.
pub type Turn { log: io.Appender }

pub fn Replica.new(scan_folder: ScanFolder) -> Replica {
  Replica { scan_folder, replay: scan_folder.read() }
}

pub fn Replica.scan(self) -> read Scan { @replay.scan }

pub fn Replica.begin_turn(edit self) -> Turn {
  // No turn begins without that function's check that the scan is still in place.
  claim if succeeds { ScanFolder.lock_journal returned _ }

  var log = @scan_folder.lock_journal(@bookmark.take())
  match log.change {
    :same => return Turn { log }
    :grown(_) => {
      var added = List<u8>()
      log.file.read_with(at: @replay.size, piece => added.extend(piece))
      @replay.read_on(added)
    }
    :other => @replay = Replay(log.file.read_all())
  }

  // The last writer may have been killed partway through its line, or before it synced it.
  log.cut_to(@replay.size)
  log.sync()
  Turn { log }
}

pub fn Replica.record(edit self, edit turn: Turn, event: Event) {
  // The line that's written is the event's, and it's synced before this returns.
  claim before io.Appender.add(_, data) {
    last Replay.add(_, added) returned line and added == event and line.bytes == data
  }

  claim if succeeds { io.Appender.sync returned _ }
  claim if succeeds {
    io.Appender.add.calls.size == 1 and turn.log.synced_size == turn.log.size
  }

  claim after io.Appender.sync failed _ { io.Appender.cut_to called }

  // A run starts from the shape that its worker was told to expect.
  claim if succeeds and event is :started(started) {
    @replay.scan.running.get(old @replay.scan.run_count + 1) is some(run)
      and run.start == (old @replay.scan).start_of(started.attempt)
  }

  claim if succeeds and event is :amended(given) {
    journal.follows_part((old @replay).state(), given, @replay.state())
  }

  turn.log.add(@replay.add(event))
  turn.log.sync() catch e {
    // The line would still read back, and others would build on it. The failed sync has tried to
    // cut it off, but that may have failed too.
    turn.log.cut_to(turn.log.synced_size)
    fail e
  }
}

// Each part is synced before the next is written, so a crash can still tear only one line.
pub fn Replica.record_amendment(edit self, edit turn: Turn, amendment: Amendment) {
  // The parts add up to this amendment, and all of them are synced before this returns.
  claim if succeeds {
    identical(journal.scan_after_amendment(old @replay.scan, amendment), some(@replay.scan))
  }

  claim if succeeds { turn.log.synced_size == turn.log.size }

  whole = json.encode(amendment)
  var at = 0
  while at < whole.size {
    invariant if at < whole.size {
      identical(@replay.scan, old @replay.scan) and whole.bytes[..at].is_prefix_of(@replay.draft)
    } else {
      identical(journal.scan_after_amendment(old @replay.scan, amendment), some(@replay.scan))
        and turn.log.synced_size == turn.log.size
    }

    next = journal.part_at(whole, at)
    @record(edit turn, :amended(next))
    at += next.text.size
  }
}

pub fn Replica.end_turn(edit self, take turn: Turn) { @bookmark = (take turn.log).into_bookmark() }
