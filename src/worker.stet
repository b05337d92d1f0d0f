// A worker claims an attempt, runs the calculator and reports, until the scan is finished.
import error
import io
import json
import tasks
import unix
import ./calculator { Answer, Calculator }
import ./folder { ScanFolder }
import ./journal { Ended, Started }
import ./reports
import ./scan { Attempt, Checksum, Outcome, Run, RunId, Scan }
import ./turns { Replica, Turn }

// An idle worker polls, since inotify reports neither a released lock nor another machine's writes.
const shortest_pause = 20ms
const longest_pause = 2s

type Worker {
  scan_folder: read ScanFolder,
  name: Text,
  replica: Replica,
  own_breakdowns: Set<RunId> = Set(),
  breakdowns_in_a_row: Int = 0,
}

fn Worker.scan(self) -> read Scan { @replica.scan() }

// A run that this worker has begun. `start` is the contents of its starting shape. If it's excused,
// a breakdown in this run doesn't count toward giving up.
type Job { run: Run, start: List<u8>, claim_lock: io.File, is_excused: Bool }
type Next = calculate(Job) | wait | finished

// Returns the scan's summary once it's finished.
pub fn work(scan_folder: ScanFolder, tool: Calculator, max_breakdowns: Int) -> Text {
  claim if succeeds { last scan.Scan.is_finished returned true }
  claim before Worker.calculate(_, job, _) {
    any Worker.find_work(_) returned next {
      next is :calculate(found) and found.run == job.run and found.start == job.start
    }
  }

  var worker = Worker { scan_folder, name: own_name(), replica: Replica(scan_folder) }
  var pause = shortest_pause
  loop {
    stop_if_canceled()
    match worker.find_work() {
      :finished => return reports.summary(worker.scan())
      :wait => {
        _ = tasks.sleep(pause)
        pause = min(pause * 2, longest_pause)
      }
      :calculate(job) => {
        pause = shortest_pause
        answer = worker.calculate(job, tool)
        worker.count_breakdowns(job, answer)

        // An attempt that was set aside as it ran isn't owed again, so the scan may be finished.
        if worker.breakdowns_in_a_row >= max_breakdowns and not worker.scan().is_finished() {
          fail error.other("the calculator keeps breaking down, and its attempts are still owed")
        }
      }
    }
  }
}

fn Worker.count_breakdowns(edit self, job: Job, answer: Answer) {
  if answer is :broke_down(_) {
    @own_breakdowns.add(job.run.id)
    if not job.is_excused { @breakdowns_in_a_row += 1 }
  } else {
    @breakdowns_in_a_row = 0
  }
}

fn stop_if_canceled() {
  if tasks.is_canceled() { fail error.other("stopped before the scan was finished") }
}

// This is only for people to read. Nothing depends on it being unique.
fn own_name() -> Text {
  pid = Process.pid()
  :ok(host) = Process.host_name() else return "{pid}"
  name = "{host}:{pid}"
  if json.encode(name).size <= journal.max_name_size { name } else { "{pid}" }
}

fn Worker.find_work(edit self) -> Next {
  claim if succeeds and result is :finished { @scan().is_finished_spec() }

  // A run comes with the shape that was read, and so checked, for it.
  claim if succeeds and result is :calculate(job) {
    last ScanFolder.read_shape(_, _, id) returned saved
      and id == job.run.start
      and saved == job.start
  }

  // A run is locked before it's announced, and is only taken over once its lock was found free.
  claim before Replica.record(replica, _, event) {
    match event {
      :started(started) => started.run == replica.scan().run_count + 1
        and any ScanFolder.lock_claim(_, id) returned _ { id == started.run }
      :ended(ended) => ended.outcome == :unanswered
        and any ScanFolder.is_claimed(_, id) returned is_locked {
          id == ended.run and not is_locked
        }
      :amended(_) => false
    }
  }

  var turn = @replica.begin_turn()
  abandoned = @end_abandoned_runs(edit turn)
  next: Next = match @scan().next_attempt(@own_breakdowns) {
    some(attempt) => :calculate(@begin_job(edit turn, attempt))
    none => if @scan().is_finished() { :finished } else { :wait }
  }

  @replica.end_turn(turn)

  // Printing may block, so in the turn it could hold up every worker.
  for id in abandoned { Log.line(reports.abandoned_run(id)) }
  next
}

// Ends the runs whose workers have died, and returns their numbers.
fn Worker.end_abandoned_runs(edit self, edit turn: Turn) -> List<RunId> {
  abandoned = @scan().running.keys().filter(id => not @scan_folder.is_claimed(id))
  for id in abandoned {
    @replica.record(edit turn, :ended(Ended { run: id, outcome: :unanswered }))
    @scan_folder.remove_claim(id)
  }

  abandoned
}

fn Worker.begin_job(edit self, edit turn: Turn, attempt: Attempt) -> Job {
  is_excused = @scan().excuses_breakdown(attempt)

  // If the shape is damaged, no run is announced, and the attempt stays owed as it was.
  start = @scan_folder.read_shape(@scan(), @scan().start_of(attempt))

  // The lock comes first, so that the run never looks abandoned.
  id = @scan().next_run_id()
  claim_lock = @scan_folder.lock_claim(id)
  @replica.record(edit turn, :started(Started { run: id, attempt, worker: @name }))
  Job { run: @scan().running[id], start, claim_lock, is_excused }
}

fn Worker.calculate(edit self, job: Job, tool: Calculator) -> Answer {
  // The calculator is given the run's own point and shape, and what's reported is its answer.
  claim before Calculator.run(_, _, shape, point, _) {
    point == job.run.attempt.point and shape == job.start
  }

  // It works in the folder that was just made for this run.
  claim before Calculator.run(_, given, _, _, _) {
    last ScanFolder.make_run_folder(_, id) returned made and id == job.run.id and made == given
  }

  claim before Worker.report(_, reported_run, reported) {
    reported_run == job.run and last Calculator.run returned given and given == reported
  }

  claim if succeeds { Worker.report returned _ }

  run = job.run
  run_folder = @scan_folder.make_run_folder(run.id)
  answer = tool.run(run_folder, job.start, run.attempt.point, job.claim_lock)

  // An answer may have taken hours, so it's reported even if a signal has just come.
  tasks.uncanceled(forever, () => @report(run, answer))
  Log.line(reports.ended_run(@scan(), run, answer, run_folder))
  stop_if_canceled()
  answer
}

fn Worker.report(edit self, run: Run, answer: Answer) {
  // What's recorded is the answer itself, and a winning shape is saved before that.
  claim before Replica.record(replica, _, event) {
    event is :ended(ended) and ended.run == run.id and match answer {
      :solved(found, shape) => ended.outcome == :solved(found)
        and (not replica.scan().is_new_best(run, found)
          or any ScanFolder.save_shape(_, id, saved) returned _ {
            id == :run(run.id) and saved == shape
          })
      :no_result => ended.outcome == :no_result
      :broke_down(_) => ended.outcome == :unanswered
    }
  }

  // A winning shape is recorded with its own checksum, unless the scan is an older one.
  claim before Replica.record(replica, _, event) {
    if answer is :solved(found, shape)
        and replica.scan().is_new_best(run, found)
        and any seed in replica.scan().plan.seeds { seed.checksum is not none } {
      event is :ended(ended) and ended.shape_checksum == folder.shape_checksum(shape)
    }
  }

  claim if succeeds { Replica.record returned _ }

  var turn = @replica.begin_turn()
  if @scan().running.get(run.id) != run {
    fail error.other("run {run.id} lost its claim, so its answer wasn't recorded")
  }

  // The shape comes first, so that the journal never names one that a crash has lost.
  shape_checksum = @save_shape_if_best(run, answer)
  outcome: Outcome = match answer {
    :solved(found, _) => :solved(found)
    :no_result => :no_result
    :broke_down(_) => :unanswered
  }

  @replica.record(edit turn, :ended(Ended { run: run.id, outcome, shape_checksum }))
  @replica.end_turn(turn)
  @scan_folder.remove_claim(run.id)
}

// Returns the checksum that the journal is to have for this answer, if any.
fn Worker.save_shape_if_best(self, run: Run, answer: Answer) -> Checksum? {
  :solved(found, shape) = answer else return none
  if not @scan().is_new_best(run, found) { return none }
  @scan_folder.save_shape(:run(run.id), shape)
  if @scan().plan.has_checksums() { folder.shape_checksum(shape) } else { none }
}
