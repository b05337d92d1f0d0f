// A scan's journal, which is all that its workers know of each other. The first line is the plan,
// and each later one is an event:
//
//     CHECKSUM LINE_NUMBER JSON
//
// A line is on the disk before the next is begun, so a crash can tear only the last. That one is
// ignored. A bad line anywhere else is damage, and is refused.
import crc
import json { Json }
import ./scan { Attempt, Outcome, Plan, RunId, Scan }

// A checksum and a line number, each with its space.
const max_header_size = 8 + 1 + 19 + 1

pub type Event = started(Started) | ended(Ended)

// The run's number follows from its place in the journal, and is written for people who read it.
pub data Started { run: RunId, attempt: Attempt, worker: Text }
pub data Ended { run: RunId, outcome: Outcome }

pub Event is Json { is_saved = true }

pub data Damaged { line_number: Int }

pub Damaged is Shown {
  fn text(self) -> LogLine { "line {@line_number} of the journal is damaged" }
}

// The scan that the journal's first `size` bytes describe.
pub type Replay { pub readonly scan: Scan, pub readonly size: Size, line_count: Int }

pub fn first_line(plan: Plan) -> Text { frame(1, json.encode(plan)) }

// Replays a journal from its start.
pub fn Replay.new(contents: [u8]) -> Replay {
  damaged = Damaged { line_number: 1 }
  (line, some(rest)) = contents.cut('\n') else fail damaged
  some((1, body)) = unframe(line) else fail damaged
  state = Scan(json.decode_saved<Plan>(body)) catch _ { fail damaged }
  var replay = Replay { scan: state, size: line.size + 1, line_count: 1 }
  replay.read_on(rest)
  replay
}

// Takes the rest of the journal, from `size` to its end.
pub fn Replay.read_on(edit self, added: [u8]) {
  var rest = added
  while rest.cut('\n') is (line, some(after)) {
    if after.is_empty() and is_torn(line) { return }
    rest = after
    damaged = Damaged { line_number: @line_count + 1 }
    (number, body) = unframe(line) else fail damaged
    if number != @line_count + 1 { fail damaged }
    apply(edit @scan, json.decode_saved<Event>(body)) catch _ { fail damaged }
    @size += line.size + 1
    @line_count += 1
  }
}

// Whether a crash could have left this as the last line. If another line's JSON begins in it, then
// it's several that have lost their line breaks, and all but the last of those had been saved.
fn is_torn(line: [u8]) -> Bool {
  unframe(line) is none and not line[min(line.size, max_header_size)..].contains(` {"`)
}

// Applies a new event, and returns the line that has to be added to the journal for it.
pub fn Replay.add(edit self, event: Event) -> Text {
  apply(edit @scan, event) catch refusal { panic("a worker's own event was refused: {refusal}") }
  @line_count += 1
  line = frame(@line_count, json.encode(event))
  @size += line.size
  line
}

fn apply(edit state: Scan, event: Event) {
  match event {
    :started(started) => state.start_run(started.attempt, started.worker)
    :ended(ended) => state.end_run(ended.run, ended.outcome)
  }
}

fn checksum(contents: [u8]) -> Text { Int(crc.crc32(0, contents)).hex(8) }

fn frame(line_number: Int, body: Str) -> Text {
  numbered = "{line_number} {body}"
  "{checksum(numbered)} {numbered}\n"
}

// Returns a line's number and its JSON, if its checksum is right.
fn unframe(line: [u8]) -> (Int, [u8])? {
  (sum, some(numbered)) = line.cut(' ') else return none
  if sum != checksum(numbered).bytes { return none }
  (number, body) = numbered.cut(' ')
  (try number.to_int(), try body)
}
