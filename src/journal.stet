// A scan's journal, which is all that its workers know of each other. The first line is the plan,
// and each later one is an event:
//
//     CHECKSUM LINE_NUMBER JSON
//
// A line is on the disk before the next is begun, so a crash can tear only the last. That one is
// ignored. A bad line anywhere else is damage, and is refused.
//
// An amendment may be too long for a line, so its JSON is cut into parts, with a line for each.
// Only the last of them changes the scan, so one that's cut short counts for nothing.
part specs/journal, proofs/journal

import codec
import crc
import json { Json }
import ./scan { Amendment, Attempt, Checksum, Outcome, Plan, RunId, Scan }

// A checksum and a line number, each with its space.
const max_header_size = 8 + 1 + 19 + 1

// No event's line is longer than this, not counting its line break.
const max_line_size = 256

// What that leaves for a worker's name, as JSON. It's enough for 64 bytes of host name and a pid.
pub const max_name_size = 78

// What it leaves for a part of an amendment, as a JSON string.
const max_part_size = 157

// A build that doesn't know a case refuses its line, where it would ignore a new field.
pub type Event = started(Started) | ended(Ended) | amended(Part)

// The run's number follows from its place in the journal, and is written for people who read it.
pub data Started { run: RunId, attempt: Attempt, worker: Text }
pub data Ended { run: RunId, outcome: Outcome, shape_checksum: Checksum? = none }

// `text` begins at byte `at` of an amendment's JSON, which has `of` bytes in all.
pub data Part { at: Size, of: Size, text: Text }

pub Event is Json { is_saved = true }

pub data Damaged { line_number: Int }

pub Damaged is Shown {
  fn text(self) -> LogLine { "line {@line_number} of the journal is damaged" }
}

// `draft` has the parts so far of an amendment that isn't whole.
pub data State { scan: Scan, draft: List<u8> }

type BadPart {}

// The scan that the journal's first `size` bytes describe. `contents` is those bytes, for proofs.
pub type Replay {
  pub readonly scan: Scan,
  pub readonly draft: List<u8> = [],
  pub readonly size: Size,
  line_count: Int,
  pub readonly contents: ProofOnly<List<u8>>,
}
  // The scan depends on those bytes alone, whether they were read at once, read in parts or written
  // by this worker. So workers that have seen the same bytes agree.
  claim state_in(@contents) is some(described)
    and identical(described, State { scan: @scan, draft: @draft })
  claim @size == @contents.size and @line_count == @contents.count_of('\n')

pub fn first_line(plan: Plan) -> Text { frame(1, json.encode(plan)) }

// As much of an amendment's JSON, from `at` on, as fits in a line.
pub fn part_at(whole: Str, at: Size) -> Part {
  claim result.at == at and result.of == whole.size
  claim result.text.bytes.is_prefix_of(whole.bytes[at..])

  var text = whole[at..].first_bytes(max_part_size)

  // With its closing quote, that ending would look like the start of another line's JSON.
  while json.encode(text).size > max_part_size or text.ends_with(" \{") {
    text = text.first_bytes(text.size - 1)
  }

  Part { at, of: whole.size, text }
}

// Replays a journal from its start.
pub fn Replay.new(contents: [u8]) -> Replay {
  claim succeeds == is_readable(contents)
  claim if succeeds { result.contents == good_part(contents) }
  claim if fails Damaged { line_number } { line_number == good_part(contents).count_of('\n') + 1 }

  // What's ignored, and later cut off, is never more than one write could have left.
  claim if succeeds { contents.size - result.size <= max_line_size + 1 }

  damaged = Damaged { line_number: 1 }
  (line, some(rest)) = contents.cut('\n') else fail damaged

  proof one_more_line([], line)
  state = begin(line) else {
    proof reading_stops([], contents)
    fail damaged
  }

  var replay = Replay {
    scan: state,
    size: line.size + 1,
    line_count: 1,
    contents: proof_only(line + ['\n']),
  }

  prove replay.contents + rest == contents
  replay.read_on(rest)
  replay
}

// Takes the rest of the journal, from `size` to its end.
pub fn Replay.read_on(edit self, added: [u8]) {
  spec whole = old @contents + added
  claim succeeds == is_readable(whole)
  claim @contents == good_part(whole)
  claim if fails Damaged { line_number } { line_number == good_part(whole).count_of('\n') + 1 }

  var rest = added
  while rest.cut('\n') is (line, some(after)) {
    invariant @contents + rest == whole

    if not @read_line(line) {
      proof reading_stops(@contents, rest)
      if after.is_empty() and strip_checksum(line) is none and could_be_one_line(line) { return }
      fail Damaged { line_number: @line_count + 1 }
    }

    rest = after
  }

  proof reading_stops(@contents, rest)
  if not could_be_one_line(rest) { fail Damaged { line_number: @line_count + 1 } }
}

// Returns false, and changes nothing, if this can't be the next line.
fn Replay.read_line(edit self, line: [u8]) -> Bool {
  proved require not line.has('\n')
  claim result == (state_in(old @contents + line + ['\n']) is not none)
  claim @contents == if result { old @contents + line + ['\n'] } else { old @contents }
  claim if result {
    identical(next_state((old self).state(), line, old @line_count + 1), some(@state()))
  }

  proof one_more_line(@contents, line)
  if not could_be_one_line(line) { return false }
  body = unframe(line, @line_count + 1) else return false
  event = decode_event(body) else return false
  apply(edit @scan, edit @draft, event) catch _ { return false }
  @size += line.size + 1
  @line_count += 1
  @contents = proof_only(@contents + line + ['\n'])
  true
}

// If it's too long, or another line's JSON begins in it, then it's several that have lost their
// line breaks. A crash can't leave that, since all but the last of them had been saved.
fn could_be_one_line(line: [u8]) -> Bool {
  claim result == could_be_one_line_spec(line)

  line.size <= max_line_size and not line[min(line.size, max_header_size)..].contains(` {"`)
}

// Applies a new event, and returns the line that has to be added to the journal for it.
pub fn Replay.add(edit self, event: Event) -> Text {
  claim @contents == old @contents + result.bytes
  claim state_after_event((old self).state(), event) is some(next) and identical(next, @state())
  claim if event is :amended(given) { follows_part((old self).state(), given, @state()) }

  // A worker learns of its own event as the others will, by reading the line.
  line = frame(@line_count + 1, json.encode(event))
  if not @read_line(line[..line.size - 1]) { panic("a worker's own event was refused") }
  line
}

fn begin(line: [u8]) -> Scan? {
  claim identical(result, first_state(line)?.scan)

  new_scan(try decode_plan(try unframe(line, 1)))
}

fn new_scan(plan: Plan) -> Scan? {
  claim if result is some(state) { state.plan == plan and state.run_count == 0 }

  Scan(plan) catch _ { return none }
}

fn apply(edit state: Scan, edit draft: List<u8>, event: Event) {
  // The claims above rest on this function, so it has to pass each event on as it is.
  claim before Scan.start_run(_, attempt, worker) {
    event is :started(started) and started.attempt == attempt and started.worker == worker
  }

  claim before Scan.end_run(_, run, outcome, shape_checksum) {
    event == :ended(Ended { run, outcome, shape_checksum })
  }

  claim before apply_part(_, _, given) { event == :amended(given) }
  claim Scan.start_run.calls.size + Scan.end_run.calls.size + apply_part.calls.size == 1
  claim succeeds == (Scan.start_run returned _ or Scan.end_run returned _ or apply_part returned _)

  match event {
    :started(started) => state.start_run(started.attempt, started.worker)
    :ended(ended) => state.end_run(ended.run, ended.outcome, ended.shape_checksum)
    :amended(given) => apply_part(edit state, edit draft, given)
  }
}

// A first part replaces the draft, which can only be from an amendment that was cut short.
fn apply_part(edit state: Scan, edit draft: List<u8>, given: Part) {
  claim if succeeds {
    follows_part(State { scan: old state, draft: old draft }, given, State { scan: state, draft })
  }

  end = given.at + given.text.size
  if (given.at != 0 and given.at != draft.size) or end > given.of { fail BadPart {} }
  if end < given.of {
    draft.truncate(given.at)
    draft.extend(given.text)
    return
  }

  amendment = decode_amendment(draft[..given.at] + given.text.bytes) else fail BadPart {}
  state.amend(amendment)
  draft.clear()
}

fn decode_plan(body: [u8]) -> Plan? {
  claim every plan: Plan {
    if json.spells(body, plan) { result == plan }
  }

  json.decode_saved<Plan>(body) catch _ { return none }
}

fn decode_event(body: [u8]) -> Event? {
  claim every event: Event {
    if json.spells(body, event) { result == event }
  }

  json.decode_saved<Event>(body) catch _ { return none }
}

fn decode_amendment(body: [u8]) -> Amendment? {
  claim every amendment: Amendment {
    if json.spells(body, amendment) { result == amendment }
  }

  json.decode_saved<Amendment>(body) catch _ { return none }
}

fn line_checksum(contents: [u8]) -> Text {
  claim result.bytes == line_checksum_spec(contents)

  codec.hex(crc.crc32(0, contents).be_bytes())
}

fn frame(line_number: Int, body: Str) -> Text {
  proved require not body.bytes.has('\n')
  claim result.bytes.find('\n') == result.size - 1
  claim unframe_spec(result.bytes[..result.size - 1], line_number) == body.bytes

  numbered = "{line_number} {body}"
  "{line_checksum(numbered)} {numbered}\n"
}

// Returns a line's JSON, if its checksum and its number are right.
fn unframe(line: [u8], line_number: Int) -> [u8]? {
  claim result == unframe_spec(line, line_number)

  (number, body) = (try strip_checksum(line)).cut(' ')
  if number.to_int() == line_number { body } else { none }
}

fn strip_checksum(line: [u8]) -> [u8]? {
  claim result == strip_checksum_spec(line)

  (sum, some(numbered)) = line.cut(' ') else return none
  if sum == line_checksum(numbered).bytes { numbered } else { none }
}
