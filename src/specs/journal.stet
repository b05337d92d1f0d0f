// What a journal's bytes mean, for journal.stet's claims. None of this runs. A name that ends in
// `_spec` says what the function without that ending has to answer, as in specs/scan.stet.
part of journal

// Whatever is added to a journal, a later reader sees no energy rise, and no finished scan reopen
// without an amendment.
pub proof fn growing_loses_nothing(earlier: [u8], later: [u8]) {
  require earlier.is_prefix_of(later)
  claim if state_in(good_part(earlier)) is some(was) {
    state_in(good_part(later)) is some(now) and loses_nothing(was.scan, now.scan)
  }

  more_lines_lose_nothing(good_part(later), good_part(earlier).size)
}

// A good journal can still be read if it's cut anywhere after its plan, as by a crash.
pub proof fn any_cut_is_readable(contents: [u8], size: Int) {
  require state_in(contents) is not none, 0 <= size <= contents.size
  claim if contents[..size].find_last('\n') is some(end) {
    is_readable(contents[..size]) and good_part(contents[..size]) == contents[..end + 1]
  }

  if contents[..size].find_last('\n') is some(end) {
    if state_in(contents[..end + 1]) is none { stays_bad(contents, end + 1) }
    reading_stops(contents[..end + 1], contents[end + 1..size])
  }
}

// A bad line that has anything at all after it is never passed over.
pub proof fn damage_is_refused(contents: [u8], size: Int) {
  require 0 < size < contents.size, contents[size - 1] == '\n', state_in(contents[..size]) is none
  claim not is_readable(contents)

  spec good = good_part(contents)
  if good.size >= size { stays_bad(good, size) }
}

// Claims can't call a function that edits its argument, so these two do that on a copy.
fn state_after_event(state: State, event: Event) -> State? {
  claim if result is some(next) { loses_nothing(state.scan, next.scan) }

  var next = copy state
  apply(edit next.scan, edit next.draft, event) catch _ { return none }
  next
}

pub fn scan_after_amendment(state: Scan, amendment: Amendment) -> Scan? {
  var next = copy state
  next.amend(amendment) catch _ { return none }
  next
}

spec fn loses_nothing(was: Scan, now: Scan) -> Bool {
  (every point, win in was.best {
    now.best.get(point) is some(best) and best.energy <= win.energy
  })
    and now.amendment_count >= was.amendment_count
    and (if was.is_finished_spec() and now.amendment_count == was.amendment_count {
      now.is_finished_spec()
    })
}

// A part changes nothing in the scan unless it's the last, which makes the whole amendment.
pub spec fn follows_part(was: State, given: Part, now: State) -> Bool {
  if given.at > was.draft.size { return false }
  joined = was.draft[..given.at] + given.text.bytes
  if joined.size < given.of { return identical(now.scan, was.scan) and now.draft == joined }
  every amendment: Amendment {
    if json.spells(joined, amendment) {
      identical(scan_after_amendment(was.scan, amendment), some(now.scan))
    }
  }
}

pub spec fn Replay.state(self) -> State { State { scan: @scan, draft: @draft } }

// The state that some whole lines describe, if every one of them is good.
pub spec fn state_in(contents: [u8]) -> State? {
  decreases contents.size

  if contents.last() != '\n' { return none }
  lines = contents[..contents.size - 1]
  end = lines.find_last('\n') else return first_state(lines)
  next_state(try state_in(contents[..end + 1]), lines[end + 1..], contents.count_of('\n'))
}

spec fn first_state(line: [u8]) -> State? {
  State { scan: try new_scan(try decode_plan(try unframe_spec(line, 1))), draft: [] }
}

spec fn next_state(state: State, line: [u8], line_number: Int) -> State? {
  if not could_be_one_line_spec(line) { return none }
  state_after_event(state, try decode_event(try unframe_spec(line, line_number)))
}

// The longest start of a journal that describes a scan.
pub spec fn good_part(contents: [u8]) -> [u8] {
  claim result.is_prefix_of(contents) and (result.is_empty() or state_in(result) is not none)

  if contents.is_empty() or state_in(contents) is not none { return contents }
  good_part(contents[..contents.size - 1])
}

// A journal has to have its plan, and nothing after its good part but one torn line.
pub spec fn is_readable(contents: [u8]) -> Bool {
  good = good_part(contents)
  good.size > 0 and is_torn_end(contents[good.size..])
}

spec fn is_torn_end(end: [u8]) -> Bool {
  line_end = end.find('\n') else return could_be_one_line_spec(end)
  line_end == end.size - 1
    and strip_checksum_spec(end[..line_end]) is none
    and could_be_one_line_spec(end[..line_end])
}

spec fn could_be_one_line_spec(line: [u8]) -> Bool {
  line.size <= max_line_size and not line[min(line.size, max_header_size)..].contains(` {"`)
}

spec fn unframe_spec(line: [u8], line_number: Int) -> [u8]? {
  claim if result is some(body) { body.size <= 1 << 48 }

  (number, some(body)) = (try strip_checksum_spec(line)).cut(' ') else return none
  if parsed_int(number) == line_number and body.size <= 1 << 48 { body } else { none }
}

// What follows a line's checksum, if that's right.
spec fn strip_checksum_spec(line: [u8]) -> [u8]? {
  (sum, some(numbered)) = line.cut(' ') else return none
  if sum == line_checksum_spec(numbered) { numbered } else { none }
}

spec fn line_checksum_spec(contents: [u8]) -> [u8] {
  codec.hex_of(big_endian_bytes(crc.crc32_of(0, contents), 4))
}
