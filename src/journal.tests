import ./folder
import ./grid { Grid, Point }
import ./scan { Seed, Source }

// A journal of five lines, in which two seeds are solved.
fn sample() -> Text {
  point = Point(0, 180)
  seeds: List<Seed> = [Seed { point, name: "line\nbreak" }, Seed { point, name: "b" }]
  plan = Plan { grid: Grid { first_step: 90, second_step: 90 }, tolerance: 0.001, seeds }
  var text = first_line(plan), replay = Replay(text)
  for index in 0..2 {
    (run, attempt) = (index + 1, Attempt { point, source: :seed(index) })
    text += replay.add(:started(Started { run, attempt, worker: "w" }))
    text += replay.add(:ended(Ended { run, outcome: :solved(-3999999999.000000001) }))
  }

  text
}

// A Replay has no `==`, since one of its fields is only for proofs. These are the rest.
fn Replay.fields(self) -> (Scan, List<u8>, Size, Int) { (@scan, @draft, @size, @line_count) }

test "a journal reads back exactly" {
  replay = Replay(sample())
  expect replay.size == sample().size and replay.scan.run_count == 2
  expect replay.scan.best[Point(0, 180)].energy == -3999999999.000000001
}

test "the longest event fits in a line" {
  (far, largest) = (Point(-179, -179), Int.max_value())
  attempt = Attempt { point: far, source: each(Source.neighbor(far), Source.seed(largest)) }
  worker = "w".repeat(max_name_size - 2)
  shape_checksum = folder.shape_checksum("shape")
  event = each(
    Event.started(Started { run: largest, attempt, worker }),
    Event.ended(Ended { run: largest, outcome: :solved(-3999999999.000000001), shape_checksum }),
    Event.amended(Part { at: 1 << 56, of: 1 << 56, text: "t".repeat(max_part_size - 2) }),
  )

  expect could_be_one_line(frame(largest, json.encode(event)).trim_suffix("\n"))
}

test "a line that's cut short is ignored, and is read once it's whole" {
  text = sample()
  cut = each(text.find_or_end('\n') + 1..=text.size)
  var replay = Replay(text[..cut])
  expect replay.size - 1 == text[..cut].find_last('\n')
  replay.read_on(text[replay.size..])
  expect replay.fields() == Replay(text).fields()
}

test "rubbish that a power cut left at the end is ignored" {
  expect Replay(sample() + each("\0\0\0", "\0\0 6 \{}\n", "\n")).fields()
    == Replay(sample()).fields()
}

test "a bad line that has anything after it is refused" {
  expect Replay(sample() + each("a\nb", "a\nb\n", "\n\n")) fails Damaged { line_number: 6 }
}

test "a changed byte is refused, unless it's in the last line" {
  text = sample()
  last_start = text.size - text.lines()[4].size - 1
  at = each(0..text.size)
  var contents = copy text.bytes
  contents[at] ^= 1
  if at < last_start {
    expect Replay(contents) fails Damaged { line_number }
      and line_number == text[..at].count("\n") + 1
  } else {
    expect Replay(contents).fields() == Replay(text[..last_start]).fields()
  }
}

test "zeros that run several lines into the last are refused" {
  text = sample()
  last_start = text.size - text.lines()[4].size - 1
  start = each(0..last_start)
  var contents = copy text.bytes
  for at in start..last_start { contents[at] = 0 }
  expect Replay(contents) fails Damaged { line_number }
    and line_number == text[..start].count("\n") + 1
}

test "an end that's overwritten is only let off if it's as short as a line" {
  text = sample()
  start = each(text.find_or_end('\n') + 1..text.size)
  contents = text[..start] + each("\0", " ", "x").repeat(text.size - start - 1) + each("\0", "\n")
  intact = text[..start].cut_last('\n').0 + "\n"
  if contents.trim_suffix("\n").size - intact.size <= 256 {
    expect Replay(contents).size == if contents == text { text.size } else { intact.size }
  } else {
    expect Replay(contents) fails Damaged { line_number } and line_number == intact.count("\n") + 1
  }
}

test "lines that have run together are refused, however the last of them ends" {
  lines = sample().lines()
  intact = each(1..lines.size - 1)
  end = lines[intact..].join(each("", " ", "\r", "\0")) + each("", "\n", "\r", "\0")
  expect Replay(lines[..intact].join("\n") + "\n" + end) fails Damaged { line_number }
    and line_number == intact + 1
}

// The numbers choose a line, counting back from the last.
type Harm = spoil(u8) | remove(u8) | repeat(u8) | add_blank(u8) | add_return(u8)

fn Harm.apply(self, edit lines: List<Text>) {
  :spoil(back) | :remove(back) | :repeat(back) | :add_blank(back) | :add_return(back) = self
  if lines.is_empty() { return }
  at = lines.size - 1 - back % lines.size
  match self {
    :spoil(_) => lines[at] = "?" + lines[at]
    :remove(_) => _ = lines.remove(at)
    :repeat(_) => lines.insert(at, copy lines[at])
    :add_blank(_) => lines.insert(at + 1, "")
    :add_return(_) => lines[at].add("\r")
  }
}

fn joined(lines: [Text]) -> Text { lines.map(line => "{line}\n").join("") }

type Harms = List<Harm> where it.size <= 4

test "however many lines are harmed, only a bad last one is let off" (harms: Harms, is_cut: Bool) {
  written = sample().lines().map(line => "{line}")
  var lines = copy written
  for harm in harms { harm.apply(edit lines) }
  var intact = 0
  while lines.get(intact) is some(line) and written.get(intact) == line { intact += 1 }

  // A whole line in the wrong place isn't something that a crash leaves.
  torn_end = if is_cut { "0123" } else { "" }
  is_let_off = match lines[intact..] {
    [] => true
    [last] => not written.has(last) and not is_cut
    else => false
  }

  contents = joined(lines) + torn_end
  if intact > 0 and is_let_off {
    expect Replay(contents).fields() == Replay(joined(written[..intact])).fields()
  } else {
    expect Replay(contents) fails Damaged { line_number } and line_number == intact + 1
  }
}

test "a line that's missing or repeated is refused" {
  lines = sample().lines().map(line => "{line}\n")
  expect Replay(lines[0] + lines[1] + lines[3]) fails Damaged { line_number: 3 }
  expect Replay(lines[0] + lines[1] + lines[1]) fails Damaged { line_number: 3 }
  expect Replay("") fails Damaged { line_number: 1 }
}

test "a plan with a seed that's off its grid is damage" {
  plan = json.encode(Replay(sample()).scan.plan)
  expect Replay(frame(1, plan)) succeeds
  expect Replay(frame(1, plan.replace(`"first":0`, `"first":45`))) fails Damaged { line_number: 1 }
}

test "an event that the rules refuse is damage" {
  event = Event.ended(Ended { run: 9, outcome: :no_result })
  expect Replay(sample() + frame(6, json.encode(event))) fails Damaged { line_number: 6 }
}

test "a part that's out of place, or ends something that isn't an amendment, is damage" {
  begun = sample() + frame(6, json.encode(Event.amended(Part { at: 0, of: 3, text: "\{" })))
  with_part = each(
    Part { at: 2, of: 4, text: "}" },
    Part { at: 1, of: 1, text: "}" },
    Part { at: 1, of: 2, text: "]" },
  )

  expect Replay(begun + frame(7, json.encode(Event.amended(with_part)))) fails Damaged {
    line_number: 7,
  }
}
