import ./grid { Grid, Point }
import ./scan { Seed }

// A journal of five lines, in which two seeds are solved.
fn sample() -> Text {
  point = Point(0, 180)
  seeds: List<Seed> = [Seed { point, name: "line\nbreak" }, Seed { point, name: "b" }]
  plan = Plan { grid: Grid { first_step: 90, second_step: 90 }, tolerance: 0.001, seeds }
  var text = first_line(plan), replay = Replay(text)
  for index in 0..2 {
    (run, attempt) = (index + 1, Attempt { point, source: :seed(index) })
    text += replay.add(:started(Started { run, attempt, worker: "w" }))
    text += replay.add(:ended(Ended { run, outcome: :solved(-3999999999.000000001) }))
  }

  text
}

test "a journal reads back exactly" {
  replay = Replay(sample())
  expect replay.size == sample().size and replay.scan.run_count == 2
  expect replay.scan.best[Point(0, 180)].energy == -3999999999.000000001
}

test "a line that's cut short is ignored, and is read once it's whole" {
  text = sample()
  cut = each(text.find_or_end('\n') + 1..=text.size)
  var replay = Replay(text[..cut])
  expect replay.size - 1 == text[..cut].find_last('\n')
  replay.read_on(text[replay.size..])
  expect replay == Replay(text)
}

test "rubbish that a power cut left at the end is ignored" {
  expect Replay(sample() + each("\0\0\0", "\0\0 6 \{}\n", "a\nb")) == Replay(sample())
}

test "a changed byte before the last line is refused" {
  var contents = sample().into_bytes()
  before_last = contents.size - sample().lines()[4].size - 2
  contents[each(0..before_last)] ^= 1
  expect Replay(contents) fails Damaged { .. }
}

test "a line that's missing or repeated is refused" {
  lines = sample().lines().map(line => "{line}\n")
  expect Replay(lines[0] + lines[1] + lines[3]) fails Damaged { line_number: 3 }
  expect Replay(lines[0] + lines[1] + lines[1]) fails Damaged { line_number: 3 }
  expect Replay("") fails Damaged { line_number: 1 }
}

test "an event that the rules refuse is damage" {
  event = Event.ended(Ended { run: 9, outcome: :no_result })
  expect Replay(sample() + frame(6, json.encode(event))) fails Damaged { line_number: 6 }
}
