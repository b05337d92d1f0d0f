// Lemmas about what a journal's bytes mean.
part of journal

proof fn one_more_line(contents: [u8], line: [u8]) {
  require contents.is_empty() or contents.last() == '\n', not line.has('\n')

  spec longer = contents + line + ['\n']
  claim longer.count_of('\n') == contents.count_of('\n') + 1
  claim if contents.is_empty() { identical(state_in(longer), first_state(line)) }
  claim if state_in(contents) is some(state) {
    identical(state_in(longer), next_state(state, line, contents.count_of('\n') + 1))
  }
}

// Nothing that's added makes up for a bad line.
proof fn stays_bad(contents: [u8], size: Int) {
  require 0 < size <= contents.size, contents[size - 1] == '\n', state_in(contents[..size]) is none
  decreases contents.size
  claim state_in(contents) is none

  if size < contents.size and contents[..contents.size - 1].find_last('\n') is some(end) {
    stays_bad(contents[..end + 1], size)
  }
}

// A reader that stops at the first line that's bad or unfinished has read all of the good part.
proof fn reading_stops(good: [u8], rest: [u8]) {
  require good.is_empty() or state_in(good) is not none
  require if rest.cut('\n') is (line, some(_)) { state_in(good + line + ['\n']) is none }
  decreases rest.size
  claim good_part(good + rest) == good

  if not rest.is_empty() {
    if rest.find('\n') is some(end) { stays_bad(good + rest, good.size + end + 1) }

    reading_stops(good, rest[..rest.size - 1])
  }
}

proof fn more_lines_lose_nothing(contents: [u8], size: Int) {
  decreases contents.size
  claim if 0 <= size <= contents.size
      and state_in(contents[..size]) is some(was)
      and state_in(contents) is some(now) {
    loses_nothing(was.scan, now.scan)
  }

  if 0 < size < contents.size
      and contents[..contents.size - 1].find_last('\n') is some(end)
      and size <= end + 1 {
    prove contents[..end + 1][..size] == contents[..size]
    more_lines_lose_nothing(contents[..end + 1], size)
  }
}
