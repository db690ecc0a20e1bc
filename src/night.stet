// A night's events, and how they're read from lines such as `1:30 extend fort_010 1001-1060`.
import ./farm { Seconds }
import ./frames { Frame, Range }

// The longest that a shot's range may be, counting both ends.
const max_frames = 200_000

pub type Change =
  | submit(Range, bad_frames: List<Frame>)
  | revise(bad_frames: List<Frame>)
  | trim(Range)
  | extend(Range)

pub type Action =
  | join(worker: Text, seconds_per_frame: Seconds)
  | leave(worker: Text)
  | change(shot: Text, Change)
  | release(shot: Text)
  | rush(shot: Text)

pub data Event { at: Seconds, action: Action }

// Its events are in order of time, and each makes sense after those before it.
pub type Night {
  pub readonly events: List<Event>,
  pub readonly end: Seconds?,
  workers: Set<Text>,
  ranges: Map<Text, Range>,
}
  // No event gives a shot more frames than README.md allows. These two claims spell out the limit,
  // and don't use `max_frames`, so that they catch a slip in it.
  claim every event in @events {
    if event.action is :change(_, :submit(range, _) | :trim(range) | :extend(range)) {
      range.size() <= 200_000
    }
  }

  claim every _, range in @ranges { range.size() <= 200_000 }

  // No worker's or shot's name has one of the invisible characters that README.md rules out. This
  // lists them again, and doesn't call `is_printable`, so that it catches a slip there.
  claim every event in @events {
    every c in event.action.name().char_list() {
      c is not '\u{200b}' | '\u{2060}' | '\u{ad}' | '\u{feff}'
    }
  }

spec fn Action.name(self) -> Str {
  match self {
    :join(worker, _) | :leave(worker) => worker
    :change(shot, _) | :release(shot) | :rush(shot) => shot
  }
}

pub table Problem | message: LogLine {
  not_text        | "the line isn't printable UTF-8"
  bad_time        | "expected the time since the night began, as H:MM or H:MM:SS"
  out_of_order    | "the time is earlier than the last event's"
  after_end       | "the night has already ended"
  bad_event       | "expected join WORKER SECONDS, leave WORKER, submit|trim|extend SHOT RANGE, revise|release|rush SHOT or end"
  bad_speed       | "expected the seconds for each frame, from 1 to 4294967295"
  bad_frame       | "expected a frame number, from 0 to 4294967295"
  bad_range       | "expected a range as FIRST-LAST, with FIRST no higher than LAST"
  long_range      | "a shot's range can have at most {max_frames} frames"
  bad_ending      | "expected the end of the line, or bad and some frame numbers"
  worker_present  | "that worker has already joined"
  worker_absent   | "that worker isn't on the farm"
  shot_known      | "that shot has already been submitted, so use revise"
  shot_unknown    | "that shot hasn't been submitted"
  trim_adds       | "a trim can't add frames"
  extend_removes  | "an extension can't remove frames"
}

pub data InvalidLine { number: Int, problem: Problem }

pub fn parse(input: [u8]) -> Night {
  var night = Night { events: [], end: none, workers: Set(), ranges: Map() }
  text = (input.strip_prefix("\u{feff}") else input).replace("\r\n", "\n")
  for index, line in text.split_where(byte => byte is '\n' | '\r') {
    night.add_line(line) catch problem { fail InvalidLine { number: index + 1, problem } }
  }

  night
}

fn Night.add_line(edit self, line: [u8]) {
  (before_comment, _) = line.cut('#')
  text = before_comment.utf8() else fail Problem.not_text
  words = text.words().list()
  if words.is_empty() { return }
  if words.any(word => word.char_list().any(c => not is_printable(c))) { fail Problem.not_text }
  if @end is not none { fail Problem.after_end }

  at = parse_time(words[0]) else fail Problem.bad_time
  if @events.last() is some(last) and at < last.at { fail Problem.out_of_order }
  if words is [_, "end"] {
    @end = at
    return
  }

  action = parse_action(words[1..])
  match action {
    :join(worker, _) => if not @workers.add(worker) { fail Problem.worker_present }
    :leave(worker) => if not @workers.swap_remove(worker) { fail Problem.worker_absent }
    :change(shot, change) => @ranges[shot] = range_after(change, @ranges.get(shot))
    :release(shot) | :rush(shot) => if not @ranges.has(shot) { fail Problem.shot_unknown }
  }

  @events.push(Event { at, action })
}

// A zero-width space, a word joiner, a soft hyphen or a byte order mark would make two names that
// read the same. The joiners U+200C and U+200D are allowed, since Hindi and Malayalam need them.
fn is_printable(c: Char) -> Bool {
  not c.is_unsafe_to_print() and c is not '\u{200b}' | '\u{2060}' | '\u{ad}' | '\u{feff}'
}

fn range_after(change: Change, before: Range?) -> Range {
  if change is :submit(range, _) | :extend(range) and range.last - range.first + 1 > max_frames {
    fail Problem.long_range
  }

  current = before else {
    :submit(range, _) = change else fail Problem.shot_unknown
    return range
  }

  match change {
    :submit(_, _) => fail Problem.shot_known
    :revise(_) => current
    :trim(range) => if current.covers(range) { range } else { fail Problem.trim_adds }
    :extend(range) => if range.covers(current) { range } else { fail Problem.extend_removes }
  }
}

fn parse_action(words: [Str]) -> Action {
  match words {
    ["join", worker, speed] => :join(worker, parse_speed(speed))
    ["leave", worker] => :leave(worker)
    ["submit", shot, range, ..] => :change(shot, :submit(parse_range(range), parse_bad(words[3..])))
    ["revise", shot, ..] => :change(shot, :revise(parse_bad(words[2..])))
    ["trim", shot, range] => :change(shot, :trim(parse_range(range)))
    ["extend", shot, range] => :change(shot, :extend(parse_range(range)))
    ["release", shot] => :release(shot)
    ["rush", shot] => :rush(shot)
    else => fail Problem.bad_event
  }
}

// Numbers have 32 bits, which leaves the Go code room to multiply them.
fn parse_number(word: Str) -> u32? { u32.of(try word.to_u64()) }

fn parse_speed(word: Str) -> Seconds {
  if parse_number(word) is some(seconds) and seconds > 0 { return seconds }
  fail Problem.bad_speed
}

fn parse_frame(word: Str) -> Frame { parse_number(word) else fail Problem.bad_frame }

fn parse_range(word: Str) -> Range {
  (from, some(to)) = word.cut('-') else fail Problem.bad_range
  first = parse_frame(from)
  last = parse_frame(to)
  if first > last { fail Problem.bad_range }
  Range { first, last }
}

fn parse_bad(words: [Str]) -> List<Frame> {
  match words {
    [] => []
    ["bad", _, ..] => words[1..].map(word => parse_frame(word))
    else => fail Problem.bad_ending
  }
}

fn parse_time(word: Str) -> Seconds? {
  (hours, rest) = word.cut(':')
  (minutes, seconds) = (try rest).cut(':')
  Int(try parse_number(hours)) * 3600
    + (try parse_below_sixty(minutes)) * 60
    + (try parse_below_sixty(seconds else "00"))
}

fn parse_below_sixty(digits: Str) -> Int? {
  number = try parse_number(digits)
  if digits.size == 2 and number < 60 { Int(number) } else { none }
}

pub fn time_text(time: Seconds) -> Text {
  "{time / 3600}:{(time / 60 % 60).zero_pad(2)}:{(time % 60).zero_pad(2)}"
}
