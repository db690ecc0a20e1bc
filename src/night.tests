test "every kind of event is read" {
  night = parse("""
    # A comment, and then a blank line.

    0:00 join blade 90
    0:00 submit किला 1-10 bad 3 4  # Another comment.
    0:01:30 revise किला
    1:00 trim किला 2-9
    1:00 extend किला 2-12
    2:00 leave blade
    2:00 release किला
    2:00 rush किला
    25:00 end
    """)
  expect night.end == 90_000
  expect night.events == [
    Event { at: 0, action: :join("blade", 90) },
    Event { at: 0, action: :change("किला", :submit(Range { first: 1, last: 10 }, [3, 4])) },
    Event { at: 90, action: :change("किला", :revise([])) },
    Event { at: 3600, action: :change("किला", :trim(Range { first: 2, last: 9 })) },
    Event { at: 3600, action: :change("किला", :extend(Range { first: 2, last: 12 })) },
    Event { at: 7200, action: :leave("blade") },
    Event { at: 7200, action: :release("किला") },
    Event { at: 7200, action: :rush("किला") },
  ]
}

test "a file from Windows is read" {
  expect parse("\u{feff}0:00\tjoin blade 90\r\n1:00 end\r\n").end == 3600
}

test "a mistake is refused, with its line number" {
  (line, problem) = each(
    ("1:00 join \u{1b}[2J 5", Problem.not_text),
    ("revise fort", Problem.bad_time),
    ("1:60 end", Problem.bad_time),
    ("1:5 end", Problem.bad_time),
    ("4294967296:00 end", Problem.bad_time),
    ("0:59:59 end", Problem.out_of_order),
    ("1:00", Problem.bad_event),
    ("1:00 trim fort 5-9 bad 6", Problem.bad_event),
    ("1:00 release", Problem.bad_event),
    ("1:00 release fort now", Problem.bad_event),
    ("1:00 rush", Problem.bad_event),
    ("1:00 rush fort now", Problem.bad_event),
    ("1:00 join other 0", Problem.bad_speed),
    ("1:00 extend fort 5-4294967296", Problem.bad_frame),
    ("1:00 trim fort 9-5", Problem.bad_range),
    ("1:00 extend fort 0-4294967295", Problem.long_range),
    ("1:00 revise fort bad", Problem.bad_ending),
    ("1:00 join blade 5", Problem.worker_present),
    ("1:00 leave other", Problem.worker_absent),
    ("1:00 submit fort 1-2", Problem.shot_known),
    ("1:00 revise river", Problem.shot_unknown),
    ("1:00 release river", Problem.shot_unknown),
    ("1:00 rush river", Problem.shot_unknown),
    ("1:00 trim fort 4-8", Problem.trim_adds),
    ("1:00 trim fort 5-900000", Problem.trim_adds),
    ("1:00 extend fort 6-20", Problem.extend_removes),
  )
  expect parse("0:00 join blade 5\n1:00 submit fort 5-9\n{line}") fails InvalidLine {
    number: 3,
    problem: found,
  } and found == problem
}

expect parse("1:00 end\n1:00 join blade 5") fails InvalidLine { number: 2, problem: :after_end }
expect parse([0xff]) fails InvalidLine { number: 1, problem: :not_text }

test "a mistyped range is refused" {
  last = each(10_481_001, 1_048_000_000)
  expect parse("0:00 join a 60\n0:00 submit s 1001-{last}\n") fails InvalidLine {
    number: 2,
    problem: :long_range,
  }
}

test "each shot can have 200,000 frames and no more, however high their numbers" {
  first = each(0, 1001, 4_294_767_295)
  event = each("submit diya", "extend fort")
  start = "0:00 submit river 1-200000\n0:00 submit fort {first + 5}-{first + 9}\n0:00 {event}"
  expect parse("{start} {first + 1}-{first + 200_000}").events.size == 3
  expect parse("{start} {first}-{first + 200_000}") fails InvalidLine {
    number: 3,
    problem: :long_range,
  }
}

test "a time reads back as it's written" (time: u32) {
  expect parse_time(time_text(time)) == Int(time)
}

test "damaged input is read or refused" (position: u8, new_byte: u8?) {
  var input = copy "0:00 join a 5\n0:00 submit b 1-9 bad 2\n0:01:05 trim b 2-8\n1:00 end".bytes
  index = Int(position) % input.size
  if new_byte is some(byte) { input[index] = byte } else { input.truncate(index) }
  _ = parse(input) catch invalid { expect 1 <= invalid.number <= 5 }
}

table LineEnd     | characters: Str {
  line_feed       | "\n"
  carriage_return | "\r"
  both            | "\r\n"
}

data Line { has_event: Bool, has_comment: Bool, end: LineEnd }

test "each line is read and counted once, whichever way it ends" (lines: List<Line>) {
  var text = "", events = List<Event>(), next_number = 1
  for index, line in lines {
    var written = ""
    if line.has_event {
      written.add("0:00 join w{index} 5")
      events.push(Event { at: 0, action: :join("w{index}", 5) })
    }

    if line.has_comment { written.add("# A note.") }
    written.add(line.end.characters)

    // A line feed that directly follows a carriage return is part of the same end.
    if not (text.ends_with("\r") and written == "\n") { next_number += 1 }
    text.add(written)
  }

  expect parse(text).events == events
  expect parse("{text}a mistake") fails InvalidLine { number, .. } and number == next_number
}

test "only a line feed or a carriage return ends a line" {
  single_bytes = List.filled_by(256, byte => List.filled(1, u8(byte)))
  for mark in single_bytes + ["\u{85}", "\u{2028}", "\u{2029}"].map(it => copy it.bytes) {
    is_end = mark == ['\n'] or mark == ['\r']
    input = concat(["# A note.", mark, "0:00 join a 5\n"])
    expect parse(input).events.size == Int(is_end)
    expect parse(concat([input, "a mistake"])) fails InvalidLine { number, .. }
      and number == 2 + Int(is_end)
  }
}

const invisible: List<Text> = ["\u{200b}", "\u{2060}", "\u{ad}", "\u{feff}"]

test "wherever an invisible character is pasted, its line is refused unless it's in a comment" {
  lines: List<Text> = [
    "0:00 join blade 90",
    "",
    "  0:00 submit किला 1-10 bad 3  # A note.",
    "# Another note.",
    "0:01:30 revise किला",
    "1:00 trim किला 2-9",
    "1:00 extend किला 2-12",
    "2:00 leave blade",
    "2:00 release किला",
    "2:00 rush किला",
    "25:00 end",
    "",
  ]
  start = each("", "\u{feff}")
  mark = each(invisible)
  clean = parse(lines.join("\n"))
  for index, line in lines {
    var at = 0
    for step in line.char_list().map(c => c.utf8_size()) + [0] {
      var pasted = copy lines
      pasted[index].insert(at, mark)
      input = "{start}{pasted.join("\n")}"
      is_opening_mark = start == "" and index == 0 and at == 0 and mark == "\u{feff}"
      if is_opening_mark or line[..at].has('#') {
        expect parse(input) == clean
      } else {
        expect parse(input) fails InvalidLine { number, problem: :not_text } and number == index + 1
      }

      at += step
    }
  }
}

test "a name may have any character beyond ASCII, unless it's invisible or unsafe to print" {
  for code in 0x80..=0x10ffff {
    c = Char.of(u32(code)) else continue
    name = "fo{c}rt"
    if c.is_unsafe_to_print() or invisible.has("{c}") {
      expect parse("0:00 join {name} 5") fails InvalidLine { number: 1, problem: :not_text }
    } else {
      expect parse("0:00 join {name} 5").events == [Event { at: 0, action: :join(name, 5) }]
    }
  }
}
