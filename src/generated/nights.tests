// Draws the nights that this folder's tests play. Each kind adds to the events of the one before
// it, and all of a night is drawn from one generator.
import random { Rng }
import ../farm { Seconds }
import ../frames { Frame, Range }
import ../night { Action, Event, Night, parse, time_text }

// Options that are small enough to matter on these nights.
pub type SmallBatch = Int where 1 <= it <= 9
pub type SmallLimit = Int where 1 <= it <= 4

// Two short shots that keep changing, while workers of different speeds come and go.
pub fn busy_night(seed: u32) -> Night {
  var rng = random.new(seed)
  night_of(busy_events(edit rng))
}

// A busy night with many more bad frames, and a few releases.
pub fn crashing_night(seed: u32) -> Night {
  var rng = random.new(seed)
  night_of(crashing_events(edit rng))
}

// A crashing night with a third shot, and rushes both at its other events and between them.
pub fn rushed_night(seed: u32) -> Night {
  var rng = random.new(seed)
  night_of(rushed_events(edit rng))
}

const first_ranges = [Range { first: 20, last: 30 }, Range { first: 20, last: 24 }]

const opening: List<Event> = [
  Event { at: 0, action: :join("slow", 41) },
  Event { at: 0, action: :join("fast", 5) },
  Event { at: 0, action: :change("s0", :submit(first_ranges[0], [])) },
  Event { at: 0, action: :change("s1", :submit(first_ranges[1], [])) },
]

pub fn busy_events(edit rng: Rng) -> List<Event> {
  var events = copy opening, ranges = first_ranges, now = 0, has_visitor = false
  for _ in 0..rng.below(20) {
    now += rng.below(4) * 20
    shot = rng.below(2)
    name = "s{shot}"
    Range { first, last } = ranges[shot]
    action: Action = match rng.below(5) {
      0 => :change(name, :revise([]))
      1 => :change(name, :revise([first + rng.below(4), last + rng.below(2)]))
      2 => {
        from = first + rng.below(last - first + 1)
        ranges[shot] = Range { first: from, last: from + rng.below(last - from + 1) }
        :change(name, :trim(ranges[shot]))
      }
      3 => {
        from = first - rng.below(min(first, 4) + 1)
        ranges[shot] = Range { first: from, last: last + rng.below(9) }
        :change(name, :extend(ranges[shot]))
      }
      else => {
        has_visitor = not has_visitor
        if has_visitor { :join("visitor", 10) } else { :leave("visitor") }
      }
    }

    events.push(Event { at: now, action })
  }

  events
}

fn crashing_events(edit rng: Rng) -> List<Event> {
  var events = List<Event>()
  for position, event in busy_events(edit rng) {
    // A shot can't be released until the opening has submitted it.
    if position >= opening.size and rng.below(6) == 0 {
      events.push(Event { at: event.at, action: :release("s{rng.below(2)}") })
    }

    action: Action = match event.action {
      :change(name, :submit(range, _)) => {
        :change(name, :submit(range, with_more_frames([range.first], edit rng)))
      }
      :change(name, :revise(bad_frames)) if not bad_frames.is_empty() => {
        :change(name, :revise(with_more_frames(bad_frames, edit rng)))
      }
      else => event.action
    }

    events.push(Event { at: event.at, action })
  }

  events
}

// Adds up to eleven frames, in and around the shots' first ranges.
fn with_more_frames(take frames: List<Frame>, edit rng: Rng) -> List<Frame> {
  for _ in 0..rng.below(12) { frames.push(16 + rng.below(20)) }
  frames
}

fn rushed_events(edit rng: Rng) -> List<Event> {
  third_range = Range { first: 1, last: 1 + rng.below(20) }
  third_shot: List<Event> = [Event { at: 0, action: :change("s2", :submit(third_range, [7])) }]
  var events = List<Event>(), submitted = List<Text>(), now = 0
  for event in third_shot + crashing_events(edit rng) {
    while rng.below(3) == 0 and rng.choice(submitted) is some(name) {
      now = min(now + rng.below(60), event.at)
      events.push(Event { at: now, action: :rush(name) })
    }

    if event.action is :change(name, :submit(_, _)) { submitted.push(name) }
    events.push(event)
    now = event.at
  }

  events.push(Event { at: now + rng.below(60), action: :rush("s{rng.below(3)}") })
  events
}

// Adds a release of every shot at 9:00, long after the other events.
pub fn with_morning_releases(night: Night) -> Night {
  var events = copy night.events
  for event in night.events {
    :change(name, :submit(_, _)) = event.action else continue
    events.push(Event { at: 9 * 3600, action: :release(name) })
  }

  night_of(events)
}

// Only `parse` can make a Night, so this writes the events out and reads them back.
pub fn night_of(events: [Event], end: Seconds? = none) -> Night {
  var text = ""
  for event in events {
    text.add("{time_text(event.at)} {action_text(event.action)}\n")
  }

  if end is some(time) { text.add("{time_text(time)} end\n") }

  night = parse(text)
  expect night.events == events and night.end == end
  night
}

fn action_text(action: Action) -> Text {
  match action {
    :join(worker, seconds_per_frame) => "join {worker} {seconds_per_frame}"
    :leave(worker) => "leave {worker}"
    :change(shot, :submit(range, bad_frames)) => "submit {shot} {range}{bad_text(bad_frames)}"
    :change(shot, :revise(bad_frames)) => "revise {shot}{bad_text(bad_frames)}"
    :change(shot, :trim(range)) => "trim {shot} {range}"
    :change(shot, :extend(range)) => "extend {shot} {range}"
    :release(shot) => "release {shot}"
    :rush(shot) => "rush {shot}"
  }
}

fn bad_text(frames: [Frame]) -> Text {
  if frames.is_empty() { "" } else { " bad " + frames.map(frame => "{frame}").join(" ") }
}
