// Draws the nights that this folder's tests play. Each kind adds to the one before it.
import random
import ../night { parse, time_text }

// Options that are small enough to matter on these nights.
pub type SmallBatch = Int where 1 <= it <= 9
pub type SmallLimit = Int where 1 <= it <= 4

// Two short shots that keep changing, while workers of different speeds come and go.
pub fn busy_night(seed: u32) -> Text {
  var rng = random.new(seed), now = 0, has_visitor = false
  var ranges = [(20, 30), (20, 24)]
  var text = "0:00 join slow 41\n0:00 join fast 5\n0:00 submit s0 20-30\n0:00 submit s1 20-24\n"
  for _ in 0..rng.below(20) {
    now += rng.below(4) * 20
    shot = rng.below(2)
    (first, last) = ranges[shot]
    event = match rng.below(5) {
      0 => "revise s{shot}"
      1 => "revise s{shot} bad {first + rng.below(4)} {last + rng.below(2)}"
      2 => {
        from = first + rng.below(last - first + 1)
        ranges[shot] = (from, from + rng.below(last - from + 1))
        "trim s{shot} {from}-{ranges[shot].1}"
      }
      3 => {
        ranges[shot] = (first - rng.below(min(first, 4) + 1), last + rng.below(9))
        "extend s{shot} {ranges[shot].0}-{ranges[shot].1}"
      }
      else => {
        has_visitor = not has_visitor
        if has_visitor { "join visitor 10" } else { "leave visitor" }
      }
    }

    text.add("{time_text(now)} {event}\n")
  }

  text
}

// A busy night with many more bad frames, and a few releases.
pub fn crashing_night(seed: u32) -> Text {
  var rng = random.new(Int(seed) + 2), text = ""
  for line in busy_night(seed).lines() {
    (time, _) = line.cut(' ')
    if time != "0:00" and rng.below(6) == 0 { text.add("{time} release s{rng.below(2)}\n") }
    text.add(line)
    if line.contains("submit") { text.add(" bad 20") }
    if line.contains("submit") or line.contains("bad") {
      for _ in 0..rng.below(12) { text.add(" {16 + rng.below(20)}") }
    }

    text.add("\n")
  }

  text
}

// A crashing night with a third shot, and rushes both at its other events and between them.
pub fn rushed_night(seed: u32) -> Text {
  var rng = random.new(Int(seed) + 3), text = "", shots = List<Text>(), now = 0
  plain = "0:00 submit s2 1-{1 + rng.below(20)} bad 7\n{crashing_night(seed)}"
  lines = plain.lines()
  for index, event in parse(plain).events {
    while rng.below(3) == 0 and rng.choice(shots) is some(name) {
      now = min(now + rng.below(60), event.at)
      text.add("{time_text(now)} rush {name}\n")
    }

    if event.action is :change(name, :submit(_, _)) { shots.push(name) }
    text.add("{lines[index]}\n")
    now = event.at
  }

  "{text}{time_text(now + rng.below(60))} rush s{rng.below(3)}\n"
}
