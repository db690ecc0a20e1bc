# Frames From the Wrong Version

An effects studio renders film overnight, while its artists keep changing it. Its old queue, written in
Go, can lose track of which version a picture came from, and call work finished that isn't.
`wrongframes` shows what that costs. It plays one night's events twice, once with the old queue and once
with a new tracker, on the same simulated workers. It then reports what each side wasted, and what each
calls finished. Nothing is really rendered.

- A **shot** is a piece of the film. It has a range of numbered **frames**, each of which is one picture.
- A **revision** is a version of a shot. Each new one needs all of the shot's frames rendered again.
- A **worker** is a machine that renders. It takes a **batch**, which is a few frames of one shot, and
  delivers them together at the end. A result is **late** if its shot was revised while it ran.
- A **render** is one worker's work on one frame. A **bad** frame crashes the renderer, so its batch fails.
- A **preview** is up to five frames spread evenly across a shot, which the new tracker starts first so
  that trouble shows early. They're real renders, and count toward finishing the shot.

## A first night

In examples/tuesday.night, a slow worker takes 600 seconds for a frame, and a fast one takes 10. A shot
of four frames is submitted, and is revised a minute later.

```
0:00 join slow 600
0:00 join fast 10
0:00 submit fort 1-4
0:01 revise fort
```

Build the program and play that night. Building needs Stet, Go 1.23 or later and a C compiler. If you
move the program, keep its `.foreign` folder beside it.

```sh
stet build -o tmp/wrongframes
tmp/wrongframes examples/tuesday.night
```

```
Frames waiting before and after each change
time     shot  change  old     new
0:01:00  fort  revise  0 -> 4  0 -> 4

Shots
shot  current  old waste  new waste  old                                 new
fort  v2 1-4           8          4  finished, 4 from the WRONG VERSION  finished

Renders
                                old  new
made                              8    8
kept                              0    4
wasted                            8    4
  revised after it arrived        0    0
  revised before it arrived       4    4
  overwritten by a late result    4    0
  trimmed off                     0    0
  already rendered                0    0
  in a failed batch               0    0
  lost with a worker              0    0

Only the old queue calls finished: (none)
Only the new tracker calls finished: (none)
```

The slow worker took revision 1, and the fast one had rendered revision 2 long before that came back.
The old queue let the late pictures overwrite the right ones, and still calls the shot finished. The new
tracker kept the right ones.

For a fuller night, see [monsoon.night](examples/monsoon.night) and [its report](examples/monsoon.report).
The new tracker's main rules are [proved](#whats-proved-and-whats-only-tested), and the rest is tested.

## Reading the report

Throughout, `old` is the old queue and `new` is the new tracker.

**Frames waiting before and after each change** has a row for each revision, trim and extension. `0 -> 4`
means that none of the shot's frames was waiting for a worker just before it, and four were just after.

**Shots** gives each shot's current revision and range, the renders that each side wasted on it, and
what each side says of it. A frame is **lacking** if it has no picture from the current revision.

| It says | Meaning |
|-|-|
| `finished` | That side calls the shot finished, and no frame is lacking. |
| `finished, 4 from the WRONG VERSION` | It calls the shot finished, but four pictures are from an older revision. |
| `unfinished, 4 lacking` | It doesn't call the shot finished, and four frames are lacking. |
| `unfinished, 1 lacking (bad: 1013)` | The same, and the new tracker has found that frame 1013 is bad. |
| `unfinished, though none is lacking` | Every picture is right, but the old queue started again after an extension. |
| `held, 4 lacking` | The new tracker has [set the shot aside](#holds), and four frames are lacking. |

**Renders** counts every render that was `made`, as either `kept` or `wasted`. A render is kept if, when
the report is taken, it's the stored picture of a frame in the shot's range, from the current revision.
Batches that are still running aren't counted at all. Each wasted render has one of these causes.

| Cause | Meaning |
|-|-|
| `revised after it arrived` | The picture was right until its shot was revised. |
| `revised before it arrived` | It was a late result. That's the cause even if its frame was trimmed off too. |
| `overwritten by a late result` | The picture was right, and an older one replaced it. |
| `trimmed off` | Its frame was cut from the range, before or after it arrived. |
| `already rendered` | Its frame already had a picture from the current revision. |
| `in a failed batch` | A batch stops at its first bad frame and delivers nothing. The frames up to and including that one are wasted. |
| `lost with a worker` | Its worker left during the batch. The whole frames that it got through are wasted. |

A failed or lost batch is wasted as that, even if its shot was revised or trimmed while it ran.

**The last two lines** name the shots that only one side calls finished. They go by what each side says,
so `fort` isn't named above, though the old queue is wrong about it.

## Writing a night

Each line is a time since the night began, as `H:MM` or `H:MM:SS`, and then an event.

| Line | Meaning |
|-|-|
| `0:00 join kaveri 180` | A worker joins, and takes 180 seconds for a frame. |
| `0:00 submit fort 1001-1048` | A new shot is submitted, as revision 1. A range includes both ends. |
| `0:30 revise fort bad 1013 1020` | The shot gets its next revision. Frames after an optional `bad`, here or in `submit`, crash the renderer in that revision. Neither side is told which they are. |
| `1:00 trim fort 1001-1040` | The range shrinks. |
| `2:00 extend fort 991-1060` | The range grows. |
| `2:00 release fort` | Any [hold](#holds) on the shot ends, and none begins until its next revision. |
| `2:00 rush fort` | The shot [goes first](#rushes), until another is rushed. |
| `3:00 leave kaveri` | A worker leaves, and its batch is lost. |
| `8:00 end` | The report is taken now. Without this, each side runs until its workers are idle. |

Times can't go backward. Names are single words, numbers fit in 32 bits, and `#` starts a comment, which
stops at its line's end. A line ends at a line feed, a carriage return, or a carriage return followed by
a line feed, and a file may mix the three.

A shot's range has at most 200,000 frames, counting both ends. A `submit` or an `extend` to a longer
one is a mistake, which is reported with its line number before any of the night is played.

A `bad` frame outside the shot's range is accepted, and crashes only if an extension brings it in during
that revision. So a slip such as `submit fort 1001-1048 bad 13`, for `1013`, gets no warning, and nothing
crashes.

Outside a comment, a zero-width space (U+200B), a word joiner (U+2060), a soft hyphen (U+00AD) or a
byte order mark (U+FEFF) is a mistake, and its line is refused as not printable. One byte order mark at
the very start of the night is accepted. So are the joiners U+200C and U+200D, which Hindi and Malayalam
names need. Names are otherwise compared exactly, so two that only look alike are different names.

## Options and exit codes

The program reads the night from the file that you name, or else from standard input.

```sh
tmp/wrongframes --batch-size 4 --batches < examples/monsoon.night
```

| Option | Meaning |
|-|-|
| `--batch-size N` | A worker takes at most N frames at once. It's 8 unless you set it. |
| `--batches` | Every batch that ended is listed before the report, with its times, worker, outcome and frames. |
| `--hold-after N` | The new tracker [sets a shot aside](#holds) if it keeps crashing. |

| Exit code | Meaning |
|-|-|
| 0 | The report was printed. |
| 1 | The night has a mistake. |
| 2 | An option is wrong, the night's file can't be read, or the `.foreign` folder is missing. |
| 3 | Output was lost. |
| 101 | The program panicked, with a message and no report. Either the Go code's process died or couldn't be used, as under a file size limit of 100 KB, or [a check](#whats-checked-as-it-runs) found a bug in the program. |
| 102 | Memory ran out. If it's the Go code's process that runs out, the code is 101. |

## The two sides

| | Old queue (renderq/, in Go) | New tracker (src/) |
|-|-|-|
| Keeps for each frame | A flag | The revision it came from |
| Batches | Consecutive frames | Five evenly spaced frames of every shot first, then the rest |
| A late result | Overwrites the picture and sets the flag, so the frame is skipped | Is stored only if nothing newer is, and doesn't count toward finishing |
| A trim | Drops the frames that were cut | The same |
| An extension | Queues the whole shot | Queues the added frames |
| A failed batch | Is tried three times whole, then dropped | Is halved until each bad frame is alone |

The new tracker starts every shot's preview first. Next come the **retries**, which are the frames of
failed and lost batches, and then the rest. Within each of those, it takes shots in the order of first
submission. Holds and rushes change that order, as described below.

A preview is a shot's first frame, its last and those at each quarter. A revision is previewed again,
and so are an extension's added frames. If a trim cuts off a preview frame that's still waiting, the
preview is chosen again from the frames that are waiting for their first try.

## Holds

With `--hold-after N`, where N is a whole number of at least 1, the new tracker holds a shot while it
has N or more strikes and isn't released. Without the option nothing is held, and a release does
nothing. The old queue never holds.

A strike is a failed batch that counts against its shot. A failure is considered only if, when it ends,
its revision is current and all its frames are in the range. If it shares no frame with a strike, it's
a new one. If all its frames are in one strike, it takes that one's place. Otherwise it changes nothing.
A lost batch is never a strike.

A held shot starts nothing, not even a preview. Its frames keep their places and count as waiting. Its
running batches end as usual, and can add strikes.
- `revise` clears the strikes, and any release.
- `trim` removes every strike that loses a frame, which may end the hold.
- `extend` queues the added frames, and leaves the strikes alone.
- `release` lets the shot carry on where it stopped, whatever its strikes, until its next revision. It
  may come before a hold, or twice, and has no row in the table of changes.

The report then has a `Holds` table, with a row for each hold in the order that they began: the shot
and its revision, when the hold began and ended, what ended it, and the strikes that it began with, as
in `1 | 3 | 5 7 9`. A shot that's still held has `-` for its end, and says `held` in `Shots`.

## Rushes

While the rushed shot has frames waiting, the new tracker gives each idle worker that shot's next
batch, ahead of even the other shots' previews and retries. Its batches are the usual ones, in the
usual order: its preview, then its failed and lost batches, then the rest. When it has no frame
waiting, the other shots start theirs. Running batches go on.

One shot is rushed at a time. A rush lasts through the shot's revisions, trims and extensions, and
after it's finished, until another shot is rushed. The earlier one then has its old place in the order
of submission. A finished shot can be rushed, and so can the one that already is.

A rush doesn't end a [hold](#holds) or prevent one. A held shot starts nothing even if it's rushed, so
`release` it too if you want it whatever its strikes.

**Without `--hold-after`, a rushed shot that keeps crashing may take the whole night from the others,**
since all of its retries go ahead of their batches. So may one that you've released.

The old queue ignores a rush, and a rush has no row in the table of changes.

## Time and memory

A night of 500 workers, 2,000 shots and 480,000 frames takes a few seconds. Time grows with the number
of batches and events, and besides that:
- Each submission, revision, trim or extension takes time by its shot's length, however few frames it
  changes. A thousand one-frame trims of a shot of 200,000 frames took 18 seconds, with no worker.
- So can the end of a batch whose frames were trimmed off and put back while it ran.

Memory grows with the number of frames, events and batches, and nothing limits the night's total. Every
batch that ends is kept until the report, so a small `--batch-size` needs more, and so do retries and
rendering a shot again. `--batches` needs more still, since the whole list is built before it's printed.

| Frames, each rendered once | Options | Memory |
|-|-|-|
| A million | None | 200 MB |
| A million | `--batch-size 1` | 440 MB |
| A million | `--batch-size 1 --batches` | 1 GB |
| Ten million, which took 35 seconds | None | 2 GB |

## What's proved, and what's only tested

What's proved holds for every input. What's only tested has been tried on examples and on generated
nights, which check both sides against what the workers delivered, both once the workers are idle and
at an `end` while batches are running.

The proofs are about single steps, such as one change to a shot or one batch's end. None shows that a
night comes to an end, or that the program never panics. Apart from reading a night and counting
renders, they're all about the new tracker, which is src/tracker.stet and the modules that it uses.

### Reading a night
Proved:
- No `submit`, `trim` or `extend` with a range of more than 200,000 frames is accepted.
- No event is accepted whose worker's or shot's name has a zero-width space, a word joiner, a soft
  hyphen or a byte order mark.

The rest of reading a night is only tested, including these:
- A range within the limit is accepted, any mix of line ends gives the same events, and a mistake is
  reported with its line number.
- Those four invisible characters are refused anywhere else outside a comment. The joiners and an
  opening byte order mark are accepted.
- A `bad` frame outside the range is accepted, and crashes only once that revision is extended to it.

### Revisions and waiting frames
Proved:
- A shot is called finished exactly when every frame in its current range comes from its current
  revision.
- A late result never replaces a newer one.
- A batch starts with its shot's current revision. Its pictures count only for the revision that it
  comes back with.
- A change or a result affects only its own shot.
- Extending a shot queues exactly the added frames, and revising it queues all of its frames.
- No frame waits twice. None waits if it's outside the range, rendered from the current revision or
  named as bad.
- No frame is forgotten. Each is waiting, rendered or named as bad, except from when a worker is given
  it until that batch's end is reported.

Only tested:
- Each event and result is passed on in order, to each side and to the count of renders, and each side's
  answers reach the report.

### Failed and lost batches
Proved:
- A frame is named as bad when it fails alone, in the current revision and range, and never otherwise.
- Any other failed or lost batch of the current revision has its frames queued again as retries, if
  they're still needed.
- A failed batch's retries are at most half its size, rounded up. Retries are never joined together.

Only tested:
- The steps add up. Given time and a worker, each bad frame ends up alone and is named, and every good
  one is rendered, unless its shot is held. Once that's released, the same goes for it.

### Previews and the order of batches
Proved:
- A new or revised shot's preview is its first frame, its last and those at each quarter. The same
  points of an extension's added frames are previewed. If a trim cuts off a waiting preview frame, the
  preview is chosen again from the frames that haven't been tried.
- Each shot starts its waiting preview first, then its retries, and then the rest.
- While a shot that isn't held is left with a preview waiting, only previews and the rushed shot's
  batches start.
- No worker is left idle while a frame is waiting, unless that frame's shot is held.

Only tested:
- One shot's retries go ahead of another's remaining frames, and shots with the same kind of batch go in
  the order of submission. Batches that start at one moment are handed out in order of urgency too. On
  generated nights with rushes and holds, the order is compared with a plain model.
- Batches are filled to `--batch-size` and no further.

### Holding a shot
Proved:
- Strikes and releases change as [Holds](#holds) says, and in no other way. A release changes nothing
  else about its shot.
- A shot is held exactly while it has N or more strikes and isn't released.
- A held shot starts nothing, even if it's rushed, and its waiting frames keep their places.
- A held shot has at least N different frames in its range that crash in its current revision. This
  assumes that the Go code fails a batch only if one of its frames crashes.

Only tested:
- The rows of `Holds` have the right times, order, endings and strikes. On generated nights they're
  compared with a plain model of the rules.
- `--hold-after` reaches the new tracker, and the old queue ignores a release.

### Rushing a shot
Proved:
- While the rushed shot is left with a frame waiting and isn't held, no other shot starts anything.
- A rush changes nothing in the tracker but which shot is rushed, so it queues no frame and loses none.
- One shot is rushed at a time, until the next rush. No shot loses its place in the order of submission.

Only tested:
- Running batches go on through a rush, and the old queue ignores it.

### Counting renders, and the report
Proved for either side, going by the changes, ended batches and stored pictures that the count is told of:
- Every render is counted once, for its own shot, as kept or as wasted. A wasted render stays wasted.
- A frame counts as kept only if it's in the range, and its last stored picture is from the current
  revision.
- Each wasted render is put down to its cause.

Printing the report is only tested, including its totals and which shots it calls `held`.

### The old queue and the workers
All of the Go code is only tested, including that each batch's end is reported once, with its own
revision. The workers are compared with a plain list as they join and leave, which checks that one's
leaving changes neither when another's batch ends nor which idle worker is next.

### Speed
Speed is only tested, by scripts that allow each night a minute. They try 200,000 frames spread over
many shots or workers, 200,000 strikes, 50,000 held shots and 50,000 rushes. They also have 100,000 or
200,000 workers leave, busy or idle, last first or in a drawn order.

## What's checked as it runs

Values that come from Go are checked against their types, including that a batch's count of renders
fits its frames. The program panics if a shot is submitted twice or is unknown, if a trim or an
extension goes the wrong way, if a rendered batch is from a revision that's still to come, or if a
scheduler discards a current picture that its shot lacks. A night with such an event is refused as
it's read.

## Working on it

`stet prove` proves the claims, and `stet test --scripts` runs the tests. A module's tests are beside it
in src/. Those in src/command/ run the whole command, those in src/generated/ play generated nights, and
the scripts in test/ run the built program. [NOTES.md](NOTES.md) has the rules that must always hold, and
the finer ones that this page leaves out.
