# Frames From the Wrong Version

`wrongframes` plays one night at a render farm twice: with the studio's older Go queue, and with a
new tracker that knows which revision each frame came from. Both use the Go code's simulated workers.
It reports what each change queued, which renders were wasted and why, and the shots that only one
side calls finished.

Building needs Go 1.23 or later and a C compiler. Keep the `.foreign` folder beside the program.

    stet build -o tmp/wrongframes
    tmp/wrongframes examples/monsoon.night
    tmp/wrongframes --batch-size 4 --batches < examples/monsoon.night

The first run prints [this report](examples/monsoon.report). `--batch-size` is 8 unless you set it,
and `--batches` lists every batch that ended. The exit code is 0 after a report, 1 for a mistake in
the night, 2 for a wrong option or an unreadable file, and 3 if output was lost.

## A night

Each line is a time since the night began, as `H:MM` or `H:MM:SS`, and an event. Times can't go
backward. Names are single words, numbers fit in 32 bits, and `#` starts a comment.

| Line | Meaning |
|-|-|
| `0:00 join kaveri 180` | A worker joins, and takes 180 seconds for a frame. |
| `0:00 submit fort 1001-1048` | Revision 1 of a new shot. A range includes both ends. |
| `0:30 revise fort bad 1013 1020` | Its next revision. Frames after an optional `bad`, here or in `submit`, crash the renderer in that revision. Neither side is told which they are. |
| `1:00 trim fort 1001-1040` | The range shrinks. |
| `2:00 extend fort 991-1060` | The range grows. |
| `3:00 leave kaveri` | A worker leaves, and its batch is lost. |
| `8:00 end` | The report is taken now. Without this, each side runs until its workers are idle. |

## The two sides

| | Old queue (renderq/, in Go) | New tracker (src/) |
|-|-|-|
| Keeps for each frame | A flag | The revision it came from |
| Batches | Consecutive frames | Five evenly spaced frames of every shot first, then the rest |
| A late result | Overwrites the picture and sets the flag, so the frame is skipped | Is stored only if nothing newer is, and doesn't count toward finishing |
| A trim | Drops the frames that were cut | The same |
| An extension | Queues the whole shot | Queues the added frames |
| A failed batch | Is tried three times whole, then dropped | Is halved until each bad frame is alone |

A night of 500 workers, 2,000 shots and 480,000 frames takes about two seconds. A frame needs about
200 bytes of memory, and nothing limits their number: ten million took 35 seconds and 2 GB.

## What's proved

For one shot in the new tracker (src/shot.stet):
- It's finished exactly when every frame in its current range comes from its current revision. A
  frame gets a revision only from a result of that revision.
- A late result never replaces a newer one.
- Extending it queues each added frame once, and leaves its other frames as they were. Revising it
  leaves each of its frames queued once. Nothing outside its range is ever queued.
- The frames of a failed or lost batch are queued again if they're still wanted, except that a frame
  that failed alone is named as bad. No other frame is blamed.

In the accounts of a shot, on either side (src/ledger.stet), renders made equal those kept plus those
wasted.

## What's only tested

All of the Go code; reading a night; passing events and results to the right shot; the choice and
order of previews; that halving ends with each bad frame alone and every good one rendered; which
renders count as wasted, and why; and printing the report. Generated nights check both sides against
what the workers delivered. Values that come from Go are checked against their types at run time.
