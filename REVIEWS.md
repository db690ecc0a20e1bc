# Reviews

## 2027-01-08, after the `rush` event

No bug found.

### What I tried
- 10,000 drawn nights against a separate model of both sides, comparing every word of the report and of
  `--batches`. They mixed every event, ties, leaving workers, frames trimmed off and put back, holds,
  rushes, an early `end`, six batch sizes and all three line ends. None differed. The model follows
  README.md and NOTES.md, and the code where they're silent, as on the order of one shot's retries.
- The 23 given cases and the sample night, which all match.
- Hindi and Malayalam names with joiners, a shot named `end`, the highest times, speeds and frame
  numbers, empty input, and malformed lines, rushes and options. A night through a link or a pipe, the
  same night twice, and the report piped back in. Each got the right report or the right refusal.
- 2,000 shots with 24,000 changes (1.4 s), the longest shot with every frame bad (3 s), ten million
  frames in batches of 200,000 (4 s), and the longest shot trimmed and put back under 10,000 running
  batches (6 s).

### For the owner to decide
1. **Rushing a held shot does nothing, and the report doesn't say that it was rushed.** This is the open
   question in NOTES.md. With `--hold-after 1`, the night below leaves `fort` as `held, 20 lacking`,
   though 19 of its frames are good and the worker ends up idle. Someone who rushes a shot for the
   morning's screening gets none of it unless they also release it.

       0:00 join a 60
       0:00 submit fort 1-20 bad 1
       0:00 submit river 1-20
       0:05 rush fort

2. **Nothing limits a night's memory,** as README.md says. Fifty shots of 200,000 frames took 1.8 GB, so
   a file of a few hundred lines could use up a machine's. README.md's 200 bytes a frame is for the
   usual batch size: a million frames took 440 MB with `--batch-size 1`, and 1 GB with `--batches` too.
3. **Some events cost more as the farm or the shot grows,** though the ticket for `rush` says that time
   grows only with batches and events. With 20,000 busy workers all leaving, a night took 2.5 s, and
   with 100,000 it took 31 s. A thousand changes to one shot of 200,000 frames took 11 s if they were
   one-frame trims, and 20 s if they were one-frame extensions or revisions. I don't count these as
   bugs, since no studio's night is likely to have them.

## 2027-01-08, a second look at the same code

No bug found.

### What I tried
- 4,000 drawn nights, judged without a model, since the last one followed the code in places. They had
  many trims that were put back at once, and over half had a hold. All of these held:
  - Without rushes, the output is that of a build from before `rush`. Without `--hold-after` too, it's
    that of a build from before holds, given the night less its releases.
  - Taking out the rushes changes none of the old queue's batches.
  - Stretching time, and moving the frames up to the highest numbers, changes no batch or total otherwise.
  - An `end` at a drawn moment lists just the batches that the whole night had ended by then.
  - Once every shot is released, each is finished or lacks exactly its bad frames, and names them.
  - A hold begins with N strikes that really failed, and its shot starts nothing until it ends.
  - The totals add up, and agree with the shots' rows.
- The boundary with Go: 30 batches of 200,000 frames that end together (3 s), three million bad frames
  on one line (2 s), and a name of a megabyte.
- Other large nights: 100,000 to 800,000 shots (2 to 25 s), 100,000 leaves and rejoins among 500 workers
  (3 s), and 2,000 trims of a shot that crashes on every frame, with holding on (under 1 s).
- The process: killed, paused for 15 s, 32 at once, on one core, through a link or the PATH, with no
  environment, with closed streams, and with its night emptied while it ran. Each gave the right report,
  or none and a nonzero exit code.
- The sample night cut at every byte, which is always reported on or refused, and saved as UTF-16, which
  is refused. Signs, other scripts' digits, long dashes, zero bytes and odd options are refused too.

### For the owner to decide
The three points above still stand.

4. **Rushing a shot that crashes on every frame can cost the other shots their night.** That follows the
   ticket. With one worker at 60 seconds, `fort 1-200` all bad and rushed, `river 1-20` behind it and
   `6:00 end`, the new tracker spends all six hours halving `fort`. It renders none of `river`, which the
   old queue finishes. With `--hold-after 3` it finishes `river` too.
5. **A `bad` frame outside the range is accepted without a word.** `submit fort 1001-1048 bad 13`, a slip
   for `1013`, is reported as finished on both sides with no waste. It may be meant, since an extension
   can bring such a frame in, but neither README.md nor NOTES.md says so.
6. **Names that look alike are different shots.** `fort`, and `fort` with a pasted zero-width space, can
   both be submitted. The report then has two rows that read `fort`, one finished and one not.
7. **README.md's exit codes leave out 101.** That's the code, with a panic's message and no report, if
   the Go code's process is killed, or can't be used, as under a file size limit of 100 KB (1 MB is
   enough). A missing `.foreign` folder gives 2, with a clear message.
