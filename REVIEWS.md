# Reviews

## 2027-01-08, after the `rush` event

No bug found.

### What I tried
- 10,000 drawn nights against a separate model of both sides, comparing every word of the report and of
  `--batches`. They mixed every event, ties, leaving workers, frames trimmed off and put back, holds,
  rushes, an early `end`, six batch sizes and all three line ends. None differed. The model follows
  README.md and NOTES.md, and the code where they're silent, as on the order of one shot's retries.
- The 23 given cases and the sample night, which all match.
- Hindi and Malayalam names with joiners, a shot named `end`, the highest times, speeds and frame
  numbers, empty input, and malformed lines, rushes and options. A night through a link or a pipe, the
  same night twice, and the report piped back in. Each got the right report or the right refusal.
- 2,000 shots with 24,000 changes (1.4 s), the longest shot with every frame bad (3 s), ten million
  frames in batches of 200,000 (4 s), and the longest shot trimmed and put back under 10,000 running
  batches (6 s).

### For the owner to decide
1. **Rushing a held shot does nothing, and the report doesn't say that it was rushed.** This is the open
   question in NOTES.md. With `--hold-after 1`, the night below leaves `fort` as `held, 20 lacking`,
   though 19 of its frames are good and the worker ends up idle. Someone who rushes a shot for the
   morning's screening gets none of it unless they also release it.

       0:00 join a 60
       0:00 submit fort 1-20 bad 1
       0:00 submit river 1-20
       0:05 rush fort

2. **Nothing limits a night's memory,** as README.md says. Fifty shots of 200,000 frames took 1.8 GB, so
   a file of a few hundred lines could use up a machine's. README.md's 200 bytes a frame is for the
   usual batch size: a million frames took 440 MB with `--batch-size 1`, and 1 GB with `--batches` too.
3. **Some events cost more as the farm or the shot grows,** though the ticket for `rush` says that time
   grows only with batches and events. With 20,000 busy workers all leaving, a night took 2.5 s, and
   with 100,000 it took 31 s. A thousand changes to one shot of 200,000 frames took 11 s if they were
   one-frame trims, and 20 s if they were one-frame extensions or revisions. I don't count these as
   bugs, since no studio's night is likely to have them.
