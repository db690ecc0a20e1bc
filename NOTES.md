# Notes

## Rules that must always hold
Of the new tracker. The old queue breaks some of these, which is what the report shows.

1. My shot is called finished only when every frame in its current range comes from my current
   revision.
2. A late result never replaces a newer one.
3. Extending my shot queues exactly the added frames.
4. No frame is forgotten: given time and a worker, each one is rendered or named as bad. A hold only
   puts that off until it ends, as it does when I release my shot.
5. A bad frame doesn't take good ones with it, and a good frame is never blamed.
6. My shot's preview, of frames scattered across it, is started before the rest of it.
7. No frame waits twice, or is started once it's rendered from my current revision or named as bad.
8. With `--hold-after N`, my shot is held only if at least N different frames in its current range
   really crash in its current revision.
9. A held shot starts nothing, and never keeps another shot from an idle worker.
10. A rush only changes the order in which batches start. It queues no frame, loses none, and stops no
    running batch.

Of both sides:

11. Every render in the report is counted once, as kept or as wasted.
12. A night is refused by its line number, and never played, if it has a range of more than 200,000
    frames, or a name with a zero-width space, a word joiner, a soft hyphen or a byte order mark.
13. My night gets the same answer whichever line ends it was saved with.
14. A worker's leaving never changes when another's running batch ends, or the order in which the idle
    ones get work.

## Other rules

### Events and workers
- At one moment, batches end first, in the order that their workers joined. Then the events apply in
  the file's order, and then batches start.
- A batch goes to the idle worker that joined first. A running batch is never canceled.
- A trim or an extension to the same range is accepted, and the old queue starts again after such an
  extension. A trim to a range that's over the limit is refused as a trim that adds frames.
- `--hold-after` and `--batch-size` are refused as out of range above 9223372036854775807.

### The new tracker
- The rest of a shot doesn't wait for its preview to arrive. A trim after the whole preview has started
  makes no other.
- A frame that has failed alone isn't tried again until the next revision, except by the rule below.
- Frames that are trimmed off and put back are queued again, even if they were rendered, named as bad or
  are still running. A second worker may then start a running one, but it stops waiting if its first
  batch delivers it. If it's running in two batches, the first of them to fail or be lost queues it
  again. It's part of any strike that its batch makes, but a strike that the trim removed isn't restored.
- A strike is the whole batch that failed, including frames after the crash.
- When a hold ends, the shot has its old place in the order, or goes first if it's the rushed one. If a
  trim ended it, the shot can be held again in the same revision, and gets another row.
- Rushing a held shot is accepted, and ends the earlier shot's rush.

### The old queue
- It takes shots in the order of first submission.
- It puts a failed or lost batch last, even after a revision or an extension has queued its frames. They
  count once as waiting, but two idle workers will both render them.
- A late failure counts toward its three tries, and a lost batch doesn't. A revision or an extension
  gives dropped frames three more.
