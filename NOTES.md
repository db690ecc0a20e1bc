# Notes

## Rules that must always hold
1. My shot is called finished only when every frame in its current range comes from my current
   revision.
2. A late result never replaces a newer one.
3. Extending my shot queues exactly the added frames.
4. No frame is forgotten: given time and a worker, each one is rendered or named as bad, unless its
   shot is held.
5. A bad frame doesn't take good ones with it, and a good frame is never blamed.
6. My shot's preview, of frames scattered across it, is started before the rest of it. The rest doesn't
   wait for the preview to arrive, and a trim after the whole preview has started makes no other.
7. No frame waits twice, or is started once it's rendered from my current revision or named as bad.
8. Every render in the report is counted once, as kept or as wasted.
9. A night with a range of more than 200,000 frames is refused by its line number, and never played.
10. My night gets the same answer whichever line ends it was saved with.
11. A worker's leaving never changes when another's running batch ends, or the order in which the idle
    ones get work.
12. With `--hold-after N`, my shot is held only if at least N different frames in its current range
    really crash in its current revision.
13. A held shot starts nothing, and never keeps another shot from an idle worker.
14. A hold loses no frame: once I release my shot, each one is in time rendered or named as bad.
15. A rush only changes the order in which batches start. It queues no frame, loses none, and stops no
    running batch.
16. A name with a zero-width space, a word joiner, a soft hyphen or a byte order mark is refused by its
    line number, and never played.

Rules 1 to 7 are about the new tracker. The older queue breaks them, which is what the report shows.
Rules 12 to 15 are about the new tracker too, since the older queue never holds, and ignores a rush.

## Other rules
- At one moment, batches end first, in the order that their workers joined. Then the events apply in
  the file's order, and then batches start.
- A batch goes to the idle worker that joined first. A running batch is never canceled.
- Both sides take shots in the order of first submission. The new tracker starts every preview first,
  then failed and lost batches, and then the rest. It passes over a held shot, which has its old place
  in that order when the hold ends. The rushed shot's batches go ahead of all of these.
- A rushed shot is held like any other. It stays the rushed one meanwhile, and goes first again when
  the hold ends. Rushing a held shot is accepted, and ends the earlier shot's rush.
- A revision is previewed again, and so are an extension's added frames. A preview is made of real
  renders, which count toward finishing.
- If a trim cuts off a preview frame that's still waiting, the preview is chosen again from the frames
  that are waiting for their first try.
- A batch stops at its first bad frame and delivers nothing. The frames up to and including that one
  are wasted renders. A lost batch wastes the whole frames that its worker got through.
- A frame that has failed alone isn't tried again until the next revision, unless it's trimmed off
  and put back.
- Frames that are trimmed off and put back are queued again, even if they were rendered or are still
  running, so a second worker may start one before the first delivers it.
- A running frame that's trimmed off and put back stops waiting if its first batch delivers it. If it's
  running in two batches, the first of them to fail or be lost queues it again.
- A strike is the whole batch that failed, including frames after the crash, and any that were trimmed
  off and put back while it ran. Putting frames back doesn't restore a strike that a trim removed.
- A shot whose hold was ended by a trim can be held again in the same revision, and gets another row.
- `--hold-after`, like `--batch-size`, is refused as out of range above 9223372036854775807.
- A render is kept if, when the report is taken, it's the stored picture of a frame in the shot's
  range, from the current revision. Batches that are still running aren't counted at all.
- A late result is wasted as "revised before it arrived", even if its frame was trimmed off too.
  A failed or lost batch is wasted as that, even if its shot was revised or trimmed while it ran.
- The old queue behaves as README.md and these notes describe it.
- The old queue puts a failed or lost batch last. A late failure counts toward its three tries, and a
  lost batch doesn't. A revision or an extension gives dropped frames three more.
- The old queue puts such a batch back even after a revision or an extension has queued its frames.
  They count once as waiting, but two idle workers will both render them.
- A trim to a range that's over the limit is refused as a trim that adds frames.
- A trim or an extension to the same range is accepted. The old queue still starts again after such
  an extension.
