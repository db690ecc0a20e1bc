# Notes

## Open questions
- **Should frames that were trimmed off and then put back be reused?** The spec says that an
  extension queues exactly the added frames, so here a trim discards their pictures, and they're
  rendered again.
- **Is this how the real older queue behaves?** The spec only gives its workers and its flags. The
  rest was chosen here, and README.md lists it. The comparison depends on those choices.

## Rules that must always hold
1. My shot is called finished only when every frame in its current range comes from my current
   revision.
2. A late result never replaces a newer one.
3. Extending my shot queues exactly the added frames.
4. No frame is forgotten: given time and a worker, each one is rendered or named as bad.
5. A bad frame doesn't take good ones with it, and a good frame is never blamed.
6. I get scattered frames from across my shot before the rest of it is started.
7. Every render in the report is counted once, as kept or as wasted.

Rules 1 to 6 are about the new tracker. The older queue breaks them, which is what the report shows.
