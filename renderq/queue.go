package renderq

import (
	"container/heap"
	"slices"
)

// The queue gives up on frames whose batch has failed this many times.
const maxFailures = 3

type shot struct {
	heapItem
	name     string
	position int // In the order of submission.
	revision int
	first    int
	done     []bool  // One flag for each frame, from first on.
	waiting  [][]int // Batches of frames.
	failures map[int]int
}

func (s *shot) before(other *shot) bool { return s.position < other.position }

func (s *shot) has(frame int) bool { return s.first <= frame && frame < s.first+len(s.done) }

// needed returns those of the frames that are still worth rendering.
func (s *shot) needed(frames []int) []int {
	var needed []int
	for _, frame := range frames {
		if s.has(frame) && !s.done[frame-s.first] && s.failures[frame] < maxFailures {
			needed = append(needed, frame)
		}
	}
	return needed
}

// Queue batches shots and tracks their completion, with one flag for each frame. A flag doesn't say
// which revision set it. That fault is what the comparison measures, so don't mend it here.
//
// A shot has to be submitted, once, before any other method names it.
type Queue struct {
	batchSize int
	pending   minHeap[*shot] // The shots that have waiting batches.
	byName    map[string]*shot
}

// NewQueue returns a queue with no shots.
func NewQueue(batchSize int) *Queue {
	return &Queue{batchSize: batchSize, byName: map[string]*shot{}}
}

// enqueue puts a batch after the shot's other waiting ones.
func (q *Queue) enqueue(s *shot, batch []int) { q.setWaiting(s, append(s.waiting, batch)) }

// setWaiting replaces the shot's waiting batches with one or more.
func (q *Queue) setWaiting(s *shot, batches [][]int) {
	if len(s.waiting) == 0 {
		heap.Push(&q.pending, s)
	}
	s.waiting = batches
}

// restart clears every flag, and queues the whole range as runs of consecutive frames.
func (q *Queue) restart(s *shot, first, last int) {
	s.first = first
	s.done = make([]bool, last-first+1)
	s.failures = map[int]int{}

	var batches [][]int
	var batch []int
	for frame := first; frame <= last; frame++ {
		batch = append(batch, frame)
		if len(batch) == q.batchSize || frame == last {
			batches = append(batches, batch)
			batch = nil
		}
	}
	q.setWaiting(s, batches)
}

// Submit queues revision 1 of a shot. The range includes both ends.
func (q *Queue) Submit(name string, first, last int) {
	s := &shot{name: name, position: len(q.byName), revision: 1}
	q.restart(s, first, last)
	q.byName[name] = s
}

// Revise starts the shot again from its next revision.
func (q *Queue) Revise(name string) {
	s := q.byName[name]
	s.revision++
	q.restart(s, s.first, s.first+len(s.done)-1)
}

// Trim narrows the shot to a part of its range.
func (q *Queue) Trim(name string, first, last int) {
	s := q.byName[name]
	s.done = s.done[first-s.first : last-s.first+1]
	s.first = first
}

// Extend widens the shot. Its flags no longer fit, so it starts again.
func (q *Queue) Extend(name string, first, last int) {
	q.restart(q.byName[name], first, last)
}

// Dispatch gives waiting batches to idle workers, earliest shot first.
func (q *Queue) Dispatch(pool *Pool) {
	for len(q.pending) > 0 && pool.HasIdleWorker() {
		s := q.pending[0]
		frames := s.needed(s.waiting[0])
		s.waiting = s.waiting[1:]
		if len(s.waiting) == 0 {
			heap.Pop(&q.pending)
		}
		if len(frames) > 0 {
			pool.Start(Batch{Shot: s.name, Revision: s.revision, Frames: frames})
		}
	}
}

// Complete takes an attempt that has ended, and returns the frames whose pictures are to be stored.
func (q *Queue) Complete(batch Batch, outcome Outcome) (stored []int) {
	s := q.byName[batch.Shot]
	switch outcome {
	case Rendered:
		for _, frame := range batch.Frames {
			if s.has(frame) {
				s.done[frame-s.first] = true
				stored = append(stored, frame)
			}
		}
	case Failed:
		for _, frame := range batch.Frames {
			s.failures[frame]++
		}
		q.enqueue(s, batch.Frames)
	case Lost:
		q.enqueue(s, batch.Frames)
	}
	return stored
}

// Waiting returns how many of the shot's frames are waiting for a worker. A frame can be in several
// waiting batches, and counts once.
func (q *Queue) Waiting(name string) int {
	s := q.byName[name]
	frames := s.needed(slices.Concat(s.waiting...))
	slices.Sort(frames)
	return len(slices.Compact(frames))
}

// IsFinished reports whether all of the shot's flags are set.
func (q *Queue) IsFinished(name string) bool {
	return !slices.Contains(q.byName[name].done, false)
}
