// Package renderq is the studio's older render queue. Times are seconds since the night began.
// Nothing in it is safe for concurrent use.
package renderq

import "container/heap"

// Batch is some frames of one revision of a shot, which one worker renders in order.
type Batch struct {
	Shot     string
	Revision int
	Frames   []int
}

// Outcome is how an attempt ended. Only Rendered delivers any frames.
type Outcome string

const (
	Rendered Outcome = "rendered"
	Failed   Outcome = "failed"
	Lost     Outcome = "lost"
)

// Attempt is one worker's try at a batch.
type Attempt struct {
	Batch   Batch
	Worker  string
	Started int
	Ended   int
	Outcome Outcome
	Renders int // How many frames the worker got through, counting one that crashed.
}

type worker struct {
	heapItem
	name            string
	secondsPerFrame int
	position        int      // In the order of joining.
	running         *Attempt // As it will end if the worker stays, or nil if the worker is idle.
}

// before compares two idle workers, or two busy ones, by when they're free and then when they joined.
func (w *worker) before(other *worker) bool {
	if w.running != nil && w.running.Ended != other.running.Ended {
		return w.running.Ended < other.running.Ended
	}
	return w.position < other.position
}

type frameID struct {
	shot            string
	revision, frame int
}

// Pool keeps track of simulated workers. Its zero value has none.
type Pool struct {
	now        int
	joins      int
	idle, busy minHeap[*worker]
	byName     map[string]*worker
	bad        map[frameID]bool
}

// Join adds an idle worker, whose name no other in the pool may have.
func (p *Pool) Join(name string, secondsPerFrame int) {
	if p.byName == nil {
		p.byName = map[string]*worker{}
	}
	w := &worker{name: name, secondsPerFrame: secondsPerFrame, position: p.joins}
	p.byName[name] = w
	heap.Push(&p.idle, w)
	p.joins++
}

// Leave removes a worker that has joined, and returns the attempt that's lost with it, if any.
func (p *Pool) Leave(name string) *Attempt {
	w := p.byName[name]
	delete(p.byName, name)
	if w.running == nil {
		heap.Remove(&p.idle, w.heapIndex)
		return nil
	}

	heap.Remove(&p.busy, w.heapIndex)
	w.running.Outcome = Lost
	w.running.Ended = p.now
	w.running.Renders = (p.now - w.running.Started) / w.secondsPerFrame
	return w.running
}

// BreakFrames makes these frames of a revision crash the renderer.
func (p *Pool) BreakFrames(shot string, revision int, frames []int) {
	if p.bad == nil {
		p.bad = map[frameID]bool{}
	}
	for _, frame := range frames {
		p.bad[frameID{shot, revision, frame}] = true
	}
}

// HasIdleWorker reports whether Start may be called.
func (p *Pool) HasIdleWorker() bool { return len(p.idle) > 0 }

// Start gives a batch to the idle worker that joined first.
func (p *Pool) Start(batch Batch) {
	w := heap.Pop(&p.idle).(*worker)
	outcome, renders := Rendered, len(batch.Frames)
	for at, frame := range batch.Frames {
		if p.bad[frameID{batch.Shot, batch.Revision, frame}] {
			outcome, renders = Failed, at+1
			break
		}
	}

	w.running = &Attempt{
		Batch:   batch,
		Worker:  w.name,
		Started: p.now,
		Ended:   p.now + renders*w.secondsPerFrame,
		Outcome: outcome,
		Renders: renders,
	}
	heap.Push(&p.busy, w)
}

// NextEnd returns when the next attempt will end, and false if every worker is idle.
func (p *Pool) NextEnd() (end int, found bool) {
	if len(p.busy) == 0 {
		return 0, false
	}
	return p.busy[0].running.Ended, true
}

// Advance moves the clock forward, no further than NextEnd, and returns the attempts that end then.
func (p *Pool) Advance(to int) []Attempt {
	p.now = to
	var ended []Attempt
	for len(p.busy) > 0 && p.busy[0].running.Ended <= to {
		w := heap.Pop(&p.busy).(*worker)
		ended = append(ended, *w.running)
		w.running = nil
		heap.Push(&p.idle, w)
	}
	return ended
}
