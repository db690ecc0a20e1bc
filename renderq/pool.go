// Package renderq is the studio's older render queue. Times are seconds since the night began.
// Nothing in it is safe for concurrent use.
package renderq

import "slices"

// Batch is some frames of one revision of a shot, which one worker renders in order.
type Batch struct {
	Shot     string
	Revision int
	Frames   []int
}

// Outcome is how an attempt ended. Only Rendered delivers any frames.
type Outcome string

const (
	Rendered Outcome = "rendered"
	Failed   Outcome = "failed"
	Lost     Outcome = "lost"
)

// Attempt is one worker's try at a batch.
type Attempt struct {
	Batch   Batch
	Worker  string
	Started int
	Ended   int
	Outcome Outcome
	Renders int // How many frames the worker got through, counting one that crashed.
}

type worker struct {
	name            string
	secondsPerFrame int
	running         *Attempt // As it will end if the worker stays, or nil if the worker is idle.
}

type frameID struct {
	shot            string
	revision, frame int
}

// Pool keeps track of simulated workers. Its zero value has none.
type Pool struct {
	now     int
	workers []*worker // In the order that they joined.
	bad     map[frameID]bool
}

// Join adds an idle worker.
func (p *Pool) Join(name string, secondsPerFrame int) {
	p.workers = append(p.workers, &worker{name: name, secondsPerFrame: secondsPerFrame})
}

// Leave removes a worker that has joined, and returns the attempt that's lost with it, if any.
func (p *Pool) Leave(name string) *Attempt {
	at := slices.IndexFunc(p.workers, func(w *worker) bool { return w.name == name })
	w := p.workers[at]
	p.workers = slices.Delete(p.workers, at, at+1)

	if w.running != nil {
		w.running.Outcome = Lost
		w.running.Ended = p.now
		w.running.Renders = (p.now - w.running.Started) / w.secondsPerFrame
	}
	return w.running
}

// BreakFrames makes these frames of a revision crash the renderer.
func (p *Pool) BreakFrames(shot string, revision int, frames []int) {
	if p.bad == nil {
		p.bad = map[frameID]bool{}
	}
	for _, frame := range frames {
		p.bad[frameID{shot, revision, frame}] = true
	}
}

func (p *Pool) idleWorker() *worker {
	for _, w := range p.workers {
		if w.running == nil {
			return w
		}
	}
	return nil
}

// HasIdleWorker reports whether Start may be called.
func (p *Pool) HasIdleWorker() bool { return p.idleWorker() != nil }

// Start gives a batch to the idle worker that joined first.
func (p *Pool) Start(batch Batch) {
	w := p.idleWorker()
	outcome, renders := Rendered, len(batch.Frames)
	for at, frame := range batch.Frames {
		if p.bad[frameID{batch.Shot, batch.Revision, frame}] {
			outcome, renders = Failed, at+1
			break
		}
	}

	w.running = &Attempt{
		Batch:   batch,
		Worker:  w.name,
		Started: p.now,
		Ended:   p.now + renders*w.secondsPerFrame,
		Outcome: outcome,
		Renders: renders,
	}
}

// NextEnd returns when the next attempt will end, and false if every worker is idle.
func (p *Pool) NextEnd() (end int, found bool) {
	for _, w := range p.workers {
		if w.running != nil && (!found || w.running.Ended < end) {
			end, found = w.running.Ended, true
		}
	}
	return end, found
}

// Advance moves the clock forward, no further than NextEnd, and returns the attempts that end then.
func (p *Pool) Advance(to int) []Attempt {
	p.now = to
	var ended []Attempt
	for _, w := range p.workers {
		if w.running != nil && w.running.Ended <= to {
			ended = append(ended, *w.running)
			w.running = nil
		}
	}
	return ended
}
