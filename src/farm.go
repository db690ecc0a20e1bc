// The Go side of farm.stet. It only converts values and passes them to renderq.
package main

import "wrongframes/renderq"

func attemptOf(attempt renderq.Attempt) Attempt {
	return Attempt{
		Batch:   Batch(attempt.Batch),
		Worker:  attempt.Worker,
		Started: attempt.Started,
		Ended:   attempt.Ended,
		Outcome: Outcome(attempt.Outcome),
		Renders: attempt.Renders,
	}
}

// Pool gets the methods that need no conversion by embedding.
type Pool struct{ renderq.Pool }

func NewPool() *Pool { return &Pool{} }

func (p *Pool) Leave(worker string) *Attempt {
	lost := p.Pool.Leave(worker)
	if lost == nil {
		return nil
	}
	attempt := attemptOf(*lost)
	return &attempt
}

func (p *Pool) Start(batch Batch) { p.Pool.Start(renderq.Batch(batch)) }

func (p *Pool) NextEnd() *Int {
	if end, found := p.Pool.NextEnd(); found {
		return &end
	}
	return nil
}

func (p *Pool) Advance(to Int) []Attempt {
	var ended []Attempt
	for _, attempt := range p.Pool.Advance(to) {
		ended = append(ended, attemptOf(attempt))
	}
	return ended
}

// Queue gets the methods that need no conversion by embedding.
type Queue struct{ *renderq.Queue }

func QueueOpen(batchSize Int) *Queue { return &Queue{renderq.NewQueue(batchSize)} }

func (q *Queue) Dispatch(pool *Pool) { q.Queue.Dispatch(&pool.Pool) }

func (q *Queue) Complete(batch Batch, outcome Outcome) []Int {
	return q.Queue.Complete(renderq.Batch(batch), renderq.Outcome(outcome))
}
