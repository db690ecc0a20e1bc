package renderq

// heapItem is embedded in whatever goes in a minHeap, so that it can be removed without a search.
type heapItem struct {
	heapIndex int // Only meaningful while it's in a heap.
}

func (item *heapItem) setHeapIndex(index int) { item.heapIndex = index }

// minHeap is a slice for container/heap, which keeps the item that's before all others at index 0.
type minHeap[T interface {
	before(T) bool
	setHeapIndex(int)
}] []T

func (h minHeap[T]) Len() int           { return len(h) }
func (h minHeap[T]) Less(i, j int) bool { return h[i].before(h[j]) }

func (h minHeap[T]) Swap(i, j int) {
	h[i], h[j] = h[j], h[i]
	h[i].setHeapIndex(i)
	h[j].setHeapIndex(j)
}

func (h *minHeap[T]) Push(item any) {
	item.(T).setHeapIndex(len(*h))
	*h = append(*h, item.(T))
}

func (h *minHeap[T]) Pop() any {
	last := (*h)[len(*h)-1]
	*h = (*h)[:len(*h)-1]
	return last
}
