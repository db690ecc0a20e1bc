// Which shots have each kind of batch next, so that finding work takes no search through them all.
// A shot is known here by its position in the order of submission.
import bitset { BitSet }
import ./backlog { Kind }

const kind_count = Kind.all.size

pub type Agenda { by_kind: [BitSet; kind_count] }

pub spec fn Agenda.lists(self, position: Int, kind: Kind) -> Bool {
  @by_kind[Int(kind)].has(position)
}

pub fn Agenda.new() -> Agenda {
  claim every position: Int, kind: Kind { not result.lists(position, kind) }

  Agenda { by_kind: [BitSet(); kind_count] }
}

pub fn Agenda.set(edit self, position: Size, next: Kind?) {
  claim every other: Int, kind: Kind {
    @lists(other, kind)
      == if other == position { next == kind } else { (old self).lists(other, kind) }
  }

  for edit positions in @by_kind { positions.remove(position) }
  if next is some(kind) { @by_kind[Int(kind)].add(position) }
}

pub fn Agenda.first(self, kind: Kind) -> Size? {
  claim if result is some(first) { @lists(first, kind) }
  claim every position: Size {
    if @lists(position, kind) { result is some(first) and first <= position }
  }

  @by_kind[Int(kind)].first_from(0)
}
