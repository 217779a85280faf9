// The labels that haven't been taken yet, rarest first.

import ./groups { Group }

// `ranks` has each label's place in the queue, or the last one that it had. A label that moves up
// leaves its old rank in the heap, where it's behind the new one, and is skipped. A SortedSet would
// do too, but it can't be proved not to panic.
pub type LabelQueue { pub readonly ranks: List<Rank>, is_queued: List<Bool>, heap: Heap<Rank> }
  claim @is_queued.size == @ranks.size and is_heap(@heap.items(), is_rarer)
  claim every label, rank in @ranks {
    rank.label == label and if @is_queued[label] { @heap.items().has(rank) }
  }
  claim every rank in @heap.items() {
    rank.label < @ranks.size and @ranks[rank.label].unplaced <= rank.unplaced
  }

pub data Rank { unplaced: Size, tie_break: Size, label: Size }

fn is_rarer(a: Rank, b: Rank) -> Bool { (a.unplaced, a.tie_break) < (b.unplaced, b.tie_break) }

pub spec fn LabelQueue.size(self) -> Int { @is_queued.count(is_queued => is_queued) }

pub spec fn LabelQueue.has(self, label: Int) -> Bool { @is_queued.get(label) else false }

// No two labels may have the same number in `tie_breaks`.
pub fn LabelQueue.new(totals: [Size], tie_breaks: [Size]) -> LabelQueue {
  require tie_breaks.size == totals.size

  claim result.size() == totals.size and result.ranks.size == totals.size
  claim every label, total in totals { result.has(label) and result.ranks[label].unplaced == total }

  ranks = List.filled_by(totals.size, label => {
    Rank { unplaced: totals[label], tie_break: tie_breaks[label], label }
  })

  LabelQueue { heap: Heap.of(ranks, is_rarer), is_queued: List.filled(totals.size, true), ranks }
}

pub fn LabelQueue.pop_rarest(edit self) -> Size? {
  claim @ranks == old @ranks
  claim (result is none) == ((old self).size() == 0)
  claim if result is some(rarest) {
    @size() == (old self).size() - 1
      and (old self).has(rarest)
      and every label: Int { @has(label) == ((old self).has(label) and label != rarest) }
  }

  claim if result is some(rarest) {
    every label, rank in @ranks {
      if @has(label) { @ranks[rarest].unplaced <= rank.unplaced }
    }
  }

  while @heap.pop(is_rarer) is some(rank) {
    if @is_queued[rank.label] {
      @is_queued[rank.label] = false
      return rank.label
    }
  }

  none
}

internal fn LabelQueue.note_placed(edit self, group: Group) {
  proved require every label, count in group.examples {
    label < @ranks.size and if @has(label) { count <= @ranks[label].unplaced }
  }

  claim @size() == (old self).size() and @ranks.size == old @ranks.size
  claim every label: Int { @has(label) == (old self).has(label) }
  claim every label in 0..@ranks.size {
    if @has(label) {
      @ranks[label].unplaced == (old @ranks)[label].unplaced - (group.examples.get(label) else 0)
    }
  }

  for label, count in group.examples {
    invariant @is_queued == old @is_queued and @ranks.size == old @ranks.size
    invariant every other in 0..@ranks.size {
      if @has(other) {
        @ranks[other].unplaced
          == (old @ranks)[other].unplaced
            - if _rest.has(other) { 0 } else { group.examples.get(other) else 0 }
      }
    }

    if @is_queued[label] {
      @ranks[label].unplaced -= count
      @heap.push(@ranks[label], is_rarer)
    }
  }

  // Starting again now and then is quicker than popping all the old ranks, and bounds the memory.
  if @heap.size > 4 * @ranks.size { @heap = Heap.of(@ranks, is_rarer) }
}
