// Decides the order in which the groups are placed. That doesn't depend on where any of them goes.

import random { Rng }
import sorted { SortedSet }
import ./groups { Dataset }

// A group, and the label that it's placed for. That's none only if its records have no labels.
// `groups_left` counts the groups that are still to be placed for that label, including this one.
pub data Turn { group: Size, label: Size?, groups_left: Size }

// Gives each group one turn. The label with the fewest unplaced examples goes next, and takes all
// the waiting groups that have it. Groups with no labels come last, to even out the folds' sizes.
pub fn turns(dataset: Dataset, edit rng: Rng) -> List<Turn> {
  // The sorts below are stable, so this breaks their ties.
  shuffled = shuffled_numbers(dataset.groups.size, edit rng)
  var holders = List.filled(dataset.label_totals.size, List<Size>())
  for group in shuffled {
    for label, _ in dataset.groups[group].examples { holders[label].push(group) }
  }

  var queue = LabelQueue.new(dataset.label_totals, edit rng)
  var is_waiting = List.filled(dataset.groups.size, true), order = List<Turn>()
  for _ in 0..dataset.label_totals.size {
    rarest = queue.pop_rarest() else panic("each label stays in the queue until it's taken")
    waiting = holders[rarest].filter(group => is_waiting[group])
    order.append(heaviest_first(dataset, waiting, rarest))
    for group in waiting {
      is_waiting[group] = false
      for label, count in dataset.groups[group].examples { queue.note_placed(label, count) }
    }
  }

  unlabelled = shuffled.filter(group => is_waiting[group])
  order.append(heaviest_first(dataset, unlabelled, none))
  order
}

// Heavy groups go while the folds still have room, and light ones then fill the gaps.
fn heaviest_first(dataset: Dataset, numbers: [Size], label: Size?) -> List<Turn> {
  ranked = numbers.sorted_by(number => {
    group = dataset.groups[number]
    (-group.weight(label), -group.size)
  })

  List.filled_by(ranked.size, at => Turn {
    group: ranked[at],
    label,
    groups_left: ranked.size - at,
  })
}

fn shuffled_numbers(count: Size, edit rng: Rng) -> List<Size> {
  var numbers = List.filled_by(count, number => Size(number))
  rng.shuffle(edit numbers)
  numbers
}

// The labels that haven't been taken yet, rarest first. `ranks` has each label's place in the
// queue, or the last one that it had.
type LabelQueue { ranks: List<Rank>, waiting: SortedSet<Rank> }

// Ranks are compared field by field, and no two have the same `tie_break`.
type Rank { unplaced: Size, tie_break: Size, label: Size }

Rank is Ordered

fn LabelQueue.new(totals: [Size], edit rng: Rng) -> LabelQueue {
  tie_breaks = shuffled_numbers(totals.size, edit rng)
  ranks = List.filled_by(totals.size, label => {
    Rank { unplaced: totals[label], tie_break: tie_breaks[label], label }
  })

  LabelQueue { waiting: SortedSet.of(ranks), ranks }
}

fn LabelQueue.pop_rarest(edit self) -> Size? { @waiting.pop_first()?.label }

fn LabelQueue.note_placed(edit self, label: Size, count: Size) {
  edit rank = @ranks[label]
  if @waiting.remove(rank) {
    rank.unplaced -= count
    _ = @waiting.add(rank)
  }
}
