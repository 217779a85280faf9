// Decides the order in which the groups are placed. That doesn't depend on where any of them goes.

import random { Rng }
import ./specs/counting { amount, held, is_free, moving }
import ./groups { Dataset, Group }
import ./label_queue { LabelQueue }

// A group, and the label that it's placed for. That's none only if its records have no labels.
// `groups_left` counts the groups that are still to be placed for that label, including this one.
pub data Turn { group: Size, label: Size?, groups_left: Size }

// Each group that isn't kept has exactly one turn, which is for one of its own labels if it has
// any.
pub spec fn are_turns(turns: [Turn], groups: [Group]) -> Bool {
  (every turn in turns { can_place_for(groups, turn.group, turn.label) })
    and (every group in 0..groups.size { turns_of(turns, group) == Int(is_free(groups, group)) })
    and counts_down(turns)
}

pub spec fn can_place_for(groups: [Group], number: Int, label: Size?) -> Bool {
  group = groups.get(number) else return false
  group.is_free()
    and if label is some(own) { group.examples.has(own) } else { group.examples.is_empty() }
}

pub spec fn turns_of(turns: [Turn], group: Int) -> Int { turns.count(turn => turn.group == group) }

pub spec fn turns_for(turns: [Turn], label: Size?) -> Int {
  turns.count(turn => turn.label == label)
}

pub spec fn counts_down(turns: [Turn]) -> Bool {
  every at, turn in turns { turn.groups_left == turns_for(turns[at..], turn.label) }
}

// Gives each group one turn, unless it's kept. The label with the fewest unplaced examples goes
// next, and takes all the waiting groups that have it. Groups with no labels come last, to even out
// the folds' sizes.
pub fn turns(dataset: Dataset, edit rng: Rng) -> List<Turn> {
  claim are_turns(result, dataset.groups)

  // The sorts below are stable, so this breaks their ties.
  shuffled = shuffled_numbers(dataset.groups.size, edit rng)
  holders = list_holders(dataset, shuffled)
  kept = dataset.kept_groups()
  var queue = LabelQueue.new(dataset.label_totals, tie_breaks(dataset, kept, edit rng))
  var is_waiting = List.filled(dataset.groups.size, true), order = List<Turn>()
  stop_waiting(dataset, kept, edit is_waiting, edit queue)
  for taken in 0..dataset.label_totals.size {
    invariant queue.size() == dataset.label_totals.size - taken
    invariant is_up_to_date(queue, dataset, is_waiting)
    invariant every turn in order { can_place_for(dataset.groups, turn.group, turn.label) }
    invariant every turn in order { turn.label is some(label) and not queue.has(label) }
    invariant every group in 0..dataset.groups.size {
      turns_of(order, group) + Int(is_waiting[group]) == Int(is_free(dataset.groups, group))
    }

    invariant every group in 0..dataset.groups.size {
      every label in 0..dataset.label_totals.size {
        if is_waiting[group] and amount(dataset.groups, group, label) > 0 { queue.has(label) }
      }
    }

    rarest = queue.pop_rarest() else never
    waiting = still_waiting(holders[rarest], is_waiting)
    prove every group in 0..dataset.groups.size {
      waiting.count_of(group)
        == Int(is_waiting[group] and amount(dataset.groups, group, rarest) > 0)
    }

    batch = heaviest_first(dataset, waiting, rarest)
    proof counts_down_joined(order, batch, rarest)
    order.append(batch)
    stop_waiting(dataset, waiting, edit is_waiting, edit queue)
  }

  prove every number, group in dataset.groups {
    if is_waiting[number] { group.examples.is_empty() }
  } by {
    if not group.examples.is_empty() {
      prove amount(dataset.groups, number, group.examples.key_at(0)) > 0
    }
  }

  unlabelled = still_waiting(shuffled, is_waiting)
  batch = heaviest_first(dataset, unlabelled, none)
  proof counts_down_joined(order, batch, none)
  order.append(batch)
  order
}

// A label that has no kept example wins a tie. Otherwise a batch's last new species would often be
// placed for its genus, and that would put the sizes a little further off each time.
fn tie_breaks(dataset: Dataset, kept: [Size], edit rng: Rng) -> List<Size> {
  proved require every group in kept { group < dataset.groups.size }

  claim result.size == dataset.label_totals.size

  count = dataset.label_totals.size
  var has_kept = List.filled(count, false)
  for group in kept {
    for label, _ in dataset.groups[group].examples { has_kept[label] = true }
  }

  shuffled = shuffled_numbers(count, edit rng)
  List.filled_by(count, label => Size(shuffled[label] + if has_kept[label] { count } else { 0 }))
}

// Each label in the queue is ranked by its examples in the groups that are still waiting.
spec fn is_up_to_date(queue: LabelQueue, dataset: Dataset, is_waiting: [Bool]) -> Bool {
  queue.ranks.size == dataset.label_totals.size
    and is_waiting.size == dataset.groups.size
    and every label, rank in queue.ranks {
      if queue.has(label) {
        rank.unplaced == held(dataset.groups, is_waiting, true, label)
      }
    }
}

fn still_waiting(numbers: [Size], is_waiting: [Bool]) -> List<Size> {
  proved require every group in numbers { group < is_waiting.size }

  numbers.filter(group => is_waiting[group])
}

proof fn counts_down_joined(earlier: [Turn], batch: [Turn], label: Size?) {
  require counts_down(earlier), counts_down(batch)
  require every turn in earlier { turn.label != label }
  require every turn in batch { turn.label == label }

  claim counts_down(earlier + batch)
}

// Lists the groups that have each label, in the order of `numbers`.
internal fn list_holders(dataset: Dataset, numbers: [Size]) -> List<List<Size>> {
  proved require every group in numbers { group < dataset.groups.size }

  claim result.size == dataset.label_totals.size
  claim every listed in result {
    every group in listed { group < dataset.groups.size }
  }

  claim every label in 0..result.size {
    result[label] == numbers.filter(group => amount(dataset.groups, group, label) > 0)
  }

  var holders = List.filled(dataset.label_totals.size, List<Size>())
  for at, group in numbers {
    invariant holders.size == dataset.label_totals.size
    invariant every label in 0..holders.size {
      holders[label] == numbers[..at].filter(earlier => amount(dataset.groups, earlier, label) > 0)
    }

    spec before = holders
    examples = dataset.groups[group].examples
    for label, _ in examples {
      invariant holders.size == before.size
      invariant every other in 0..holders.size {
        holders[other]
          == if examples.has(other) and not _rest.has(other) {
            before[other] + [group]
          } else {
            before[other]
          }
      }

      holders[label].push(group)
    }
  }

  holders
}

fn stop_waiting(
  dataset: Dataset,
  numbers: [Size],
  edit is_waiting: List<Bool>,
  edit queue: LabelQueue,
) {
  proved require is_up_to_date(queue, dataset, is_waiting)
  proved require every group in numbers {
    group < is_waiting.size and is_waiting[group] and numbers.count_of(group) == 1
  }

  claim is_up_to_date(queue, dataset, is_waiting) and queue.size() == (old queue).size()
  claim every label: Int { queue.has(label) == (old queue).has(label) }
  claim every group in 0..is_waiting.size {
    is_waiting[group] == ((old is_waiting)[group] and numbers.count_of(group) == 0)
  }

  for at, group in numbers {
    invariant is_up_to_date(queue, dataset, is_waiting) and queue.size() == (old queue).size()
    invariant every label: Int { queue.has(label) == (old queue).has(label) }
    invariant every other in 0..is_waiting.size {
      is_waiting[other] == ((old is_waiting)[other] and numbers[..at].count_of(other) == 0)
    }

    prove is_waiting[group] by { prove numbers == numbers[..at] + [group] + numbers[at + 1..] }
    spec before = is_waiting
    is_waiting[group] = false
    proof moving(dataset.groups, before, is_waiting, group, true)
    prove every label in 0..dataset.label_totals.size {
      held(dataset.groups, is_waiting, true, label)
        == held(dataset.groups, before, true, label) - amount(dataset.groups, group, label)
    }

    queue.note_placed(dataset.groups[group])
  }
}

type Weighed { group: Size, weight: Size, size: Size }

// Heavy groups go while the folds still have room, and light ones then fill the gaps.
fn heaviest_first(dataset: Dataset, numbers: [Size], label: Size?) -> List<Turn> {
  proved require every group in numbers { can_place_for(dataset.groups, group, label) }

  claim every turn in result {
    turn.label == label and can_place_for(dataset.groups, turn.group, turn.label)
  }

  claim every group in 0..dataset.groups.size { turns_of(result, group) == numbers.count_of(group) }
  claim counts_down(result)

  var ranked = numbers.map(number => {
    group = dataset.groups[number]
    Weighed { group: number, weight: group.weight(label), size: group.size }
  })

  ranked.sort_by(it => (-it.weight, -it.size))
  prove every group in 0..dataset.groups.size {
    ranked.count(it => it.group == group) == numbers.count_of(group)
  }

  List.filled_by(ranked.size, at => Turn {
    group: ranked[at].group,
    label,
    groups_left: ranked.size - at,
  })
}

internal fn shuffled_numbers(count: Size, edit rng: Rng) -> List<Size> {
  claim result.size == count and every number in result { number < count }
  claim every number in 0..count { result.count_of(number) == 1 }

  var numbers = List.filled_by(count, number => Size(number))
  rng.shuffle(edit numbers)
  numbers
}
