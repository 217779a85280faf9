// The proof that evening out brings the sizes close to their shares, when there are no groups and
// each record has one label. None of this runs.
//
// Divide the folds into the fuller and the shorter, anywhere. Some label is then over its share on
// one side and under it on the other, so one of its records could cross, and would have if the two
// folds were two records apart. So no fold is that far from the next, and as the errors cancel,
// none of them is large.

import ./counting { amount, amount_at, held, total_in }
import ../groups { Dataset, Group }
import ./rounding { is_simple, lacks_cancel, own_label, rounds_other_way, some_is_negative }
import ../shares { Shares }
import ./spread { is_complete, lack_of }

// With two folds, each size is its share rounded up or down. With more, each is off by fewer
// records than there are folds.
pub spec fn size_limit(fold_count: Int) -> Int {
  if fold_count == 2 { 1 } else { fold_count }
}

pub spec fn are_close(groups: [Group], shares: Shares, fold_of: [Int]) -> Bool {
  limit = size_limit(shares.of_fold.size) * shares.total
  every fold in 0..shares.of_fold.size {
    -limit < lack_of(groups, shares, fold_of, fold, none) < limit
  }
}

// The group can't round its label the other way by going to a fold that's two records shorter.
pub spec fn is_stuck(groups: [Group], shares: Shares, fold_of: [Int], group: Int) -> Bool {
  giver = fold_of.get(group) else return false
  every taker in 0..shares.of_fold.size {
    if shares.of_fold[taker] > 0 and rounds_other_way(groups, shares, fold_of, group, taker) {
      lack_of(groups, shares, fold_of, taker, none) - lack_of(groups, shares, fold_of, giver, none)
        < 2 * shares.total
    }
  }
}

pub spec fn is_settled(groups: [Group], shares: Shares, fold_of: [Int]) -> Bool {
  every group in 0..groups.size { is_stuck(groups, shares, fold_of, group) }
}

pub proof fn settled_is_close(dataset: Dataset, shares: Shares, fold_of: [Int]) {
  require is_simple(dataset),
    is_complete(dataset.groups, shares, fold_of),
    is_settled(dataset.groups, shares, fold_of)

  claim are_close(dataset.groups, shares, fold_of)

  count = shares.of_fold.size
  step = 2 * shares.total - 1
  lacks = range_list(0, count).map(fold => lack_of(dataset.groups, shares, fold_of, fold, none))
  surpluses = lacks.map(lack => -lack)
  lacks_cancel(dataset.groups, shares, fold_of, none)
  prove every low in 0..count {
    every high in 0..count {
      if lacks[low] < lacks[high] { has_next(lacks, lacks[low], step) }
    }
  } by {
    crossing(dataset, shares, fold_of, lacks, low, high, lacks[low])
  }

  prove every low in 0..count {
    every high in 0..count {
      if lacks[low] < lacks[high] { has_next(surpluses, surpluses[high], step) }
    }
  } by {
    crossing(dataset, shares, fold_of, lacks, low, high, lacks[high] - 1)
  }

  prove every fold in 0..count { 2 * lacks[fold].abs() <= step * (count - 1) } by {
    // One bounds how far over its share the fold is, and the other how far under.
    chain_is_short(lacks, step, fold)
    chain_is_short(surpluses, step, fold)
  }

  prove step * (count - 1) < 2 * size_limit(count) * shares.total
}

// Two folds on either side of `level` are less than two records apart.
proof fn crossing(
  dataset: Dataset,
  shares: Shares,
  fold_of: [Int],
  lacks: [Int],
  low: Int,
  high: Int,
  level: Int,
) {
  spec count = shares.of_fold.size

  require is_simple(dataset),
    is_complete(dataset.groups, shares, fold_of),
    is_settled(dataset.groups, shares, fold_of)
  require lacks.size == count,
    every fold, lack in lacks { lack == lack_of(dataset.groups, shares, fold_of, fold, none) }
  require 0 <= low < count, 0 <= high < count, lacks[low] <= level < lacks[high]

  claim any giver in 0..count {
    any taker in 0..count {
      lacks[giver] <= level < lacks[taker] < lacks[giver] + 2 * shares.total
    }
  }

  lacks_cancel(dataset.groups, shares, fold_of, none)
  lower_part_is_negative(
    count,
    fold => lack_of(dataset.groups, shares, fold_of, fold, none),
    low,
    high,
    level,
  )
  some_label_is_over(dataset, shares, fold_of, level)
  prove every label in 0..dataset.label_totals.size {
    if lack_below(dataset.groups, shares, fold_of, level, label) < 0 {
      any giver in 0..count {
        any taker in 0..count {
          lacks[giver] <= level < lacks[taker] < lacks[giver] + 2 * shares.total
        }
      }
    }
  } by {
    label_crosses(dataset, shares, fold_of, level, label)
  }
}

// What a fold lacks of a label, if its size's lack is at most `level`.
spec fn lack_if_below(
  groups: [Group],
  shares: Shares,
  fold_of: [Int],
  level: Int,
  fold: Int,
  label: Int?,
) -> Int {
  if lack_of(groups, shares, fold_of, fold, none) <= level {
    lack_of(groups, shares, fold_of, fold, label)
  } else {
    0
  }
}

spec fn lack_below(
  groups: [Group],
  shares: Shares,
  fold_of: [Int],
  level: Int,
  label: Int?,
) -> Int {
  range_list(0, shares.of_fold.size)
    .sum(fold => lack_if_below(groups, shares, fold_of, level, fold, label))
}

proof fn lower_part_is_negative(count: Int, term: fn(Int) -> Int, low: Int, high: Int, level: Int) {
  require 0 <= low < count,
    0 <= high < count,
    term(low) <= level < term(high),
    range_list(0, count).sum(term) == 0

  claim range_list(0, count).sum(at => if term(at) <= level { term(at) } else { 0 }) < 0

  if level < 0 {
    sum_is_less(count, at => if term(at) <= level { term(at) } else { 0 }, _ => 0, low)
  } else {
    sum_is_less(count, at => if term(at) <= level { term(at) } else { 0 }, term, high)
  }
}

proof fn sum_is_less(count: Int, less: fn(Int) -> Int, more: fn(Int) -> Int, at: Int) {
  require 0 <= at < count,
    less(at) < more(at),
    every other in 0..count { less(other) <= more(other) }

  claim range_list(0, count).sum(less) < range_list(0, count).sum(more)

  sum_differs_at(range_list(0, count), at, less, other => if other == at {
    more(other)
  } else {
    less(other)
  })
}

proof fn some_label_is_over(dataset: Dataset, shares: Shares, fold_of: [Int], level: Int) {
  require is_simple(dataset), lack_below(dataset.groups, shares, fold_of, level, none) < 0

  claim any label in 0..dataset.label_totals.size {
    lack_below(dataset.groups, shares, fold_of, level, label) < 0
  }

  labels = range_list(0, dataset.label_totals.size)
  prove every fold in 0..shares.of_fold.size {
    lack_if_below(dataset.groups, shares, fold_of, level, fold, none)
      == labels.sum(label => lack_if_below(dataset.groups, shares, fold_of, level, fold, label))
  } by {
    labels_add_up(dataset, shares, fold_of, fold)
    cases lack_of(dataset.groups, shares, fold_of, fold, none) <= level
  }

  sum_by_rows_or_columns(
    range_list(0, shares.of_fold.size),
    labels,
    (fold, label) => lack_if_below(dataset.groups, shares, fold_of, level, fold, label),
    fold => lack_if_below(dataset.groups, shares, fold_of, level, fold, none),
    label => lack_below(dataset.groups, shares, fold_of, level, label),
  )
}

// As each record has one label, a fold lacks as many records as examples.
proof fn labels_add_up(dataset: Dataset, shares: Shares, fold_of: [Int], fold: Int) {
  spec labels = range_list(0, dataset.label_totals.size)

  require is_simple(dataset)

  claim lack_of(dataset.groups, shares, fold_of, fold, none)
    == labels.sum(label => lack_of(dataset.groups, shares, fold_of, fold, label))

  groups = range_list(0, dataset.groups.size)
  prove every group in groups {
    labels.sum(label => amount(dataset.groups, group, label)) == 1
  } by {
    sum_differs_at(
      labels,
      own_label(dataset.groups, group),
      label => amount(dataset.groups, group, label),
      _ => 0,
    )
  }

  prove every group in groups {
    labels.sum(label => amount_at(dataset.groups, fold_of, fold, group, label))
      == amount_at(dataset.groups, fold_of, fold, group, none)
  } by {
    sum_differs_at(
      labels,
      own_label(dataset.groups, group),
      label => amount_at(dataset.groups, fold_of, fold, group, label),
      _ => 0,
    )
  }

  sum_by_rows_or_columns(
    groups,
    labels,
    (group, label) => amount(dataset.groups, group, label),
    group => amount(dataset.groups, group, none),
    label => total_in(dataset.groups, label),
  )
  sum_by_rows_or_columns(
    groups,
    labels,
    (group, label) => amount_at(dataset.groups, fold_of, fold, group, label),
    group => amount_at(dataset.groups, fold_of, fold, group, none),
    label => held(dataset.groups, fold_of, fold, label),
  )
  first_labels_add_up(dataset.groups, shares, fold_of, fold, dataset.label_totals.size)
}

proof fn first_labels_add_up(
  groups: [Group],
  shares: Shares,
  fold_of: [Int],
  fold: Int,
  count: Int,
) {
  require count >= 0
  decreases count

  claim range_list(0, count).sum(label => lack_of(groups, shares, fold_of, fold, label))
    == range_list(0, count).sum(label => total_in(groups, label))
        * (shares.of_fold.get(fold) else 0)
      - range_list(0, count).sum(label => held(groups, fold_of, fold, label)) * shares.total

  if count > 0 {
    first_labels_add_up(groups, shares, fold_of, fold, count - 1)
  }
}

proof fn label_crosses(dataset: Dataset, shares: Shares, fold_of: [Int], level: Int, label: Int) {
  spec count = shares.of_fold.size

  require is_simple(dataset),
    is_complete(dataset.groups, shares, fold_of),
    is_settled(dataset.groups, shares, fold_of)
  require 0 <= label < dataset.label_totals.size,
    lack_below(dataset.groups, shares, fold_of, level, label) < 0

  claim any giver in 0..count {
    any taker in 0..count {
      low = lack_of(dataset.groups, shares, fold_of, giver, none)
      low <= level < lack_of(dataset.groups, shares, fold_of, taker, none) < low + 2 * shares.total
    }
  }

  lacks_cancel(dataset.groups, shares, fold_of, label)
  prove any giver in 0..count {
    lack_if_below(dataset.groups, shares, fold_of, level, giver, label) < 0
  }

  prove any taker in 0..count {
    lack_if_below(dataset.groups, shares, fold_of, level, taker, label)
      < lack_of(dataset.groups, shares, fold_of, taker, label)
  }

  prove every giver in 0..count {
    every taker in 0..count {
      if lack_of(dataset.groups, shares, fold_of, giver, label) < 0
          and lack_of(dataset.groups, shares, fold_of, taker, label) > 0 {
        lack_of(dataset.groups, shares, fold_of, taker, none)
          < lack_of(dataset.groups, shares, fold_of, giver, none) + 2 * shares.total
      }
    }
  } by {
    prove held(dataset.groups, fold_of, giver, label) > 0
    prove any group in 0..dataset.groups.size {
      amount_at(dataset.groups, fold_of, giver, group, label) > 0
    }

    prove any group in 0..dataset.groups.size {
      fold_of[group] == giver and own_label(dataset.groups, group) == label
    }
  }
}

spec fn has_next(numbers: [Int], number: Int, step: Int) -> Bool {
  any next in numbers { number < next <= number + step }
}

// Each number, apart from the greatest, has a greater one within `step` of it.
spec fn is_chain(numbers: [Int], step: Int) -> Bool {
  every low in numbers {
    every high in numbers {
      if low < high { has_next(numbers, low, step) }
    }
  }
}

proof fn chain_is_short(numbers: [Int], step: Int, at: Int) {
  require is_chain(numbers, step), step >= 0, numbers.sum() == 0, 0 <= at < numbers.size

  claim -2 * numbers[at] <= step * (numbers.size - 1)

  base = numbers[at]
  above = numbers.count(number => number > base)
  heights_are_bounded(numbers, step, base)
  prove above < numbers.size
  heights_cover(numbers, base)
}

spec fn heights(numbers: [Int], base: Int) -> Int { numbers.sum(number => max(number - base, 0)) }

proof fn heights_cover(numbers: [Int], base: Int) {
  claim heights(numbers, base) >= numbers.sum() - base * numbers.size
}

proof fn heights_are_bounded(numbers: [Int], step: Int, base: Int) {
  spec above = numbers.count(number => number > base)

  require is_chain(numbers, step), step >= 0, numbers.has(base)
  decreases above

  claim 2 * heights(numbers, base) <= step * (above * (above + 1))

  if numbers.first_where(number => base < number <= base + step) is some(next) {
    raising_the_base(numbers, step, base, next)
    heights_are_bounded(numbers, step, next)
  }
}

proof fn raising_the_base(numbers: [Int], step: Int, base: Int, next: Int) {
  require base < next <= base + step
  decreases numbers.size

  claim heights(numbers, base)
    <= heights(numbers, next) + step * numbers.count(number => number > base)
  claim numbers.count(number => number > next) + Int(numbers.has(next))
    <= numbers.count(number => number > base)

  if numbers.size > 0 { raising_the_base(numbers[1..], step, base, next) }
}
