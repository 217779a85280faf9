// The words of the claims about the report. None of this runs.

part of balance

spec fn Balance.is_missing(self, fold: Int, count: Count) -> Bool {
  count.actual == 0 and @is_open.get(fold) == true
}

// Every label that's in use is shown, and no other, and each count is what counting by hand gives.
pub spec fn is_recount<Label: Key + Copy + Owned>(
  balance: Balance<Label>,
  folds: [List<Size>],
  fold_of: [Size],
  label_sets: [Set<Label>],
  shares: [Int],
) -> Bool {
  balance.sizes.size == folds.size
    and (every fold, count in balance.sizes {
      count.actual == folds[fold].size
        and is_wanted(count, fold_of.count(home => has_share(shares, home)), shares, fold)
    })
    and (every label: Label {
      balance.labels.has(label) == (total_of(label, label_sets) > 0)
    })
    and every label, counts in balance.labels {
      is_label_recount(counts, label, folds, fold_of, label_sets, shares)
    }
}

spec fn is_label_recount<Label: Key + Copy + Owned>(
  counts: [Count],
  label: Label,
  folds: [List<Size>],
  fold_of: [Size],
  label_sets: [Set<Label>],
  shares: [Int],
) -> Bool {
  counts.size == folds.size and every fold, count in counts {
    count.actual == folds[fold].count(record => label_sets[record].has(label))
      and is_wanted(count, open_total(label, fold_of, label_sets, shares), shares, fold)
  }
}

spec fn total_of<Label: Key + Copy + Owned>(label: Label, label_sets: [Set<Label>]) -> Int {
  label_sets.count(labels => labels.has(label))
}

// The label's examples that aren't in a closed fold. If nothing is kept, that's all of them.
pub spec fn open_total<Label: Key + Copy + Owned>(
  label: Label,
  fold_of: [Size],
  label_sets: [Set<Label>],
  shares: [Int],
) -> Int {
  range_list(0, label_sets.size).count(record => {
    label_sets[record].has(label) and fold_of.get(record) is some(home) and has_share(shares, home)
  })
}

pub spec fn has_share(shares: [Int], fold: Int) -> Bool { (shares.get(fold) else 0) > 0 }

// `total` is what the open folds have between them.
spec fn is_wanted(count: Count, total: Int, shares: [Int], fold: Int) -> Bool {
  if shares[fold] == 0 {
    identical(count.wanted, F64(count.actual))
  } else {
    identical(count.wanted, F64(total) * F64(shares[fold]) / F64(shares.sum()))
  }
}

// Both show the same labels, and each fold wants the same of them and of the records.
pub spec fn want_the_same<Label: Key + Copy + Owned>(a: Balance<Label>, b: Balance<Label>) -> Bool {
  are_wanted_alike(a.sizes, b.sizes) and every label: Label {
    a.labels.has(label) == b.labels.has(label)
      and if a.labels.has(label) { are_wanted_alike(a.labels[label], b.labels[label]) }
  }
}

spec fn are_wanted_alike(a: [Count], b: [Count]) -> Bool {
  a.size == b.size and every fold, count in a { identical(count.wanted, b[fold].wanted) }
}

// `gaps` has each label that's in use and each fold that has a share but none of that label, once,
// and has nothing else.
pub spec fn is_all_missing<Label: Key + Copy + Owned>(
  gaps: [Gap<Label>],
  labels: Map<Label, List<Count>>,
  folds: [List<Size>],
  label_sets: [Set<Label>],
  shares: [Int],
) -> Bool {
  (every gap in gaps { is_shown(gap, labels) }) and every label: Label {
    every fold, members in folds {
      is_missing = total_of(label, label_sets) > 0
        and shares[fold] > 0
        and members.count(record => label_sets[record].has(label)) == 0
      times_listed(gaps, label, fold) == Int(is_missing)
    }
  }
}

spec fn is_shown<Label: Key + Copy + Owned>(
  gap: Gap<Label>,
  labels: Map<Label, List<Count>>,
) -> Bool {
  labels.get(gap.label) is some(counts)
    and gap.fold < counts.size
    and identical(gap.count, counts[gap.fold])
}

spec fn times_listed<Label: Key + Copy + Owned>(
  gaps: [Gap<Label>],
  label: Label,
  fold: Int,
) -> Int {
  gaps.count(gap => gap.label == label and gap.fold == fold)
}

// `found` is the first of the gaps that are exactly the largest, going by label and then by fold.
pub spec fn is_largest_gap<Label: Key + Copy + Owned>(
  found: Gap<Label>?,
  labels: Map<Label, List<Count>>,
  fold_of: [Size],
  label_sets: [Set<Label>],
  shares: [Int],
) -> Bool {
  gap = found else return labels.is_empty()
  row = labels.position(gap.label) else return false
  gap.fold < shares.size
    and identical(gap.count, labels.value_at(row)[gap.fold])
    and every other_row in 0..labels.size {
      every fold in 0..shares.size {
        largest = exact_gap(labels, row, gap.fold, fold_of, label_sets, shares)
        other = exact_gap(labels, other_row, fold, fold_of, label_sets, shares)
        is_earlier = other_row < row or (other_row == row and fold < gap.fold)
        if is_earlier { other < largest } else { other <= largest }
      }
    }
}

// How far a fold is from its share of the label in `row`, multiplied by the total of the shares.
spec fn exact_gap<Label: Key + Copy + Owned>(
  labels: Map<Label, List<Count>>,
  row: Int,
  fold: Int,
  fold_of: [Size],
  label_sets: [Set<Label>],
  shares: [Int],
) -> Int {
  if shares[fold] == 0 { return 0 }

  total = open_total(labels.key_at(row), fold_of, label_sets, shares)
  (labels.value_at(row)[fold].actual * shares.sum() - total * shares[fold]).abs()
}

spec fn distance(counts: [Count], total: Int, shares: Shares, fold: Int) -> Int {
  if not has_share(shares.of_fold, fold) { return 0 }

  (
    (counts.get(fold)?.actual else 0) * shares.total - total * (shares.of_fold.get(fold) else 0)
  ).abs()
}
