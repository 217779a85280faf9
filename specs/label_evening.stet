// The words and lemmas of the claims in evening/labels.stet. None of this runs.

part of evening

spec fn Plan.is_for(self, dataset: Dataset, shares: Shares) -> Bool {
  are_ranked(@labels, dataset)
    and are_holders(@holders, dataset)
    and is_search(@search, dataset, shares)
}

spec fn is_search(search: Search, dataset: Dataset, shares: Shares) -> Bool {
  search.of_group.size == dataset.groups.size
    and are_free(dataset, search.row)
    and if is_tree(dataset, shares) {
      every entry in search.of_group { entry.unit == 1 and entry.tangles == 0 }
    }
}

spec fn are_holders(holders: [List<Size>], dataset: Dataset) -> Bool {
  holders.size == dataset.label_totals.size
    and every label, listed in holders { lists_holders(listed, dataset, label) }
}

spec fn lists_holders(listed: [Size], dataset: Dataset, label: Int) -> Bool {
  (every group in listed {
    is_free(dataset.groups, group) and amount(dataset.groups, group, label) > 0
  })
    and every group in 0..dataset.groups.size {
      if is_free(dataset.groups, group) and amount(dataset.groups, group, label) > 0 {
        listed.has(group)
      }
    }
}

// Every label is there, with the rarest first.
spec fn are_ranked(labels: [Size], dataset: Dataset) -> Bool {
  (every label in labels { label < dataset.label_totals.size })
    and (every label in 0..dataset.label_totals.size { labels.has(label) })
    and every j in 0..labels.size {
      every i in 0..j { not is_rarer(dataset.groups, labels[j], labels[i]) }
    }
}

// All the label's groups have the same value.
spec fn agree_on(values: [Size?], dataset: Dataset, label: Int) -> Bool {
  every a in 0..values.size {
    every b in 0..values.size {
      if amount(dataset.groups, a, label) > 0 and amount(dataset.groups, b, label) > 0 {
        values[a] == values[b]
      }
    }
  }
}

// Giving one value to all of a label's groups treats those of each rarer label alike.
proof fn marking_agrees(
  dataset: Dataset,
  before: [Size?],
  after: [Size?],
  label: Size,
  rarer: Int,
) {
  require is_ungrouped(dataset), are_nested(dataset.groups), agree_on(before, dataset, rarer)
  require not is_rarer(dataset.groups, label, rarer)
  require before.size == dataset.groups.size, after.size == before.size
  require every group, value in after {
    value == if amount(dataset.groups, group, label) > 0 { some(label) } else { before[group] }
  }

  claim agree_on(after, dataset, rarer)

  if meet(dataset.groups, rarer, label) { rarer_lies_in(dataset, rarer, label) }
}

spec fn Layout.is_tree(self) -> Bool { is_tree(@dataset, @shares) }

spec fn Layout.has_rounded_rarer(self, label: Int) -> Bool {
  every other in 0..@dataset.label_totals.size {
    if is_rarer(@dataset.groups, other, label) { @has_rounded(other) }
  }
}

spec fn Layout.spares_rarer(self, group: Int, exchange: Exchange, label: Int) -> Bool {
  every other in 0..@dataset.label_totals.size {
    if is_rarer(@dataset.groups, other, label) { @spares(group, exchange, other) }
  }
}

// A rounded label's widest gap is narrow, and in a tree, no other label's is.
spec fn Layout.is_gap_of(self, label: Int, gap: Int) -> Bool {
  if @has_rounded(label) {
    gap < 2 * @shares.total
  } else {
    not @is_tree() or gap >= 2 * @shares.total
  }
}

// Whether the group's fold has a whole example too many of the label.
spec fn Layout.is_spare(self, group: Int, label: Int) -> Bool {
  fold = @fold_of.get(group) else return false
  @lack(fold, label) <= -@shares.total
}

// The group has no need to move for the label, or can't.
spec fn Layout.stays(self, group: Int, label: Int) -> Bool {
  not @is_spare(group, label) or is_pinned(@dataset, @shares, @fold_of, group, label)
}

// Whether an example of `other` may go along with one of `label` that's moved outright.
spec fn Layout.may_follow(self, other: Int, label: Int, giver: Int, taker: Int) -> Bool {
  (held<Int>(@dataset.groups, @fold_of, giver, other) != 1
      or not wants_whole(@dataset.groups, @shares, giver, other))
    and if is_rarer(@dataset.groups, other, label) { @goes_to_shorter(other, giver, taker) }
}

spec fn Layout.may_go(self, group: Int, label: Int, taker: Int) -> Bool {
  giver = @fold_of.get(group) else return false
  is_ungrouped(@dataset) and amount(@dataset.groups, group, label) > 0 and every other: Int {
    if amount(@dataset.groups, group, other) > 0 { @may_follow(other, label, giver, taker) }
  }
}

// In a tree, a spare example that isn't pinned can go to the other fold.
proof fn loose_may_go(layout: Layout, group: Int, label: Int) {
  spec groups = layout.dataset.groups
  spec giver = layout.fold_of[group]

  require layout.is_tree(), 0 <= group < groups.size, amount(groups, group, label) > 0
  require not layout.stays(group, label)

  claim layout.may_go(group, label, 1 - giver)
  claim layout.shares.of_fold[1 - giver] > 0
  claim layout.lack(1 - giver, label) - layout.lack(giver, label) >= 2 * layout.shares.total

  two_lacks_cancel(groups, layout.shares, layout.fold_of)
  prove held<Int>(groups, layout.fold_of, giver, label) >= 2
  prove every other: Int {
    if amount(groups, group, other) > 0 { layout.may_follow(other, label, giver, 1 - giver) }
  } by {
    prove meet(groups, other, label)
    if lies_in(groups, other, label) {
      prove 0 <= other < layout.dataset.label_totals.size
      prove layout.goes_to_shorter(other, giver, 1 - giver)
    } else {
      if is_rarer(groups, other, label) { rarer_lies_in(layout.dataset, other, label) }
      sum_le(
        range_list(0, groups.size),
        each_group => amount_at<Int>(groups, layout.fold_of, giver, each_group, label),
        each_group => amount_at<Int>(groups, layout.fold_of, giver, each_group, other),
      )
    }
  }
}

// Examples only go one way, so a group that had to stay still has to.
proof fn moving_keeps_staying(before: Layout, after: Layout, group: Int, taker: Size, label: Int) {
  spec exchange = Exchange { taker, partner: none }
  spec groups = before.dataset.groups

  require before.is_tree(), before.is_possible(group, exchange), before.is_spare(group, label)
  require identical(after.dataset, before.dataset), identical(after.shares, before.shares)
  require before.gives(group, exchange, after.fold_of), amount(groups, group, label) > 0
  require after.fold_of == before.fold_of.with_item_at(group, taker)

  claim after.stays(group, label)
  claim every other in 0..groups.size {
    if before.stays(other, label) { after.stays(other, label) }
  }

  giver = before.fold_of[group]
  two_lacks_cancel(groups, after.shares, after.fold_of)
  prove after.lack(giver, label) == before.lack(giver, label) + before.shares.total
  prove after.lack(taker, label) >= 0
  prove every other in 0..before.dataset.label_totals.size {
    after.lack(giver, other) >= before.lack(giver, other)
  }
}

proof fn staying_is_rounded(layout: Layout, label: Int) {
  spec groups = layout.dataset.groups

  require layout.is_tree()
  require every group in 0..groups.size {
    if amount(groups, group, label) > 0 { layout.stays(group, label) }
  }

  claim layout.has_rounded(label)

  two_lacks_cancel(groups, layout.shares, layout.fold_of)
  prove every fold in 0..2 { layout.lack(fold, label) > -layout.shares.total } by {
    if layout.lack(fold, label) <= -layout.shares.total {
      pinned_are_wanted(layout.dataset, layout.shares, layout.fold_of, fold, label)
    }
  }
}
